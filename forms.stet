// Undoes mutations, by an index of every form that the vocabulary's words can take.

import unicode
import ./grammar { Entry }
import ./letters { Casing }
import ./lexicon { Lexicon }
import ./tables { FormKey, Tables }
import ./vocabulary { Vocabulary }

// A dictionary form, and the mutation that it would have taken, or none if it stands as it is.
pub data Candidate { word: Text, mutation: Text? }

pub type Forms {
  by_key: Map<FormKey, List<Candidate>>,
  long_words: Lexicon<Text>,  // Each entry of several words, under its mutated forms.
}

// The index is built by mutating, so it can't disagree with the tables or miss an exception.
pub fn Forms.new(tables: Tables, known: Vocabulary, entries: [Entry]) -> Forms {
  claim if succeeds {
    every entry in entries { result.covers(tables, known, entry.word) }
  }

  claim if succeeds { result.is_sound(tables, known, entries) }

  var forms = Forms { by_key: Map(), long_words: index_long_words(tables, known, entries) }
  for at, entry in entries {
    invariant every done in entries[..at] { forms.lists(tables.form_key(done.word), done.word) }
    invariant forms.is_sound(tables, known, entries)

    forms.add(tables.form_key(entry.word), Candidate { word: entry.word, mutation: none })
  }

  for at, entry in entries {
    invariant every each in entries { forms.lists(tables.form_key(each.word), each.word) }
    invariant every done in entries[..at] { forms.covers(tables, known, done.word) }
    invariant forms.is_sound(tables, known, entries)

    forms.add_mutations(tables, known, entry.word, entry.word)
    for spelling in other_casings(entry.word) {
      invariant every each in entries { forms.lists(tables.form_key(each.word), each.word) }
      invariant every done in entries[..at + 1] { forms.covers(tables, known, done.word) }
      invariant forms.is_sound(tables, known, entries)

      is_same_word = known.is_spelling_of(entry.word, spelling)
      if is_same_word { forms.add_mutations(tables, known, entry.word, spelling) }
    }
  }

  forms
}

fn index_long_words(tables: Tables, known: Vocabulary, entries: [Entry]) -> Lexicon<Text> {
  var words = Lexicon<Text>.new()
  for entry in entries {
    if letters.is_one_word(entry.word) { continue }
    for mutation in tables.names() {
      form = known.mutate(tables, entry.word, mutation)
      if form != entry.word { words.add(form, entry.word) }
    }
  }

  words
}

// If the text starts with a mutated entry of several words, returns its size. A name has to show a
// capital.
pub fn Forms.long_form_size(self, text: Str) -> Size? {
  claim if result is some(size) { text.is_boundary(size) }

  form = text[..@long_words.longest_match(text)]
  fits =
    @long_words.get(form).any(word => letters.has_capital(form) or not letters.has_capital(word))
  if fits { form.size } else { none }
}

// A capital can change more than a form's case, as in n-athair and nAthair.
fn other_casings(word: Str) -> List<Text> {
  lower = unicode.lower_simple(word)
  [Casing.title.apply(lower), lower].filter(spelling => spelling != word)
}

fn Forms.add_mutations(edit self, tables: Tables, known: Vocabulary, word: Str, spelling: Str) {
  proved require spelling == word or known.is_spelling_of(word, spelling)

  claim @keeps(old self) and @adds_only_forms_of(old self, tables, known, word)
  claim if word == spelling and (old self).lists(tables.form_key(word), word) {
    @covers(tables, known, word)
  }

  names = tables.names()
  for at, mutation in names {
    invariant @keeps(old self) and @adds_only_forms_of(old self, tables, known, word)
    invariant if word == spelling and (old self).lists(tables.form_key(word), word) {
      every done in names[..at] {
        @lists(tables.form_key(known.mutate(tables, word, done)), word)
      }
    }

    form = known.mutate(tables, spelling, mutation)
    if form != spelling { @add(tables.form_key(form), Candidate { word, mutation }) }
  }
}

fn Forms.add(edit self, key: FormKey, candidate: Candidate) {
  claim @lists(key, candidate.word) and @keeps(old self)
  claim every other: FormKey, each: Candidate {
    if @has(other, each) {
      (old self).has(other, each) or (other == key and each == candidate)
    }
  }

  _ = @by_key.get_or_insert(key, []).push_unique(candidate)
}

pub fn Forms.candidates(self, key: FormKey) -> List<Candidate> { @by_key.get(key) else [] }

pub spec fn Forms.lists(self, key: FormKey, word: Str) -> Bool {
  @by_key.get(key) is some(found) and any candidate in found { candidate.word == word }
}

// Whether the word is listed under each of its mutations.
pub spec fn Forms.covers(self, tables: Tables, known: Vocabulary, word: Str) -> Bool {
  every mutation in tables.names() {
    @lists(tables.form_key(known.mutate(tables, word, mutation)), word)
  }
}

spec fn Forms.has(self, key: FormKey, candidate: Candidate) -> Bool {
  @by_key.get(key) is some(found) and found.has(candidate)
}

// Whether the candidate has a form with this key. It may be mutated in any spelling that finds it.
pub spec fn gives(tables: Tables, known: Vocabulary, candidate: Candidate, key: FormKey) -> Bool {
  mutation = candidate.mutation else return tables.form_key(candidate.word) == key
  tables.has(mutation) and any spelling: Text {
    form = known.mutate(tables, spelling, mutation)
    (spelling == candidate.word or known.is_spelling_of(candidate.word, spelling))
      and form != spelling
      and tables.form_key(form) == key
  }
}

// Whether only the vocabulary's words are listed, and only under forms that they have.
pub spec fn Forms.is_sound(self, tables: Tables, known: Vocabulary, entries: [Entry]) -> Bool {
  every key: FormKey, candidate: Candidate {
    if @has(key, candidate) {
      gives(tables, known, candidate, key) and any entry in entries { entry.word == candidate.word }
    }
  }
}

spec fn Forms.adds_only_forms_of(
  self,
  earlier: Forms,
  tables: Tables,
  known: Vocabulary,
  word: Str,
) -> Bool {
  every key: FormKey, candidate: Candidate {
    if @has(key, candidate) {
      earlier.has(key, candidate)
        or (candidate.word == word and gives(tables, known, candidate, key))
    }
  }
}

spec fn Forms.keeps(self, earlier: Forms) -> Bool {
  every key: FormKey, word: Text {
    if earlier.lists(key, word) { @lists(key, word) }
  }
}

// The same as `Tables.is_source`, for a word that the vocabulary doesn't exempt.
spec fn is_source(tables: Tables, known: Vocabulary, word: Str, mutation: Str, form: Str) -> Bool {
  tables.is_source(word, mutation, form) and known.mutate(tables, word, mutation) == form
}

pub spec fn mutates_to(tables: Tables, known: Vocabulary, candidate: Candidate, form: Str) -> Bool {
  match candidate.mutation {
    none => candidate.word == form
    some(name) => tables.has(name)
      and tables.form_key(known.mutate(tables, candidate.word, name)) == tables.form_key(form)
  }
}

// Runs the tables backward, and keeps each proposal that really mutates to the form.
pub fn undo_by_tables(tables: Tables, known: Vocabulary, form: Str) -> List<Candidate> {
  claim every candidate in result { mutates_to(tables, known, candidate, form) }

  claim result.first() == Candidate { word: form, mutation: none }
  claim every word: Text, mutation: Text {
    if tables.has(mutation) and is_source(tables, known, word, mutation, form) {
      result.has(Candidate { word, mutation })
    }
  }

  key = tables.form_key(form)
  var candidates: List<Candidate> = [Candidate { word: form, mutation: none }]
  names = tables.names()
  for at, mutation in names {
    invariant every candidate in candidates { mutates_to(tables, known, candidate, form) }
    invariant every word: Text {
      every done in names[..at] {
        if is_source(tables, known, word, done, form) {
          candidates.has(Candidate { word, mutation: done })
        }
      }
    }

    spec earlier = candidates
    proposals = tables.proposals(form, mutation)
    for place, word in proposals {
      invariant every candidate in candidates { mutates_to(tables, known, candidate, form) }
      invariant every candidate in earlier { candidates.has(candidate) }
      invariant every done in proposals[..place] {
        if is_source(tables, known, done, mutation, form) {
          candidates.has(Candidate { word: done, mutation })
        }
      }

      mutated = known.mutate(tables, word, mutation)
      if mutated != word and tables.form_key(mutated) == key {
        candidates.push_unique(Candidate { word, mutation })
      }
    }
  }

  candidates
}
