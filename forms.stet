// Undoes mutations, by an index of every form that the vocabulary's words can take.

import unicode
import ./grammar { Entry }
import ./letters { Casing }
import ./tables { FormKey, Tables }
import ./vocabulary { Vocabulary }

// A dictionary form, and the mutation that it would have taken, or none if it stands as it is.
pub data Candidate { word: Text, mutation: Text? }

pub type Forms { by_key: Map<FormKey, List<Candidate>> }

// The index is built by mutating, so it can't disagree with the tables or miss an exception.
pub fn Forms.new(tables: Tables, entries: [Entry]) -> Forms {
  var forms = Forms { by_key: Map() }
  for entry in entries {
    forms.add(tables.form_key(entry.word), Candidate { word: entry.word, mutation: none })
  }

  for entry in entries {
    for mutation in tables.names() {
      for spelling in spellings(entry.word) {
        form = vocabulary.mutate(tables, spelling, entry, mutation)
        if form != spelling {
          forms.add(tables.form_key(form), Candidate { word: entry.word, mutation })
        }
      }
    }
  }

  forms
}

// A capital can change more than a form's case, as in n-athair and nAthair.
fn spellings(word: Str) -> List<Text> {
  lower = unicode.lower_simple(word)
  var all: List<Text> = [word]
  all.push_unique(Casing.title.apply(lower))
  all.push_unique(lower)
  all
}

fn Forms.add(edit self, key: FormKey, take candidate: Candidate) {
  _ = @by_key.get_or_insert(key, []).push_unique(candidate)
}

pub fn Forms.candidates(self, key: FormKey) -> List<Candidate> { @by_key.get(key) else [] }

// Runs the tables backward, and keeps each proposal that really mutates to the form.
pub fn undo_by_tables(tables: Tables, known: Vocabulary, form: Str) -> List<Candidate> {
  key = tables.form_key(form)
  var candidates: List<Candidate> = [Candidate { word: form, mutation: none }]
  for mutation in tables.names() {
    for word in tables.proposals(form, mutation) {
      mutated = vocabulary.mutate(tables, word, known.find(word)?.entry, mutation)
      if mutated != word and tables.form_key(mutated) == key {
        candidates.push_unique(Candidate { word, mutation })
      }
    }
  }

  candidates
}
