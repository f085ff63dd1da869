// Decides each word's mutation along a phrase, and spells the result.

import unicode
import ./agreement
import ./alphabet { Alphabet }
import ./errors { Error }
import ./grammar { Gender, Grammar }
import ./letters
import ./rules { Rules, Traits }
import ./signs { Lettering }
import ./tables { Tables }
import ./triggers { BaseForm, Preceding, Sense, Triggers }
import ./verbatim
import ./vocabulary
import ./words { Name, Word, has_senses_of, is_beside, is_linked }

// What became of one word, or of several that merged. `mutation` is none unless a mutation changed
// its spelling.
pub data Decision { gap: Text, word: Text, spelling: Text, mutation: Text? }

pub type Syntax {
  pub readonly triggers: Triggers,
  adjectives: Rules,
  pub readonly default_gender: Gender?,
}

// The positions of a word and of the word that it agrees with.
type Place {
  at: Size,
  head: Size,
  is_spared: Bool,  // It stands as an initial, an acronym or an address, so it takes no mutation.
}

// Whether there's a table for each mutation that a trigger or a rule for adjectives names.
pub spec fn Syntax.suits(self, tables: Tables) -> Bool {
  @triggers.suits(tables) and @adjectives.suits(tables)
}

pub fn Syntax.new(tables: Tables, grammar: Grammar) -> Syntax {
  claim if succeeds { result.suits(tables) and result.triggers.follows(grammar) }

  Syntax {
    triggers: Triggers(tables, grammar),
    adjectives: Rules(tables, grammar.adjectives),
    default_gender: grammar.default_gender,
  }
}

// What may happen to the words, whatever the grammar's rules choose.
pub spec fn Syntax.allows(self, tables: Tables, words: [Word], decisions: [Decision]) -> Bool {
  decisions.size == words.size and every at, word in words {
    decisions[at].word == word.as_given()
      and @is_allowed(tables, words, at, decisions[at].spelling, decisions[at].mutation)
      and (decisions[at].gap == word.gap
        or (decisions[at].gap == "" and may_close(decisions, at, word.gap)))
  }
}

// A word keeps its spelling or takes one mutation, and a trigger may first be respelled. The word
// after a name's article takes it in place of the article's.
spec fn Syntax.is_allowed(
  self,
  tables: Tables,
  words: [Word],
  at: Int,
  spelling: Str,
  mutation: Text?,
) -> Bool {
  if not 0 <= at < words.size { return false }
  if words[at].role is :past_article(name)
      and is_article_replaced(words, at, name)
      and any each in name.base_forms {
        is_form_of(tables, each, words[at].lettering, spelling, mutation)
      } {
    return true
  }

  any base: Text {
    @may_start_as(words, at, base) and match mutation {
      none => spelling == base
      some(name) => may_take(words, at, name)
        and tables.has(name)
        and spelling == tables.apply(base, name, words[at].lettering)
    }
  }
}

spec fn is_form_of(
  tables: Tables,
  each: BaseForm,
  lettering: Lettering,
  spelling: Str,
  mutation: Text?,
) -> Bool {
  name = mutation else return spelling == each.form
  tables.has(name)
    and not vocabulary.is_exempt(each.entry, name)
    and spelling == tables.apply(each.form, name, lettering)
}

// Whether the rest of the name may change, since another trigger stands in its article's place.
fn is_article_replaced(words: [Word], at: Int, name: Name) -> Bool {
  is_linked(words, at)
    and words[at].origin is :dictionary_form
    and not words[at].is_unchanging()
    and words[at - 1].senses is [id]
    and not name.article.has(id)
}

// A message's own trigger is only respelled to suit a value or a bracketed word, unless it has
// contracted with one.
spec fn Syntax.may_start_as(self, words: [Word], at: Int, base: Str) -> Bool {
  word = words.get(at) else return false
  if base == word.text { return true }
  if word.is_unchanging() or word.senses.size != 1 or not is_linked(words, at + 1) { return false }
  @triggers.can_spell(word.senses[0], base)
    and (word.origin is :dictionary_form
      or word.role is :contraction
      or (word.origin is :written and words[at + 1].origin is :dictionary_form))
}

spec fn may_take(words: [Word], at: Int, mutation: Str) -> Bool {
  is_linked(words, at)
    and words[at].origin is :dictionary_form
    and words[at].immunity is none
    and not words[at].is_unchanging()
    and not vocabulary.is_exempt(words[at].entry, mutation)
}

// Only space within a line is lost, and only to an apostrophe that one of the two words has gained.
spec fn may_close(decisions: [Decision], at: Int, gap: Str) -> Bool {
  if not 0 < at < decisions.size or not unicode.trim(gap).is_empty() { return false }
  if letters.has_line_break(gap) { return false }
  (before, after) = (decisions[at - 1], decisions[at])
  (before.spelling != before.word and letters.ends_with_apostrophe(before.spelling))
    or (after.spelling != after.word and letters.starts_with_apostrophe(after.spelling))
}

// Works from the end, since a trigger's spelling depends on the next word's: y + gardd is yr ardd.
// `ending` is the text after the last word.
pub fn Syntax.decide(self, tables: Tables, words: [Word], ending: Str) -> List<Decision> {
  proved require @suits(tables) and has_senses_of(@triggers, words)

  claim if succeeds { @allows(tables, words, result) }

  // An unchanging name keeps its spelling.
  claim if succeeds {
    every at, word in words {
      if word.is_unchanging() { result[at].spelling == word.text }
    }
  }

  // So does an acronym or an address.
  claim if succeeds {
    every at, is_verbatim in verbatim.find(tables.alphabet, words, ending) {
      if is_verbatim { result[at].spelling == words[at].text }
    }
  }

  // So does an unchanging value at the end of a joined word.
  claim if succeeds {
    every at, word in words {
      if word.text.ends_with(word.kept.text) { result[at].spelling.ends_with(word.kept.text) }
    }
  }

  // So does a message's own word, unless the next one is a value or is in brackets.
  claim if succeeds {
    every at, word in words {
      is_before_form = words.get(at + 1)?.origin is some(:dictionary_form)
      word.origin is :dictionary_form
        or word.role is :contraction
        or is_before_form
        or result[at].spelling == word.text
    }
  }

  heads = agreement.heads(words)
  is_verbatim = verbatim.find(tables.alphabet, words, ending)
  var decisions = List<Decision>()
  for at in reverse 0..words.size {
    invariant every done, decision in decisions {
      place = words.size - 1 - done
      decision.gap == words[place].gap
        and decision.word == words[place].as_given()
        and @is_allowed(tables, words, place, decision.spelling, decision.mutation)
        and (not is_verbatim[place] or decision.spelling == words[place].text)
        and (decision.spelling == words[place].text
          or decision.spelling.ends_with(words[place].kept.text))
    }

    base = @adjusted(tables.alphabet, words, is_verbatim, at, decisions.last()?.spelling else "")
    is_spared =
      is_verbatim[at] or letters.is_abbreviated(words[at].text, words.get(at + 1)?.gap else ending)
    decisions.push(@decide_word(tables, words, Place { at, head: heads[at], is_spared }, base))
  }

  decisions.reverse()
  close_gaps(edit decisions)
  decisions
}

// Returns the word's spelling before its own mutation, which only differs for a trigger.
fn Syntax.adjusted(
  self,
  alphabet: Alphabet,
  words: [Word],
  is_verbatim: [Bool],
  at: Size,
  next: Str,
) -> Text {
  require at < words.size, is_verbatim.size == words.size
  proved require has_senses_of(@triggers, words)

  claim if succeeds { @may_start_as(words, at, result) }

  word = words[at]
  if is_verbatim[at] or not may_respell(words, at) { return word.text }
  sense = @sense_of(word) else return word.text
  var before = Preceding {}
  if is_beside(words, at) {
    text = if is_verbatim[at - 1] { words[at - 1].text } else { @own_spelling(words, at - 1) }
    before.ends_in_vowel = alphabet.is_vowel(letters.last_letter(text))
    before.senses = words[at - 1].senses
  }

  sense.adjust(alphabet, word.text, before, word.lettering, next)
}

fn may_respell(words: [Word], at: Size) -> Bool {
  require at < words.size

  if words[at].has_unchanging_text() or not is_linked(words, at + 1) { return false }
  match words[at].origin {
    :dictionary_form => true
    :written => words[at + 1].origin is :dictionary_form or words[at].role is :contraction
    :written_mutated => false
  }
}

// A variant that's about to be respelled counts as its trigger, so "ac y" joins as "a y" does.
fn Syntax.own_spelling(self, words: [Word], at: Size) -> Str {
  from self, words

  require at < words.size
  proved require has_senses_of(@triggers, words)

  word = words[at]
  [id] = word.senses else return word.text
  if not may_respell(words, at) or letters.starts_with_apostrophe(word.text) { return word.text }
  @triggers.sense(id).word
}

// Joins a trigger that has gained an apostrophe to its neighbor, as in m'athair and i'r.
fn close_gaps(edit decisions: List<Decision>) {
  claim decisions.size == old decisions.size
  claim every at, decision in decisions {
    decision.spelling == (old decisions)[at].spelling
      and decision.mutation == (old decisions)[at].mutation
      and decision.word == (old decisions)[at].word
  }

  claim every at, decision in old decisions {
    decisions[at].gap == decision.gap
      or (decisions[at].gap == "" and may_close(old decisions, at, decision.gap))
  }

  for at in 1..decisions.size {
    before = decisions[at - 1]
    after = decisions[at]
    joins = (letters.ends_with_apostrophe(before.spelling)
        and not letters.ends_with_apostrophe(before.word))
      or (letters.starts_with_apostrophe(after.spelling)
        and not letters.starts_with_apostrophe(after.word))
    if joins and unicode.trim(after.gap).is_empty() and not letters.has_line_break(after.gap) {
      decisions[at].gap = ""
    }
  }
}

// A gender that isn't known is only refused if the spelling depends on it.
fn Syntax.decide_word(self, tables: Tables, words: [Word], place: Place, base: Str) -> Decision {
  require place.at < words.size, place.head < words.size
  proved require @suits(tables) and has_senses_of(@triggers, words)

  claim if succeeds {
    result.gap == words[place.at].gap and result.word == words[place.at].as_given()
  }

  claim if succeeds and @may_start_as(words, place.at, base) {
    @is_allowed(tables, words, place.at, result.spelling, result.mutation)
  }

  claim if succeeds {
    result.spelling == base
      or (not place.is_spared
        and (result.spelling == words[place.at].text
          or result.spelling.ends_with(words[place.at].kept.text)))
  }

  word = words[place.at]
  prove @may_start_as(words, place.at, word.text)
  if word.role is :past_article(name)
      and not place.is_spared
      and is_article_replaced(words, place.at, name) {
    return @decide_past_article(tables, word, words[place.at - 1].senses[0], name)
  }

  head = words[place.head]
  gender = head.entry?.gender else @default_gender
  decision =
    spell(tables, word, base, @choose(tables.alphabet, words, place, gender else :masculine))
  if gender is none {
    if_feminine = spell(tables, word, base, @choose(tables.alphabet, words, place, :feminine))
    if if_feminine.spelling != decision.spelling {
      fail Error.unknown_gender(
        if head.role is :past_article(name) { name.text } else { head.text }
      )
    }
  }

  decision
}

// Several base forms of the word are only refused if the spelling depends on which is right.
fn Syntax.decide_past_article(
  self,
  tables: Tables,
  word: Word,
  trigger: Size,
  name: Name,
) -> Decision {
  proved require @suits(tables) and @triggers.has([trigger])

  claim if succeeds { is_outcome(tables, word, name, result) }

  unchanged = Decision { gap: word.gap, word: word.as_given(), spelling: word.text, mutation: none }
  sense = @triggers.sense(trigger)
  var decision: Decision? = none
  for each in name.base_forms {
    (spelling, mutation) = sense.mutate(tables, each, word.lettering)
    changes =
      tables.form_key(spelling) != tables.form_key(word.text) and spelling.ends_with(word.kept.text)
    outcome = if changes { Decision { ..unchanged, spelling, mutation } } else { unchanged }
    if decision is some(other) and other.spelling != outcome.spelling {
      fail Error.unclear_name(name.text)
    }

    decision = outcome
  }

  decision else unchanged
}

spec fn is_outcome(tables: Tables, word: Word, name: Name, decision: Decision) -> Bool {
  decision.gap == word.gap
    and decision.word == word.as_given()
    and ((decision.spelling == word.text and decision.mutation is none)
      or (decision.spelling.ends_with(word.kept.text) and any each in name.base_forms {
        is_form_of(tables, each, word.lettering, decision.spelling, decision.mutation)
      }))
}

// Picks the one mutation that a word takes. The trigger before it comes first, and then its noun.
fn Syntax.choose(self, alphabet: Alphabet, words: [Word], place: Place, gender: Gender) -> Text? {
  require place.at < words.size, place.head < words.size
  proved require has_senses_of(@triggers, words)

  word = words[place.at]
  if word.origin is not :dictionary_form or not is_linked(words, place.at) { return none }
  if word.immunity is not none or place.is_spared { return none }

  traits = Traits {
    kind: word.kind(),
    gender,
    number: words[place.head].entry?.number else :singular,
  }

  text = @own_spelling(words, place.at)
  if @sense_of(words[place.at - 1]) is some(sense) {
    if sense.rules.verdict(alphabet, text, traits) is some(verdict) { return verdict.mutation }
  }

  if place.head >= place.at { return none }
  (try @adjectives.verdict(alphabet, text, traits)).mutation
}

fn Syntax.sense_of(self, word: Word) -> read Sense? {
  from self

  proved require @triggers.has(word.senses)

  if word.senses.size > 1 { fail Error.needs_sense(word.text) }
  @triggers.sense(try word.senses.first())
}

fn spell(tables: Tables, word: Word, base: Str, choice: Text?) -> Decision {
  proved require if choice is some(name) { tables.has(name) }

  unmutated = Decision { gap: word.gap, word: word.as_given(), spelling: base, mutation: none }
  mutation = choice else return unmutated
  if word.is_unchanging() { return unmutated }
  spelling = vocabulary.mutate(tables, base, word.entry, mutation, word.lettering)
  if spelling == base or not spelling.ends_with(word.kept.text) { return unmutated }
  Decision { ..unmutated, spelling, mutation }
}

pub spec fn spelled_text(decisions: [Decision]) -> [u8] {
  decisions.flat_map(decision => decision.gap.bytes + decision.spelling.bytes)
}

pub fn write_out(decisions: [Decision]) -> Text {
  claim result == spelled_text(decisions)
  claim every decision in decisions { result.contains(decision.spelling) }

  var text = ""
  for at, decision in decisions {
    invariant text == spelled_text(decisions[..at])
    invariant every done in decisions[..at] { text.contains(done.spelling) }

    text.add(decision.gap)
    text.add(decision.spelling)
  }

  text
}

pub proof fn written_words_are_kept(
  syntax: Syntax,
  tables: Tables,
  words: [Word],
  decisions: [Decision],
) {
  require syntax.allows(tables, words, decisions)

  claim if every word in words { word.is_written_as_read() } {
    spelled_text(decisions) == words.flat_map(word => word.with_gap())
  }

  if words.any(word => not word.is_written_as_read()) { return }
  flat_map_same(
    decisions,
    each => each.gap.bytes + each.spelling.bytes,
    words,
    word => word.with_gap(),
  )
}
