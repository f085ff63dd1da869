// Tries the tables and undoing on generated grammars. They have few letters, so that units, changes
// and words often overlap.

import mutations { Candidate, Capitals, Entry, Grammar, Language, Mutation }
import random { Rng }
import unicode
import ./helpers { draw }

const vowels = "aâ"
const letters: List<Text> = ["a", "â", "c", "h", "l"]
const units: List<Text> = ["ch", "ll", "lh", "chl", "ah"]

type Case = lower | title | upper

fn cased(word: Str, case: Case) -> Text {
  first = word.first_chars(1)
  match case {
    :lower => word
    :title => unicode.upper(first) + word[first.size..]
    :upper => unicode.upper(word)
  }
}

fn draw_letters(edit rng: Rng, count: Size) -> Text {
  List.filled_by(count, _ => draw(edit rng, letters)).join("")
}

fn draw_prefix(edit rng: Rng) -> Text {
  draw_letters(edit rng, 1 + rng.below(2)) + if rng.below(3) == 0 { "-" } else { "" }
}

fn draw_mutation(edit rng: Rng, name: Str, initials: [Text]) -> Mutation {
  var mutation = Mutation { name }
  for initial in initials {
    match rng.below(3) {
      0 => mutation.changes[initial] = draw_letters(edit rng, rng.below(3))
      1 => mutation.prefixes[initial] = draw_prefix(edit rng)
      else => {}
    }
  }

  if rng.below(2) == 0 { mutation.prefixes["V"] = draw_prefix(edit rng) }
  mutation
}

fn draw_grammar(edit rng: Rng) -> Grammar {
  listed = units.filter(_ => rng.below(2) == 0)
  Grammar {
    vowels: "a",
    capitals: Capitals {
      prefixes_stay_lowercase: rng.below(2) == 0,
      prefixes_drop_hyphen: rng.below(2) == 0,
    },
    mutations: [
      draw_mutation(edit rng, "first", letters + listed),
      draw_mutation(edit rng, "second", letters + listed),
    ],
    units: listed,
  }
}

// Mutates a lowercase word by the README's rules, as it would be written in that case.
fn model(grammar: Grammar, mutation: Mutation, word: Str, case: Case) -> Text {
  initial: Text = grammar.units.filter(unit => word.starts_with(unit)).max_by(unit => unit.size)
    else word.first_chars(1)
  rest = word[initial.size..]
  is_vowel = vowels.contains(word.first_chars(1))
  if rest.is_empty() and not is_vowel { return cased(word, case) }
  if mutation.changes.get(initial) is some(start) {
    return cased(if (start + rest).is_empty() { word } else { start + rest }, case)
  }

  var prefix: Text = mutation.prefixes.get(initial)
    else if is_vowel { mutation.prefixes.get("V") else "" } else { "" }
  if case == :lower { return prefix + word }
  if grammar.capitals.prefixes_drop_hyphen { prefix = prefix.replace("-", "") }
  if grammar.capitals.prefixes_stay_lowercase {
    prefix + cased(word, case)
  } else {
    cased(prefix + word, case)
  }
}

// Returns a lowercase word and a case for it. A lone capital counts as a title.
fn draw_word(edit rng: Rng) -> (Text, Case) {
  size = 1 + rng.below(4)
  (draw_letters(edit rng, size), Case.all[rng.below(if size == 1 { 2 } else { 3 })])
}

test "any grammar's tables agree with a plain model" (seed: u64) {
  var rng = random.new(seed)
  grammar = draw_grammar(edit rng)
  language = Language(grammar)
  for _ in 0..20 {
    (word, case) = draw_word(edit rng)
    after = draw(edit rng, ["", " cath", " Cath", ", a"])
    for mutation in grammar.mutations {
      expect language.mutate(cased(word, case) + after, mutation.name)
        == model(grammar, mutation, word, case) + after
    }
  }
}

test "any grammar's tables give back the original word" (seed: u64) {
  var rng = random.new(seed)
  grammar = draw_grammar(edit rng)
  language = Language(grammar)
  for _ in 0..20 {
    (word, case) = draw_word(edit rng)
    for mutation in grammar.mutations {
      form = model(grammar, mutation, word, case)
      is_changed = form != cased(word, case)

      // A form that's one capital doesn't show whether the word was all in capitals.
      shown = if is_changed and case == :upper and form.char_count() == 1 {
        Case.title
      } else {
        case
      }

      expect language.undo_by_tables(form).has(Candidate {
        word: cased(word, shown),
        mutation: if is_changed { mutation.name } else { none },
      })
    }
  }
}

// Forms are compared in lowercase, except that a lowercase prefix before a capital is told apart.
fn is_same_form(a: Str, b: Str) -> Bool {
  unicode.lower(a) == unicode.lower(b) and has_inner_capital(a) == has_inner_capital(b)
}

fn has_inner_capital(form: Str) -> Bool {
  chars = form.char_list()
  unicode.is_lower(chars[0]) and chars.any(unicode.is_upper)
}

test "any grammar's undo lists exactly the words that give a form" (seed: u64) {
  var rng = random.new(seed)
  var grammar = draw_grammar(edit rng)
  var forms = List<(Text, Candidate)>()
  for word in Set.of(List.filled_by(8, _ => draw_word(edit rng).0)) {
    entry = Entry {
      word: cased(word, if rng.below(2) == 0 { :lower } else { :title }),
      is_unchanging: rng.below(5) == 0,
      resists: if rng.below(5) == 0 { ["first"] } else { [] },
    }

    grammar.vocabulary.push(entry)
    forms.push((entry.word, Candidate { word: entry.word, mutation: none }))
    for mutation in grammar.mutations {
      if entry.is_unchanging or entry.resists.has(mutation.name) { continue }
      for case in Case.all {
        if case == :upper and word.char_count() == 1 { continue }
        form = model(grammar, mutation, word, case)
        candidate = Candidate { word: entry.word, mutation: mutation.name }
        if form != cased(word, case) { forms.push((form, candidate)) }
      }
    }
  }

  language = Language(grammar)
  for form in forms.map(each => each.0) + List.filled_by(8, _ => draw_word(edit rng).0) {
    expected = forms.filter(each => is_same_form(each.0, form)).map(each => each.1)
    actual = language.undo(form)
    expect Set.of(actual) == Set.of(expected) and Set.of(actual).size == actual.size
  }
}
