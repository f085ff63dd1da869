import mutations { Contraction, Error, Grammar, GrammarError, Language, Trigger }
import ../samples
import ./helpers { filled, irish, welsh }

test "a contraction that's already written is a trigger, with senses of its own" {
  expect welsh().fill(`i'w:her {x}`, [("x", "tad")]) == "i'w thad"
  expect welsh().fill(`i'w {x}`, [("x", "tad")]) fails Error.needs_sense("i'w")
}

test "yn is shortened after a vowel, unless it means in" {
  expect welsh().fill(`Mae'n:predicate {x}`, [("x", "coch")]) == "Mae'n goch"
  expect welsh().phrase("Mae yn:predicate coch, hi yn:verb canu") == "Mae'n goch, hi'n canu"
  expect welsh().phrase("Mair yn:verb canu, tŷ yn:in Bangor") == "Mair yn canu, tŷ ym Mangor"
}

// Whether the two triggers do the same to each of the grammar's words.
fn mutate_alike(grammar: Grammar, trigger: Str, other: Str) -> Bool {
  language = Language(grammar)
  grammar.vocabulary.all(entry => {
    values = [("x", entry.word[..])]
    filled(language, trigger + ` {x}`, values).cut_last(' ').1
      == filled(language, other + ` {x}`, values).cut_last(' ').1
  })
}

test "each of the samples' contractions mutates as the trigger that it's modeled on" {
  expect mutate_alike(samples.irish(), each("den", "don"), "sa")
  for trigger in ["ón", "faoin", "leis an"] {
    expect mutate_alike(samples.irish(), trigger, "ar an")
  }

  for trigger in ["sna", "leis na", "go dtí na"] {
    expect mutate_alike(samples.irish(), trigger, "na")
  }

  expect mutate_alike(samples.irish(), "go dtí an", "an")
  for trigger in ["a'i", "o'i", "i'w"] {
    expect mutate_alike(samples.welsh(), "{trigger}:his", "ei:his")
    expect mutate_alike(samples.welsh(), "{trigger}:her", "ei:her")
  }

  expect mutate_alike(samples.welsh(), "i'w:their", "eu")
}

fn with_contraction(take grammar: Grammar, first: Str, second: Str, gives: Str) -> Language {
  grammar.contractions.push(Contraction { first, second, gives })
  Language(grammar)
}

test "a contraction is refused unless it names three triggers" {
  var grammar = samples.irish()
  grammar.triggers.retain(each => each.word != "sa")
  expect Language(grammar) fails GrammarError.unknown_trigger("sa")

  name = each("cath", "", "ei", "ei:their", "i:to", "i:", "yr")
  expect with_contraction(samples.welsh(), name, "eu", "am") fails GrammarError.unknown_trigger(
    name
  )
  expect with_contraction(samples.welsh(), "at", name, "am") fails GrammarError.unknown_trigger(
    name
  )
  expect with_contraction(samples.welsh(), "at", "eu", name) fails GrammarError.unknown_trigger(
    name
  )
}

test "a pair can't be listed twice, however it's written" {
  expect with_contraction(samples.irish(), "i", "an", "sa") fails GrammarError.repeated("i an")
  expect with_contraction(samples.welsh(), "A", "Ei:HIS", "am") fails GrammarError.repeated(_)
}
