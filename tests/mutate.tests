import json
import mutations { Error, GrammarError, Language, Trigger }
import unicode
import ./helpers { Sample, irish, mutate_each, welsh }

test "the Welsh tables" {
  words = "pen tad cath brawd drws gardd mam llaw rhaw afal"
  expect mutate_each(welsh(), words, "soft") == "ben dad gath frawd ddrws ardd fam law raw afal"
  expect mutate_each(welsh(), words, "nasal")
    == "mhen nhad nghath mrawd nrws ngardd mam llaw rhaw afal"
  expect mutate_each(welsh(), words, "aspirate")
    == "phen thad chath brawd drws gardd mam llaw rhaw afal"
  expect mutate_each(welsh(), "afal ŵyn pen", "h-prefix") == "hafal hŵyn pen"
}

test "the Irish tables" {
  words = "bád cat doras fear gort mála peann súil teach úll"
  expect mutate_each(irish(), words, "lenition")
    == "bhád chat dhoras fhear ghort mhála pheann shúil theach úll"
  expect mutate_each(irish(), words, "eclipsis")
    == "mbád gcat ndoras bhfear ngort mála bpeann súil dteach n-úll"
  expect mutate_each(irish(), "úll sráid cat", "t-prefix") == "t-úll tsráid cat"
}

test "a unit is not mistaken for its first letter" {
  welsh_words = "chwaer ddoe ffordd theatr phiol Chwilog THEATR"
  expect mutate_each(welsh(), welsh_words, each("soft", "nasal", "aspirate")) == welsh_words
  irish_words = "scoil sméar spéir stad Scéal"
  expect mutate_each(irish(), irish_words, each("lenition", "t-prefix")) == irish_words
}

test "a Welsh capital moves to the new first letter" {
  expect mutate_each(welsh(), "Caerdydd CAERDYDD TŶ", "nasal") == "Nghaerdydd NGHAERDYDD NHŶ"
  expect mutate_each(welsh(), "Gwynedd GWYNEDD Gŵyr", "soft") == "Wynedd WYNEDD Ŵyr"
  expect mutate_each(welsh(), "Llanelli LLanelli Dinbych", "soft") == "Lanelli Lanelli Ddinbych"
  expect mutate_each(welsh(), "Ysgol YSGOL Ŵyn", "h-prefix") == "Hysgol HYSGOL Hŵyn"
}

test "an Irish prefix stays lowercase before a capital, and loses its hyphen" {
  expect mutate_each(irish(), "Corcaigh CORCAIGH Frainc", "eclipsis")
    == "gCorcaigh gCORCAIGH bhFrainc"
  expect mutate_each(irish(), "athair Athair ATHAIR", "eclipsis") == "n-athair nAthair nATHAIR"
  expect mutate_each(irish(), "Éirinn Ó", "h-prefix") == "hÉirinn hÓ"
  expect mutate_each(irish(), "Uisce Sráid", "t-prefix") == "tUisce tSráid"
  expect mutate_each(irish(), "Corcaigh CORCAIGH", "lenition") == "Chorcaigh CHORCAIGH"
}

test "a grammar can keep the hyphen, as Scottish Gaelic does" {
  gaelic = Language.from_json(`
    {
      "vowels": "aeiou",
      "capitals": {"prefixes_stay_lowercase": true},
      "mutations": [{"name": "h", "prefixes": {"V": "h-"}}]
    }
    `)
  expect gaelic.mutate("Alba", "h") == "h-Alba"
}

test "a prefix that keeps its hyphen isn't added twice" {
  language = Language.from_json(`
    {
      "vowels": "aeiou",
      "capitals": {"prefixes_stay_lowercase": true},
      "mutations": [{"name": "again", "prefixes": {"V": "ath-"}}]
    }
    `)
  expect mutate_each(language, "Alba ath-Alba", "again") == "ath-Alba ath-Alba"
}

test "only the start of a name changes" {
  expect welsh().mutate("Pen-y-bont ar Ogwr", "nasal") == "Mhen-y-bont ar Ogwr"
  expect irish().mutate("Baile Átha Cliath", "eclipsis") == "mBaile Átha Cliath"
  expect irish().mutate("E\u{301}irinn", "h-prefix") == "hE\u{301}irinn"
}

test "a mutation keeps a capital, and all but the start of any text" (start: u8, rest: Text) {
  starts = ["Caer", "Gwyr", "Llan", "Éire", "Sráid", "Fear", "Ynys", "Tŷn"]
  name = starts[Int(start) % starts.size]
  for grammar in Sample.all.map(sample => sample.grammar()) {
    language = Language(grammar)
    for mutation in grammar.mutations {
      form = language.mutate(name + rest, mutation.name)
      expect form.ends_with(name[name.first_chars(2).size..] + rest)
      expect form.trim_suffix(rest).char_list().count(unicode.is_upper) == 1
    }
  }
}

test "initials, labels and what isn't a word are left alone" {
  text = each("", "G", "g", "T. H. Parry", "M4", "A470", "C++", "\"cath\"", "3", "猫")
  expect welsh().mutate(text, each("soft", "h-prefix")) == text
}

test "a two-letter initial is left alone too, and so are the spaces beside it" {
  text = each("Ll Jones", "Rh\u{a0}Gwyn", "Ll. Jones", " Llanelli", "\nrhaw")
  expect welsh().mutate(text, "soft") == text
  expect welsh().fill(`i {x}`, [("x", "Rh Jones")]) == "i Rh Jones"
}

test "an initial that's a vowel takes no prefix" {
  expect welsh().fill(`ei:her {x}`, [("x", "E. M. Forster")]) == "ei E. M. Forster"
  expect irish().phrase("le E. M. Forster") == "le E. M. Forster"
}

test "no mutation changes an initial, however it gets into the text" {
  var grammar = each(Sample.all).grammar()
  mutation = grammar.mutations[each(0..4)].name
  grammar.triggers = [Trigger { word: "ger", mutation }]
  grammar.contractions = []
  language = Language(grammar)
  for letter in "ABCDEFGHIJKLMNOPQRSTUVWXYZÉŴ".char_list().map(c => "{c}") + ["E\u{301}", "Ll"] {
    for rest in [".", ". Jones", ".M. Jones"] {
      name = letter + rest
      expect language.mutate(name, mutation) == name
      expect language.phrase("ger {name}") == "ger {name}"
      expect language.fill(`ger {x}`, [("x", name)]) == "ger {name}"
      expect language.fill(`ger {x}` + rest, [("x", letter)]) == "ger {name}"
    }
  }
}

test "a vowel that's a word is still mutated" {
  expect irish().fill(`le {x}, le {y}.`, [("x", "É"), ("y", "é")]) == "le hÉ, le hé."
  expect irish().phrase("le Éire.") == "le hÉire."
}

test "a word isn't dropped, even if the table drops its only letter" {
  expect mutate_each(with_tables(`{"name": "m", "changes": {"a": ""}}`), "a A Ab", "m") == "a A B"
}

test "punctuation in the list of vowels doesn't take a prefix" {
  language =
    Language.from_json(`{"vowels": "a, e", "mutations": [{"name": "h", "prefixes": {"V": "h"}}]}`)
  expect mutate_each(language, "afal ,afal", "h") == "hafal ,afal"
}

test "a mutated Irish word takes no second mutation" {
  language = irish()
  names = ["lenition", "eclipsis", "h-prefix", "t-prefix"]
  for word in "bád cat doras fear gort mála peann súil teach úll Úll Súil FEAR Teach".words() {
    for first in names {
      form = language.mutate(word, first)
      if form != word {
        expect names.all(second => language.mutate(form, second) == form)
      }
    }
  }
}

test "an unknown mutation is refused" {
  expect welsh().mutate("cath", "lenition") fails Error.unknown_mutation("lenition")
}

fn with_tables(tables: Str) -> Language {
  Language.from_json(`{"vowels": "a", "mutations": [` + tables + "]}")
}

test "a table that couldn't work is refused" {
  expect with_tables(`{"name": "a"}, {"name": "a"}`) fails GrammarError.repeated("a")
  expect with_tables(`{"name": "a", "changes": {"ll": "l"}}`) fails GrammarError.not_one_unit("ll")
  expect with_tables(`{"name": "a", "changes": {"": "l"}}`) fails GrammarError.not_one_unit("")
  expect with_tables(`{"name": "a", "changes": {"'": "l"}}`) fails GrammarError.not_letters("'")
  expect with_tables(`{"name": "a", "changes": {"V": "h"}}`) fails GrammarError.replaces_any_vowel
  expect with_tables(`{"name": "a", "prefixes": {"c": ""}}`) fails GrammarError.not_letters("")
  expect with_tables(
    `{"name": "a", "changes": {"c": "g"}, "prefixes": {"C": "g"}}`
  ) fails GrammarError.repeated("C")
  expect with_tables(`{"name": "a", "chnages": {}}`) fails json.Error { .. }
}
