import mutations { Candidate, Entry, Language }
import unicode
import ./helpers { Sample, irish, welsh, welsh_with }

fn listed(candidates: [Candidate]) -> Text {
  candidates.map(each => "{each.word}:{each.mutation else "none"}").join(" ")
}

test "every word that a form could stand for is listed" {
  expect listed(welsh().undo("law")) == "glaw:soft llaw:soft"
  expect listed(welsh().undo("Nghaerdydd")) == "Caerdydd:nasal"
  expect listed(welsh().undo("CATH")) == "cath:none"
  language = welsh_with([Entry { word: "ban" }, Entry { word: "man" }, Entry { word: "fan" }])
  expect listed(language.undo("fan")) == "fan:none ban:soft man:soft"
  expect listed(language.undo("man")) == "man:none ban:nasal"
}

test "a word that couldn't give the form isn't listed" {
  expect welsh().undo(each("Ddafydd", "êm", "fraf", "waer", "ath", "", "xyz")).is_empty()
}

test "a lowercase prefix isn't mistaken for a word's own letter" {
  expect listed(irish().undo(each("nAthair", "n-athair", "nATHAIR"))) == "athair:eclipsis"
  expect listed(irish().undo(each("Nathair", "nathair", "NATHAIR"))) == "nathair:none"
  expect listed(irish().undo("mBaile Átha Cliath")) == "Baile Átha Cliath:eclipsis"
}

test "every sample word is found again, in every casing" {
  grammar = each(Sample.all).grammar()
  language = Language(grammar)
  for entry in grammar.vocabulary {
    first = entry.word.first_chars(1)
    title = unicode.upper(first) + entry.word[first.size..]
    for word in [entry.word, title, unicode.lower(entry.word), unicode.upper(entry.word)] {
      // Gwyn and gwyn are two words, and changing the case of one gives the other.
      original = if unicode.lower(word) != "gwyn" {
        entry.word
      } else if word == "gwyn" {
        "gwyn"
      } else {
        "Gwyn"
      }

      for mutation in grammar.mutations {
        candidates = language.undo(language.mutate(word, mutation.name))
        expect candidates.any(candidate => candidate.word == original)
      }
    }
  }
}

test "undoing lists exactly the words that mutate to a form" {
  grammar = each(Sample.all).grammar()
  language = Language(grammar)
  var forms = List<(Text, Text)>()
  for entry in grammar.vocabulary {
    forms.push((entry.word, entry.word))
    for mutation in grammar.mutations {
      forms.push((language.mutate(entry.word, mutation.name), entry.word))
    }
  }

  for (form, _) in forms {
    expected = forms.filter(pair => unicode.equals_no_case(pair.0, form)).map(pair => pair.1)
    expect Set.of(language.undo(form).map(each => each.word)) == Set.of(expected)
  }
}

test "the tables undo words that aren't in the vocabulary" {
  expect listed(welsh().undo_by_tables("Fara")) == "Fara:none Bara:soft Gfara:soft Mara:soft"
  expect listed(irish().undo_by_tables("bhFrainc"))
    == "bhFrainc:none bFrainc:lenition Frainc:eclipsis"
  expect listed(irish().undo_by_tables("tOileán")) == "tOileán:none Oileán:t-prefix"
  expect listed(welsh().undo_by_tables("Ddafydd")) == "Ddafydd:none Tdafydd:soft Gddafydd:soft"
}

test "the tables undo a form whose capitals are odd" {
  expect welsh().undo_by_tables("NGhaerdydd").has(Candidate { word: "Caerdydd", mutation: "nasal" })

  // An Irish prefix is lowercase before a capital, so this isn't eclipsis.
  expect listed(irish().undo_by_tables("BHFRAINC")) == "BHFRAINC:none BFRAINC:lenition"
}

test "the tables give back the very spelling of every short word" {
  grammar = each(Sample.all).grammar()
  language = Language(grammar)
  alphabet = "abcdfghlmnprstŵé".char_list()
  for a in alphabet {
    for b in alphabet {
      for word in ["{a}{b}an", "{unicode.upper_char(a)}{b}an", unicode.upper("{a}{b}an")] {
        for mutation in grammar.mutations {
          candidates = language.undo_by_tables(language.mutate(word, mutation.name))
          expect candidates.any(candidate => candidate.word == word)
        }
      }
    }
  }
}

test "the tables give back any text, apart from its capitals" (
  start: u8,
  ending: Text,
  sample: Sample,
) {
  grammar = sample.grammar()
  language = Language(grammar)
  starts = ["", "g", "G", "c", "C", "ll", "LL", "a", "É", "s", "f", "F", "t", "d"]
  word = starts[Int(start) % starts.size] + ending
  for mutation in grammar.mutations {
    candidates = language.undo_by_tables(language.mutate(word, mutation.name))
    expect candidates.any(candidate => unicode.equals_no_case(candidate.word, word))
  }
}

test "a long run of spaces is undone quickly" {
  form = "c" + " ".repeat(200_000) + "h"
  expect welsh().undo_by_tables(form).map(each => each.word.first_chars(2)) == ["c ", "gc"]
}
