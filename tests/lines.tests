import mutations { Grammar, Language }
import random { Rng }
import ./helpers { Sample, draw, irish, spelled, typed_triggers, welsh }

test "a trigger doesn't join two lines" {
  values = [("name", "Mari"), ("x", "cath")]
  expect welsh().fill("Annwyl \{name}\n\nY \{x} yw hon.", values) == "Annwyl Mari\n\nY gath yw hon."
  expect welsh().phrase("i\r\ny gardd") == "i\r\nyr ardd"
  expect irish().phrase("mo\nathair") == "m'\nathair"
}

test "a word doesn't affect the next paragraph" {
  letter = "Annwyl \{name}\n\n\{body}"
  name = each("Catrin", "Siân")
  expect welsh().fill(letter, [("name", name), ("body", "Da iawn!")]) == "Annwyl {name}\n\nDa iawn!"
  expect welsh().fill("Grŵp A\r\n\r\n\{x}", [("x", "Owen")]) == "Grŵp A\r\n\r\nOwen"
  expect irish().phrase("ar\n\nan bord") == "ar\n\nan bord"
}

// Returns the grammar's words and triggers, as a phrase would name them.
fn spellings(grammar: Grammar) -> List<Text> {
  grammar.vocabulary.map(entry => entry.word) + typed_triggers(grammar)
}

fn draw_words(edit rng: Rng, grammar: Grammar) -> List<Text> {
  all = spellings(grammar)
  text = List.filled_by(4, _ => draw(edit rng, all)).join(" ")
  text.words().map(word => copy word)
}

test "each paragraph is spelled as if it stood alone" (seed: u64, sample: Sample) {
  grammar = sample.grammar()
  language = Language(grammar)
  var rng = random.new(seed)
  words = draw_words(edit rng, grammar)
  for cut in 1..words.size {
    (first, second) = (words[..cut].join(" "), words[cut..].join(" "))
    for gap in ["\n\n", "\r\n\r\n", "\r\r", " \n\t\n  ", "\u{2029}"] {
      apart: Text? = match (spelled(language, first), spelled(language, second)) {
        (some(before), some(after)) => before + gap + after
        else => none
      }

      expect spelled(language, first + gap + second) == apart
    }
  }
}

test "a phrase carries on over a line that's only wrapped" {
  gap = each("\n", "\r\n", " \r", "\n  ", "\u{2028}")
  expect welsh().phrase("i{gap}cath{gap}du") == "i{gap}gath{gap}ddu"
  expect irish().phrase("ar{gap}an bord") == "ar{gap}an mbord"
}
