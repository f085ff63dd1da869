import mutations { Contraction, Grammar, Language, Trigger, Variant }
import random
import unicode
import ../samples
import ./helpers { Sample, draw, irish, typed_triggers, welsh }
import ./placing { Placing, draw_gaps, place_words }

test "in a sign, however short, a respelled trigger is all in capitals" {
  expect welsh().fill(`DILYNWCH Y {x}`, [("x", "A470")]) == "DILYNWCH YR A470"
  expect welsh().fill(`Y {x}`, [("x", "A470")]) == "YR A470"
  expect welsh().fill(`YMUNO Â Y {x}`, [("x", "M4")]) == "YMUNO Â'R M4"
  expect welsh().phrase("O BANGOR A O CAERDYDD") == "O FANGOR AC O GAERDYDD"
  expect irish().fill(`I {x}`, [("x", "A4")]) == "IN A4"
}

test "so is a mutation, unless it's a prefix that the grammar keeps lowercase" {
  expect welsh().fill(`EU {x}`, [("x", "E LYFRAU")]) == "EU HE LYFRAU"
  expect irish().fill(`FÁILTE I {x}`, [("x", "CORCAIGH")]) == "FÁILTE I gCORCAIGH"
  expect irish().phrase("LE E BUS") == "LE hE BUS"
}

test "outside a sign, a lone capital is still a title" {
  expect welsh().fill(`Y {x} ar gau`, [("x", "A470")]) == "Yr A470 ar gau"
  expect welsh().phrase("Y A470\n\nY A470 heno") == "YR A470\n\nYr A470 heno"
  expect welsh().fill(`<a title="Y {x}">Y {x}</a>`, [("x", "A470")])
    == `<a title="Yr A470">YR A470</a>`
  expect welsh().fill(`eu {x}`, [("x", "E LYFRAU")]) == "eu He LYFRAU"
}

// Adds a trigger of several words with a variant, one that takes the article's place, and a prefix
// for a digit.
fn wider_welsh() -> Grammar {
  var grammar = samples.welsh()
  variants: List<Variant> = [Variant { spelling: "o dan yr", starts: ["V"] }]
  grammar.triggers.push(Trigger { word: "o dan y", mutation: "soft", variants })
  grammar.contractions.push(Contraction { first: "am", second: "y", gives: "fy" })
  for edit mutation in grammar.mutations { mutation.prefixes["8"] = "h" }
  grammar
}

// A sense keeps its small letters, which don't stop a sign.
fn in_capitals(typed: Str) -> Text {
  (word, _) = typed.cut(':')
  unicode.upper(word) + typed[word.size..]
}

test "a sign gains no small letter, except in a prefix that stays lowercase" (
  seed: u64,
  sample: Sample,
) {
  var grammar = if sample is :welsh { wider_welsh() } else { samples.irish() }
  grammar.default_gender = :feminine
  language = Language(grammar)
  var rng = random.new(seed)
  short: List<Text> = ["A470", "M4", "O", "É", "E'R", "E-1", "8FED", "GA", "Y A", "Y A1", "AN Ó"]
  triggers = typed_triggers(grammar)
  choices = [short, triggers, triggers, grammar.vocabulary.map(entry => entry.word)]
  for _ in 0..100 {
    size = 2 + rng.below(3)
    gaps = draw_gaps(edit rng, size)
    words = gaps.map(_ => {
      kind = draw(edit rng, choices)
      in_capitals(draw(edit rng, kind))
    })

    placings = words.map(word => {
      placing = draw(edit rng, Placing.all)
      if word.has(':') { placing.for_trigger(word) } else { placing }
    })

    message = place_words(words.map(word => word[..]), placings, gaps)
    var text = message.fill(language) catch :other_article(_) | :unclear_name(_) | :needs_sense(_) {
      continue
    }

    for tag in gaps.flat_map(gap => gap.split(' ').map(each => copy each)) {
      if not tag.is_empty() { text = text.replace(tag, "") }
    }

    for word in text.words() {
      rest = if sample is :welsh {
        word
      } else {
        unicode.split_prefix_where(word, unicode.is_lower).1
      }

      expect not rest.chars.any(unicode.is_lower)
    }
  }
}
