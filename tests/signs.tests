// A sign is a paragraph with no small letters.

import mutations { Contraction, Grammar, Language, Trigger, Variant }
import random
import unicode
import ../samples
import ./helpers { Sample, draw, fill_x, irish, typed_triggers, welsh }
import ./placing { Placing, draw_gaps, place_words }

test "a sign has no acronyms" {
  expect welsh().fill(`CROESO I {x}`, [("x", "CAERNARFON")]) == "CROESO I GAERNARFON"
}

test "a paragraph has acronyms only if it has a small letter of its own" {
  values = [("x", "CAERNARFON"), ("small", each("a", "ŵ")), ("nothing", "")]
  small = values[1].1
  for gap in [" ", ", ", "\n", "\n\n", "\r\n \r\n", "\u{2029}"] {
    sign = if gap.size > 1 and gap != ", " { "I GAERNARFON" } else { "I CAERNARFON" }
    expect welsh().fill(`I {x}` + gap + `{small}`, values) == sign + gap + small
    expect welsh().fill(`({small})` + gap + `I {x}`, values) == "({small})" + gap + sign
    expect welsh().fill(`I {x}`, [("x", "CAERNARFON" + gap + small)]) == sign + gap + small
    expect welsh().fill(`{y}. I {x}`, [("y", small + gap + "3"), values[0]])
      == small + gap + "3. " + sign
  }

  expect welsh().fill("da\n\{nothing}\nI \{x}", values) == "da\n\nI GAERNARFON"
}

test "slot names and senses aren't a sign's small letters" {
  values = [("place", "CAERNARFON"), ("name", "PEDR")]
  expect welsh().fill(`{name:unchanging} YN:in {place}`, values) == "PEDR YNG NGHAERNARFON"
  expect welsh().phrase("EI:his CADAIR") == "EI GADAIR"
}

test "an inline tag's small letters don't stop a sign" {
  expect fill_x(welsh(), `CROESO I <b>{x}</b>`, "CAERNARFON") == "CROESO I <b>GAERNARFON</b>"
  expect welsh().fill(`I <a href="{url}" id="x">{x}</a>`, [("url", "/lle"), ("x", "CAERNARFON")])
    == `I <a href="/lle" id="x">GAERNARFON</a>`
  expect fill_x(welsh(), `Allforio i <b>{x}</b>`, "PDF") == "Allforio i <b>PDF</b>"
}

test "any small letter in the paragraph stops a tag's quotes from being a sign" {
  expect fill_x(welsh(), `I <a title="I {x}">{x}</a>`, "PDF") == `I <a title="I PDF">BDF</a>`
  expect fill_x(welsh(), `<A TITLE="I {x}">yma</A>`, "PDF") == `<A TITLE="I PDF">yma</A>`
  expect fill_x(welsh(), `YN:in <A TITLE="I {x}">{x}</A>`, "CAERNARFON")
    == `YNG <A TITLE="I GAERNARFON">NGHAERNARFON</A>`
}

test "a sense in a tag's quotes doesn't stop a sign" {
  expect welsh().fill(`<A TITLE="YN:in {x}">Y {y}</A>`, [("x", "CAERNARFON"), ("y", "A470")])
    == `<A TITLE="YNG NGHAERNARFON">YR A470</A>`
}

test "in a sign, however short, a respelled trigger is all in capitals" {
  expect welsh().fill(`DILYNWCH Y {x}`, [("x", "A470")]) == "DILYNWCH YR A470"
  expect welsh().fill(`Y {x}`, [("x", "A470")]) == "YR A470"
  expect welsh().fill(`YMUNO Â Y {x}`, [("x", "M4")]) == "YMUNO Â'R M4"
  expect welsh().phrase("O BANGOR A O CAERDYDD") == "O FANGOR AC O GAERDYDD"
  expect irish().fill(`I {x}`, [("x", "A4")]) == "IN A4"
}

test "so is a mutation, unless it's a prefix that the grammar keeps lowercase" {
  expect welsh().fill(`EU {x}`, [("x", "E LYFRAU")]) == "EU HE LYFRAU"
  expect irish().fill(`FÁILTE I {x}`, [("x", "CORCAIGH")]) == "FÁILTE I gCORCAIGH"
  expect irish().phrase("LE E BUS") == "LE hE BUS"
}

test "so is a contraction" {
  expect irish().phrase("I AN FUINNEOG, Ó AN BORD, DO BORD") == "SAN FHUINNEOG, ÓN mBORD, DO BHORD"
  expect irish().phrase("GO AN 3\n\nI an BORD") == "GO DTÍ AN 3\n\nSa BHORD"
  expect welsh().phrase("A EI:his CATH") == "A'I GATH"
}

test "in a sign, a name's article keeps its capitals" {
  expect fill_x(welsh(), `CROESO I {x}`, "Y BALA") == "CROESO I'R BALA"
  expect fill_x(welsh(), `CROESO I {x}`, "Y 3 CHOPA") == "CROESO I'R 3 CHOPA"
  expect fill_x(welsh(), `BYW YN:in {x}`, "Y FENNI") == "BYW YN Y FENNI"
}

test "outside a sign, a lone capital is still a title" {
  expect welsh().fill(`Y {x} ar gau`, [("x", "A470")]) == "Yr A470 ar gau"
  expect welsh().phrase("Y A470\n\nY A470 heno") == "YR A470\n\nYr A470 heno"
  expect welsh().fill(`<a title="Y {x}">Y {x}</a>`, [("x", "A470")])
    == `<a title="Yr A470">YR A470</a>`
  expect welsh().fill(`eu {x}`, [("x", "E LYFRAU")]) == "eu He LYFRAU"
}

// Adds a trigger of several words with a variant, one that takes the article's place, and a prefix
// for a digit.
fn wider_welsh() -> Grammar {
  var grammar = samples.welsh()
  variants: List<Variant> = [Variant { spelling: "o dan yr", starts: ["V"] }]
  grammar.triggers.push(Trigger { word: "o dan y", mutation: "soft", variants })
  grammar.contractions.push(Contraction { first: "am", second: "y", gives: "fy" })
  for edit mutation in grammar.mutations { mutation.prefixes["8"] = "h" }
  grammar
}

// A sense keeps its small letters, which don't stop a sign.
fn in_capitals(typed: Str) -> Text {
  (word, _) = typed.cut(':')
  unicode.upper(word) + typed[word.size..]
}

test "a sign gains no small letter, except in a prefix that stays lowercase" (
  seed: u64,
  sample: Sample,
) {
  var grammar = if sample is :welsh { wider_welsh() } else { samples.irish() }
  grammar.default_gender = :feminine
  language = Language(grammar)
  var rng = random.new(seed)
  short: List<Text> = ["A470", "M4", "O", "É", "E'R", "E-1", "8FED", "GA", "Y A", "Y A1", "AN Ó"]
  triggers = typed_triggers(grammar)
  choices = [short, triggers, triggers, grammar.vocabulary.map(entry => entry.word)]
  for _ in 0..100 {
    size = 2 + rng.below(3)
    gaps = draw_gaps(edit rng, size)
    words = gaps.map(_ => {
      kind = draw(edit rng, choices)
      in_capitals(draw(edit rng, kind))
    })

    placings = words.map(word => {
      placing = draw(edit rng, Placing.all)
      if word.has(':') { placing.for_trigger(word) } else { placing }
    })

    message = place_words(words.map(word => word[..]), placings, gaps)
    var text = message.fill(language) catch :other_article(_) | :unclear_name(_) | :needs_sense(_) {
      continue
    }

    for tag in gaps.flat_map(gap => gap.split(' ').map(each => copy each)) {
      if not tag.is_empty() { text = text.replace(tag, "") }
    }

    for word in text.words() {
      rest = if sample is :welsh {
        word
      } else {
        unicode.split_prefix_where(word, unicode.is_lower).1
      }

      expect not rest.chars.any(unicode.is_lower)
    }
  }
}
