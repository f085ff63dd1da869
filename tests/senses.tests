import mutations { Entry, Language, Trigger }
import random
import unicode
import ./helpers { Sample, draw, draw_value, typed_triggers, welsh, welsh_with }

test "a name in the vocabulary doesn't hide a trigger whose sense is named" {
  names = ["NI", "YN", "Tŷ Ni"].map(word => Entry { word, is_unchanging: true })
  language = welsh_with(names.list())
  values = [("x", "clywais"), ("house", "Tŷ"), ("place", "Bangor")]
  expect language.fill(`Ni:not {x}`, values) == "Ni chlywais"
  expect language.fill(`Yn:in {place}`, values) == "Ym Mangor"
  expect language.fill(`gan {house} ni:not {x}`, values) == "gan Dŷ ni chlywais"
  expect language.phrase("Ni:not clywais, gan Tŷ Ni, Ni clywais")
    == "Ni chlywais, gan Tŷ Ni, Ni clywais"
}

test "a sense is left out even where a value makes its trigger an ending" {
  name = each("Mari", "Mari-", "Gw")
  expect welsh().fill(`{x}yn:in {y}`, [("x", name), ("y", "Bangor")]) == name + "yn Bangor"
  expect welsh().fill(`{x}'yn:in {y}'`, [("x", name), ("y", "Bangor")]) == name + "'ym Mangor'"
  expect welsh().fill(`{x}[n]i:not {y}`, [("x", "yr"), ("y", "cath")]) == "yrni cath"
}

test "a colon that names none of a trigger's senses is plain text" {
  text = each("yn :in Bangor", "Pen-yn:in Bangor", "Ni: da", "NI:Belfast", "cath:in Bangor")
  expect welsh_with([Entry { word: "NI" }]).phrase(text) == text
}

test "a colon that runs on into an @ is an address's, unless they're in different parts" {
  expect welsh().phrase("ni:not@example.org") == "ni:not@example.org"
  expect welsh().fill(`ni:not{x}`, [("x", "@example.org")]) == "ni@example.org"
  expect welsh().phrase("gov.wales/ni:not cath") == "gov.wales/ni chath"
}

test "a sense never reaches the reader, whatever the values and the vocabulary are" (
  seed: u64,
  sample: Sample,
) {
  var grammar = sample.grammar()
  grammar.default_gender = :feminine
  grammar.triggers.push(Trigger { word: "o dan a", sense: "under" })
  var rng = random.new(seed)
  named = typed_triggers(grammar).filter(each => each.has(':'))
    + if sample is :welsh { ["'n:verb"] } else { [] }
  typed = draw(edit rng, named)
  (word, sense) = typed.cut(':')
  trigger = if rng.below(2) == 0 { unicode.upper(word) } else { copy word }
  mark = ":" + (sense else "")
  value = draw_value(edit rng).replace(":", "")
  gap = draw(edit rng, ["", "", " ", " ", "-", "'", "!"])

  // Any stretch of the text around the trigger may be listed.
  for start in [value + gap, "Tŷ" + gap, ""] {
    for spelling in [
      trigger[..],
      trigger.first_chars(1),
      trigger + mark,
      trigger + mark + " cath",
    ] {
      entry = Entry { word: start + spelling, is_unchanging: rng.below(2) == 0 }
      var wider = copy grammar
      wider.vocabulary.push(entry)
      wider.vocabulary.push(Entry { word: mark[1..] + " Cath" })
      language = Language(wider) catch :repeated(_) | :not_words(_) { continue }
      (first, rest) = (trigger.first_chars(1), trigger[trigger.first_chars(1).size..])
      var placed = [trigger + mark, "[{trigger}{mark}]", "<b>{trigger}{mark}</b>"].list()
      if not rest.is_empty() { placed.push("[{first}]{rest}{mark}") }
      for before in [`{x}`, `gan {x:unchanging}`, "Tŷ", "[Tŷ]", "i Dŷ"] {
        for each in placed {
          // With no gap, a message's own letters and the trigger would be one word.
          if gap is "" | "-" and not before.ends_with("}") { continue }
          text = language.fill(before + gap + each + ` {y}`, [("x", value), ("y", "Cath")])
          expect not text.has(':')
        }
      }
    }
  }
}
