import mutations { Entry, Language, Trigger }
import random { Rng }
import unicode
import ./helpers { Sample, draw, filled, typed_triggers, welsh, welsh_with }

test "a sense on a trigger that's joined to a slot is left out, whatever the value ends in" {
  name = each("Mari", "Mari (hi)", "Mari A.", "Mari ", "")
  expect welsh().fill(`Mae {x:unchanging}'n:verb teipio`, [("x", name)]) == "Mae {name}'n teipio"
}

test "such a trigger acts on what follows it" {
  expect welsh().fill(`Mae <b>{x}</b>'n:predicate {y}`, [("x", "Mari!"), ("y", "coch")])
    == "Mae <b>Mari!</b>'n goch"
  message = `Gwelodd {x}'r {y}`
  name = each("Mari 🌸", "Mari ", "")
  expect welsh().fill(message, [("x", name), ("y", "cath")]) == "Gwelodd {name}'r gath"
  expect welsh().fill(message, [("x", name), ("y", "Y Bala")]) == "Gwelodd {name}'r Bala"
  expect welsh().fill(`Mae <b>{x}</b>'r {y}`, [("x", name), ("y", "cath")])
    == "Mae <b>{name}</b>'r gath"
}

test "any other apostrophe that doesn't follow a word is still a quotation mark" {
  values = [("x", "cath"), ("label", "Gweler: ")]
  expect welsh().fill(`Pwyswch 'r' {x}`, values) == "Pwyswch 'r' cath"
  expect welsh().fill(`{label}'i {x}'`, values) == "Gweler: 'i gath'"
  expect welsh().fill(`{label}!'r {x}`, values) == "Gweler: !'r cath"
  expect welsh().fill(`[Mari!]'r {x}`, values) == "Mari!'r cath"
  expect welsh().fill(`<b>Mari!</b>'r {x}`, values) == "<b>Mari!</b>'r cath"
  expect welsh().fill(`<a title="'r {x}">`, values) == `<a title="'r cath">`
}

test "a name in the vocabulary doesn't hide a trigger whose sense is named" {
  names = ["NI", "YN", "Tŷ Ni"].map(word => Entry { word, is_unchanging: true })
  language = welsh_with(names.list())
  values = [("x", "clywais"), ("house", "Tŷ"), ("place", "Bangor")]
  expect language.fill(`Ni:not {x}`, values) == "Ni chlywais"
  expect language.fill(`Yn:in {place}`, values) == "Ym Mangor"
  expect language.fill(`gan {house} ni:not {x}`, values) == "gan Dŷ ni chlywais"
  expect language.phrase("Ni:not clywais, gan Tŷ Ni, Ni clywais")
    == "Ni chlywais, gan Tŷ Ni, Ni clywais"
}

test "a sense is left out even where a value makes its trigger an ending" {
  name = each("Mari", "Mari-", "Gw")
  expect welsh().fill(`{x}yn:in {y}`, [("x", name), ("y", "Bangor")]) == name + "yn Bangor"
  expect welsh().fill(`{x}'yn:in {y}'`, [("x", name), ("y", "Bangor")]) == name + "'ym Mangor'"
  expect welsh().fill(`{x}[n]i:not {y}`, [("x", "yr"), ("y", "cath")]) == "yrni cath"
}

test "a colon that names none of a trigger's senses is plain text" {
  text = each("yn :in Bangor", "Pen-yn:in Bangor", "Ni: da", "NI:Belfast", "cath:in Bangor")
  expect welsh_with([Entry { word: "NI" }]).phrase(text) == text
}

test "a colon that runs on into an @ is an address's, unless they're in different parts" {
  expect welsh().phrase("ni:not@example.org") == "ni:not@example.org"
  expect welsh().fill(`ni:not{x}`, [("x", "@example.org")]) == "ni@example.org"
  expect welsh().phrase("gov.wales/ni:not cath") == "gov.wales/ni chath"
}

// The value may be a trigger, or the end of a divided name, and may end in anything or be empty.
fn draw_value(edit rng: Rng) -> Text {
  ends = ["", "", " ", "!", ")", ".", " 🌸", "'", "’", "-", "\n", "\n\n", "@", ":"]
  draw(edit rng, ["", "", "Mari", "Sant", "i", "ac", "yr", "cath", "3", "Y Bala", "a@b.c"])
    + draw(edit rng, ends)
    + draw(edit rng, ends)
}

test "a trigger that's joined to a slot acts as it does after Mari, and leaves the value alone" (
  seed: u64,
) {
  language =
    welsh_with([Entry { word: "R Williams" }], [Trigger { word: "'r un", mutation: "nasal" }])
  var rng = random.new(seed)
  for _ in 0..40 {
    start = draw(edit rng, ["", "Mae ", "gan ", "[ac] ", "gan [Dewi] "])
      + draw(edit rng, [`{x}`, `{x:unchanging}`, `<b>{x}</b>`, `{x}</i><u>`, `{x}{nothing}`])
    rest = draw(edit rng, [
      "'r",
      "’r",
      "'R",
      "['r]",
      "'<b>r</b>",
      `{r}`,
      "'r [un]",
      "'n:verb",
      "'n:predicate",
      "'n",
      "'n:x",
    ]) + draw(edit rng, [` {y}`, ` <b>{y}</b> [du]`, " [gardd]", " gardd"])
    value = draw_value(edit rng)
    next = draw(edit rng, ["cath", "coch", "pont", "Y Bala", "Williams"])
    others: List<(Str, Str)> = [("y", next[..]), ("r", "'r"), ("nothing", "")]
    after_mari = filled(language, `<b>{x}</b>` + rest, others + [("x", "Mari")])
    alone = filled(language, start, others + [("x", value[..])])
    expect filled(language, start + rest, others + [("x", value[..])])
      == if after_mari.strip_prefix("<b>Mari</b>") is some(end) { alone + end } else { after_mari }
  }
}

test "a sense never reaches the reader, whatever the values and the vocabulary are" (
  seed: u64,
  sample: Sample,
) {
  var grammar = sample.grammar()
  grammar.default_gender = :feminine
  grammar.triggers.push(Trigger { word: "o dan a", sense: "under" })
  var rng = random.new(seed)
  named = typed_triggers(grammar).filter(each => each.has(':'))
    + if sample is :welsh { ["'n:verb"] } else { [] }
  typed = draw(edit rng, named)
  (word, sense) = typed.cut(':')
  trigger = if rng.below(2) == 0 { unicode.upper(word) } else { copy word }
  mark = ":" + (sense else "")
  value = draw_value(edit rng).replace(":", "")
  gap = draw(edit rng, ["", "", " ", " ", "-", "'", "!"])

  // Any stretch of the text around the trigger may be listed.
  for start in [value + gap, "Tŷ" + gap, ""] {
    for spelling in [
      trigger[..],
      trigger.first_chars(1),
      trigger + mark,
      trigger + mark + " cath",
    ] {
      entry = Entry { word: start + spelling, is_unchanging: rng.below(2) == 0 }
      var wider = copy grammar
      wider.vocabulary.push(entry)
      wider.vocabulary.push(Entry { word: mark[1..] + " Cath" })
      language = Language(wider) catch :repeated(_) | :not_words(_) { continue }
      (first, rest) = (trigger.first_chars(1), trigger[trigger.first_chars(1).size..])
      var placed = [trigger + mark, "[{trigger}{mark}]", "<b>{trigger}{mark}</b>"].list()
      if not rest.is_empty() { placed.push("[{first}]{rest}{mark}") }
      for before in [`{x}`, `gan {x:unchanging}`, "Tŷ", "[Tŷ]", "i Dŷ"] {
        for each in placed {
          // With no gap, a message's own letters and the trigger would be one word.
          if gap is "" | "-" and not before.ends_with("}") { continue }
          text = language.fill(before + gap + each + ` {y}`, [("x", value), ("y", "Cath")])
          expect not text.has(':')
        }
      }
    }
  }
}
