// The Welsh triggers that start with an apostrophe, 'n and 'r.

import mutations { Entry, Trigger }
import random
import ./helpers { draw, draw_value, filled, welsh, welsh_with }

test "yn is shortened after a vowel, unless it means in" {
  expect welsh().fill(`Mae'n:predicate {x}`, [("x", "coch")]) == "Mae'n goch"
  expect welsh().phrase("Mae yn:predicate coch, hi yn:verb canu") == "Mae'n goch, hi'n canu"
  expect welsh().phrase("Mair yn:verb canu, tŷ yn:in Bangor") == "Mair yn canu, tŷ ym Mangor"
}

test "yn isn't shortened after a or ac" {
  expect welsh().phrase("Mae hi yn:predicate mawr ac yn:predicate coch")
    == "Mae hi'n fawr ac yn goch"
  expect welsh().phrase("Mae Anna yn:verb canu a yn:verb dawnsio")
    == "Mae Anna'n canu ac yn dawnsio"
  values = [("x", "coch")]
  expect welsh().fill(`ac [yn:predicate] {x}`, values) == "ac yn goch"
  expect welsh().fill(`Mae'n fawr [a] yn:predicate <b>{x}</b>`, values)
    == "Mae'n fawr ac yn <b>goch</b>"
  expect welsh().fill(`Mae'n fawr a yn:predicate {x}`, values) == "Mae'n fawr a yn goch"
}

test "the article is still shortened after a, and yn after any other vowel" {
  expect welsh().fill(`Bangor ac {x}`, [("x", "Y Barri")]) == "Bangor a'r Barri"
  expect welsh().phrase("mawr neu yn:predicate coch") == "mawr neu'n goch"
  expect welsh().fill(`{x}a yn:verb [canu]`, [("x", "Ann")]) == "Anna'n canu"
  expect welsh().fill(`{x} yn:predicate [da]`, [("x", "Fitamin A")]) == "Fitamin A'n dda"
}

test "a variant that the message has to keep isn't followed by 'r" {
  expect welsh().fill(`gydag y {x}`, [("x", "gardd")]) == "gydag yr ardd"
}

test "a sense on a trigger that's joined to a slot is left out, whatever the value ends in" {
  name = each("Mari", "Mari (hi)", "Mari A.", "Mari ", "")
  expect welsh().fill(`Mae {x:unchanging}'n:verb teipio`, [("x", name)]) == "Mae {name}'n teipio"
}

test "such a trigger acts on what follows it" {
  expect welsh().fill(`Mae <b>{x}</b>'n:predicate {y}`, [("x", "Mari!"), ("y", "coch")])
    == "Mae <b>Mari!</b>'n goch"
  message = `Gwelodd {x}'r {y}`
  name = each("Mari 🌸", "Mari ", "")
  expect welsh().fill(message, [("x", name), ("y", "cath")]) == "Gwelodd {name}'r gath"
  expect welsh().fill(message, [("x", name), ("y", "Y Bala")]) == "Gwelodd {name}'r Bala"
  expect welsh().fill(`Mae <b>{x}</b>'r {y}`, [("x", name), ("y", "cath")])
    == "Mae <b>{name}</b>'r gath"
}

test "any other apostrophe that doesn't follow a word is still a quotation mark" {
  values = [("x", "cath"), ("label", "Gweler: ")]
  expect welsh().fill(`Pwyswch 'r' {x}`, values) == "Pwyswch 'r' cath"
  expect welsh().fill(`{label}'i {x}'`, values) == "Gweler: 'i gath'"
  expect welsh().fill(`{label}!'r {x}`, values) == "Gweler: !'r cath"
  expect welsh().fill(`[Mari!]'r {x}`, values) == "Mari!'r cath"
  expect welsh().fill(`<b>Mari!</b>'r {x}`, values) == "<b>Mari!</b>'r cath"
  expect welsh().fill(`<a title="'r {x}">`, values) == `<a title="'r cath">`
}

test "a trigger that's joined to a slot acts as it does after Mari, and leaves the value alone" (
  seed: u64,
) {
  language =
    welsh_with([Entry { word: "R Williams" }], [Trigger { word: "'r un", mutation: "nasal" }])
  var rng = random.new(seed)
  for _ in 0..40 {
    start = draw(edit rng, ["", "Mae ", "gan ", "[ac] ", "gan [Dewi] "])
      + draw(edit rng, [`{x}`, `{x:unchanging}`, `<b>{x}</b>`, `{x}</i><u>`, `{x}{nothing}`])
    rest = draw(edit rng, [
      "'r",
      "’r",
      "'R",
      "['r]",
      "'<b>r</b>",
      `{r}`,
      "'r [un]",
      "'n:verb",
      "'n:predicate",
      "'n",
      "'n:x",
    ]) + draw(edit rng, [` {y}`, ` <b>{y}</b> [du]`, " [gardd]", " gardd"])
    value = draw_value(edit rng)
    next = draw(edit rng, ["cath", "coch", "pont", "Y Bala", "Williams"])
    others: List<(Str, Str)> = [("y", next[..]), ("r", "'r"), ("nothing", "")]
    after_mari = filled(language, `<b>{x}</b>` + rest, others + [("x", "Mari")])
    alone = filled(language, start, others + [("x", value[..])])
    expect filled(language, start + rest, others + [("x", value[..])])
      == if after_mari.strip_prefix("<b>Mari</b>") is some(end) { alone + end } else { after_mari }
  }
}
