import ./helpers { welsh }

test "a sense on a trigger that's joined to a slot is left out, whatever the value ends in" {
  name = each("Mari", "Mari (hi)", "Mari A.", "Mari ", "")
  expect welsh().fill(`Mae {x:unchanging}'n:verb teipio`, [("x", name)]) == "Mae {name}'n teipio"
}

test "such a trigger acts on what follows it" {
  expect welsh().fill(`Mae <b>{x}</b>'n:predicate {y}`, [("x", "Mari!"), ("y", "coch")])
    == "Mae <b>Mari!</b>'n goch"
  message = `Gwelodd {x}'r {y}`
  name = each("Mari 🌸", "Mari ", "")
  expect welsh().fill(message, [("x", name), ("y", "cath")]) == "Gwelodd {name}'r gath"
  expect welsh().fill(message, [("x", name), ("y", "Y Bala")]) == "Gwelodd {name}'r Bala"
}

test "any other apostrophe that doesn't follow a word is still a quotation mark" {
  values = [("x", "cath"), ("label", "Gweler: ")]
  expect welsh().fill(`Pwyswch 'r' {x}`, values) == "Pwyswch 'r' cath"
  expect welsh().fill(`{label}'i {x}'`, values) == "Gweler: 'i gath'"
  expect welsh().fill(`{label}!'r {x}`, values) == "Gweler: !'r cath"
  expect welsh().fill(`[Mari!]'r {x}`, values) == "Mari!'r cath"
  expect welsh().fill(`<b>Mari!</b>'r {x}`, values) == "<b>Mari!</b>'r cath"
  expect welsh().fill(`<a title="'r {x}">`, values) == `<a title="'r cath">`
}
