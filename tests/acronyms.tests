import ./helpers { irish, welsh }

test "an acronym takes no mutation, and needs no gender" {
  expect welsh().fill(`Allforio i {x}`, [("x", "PDF")]) == "Allforio i PDF"
  expect welsh().fill(`Allforio i {x}`, [("x", "GPs")]) == "Allforio i GPs"
  expect welsh().fill(`gan {x}`, [("x", "GIG Cymru")]) == "gan GIG Cymru"
  expect welsh().fill(`y {x}`, [("x", "BBC")]) == "y BBC"
  expect welsh().phrase("ffeil PDF a ODT") == "ffeil PDF ac ODT"
  expect irish().fill(`ar an {x}`, [("x", "BBC")]) == "ar an BBC"
}

test "a listed name, a two-letter consonant and a sign in capitals aren't acronyms" {
  expect welsh().fill(`Croeso i {x}`, [("x", "CAERDYDD")]) == "Croeso i GAERDYDD"
  expect welsh().fill(`Croeso i {x}`, [("x", "LLanelli")]) == "Croeso i Lanelli"
  expect welsh().fill(`CROESO I {x}`, [("x", "CAERNARFON")]) == "CROESO I GAERNARFON"
}

test "a named mutation still applies to an acronym" { expect welsh().mutate("GP", "soft") == "P" }
