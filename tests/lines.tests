import ./helpers { irish, welsh }

test "a trigger doesn't join two lines" {
  values = [("name", "Mari"), ("x", "cath")]
  expect welsh().fill("Annwyl \{name}\n\nY \{x} yw hon.", values) == "Annwyl Mari\n\nY gath yw hon."
  expect welsh().phrase("i\r\ny gardd") == "i\r\nyr ardd"
  expect irish().phrase("mo\nathair") == "m'\nathair"
}

test "a word doesn't affect the next paragraph" {
  letter = "Annwyl \{name}\n\n\{body}"
  name = each("Catrin", "Siân")
  expect welsh().fill(letter, [("name", name), ("body", "Da iawn!")]) == "Annwyl {name}\n\nDa iawn!"
  expect welsh().fill("Grŵp A\r\n\r\n\{x}", [("x", "Owen")]) == "Grŵp A\r\n\r\nOwen"
  expect irish().phrase("ar\n\nan bord") == "ar\n\nan bord"
}
