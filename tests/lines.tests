import ./helpers { irish, welsh }

test "a trigger doesn't join two lines" {
  values = [("name", "Mari"), ("x", "cath")]
  expect welsh().fill("Annwyl \{name}\n\nY \{x} yw hon.", values) == "Annwyl Mari\n\nY gath yw hon."
  expect welsh().phrase("i\r\ny gardd") == "i\r\nyr ardd"
  expect irish().phrase("mo\nathair") == "m'\nathair"
}
