import ./helpers { welsh }

test "an address takes no mutation, and its trigger still suits it" {
  address = each("mam@example.org", "gareth@example.org", "gareth_2.jones@example.org")
  expect welsh().fill(`Anfon at {x}`, [("x", address)]) == "Anfon at {address}"
  expect welsh().fill(`Ewch i {x}.`, [("x", "gov.wales")]) == "Ewch i gov.wales."
  expect welsh().fill(`Mair a {x}`, [("x", "ann@example.org")]) == "Mair ac ann@example.org"
}

test "a full stop that ends a sentence doesn't make an address" {
  expect welsh().fill(`Ewch i {x}.`, [("x", "Caerdydd")]) == "Ewch i Gaerdydd."
}
