import ./helpers { irish, welsh }

test "a name is found across slots" {
  values = [("first", "Dewi"), ("last", "Sant"), ("other", "Jones")]
  expect welsh().fill(`gan {first} {last} [bach]`, values) == "gan Dewi Sant bach"
  expect welsh().fill(`gan {first} Sant`, values) == "gan Dewi Sant"
  expect welsh().fill(`gan {first} {other}`, values) == "gan Ddewi Jones"
  expect irish().fill(`i {a} {b} [mór]`, [("a", "Baile"), ("b", "Átha Cliath")])
    == "i mBaile Átha Cliath mór"
}

test "a trigger is found across brackets" {
  expect irish().fill(each(`ar [an] {x}`, `[ar] an {x}`), [("x", "bord")]) == "ar an mbord"
}
