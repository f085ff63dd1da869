import ./helpers { irish, welsh }

test "a value that's only a trigger affects the next word" {
  expect welsh().fill(`y {n} {x} [du]`, [("n", "dwy"), ("x", "cath")]) == "y ddwy gath ddu"
  expect welsh().fill(`{n} {x}`, [("n", "Tri"), ("x", "ci")]) == "Tri chi"
  expect welsh().fill(`ci {and} {x}`, [("and", "a"), ("x", "afal")]) == "ci ac afal"
  expect irish().fill(`{n} {x}`, [("n", "seacht"), ("x", "bád")]) == "seacht mbád"
}

test "a value isn't a trigger if it has a capital and isn't listed, or is marked unchanging" {
  expect welsh().fill(`{a} {b}`, [("a", "Dan"), ("b", "Morgan")]) == "Dan Morgan"
  expect welsh().fill(`Grŵp {a} {b}`, [("a", "A"), ("b", "Caerdydd")]) == "Grŵp A Caerdydd"
  expect welsh().fill(`{a:unchanging} {b}`, [("a", "hen"), ("b", "cath")]) == "hen cath"
}
