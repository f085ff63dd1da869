import ./helpers { irish, welsh }

test "in a sign, however short, a respelled trigger is all in capitals" {
  expect welsh().fill(`DILYNWCH Y {x}`, [("x", "A470")]) == "DILYNWCH YR A470"
  expect welsh().fill(`Y {x}`, [("x", "A470")]) == "YR A470"
  expect welsh().fill(`YMUNO Â Y {x}`, [("x", "M4")]) == "YMUNO Â'R M4"
  expect welsh().phrase("O BANGOR A O CAERDYDD") == "O FANGOR AC O GAERDYDD"
  expect irish().fill(`I {x}`, [("x", "A4")]) == "IN A4"
}

test "so is a mutation, unless it's a prefix that the grammar keeps lowercase" {
  expect welsh().fill(`EU {x}`, [("x", "E LYFRAU")]) == "EU HE LYFRAU"
  expect irish().fill(`FÁILTE I {x}`, [("x", "CORCAIGH")]) == "FÁILTE I gCORCAIGH"
  expect irish().phrase("LE Ó BRIAIN") == "LE hÓ BRIAIN"
}

test "outside a sign, a lone capital is still a title" {
  expect welsh().fill(`Y {x} ar gau`, [("x", "A470")]) == "Yr A470 ar gau"
  expect welsh().phrase("Y A470\n\nY A470 heno") == "YR A470\n\nYr A470 heno"
  expect welsh().fill(`<a title="Y {x}">Y {x}</a>`, [("x", "A470")])
    == `<a title="Yr A470">YR A470</a>`
  expect welsh().fill(`eu {x}`, [("x", "E LYFRAU")]) == "eu He LYFRAU"
}
