import mutations { Entry, Error, Language, Mutation, Trigger, Variant }
import random { Rng }
import unicode
import ../samples
import ./helpers { Sample, draw, fill_x, irish, typed_triggers, welsh, welsh_with }
import ./placing { Message, Placing }

test "a trigger reaches across inline tags, and is respelled to suit" {
  expect fill_x(welsh(), `Croeso i <b>{x}</b>!`, "Caerdydd") == "Croeso i <b>Gaerdydd</b>!"
  expect fill_x(welsh(), `Byw yn:in <em><b>{x}</b></em>`, "Bangor")
    == "Byw ym <em><b>Mangor</b></em>"
  expect fill_x(welsh(), `<i>Bangor a</i> {x}`, "Abertawe") == "<i>Bangor ac</i> Abertawe"
  expect fill_x(welsh(), `<i>yn:in</i> {x} a<u> [afal]</u>`, "Cymru")
    == "<i>yng</i> Nghymru ac<u> afal</u>"
  expect fill_x(irish(), `ár <b>{x}</b>`, "athair") == "ár <b>n-athair</b>"
}

test "an adjective agrees across inline tags, and a gender is still needed" {
  expect fill_x(welsh(), `y <strong>{x}</strong> [bach]`, "gardd")
    == "yr <strong>ardd</strong> fach"
  expect fill_x(welsh(), `y <b>{x}</b>`, "pont") fails Error.unknown_gender("pont")
}

test "a tag's attributes may have slots" {
  values = [("url", each("/lle/1", `">`, "i cath", "yn:in", "")), ("x", "Caerdydd")]
  expect welsh().fill(`Ewch i <a href="{url}" title="a > b">{x}</a>`, values)
    == `Ewch i <a href="` + values[0].1 + `" title="a > b">Gaerdydd</a>`
}

test "what's in a tag's quotes is spelled, apart from the text around the tag" {
  expect fill_x(welsh(), `<a title="Croeso i {x}">`, "Caerdydd") == `<a title="Croeso i Gaerdydd">`
  expect fill_x(welsh(), `i <a title='{x}' id="yn:in {x} [du]">{x}</a>`, "Bangor")
    == `i <a title='Bangor' id="ym Mangor ddu">Fangor</a>`
  expect fill_x(welsh(), `<a title="i {x}, i <b>{x}</b>">`, "Y Bala")
    == `<a title="i'r Bala, i <b>Y Bala</b>">`
  expect fill_x(welsh(), `<a title="y {x}">`, "pont") fails Error.unknown_gender("pont")
}

test "a tag's quotes may hold a divided name, a contraction or a trigger that's joined to a slot" {
  values = [("a", "Dewi"), ("b", "Sant"), ("c", "cath")]
  expect welsh().fill(`<a title="gan {a} {b}-Jones a [ei:her] {c}">gan <b>{a}</b> {b}</a>`, values)
    == `<a title="gan Dewi Sant-Jones a'i chath">gan <b>Dewi</b> Sant</a>`
  message = `<a title="Mae {x:unchanging}'n:predicate {y}">`
  expect welsh().fill(message, [("x", "Mari (hi)"), ("y", "coch")])
    == `<a title="Mae Mari (hi)'n goch">`
}

test "the text that's shown is refused before any attribute, and those in their order" {
  values = [("x", "pont"), ("y", "cath")]
  expect welsh().fill(`<a title="y {x}" id="ei {y}">`, values) fails Error.unknown_gender("pont")
  expect welsh().fill(`<a title="y {x}">ei {y}</a>`, values) fails Error.needs_sense("ei")
}

test "outside its quotes, a tag comes out as written" {
  value = each(`class="x"`, `id="x"`, "Y Bala", "yn:foo", "ei")
  expect fill_x(welsh(), `<a {x} y {x} yn:in="" [i] [cath]>`, value)
    == `<a ` + value + " y " + value + ` yn:in="" i cath>`
}

test "a trigger that gains a final apostrophe takes the space, and leaves the tags" {
  expect fill_x(irish(), `do <B>{x}</B>`, "Aoife") == "d'<B>Aoife</B>"
  expect fill_x(irish(), `<i>do </i> <b> {x}</b>`, "Aoife") == "<i>d'</i><b>Aoife</b>"
  expect fill_x(irish(), "<i>do</i>\n<b>\{x}</b>", "Aoife") == "<i>d'</i>\n<b>Aoife</b>"
}

test "any other tag or markup stops a trigger" {
  message = each(
    `i <br> {x}`,
    `<td>i</td> <td>{x}</td>`,
    `i **{x}**`,
    `i <b>"{x}"</b>`,
    `i <b {x}`,
    "i\n\n<b>\{x}</b>",
    "i\n<b>\n\{x}</b>",
    `i <b><br>{x}</b>`,
    `i <b id="> {x}`,
  )
  expect fill_x(welsh(), message, "Caerdydd") == message.replace(`{x}`, "Caerdydd")
}

test "so does a tag in a value, in brackets or in a phrase" {
  expect fill_x(welsh(), `i {x}`, "<b>Caerdydd</b>") == "i <b>Caerdydd</b>"
  expect fill_x(welsh(), `<u>i {x}</u>`, "<b>Caerdydd</b>") == "<u>i <b>Caerdydd</b></u>"
  expect fill_x(welsh(), `i [<b>]{x}</b>`, "Caerdydd") == "i <b>Caerdydd</b>"
  expect welsh().phrase("i <b>Caerdydd</b>") == "i <b>Caerdydd</b>"
}

test "a tag with no space beside it doesn't part two words" {
  expect fill_x(welsh(), `i<b>{x}</b>`, "cath") == "i<b>cath</b>"
  expect fill_x(welsh(), `<b>3</b>am {x}`, "cath") == "<b>3</b>am cath"
  expect fill_x(irish(), `<a id="">{x}</a>a:b`, "Ann") == `<a id="">Ann</a>a:b`
  expect fill_x(welsh(), `at <b>{x}</b>@example.org`, "mam") == "at <b>mam</b>@example.org"
  expect fill_x(welsh(), `<b>i</b>'r {x}`, "cath") == "<b>i</b>'r gath"
  expect fill_x(welsh(), `i <b>{x}</b>od [du]`, "cath") == "i <b>gath</b>od du"
  expect fill_x(welsh(), `yn:in <b>{x}</b>[aerdydd]`, "C") == "yng <b>Ngh</b>aerdydd"
  expect fill_x(welsh(), `i <b>{x}</b>[ardd]`, "g") == "i <b></b>ardd"
}

test "an entry or a trigger is found across inline tags" {
  expect fill_x(welsh(), `gan <b>{x}</b> Sant`, "Dewi") == "gan <b>Dewi</b> Sant"
  expect fill_x(irish(), `i <b>[Baile] {x:unchanging}</b> Cliath [mór]`, "Átha")
    == "i <b>mBaile Átha</b> Cliath mór"
  expect fill_x(irish(), `ar <a id="">an {x}</a>`, "cathair") == `ar <a id="">an gcathair</a>`
  language = welsh_with([Entry { word: "Tŷ Mawr", gender: :feminine }])
  expect fill_x(language, `i Dŷ <i>Mawr</i> {x}`, "du") == "i Dŷ <i>Mawr</i> ddu"
}

test "a sense isn't read across a tag" {
  expect fill_x(welsh(), `<b>Ni:</b>da {x}`, "cath") == "<b>Ni:</b>da cath"
}

test "a name's article joins the word before, or is dropped, in that word's place" {
  expect fill_x(welsh(), `Croeso i <b>{x}</b>`, "Y Bala") == "Croeso i'r <b>Bala</b>"
  expect fill_x(welsh(), `Mynd i'r <b>{x}</b>`, "Y Bala") == "Mynd i'r <b>Bala</b>"
  expect fill_x(welsh(), `<b>Mynd i</b> {x}`, "Y Bala") == "<b>Mynd i'r</b> Bala"
  expect fill_x(welsh(), `<b>Mynd i</b>'r {x}`, "Y Bala") == "<b>Mynd i</b>'r Bala"
  expect fill_x(welsh(), `Lle: <b>{x}</b>`, "Y Bala") == "Lle: <b>Y Bala</b>"
  expect fill_x(welsh(), `Gweler <b>{x}</b>`, "Y Bala") == "Gweler <b>y Bala</b>"
  expect fill_x(welsh(), `<i>y</i> <b>{x}</b>`, "Yr Wyddgrug") == "<i>yr</i> <b>Wyddgrug</b>"
  expect fill_x(irish(), `sa <b>{x}</b>`, "Na Forbacha") fails Error.other_article("sa")
}

test "a contraction stands in its first word's place" {
  expect fill_x(irish(), `ó <b>{x}</b>`, "An Fhrainc") == "ón <b>bhFrainc</b>"
  expect fill_x(irish(), `<i>le</i> <b>{x}</b>`, "An Fhrainc") == "<i>leis an</i> <b>bhFrainc</b>"
  expect fill_x(irish(), `i <b>[an] {x}</b>`, "fuinneog") == "san <b>fhuinneog</b>"
  expect fill_x(welsh(), `a <b>[ei:her] {x}</b>`, "cath") == "a'i <b>chath</b>"
  expect fill_x(irish(), `i <b>an {x}</b>`, "bord") == "i <b>an bord</b>"
}

test "a name's article stays in its place where it ends a longer trigger" {
  expect fill_x(irish(), `ar <b>{x}</b>`, "An Ghearmáin") == "ar <b>an nGearmáin</b>"
  expect fill_x(irish(), `ar <i>an</i> <b>{x}</b>`, "An Ghearmáin")
    == "ar <i>an</i> <b>nGearmáin</b>"
}

test "the space between merged words is kept, and the one after goes unless it has a line break" {
  expect fill_x(welsh(), "i  <b>\t\{x}</b>", "Y   Bala") == "i'r  <b>\tBala</b>"
  expect fill_x(irish(), "ó\u{a0}<b>\{x}</b>", "An\u{2003}Fhrainc") == "ón\u{a0}<b>bhFrainc</b>"
  expect fill_x(welsh(), `i <b>y</b> {x}`, "cath") == "i'r <b></b>gath"
  expect fill_x(welsh(), `i <b>{x}</b>`, "Y\nBala") == "i'r <b>\nBala</b>"
  expect fill_x(irish(), "i <b>[an]</b> \n\{x}", "bord") == "sa <b></b> \nbhord"
  expect fill_x(welsh(), "i\n<b>\{x}</b>", "Y Bala") == "i\n<b>Y Bala</b>"
}

test "two words that merge with no tag between them keep the space after the second" {
  expect fill_x(welsh(), `<b>i  [y]</b> {x}`, "cath") == "<b>i'r</b> gath"
  expect fill_x(irish(), `<b>ó  {x}</b>`, "An Fhrainc") == "<b>ón bhFrainc</b>"
}

test "where three words merge, the first space that has a tag is kept" {
  expect fill_x(welsh(), `i <i>[y]</i>  <b>{x}</b>`, "Y Bala") == "i'r <i></i><b>Bala</b>"
  expect fill_x(irish(), `<i>ó [an]</i>  <b>{x}</b>`, "An Fhrainc") == "<i>ón</i>  <b>bhFrainc</b>"
}

fn irish_with_variant(word: Str, spelling: Str) -> Language {
  var grammar = samples.irish()
  for edit trigger in grammar.triggers {
    if trigger.word == word { trigger.variants = [Variant { spelling, starts: ["V"] }] }
  }

  Language(grammar)
}

test "a trigger's variant may have more words or fewer, or a final apostrophe" {
  message = `<i>ar</i> <b>an {x}</b>`
  expect fill_x(irish_with_variant("ar an", "air ann"), message, "úll")
    == "<i>air</i> <b>ann úll</b>"
  expect fill_x(irish_with_variant("ar an", "ar'n"), message, "úll") == "<i>ar'n</i> <b>úll</b>"
  expect fill_x(irish_with_variant("sa", "ins an"), `sa <b>{x}</b>`, "An tAonach")
    == "ins an <b>Aonach</b>"
  expect fill_x(irish_with_variant("sa", "s'"), `i <b>{x}</b>`, "An tAonach") == "s'<b>Aonach</b>"
}

test "a mutation that adds a space doesn't move a tag off an unchanging value" {
  var grammar = samples.irish()
  grammar.mutations.push(Mutation { name: "odd", prefixes: Map.of_pairs([("g", "x y")]) })
  grammar.triggers.push(Trigger { word: "um", mutation: "odd" })
  grammar.vocabulary.push(Entry { word: "go dtí an" })
  expect fill_x(Language(grammar), `um [go] <b>{x:unchanging}</b> an`, "dtí")
    == "um x ygo <b>dtí</b> an"
}

// Returns a few words, cut at drawn places, as often inside a word as beside a space.
fn draw_pieces(edit rng: Rng, words: [Text]) -> List<Text> {
  gaps = [" ", " ", " ", " ", "  ", "\u{a0}", "\n", ", ", "", "\n\n", "'"]
  text = List.filled_by(4, _ => draw(edit rng, words) + draw(edit rng, gaps)).join("")
  var pieces: List<Text> = [""], last = ' '
  for char in text.chars {
    if rng.below(if char == ' ' or last == ' ' { 2 } else { 6 }) == 0 { pieces.push("") }
    pieces[pieces.size - 1].push_char(char)
    last = char
  }

  pieces
}

test "tags anywhere come out in order, and change nothing but space" (seed: u64, sample: Sample) {
  var grammar = sample.grammar()
  grammar.default_gender = :feminine
  language = Language(grammar)
  var rng = random.new(seed)
  names: List<Text> = ["Y Bala", "Yr Wyddgrug", "An Fhrainc", "An tAonach", "PDF", "i", "y", "an"]
  words = grammar.vocabulary.map(entry => entry.word)
    + typed_triggers(grammar)
    + List.filled(6, names).flat_map(each => each)
  for _ in 0..20 {
    pieces = draw_pieces(edit rng, words)
    placings = pieces.map(_ => draw(edit rng, Placing.all))
    tags = List.filled_by(pieces.size, at => draw(edit rng, ["<a id='v{at}'>", "</B v{at}>"]))
    var plain = Message(), tagged = Message()
    for at, piece in pieces {
      plain.add(piece, placings[at])
      plain.add("", :value)
      tagged.add(piece, placings[at])
      tagged.add(tags[at])
    }

    expected = plain.filled(language)
    var rest = tagged.filled(language), shown = ""
    if expected.starts_with("refused") {
      expect rest == expected
      continue
    }

    for at, tag in tags {
      (before, after) = rest.cut_text(tag)
      expect placings[at] != :unchanging_value or before.contains(unicode.trim(pieces[at]))
      shown.add(before)
      rest = after else panic("{tag} is missing")
    }

    expect rest == ""
    expect unicode.words(shown) == unicode.words(expected)
  }
}
