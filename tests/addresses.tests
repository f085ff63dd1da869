import mutations { Grammar, Language }
import random
import ./helpers { Sample, draw, irish, typed_triggers, welsh }

test "an address takes no mutation, and its trigger still suits it" {
  address = each("mam@example.org", "gareth@example.org", "gareth_2.jones@example.org")
  expect welsh().fill(`Anfon at {x}`, [("x", address)]) == "Anfon at {address}"
  expect welsh().fill(`Ewch i {x}.`, [("x", "gov.wales")]) == "Ewch i gov.wales."
  expect welsh().fill(`Mair a {x}`, [("x", "ann@example.org")]) == "Mair ac ann@example.org"
}

test "an e-mail address may have any of its usual characters before the @" {
  address = each(
    "gareth.1990@example.org",
    "mari.123@example.org",
    "gareth+x@example.org",
    "mailto:gareth@example.org",
  )
  expect welsh().fill(`Anfon at {x}`, [("x", address)]) == "Anfon at {address}"
  expect welsh().phrase("at {address}") == "at {address}"
  expect irish().fill(`le {x}`, [("x", "o'brien@example.org")]) == "le o'brien@example.org"
  expect welsh().fill(`at <b>{x}</b>+x@example.org`, [("x", "gareth")])
    == "at <b>gareth</b>+x@example.org"
  expect welsh().fill(`Mair a {x}`, [("x", "ann.1990@example.org")])
    == "Mair ac ann.1990@example.org"
}

test "a slash, or an @ after a space, doesn't make an address" {
  expect welsh().fill(`Ewch i {x}`, [("x", "Caerdydd/Bangor")]) == "Ewch i Gaerdydd/Bangor"
  expect welsh().fill(`Diolch i {x} @cyngor`, [("x", "Caerdydd")]) == "Diolch i Gaerdydd @cyngor"
}

test "a full stop that ends a sentence doesn't make an address" {
  expect welsh().fill(`Ewch i {x}.`, [("x", "Caerdydd")]) == "Ewch i Gaerdydd."
}

// Returns the grammar's spellings of one word, since an address may be made of any of them.
fn single_words(grammar: Grammar) -> List<Text> {
  listed = grammar.vocabulary.map(entry => entry.word) + grammar.triggers.flat_map(
    each => each.variants.map(variant => variant.spelling) + [each.word]
  )
  listed.filter(word => not word.has(' ') and not word.has('\''))
}

test "any address after any trigger is spelled as an unchanging name would be" (
  seed: u64,
  sample: Sample,
) {
  grammar = sample.grammar()
  language = Language(grammar)
  var rng = random.new(seed)
  words = single_words(grammar)
  middles = ["", "2", "_", "-", "_2-b", "--é", "-e\u{301}__"]
  endings = ["@", "@example.org", "@2", ".wales", ".Éire", ".b/c"]
  for trigger in typed_triggers(grammar) {
    start = draw(edit rng, words)
    rest = draw(edit rng, middles) + draw(edit rng, endings)
    values = [("x", start[..]), ("rest", rest[..]), ("whole", "{start}{rest}"[..])]
    expected = language.fill(trigger + ` {whole:unchanging}`, values)
    expect expected.ends_with(start + rest)
    expect language.phrase("{trigger} {start}{rest}") == expected
    for message in [`{whole}`, `{x}{rest}`, `{x}` + rest, "[{start}]{rest}"] {
      expect language.fill("{trigger} {message}", values) == expected
    }
  }
}

test "any run of address characters into an @ comes out letter for letter" (
  seed: u64,
  sample: Sample,
) {
  grammar = sample.grammar()
  language = Language(grammar)
  var rng = random.new(seed)
  triggers = typed_triggers(grammar).filter(each => not each.has(' '))
  words = single_words(grammar) + triggers + triggers + ["1990", "é", "e\u{301}"]
  marks = "-_./:?=&#%+~'’".char_list()
  for trigger in typed_triggers(grammar) {
    start = draw(edit rng, words)
    var rest = ""
    for _ in 0..rng.below(4) {
      rest.push_char(draw(edit rng, marks))
      if rng.below(4) > 0 { rest.add(draw(edit rng, words)) }
    }

    rest.add("@example.org")
    address = start + rest
    values = [("x", start[..]), ("rest", rest[..]), ("whole", address[..])]
    expected = language.fill(trigger + ` {whole:unchanging}`, values)
    expect expected.ends_with(address)
    expect language.phrase("{trigger} {address}") == expected
    for message in [`{whole}`, `{x}{rest}`, `{x}` + rest, "[{address}]", `<b>{x}</b>` + rest] {
      filled = language.fill("{trigger} {message}", values)
      expect filled.replace("<b>", "").replace("</b>", "") == expected
    }
  }
}

test "an address that ends like a trigger comes out letter for letter" {
  grammar = each(Sample.all).grammar()
  language = Language(grammar)
  start = each("example.", "mam@", "a.b@c_", "gov.wales/", "gov.wales/?lang=", "(2 gov.")
  for last in single_words(grammar) {
    for next in ["afal", "Bangor", "athair", "bord"] {
      values = [("start", start), ("x", next)]
      for message in [start + last + ` {x}`, `{start}` + "[{last} {next}]"] {
        filled = language.fill(message, values) catch :needs_sense(_) | :unknown_gender(_) {
          continue
        }

        expect filled.starts_with("{start}{last} ")
      }
    }
  }
}

test "a word that doesn't run on into an address is still mutated" {
  rest = each(".", ". Da", ".2", "..da", " @b", " b@c", "_b", ",b@c", "'n.b")
  expect welsh().fill(`at {x}`, [("x", "mam" + rest)]) == "at fam" + rest
  expect welsh().phrase("at mam" + rest) == "at fam" + rest
}

test "a trigger that's only near an address is still respelled" {
  before = each("gov.wales ", "gov.wales\">", "gov.wales—", "Da...", "cath/")
  expect welsh().phrase(before + "a afal") == before + "ac afal"
  expect irish().phrase("do ann@example.org") == "d'ann@example.org"
}
