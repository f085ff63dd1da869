// Runs inputs that are far larger than real ones, which would take hours if a call were quadratic.

import mutations { Entry, Language }
import ../samples

const count = 100_000

data Wrong { input: Text }

fn check(input: Str, actual: Str, expected: Str) {
  if actual != expected { fail Wrong { input } }
}

fn main() {
  var grammar = samples.welsh()
  for number in 0..count {
    grammar.vocabulary.push(Entry { word: "cae{number}", gender: :feminine })
  }

  welsh = Language(grammar)
  check("many words", welsh.phrase("y cae7"), "y gae7")
  check("many forms", welsh.undo("nghae7").map(each => each.word).join(" "), "cae7")
  check(
    "a long phrase",
    welsh.phrase("i y gardd yn:in Caerdydd a Dewi Sant, ".repeat(count)),
    "i'r ardd yng Nghaerdydd a Dewi Sant, ".repeat(count),
  )
  check("many paragraphs", welsh.phrase("i cath i\n\n".repeat(count)), "i gath i\n\n".repeat(count))
  check(
    "many adjectives",
    welsh.phrase("y " + "du ".repeat(count) + "cath" + " du".repeat(count)),
    "y ddu " + "du ".repeat(count - 1) + "cath" + " ddu".repeat(count),
  )
  check(
    "many slots",
    welsh.fill(`i {x} a {x:unchanging} [[`.repeat(count), [("x", "Caerdydd")]),
    "i Gaerdydd a Caerdydd [".repeat(count),
  )
  values = [("first", "Dewi"), ("last", "Sant"), ("n", "dwy"), ("nothing", "")]
  check(
    "many divided names",
    welsh.fill(`gan {first} {last} ar [ôl] {n} [cath], `.repeat(count), values),
    "gan Dewi Sant ar ôl dwy gath, ".repeat(count),
  )
  check(
    "a name across many slots",
    welsh.fill(`gan {first} ` + `{nothing}`.repeat(count) + `{last}`, values),
    "gan Dewi Sant",
  )
  check(
    "many divided names with endings",
    welsh.fill(`gan {first} {last}-Jones `.repeat(count), values),
    "gan Dewi Sant-Jones ".repeat(count),
  )
  words = "cath, ".repeat(count)
  check("a long bracket with an ending", welsh.fill("[{words}ci]x", []), words + "cix")
  check(
    "many triggers joined to slots",
    welsh.fill(`{nothing}'r [cath] `.repeat(count), values),
    "'r gath ".repeat(count),
  )
  check("many senses", welsh.phrase("ni:not.".repeat(count)), "ni.".repeat(count))
  check("many other colons", welsh.fill(`a:b[c:d]`.repeat(count), []), "a:bc:d".repeat(count))
  check("one word of many slots", welsh.fill(`{n}`.repeat(count), values), "dwy".repeat(count))
  check(
    "many acronyms and addresses",
    welsh.phrase("i PDF at mam@gov.wales\n\nI CAERNARFON\n\n".repeat(count)),
    "i PDF at mam@gov.wales\n\nI GAERNARFON\n\n".repeat(count),
  )
  irish = Language(samples.irish())
  check("many contractions", irish.phrase("i an bord ".repeat(count)), "sa bhord ".repeat(count))
  check(
    "many names with the article",
    irish.fill(`ó {x} ar {x} sa {x} `.repeat(count), [("x", "An Fhrainc")]),
    "ón bhFrainc ar an bhFrainc sa Fhrainc ".repeat(count),
  )
  tail = " an bord".repeat(count)
  check("a long name", irish.fill(`ó {x}`, [("x", "An Fhrainc" + tail)]), "ón bhFrainc" + tail)
  check(
    "many inline tags",
    irish.fill(`ó <a title="i {x}">{x}</a> `.repeat(count), [("x", "An Fhrainc")]),
    `ón <a title="sa Fhrainc">bhFrainc</a> `.repeat(count),
  )
  run = "<b></b>".repeat(count)
  check("a run of tags", welsh.fill("i " + run + `{x}`, [("x", "Y Bala")]), "i'r {run}Bala")
  for filler in ["<b ", `<a b="' `, "<<"] {
    start = filler.repeat(count)
    check("a run of {filler}", welsh.fill(start + `i {x}`, [("x", "cath")]), start + "i gath")
  }

  for filler in ["_a", ".a", "@a", ".1", "'a", "+ni:not"] {
    address = "cath" + filler.repeat(count) + "@a"
    check("an address of {filler}", welsh.phrase("i " + address), "i " + address)
  }

  for filler in [" ", "-", "'", "'a", "-a", ".1", "+a", "\u{302}"] {
    rest = filler.repeat(count)
    check("a run of {filler}", welsh.phrase("i cath" + rest + "x"), "i gath" + rest + "x")
    check("a value of {filler}", welsh.fill(`i {x}`, [("x", "cath" + rest)]), "i gath" + rest)
  }
}
