import mutations { Entry, Error, Grammar, Language }
import unicode
import ./helpers { Sample, filled, irish, welsh, welsh_with }

test "a value that's only a trigger affects the next word" {
  expect welsh().fill(`y {n} {x} [du]`, [("n", "dwy"), ("x", "cath")]) == "y ddwy gath ddu"
  expect welsh().fill(`{n} {x}`, [("n", "Tri"), ("x", "ci")]) == "Tri chi"
  expect welsh().fill(`ci {and} {x}`, [("and", "a"), ("x", "afal")]) == "ci ac afal"
  expect irish().fill(`{n} {x}`, [("n", "seacht"), ("x", "bád")]) == "seacht mbád"
}

test "a value isn't a trigger if it has a capital and isn't listed, or is marked unchanging" {
  expect welsh().fill(`{a} {b}`, [("a", "Dan"), ("b", "Morgan")]) == "Dan Morgan"
  expect welsh().fill(`Grŵp {a} {b}`, [("a", "A"), ("b", "Caerdydd")]) == "Grŵp A Caerdydd"
  expect welsh().fill(`{a:unchanging} {b}`, [("a", "hen"), ("b", "cath")]) == "hen cath"
}

fn trigger_spellings(grammar: Grammar) -> List<Text> {
  all = grammar.triggers.flat_map(
    each => each.variants.map(variant => variant.spelling) + [each.word]
  )
  all.filter(spelling => not spelling.ends_with("'"))
}

test "any trigger does the same in a slot as in brackets, unless only a capital makes it a name" {
  grammar = each(Sample.all).grammar()
  language = Language(grammar)
  for lower in trigger_spellings(grammar) {
    for trigger in [copy lower, " {lower} ", unicode.upper(lower)] {
      is_listed = grammar.vocabulary.any(entry => entry.word == lower)
      acts = is_listed or trigger != unicode.upper(lower)
      for before in ["", "y ", "[i] ", "cath", "[bean] "] {
        for next in ["cath", "afal", "du", "Bangor", "bád", "fear", "athair"] {
          values = [("t", trigger[..]), ("x", next)]
          actual = filled(language, before + `{t} {x}`, values)
          if acts {
            expect actual == filled(language, before + "[{trigger}] " + `{x}`, values)
          } else if next != "du" and not lower.starts_with("'") {
            expect actual.ends_with("{trigger} {next}")
          }
        }
      }
    }
  }
}

test "a trigger does nothing in a value that holds more, or that's marked unchanging" {
  grammar = each(Sample.all).grammar()
  language = Language(grammar)
  for trigger in trigger_spellings(grammar) {
    for next in ["cath", "afal", "bád", "athair"] {
      expect language.fill(`{t:unchanging} {x}`, [("t", trigger), ("x", next)])
        == "{trigger} {next}"
      for value in ["3 {trigger}", "#{trigger}", "{trigger} 3", "{trigger}:her"] {
        expect language.fill(`{t} {x}`, [("t", value), ("x", next)]) == "{value} {next}"
      }
    }
  }
}

test "a value that's a trigger with several senses is refused, as it is in brackets" {
  expect welsh().fill(`{t} {x}`, [("t", "ei"), ("x", "cath")]) fails Error.needs_sense("ei")
}

test "a listed name that's spelled like a trigger isn't one, and a listed trigger's variant is" {
  language = welsh_with([Entry { word: "Dan" }, Entry { word: "gyda", kind: :other }])
  expect language.fill(`{a} {b}`, [("a", "Dan"), ("b", "Morgan")]) == "Dan Morgan"
  expect language.fill(`{a} {b}`, [("a", "dan"), ("b", "pont")]) == "dan bont"
  expect language.fill(`{a} {b}`, [("a", "Gydag"), ("b", "ci")]) == "Gyda chi"
}
