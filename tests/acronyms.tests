import mutations { Error, Language }
import unicode
import ./helpers { Sample, irish, typed_triggers, welsh }

test "an acronym takes no mutation, and needs no gender" {
  expect welsh().fill(`Allforio i {x}`, [("x", "PDF")]) == "Allforio i PDF"
  expect welsh().fill(`Allforio i {x}`, [("x", "GPs")]) == "Allforio i GPs"
  expect welsh().fill(`gan {x}`, [("x", "GIG Cymru")]) == "gan GIG Cymru"
  expect welsh().fill(`y {x}`, [("x", "BBC")]) == "y BBC"
  expect welsh().phrase("ffeil PDF a ODT") == "ffeil PDF ac ODT"
  expect irish().fill(`ar an {x}`, [("x", "BBC")]) == "ar an BBC"
}

test "a listed name and a two-letter consonant aren't acronyms" {
  expect welsh().fill(`Croeso i {x}`, [("x", "CAERDYDD")]) == "Croeso i GAERDYDD"
  expect welsh().fill(`Croeso i {x}`, [("x", "LLanelli")]) == "Croeso i Lanelli"
}

test "a named mutation still applies to an acronym" { expect welsh().mutate("GP", "soft") == "P" }

test "any acronym after any trigger is spelled as an unchanging name would be" {
  grammar = each(Sample.all).grammar()
  language = Language(grammar)
  alphabet = "A B C D E F G H I L M N O P R S T U W Y Â É E\u{301}".words().map(each => copy each)
  units =
    grammar.units.flat_map(unit => [unicode.upper(unit), unicode.upper(unit[..1]) + unit[1..]])
  for trigger in typed_triggers(grammar) {
    for first in alphabet + units {
      for rest in ["B", "ÓC", "Bs", "B-2 cath"] {
        acronym = first + rest
        if grammar.units.has(unicode.lower(first + "B")) { continue }
        expected = language.fill(trigger + ` {x:unchanging}`, [("x", acronym)])
        expect expected.ends_with(acronym)
        expect language.fill(trigger + ` {x}`, [("x", acronym)]) == expected
        expect language.phrase("{trigger} {acronym}") == expected
      }
    }
  }
}

test "an acronym that's spelled like a trigger comes out letter for letter" {
  grammar = each(Sample.all).grammar()
  language = Language(grammar)
  for trigger in grammar.triggers.filter(each => each.sense is none) {
    for spelling in [trigger.word] + trigger.variants.map(each => each.spelling) {
      acronym = unicode.upper(spelling)
      if acronym.char_count() < 2 or acronym.has('\'') { continue }
      if language.look_up(acronym) is not none { continue }
      for next in ["afal", "cath", "athair", "fear", "bord"] {
        filled = language.fill("ó {acronym} " + `{x}`, [("x", next)]) catch :unknown_gender(_) {
          continue
        }

        expect filled.starts_with("ó {acronym} ")
      }
    }
  }

  expect welsh().phrase("cath AC y ci") == "cath AC y ci"
}

test "an acronym is explained as taking no mutation" {
  expect welsh().explain("i PDF").map(each => each.mutation else "-") == ["-", "-"]
}

test "an adjective still needs an acronym's gender" {
  expect welsh().phrase("y BBC bach") fails Error.unknown_gender("BBC")
}
