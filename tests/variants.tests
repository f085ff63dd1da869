import mutations { Entry, Grammar, GrammarError, Language, Rule, Trigger, Variant }
import ../samples
import ./helpers { irish, spelled, welsh, welsh_with }

test "a trigger suits the next word's mutated spelling" {
  expect welsh().phrase("yn:in Bangor, yn:in Caerdydd, yn:in Tywyn")
    == "ym Mangor, yng Nghaerdydd, yn Nhywyn"
  expect welsh().phrase("yn:in Pwllheli, yn:in Machynlleth") == "ym Mhwllheli, ym Machynlleth"
  expect welsh().phrase("yn:verb mynd") == "yn mynd"
  expect welsh().phrase("y gardd, y gwlad, y wythnos, y haul")
    == "yr ardd, y wlad, yr wythnos, yr haul"
  expect welsh().phrase("ci a afal a mae") == "ci ac afal ac mae"
  expect irish().phrase("i Éirinn, i Corcaigh, sa fuinneog")
    == "in Éirinn, i gCorcaigh, san fhuinneog"
}

test "a trigger with an apostrophe joins its neighbor" {
  expect irish().phrase("mo athair, mo fear, mo freagra") == "m'athair, m'fhear, mo fhreagra"
  expect welsh().phrase("o y tref i y gardd a y ysgol") == "o'r dref i'r ardd a'r ysgol"
  expect welsh().phrase("tŷ y ci, ty\u{302} y ci, at y ci") == "tŷ'r ci, ty\u{302}'r ci, at y ci"
}

test "a variant in the text is read as its trigger" {
  expect welsh().phrase("yr cath, yr afal, ym Caerdydd") == "y gath, yr afal, yng Nghaerdydd"
  expect welsh().phrase("Mae'r cath, i’r tref, Bob'r cath") == "Mae'r gath, i’r dref, Bob'r gath"
}

test "a trigger keeps its capitals" {
  expect welsh().phrase("Yn:in Caerdydd, YN:in CAERDYDD") == "Yng Nghaerdydd, YNG NGHAERDYDD"
  expect welsh().phrase("Y Ysgol, Y YSGOL, I Y TREF") == "Yr Ysgol, YR YSGOL, I'R DREF"
  expect irish().phrase("Mo athair, I ÉIRINN, I CORCAIGH") == "M'athair, IN ÉIRINN, I gCORCAIGH"
}

test "a trigger's own capitals win over the next word's" {
  expect welsh().phrase("Yn:in CAERDYDD") == "Yng NGHAERDYDD"
}

test "a trigger that already suits the next word is left as it's written" {
  expect welsh().phrase("a\u{302} cath, GyDa cath") == "a\u{302} chath, GyDa chath"
}

test "a trigger with nothing to affect stays as it's written" {
  text = each("yr", "i y", "a, afal", "ym (Bangor)")
  expect welsh().phrase(text) == text
}

test "a trigger suits an unchanging name, but isn't respelled if it's unchanging itself" {
  expect welsh().phrase("yn:in Mair, yn:in Catrin") == "ym Mair, yn Catrin"
  fixed = welsh_with([Entry { word: "a", kind: :other, is_unchanging: true }])
  expect fixed.phrase("a afal a cath") == "a afal a chath"
}

// Adds a trigger that has a variant, and that's mutated itself.
fn grammar_with_tua() -> Grammar {
  var grammar = samples.welsh()
  grammar.vocabulary.push(Entry { word: "tua", kind: :other })
  variants: List<Variant> = [Variant { spelling: "tuag", starts: ["V"] }]
  grammar.triggers.push(Trigger { word: "tua", mutation: "aspirate", variants })
  grammar
}

test "a trigger can be adjusted and mutated at once" {
  expect Language(grammar_with_tua()).phrase("a tua awr, a tua cant") == "a thuag awr, a thua chant"
}

test "a variant is mutated, and is followed by 'r, as its trigger would be" {
  expect welsh().phrase("ci ac y cath") == "ci a'r gath"
  expect welsh().fill(`gydag [y] {x}`, [("x", "gardd")]) == "gyda'r ardd"
  expect Language(grammar_with_tua()).phrase("a tuag awr") == "a thuag awr"
}

test "a phrase comes out the same whichever spelling of a trigger it's written with" {
  var grammar = each(grammar_with_tua(), samples.irish())
  grammar.triggers.push(Trigger {
    word: "ger",
    rules: [Rule { words: ["tua"], mutation: grammar.mutations[0].name }],
  })

  language = Language(grammar)
  endings = ["afal", "cath", "y gardd", "y ci du", "ei:her tad", "Bangor", "fear", "an bord"]
  for trigger in grammar.triggers {
    sense = trigger.sense.map(name => ":{name}") else ""
    for variant in trigger.variants.filter(each => not each.spelling.has('\'')) {
      for before in ["", "a ", "i ", "ger ", "cath ", "ar "] {
        for after in endings {
          expect spelled(language, "{before}{variant.spelling}{sense} {after}")
            == spelled(language, "{before}{trigger.word}{sense} {after}")
        }
      }
    }
  }
}

test "a variant that's another trigger's own spelling is read as that trigger" {
  language = welsh_with(triggers: [Trigger { word: "ac", mutation: "soft" }])
  expect language.phrase("ac cath, a afal") == "ac gath, ac afal"
}

test "a variant has to be a word" {
  spelling = each("", "'", " x", "x.")
  trigger = Trigger { word: "tua", variants: [Variant { spelling }] }
  expect welsh_with(triggers: [trigger]) fails GrammarError.not_words(spelling)
}

test "a variant can only be kept from following a trigger" {
  name = each("cath", "ac", "ei", "a:b")
  trigger = Trigger { word: "tua", variants: [Variant { spelling: "tuag", not_after: [name] }] }
  expect welsh_with(triggers: [trigger]) fails GrammarError.unknown_trigger(name)
}
