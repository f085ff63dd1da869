// Shows limits that README.md lists, each with its way round if it has one.

import mutations { Entry, Language, Trigger, Variant }
import ../samples
import ./helpers { welsh, welsh_with }

test "escaping a value hides an unchanging name, unless that spelling is listed too" {
  name = Entry { word: "Marks & Spencer", is_unchanging: true }
  escaped = Entry { word: "Marks &amp; Spencer", is_unchanging: true }
  values = [("x", "Marks &amp; Spencer")]
  expect welsh_with([name]).fill(`gan {x}`, values) == "gan Farks &amp; Spencer"
  expect welsh_with([name, escaped]).fill(`gan {x}`, values) == "gan Marks &amp; Spencer"
}

test "a key, a unit or a listed acronym is taken for a word, unless it's marked unchanging" {
  expect welsh().fill(`Pwyswch {x} i barhau`, [("x", "y")]) == "Pwyswch yr i barhau"
  expect welsh().fill(`Trosi o {x}`, [("x", "cm")]) == "Trosi o gm"
  expect welsh().fill(`Allforio o {x}`, [("x", "DU")]) == "Allforio o DDU"

  expect welsh().fill(`Pwyswch {x:unchanging} i barhau`, [("x", "y")]) == "Pwyswch y i barhau"
  expect welsh().fill(`Trosi o {x:unchanging}`, [("x", "cm")]) == "Trosi o cm"
  expect welsh().fill(`Allforio o {x:unchanging}`, [("x", "DU")]) == "Allforio o DU"
}

test "a trigger suits how a number is spelled, unless a variant lists it" {
  expect welsh().fill(`Ar yr {x} o Fai`, [("x", "8fed")]) == "Ar y 8fed o Fai"

  var grammar = samples.welsh()
  for edit trigger in grammar.triggers {
    if trigger.is_article and edit trigger.variants.last() is some(variant) {
      variant.words.push("8fed")
    }
  }

  expect Language(grammar).fill(`Ar yr {x} o Fai`, [("x", "8fed")]) == "Ar yr 8fed o Fai"
}

test "a message's own word may be taken for a mutated trigger" {
  expect welsh().fill(`Pris nwy {x}`, [("x", "Cymru")]) == "Pris nwy Gymru"
  expect welsh().fill(`Pris nwy {x:unchanging}`, [("x", "Cymru")]) == "Pris nwy Cymru"
}

test "a name that starts like a trigger is only mutated once it's listed" {
  values = [("x", "Pum Heol")]
  expect welsh().fill(`Croeso i {x}`, values) == "Croeso i Pum Heol"
  expect welsh_with([Entry { word: "Pum Heol" }]).fill(`Croeso i {x}`, values)
    == "Croeso i Bum Heol"
}

test "a listed name hides a capitalized trigger that's spelled like it" {
  language = welsh_with([Entry { word: "EU" }])
  expect language.fill(`Eu {x}`, [("x", "ysgol")]) == "Eu ysgol"
  expect language.fill(`eu {x}`, [("x", "ysgol")]) == "eu hysgol"
}

test "an article joins a house number, the column before it or an address" {
  street = [("x", "12a"), ("y", "Y Stryd Fawr")]
  expect welsh().fill(`{x} {y}`, street) == "12a'r Stryd Fawr"
  expect welsh().fill(`{x} {y:unchanging}`, street) == "12a Y Stryd Fawr"
  expect welsh().fill("\{x}\t\{y}", [("x", "Aberteifi"), ("y", "Y Bala")]) == "Aberteifi'r Bala"
  expect welsh().fill(`Ewch i {x} y {y}`, [("x", "gov.wales/cymru"), ("y", "wythnos")])
    == "Ewch i gov.wales/cymru'r wythnos"
}

test "an HTML entity stops a trigger, but the character that it stands for doesn't" {
  expect welsh().fill(`i&nbsp;{x}`, [("x", "Caerdydd")]) == "i&nbsp;Caerdydd"
  expect welsh().fill("i\u{a0}\{x}", [("x", "Caerdydd")]) == "i\u{a0}Gaerdydd"
}

test "an attribute that isn't prose is still spelled" {
  values = [("x", "bold")]
  expect welsh().fill(`<span class="icon i {x}">`, values) == `<span class="icon i fold">`
  expect welsh().fill(`<span class="icon i {x:unchanging}">`, values)
    == `<span class="icon i bold">`
}

test "a sense on a word that has no named senses is plain text" {
  expect welsh().fill(`eu:their {x}`, [("x", "ysgol")]) == "eu:their ysgol"
  expect welsh().fill(`eu {x}`, [("x", "ysgol")]) == "eu hysgol"
}

test "a respelled trigger of several words loses a later capital" {
  variants: List<Variant> = [Variant { spelling: "ynglŷn ag", starts: ["V"] }]
  language = welsh_with(triggers: [Trigger { word: "ynglŷn â", variants }])
  expect language.fill(`Ynglŷn Â {x}`, [("x", "Abertawe")]) == "Ynglŷn ag Abertawe"
  expect language.fill(`Ynglŷn Â {x}`, [("x", "Bangor")]) == "Ynglŷn Â Bangor"
}
