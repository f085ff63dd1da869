import mutations { Entry, Gender, Grammar, Language, Trigger, Variant }
import random { Rng }
import ./helpers { Sample, draw, irish, typed_triggers, welsh, welsh_with }
import ./placing { Message, Placing }

test "a name is found across slots" {
  values = [("first", "Dewi"), ("last", "Sant"), ("other", "Jones")]
  expect welsh().fill(`gan {first} {last} [bach]`, values) == "gan Dewi Sant bach"
  expect welsh().fill(`gan {first} Sant`, values) == "gan Dewi Sant"
  expect welsh().fill(`gan {first} {other}`, values) == "gan Ddewi Jones"
  expect irish().fill(`i {a} {b} [mór]`, [("a", "Baile"), ("b", "Átha Cliath")])
    == "i mBaile Átha Cliath mór"
}

test "a trigger is found across brackets" {
  expect irish().fill(each(`ar [an] {x}`, `[ar] an {x}`), [("x", "bord")]) == "ar an mbord"
}

// Adds names that hold triggers, adjectives, hyphens and apostrophes, and longer triggers.
fn with_long_spellings(take grammar: Grammar) -> Grammar {
  for at, word in [
    "Capel Mair", "Pont ar Tywi", "Tad Du", "Cath O'Brien", "Pen-y-bont", "Y Bala", "Bean Mór",
    "tri deg", "An Daingean", "bord oíche",
  ] {
    gender = if at % 2 == 0 { Gender.masculine } else { :feminine }
    grammar.vocabulary.push(Entry { word, gender, is_unchanging: at % 3 == 2 })
  }

  mutation = grammar.mutations[0].name
  variants: List<Variant> = [Variant { spelling: "ynglŷn ag", starts: ["V"] }]
  grammar.triggers.push(Trigger { word: "ynglŷn â", mutation, variants })
  grammar.triggers.push(Trigger { word: "o dan y", sense: "under", mutation })
  grammar
}

// Fills a message that has the pieces, each placed as it says, between two stretches of markup.
fn fill_pieces(language: Language, before: Str, pieces: [(Text, Placing)], after: Str) -> Text {
  var message = Message()
  message.add(before)
  for (text, placing) in pieces { message.add(text, placing) }
  message.add(after)
  message.filled(language)
}

// Cuts the text into two or three pieces, between words or inside one.
fn divide(edit rng: Rng, text: Str, placings: [Placing]) -> List<(Text, Placing)> {
  chars = text.char_list()
  first = 1 + rng.below(chars.size - 1)
  second = first + rng.below(chars.size - first + 1)
  [chars[..first], chars[first..second], chars[second..]].list()
    .map(piece => { (Text.from_chars(piece), draw(edit rng, placings)) })
}

const endings: List<Text> = ["", "!", " [du]", " [mór]", " [afal]", " [bord]", " [cath] [du]"]

test "any entry that's divided comes out as if it stood whole where it starts" (
  seed: u64,
  sample: Sample,
) {
  grammar = with_long_spellings(sample.grammar())
  language = Language(grammar)
  var rng = random.new(seed)
  triggers = typed_triggers(grammar)
  for entry in grammar.vocabulary {
    before = draw(edit rng, triggers) + " "
    after = draw(edit rng, endings)
    var pieces = divide(edit rng, entry.word, [:written, :bracketed, :value])
    pieces[0].1 = draw(edit rng, Placing.all)

    // The trigger before it could take the message's own article, as in "ar An {x}".
    if before == "ar " and entry.word == "An Daingean" and pieces[0].1 == :written { continue }
    expect fill_pieces(language, before, pieces, after)
      == fill_pieces(language, before, [(entry.word, pieces[0].1)], after)
  }
}

test "so does one that ends with a slot or a bracket, whatever is joined on after it" (
  seed: u64,
  sample: Sample,
) {
  grammar = with_long_spellings(sample.grammar())
  language = Language(grammar)
  var rng = random.new(seed)
  triggers = typed_triggers(grammar)
  joined = ["Heddiw", "-Jones", "od", "edd", "2", "[x]", "<b>é</b>", "</i>-[du]", "ar [an]", "'n"]
  for entry in grammar.vocabulary {
    before = draw(edit rng, triggers) + " "
    after = draw(edit rng, joined) + draw(edit rng, endings)
    var pieces = divide(edit rng, entry.word, [:written, :bracketed, :value])
    pieces.retain(piece => not piece.0.is_empty())
    pieces[0].1 = draw(edit rng, [Placing.bracketed, :value, :unchanging_value])
    pieces[pieces.size - 1].1 = draw(edit rng, [Placing.bracketed, :value])
    expect fill_pieces(language, before, pieces, after)
      == fill_pieces(language, before, [(entry.word, pieces[0].1)], after)
  }
}

test "any trigger that's divided among brackets comes out as if it stood whole where it starts" (
  seed: u64,
  sample: Sample,
) {
  grammar = with_long_spellings(sample.grammar())
  language = Language(grammar)
  var rng = random.new(seed)
  for trigger in grammar.triggers.filter(each => each.word.char_count() > 1) {
    sense = trigger.sense.map(name => ":{name}") else ""
    var pieces = divide(edit rng, trigger.word, [:written, :bracketed])
    pieces[if pieces[2].0.is_empty() { 1 } else { 2 }].0.add(sense)
    for after in endings {
      expect fill_pieces(language, "[ó] ", pieces, after)
        == fill_pieces(language, "[ó] ", [(trigger.word + sense, pieces[0].1)], after)
    }
  }
}

test "an unchanging name or value keeps its spelling, however a message divides it" (
  seed: u64,
  sample: Sample,
) {
  grammar = with_long_spellings(sample.grammar())
  language = Language(grammar)
  var rng = random.new(seed)
  triggers = typed_triggers(grammar)
  for entry in grammar.vocabulary {
    var pieces = divide(edit rng, entry.word, Placing.all)
    before = draw(edit rng, triggers) + " "

    // The name may start partway through a value or a bracket.
    pieces[0].0.insert(0, draw(edit rng, ["", "cath ", "bean ", "3 ar "]))
    text = fill_pieces(language, before, pieces, "")
    if text.starts_with("refused: the spelling depends on the gender") { continue }
    expect not entry.is_unchanging or text.ends_with(entry.word)
    for piece in pieces {
      expect piece.1 != :unchanging_value or text.contains(piece.0.trim())
    }
  }
}

test "a value that's marked unchanging keeps its spelling inside a name that mutates" {
  values = [("a", "Baile"), ("b", "Átha Cliath")]
  expect irish().fill(`i {a} {b:unchanging} [mór]`, values) == "i mBaile Átha Cliath mór"
  expect irish().fill(`i {a:unchanging} {b} [mór]`, values) == "i Baile Átha Cliath mór"
  expect welsh().fill(`i {a}{b:unchanging}`, [("a", "G"), ("b", "wynedd")]) == "i Gwynedd"
}

test "the rest of a value that a name runs into is left alone, and has the name's gender" {
  language = welsh_with([Entry { word: "Pont Mair", gender: :feminine }])
  values = [("a", "Pont"), ("b", "Mair bach i cath Jones")]
  message = each(`i {a} {b} [du]`, `i [Pont] {b} [du]`, `i Bont {b} [du]`)
  expect language.fill(message, values) == "i Bont Mair bach i cath Jones ddu"
}

test "a name that starts in the rest of such a value is found too" {
  language = welsh_with([
    Entry { word: "Pont Mair", gender: :feminine },
    Entry { word: "Tad Du", is_unchanging: true },
  ])
  expect language.fill(`i {a} {b} [Du]`, [("a", "Pont"), ("b", "Mair a Tad")])
    == "i Bont Mair a Tad Du"
}

test "a trigger isn't found across a slot, unless the value is a trigger or starts with the article" {
  values = [("ar", "ar"), ("an", "an"), ("An", "An"), ("both", "an bord"), ("x", "bord")]
  expect irish().fill(each(`ar {an} {x}`, `{ar} an {x}`, `{ar} {an} {x}`), values) == "ar an mbord"
  expect irish().fill(`ar {an:unchanging} {x}`, values) == "ar an bord"
  expect irish().fill(`ar {An} {x}`, values) == "ar An bord"
  expect irish().fill(`ar {both}`, values) == "ar an mbord"
}

test "an empty value doesn't divide a name or a trigger" {
  values = [("a", "Dewi"), ("nothing", ""), ("b", "Sant"), ("x", "bord")]
  expect welsh().fill(`gan {a} {nothing} {b}`, values) == "gan Dewi  Sant"
  expect irish().fill(`ar {nothing} [an] {x}`, values) == "ar  an mbord"
}

test "words aren't joined where they wouldn't be if they were written together" {
  gap = each(", ", "\n\n", "-", " '")
  expect welsh().fill(`gan {a}` + gap + `{b}`, [("a", "Dewi"), ("b", "Sant")])
    == "gan Ddewi{gap}Sant"
  expect welsh().fill(`gan {a} {b}`, [("a", "Dewi"), ("b", "Santes")]) == "gan Ddewi Santes"
  expect irish().fill(`{hour}ar [an] {x}`, [("hour", "3"), ("x", "bean")]) == "3ar an bhean"
  expect irish().fill(`ar [an] {x}`, [("x", "post")]) == "ar an bpost"
}

test "a trigger doesn't take the start of a divided name" {
  expect irish().fill(each(`ar An {x}`, `[ar An] {x}`, `ar [An] {x}`), [("x", "Post")])
    == "ar An Post"
}

test "a sense isn't taken for the start of a name" {
  language = welsh_with([Entry { word: "Her Cath", is_unchanging: true }])
  expect language.fill(`ei:her {x}`, [("x", "Cath")]) == "ei Chath"
}

test "a name is still found before an ending that's joined to it" {
  expect welsh().fill(each(`gan {x}iaid`, `gan [Dewi Sant]iaid`), [("x", "Dewi Sant")])
    == "gan Dewi Santiaid"
}

test "so is a divided name, if it ends where a slot or a bracket does" {
  values = [("first", "Dewi"), ("last", "Sant"), ("other", "Santos")]
  name = each(`{first} {last}`, `{first} [Sant]`)
  expect welsh().fill("<span>gan {name}</span><span>Heddiw</span>", values)
    == "<span>gan Dewi Sant</span><span>Heddiw</span>"
  expect welsh().fill("gan {name}-Jones", values) == "gan Dewi Sant-Jones"
  expect welsh().fill(`gan {first} {other}`, values) == "gan Ddewi Santos"
  expect welsh().fill(`gan {first} Sant<b>os</b>`, values) == "gan Ddewi Sant<b>os</b>"
  expect irish().fill(each(`ar [An] {x}a`, `ar An {x}a`, `ar [An Post]a`), [("x", "Post")])
    == "ar An Posta"
}
