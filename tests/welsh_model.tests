// Compares the package with a plain model of a little Welsh, which is written from the grammar
// books and shares nothing with the code or the sample's JSON.

import mutations { Language }
import random
import ./helpers { draw, welsh }
import ./placing { Placing, draw_gaps, fill_words, merged_gap, spaces }

pub type Role = trigger | masculine | feminine | adjective

pub table Token | typed: Str     | word: Str | role: Role | is_unchanging: Bool {
  to            | "i"            | "i"       | :trigger   | false
  also          | "a"            | "a"       | :trigger   | false
  my            | "fy"           | "fy"      | :trigger   | false
  her           | "ei:her"       | "ei"      | :trigger   | false
  to_her        | "i'w:her"      | "i'w"     | :trigger   | false
  and_her       | "a'i:her"      | "a'i"     | :trigger   | false
  inside        | "yn:in"        | "yn"      | :trigger   | false
  being         | "yn:predicate" | "yn"      | :trigger   | false
  doing         | "yn:verb"      | "yn"      | :trigger   | false
  the           | "y"            | "y"       | :trigger   | false
  cat           | "cath"         | "cath"    | :feminine  | false
  garden        | "gardd"        | "gardd"   | :feminine  | false
  hand          | "llaw"         | "llaw"    | :feminine  | false
  sister        | "chwaer"       | "chwaer"  | :feminine  | false
  bangor        | "Bangor"       | "Bangor"  | :feminine  | false
  catrin        | "Catrin"       | "Catrin"  | :feminine  | true
  dog           | "ci"           | "ci"      | :masculine | false
  apple         | "afal"         | "afal"    | :masculine | false
  dafydd        | "Dafydd"       | "Dafydd"  | :masculine | true
  red           | "coch"         | "coch"    | :adjective | false
  gray          | "llwyd"        | "llwyd"   | :adjective | false
}

table soft(word: Str) -> Str {
  "cath"   => "gath"
  "gardd"  => "ardd"
  "llaw"   => "law"
  "Bangor" => "Fangor"
  "ci"     => "gi"
  "coch"   => "goch"
  "llwyd"  => "lwyd"
  else     => word
}

table nasal(word: Str) -> Str {
  "cath"   => "nghath"
  "gardd"  => "ngardd"
  "Bangor" => "Mangor"
  "ci"     => "nghi"
  "coch"   => "nghoch"
  else     => word
}

table aspirate(word: Str) -> Str {
  "cath" => "chath"
  "ci"   => "chi"
  "coch" => "choch"
  else   => word
}

// Returns the role of the first word that isn't an adjective.
fn first_role(tokens: [Token]) -> Role? {
  tokens.first_where(each => each.role != :adjective)?.role
}

// Returns none if the word is an adjective after "y", with no noun to take a gender from.
fn mutated(tokens: [Token], at: Int) -> Text? {
  token = tokens[at]
  word = token.word
  if at == 0 or token.is_unchanging or token.role == :trigger { return word }
  match tokens[at - 1] {
    :to => soft(word)
    :also => aspirate(word)
    :being => if word.starts_with("ll") { word } else { soft(word) }
    :my | :inside => nasal(word)
    :her | :to_her | :and_her => if token == :apple { "hafal" } else { aspirate(word) }
    :the => match first_role(tokens[at..]) else :trigger {
      :feminine => if token == :hand { word } else { soft(word) }
      :masculine => word
      :trigger | :adjective => return none
    }
    else => {
      agrees = token.role == :adjective and first_role(tokens[..at].reversed()) == :feminine
      if agrees { soft(word) } else { word }
    }
  }
}

fn model(given: [Token], given_placings: [Placing], given_gaps: [Text]) -> Text? {
  var tokens = copy given, placings = copy given_placings, gaps = given_gaps + [""]
  for at in reverse 2..given.size {
    if given[at - 2] is not :to | :also or given[at - 1] != :her { continue }
    if given_placings[at - 2..at].all(each => each == :written) { continue }
    tokens[at - 2] = if given[at - 2] == :to { :to_her } else { :and_her }
    gaps[at] = merged_gap(gaps[at - 1], gaps[at])
    _ = (tokens.remove(at - 1), placings.remove(at - 1), gaps.remove(at - 1))
  }

  // The text is what follows the next gap, and `joined` has the words that have moved before that.
  var text = "", joined = "", next = ""
  for at, token in reverse tokens {
    var word: Text = if placings[at].may_mutate() { try mutated(tokens, at) } else { token.word }
    before_vowel = next.size > 0 and "aeiouy".has(next[0])
    if token == :also and before_vowel { word = "ac" }
    if token == :inside and next.starts_with("M") { word = "ym" }
    if token == :inside and next.starts_with("ng") { word = "yng" }
    if token == :the and (before_vowel or next.starts_with("h")) { word = "yr" }
    if at > 0 and not next.is_empty() {
      if ["i", "a", "i'w", "a'i", "fy", "ei", "y", "llaw", "ci"].has(tokens[at - 1].word) {
        if token == :the { word = "'r" }

        // A'n would mean "and our".
        if token is :being | :doing and tokens[at - 1] != :also { word = "'n" }
      }
    }

    // A trigger that 'r or 'n is joined to has no next word to suit.
    if token.role == :trigger and next.starts_with("'") and not word.starts_with("'") {
      word = token.word
    }

    // Between two of a message's own words, the author has the last say.
    if placings[at] == :written and placings.get(at + 1) == :written { word = token.word }
    if word.starts_with("'") {
      joined = word + joined
      gaps[at] = merged_gap(gaps[at], gaps[at + 1])
    } else {
      text = word + replace(edit joined, "") + gaps[at + 1] + text
    }

    next = word
  }

  gaps[0] + text
}

fn agrees_with_model(language: Language, tokens: [Token]) -> Bool {
  actual: Text? = language.phrase(
    tokens.map(each => each.typed).join(" ")
  ) catch :unknown_gender(_) {
    none
  }

  actual == model(tokens, tokens.map(_ => Placing.bracketed), spaces(tokens.size))
}

fn message_agrees(language: Language, words: [(Token, Placing)], gaps: [Text]) -> Bool {
  tokens = words.map(each => each.0)
  placings = words.map(each => if each.0.role == :trigger {
    each.1.for_trigger(each.0.typed)
  } else {
    each.1
  })

  fill_words(language, tokens.map(each => each.typed), placings, gaps)
    == model(tokens, placings, gaps)
}

test "every phrase of three words agrees with the model" {
  language = welsh()
  for a in Token.all {
    for b in Token.all {
      for c in Token.all { expect agrees_with_model(language, [a, b, c]) }
    }
  }
}

test "longer phrases agree with the model" (tokens: List<Token>) {
  expect agrees_with_model(welsh(), tokens)
}

test "every message of two words agrees with the model" {
  language = welsh()
  first = each(Placing.all)
  second = each(Placing.all)
  for a in Token.all {
    for b in Token.all {
      expect message_agrees(language, [(a, first), (b, second)], spaces(2))
    }
  }
}

// They're kept short, since a long one nearly always needs a gender that isn't known.
test "longer messages agree with the model" (seed: u64) {
  language = welsh()
  var rng = random.new(seed)
  for size in 3..10 {
    words = List.filled_by(size, _ => { (draw(edit rng, Token.all), draw(edit rng, Placing.all)) })

    expect message_agrees(language, words, spaces(size))
    expect message_agrees(language, words, draw_gaps(edit rng, size))
  }
}

test "triggers that may merge agree with the model, among inline tags" (seed: u64) {
  language = welsh()
  var rng = random.new(seed)
  triggers = [Token.to, :also, :her, :being, :the]
  for size in 2..6 {
    tokens = List.filled_by(size, _ => draw(edit rng, triggers)) + [Token.garden]
    words = tokens.map(token => (token, draw(edit rng, Placing.all)))
    expect message_agrees(language, words, draw_gaps(edit rng, words.size))
  }
}
