// Compares phrases and messages with a plain model of a little Irish, which spells out each form
// and shares nothing with the code or the sample's JSON.

import mutations { Language }
import random
import ./helpers { draw, irish }
import ./placing { Placing, draw_gaps, fill_words, merged_gap, spaces }

type Role = trigger | masculine | feminine | unlisted | adjective

table Token | word: Str   | role: Role | lenited: Str | eclipsed: Str | with_h: Str | with_t: Str {
  inside    | "i"         | :trigger   | ""           | ""            | ""          | ""
  my        | "mo"        | :trigger   | ""           | ""            | ""          | ""
  off       | "de"        | :trigger   | ""           | ""            | ""          | ""
  to        | "go"        | :trigger   | ""           | ""            | ""          | ""
  her       | "a"         | :trigger   | ""           | ""            | ""          | ""
  their     | "a"         | :trigger   | ""           | ""            | ""          | ""
  the       | "an"        | :trigger   | ""           | ""            | ""          | ""
  on_the    | "ar an"     | :trigger   | ""           | ""            | ""          | ""
  in_the    | "sa"        | :trigger   | ""           | ""            | ""          | ""
  off_the   | "den"       | :trigger   | ""           | ""            | ""          | ""
  to_the    | "go dtí an" | :trigger   | ""           | ""            | ""          | ""
  cat       | "cat"       | :masculine | "chat"       | "gcat"        | ""          | ""
  father    | "athair"    | :masculine | ""           | "n-athair"    | "hathair"   | "t-athair"
  water     | "Uisce"     | :masculine | ""           | "nUisce"      | "hUisce"    | "tUisce"
  priest    | "sagart"    | :masculine | "shagart"    | ""            | ""          | "tsagart"
  post      | "An Post"   | :masculine | ""           | ""            | ""          | ""
  night     | "oíche"     | :feminine  | ""           | "n-oíche"     | "hoíche"    | "t-oíche"
  window    | "fuinneog"  | :feminine  | "fhuinneog"  | "bhfuinneog"  | ""          | ""
  street    | "Sráid"     | :feminine  | "Shráid"     | ""            | ""          | "tSráid"
  school    | "scoil"     | :feminine  | ""           | ""            | ""          | ""
  drink     | "deoch"     | :feminine  | "dheoch"     | "ndeoch"      | ""          | ""
  cork      | "CORCAIGH"  | :feminine  | "CHORCAIGH"  | "gCORCAIGH"   | ""          | ""
  answer    | "freagra"   | :unlisted  | "fhreagra"   | "bhfreagra"   | ""          | ""
  big       | "mór"       | :adjective | "mhór"       | ""            | ""          | ""
  long      | "fada"      | :adjective | "fhada"      | "bhfada"      | ""          | ""
}

fn Token.typed(self) -> Str {
  if self == :her { "a:her" } else if self == :their { "a:their" } else { @word }
}

fn starts_with_vowel(text: Str) -> Bool { text.size > 0 and "aeiouAEIOU".has(text[0]) }

// Returns the role of the first word that isn't an adjective.
fn first_role(tokens: [Token]) -> Role {
  tokens.first_where(each => each.role != :adjective)?.role else :trigger
}

// Returns an empty text if the word keeps its spelling.
fn changed(before: Token, token: Token, is_feminine: Bool) -> Str {
  is_vowel = starts_with_vowel(token.word)
  is_dental = token is :priest | :street | :drink
  takes_t = is_feminine and token is :priest | :street
  match before {
    :inside => if is_vowel { "" } else { token.eclipsed }
    :my | :off => token.lenited
    :to | :her => token.with_h
    :their => token.eclipsed
    :the | :to_the | :on_the | :in_the | :off_the if takes_t => token.with_t
    :the | :to_the | :on_the | :in_the | :off_the if is_dental => ""
    :the | :to_the => if is_feminine { token.lenited } else if is_vowel { token.with_t } else { "" }
    :on_the => if is_vowel { "" } else { token.eclipsed }
    :in_the | :off_the => token.lenited
    else => if token.role == :adjective and is_feminine { token.lenited } else { "" }
  }
}

// Returns none if the spelling depends on a gender that isn't known.
fn mutated(tokens: [Token], at: Int) -> Str? {
  token = tokens[at]
  if at == 0 { return token.word }
  before = tokens[at - 1]
  var role = first_role(tokens[at..])
  if token.role == :adjective and before.role != :trigger {
    role = first_role(tokens[..at].reversed())
    if role == :trigger { return token.word }
  }

  form = changed(before, token, role == :feminine)
  if role is :unlisted | :trigger and form != changed(before, token, true) { return none }
  if form.is_empty() { token.word } else { form }
}

fn adjusted(trigger: Token, next: Str) -> Str {
  sounds_like_vowel = starts_with_vowel(next.trim_prefix("fh"))
  match trigger {
    :inside if starts_with_vowel(next) => "in"
    :my if sounds_like_vowel => "m'"
    :off if sounds_like_vowel => "d'"
    :in_the if sounds_like_vowel => "san"
    else => trigger.word
  }
}

table with_article(token: Token) -> Token? {
  :inside => :in_the
  :off    => :off_the
  :to     => :to_the
  else    => none
}

fn model(given: [Token], given_placings: [Placing], given_gaps: [Text]) -> Text? {
  var tokens = copy given, placings = copy given_placings, merged = given.map(_ => false)
  var gaps = given_gaps + [""]
  for at in reverse 2..given.size {
    if given[at - 1] != :the or given_placings[at - 2..at].all(each => each == :written) {
      continue
    }

    tokens[at - 2] = with_article(given[at - 2]) else continue
    merged[at - 2] = true
    gaps[at] = merged_gap(gaps[at - 1], gaps[at])
    _ = (tokens.remove(at - 1), placings.remove(at - 1), merged.remove(at - 1), gaps.remove(at - 1))
  }

  var text = "", next = ""
  for at, token in reverse tokens {
    var word: Text = if placings[at].may_mutate() { try mutated(tokens, at) } else { token.word }
    if token.role == :trigger and at + 1 < tokens.size {
      if merged[at] or placings[at] != :written or placings[at + 1] != :written {
        word = adjusted(token, next)
      }
    }

    text =
      word + (if word.ends_with("'") { gaps[at + 1].replace(" ", "") } else { gaps[at + 1] }) + text
    next = word
  }

  gaps[0] + text
}

fn phrase_agrees(language: Language, tokens: [Token]) -> Bool {
  text = tokens.map(each => each.typed()).join(" ")
  actual: Text? = language.phrase(text) catch :unknown_gender(_) { none }
  actual == model(tokens, tokens.map(_ => Placing.bracketed), spaces(tokens.size))
}

fn message_agrees(language: Language, words: [(Token, Placing)], gaps: [Text]) -> Bool {
  tokens = words.map(each => each.0)
  placings = words.map(each => if each.0.role == :trigger {
    each.1.for_trigger(each.0.typed())
  } else {
    each.1
  })

  fill_words(language, tokens.map(each => each.typed()), placings, gaps)
    == model(tokens, placings, gaps)
}

test "every Irish phrase of three words agrees with the model" {
  language = irish()
  for a in Token.all {
    for b in Token.all {
      for c in Token.all { expect phrase_agrees(language, [a, b, c]) }
    }
  }
}

test "every Irish message of two words agrees with the model" {
  language = irish()
  first = each(Placing.all)
  second = each(Placing.all)
  for a in Token.all {
    for b in Token.all {
      expect message_agrees(language, [(a, first), (b, second)], spaces(2))
    }
  }
}

// They're kept short, since a long one nearly always needs a gender that isn't known.
test "longer Irish phrases and messages agree with the model" (seed: u64) {
  language = irish()
  var rng = random.new(seed)
  for size in 3..10 {
    words = List.filled_by(size, _ => { (draw(edit rng, Token.all), draw(edit rng, Placing.all)) })

    expect phrase_agrees(language, words.map(each => each.0))
    expect message_agrees(language, words, spaces(size))
    expect message_agrees(language, words, draw_gaps(edit rng, size))
  }
}

// A noun with the article, as it stands alone.
fn with_the(noun: Token) -> Text {
  form = changed(:the, noun, noun.role == :feminine)
  "An " + if form.is_empty() { noun.word } else { form }
}

test "a name that starts with the article agrees with the model of its two words" (seed: u64) {
  language = irish()
  var rng = random.new(seed)
  for noun in Token.all.filter(each => each.role is :masculine | :feminine and each != :post) {
    var tokens = List.filled_by(1 + rng.below(3), _ => draw(edit rng, Token.all))
    var placings = tokens.map(_ => draw(edit rng, [Placing.written, :bracketed]))
    name = with_the(noun)
    typed: List<Str> = tokens.map(each => each.typed()) + [name[..], "mór"]
    var all_gaps = [spaces(typed.size), draw_gaps(edit rng, typed.size)]
    actual = all_gaps.map(
      gaps => fill_words(language, typed, placings + [Placing.value, :bracketed], gaps)
    )

    // If the article isn't dropped, it has the name's place, and a space follows it.
    if tokens.last() is not some(:the | :on_the | :in_the | :off_the | :to_the) {
      tokens.push(:the)
      placings.push(:bracketed)
      for edit gaps in all_gaps { gaps.insert(tokens.size, " ") }
    }

    expect actual == all_gaps.map(
      gaps => model(tokens + [noun, :big], placings + [Placing.value, :bracketed], gaps)
    )
  }
}
