// Cuts a spelled text where the given text was divided, so that inline tags can go back in.

import unicode
import ./letters
import ./phrases { Decision }
import ./reading { Part, Word }

// A word or a gap, as it was given and as it's spelled.
data Change { given: Str, spelled: Str }

// A word and the gap before it.
data Token { gap: Change, word: Change }

// Returns where each stretch meets the next, in the text of the words that were read from them.
// That text leaves out the senses.
pub fn find_cuts(stretches: [List<Part>], words: [Word]) -> List<Int> {
  var cuts = List<Int>(), end = 0
  for at in 1..stretches.size {
    for part in stretches[at - 1] { end += part.text().size }
    cuts.push(end)
  }

  var next = 0, kept = 0, left_out = 0
  for edit cut in cuts {
    while words.get(next) is some(word) and kept + left_out + word.gap.size + word.text.size < cut {
      decreases words.size - next

      kept += word.gap.size + word.text.size
      if word.sense_name is some(name) { left_out += 1 + name.size }
      next += 1
    }

    cut -= left_out
  }

  cuts
}

// Returns the spelling of the text before, between and after the cuts. `ending` is the text after
// the last word.
pub fn cut(words: [Word], decisions: [Decision], ending: Str, cuts: [Int]) -> List<Text> {
  require decisions.size == words.size

  var tokens = List<Token>()
  for at, decision in decisions { tokens.append(tokens_of(words[at], decision)) }
  nothing = Change { given: "", spelled: "" }
  tokens.push(Token { gap: Change { given: ending, spelled: ending }, word: nothing })
  cut_changes(place_merged_words(tokens, cuts), cuts)
}

// Returns the words' own text before, between and after the cuts.
pub fn cut_as_given(words: [Word], ending: Str, cuts: [Int]) -> List<Text> {
  var text = ""
  for word in words { text.add(word.gap + word.text) }
  text.add(ending)
  cut_changes([Change { given: text, spelled: text }], cuts)
}

// A decision may also cover words that have no spelling left, since they contracted with the first
// or were dropped after it.
fn tokens_of(word: Word, decision: Decision) -> List<Token> {
  from word, decision

  given = if word.role is :contraction {
    split_at_space(decision.word).0
  } else {
    decision.word.first_chars(word.text.char_count())
  }

  own = Token {
    gap: Change { given: word.gap, spelled: decision.gap },
    word: Change { given, spelled: decision.spelling },
  }

  // Only a trigger that may be respelled can change past its first word.
  var tokens: List<Token> = if word.senses.is_empty() or not word.kept.is_empty() {
    [own]
  } else {
    pair_words(own)
  }

  (_, space, gone) = split_at_space(decision.word[given.size..])
  if not gone.is_empty() {
    tokens.append(pair_words(Token {
      gap: Change { given: space, spelled: "" },
      word: Change { given: gone, spelled: "" },
    }))
  }

  tokens
}

// Pairs each given word with a spelled one, if there are enough. The last takes any that are over.
fn pair_words(token: Token) -> List<Token> {
  from token

  var tokens = List<Token>(), rest = token
  loop {
    decreases rest.word.given.size

    (given, given_gap, given_rest) = split_at_space(rest.word.given)
    if given_gap.is_empty() { break }
    (spelled, gap, spelled_rest) = split_at_space(rest.word.spelled)
    tokens.push(Token { gap: rest.gap, word: Change { given, spelled } })
    rest = Token {
      gap: Change { given: given_gap, spelled: gap },
      word: Change { given: given_rest, spelled: spelled_rest },
    }
  }

  tokens.push(rest)
  tokens
}

fn split_at_space(text: Str) -> (Str, Str, Str) {
  (word, after) = unicode.split_prefix_where(text, c => not c.is_space())
  (space, rest) = unicode.split_prefix_where(after, c => c.is_space())
  (word, space, rest)
}

fn is_space(text: Str) -> Bool { not text.is_empty() and unicode.trim(text).is_empty() }

// Whether the word has joined the one before it, contracted with it or been dropped after it.
fn Token.has_merged(self) -> Bool {
  @gap.spelled.is_empty()
    and is_space(@gap.given)
    and (@word.spelled.is_empty() or letters.starts_with_apostrophe(@word.spelled))
}

// Puts what's left of each merged word in the place of the word before it. If there was a cut
// between the two, the space there is kept instead of the one after them.
fn place_merged_words(tokens: [Token], cuts: [Int]) -> List<Change> {
  from tokens

  var changes = List<Change>(), start = 0
  var emptied = List<Change>(), first_cut_gap: Size? = none
  for token in tokens {
    gap_end = start + token.gap.given.size
    if token.has_merged() {
      changes.push(Change { given: "", spelled: token.word.spelled })
      if first_cut_gap is none and has_cut(cuts, start, gap_end) { first_cut_gap = emptied.size }
      emptied.push(token.gap)
      emptied.push(Change { given: token.word.given, spelled: "" })
    } else {
      var gap = token.gap
      if first_cut_gap.take() is some(at) and is_space(gap.spelled) {
        emptied[at].spelled = emptied[at].given
        if not letters.has_line_break(gap.spelled) { gap.spelled = "" }
      }

      changes.append(replace(edit emptied, []))
      changes.push(gap)
      changes.push(token.word)
    }

    start = gap_end + token.word.given.size
  }

  changes
}

fn has_cut(cuts: [Int], start: Int, end: Int) -> Bool {
  cuts.get(cuts.partition_point(offset => offset < start)) is some(first) and first <= end
}

// A cut goes after a change that had no text, as the 'r of i'r hasn't.
fn cut_changes(changes: [Change], cuts: [Int]) -> List<Text> {
  var pieces = List<Text>(), piece = "", start = 0
  for change in changes {
    end = start + change.given.size
    same_end = change.given.common_suffix(change.spelled).size
    var rest = change.spelled
    while cuts.get(pieces.size) is some(offset) and offset < end {
      decreases cuts.size - pieces.size

      written = change.spelled.size - rest.size
      head = rest.first_bytes(change.place_of(offset - start, same_end) - written)
      pieces.push(replace(edit piece, "") + head)
      rest = rest[head.size..]
    }

    piece.add(rest)
    start = end
  }

  pieces.push(piece)
  pieces.grow_to(cuts.size + 1, "")
  pieces
}

// Turns an offset in the given text into one in the spelled text. Those end with the same
// `same_end` bytes, where a cut keeps its distance from the end. A prefix stays with its word.
fn Change.place_of(self, offset: Int, same_end: Size) -> Int {
  if offset <= 0 { return 0 }
  distance = @given.size - offset
  if distance <= same_end {
    @spelled.size - distance
  } else {
    min(offset, @spelled.size - same_end)
  }
}
