// Cuts a spelled text where the given text was divided, so that inline tags can go back in.

import unicode
import ./letters
import ./parts { Part }
import ./phrases { Decision }
import ./words { Kept, Word, is_in_one, lay_out }

// A count of bytes from the start of the given text.
pub type Offset = i128

// A word or a gap, as it was given and as it's spelled. One that's whole is never cut in two.
data Change { given: Str, spelled: Str, is_whole: Bool = false }

// A word and the gap before it.
data Token { gap: Change, word: Change }

spec fn Token.spelled(self) -> [u8] { @gap.spelled.bytes + @word.spelled.bytes }

spec fn spelling_of(tokens: [Token]) -> [u8] { tokens.flat_map(token => token.spelled()) }

spec fn text_of(changes: [Change]) -> [u8] { changes.flat_map(change => change.spelled.bytes) }

spec fn has_whole_change(changes: [Change], text: Str) -> Bool {
  any change in changes { change.is_whole and change.spelled == text }
}

spec fn has_whole_token(tokens: [Token], text: Str) -> Bool {
  any token in tokens { token.word.is_whole and token.word.spelled == text }
}

pub spec fn whole(pieces: [Text]) -> [u8] { pieces.flat_map(piece => piece.bytes) }

// A word and the gap before it. If other space has moved there, a gap with no line break may go.
data Spacing { gap: Text, moved: Text, kept: Text, word: Text }

// Whether the text is the original, except that some of its space may have become other space.
pub spec fn is_respacing_of(text: [u8], original: [u8]) -> Bool {
  opaque

  any spacings: List<Spacing> { respaces(spacings, text, original) }
}

spec fn respaces(spacings: [Spacing], text: [u8], original: [u8]) -> Bool {
  original == spacings.flat_map(each => each.gap.bytes + each.word.bytes)
    and text == spacings.flat_map(each => each.moved.bytes + each.kept.bytes + each.word.bytes)
    and every each in spacings {
      (each.moved == "" and each.kept == each.gap)
        or (is_space(each.moved)
          and is_space(each.gap)
          and (each.kept == each.gap or (each.kept == "" and not letters.has_line_break(each.gap))))
    }
}

// Returns where each stretch meets the next, in the text of the words that were read from them.
// That text leaves out the senses.
pub fn find_cuts(stretches: [List<Part>], words: [Word]) -> List<Offset> {
  claim result.size == max(0, stretches.size - 1)

  var cuts = List<Offset>(), end: Offset = 0
  var next = 0, kept: Offset = 0, left_out: Offset = 0
  for at in 1..stretches.size {
    for part in stretches[at - 1] { end += part.text().size }
    while words.get(next) is some(word) and kept + left_out + word.gap.size + word.text.size < end {
      decreases words.size - next

      kept += word.gap.size + word.text.size
      if word.sense_name is some(name) { left_out += 1 + name.size }
      next += 1
    }

    cuts.push(end - left_out)
  }

  cuts
}

// Returns the spelling of the text before, between and after the cuts. `ending` is the text after
// the last word.
pub fn cut(words: [Word], decisions: [Decision], ending: Str, cuts: [Offset]) -> List<Text> {
  require decisions.size == words.size

  claim result.size == cuts.size + 1
  claim is_respacing_of(whole(result), phrases.spelled_text(decisions) + ending.bytes)

  // No cut falls inside a value that's marked unchanging.
  claim every at, word in words {
    if decisions[at].spelling.ends_with(word.kept.text) {
      every piece in word.kept.pieces { is_in_one(result, piece) }
    }
  }

  var tokens = List<Token>()
  for at, decision in decisions {
    invariant spelling_of(tokens) == phrases.spelled_text(decisions[..at])
    invariant every done, word in words[..at] {
      if decisions[done].spelling.ends_with(word.kept.text) {
        every piece in word.kept.pieces { has_whole_token(tokens, piece) }
      }
    }

    tokens.append(tokens_of(words[at], decision))
  }

  nothing = Change { given: "", spelled: "" }
  tokens.push(Token { gap: Change { given: ending, spelled: ending }, word: nothing })
  cut_changes(place_merged_words(tokens, cuts), cuts)
}

// Returns the text that the words were given as, before, between and after the cuts.
pub fn cut_as_given(words: [Word], ending: Str, cuts: [Offset]) -> List<Text> {
  claim result.size == cuts.size + 1

  (text, _) = lay_out(words, ending)
  cut_changes([Change { given: text, spelled: text }], cuts)
}

// A decision may also cover words that have no spelling left, since they contracted with the first
// or were dropped after it.
fn tokens_of(word: Word, decision: Decision) -> List<Token> {
  from word, decision

  claim spelling_of(result) == decision.gap.bytes + decision.spelling.bytes
  claim if decision.spelling.ends_with(word.kept.text) {
    every piece in word.kept.pieces { has_whole_token(result, piece) }
  }

  given = if word.role is :contraction {
    split_at_space(decision.word).0
  } else {
    decision.word.first_chars(word.text.char_count())
  }

  own = Token {
    gap: Change { given: word.gap, spelled: decision.gap },
    word: Change { given, spelled: decision.spelling },
  }

  // Only a trigger that may be respelled can change past its first word.
  var tokens: List<Token> = if not word.kept.pieces.is_empty()
      and decision.spelling.ends_with(word.kept.text) {
    split_off_kept(own, word.kept)
  } else if word.senses.is_empty() {
    [own]
  } else {
    pair_words(own)
  }

  (_, space, gone) = split_at_space(decision.word[given.size..])
  if not gone.is_empty() {
    tokens.append(pair_words(Token {
      gap: Change { given: space, spelled: "" },
      word: Change { given: gone, spelled: "" },
    }))
  }

  tokens
}

// Gives each kept piece of the word a token of its own.
fn split_off_kept(token: Token, kept: Kept) -> List<Token> {
  from token, kept

  proved require token.word.spelled.ends_with(kept.text)

  claim spelling_of(result) == token.spelled()
  claim every piece in kept.pieces { has_whole_token(result, piece) }

  start = Change {
    given: token.word.given.trim_suffix(kept.text),
    spelled: token.word.spelled.trim_suffix(kept.text),
  }

  var tokens: List<Token> = [Token { gap: token.gap, word: start }]
  for at, piece in kept.pieces {
    invariant spelling_of(tokens)
      == token.gap.spelled.bytes + start.spelled.bytes + whole(kept.pieces[..at])
    invariant every done in kept.pieces[..at] { has_whole_token(tokens, done) }

    tokens.push(Token {
      gap: Change { given: "", spelled: "" },
      word: Change { given: piece, spelled: piece, is_whole: true },
    })
  }

  tokens
}

// Pairs each given word with a spelled one, if there are enough. The last takes any that are over.
fn pair_words(token: Token) -> List<Token> {
  from token

  claim spelling_of(result) == token.spelled()

  var tokens = List<Token>(), rest = token
  loop {
    decreases rest.word.given.size

    (given, given_gap, given_rest) = split_at_space(rest.word.given)
    if given_gap.is_empty() { break }
    (spelled, gap, spelled_rest) = split_at_space(rest.word.spelled)
    tokens.push(Token { gap: rest.gap, word: Change { given, spelled } })
    rest = Token {
      gap: Change { given: given_gap, spelled: gap },
      word: Change { given: given_rest, spelled: spelled_rest },
    }
  }

  tokens.push(rest)
  tokens
}

fn split_at_space(text: Str) -> (Str, Str, Str) {
  claim result.0.bytes + result.1.bytes + result.2.bytes == text

  (word, after) = unicode.split_prefix_where(text, c => not c.is_space())
  (space, rest) = unicode.split_prefix_where(after, c => c.is_space())
  (word, space, rest)
}

fn is_space(text: Str) -> Bool { not text.is_empty() and unicode.trim(text).is_empty() }

// Whether the word has joined the one before it, contracted with it or been dropped after it.
fn Token.has_merged(self) -> Bool {
  @gap.spelled.is_empty()
    and is_space(@gap.given)
    and (@word.spelled.is_empty() or letters.starts_with_apostrophe(@word.spelled))
}

// Puts what's left of each merged word in the place of the word before it. If there was a cut
// between the two, the space there is kept instead of the one after them.
fn place_merged_words(tokens: [Token], cuts: [Offset]) -> List<Change> {
  from tokens

  claim is_respacing_of(text_of(result), spelling_of(tokens))
  claim every token in tokens {
    if token.word.is_whole { has_whole_change(result, token.word.spelled) }
  }

  var changes = List<Change>(), start: Offset = 0
  var emptied = List<Change>(), first_cut_gap: Size? = none
  spec var spacings = List<Spacing>()
  for done, token in tokens {
    invariant respaces(spacings, text_of(changes), spelling_of(tokens[..done]))
    invariant every each in tokens[..done] {
      if each.word.is_whole { has_whole_change(changes, each.word.spelled) }
    }

    invariant every change in emptied { change.spelled == "" }
    invariant if first_cut_gap is some(at) { at < emptied.size and is_space(emptied[at].given) }

    gap_end = start + token.gap.given.size
    if token.has_merged() {
      changes.push(Change { ..token.word, given: "" })
      if first_cut_gap is none and has_cut(cuts, start, gap_end) { first_cut_gap = emptied.size }
      emptied.push(token.gap)
      emptied.push(Change { given: token.word.given, spelled: "" })
      spec spacings += [Spacing { gap: "", moved: "", kept: "", word: token.word.spelled }]
    } else {
      var gap = token.gap
      spec var moved = ""
      if first_cut_gap.take() is some(at) and is_space(gap.spelled) {
        emptied[at].spelled = emptied[at].given
        spec moved = emptied[at].given
        if not letters.has_line_break(gap.spelled) { gap.spelled = "" }
      }

      prove text_of(emptied) == moved
      spec spacings += [
        Spacing { gap: token.gap.spelled, moved, kept: gap.spelled, word: token.word.spelled },
      ]
      changes.append(replace(edit emptied, []))
      changes.push(gap)
      changes.push(token.word)
    }

    start = gap_end + token.word.given.size
  }

  changes
}

fn has_cut(cuts: [Offset], start: Offset, end: Offset) -> Bool {
  cuts.get(cuts.partition_point(offset => offset < start)) is some(first) and first <= end
}

// A cut goes after a change that had no text, as the 'r of i'r hasn't.
fn cut_changes(changes: [Change], cuts: [Offset]) -> List<Text> {
  claim result.size == cuts.size + 1 and whole(result) == text_of(changes)
  claim every change in changes {
    if change.is_whole { is_in_one(result, change.spelled) }
  }

  var pieces = List<Text>(), piece = "", start: Offset = 0
  for at, change in changes {
    invariant pieces.size <= cuts.size and whole(pieces) + piece.bytes == text_of(changes[..at])
    invariant are_whole_in(pieces, piece, changes[..at])

    end = start + change.given.size
    same_end = change.given.common_suffix(change.spelled).size
    var rest = change.spelled
    while cuts.get(pieces.size) is some(offset) and offset < end {
      decreases cuts.size - pieces.size
      invariant are_whole_in(pieces, piece, changes[..at])
      invariant not change.is_whole or rest == change.spelled

      written = change.spelled.size - rest.size
      inside = if offset <= start or change.is_whole { 0 } else { Int(offset - start) }
      head = rest.first_bytes(change.place_of(inside, same_end) - written)
      pieces.push(replace(edit piece, "") + head)
      rest = rest[head.size..]
    }

    piece.add(rest)
    start = end
  }

  pieces.push(piece)
  pieces.grow_to(cuts.size + 1, "")
  pieces
}

spec fn are_whole_in(pieces: [Text], last: Str, changes: [Change]) -> Bool {
  every change in changes {
    if change.is_whole {
      is_in_one(pieces, change.spelled) or last.contains(change.spelled)
    }
  }
}

// Turns an offset in the given text into one in the spelled text. Those end with the same
// `same_end` bytes, where a cut keeps its distance from the end. A prefix stays with its word.
fn Change.place_of(self, offset: Size, same_end: Size) -> Int {
  if offset == 0 { return 0 }
  distance = @given.size - offset
  if distance <= same_end {
    @spelled.size - distance
  } else {
    min(offset, @spelled.size - same_end)
  }
}

pub fn concatenate(pieces: [Text]) -> Text {
  claim result == whole(pieces)
  claim every piece in pieces { result.contains(piece) }

  var text = ""
  for at, piece in pieces {
    invariant text == whole(pieces[..at])

    text.add(piece)
  }

  text
}
