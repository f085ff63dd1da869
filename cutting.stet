// Cuts a spelled text where the given text was divided, so that inline tags can go back in.

import ./phrases { Decision }
import ./reading { Part, Word }

// A word or a gap, as it was given and as it's spelled.
data Change { given: Str, spelled: Str }

// Returns where each stretch meets the next, in the text of the words that were read from them.
// That text leaves out the senses.
pub fn find_cuts(stretches: [List<Part>], words: [Word]) -> List<Int> {
  var cuts = List<Int>(), end = 0
  for at in 1..stretches.size {
    for part in stretches[at - 1] { end += part.text().size }
    cuts.push(end)
  }

  var next = 0, kept = 0, left_out = 0
  for edit cut in cuts {
    while words.get(next) is some(word) and kept + left_out + word.gap.size + word.text.size < cut {
      decreases words.size - next

      kept += word.gap.size + word.text.size
      if word.sense_name is some(name) { left_out += 1 + name.size }
      next += 1
    }

    cut -= left_out
  }

  cuts
}

// Returns the spelling of the text before, between and after the cuts. `ending` is the text after
// the last word.
pub fn cut(words: [Word], decisions: [Decision], ending: Str, cuts: [Int]) -> List<Text> {
  require decisions.size == words.size

  var changes = List<Change>()
  for at, decision in decisions {
    changes.push(Change { given: words[at].gap, spelled: decision.gap })
    changes.push(Change { given: decision.word, spelled: decision.spelling })
  }

  changes.push(Change { given: ending, spelled: ending })
  cut_changes(changes, cuts)
}

fn cut_changes(changes: [Change], cuts: [Int]) -> List<Text> {
  var pieces = List<Text>(), piece = "", start = 0
  for change in changes {
    end = start + change.given.size
    same_end = change.given.common_suffix(change.spelled).size
    var rest = change.spelled
    while cuts.get(pieces.size) is some(offset) and offset < end {
      decreases cuts.size - pieces.size

      written = change.spelled.size - rest.size
      head = rest.first_bytes(change.place_of(offset - start, same_end) - written)
      pieces.push(replace(edit piece, "") + head)
      rest = rest[head.size..]
    }

    piece.add(rest)
    start = end
  }

  pieces.push(piece)
  pieces.grow_to(cuts.size + 1, "")
  pieces
}

// Turns an offset in the given text into one in the spelled text. Those end with the same
// `same_end` bytes, where a cut keeps its distance from the end. A prefix stays with its word.
fn Change.place_of(self, offset: Int, same_end: Size) -> Int {
  if offset <= 0 { return 0 }
  distance = @given.size - offset
  if distance <= same_end {
    @spelled.size - distance
  } else {
    min(offset, @spelled.size - same_end)
  }
}
