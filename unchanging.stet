// Keeps the spelling of a value that a message marks unchanging.

// The end of a word, from the first value in it that's marked unchanging. Each of its pieces came
// from one part of the message, so a tag can only stand between two of them.
pub type Kept { pub readonly text: Text = "", pub readonly pieces: List<Text> = [] }
  claim @text == @pieces.flat_map(piece => piece.bytes)

pub fn Kept.new() -> Kept { Kept {} }

pub fn Kept.add(edit self, piece: Str) {
  claim @text == old @text + piece and @pieces == old @pieces + [piece]

  @text.add(piece)
  @pieces.push(piece)
}

// Whether one of the pieces has the whole text.
pub spec fn is_in_one(pieces: [Text], text: [u8]) -> Bool {
  any piece in pieces { piece.bytes.contains(text) }
}
