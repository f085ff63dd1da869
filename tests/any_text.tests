// What has to hold of any text at all. The Welsh model's words are mixed in, to supply triggers.

import mutations { Entry }
import ./helpers { irish, welsh, welsh_with }
import ./welsh_model { Token }

test "a message with no slots is never changed" (tokens: List<Token>, noise: Text) {
  text = tokens.map(each => each.word).join(" ") + noise.replace(":", "")
  var message = text
  for bracket in ["\{", "}", "[", "]"] { message = message.replace(bracket, bracket + bracket) }
  expect welsh().fill(message, []) == text
  expect irish().fill(message, []) == text
}

test "any unchanging value is kept whole" (value: Text, token: Token) {
  expect welsh().fill(token.typed + ` {x:unchanging}`, [("x", value)]).ends_with(value)
  expect irish().fill(`i {x:unchanging}`, [("x", value)]).ends_with(value)
}

test "any unchanging name in the vocabulary is kept, wherever it stands" (
  name: List<Token>,
  before: List<Token>,
) {
  word = (["Pen"] + name.map(each => each.word)).join(" ")
  language = welsh_with([Entry { word, gender: :masculine, is_unchanging: true }])
  text = before.map(each => each.typed + " ").join("") + word
  spelled = language.phrase(text) catch :unknown_gender(_) { return }
  expect spelled.ends_with(word)
}

test "no text makes a call panic" (text: Text, value: Text) {
  for language in [welsh(), irish()] {
    _ = language.phrase("i " + text) catch _ { "" }
    _ = language.fill(text + ` y {x} ` + text, [("x", value)]) catch _ { "" }
    _ = language.undo(text)
    expect language.undo_by_tables(text)[0].word == text
  }
}
