import random
import ./template

// Puts each tag's markup in «», and what's in its quotes in ‹›.
fn marked(message: Str, value: Str = "") -> Text {
  parts = template.fill_slots(message, [("x", value)])
  stretches = divide(parts) else return parts.map(part => part.text()).join("")
  stretches
    .map(stretch => {
      text = stretch.parts.map(part => part.text()).join("")
      match stretch.place {
        :shown => text
        :markup => "«{text}»"
        :quoted => "‹{text}›"
      }
    })
    .join("")
}

test "an inline tag opens or closes, in either case" {
  name = each("a", "b", "em", "i", "span", "strong", "u", "B", "SPAN", "Em")
  tag = each("<{name}>", "</{name}>", "<{name}/>", "</{name} >", "<{name}\n\nid=3>")
  expect marked("ŵ{tag}â") == "ŵ«{tag}»â"
}

test "no other markup is an inline tag" {
  text = each("<br>", "<abbr>", "<ul>", "<s>", "< b>", "<//b>", "<a-b>", "<i@b.c>", "<b", "<>")
  expect marked(text) == text
}

test "a tag ends at the first > outside quotes" {
  expect marked(`<a b="> '" c='>"'>>`) == `«<a b="»‹> '›«" c='»‹>"›«'>»>`
  expect marked(`<a b="<i>" <u>`) == `«<a b="»‹<i>›«" <u>»`
  expect marked(`<a b="> <i>`) == `<a b="> «<i>»`
}

test "a tag may have slots and brackets, which don't start, name or end one" {
  expect marked(`<a b="{x}" {x}[>][[>`, `">`) == `«<a b="»‹">›«" ">>[>»`
  expect marked(`{x} [<b>]`, "<b>") == "<b> <b>"
  expect marked(`<{x}>`, "b") == "<b>"
  expect marked(`<b {x}`, ">") == "<b >"
  expect marked(`<b{x}>`, "r") == "<br>"
  expect marked(`<b{x}>`, " id=3") == "«<b id=3>»"
}

// Reads a tag from its start, as README.md describes it, and returns its size and its marked text.
fn plain_tag(text: Str) -> (Int, Text)? {
  starts = ["<a", "<b", "</a", "</b"].flat_map(name => [name + " ", name + ">", name + "/"])
  if not starts.any(start => text.starts_with(start)) { return none }
  var tag = "«", at = 0
  while at < text.size {
    char = text[at..at + 1]
    at += 1
    tag.add(char)
    if char == ">" { return (at, tag + "»") }
    if char == `"` or char == "'" {
      (inside, rest) = text[at..].cut_text(char)
      if rest is none { return none }
      tag.add("»‹{inside}›«{char}")
      at += inside.size + 1
    }
  }

  none
}

test "tags are found as a plain search from the start finds them" (seed: u64) {
  var rng = random.new(seed)
  pieces = ["<a ", "<b>", "</b", "<", ">", `"`, "'", " ", "a", "/"]
  for size in 0..30 {
    text = List.filled_by(size, _ => pieces[rng.below(pieces.size)]).join("")
    var expected = "", at = 0
    while at < text.size {
      (used, piece) = plain_tag(text[at..]) else (1, copy text[at..at + 1])
      expected.add(piece)
      at += used
    }

    expect marked(text) == expected
  }
}
