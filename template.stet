// Splits a message into its own text, its slots and its bracketed words.

import ./errors { Error }

pub type Piece = written(Str) | dictionary_forms(Str) | slot(name: Str, is_unchanging: Bool)

const brackets = ascii_set("\{}[]")

pub fn parse(template: Str) -> List<Piece> {
  var pieces = List<Piece>(), at = 0
  while template[at..].find_in(brackets) is some(offset) {
    decreases template.size - at

    start = at + offset
    bracket = template[start]
    if template.get(start + 1) == bracket {
      pieces.push(:written(template[at..start + 1]))
      at = start + 2
      continue
    }

    inside = enclosed(template[start..]) else fail Error.bad_template(start)
    pieces.push(:written(template[at..start]))
    pieces.push(
      if bracket == '[' {
        :dictionary_forms(inside)
      } else {
        slot(inside) else fail Error.bad_template(start)
      }
    )
    at = start + inside.size + 2
  }

  pieces.push(:written(template[at..]))
  pieces
}

// Returns what's between the text's first bracket and the next one, if those are a pair.
fn enclosed(text: Str) -> Str? {
  require text.is_boundary(1)

  rest = text[1..]
  size = try rest.find_in(brackets)
  if (text[0], rest[size]) is ('{', '}') | ('[', ']') { rest[..size] } else { none }
}

fn slot(inside: Str) -> Piece? {
  (name, mark) = inside.cut(':')
  if name.is_empty() or (mark is some(text) and text != "unchanging") { return none }
  :slot(name, is_unchanging: mark is not none)
}
