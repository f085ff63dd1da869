// Splits a message into its own text, its slots and its bracketed words.

import ./errors { Error }
import ./parts { Part }

pub type Piece =
  | written(Str)
  | dictionary_forms(Str)
  | slot(name: Str, is_unchanging: Bool)
  | slot_end  // Follows each slot, and has no markup of its own.

pub const brackets = ascii_set("\{}[]")

// How a message writes this piece. Its own text has a bracket only at the end, which is doubled.
spec fn Piece.markup(self) -> [u8] {
  match self {
    :written(text) => text.bytes
      + if text.bytes.last() is some(last) and brackets.has(last) { [last] } else { [] }
    :dictionary_forms(text) => "[" + text.bytes + "]"
    :slot(name, is_unchanging) => "\{"
      + name.bytes
      + if is_unchanging { ":unchanging}" } else { "}" }
    :slot_end => []
  }
}

// Whether no other markup is hidden inside this piece.
spec fn Piece.is_plain(self) -> Bool {
  match self {
    :written(text) => every at in 0..text.size - 1 { not brackets.has(text[at]) }
    :dictionary_forms(text) => every byte in text.bytes { not brackets.has(byte) }
    :slot(name, _) => every byte in name.bytes { not brackets.has(byte) and byte != ':' }
    :slot_end => true
  }
}

// Whether the part is this piece, with a slot's value in its place.
pub spec fn Piece.becomes(self, values: [(Str, Str)], part: Part) -> Bool {
  match self {
    :written(text) => part == :written(text)
    :dictionary_forms(text) => part == :dictionary_forms(text)
    :slot(name, is_unchanging) => part is :value(value, is_kept)
      and is_kept == is_unchanging
      and (any pair in values { pair.0 == name })
      and every pair in values {
        if pair.0 == name { pair.1 == value }
      }
    :slot_end => part is :slot_end
  }
}

// Splits a message, and puts each slot's value in its place.
pub fn fill_slots(message: Str, values: [(Str, Str)]) -> List<Part> {
  claim if succeeds {
    pieces = parse(message)
    result.size == pieces.size and every at, piece in pieces { piece.becomes(values, result[at]) }
  }

  claim if succeeds and message.find_in(brackets) is none { result == [Part.written(message)] }

  var by_name = Map<Str, Str>()
  for at, (name, value) in values {
    invariant every pair in values[..at] { by_name.get(pair.0) == pair.1 }
    invariant every key, _ in by_name {
      any pair in values { pair.0 == key }
    }

    if by_name.put(name, value) is not none { fail Error.repeated_value(name) }
  }

  pieces = parse(message)
  var parts = List<Part>()
  for piece in pieces {
    invariant every at, part in parts { pieces[at].becomes(values, part) }

    parts.push(match piece {
      :written(text) => :written(text)
      :dictionary_forms(text) => :dictionary_forms(text)
      :slot(name, is_unchanging) =>
        :value(by_name.get(name) else fail Error.missing_value(name), is_unchanging)
      :slot_end => :slot_end
    })
  }

  parts
}

pub fn parse(template: Str) -> List<Piece> {
  claim if succeeds { result.flat_map(piece => piece.markup()) == template }
  claim if succeeds {
    every piece in result { piece.is_plain() }
  }

  claim if template.find_in(brackets) is none { succeeds and result == [Piece.written(template)] }

  var pieces = List<Piece>(), at = 0
  while template[at..].find_in(brackets) is some(offset) {
    decreases template.size - at
    invariant pieces.flat_map(piece => piece.markup()) == template[..at]
    invariant every piece in pieces { piece.is_plain() }
    invariant if template.find_in(brackets) is none { at == 0 and pieces.is_empty() }

    start = at + offset
    bracket = template[start]
    if template.get(start + 1) == bracket {
      pieces.push(:written(template[at..start + 1]))
      at = start + 2
      continue
    }

    inside = enclosed(template[start..]) else fail Error.bad_template(start)
    pieces.push(:written(template[at..start]))
    if bracket == '[' {
      pieces.push(:dictionary_forms(inside))
    } else {
      pieces.push(slot(inside) else fail Error.bad_template(start))
      pieces.push(:slot_end)
    }

    at = start + inside.size + 2
  }

  pieces.push(:written(template[at..]))
  pieces
}

// Returns what's between the text's first bracket and the next one, if those are a pair.
fn enclosed(text: Str) -> Str? {
  require text.is_boundary(1)

  rest = text[1..]
  size = try rest.find_in(brackets)
  if (text[0], rest[size]) is ('{', '}') | ('[', ']') { rest[..size] } else { none }
}

fn slot(inside: Str) -> Piece? {
  claim if result is some(piece) { piece.markup() == "\{" + inside.bytes + "}" }
  claim if result is some(piece) and inside.find_in(brackets) is none { piece.is_plain() }

  (name, mark) = inside.cut(':')
  if name.is_empty() or (mark is some(text) and text != "unchanging") { return none }
  :slot(name, is_unchanging: mark is not none)
}
