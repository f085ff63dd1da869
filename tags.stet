// Finds the inline tags in a message's own text, such as <b> and <a href="…">.

import ./letters { Span }
import ./parts { Part, concatenate_parts, text_of }
import ./unchanging { has_marked_values }

pub type Place =
  | shown   // Outside the inline tags.
  | markup  // In an inline tag, with its quotation marks.
  | quoted  // Between a pair of those.

pub data Stretch { place: Place, parts: List<Part> = [] }

// Where a stretch starts in the message's text.
data Edge { at: Size, place: Place }

// Markup starts in the part that has its first byte, so an empty slot before it isn't taken in.
fn Edge.lies_in(self, start: Size, size: Size) -> Bool {
  if @place is :markup { @at - start < size } else { @at - start <= size }
}

const names: List<Text> = ["a", "b", "em", "i", "span", "strong", "u"]
const after_name = ascii_set(" \t\n\u{c}\r/>")

fn Stretch.text(self) -> Text {
  claim result == text_of(@parts)
  claim has_marked_values([result], @parts)

  concatenate_parts(@parts)
}

// Whether the stretches make up the parts' text, and have each value and bracket whole, in order.
pub spec fn is_dividing_of(stretches: [Stretch], parts: [Part]) -> Bool {
  has_same_parts(stretches.flat_map(stretch => stretch.parts), parts)
}

spec fn has_same_parts(divided: [Part], parts: [Part]) -> Bool {
  text_of(divided) == text_of(parts)
    and divided.filter(part => part is not :written(_))
      == parts.filter(part => part is not :written(_))
}

// Divides a message at the ends of its inline tags and their quotes, or returns none if it has no
// inline tag.
pub fn divide(parts: [Part]) -> List<Stretch>? {
  from parts

  claim if result is some(stretches) {
    is_dividing_of(stretches, parts) and count_shown(stretches) > 0
  }

  claim result is none or any part in parts { part is :written(text) and text.has('<') }

  if not parts.any(part => part is :written(text) and text.has('<')) { return none }
  own = own_text(parts)
  edges = find_edges(own)
  if edges.is_empty() { return none }
  var stretches = List<Stretch>(), open = Stretch { place: :shown }, offset = 0
  for at, part in parts {
    invariant has_same_parts(stretches.flat_map(stretch => stretch.parts) + open.parts, parts[..at])
    invariant count_shown(stretches) > 0 or open.place is :shown
    invariant offset == text_of(parts[..at]).size

    prove text_of(parts[..at + 1]).size == offset + part.text().size <= own.size
    :written(text) = part else {
      open.parts.push(part)
      offset += part.text().size
      continue
    }

    var rest = text
    while edges.get(stretches.size) is some(edge) and edge.lies_in(offset, rest.size) {
      decreases edges.size - stretches.size
      invariant has_same_parts(
        stretches.flat_map(stretch => stretch.parts) + open.parts + [Part.written(rest)],
        parts[..at + 1],
      )
      invariant count_shown(stretches) > 0 or open.place is :shown
      invariant offset + rest.size == text_of(parts[..at + 1]).size

      head = rest.first_bytes(edge.at - offset)
      open.parts.push(:written(head))
      stretches.push(replace(edit open, Stretch { place: edge.place }))
      rest = rest[head.size..]
      offset += head.size
    }

    open.parts.push(:written(rest))
    offset += rest.size
  }

  stretches.push(open)
  stretches
}

pub fn shown_parts(stretches: [Stretch]) -> List<List<Part>> {
  from stretches

  claim result.size == count_shown(stretches)
  claim every at, stretch in stretches {
    if stretch.place is :shown { result.get(count_shown(stretches[..at])) == stretch.parts }
  }

  var shown = List<List<Part>>()
  for at, stretch in stretches {
    invariant shown.size == count_shown(stretches[..at])

    if stretch.place is :shown { shown.push(stretch.parts) }
  }

  shown
}

pub spec fn count_shown(stretches: [Stretch]) -> Int {
  stretches.count(stretch => stretch.place is :shown)
}

// Whether there's a text for each stretch, and those that are shown have these texts, in order.
pub spec fn has_shown(stretches: [Stretch], texts: [Text], shown: [Text]) -> Bool {
  texts.size == stretches.size and every at, stretch in stretches {
    if stretch.place is :shown { shown.get(count_shown(stretches[..at])) == texts[at] }
  }
}

// Whether there's a text for each stretch, and a tag's markup is as it was written.
pub spec fn keeps_markup(stretches: [Stretch], texts: [Text]) -> Bool {
  texts.size == stretches.size and every at, stretch in stretches {
    if stretch.place is :markup { texts[at] == text_of(stretch.parts) }
  }
}

// Returns the text of each stretch, with these texts in the place of those that are shown.
pub fn replace_shown(stretches: [Stretch], shown: [Text]) -> List<Text> {
  proved require shown.size == count_shown(stretches)

  claim has_shown(stretches, result, shown)
  claim every at, stretch in stretches {
    stretch.place is :shown
      or (result[at] == text_of(stretch.parts) and has_marked_values([result[at]], stretch.parts))
  }

  claim every text in shown {
    any at, stretch in stretches { stretch.place is :shown and result[at] == text }
  }

  var texts = List<Text>(), next = 0
  for at, stretch in stretches {
    invariant next == count_shown(stretches[..at]) and has_shown(stretches[..at], texts, shown)
    invariant every text in shown[..next] {
      any done, each in stretches[..at] { each.place is :shown and texts[done] == text }
    }

    if stretch.place is :shown {
      texts.push(shown[next])
      next += 1
    } else {
      texts.push(stretch.text())
    }
  }

  texts
}

// What each stretch has kept of its values, the whole message has.
pub proof fn stretches_hold_every_value(
  parts: [Part],
  stretches: [Stretch],
  texts: [Text],
  whole: Text,
) {
  require is_dividing_of(stretches, parts)
  require every stretch in stretches { has_marked_values(texts, stretch.parts) }
  require every text in texts { whole.contains(text) }

  claim has_marked_values([whole], parts)

  prove every part in parts {
    part is :written(_) or any stretch in stretches { stretch.parts.has(part) }
  }
}

// Blots out all but the space in values and brackets, so that they can't start, name or end a tag.
fn own_text(parts: [Part]) -> List<u8> {
  claim result.size == text_of(parts).size

  var text = List<u8>()
  for part in parts {
    text.append(part.text().bytes
      .map(byte => if part is :written(_) or byte.is_space() { byte } else { '_' }))
  }

  text
}

fn find_edges(text: [u8]) -> List<Edge> {
  var edges = List<Edge>(), end = 0
  for tag in possible_tags(text) {
    if tag.start < end { continue }
    edges.push(Edge { at: tag.start, place: :markup })
    var quote: u8? = none
    for at in tag.start..tag.end {
      if quote is none and text[at] is '"' | '\'' {
        quote = text[at]
        edges.push(Edge { at: at + 1, place: :quoted })
      } else if quote == text[at] {
        quote = none
        edges.push(Edge { at, place: :markup })
      }
    }

    end = tag.end
    edges.push(Edge { at: end, place: :shown })
  }

  edges
}

// Returns each inline tag in order, even one that lies inside another. This works from the end,
// since a search from each start would be slow if many tags never ended.
fn possible_tags(text: [u8]) -> List<Span> {
  claim every tag in result { tag.end <= text.size }

  // Where a tag would end if it were open here: outside quotes, and inside each kind.
  var outside: Size? = none, in_double: Size? = none, in_single: Size? = none
  var tags = List<Span>()
  for at, byte in reverse text {
    match byte {
      '>' => outside = at + 1
      '"' => swap(edit outside, edit in_double)
      '\'' => swap(edit outside, edit in_single)
      '<' if outside is some(end) and starts_with_name(text[at + 1..]) =>
        tags.push(Span { start: at, end })
      else => {}
    }
  }

  tags.reverse()
  tags
}

fn starts_with_name(inside: [u8]) -> Bool {
  text = inside.strip_prefix("/") else inside
  names.any(name => {
    text.get(name.size) is some(next)
      and after_name.has(next)
      and text[..name.size].equals_no_case_ascii(name)
  })
}
