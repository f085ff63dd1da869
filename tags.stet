// Finds the inline tags in a message's own text, such as <b> and <a href="…">.

import ./letters { Span }
import ./reading { Part }

pub type Place =
  | shown   // Outside the inline tags.
  | markup  // In an inline tag, with its quotation marks.
  | quoted  // Between a pair of those.

pub data Stretch { place: Place, parts: List<Part> = [] }

// Where a stretch starts in the message's text.
data Edge { at: Size, place: Place }

const names: List<Text> = ["a", "b", "em", "i", "span", "strong", "u"]
const after_name = ascii_set(" \t\n\u{c}\r/>")

// Divides a message at the ends of its inline tags and their quotes. One that has no inline tag is
// a single stretch.
pub fn divide(parts: [Part]) -> List<Stretch> {
  from parts

  edges = find_edges(own_text(parts))
  var stretches = List<Stretch>(), open = Stretch { place: :shown }, offset = 0
  for part in parts {
    :written(text) = part else {
      open.parts.push(part)
      offset += part.text().size
      continue
    }

    var rest = text
    while edges.get(stretches.size) is some(edge) and edge.at - offset <= rest.size {
      decreases edges.size - stretches.size

      head = rest.first_bytes(edge.at - offset)
      open.parts.push(:written(head))
      stretches.push(replace(edit open, Stretch { place: edge.place }))
      rest = rest[head.size..]
      offset += head.size
    }

    open.parts.push(:written(rest))
    offset += rest.size
  }

  stretches.push(open)
  stretches
}

pub fn may_have_tag(parts: [Part]) -> Bool {
  parts.any(part => part is :written(text) and text.has('<'))
}

pub fn shown_parts(stretches: [Stretch]) -> List<List<Part>> {
  from stretches

  stretches.filter(stretch => stretch.place is :shown).map(stretch => stretch.parts)
}

// Returns the text of each stretch, with these texts in the place of those that are shown.
pub fn replace_shown(stretches: [Stretch], shown: [Text]) -> List<Text> {
  require shown.size == stretches.count(stretch => stretch.place is :shown)

  var texts = List<Text>(), next = 0
  for stretch in stretches {
    if stretch.place is :shown {
      texts.push(shown[next])
      next += 1
    } else {
      texts.push(stretch.parts.map(part => part.text()).join(""))
    }
  }

  texts
}

// Returns the parts of each stretch that's in quotes. Any other is just its text, kept as it is,
// which still shows whether a paragraph is a sign.
pub fn quoted_parts(stretches: [Stretch], texts: [Text]) -> List<List<Part>> {
  from stretches, texts

  require texts.size == stretches.size

  var parts = List<List<Part>>()
  for at, stretch in stretches {
    parts.push(
      if stretch.place is :quoted {
        stretch.parts
      } else {
        [Part.value(texts[at], is_unchanging: true)]
      }
    )
  }

  parts
}

// Blots out all but the space in values and brackets, so that they can't start, name or end a tag.
fn own_text(parts: [Part]) -> List<u8> {
  var text = List<u8>()
  for part in parts {
    for byte in part.text().bytes {
      text.push(if part is :written(_) or byte.is_space() { byte } else { '_' })
    }
  }

  text
}

fn find_edges(text: [u8]) -> List<Edge> {
  var edges = List<Edge>(), end = 0
  for tag in possible_tags(text) {
    if tag.start < end { continue }
    edges.push(Edge { at: tag.start, place: :markup })
    var quote: u8? = none
    for at in tag.start..tag.end {
      if quote is none and text[at] is '"' | '\'' {
        quote = text[at]
        edges.push(Edge { at: at + 1, place: :quoted })
      } else if quote == text[at] {
        quote = none
        edges.push(Edge { at, place: :markup })
      }
    }

    end = tag.end
    edges.push(Edge { at: end, place: :shown })
  }

  edges
}

// Returns each inline tag in order, even one that lies inside another. This works from the end,
// since a search from each start would be slow if many tags never ended.
fn possible_tags(text: [u8]) -> List<Span> {
  // Where a tag would end if it were open here: outside quotes, and inside each kind.
  var outside: Size? = none, in_double: Size? = none, in_single: Size? = none
  var tags = List<Span>()
  for at, byte in reverse text {
    match byte {
      '>' => outside = at + 1
      '"' => swap(edit outside, edit in_double)
      '\'' => swap(edit outside, edit in_single)
      '<' if outside is some(end) and starts_with_name(text[at + 1..]) =>
        tags.push(Span { start: at, end })
      else => {}
    }
  }

  tags.reverse()
  tags
}

fn starts_with_name(inside: [u8]) -> Bool {
  text = inside.strip_prefix("/") else inside
  names.any(name => {
    text.get(name.size) is some(next)
      and after_name.has(next)
      and text[..name.size].equals_no_case_ascii(name)
  })
}
