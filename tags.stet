// Finds the inline tags in a message's own text, such as <b> and <a href="…">.

import ./letters { Span }
import ./reading { Part }

pub type Place =
  | shown   // Outside the inline tags.
  | markup  // In an inline tag, with its quotation marks.
  | quoted  // Between a pair of those.

pub data Stretch { place: Place, parts: List<Part> = [] }

// Where a stretch starts in the message's text.
data Edge { at: Size, place: Place }

const names: List<Text> = ["a", "b", "em", "i", "span", "strong", "u"]
const after_name = ascii_set(" \t\n\u{c}\r/>")

// Divides a message at the ends of its inline tags and their quotes. One that has no inline tag is
// a single stretch.
pub fn divide(parts: [Part]) -> List<Stretch> {
  from parts

  edges = find_edges(own_text(parts))
  var stretches = List<Stretch>(), open = Stretch { place: :shown }, offset = 0
  for part in parts {
    :written(text) = part else {
      open.parts.push(part)
      offset += part.text().size
      continue
    }

    var rest = text
    while edges.get(stretches.size) is some(edge) and edge.at - offset <= rest.size {
      decreases edges.size - stretches.size

      head = rest.first_bytes(edge.at - offset)
      open.parts.push(:written(head))
      stretches.push(replace(edit open, Stretch { place: edge.place }))
      rest = rest[head.size..]
      offset += head.size
    }

    open.parts.push(:written(rest))
    offset += rest.size
  }

  stretches.push(open)
  stretches
}

pub fn may_have_tag(parts: [Part]) -> Bool {
  parts.any(part => part is :written(text) and text.has('<'))
}

// The stretch's parts for spelling what's in quotes. The rest of the message can only show whether
// a paragraph is a sign, so it's all given as the message's own text.
pub fn Stretch.parts_for_quotes(self) -> List<Part> {
  from self

  if @place is :quoted { return @parts }
  var parts = List<Part>()
  for part in @parts {
    if @place is :shown and part is not :value(_, _) {
      parts.push(:written(part.text()))
    } else {
      // This text names no sense, and none is read across two parts.
      for text in part.text().split_inclusive(':') { parts.push(:written(text)) }
    }
  }

  parts
}

// Puts a message together, from a spelling of each stretch that's shown, and another of every
// stretch, which is only needed for those in quotes.
pub fn assemble(stretches: [Stretch], shown: [Text], quoted: [Text]) -> Text {
  require shown.size == stretches.count(stretch => stretch.place is :shown)
  require quoted.size == stretches.size or not stretches.any(stretch => stretch.place is :quoted)

  var text = "", next = 0
  for at, stretch in stretches {
    match stretch.place {
      :shown => {
        text.add(shown[next])
        next += 1
      }
      :markup => for part in stretch.parts { text.add(part.text()) }
      :quoted => text.add(quoted[at])
    }
  }

  text
}

// Blots out all but the space in values and brackets, so that they can't start, name or end a tag.
fn own_text(parts: [Part]) -> List<u8> {
  var text = List<u8>()
  for part in parts {
    for byte in part.text().bytes {
      text.push(if part is :written(_) or byte.is_space() { byte } else { '_' })
    }
  }

  text
}

fn find_edges(text: [u8]) -> List<Edge> {
  var edges = List<Edge>(), end = 0
  for tag in possible_tags(text) {
    if tag.start < end { continue }
    edges.push(Edge { at: tag.start, place: :markup })
    var quote: u8? = none
    for at in tag.start..tag.end {
      if quote is none and text[at] is '"' | '\'' {
        quote = text[at]
        edges.push(Edge { at: at + 1, place: :quoted })
      } else if quote == text[at] {
        quote = none
        edges.push(Edge { at, place: :markup })
      }
    }

    end = tag.end
    edges.push(Edge { at: end, place: :shown })
  }

  edges
}

// Returns each inline tag in order, even one that lies inside another. This works from the end,
// since a search from each start would be slow if many tags never ended.
fn possible_tags(text: [u8]) -> List<Span> {
  // Where a tag would end if it were open here: outside quotes, and inside each kind.
  var outside: Size? = none, in_double: Size? = none, in_single: Size? = none
  var tags = List<Span>()
  for at, byte in reverse text {
    match byte {
      '>' => outside = at + 1
      '"' => swap(edit outside, edit in_double)
      '\'' => swap(edit outside, edit in_single)
      '<' if outside is some(end) and starts_with_name(text[at + 1..]) =>
        tags.push(Span { start: at, end })
      else => {}
    }
  }

  tags.reverse()
  tags
}

fn starts_with_name(inside: [u8]) -> Bool {
  text = inside.strip_prefix("/") else inside
  names.any(name => {
    text.get(name.size) is some(next)
      and after_name.has(next)
      and text[..name.size].equals_no_case_ascii(name)
  })
}
