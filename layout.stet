// Lays parts out as one text, for a walk through its words.

import ./letters { Span }
import ./parts { Part, offset_of, text_of }
import ./senses { Bounds }
import ./triggers { Triggers }
import ./words { Origin }

// The reader makes one of these for each stretch of text, so one of a single part holds no lists.
pub type Layout {
  pub readonly text: Str,
  first_origin: Origin,
  later_parts: List<Start> = [],
  values: List<Span> = [],  // Only those that have words.
  slot_ends: List<Size> = [],
  pub readonly marks: List<Span> = [],  // Each lies in one part.
  pub readonly named: List<Span> = [],  // Each trigger that has its own sense, with that mark.
}
  claim every mark in @marks { senses.is_mark(@text, mark) }
  claim every span in @named { @text.is_boundary(span.end) }

data Start { at: Size, origin: Origin }

// `text` is all of the parts' text.
pub fn Layout.new(triggers: Triggers, parts: [Part], text: Str) -> Layout {
  from text

  require parts.size > 0
  proved require text == text_of(parts)

  // A trigger can't start before `free`, which is past the last value or sense. A value that's been
  // bracketed doesn't count, so a trigger may start in that, or straight after it at `value_end`.
  var layout = Layout { text, first_origin: parts[0].origin() }, end = 0, free = 0, value_end = 0
  for at, part in parts {
    invariant layout.text == text and end == offset_of(parts, at) and max(free, value_end) <= end
    invariant text.is_boundary(end) and text.is_boundary(free) and text.is_boundary(value_end)

    start = end
    end += part.text().size
    prove text == text_of(parts[..at]) + part.source() + text_of(parts[at + 1..])
    prove appears_at(text, part.text(), start)
    proof utf8_match(text, part.text(), start)
    if at > 0 {
      layout.later_parts.push(Start { at: start, origin: part.origin() })
    }

    if part is :slot_end {
      layout.slot_ends.push(start)
    } else if part.is_value_of_words() {
      layout.values.push(Span { start, end })
      free = end
    } else if part is not :value(_, _) {
      marks = senses.find_marks(text[..end], start)
      bounds = Bounds { earliest: free, value_end, offset: start }
      named = senses.find_named(triggers, text[..end], marks, bounds)
      layout.marks.append(marks)
      layout.named.append(named.map(each => Span { start: each.start, end: each.mark.end }))
      free = named.last()?.mark.end else free
    }

    if start < end and parts.get(at + 1) is some(:slot_end) { value_end = end }
  }

  layout
}

// Lays out a stretch of one part, in which no trigger has its own sense marked on it.
pub fn Layout.of_text(text: Str, origin: Origin, follows_slot: Bool) -> Layout {
  from text

  claim result.text == text and every offset in 0..text.size { result.origin_at(offset) == origin }

  Layout {
    text,
    first_origin: origin,
    slot_ends: if follows_slot { [0] } else { [] },
    marks: senses.find_marks(text),
  }
}

pub fn Layout.origin_at(self, offset: Size) -> Origin {
  started = @later_parts[..@later_parts.partition_point(part => part.at <= offset)]
  started.last()?.origin else @first_origin
}

// Returns where the part at this position ends.
pub fn Layout.end_of(self, part: Size) -> Size { @later_parts.get(part)?.at else @text.size }

pub fn Layout.last_part_start(self) -> Size { @later_parts.last()?.at else 0 }

pub fn Layout.is_all_written(self) -> Bool { @first_origin is :written and @later_parts.is_empty() }

// Returns the distance to the next value, which is where a trigger has to end.
pub fn Layout.room_at(self, offset: Size) -> Int {
  (letters.first_ending_after(@values, offset)?.start else @text.size) - offset
}

pub fn Layout.slot_end_before(self, offset: Size) -> Size? {
  @slot_ends[..@slot_ends.partition_point(end => end < offset)].last()
}
