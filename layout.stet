// Lays parts out as one text, for a walk through its words.

import ./letters { Span }
import ./parts { Part }
import ./senses { Bounds }
import ./triggers { Triggers }
import ./words { Origin }

pub type Layout {
  pub readonly text: Text = "",
  pub readonly ends: List<Size> = [],  // Of each part.
  origins: List<Origin> = [],          // Of each part.
  values: List<Span> = [],             // Only those that have words.
  slot_ends: List<Size> = [],
  pub readonly marks: List<Span> = [],  // Each lies in one part.
  pub readonly named: List<Span> = [],  // Each trigger that has its own sense, with that mark.
}
  claim @ends.size == @origins.size
  claim every mark in @marks { senses.is_mark(@text, mark) }
  claim every span in @named { @text.is_boundary(span.end) }

pub fn Layout.new(triggers: Triggers, parts: [Part]) -> Layout {
  claim result.ends.size == parts.size

  // A trigger can't start before `free`, which is past the last value or sense. A value that's been
  // bracketed doesn't count, so a trigger may start in that, or straight after it at `value_end`.
  var layout = Layout {}, free = 0, value_end = 0
  for at, part in parts {
    invariant layout.text.is_boundary(free) and layout.text.is_boundary(value_end)

    start = layout.text.size
    layout.text.add(part.text())
    end = layout.text.size
    layout.ends.push(end)
    layout.origins.push(part.origin())
    if part is :slot_end {
      layout.slot_ends.push(start)
    } else if part.is_value_of_words() {
      layout.values.push(Span { start, end })
      free = end
    } else if part is not :value(_, _) {
      marks = senses.find_marks(layout.text, start)
      bounds = Bounds { earliest: free, value_end, offset: start }
      named = senses.find_named(triggers, layout.text, marks, bounds)
      layout.marks.append(marks)
      layout.named.append(named.map(each => Span { start: each.start, end: each.mark.end }))
      free = named.last()?.mark.end else free
    }

    if start < end and parts.get(at + 1) is some(:slot_end) { value_end = end }
  }

  layout
}

// Lays out a stretch of one part, in which no trigger has its own sense marked on it.
pub fn Layout.of_text(text: Str, origin: Origin, follows_slot: Bool) -> Layout {
  claim result.text == text and every offset in 0..text.size { result.origin_at(offset) == origin }

  Layout {
    text,
    ends: [text.size],
    origins: [origin],
    slot_ends: if follows_slot { [0] } else { [] },
    marks: senses.find_marks(text),
  }
}

// Returns the position of the part that has the byte at this offset.
pub fn Layout.part_at(self, offset: Size) -> Size { @ends.partition_point(end => end <= offset) }

pub fn Layout.origin_at(self, offset: Size) -> Origin { @origins[@part_at(offset)] }

// Returns the distance to the next value, which is where a trigger has to end.
pub fn Layout.room_at(self, offset: Size) -> Int {
  (letters.first_ending_after(@values, offset)?.start else @text.size) - offset
}

pub fn Layout.slot_end_before(self, offset: Size) -> Size? {
  @slot_ends[..@slot_ends.partition_point(end => end < offset)].last()
}
