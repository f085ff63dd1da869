// Prepares a message's parts for reading. A value that's a trigger is put in brackets, and each
// name or trigger that's divided among parts is brought together.

import ./letters { Span }
import ./lookups { Lookups, entry_of_trigger }
import ./parts { Joined, Part, offset_of, text_of }
import ./senses
import ./triggers { Triggers }
import ./verbatim
import ./words { Origin }

// How many bytes of a listed spelling lie on each side of a part's end.
data Division { before: Size, after: Size }

// Puts each value that's a trigger, and nothing more, in brackets.
pub fn bracket_triggers(lookups: Lookups, given: [Part]) -> List<Part> {
  from given

  claim result.size == given.size and every at, part in given {
    result[at] == part
      or (part is :value(value, false)
        and result[at] == :dictionary_forms(value)
        and lookups.triggers.find(value).size > 0)
  }

  var parts = List<Part>()
  for part in given {
    parts.push(match part {
      :value(value, false) if is_trigger(lookups, value) => :dictionary_forms(value)
      else => part
    })
  }

  parts
}

// With a capital, a word that the vocabulary doesn't list may be a name, as Dan is.
fn is_trigger(lookups: Lookups, value: Str) -> Bool {
  senses = lookups.triggers.find(value)
  if senses.is_empty() { return false }
  not letters.has_capital(value)
    or lookups.vocabulary.get(value) is not none
    or entry_of_trigger(lookups.vocabulary, lookups.triggers, senses) is not none
}

// Whether the parts make up the same text as the given ones, and divide none of their values.
pub spec fn is_joining_of(parts: [Part], given: [Part]) -> Bool {
  text_of(parts) == text_of(given) and all_start_in(parts, given) and every each in given {
    if each.is_value_of_words() {
      any part in parts { part.holds(each) }
    }
  }
}

spec fn all_start_in(parts: [Part], given: [Part]) -> Bool {
  every at, part in parts {
    size = if part is :joined(_) { 0 } else { part.source().size }
    lies_in(given, part.origin(), offset_of(parts, at), size)
  }
}

// Whether a stretch of the text lies in one of the given parts, and that part has this origin.
spec fn lies_in(given: [Part], origin: Origin, start: Int, size: Int) -> Bool {
  any place, part in given {
    part.origin() == origin
      and offset_of(given, place) <= start
      and start + size <= offset_of(given, place + 1)
  }
}

// Whether the text has each value that's marked unchanging, as it was given.
pub spec fn keeps_marked_values(text: Str, parts: [Part]) -> Bool {
  every part in parts {
    if part is :value(value, true) { text.contains(letters.trim_to_words(value)) }
  }
    and every part in parts {
      if part is :joined(joined) and joined.has_value { text.contains(joined.kept.text) }
    }
}

// Returns the same text, with each divided spelling moved into a part of its own.
pub fn join(lookups: Lookups, given: [Part]) -> List<Part> {
  from given

  claim is_joining_of(result, given)
  claim if given.size == 1 { result == given }

  if given.size == 1 { return given }
  divisions = find_divisions(lookups, given)
  var parts = List<Part>(), open: Joined? = none, missing: Size = 0
  for at, part in given {
    invariant text_of(parts) + (open?.text else "").bytes == text_of(given[..at])
    invariant all_start_in(parts, given)
    invariant if open is some(joined) {
      lies_in(given, Part.joined(joined).origin(), text_of(parts).size, 0)
    }

    invariant every each in given[..at] {
      if each.is_value_of_words() {
        (open is some(joined) and joined.holds(each)) or any done in parts { done.holds(each) }
      }
    }

    prove text_of(given[..at + 1]) == text_of(given[..at]) + part.source()
    prove offset_of(given, at) == text_of(given[..at]).size
    prove offset_of(given, at + 1) == offset_of(given, at) + part.source().size

    division = divisions[at]
    if open is none and division is none {
      parts.push(part)
      continue
    }

    // The part's head may end a spelling that's open, and its tail may start another.
    is_value = part.is_value_of_words()
    var rest = part.text()
    if edit open is some(joined) {
      goes_on = missing > rest.size or (is_value and division is not none)
      head = if goes_on { rest } else { head_of(rest, missing, is_value) }
      prove if is_value { head.contains(letters.trim_to_words(part.text())) }
      joined.add(head, part)
      missing = division?.after else 0
      if goes_on { continue }
      rest = rest[head.size..]
      parts.push(:joined(joined))
      open = none
    }

    if division is some(next) {
      tail = tail_of(rest, next.before, is_value)
      var joined = Joined(is_written: part.origin() is :written)
      joined.add(tail, part)
      open = joined
      missing = next.after
      rest = rest[..rest.size - tail.size]
    }

    parts.push(if part.origin() is :written { :written(rest) } else { :dictionary_forms(rest) })
  }

  if open is some(joined) { parts.push(:joined(joined)) }
  parts
}

// A value is never divided, so it gives all of its words.
fn head_of(text: Str, size: Size, is_value: Bool) -> Str {
  claim text.starts_with(result) and text.is_boundary(result.size)
  claim if is_value { result.contains(letters.trim_to_words(text)) }

  if not is_value { return text.first_bytes(size) }
  (_, _, after) = letters.split_around_words(text)
  text[..text.size - after.size]
}

fn tail_of(text: Str, size: Size, is_value: Bool) -> Str {
  claim text.ends_with(result) and text.is_boundary(text.size - result.size)
  claim if is_value { result.contains(letters.trim_to_words(text)) }

  if not is_value { return text.last_bytes(size) }
  (before, _, _) = letters.split_around_words(text)
  text[before.size..]
}

// The parts' text as a whole, and where things lie in it.
data Layout {
  text: Text = "",
  ends: List<Size> = [],    // Of each part.
  values: List<Span> = [],  // Only those that have words.
  slot_ends: List<Size> = [],
  mailboxes: List<Span> = [],  // Each lies in one part.
  named: List<Span> = [],      // Each trigger that has a sense written on it, with that sense.
}

fn Layout.new(triggers: Triggers, parts: [Part]) -> Layout {
  claim result.ends.size == parts.size
  claim every span in result.named { result.text.is_boundary(span.end) }

  // A trigger can't start before `free`, which is past the last value or sense. A value that's been
  // bracketed doesn't count, so a trigger may start in that, or straight after it at `value_end`.
  var layout = Layout {}, free = 0, value_end = 0
  for at, part in parts {
    invariant layout.text.is_boundary(free) and layout.text.is_boundary(value_end)
    invariant every span in layout.named { layout.text.is_boundary(span.end) }

    start = layout.text.size
    layout.text.add(part.text())
    end = layout.text.size
    layout.ends.push(end)
    layout.mailboxes.append(verbatim.find_mailboxes(layout.text, start))
    if part is :slot_end {
      layout.slot_ends.push(start)
    } else if part.is_value_of_words() {
      layout.values.push(Span { start, end })
      free = end
    } else if part is not :value(_, _) {
      named = senses.find(triggers, layout.text[free..], start - free, max(0, value_end - free))
      layout.named.append(named.map(each => Span {
        start: free + each.start,
        end: free + each.end,
      }))

      free += named.last()?.end else 0
    }

    if start < end and parts.get(at + 1) is some(:slot_end) { value_end = end }
  }

  layout
}

// A trigger has to end before the next value starts.
fn Layout.room_at(self, offset: Size) -> Int {
  (letters.first_ending_after(@values, offset)?.start else @text.size) - offset
}

// Says how the end of each part divides an entry or a trigger, if it does.
fn find_divisions(lookups: Lookups, parts: [Part]) -> List<Division?> {
  claim result.size == parts.size

  layout = Layout(lookups.triggers, parts)
  var listed = find_listed(lookups, parts, layout, stops: [])

  // A word that's listed whole, as cathod is in `{x}od`, isn't stopped short.
  seams = find_seams(parts, layout).filter(seam => division_at(listed, seam) is none)
  stops = find_stops(lookups, layout.text, seams)
  if not stops.is_empty() { listed = find_listed(lookups, parts, layout, stops) }
  layout.ends.map(end => division_at(listed, end))
}

fn division_at(listed: [Span], offset: Size) -> Division? {
  span = try letters.first_ending_after(listed, offset)
  if span.start < offset {
    Division { before: offset - span.start, after: span.end - offset }
  } else {
    none
  }
}

// Returns each place where a slot's or a bracket's last word ends, and an ending is joined to it.
fn find_seams(parts: [Part], layout: Layout) -> List<Size> {
  require layout.ends.size == parts.size

  var seams = List<Size>()
  for at, part in parts {
    if part is :written(_) { continue }
    (_, words, after) = letters.split_around_words(part.text())
    rest = layout.text.last_bytes(layout.text.size - layout.ends[at] + after.size)
    if not words.is_empty() and letters.starts_with_word_char(rest.trim_prefix("-")) {
      seams.push(layout.text.size - rest.size)
    }
  }

  seams
}

// Returns the seams where an entry ends. Of those that start at one word, the longest wins.
fn find_stops(lookups: Lookups, text: Str, seams: [Size]) -> List<Size> {
  var stops = List<Size>(), at = letters.opening_quotes(text).size
  while at < (seams.last() else 0) and letters.next_word(text, at) is some(next) {
    decreases text.size - at

    at = next.end
    rest = lookups.vocabulary.within_reach(text[next.start..])
    passed = max(next.start, stops.last() else 0)
    var stop: Size? = none
    for seam in seams[seams.partition_point(each => each <= passed)..] {
      spelling = rest.slice(0, seam - next.start) else break
      is_entry = lookups.find_entry(spelling)?.size == spelling.size
      if is_entry and letters.paragraph_size(spelling) == spelling.size { stop = seam }
    }

    if stop is some(longest) { stops.push(longest) }
  }

  stops
}

// Returns where each entry or trigger lies in the parts' text, when that's read as a whole. None of
// them runs past one of the stops, or into a trigger whose sense is named.
fn find_listed(lookups: Lookups, parts: [Part], layout: Layout, stops: [Size]) -> List<Span> {
  proved require every span in layout.named { layout.text.is_boundary(span.end) }

  (text, ends) = (layout.text[..], layout.ends[..])
  var spans = List<Span>(), at = letters.opening_quotes(text).size, paragraph_end = 0
  while letters.next_word(text, at) is some(found) {
    decreases text.size - at

    next = Span {
      start: joined_trigger_start(lookups, layout, found.start) else found.start,
      end: found.end,
    }

    named = letters.first_ending_after(layout.named, at)
    if named is some(trigger) and trigger.start <= next.start {
      spans.push(trigger)
      at = trigger.end
      continue
    }

    // Nothing that starts in the last part is divided.
    place = ends.partition_point(end => end <= next.start)
    if place >= parts.size - 1 { break }
    if paragraph_end < next.end {
      paragraph_end = next.end + letters.paragraph_size(text[next.end..])
    }

    stop = min(
      stops.get(stops.partition_point(each => each <= next.start)) else text.size,
      named?.start else text.size,
    )
    paragraph = text[next.start..paragraph_end]
    rest = paragraph.slice(0, stop - next.start) else paragraph
    first_size = min(next.end - next.start, rest.size)

    room = layout.room_at(next.start)
    var word = lookups.read_word(rest, first_size, room, parts[place].origin())
    if lookups.hidden_name_start(word, rest, first_size) is some(start)
        and parts.get(ends.partition_point(end => end <= next.start + start)) is some(holder)
        and holder.origin() is :dictionary_form {
      word = lookups.read_word(rest, first_size, start, parts[place].origin())
    }

    at = next.start + word.text.size
    can_act = not word.senses.is_empty() and word.text.size <= room

    // Any other sense is named in the part where its trigger ends, and may yet be refused.
    if can_act
        and not letters.covers(layout.mailboxes, at)
        and ends.get(ends.partition_point(end => end < at)) is some(end) {
      if lookups.sense_after(word, text[at..].first_bytes(end - at)) is some(name) {
        at += 1 + name.size
      }
    }

    if can_act or word.entry is not none { spans.push(Span { start: next.start, end: at }) }

    // What's joined on after a stop is an ending, so nothing starts there.
    at = max(at, next.end)
    if at == stop and letters.next_word(text, at) is some(ending) { at = ending.end }
  }

  spans
}

// If the apostrophe before this word starts a trigger that's joined to a slot, returns where it is.
fn joined_trigger_start(lookups: Lookups, layout: Layout, word_start: Size) -> Size? {
  claim if result is some(start) { start < word_start and layout.text.is_boundary(start) }

  ends = layout.slot_ends[..layout.slot_ends.partition_point(end => end < word_start)]
  start = try ends.last()
  if layout.text.slice(start, word_start) is not some("'" | "’") { return none }
  text = layout.text[start..].first_bytes(layout.room_at(start))
  if lookups.starts_with_joined_trigger(text) { start } else { none }
}
