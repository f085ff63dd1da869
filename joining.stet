// Prepares a message's parts for reading. A value that's a trigger is put in brackets, and each
// name or trigger that's divided among parts is brought together.

import ./layout { Layout }
import ./letters { Span }
import ./lookups { Lookups }
import ./parts { Joined, Part, concatenate_parts, offset_of, text_of }
import ./walking { Walk }
import ./words { Origin }

// How many bytes of a listed spelling lie on each side of a part's end.
data Division { before: Size, after: Size }

// Puts each value that's a trigger, and nothing more, in brackets.
pub fn bracket_triggers(lookups: Lookups, given: [Part]) -> List<Part> {
  from given

  claim result.size == given.size and every at, part in given {
    result[at] == part
      or (part is :value(value, false)
        and result[at] == :dictionary_forms(value)
        and lookups.triggers.find(value).size > 0)
  }

  var parts = List<Part>()
  for part in given {
    parts.push(match part {
      :value(value, false) if is_trigger(lookups, value) => :dictionary_forms(value)
      else => part
    })
  }

  parts
}

// With a capital, a word that the vocabulary doesn't list may be a name, as Dan is.
fn is_trigger(lookups: Lookups, value: Str) -> Bool {
  senses = lookups.triggers.find(value)
  if senses.is_empty() { return false }
  not letters.has_capital(value)
    or lookups.vocabulary.get(value) is not none
    or lookups.entry_of_trigger(senses) is not none
}

// Whether the parts make up the same text as the given ones, and divide none of their values.
pub spec fn is_joining_of(parts: [Part], given: [Part]) -> Bool {
  text_of(parts) == text_of(given) and all_start_in(parts, given) and every each in given {
    if each.is_value_of_words() {
      any part in parts { part.holds(each) }
    }
  }
}

spec fn all_start_in(parts: [Part], given: [Part]) -> Bool {
  every at, part in parts {
    size = if part is :joined(_) { 0 } else { part.source().size }
    lies_in(given, part.origin(), offset_of(parts, at), size)
  }
}

// Whether a stretch of the text lies in one of the given parts, and that part has this origin.
spec fn lies_in(given: [Part], origin: Origin, start: Int, size: Int) -> Bool {
  any place, part in given {
    part.origin() == origin
      and offset_of(given, place) <= start
      and start + size <= offset_of(given, place + 1)
  }
}

// Returns the same text, with each divided spelling moved into a part of its own.
pub fn join_divided(lookups: Lookups, given: [Part]) -> List<Part> {
  from given

  claim is_joining_of(result, given)
  claim if given.size == 1 { result == given }

  if given.size <= 1 { return given }
  divisions = find_divisions(lookups, given)
  var parts = List<Part>(), open: Joined? = none, missing: Size = 0
  for at, part in given {
    invariant text_of(parts) + (open?.text else "").bytes == text_of(given[..at])
    invariant all_start_in(parts, given)
    invariant if open is some(joined) {
      lies_in(given, Part.joined(joined).origin(), text_of(parts).size, 0)
    }

    invariant every each in given[..at] {
      if each.is_value_of_words() {
        (open is some(joined) and joined.holds(each)) or any done in parts { done.holds(each) }
      }
    }

    prove text_of(given[..at + 1]) == text_of(given[..at]) + part.source()
    prove offset_of(given, at) == text_of(given[..at]).size
    prove offset_of(given, at + 1) == offset_of(given, at) + part.source().size

    division = divisions[at]
    if open is none and division is none {
      parts.push(part)
      continue
    }

    // The part's head may end a spelling that's open, and its tail may start another.
    is_value = part.is_value_of_words()
    var rest = part.text()
    if edit open is some(joined) {
      goes_on = missing > rest.size or (is_value and division is not none)
      head = if goes_on { rest } else { head_of(rest, missing, is_value) }
      prove if is_value { head.contains(letters.trim_to_words(part.text())) }
      joined.add(head, part)
      missing = division?.after else 0
      if goes_on { continue }
      rest = rest[head.size..]
      parts.push(:joined(joined))
      open = none
    }

    if division is some(next) {
      tail = tail_of(rest, next.before, is_value)
      var joined = Joined(is_written: part.origin() is :written)
      joined.add(tail, part)
      open = joined
      missing = next.after
      rest = rest[..rest.size - tail.size]
    }

    parts.push(if part.origin() is :written { :written(rest) } else { :dictionary_forms(rest) })
  }

  if open is some(joined) {
    spec earlier = parts
    parts.push(:joined(joined))
    prove every at in 0..=earlier.size { offset_of(parts, at) == offset_of(earlier, at) }
    prove lies_in(given, parts[earlier.size].origin(), offset_of(parts, earlier.size), 0)
    prove all_start_in(parts, given)
  }

  parts
}

// A value is never divided, so it gives all of its words.
fn head_of(text: Str, size: Size, is_value: Bool) -> Str {
  claim text.starts_with(result) and text.is_boundary(result.size)
  claim if is_value { result.contains(letters.trim_to_words(text)) }

  if not is_value { return text.first_bytes(size) }
  (_, _, after) = letters.split_around_words(text)
  text[..text.size - after.size]
}

fn tail_of(text: Str, size: Size, is_value: Bool) -> Str {
  claim text.ends_with(result) and text.is_boundary(text.size - result.size)
  claim if is_value { result.contains(letters.trim_to_words(text)) }

  if not is_value { return text.last_bytes(size) }
  (before, _, _) = letters.split_around_words(text)
  text[before.size..]
}

// Says how the end of each part divides an entry or a trigger, if it does.
fn find_divisions(lookups: Lookups, parts: [Part]) -> List<Division?> {
  require parts.size > 0

  claim result.size == parts.size

  text = concatenate_parts(parts)
  layout = Layout(lookups.triggers, parts, text)
  var listed = find_listed(lookups, layout, stops: [])

  // A word that's listed whole, as cathod is in `{x}od`, isn't stopped short.
  seams = find_seams(parts, layout).filter(seam => division_at(listed, seam) is none)
  stops = find_stops(lookups, text, seams)
  if not stops.is_empty() { listed = find_listed(lookups, layout, stops) }
  List.filled_by(parts.size, at => division_at(listed, layout.end_of(at)))
}

fn division_at(listed: [Span], offset: Size) -> Division? {
  span = try letters.first_ending_after(listed, offset)
  if span.start < offset {
    Division { before: offset - span.start, after: span.end - offset }
  } else {
    none
  }
}

// Returns each place where a slot's or a bracket's last word ends, and an ending is joined to it.
fn find_seams(parts: [Part], layout: Layout) -> List<Size> {
  var seams = List<Size>()
  for at, part in parts {
    if part is :written(_) { continue }
    (_, words, after) = letters.split_around_words(part.text())
    rest = layout.text.last_bytes(layout.text.size - layout.end_of(at) + after.size)
    if not words.is_empty() and letters.starts_with_word_char(rest.trim_prefix("-")) {
      seams.push(layout.text.size - rest.size)
    }
  }

  seams
}

// Returns the seams where an entry ends. Of those that start at one word, the longest wins.
fn find_stops(lookups: Lookups, text: Str, seams: [Size]) -> List<Size> {
  var stops = List<Size>(), at = letters.opening_quotes(text).size
  while at < (seams.last() else 0) and letters.next_word(text, at) is some(next) {
    decreases text.size - at

    at = next.end
    rest = lookups.vocabulary.within_reach(text[next.start..])
    passed = max(next.start, stops.last() else 0)
    var stop: Size? = none
    for seam in seams[seams.partition_point(each => each <= passed)..] {
      spelling = rest.slice(0, seam - next.start) else break
      is_entry = lookups.find_entry(spelling)?.size == spelling.size
      if is_entry and letters.paragraph_size(spelling) == spelling.size { stop = seam }
    }

    if stop is some(longest) { stops.push(longest) }
  }

  stops
}

// Returns where each entry or trigger lies in the parts' text, when that's read as a whole. None of
// them runs past one of the stops, or into a trigger whose sense is named.
fn find_listed(lookups: Lookups, layout: Layout, stops: [Size]) -> List<Span> {
  var spans = List<Span>(), walk = Walk(lookups, layout, follows_word: false)
  while walk.next_word() is some(first) {
    decreases layout.text.size - walk.at

    named = letters.first_ending_after(layout.named, walk.at)
    if named is some(trigger) and trigger.start <= first.start {
      spans.push(trigger)
      walk.skip_to(trigger.end)
      continue
    }

    // Nothing that starts in the last part is divided.
    if first.start >= layout.last_part_start() { break }
    stop = min(
      stops.get(stops.partition_point(each => each <= first.start)) else layout.text.size,
      named?.start else layout.text.size,
    )
    word = walk.read_word(first, stop)
    _ = walk.read_sense(word)
    if not word.senses.is_empty() or word.entry is not none {
      spans.push(Span { start: first.start, end: walk.at })
    }

    // What's joined on after a stop is an ending, so nothing starts there.
    walk.skip_to(first.end)
    if walk.at == stop and walk.next_word() is some(ending) { walk.skip_to(ending.end) }
  }

  spans
}
