// Spells a message that has inline tags. What a reader sees is spelled as one message with no tags,
// and each attribute, which is what's in a pair of a tag's quotes, as another.

part of mutations

// Returns the text of each stretch.
fn Language.spell_tagged(self, stretches: [Stretch]) -> List<Text> {
  proved require tags.count_shown(stretches) > 0

  claim if succeeds { tags.keeps_markup(stretches, result) }
  claim if succeeds {
    tags.has_shown(stretches, result, @spell_shown(tags.shown_parts(stretches)).texts)
  }

  claim if succeeds {
    every at, stretch in stretches {
      if stretch.place is :quoted {
        result[at] == @spell_attributes(stretches, @spell_shown(tags.shown_parts(stretches)))[at]
      }
    }
  }

  claim if succeeds {
    every stretch in stretches { has_marked_values(result, stretch.parts) }
  }

  shown = @spell_shown(tags.shown_parts(stretches))
  var texts = tags.replace_shown(stretches, shown.texts)
  if not stretches.any(stretch => stretch.place is :quoted) { return texts }
  attributes = @spell_attributes(stretches, shown)
  for at, stretch in stretches {
    if stretch.place is :quoted { texts[at] = attributes[at] }
  }

  texts
}

// What a reader sees, and where the tags divide it.
data ShownText {
  spelling: Spelling,
  cuts: List<Offset>,
  texts: List<Text>,  // The spelling of each stretch.
}

fn Language.spell_shown(self, stretches: [List<Part>]) -> ShownText {
  proved require stretches.size > 0

  claim if succeeds { result.texts.size == result.cuts.size + 1 == stretches.size }
  claim if succeeds {
    passage = @read_message(unite(stretches))
    @reads(unite(stretches), passage)
      and @allows(passage, :alone, result.spelling)
      and cutting.is_respacing_of(cutting.whole(result.texts), result.spelling.bytes())
  }

  claim if succeeds {
    every parts in stretches { has_marked_values(result.texts, parts) }
  }

  filled = unite(stretches)
  passage = @read_message(filled)
  spec words = passage.words
  cuts = cutting.find_cuts(stretches, passage.words)
  spelling = @decide(passage, :alone)
  texts = cutting.cut(spelling.words, spelling.decisions, spelling.ending, cuts)
  proof unchanging.marked_values_are_kept(filled, words, spelling.words, texts)
  ShownText { spelling, cuts, texts }
}

fn unite(stretches: [List<Part>]) -> List<Part> {
  from stretches

  claim every parts in stretches {
    every part in parts { result.has(part) }
  }

  stretches.flat_map(parts => parts)
}

// Returns a text for each stretch, which is empty unless that's an attribute. They're all read
// first, since one attribute's small letters stop another from being a sign.
fn Language.spell_attributes(self, stretches: [Stretch], shown: ShownText) -> List<Text> {
  proved require shown.cuts.size + 1 == tags.count_shown(stretches)

  claim if succeeds { result.size == stretches.size }
  claim if succeeds {
    every at, stretch in stretches {
      if stretch.place is :quoted { has_marked_values([result[at]], stretch.parts) }
    }
  }

  var attributes = List<Passage?>()
  for stretch in stretches {
    invariant every at, attribute in attributes { @is_attribute_of(attribute, stretches[at]) }

    attributes.push(if stretch.place is :quoted { @read_message(stretch.parts) } else { none })
  }

  (signs, starts) = find_signs(stretches, shown, attributes)
  var texts = List<Text>()
  for at, attribute in take attributes {
    invariant texts.size == at and every done, stretch in stretches[..at] {
      if stretch.place is :quoted { has_marked_values([texts[done]], stretch.parts) }
    }

    passage = attribute else {
      texts.push("")
      continue
    }

    spec words = passage.words
    spelling = @decide(passage, :within(signs, starts[at]))
    text = spelling.text()
    proof unchanging.marked_values_are_kept(stretches[at].parts, words, spelling.words, [text])
    texts.push(text)
  }

  texts
}

spec fn Language.is_attribute_of(self, attribute: Passage?, stretch: Stretch) -> Bool {
  passage = attribute else return stretch.place is not :quoted
  has_senses_of(@syntax.triggers, passage.words)
    and holds_marked_values(passage.words, stretch.parts)
}

// Finds the signs of the whole message, markup included, and where each stretch starts in it. It's
// laid out from the words that were read, since a sense's small letters don't stop a sign.
fn find_signs(
  stretches: [Stretch],
  shown: ShownText,
  attributes: [Passage?],
) -> (Signs, List<Size>) {
  proved require shown.cuts.size + 1 == tags.count_shown(stretches)
    and attributes.size == stretches.size

  claim result.1.size == stretches.size

  given = cutting.cut_as_given(shown.spelling.words, shown.spelling.ending, shown.cuts)
  around = tags.replace_shown(stretches, given)
  var message = "", starts = List<Size>()
  for at, attribute in attributes {
    starts.push(message.size)
    if attribute is some(passage) {
      message.add(lay_out(passage.words, passage.ending).0)
    } else {
      message.add(around[at])
    }
  }

  (Signs(message), starts)
}
