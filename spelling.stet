// The steps that spell any text. It's read into a passage, each word's spelling is decided, and the
// decisions are written out.

part of mutations

fn Language.lookups(self) -> Lookups {
  from self

  Lookups {
    tables: @tables,
    vocabulary: @vocabulary,
    forms: @forms,
    triggers: @syntax.triggers,
    default_gender: @syntax.default_gender,
  }
}

fn Language.read_phrase(self, text: Str) -> Passage {
  claim if succeeds {
    result.is_reading_of(@lookups(), [:dictionary_forms(text)])
      and has_senses_of(@syntax.triggers, result.words)
  }

  reading.read_parts(@lookups(), [:dictionary_forms(text)])
}

// Reads a message whose slots have been filled, and that has no inline tags.
fn Language.read_message(self, filled: [Part]) -> Passage {
  claim if succeeds {
    @reads(filled, result) and has_senses_of(@syntax.triggers, result.words)
  }

  claim if succeeds { holds_marked_values(result.words, filled) }
  claim if succeeds and filled is [:written(text)] and not text.has(':') {
    result.is_written_as(text)
  }

  lookups = @lookups()
  given = joining.bracket_triggers(lookups, filled)
  joined = joining.join_divided(lookups, given)
  passage = reading.read_parts(lookups, joined)
  proof passages.plain_text_is_kept(lookups, passage, joined)
  proof unchanging.reading_holds_marked_values(lookups, given, joined, passage)
  passage
}

// Whether the passage is the message's words and gaps, each read as its part calls for.
spec fn Language.reads(self, filled: [Part], passage: Passage) -> Bool {
  opaque

  given = joining.bracket_triggers(@lookups(), filled)
  joined = joining.join_divided(@lookups(), given)
  joining.is_joining_of(joined, given) and passage.is_reading_of(@lookups(), joined)
}

// A passage's words once they've been fitted together, and what became of each.
type Spelling { words: List<Word>, decisions: List<Decision>, ending: Text }
  claim @decisions.size == @words.size
  claim every at, word in @words {
    if word.text.ends_with(word.kept.text) { @decisions[at].spelling.ends_with(word.kept.text) }
  }

  claim every at, word in @words {
    if word.is_unchanging() { @decisions[at].spelling == word.text }
  }

spec fn Spelling.bytes(self) -> [u8] { phrases.spelled_text(@decisions) + @ending.bytes }

// `setting` says which text's signs the passage has.
fn Language.decide(self, take passage: Passage, setting: Setting) -> Spelling {
  proved require has_senses_of(@syntax.triggers, passage.words)

  claim if succeeds {
    @allows(old passage, setting, result) and result.ending == old passage.ending
  }

  claim if succeeds { keeps_words(result.words, old passage.words) }
  claim if succeeds and every word in old passage.words { word.is_written_as_read() } {
    phrases.spelled_text(result.decisions) == (old passage.words).flat_map(word => word.with_gap())
  }

  Passage { words, ending } = passage.with_signs(setting)
  spec lettered = words
  fitted = fitting.fit(@lookups(), words, ending)
  proof passages.lettering_keeps_words(old passage, Passage { words: lettered, ending }, fitted)
  decisions = @syntax.decide(@tables, fitted, ending)
  proof phrases.written_words_are_kept(@syntax, @tables, fitted, decisions)
  Spelling { words: fitted, decisions, ending }
}

// Whether the spelling has the passage's words, in order, each changed only as the syntax allows.
spec fn Language.allows(self, passage: Passage, setting: Setting, spelling: Spelling) -> Bool {
  opaque

  lettered = passage.with_signs(setting)
  lettered.has_words_of(passage)
    and fitting.is_fitting_of(@lookups(), spelling.words, lettered.words, passage.ending)
    and @syntax.allows(@tables, spelling.words, spelling.decisions)
    and spelling.ending == passage.ending
}

// Whether the text is such a spelling of the passage, written out.
spec fn Language.spells(self, passage: Passage, setting: Setting, text: Str) -> Bool {
  any spelling: Spelling {
    @allows(passage, setting, spelling) and text == spelling.bytes()
  }
}

fn Spelling.text(self) -> Text {
  claim result == @bytes() and has_kept_pieces([result], @words)
  claim every word in @words {
    if word.is_unchanging() { result.contains(word.text) }
  }

  phrases.write_out(@decisions) + @ending
}

fn Language.spell_untagged(self, filled: [Part]) -> Text {
  claim if succeeds {
    passage = @read_message(filled)
    @reads(filled, passage) and @spells(passage, :alone, result)
  }

  claim if succeeds { has_marked_values([result], filled) }
  claim if succeeds and filled is [:written(text)] and not text.has(':') { result == text }

  passage = @read_message(filled)
  spec words = passage.words
  spelling = @decide(passage, :alone)
  text = spelling.text()
  proof unchanging.marked_values_are_kept(filled, words, spelling.words, [text])
  text
}
