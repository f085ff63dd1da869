// Why running the tables backward proposes the original word.

part of tables

proof fn source_is_proposed(tables: Tables, word: Str, mutation: Str, form: Str, words: [Text]) {
  require tables.is_source(word, mutation, form)
  require every sound, change in tables.by_name[mutation].changes {
    tables.has_undone(words, form, sound, change)
  }

  claim words.has(word)

  initial = tables.alphabet.initial(word)
  after = word[initial.size..]
  casing = letters.casing_of(word)
  prove word == initial.bytes + after
  match tables.change(word, mutation) {
    none => {}
    some(:replace(start)) => {
      prove tables.has_undone(words, form, :unit(letters.key(initial)), :replace(start))
      if start.is_empty() {
        prove without_start(form, casing, start) == form
        prove form == if casing is :title { casing.apply(after) } else { after }
      } else {
        prove form == casing.apply(start) + after
        prove without_start(form, casing, start) == after
      }

      prove unreplaced(form, casing, letters.key(initial), start) == word
    }
    some(:prefix(prefix)) => {
      prove tables.has_undone(words, form, :vowel, :prefix(prefix))
      start: Text = if casing is :lower { prefix } else { tables.before_capital(prefix) }
      shown = letters.casing_of(form)
      rest: Text = if shown is :title { letters.uncapitalized(word) } else { word }
      prove form == shown.apply(start) + rest
      prove without_start(form, shown, start) == rest
      prove unprefixed(form, shown, start) == word
    }
  }
}

// Whether the words include what the form would be without this row's change.
spec fn Tables.has_undone(self, words: [Text], form: Str, sound: Sound, change: Change) -> Bool {
  casing = letters.casing_of(form)
  match (sound, change) {
    (:vowel, :replace(_)) => true
    (:unit(initial), :replace(start)) => unreplaced(form, casing, initial, start) returns _
      and has_if_some(words, unreplaced(form, casing, initial, start))
    (_, :prefix(prefix)) =>
      has_unprefixed(words, form, prefix) and has_unprefixed(words, form, @before_capital(prefix))
  }
}

spec fn has_if_some(words: [Text], word: Text?) -> Bool {
  if word is some(found) { words.has(found) }
}

spec fn has_unprefixed(words: [Text], form: Str, prefix: Str) -> Bool {
  casing = letters.casing_of(form)
  unprefixed(form, casing, prefix) returns _
    and has_if_some(words, unprefixed(form, casing, prefix))
}
