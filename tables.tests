import ./samples

// The proof that undoing lists the original only covers words that pass this.
test "a form shows the capitals of any word that's written in the usual way" {
  grammar = each(samples.welsh(), samples.irish())
  tables = Tables(grammar)
  for entry in grammar.vocabulary {
    lower = unicode.lower(entry.word)
    words: List<Text> = [entry.word, lower, Casing.title.apply(lower), unicode.upper(lower)]
    claim every word in words {
      every mutation in tables.names() {
        tables.shows_capitals(word, mutation, tables.apply(word, mutation, :ordinary))
      }
    }
  }
}

test "a form doesn't show odd capitals" {
  tables = Tables(samples.welsh())
  word = each("LLanelli", "GA", "gWyn")
  claim not tables.shows_capitals(word, "soft", tables.apply(word, "soft", :ordinary))
}
