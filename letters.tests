test "a key ignores case, encoding, apostrophe shape and spacing" {
  expect key("TŶ") == "tŷ"
  expect key("Ty\u{302}") == "tŷ"
  expect key("O’Brien") == "o'brien"
  expect key(" Baile\u{a0}Átha \n Cliath ") == "baile átha cliath"
  expect key("tân") != key("tan")
}

test "a plain word has the same key with or without space around it" {
  word = "A{Char(each(u8(0)..0x80))}z"
  expect key(word) == key(" {word} ")
}

test "a letter keeps its accents" {
  expect first_letter("e\u{301}an") == "e\u{301}"
  expect first_letter("éan") == "é"
  expect first_letter("") == ""
  expect last_letter("ty\u{302}") == "y\u{302}"
  expect last_letter("") == ""
}

test "a word runs through hyphens and stops at an apostrophe" {
  expect first_word("Pen-y-bont ar Ogwr") == "Pen-y-bont"
  expect first_word("i'r dref") == "i"
  expect first_word("’r dref") == "’r"
  expect first_word("ci- a") == "ci"
  expect first_word(each("", " ci", "-ci", "' ci")) == ""
}

test "the next word skips spaces and punctuation" {
  expect next_word("i 'dref'", 1) == Span { start: 3, end: 7 }
  expect next_word("i'r dref", 1) == Span { start: 1, end: 3 }
  expect next_word("dref!", 4) is none
}

test "casing is read from the first word" {
  expect casing_of(each("ci", "iPhone", "", "4X4")) == :lower
  expect casing_of(each("Ci", "Y", "LLanelli", "Baile ÁTHA")) == :title
  expect casing_of(each("CI", "TŶ", "E-BOST", "BAILE Átha")) == :upper
}

test "casing is applied to any alphabet" {
  expect Casing.lower.apply("ŵyl") == "ŵyl"
  expect Casing.title.apply("ŵyl") == "Ŵyl"
  expect Casing.upper.apply("ŵyl") == "ŴYL"
}

test "a first word or letter is the start of its text" (text: Text) {
  expect text.starts_with(first_word(text)) and text.starts_with(first_letter(text))
}

test "only spaces and punctuation are split from a text's ends, and all of them" (text: Text) {
  (before, words, after) = split_around_words(text)
  expect not (before + after).char_list().any(is_word_char)
  chars = words.char_list()
  expect chars.is_empty() or (is_word_char(chars[0]) and is_word_char(chars[chars.size - 1]))
}
