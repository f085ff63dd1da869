// Applies and undoes the changes that Welsh and Irish make to a word's first letters.

pub module

import json
import ./errors
import ./grammar
import ./tables { Tables }

pub type Grammar = grammar.Grammar
pub type Capitals = grammar.Capitals
pub type Mutation = grammar.Mutation
pub type GrammarError = grammar.GrammarError
pub type Error = errors.Error

// A grammar that has been checked and indexed. Make one, and use it for every message.
pub type Language { tables: Tables }

pub fn Language.new(supplied: Grammar) -> Language fails GrammarError {
  Language { tables: Tables(supplied) }
}

// A misspelled field is refused, since its rule would otherwise be silently lost.
pub fn Language.from_json(source: [u8]) -> Language fails json.Error | GrammarError {
  Language(json.decode_strict<Grammar>(source))
}

// Applies the named mutation to a word's dictionary form, or to the first word of a name.
pub fn Language.mutate(self, word: Str, mutation: Str) -> Text fails Error {
  if not @tables.has(mutation) { fail Error.unknown_mutation(mutation) }
  @tables.apply(word, mutation)
}
