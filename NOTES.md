# Notes

## Open questions
- **Does "at most one mutation" cover a word that arrives already mutated?** In Welsh that can't be
  told from the spelling (*gof* is a word, and also the soft form of *cof*). So the words to be
  mutated are taken to be dictionary forms, and a message's own words are never mutated.
- **Does undoing cover words outside the vocabulary?** The spec says both "dictionary words" and
  "always includes the original", so there is a call for each.

## Rules that must always hold
1. A word takes at most one mutation.
2. A name that's marked unchanging keeps its spelling.
3. Undoing a mutation always lists the original word, and no word that couldn't give that form.
4. A two-letter consonant is never split: *ll* isn't *l*, and *ch* isn't *c*.
5. Capitals follow the language's declared convention, and a name never loses its capital.
6. Only a word's beginning and its trigger change. The rest of a name or a message is left alone.
