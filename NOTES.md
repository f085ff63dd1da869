# Notes

There are no open questions about the spec.

## Rules that must always hold
1. A word takes at most one mutation. The one that a name's article made is replaced, and never
   added to.
2. A name that's marked unchanging keeps its spelling, however a message divides it among slots,
   brackets and inline tags.
3. Undoing a mutation always lists the original word, and no word that couldn't give that form.
4. A two-letter consonant is never split: *ll* isn't *l*, and *ch* isn't *c*.
5. Capitals follow the language's declared convention, and a capitalized word still has a capital
   once it's mutated. A name's article may lose its capital, and so may a trigger that's respelled
   or contracted (*i Y tref* gives *i'r dref*, and *Ynglŷn Â* gives *Ynglŷn ag*).
6. Only a word's beginning and its trigger change. The rest of a name or a message is left alone, so
   past its article and the start of the next word, a name comes out letter for letter.
7. An acronym or an address comes out letter for letter as it went in.
8. No word is lost, except into the contraction that's listed for it, or as a doubled article.
9. No inline tag is lost, added or reordered. Apart from its slots and what's in its quotes, each
   comes out as written.
10. Where a message or a phrase names one of the senses that the grammar gives a trigger, that sense
    never reaches the reader, whatever the values and the vocabulary are. "Senses" below says when
    a colon names one.
11. A sign gains no small letter, except in a prefix that the grammar keeps lowercase.

## Other rules

### Words
- A word affects the next one only across white space, which may have inline tags in it.
  Punctuation, quotes and a blank line stop it.
- A hyphen joins a word (*Pen-y-bont*), and an apostrophe starts a new one (*i* + *'r*).
- An apostrophe that follows no word is a quotation mark, unless it starts a trigger that has a
  sense or is joined to a slot (`{name}'r {x}`). That trigger acts whatever the value ends in, and
  even if it's empty. It doesn't affect the word before it, or take a value's space.
- Text that's joined to a slot or a bracket, directly or by a hyphen, is an ending and not a trigger
  (`{hour}am`). If the two spell an entry, they're read as that entry (`{x}od` with *cath*).
- Initials and labels (*T. H. Parry*, *Ll Jones*, *M4*, *A470*) aren't mutated. A capital vowel is
  an initial only before a full stop.
- A word that already has a lowercase prefix before its capital (*tUisce*) isn't mutated again.
- `mutate` changes nothing if its text starts with a space or punctuation. A grammar is refused if a
  table lists one of those, or if a unit has a space inside it.

### Looking words up
- Lookups ignore case, spacing, the shape of an apostrophe and how an accent is encoded, but not the
  accent itself. A capital tells a name from a word or a trigger that's spelled like it (*Gwyn*).
  So text with no capitals isn't a name if it starts with one of those (*an post*, *tŷ mawr*).
- The longest entry or trigger wins, unless it would take just the start of an unchanging name.
  Nor does a trigger hide a listed name by taking its article (*ar An Ghearmáin*).
- A message's own mutated word counts as its dictionary form if `undo` finds exactly one.
- An entry is found across slots and brackets, and a trigger across brackets (`ar [an] {x}`),
  wherever its words would be found if written together. The result is as if they all stood in the
  slot, bracket or text that holds the first of them.
- A divided entry is found before an ending if its last letter is a slot's or a bracket's. So
  `{first} {last}-Jones` has *Dewi Sant*, and `{first} Sant<b>os</b>` doesn't.
- An entry may start partway through a value. One that runs into a value takes all of that value
  with it, so the rest of the value isn't mutated and has the entry's gender.
- A divided entry isn't mutated or respelled if that would alter an unchanging value inside it.

### Values and genders
- An empty value passes the trigger on to the next word. A value that no slot uses is ignored.
- A value that's a trigger, with nothing but space around it, acts as it would in brackets if it has
  no capital or the vocabulary lists it (*Tri chi*, but *Dan Morgan* and *#i*). One that's marked
  unchanging never does. A value can't name a sense, so *ei* is refused before another word.
- A word that the grammar doesn't list is taken for a singular noun of unknown gender. That includes
  an acronym or an address, so an adjective that agrees with one still needs its gender.
- A value has the gender of the entry that it starts with. If that has none (*hen gath*), the
  gender is unknown, unless the value is only a trigger, an adjective that agrees with a noun, or an
  article and a listed word.
- An adjective agrees with the noun before it, through other adjectives, or else the one after it.
  A trigger's rules come before the rules for adjectives.

### Triggers
- A trigger isn't mutated unless it's in the vocabulary, and nor is an unlisted value that starts
  with one (*dan glo*).
- A trigger's variant, such as *yr* or *ym*, is read as that trigger, with its entry in the
  vocabulary, and is respelled if need be. One that ends with an apostrophe, such as *m'*, is plain
  text.
- A trigger is neither respelled nor contracted if it's unchanging, an acronym, the end of an
  address, already mutated or joined to the word before.
- A trigger that gains an apostrophe takes the space beside it, even if that came from a value.
  It never takes a line break, and a line's first word isn't shortened to suit the line before.
- A variant may be `only_after_vowel`, and its `not_after` lists triggers that it can't follow, in
  any of their spellings (*hi'n*, but *ac yn*). Only a word that's read as a trigger counts, so *yn*
  is still shortened after an ending or a name (*Anna'n*, *Fitamin A'n*).
- A contraction or a `not_after` names each trigger by its own spelling, and not by a variant, with
  a sense where one is needed. A grammar is refused if one isn't a trigger, or a pair is repeated.

### Senses
- A trigger with several senses needs one named, unless one of them has no name.
- A colon names a sense only in a phrase, in brackets or in a message's own text. It has to stand in
  the same piece of text as the sense and the trigger's last letter, with no tag between them.
- On a word that has no named senses, a sense that the grammar doesn't give is plain text
  (`eu:their`, *at:Gareth*). On a trigger that has some, it's refused (`ei:their`).
- A colon that runs on into an @ is the address's, so *ni:not@example.org* is an address, unless a
  slot, a bracket or a tag comes between them. Elsewhere in an address (*gov.wales/ni:not*) it
  names a sense.
- A trigger that has one of its own senses written on it (`YN:in`) is never an acronym, a name or a
  part of one. As an ending (`{x}yn:in`) it does nothing, but the sense is still left out.

### Contractions
- A pair has to stand on one line with only space between, before a word that it could affect, which
  may be a message's own. Both of them need their senses.
- Where pairs overlap the earlier wins, and a contraction doesn't contract again.
- A contraction takes its first word's capital, and `explain` shows the pair as one word.
- A contraction counts as the message's own word if its first word was, so it isn't mutated and the
  message's trigger before it stays as written.

### Names that start with the article
- If only space separates a name from an earlier word on its line, its article acts as it would in
  brackets, and loses its capital except in a sign. Otherwise the name stays as given
  (*Lle: Y Bala*), and so does one that's unchanging (*in An Post*) or in a message's own text.
- An entry that's a trigger too is read as that trigger, even if it starts with an article.
- An acronym or an address that's spelled like an article counts as one before a name.
- The article isn't doubled, so `i'r {x}` gives *i'r Bala*. A dropped article takes the space before
  it, and an explanation shows it with the word before.
- Where another trigger takes the article's place, the next word has that trigger's mutation
  instead. Its dictionary form and gender are whatever would give its spelling after the article: a
  listed word, or else one that the article mutates, or else one that it doesn't. If nothing would
  (*Na Oileáin*), it's a dictionary form.
- If that word could have either gender, it has that of the name's entry, or else the default. If
  several results are still left, the call fails.
- That word resists whatever its own entry or the name's does. It's no acronym if it's a form of a
  listed word, or if the name's entry spells it with small letters.
- A later adjective agrees with the name's entry, if that has a gender, or else with the listed word
  after the article. That has to be spelled as the article calls for, so *y gath* has a gender and
  *y cath* doesn't.

### Capitals, signs, acronyms and addresses
- A word of two or more capitals and no small letters stays in capitals. Outside a sign, a trigger
  that's a lone capital, such as *Y*, is respelled in the case of the next word.
- A sign may be of any length, and the small letters of slot names, senses and inline tags don't
  stop one. For the text in a tag's quotes a tag's do, so `<a title="ALLFORIO I {x}">` keeps *PDF*.
- An acronym (*PDF*, *GPs*, *LlC*) is a word that starts with two capital letters and that the
  vocabulary doesn't list. A two-letter consonant counts as one letter.
- An address starts with a word that runs on, through any letters, digits, hyphens and underscores,
  into a full stop with a letter straight after it. Or it runs on into an @, through any letters,
  digits, apostrophes and `-_./:?=&#%+~`. It then goes on through those and @, but not apostrophes.
- The trigger before an acronym or an address is still respelled to suit (*ac ODT*).

### Inline tags
- An inline tag opens or closes, in either case, in a message's own text. Its name is followed by
  space, `/` or `>`, and it ends at the first `>` outside its quotes, which are `"` or `'`.
- A `>` or a quote in a value or in brackets ends nothing. Inside a tag but outside its quotes,
  values and brackets are put in with no mutation.
- An inline tag is found even in a comment or in the quotes of some other kind of tag.
- An entry, a trigger, an ending or an address is found across inline tags (`ar <b>an</b> {x}`,
  `<b>{hour}</b>am`, `<b>{x}</b>@example.org`). A line with only inline tags on it is blank.
- Where a word joins the one before it, contracts with it or is dropped as a doubled article, the
  result stands in the first word's place. The space and tags that were between them follow it, and
  the space after the second word goes, unless it has a line break.
- If there's no tag between them, the space after the second is kept instead: `<b>i [y]</b> {x}`
  gives `<b>i'r</b> gath`. Where more merge, the first space that has a tag is the one that's kept.
- A trigger that gains a final apostrophe takes the space, and leaves the tags (`d'<b>Aoife</b>`).
