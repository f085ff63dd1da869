# mutations

In Welsh and Irish a word's first letters depend on the word before it, so putting a name into a
message can make it wrong. This package applies those mutations and undoes them. It knows no
language itself: you supply the tables, the trigger words and a small vocabulary.

Add it to your program with `stet add PATH/TO/THIS/FOLDER celtic/mutations`. Then:

```stet
import celtic/mutations { Language }
import celtic/mutations/samples

fn main() {
  welsh = Language(samples.welsh())
  Console.print(welsh.fill(`Croeso i {place}!`, [("place", "Caerdydd")]))  // Croeso i Gaerdydd!
  Console.print(welsh.fill(`Byw yn:in {place}`, [("place", "Bangor")]))  // Byw ym Mangor
  Console.print(welsh.fill(`Gan {user:unchanging}`, [("user", "Pedr")]))  // Gan Pedr
  Console.print(welsh.fill(`Croeso i {place}!`, [("place", "Y Bala")]))  // Croeso i'r Bala!
  Console.print(welsh.fill(`i <b>{place}</b>`, [("place", "Bangor")]))  // i <b>Fangor</b>
  Console.print(welsh.phrase("y gardd bach"))  // yr ardd fach
  Console.print(welsh.undo("law").map(each => each.word).join(", "))  // glaw, llaw

  irish = Language(samples.irish())
  Console.print(irish.fill(`i {place}`, [("place", "Corcaigh")]))  // i gCorcaigh
  Console.print(irish.fill(`ó {place}`, [("place", "An Fhrainc")]))  // ón bhFrainc
  Console.print(irish.mutate("Athair", "eclipsis"))  // nAthair
}
```

[demo/main.stet](demo/main.stet) is a longer example.

## Calls

| Call | What it does |
|-|-|
| `Language(grammar)`, `Language.from_json(text)` | Checks and indexes a grammar. Do it once. |
| `fill(message, values)` | Puts values into a message, and mutates them to fit. |
| `phrase(text)` | Spells a phrase whose words are all in their dictionary forms. |
| `explain(text)` | Says what `phrase` does to each word, and by which mutation. |
| `mutate(word, mutation)` | Applies one named mutation to a dictionary form. |
| `undo(form)` | Lists the vocabulary's words that a form could stand for, each with its mutation. |
| `undo_by_tables(form)` | Lists every spelling that could give the form, real word or not. |
| `look_up(text)` | Returns the longest vocabulary entry that the text starts with. |

A message is finished text, and stays as you wrote it, apart from a trigger that has to suit a
value or contract with one. Write it between backticks, so that Stet leaves its braces alone.

| In a message | Means |
|-|-|
| `{place}` | A value in its dictionary form. Only its first word is mutated, or the one after its article. |
| `{user:unchanging}` | A value that keeps its spelling, such as a person's name. |
| `[bach]` | Dictionary forms, which are mutated as in a phrase: `y {animal} [bach]`. |
| `ei:her` | One sense of a trigger that has several, even if a name is spelled alike. This works in a phrase too. |
| `{{` `}}` `[[` `]]` | The bracket itself. |

A vocabulary entry is found across slots and brackets, and a trigger across brackets, wherever its
words would be found if written together. The result is as if they all stood in the slot, bracket or
text that holds the first of them. So `gan {first} {last}` gives *gan Dewi Sant*, and `ar [an] {x}`
gives *ar an mbord*. An entry that ends where a slot or a bracket does is found whatever is joined
on after it, as in `{first} {last}-Jones`. A value that's marked unchanging keeps its spelling
regardless.

A value that's a trigger, and nothing more, acts just as it would in brackets, if it has no capital
or the vocabulary lists it. So `{n} {x}` gives *dwy gath* and *Tri chi*, but *Dan Morgan*. A value
can't name a sense, so one that needs a sense (*ei*) is refused before another word. A value that's
marked unchanging is never a trigger.

A trigger that starts with an apostrophe may be joined to a slot, as in `{name}'n:verb` and
`{name}'r {x}`. It acts on what follows whatever the value ends in, and even if that's empty.

An acronym or an address keeps its spelling in a message or a phrase, and the trigger before it is
still respelled to suit (*ac ODT*).

- An acronym (*PDF*, *GPs*, *LlC*) is a word that starts with two capital letters and that the
  vocabulary doesn't list. A two-letter consonant counts as one letter. A paragraph with no small
  letters, slot names, senses and inline tags aside, is a sign and has no acronyms. However short
  it is, whatever changes in it is in capitals (*YR A470*), except a prefix that stays lowercase.
- An address (*mam@example.org*, *gov.wales*) starts with a word that runs on, through any letters,
  digits, hyphens and underscores, into a full stop with a letter straight after it. Or it runs
  on into an @, through any letters, digits, apostrophes and `-_./:?=&#%+~` (*o'brien@example.org*).

A call fails with an `Error` if the spelling depends on a gender that the vocabulary doesn't give,
or on a sense that the text doesn't name. To assume a gender, set the grammar's `default_gender`.

## Contractions

A grammar may list pairs of triggers that merge into a third, whose own rules and variants then
apply. So the phrase `i an bord` gives *sa bhord*, and `a ei:his cath` gives *a'i gath*.

- The pair has to stand on one line with only space between, before a word that it could affect.
- Two words of a message's own text don't contract, so write `i [an] {x}` or `sa {x}`.
- The contraction takes the first word's capital, or all capitals in a sign.
- Where pairs overlap the earlier wins, and a contraction doesn't contract again.
- `explain` shows the pair as one word: *i an*, spelled *sa*.

## Names that start with the article

Give a value or an entry that starts with an article as it stands alone, with the article's mutation
already made: *Y Fenni*, *An Fhrainc*, *an bhean*.

- If only space separates it from an earlier word on its line, its article loses its capital, except
  in a sign, and acts as it would in brackets: *i'r Bala*, *sa Fhrainc*, *ar an nGearmáin*.
  Otherwise the name stays as given: *Lle: Y Bala*.
- The article isn't doubled, so `i'r {x}` gives *i'r Bala* too. After a different article, as with
  `sa {x}` and *Na Forbacha*, the call fails with `other_article`.
- Where another trigger takes the article's place, the next word has that trigger's mutation instead
  (*ón bhFrainc*). Its dictionary form and gender are whatever would give its spelling after the
  article: a listed word, or else a mutated reading, or else an unmutated one. If that leaves several
  results, the call fails with `unclear_name`, and listing the word settles it.
- A later adjective agrees with the name's entry, or else with the listed word after the article
  (*y gath ddu*). With neither, the gender is unknown.
- A name that's marked unchanging keeps its article as it is: *in An Post*.

## Bold text and links

An inline tag is an opening or closing HTML tag named `a`, `b`, `em`, `i`, `span`, `strong` or `u`,
in either case, in a message's own text. It ends at the first `>` outside quotes. A reader doesn't
see one, so the words around it are spelled as if it weren't there.

| Message | Value | Result |
|-|-|-|
| `Croeso i <b>{x}</b>` | *Caerdydd* | `Croeso i <b>Gaerdydd</b>` |
| `y <em>{x}</em> [bach]` | *gardd* | `yr <em>ardd</em> fach` |
| `Croeso i <b>{x}</b>` | *Y Bala* | `Croeso i'r <b>Bala</b>` |
| `ó <b>{x}</b>` | *An Fhrainc* | `ón <b>bhFrainc</b>` |
| `do <b>{x}</b>` | *Aoife* | `d'<b>Aoife</b>` |

- Where a word joins the one before it, contracts with it or is dropped as a doubled article, the
  result stands in the first word's place. The space and tags that were between them follow it, and
  the space after the second word goes, unless it has a line break.
- A trigger that gains a final apostrophe takes the space, and leaves the tags.
- A tag's attributes may have slots. What's between their quotes is spelled like any other text, but
  apart from the words around the tag: `<a title="Croeso i {x}">`. The rest comes out as written.

## Limits

- **Any other tag or markup stops a trigger,** as in `i <br> {x}`, `<td>i</td> <td>{x}</td>` and
  `i **{x}**`. So does a tag that never ends, or that's in a value, in brackets or in a phrase.
- **An inline tag isn't a space.** `<span>Lle</span><span>i {x}</span>` is read as *Llei*, whatever
  a style sheet makes of it.
- **Nothing is escaped for HTML,** so escape each value first. Put an attribute in double quotes,
  since a trigger may gain an apostrophe (*i'r*).
- **Spelling can't always tell an acronym from a word in capitals.** `Croeso i {x}` leaves
  *CAERNARFON* alone unless the vocabulary lists it, and `GYDA {x}` doesn't become *GYDAG* before
  *afal*. In a sign, `ALLFORIO I {x}` turns *PDF* into *BDF*, unless it's marked unchanging. Any
  small letter stops a paragraph from being a sign, even the *g* of *gCORCAIGH*.
- **Nor can it always tell an address.** *Caerdydd.Mae* is taken for one, and *data/report.csv*
  isn't, so mark that unchanging.
- **An acronym, or the end of an address, may be spelled like a trigger** (*AC*, *europa.eu*). It
  isn't respelled, but it does affect the next word, unless it's in a value.
- **Nor can it tell a person from a place.** `ó {x}` turns *An Nguyen* into *ón Nguyen*, so mark a
  person's name unchanging.
- **An article in capitals is an acronym outside a sign,** unless the vocabulary lists the name. So
  `Croeso i {x}` gives *Croeso i YR WYDDGRUG*.
- **Values and phrases are dictionary forms,** apart from those names. In a phrase or in brackets,
  a name that starts with the article is only known for one if the vocabulary lists it. Spelling can't
  show that a word is already mutated (*gof* is a word, and also the soft form of *cof*), so the
  value *gath* after *i* gives *ath*.
- **There are two ways to undo.** `undo` knows only the vocabulary, and `undo_by_tables` also lists
  spellings that aren't words. Odd capitals needn't come back: *LLanelli* comes back as *Llanelli*,
  *GA* as *Ga*, and *gWyn* not at all, since *Gwyn* is an unchanging name.
- **A spelling has one gender,** though Welsh *gwaith* has two. It has one entry, or two if one is
  capitalized. A trigger with a sense of its own can cover the other meaning.
- **A message's trigger that's already mutated or joined isn't respelled.** `a thua {x}` gives
  *a thua awr*, `{name}'r` gives *Bob'r*, and `m'{x}` gives *m'fear*. Write a trigger in full and
  unmutated, and put it in brackets if it should mutate too: `a [tua] {x}`, `{name} y {x}` and
  `mo {x}` all work.
- **One line break is a wrapped line,** and only a blank line ends a phrase. So in a list of values,
  one to a line, *Da* under *Cymru* becomes *Dda*.

## Writing a grammar

A grammar is JSON, or the same fields as a `Grammar` value. [samples/](samples) has a Welsh one and
an Irish one to start from. They're small, and aren't a full account of either language.
[grammar.stet](grammar.stet) describes every field.

```json
{
  "vowels": "aeiouwy",
  "units": ["ch", "ll"],
  "mutations": [
    {"name": "soft", "changes": {"c": "g", "g": "", "b": "f", "ll": "l"}},
    {"name": "h-prefix", "prefixes": {"V": "h"}}
  ],
  "vocabulary": [
    {"word": "gardd", "gender": "feminine"},
    {"word": "gêm", "gender": "feminine", "resists": ["soft"]},
    {"word": "bach", "kind": "adjective"},
    {"word": "Catrin", "gender": "feminine", "unchanging": true}
  ],
  "triggers": [
    {"word": "i", "mutation": "soft"},
    {"word": "eu", "mutation": "h-prefix"},
    {"word": "i'w", "mutation": "h-prefix"},
    {
      "word": "y",
      "article": true,
      "rules": [{"starts": ["ll"]}, {"gender": "feminine", "mutation": "soft"}],
      "variants": [{"spelling": "yr", "starts": ["V", "h"]}]
    }
  ],
  "contractions": [{"first": "i", "second": "eu", "gives": "i'w"}],
  "adjectives": [{"gender": "feminine", "number": "singular", "mutation": "soft"}]
}
```

- `units` are letters that count as one, so *chwaer* doesn't start with *c*. `V` is any vowel, with
  or without an accent.
- The first of the `rules` that fits a word decides, and one with no `mutation` is an exception.
- `variants` respell a trigger to suit the next word, after that word has been mutated. One may be
  `only_after_vowel`, and `not_after` lists triggers that it can't follow, in any of their
  spellings. That's how the Welsh sample has *hi'n*, but *ac yn*.
- All three parts of a contraction are triggers, with a sense where one is needed (`ei:his`). A
  grammar is refused if one isn't, or if it lists a pair twice.
- A capital moves to the new first letter (*Nghaerdydd*). For Irish (*gCorcaigh*, *nAthair*), add
  `"capitals": {"prefixes_stay_lowercase": true, "prefixes_drop_hyphen": true}`.

## What's proved

These hold for every grammar and every text. Those about a result cover the calls that succeed.

**One word**

- `mutate` leaves a word alone if its entry is unchanging or resists the mutation, and otherwise
  applies the table. Each entry is found by its own spelling. It's also found by any other spelling
  of the same words, such as *DEWI SANT*, unless it's a name that's written with no capitals and
  starts with a common word.
- A table replaces a word's first unit or puts a prefix before it, just as your grammar's row says.
  That unit takes in the whole of any listed unit that the word starts with, so *ll* isn't *l*.
- The new start is in the word's case. A dropped unit hands its capital to the next letter, and a
  prefix stays lowercase before a capital if the grammar says so.
- The rest of the text is kept, apart from that capital. No word vanishes, and text that starts with
  a space or punctuation doesn't change.

**`phrase` and `fill`**

These limit what may change. That the right thing does change is only tested, and so is finding each
listed word, acronym, address, sense and tag in the first place.

- A message is split at its own slots and brackets, and each slot gets the value with its name. One
  with no `{}`, `[]` or colon comes back as it was.
- The result has every word of the input, in order, with the text that was between them, except that:
  - Slots' names, brackets and each sense that's found are left out.
  - A listed pair may contract.
  - A name's doubled article may be dropped. That no other word goes with it is only tested.
  - A word that has changed may lose the space beside its apostrophe (*i'r*), but never a line break.
- Each word is unchanged or takes one mutation, and never one that it resists.
- Only the start of a value is mutated, or the word after its article. The exception is a value
  that's spelled as a trigger, which may be read as if it were in brackets.
- A message's own words aren't mutated, unless they're read as one word with something from a slot
  or a bracket.
- A trigger is respelled only as the grammar spells it, spacing included, and only if nothing but
  space separates it from the next word. A message's own trigger is respelled only before a value or
  a bracketed word, or once it has contracted with one.
- A pair contracts only into the trigger that the grammar lists for it, and only on one line, before
  a next word. Neither word is unchanging, and they aren't both the message's own.
- A name's article acts as a trigger only after a word on its line. The word after the article
  changes only if another trigger has taken the article's place, and then gains at most one
  mutation. That the article's own mutation is undone first, and that the word takes none that it
  resists, are only tested.
- A `{name:unchanging}` value is in the result, spelled as it was given, from its first letter or
  digit to its last, with no inline tag inside it. Where it's only part of a listed name, each call
  checks that the name's mutation would keep it, and otherwise leaves the name as it is.
- A word that the vocabulary marks unchanging keeps its spelling. Without its capitals, though, a
  name gives way to a trigger or a common word that the text starts with (*dan*, *an post*). With
  them, it still gives way to a trigger whose sense is named (`Ni:not`).
- An acronym or an address keeps its spelling. It isn't contracted, or taken for a name's article.

**Inline tags**

- Each tag that's found is in the result, whole and in order, and is as it was written, apart from
  its slots and what's in its quotes.
- The rules for `fill` hold for the text outside those tags, read as one message. The space between
  two words may differ, but no line break is lost to a tag.

**Undoing**

- Undoing any mutation of a vocabulary word, spelled as the vocabulary has it, lists that word.
- `undo` lists only the vocabulary's words, and `undo` and `undo_by_tables` list only what is the
  form or mutates to it, apart from case, spacing and how accents and apostrophes are encoded.
- `undo_by_tables` lists the original word, letter for letter, if the form shows how that word was
  capitalized, and its first unit is encoded in the usual way (NFC). It doesn't show for *LLanelli*
  or *GA*, which come back as *Llanelli* and *Ga*.

**Any call**

- The package's own code never panics, and each of its loops ends. That doesn't cover running out of
  memory, or the insides of Stet's `unicode` and `json`.

## What's only tested

- **Choosing** the mutation and the trigger's spelling, and when a call is refused. Phrases and
  messages are compared with plain models of a little Welsh and a little Irish.
- **Where a word or a paragraph begins and ends,** which includes trimming a value's punctuation,
  taking a name of several words as one, that a spelling in another case has the same words, and
  finding an entry at the start of longer text.
- **Finding** an acronym, an address, a value that's a trigger, and an entry or a trigger that a
  message divides among slots and brackets. So it's only tested that `{first} {last}` keeps an
  unchanging name from the vocabulary. Entries and triggers are cut at drawn places, and compared
  with the whole, with and without an ending after them.
- **Senses and joined triggers:** that no value or vocabulary lets a sense reach the reader, and
  that a trigger that's joined to a slot acts whatever the value ends in. Both are tried on drawn
  values.
- **Signs:** finding them, and that one gains no small letter. That's tried on drawn signs.
- **Fitting a name:** finding its article, any longer trigger that this ends, and whether the word
  before already has an article. So are the name's gender and dictionary form, and that the rest of
  the name keeps its letters and capitals. Names are compared with the Irish model, and with their
  articles and dictionary forms written as a phrase.
- **Contracting:** that a listed pair does contract, which of two pairs wins, the capitals that it
  takes, and that a bad list of contractions is refused.
- **Inline tags:** finding them, where among the words each goes back, which space is kept, and what
  becomes of the text in their quotes. Finding is compared with a plain search, and placing with both
  models. Tags are also put at drawn places, and the result is compared with the untagged message's.
- **What counts as** a letter, a vowel, a capital, a line break or the same spelling, and which
  words a table passes over, such as initials and *tUisce*. The proofs use the code's own
  definitions of these. The tables are compared with a plain model, on generated grammars.
- That `undo` finds a word in any casing, and that words written in the usual ways meet the
  condition on `undo_by_tables`. Undoing is tried on generated grammars and on both samples.
- That very long phrases, messages and vocabularies stay quick.
