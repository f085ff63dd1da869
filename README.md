# mutations

In Welsh and Irish, a word's first letters depend on the word before it. *Caerdydd* becomes
*Gaerdydd* after *i*, so putting a name into a message can make the message wrong. This package
fills such messages correctly, and it can also tell you which words a mutated form stands for.

It knows no language itself. You supply a grammar, which has the mutation tables, the *triggers*
(the words that cause a mutation) and a small vocabulary with genders. A Welsh sample and an Irish
one come with it.

## Filling a message

Add the package to your program with `stet add PATH/TO/THIS/FOLDER celtic/mutations`. Make a
`Language` once, and call `fill` for each message. Write the message between backticks, so that Stet
leaves its braces alone.

```stet
import celtic/mutations { Language }
import celtic/mutations/samples

fn main() {
  welsh = Language(samples.welsh())
  Console.print(welsh.fill(`Croeso i {place}!`, [("place", "Caerdydd")]))  // Croeso i Gaerdydd!
  Console.print(welsh.fill(`Byw yn:in {place}`, [("place", "Bangor")]))  // Byw ym Mangor
  Console.print(welsh.fill(`Gan {user:unchanging}`, [("user", "Pedr")]))  // Gan Pedr

  irish = Language(samples.irish())
  Console.print(irish.fill(`i {place}`, [("place", "Corcaigh")]))  // i gCorcaigh

  // This call fails, since the sample doesn't give the gender of "pont".
  text = welsh.fill(`y {thing}`, [("thing", "pont")]) catch error { "Refused: {error}" }
  Console.print(text)  // Refused: the spelling depends on the gender of "pont", which isn't known
}
```

[demo/main.stet](demo/main.stet) is a longer example.

Your own text stays as you wrote it, apart from a trigger that has to suit a value or contract with
one. A message can have this markup:

| Markup | What it means |
|-|-|
| `{place}` | A slot for a value in its dictionary form. Only its first word is mutated, or the one after its article. |
| `{user:unchanging}` | A slot whose value keeps its spelling. Use it for a person's name, and for anything that isn't a word. |
| `[bach]` | Words in their dictionary forms, which are mutated to fit, as in `y {animal} [bach]`. |
| `ei:her` | One sense of a trigger that has several. The reader sees only *ei*. |
| `{{` `}}` `[[` `]]` | The bracket itself. |

### When a call fails

Rather than guess a gender or a sense, a call fails with an `Error`, which you can print.

| Error | Why it happens, and what to do |
|-|-|
| `unknown_gender` | The spelling depends on a gender that the vocabulary doesn't give. List the word, or set the grammar's `default_gender`. |
| `needs_sense`, `unknown_sense` | A trigger has several senses and none is named, or it doesn't have the one that is. Name one of its own. |
| `unclear_name` | The word after a name's article could come from several words. List the right one. |
| `other_article` | A name follows a different article from its own, as in `sa {x}` with *Na Forbacha*. Write `i {x}`. |
| `bad_template`, `missing_value`, `repeated_value` | The markup is wrong, or a slot has no value or two. |

### Names, acronyms and signs

- A name that starts with the article is given as it stands alone, such as *Y Bala* or *An Fhrainc*.
  It's then fitted to the word before it: *i'r Bala*, *sa Fhrainc*, *ón bhFrainc*.
- A listed name may be divided among slots. `gan {first} {last}` gives *gan Dewi Sant*, since the
  vocabulary says that this name is unchanging.
- A value may be a trigger itself, so `{n} {x}` gives *dwy gath*.
- An acronym (*PDF*) or an address (*mam@example.org*, *gov.wales*) keeps its spelling.
- A paragraph with no small letters is a *sign*. It has no acronyms, and stays in capitals
  (*YR A470*), apart from a prefix that the grammar keeps lowercase.

### Bold text and links

The HTML tags `a`, `b`, `em`, `i`, `span`, `strong` and `u` are *inline tags*. The words around one
are spelled as if it weren't there. The text in its quotes is spelled too, as a separate message.

| Message | Value | Result |
|-|-|-|
| `Croeso i <b>{x}</b>` | *Caerdydd* | `Croeso i <b>Gaerdydd</b>` |
| `Croeso i <b>{x}</b>` | *Y Bala* | `Croeso i'r <b>Bala</b>` |
| `<a title="Croeso i {x}">` | *Caerdydd* | `<a title="Croeso i Gaerdydd">` |

Nothing is escaped for HTML, so escape each value first. Put an attribute in double quotes, since a
trigger may gain an apostrophe.

## The other calls

| Call | What it does |
|-|-|
| `Language(grammar)`, `Language.from_json(text)` | Checks and indexes a grammar. |
| `phrase(text)` | Spells a phrase whose words are all in their dictionary forms. *y gardd bach* gives *yr ardd fach*. |
| `explain(text)` | Says what `phrase` does to each word, and by which mutation. |
| `mutate(word, mutation)` | Applies one named mutation to a dictionary form, and fails if the grammar has no such mutation. |
| `undo(form)` | Lists the vocabulary's words that a form could stand for, each with its mutation. *law* gives *glaw* and *llaw*. |
| `undo_by_tables(form)` | Lists every spelling that could give the form, whether or not it's a real word. |
| `look_up(text)` | Returns the longest vocabulary entry that the text starts with. |

## Writing a grammar

A grammar is JSON, or the same fields as a `Grammar` value. [samples/](samples) has a Welsh one and
an Irish one to start from. They're small, and aren't a full account of either language.
[grammar.stet](grammar.stet) describes every field.

```json
{
  "vowels": "aeiouwy",
  "units": ["ch", "ll"],
  "mutations": [
    {"name": "soft", "changes": {"c": "g", "g": "", "b": "f", "ll": "l"}},
    {"name": "h-prefix", "prefixes": {"V": "h"}}
  ],
  "vocabulary": [
    {"word": "gardd", "gender": "feminine"},
    {"word": "gêm", "gender": "feminine", "resists": ["soft"]},
    {"word": "bach", "kind": "adjective"},
    {"word": "Catrin", "gender": "feminine", "unchanging": true}
  ],
  "triggers": [
    {"word": "i", "mutation": "soft"},
    {"word": "eu", "mutation": "h-prefix"},
    {"word": "i'w", "mutation": "h-prefix"},
    {
      "word": "y",
      "article": true,
      "rules": [{"starts": ["ll"]}, {"gender": "feminine", "mutation": "soft"}],
      "variants": [{"spelling": "yr", "starts": ["V", "h"]}]
    }
  ],
  "contractions": [{"first": "i", "second": "eu", "gives": "i'w"}],
  "adjectives": [{"gender": "feminine", "number": "singular", "mutation": "soft"}]
}
```

- `units` are letters that count as one, so *chwaer* doesn't start with *c*. `V` is any vowel, with
  or without an accent.
- The first of the `rules` that fits a word decides, and one with no `mutation` is an exception.
- `variants` respell a trigger to suit the next word, after that word has been mutated.
- A contraction merges two triggers into a third, whose own rules and variants then apply.
- A capital moves to the new first letter (*Nghaerdydd*). For Irish (*gCorcaigh*, *nAthair*), add
  `"capitals": {"prefixes_stay_lowercase": true, "prefixes_drop_hyphen": true}`.

## Limits

These give wrong text with no error. The examples use the samples.

### A value changes when it shouldn't

Marking the slot `{x:unchanging}` keeps the value in each of these cases.

- A key, a unit or a path is taken for a word. `Pwyswch {x} i barhau` turns *y* into *yr*,
  `Trosi o {x}` turns *cm* into *gm*, and *data/report.csv* is mutated too.
- So is an acronym that's spelled like a listed word, or that's in a sign. `Allforio o {x}` turns
  *DU* into *DDU*, and `ALLFORIO I {x}` turns *PDF* into *BDF*.
- A value that's already mutated is mutated again, so *gath* after *i* gives *ath*.
- A person is taken for a place, so `ó {x}` turns *An Nguyen* into *ón Nguyen*.
- Escaping hides an unchanging name, so `gan {x}` gives `gan Farks &amp; Spencer` even if
  *Marks & Spencer* is listed. You can also list the escaped spelling.
- Your own word is taken for a mutated trigger. `Pris nwy {x}` gives *Pris nwy Gymru*, since *nwy*
  could come from *dwy*.
- An attribute is spelled even if it isn't prose, so `<span class="icon i {x}">` turns *bold* into
  *fold*.
- Only a blank line ends a phrase. So in a list with one value to a line, *Da* under *Cymru* becomes
  *Dda*.

### A value isn't mutated when it should be

- A name that starts like a trigger is left alone, as in *Croeso i Pum Heol*. List the name to get
  *Croeso i Bum Heol*.
- A name in capitals is taken for an acronym outside a sign, as in *Croeso i CAERNARFON* and
  *Croeso i YR WYDDGRUG*. List the name. Any small letter stops a sign, even the *g* of *gCORCAIGH*.
- A missing space makes an address, as in *Caerdydd.Mae*. Put the space in.
- A listed name hides a capitalized trigger. With *EU* listed, `Eu {x}` gives *Eu ysgol*. In small
  letters, `eu {x}` still gives *eu hysgol*.
- Any other tag or markup stops a trigger, as in `i <br> {x}` and `i **{x}**`. So does a tag that
  never ends, or that's in a value, in brackets or in a phrase.
- An HTML entity stops one too, so `i&nbsp;{x}` leaves *Caerdydd* alone. Write the character U+00A0
  in its place.
- An inline tag isn't a space, so `<span>Lle</span><span>i {x}</span>` is read as *Llei*. Put a
  space between them.

### A trigger comes out wrong

- A trigger suits how a number is written, and not how it's said. `Ar yr {x} o Fai` with *8fed*
  gives *Ar y 8fed o Fai*. Add *8fed* to the `words` of the article's last variant.
- An article joins any word that ends in a vowel, even across a tab. `{x} {y}` gives
  *12a'r Stryd Fawr*, and two columns become *Aberteifi'r Bala*. Write `{y:unchanging}`.
- It joins an address too. `Ewch i {x} y {y}` gives *Ewch i gov.wales/cymru'r wythnos*, and only
  rewording the message avoids that.
- A trigger that's already mutated or joined isn't respelled, as in *a thua awr*, *Bob'r* and
  *m'fear*. Write it in full, and in brackets if it should mutate: `a [tua] {x}`, `{name} y {x}`,
  `mo {x}`.
- Two of your own words don't contract, so `i an {x}` stays apart. Write `i [an] {x}` or `sa {x}`.
- A trigger in capitals is taken for an acronym outside a sign, so `GYDA {x}` doesn't become *GYDAG*
  before *afal*. An acronym, or the end of an address, that's spelled like a trigger (*AC*,
  *europa.eu*) still affects the next word, unless it's in a value.
- A respelled trigger of several words can lose a later capital. If your grammar has that trigger,
  *Ynglŷn Â* becomes *Ynglŷn ag*. There's no way round this.
- A sense on a word that has no named senses is plain text, so `eu:their {x}` gives
  *eu:their ysgol*. Leave the sense out.

### A word has the wrong gender, or isn't found

- A spelling has only one gender, though Welsh *gwaith* has two. It has one entry, or two if one is
  capitalized. A trigger with a sense of its own can cover the other meaning.
- In a phrase or in brackets, a name that starts with the article is only known if it's listed.
- `undo` knows only the vocabulary, so use `undo_by_tables` for other words. Odd capitals needn't
  come back from either. *LLanelli* comes back as *Llanelli*, *GA* as *Ga*, and *gWyn* not at all,
  since *Gwyn* is an unchanging name.

[NOTES.md](NOTES.md) has the finer rules.

## What's proved

In short, the proofs limit what can change. A word takes at most one mutation, and a value that's
marked unchanging keeps its spelling. Words and tags come through in order, apart from contractions
and doubled articles. Undoing a mutation of a listed word finds that word, and the package's own
code never panics. **That the right mutation is chosen is only tested,** and so is finding each
name, acronym, address, sense and tag in a text.

What follows holds for every grammar and every text, in the calls that succeed.

### One word

- `mutate` leaves a word alone if its entry is unchanging or resists the mutation, and otherwise
  applies the table. Each entry is found by its own spelling. It's also found by any other spelling
  of the same words, such as *DEWI SANT*, unless it's a name that's written with no capitals and
  starts with a common word.
- A table replaces a word's first unit or puts a prefix before it, just as your grammar's row says.
  That unit takes in the whole of any listed unit that the word starts with, so *ll* isn't *l*.
- The new start is in the word's case. A dropped unit hands its capital to the next letter, and a
  prefix stays lowercase before a capital if the grammar says so.
- The rest of the text is kept, apart from that capital. No word vanishes, and text that starts with
  a space or punctuation doesn't change.

### `phrase` and `fill`

- A message is split at its own slots and brackets, and each slot gets the value with its name. One
  with no `{}`, `[]` or colon comes back as it was.
- The result has every word of the input, in order, with the text that was between them, except
  that:
  - Slots' names, brackets and each sense that's found are left out.
  - A listed pair may contract.
  - A name's doubled article may be dropped. That no other word goes with it is only tested.
  - A word that has changed may lose the space beside its apostrophe (*i'r*), but never a line
    break.
- Each word is unchanged or takes one mutation, and never one that it resists.
- Only the start of a value is mutated, or the word after its article. The exception is a value
  that's spelled as a trigger, which may be read as if it were in brackets.
- A message's own words aren't mutated, unless they're read as one word with something from a slot
  or a bracket.
- A trigger is respelled only as the grammar spells it, spacing included, and only if nothing but
  space separates it from the next word. A message's own trigger is respelled only before a value or
  a bracketed word, or once it has contracted with one.
- A pair contracts only into the trigger that the grammar lists for it, and only on one line, before
  a next word. Neither word is unchanging, and they aren't both the message's own.
- A name's article acts as a trigger only after a word on its line. The word after the article
  changes only if another trigger has taken the article's place, and then gains at most one
  mutation. That the article's own mutation is undone first, and that the word takes none that it
  resists, are only tested.
- A `{name:unchanging}` value is in the result, spelled as it was given, from its first letter or
  digit to its last, with no inline tag inside it. Where it's only part of a listed name, each call
  checks that the name's mutation would keep it, and otherwise leaves the name as it is.
- A word that the vocabulary marks unchanging keeps its spelling. Without its capitals, though, a
  name gives way to a trigger or a common word that the text starts with (*dan*, *an post*). With
  them, it still gives way to a trigger whose sense is named (`Ni:not`).
- An acronym or an address keeps its spelling. It isn't contracted, or taken for a name's article.

### Inline tags

- Each tag that's found is in the result, whole and in order, and is as it was written, apart from
  its slots and what's in its quotes.
- The rules for `fill` hold for the text outside those tags, read as one message. The space between
  two words may differ, but no line break is lost to a tag.

### Undoing

- Undoing any mutation of a vocabulary word, spelled as the vocabulary has it, lists that word.
- `undo` lists only the vocabulary's words, and `undo` and `undo_by_tables` list only what is the
  form or mutates to it, apart from case, spacing and how accents and apostrophes are encoded.
- `undo_by_tables` lists the original word, letter for letter, if the form shows how that word was
  capitalized, and its first unit is encoded in the usual way (NFC). It doesn't show for *LLanelli*
  or *GA*, which come back as *Llanelli* and *Ga*.

### Any call

- The package's own code never panics, and each of its loops ends. That doesn't cover running out of
  memory, or the insides of Stet's `unicode` and `json`.

## What's only tested

- Choosing the mutation, the trigger's spelling and the contraction is tested, and so is when a call
  is refused. Phrases and messages are compared with plain models of a little Welsh and Irish.
- The proofs use the code's own idea of a letter, a vowel, a capital, a word, a line, a paragraph
  and the same spelling, and of which words a table passes over, such as initials. Those are tested,
  and the tables are compared with a plain model on generated grammars.
- Finding an entry in longer text, an acronym, an address or a value that's a trigger is tested. So
  is finding a divided entry or trigger, which means that it's only tested that `{first} {last}`
  keeps an unchanging name from the vocabulary.
- Drawn values test that no sense reaches the reader, and that a trigger that's joined to a slot
  acts whatever the value ends in. Drawn signs test that a sign is found and gains no small letter.
- Finding a name's article, gender and dictionary form is tested, and so is that the rest of the
  name keeps its letters and capitals.
- Finding inline tags is tested against a plain search. Where each goes back, which space is kept
  and what becomes of the text in their quotes are tested too.
- It's tested that `undo` finds a word in any casing, and that words written in the usual ways meet
  the condition on `undo_by_tables`.
- It's tested that a bad grammar is refused, and that very long inputs stay quick.
