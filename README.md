# mutations

In Welsh and Irish a word's first letters depend on the word before it, so putting a name into a
message can make it wrong. This package applies those mutations and undoes them. It knows no
language itself: you supply the tables, the trigger words and a small vocabulary.

Add it to your program with `stet add PATH/TO/THIS/FOLDER celtic/mutations`. Then:

```stet
import celtic/mutations { Language }
import celtic/mutations/samples

fn main() {
  welsh = Language(samples.welsh())
  Console.print(welsh.fill(`Croeso i {place}!`, [("place", "Caerdydd")]))  // Croeso i Gaerdydd!
  Console.print(welsh.fill(`Byw yn:in {place}`, [("place", "Bangor")]))  // Byw ym Mangor
  Console.print(welsh.fill(`Gan {user:unchanging}`, [("user", "Pedr")]))  // Gan Pedr
  Console.print(welsh.phrase("y gardd bach"))  // yr ardd fach
  Console.print(welsh.undo("law").map(each => each.word).join(", "))  // glaw, llaw

  irish = Language(samples.irish())
  Console.print(irish.fill(`i {place}`, [("place", "Corcaigh")]))  // i gCorcaigh
  Console.print(irish.mutate("Athair", "eclipsis"))  // nAthair
}
```

[demo/main.stet](demo/main.stet) is a longer example.

## Calls

| Call | What it does |
|-|-|
| `Language(grammar)`, `Language.from_json(text)` | Checks and indexes a grammar. Do it once. |
| `fill(message, values)` | Puts values into a message, and mutates them to fit. |
| `phrase(text)` | Spells a phrase whose words are all in their dictionary forms. |
| `explain(text)` | Says what `phrase` does to each word, and by which mutation. |
| `mutate(word, mutation)` | Applies one named mutation to a dictionary form. |
| `undo(form)` | Lists the vocabulary's words that a form could stand for, each with its mutation. |
| `undo_by_tables(form)` | Lists every spelling that could give the form, real word or not. |
| `look_up(text)` | Returns the longest vocabulary entry that the text starts with. |

A message is finished text, and stays as you wrote it, apart from a trigger that has to suit a
value. Write it between backticks, so that Stet leaves its braces alone.

| In a message | Means |
|-|-|
| `{place}` | A value in its dictionary form. Only its first word is mutated. |
| `{user:unchanging}` | A value that keeps its spelling, such as a person's name. |
| `[bach]` | Dictionary forms, which are mutated as in a phrase: `y {animal} [bach]`. |
| `ei:her` | One sense of a trigger that has several. This works in a phrase too. |
| `{{` `}}` `[[` `]]` | The bracket itself. |

A call fails with an `Error` if the spelling depends on a gender that the vocabulary doesn't give,
or on a sense that the text doesn't name. To assume a gender, set the grammar's `default_gender`.

## Writing a grammar

A grammar is JSON, or the same fields as a `Grammar` value. [samples/](samples) has a Welsh one and
an Irish one to start from. They're small, and aren't a full account of either language.
[grammar.stet](grammar.stet) describes every field.

```json
{
  "vowels": "aeiouwy",
  "units": ["ch", "ll"],
  "mutations": [
    {"name": "soft", "changes": {"c": "g", "g": "", "b": "f", "ll": "l"}},
    {"name": "h-prefix", "prefixes": {"V": "h"}}
  ],
  "vocabulary": [
    {"word": "gardd", "gender": "feminine"},
    {"word": "gêm", "gender": "feminine", "resists": ["soft"]},
    {"word": "bach", "kind": "adjective"},
    {"word": "Catrin", "gender": "feminine", "unchanging": true}
  ],
  "triggers": [
    {"word": "i", "mutation": "soft"},
    {
      "word": "y",
      "rules": [{"starts": ["ll"]}, {"gender": "feminine", "mutation": "soft"}],
      "variants": [{"spelling": "yr", "starts": ["V", "h"]}]
    }
  ],
  "adjectives": [{"gender": "feminine", "number": "singular", "mutation": "soft"}]
}
```

- `units` are letters that count as one, so *chwaer* doesn't start with *c*. `V` is any vowel, with
  or without an accent.
- The first of the `rules` that fits a word decides, and one with no `mutation` is an exception.
- `variants` respell a trigger to suit the next word, after that word has been mutated.
- A capital moves to the new first letter (*Nghaerdydd*). For Irish (*gCorcaigh*, *nAthair*), add
  `"capitals": {"prefixes_stay_lowercase": true, "prefixes_drop_hyphen": true}`.

## What's proved

For every grammar, and for calls that return:

- Once a phrase or a message has been split into words, each word that isn't a trigger comes out as
  it went in, or changed once by one table. A message's own words are given no mutation.
- A word that has been found to be unchanging keeps its spelling, in `mutate` and in a phrase or a
  message. `mutate` also leaves a word alone if it resists that mutation.
- Undoing any mutation of a vocabulary word, spelled as the vocabulary has it, lists that word.
- Everything that `undo_by_tables` lists is the form itself, or mutates to it, apart from case,
  spacing and how accents and apostrophes are encoded.

## What's only tested

- Splitting text into words, finding them in the vocabulary, and joining the result.
- Choosing the right mutation, and respelling a trigger, which is also mutated once at most. These
  are compared with a plain model of a little Welsh, and with examples in both languages.
- What a table does to a word: units, capitals, and keeping the rest of it.
- That `undo` finds a word in any casing and lists no others, and that `undo_by_tables` always
  includes the original.
- That no text makes a call panic. Indexes that aren't proved are checked at run time.
