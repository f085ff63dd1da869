# Reviews

## 2027-01-09, of d182f80

Examples use the Welsh sample, unless they say otherwise.

### What I tried

I called the built package from a program of my own, with:

- About 300 messages and phrases written by hand: real place names with articles, HTML as it's
  usually laid out, addresses, acronyms, numbers, and ordinary words that look like triggers.
- 80,000 drawn messages, each rewritten in 13 ways that shouldn't matter, such as decomposed accents,
  curly apostrophes, CRLF, quotes around it, bold words and standing in an attribute. None did.
- 300,000 messages on 300 odd grammars, with tags at drawn places. Nothing panicked, and no tag was
  lost or moved past another. Five kept a line break that the untagged message loses, inside a
  trigger of several words that was respelled.
- 23 shapes of message with 40,000 repeats, each in under half a second, and a vocabulary of 200,000
  words, which doesn't slow a call.
- 30 forms to undo, in both languages and in several casings. All came back right.

### Bugs

1. ***ac yn* becomes *a'n*.**
   - Input: the phrase `Mae hi yn:predicate mawr ac yn:predicate coch`.
   - Right: *Mae hi'n fawr ac yn goch*. "And" before *yn* is *ac yn* in standard Welsh, where *a'n*
     means "and our". The text had *ac*, which doesn't end in a vowel, and the message
     `Mae'n fawr ac yn:predicate {x}` does give *ac yn goch*.
   - Got: *Mae hi'n fawr a'n goch*, with no warning. The same happens with `a` for `ac`, with
     `canu ac yn:verb dawnsio`, and with the message `ac [yn:predicate] {x}`. All of these had
     *ac yn* before the ticket on contractions.

### For the owner to decide

Each follows from a rule or a limit in README.md or NOTES.md, and gives wrong text with no warning.
The worst are first.

1. **An ordinary e-mail address is changed into another.** `Anfon at {x}` with
   *gareth.1990@example.org* gives *areth.1990@example.org*, and *mari.123@example.org* gives
   *fari.123@example.org*. By the rule these aren't addresses, since a digit follows the full stop.
   *gareth+x@example.org* loses its *g* too. Should any run of address characters that reaches an @
   count?
2. **Tags with no space beside them don't part two words.** This is the open question in NOTES.md,
   and it reaches further than the note says. Each of these was right before the ticket on tags:
   - `<span>gan {first} {last}</span><span>Heddiw</span>` gives *gan Ddewi Sant*, though that name is
     unchanging, and rule 2 of NOTES.md says that it keeps its spelling.
   - `<span>Croeso i {x}.</span><span>Diolch</span>` leaves *Caerdydd* unmutated, as an address.
   - `<i class="icon">place</i>Yn:in {x}` shows the reader *Yn:in Caerdydd*.
3. **HTML that's laid out over several lines loses its mutations.** With `Croeso i`,
   `<a href="/lle">`, `{x}` and `</a>` each on its own line, *Caerdydd* stays unmutated, since a
   line of only tags counts as blank. A browser shows one sentence. Likewise a line break before
   `<b>{x}</b>` gives *i Y Bala*, and `i&nbsp;<b>{x}</b>` isn't mutated.
4. **Text inside a tag's quotes can break the page.** `<a title='Croeso i {x}'>` with *Y Bala* gives
   `<a title='Croeso i'r Bala'>`, even if the value was escaped. `<span class="icon i {x}">` turns
   *bold* into *fold*.
5. **A correct trigger is respelled wrongly before a number or an acronym.** `Ar yr {x} o Fai` with
   *8fed* gives *Ar y 8fed*, `Caewyd {x}` with *Yr M4* gives *Caewyd y M4*, and `7 ac {x}` with *8*
   gives *7 a 8*. Those are said with a vowel first. Should the trigger stay as it's written there?
6. **Some acronyms are still mutated.** `Allforio o {x}` with *DU* (the UK) gives *o DDU*, since *du*
   is listed. `I {x}` with *BBC* gives *I FBC*, since so short a message is a sign. And once *BBC* is
   listed to give it a gender, `Croeso i {x}` gives *FBC*, unless it's also marked unchanging.
7. **A message's own word is taken for a trigger.** `Pris nwy {x}` (the price of gas) with *Cymru*
   gives *Pris nwy Gymru*, since *nwy* could be a mutated *dwy*. `Bloc A {x}` with *Abertawe* gives
   *Bloc Ac Abertawe*.
8. **A word is joined onto an address.** `Ewch i {x} y {y}` with *gov.wales/cymru* and *wythnos* gives
   *gov.wales/cymru'r wythnos*, which reads as a different address.
9. **A lone capital before an acronym goes into capitals.** `Y {x} newydd` with *ODT* gives
   *YR ODT newydd*, and Irish `I {x} a bhí sé` with *UCD* gives *IN UCD a bhí sé*.
10. **A name that starts like a trigger isn't mutated unless it's listed.** `Croeso i {x}` gives
    *i Pum Heol* for *i Bum Heol*, and Irish `le {x}` gives *le Ó Briain* for *le hÓ Briain*.
