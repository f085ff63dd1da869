# Reviews

## 2027-01-09, of d182f80

Examples use the Welsh sample, unless they say otherwise.

### What I tried

I called the built package from a program of my own, with:

- About 300 messages and phrases written by hand: real place names with articles, HTML as it's
  usually laid out, addresses, acronyms, numbers, and ordinary words that look like triggers.
- 80,000 drawn messages, each rewritten in 13 ways that shouldn't matter, such as decomposed accents,
  curly apostrophes, CRLF, quotes around it, bold words and standing in an attribute. None did.
- 300,000 messages on 300 odd grammars, with tags at drawn places. Nothing panicked, and no tag was
  lost or moved past another. Five kept a line break that the untagged message loses, inside a
  trigger of several words that was respelled.
- 23 shapes of message with 40,000 repeats, each in under half a second, and a vocabulary of 200,000
  words, which doesn't slow a call.
- 30 forms to undo, in both languages and in several casings. All came back right.

### Bugs

1. ***ac yn* becomes *a'n*.**
   - Input: the phrase `Mae hi yn:predicate mawr ac yn:predicate coch`.
   - Right: *Mae hi'n fawr ac yn goch*. "And" before *yn* is *ac yn* in standard Welsh, where *a'n*
     means "and our". The text had *ac*, which doesn't end in a vowel, and the message
     `Mae'n fawr ac yn:predicate {x}` does give *ac yn goch*.
   - Got: *Mae hi'n fawr a'n goch*, with no warning. The same happens with `a` for `ac`, with
     `canu ac yn:verb dawnsio`, and with the message `ac [yn:predicate] {x}`. All of these had
     *ac yn* before the ticket on contractions.

### For the owner to decide

Each follows from a rule or a limit in README.md or NOTES.md, and gives wrong text with no warning.
The worst are first.

1. **An ordinary e-mail address is changed into another.** `Anfon at {x}` with
   *gareth.1990@example.org* gives *areth.1990@example.org*, and *mari.123@example.org* gives
   *fari.123@example.org*. By the rule these aren't addresses, since a digit follows the full stop.
   *gareth+x@example.org* loses its *g* too. Should any run of address characters that reaches an @
   count?
2. **Tags with no space beside them don't part two words.** This is the open question in NOTES.md,
   and it reaches further than the note says. Each of these was right before the ticket on tags:
   - `<span>gan {first} {last}</span><span>Heddiw</span>` gives *gan Ddewi Sant*, though that name is
     unchanging, and rule 2 of NOTES.md says that it keeps its spelling.
   - `<span>Croeso i {x}.</span><span>Diolch</span>` leaves *Caerdydd* unmutated, as an address.
   - `<i class="icon">place</i>Yn:in {x}` shows the reader *Yn:in Caerdydd*.
3. **HTML that's laid out over several lines loses its mutations.** With `Croeso i`,
   `<a href="/lle">`, `{x}` and `</a>` each on its own line, *Caerdydd* stays unmutated, since a
   line of only tags counts as blank. A browser shows one sentence. Likewise a line break before
   `<b>{x}</b>` gives *i Y Bala*, and `i&nbsp;<b>{x}</b>` isn't mutated.
4. **Text inside a tag's quotes can break the page.** `<a title='Croeso i {x}'>` with *Y Bala* gives
   `<a title='Croeso i'r Bala'>`, even if the value was escaped. `<span class="icon i {x}">` turns
   *bold* into *fold*.
5. **A correct trigger is respelled wrongly before a number or an acronym.** `Ar yr {x} o Fai` with
   *8fed* gives *Ar y 8fed*, `Caewyd {x}` with *Yr M4* gives *Caewyd y M4*, and `7 ac {x}` with *8*
   gives *7 a 8*. Those are said with a vowel first. Should the trigger stay as it's written there?
6. **Some acronyms are still mutated.** `Allforio o {x}` with *DU* (the UK) gives *o DDU*, since *du*
   is listed. `I {x}` with *BBC* gives *I FBC*, since so short a message is a sign. And once *BBC* is
   listed to give it a gender, `Croeso i {x}` gives *FBC*, unless it's also marked unchanging.
7. **A message's own word is taken for a trigger.** `Pris nwy {x}` (the price of gas) with *Cymru*
   gives *Pris nwy Gymru*, since *nwy* could be a mutated *dwy*. `Bloc A {x}` with *Abertawe* gives
   *Bloc Ac Abertawe*.
8. **A word is joined onto an address.** `Ewch i {x} y {y}` with *gov.wales/cymru* and *wythnos* gives
   *gov.wales/cymru'r wythnos*, which reads as a different address.
9. **A lone capital before an acronym goes into capitals.** `Y {x} newydd` with *ODT* gives
   *YR ODT newydd*, and Irish `I {x} a bhí sé` with *UCD* gives *IN UCD a bhí sé*.
10. **A name that starts like a trigger isn't mutated unless it's listed.** `Croeso i {x}` gives
    *i Pum Heol* for *i Bum Heol*, and Irish `le {x}` gives *le Ó Briain* for *le hÓ Briain*.

## 2027-01-09, of 0d06168

A second review of the same code, which leaves out what the first one found. Examples use the Welsh
sample, unless they say otherwise.

### What I tried

I added the package to a program of my own, as README.md says, and called it with:

- About 200 calls written by hand: display names, road signs, street addresses, units, escaped
  values and invisible characters. Some used fuller Welsh and Irish grammars, with more triggers of
  several words, and some used small Breton and Scottish Gaelic ones.
- 17 damaged or odd JSON grammars. Those that were cut short, or had a repeated or misspelled field,
  were refused.
- 60,000 drawn phrases in both languages, each also in capitals, in brackets and in slots. Only the
  capitals differed, as in bug 2. Each mutation that `explain` named agreed with `mutate` and with
  both ways of undoing.
- 60,000 drawn messages, each also with the grammar's lists shuffled, with its names listed, and
  with either default gender. No answer changed, and no gender was asked for without need.
- Grammars with 5,000 triggers and contractions, or 100,000 names of several words, and 2 MB of text
  for `undo`, `undo_by_tables`, `look_up` and `mutate`. The slowest run took 1.2 seconds.

### Bugs

1. **A sense's markup is shown to the reader if the value before it ends in punctuation, an emoji or
   a space.**
   - Input: `Mae {x:unchanging}'n:verb teipio` with *Mari 🌸*, *Mari (hi)* or *Mari A.*, or with a
     space after *Mari*.
   - Right: *Mae Mari 🌸'n teipio*. README.md says that markup is left out, and the same message
     gives *Mae Mari'n teipio* for *Mari*, so its author would see nothing wrong.
   - Got: *Mae Mari 🌸'n:verb teipio*, with no warning.
   - The trigger does nothing, either. With *Mari 🌸* first, `Mae {x}'n:predicate {y}` and *pryderus*
     give *'n:predicate pryderus* for *'n bryderus*, and *coch* is refused for want of the gender of
     "predicate". `Gwelodd {x}'r {y}` gives *'r cath* for *'r gath*, and *'r y Bala* for *'r Bala*.
2. **A sign gains small letters before a road number or a word of one letter.**
   - Input: `DILYNWCH Y {x}` with *A470*, and the phrase `O BANGOR A O CAERDYDD`.
   - Right: *DILYNWCH YR A470* and *O FANGOR AC O GAERDYDD*. NOTES.md respells a lone capital in the
     case of the next word, and neither that word nor the rest of the sign has a small letter.
     `DILYNWCH {x}` with *Y A470* does give *YR A470*.
   - Got: *DILYNWCH Yr A470* and *O FANGOR Ac O GAERDYDD*. Likewise `YMUNO Â Y {x}` with *M4* gives
     *YMUNO Â'r M4*, and Irish `I {x}` with *A4* gives *In A4*.
3. **A named sense is ignored, and shown to the reader, if an acronym is spelled like its trigger.**
   - Input: add `{"word": "NI", "unchanging": true}` to the vocabulary, and fill `Ni:not {x}` with
     *clywais*.
   - Right: *Ni chlywais*, or a refusal. A capital may tell a name from a trigger, but this one has
     its sense named, and markup is left out. `ni:not {x}` still gives *ni chlywais*.
   - Got: *Ni:not clywais*, with no warning.
4. **A trigger of several words loses a capital when it's respelled.**
   - Input: add the trigger *ynglŷn â*, with the variant *ynglŷn ag* before a vowel, and fill the
     heading `Cwestiynau Ynglŷn Â {x}` with *Abertawe*.
   - Right: *Cwestiynau Ynglŷn Ag Abertawe*. Rule 5 of NOTES.md lets only a name's article lose a
     capital, and with *Bangor* the heading keeps its *Â*.
   - Got: *Cwestiynau Ynglŷn ag Abertawe*.

### For the owner to decide

Each follows from a rule or a limit in README.md or NOTES.md, and gives wrong text with no warning.
The worst are first.

1. **Escaping a value, as README.md advises, hides an unchanging name.** With *Marks & Spencer* and
   *Domino's* listed as unchanging, `gan {x}` turns their escaped forms into
   `gan Farks &amp; Spencer` and `gan Ddomino&#39;s`. A soft hyphen inside *Dafydd* hides that too.
2. **A value that's one letter is respelled as a trigger.** `Pwyswch {x} i barhau` (press … to go
   on) with *y* tells the reader to press *yr*, and with *a* to press *ac*.
3. **Units, short names and paths are mutated.** `Trosi o {x} i {y}` gives *o gm i fm* for *cm* and
   *mm*, and *o B i Fb* for *Gb* and *Mb*. `gan {x}` turns *GwE* into *WE*. `Ewch i {x}` gives
   *ddata/report.csv*, and Irish `ar {x}` gives *fhtp://example.org*.
4. **A house number, or the column before, takes a name's article.** `{x} {y}` with *12a* and
   *Y Stryd Fawr* gives *12a'r Stryd Fawr*. With a tab between the slots, *Aberteifi* and *Y Bala*
   give *Aberteifi'r Bala*, so a row loses a column.
5. **Correct Irish capitals stop a sign from being one.** `FÁILTE GO {x}` with *AN tSEAPÁIN* gives
   *GO AN tSEAPÁIN* for *GO DTÍ AN tSEAPÁIN*, and `I gCORCAIGH AGUS I {x}` leaves *DOIRE* unmutated.
   Should a prefix that the grammar keeps lowercase count as a small letter?
6. **Listing an acronym turns off a trigger at the start of a sentence.** With *EU* listed, `Eu {x}`
   gives *Eu ysgol* for *Eu hysgol*.
7. **A sense on a word that has none stays in the text.** `eu:their {x}` gives *eu:their ysgol*,
   though `i'w:their` works, and `gyda'i:her {x}` gives *gyda'i:her cath*. Should those be refused?
8. **A longer trigger hides a contraction.** With the trigger *i mewn i*, the phrase
   `i mewn i ei:his tŷ` gives *i ei dŷ* for *i'w dŷ*. With *an chéad*, the Irish phrase
   `i an chéad bliain` gives *in an chéad* for *sa chéad*.
9. **A name is misread by its first word.** `Neges {x}` with *Prif Weinidog Cymru* gives
   *Neges Brif Weinidog Cymru*, as if *prif* described the message. The Irish phrase
   `i San Francisco` gives *i Sa Fhrancisco*.
10. **A listed name's article hides it from `undo`.** With *An Fhrainc* listed, `ó An Fhrainc` gives
    *ón bhFrainc*, but `undo` finds nothing for *bhFrainc* or *an bhFrainc*. And `mutate` gives
    *nAn Fhrainc*.
11. **Respelling a trigger of several words joins two lines.** With a line break inside *ynglŷn â*,
    the result has *ynglŷn ag* on one line. The first review saw this, and didn't list it.
12. **Only two shapes of apostrophe count.** `Mynd i‘r {x}`, with U+2018 or U+02BC, leaves *cath*
    unmutated.
