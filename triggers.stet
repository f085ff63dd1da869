// The words that mutate the word after them.

import unicode
import ./alphabet { Alphabet }
import ./errors { Error }
import ./grammar { Entry, Gender, Grammar, GrammarError, Rule, Trigger, Variant }
import ./letters { Casing }
import ./lexicon { Lexicon }
import ./rules { Filter, Rules, Traits }
import ./signs { Lettering }
import ./tables { Tables }
import ./vocabulary

// One meaning of a trigger word, such as "his" for Welsh ei.
pub type Sense {
  pub readonly word: Text,
  name: Text?,
  pub readonly rules: Rules,
  variants: List<Alternative>,
  is_article: Bool,
}

// A dictionary form and a gender that a word could have. The entry says what else is known of it.
pub data BaseForm { form: Text, entry: Entry, gender: Gender }

type Alternative { spelling: Text, next: Filter, only_after_vowel: Bool, not_after: List<Size> }

// What a variant may ask of the word before it on its line.
pub data Preceding { ends_in_vowel: Bool = false, senses: List<Size> = [] }

pub type Triggers {
  senses: List<Sense>,
  by_spelling: Lexicon<Size>,
  articles: Lexicon<Size>,  // These are found even where a longer trigger starts with one.
  contractions: Map<(Size, Size), Size>,  // What each pair of senses gives.
  pub readonly most_words: Size,  // In any one spelling.
}
  claim @by_spelling.all(id => id < @senses.size)
  claim every pair, id in @contractions { pair.1 < @senses.size and id < @senses.size }

pub spec fn Triggers.has(self, ids: [Size]) -> Bool {
  every id in ids { id < @senses.size }
}

pub spec fn Triggers.are_named(self, ids: [Size], name: Text?) -> Bool {
  ids.size > 0 and every id in ids {
    id < @senses.size and name is some(given) and @senses[id].name == letters.key(given)
  }
}

pub spec fn Triggers.can_spell(self, id: Size, text: Str) -> Bool {
  id < @senses.size and @senses[id].can_be_spelled(text)
}

// Whether each sense has its trigger's spellings, and is only found by one of those, and the only
// contractions are those that the grammar lists.
pub spec fn Triggers.follows(self, grammar: Grammar) -> Bool {
  @senses.size == grammar.triggers.size
    and every id, trigger in grammar.triggers { @senses[id].is_spelled_as(trigger) }
    and finds_own_spellings(@by_spelling, grammar.triggers)
    and are_listed(@contractions, grammar)
}

spec fn are_listed(contractions: Map<(Size, Size), Size>, grammar: Grammar) -> Bool {
  every pair, id in contractions {
    any listed in grammar.contractions {
      is_named(grammar.triggers, pair.0, listed.first)
        and is_named(grammar.triggers, pair.1, listed.second)
        and is_named(grammar.triggers, id, listed.gives)
    }
  }
}

// Whether the name is this trigger's spelling, and any sense that it gives is the trigger's.
spec fn is_named(supplied: [Trigger], id: Size, name: Str) -> Bool {
  trigger = supplied.get(id) else return false
  (word, sense) = name.cut(':')
  letters.key(trigger.word) == letters.key(word)
    and (sense is none or trigger.sense.map(letters.key) == sense.map(letters.key))
}

spec fn Sense.is_spelled_as(self, trigger: Trigger) -> Bool {
  @word == unicode.lower_simple(trigger.word)
    and @variants.size == trigger.variants.size
    and every at, variant in trigger.variants {
      @variants[at].spelling == unicode.lower_simple(variant.spelling)
    }
}

spec fn finds_own_spellings(by_spelling: Lexicon<Size>, supplied: [Trigger]) -> Bool {
  every key: Text {
    every id in by_spelling.under(key) {
      supplied.get(id) is some(trigger)
        and (letters.key(trigger.word) == key
          or any variant in trigger.variants { letters.key(variant.spelling) == key })
    }
  }
}

pub spec fn Triggers.suits(self, tables: Tables) -> Bool {
  every sense in @senses { sense.rules.suits(tables) }
}

pub fn Triggers.new(tables: Tables, grammar: Grammar) -> Triggers {
  claim if succeeds { result.suits(tables) and result.follows(grammar) }

  supplied = grammar.triggers
  var senses = List<Sense>(), by_spelling = Lexicon<Size>.new()
  for id, trigger in supplied {
    invariant senses.size == id and by_spelling.all(each => each < id)
    invariant every at, sense in senses { sense.is_spelled_as(supplied[at]) }
    invariant finds_own_spellings(by_spelling, supplied)

    sense = Sense(tables, trigger, supplied)
    if by_spelling.get(trigger.word).any(other => senses[other].name == sense.name) {
      fail GrammarError.repeated(trigger.word)
    }

    by_spelling.add(trigger.word, id)
    senses.push(sense)
  }

  // A text may already use a variant, as in "yr", unless that's another trigger's own spelling.
  for id, trigger in supplied {
    invariant finds_own_spellings(by_spelling, supplied)

    for variant in trigger.variants {
      invariant finds_own_spellings(by_spelling, supplied)

      if letters.ends_with_apostrophe(variant.spelling) { continue }
      key = letters.key(variant.spelling)
      is_taken =
        by_spelling.get(key).any(other => other == id or letters.key(supplied[other].word) == key)
      if not is_taken { by_spelling.add(variant.spelling, id) }
    }
  }

  Triggers {
    senses,
    by_spelling,
    articles: index_articles(supplied),
    contractions: index_contractions(grammar),
    most_words: most_words(supplied),
  }
}

fn most_words(supplied: [Trigger]) -> Size {
  spellings =
    supplied.flat_map(each => each.variants.map(variant => variant.spelling) + [each.word])
  spellings.map(spelling => letters.word_starts(spelling).size).max() else 0
}

fn index_articles(supplied: [Trigger]) -> Lexicon<Size> {
  var articles = Lexicon<Size>.new()
  for id, trigger in supplied {
    if not trigger.is_article { continue }
    articles.add(trigger.word, id)
    for variant in trigger.variants {
      if not letters.ends_with_apostrophe(variant.spelling) { articles.add(variant.spelling, id) }
    }
  }

  articles
}

fn index_contractions(grammar: Grammar) -> Map<(Size, Size), Size> {
  claim if succeeds { are_listed(result, grammar) }

  var by_pair = Map<(Size, Size), Size>()
  for listed in grammar.contractions {
    pair = (find_named(grammar.triggers, listed.first), find_named(grammar.triggers, listed.second))
    if by_pair.has(pair) { fail GrammarError.repeated("{listed.first} {listed.second}") }
    by_pair[pair] = find_named(grammar.triggers, listed.gives)
  }

  by_pair
}

// As in a phrase, a name with no sense means the unnamed one, or else the only one.
fn find_named(supplied: [Trigger], name: Str) -> Size {
  claim if succeeds { is_named(supplied, result, name) }

  (word, sense) = name.cut(':')
  (key, sense_key) = (letters.key(word), sense.map(letters.key))
  var alike = List<Size>()
  for id, trigger in supplied {
    if letters.key(trigger.word) != key { continue }
    if trigger.sense.map(letters.key) == sense_key { return id }
    alike.push(id)
  }

  if sense is none and alike is [only] { return only }
  fail GrammarError.unknown_trigger(name)
}

fn Sense.new(tables: Tables, trigger: Trigger, supplied: [Trigger]) -> Sense {
  claim if succeeds { result.rules.suits(tables) and result.is_spelled_as(trigger) }

  if trigger.sense is some(name) and not letters.is_one_word(name) {
    fail GrammarError.not_one_word(name)
  }

  var rules = copy trigger.rules
  if trigger.mutation is some(mutation) { rules.push(Rule { mutation }) }
  checked = Rules(tables, rules)
  var variants = List<Alternative>()
  for variant in trigger.variants {
    variants.push(Alternative(tables.alphabet, variant, supplied))
  }

  Sense {
    word: unicode.lower_simple(trigger.word),
    name: trigger.sense.map(letters.key),
    rules: checked,
    variants,
    is_article: trigger.is_article,
  }
}

fn Alternative.new(alphabet: Alphabet, variant: Variant, supplied: [Trigger]) -> Alternative {
  claim if succeeds { result.spelling == unicode.lower_simple(variant.spelling) }

  if letters.first_word(variant.spelling).is_empty() {
    fail GrammarError.not_words(variant.spelling)
  }

  Alternative {
    spelling: unicode.lower_simple(variant.spelling),
    next: Filter(alphabet, variant.starts, variant.words),
    only_after_vowel: variant.only_after_vowel,
    not_after: variant.not_after.map(name => find_named(supplied, name)),
  }
}

fn Alternative.may_follow(self, before: Preceding) -> Bool {
  (before.ends_in_vowel or not @only_after_vowel)
    and not before.senses.any(id => @not_after.has(id))
}

// Whether the text is this trigger's own spelling or one of its variants, in some case.
pub spec fn Sense.can_be_spelled(self, text: Str) -> Bool {
  any casing: Casing {
    text == casing.apply(@word)
      or any variant in @variants { text == casing.apply(variant.spelling) }
  }
}

// Respells the trigger, keeping its capitals, to suit the next word's final spelling.
pub fn Sense.adjust(
  self,
  alphabet: Alphabet,
  written: Str,
  before: Preceding,
  lettering: Lettering,
  next: Str,
) -> Text {
  claim result == written or @can_be_spelled(result)

  // It's already joined to the word before, as 'r is.
  if letters.starts_with_apostrophe(written) { return written }
  variant =
    @variants.first_where(each => each.may_follow(before) and each.next.accepts(alphabet, next))
  spelling = variant?.spelling else @word
  if letters.key(spelling) == letters.key(written) { return written }
  lettering.variant_casing(written, next).apply(spelling)
}

// Returns how the word is spelled after this trigger, and the mutation that changed it, if one did.
pub fn Sense.mutate(
  self,
  tables: Tables,
  base_form: BaseForm,
  lettering: Lettering,
) -> (Text, Text?) {
  proved require @rules.suits(tables)

  traits = Traits {
    kind: base_form.entry.kind,
    gender: base_form.gender,
    number: base_form.entry.number,
  }

  mutation = @rules.verdict(tables.alphabet, base_form.form, traits)?.mutation
    else return (base_form.form, none)
  spelling = vocabulary.mutate(tables, base_form.form, base_form.entry, mutation, lettering)
  if spelling == base_form.form { (spelling, none) } else { (spelling, mutation) }
}

pub fn Triggers.sense(self, id: Size) -> read Sense {
  proved require @has([id])

  @senses[id]
}

pub fn Triggers.longest_match(self, text: Str) -> Size { @by_spelling.longest_match(text) }

// Returns the id of each sense that this spelling has.
pub fn Triggers.find(self, spelling: Str) -> List<Size> {
  claim @has(result)

  @by_spelling.get(spelling)
}

// Returns the size of the article that the text starts with, which is 0 if there's none.
pub fn Triggers.article_size(self, text: Str) -> Size {
  claim text.is_boundary(result)

  @articles.longest_match(text)
}

// Returns the senses in which this spelling is an article.
pub fn Triggers.find_article(self, spelling: Str) -> List<Size> {
  claim @has(result)

  @without_sense(@find(spelling).filter(id => @sense(id).is_article))
}

// Where no sense can be named, a word has its unnamed one, and if it has none they all remain.
pub fn Triggers.without_sense(self, ids: [Size]) -> List<Size> {
  proved require @has(ids)

  claim every id in result { ids.has(id) }

  unnamed = ids.filter(id => @sense(id).name is none)
  if unnamed.is_empty() { ids } else { unnamed }
}

// Returns each article that this trigger is, ends with or contracts.
pub fn Triggers.articles_in(self, id: Size) -> List<Size> {
  proved require @has([id])

  var found = @final_articles(id)
  for pair, gives in @contractions {
    if gives == id { found.append(@final_articles(pair.1)) }
  }

  found
}

// Returns the trigger itself if it's an article, and otherwise any article that it ends with.
fn Triggers.final_articles(self, id: Size) -> List<Size> {
  proved require @has([id])

  sense = @sense(id)
  if sense.is_article { return [id] }
  letters.word_starts(sense.word)
    .filter(start => start > 0)
    .flat_map(start => @find_article(sense.word[start..]))
}

pub fn Triggers.contraction(self, first: Size, second: Size) -> Size? {
  claim if result is some(id) { @has([id]) }

  @contractions.get((first, second))
}

pub fn Triggers.has_sense(self, spelling: Str, name: Str) -> Bool {
  @find(spelling).any(id => @sense(id).name == letters.key(name))
}

pub fn Triggers.has_named_sense(self, ids: [Size]) -> Bool {
  proved require @has(ids)

  ids.any(id => @sense(id).name is not none)
}

// Narrows a word's senses to the one that's named. With no name that's the unnamed one, and if it
// has none they all remain.
pub fn Triggers.narrow(self, word: Str, ids: [Size], name: Text?) -> List<Size> {
  proved require @has(ids)

  claim if succeeds {
    every id in result { ids.has(id) }
  }

  claim if succeeds and name is not none { @are_named(result, name) }

  key: Text? = if name is some(given) { letters.key(given) } else { none }
  matching = ids.filter(id => @sense(id).name == key)
  if not matching.is_empty() { return matching }
  if name is some(unknown) { fail Error.unknown_sense("{word}:{unknown}") }
  ids
}
