{
  "vowels": "aeiouwy",
  "units": ["ch", "dd", "ff", "ng", "ll", "ph", "rh", "th", "mh", "nh", "ngh"],
  "mutations": [
    {
      "name": "soft",
      "changes": {"p": "b", "t": "d", "c": "g", "b": "f", "d": "dd", "g": "", "m": "f", "ll": "l", "rh": "r"}
    },
    {"name": "nasal", "changes": {"p": "mh", "t": "nh", "c": "ngh", "b": "m", "d": "n", "g": "ng"}},
    {"name": "aspirate", "changes": {"p": "ph", "t": "th", "c": "ch"}},
    {"name": "h-prefix", "prefixes": {"V": "h"}}
  ],
  "vocabulary": [
    {"word": "afal", "gender": "masculine"},
    {"word": "brawd", "gender": "masculine"},
    {"word": "car", "gender": "masculine"},
    {"word": "ci", "gender": "masculine"},
    {"word": "drws", "gender": "masculine"},
    {"word": "glaw", "gender": "masculine"},
    {"word": "llyfr", "gender": "masculine"},
    {"word": "pen", "gender": "masculine"},
    {"word": "tad", "gender": "masculine"},
    {"word": "tŷ", "gender": "masculine"},
    {"word": "cath", "gender": "feminine"},
    {"word": "chwaer", "gender": "feminine"},
    {"word": "dinas", "gender": "feminine"},
    {"word": "gardd", "gender": "feminine"},
    {"word": "gwlad", "gender": "feminine"},
    {"word": "llaw", "gender": "feminine"},
    {"word": "mam", "gender": "feminine"},
    {"word": "merch", "gender": "feminine"},
    {"word": "neges", "gender": "feminine"},
    {"word": "nos", "gender": "feminine"},
    {"word": "tref", "gender": "feminine"},
    {"word": "wythnos", "gender": "feminine"},
    {"word": "ysgol", "gender": "feminine"},
    {"word": "gêm", "gender": "feminine", "resists": ["soft"]},
    {"word": "cathod", "gender": "feminine", "number": "plural"},
    {"word": "bach", "kind": "adjective"},
    {"word": "coch", "kind": "adjective"},
    {"word": "da", "kind": "adjective"},
    {"word": "du", "kind": "adjective"},
    {"word": "gwyn", "kind": "adjective"},
    {"word": "hen", "kind": "adjective"},
    {"word": "llwyd", "kind": "adjective"},
    {"word": "mawr", "kind": "adjective"},
    {"word": "prif", "kind": "adjective"},
    {"word": "braf", "kind": "adjective", "unchanging": true},
    {"word": "dau", "kind": "other", "gender": "masculine"},
    {"word": "dwy", "kind": "other", "gender": "feminine"},
    {"word": "tri", "kind": "other", "gender": "masculine"},
    {"word": "Bangor", "gender": "feminine"},
    {"word": "Caerdydd", "gender": "feminine"},
    {"word": "Cymru", "gender": "feminine"},
    {"word": "Gwynedd", "gender": "feminine"},
    {"word": "Dafydd", "gender": "masculine", "unchanging": true},
    {"word": "Dewi Sant", "gender": "masculine", "unchanging": true},
    {"word": "Gwyn", "gender": "masculine", "unchanging": true},
    {"word": "Catrin", "gender": "feminine", "unchanging": true},
    {"word": "Mair", "gender": "feminine", "unchanging": true}
  ],
  "triggers": [
    {"word": "am", "mutation": "soft"},
    {"word": "ar", "mutation": "soft"},
    {"word": "at", "mutation": "soft"},
    {"word": "dan", "mutation": "soft"},
    {"word": "dau", "mutation": "soft"},
    {"word": "dwy", "mutation": "soft"},
    {"word": "dy", "mutation": "soft"},
    {"word": "gan", "mutation": "soft"},
    {"word": "heb", "mutation": "soft"},
    {"word": "i", "mutation": "soft"},
    {"word": "neu", "mutation": "soft"},
    {"word": "o", "mutation": "soft"},
    {"word": "wrth", "mutation": "soft"},
    {
      "word": "a",
      "mutation": "aspirate",
      "variants": [{"spelling": "ac", "starts": ["V"], "words": ["fel", "mae", "mewn", "mor"]}]
    },
    {"word": "â", "mutation": "aspirate", "variants": [{"spelling": "ag", "starts": ["V"]}]},
    {"word": "gyda", "mutation": "aspirate", "variants": [{"spelling": "gydag", "starts": ["V"]}]},
    {"word": "tri", "mutation": "aspirate"},
    {"word": "fy", "mutation": "nasal"},
    {"word": "ein", "mutation": "h-prefix"},
    {"word": "eu", "mutation": "h-prefix"},
    {"word": "ei", "sense": "his", "mutation": "soft"},
    {
      "word": "ei",
      "sense": "her",
      "rules": [{"starts": ["V"], "mutation": "h-prefix"}],
      "mutation": "aspirate"
    },
    {"word": "a'i", "sense": "his", "mutation": "soft"},
    {
      "word": "a'i",
      "sense": "her",
      "rules": [{"starts": ["V"], "mutation": "h-prefix"}],
      "mutation": "aspirate"
    },
    {"word": "o'i", "sense": "his", "mutation": "soft"},
    {
      "word": "o'i",
      "sense": "her",
      "rules": [{"starts": ["V"], "mutation": "h-prefix"}],
      "mutation": "aspirate"
    },
    {"word": "i'w", "sense": "his", "mutation": "soft"},
    {
      "word": "i'w",
      "sense": "her",
      "rules": [{"starts": ["V"], "mutation": "h-prefix"}],
      "mutation": "aspirate"
    },
    {"word": "i'w", "sense": "their", "mutation": "h-prefix"},
    {
      "word": "yn",
      "sense": "in",
      "mutation": "nasal",
      "variants": [
        {"spelling": "ym", "starts": ["m", "mh"]},
        {"spelling": "yng", "starts": ["ng", "ngh"]}
      ]
    },
    {
      "word": "yn",
      "sense": "predicate",
      "rules": [{"starts": ["ll", "rh"]}],
      "mutation": "soft",
      "variants": [{"spelling": "'n", "only_after_vowel": true, "not_after": ["a"]}]
    },
    {
      "word": "yn",
      "sense": "verb",
      "variants": [{"spelling": "'n", "only_after_vowel": true, "not_after": ["a"]}]
    },
    {
      "word": "ni",
      "sense": "not",
      "rules": [{"starts": ["p", "t", "c"], "mutation": "aspirate"}],
      "mutation": "soft"
    },
    {"word": "ni"},
    {"word": "ar ôl"},
    {"word": "hen", "mutation": "soft"},
    {"word": "prif", "mutation": "soft"},
    {"word": "nos", "rules": [{"words": ["da"]}]},
    {"word": "pum", "rules": [{"words": ["blynedd", "blwydd"], "mutation": "nasal"}]},
    {
      "word": "y",
      "article": true,
      "rules": [
        {"words": ["dau", "dwy"], "mutation": "soft"},
        {"kind": "noun", "starts": ["ll", "rh"]},
        {"gender": "feminine", "number": "singular", "mutation": "soft"}
      ],
      "variants": [
        {"spelling": "'r", "only_after_vowel": true},
        {"spelling": "yr", "starts": ["wy"]},
        {"spelling": "y", "starts": ["wV", "wl", "wn", "wr"]},
        {"spelling": "yr", "starts": ["V", "h"]}
      ]
    }
  ],
  "contractions": [
    {"first": "a", "second": "ei:his", "gives": "a'i:his"},
    {"first": "a", "second": "ei:her", "gives": "a'i:her"},
    {"first": "o", "second": "ei:his", "gives": "o'i:his"},
    {"first": "o", "second": "ei:her", "gives": "o'i:her"},
    {"first": "i", "second": "ei:his", "gives": "i'w:his"},
    {"first": "i", "second": "ei:her", "gives": "i'w:her"},
    {"first": "i", "second": "eu", "gives": "i'w:their"}
  ],
  "adjectives": [
    {"gender": "feminine", "number": "singular", "mutation": "soft"}
  ]
}
