{
  "vowels": "aeiou",
  "units": [
    "bh", "ch", "dh", "fh", "gh", "mh", "ph", "sh", "th",
    "mb", "gc", "nd", "bhf", "ng", "bp", "dt", "ts",
    "sc", "sf", "sm", "sp", "st"
  ],
  "capitals": {"prefixes_stay_lowercase": true, "prefixes_drop_hyphen": true},
  "mutations": [
    {
      "name": "lenition",
      "changes": {"b": "bh", "c": "ch", "d": "dh", "f": "fh", "g": "gh", "m": "mh", "p": "ph", "s": "sh", "t": "th"}
    },
    {
      "name": "eclipsis",
      "prefixes": {"b": "m", "c": "g", "d": "n", "f": "bh", "g": "n", "p": "b", "t": "d", "V": "n-"}
    },
    {"name": "h-prefix", "prefixes": {"V": "h"}},
    {"name": "t-prefix", "prefixes": {"s": "t", "V": "t-"}}
  ],
  "vocabulary": [
    {"word": "athair", "gender": "masculine"},
    {"word": "bád", "gender": "masculine"},
    {"word": "bord", "gender": "masculine"},
    {"word": "cat", "gender": "masculine"},
    {"word": "doras", "gender": "masculine"},
    {"word": "fear", "gender": "masculine"},
    {"word": "sagart", "gender": "masculine"},
    {"word": "teach", "gender": "masculine"},
    {"word": "uisce", "gender": "masculine"},
    {"word": "úll", "gender": "masculine"},
    {"word": "bean", "gender": "feminine"},
    {"word": "deoch", "gender": "feminine"},
    {"word": "fuinneog", "gender": "feminine"},
    {"word": "máthair", "gender": "feminine"},
    {"word": "nathair", "gender": "feminine"},
    {"word": "oíche", "gender": "feminine"},
    {"word": "scoil", "gender": "feminine"},
    {"word": "sráid", "gender": "feminine"},
    {"word": "teachtaireacht", "gender": "feminine"},
    {"word": "éin", "gender": "masculine", "number": "plural"},
    {"word": "beag", "kind": "adjective"},
    {"word": "deas", "kind": "adjective"},
    {"word": "fada", "kind": "adjective"},
    {"word": "maith", "kind": "adjective"},
    {"word": "mór", "kind": "adjective"},
    {"word": "Baile Átha Cliath", "gender": "masculine"},
    {"word": "Corcaigh", "gender": "feminine"},
    {"word": "Éire", "gender": "feminine"},
    {"word": "Gaillimh", "gender": "feminine"},
    {"word": "An Post", "gender": "masculine", "unchanging": true},
    {"word": "Google", "gender": "masculine", "unchanging": true}
  ],
  "triggers": [
    {"word": "ar", "mutation": "lenition"},
    {
      "word": "de",
      "mutation": "lenition",
      "variants": [{"spelling": "d'", "starts": ["V", "fhV"]}]
    },
    {
      "word": "do",
      "mutation": "lenition",
      "variants": [{"spelling": "d'", "starts": ["V", "fhV"]}]
    },
    {"word": "faoi", "mutation": "lenition"},
    {
      "word": "mo",
      "mutation": "lenition",
      "variants": [{"spelling": "m'", "starts": ["V", "fhV"]}]
    },
    {"word": "ó", "mutation": "lenition"},
    {
      "word": "i",
      "rules": [{"starts": ["V"]}],
      "mutation": "eclipsis",
      "variants": [{"spelling": "in", "starts": ["V"]}]
    },
    {"word": "ár", "mutation": "eclipsis"},
    {"word": "bhur", "mutation": "eclipsis"},
    {"word": "seacht", "mutation": "eclipsis"},
    {"word": "go", "mutation": "h-prefix"},
    {"word": "le", "mutation": "h-prefix"},
    {"word": "na", "article": true, "mutation": "h-prefix"},
    {"word": "sna", "mutation": "h-prefix"},
    {"word": "leis na", "mutation": "h-prefix"},
    {"word": "go dtí na", "mutation": "h-prefix"},
    {"word": "a", "sense": "his", "mutation": "lenition"},
    {"word": "a", "sense": "her", "mutation": "h-prefix"},
    {"word": "a", "sense": "their", "mutation": "eclipsis"},
    {
      "word": "an",
      "article": true,
      "rules": [
        {"gender": "masculine", "starts": ["V"], "mutation": "t-prefix"},
        {"gender": "feminine", "starts": ["s"], "mutation": "t-prefix"},
        {"starts": ["d", "t"]},
        {"gender": "feminine", "mutation": "lenition"}
      ]
    },
    {
      "word": "go dtí an",
      "rules": [
        {"gender": "masculine", "starts": ["V"], "mutation": "t-prefix"},
        {"gender": "feminine", "starts": ["s"], "mutation": "t-prefix"},
        {"starts": ["d", "t"]},
        {"gender": "feminine", "mutation": "lenition"}
      ]
    },
    {
      "word": "ar an",
      "rules": [
        {"gender": "feminine", "starts": ["s"], "mutation": "t-prefix"},
        {"starts": ["d", "t", "V"]}
      ],
      "mutation": "eclipsis"
    },
    {
      "word": "ón",
      "rules": [
        {"gender": "feminine", "starts": ["s"], "mutation": "t-prefix"},
        {"starts": ["d", "t", "V"]}
      ],
      "mutation": "eclipsis"
    },
    {
      "word": "faoin",
      "rules": [
        {"gender": "feminine", "starts": ["s"], "mutation": "t-prefix"},
        {"starts": ["d", "t", "V"]}
      ],
      "mutation": "eclipsis"
    },
    {
      "word": "leis an",
      "rules": [
        {"gender": "feminine", "starts": ["s"], "mutation": "t-prefix"},
        {"starts": ["d", "t", "V"]}
      ],
      "mutation": "eclipsis"
    },
    {
      "word": "sa",
      "rules": [
        {"gender": "feminine", "starts": ["s"], "mutation": "t-prefix"},
        {"starts": ["d", "t", "s"]}
      ],
      "mutation": "lenition",
      "variants": [{"spelling": "san", "starts": ["V", "fhV"]}]
    },
    {
      "word": "den",
      "rules": [
        {"gender": "feminine", "starts": ["s"], "mutation": "t-prefix"},
        {"starts": ["d", "t", "s"]}
      ],
      "mutation": "lenition"
    },
    {
      "word": "don",
      "rules": [
        {"gender": "feminine", "starts": ["s"], "mutation": "t-prefix"},
        {"starts": ["d", "t", "s"]}
      ],
      "mutation": "lenition"
    }
  ],
  "contractions": [
    {"first": "i", "second": "an", "gives": "sa"},
    {"first": "de", "second": "an", "gives": "den"},
    {"first": "do", "second": "an", "gives": "don"},
    {"first": "ó", "second": "an", "gives": "ón"},
    {"first": "faoi", "second": "an", "gives": "faoin"},
    {"first": "le", "second": "an", "gives": "leis an"},
    {"first": "go", "second": "an", "gives": "go dtí an"},
    {"first": "i", "second": "na", "gives": "sna"},
    {"first": "le", "second": "na", "gives": "leis na"},
    {"first": "go", "second": "na", "gives": "go dtí na"}
  ],
  "adjectives": [
    {"gender": "feminine", "number": "singular", "mutation": "lenition"}
  ]
}
