{
  "vowels": "aeiou",
  "units": [
    "bh", "ch", "dh", "fh", "gh", "mh", "ph", "sh", "th",
    "mb", "gc", "nd", "bhf", "ng", "bp", "dt", "ts",
    "sc", "sf", "sm", "sp", "st"
  ],
  "capitals": {"prefixes_stay_lowercase": true, "prefixes_drop_hyphen": true},
  "mutations": [
    {
      "name": "lenition",
      "changes": {"b": "bh", "c": "ch", "d": "dh", "f": "fh", "g": "gh", "m": "mh", "p": "ph", "s": "sh", "t": "th"}
    },
    {
      "name": "eclipsis",
      "prefixes": {"b": "m", "c": "g", "d": "n", "f": "bh", "g": "n", "p": "b", "t": "d", "V": "n-"}
    },
    {"name": "h-prefix", "prefixes": {"V": "h"}},
    {"name": "t-prefix", "prefixes": {"s": "t", "V": "t-"}}
  ]
}
