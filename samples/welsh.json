{
  "vowels": "aeiouwy",
  "units": ["ch", "dd", "ff", "ng", "ll", "ph", "rh", "th", "mh", "nh", "ngh"],
  "mutations": [
    {
      "name": "soft",
      "changes": {"p": "b", "t": "d", "c": "g", "b": "f", "d": "dd", "g": "", "m": "f", "ll": "l", "rh": "r"}
    },
    {"name": "nasal", "changes": {"p": "mh", "t": "nh", "c": "ngh", "b": "m", "d": "n", "g": "ng"}},
    {"name": "aspirate", "changes": {"p": "ph", "t": "th", "c": "ch"}},
    {"name": "h-prefix", "prefixes": {"V": "h"}}
  ]
}
