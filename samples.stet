// Small grammars to try the package with, and to copy as the start of your own.

pub module

import json
import ./mutations { Grammar }

const welsh_json: [u8] = embed "samples/welsh.json"
const irish_json: [u8] = embed "samples/irish.json"

// These are read when the program is built, so a bad sample stops the build.
const welsh_grammar: Grammar = json.decode_strict<Grammar>(welsh_json)
const irish_grammar: Grammar = json.decode_strict<Grammar>(irish_json)

pub fn welsh() -> Grammar { welsh_grammar }
pub fn irish() -> Grammar { irish_grammar }
