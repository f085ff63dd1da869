// Small grammars to try the package with, and to copy as the start of your own.

pub module

import json
import ./mutations { Grammar }

const welsh_json: [u8] = embed "samples/welsh.json"
const irish_json: [u8] = embed "samples/irish.json"

pub fn welsh() -> Grammar { read_sample(welsh_json) }
pub fn irish() -> Grammar { read_sample(irish_json) }

fn read_sample(source: [u8]) -> Grammar {
  json.decode_strict<Grammar>(source) catch _ { panic("a sample isn't a valid grammar") }
}
