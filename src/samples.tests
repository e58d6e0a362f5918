// Short ways for tests to make values.
import json
import time { Date }
import ./policy { Policy }
import ./spelling { Phrase }

pub const policy_json: [u8] = embed "../examples/policy.json"

pub fn sample_policy() -> Policy {
  json.decode_strict<Policy>(policy_json) catch e { panic("the sample policy is valid: {e}") }
}

pub fn date(text: Str) -> Date { Date.read(text) else panic("that's a date") }

pub fn phrase(text: Str) -> Phrase { Phrase.read(text) else panic("that isn't blank") }
