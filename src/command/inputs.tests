// Short ways to write the command's input, as JSON. Unless a test says otherwise, the customer is
// Ann Marie Brown, and each paper is recent, is in her name and shows what its type proves.
import ../samples { as_printed_json, policy_json }

// The two sample policies. Only the second takes other spellings and short forms.
pub const plain: [u8] = policy_json
pub const as_printed: [u8] = as_printed_json

pub const full_name = "Ann Marie Brown"
pub const recently = "2026-12-01"
pub const home = "1 High St, Leeds LS1 4AB"

// These are fields of an entry.
pub const born = `"birth_date": "1980-05-17"`

pub fn living_at(address: Str) -> Text { "\"address\": \"{address}\"" }

pub fn formerly(name: Str) -> Text { "\"former_name\": \"{name}\"" }

pub fn expiring(last_day: Str) -> Text { "\"expires\": \"{last_day}\"" }

// `cannot_bring` is that field's JSON, which is left out if it's none.
pub fn application(
  entries: [Text],
  name: Str = full_name,
  address: Str = home,
  cannot_bring: Str? = none,
) -> Text {
  customer = "\{\"name\": \"{name}\", {born}, {living_at(address)}}"
  more = cannot_bring.map(list => ", \"cannot_bring\": {list}") else ""
  "\{\"customer\": {customer}, \"documents\": [{entries.join(", ")}]{more}}"
}

pub fn entry(id: Str, kind: Str, fields: List<Text> = [], name: Str = full_name) -> Text {
  more = fields.map(field => ", {field}").join("")
  "\{\"id\": \"{id}\", \"type\": \"{kind}\", \"name\": \"{name}\", \"issued\": \"{recently}\"{more}}"
}

pub fn passport(name: Str = full_name) -> Text { entry("P1", "passport", [born], name) }

pub fn birth_certificate(name: Str = full_name, id: Str = "B1") -> Text {
  entry(id, "birth certificate", [born], name)
}

pub fn licence(name: Str = full_name, address: Str = home) -> Text {
  entry("L1", "driving licence", [born, living_at(address)], name)
}

pub fn bill(name: Str = full_name, address: Str = home, id: Str = "U1") -> Text {
  entry(id, "utility bill", [living_at(address)], name)
}

pub fn statement(name: Str = full_name, id: Str = "S1") -> Text {
  entry(id, "bank statement", [living_at(home)], name)
}

pub fn marriage_certificate(from: Str, to: Str = full_name, id: Str = "M1") -> Text {
  entry(id, "marriage certificate", [formerly(from)], to)
}

pub fn deed_poll(from: Str, to: Str = full_name, id: Str = "DP1") -> Text {
  entry(id, "deed poll", [formerly(from)], to)
}
