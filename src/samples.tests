// Short ways for tests to make values.
import json
import time { Date }
import unicode
import ./documents { Application, Customer, Document, usable_documents }
import ./ids { DocumentId }
import ./phrases { Phrase }
import ./policy { Policy }

pub const policy_json: [u8] = embed "../examples/policy.json"
pub const as_printed_json: [u8] = embed "../examples/policy-as-printed.json"

pub fn sample_policy() -> Policy {
  json.decode_strict<Policy>(policy_json) catch e { panic("the sample policy is valid: {e}") }
}

pub fn as_printed_policy() -> Policy {
  json.decode_strict<Policy>(as_printed_json) catch e { panic("the second policy is valid: {e}") }
}

pub fn date(text: Str) -> Date { Date.read(text) else panic("that's a date") }

pub fn phrase(text: Str) -> Phrase { Phrase.read(text) else panic("that isn't blank") }

pub fn today() -> Date { date("2027-01-06") }

pub fn ann() -> Customer {
  Customer {
    name: phrase("Ann Brown"),
    birth_date: date("1980-05-17"),
    address: phrase("1 High St"),
  }
}

// A recent document that agrees with all of Ann's details.
pub fn paper(id: Str, kind: Str, name: Str = "Ann Brown") -> Document {
  Document {
    id: DocumentId.read(id) else panic("that isn't blank"),
    kind: phrase(kind),
    name: phrase(name),
    birth_date: ann().birth_date,
    address: ann().address,
    issued: date("2026-12-01"),
  }
}

pub fn marriage(id: Str, former_name: Str, name: Str) -> Document {
  Document { ..paper(id, "marriage certificate", name), former_name: phrase(former_name) }
}

// What `decide` passes on to the functions that weigh the papers and look for sets.
pub fn customer_and_usable(policy: Policy, application: Application) -> (Customer, List<Document>) {
  respelled = application.respelled(policy.spelling)
  (respelled.customer, usable_documents(policy, respelled.documents, today()))
}

// Every character that Unicode has given a meaning.
pub fn every_char() -> List<Char> {
  var chars = List<Char>()
  for code in 0..=0x10ffff {
    char = Char.of(u32(code)) else continue
    if unicode.category(char) is not :unassigned | :private_use { chars.push(char) }
  }

  chars
}

// Pairs every letter with each of its forms in upper and lower case.
pub fn letters_in_other_cases() -> List<(Char, Text)> {
  every_char().filter(char => unicode.is_letter(char)).flat_map(char => {
    letter = "{char}"
    [unicode.upper(letter), unicode.lower(letter), unicode.lower_simple(letter)].map(
      other => (char, other)
    )
  })
}
