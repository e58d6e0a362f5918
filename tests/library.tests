// These tests see only what another project would.
import identity_checklist { Application, Phrase, Policy, decide, explain, report }
import json
import time { Date }

const policy_json: [u8] = embed "../examples/policy.json"
const as_printed: [u8] = embed "../examples/policy-as-printed.json"
const broken_chain: [u8] = embed "../examples/broken-chain.json"

test "a caller can decide a case, look inside the answer and print it" {
  policy = json.decode_strict<Policy>(policy_json)
  application = json.decode_strict<Application>(broken_chain)
  today = Date.read("2027-01-06") else panic("that's a date")

  decision = decide(policy, application, today, 2)
  expect decision is :incomplete(shortfall)
    and shortfall.alternatives.map(way => "{way.requests[0].kind.name}")
      == ["marriage certificate", "deed poll", "passport"]
  expect explain(policy, application, today, decision)[3].status == :invalid(:too_old)
  expect report(policy, application, today, decision).starts_with("NOT ENOUGH with 25 of 100")
}

test "a caller can tell that a paper counted as a short form" {
  policy = json.decode_strict<Policy>(as_printed)
  var application = json.decode_strict<Application>(broken_chain)
  application.documents[2].name = Phrase.read("Mrs A Brown") else panic("that isn't blank")
  today = Date.read("2027-01-06") else panic("that's a date")

  finding = explain(policy, application, today, decide(policy, application, today))[2]
  expect finding.document == application.documents[2]
  expect finding.status is :counts(credit) and credit.name_form == :short
}

test "a caller can tell that no set would do without a type that the customer can't bring" {
  policy = json.decode_strict<Policy>(policy_json)
  (names, is_needed) = each(
    (`["passport"]`, false),
    (
      `["driving licence", "marriage certificate", "deed poll", "passport", "birth certificate"]`,
      true,
    ),
  )
  var application = json.decode_strict<Application>(broken_chain)
  application.cannot_bring = json.decode_strict<List<Phrase>>(names)
  today = Date.read("2027-01-06") else panic("that's a date")

  decision = decide(policy, application, today)
  expect decision is :incomplete(shortfall) and shortfall.needs_unavailable_type == is_needed
  expect report(policy, application, today, decision).contains("No set would do") == is_needed
}
