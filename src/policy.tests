import ./samples { date, phrase, sample_policy }

test "an age limit includes its last day" {
  (limit, issued, last_day, next_day) = each(
    (AgeLimit.days(90), "2026-10-08", "2027-01-06", "2027-01-07"),
    (AgeLimit.months(3), "2026-10-06", "2027-01-06", "2027-01-07"),
    (AgeLimit.months(3), "2026-11-30", "2027-02-28", "2027-03-01"),
    (AgeLimit.years(1), "2024-02-29", "2025-02-28", "2025-03-01"),
  )
  expect limit.allows(date(issued), date(last_day))
  expect not limit.allows(date(issued), date(next_day))
}

test "an age limit may run past the end of the calendar" {
  expect AgeLimit.years(1_000_000).allows(date("2020-01-01"), date("9999-12-31"))
}

test "a type is found by its name, and its points stop at its limit" {
  policy = sample_policy()
  bill = policy.find_type(phrase("Utility Bill")) else panic("the sample has it")
  expect [0, 1, 2, 3].map(count => bill.points_for(count)) == [0, 25, 50, 50]
  expect policy.find_type(phrase("library card")) is none
}

// Returns why a policy that asks for 100 points is refused, or none if it isn't.
fn refusal(kinds: [Str]) -> Text? {
  text = `{"required_points": 100, "document_types": [` + kinds.join(",") + "]}"
  _ = json.decode_strict<Policy>(text) catch e { return "{e}" }
  none
}

const card = `{"name": "card", "points": 1, "proves": ["name", "birth_date", "address"]}`

test "a policy that nobody could meet is refused" {
  expect refusal([card]) is none
  expect refusal([card.replace("}", `, "max_counted": 100}`)]) is none

  flawed = each(
    card.replace("}", `, "max_counted": 99}`),
    card.replace("1", "0"),
    card.replace(`, "address"`, ""),
    card.replace(`"address"`, `"address", "name_change"`),
  )
  expect refusal([flawed]) == "can't be met by a customer who has never changed their name"
}

test "a repeated type, a misspelled limit and negative points are refused" {
  expect refusal([card, card.replace("card", "CARD")]) == "lists a document type twice"
  expect refusal([card.replace("}", `, "max_aeg": {"days": 1}}`)]) is not none
  expect refusal([card.replace("1", "-1")]) == `"document_types[0].points": must be 0 to 1000000`
}
