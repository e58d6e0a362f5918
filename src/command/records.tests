// Records of a change of name: which earn points, and which link names.
import server/scenarios { CommandResult }
import ../main { run_on }
import ./inputs {
  application, as_printed, bill, born, deed_poll, entry, expiring, formerly, full_name, licence,
  marriage_certificate, passport, plain, recently,
}

// The passport and the bill prove every fact, and are 5 points short.
fn passport_bill_and(record: Str) -> Text { application([passport(), bill(), record]) }

test "a real record earns its points, though no other paper is in the former name" with scenarios {
  opening = """
    ACCEPTED with 105 of 100 points. Rely on:
      passport P1
      utility bill U1
      deed poll DP1

    """
  ran = run_on(plain, passport_bill_and(deed_poll("Ann Smith")))
  expect ran.stdout.starts_with(opening) and ran.exit_code == 0
}

test "a former name doesn't stop a paper that isn't a record from counting" with scenarios {
  input = application([licence(), entry("P1", "passport", [born, formerly(full_name)])])
  ran = run_on(plain, input)
  expect ran.stdout.starts_with("ACCEPTED with 110 of 100 points.") and ran.exit_code == 0
}

test "the records of a chain needn't be dated in order" with scenarios {
  entries = [
    passport("Ann Marie Smith"),
    bill(),
    marriage_certificate("Ann Marie Smith", "Ann Marie Jones"),
    deed_poll("Ann Marie Jones").replace(recently, "2010-06-01"),
  ]
  ran = run_on(as_printed, application(entries))
  expect ran.stdout.starts_with("ACCEPTED with 115 of 100 points.") and ran.exit_code == 0
}

fn with_certificate_until(last_day: Str) -> Text {
  record = entry("M1", "marriage certificate", [formerly("Ann Marie Smith"), expiring(last_day)])
  application([passport("Ann Marie Smith"), bill(), record])
}

test "a record links names until the end of the day on which it expires" with scenarios {
  expect run_on(as_printed, with_certificate_until("2027-01-06")).stdout
    .starts_with("ACCEPTED with 105 of 100 points.")

  stdout = run_on(as_printed, with_certificate_until("2027-01-05")).stdout
  expect stdout.starts_with("NOT ENOUGH with 25 of 100 points.")
  expect stdout.lines()[3]
    == "  1. another marriage certificate that links Ann Marie Smith to Ann Marie Brown"
}

test "a record that leads away from her name doesn't count, and doesn't stop her" with scenarios {
  entries = [passport(), licence(), deed_poll(full_name, to: "Ann Marie Green")]
  reason = "no chain of records leads from Ann Marie Green to Ann Marie Brown"
  ran = run_on(as_printed, application(entries))
  expect ran.stdout.starts_with("ACCEPTED with 110 of 100 points.") and ran.exit_code == 0
  expect ran.stdout.ends_with("  deed poll DP1: not counted, since {reason}\n")
}

test "deed polls alone don't make up the points" with scenarios {
  var entries: List<Text> = [licence()]
  for number in 1..=6 { entries.push(deed_poll("Ann Smith", id: "DP{number}")) }

  stdout = run_on(each(plain, as_printed), application(entries)).stdout
  expect stdout.starts_with("NOT ENOUGH with 60 of 100 points.\n")
  expect stdout.count("0 points; over the limit for its type") == 4
}

test "a record that's over the limit still links names" with scenarios {
  opening = """
    ACCEPTED with 115 of 100 points. Rely on:
      passport P1
      utility bill U1
      marriage certificate M1
      marriage certificate M2
      marriage certificate M3

    """
  entries = [
    passport("Ann Marie Smith"),
    bill(),
    marriage_certificate("Ann Marie Smith", "Ann Marie Jones"),
    marriage_certificate("Ann Marie Jones", "Ann Marie Green", id: "M2"),
    marriage_certificate("Ann Marie Green", id: "M3"),
  ]
  expect run_on(each(plain, as_printed), application(entries)).stdout.starts_with(opening)
}

test "a deed poll that records no change of name earns no points" with scenarios {
  record = each(entry("DP1", "deed poll"), deed_poll("ANN-MARIE-BROWN"))
  ran = run_on(plain, passport_bill_and(record))
  expect ran.stdout.starts_with("NOT ENOUGH with 95 of 100 points.\n") and ran.exit_code == 1
  expect ran.stdout.ends_with("  deed poll DP1: not counted, since it records no change of name\n")
}

test "six deed polls from a name to itself add nothing to a licence" with scenarios {
  var entries: List<Text> = [licence()]
  for number in 1..=6 { entries.push(deed_poll(full_name, id: "DP{number}")) }

  ran = run_on(plain, application(entries))
  expect ran.stdout.starts_with("NOT ENOUGH with 40 of 100 points.\n") and ran.exit_code == 1
  expect ran.stdout.contains("  1. passport (at most 10 years old)\n")
}

test "nobody is asked to link a record of no change of name" with scenarios {
  stdout = """
    NOT ENOUGH with 95 of 100 points.

    Also bring any one of these sets, in date and with current details:
      1. birth certificate
      2. driving licence
      3. another utility bill (at most 3 months old)
      4. bank statement (at most 90 days old)

    Presented:
      passport P1: 70 points; proves name, birth date
      utility bill U1: 25 points; proves address
      deed poll DP1: not counted, since it records no change of name

    """
  input = passport_bill_and(deed_poll("Ann Jones", "Ann Jones"))
  expect run_on(plain, input) == CommandResult { exit_code: 1, stdout }
}

test "a record of no change of name is still searched for contradictions" with scenarios {
  stdout = """
    REFER TO A PERSON, whatever the points:
      deed poll DP1 gives the birth date 1980-05-18, but the customer gave 1980-05-17

    """
  input = passport_bill_and(entry("DP1", "deed poll", [`"birth_date": "1980-05-18"`]))
  expect run_on(plain, input) == CommandResult { exit_code: 3, stdout }
}

test "an expired record of no change of name is reported as expired" with scenarios {
  input = passport_bill_and(entry("DP1", "deed poll", [expiring("2026-12-31")]))
  expect run_on(plain, input).stdout.ends_with("deed poll DP1: not counted, since it has expired\n")
}

test "a record of no change proves no other fact, and takes no place under a limit" with scenarios {
  amended = `"name": "amended birth certificate", "points": 50, "max_counted": 1`
  proves = `"proves": ["name", "birth_date", "name_change"]`
  policy = plain.replace(`"document_types": [`, "\"document_types\": [\{{amended}, {proves}},")
  entries = [
    bill(),
    bill(id: "U2"),
    entry("AB1", "amended birth certificate", [born]),
    entry("AB2", "amended birth certificate", [born, formerly("Ann Smith")]),
  ]
  stdout = """
    ACCEPTED with 100 of 100 points. Rely on:
      utility bill U1
      utility bill U2
      amended birth certificate AB2

    Presented:
      utility bill U1: 25 points; proves address
      utility bill U2: 25 points; proves address
      amended birth certificate AB1: not counted, since it records no change of name
      amended birth certificate AB2: 50 points; proves name, birth date; records the change from Ann Smith

    """
  expect run_on(policy, application(entries[..3])).stdout
    .starts_with("NOT ENOUGH with 50 of 100 points. Not yet proved: name, birth date.\n")
  expect run_on(policy, application(entries)) == CommandResult { stdout }
}
