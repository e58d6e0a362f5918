// When two entries are one paper.
import server/scenarios { CommandResult }
import ../main { run_on }
import ./inputs { application, as_printed, bill, birth_certificate, marriage_certificate, recently }

fn certificate_and_bills(first_id: Str, second: Str) -> Text {
  application([birth_certificate(), bill(id: first_id), second])
}

test "a bill counts once, with or without the zeros before its number" with scenarios {
  (first, second) = each(("00912", "912"), ("GAS-0912", "gas912"))
  stdout = run_on(as_printed, certificate_and_bills(first, bill(id: second))).stdout
  expect stdout.starts_with("NOT ENOUGH with 75 of 100 points.\n")
  expect stdout.ends_with("  utility bill {second}: not counted, since it was entered earlier\n")
}

test "entries that differ go to a person, with or without those zeros" with scenarios {
  stdout = """
    REFER TO A PERSON, whatever the points:
      utility bill 912 was entered earlier with other details

    """
  later = bill(id: "912").replace(recently, "2026-12-02")
  expect run_on(as_printed, certificate_and_bills("00912", later))
    == CommandResult { exit_code: 3, stdout }
}

test "other zeros, and the letter O, tell two bills apart" with scenarios {
  (first, second) = each(("9012", "912"), ("9120", "912"), ("GAS-0912", "GAS-O912"))
  expect run_on(as_printed, certificate_and_bills(first, bill(id: second))).stdout
    .starts_with("ACCEPTED with 100 of 100 points.")
}

test "papers of two types with one number go to a person" with scenarios {
  stdout = """
    REFER TO A PERSON, whatever the points:
      marriage certificate 077 was entered earlier with other details

    """
  entries = [birth_certificate(id: "77"), marriage_certificate("Ann Marie Smith", id: "077")]
  expect run_on(as_printed, application(entries)) == CommandResult { exit_code: 3, stdout }
}
