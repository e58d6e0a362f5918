// The types that a customer can't come back with.
import server/scenarios { CommandResult }
import ../main { no_set_line, run_on, usual_line }
import ./inputs { application, bill, birth_certificate, licence, passport, plain, statement }

test "a customer who can't get a passport is given other sets" with scenarios {
  stdout = """
    NOT ENOUGH with 0 of 100 points. Not yet proved: name, birth date, address.

    Also bring any one of these sets, in date and with current details:
      1. birth certificate + driving licence + utility bill (at most 3 months old)
      2. birth certificate + driving licence + bank statement (at most 90 days old)
      3. birth certificate + 2 x utility bill (at most 3 months old)
      4. birth certificate + utility bill (at most 3 months old) + 2 x bank statement (at most 90 days old)
      5. driving licence + 2 x utility bill (at most 3 months old) + bank statement (at most 90 days old)

    """
  sixth = "  6. driving licence + utility bill (at most 3 months old)"
    + " + 2 x bank statement (at most 90 days old)\n"
  input = application([], cannot_bring: `["Passport"]`)
  expect run_on(plain, input) == CommandResult { exit_code: 1, stdout }
  expect run_on(plain, input, alternatives: 10).stdout == stdout + sixth
}

test "fewer sets than the limit may be left" with scenarios {
  opening = """
    NOT ENOUGH with 50 of 100 points. Not yet proved: address.

    Also bring any one of these sets, in date and with current details:
      1. 2 x utility bill (at most 3 months old)
      2. utility bill (at most 3 months old) + 2 x bank statement (at most 90 days old)

    Presented:
    """
  input = application([birth_certificate()], cannot_bring: `["passport", "driving licence"]`)
  expect run_on(plain, input).stdout.starts_with(opening)
}

test "the extra set without a record is one that she can bring" with scenarios {
  opening = """
    NOT ENOUGH with 25 of 100 points. Not yet proved: name, birth date.

    Also bring any one of these sets, in date and with current details:
      1. marriage certificate that links Ann Marie Smith to Ann Marie Brown
      2. another passport (at most 10 years old) + birth certificate

    Presented:
    """
  entries = [passport("Ann Marie Smith"), bill()]
  input = application(entries, cannot_bring: `["deed poll", "driving licence"]`)
  expect run_on(plain, input, alternatives: 1).stdout.starts_with(opening)
}

test "every set that's left may need a record" with scenarios {
  entries = [licence(), statement("Ann Marie Smith"), statement("Ann Marie Jones", id: "S2")]
  smith = "that links Ann Marie Smith to Ann Marie Brown"
  jones = "that links Ann Marie Jones to Ann Marie Brown"
  opening = """
    NOT ENOUGH with 40 of 100 points.

    Also bring any one of these sets, in date and with current details:
      1. marriage certificate {smith} + marriage certificate {jones}
      2. marriage certificate {smith} + deed poll {jones}
      3. marriage certificate {jones} + deed poll {smith}
      4. deed poll {smith} + deed poll {jones}

    Presented:
    """
  input = application(entries, cannot_bring: `["passport", "birth certificate", "utility bill"]`)
  expect run_on(plain, input).stdout.starts_with(opening)
}

test "if no set would do, the report says so and lists the usual ones" with scenarios {
  list = each(
    `["passport", "birth certificate", "driving licence"]`,
    `["passport", "driving licence", "utility bill"]`,
  )
  usual = run_on(plain, application([])).stdout
  expect usual.lines()[2] == usual_line
  expect run_on(plain, application([], cannot_bring: list))
    == CommandResult { exit_code: 1, stdout: usual.replace(usual_line, no_set_line) }
}

test "a customer who has enough is accepted, whatever she can't bring" with scenarios {
  list = each(`["utility bill"]`, `["passport", "driving licence"]`)
  ran = run_on(plain, application([passport(), licence()], cannot_bring: list))
  expect ran.stdout.starts_with("ACCEPTED with 110 of 100 points.") and ran.exit_code == 0
}

test "a list that names none of the policy's types changes nothing" with scenarios {
  list = each("[]", `["library card", "library card"]`)
  expect run_on(plain, application([passport()], cannot_bring: list))
    == run_on(plain, application([passport()]))
}

test "what she can't bring has to be a list of names" with scenarios {
  (list, message) = each(
    (`"passport"`, `"cannot_bring": must be a list`),
    ("null", `"cannot_bring": is null`),
    (`[""]`, `"cannot_bring[0]": must not be blank`),
    (`["passport", " "]`, `"cannot_bring[1]": must not be blank`),
    ("[7]", `"cannot_bring[0]": must be a string`),
  )
  stderr = "identity-checklist: the application: {message}\n"
  expect run_on(plain, application([], cannot_bring: list))
    == CommandResult { exit_code: 2, stderr }
}
