// These tests run the real main on a simulated machine. This file has the three answers and the
// errors, and src/command has a file for each other subject.
import server/scenarios { CommandResult, run_command }
import ./command/inputs { as_printed, plain }

const readme: [u8] = embed "../README.md"
const accepted: [u8] = embed "../examples/accepted.json"
const broken_chain: [u8] = embed "../examples/broken-chain.json"

// The two ways in which a report introduces its sets.
pub const usual_line = "Also bring any one of these sets, in date and with current details:"

pub const no_set_line = "No set would do without a type that the customer can't bring. "
  + "Any one of these would, in date and with current details:"

// Runs the command on a new machine, whose only file is this policy.
fn run_with_policy(policy: [u8], arguments: Str, input: [u8] = []) -> CommandResult {
  var ran = CommandResult {}
  scenarios.run(main, autostart: false, files: [("policy.json", policy)], () => {
    ran = run_command(arguments, input)
  })

  ran
}

// Checks an application under a policy, on 2027-01-06.
pub fn run_on(policy: [u8], input: [u8], alternatives: Count? = none) -> CommandResult {
  option = alternatives.map(limit => "--alternatives {limit}") else ""
  run_with_policy(policy, "policy.json - --today 2027-01-06 {option}", input)
}

test "an accepted customer" with scenarios {
  stdout = """
    ACCEPTED with 115 of 100 points. Rely on:
      passport PA1234
      marriage certificate MC77
      deed poll DP12
      utility bill GAS-0912

    Presented:
      passport PA1234: 70 points; in the former name ANN SMITH; proves name, birth date
      marriage certificate MC77: 10 points; in the former name Ann Jones; records the change from Ann Smith
      deed poll DP12: 10 points; records the change from Ann Jones
      utility bill GAS-0912: 25 points; proves address
      bank statement ST-58: 20 points; shows another address

    """
  expect run_on(plain, accepted) == CommandResult { stdout }
}

test "a customer whose chain of names is broken" with scenarios {
  stdout = """
    NOT ENOUGH with 25 of 100 points. Not yet proved: name, birth date.

    Also bring any one of these sets, in date and with current details:
      1. another marriage certificate that links Ann Jones to Ann Brown
      2. deed poll that links Ann Jones to Ann Brown
      3. another passport (at most 10 years old) + birth certificate
      4. another passport (at most 10 years old) + driving licence
      5. another passport (at most 10 years old) + another utility bill (at most 3 months old)

    Presented:
      passport PA1234: not counted, since no chain of records leads from ANN SMITH to Ann Brown
      marriage certificate MC77: not counted, since no chain of records leads from Ann Jones to Ann Brown
      utility bill GAS-0912: 25 points; proves address
      bank statement ST-58: not counted, since it's too old

    """
  expect run_on(plain, broken_chain) == CommandResult { exit_code: 1, stdout }
}

test "README.md shows its example's files and report as they are" with scenarios {
  expect readme.contains(plain) and readme.contains(broken_chain)
  expect readme.contains("```text\n{run_on(plain, broken_chain).stdout}```")
}

test "a customer who has brought nothing" with scenarios {
  stdout = """
    NOT ENOUGH with 0 of 100 points. Not yet proved: name, birth date, address.

    Also bring any one of these sets, in date and with current details:
      1. passport (at most 10 years old) + driving licence
      2. passport (at most 10 years old) + utility bill (at most 3 months old) + birth certificate
      3. passport (at most 10 years old) + 2 x utility bill (at most 3 months old)

    """
  input = `{"customer": {"name": "A", "birth_date": "1980-05-17", "address": "B"}, "documents": []}`
  expect run_on(plain, input, alternatives: 3) == CommandResult { exit_code: 1, stdout }
}

test "a conflicting birth date" with scenarios {
  stdout = """
    REFER TO A PERSON, whatever the points:
      bank statement ST-58 gives the birth date 1980-07-15, but the customer gave 1980-05-17

    """
  input = accepted.replace(`"ST-58",`, `"ST-58", "birth_date": "1980-07-15",`)
  expect run_on(plain, input) == CommandResult { exit_code: 3, stdout }
}

test "typed text can't add a line to the report" with scenarios {
  input = broken_chain.replace("ST-58", `1\nACCEPTED`)
  expect run_on(plain, input).stdout.contains("statement 1\u{fffd}ACCEPTED")
}

test "bad input is an error, and never a decision" with scenarios {
  (original, changed, message) = each(
    (`"expires"`, `"expiry"`, `"documents[0]": line 4: the name at column 115 isn't allowed here`),
    ("2018-03-01", "2018-02-30", `"documents[0].issued": must be a date, such as 2026-01-02`),
    ("ANN SMITH", " ", `"documents[0].name": must not be blank`),
  )
  stderr = "identity-checklist: the application: {message}\n"
  expect run_on(plain, accepted.replace(original, changed))
    == CommandResult { exit_code: 2, stderr }
}

test "a missing file is an error" with scenarios {
  stderr = "identity-checklist: the policy: \"gone\": no such file or folder\n"
  expect run_with_policy(plain, "gone -") == CommandResult { exit_code: 2, stderr }
}

test "a bad option is an error, and never a decision" with scenarios {
  (option, message) = each(
    ("--alternatives 0", "--alternatives must be 1 to 1000000"),
    ("--today 2027-02-30", "--today must be a date, such as 2026-01-02"),
  )
  stderr = "identity-checklist: {message} (see --help)\n"
  expect run_with_policy(plain, "policy.json - {option}", accepted)
    == CommandResult { exit_code: 2, stderr }
}

test "a policy that's refused says what's wrong with it" with scenarios {
  (original, changed, message) = each(
    (
      `"deed poll",`,
      `"deed poll", "short_names": true,`,
      `"document_types[6]": is a record, so it can't have short_names`,
    ),
    (`"Rd"]`, `"Rd"], ["Saint", "ST."]`, `"spelling": lists an address word twice`),
    (`"Rd"`, `"Rd", "RD"`, `"spelling": lists an address word twice`),
    (`"Dr"`, `"Rt Hon"`, `"spelling.titles[4]": must be one word without digits`),
    (`"III"`, `"3rd"`, `"spelling.suffixes[3]": must be one word without digits`),
    (`"Rd"`, `"1st"`, `"spelling.address_words[1][1]": must be one word without digits`),
  )
  policy = as_printed.replace(original, changed)
  stderr = "identity-checklist: the policy: {message}\n"
  expect run_on(policy, accepted) == CommandResult { exit_code: 2, stderr }
}
