// These tests run the real main on a simulated machine.
import server/scenarios { CommandResult, run_command }
import ./command/inputs {
  application, as_printed, bill, birth_certificate, born, deed_poll, entry, expiring, formerly,
  full_name, licence, marriage_certificate, passport, plain, recently, statement,
}

const accepted: [u8] = embed "../examples/accepted.json"
const broken_chain: [u8] = embed "../examples/broken-chain.json"

// Runs the command on a new machine, whose only file is this policy.
fn run_with_policy(policy: [u8], arguments: Str, input: [u8] = []) -> CommandResult {
  var ran = CommandResult {}
  scenarios.run(main, autostart: false, files: [("policy.json", policy)], () => {
    ran = run_command(arguments, input)
  })

  ran
}

// Checks an application under a policy, on 2027-01-06.
pub fn run_on(policy: [u8], input: [u8], alternatives: Count? = none) -> CommandResult {
  option = alternatives.map(limit => "--alternatives {limit}") else ""
  run_with_policy(policy, "policy.json - --today 2027-01-06 {option}", input)
}

test "an accepted customer" with scenarios {
  stdout = """
    ACCEPTED with 115 of 100 points. Rely on:
      passport PA1234
      marriage certificate MC77
      deed poll DP12
      utility bill GAS-0912

    Presented:
      passport PA1234: 70 points; in the former name ANN SMITH; proves name, birth date
      marriage certificate MC77: 10 points; in the former name Ann Jones; records the change from Ann Smith
      deed poll DP12: 10 points; records the change from Ann Jones
      utility bill GAS-0912: 25 points; proves address
      bank statement ST-58: 20 points; shows another address

    """
  expect run_on(plain, accepted) == CommandResult { stdout }
}

test "a customer whose chain of names is broken" with scenarios {
  stdout = """
    NOT ENOUGH with 25 of 100 points. Not yet proved: name, birth date.

    Also bring any one of these sets, in date and with current details:
      1. another marriage certificate that links Ann Jones to Ann Brown
      2. deed poll that links Ann Jones to Ann Brown
      3. another passport (at most 10 years old) + birth certificate
      4. another passport (at most 10 years old) + driving licence
      5. another passport (at most 10 years old) + another utility bill (at most 3 months old)

    Presented:
      passport PA1234: not counted, since no chain of records leads from ANN SMITH to Ann Brown
      marriage certificate MC77: not counted, since no chain of records leads from Ann Jones to Ann Brown
      utility bill GAS-0912: 25 points; proves address
      bank statement ST-58: not counted, since it's too old

    """
  expect run_on(plain, broken_chain) == CommandResult { exit_code: 1, stdout }
}

test "a customer who has brought nothing" with scenarios {
  stdout = """
    NOT ENOUGH with 0 of 100 points. Not yet proved: name, birth date, address.

    Also bring any one of these sets, in date and with current details:
      1. passport (at most 10 years old) + driving licence
      2. passport (at most 10 years old) + utility bill (at most 3 months old) + birth certificate
      3. passport (at most 10 years old) + 2 x utility bill (at most 3 months old)

    """
  input = `{"customer": {"name": "A", "birth_date": "1980-05-17", "address": "B"}, "documents": []}`
  expect run_on(plain, input, alternatives: 3) == CommandResult { exit_code: 1, stdout }
}

test "a conflicting birth date" with scenarios {
  stdout = """
    REFER TO A PERSON, whatever the points:
      bank statement ST-58 gives the birth date 1980-07-15, but the customer gave 1980-05-17

    """
  input = accepted.replace(`"ST-58",`, `"ST-58", "birth_date": "1980-07-15",`)
  expect run_on(plain, input) == CommandResult { exit_code: 3, stdout }
}

test "typed text can't add a line to the report" with scenarios {
  input = broken_chain.replace("ST-58", `1\nACCEPTED`)
  expect run_on(plain, input).stdout.contains("statement 1\u{fffd}ACCEPTED")
}

test "bad input is an error, and never a decision" with scenarios {
  (original, changed, message) = each(
    (`"expires"`, `"expiry"`, `"documents[0]": line 4: the name at column 115 isn't allowed here`),
    ("2018-03-01", "2018-02-30", `"documents[0].issued": must be a date, such as 2026-01-02`),
    ("ANN SMITH", " ", `"documents[0].name": must not be blank`),
  )
  stderr = "identity-checklist: the application: {message}\n"
  expect run_on(plain, accepted.replace(original, changed))
    == CommandResult { exit_code: 2, stderr }
}

test "a missing file is an error" with scenarios {
  stderr = "identity-checklist: the policy: \"gone\": no such file or folder\n"
  expect run_with_policy(plain, "gone -") == CommandResult { exit_code: 2, stderr }
}

test "a bad option is an error, and never a decision" with scenarios {
  (option, message) = each(
    ("--alternatives 0", "--alternatives must be 1 to 1000000"),
    ("--today 2027-02-30", "--today must be a date, such as 2026-01-02"),
  )
  stderr = "identity-checklist: {message} (see --help)\n"
  expect run_with_policy(plain, "policy.json - {option}", accepted)
    == CommandResult { exit_code: 2, stderr }
}

// The passport and the bill prove every fact, and are 5 points short.
fn passport_bill_and(record: Str) -> Text { application([passport(), bill(), record]) }

test "a deed poll that records no change of name earns no points" with scenarios {
  record = each(entry("DP1", "deed poll"), deed_poll("ANN-MARIE-BROWN"))
  ran = run_on(plain, passport_bill_and(record))
  expect ran.stdout.starts_with("NOT ENOUGH with 95 of 100 points.\n") and ran.exit_code == 1
  expect ran.stdout.ends_with("  deed poll DP1: not counted, since it records no change of name\n")
}

test "a real record earns its points, though no other paper is in the former name" with scenarios {
  opening = """
    ACCEPTED with 105 of 100 points. Rely on:
      passport P1
      utility bill U1
      deed poll DP1

    """
  ran = run_on(plain, passport_bill_and(deed_poll("Ann Smith")))
  expect ran.stdout.starts_with(opening) and ran.exit_code == 0
}

test "six deed polls from a name to itself add nothing to a licence" with scenarios {
  var entries: List<Text> = [licence()]
  for number in 1..=6 { entries.push(deed_poll(full_name, id: "DP{number}")) }

  ran = run_on(plain, application(entries))
  expect ran.stdout.starts_with("NOT ENOUGH with 40 of 100 points.\n") and ran.exit_code == 1
  expect ran.stdout.contains("  1. passport (at most 10 years old)\n")
}

test "nobody is asked to link a record of no change of name" with scenarios {
  stdout = """
    NOT ENOUGH with 95 of 100 points.

    Also bring any one of these sets, in date and with current details:
      1. birth certificate
      2. driving licence
      3. another utility bill (at most 3 months old)
      4. bank statement (at most 90 days old)

    Presented:
      passport P1: 70 points; proves name, birth date
      utility bill U1: 25 points; proves address
      deed poll DP1: not counted, since it records no change of name

    """
  input = passport_bill_and(deed_poll("Ann Jones", "Ann Jones"))
  expect run_on(plain, input) == CommandResult { exit_code: 1, stdout }
}

test "a record of no change of name is still searched for contradictions" with scenarios {
  stdout = """
    REFER TO A PERSON, whatever the points:
      deed poll DP1 gives the birth date 1980-05-18, but the customer gave 1980-05-17

    """
  input = passport_bill_and(entry("DP1", "deed poll", [`"birth_date": "1980-05-18"`]))
  expect run_on(plain, input) == CommandResult { exit_code: 3, stdout }
}

test "an expired record of no change of name is reported as expired" with scenarios {
  input = passport_bill_and(entry("DP1", "deed poll", [expiring("2026-12-31")]))
  expect run_on(plain, input).stdout.ends_with("deed poll DP1: not counted, since it has expired\n")
}

test "a record of no change proves no other fact, and takes no place under a limit" with scenarios {
  amended = `"name": "amended birth certificate", "points": 50, "max_counted": 1`
  proves = `"proves": ["name", "birth_date", "name_change"]`
  policy = plain.replace(`"document_types": [`, "\"document_types\": [\{{amended}, {proves}},")
  entries = [
    bill(),
    bill(id: "U2"),
    entry("AB1", "amended birth certificate", [born]),
    entry("AB2", "amended birth certificate", [born, formerly("Ann Smith")]),
  ]
  stdout = """
    ACCEPTED with 100 of 100 points. Rely on:
      utility bill U1
      utility bill U2
      amended birth certificate AB2

    Presented:
      utility bill U1: 25 points; proves address
      utility bill U2: 25 points; proves address
      amended birth certificate AB1: not counted, since it records no change of name
      amended birth certificate AB2: 50 points; proves name, birth date; records the change from Ann Smith

    """
  expect run_on(policy, application(entries[..3])).stdout
    .starts_with("NOT ENOUGH with 50 of 100 points. Not yet proved: name, birth date.\n")
  expect run_on(policy, application(entries)) == CommandResult { stdout }
}

test "a former name doesn't stop a paper that isn't a record from counting" with scenarios {
  input = application([licence(), entry("P1", "passport", [born, formerly(full_name)])])
  ran = run_on(plain, input)
  expect ran.stdout.starts_with("ACCEPTED with 110 of 100 points.") and ran.exit_code == 0
}

test "the spelling applies to both ends of a record, and to entries with one id" with scenarios {
  record = deed_poll("Miss Ann Marie Brown", "BROWN, Ann Marie")
  entries: List<Text> = [passport(), bill(), record]
  once = run_on(as_printed, application(entries)).stdout
  expect once.starts_with("NOT ENOUGH with 95 of 100 points.\n")
  expect once.ends_with("  deed poll DP1: not counted, since it records no change of name\n")

  repeat = bill(address: "1 High Street, Leeds LS14AB")
  expect run_on(as_printed, application(entries + [repeat])).stdout
    == once + "  utility bill U1: not counted, since it was entered earlier\n"
  expect run_on(as_printed, application(entries + [bill("A Brown")])).exit_code == 3
}

test "plain numbers in an address aren't run together" with scenarios {
  entries = [passport(), bill(address: "Flat 11, 2 High St")]
  stdout = run_on(as_printed, application(entries, address: "Flat 1, 12 High St")).stdout
  expect stdout.starts_with("NOT ENOUGH with 95 of 100 points. Not yet proved: address.\n")
  expect stdout.ends_with("  utility bill U1: 25 points; shows another address\n")
}

test "another spelling of the customer's own name isn't a former name" with scenarios {
  input = application([passport("BROWN, Ann Marie")], "Dr Ann Marie Brown")
  expect run_on(as_printed, input).stdout
    .ends_with("passport P1: 70 points; proves name, birth date\n")
}

test "a policy that's refused says what's wrong with it" with scenarios {
  (original, changed, message) = each(
    (
      `"deed poll",`,
      `"deed poll", "short_names": true,`,
      `"document_types[6]": is a record, so it can't have short_names`,
    ),
    (`"Rd"]`, `"Rd"], ["Saint", "ST."]`, `"spelling": lists an address word twice`),
    (`"Rd"`, `"Rd", "RD"`, `"spelling": lists an address word twice`),
    (`"Dr"`, `"Rt Hon"`, `"spelling.titles[4]": must be one word without digits`),
    (`"III"`, `"3rd"`, `"spelling.suffixes[3]": must be one word without digits`),
    (`"Rd"`, `"1st"`, `"spelling.address_words[1][1]": must be one word without digits`),
  )
  policy = as_printed.replace(original, changed)
  stderr = "identity-checklist: the policy: {message}\n"
  expect run_on(policy, accepted) == CommandResult { exit_code: 2, stderr }
}

test "papers count as they're printed, if the policy allows it" with scenarios {
  stdout = """
    ACCEPTED with 110 of 100 points. Rely on:
      passport P1
      driving licence L1

    Presented:
      passport P1: 70 points; proves name, birth date
      driving licence L1: 40 points; in the short form Mrs Ann M. Brown; proves birth date, address

    """
  input = application([
    passport("BROWN, Ann Marie"),
    licence("Mrs Ann M. Brown", "1 High Street, Leeds, LS14AB"),
  ])
  expect run_on(as_printed, input) == CommandResult { stdout }
  expect run_on(plain, input).stdout.starts_with("NOT ENOUGH with 0 of 100 points.")
}

test "a bill in a name that isn't a short form doesn't count" with scenarios {
  name = each("Marie Brown", "M Brown", "Mrs Brown", "AM Brown", "Ann L Brown", "Anne Brown")
  expect run_on(as_printed, application([passport(), bill(name)])).stdout
    .starts_with("NOT ENOUGH with 70 of 100 points. Not yet proved: address.\n")
}

fn smith_papers() -> List<Text> { [passport("Ann Marie Smith"), bill("Miss A Smith")] }

fn married_from(name: Str) -> Text {
  application(smith_papers() + [marriage_certificate(name, "Mrs Ann Marie Brown")])
}

test "a short form of a former name counts, but a record joins only the same name" with scenarios {
  stdout = """
    ACCEPTED with 105 of 100 points. Rely on:
      passport P1
      utility bill U1
      marriage certificate M1

    Presented:
      passport P1: 70 points; in the former name Ann Marie Smith; proves name, birth date
      utility bill U1: 25 points; in the short form Miss A Smith; proves address
      marriage certificate M1: 10 points; records the change from SMITH, Ann Marie

    """
  expect run_on(as_printed, married_from("SMITH, Ann Marie")) == CommandResult { stdout }
  expect run_on(as_printed, married_from("Ann Smith")).stdout
    .starts_with("NOT ENOUGH with 35 of 100 points. Not yet proved: name, birth date.\n")
}

test "short forms alone aren't enough" with scenarios {
  opening = """
    NOT ENOUGH with 110 of 100 points. Not yet proved: name.

    Also bring any one of these sets, in date and with current details:
      1. passport (at most 10 years old)
      2. birth certificate
      3. another driving licence

    Presented:
    """
  input = application([
    licence("Ann Brown"),
    bill("A Brown"),
    bill("A.M. Brown", id: "U2"),
    statement("BROWN, Dr Ann M"),
  ])
  expect run_on(as_printed, input).stdout.starts_with(opening)
}

test "one record is asked for, from the full former name" with scenarios {
  opening = """
    NOT ENOUGH with 0 of 100 points. Not yet proved: name, birth date, address.

    Also bring any one of these sets, in date and with current details:
      1. marriage certificate that links Ann Marie Smith to Ann Marie Brown
      2. deed poll that links Ann Marie Smith to Ann Marie Brown

    """
  input = application(smith_papers())
  ran = run_on(as_printed, input, alternatives: 1000)
  (sets, _) = ran.stdout.cut_text("Presented:")
  expect sets.starts_with(opening) and not sets.contains("A Smith")
}

test "staff are told to check a name that a paper shows more fully" with scenarios {
  (policy, stated, printed, advice) = each(
    (as_printed, "Ann Brown", full_name, "; check the customer's full name"),
    (as_printed, "Mrs Ann Brown", "BROWN, Ann M", "; check the customer's full name"),
    (as_printed, full_name, "Ann Brown", ""),
    (plain, "Ann Brown", full_name, ""),
  )
  input = application([passport(printed)], stated)
  reason = "no chain of records leads from {printed} to {stated}"
  stdout = run_on(policy, input).stdout
  expect stdout.starts_with("NOT ENOUGH with 0 of 100 points.")
  expect stdout.ends_with("  passport P1: not counted, since {reason}{advice}\n")
}

test "a fuller name isn't remarked on if the paper is linked, or has expired" with scenarios {
  linked: List<Text> = [passport(), deed_poll(full_name, "Ann Brown")]
  expired: List<Text> = [entry("P1", "passport", [expiring("2026-12-31")])]
  input = application(each(linked, expired), "Ann Brown")
  ran = run_on(as_printed, input)
  expect ran.exit_code == 1 and not ran.stdout.contains("full name")
}

const usual_line = "Also bring any one of these sets, in date and with current details:"

const no_set_line = "No set would do without a type that the customer can't bring. "
  + "Any one of these would, in date and with current details:"

test "a customer who can't get a passport is given other sets" with scenarios {
  stdout = """
    NOT ENOUGH with 0 of 100 points. Not yet proved: name, birth date, address.

    Also bring any one of these sets, in date and with current details:
      1. birth certificate + driving licence + utility bill (at most 3 months old)
      2. birth certificate + driving licence + bank statement (at most 90 days old)
      3. birth certificate + 2 x utility bill (at most 3 months old)
      4. birth certificate + utility bill (at most 3 months old) + 2 x bank statement (at most 90 days old)
      5. driving licence + 2 x utility bill (at most 3 months old) + bank statement (at most 90 days old)

    """
  sixth = "  6. driving licence + utility bill (at most 3 months old)"
    + " + 2 x bank statement (at most 90 days old)\n"
  input = application([], cannot_bring: `["Passport"]`)
  expect run_on(plain, input) == CommandResult { exit_code: 1, stdout }
  expect run_on(plain, input, alternatives: 10).stdout == stdout + sixth
}

test "fewer sets than the limit may be left" with scenarios {
  opening = """
    NOT ENOUGH with 50 of 100 points. Not yet proved: address.

    Also bring any one of these sets, in date and with current details:
      1. 2 x utility bill (at most 3 months old)
      2. utility bill (at most 3 months old) + 2 x bank statement (at most 90 days old)

    Presented:
    """
  input = application([birth_certificate()], cannot_bring: `["passport", "driving licence"]`)
  expect run_on(plain, input).stdout.starts_with(opening)
}

test "the extra set without a record is one that she can bring" with scenarios {
  opening = """
    NOT ENOUGH with 25 of 100 points. Not yet proved: name, birth date.

    Also bring any one of these sets, in date and with current details:
      1. marriage certificate that links Ann Marie Smith to Ann Marie Brown
      2. another passport (at most 10 years old) + birth certificate

    Presented:
    """
  entries = [passport("Ann Marie Smith"), bill()]
  input = application(entries, cannot_bring: `["deed poll", "driving licence"]`)
  expect run_on(plain, input, alternatives: 1).stdout.starts_with(opening)
}

test "every set that's left may need a record" with scenarios {
  entries = [licence(), statement("Ann Marie Smith"), statement("Ann Marie Jones", id: "S2")]
  smith = "that links Ann Marie Smith to Ann Marie Brown"
  jones = "that links Ann Marie Jones to Ann Marie Brown"
  opening = """
    NOT ENOUGH with 40 of 100 points.

    Also bring any one of these sets, in date and with current details:
      1. marriage certificate {smith} + marriage certificate {jones}
      2. marriage certificate {smith} + deed poll {jones}
      3. marriage certificate {jones} + deed poll {smith}
      4. deed poll {smith} + deed poll {jones}

    Presented:
    """
  input = application(entries, cannot_bring: `["passport", "birth certificate", "utility bill"]`)
  expect run_on(plain, input).stdout.starts_with(opening)
}

test "if no set would do, the report says so and lists the usual ones" with scenarios {
  list = each(
    `["passport", "birth certificate", "driving licence"]`,
    `["passport", "driving licence", "utility bill"]`,
  )
  usual = run_on(plain, application([])).stdout
  expect usual.lines()[2] == usual_line
  expect run_on(plain, application([], cannot_bring: list))
    == CommandResult { exit_code: 1, stdout: usual.replace(usual_line, no_set_line) }
}

test "a customer who has enough is accepted, whatever she can't bring" with scenarios {
  list = each(`["utility bill"]`, `["passport", "driving licence"]`)
  ran = run_on(plain, application([passport(), licence()], cannot_bring: list))
  expect ran.stdout.starts_with("ACCEPTED with 110 of 100 points.") and ran.exit_code == 0
}

test "a list that names none of the policy's types changes nothing" with scenarios {
  list = each("[]", `["library card", "library card"]`)
  expect run_on(plain, application([passport()], cannot_bring: list))
    == run_on(plain, application([passport()]))
}

test "what she can't bring has to be a list of names" with scenarios {
  (list, message) = each(
    (`"passport"`, `"cannot_bring": must be a list`),
    ("null", `"cannot_bring": is null`),
    (`[""]`, `"cannot_bring[0]": must not be blank`),
    (`["passport", " "]`, `"cannot_bring[1]": must not be blank`),
    ("[7]", `"cannot_bring[0]": must be a string`),
  )
  stderr = "identity-checklist: the application: {message}\n"
  expect run_on(plain, application([], cannot_bring: list))
    == CommandResult { exit_code: 2, stderr }
}

const junior = "Robert Smith, Jr."

fn junior_with_bills(first: Str, second: Str) -> Text {
  application([birth_certificate(junior), bill(first), bill(second, id: "U2")], junior)
}

test "a junior isn't accepted on somebody else's bills" with scenarios {
  name = each("Mrs J Smith", "Robert Smith", "R Smith Sr")
  expect run_on(as_printed, junior_with_bills(name, name)).stdout
    .starts_with("NOT ENOUGH with 50 of 100 points. Not yet proved: address.\n")
}

test "a junior's own bills count as short forms" with scenarios {
  expect run_on(as_printed, junior_with_bills("R Smith Jr", "SMITH, Mr R, Jr.")).stdout
    .starts_with("ACCEPTED with 100 of 100 points.")
}

test "a junior's own papers count in full, wherever the commas are" with scenarios {
  name = each("Robert Smith Jr", "SMITH, Robert Jr", "Smith, Robert, Jr.", "SMITH JR, Robert")
  stdout = """
    ACCEPTED with 110 of 100 points. Rely on:
      passport P1
      driving licence L1

    Presented:
      passport P1: 70 points; proves name, birth date
      driving licence L1: 40 points; proves name, birth date, address

    """
  expect run_on(as_printed, application([passport(name), licence(name)], junior))
    == CommandResult { stdout }
}

test "a suffix isn't taken for the surname" with scenarios {
  name = "Robert Lee Smith Jr"
  expect run_on(as_printed, application([passport(name), bill("Robert Lee Jr")], name)).stdout
    .starts_with("NOT ENOUGH with 70 of 100 points. Not yet proved: address.\n")
}

const name_papers = `["passport", "birth certificate", "driving licence"]`

test "a paper in a fuller name doesn't hide the record that would prove the name" with scenarios {
  with_list = """
    NOT ENOUGH with 50 of 100 points. Not yet proved: name, birth date.

    Also bring any one of these sets, in date and with current details:
      1. marriage certificate that links Ann Smith to Ann Marie Brown
      2. deed poll that links Ann Smith to Ann Marie Brown

    Presented:
    """
  without_list = """
    NOT ENOUGH with 50 of 100 points. Not yet proved: name, birth date.

    Also bring any one of these sets, in date and with current details:
      1. passport (at most 10 years old)
      2. birth certificate
      3. marriage certificate that links Ann Smith to Ann Marie Brown
      4. deed poll that links Ann Smith to Ann Marie Brown

    """
  entries = [licence("Ann Smith"), bill(), bill(id: "U2"), statement("Ann Marie Smith")]
  expect run_on(as_printed, application(entries, cannot_bring: name_papers)).stdout
    .starts_with(with_list)
  expect run_on(as_printed, application(entries)).stdout.starts_with(without_list)
}

test "a short form stays covered if the name is proved, or would be by the fuller one"
    with scenarios {
  by_fuller: List<Text> = [passport("Ann Marie Smith")]
  already: List<Text> = [statement("Ann Marie Smith"), birth_certificate()]
  entries = each(by_fuller, already) + [licence("Ann Smith")]
  stdout = run_on(as_printed, application(entries), alternatives: 100).stdout
  expect stdout.contains("links Ann Marie Smith") and not stdout.contains("links Ann Smith")
}

test "no record is asked for from a short form that counts already" with scenarios {
  input = application([licence("Ann Brown"), bill(), bill(id: "U2")], cannot_bring: name_papers)
  stdout = run_on(as_printed, input).stdout
  expect stdout.starts_with("NOT ENOUGH with 90 of 100 points. Not yet proved: name.\n")
  expect stdout.lines()[2] == no_set_line
}

fn certificate_and_bills(first_id: Str, second: Str) -> Text {
  application([birth_certificate(), bill(id: first_id), second])
}

test "a bill counts once, with or without the zeros before its number" with scenarios {
  (first, second) = each(("00912", "912"), ("GAS-0912", "gas912"))
  stdout = run_on(as_printed, certificate_and_bills(first, bill(id: second))).stdout
  expect stdout.starts_with("NOT ENOUGH with 75 of 100 points.\n")
  expect stdout.ends_with("  utility bill {second}: not counted, since it was entered earlier\n")
}

test "entries that differ go to a person, with or without those zeros" with scenarios {
  stdout = """
    REFER TO A PERSON, whatever the points:
      utility bill 912 was entered earlier with other details

    """
  later = bill(id: "912").replace(recently, "2026-12-02")
  expect run_on(as_printed, certificate_and_bills("00912", later))
    == CommandResult { exit_code: 3, stdout }
}

test "other zeros, and the letter O, tell two bills apart" with scenarios {
  (first, second) = each(("9012", "912"), ("9120", "912"), ("GAS-0912", "GAS-O912"))
  expect run_on(as_printed, certificate_and_bills(first, bill(id: second))).stdout
    .starts_with("ACCEPTED with 100 of 100 points.")
}

test "deed polls alone don't make up the points" with scenarios {
  var entries: List<Text> = [licence()]
  for number in 1..=6 { entries.push(deed_poll("Ann Smith", id: "DP{number}")) }

  stdout = run_on(each(plain, as_printed), application(entries)).stdout
  expect stdout.starts_with("NOT ENOUGH with 60 of 100 points.\n")
  expect stdout.count("0 points; over the limit for its type") == 4
}

test "a record that's over the limit still links names" with scenarios {
  opening = """
    ACCEPTED with 115 of 100 points. Rely on:
      passport P1
      utility bill U1
      marriage certificate M1
      marriage certificate M2
      marriage certificate M3

    """
  entries = [
    passport("Ann Marie Smith"),
    bill(),
    marriage_certificate("Ann Marie Smith", "Ann Marie Jones"),
    marriage_certificate("Ann Marie Jones", "Ann Marie Green", id: "M2"),
    marriage_certificate("Ann Marie Green", id: "M3"),
  ]
  expect run_on(each(plain, as_printed), application(entries)).stdout.starts_with(opening)
}

fn billed_at(address: Str, lives_at: Str) -> Text {
  entries = [birth_certificate(), bill(address: address), bill(address: address, id: "U2")]
  application(entries, address: lives_at)
}

test "another flat's bills don't prove the address" with scenarios {
  expect run_on(as_printed, billed_at("Apt B12, 3rd St", lives_at: "Apt B1, 23rd St")).stdout
    .starts_with("NOT ENOUGH with 100 of 100 points. Not yet proved: address.\n")
}

test "her own flat's bills do, and a postcode needn't come last" with scenarios {
  (address, lives_at) = each(
    ("Apt B1 23rd Street", "Apt B1, 23rd St"),
    ("1 High St, Leeds LS14AB, UK", "1 High St, Leeds LS1 4AB, UK"),
  )
  expect run_on(as_printed, billed_at(address, lives_at)).stdout
    .starts_with("ACCEPTED with 100 of 100 points.")
}
