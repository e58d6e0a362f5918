// Papers in a short form of a name: when they count, and which records are asked for.
import server/scenarios { CommandResult }
import ../main { no_set_line, run_on }
import ./inputs {
  application, as_printed, bill, birth_certificate, deed_poll, entry, expiring, full_name, licence,
  marriage_certificate, passport, plain, statement,
}

const name_papers = `["passport", "birth certificate", "driving licence"]`

fn smith_papers() -> List<Text> { [passport("Ann Marie Smith"), bill("Miss A Smith")] }

fn married_from(name: Str) -> Text {
  application(smith_papers() + [marriage_certificate(name, "Mrs Ann Marie Brown")])
}

test "a bill in a name that isn't a short form doesn't count" with scenarios {
  name = each("Marie Brown", "M Brown", "Mrs Brown", "AM Brown", "Ann L Brown", "Anne Brown")
  expect run_on(as_printed, application([passport(), bill(name)])).stdout
    .starts_with("NOT ENOUGH with 70 of 100 points. Not yet proved: address.\n")
}

test "a short form of a former name counts, but a record joins only the same name" with scenarios {
  stdout = """
    ACCEPTED with 105 of 100 points. Rely on:
      passport P1
      utility bill U1
      marriage certificate M1

    Presented:
      passport P1: 70 points; in the former name Ann Marie Smith; proves name, birth date
      utility bill U1: 25 points; in the short form Miss A Smith; proves address
      marriage certificate M1: 10 points; records the change from SMITH, Ann Marie

    """
  expect run_on(as_printed, married_from("SMITH, Ann Marie")) == CommandResult { stdout }
  expect run_on(as_printed, married_from("Ann Smith")).stdout
    .starts_with("NOT ENOUGH with 35 of 100 points. Not yet proved: name, birth date.\n")
}

test "a short form counts though only a record shows the full former name" with scenarios {
  stdout = """
    ACCEPTED with 110 of 100 points. Rely on:
      birth certificate B1
      marriage certificate M1
      utility bill U1
      utility bill U2

    Presented:
      birth certificate B1: 50 points; proves name, birth date
      marriage certificate M1: 10 points; records the change from Ann Marie Smith
      utility bill U1: 25 points; in the short form A Smith; proves address
      utility bill U2: 25 points; in the short form A Smith; proves address

    """
  entries = [
    birth_certificate(),
    marriage_certificate("Ann Marie Smith"),
    bill("A Smith"),
    bill("A Smith", id: "U2"),
  ]
  expect run_on(as_printed, application(entries)) == CommandResult { stdout }
}

test "a short form counts in full once a record links it" with scenarios {
  entries = [licence("Ann Brown"), bill(), bill(id: "U2"), deed_poll("Ann Brown")]
  ran = run_on(as_printed, application(entries))
  expect ran.stdout.starts_with("ACCEPTED with 100 of 100 points.") and ran.exit_code == 0
  expect ran.stdout.contains(
    "licence L1: 40 points; in the former name Ann Brown; proves name, birth date, address\n"
  )
}

test "short forms alone aren't enough" with scenarios {
  opening = """
    NOT ENOUGH with 110 of 100 points. Not yet proved: name.

    Also bring any one of these sets, in date and with current details:
      1. passport (at most 10 years old)
      2. birth certificate
      3. another driving licence

    Presented:
    """
  input = application([
    licence("Ann Brown"),
    bill("A Brown"),
    bill("A.M. Brown", id: "U2"),
    statement("BROWN, Dr Ann M"),
  ])
  expect run_on(as_printed, input).stdout.starts_with(opening)
}

test "staff are told to check a name that a paper shows more fully" with scenarios {
  (policy, stated, printed, advice) = each(
    (as_printed, "Ann Brown", full_name, "; check the customer's full name"),
    (as_printed, "Mrs Ann Brown", "BROWN, Ann M", "; check the customer's full name"),
    (as_printed, full_name, "Ann Brown", ""),
    (plain, "Ann Brown", full_name, ""),
  )
  input = application([passport(printed)], stated)
  reason = "no chain of records leads from {printed} to {stated}"
  stdout = run_on(policy, input).stdout
  expect stdout.starts_with("NOT ENOUGH with 0 of 100 points.")
  expect stdout.ends_with("  passport P1: not counted, since {reason}{advice}\n")
}

test "a fuller name isn't remarked on if the paper is linked, or has expired" with scenarios {
  linked: List<Text> = [passport(), deed_poll(full_name, "Ann Brown")]
  expired: List<Text> = [entry("P1", "passport", [expiring("2026-12-31")])]
  input = application(each(linked, expired), "Ann Brown")
  ran = run_on(as_printed, input)
  expect ran.exit_code == 1 and not ran.stdout.contains("full name")
}

test "one record is asked for, from the full former name" with scenarios {
  opening = """
    NOT ENOUGH with 0 of 100 points. Not yet proved: name, birth date, address.

    Also bring any one of these sets, in date and with current details:
      1. marriage certificate that links Ann Marie Smith to Ann Marie Brown
      2. deed poll that links Ann Marie Smith to Ann Marie Brown

    """
  input = application(smith_papers())
  ran = run_on(as_printed, input, alternatives: 1000)
  (sets, _) = ran.stdout.cut_text("Presented:")
  expect sets.starts_with(opening) and not sets.contains("A Smith")
}

test "a paper in a fuller name doesn't hide the record that would prove the name" with scenarios {
  with_list = """
    NOT ENOUGH with 50 of 100 points. Not yet proved: name, birth date.

    Also bring any one of these sets, in date and with current details:
      1. marriage certificate that links Ann Smith to Ann Marie Brown
      2. deed poll that links Ann Smith to Ann Marie Brown

    Presented:
    """
  without_list = """
    NOT ENOUGH with 50 of 100 points. Not yet proved: name, birth date.

    Also bring any one of these sets, in date and with current details:
      1. passport (at most 10 years old)
      2. birth certificate
      3. marriage certificate that links Ann Smith to Ann Marie Brown
      4. deed poll that links Ann Smith to Ann Marie Brown

    """
  entries = [licence("Ann Smith"), bill(), bill(id: "U2"), statement("Ann Marie Smith")]
  expect run_on(as_printed, application(entries, cannot_bring: name_papers)).stdout
    .starts_with(with_list)
  expect run_on(as_printed, application(entries)).stdout.starts_with(without_list)
}

test "a short form stays covered if the name is proved, or would be by the fuller one"
    with scenarios {
  by_fuller: List<Text> = [passport("Ann Marie Smith")]
  already: List<Text> = [statement("Ann Marie Smith"), birth_certificate()]
  entries = each(by_fuller, already) + [licence("Ann Smith")]
  stdout = run_on(as_printed, application(entries), alternatives: 100).stdout
  expect stdout.contains("links Ann Marie Smith") and not stdout.contains("links Ann Smith")
}

test "no record is asked for from a short form that counts already" with scenarios {
  input = application([licence("Ann Brown"), bill(), bill(id: "U2")], cannot_bring: name_papers)
  stdout = run_on(as_printed, input).stdout
  expect stdout.starts_with("NOT ENOUGH with 90 of 100 points. Not yet proved: name.\n")
  expect stdout.lines()[2] == no_set_line
}
