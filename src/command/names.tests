// Names as they're printed, with titles, commas and suffixes.
import server/scenarios { CommandResult }
import ../main { run_on }
import ./inputs {
  application, as_printed, bill, birth_certificate, deed_poll, licence, passport, plain,
}

const junior = "Robert Smith, Jr."

fn junior_with_bills(first: Str, second: Str) -> Text {
  application([birth_certificate(junior), bill(first), bill(second, id: "U2")], junior)
}

test "papers count as they're printed, if the policy allows it" with scenarios {
  stdout = """
    ACCEPTED with 110 of 100 points. Rely on:
      passport P1
      driving licence L1

    Presented:
      passport P1: 70 points; proves name, birth date
      driving licence L1: 40 points; in the short form Mrs Ann M. Brown; proves birth date, address

    """
  input = application([
    passport("BROWN, Ann Marie"),
    licence("Mrs Ann M. Brown", "1 High Street, Leeds, LS14AB"),
  ])
  expect run_on(as_printed, input) == CommandResult { stdout }
  expect run_on(plain, input).stdout.starts_with("NOT ENOUGH with 0 of 100 points.")
}

test "another spelling of the customer's own name isn't a former name" with scenarios {
  input = application([passport("BROWN, Ann Marie")], "Dr Ann Marie Brown")
  expect run_on(as_printed, input).stdout
    .ends_with("passport P1: 70 points; proves name, birth date\n")
}

test "the spelling applies to both ends of a record, and to entries with one id" with scenarios {
  record = deed_poll("Miss Ann Marie Brown", "BROWN, Ann Marie")
  entries: List<Text> = [passport(), bill(), record]
  once = run_on(as_printed, application(entries)).stdout
  expect once.starts_with("NOT ENOUGH with 95 of 100 points.\n")
  expect once.ends_with("  deed poll DP1: not counted, since it records no change of name\n")

  repeat = bill(address: "1 High Street, Leeds LS14AB")
  expect run_on(as_printed, application(entries + [repeat])).stdout
    == once + "  utility bill U1: not counted, since it was entered earlier\n"
  expect run_on(as_printed, application(entries + [bill("A Brown")])).exit_code == 3
}

test "a junior isn't accepted on somebody else's bills" with scenarios {
  name = each("Mrs J Smith", "Robert Smith", "R Smith Sr")
  expect run_on(as_printed, junior_with_bills(name, name)).stdout
    .starts_with("NOT ENOUGH with 50 of 100 points. Not yet proved: address.\n")
}

test "a junior's own bills count as short forms" with scenarios {
  expect run_on(as_printed, junior_with_bills("R Smith Jr", "SMITH, Mr R, Jr.")).stdout
    .starts_with("ACCEPTED with 100 of 100 points.")
}

test "a junior's own papers count in full, wherever the commas are" with scenarios {
  name = each("Robert Smith Jr", "SMITH, Robert Jr", "Smith, Robert, Jr.", "SMITH JR, Robert")
  stdout = """
    ACCEPTED with 110 of 100 points. Rely on:
      passport P1
      driving licence L1

    Presented:
      passport P1: 70 points; proves name, birth date
      driving licence L1: 40 points; proves name, birth date, address

    """
  expect run_on(as_printed, application([passport(name), licence(name)], junior))
    == CommandResult { stdout }
}

test "a suffix isn't taken for the surname" with scenarios {
  name = "Robert Lee Smith Jr"
  expect run_on(as_printed, application([passport(name), bill("Robert Lee Jr")], name)).stdout
    .starts_with("NOT ENOUGH with 70 of 100 points. Not yet proved: address.\n")
}
