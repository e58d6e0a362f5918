// Which sets are listed, and how they're worded.
import server/scenarios { CommandResult }
import ../main { run_on }
import ./inputs {
  application, as_printed, birth_certificate, born, entry, home, living_at, statement,
}

test "a record is asked for only from a name on a paper, and may add just its points"
    with scenarios {
  ordinary_sets = """
    NOT ENOUGH with 90 of 100 points.

    Also bring any one of these sets, in date and with current details:
      1. passport (at most 10 years old)
      2. driving licence
      3. utility bill (at most 3 months old)

    """
  records = """
      4. marriage certificate that links Ann Marie Smith to Ann Marie Brown
      5. deed poll that links Ann Marie Smith to Ann Marie Brown

    """
  entries: List<Text> = [birth_certificate(), statement(), statement(id: "S2")]
  expect run_on(as_printed, application(entries)).stdout.starts_with("{ordinary_sets}\nPresented:")

  // Only two statements earn points, so this one would add nothing.
  third = statement("Ann Marie Smith", id: "S3")
  expect run_on(as_printed, application(entries + [third])).stdout
    .starts_with("{ordinary_sets}{records}\nPresented:")
}

test "one point and one year are in the singular" with scenarios {
  card = `"name": "card", "points": 1, "proves": ["name", "birth_date", "address"]`
  policy = `{"required_points": 2, "document_types": [{` + card + `, "max_age": {"years": 1}}]}`
  stdout = """
    NOT ENOUGH with 1 of 2 points.

    Also bring any one of these sets, in date and with current details:
      1. another card (at most 1 year old)

    Presented:
      card C1: 1 point; proves name, birth date, address

    """
  expect run_on(policy, application([entry("C1", "card", [born, living_at(home)])]))
    == CommandResult { exit_code: 1, stdout }
}
