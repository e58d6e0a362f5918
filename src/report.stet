// Puts a decision into words for the staff at the counter.
import printf
import ./alternatives { Request }
import ./checklist { Decision, Shortfall }
import ./contradictions { Contradiction }
import ./documents { Customer, Document, Flaw }
import ./findings { Credit, Finding }
import ./policy { AgeLimit, Fact, Policy }

pub fn report(policy: Policy, customer: Customer, decision: Decision, findings: [Finding]) -> Text {
  var lines = match decision {
    :accepted(selection) => section(
      "ACCEPTED with {selection.points} of {policy.required_points} points. Rely on:",
      selection.documents.map(document => label(document)),
    )
    :incomplete(shortfall) => shortfall_lines(policy, customer, shortfall, findings)
    :referred(contradictions) => section(
      "REFER TO A PERSON, whatever the points:",
      contradictions.map(contradiction => contradiction_text(contradiction, customer)),
    )
  }

  // A referral leaves these out, so that a list of points isn't mistaken for a pass.
  if decision is not :referred(_) and not findings.is_empty() {
    lines.push("")
    lines += section("Presented:", findings.map(finding => finding_text(finding, customer)))
  }

  // A line break that was typed into a name mustn't start a line of the report.
  lines.map(line => printf.replace_control_chars(line) + "\n").join("")
}

fn section(heading: Str, items: [Text]) -> List<Text> {
  var lines: List<Text> = [heading]
  for item in items { lines.push("  {item}") }
  lines
}

fn shortfall_lines(
  policy: Policy,
  customer: Customer,
  shortfall: Shortfall,
  findings: [Finding],
) -> List<Text> {
  standing = shortfall.standing
  var heading = "NOT ENOUGH with {standing.points} of {policy.required_points} points."
  if not standing.missing_facts.is_empty() {
    heading += " Not yet proved: {facts_text(standing.missing_facts)}."
  }

  var sets = List<Text>()
  for at, alternative in shortfall.alternatives {
    requests = alternative.requests.map(request => request_text(request, customer, findings))
    sets.push("{at + 1}. {requests.join(" + ")}")
  }

  opening: List<Text> = [heading, ""]
  opening + section("{invitation(shortfall)}, in date and with current details:", sets)
}

fn invitation(shortfall: Shortfall) -> Str {
  if shortfall.needs_unavailable_type {
    "No set would do without a type that the customer can't bring. Any one of these would"
  } else {
    "Also bring any one of these sets"
  }
}

fn request_text(request: Request, customer: Customer, findings: [Finding]) -> Text {
  kind = request.kind
  has_one = findings.any(finding => finding.document.kind.matches(kind.name))
  var text = match (request.copies, has_one) {
    (1, false) => "{kind.name}"
    (1, true) => "another {kind.name}"
    (copies, false) => "{copies} x {kind.name}"
    (copies, true) => "another {copies} x {kind.name}"
  }

  if request.former_name is some(former) { text += " that links {former} to {customer.name}" }
  if kind.max_age is some(limit) { text += " (at most {age_text(limit)} old)" }
  text
}

fn age_text(limit: AgeLimit) -> Text {
  match limit {
    :days(days) => days.with_noun("day", "days")
    :months(months) => months.with_noun("month", "months")
    :years(years) => years.with_noun("year", "years")
  }
}

fn label(document: Document) -> Text { "{document.kind} {document.id}" }

fn contradiction_text(contradiction: Contradiction, customer: Customer) -> Text {
  match contradiction {
    :born_in_future => "the customer's birth date, {customer.birth_date}, is in the future"
    :other_birth_date(document) => {
      shown = document.birth_date else panic("a conflicting birth date is on the document")
      "{label(document)} gives the birth date {shown}, but the customer gave {customer.birth_date}"
    }
    :issued_before_birth(document) => "{label(document)} was issued before the customer's birth"
    :issued_in_future(document) => "{label(document)} has a date of issue in the future"
    :expires_before_issue(document) => "{label(document)} expires before it was issued"
    :entries_differ(document) => "{label(document)} was entered earlier with other details"
  }
}

fn finding_text(finding: Finding, customer: Customer) -> Text {
  document = finding.document
  verdict: Text = match finding.status {
    :counts(credit) => credit_text(credit, document)
    :repeated => "not counted, since it was entered earlier"
    :invalid(flaw) => "not counted, since {flaw_text(flaw)}"
    :name_not_linked =>
      "not counted, since no chain of records leads from {document.name} to {customer.name}"
  }

  advice = if finding.has_fuller_name { "; check the customer's full name" } else { "" }
  "{label(document)}: {verdict}{advice}"
}

fn credit_text(credit: Credit, document: Document) -> Text {
  var parts: List<Text> = [credit.points.with_noun("point", "points")]
  if credit.is_over_limit { parts.push("over the limit for its type") }
  match credit.name_form {
    :current => {}
    :former => parts.push("in the former name {document.name}")
    :short => parts.push("in the short form {document.name}")
  }

  facts = credit.facts.filter(fact => fact != :name_change)
  if not facts.is_empty() { parts.push("proves {facts_text(facts)}") }
  if credit.facts.has(:name_change) and document.former_name is some(former) {
    parts.push("records the change from {former}")
  }

  if credit.has_other_address { parts.push("shows another address") }
  parts.join("; ")
}

fn facts_text(facts: [Fact]) -> Text { facts.map(fact => fact.name.replace("_", " ")).join(", ") }

table flaw_text(flaw: Flaw) -> Str {
  :type_not_accepted => "its type isn't accepted"
  :not_yet_issued    => "its date of issue is in the future"
  :expired           => "it has expired"
  :too_old           => "it's too old"
  :no_name_change    => "it records no change of name"
}
