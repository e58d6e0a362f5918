import ./checklist { decide }
import ./model { model_short_forms, model_standing }
import ./samples { ann, as_printed_policy, date, paper, phrase, sample_policy, today }
import ./sketches { CaseSketch, EmptyRecordSketch }

fn findings_for(policy: Policy, application: Application) -> List<Finding> {
  explain(policy, application, today(), decide(policy, application, today()))
}

test "each entry is explained" {
  documents: List<Document> = [
    Document { ..paper("D1", "driving licence"), address: phrase("9 Old Rd") },
    paper("D2", "driving licence"),
    paper("d2", "driving licence"),
    Document { ..paper("P1", "passport"), expires: date("2026-12-31") },
    paper("B1", "birth certificate", "Ann Smith"),
  ]
  findings = findings_for(sample_policy(), Application { customer: ann(), documents })
  expected: List<Status> = [
    :counts(Credit { points: 40, facts: [:name, :birth_date], has_other_address: true }),
    :counts(Credit { points: 0, facts: [:name, :birth_date, :address], is_over_limit: true }),
    :repeated,
    :invalid(:expired),
    :name_not_linked,
  ]
  expect findings.map(finding => finding.status) == expected
}

test "recording no change of name comes after the other reasons, but before an unlinked name" {
  order = DocumentType {
    name: phrase("order"),
    points: 10,
    proves: [:name_change],
    max_age: :years(1),
  }

  policy = Policy { ..sample_policy(), document_types: sample_policy().document_types + [order] }
  documents: List<Document> = [
    paper("O1", "order"),
    paper("o-1", "order"),
    Document { ..paper("O2", "order"), expires: date("2026-12-31") },
    Document { ..paper("O3", "order"), issued: date("2026-01-05") },
    paper("O4", "order", "Ann Jones"),
  ]
  findings = findings_for(policy, Application { customer: ann(), documents })
  expected: List<Status> = [
    :invalid(:no_name_change),
    :repeated,
    :invalid(:expired),
    :invalid(:too_old),
    :invalid(:no_name_change),
  ]
  expect findings.map(finding => finding.status) == expected
}

fn points_shown(findings: [Finding]) -> Int {
  findings.sum(finding => if finding.status is :counts(credit) { credit.points } else { 0 })
}

test "the points of the entries add up to the total" (case: CaseSketch) {
  (policy, application) = case.build()
  findings = findings_for(policy, application)
  expect findings.map(finding => finding.document) == application.documents
  expect points_shown(findings) == model_standing(policy, application.documents).0
}

test "the points of the papers that are relied on add up to those that were accepted" (
  case: CaseSketch,
) {
  (policy, application) = case.build()
  :accepted(selection) = decide(policy, application, today()) else return
  relied_on =
    findings_for(policy, application).filter(finding => selection.documents.has(finding.document))
  expect points_shown(relied_on) == selection.points
}

test "a record of no change of name alters neither the decision nor any other entry's finding" (
  case: CaseSketch,
  record: EmptyRecordSketch,
  place: u8,
) {
  (policy, without) = case.build()
  at = place % (without.documents.size + 1)
  var with_record = copy without
  with_record.documents.insert(at, record.build(case))
  expect decide(policy, with_record, today()) == decide(policy, without, today())

  var findings = findings_for(policy, with_record)
  expect findings.remove(at).status == :invalid(:no_name_change)
  expect findings == findings_for(policy, without)
}

// Names that are easily taken for one another: J is the first letter of Jr, and Lee is both a
// middle name and a surname.
const forenames: List<Text> = ["Robert Lee", "Robert", "R", "J"]
const surnames: List<Text> = ["Smith", "Lee"]
const suffixes: List<Text> = ["", "Jr", "Sr", "II", "III"]

data Person { forenames: Text, surname: Text, suffix: Text }

fn everybody() -> List<Person> {
  forenames.flat_map(first => surnames.flat_map(surname => suffixes.map(suffix => Person {
    forenames: first,
    surname,
    suffix,
  })))
}

type Layout = in_order | comma_before_suffix | reversed | two_commas | suffix_with_surname

data Printing { layout: Layout, has_title: Bool }

fn Person.printed(self, printing: Printing) -> Text {
  first = if printing.has_title { "Mr {@forenames}" } else { @forenames }
  ending = if @suffix.is_empty() { "" } else { ", {@suffix}." }
  match printing.layout {
    :in_order => "{first} {@surname} {@suffix}"
    :comma_before_suffix => "{first} {@surname}{ending}"
    :reversed => "{@surname}, {first} {@suffix}"
    :two_commas => "{@surname}, {first}{ending}"
    :suffix_with_surname => "{@surname} {@suffix}, {first}"
  }
}

// How a bill in this person's name should count for the customer, if at all.
fn Person.form_for(self, customer: Person) -> NameForm? {
  if self == customer { return :current }
  is_short =
    model_short_forms("{customer.forenames} {customer.surname}").has("{@forenames} {@surname}")
  if is_short and @suffix == customer.suffix { :short } else { none }
}

test "whose bill it is doesn't depend on how the names are printed" (
  who: u8,
  stated: Printing,
  shown: Printing,
) {
  policy = as_printed_policy()
  people = everybody()
  customer = people[who % people.size]
  var application = Application { customer: ann(), documents: [] }
  application.customer.name = phrase(customer.printed(stated))
  for holder in people {
    application.documents = [paper("U1", "utility bill", holder.printed(shown))]
    status = findings_for(policy, application)[0].status
    form = if status is :counts(credit) { credit.name_form } else { none }
    expect (holder, form) == (holder, holder.form_for(customer))
  }
}
