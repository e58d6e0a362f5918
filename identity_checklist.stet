// Decides whether a customer's documents establish name, birth date and address. This is all that
// another project sees. The rules and their claims are in src/.

pub module

import time { Date }
import ./src/alternatives
import ./src/checklist
import ./src/contradictions
import ./src/documents
import ./src/evidence
import ./src/findings
import ./src/ids
import ./src/phrases
import ./src/policy as policies
import ./src/report as reports
import ./src/spelling

// What the organization accepts.
pub type Policy = policies.Policy
pub type DocumentType = policies.DocumentType
pub type AgeLimit = policies.AgeLimit
pub type Fact = policies.Fact
pub type Points = policies.Points
pub type Count = policies.Count
pub type Spelling = spelling.Spelling
pub type Word = spelling.Word

// What the customer brings.
pub type Application = documents.Application
pub type Customer = documents.Customer
pub type Document = documents.Document
pub type DocumentId = ids.DocumentId
pub type Phrase = phrases.Phrase

// What's decided.
pub type Decision = checklist.Decision
pub type Selection = checklist.Selection
pub type Shortfall = checklist.Shortfall
pub type Standing = evidence.Standing
pub type Alternative = alternatives.Alternative
pub type Request = alternatives.Request
pub type Contradiction = contradictions.Contradiction

// What each entry contributed.
pub type Finding = findings.Finding
pub type Status = findings.Status
pub type Credit = findings.Credit
pub type NameForm = findings.NameForm
pub type Flaw = documents.Flaw

pub const default_alternatives = checklist.default_alternatives

// Accepts the customer, lists sets of documents to bring back, or refers the case to a person. If
// the shortest `max_alternatives` sets all need a record, one more is listed that doesn't, if the
// customer can bring one.
pub fn decide(
  policy: Policy,
  application: Application,
  today: Date,
  max_alternatives: Count = default_alternatives,
) -> Decision {
  checklist.decide(policy, application, today, max_alternatives)
}

// Says what each entry contributed to the decision, in the order of the entries.
pub fn explain(
  policy: Policy,
  application: Application,
  today: Date,
  decision: Decision,
) -> List<Finding> {
  findings.explain(policy, application, today, decision)
}

// Puts the decision into words for the staff at the counter.
pub fn report(policy: Policy, application: Application, today: Date, decision: Decision) -> Text {
  reports.report(
    policy,
    application.customer,
    decision,
    explain(policy, application, today, decision),
  )
}
