// Explains what each entry contributed, so that staff can see why a paper didn't help.
import time { Date }
import ./chains { leads_to, names_leading_to }
import ./documents { Application, Document, Flaw, is_repeat, is_valid, usable_documents }
import ./evidence { face_value, shows }
import ./policy { Fact, Policy }

pub data Finding { document: Document, status: Status }

pub type Status =
  | counts(Credit)
  | repeated  // An earlier entry has the same id.
  | invalid(Flaw)
  | name_not_linked

pub data Credit {
  points: Int,
  facts: List<Fact>,
  is_over_limit: Bool = false,  // Earlier documents took all the points that its type can give.
  has_other_address: Bool = false,
}

// Whether staff are told that the entry at this position counts only if it does, and for no more
// than it's worth.
spec fn is_truthful(
  finding: Finding,
  policy: Policy,
  application: Application,
  today: Date,
  usable: [Document],
  at: Int,
) -> Bool {
  document = finding.document
  is_counted = (every before in 0..at {
    application.documents.get(before)?.id.key != document.id.key
  })
    and is_valid(policy, document, today)
    and leads_to(policy, usable, document.name.key, application.customer.name.key)

  :counts(credit) = finding.status else return not is_counted
  is_counted
    and credit.points == (if credit.is_over_limit { 0 } else { face_value(policy, document) })
    and every fact: Fact {
      credit.facts.has(fact) == shows(policy, application.customer, document, fact)
    }
}

// Returns one finding for each entry, in the same order.
pub fn explain(policy: Policy, application: Application, today: Date) -> List<Finding> {
  claim result.map(finding => finding.document) == application.documents
  claim every at, finding in result {
    is_truthful(
      finding,
      policy,
      application,
      today,
      usable_documents(policy, application.documents, today),
      at,
    )
  }

  customer = application.customer
  usable = usable_documents(policy, application.documents, today)
  names = names_leading_to(policy, usable, customer.name.key)

  var findings = List<Finding>(), counted = Map<Text, Int>()
  for at, document in application.documents {
    invariant findings.size == at
    invariant every i, finding in findings {
      finding.document == application.documents[i]
        and is_truthful(finding, policy, application, today, usable, i)
    }

    status: Status = if is_repeat(application.documents, at) {
      :repeated
    } else if document.flaw(policy, today) is some(flaw) {
      :invalid(flaw)
    } else if not names.has(document.name.key) {
      :name_not_linked
    } else {
      kind = policy.find_type(document.kind) else panic("a valid document has an accepted type")
      edit count = counted.get_or_insert(kind.name.key, 0)
      count += 1
      is_over_limit = kind.max_counted is some(most) and count > most
      :counts(Credit {
        points: if is_over_limit { 0 } else { kind.points },
        facts: Fact.all.filter(fact => document.proves(fact, policy, customer)),
        is_over_limit,
        has_other_address: document.address is some(address)
          and not address.matches(customer.address),
      })
    }

    findings.push(Finding { document, status })
  }

  findings
}
