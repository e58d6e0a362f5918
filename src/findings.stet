// Explains what each entry contributed, so that staff can see why a paper didn't help.
import time { Date }
import ./chains { leads_to, names_leading_to }
import ./checklist { Decision }
import ./counting { counting_documents, counts, counts_for, linked_names_decide, those_that_count }
import ./documents { Application, Customer, Document, Flaw, is_repeat, is_valid, usable_documents }
import ./evidence { attests, face_value }
import ./policy { DocumentType, Fact, Policy }
import ./short_forms { is_short_form, shortens }

pub data Finding {
  document: Document,
  status: Status,
  // The paper's name isn't linked, and the customer may have given only a short form of it.
  has_fuller_name: Bool = false,
}

pub type Status =
  | counts(Credit)
  | repeated  // An earlier entry has the same id.
  | invalid(Flaw)
  | name_not_linked  // Nor is it a short form that the paper's type allows.

// How the name on a paper that counts relates to the customer's. A short form may be of the current
// name or of a former one.
pub type NameForm = current | former | short

pub data Credit {
  points: Int,
  facts: List<Fact>,
  name_form: NameForm = :current,
  is_over_limit: Bool = false,  // Other documents took all the points that its type can give.
  has_other_address: Bool = false,
}

// Whether more of these documents are of this one's type than can earn points.
spec fn exceeds_limit(policy: Policy, document: Document, counting: [Document]) -> Bool {
  policy.find_type(document.kind) is some(kind)
    and kind.max_counted is some(most)
    and counting.count(other => other.kind.key == kind.name.key) > most
}

// Whether staff are told that the entry at this position counts only if it does, for no more than
// it's worth, and for less only if its type is over its limit.
spec fn is_truthful(
  finding: Finding,
  policy: Policy,
  respelled: Application,
  today: Date,
  usable: [Document],
  at: Int,
) -> Bool {
  document = respelled.documents.get(at) else return false
  should_count = (every before in 0..at {
    respelled.documents.get(before)?.id.key != document.id.key
  })
    and is_valid(policy, document, today)
    and counts_for(policy, usable, document, respelled.customer.name.key)

  :counts(credit) = finding.status else return not should_count
  should_count
    and credit.points == (if credit.is_over_limit { 0 } else { face_value(policy, document) })
    and (if credit.is_over_limit {
      exceeds_limit(policy, document, counting_documents(policy, respelled.customer, usable))
    })
    and (credit.name_form == :current) == (document.name.key == respelled.customer.name.key)
    and (credit.name_form != :short)
      == leads_to(policy, usable, document.name.key, respelled.customer.name.key)
    and credit.has_other_address
      == (document.address is some(address) and address.key != respelled.customer.address.key)
    and every fact: Fact {
      credit.facts.has(fact) == attests(policy, respelled.customer, usable, document, fact)
    }
}

// Whether the entry failed for lack of a chain, under a policy that takes short forms, and the
// customer's name is a short form of the one on it.
spec fn is_fuller(finding: Finding, policy: Policy, respelled: Application, at: Int) -> Bool {
  finding.status is :name_not_linked
    and policy.document_types.any(kind => kind.short_names)
    and respelled.documents.get(at) is some(document)
    and shortens(respelled.customer.name.key, document.name.key)
}

// Returns one finding for each entry, in the same order. The decision is what `decide` gave for
// them.
pub fn explain(
  policy: Policy,
  typed: Application,
  today: Date,
  decision: Decision,
) -> List<Finding> {
  claim result.map(finding => finding.document) == typed.documents
  claim every at, finding in result {
    respelled = typed.respelled(policy.spelling)
    usable = usable_documents(policy, respelled.documents, today)
    is_truthful(finding, policy, respelled, today, usable, at)
  }

  // Staff are told to check the customer's full name just when it may be why a paper failed.
  claim every at, finding in result {
    finding.has_fuller_name == is_fuller(finding, policy, typed.respelled(policy.spelling), at)
  }

  respelled = typed.respelled(policy.spelling)
  customer = respelled.customer
  usable = usable_documents(policy, respelled.documents, today)
  linked = names_leading_to(policy, usable, customer.name.key)
  proof linked_names_decide(policy, usable, linked, customer.name.key)
  spec counting = counting_documents(policy, customer, usable)
  var in_turn = those_that_count(policy, usable, linked)
  prove in_turn == counting

  // A type's points go first to the papers that are relied on, and then to the earliest.
  in_turn.sort_by(document => not is_relied_on(document, decision))

  var findings = List<Finding>()
  for at, document in respelled.documents {
    invariant findings.size == at

    // Each finding so far is about its own entry, and tells the truth of it.
    invariant every i, done in findings {
      done.document == typed.documents[i]
        and is_truthful(done, policy, respelled, today, usable, i)
        and done.has_fuller_name == is_fuller(done, policy, respelled, i)
    }

    status: Status = if is_repeat(respelled.documents, at) {
      :repeated
    } else if document.flaw(policy, today) is some(flaw) {
      :invalid(flaw)
    } else if not counts(policy, document, linked) {
      :name_not_linked
    } else {
      kind = policy.find_type(document.kind) else panic("a valid document has an accepted type")
      is_over_limit = comes_too_late(kind, document, in_turn)
      prove if is_over_limit { exceeds_limit(policy, document, counting) }
      name_form = name_form_of(document, customer, linked)
      prove (name_form != :short) == leads_to(policy, usable, document.name.key, customer.name.key)
      :counts(Credit {
        points: if is_over_limit { 0 } else { kind.points },
        facts: Fact.all.filter(
          fact => document.proves(fact, policy, customer, name_form != :short)
        ),
        name_form,
        is_over_limit,
        has_other_address: document.address is some(address)
          and not address.matches(customer.address),
      })
    }

    has_fuller_name = status is :name_not_linked
      and policy.document_types.any(kind => kind.short_names)
      and is_short_form(customer.name.key, document.name.key)
    finding = Finding { document: typed.documents[at], status, has_fuller_name }
    prove is_truthful(finding, policy, respelled, today, usable, at)
    findings.push(finding)
  }

  findings
}

// The document has to count, and `linked` is the names that lead to the customer's.
fn name_form_of(document: Document, customer: Customer, linked: Set<Text>) -> NameForm {
  if document.name.matches(customer.name) { return :current }
  if linked.has(document.name.key) { :former } else { :short }
}

fn is_relied_on(document: Document, decision: Decision) -> Bool {
  decision is :accepted(selection)
    and selection.documents.any(entry => entry.id.key == document.id.key)
}

// Whether the documents that are ahead of this one take all the points that its type can give.
fn comes_too_late(kind: DocumentType, document: Document, in_turn: [Document]) -> Bool {
  proved require document.kind.key == kind.name.key
  claim if result {
    kind.max_counted is some(most)
      and in_turn.count(other => other.kind.key == kind.name.key) > most
  }

  most = kind.max_counted else return false
  turn = in_turn.find(document) else panic("each document that counts has a turn")
  in_turn[..turn].count(ahead => ahead.kind.matches(kind.name)) >= most
}
