// Weighs documents together. Those that are passed in have to be valid, and each there only once.
import ./chains { chains_are_kept, leads_to, names_leading_to }
import ./counting { counting_documents, linked_names_decide, those_that_count }
import ./documents { Customer, Document, has_distinct_ids, is_among, is_same_paper }
import ./policy { DocumentType, Fact, Policy, required_facts }

part proofs/evidence

// What a set of documents adds up to.
pub data Standing { points: Int, missing_facts: List<Fact> }

pub spec fn type_points(kind: DocumentType, documents: [Document]) -> Int {
  kind.worth(documents.count(document => document.kind.key == kind.name.key))
}

pub spec fn total_points(policy: Policy, documents: [Document]) -> Int {
  policy.document_types.sum(kind => type_points(kind, documents))
}

// The points that the policy gives for this document's type.
pub spec fn face_value(policy: Policy, document: Document) -> Int {
  policy.find_type(document.kind)?.points else 0
}

// Whether the document's type proves the fact, and the paper shows what the customer gave.
pub spec fn shows(policy: Policy, customer: Customer, document: Document, fact: Fact) -> Bool {
  policy.find_type(document.kind) is some(kind) and kind.proves.has(fact) and match fact {
    :name => true
    :birth_date => document.birth_date == customer.birth_date
    :address => document.address?.key == customer.address.key
    :name_change => document.former_name is not none
  }
}

// What a document that counts proves, among these ones. A short form doesn't prove the name.
pub spec fn attests(
  policy: Policy,
  customer: Customer,
  documents: [Document],
  document: Document,
  fact: Fact,
) -> Bool {
  shows(policy, customer, document, fact)
    and (fact != :name or leads_to(policy, documents, document.name.key, customer.name.key))
}

pub spec fn is_proved(
  policy: Policy,
  customer: Customer,
  documents: [Document],
  fact: Fact,
) -> Bool {
  counting_documents(policy, customer, documents)
    .any(document => attests(policy, customer, documents, document, fact))
}

pub spec fn points_earned(policy: Policy, customer: Customer, documents: [Document]) -> Int {
  total_points(policy, counting_documents(policy, customer, documents))
}

// The rule for acceptance. Only the records among these same documents can link a former name.
pub spec fn establishes_identity(
  policy: Policy,
  customer: Customer,
  documents: [Document],
) -> Bool {
  points_earned(policy, customer, documents) >= policy.required_points
    and is_proved(policy, customer, documents, :name)
    and is_proved(policy, customer, documents, :birth_date)
    and is_proved(policy, customer, documents, :address)
}

pub spec fn is_standing(
  standing: Standing,
  policy: Policy,
  customer: Customer,
  documents: [Document],
) -> Bool {
  standing.points == points_earned(policy, customer, documents) and every fact: Fact {
    standing.missing_facts.has(fact)
      == (fact != :name_change and not is_proved(policy, customer, documents, fact))
  }
}

pub fn weigh(policy: Policy, customer: Customer, documents: [Document]) -> Standing {
  claim is_standing(result, policy, customer, documents)
  claim result.is_enough(policy) == establishes_identity(policy, customer, documents)

  linked = names_leading_to(policy, documents, customer.name.key)
  proof linked_names_decide(policy, documents, linked, customer.name.key)
  counting = those_that_count(policy, documents, linked)
  prove counting == counting_documents(policy, customer, documents)
  prove every fact: Fact {
    every document in counting {
      document.proves(fact, policy, customer, linked.has(document.name.key))
        == attests(policy, customer, documents, document, fact)
    }
  }

  missing_facts = required_facts.filter(
    fact => not counting.any(
      document => document.proves(fact, policy, customer, linked.has(document.name.key))
    )
  )
  Standing { points: add_points(policy, counting), missing_facts }
}

fn add_points(policy: Policy, documents: [Document]) -> Int {
  claim result == total_points(policy, documents)

  var points = 0
  for kind in policy.document_types {
    points += kind.points_for(documents.count(document => document.kind.matches(kind.name)))
  }

  points
}

pub fn Standing.is_enough(self, policy: Policy) -> Bool {
  @points >= policy.required_points and @missing_facts.is_empty()
}

// Whether the others wouldn't be enough without this document.
pub spec fn is_needed(
  policy: Policy,
  customer: Customer,
  documents: [Document],
  spare: Document,
) -> Bool {
  not establishes_identity(
    policy,
    customer,
    documents.filter(document => document.id.key != spare.id.key),
  )
}

// Narrows documents that are enough to a set that has none to spare, in the order they were given.
pub fn select(policy: Policy, customer: Customer, documents: [Document]) -> List<Document> {
  proved require establishes_identity(policy, customer, documents) and has_distinct_ids(documents)
  claim establishes_identity(policy, customer, result) and has_distinct_ids(result)
  claim every document in result { documents.has(document) }
  claim every spare in result { is_needed(policy, customer, result, spare) }

  // The weakest are tried first, so that a few strong documents remain. One pass is enough, since
  // a document that's needed now is still needed when there are fewer others.
  var chosen = copy documents
  weakest_first = documents.sorted_by(
    document => policy.find_type(document.kind)?.points
      else panic("a valid document has an accepted type")
  )
  for at, spare in weakest_first {
    invariant establishes_identity(policy, customer, chosen) and has_distinct_ids(chosen)
    invariant every tried in weakest_first[..at] {
      not chosen.has(tried) or is_needed(policy, customer, chosen, tried)
    }

    others = chosen.filter(document => document.id.key != spare.id.key)
    if weigh(policy, customer, others).is_enough(policy) {
      proof still_needed(policy, customer, others, chosen)
      chosen = others
    }
  }

  chosen
}
