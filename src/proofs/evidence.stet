part of evidence

pub proof fn no_points_count_twice(policy: Policy, customer: Customer, documents: [Document]) {
  claim points_earned(policy, customer, documents)
    <= documents.sum(document => face_value(policy, document))

  at_most_face_value(policy, counting_documents(policy, customer, documents))
}

proof fn at_most_face_value(policy: Policy, documents: [Document]) {
  claim total_points(policy, documents) <= documents.sum(document => face_value(policy, document))
  decreases documents.size

  if documents.last() is some(last) {
    others = documents[..documents.size - 1]
    at_most_face_value(policy, others)
    prove every kind in policy.document_types {
      type_points(kind, documents)
        <= type_points(kind, others) + if kind.name.key == last.kind.key { kind.points } else { 0 }
    }

    if policy.document_types.find_where(kind => kind.name.key == last.kind.key) is some(at) {
      sum_differs_at(
        policy.document_types,
        at,
        kind => type_points(kind, documents),
        kind => type_points(kind, others),
      )
    }
  }
}

// Showing more papers never does any harm.
pub proof fn more_is_still_enough(
  policy: Policy,
  customer: Customer,
  few: [Document],
  many: [Document],
) {
  require is_among(few, many), has_distinct_ids(few), establishes_identity(policy, customer, few)
  claim establishes_identity(policy, customer, many)

  chains_are_kept(policy, few, many, customer.name.key)
  few_counting = counting_documents(policy, customer, few)
  many_counting = counting_documents(policy, customer, many)
  prove is_among(few_counting, many_counting)
  prove has_distinct_ids(few_counting)
  prove every kind in policy.document_types {
    type_points(kind, few_counting) <= type_points(kind, many_counting)
  } by {
    no_fewer_of_type(kind, few_counting, many_counting)
  }

  prove every fact: Fact {
    if is_proved(policy, customer, few, fact) { is_proved(policy, customer, many, fact) }
  }
}

proof fn no_fewer_of_type(kind: DocumentType, few: [Document], many: [Document]) {
  require is_among(few, many), has_distinct_ids(few)
  claim few.count(document => document.kind.key == kind.name.key)
    <= many.count(document => document.kind.key == kind.name.key)
  decreases few.size

  if few.last() is some(last) and many.find_where(other => is_same_paper(last, other)) is some(at) {
    no_fewer_of_type(kind, few[..few.size - 1], many.without(at))
  }
}

proof fn still_needed(policy: Policy, customer: Customer, few: [Document], many: [Document]) {
  require has_distinct_ids(few), every document in few { many.has(document) }
  claim every spare in few {
    if is_needed(policy, customer, many, spare) { is_needed(policy, customer, few, spare) }
  }

  prove every spare in few {
    if not is_needed(policy, customer, few, spare) { not is_needed(policy, customer, many, spare) }
  } by {
    more_is_still_enough(
      policy,
      customer,
      few.filter(document => document.id.key != spare.id.key),
      many.filter(document => document.id.key != spare.id.key),
    )
  }
}
