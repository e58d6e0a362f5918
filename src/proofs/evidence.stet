part of evidence

pub proof fn no_points_count_twice(policy: Policy, customer: Customer, documents: [Document]) {
  claim points_earned(policy, customer, documents)
    <= documents.sum(document => face_value(policy, document))

  at_most_face_value(policy, linked_documents(policy, customer, documents))
}

proof fn at_most_face_value(policy: Policy, documents: [Document]) {
  claim total_points(policy, documents) <= documents.sum(document => face_value(policy, document))
  decreases documents.size

  if documents.last() is some(last) {
    others = documents[..documents.size - 1]
    at_most_face_value(policy, others)
    prove every kind in policy.document_types {
      type_points(kind, documents)
        <= type_points(kind, others) + if kind.name.key == last.kind.key { kind.points } else { 0 }
    }

    if policy.document_types.find_where(kind => kind.name.key == last.kind.key) is some(at) {
      sum_differs_at(
        policy.document_types,
        at,
        kind => type_points(kind, documents),
        kind => type_points(kind, others),
      )
    } else {
      sum_same(
        policy.document_types,
        kind => type_points(kind, documents),
        kind => type_points(kind, others),
      )
    }
  }
}
