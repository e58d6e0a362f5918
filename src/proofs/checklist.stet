part of checklist

proof fn no_selection_is_enough(
  policy: Policy,
  respelled: Application,
  today: Date,
  usable: [Document],
) {
  spec presented = respelled.documents

  require is_consistent(respelled, today)
  require not establishes_identity(policy, respelled.customer, usable)
  require every at, document in presented {
    if is_valid(policy, document, today) and not is_repeat(presented, at) { usable.has(document) }
  }

  claim every few: List<Document> {
    if has_distinct_ids(few)
        and few.all(document => presented.has(document) and is_valid(policy, document, today)) {
      not establishes_identity(policy, respelled.customer, few)
    }
  } by {
    if establishes_identity(policy, respelled.customer, few) {
      more_is_still_enough(policy, respelled.customer, few, usable)
    }
  }

  // The first entry for a paper stands in for its repeats.
  prove every document in presented {
    if is_valid(policy, document, today) {
      any other in usable { is_same_paper(document, other) }
    }
  } by {
    if presented.find_where(other => other.id.key == document.id.key) is some(first) {
      prove is_same_paper(document, presented[first]) and not is_repeat(presented, first)
      prove is_valid(policy, presented[first], today)
    }
  }
}

// Handing back the caller's own entries changes nothing but their keys.
proof fn entries_are_the_same_papers(policy: Policy, documents: [Document], entries: [Document]) {
  spec typed = first_entries(documents, entries)

  require has_distinct_ids(documents)
  require every document in documents {
    is_first_entry(all_under(entries, policy.spelling), document)
  }

  claim all_under(typed, policy.spelling) == documents
  claim typed.all(entry => entries.has(entry)) and has_distinct_ids(typed)
  claim typed.sum(entry => face_value(policy, entry))
    == documents.sum(document => face_value(policy, document))

  prove every document in documents {
    first_entry(document, entries).under(policy.spelling) == document
      and entries.has(first_entry(document, entries))
  }
}

proof fn new_ids_stay_distinct(
  policy: Policy,
  entries: [Document],
  usable: [Document],
  extra: [Document],
) {
  require has_distinct_ids(usable), has_distinct_ids(extra)
  require every document in usable { all_under(entries, policy.spelling).has(document) }
  require every document in extra { entries.all(entry => entry.id.key != document.id.key) }
  claim has_distinct_ids(usable + all_under(extra, policy.spelling))
}

proof fn fewer_are_consistent(many: Application, few: Application, today: Date, at: Size) {
  require at < many.documents.size, is_consistent(many, today)
  require few.customer == many.customer, few.documents == many.documents.without(at)
  claim is_consistent(few, today)
}

proof fn first_entries_are_kept(documents: [Document], entries: [Document], at: Size) {
  require at < entries.size, every document in documents { document.id.key != entries[at].id.key }
  claim first_entries(documents, entries.without(at)) == first_entries(documents, entries)
}
