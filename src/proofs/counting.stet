part of counting

// The names that lead to the target are all that's needed to tell which documents count.
pub proof fn linked_names_decide(
  policy: Policy,
  documents: [Document],
  linked: Set<Text>,
  target: Str,
) {
  require every name: Text {
    linked.has(name) == leads_to(policy, documents, name, target)
  }

  claim every document: Document {
    counts_given(policy, document, linked) == counts_for(policy, documents, document, target)
  }
}

// Whether this is a record from a name for which the document would count.
pub spec fn brings_in(
  policy: Policy,
  documents: [Document],
  record: Document,
  document: Document,
) -> Bool {
  record.former_name is some(former)
    and changes_from(policy, record, former.key)
    and counts_for(policy, documents, document, former.key)
}

// What further documents in the target's own name add: each record brings in the documents that
// would count for its former name.
pub proof fn counts_with_more(
  policy: Policy,
  documents: [Document],
  extra: [Document],
  document: Document,
  target: Str,
) {
  require every record in extra { record.name.key == target }
  claim counts_for(policy, documents + extra, document, target)
    == (counts_for(policy, documents, document, target)
      or extra.any(record => brings_in(policy, documents, record, document)))

  prove every name: Text {
    leads_to(policy, documents + extra, name, target)
      == is_linked_by(policy, documents, extra, name, target)
  } by {
    leads_to_with_more(policy, documents, extra, name, target)
  }
}
