// Decides which valid papers count. A name is *linked* if a chain of records leads from it, which
// is src/chains.stet's job. A paper *counts* if it's in a linked name, or in a short form of one
// that its type allows. So a paper may count though its name isn't linked.
import ./chains { changes_from, is_linked_by, leads_to, leads_to_with_more }
import ./documents { Customer, Document }
import ./policy { Policy }
import ./short_forms { is_short_form, shortens }

part proofs/counting

// Whether the document would count for somebody with the target name.
pub spec fn counts_for(
  policy: Policy,
  documents: [Document],
  document: Document,
  target: Str,
) -> Bool {
  leads_to(policy, documents, document.name.key, target)
    or (policy.find_type(document.kind) is some(kind) and kind.short_names and any full: Text {
      shortens(document.name.key, full) and leads_to(policy, documents, full, target)
    })
}

// The documents that count for the customer.
pub spec fn counting_documents(
  policy: Policy,
  customer: Customer,
  documents: [Document],
) -> [Document] {
  documents.filter(document => counts_for(policy, documents, document, customer.name.key))
}

// A type has to ask for short forms. Without that, a chain of records is the only way to count.
pub proof fn short_forms_are_opt_in(
  policy: Policy,
  documents: [Document],
  document: Document,
  target: Str,
) {
  require every kind in policy.document_types {
    if kind.name.key == document.kind.key { not kind.short_names }
  }

  claim counts_for(policy, documents, document, target)
    == leads_to(policy, documents, document.name.key, target)
}

// The same rule, for when the linked names have been found. `linked_names_decide` proves that it
// agrees with `counts_for`.
pub spec fn counts_given(policy: Policy, document: Document, linked: Set<Text>) -> Bool {
  opaque

  linked.has(document.name.key)
    or (policy.find_type(document.kind) is some(kind)
      and kind.short_names
      and any full in linked { shortens(document.name.key, full) })
}

// Whether the document counts, if these are the linked names.
pub fn counts(policy: Policy, document: Document, linked: Set<Text>) -> Bool {
  claim result == counts_given(policy, document, linked)

  linked.has(document.name.key)
    or (policy.takes_short_names(document.kind)
      and linked.any(full => is_short_form(document.name.key, full)))
}

// Returns the documents that count, in order, if these are the linked names.
pub fn those_that_count(
  policy: Policy,
  documents: [Document],
  linked: Set<Text>,
) -> List<Document> {
  claim result == documents.filter(document => counts_given(policy, document, linked))

  var counting = List<Document>()
  for document in documents {
    if counts(policy, document, linked) { counting.push(document) }
  }

  counting
}
