// What a customer brings to the counter, and whether each paper is valid when taken by itself.
import json { Json }
import time { Date }
import ./ids { DocumentId }
import ./phrases { Phrase }
import ./policy { Fact, Policy }
import ./spelling { Spelling }

part proofs/documents

// The details that the customer gives, which the documents have to establish.
pub data Customer { name: Phrase, birth_date: Date, address: Phrase }

// The details that are printed on one paper.
pub data Document {
  id: DocumentId,
  kind: Phrase,
  name: Phrase,  // On a record of a change of name, this is the new name.
  former_name: Phrase? = none,
  birth_date: Date? = none,
  address: Phrase? = none,
  issued: Date,
  expires: Date? = none,  // The last day on which it's valid.
}

pub data Application {
  customer: Customer,
  documents: List<Document>,
  cannot_bring: List<Phrase> = [],  // The types that the customer can't come back with.
}

pub Document is Json { kind as "type" }
pub Application is Json

// The customer's details, as they're compared under this spelling.
pub spec fn Customer.under(self, spelling: Spelling) -> Customer {
  Customer { ..self, name: spelling.as_name(@name), address: spelling.as_address(@address) }
}

// The spelling applies to both ends of a record, and not to an id or the name of a type.
pub spec fn Document.under(self, spelling: Spelling) -> Document {
  Document {
    ..self,
    name: spelling.as_name(@name),
    former_name: if @former_name is some(name) { spelling.as_name(name) } else { none },
    address: if @address is some(address) { spelling.as_address(address) } else { none },
  }
}

pub spec fn all_under(documents: [Document], spelling: Spelling) -> [Document] {
  documents.map(document => document.under(spelling))
}

// Gives each name and address the key that it has under the policy's spelling. The rules compare
// only keys, so `decide` and `explain` do this first, and pass on the result.
pub fn Application.respelled(self, spelling: Spelling) -> Application {
  claim result.customer == @customer.under(spelling)
  claim result.documents == all_under(@documents, spelling)

  customer = Customer {
    ..@customer,
    name: spelling.name(@customer.name),
    address: spelling.address(@customer.address),
  }

  documents = @documents.map(document => document.respelled(spelling))
  Application { ..self, customer, documents }
}

fn Document.respelled(self, spelling: Spelling) -> Document {
  claim result == @under(spelling)

  Document {
    ..self,
    name: spelling.name(@name),
    former_name: @former_name.map(name => spelling.name(name)),
    address: @address.map(address => spelling.address(address)),
  }
}

pub type Flaw = type_not_accepted | not_yet_issued | expired | too_old | no_name_change

// Whether the document is of an accepted type, and its dates allow it today.
pub spec fn is_in_date(policy: Policy, document: Document, today: Date) -> Bool {
  policy.find_type(document.kind) is some(kind)
    and document.issued <= today
    and (if document.expires is some(last_day) { today <= last_day })
    and (if kind.max_age is some(limit) { limit.allows(document.issued, today) })
}

// Whether the document is of a type that's a record, but records no change of name.
pub spec fn is_empty_record(policy: Policy, document: Document) -> Bool {
  policy.find_type(document.kind) is some(kind)
    and kind.proves.has(:name_change)
    and (document.former_name is none or document.former_name?.key == document.name.key)
}

pub spec fn is_valid(policy: Policy, document: Document, today: Date) -> Bool {
  is_in_date(policy, document, today) and not is_empty_record(policy, document)
}

// Returns why the document can't be used today, whoever it belongs to.
pub fn Document.flaw(self, policy: Policy, today: Date) -> Flaw? {
  claim (result is none) == is_valid(policy, self, today)

  kind = policy.find_type(@kind) else return :type_not_accepted
  if @issued > today { return :not_yet_issued }
  if @expires is some(last_day) and last_day < today { return :expired }
  if kind.max_age is some(limit) and not limit.allows(@issued, today) { return :too_old }
  if kind.is_record() and not @shows_name_change() { return :no_name_change }
  none
}

fn Document.shows_name_change(self) -> Bool {
  @former_name is some(former) and not former.matches(@name)
}

// Whether the document establishes this fact, provided that it's valid and is the customer's own.
// Its type has to prove the fact, and the paper has to show what the customer gave.
// `is_in_full` says that its name is the current one or a linked one, and not just a short form.
pub fn Document.proves(
  self,
  fact: Fact,
  policy: Policy,
  customer: Customer,
  is_in_full: Bool,
) -> Bool {
  kind = policy.find_type(@kind) else return false
  kind.proves.has(fact) and match fact {
    :name => is_in_full
    :birth_date => @birth_date == customer.birth_date
    :address => @address is some(address) and address.matches(customer.address)
    :name_change => @former_name is not none
  }
}

// Whether two entries differ in nothing but their spelling. A field that's added to Document later
// is compared too.
pub spec fn is_same_paper(a: Document, b: Document) -> Bool {
  a.id.key == b.id.key
    and a.kind.key == b.kind.key
    and a.name.key == b.name.key
    and a.former_name?.key == b.former_name?.key
    and a.address?.key == b.address?.key
    and a == Document {
      ..b,
      id: a.id,
      kind: a.kind,
      name: a.name,
      former_name: a.former_name,
      address: a.address,
    }
}

pub spec fn is_among(few: [Document], many: [Document]) -> Bool {
  every document in few {
    any other in many { is_same_paper(document, other) }
  }
}

// Whether the document at this position has the id of an earlier one.
pub fn is_repeat(documents: [Document], at: Size) -> Bool {
  require at < documents.size
  claim result == any before in 0..at { documents[before].id.key == documents[at].id.key }

  documents[..at].any(earlier => earlier.id.key == documents[at].id.key)
}

pub spec fn has_distinct_ids(documents: [Document]) -> Bool {
  every i in 0..documents.size {
    every j in 0..i { documents[i].id.key != documents[j].id.key }
  }
}

pub spec fn is_first_entry(documents: [Document], document: Document) -> Bool {
  documents.find_where(entry => entry.id.key == document.id.key) is some(at)
    and documents[at] == document
}

// Returns the valid documents, each of them once.
pub fn usable_documents(policy: Policy, documents: [Document], today: Date) -> List<Document> {
  claim result == first_valid_entries(policy, documents, today)
  claim has_distinct_ids(result) and result.size <= documents.size
  claim every document in result {
    documents.has(document) and is_valid(policy, document, today)
  }

  claim every document in result { is_first_entry(documents, document) }
  claim every at, document in documents {
    if is_valid(policy, document, today) and not is_repeat(documents, at) { result.has(document) }
  }

  var usable = List<Document>()
  for at, document in documents {
    invariant every kept in usable { documents[..at].has(kept) and is_valid(policy, kept, today) }

    if not is_repeat(documents, at) and document.flaw(policy, today) is none {
      usable.push(document)
    }
  }

  usable
}
