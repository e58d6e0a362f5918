// Finds details that can't all be true. Every document is looked at, including those that wouldn't
// count: an expired passport with another birth date is still a reason to ask a person.
import time { Date }
import ./documents { Application, Document, is_same_paper }

pub type Contradiction =
  | born_in_future
  | other_birth_date(Document)
  | issued_before_birth(Document)
  | issued_in_future(Document)
  | expires_before_issue(Document)
  | entries_differ(Document)  // An earlier entry has the same id and other details.

pub spec fn is_consistent(application: Application, today: Date) -> Bool {
  born = application.customer.birth_date
  born <= today and every at, document in application.documents {
    (document.birth_date is none or document.birth_date == born)
      and born <= document.issued <= today
      and (if document.expires is some(last_day) { document.issued <= last_day })
      and every earlier in application.documents[..at] {
        if earlier.id.key == document.id.key { is_same_paper(earlier, document) }
      }
  }
}

// `entries` are the application's documents as they were typed, which is how they're returned.
pub fn find_contradictions(
  application: Application,
  entries: [Document],
  today: Date,
) -> List<Contradiction> {
  require entries.size == application.documents.size
  claim result.is_empty() == is_consistent(application, today)

  born = application.customer.birth_date
  var found = List<Contradiction>()
  if born > today { found.push(:born_in_future) }
  for at, document in application.documents {
    entry = entries[at]
    if document.birth_date is some(shown) and shown != born { found.push(:other_birth_date(entry)) }

    if document.issued < born { found.push(:issued_before_birth(entry)) }
    if document.issued > today { found.push(:issued_in_future(entry)) }
    if document.expires is some(last_day) and last_day < document.issued {
      found.push(:expires_before_issue(entry))
    }

    if application.documents[..at].any(
      earlier => earlier.id.key == document.id.key and not has_same_details(earlier, document)
    ) {
      found.push(:entries_differ(entry))
    }
  }

  found
}

fn has_same_details(a: Document, b: Document) -> Bool {
  claim if a.id.key == b.id.key { result == is_same_paper(a, b) }

  a.kind.matches(b.kind)
    and a.name.matches(b.name)
    and a.former_name?.key == b.former_name?.key
    and a.birth_date == b.birth_date
    and a.address?.key == b.address?.key
    and a.issued == b.issued
    and a.expires == b.expires
}
