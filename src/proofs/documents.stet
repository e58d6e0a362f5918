part of documents

// The valid entries that don't repeat an earlier id, in order.
pub spec fn first_valid_entries(policy: Policy, documents: [Document], today: Date) -> [Document] {
  last = documents.last() else return []
  before = documents[..documents.size - 1]
  is_kept = is_valid(policy, last, today)
    and every earlier in before { earlier.id.key != last.id.key }
  first_valid_entries(policy, before, today) + if is_kept { [last] } else { [] }
}

pub proof fn invalid_entry_is_ignored(policy: Policy, documents: [Document], today: Date, at: Int) {
  require 0 <= at < documents.size
  require every other in documents {
    if other.id.key == documents[at].id.key { not is_valid(policy, other, today) }
  }

  claim first_valid_entries(policy, documents.without(at), today)
    == first_valid_entries(policy, documents, today)
  decreases documents.size

  last = documents.size - 1
  if at < last {
    invalid_entry_is_ignored(policy, documents[..last], today, at)
  }
}
