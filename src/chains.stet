// Follows changes of name. A name is *linked* to a target if an unbroken chain of records leads
// from it to the target, and the target is linked to itself. Names are given by their keys. The
// documents that are passed in have to be valid ones, since dates aren't looked at here.
import ./documents { Document, is_among }
import ./policy { Policy }

part proofs/chains

// Whether this is an accepted record of a change from the given name to its own.
pub spec fn changes_from(policy: Policy, record: Document, name: Str) -> Bool {
  record.former_name is some(former)
    and former.key == name
    and policy.find_type(record.kind) is some(kind)
    and kind.proves.has(:name_change)
}

// Whether at most this many records lead from the name to the target, each starting from the name
// that the one before it ended with.
pub spec fn has_chain(
  policy: Policy,
  documents: [Document],
  name: Str,
  target: Str,
  length: Int,
) -> Bool {
  decreases max(length, 0)

  if name == target { return true }
  if length <= 0 { return false }
  any record in documents {
    changes_from(policy, record, name)
      and has_chain(policy, documents, record.name.key, target, length - 1)
  }
}

// An `any` over Int stops at 64 bits, but the number in a spec's record has no limit.
pub spec data Length { records: Int }

pub spec fn leads_to(policy: Policy, documents: [Document], name: Str, target: Str) -> Bool {
  any length: Length { has_chain(policy, documents, name, target, length.records) }
}

// Returns the target, and every name from which an unbroken chain of accepted records leads to it.
pub fn names_leading_to(policy: Policy, documents: [Document], target: Str) -> Set<Text> {
  claim every name: Text {
    result.has(name) == leads_to(policy, documents, name, target)
  }

  var names = Set<Text>()
  names.add(target)
  while next_link(policy, documents, names) is some(at) {
    invariant names.has(target)
    invariant every name in names { leads_to(policy, documents, name, target) }

    former = documents[at].former_name else panic("a link has a former name")
    proof one_link_more(policy, documents, at, former.key, target)
    names.add(former.key)
  }

  prove every name: Text {
    every length: Length {
      if has_chain(policy, documents, name, target, length.records) { names.has(name) }
    }
  } by {
    no_chain_is_missed(policy, documents, names, name, target, length.records)
  }

  names
}

// Finds a record of a change to one of these names, from a name that isn't among them.
fn next_link(policy: Policy, documents: [Document], names: Set<Text>) -> Size? {
  documents.find_where(record => {
    record.former_name is some(former)
      and names.has(record.name.key)
      and not names.has(former.key)
      and policy.find_type(record.kind) is some(kind)
      and kind.is_record()
  })
}
