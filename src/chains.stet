// Follows changes of name. Names are given by their keys. The documents that are passed in have to
// be valid ones, since dates aren't looked at here.
import ./documents { Document, is_among }
import ./policy { Policy }

// Whether this is an accepted record of a change from the given name to its own.
pub spec fn changes_from(policy: Policy, record: Document, name: Str) -> Bool {
  record.former_name is some(former)
    and former.key == name
    and policy.find_type(record.kind) is some(kind)
    and kind.proves.has(:name_change)
}

// Whether at most this many records lead from the name to the target, each starting from the name
// that the one before it ended with.
pub spec fn has_chain(
  policy: Policy,
  documents: [Document],
  name: Str,
  target: Str,
  length: Int,
) -> Bool {
  decreases max(length, 0)

  if name == target { return true }
  if length <= 0 { return false }
  any record in documents {
    changes_from(policy, record, name)
      and has_chain(policy, documents, record.name.key, target, length - 1)
  }
}

// An `any` over Int stops at 64 bits, but the number in a spec's record has no limit.
pub spec data Length { records: Int }

pub spec fn leads_to(policy: Policy, documents: [Document], name: Str, target: Str) -> Bool {
  any length: Length { has_chain(policy, documents, name, target, length.records) }
}

// Returns the target, and every name from which an unbroken chain of accepted records leads to it.
pub fn names_leading_to(policy: Policy, documents: [Document], target: Str) -> Set<Text> {
  claim every name: Text {
    result.has(name) == leads_to(policy, documents, name, target)
  }

  var names = Set<Text>()
  names.add(target)
  proof chain_leads(policy, documents, target, target, Length { records: 0 })
  while next_link(policy, documents, names) is some(at) {
    invariant names.has(target)
    invariant every name in names { leads_to(policy, documents, name, target) }

    former = documents[at].former_name else panic("a link has a former name")
    proof one_link_more(policy, documents, at, former.key, target)
    names.add(former.key)
  }

  prove every name: Text {
    every length: Length {
      if has_chain(policy, documents, name, target, length.records) { names.has(name) }
    }
  } by {
    no_chain_is_missed(policy, documents, names, name, target, length.records)
  }

  names
}

// Finds a record of a change to one of these names, from a name that isn't among them.
fn next_link(policy: Policy, documents: [Document], names: Set<Text>) -> Size? {
  documents.find_where(record => {
    record.former_name is some(former)
      and names.has(record.name.key)
      and not names.has(former.key)
      and policy.find_type(record.kind) is some(kind)
      and kind.is_record()
  })
}

proof fn one_link_more(policy: Policy, documents: [Document], at: Int, name: Str, target: Str) {
  require 0 <= at < documents.size, changes_from(policy, documents[at], name)
  require leads_to(policy, documents, documents[at].name.key, target)
  claim leads_to(policy, documents, name, target)

  prove every length: Length {
    if has_chain(policy, documents, documents[at].name.key, target, length.records) {
      leads_to(policy, documents, name, target)
    }
  } by {
    chain_leads(policy, documents, name, target, Length { records: max(length.records, 0) + 1 })
  }
}

proof fn chain_leads(
  policy: Policy,
  documents: [Document],
  name: Str,
  target: Str,
  length: Length,
) {
  require has_chain(policy, documents, name, target, length.records)
  claim leads_to(policy, documents, name, target)
}

proof fn no_chain_is_missed(
  policy: Policy,
  documents: [Document],
  names: Set<Text>,
  name: Str,
  target: Str,
  length: Int,
) {
  require names.has(target)
  require every record in documents {
    if names.has(record.name.key)
        and record.former_name is some(former)
        and changes_from(policy, record, former.key) {
      names.has(former.key)
    }
  }

  claim if has_chain(policy, documents, name, target, length) { names.has(name) }
  decreases max(length, 0)

  if length > 0 {
    prove every record in documents {
      if has_chain(policy, documents, record.name.key, target, length - 1) {
        names.has(record.name.key)
      }
    } by {
      no_chain_is_missed(policy, documents, names, record.name.key, target, length - 1)
    }
  }
}

// A chain that some documents make is still there among others that include them.
pub proof fn chains_are_kept(policy: Policy, few: [Document], many: [Document], target: Str) {
  require is_among(few, many)
  claim every name: Text {
    if leads_to(policy, few, name, target) { leads_to(policy, many, name, target) }
  }

  prove every name: Text {
    every length: Length {
      if has_chain(policy, few, name, target, length.records) {
        leads_to(policy, many, name, target)
      }
    }
  } by {
    chain_is_kept(policy, few, many, name, target, length.records)
    chain_leads(policy, many, name, target, length)
  }
}

proof fn chain_is_kept(
  policy: Policy,
  few: [Document],
  many: [Document],
  name: Str,
  target: Str,
  length: Int,
) {
  require is_among(few, many), has_chain(policy, few, name, target, length)
  claim has_chain(policy, many, name, target, length)
  decreases max(length, 0)

  if name != target
      and few.first_where(
        record => changes_from(policy, record, name)
          and has_chain(policy, few, record.name.key, target, length - 1)
      ) is some(record) {
    chain_is_kept(policy, few, many, record.name.key, target, length - 1)
  }
}
