part of chains

proof fn one_link_more(policy: Policy, documents: [Document], at: Int, name: Str, target: Str) {
  require 0 <= at < documents.size, changes_from(policy, documents[at], name)
  require leads_to(policy, documents, documents[at].name.key, target)
  claim leads_to(policy, documents, name, target)

  prove every length: Length {
    if has_chain(policy, documents, documents[at].name.key, target, length.records) {
      leads_to(policy, documents, name, target)
    }
  } by {
    chain_leads(policy, documents, name, target, Length { records: max(length.records, 0) + 1 })
  }
}

proof fn chain_leads(
  policy: Policy,
  documents: [Document],
  name: Str,
  target: Str,
  length: Length,
) {
  require has_chain(policy, documents, name, target, length.records)
  claim leads_to(policy, documents, name, target)
}

proof fn no_chain_is_missed(
  policy: Policy,
  documents: [Document],
  names: Set<Text>,
  name: Str,
  target: Str,
  length: Int,
) {
  require names.has(target)
  require every record in documents {
    if names.has(record.name.key)
        and record.former_name is some(former)
        and changes_from(policy, record, former.key) {
      names.has(former.key)
    }
  }

  claim if has_chain(policy, documents, name, target, length) { names.has(name) }
  decreases max(length, 0)

  if length > 0 {
    prove every record in documents {
      if has_chain(policy, documents, record.name.key, target, length - 1) {
        names.has(record.name.key)
      }
    } by {
      no_chain_is_missed(policy, documents, names, record.name.key, target, length - 1)
    }
  }
}

// A chain that some documents make is still there among others that include them.
pub proof fn chains_are_kept(policy: Policy, few: [Document], many: [Document], target: Str) {
  require is_among(few, many)
  claim every name: Text {
    if leads_to(policy, few, name, target) { leads_to(policy, many, name, target) }
  }

  prove every name: Text {
    every length: Length {
      if has_chain(policy, few, name, target, length.records) {
        leads_to(policy, many, name, target)
      }
    }
  } by {
    chain_is_kept(policy, few, many, name, target, length.records)
  }
}

proof fn chain_is_kept(
  policy: Policy,
  few: [Document],
  many: [Document],
  name: Str,
  target: Str,
  length: Int,
) {
  require is_among(few, many), has_chain(policy, few, name, target, length)
  claim has_chain(policy, many, name, target, length)
  decreases max(length, 0)

  if name != target
      and few.first_where(
        record => changes_from(policy, record, name)
          and has_chain(policy, few, record.name.key, target, length - 1)
      ) is some(record) {
    chain_is_kept(policy, few, many, record.name.key, target, length - 1)
  }
}

pub proof fn leads_to_itself(policy: Policy, documents: [Document]) {
  claim every name: Text { leads_to(policy, documents, name, name) }
}

pub proof fn chains_join(
  policy: Policy,
  documents: [Document],
  name: Str,
  middle: Str,
  target: Str,
) {
  claim if leads_to(policy, documents, name, middle)
      and leads_to(policy, documents, middle, target) {
    leads_to(policy, documents, name, target)
  }

  prove every length: Length {
    if has_chain(policy, documents, name, middle, length.records)
        and leads_to(policy, documents, middle, target) {
      leads_to(policy, documents, name, target)
    }
  } by {
    chain_joins(policy, documents, name, middle, target, length.records)
  }
}

proof fn chain_joins(
  policy: Policy,
  documents: [Document],
  name: Str,
  middle: Str,
  target: Str,
  length: Int,
) {
  require has_chain(policy, documents, name, middle, length),
    leads_to(policy, documents, middle, target)
  claim leads_to(policy, documents, name, target)
  decreases max(length, 0)

  if name != middle
      and documents.find_where(
        record => changes_from(policy, record, name)
          and has_chain(policy, documents, record.name.key, middle, length - 1)
      ) is some(at) {
    chain_joins(policy, documents, documents[at].name.key, middle, target, length - 1)
    one_link_more(policy, documents, at, name, target)
  }
}

// What further documents in the target's own name add: each record links its former name.
pub proof fn leads_to_with_more(
  policy: Policy,
  documents: [Document],
  extra: [Document],
  name: Str,
  target: Str,
) {
  require every document in extra { document.name.key == target }
  claim leads_to(policy, documents + extra, name, target)
    == is_linked_by(policy, documents, extra, name, target)

  all = documents + extra
  chains_are_kept(policy, documents, all, target)
  prove every length: Length {
    if has_chain(policy, all, name, target, length.records) {
      is_linked_by(policy, documents, extra, name, target)
    }
  } by {
    chain_with_more(policy, documents, extra, name, target, length.records)
  }

  if extra.find_where(record => links(policy, documents, record, name)) is some(at)
      and extra[at].former_name is some(former) {
    chains_are_kept(policy, documents, all, former.key)
    one_link_more(policy, all, documents.size + at, former.key, target)
    chains_join(policy, all, name, former.key, target)
  }
}

pub spec fn links(policy: Policy, documents: [Document], record: Document, name: Str) -> Bool {
  record.former_name is some(former)
    and changes_from(policy, record, former.key)
    and leads_to(policy, documents, name, former.key)
}

pub spec fn is_linked_by(
  policy: Policy,
  documents: [Document],
  extra: [Document],
  name: Str,
  target: Str,
) -> Bool {
  leads_to(policy, documents, name, target)
    or extra.any(record => links(policy, documents, record, name))
}

proof fn chain_with_more(
  policy: Policy,
  documents: [Document],
  extra: [Document],
  name: Str,
  target: Str,
  length: Int,
) {
  require has_chain(policy, documents + extra, name, target, length)
  claim is_linked_by(policy, documents, extra, name, target)
  decreases max(length, 0)

  all = documents + extra
  chain_leads(policy, documents, name, name, Length { records: 0 })
  if name != target
      and all.find_where(
        record => changes_from(policy, record, name)
          and has_chain(policy, all, record.name.key, target, length - 1)
      ) is some(at) {
    if at < documents.size {
      next = documents[at].name.key
      chain_with_more(policy, documents, extra, next, target, length - 1)
      if extra.first_where(record => links(policy, documents, record, next)) is some(record)
          and record.former_name is some(former) {
        one_link_more(policy, documents, at, name, former.key)
      }
    }
  }
}
