// Finds where a record of a change of name is missing.
import ./chains { chains_join, leads_to, leads_to_itself, names_leading_to }
import ./counting { counts, counts_for, linked_names_decide }
import ./documents { Customer, Document }
import ./evidence { is_proved, shows, weigh }
import ./policy { Policy }
import ./spelling { Phrase }

part proofs/gaps

// A name at which the customer's records stop short of the current name.
pub data Gap {
  name: Phrase,
  waiting: List<Size>,  // The positions of the documents that a record from this name brings in.
  proves_name: Bool,    // Whether that record would link, in full, a paper that proves the name.
}

// Whether the document doesn't count yet, and would with a record from this name.
pub spec fn waits_for(
  policy: Policy,
  customer: Customer,
  documents: [Document],
  document: Document,
  name: Phrase,
) -> Bool {
  counts_for(policy, documents, document, name.key)
    and not counts_for(policy, documents, document, customer.name.key)
}

pub spec fn lists_its_documents(
  policy: Policy,
  customer: Customer,
  documents: [Document],
  gap: Gap,
) -> Bool {
  gap.proves_name == documents.any(
    document => leads_to(policy, documents, document.name.key, gap.name.key)
      and shows(policy, customer, document, :name)
  )
    and every at, document in documents {
      gap.waiting.has(at) == waits_for(policy, customer, documents, document, gap.name)
    }
}

// Whether each gap is a name on one of the papers, which isn't linked and doesn't lead to another
// gap, and lists what waits on it.
spec fn are_chain_ends(
  policy: Policy,
  customer: Customer,
  documents: [Document],
  gaps: [Gap],
) -> Bool {
  (every gap in gaps {
    lists_its_documents(policy, customer, documents, gap)
      and documents.any(document => document.name == gap.name)
      and not leads_to(policy, documents, gap.name.key, customer.name.key)
      and gap.name.key != customer.name.key
  })
    and gaps.all_distinct(gap => gap.name.key)
    and every gap in gaps {
      every other in gaps {
        gap.name.key == other.name.key
          or not leads_to(policy, documents, gap.name.key, other.name.key)
      }
    }
}

// Whether a record from this name would bring in a paper that wouldn't count as a short form
// through a record for another of the gaps. If the name is still needed and this record would get
// it proved, the other has to as well.
spec fn is_worth_asking(
  policy: Policy,
  documents: [Document],
  gaps: [Gap],
  gap: Gap,
  needs_name: Bool,
) -> Bool {
  any at, document in documents {
    gap.waiting.has(at)
      and (if policy.takes_short_names(document.kind) {
        every other in gaps {
          other.name.key == gap.name.key
            or not other.waiting.has(at)
            or (needs_name and gap.proves_name and not other.proves_name)
        }
      })
  }
}

// Returns the names from which a record may be asked for. The documents have to be valid ones.
pub fn find_gaps(policy: Policy, customer: Customer, documents: [Document]) -> List<Gap> {
  claim are_chain_ends(policy, customer, documents, result)
  claim every gap in result {
    is_worth_asking(
      policy,
      documents,
      result,
      gap,
      not is_proved(policy, customer, documents, :name),
    )
  }

  // No paper is overlooked.
  claim every at, document in documents {
    counts_for(policy, documents, document, customer.name.key)
      or result.any(gap => gap.waiting.has(at))
  }

  // Nor is a way to prove the name. While no paper proves it, each one that could, and doesn't
  // count yet, comes in with a record that gets it proved.
  claim every at, document in documents {
    if not is_proved(policy, customer, documents, :name)
        and shows(policy, customer, document, :name)
        and not counts_for(policy, documents, document, customer.name.key) {
      result.any(gap => gap.waiting.has(at) and gap.proves_name)
    }
  }

  ends = find_chain_ends(policy, customer, documents)
  needs_name = weigh(policy, customer, documents).missing_facts.has(:name)
  var gaps = copy ends
  for done, end in ends {
    invariant gaps.all(gap => ends.has(gap)) and gaps.all_distinct(gap => gap.name.key)
    invariant every gap in gaps {
      if ends[..done].has(gap) { is_worth_asking(policy, documents, gaps, gap, needs_name) }
    }

    invariant every at in 0..documents.size {
      if ends.any(gap => gap.waiting.has(at)) { gaps.any(gap => gap.waiting.has(at)) }
    }

    invariant every at in 0..documents.size {
      if needs_name and ends.any(gap => gap.waiting.has(at) and gap.proves_name) {
        gaps.any(gap => gap.waiting.has(at) and gap.proves_name)
      }
    }

    if is_covered(policy, documents, gaps, end, needs_name) {
      spec before = gaps
      gaps.retain(gap => not gap.name.matches(end.name))
      proof still_worth_asking(policy, documents, gaps, before, needs_name)
    }
  }

  gaps
}

// Whether all that waits on this gap, if anything does, would come in through the others as short
// forms, with no way to prove the name lost. A short form of a short form is one too, so it's the
// papers in the gap's own name that settle this.
fn is_covered(
  policy: Policy,
  documents: [Document],
  gaps: [Gap],
  gap: Gap,
  needs_name: Bool,
) -> Bool {
  claim result == not is_worth_asking(policy, documents, gaps, gap, needs_name)

  supplies_name = needs_name and gap.proves_name
  gap.waiting.all(at => policy.takes_short_names(documents[at].kind))
    and gap.waiting.all(
      at => gaps.any(
        other => other.waiting.has(at)
          and not other.name.matches(gap.name)
          and (other.proves_name or not supplies_name)
      )
    )
}

// Only the ends of chains are gaps. With a passport in the name Smith and a record from Smith to
// Jones, what's missing is a record from Jones.
fn find_chain_ends(policy: Policy, customer: Customer, documents: [Document]) -> List<Gap> {
  claim are_chain_ends(policy, customer, documents, result)
  claim every document in documents {
    leads_to(policy, documents, document.name.key, customer.name.key)
      or result.any(gap => leads_to(policy, documents, document.name.key, gap.name.key))
  }

  linked = names_leading_to(policy, documents, customer.name.key)

  // Where records go in a circle, any name in it would do. The newest is the likeliest.
  var ends = List<(Phrase, Set<Text>)>()
  newest_first = documents.sorted_by(document => -document.issued.day_number())
  proof leads_to_itself(policy, documents)
  for at, document in newest_first {
    invariant every end in ends {
      documents.any(paper => paper.name == end.0) and not linked.has(end.0.key)
    }

    invariant every end in ends {
      every source: Text {
        end.1.has(source) == leads_to(policy, documents, source, end.0.key)
      }
    }

    invariant ends.all_distinct(end => end.0.key)
    invariant every end in ends {
      every other in ends {
        if leads_to(policy, documents, end.0.key, other.0.key) { end.0.key == other.0.key }
      }
    }

    invariant every done in newest_first[..at] {
      linked.has(done.name.key)
        or ends.any(end => leads_to(policy, documents, done.name.key, end.0.key))
    }

    name = document.name
    if linked.has(name.key) or ends.any(((_, sources)) => sources.has(name.key)) { continue }
    sources = names_leading_to(policy, documents, name.key)
    prove every done in newest_first {
      every end in ends {
        if leads_to(policy, documents, done.name.key, end.0.key) and sources.has(end.0.key) {
          leads_to(policy, documents, done.name.key, name.key)
        }
      }
    } by {
      chains_join(policy, documents, done.name.key, end.0.key, name.key)
    }

    ends.retain(((end, _)) => not sources.has(end.key))
    prove every end in ends { not leads_to(policy, documents, name.key, end.0.key) }
    prove every end in ends { not leads_to(policy, documents, end.0.key, name.key) }

    ends.push((name, sources))
  }

  proof linked_names_decide(policy, documents, linked, customer.name.key)
  counts_already = documents.map(document => counts(policy, document, linked))
  var gaps = List<Gap>()
  for done, (name, sources) in ends {
    invariant gaps.size == done and every i, gap in gaps {
      gap.name == ends[i].0 and lists_its_documents(policy, customer, documents, gap)
    }

    proof linked_names_decide(policy, documents, sources, name.key)
    var waiting = List<Size>()
    for at, document in documents {
      invariant every i in waiting { i < at }
      invariant every i in 0..at {
        waiting.has(i) == waits_for(policy, customer, documents, documents[i], name)
      }

      if not counts_already[at] and counts(policy, document, sources) { waiting.push(at) }
    }

    proves_name = documents.any(
      document => sources.has(document.name.key)
        and document.proves(:name, policy, customer, is_in_full: true)
    )
    gaps.push(Gap { name, waiting, proves_name })
  }

  gaps
}
