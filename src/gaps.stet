// Decides which names a record of a change of name may be asked from. Those are the *gaps*: the
// ends of the customer's chains, except any whose record would add nothing that another's wouldn't.
import ./chain_ends { ChainEnd, are_chain_ends, find_chain_ends }
import ./chains { leads_to, names_leading_to }
import ./counting { counts, counts_for, linked_names_decide }
import ./documents { Customer, Document }
import ./evidence { is_proved, shows }
import ./phrases { Phrase }
import ./policy { Policy }

part proofs/gaps

pub data Gap { name: Phrase, benefit: Benefit }

// What a record from some name to the current one would do for the customer.
pub data Benefit {
  waiting: List<Size>,  // The positions of the documents that would start to count.
  supplies_name: Bool,  // Whether her name isn't proved yet, and a paper in hand would prove it.
}

// Whether the document doesn't count yet, and would with a record from this name.
pub spec fn waits_for(
  policy: Policy,
  customer: Customer,
  documents: [Document],
  document: Document,
  name: Phrase,
) -> Bool {
  counts_for(policy, documents, document, name.key)
    and not counts_for(policy, documents, document, customer.name.key)
}

// Whether this is just what a record from the name would do.
pub spec fn Benefit.is_right_for(
  self,
  policy: Policy,
  customer: Customer,
  documents: [Document],
  name: Phrase,
) -> Bool {
  @supplies_name
      == (not is_proved(policy, customer, documents, :name)
        and documents.any(
          document => leads_to(policy, documents, document.name.key, name.key)
            and shows(policy, customer, document, :name)
        ))
    and every at, document in documents {
      @waiting.has(at) == waits_for(policy, customer, documents, document, name)
    }
}

// Whether this record would do something that the others wouldn't. It would if a paper that waits
// on it has to be in full. It also would if, for some paper that waits on it, each of the others
// either leaves that paper out or fails to supply the name as this one does.
spec fn Benefit.is_worth_asking(
  self,
  policy: Policy,
  documents: [Document],
  others: [Benefit],
) -> Bool {
  any at, document in documents {
    @waiting.has(at)
      and (if policy.takes_short_names(document.kind) {
        every other in others {
          not other.waiting.has(at) or (@supplies_name and not other.supplies_name)
        }
      })
  }
}

spec fn Gap.rivals(self, gaps: [Gap]) -> [Benefit] {
  gaps.filter(other => other.name.key != @name.key).map(other => other.benefit)
}

// The documents have to be valid ones.
pub fn find_gaps(policy: Policy, customer: Customer, documents: [Document]) -> List<Gap> {
  claim are_chain_ends(policy, documents, customer.name.key, result.map(gap => gap.name))
  claim every gap in result {
    gap.benefit.is_right_for(policy, customer, documents, gap.name)
  }

  claim every gap in result {
    gap.benefit.is_worth_asking(policy, documents, gap.rivals(result))
  }

  // No paper is overlooked.
  claim every at, document in documents {
    counts_for(policy, documents, document, customer.name.key)
      or result.any(gap => gap.benefit.waiting.has(at))
  }

  // Nor is a way to prove the name. While no paper proves it, each one that could, and doesn't
  // count yet, comes in with a record that gets it proved.
  claim every at, document in documents {
    if not is_proved(policy, customer, documents, :name)
        and shows(policy, customer, document, :name)
        and not counts_for(policy, documents, document, customer.name.key) {
      result.any(gap => gap.benefit.waiting.has(at) and gap.benefit.supplies_name)
    }
  }

  ends = find_chain_ends(policy, documents, customer.name.key)
  benefits = find_benefits(policy, customer, documents, ends)
  proof papers_wait_on_their_ends(policy, customer, documents, ends, benefits)

  // Only an end that hasn't been dropped can cover another, so no two are dropped for each other.
  var gaps = List<Gap>()
  for done, benefit in benefits {
    invariant every gap in gaps {
      any i in 0..done { gap.name == ends[i].name and gap.benefit == benefits[i] }
    }

    invariant gaps.all_distinct(gap => gap.name.key)
    invariant every gap in gaps {
      gap.benefit.is_worth_asking(policy, documents, gap.rivals(gaps) + benefits[done..])
    }

    invariant benefits[..done].all(earlier => is_kept(earlier, gaps, benefits[done..]))

    // Both of those still hold after this end, whether it's dropped or not.
    proof still_kept(benefits[..done], gaps, ends[done].name, benefits[done..])
    proof still_worth_asking(policy, documents, gaps, ends[done].name, benefits[done..])
    if not is_covered(policy, documents, benefit, gaps, benefits[done + 1..]) {
      gaps.push(Gap { name: ends[done].name, benefit })
    }
  }

  gaps
}

// Whether the customer loses nothing if this record isn't asked for. That's so if each paper that
// waits on it may be in a short form, and is covered by one of the gaps so far or a later end.
fn is_covered(
  policy: Policy,
  documents: [Document],
  benefit: Benefit,
  gaps: [Gap],
  later: [Benefit],
) -> Bool {
  claim result
    == not benefit.is_worth_asking(policy, documents, gaps.map(gap => gap.benefit) + later)

  benefit.waiting.all(at => policy.takes_short_names(documents[at].kind))
    and benefit.waiting.all(
      at => gaps.any(gap => gap.benefit.covers(benefit, at))
        or later.any(other => other.covers(benefit, at))
    )
}

// Whether this record would bring in the paper at that position, and would supply the name if the
// other would.
fn Benefit.covers(self, other: Benefit, at: Size) -> Bool {
  @waiting.has(at) and (@supplies_name or not other.supplies_name)
}

// Works out what a record from each end would do.
fn find_benefits(
  policy: Policy,
  customer: Customer,
  documents: [Document],
  ends: [ChainEnd],
) -> List<Benefit> {
  proved require every end in ends { end.has_its_sources(policy, documents) }
  claim result.size == ends.size
  claim every i, benefit in result {
    benefit.is_right_for(policy, customer, documents, ends[i].name)
  }

  linked = names_leading_to(policy, documents, customer.name.key)
  proof linked_names_decide(policy, documents, linked, customer.name.key)
  counts_already = documents.map(document => counts(policy, document, linked))
  is_name_proved = has_proof_of_name(policy, customer, documents, linked)
  prove is_name_proved == is_proved(policy, customer, documents, :name)

  var benefits = List<Benefit>()
  for done, end in ends {
    invariant benefits.size == done and every i, benefit in benefits {
      benefit.is_right_for(policy, customer, documents, ends[i].name)
    }

    proof linked_names_decide(policy, documents, end.sources, end.name.key)
    var waiting = List<Size>()
    for at, document in documents {
      invariant every i in waiting { i < at }
      invariant every i in 0..at {
        waiting.has(i) == waits_for(policy, customer, documents, documents[i], end.name)
      }

      if not counts_already[at] and counts(policy, document, end.sources) { waiting.push(at) }
    }

    supplies_name =
      not is_name_proved and has_proof_of_name(policy, customer, documents, end.sources)
    benefits.push(Benefit { waiting, supplies_name })
  }

  benefits
}

// Whether a paper whose type proves the name is in one of these names, in full.
fn has_proof_of_name(
  policy: Policy,
  customer: Customer,
  documents: [Document],
  names: Set<Text>,
) -> Bool {
  documents.any(
    document => names.has(document.name.key)
      and document.proves(:name, policy, customer, is_in_full: true)
  )
}
