part of gaps

// Whether some paper needs this gap, even if all the later ends turn out to be gaps too.
spec fn stays_worth_asking(
  policy: Policy,
  documents: [Document],
  gaps: [Gap],
  later: [Benefit],
  gap: Gap,
) -> Bool {
  any at, document in documents {
    gap.benefit.waiting.has(at)
      and (if policy.takes_short_names(document.kind) {
        (every other in gaps {
          other.name.key == gap.name.key or not other.benefit.covers(gap.benefit, at)
        }) and every other in later { not other.covers(gap.benefit, at) }
      })
  }
}

// Whether the gaps so far and the later ends would do all that this record would.
spec fn is_kept(benefit: Benefit, gaps: [Gap], later: [Benefit]) -> Bool {
  every at in benefit.waiting {
    gaps.any(gap => gap.benefit.covers(benefit, at))
      or later.any(other => other.covers(benefit, at))
  }
}

// Each paper that doesn't count waits on the end of its own chain, which links it in full.
proof fn papers_wait_on_their_ends(
  policy: Policy,
  customer: Customer,
  documents: [Document],
  ends: [ChainEnd],
  benefits: [Benefit],
) {
  require benefits.size == ends.size
  require every i, benefit in benefits {
    benefit.is_right_for(policy, customer, documents, ends[i].name)
  }

  require every document in documents {
    leads_to(policy, documents, document.name.key, customer.name.key)
      or ends.any(end => leads_to(policy, documents, document.name.key, end.name.key))
  }

  claim every at, document in documents {
    if not counts_for(policy, documents, document, customer.name.key) {
      any benefit in benefits {
        benefit.waiting.has(at)
          and (if not is_proved(policy, customer, documents, :name)
              and shows(policy, customer, document, :name) {
                benefit.supplies_name
              })
      }
    }
  }
}
