part of gaps

// Whether the gaps so far and the later ends would do all that this record would.
spec fn is_kept(benefit: Benefit, gaps: [Gap], later: [Benefit]) -> Bool {
  every at in benefit.waiting {
    gaps.any(gap => gap.benefit.covers(benefit, at))
      or later.any(other => other.covers(benefit, at))
  }
}

// Nothing is lost if the first of the remaining ends joins the gaps, or is covered and dropped.
proof fn still_kept(earlier: [Benefit], gaps: [Gap], name: Phrase, remaining: [Benefit]) {
  spec later = remaining[1..]
  spec joined = gaps + [Gap { name, benefit: remaining[0] }]

  require remaining.size > 0, every benefit in earlier { is_kept(benefit, gaps, remaining) }

  claim is_kept(remaining[0], joined, later)
  claim every benefit in earlier { is_kept(benefit, joined, later) }
  claim every benefit in earlier {
    if is_kept(remaining[0], gaps, later) { is_kept(benefit, gaps, later) }
  }
}

// The gaps so far stay worth asking from, whether the first of the remaining ends joins them or
// not.
proof fn still_worth_asking(
  policy: Policy,
  documents: [Document],
  gaps: [Gap],
  name: Phrase,
  remaining: [Benefit],
) {
  spec later = remaining[1..]
  spec joined = gaps + [Gap { name, benefit: remaining[0] }]

  require remaining.size > 0
  require every gap in gaps {
    gap.benefit.is_worth_asking(policy, documents, gap.rivals(gaps) + remaining)
  }

  claim every gap in gaps {
    gap.benefit.is_worth_asking(policy, documents, gap.rivals(gaps) + later)
  } by {
    fewer_rivals(
      policy,
      documents,
      gap.benefit,
      gap.rivals(gaps) + later,
      gap.rivals(gaps) + remaining,
    )
  }

  claim every gap in joined {
    if remaining[0].is_worth_asking(policy, documents, gaps.map(other => other.benefit) + later) {
      gap.benefit.is_worth_asking(policy, documents, gap.rivals(joined) + later)
    }
  } by {
    before = if gaps.has(gap) {
      gap.rivals(gaps) + remaining
    } else {
      gaps.map(other => other.benefit) + later
    }

    fewer_rivals(policy, documents, gap.benefit, gap.rivals(joined) + later, before)
  }
}

proof fn fewer_rivals(
  policy: Policy,
  documents: [Document],
  benefit: Benefit,
  few: [Benefit],
  many: [Benefit],
) {
  require every other in few { many.has(other) }, benefit.is_worth_asking(policy, documents, many)
  claim benefit.is_worth_asking(policy, documents, few)
}

// Each paper that doesn't count waits on the end of its own chain, which links it in full.
proof fn papers_wait_on_their_ends(
  policy: Policy,
  customer: Customer,
  documents: [Document],
  ends: [ChainEnd],
  benefits: [Benefit],
) {
  require benefits.size == ends.size
  require every i, benefit in benefits {
    benefit.is_right_for(policy, customer, documents, ends[i].name)
  }

  require every document in documents {
    leads_to(policy, documents, document.name.key, customer.name.key)
      or ends.any(end => leads_to(policy, documents, document.name.key, end.name.key))
  }

  claim every at, document in documents {
    if not counts_for(policy, documents, document, customer.name.key) {
      any benefit in benefits {
        benefit.waiting.has(at)
          and (if not is_proved(policy, customer, documents, :name)
              and shows(policy, customer, document, :name) {
                benefit.supplies_name
              })
      }
    }
  }
}
