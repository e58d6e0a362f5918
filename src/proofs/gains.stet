// An offer adds no more to a larger set of picks than it does to a smaller one. The search relies
// on this to drop offers, and to say how many more documents a plan needs at the least.
part of offers

pub spec fn Prospects.gain(self, picks: [Offer], offer: Offer) -> Int {
  @points_with(picks + [offer]) - @points_with(picks)
}

pub spec fn Prospects.supplies(self, picks: [Offer], offer: Offer, fact: Fact) -> Bool {
  @lacks(picks, fact) and not @lacks(picks + [offer], fact)
}

pub spec fn Prospects.is_useful(self, picks: [Offer], offer: Offer) -> Bool {
  (@gain(picks, offer) > 0 and @points_with(picks) < @required_points)
    or any fact: Fact { @supplies(picks, offer, fact) }
}

// How many documents of this type the offer would make count.
spec fn Prospects.added(self, picks: [Offer], offer: Offer, kind: Int) -> Int {
  range_list(0, @presented.size)
      .count(at => @brings_in(offer, at) and not @would_count(picks, at) and @is_of_type(at, kind))
    + Int(offer.kind == kind)
}

proof fn counts_grow(prospects: Prospects, picks: [Offer], offer: Offer, kind: Int) {
  claim prospects.count_with(picks + [offer], kind)
    == prospects.count_with(picks, kind) + prospects.added(picks, offer, kind)

  prove every at in 0..prospects.presented.size {
    prospects.would_count(picks + [offer], at)
      == (prospects.would_count(picks, at) or prospects.brings_in(offer, at))
  }
}

pub proof fn gains_shrink(prospects: Prospects, few: [Offer], many: [Offer], offer: Offer) {
  require is_within(few, many)
  claim 0 <= prospects.gain(many, offer) <= prospects.gain(few, offer)
  claim every fact: Fact {
    if prospects.supplies(many, offer, fact) { prospects.supplies(few, offer, fact) }
  }

  picks_only_add(prospects, few, many)
  picks_only_add(prospects, many, many + [offer])
  prove every at in 0..prospects.presented.size {
    if prospects.would_count(few, at) { prospects.would_count(many, at) }
  }

  prove every kind in 0..prospects.kinds.size {
    prospects.worth(kind, prospects.count_with(many + [offer], kind))
        + prospects.worth(kind, prospects.count_with(few, kind))
      <= prospects.worth(kind, prospects.count_with(few + [offer], kind))
        + prospects.worth(kind, prospects.count_with(many, kind))
  } by {
    counts_grow(prospects, few, offer, kind)
    worth_levels_off(
      prospects.kinds[kind],
      prospects.count_with(few, kind),
      prospects.added(few, offer, kind),
      prospects.count_with(many, kind),
      prospects.added(many, offer, kind),
    )
  }
}

proof fn worth_levels_off(
  kind: DocumentType,
  low: Int,
  large_step: Int,
  high: Int,
  small_step: Int,
) {
  require low <= high, 0 <= small_step <= large_step
  claim kind.worth(high + small_step) - kind.worth(high)
    <= kind.worth(low + large_step) - kind.worth(low)
}

// How many more documents of the offer's type would earn points, or -1 if there's no limit.
pub spec fn Prospects.room(self, picks: [Offer], offer: Offer) -> Int {
  if offer.kind < @kinds.size and @kinds[offer.kind].max_counted is some(most) {
    max(most - @count_with(picks, offer.kind), 0)
  } else {
    -1
  }
}

// A copy earns points only if the copies before it left room.
pub proof fn gains_need_room(prospects: Prospects, picks: [Offer], more: [Offer], offer: Offer) {
  require offer.gap is none, 0 <= prospects.room(picks, offer) <= more.count_of(offer)
  claim prospects.gain(picks + more, offer) == 0

  all = picks + more

  prove prospects.count_with(all, offer.kind)
    >= prospects.count_with(picks, offer.kind) + more.count_of(offer)
  prove every kind in 0..prospects.kinds.size {
    prospects.worth(kind, prospects.count_with(all + [offer], kind))
      == prospects.worth(kind, prospects.count_with(all, kind))
  } by {
    counts_grow(prospects, all, offer, kind)
  }
}

// A fact that some picks supply together is supplied by one of them alone.
pub proof fn one_supplies(prospects: Prospects, picks: [Offer], more: [Offer], fact: Fact) {
  require prospects.lacks(picks, fact), not prospects.lacks(picks + more, fact)
  claim any offer in more { prospects.supplies(picks, offer, fact) }
  decreases more.size

  if more.last() is some(last) {
    others = more[..more.size - 1]
    if not prospects.lacks(picks + others, fact) { one_supplies(prospects, picks, others, fact) }
  }
}

// An offer that's of no use to a plan is in none of the just-enough sets that grow from it.
pub proof fn needed_is_useful(prospects: Prospects, picks: [Offer], goal: [Offer], offer: Offer) {
  require prospects.is_just_enough(goal),
    is_within(picks, goal),
    picks.count_of(offer) < goal.count_of(offer)
  claim prospects.is_useful(picks, offer) and not prospects.is_enough_with(picks)

  prove goal.has(offer)

  others = one_fewer(goal, offer)
  order_is_ignored(prospects, others + [offer], goal)
  picks_only_add(prospects, picks, others)
  gains_shrink(prospects, picks, others, offer)
  prove every fact: Fact {
    if prospects.lacks(others, fact) { prospects.supplies(others, offer, fact) }
  }
}
