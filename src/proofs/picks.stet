// What the documents would add up to if the customer also brought some offers, which are called
// the picks. An offer is in a list of picks once for each copy.
part of offers

pub spec fn repeated<T: Exact>(item: T, copies: Int) -> [T] {
  claim result.size == max(copies, 0) and every each_one in result { identical(each_one, item) }
  decreases max(copies, 0)

  if copies <= 0 { [] } else { repeated(item, copies - 1) + [item] }
}

spec fn Prospects.brings_in(self, offer: Offer, at: Int) -> Bool {
  offer.gap is some(gap)
    and gap < @gaps.size
    and any waiting in @gaps[gap].benefit.waiting { waiting == at }
}

// Whether the presented document at this position would count.
spec fn Prospects.would_count(self, picks: [Offer], at: Int) -> Bool {
  0 <= at < @presented.size
    and (@presented[at].counts_already or picks.any(offer => @brings_in(offer, at)))
}

spec fn Prospects.is_of_type(self, at: Int, kind: Int) -> Bool {
  0 <= at < @presented.size and @presented[at].kind == kind
}

// How many documents of this type would count.
pub spec fn Prospects.count_with(self, picks: [Offer], kind: Int) -> Int {
  range_list(0, @presented.size).count(at => @would_count(picks, at) and @is_of_type(at, kind))
    + picks.count(offer => offer.kind == kind)
}

pub spec fn Prospects.worth(self, kind: Int, count: Int) -> Int {
  if 0 <= kind < @kinds.size { @kinds[kind].worth(count) } else { 0 }
}

pub spec fn Prospects.points_with(self, picks: [Offer]) -> Int {
  range_list(0, @kinds.size).sum(kind => @worth(kind, @count_with(picks, kind)))
}

spec fn Prospects.gap_supplies_name(self, offer: Offer) -> Bool {
  offer.gap is some(gap) and gap < @gaps.size and @gaps[gap].benefit.supplies_name
}

spec fn Prospects.offer_proves(self, offer: Offer, fact: Fact) -> Bool {
  (offer.kind < @kinds.size and @kinds[offer.kind].proves.has(fact))
    or (fact == :name and @gap_supplies_name(offer))
}

pub spec fn Prospects.lacks(self, picks: [Offer], fact: Fact) -> Bool {
  fact != :name_change
    and not picks.any(offer => @offer_proves(offer, fact))
    and every at, worth in @presented { not (@would_count(picks, at) and worth.facts.has(fact)) }
}

pub spec fn Prospects.is_enough_with(self, picks: [Offer]) -> Bool {
  @points_with(picks) >= @required_points and every fact: Fact { not @lacks(picks, fact) }
}

// Whether the second list has at least as many copies of each offer.
pub spec fn is_within(few: [Offer], many: [Offer]) -> Bool {
  every offer: Offer { few.count_of(offer) <= many.count_of(offer) }
}

pub spec fn one_fewer(picks: [Offer], offer: Offer) -> [Offer] {
  claim result.size == picks.size - Int(picks.has(offer))
  claim every other: Offer {
    result.count_of(other) == picks.count_of(other) - Int(other == offer and picks.has(offer))
  }

  if picks.find_where(other => other == offer) is some(at) { picks.without(at) } else { picks }
}

pub spec fn Prospects.is_just_enough(self, picks: [Offer]) -> Bool {
  @is_enough_with(picks) and every offer in picks { not @is_enough_with(one_fewer(picks, offer)) }
}

pub proof fn within_counts(few: [Offer], many: [Offer], kind: Int) {
  require is_within(few, many)
  claim few.size <= many.size and every offer in few { many.has(offer) }
  claim few.count(offer => offer.kind == kind) <= many.count(offer => offer.kind == kind)
  decreases few.size

  if few.last() is some(last) {
    within_counts(few[..few.size - 1], one_fewer(many, last), kind)
  }
}

// More picks never give less.
pub proof fn picks_only_add(prospects: Prospects, few: [Offer], many: [Offer]) {
  require is_within(few, many)
  claim every kind: Size {
    prospects.count_with(few, kind) <= prospects.count_with(many, kind)
  }

  claim prospects.points_with(few) <= prospects.points_with(many)
  claim every fact: Fact {
    if prospects.lacks(many, fact) { prospects.lacks(few, fact) }
  }

  claim if prospects.is_enough_with(few) { prospects.is_enough_with(many) }

  prove every at in 0..prospects.presented.size {
    if prospects.would_count(few, at) { prospects.would_count(many, at) }
  }

  prove every kind: Size {
    prospects.count_with(few, kind) <= prospects.count_with(many, kind)
  } by {
    within_counts(few, many, kind)
  }
}

pub spec fn is_same_picks(a: [Offer], b: [Offer]) -> Bool {
  every offer: Offer { a.count_of(offer) == b.count_of(offer) }
}

pub proof fn order_is_ignored(prospects: Prospects, a: [Offer], b: [Offer]) {
  require is_same_picks(a, b)
  claim a.size == b.size and every offer: Offer { a.has(offer) == b.has(offer) }
  claim prospects.is_enough_with(a) == prospects.is_enough_with(b)
  claim prospects.is_just_enough(a) == prospects.is_just_enough(b)

  within_counts(a, b, 0)
  within_counts(b, a, 0)
  picks_only_add(prospects, a, b)
  picks_only_add(prospects, b, a)
  prove every offer in a {
    prospects.is_enough_with(one_fewer(a, offer)) == prospects.is_enough_with(one_fewer(b, offer))
  } by {
    picks_only_add(prospects, one_fewer(a, offer), one_fewer(b, offer))
    picks_only_add(prospects, one_fewer(b, offer), one_fewer(a, offer))
  }
}

pub proof fn repeated_counts(offer: Offer, copies: Int) {
  claim every other: Offer {
    repeated(offer, copies).count_of(other) == if other == offer { max(copies, 0) } else { 0 }
  }

  decreases max(copies, 0)

  if copies > 0 { repeated_counts(offer, copies - 1) }
}
