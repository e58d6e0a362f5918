// What the documents would add up to if the customer also brought some offers, which are called
// the picks. An offer is in a list of picks once for each copy.
part of offers

pub spec fn repeated<T: Exact>(item: T, copies: Int) -> [T] {
  claim result.size == max(copies, 0) and every each_one in result { identical(each_one, item) }
  decreases max(copies, 0)

  if copies <= 0 { [] } else { repeated(item, copies - 1) + [item] }
}

spec fn Prospects.links(self, offer: Offer, at: Int) -> Bool {
  offer.gap is some(gap)
    and gap < @gaps.size
    and any waiting in @gaps[gap].waiting { waiting == at }
}

// Whether the presented document at this position would count.
spec fn Prospects.is_counted(self, picks: [Offer], at: Int) -> Bool {
  0 <= at < @presented.size and (@presented[at].is_linked or picks.any(offer => @links(offer, at)))
}

spec fn Prospects.is_of_type(self, at: Int, kind: Int) -> Bool {
  0 <= at < @presented.size and @presented[at].kind == kind
}

// How many documents of this type would count.
pub spec fn Prospects.count_with(self, picks: [Offer], kind: Int) -> Int {
  range_list(0, @presented.size).count(at => @is_counted(picks, at) and @is_of_type(at, kind))
    + picks.count(offer => offer.kind == kind)
}

spec fn Prospects.worth(self, kind: Int, count: Int) -> Int {
  if 0 <= kind < @kinds.size { @kinds[kind].worth(count) } else { 0 }
}

pub spec fn Prospects.points_with(self, picks: [Offer]) -> Int {
  range_list(0, @kinds.size).sum(kind => @worth(kind, @count_with(picks, kind)))
}

spec fn Prospects.offer_proves(self, offer: Offer, fact: Fact) -> Bool {
  offer.kind < @kinds.size and @kinds[offer.kind].proves.has(fact)
}

pub spec fn Prospects.lacks(self, picks: [Offer], fact: Fact) -> Bool {
  fact != :name_change
    and not picks.any(offer => @offer_proves(offer, fact))
    and every at, worth in @presented { not (@is_counted(picks, at) and worth.facts.has(fact)) }
}

pub spec fn Prospects.is_enough_with(self, picks: [Offer]) -> Bool {
  @points_with(picks) >= @required_points and every fact: Fact { not @lacks(picks, fact) }
}
