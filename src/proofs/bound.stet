// `fewest_more` never overestimates, which is why the shortest sets come out first.
part of alternatives

spec fn Gain.is_right(self, prospects: Prospects, picks: [Offer]) -> Bool {
  @points == prospects.gain(picks, @offer)
    and every fact: Fact { @facts.has(fact) == prospects.supplies(picks, @offer, fact) }
}

spec fn are_gains(prospects: Prospects, picks: [Offer], gains: [Gain]) -> Bool {
  (every gain in gains { gain.is_right(prospects, picks) }) and every i in 0..gains.size {
    every j in i..gains.size { gains[i].points >= gains[j].points }
  }
}

spec fn has_offer(gains: [Gain], offer: Offer) -> Bool { gains.any(gain => gain.offer == offer) }

// A claim about every list stops at 2^48 items, but the list in a spec's record has no limit.
spec data Picks { offers: [Offer] }

spec fn is_drawn_from(gains: [Gain], more: [Offer]) -> Bool {
  has_one_record_per_gap(more) and every offer in more { has_offer(gains, offer) }
}

spec fn completes(prospects: Prospects, picks: [Offer], gains: [Gain], more: Picks) -> Bool {
  is_drawn_from(gains, more.offers) and prospects.is_enough_with(picks + more.offers)
}

spec fn earns(
  prospects: Prospects,
  picks: [Offer],
  gains: [Gain],
  points: Int,
  more: Picks,
) -> Bool {
  is_drawn_from(gains, more.offers)
    and prospects.points_with(picks + more.offers) - prospects.points_with(picks) >= points
}

spec fn is_least_for(
  prospects: Prospects,
  picks: [Offer],
  gains: [Gain],
  points: Int,
  fewest: Int?,
) -> Bool {
  every more: Picks {
    if earns(prospects, picks, gains, points, more) {
      fewest is some(least) and least <= more.offers.size
    }
  }
}

proof fn some_gain_supplies(prospects: Prospects, picks: [Offer], gains: [Gain], fact: Fact) {
  require are_gains(prospects, picks, gains), prospects.lacks(picks, fact)
  claim every more: Picks {
    if completes(prospects, picks, gains, more) { gains.any(gain => gain.facts.has(fact)) }
  } by {
    one_supplies(prospects, picks, more.offers, fact)
  }
}

// One document has to supply the fact, and the others have to earn what it doesn't.
proof fn one_goes_to_the_fact(
  prospects: Prospects,
  picks: [Offer],
  gains: [Gain],
  fact: Fact,
  best: Int,
  left: Int,
  rest: Int?,
) {
  require are_gains(prospects, picks, gains), prospects.lacks(picks, fact)
  require every gain in gains {
    if gain.facts.has(fact) { gain.points <= best }
  }

  require left == prospects.required_points - prospects.points_with(picks) - best
  require is_least_for(prospects, picks, gains, left, rest)
  claim every more: Picks {
    if completes(prospects, picks, gains, more) {
      rest is some(least) and 1 + least <= more.offers.size
    }
  } by {
    one_supplies(prospects, picks, more.offers, fact)
    if more.offers.first_where(offer => prospects.supplies(picks, offer, fact)) is some(offer) {
      others = one_fewer(more.offers, offer)
      order_is_ignored(prospects, (picks + others) + [offer], picks + more.offers)
      gains_shrink(prospects, picks, picks + others, offer)
      prove earns(prospects, picks, gains, left, Picks { offers: others })
    }
  }
}

// Two offers compete if they're the same, or are records for the same gap.
spec fn competes(a: Offer, b: Offer) -> Bool { a == b or (a.gap is not none and a.gap == b.gap) }

// How many copies `fewest_for_points` takes of the gain at this position.
spec fn taken(prospects: Prospects, picks: [Offer], gains: [Gain], at: Int, left: Int) -> Int {
  require 0 <= at < gains.size and gains[at].points > 0

  gain = gains[at]
  wanted = left.ceil_div(gain.points)
  room = prospects.room(picks, gain.offer)
  if gain.offer.gap is some(gap) {
    min(wanted, Int(not gains[..at].any(done => done.offer.gap == gap)))
  } else if room >= 0 {
    min(wanted, room)
  } else {
    wanted
  }
}

// Whether taking the best gains, from this position on, earns what's left within the budget.
spec fn greedy_reaches(
  prospects: Prospects,
  picks: [Offer],
  gains: [Gain],
  at: Int,
  left: Int,
  budget: Int,
) -> Bool {
  decreases max(gains.size - at, 0)

  if left <= 0 { return budget >= 0 }
  if at < 0 or at >= gains.size or gains[at].points <= 0 { return false }
  copies = taken(prospects, picks, gains, at, left)
  greedy_reaches(prospects, picks, gains, at + 1, left - copies * gains[at].points, budget - copies)
}

spec fn fits(prospects: Prospects, picks: [Offer], more: [Offer]) -> Bool {
  every offer: Offer {
    offer.gap is not none
      or prospects.room(picks, offer) < 0
      or more.count_of(offer) <= prospects.room(picks, offer)
  }
}

spec fn gain_sum(prospects: Prospects, picks: [Offer], more: [Offer]) -> Int {
  more.sum(offer => prospects.gain(picks, offer))
}

// Leaves out the picks that earned no points when their turn came.
spec fn earning(prospects: Prospects, picks: [Offer], more: [Offer]) -> [Offer] {
  decreases more.size

  last = more.last() else return []
  others = more[..more.size - 1]
  earning(prospects, picks, others)
    + if prospects.gain(picks + others, last) > 0 { [last] } else { [] }
}

proof fn earning_is_as_good(prospects: Prospects, picks: [Offer], more: [Offer]) {
  spec kept = earning(prospects, picks, more)

  claim is_within(kept, more) and fits(prospects, picks, kept)
  claim prospects.points_with(picks + more) - prospects.points_with(picks)
    <= gain_sum(prospects, picks, kept)

  decreases more.size

  if more.last() is some(last) {
    others = more[..more.size - 1]
    earning_is_as_good(prospects, picks, others)
    gains_shrink(prospects, picks, picks + others, last)
    if last.gap is none and 0 <= prospects.room(picks, last) <= others.count_of(last) {
      gains_need_room(prospects, picks, others, last)
    }
  }
}

proof fn greedy_is_least(prospects: Prospects, picks: [Offer], gains: [Gain], points: Int) {
  require are_gains(prospects, picks, gains)
  claim every more: Picks {
    if earns(prospects, picks, gains, points, more) {
      greedy_reaches(prospects, picks, gains, 0, points, more.offers.size)
    }
  } by {
    kept = earning(prospects, picks, more.offers)
    earning_is_as_good(prospects, picks, more.offers)
    within_counts(kept, more.offers, 0)
    askable_within(kept, more.offers, more.offers)
    if points > 0 {
      greedy_keeps_up(prospects, picks, gains, kept, 0, points, 0, more.offers.size)
    }
  }
}

// `more` is what's left of a rival choice, after the offers that compete with the earlier gains.
// The greedy choice has taken `lead` more documents so far, each worth at least any that's left.
proof fn greedy_keeps_up(
  prospects: Prospects,
  picks: [Offer],
  gains: [Gain],
  more: [Offer],
  at: Int,
  left: Int,
  lead: Int,
  budget: Int,
) {
  require are_gains(prospects, picks, gains), 0 <= at <= gains.size, left > 0, lead >= 0
  require has_one_record_per_gap(more), fits(prospects, picks, more)
  require every offer in more {
    has_offer(gains, offer) and every j in 0..at { not competes(gains[j].offer, offer) }
  }

  require gain_sum(prospects, picks, more)
    >= left + if at < gains.size { lead * max(gains[at].points, 0) } else { 0 }
  require budget >= more.size - lead
  claim greedy_reaches(prospects, picks, gains, at, left, budget)
  decreases gains.size - at

  gain = gains[at]
  sum_at_most(prospects, picks, more, gain.points)
  copies = taken(prospects, picks, gains, at, left)
  wanted = left.ceil_div(gain.points)
  if copies < wanted {
    rivals = more.filter(offer => competes(gain.offer, offer))
    others = more.filter(offer => not competes(gain.offer, offer))
    prove rivals.size <= copies by {
      if gain.offer.gap is some(gap) {
        prove rivals.size == more.count(offer => offer.gap == gap)
      } else {
        prove rivals.size == more.count_of(gain.offer)
      }
    }

    // The rival's picks split into those that compete with this gain and the rest.
    prove rivals.size + others.size == more.size

    // So do their points.
    prove gain_sum(prospects, picks, more)
      == gain_sum(prospects, picks, rivals) + gain_sum(prospects, picks, others)
    sum_at_most(prospects, picks, rivals, gain.points)
    ahead = lead + copies - rivals.size

    // The rival still has to earn what's left, and to make up for each document that it's behind.
    prove gain_sum(prospects, picks, others) >= left - copies * gain.points + ahead * gain.points
    prove if at + 1 < gains.size { ahead * max(gains[at + 1].points, 0) <= ahead * gain.points }
    greedy_keeps_up(
      prospects,
      picks,
      gains,
      others,
      at + 1,
      left - copies * gain.points,
      ahead,
      budget - copies,
    )
  }
}

proof fn sum_at_most(prospects: Prospects, picks: [Offer], more: [Offer], most: Int) {
  require every offer in more { prospects.gain(picks, offer) <= most }
  claim gain_sum(prospects, picks, more) <= more.size * most
}
