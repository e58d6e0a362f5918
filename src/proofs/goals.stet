// The search misses no set. A goal is any set that it ought to be able to find, and each goal has
// either been listed or can still be reached from a queued plan.
part of alternatives

spec fn is_goal(prospects: Prospects, offers: [Offer], goal: Picks) -> Bool {
  is_askable(goal.offers, offers) and prospects.is_just_enough(goal.offers)
}

// Whether the plan could grow into the goal.
spec fn Plan.leads_to(self, goal: Picks) -> Bool {
  is_within(@tally.picks, goal.offers) and every offer: Offer {
    @tally.picks.count_of(offer) == goal.offers.count_of(offer) or @open.has(offer)
  }
}

spec fn Frontier.leads_to(self, goal: Picks) -> Bool {
  any queued in @plans.items() { queued.plan.leads_to(goal) }
}

spec fn Queued.is_ranked(self, prospects: Prospects, offers: [Offer]) -> Bool {
  (@next is not none or @rank.0 == @plan.tally.picks.size) and every goal: Picks {
    if is_goal(prospects, offers, goal) and @plan.leads_to(goal) { @rank.0 <= goal.offers.size }
  }
}

spec fn is_listed(found: [List<Order>], goal: Picks) -> Bool {
  any orders in found { is_same_picks(picks_of(orders), goal.offers) }
}

spec fn is_no_shorter(goal: Picks, found: [List<Order>]) -> Bool {
  every orders in found { picks_of(orders).size <= goal.offers.size }
}

spec fn is_shortest_first(found: [List<Order>]) -> Bool {
  every i in 0..found.size {
    every j in i..found.size { picks_of(found[i]).size <= picks_of(found[j]).size }
  }
}

// The picks that the goal has beyond the given ones.
spec fn still_to_pick(picks: [Offer], goal: [Offer]) -> [Offer] {
  claim every offer: Offer {
    result.count_of(offer) == max(goal.count_of(offer) - picks.count_of(offer), 0)
  }

  decreases picks.size

  last = picks.last() else return goal
  one_fewer(still_to_pick(picks[..picks.size - 1], goal), last)
}

proof fn useful_offers_suffice(prospects: Prospects, plan: Plan, gains: [Gain], offers: [Offer]) {
  spec picks = plan.tally.picks

  require every offer in plan.open {
    if prospects.is_useful(picks, offer) { has_offer(gains, offer) }
  }

  claim every goal: Picks {
    if is_goal(prospects, offers, goal) and plan.leads_to(goal) {
      (every offer: Offer {
        picks.count_of(offer) == goal.offers.count_of(offer) or has_offer(gains, offer)
      })
        and any more: Picks {
          completes(prospects, picks, gains, more)
            and picks.size + more.offers.size == goal.offers.size
        }
    }
  } by {
    more = still_to_pick(picks, goal.offers)
    prove every offer: Offer {
      if picks.count_of(offer) < goal.offers.count_of(offer) { has_offer(gains, offer) }
    } by {
      needed_is_useful(prospects, picks, goal.offers, offer)
    }

    order_is_ignored(prospects, picks + more, goal.offers)
    askable_within(more, goal.offers, offers)
    prove completes(prospects, picks, gains, Picks { offers: more })
  }
}

proof fn rank_of_finished(plan: Plan) {
  require every offer: Offer {
    plan.tally.picks.count_of(offer) == copies_of(plan.orders, offer)
  }

  claim plan.orders.sum(order => order.copies) == plan.tally.picks.size
  claim every goal: Picks {
    if plan.leads_to(goal) { plan.tally.picks.size <= goal.offers.size }
  } by {
    within_counts(plan.tally.picks, goal.offers, 0)
  }

  within_counts(plan.tally.picks, picks_of(plan.orders), 0)
  within_counts(picks_of(plan.orders), plan.tally.picks, 0)
}

proof fn first_is_shortest(prospects: Prospects, before: Frontier, first: Queued, after: Frontier) {
  require before.is_sound(prospects)
  require is_permutation(after.plans.items() + [first], before.plans.items())
  require is_minimum(first, before.plans.items(), comes_first)
  claim first.is_sound(prospects, before.offers)
  claim every goal: Picks {
    before.leads_to(goal) == (after.leads_to(goal) or first.plan.leads_to(goal))
  }

  claim every goal: Picks {
    if is_goal(prospects, before.offers, goal) and before.leads_to(goal) {
      first.rank.0 <= goal.offers.size
    }
  }
}

proof fn split_loses_nothing(plan: Plan, offer: Offer, no_more: Plan, one_more: Plan) {
  require plan.open.has(offer)
  require no_more.tally.picks == plan.tally.picks,
    one_more.tally.picks == plan.tally.picks + [offer]
  require no_more.open == plan.open.filter(other => other != offer)
  require one_more.open == plan.open.filter(other => offer.gap is none or other.gap != offer.gap)
  claim every goal: Picks {
    if has_one_record_per_gap(goal.offers) {
      plan.leads_to(goal) == (no_more.leads_to(goal) or one_more.leads_to(goal))
    }
  } by {
    if offer.gap is some(gap) {
      prove every other: Offer {
        if other.gap == gap {
          goal.offers.count_of(offer) + Int(other != offer) * goal.offers.count_of(other)
            <= goal.offers.count(pick => pick.gap == gap)
        }
      }
    }
  }
}

// A plan that's enough leads to no goal but itself.
proof fn finished_plan(prospects: Prospects, offers: [Offer], plan: Plan) {
  spec picks = picks_of(plan.orders)

  require plan.is_sound(prospects),
    plan.keeps_to(offers),
    prospects.is_enough_with(plan.tally.picks)

  claim is_askable(picks, offers)
    and prospects.is_enough_with(picks)
    and picks.size == plan.tally.picks.size
  claim prospects.is_just_enough(picks) == prospects.is_just_enough(plan.tally.picks)
  claim every goal: Picks {
    if is_goal(prospects, offers, goal) and plan.leads_to(goal) {
      is_same_picks(picks, goal.offers) and prospects.is_just_enough(picks)
    }
  } by {
    prove every offer: Offer {
      plan.tally.picks.count_of(offer) == goal.offers.count_of(offer)
    } by {
      if plan.tally.picks.count_of(offer) < goal.offers.count_of(offer) {
        needed_is_useful(prospects, plan.tally.picks, goal.offers, offer)
      }
    }

    order_is_ignored(prospects, picks, goal.offers)
  }

  order_is_ignored(prospects, plan.tally.picks, picks)
  askable_within(picks, plan.tally.picks, offers)
}
