// There's a set that needs no record unless types are left out, and it has its place in the list.
part of alternatives

spec fn has_record(orders: [Order]) -> Bool { orders.any(order => order.offer.gap is not none) }

spec fn ordinary_offers(offers: [Offer]) -> [Offer] { offers.filter(offer => offer.gap is none) }

// Leaves out spare picks until there are none.
spec fn trimmed(prospects: Prospects, picks: [Offer]) -> [Offer] {
  claim is_within(result, picks)
  claim if prospects.is_enough_with(picks) { prospects.is_just_enough(result) }
  decreases picks.size

  spare =
    picks.first_where(offer => prospects.is_enough_with(one_fewer(picks, offer))) else return picks
  trimmed(prospects, one_fewer(picks, spare))
}

spec fn plenty(prospects: Prospects, kind: Int) -> Int {
  require 0 <= kind < prospects.kinds.size

  if prospects.kinds[kind].proves.has(:name_change) { return 0 }
  prospects.kinds[kind].max_counted else max(prospects.required_points, 1)
}

// As many documents as could help, of each ordinary type before this position.
spec fn plenty_of_each(prospects: Prospects, kinds: Size) -> [Offer] {
  require kinds <= prospects.kinds.size
  decreases kinds

  if kinds == 0 { return [] }
  plenty_of_each(prospects, kinds - 1)
    + repeated(Offer { kind: kinds - 1, gap: none }, plenty(prospects, kinds - 1))
}

proof fn plenty_is_counted(prospects: Prospects, kinds: Size) {
  spec picks = plenty_of_each(prospects, kinds)

  require kinds <= prospects.kinds.size

  claim every offer in picks { offer.gap is none and prospects.is_on_offer(offer) }
  claim every kind in 0..kinds {
    picks.count(offer => offer.kind == kind) >= plenty(prospects, kind)
  }

  decreases kinds

  if kinds > 0 { plenty_is_counted(prospects, kinds - 1) }
}

proof fn policy_can_be_met(
  prospects: Prospects,
  policy: Policy,
  customer: Customer,
  documents: [Document],
  offers: [Offer],
) {
  require prospects.is_survey_of(policy, customer, documents)
  require every offer in prospects.offers { offers.has(offer) }
  claim any goal: Picks { is_goal(prospects, ordinary_offers(offers), goal) }

  kinds = prospects.kinds
  ordinary = ordinary_offers(offers)
  picks = plenty_of_each(prospects, kinds.size)
  plenty_is_counted(prospects, kinds.size)
  prove ordinary_types_suffice(policy.required_points, kinds)
  prove every at, kind in kinds {
    prospects.worth(at, prospects.count_with(picks, at))
      >= if kind.proves.has(:name_change) {
        0
      } else {
        kind.worth(kind.max_counted else policy.required_points)
      }
  }

  prove every fact: Fact { not prospects.lacks(picks, fact) } by {
    if kinds.find_where(kind => kind.proves.has(fact) and not kind.proves.has(:name_change))
        is some(at) {
      prove picks.count(offer => offer.kind == at) >= 1
    }
  }

  askable_within(trimmed(prospects, picks), picks, ordinary)
}

proof fn extra_set_comes_last(
  prospects: Prospects,
  offers: [Offer],
  found: [List<Order>],
  extra: [List<Order>],
) {
  require every orders in found { is_tidy(orders) and has_record(orders) }
  require every other: Picks {
    if is_goal(prospects, offers, other) { is_listed(found, other) or is_no_shorter(other, found) }
  }

  require every last in extra { is_answer(prospects, ordinary_offers(offers), last) }

  claim every last in extra {
    is_answer(prospects, offers, last)
      and not has_record(last)
      and is_no_shorter(Picks { offers: picks_of(last) }, found)
  } by {
    goal = Picks { offers: picks_of(last) }
    prove every offer in goal.offers { offer.gap is none }
    prove is_goal(prospects, offers, goal)
    prove every orders in found { not is_same_picks(picks_of(orders), goal.offers) } by {
      record_is_picked(orders, goal.offers)
    }
  }
}

proof fn record_is_picked(orders: [Order], picks: [Offer]) {
  require is_tidy(orders)
  claim if is_same_picks(picks_of(orders), picks) and has_record(orders) {
    picks.any(offer => offer.gap is not none)
  }
}

proof fn same_length_and_records(prospects: Prospects, orders: [Order], alternative: Alternative) {
  require is_answer(prospects, prospects.offers, orders), alternative.words(prospects, orders)
  require every offer in prospects.offers { prospects.is_on_offer(offer) }
  claim alternative.length() == picks_of(orders).size
    and alternative.needs_record() == has_record(orders)

  tidy_picks(orders)
  prove every order in orders { prospects.is_on_offer(order.offer) }
}

spec fn matches_or_beats(found: [List<Order>], goal: Picks) -> Bool {
  any orders in found {
    picks_of(orders).size <= goal.offers.size
      and (if has_record(orders) { goal.offers.any(offer => offer.gap is not none) })
  }
}

proof fn listed_goals_are_matched(prospects: Prospects, found: [List<Order>]) {
  require every orders in found { is_tidy(orders) }
  claim every goal: Picks {
    if is_listed(found, goal) { matches_or_beats(found, goal) }
  } by {
    if found.first_where(orders => is_same_picks(picks_of(orders), goal.offers)) is some(orders) {
      order_is_ignored(prospects, picks_of(orders), goal.offers)
      record_is_picked(orders, goal.offers)
    }
  }
}

// The sets that were found first match any goal with a record, and the extra one matches the rest.
proof fn extra_set_matches_the_rest(
  prospects: Prospects,
  offers: [Offer],
  found: [List<Order>],
  extra: [List<Order>],
) {
  require every orders in extra { not has_record(orders) }
  require every goal: Picks {
    if is_goal(prospects, offers, goal) {
      matches_or_beats(found, goal) or (found.size >= 1 and is_no_shorter(goal, found))
    }
  }

  require every goal: Picks {
    if is_goal(prospects, ordinary_offers(offers), goal) {
      matches_or_beats(extra, goal) or (extra.size >= 1 and is_no_shorter(goal, extra))
    }
  }

  claim every goal: Picks {
    if is_goal(prospects, offers, goal) { matches_or_beats(found + extra, goal) }
  } by {
    if goal.offers.any(offer => offer.gap is not none) {
      prove matches_or_beats(found, goal) by {
        prove if found.size >= 1 and is_no_shorter(goal, found) {
          picks_of(found[0]).size <= goal.offers.size
        }
      }
    }
  }
}
