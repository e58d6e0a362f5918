// What the search knows of each plan, in terms of the picks that its orders stand for.
part of alternatives

spec fn copies_of(orders: [Order], offer: Offer) -> Int {
  orders.sum(order => if order.offer == offer { order.copies } else { 0 })
}

spec fn picks_of(orders: [Order]) -> [Offer] {
  claim result.size == orders.sum(order => order.copies)
  claim every offer: Offer { result.count_of(offer) == copies_of(orders, offer) } by {
    if orders.last() is some(last) { repeated_counts(last.offer, last.copies) }
  }

  decreases orders.size

  last = orders.last() else return []
  picks_of(orders[..orders.size - 1]) + repeated(last.offer, last.copies)
}

spec fn is_tidy(orders: [Order]) -> Bool {
  orders.all_distinct(order => order.offer) and every order in orders { order.copies >= 1 }
}

spec fn has_one_record_per_gap(picks: [Offer]) -> Bool {
  every gap: Size { picks.count(offer => offer.gap == gap) <= 1 }
}

spec fn is_askable(picks: [Offer], offers: [Offer]) -> Bool {
  has_one_record_per_gap(picks) and every offer in picks { offers.has(offer) }
}

spec fn Plan.is_sound(self, prospects: Prospects) -> Bool {
  @tally.describes(prospects)
    and is_tidy(@orders)
    and (every offer: Offer { @tally.picks.count_of(offer) == copies_of(@orders, offer) })
    and has_one_record_per_gap(@tally.picks)
    and every offer in @open {
      offer.gap is none or every pick in @tally.picks { pick.gap != offer.gap }
    }
}

spec fn Plan.keeps_to(self, offers: [Offer]) -> Bool {
  (every offer in @tally.picks { offers.has(offer) }) and every offer in @open { offers.has(offer) }
}

spec fn Queued.is_sound(self, prospects: Prospects, offers: [Offer]) -> Bool {
  opaque

  @plan.is_sound(prospects)
    and @plan.keeps_to(offers)
    and @is_ranked(prospects, offers)
    and if @next is some(offer) {
      @plan.open.has(offer)
    } else {
      prospects.is_enough_with(@plan.tally.picks)
    }
}

spec fn Frontier.is_sound(self, prospects: Prospects) -> Bool {
  is_heap(@plans.items(), comes_first)
    and every queued in @plans.items() { queued.is_sound(prospects, @offers) }
}

spec fn is_answer(prospects: Prospects, offers: [Offer], orders: [Order]) -> Bool {
  is_tidy(orders)
    and is_askable(picks_of(orders), offers)
    and prospects.is_just_enough(picks_of(orders))
}

proof fn askable_within(few: [Offer], many: [Offer], offers: [Offer]) {
  require is_within(few, many), is_askable(many, offers)
  claim is_askable(few, offers)

  prove every gap: Size { few.count(offer => offer.gap == gap) <= 1 } by {
    gap_counts(few, many, gap)
  }
}

proof fn gap_counts(few: [Offer], many: [Offer], gap: Size) {
  require is_within(few, many)
  claim few.count(offer => offer.gap == gap) <= many.count(offer => offer.gap == gap)
  decreases few.size

  if few.last() is some(last) { gap_counts(few[..few.size - 1], one_fewer(many, last), gap) }
}

proof fn tidy_picks(orders: [Order]) {
  require is_tidy(orders)
  claim every order in orders { copies_of(orders, order.offer) == order.copies }
  claim every offer: Offer {
    picks_of(orders).has(offer) == orders.any(order => order.offer == offer)
  }

  decreases orders.size

  if orders.size > 0 { tidy_picks(orders[..orders.size - 1]) }
}
