// Carries what's proved of picks over to the requests that a customer is given.
part of alternatives

// Whether the request puts this offer into words.
spec fn Request.words(self, prospects: Prospects, offer: Offer) -> Bool {
  offer.kind < prospects.kinds.size
    and @kind == prospects.kinds[offer.kind]
    and @former_name == prospects.former_name(offer)
}

spec fn all_word(requests: [Request], prospects: Prospects, orders: [Order]) -> Bool {
  requests.size == orders.size and every at, request in requests {
    request.words(prospects, orders[at].offer) and request.copies == orders[at].copies
  }
}

spec fn Alternative.words(self, prospects: Prospects, orders: [Order]) -> Bool {
  all_word(@requests, prospects, orders)
}

proof fn requests_follow_picks(requests: [Request], prospects: Prospects, orders: [Order]) {
  spec wanted = requests.flat_map(request => repeated(request, request.copies))

  require all_word(requests, prospects, orders)

  claim wanted.size == picks_of(orders).size
    and every at, request in wanted { request.words(prospects, picks_of(orders)[at]) }

  decreases orders.size

  if orders.size > 0 {
    requests_follow_picks(requests[..orders.size - 1], prospects, orders[..orders.size - 1])
  }
}

proof fn answer_is_just_enough(
  prospects: Prospects,
  policy: Policy,
  customer: Customer,
  documents: [Document],
  orders: [Order],
  alternative: Alternative,
) {
  require prospects.is_survey_of(policy, customer, documents)
  require is_answer(prospects, prospects.offers, orders), alternative.words(prospects, orders)
  claim alternative.is_just_enough(policy, customer, documents)

  picks = picks_of(orders)
  requests_follow_picks(alternative.requests, prospects, orders)
  prove every extra: List<Document> {
    if alternative.is_met_by(customer, extra) {
      establishes_identity(policy, customer, documents + extra) and every at in 0..extra.size {
        not establishes_identity(policy, customer, documents + extra.without(at))
      }
    }
  } by {
    picks_match_documents(prospects, policy, customer, documents, picks, extra)
    prove every at in 0..extra.size {
      not establishes_identity(policy, customer, documents + extra.without(at))
    } by {
      order_is_ignored(prospects, picks.without(at), one_fewer(picks, picks[at]))
      picks_match_documents(
        prospects,
        policy,
        customer,
        documents,
        picks.without(at),
        extra.without(at),
      )
    }
  }
}

proof fn answer_follows_policy(
  prospects: Prospects,
  policy: Policy,
  orders: [Order],
  alternative: Alternative,
) {
  require prospects.kinds == policy.document_types
  require every offer in prospects.offers { prospects.is_on_offer(offer) }
  require is_answer(prospects, prospects.offers, orders), alternative.words(prospects, orders)
  claim alternative.requests.all(request => request.follows(policy))

  tidy_picks(orders)
  prove every order in orders { prospects.is_on_offer(order.offer) }
}

proof fn answer_avoids(
  prospects: Prospects,
  names: [Phrase],
  offers: [Offer],
  orders: [Order],
  alternative: Alternative,
) {
  require prospects.leaves(names, offers)
  require is_answer(prospects, offers, orders), alternative.words(prospects, orders)
  claim alternative.avoids(names)

  tidy_picks(orders)
}

pub proof fn no_empty_record_is_brought(
  policy: Policy,
  customer: Customer,
  alternative: Alternative,
  extra: [Document],
) {
  require alternative.requests.all(request => request.follows(policy))
  require alternative.asks_for_real_changes(customer), alternative.is_met_by(customer, extra)
  claim every document in extra { not is_empty_record(policy, document) }

  prove every request in alternative.one_by_one() { alternative.requests.has(request) }
}

// The offer that a document meets, if it's one that could be asked for.
spec fn offer_for(prospects: Prospects, document: Document) -> Offer {
  Offer {
    kind: prospects.kinds.find_where(kind => kind.name.key == document.kind.key) else 0,
    gap: prospects.gaps.find_where(gap => document.former_name?.key == gap.name.key),
  }
}

proof fn documents_make_picks(
  prospects: Prospects,
  policy: Policy,
  customer: Customer,
  documents: [Document],
  extra: [Document],
) {
  spec picks = extra.map(document => offer_for(prospects, document))

  require prospects.is_survey_of(policy, customer, documents)
  require could_be_asked_for(policy, customer, prospects.gaps, extra)

  claim prospects.all_stand_for(customer, picks, extra) and is_askable(picks, prospects.offers)
}

proof fn nothing_is_shorter(
  prospects: Prospects,
  policy: Policy,
  customer: Customer,
  documents: [Document],
  cannot_bring: [Phrase],
  offers: [Offer],
  found: [List<Order>],
  alternatives: [Alternative],
) {
  require prospects.is_survey_of(policy, customer, documents), alternatives.size == found.size
  require prospects.leaves(cannot_bring, offers)
  require every at, alternative in alternatives {
    alternative.length() == picks_of(found[at]).size
      and alternative.needs_record() == has_record(found[at])
  }

  require every goal: Picks {
    if is_goal(prospects, offers, goal) { matches_or_beats(found, goal) }
  }

  claim are_unbeaten(alternatives, policy, customer, documents, prospects.gaps, cannot_bring)

  prove every extra: List<Document> {
    if could_be_asked_for(policy, customer, prospects.gaps, extra)
        and extra.all(document => not document.kind.is_one_of(cannot_bring))
        and establishes_identity(policy, customer, documents + extra) {
      has_one_as_good(alternatives, extra)
    }
  } by {
    picks = extra.map(document => offer_for(prospects, document))
    documents_make_picks(prospects, policy, customer, documents, extra)
    picks_match_documents(prospects, policy, customer, documents, picks, extra)
    goal = Picks { offers: trimmed(prospects, picks) }
    askable_within(goal.offers, picks, offers)
    within_counts(goal.offers, picks, 0)
    prove matches_or_beats(found, goal)
  }
}
