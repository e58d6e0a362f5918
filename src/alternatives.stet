// Finds the shortest sets of documents that would complete an application.
//
// The search is best first. Each step picks one offer, and splits a plan in two: ask for one more
// of it, or for no more of it. Plans are taken in order of a size that they can't come in under, so
// the finished ones come out shortest first, and each comes out once.
//
// The claims speak of picks, which are offers with one entry for each copy. The terms that they use
// are defined in src/proofs.
import ./documents { Customer, Document, is_empty_record }
import ./evidence { establishes_identity }
import ./gaps { Gap, find_gaps }
import ./offers {
  Offer, Prospects, Tally, gains_need_room, gains_shrink, is_as_asked, is_same_picks, is_within,
  needed_is_useful, one_fewer, one_supplies, order_is_ignored, picks_match_documents, repeated,
  repeated_counts, survey, tally_decides, within_counts,
}
import ./phrases { Phrase }
import ./policy { Count, DocumentType, Fact, Policy, ordinary_types_suffice }

part proofs/bound, proofs/goals, proofs/listing, proofs/plans, proofs/requests

// Further documents of one type, which have to be valid and show the customer's current details.
pub data Request {
  kind: DocumentType,
  copies: Size,
  former_name: Phrase?,  // For a record, the name that it has to link to the current one.
}

// Whether it asks for one of the policy's own types, and names a former name just if that's a
// record.
pub spec fn Request.follows(self, policy: Policy) -> Bool {
  policy.document_types.has(@kind)
    and @kind.proves.has(:name_change) == (@former_name is not none)
    and @copies >= 1
}

// Requests that are enough together, and none of which could be left out.
pub data Alternative { requests: List<Request> }

// A request for each document that's wanted.
pub spec fn Alternative.one_by_one(self) -> [Request] {
  @requests.flat_map(request => repeated(request, request.copies))
}

// Whether these are the documents that were asked for, in the order of the requests.
pub spec fn Alternative.is_met_by(self, customer: Customer, extra: [Document]) -> Bool {
  extra.size == @one_by_one().size and every at, request in @one_by_one() {
    is_as_asked(customer, request.kind, request.former_name, extra[at])
  }
}

// Whether any documents that meet the requests complete these ones, and each of them is needed.
pub spec fn Alternative.is_just_enough(
  self,
  policy: Policy,
  customer: Customer,
  documents: [Document],
) -> Bool {
  every extra: List<Document> {
    if @is_met_by(customer, extra) {
      establishes_identity(policy, customer, documents + extra) and every at in 0..extra.size {
        not establishes_identity(policy, customer, documents + extra.without(at))
      }
    }
  }
}

pub spec fn Alternative.length(self) -> Int { @requests.sum(request => request.copies) }

pub spec fn Alternative.needs_record(self) -> Bool {
  @requests.any(request => request.former_name is not none)
}

// Whether it asks for none of these types.
pub spec fn Alternative.avoids(self, names: [Phrase]) -> Bool {
  every request in @requests { not request.kind.name.is_one_of(names) }
}

// Whether each record that it asks for would record a change of name.
pub spec fn Alternative.asks_for_real_changes(self, customer: Customer) -> Bool {
  every request in @requests { request.former_name?.key != customer.name.key }
}

pub spec fn are_shortest_first(alternatives: [Alternative]) -> Bool {
  every i in 0..alternatives.size {
    every j in i..alternatives.size { alternatives[i].length() <= alternatives[j].length() }
  }
}

// Whether a customer could be asked for these: any documents in the current name, except that a
// record has to close a gap, and a gap takes only one.
pub spec fn could_be_asked_for(
  policy: Policy,
  customer: Customer,
  gaps: [Gap],
  extra: [Document],
) -> Bool {
  (every document in extra {
    any kind in policy.document_types {
      if kind.proves.has(:name_change) {
        any gap in gaps { is_as_asked(customer, kind, gap.name, document) }
      } else {
        is_as_asked(customer, kind, none, document)
      }
    }
  })
    and every gap in gaps {
      extra.count(document => document.former_name?.key == gap.name.key) <= 1
    }
}

// Whether one of the alternatives is no longer than these, and needs a record only if they do.
pub spec fn has_one_as_good(alternatives: [Alternative], extra: [Document]) -> Bool {
  any alternative in alternatives {
    alternative.length() <= extra.size
      and (if alternative.needs_record() {
        extra.any(document => document.former_name is not none)
      })
  }
}

// Whether no documents that the customer can bring, and that would complete these ones, beat all of
// the alternatives. If there are no alternatives, that means that no such documents would do.
pub spec fn are_unbeaten(
  alternatives: [Alternative],
  policy: Policy,
  customer: Customer,
  documents: [Document],
  gaps: [Gap],
  cannot_bring: [Phrase],
) -> Bool {
  every extra: List<Document> {
    if could_be_asked_for(policy, customer, gaps, extra)
        and extra.all(document => not document.kind.is_one_of(cannot_bring))
        and establishes_identity(policy, customer, documents + extra) {
      has_one_as_good(alternatives, extra)
    }
  }
}

// Returns up to `limit` alternatives, shortest first, that ask for no type in `cannot_bring`. There
// may be none. The documents have to be usable ones, and count even if their type is in that list.
pub fn find_alternatives(
  policy: Policy,
  customer: Customer,
  documents: [Document],
  limit: Count,
  cannot_bring: [Phrase],
) -> List<Alternative> {
  claim every alternative in result { alternative.is_just_enough(policy, customer, documents) }
  claim every alternative in result { alternative.requests.all(request => request.follows(policy)) }
  claim every alternative in result { alternative.asks_for_real_changes(customer) }
  claim every alternative in result { alternative.avoids(cannot_bring) }

  claim if policy.document_types.all(kind => not kind.name.is_one_of(cannot_bring)) {
    result.any(alternative => not alternative.needs_record())
  }

  claim are_shortest_first(result) and result.size <= limit + 1
  claim are_unbeaten(
    result,
    policy,
    customer,
    documents,
    find_gaps(policy, customer, documents),
    cannot_bring,
  )

  (prospects, start) = survey(policy, customer, documents)
  offers = prospects.offers_without(cannot_bring)
  prove if policy.document_types.all(kind => not kind.name.is_one_of(cannot_bring)) {
    any goal: Picks { is_goal(prospects, ordinary_offers(offers), goal) }
  } by {
    policy_can_be_met(prospects, policy, customer, documents, offers)
  }

  found = shortest_sets(prospects, start, offers, limit)
  alternatives =
    found.map(orders => Alternative { requests: orders.map(order => order.request(prospects)) })
  prove every at, alternative in alternatives {
    alternative.is_just_enough(policy, customer, documents)
      and alternative.requests.all(request => request.follows(policy))
      and alternative.asks_for_real_changes(customer)
      and alternative.avoids(cannot_bring)
      and alternative.length() == picks_of(found[at]).size
      and alternative.needs_record() == has_record(found[at])
  } by {
    answer_avoids(prospects, cannot_bring, offers, found[at], alternative)
    answer_is_just_enough(prospects, policy, customer, documents, found[at], alternative)
    answer_follows_policy(prospects, policy, found[at], alternative)
    same_length_and_records(prospects, found[at], alternative)
  }

  proof nothing_is_shorter(
    prospects, policy, customer, documents, cannot_bring, offers, found, alternatives,
  )
  alternatives
}

// Returns the shortest sets up to the limit. If they all need a record, it adds the shortest that
// doesn't, if there is one.
fn shortest_sets(
  prospects: Prospects,
  start: Tally,
  offers: [Offer],
  limit: Count,
) -> List<List<Order>> {
  proved require start.describes(prospects) and start.picks.size == 0
  claim every orders in result { is_answer(prospects, offers, orders) }
  claim if any goal: Picks { is_goal(prospects, ordinary_offers(offers), goal) } {
    result.any(orders => not has_record(orders))
  }

  claim is_shortest_first(result) and result.size <= limit + 1
  claim every goal: Picks {
    if is_goal(prospects, offers, goal) { matches_or_beats(result, goal) }
  }

  found = search(prospects, start, offers, limit)
  proof listed_goals_are_matched(prospects, found)
  if not found.all(orders => orders.any(order => order.offer.gap is not none)) { return found }

  // Papers in another name may be somebody else's, and then there's no record to bring.
  ordinary = offers.filter(offer => offer.gap is none)
  without_record = search(prospects, start, ordinary, 1)
  proof extra_set_comes_last(prospects, offers, found, without_record)
  proof listed_goals_are_matched(prospects, without_record)
  proof extra_set_matches_the_rest(prospects, offers, found, without_record)
  found + without_record
}

data Order { offer: Offer, copies: Size }

fn Order.request(self, prospects: Prospects) -> Request {
  claim result.words(prospects, @offer) and result.copies == @copies

  former_name = @offer.gap.map(gap => prospects.gaps[gap].name)
  Request { kind: prospects.kinds[@offer.kind], copies: @copies, former_name }
}

// What's been asked for so far, and what may still be.
data Plan { orders: List<Order>, tally: Tally, open: List<Offer> }

fn Plan.with_one_more(self, prospects: Prospects, offer: Offer) -> Plan {
  proved require @is_sound(prospects) and @open.has(offer)
  claim result.is_sound(prospects) and result.tally.picks == @tally.picks + [offer]
  claim result.open == @open.filter(other => offer.gap is none or other.gap != offer.gap)

  var plan = copy self
  plan.tally.add(prospects, offer)
  if plan.orders.find_where(order => order.offer == offer) is some(at) {
    plan.orders[at].copies += 1
  } else {
    plan.orders.push(Order { offer, copies: 1 })
  }

  // One record closes a gap.
  if offer.gap is not none { plan.open.retain(other => other.gap != offer.gap) }
  plan
}

data Queued {
  plan: Plan,
  next: Offer?,  // The offer to split on, or none if the plan is finished.
  // The least size of the finished plan. Ties go to the plan that's nearest its end, and then to
  // the newest, so that the search dives to an answer.
  rank: (Int, Int, Int),
}

// `offers` is all that this search may ask for.
type Frontier { plans: Heap<Queued> = Heap(), added: Int = 0, offers: ProofOnly<List<Offer>> }

fn comes_first(a: Queued, b: Queued) -> Bool { a.rank < b.rank }

// Queues a plan, unless it can't be finished.
fn Frontier.add(edit self, prospects: Prospects, take plan: Plan) {
  proved require @is_sound(prospects) and plan.is_sound(prospects) and plan.keeps_to(@offers)
  claim @is_sound(prospects) and @offers == old @offers
  claim every goal: Picks {
    if is_goal(prospects, @offers, goal) {
      @leads_to(goal) == ((old self).leads_to(goal) or plan.leads_to(goal))
    }
  }

  proof tally_decides(plan.tally, prospects)
  var next: Offer? = none, still_needed = 0
  if not plan.tally.is_enough() {
    gains = useful_gains(prospects, plan)
    proof useful_offers_suffice(prospects, plan, gains, @offers)
    still_needed = fewest_more(prospects, plan.tally, gains) else return
    plan.open = gains.map(gain => gain.offer)

    // Missing facts are settled first, since they leave the fewest choices.
    next = if plan.tally.missing_facts.first() is some(fact) {
      gains.first_where(gain => gain.facts.has(fact))?.offer
    } else {
      gains.first()?.offer
    }
  }

  @added += 1
  rank = (plan.orders.sum(order => order.copies) + still_needed, still_needed, -@added)
  queued = Queued { plan, next, rank }
  prove every goal: Picks {
    if is_goal(prospects, @offers, goal) { queued.plan.leads_to(goal) == (old plan).leads_to(goal) }
  }

  prove queued.is_ranked(prospects, @offers) by { rank_of_finished(queued.plan) }
  prove queued.is_sound(prospects, @offers)
  @plans.push(queued, comes_first)
}

fn search(prospects: Prospects, start: Tally, offers: [Offer], limit: Count) -> List<List<Order>> {
  proved require start.describes(prospects) and start.picks.size == 0
  claim every orders in result { is_answer(prospects, offers, orders) }
  claim result.size <= limit and is_shortest_first(result)

  // A set is left out only if the list is full of sets that are no longer.
  claim every goal: Picks {
    if is_goal(prospects, offers, goal) {
      is_listed(result, goal) or (result.size == limit and is_no_shorter(goal, result))
    }
  }

  var found = List<List<Order>>(), frontier = Frontier { offers: proof_only(offers) }
  frontier.add(prospects, Plan { orders: [], tally: start, open: offers })
  while found.size < limit {
    invariant frontier.is_sound(prospects) and frontier.offers == offers
    invariant every orders in found { is_answer(prospects, offers, orders) }
    invariant found.size <= limit and is_shortest_first(found)
    invariant every goal: Picks {
      if is_goal(prospects, offers, goal) {
        if frontier.leads_to(goal) { is_no_shorter(goal, found) } else { is_listed(found, goal) }
      }
    }

    spec before = frontier
    queued = frontier.plans.pop(comes_first) else break
    proof first_is_shortest(prospects, before, queued, frontier)
    plan = queued.plan
    if queued.next is some(offer) {
      no_more = Plan { ..plan, open: plan.open.filter(other => other != offer) }
      one_more = plan.with_one_more(prospects, offer)
      proof split_loses_nothing(plan, offer, no_more, one_more)
      frontier.add(prospects, no_more)
      frontier.add(prospects, one_more)
    } else {
      proof finished_plan(prospects, offers, plan)
      if not has_spare(prospects, start, plan.orders) {
        prove is_goal(prospects, offers, Picks { offers: plan.tally.picks })
        prove before.leads_to(Picks { offers: plan.tally.picks })
        found.push(plan.orders)
      }
    }
  }

  found
}

// A document that was needed when it was chosen may have been made needless by later ones.
fn has_spare(prospects: Prospects, start: Tally, orders: [Order]) -> Bool {
  proved require start.describes(prospects) and start.picks.size == 0 and is_tidy(orders)
  claim result == any offer in picks_of(orders) {
    prospects.is_enough_with(one_fewer(picks_of(orders), offer))
  }

  proof tidy_picks(orders)
  for spare in orders {
    if is_enough_without(prospects, start, orders, spare) { return true }
  }

  false
}

// Whether the orders would be enough with one copy fewer of this one.
fn is_enough_without(prospects: Prospects, start: Tally, orders: [Order], spare: Order) -> Bool {
  proved require start.describes(prospects) and start.picks.size == 0
  proved require is_tidy(orders) and orders.has(spare)
  claim result == prospects.is_enough_with(one_fewer(picks_of(orders), spare.offer))

  var tally = copy start
  for at, order in orders {
    invariant tally.describes(prospects)
    invariant every offer: Offer {
      tally.picks.count_of(offer)
        == copies_of(orders[..at], offer) - Int(offer == spare.offer and orders[..at].has(spare))
    }

    copies = if order == spare { order.copies - 1 } else { order.copies }
    proof repeated_counts(order.offer, copies)
    tally.add(prospects, order.offer, copies)
  }

  proof tidy_picks(orders)
  proof order_is_ignored(prospects, tally.picks, one_fewer(picks_of(orders), spare.offer))
  proof tally_decides(tally, prospects)
  tally.is_enough()
}

// The points and the missing facts that one more document would add. Neither can grow as a plan
// does, which is why an offer that's useless now can be dropped, and why `fewest_more` is a bound.
data Gain { offer: Offer, points: Int, facts: List<Fact> }

// Returns the gains with the most points first.
fn useful_gains(prospects: Prospects, plan: Plan) -> List<Gain> {
  proved require plan.tally.describes(prospects)
  claim every gain in result { plan.open.has(gain.offer) }
  claim are_gains(prospects, plan.tally.picks, result)
  claim every offer in plan.open {
    if prospects.is_useful(plan.tally.picks, offer) { has_offer(result, offer) }
  }

  var gains = List<Gain>()
  for at, offer in plan.open {
    invariant every gain in gains {
      plan.open.has(gain.offer) and gain.is_right(prospects, plan.tally.picks)
    }

    invariant every done in plan.open[..at] {
      if prospects.is_useful(plan.tally.picks, done) { has_offer(gains, done) }
    }

    var after = copy plan.tally
    after.add(prospects, offer)
    prove after.picks == plan.tally.picks + [offer]
    points = plan.tally.points_short - after.points_short
    facts = plan.tally.missing_facts.filter(fact => not after.missing_facts.has(fact))
    if not facts.is_empty() or (points > 0 and plan.tally.points_short > 0) {
      gains.push(Gain { offer, points, facts })
    }
  }

  gains.sort_by(gain => (-gain.points, gain.offer.kind, gain.offer.gap else -1))
  gains
}

// Returns a number of documents that the plan needs at the least, or none if no number will do.
fn fewest_more(prospects: Prospects, tally: Tally, gains: [Gain]) -> Int? {
  proved require tally.describes(prospects) and are_gains(prospects, tally.picks, gains)
  claim if result is not none {
    (tally.points_short <= 0 or gains.size > 0)
      and every fact in tally.missing_facts { gains.any(gain => gain.facts.has(fact)) }
  }

  claim every more: Picks {
    if completes(prospects, tally.picks, gains, more) {
      result is some(fewest) and fewest <= more.offers.size
    }
  }

  var fewest = try fewest_for_points(prospects, tally, gains, tally.points_short)
  for fact in tally.missing_facts {
    proof some_gain_supplies(prospects, tally.picks, gains, fact)
    best = try gains.first_where(gain => gain.facts.has(fact))
    rest = fewest_for_points(prospects, tally, gains, tally.points_short - best.points)
    proof one_goes_to_the_fact(
      prospects,
      tally.picks,
      gains,
      fact,
      best.points,
      tally.points_short - best.points,
      rest,
    )
    fewest = max(fewest, 1 + try rest)
  }

  fewest
}

fn fewest_for_points(prospects: Prospects, tally: Tally, gains: [Gain], points: Int) -> Int? {
  proved require tally.describes(prospects) and are_gains(prospects, tally.picks, gains)
  claim if result is not none { points <= 0 or gains.size > 0 }
  claim is_least_for(prospects, tally.picks, gains, points, result)

  var documents = 0, left = points, closed_gaps = Set<Size>()
  proof greedy_is_least(prospects, tally.picks, gains, points)
  for at, gain in gains {
    invariant at > 0 or left == points
    invariant every gap: Size {
      closed_gaps.has(gap) == gains[..at].any(done => done.offer.gap == gap)
    }

    invariant every more: Picks {
      if earns(prospects, tally.picks, gains, points, more) {
        greedy_reaches(prospects, tally.picks, gains, at, left, more.offers.size - documents)
      }
    }

    if left <= 0 or gain.points == 0 { break }
    wanted = left.ceil_div(gain.points)
    available = if gain.offer.gap is some(gap) {
      if closed_gaps.add(gap) { 1 } else { 0 }
    } else {
      tally.room_for(prospects, gain.offer.kind) else wanted
    }

    copies = min(wanted, available)
    prove copies == taken(prospects, tally.picks, gains, at, left)
    documents += copies
    left -= copies * gain.points
  }

  if left <= 0 { documents } else { none }
}
