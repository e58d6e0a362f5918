// The documents that a customer could be asked for, and what each would add. The search for
// alternatives tries many combinations, so this keeps a running tally and compares no text.
import ./chains { is_linked_by, leads_to, leads_to_with_more, links, names_leading_to }
import ./counting {
  brings_in, counting_documents, counts, counts_for, counts_with_more, linked_names_decide,
}
import ./documents { Customer, Document }
import ./evidence { attests, establishes_identity, is_proved, points_earned, shows }
import ./gaps { Gap, find_gaps }
import ./phrases { Phrase }
import ./policy { DocumentType, Fact, Policy, required_facts }

part proofs/gains, proofs/picks, proofs/survey, proofs/tally

// One more document in the current name, which shows all that its type proves.
pub data Offer {
  kind: Size,  // A position in the policy's types.
  gap: Size?,  // For a record of a change of name, the position of the gap that it closes.
}

// What one document gives once it counts. If it takes a record to make it prove the name, that's
// left to the record's gap.
data Worth { kind: Size, facts: List<Fact>, counts_already: Bool }

pub type Prospects {
  pub readonly kinds: [DocumentType],
  pub readonly gaps: List<Gap>,
  pub readonly offers: List<Offer>,
  pub readonly required_points: Int,
  presented: List<Worth>,
}

pub type Tally {
  pub readonly points_short: Int,  // This is negative if there are points to spare.
  pub readonly missing_facts: List<Fact>,
  pub readonly picks: ProofOnly<List<Offer>>,  // The offers that were added, one for each copy.
  counts: List<Size>,  // The documents that count, by type.
  is_tallied: List<Bool>,  // By presented document, since one may be waiting on two gaps.
}

// Returns what could be asked for, and the tally of what's here. The documents have to be usable.
pub fn survey(policy: Policy, customer: Customer, documents: [Document]) -> (Prospects, Tally) {
  claim result.0.is_survey_of(policy, customer, documents)
  claim result.0.gaps == find_gaps(policy, customer, documents)
  claim result.1.describes(result.0) and result.1.picks.size == 0

  gaps = find_gaps(policy, customer, documents)
  offers = list_offers(policy.document_types, gaps.size)
  linked = names_leading_to(policy, documents, customer.name.key)
  proof linked_names_decide(policy, documents, linked, customer.name.key)
  presented = documents.map(document => Worth {
    kind: policy.document_types.find_where(kind => kind.name.matches(document.kind))
      else panic("a valid document has an accepted type"),
    facts: required_facts.filter(
      fact => document.proves(fact, policy, customer, linked.has(document.name.key))
    ),
    counts_already: counts(policy, document, linked),
  })

  prospects = Prospects {
    kinds: policy.document_types,
    gaps,
    offers,
    required_points: policy.required_points,
    presented,
  }

  tally = Tally.new(prospects)
  (prospects, tally)
}

// A record is asked for only to close a gap, since most people have none to bring.
fn list_offers(kinds: [DocumentType], gaps: Size) -> List<Offer> {
  claim every offer: Offer { result.has(offer) == is_offered(kinds, gaps, offer) }

  var offers = List<Offer>()
  for at, kind in kinds {
    if kind.is_record() {
      for gap in 0..gaps {
        invariant every offer: Offer {
          offers.has(offer)
            == (is_offered(kinds, gaps, offer)
              and (offer.kind < at or offer.kind == at and offer.gap is some(done) and done < gap))
        }

        offers.push(Offer { kind: at, gap })
      }
    } else {
      offers.push(Offer { kind: at, gap: none })
    }
  }

  offers
}

// Returns the offers whose types have none of these names.
pub fn Prospects.offers_without(self, names: [Phrase]) -> List<Offer> {
  claim @leaves(names, result)

  is_named = @kinds.map(kind => names.any(name => name.matches(kind.name)))
  @offers.filter(offer => not is_named[offer.kind])
}

fn Tally.new(prospects: Prospects) -> Tally {
  claim result.describes(prospects) and result.picks.size == 0

  var tally = Tally {
    points_short: prospects.required_points,
    missing_facts: required_facts,
    picks: proof_only([]),
    counts: List.filled(prospects.kinds.size, 0),
    is_tallied: List.filled(prospects.presented.size, false),
  }

  for at, worth in prospects.presented {
    if worth.counts_already { tally.add_presented(prospects, at) }
  }

  proof tally_is_right(tally, prospects)
  tally
}

pub fn Tally.is_enough(self) -> Bool { @points_short <= 0 and @missing_facts.is_empty() }

// Counts some copies of an offer, and the documents that it brings in.
pub fn Tally.add(edit self, prospects: Prospects, offer: Offer, copies: Size = 1) {
  proved require @describes(prospects)
  claim @describes(prospects) and @picks == old @picks + repeated(offer, copies)

  if copies == 0 { return }
  spec before = self
  @count(prospects, offer.kind, prospects.kinds[offer.kind].proves, copies)
  if offer.gap is some(closed) and prospects.gaps[closed].benefit.supplies_name {
    @missing_facts.retain(fact => fact != :name)
  }

  @picks = proof_only(@picks + repeated(offer, copies))
  prove @agrees(prospects)
  if offer.gap is some(gap) {
    waiting = prospects.gaps[gap].benefit.waiting
    for done, at in waiting {
      invariant @agrees(prospects) and @picks == before.picks + repeated(offer, copies)
      invariant every i, is_tallied in @is_tallied {
        is_tallied == (before.is_tallied[i] or waiting[..done].has(i))
      }

      @add_presented(prospects, at)
    }
  }

  proof tally_is_right(self, prospects)
}

// How many more documents of this type would add points, or none if there's no limit.
pub fn Tally.room_for(self, prospects: Prospects, kind: Size) -> Int? {
  prospects.kinds[kind].max_counted.map(most => max(most - @counts[kind], 0))
}

fn Tally.add_presented(edit self, prospects: Prospects, at: Size) {
  proved require @agrees(prospects)
  claim @agrees(prospects) and @picks == old @picks
  claim at < @is_tallied.size and @is_tallied == (old @is_tallied).with_item_at(at, true)

  if replace(edit @is_tallied[at], true) { return }
  @count(prospects, prospects.presented[at].kind, prospects.presented[at].facts, 1)
}

fn Tally.count(edit self, prospects: Prospects, kind: Size, facts: [Fact], copies: Size) {
  proved require @adds_up(prospects)
  claim @adds_up(prospects) and @picks == old @picks and @is_tallied == old @is_tallied
  claim kind < @counts.size
    and @counts == (old @counts).with_item_at(kind, (old @counts)[kind] + copies)
  claim @missing_facts == (old @missing_facts).filter(fact => not facts.has(fact))

  before = prospects.kinds[kind].points_for(@counts[kind])
  @counts[kind] += copies
  @points_short -= prospects.kinds[kind].points_for(@counts[kind]) - before
  @missing_facts.retain(fact => not facts.has(fact))
}
