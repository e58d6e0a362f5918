// The documents that a customer could be asked for, and what each would add. The search for
// alternatives tries many combinations, so this keeps a running tally and compares no text.
import ./chains { names_leading_to }
import ./documents { Customer, Document }
import ./gaps { Gap, find_gaps }
import ./policy { DocumentType, Fact, Policy, required_facts }

// One more document in the current name, which shows all that its type proves.
pub data Offer {
  kind: Size,  // A position in the policy's types.
  gap: Size?,  // For a record of a change of name, the position of the gap that it closes.
}

// What one document gives once it counts.
data Worth { kind: Size, facts: List<Fact> }

pub type Prospects {
  pub readonly kinds: [DocumentType],
  pub readonly gaps: List<Gap>,
  pub readonly offers: List<Offer>,
  presented: List<Worth>,
}

pub type Tally {
  pub readonly points_short: Int,  // This is negative if there are points to spare.
  pub readonly missing_facts: List<Fact>,
  counts: List<Size>,      // The documents that count, by type.
  is_counted: List<Bool>,  // By presented document, since one may be waiting on two gaps.
}

// Returns what could be asked for, and the tally of what's here. The documents have to be usable.
pub fn survey(policy: Policy, customer: Customer, documents: [Document]) -> (Prospects, Tally) {
  gaps = find_gaps(policy, customer, documents)

  // A record is asked for only to close a gap, since most people have none to bring.
  var offers = List<Offer>()
  for at, kind in policy.document_types {
    if kind.is_record() {
      for gap in 0..gaps.size { offers.push(Offer { kind: at, gap }) }
    } else {
      offers.push(Offer { kind: at, gap: none })
    }
  }

  presented = documents.map(document => Worth {
    kind: policy.document_types.find_where(kind => kind.name.matches(document.kind))
      else panic("a valid document has an accepted type"),
    facts: required_facts.filter(fact => document.proves(fact, policy, customer)),
  })

  prospects = Prospects { kinds: policy.document_types, gaps, offers, presented }

  var tally = Tally {
    points_short: policy.required_points,
    missing_facts: required_facts,
    counts: List.filled(policy.document_types.size, 0),
    is_counted: List.filled(documents.size, false),
  }

  linked = names_leading_to(policy, documents, customer.name.key)
  for at, document in documents {
    if linked.has(document.name.key) { tally.count_presented(prospects, at) }
  }

  (prospects, tally)
}

pub fn Tally.is_enough(self) -> Bool { @points_short <= 0 and @missing_facts.is_empty() }

// Counts some copies of an offer, and the documents that it links.
pub fn Tally.add(edit self, prospects: Prospects, offer: Offer, copies: Size = 1) {
  if copies == 0 { return }
  @count(prospects, offer.kind, prospects.kinds[offer.kind].proves, copies)
  if offer.gap is some(gap) {
    for at in prospects.gaps[gap].waiting { @count_presented(prospects, at) }
  }
}

// How many more documents of this type would add points, or none if there's no limit.
pub fn Tally.room_for(self, prospects: Prospects, kind: Size) -> Int? {
  prospects.kinds[kind].max_counted.map(most => max(most - @counts[kind], 0))
}

fn Tally.count_presented(edit self, prospects: Prospects, at: Size) {
  if replace(edit @is_counted[at], true) { return }
  @count(prospects, prospects.presented[at].kind, prospects.presented[at].facts, 1)
}

fn Tally.count(edit self, prospects: Prospects, kind: Size, facts: [Fact], copies: Size) {
  before = prospects.kinds[kind].points_for(@counts[kind])
  @counts[kind] += copies
  @points_short -= prospects.kinds[kind].points_for(@counts[kind]) - before
  @missing_facts.retain(fact => not facts.has(fact))
}
