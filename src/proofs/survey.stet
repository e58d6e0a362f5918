// Picks add up to just what the real documents that they stand for would.
part of offers

// Whether this is a document of the given type in the current name, which shows the customer's own
// details for whatever that type proves. A bill needn't show a birth date.
pub spec fn is_as_asked(
  customer: Customer,
  kind: DocumentType,
  former_name: Phrase?,
  document: Document,
) -> Bool {
  document.kind.key == kind.name.key
    and document.name.key == customer.name.key
    and document.former_name?.key == former_name?.key
    and (if kind.proves.has(:birth_date) { document.birth_date == customer.birth_date })
    and (if kind.proves.has(:address) { document.address?.key == customer.address.key })
}

// A record is on offer for each gap, and any other type just once.
spec fn is_offered(kinds: [DocumentType], gaps: Int, offer: Offer) -> Bool {
  offer.kind < kinds.size
    and kinds[offer.kind].proves.has(:name_change) == (offer.gap is not none)
    and (if offer.gap is some(gap) { gap < gaps })
}

pub spec fn Prospects.is_on_offer(self, offer: Offer) -> Bool {
  is_offered(@kinds, @gaps.size, offer)
}

// Whether these offers are the ones that are left without the named types.
pub spec fn Prospects.leaves(self, names: [Phrase], offers: [Offer]) -> Bool {
  every offer: Offer {
    offers.has(offer)
      == (@offers.has(offer)
        and offer.kind < @kinds.size
        and not @kinds[offer.kind].name.is_one_of(names))
  }
}

pub spec fn Prospects.former_name(self, offer: Offer) -> Phrase? {
  if offer.gap is some(gap) and gap < @gaps.size { @gaps[gap].name } else { none }
}

pub spec fn Prospects.stands_for(
  self,
  customer: Customer,
  offer: Offer,
  document: Document,
) -> Bool {
  @is_on_offer(offer) and is_as_asked(customer, @kinds[offer.kind], @former_name(offer), document)
}

pub spec fn Prospects.all_stand_for(
  self,
  customer: Customer,
  picks: [Offer],
  extra: [Document],
) -> Bool {
  picks.size == extra.size and every at, offer in picks { @stands_for(customer, offer, extra[at]) }
}

pub spec fn Prospects.is_survey_of(
  self,
  policy: Policy,
  customer: Customer,
  documents: [Document],
) -> Bool {
  @kinds == policy.document_types
    and @required_points == policy.required_points
    and (every offer: Offer { @offers.has(offer) == @is_on_offer(offer) })
    and (every gap in @gaps {
      gap.benefit.is_right_for(policy, customer, documents, gap.name)
    })
    and @presented.size == documents.size
    and every at, worth in @presented {
      worth.kind < @kinds.size
        and @kinds[worth.kind].name.key == documents[at].kind.key
        and worth.counts_already == counts_for(policy, documents, documents[at], customer.name.key)
        and every fact: Fact {
          fact == :name_change
            or worth.facts.has(fact) == attests(policy, customer, documents, documents[at], fact)
        }
    }
}

pub proof fn picks_match_documents(
  prospects: Prospects,
  policy: Policy,
  customer: Customer,
  documents: [Document],
  picks: [Offer],
  extra: [Document],
) {
  require prospects.is_survey_of(policy, customer, documents)
  require prospects.all_stand_for(customer, picks, extra)
  claim prospects.is_enough_with(picks) == establishes_identity(policy, customer, documents + extra)

  same_documents_count(prospects, policy, customer, documents, picks, extra)
  same_points(prospects, policy, customer, documents, picks, extra)
  prove every fact: Fact {
    fact == :name_change
      or prospects.lacks(picks, fact) != is_proved(policy, customer, documents + extra, fact)
  } by {
    if fact == :name {
      same_name(prospects, policy, customer, documents, picks, extra)
    } else if fact != :name_change {
      same_fact(prospects, policy, customer, documents, picks, extra, fact)
    }
  }
}

spec fn Prospects.counts_the_same(
  self,
  policy: Policy,
  customer: Customer,
  documents: [Document],
  picks: [Offer],
  extra: [Document],
) -> Bool {
  (every at, document in documents {
    @would_count(picks, at) == counts_for(policy, documents + extra, document, customer.name.key)
  })
    and every document in extra {
      counts_for(policy, documents + extra, document, customer.name.key)
    }
}

proof fn same_documents_count(
  prospects: Prospects,
  policy: Policy,
  customer: Customer,
  documents: [Document],
  picks: [Offer],
  extra: [Document],
) {
  require prospects.is_survey_of(policy, customer, documents)
  require prospects.all_stand_for(customer, picks, extra)
  claim prospects.counts_the_same(policy, customer, documents, picks, extra)

  prove every at, document in documents {
    prospects.would_count(picks, at)
      == counts_for(policy, documents + extra, document, customer.name.key)
  } by {
    counts_with_more(policy, documents, extra, document, customer.name.key)
    if not prospects.presented[at].counts_already {
      prove every i, offer in picks {
        prospects.brings_in(offer, at) == brings_in(policy, documents, extra[i], document)
      }
    }
  }
}

proof fn same_points(
  prospects: Prospects,
  policy: Policy,
  customer: Customer,
  documents: [Document],
  picks: [Offer],
  extra: [Document],
) {
  require prospects.is_survey_of(policy, customer, documents)
  require prospects.all_stand_for(customer, picks, extra)
  require prospects.counts_the_same(policy, customer, documents, picks, extra)
  claim prospects.points_with(picks) == points_earned(policy, customer, documents + extra)

  all = documents + extra
  counting = counting_documents(policy, customer, all)
  prove every at, kind in policy.document_types {
    prospects.count_with(picks, at)
      == counting.count(document => document.kind.key == kind.name.key)
  } by {
    prove every i, document in extra {
      (picks[i].kind == at) == (document.kind.key == kind.name.key)
    }

    prove range_list(0, documents.size)
        .count(i => prospects.would_count(picks, i) and prospects.is_of_type(i, at))
      == documents.count(
        document => counts_for(policy, all, document, customer.name.key)
          and document.kind.key == kind.name.key
      )
    prove counting.count(document => document.kind.key == kind.name.key) == all.count(
      document => counts_for(policy, all, document, customer.name.key)
        and document.kind.key == kind.name.key
    )
  }
}

proof fn same_fact(
  prospects: Prospects,
  policy: Policy,
  customer: Customer,
  documents: [Document],
  picks: [Offer],
  extra: [Document],
  fact: Fact,
) {
  require prospects.is_survey_of(policy, customer, documents)
  require prospects.all_stand_for(customer, picks, extra)
  require prospects.counts_the_same(policy, customer, documents, picks, extra)
  require fact == :birth_date or fact == :address
  claim prospects.lacks(picks, fact) != is_proved(policy, customer, documents + extra, fact)

  prove picks.any(offer => prospects.offer_proves(offer, fact))
    == extra.any(document => shows(policy, customer, document, fact))
}

// The name takes a paper in full, which may be a new one, or one that a new record links.
proof fn same_name(
  prospects: Prospects,
  policy: Policy,
  customer: Customer,
  documents: [Document],
  picks: [Offer],
  extra: [Document],
) {
  require prospects.is_survey_of(policy, customer, documents)
  require prospects.all_stand_for(customer, picks, extra)
  claim prospects.lacks(picks, :name) != is_proved(policy, customer, documents + extra, :name)

  name_with_more(policy, customer, documents, extra)
  if not is_proved(policy, customer, documents, :name) {
    prove every i, offer in picks {
      prospects.offer_proves(offer, :name) == adds_name(policy, customer, documents, extra[i])
    }

    prove picks.any(offer => prospects.offer_proves(offer, :name))
      == extra.any(document => adds_name(policy, customer, documents, document))
  }

  prove is_proved(policy, customer, documents, :name) == any at, worth in prospects.presented {
    prospects.would_count(picks, at) and worth.facts.has(:name)
  }
}

// Whether a new paper proves the name, or links in full one of these that does.
spec fn adds_name(
  policy: Policy,
  customer: Customer,
  documents: [Document],
  new: Document,
) -> Bool {
  shows(policy, customer, new, :name)
    or documents.any(
      document => links(policy, documents, new, document.name.key)
        and shows(policy, customer, document, :name)
    )
}

proof fn name_with_more(
  policy: Policy,
  customer: Customer,
  documents: [Document],
  extra: [Document],
) {
  require every document in extra { document.name.key == customer.name.key }
  claim is_proved(policy, customer, documents + extra, :name)
    == (is_proved(policy, customer, documents, :name)
      or extra.any(document => adds_name(policy, customer, documents, document)))

  all = documents + extra
  prove every document in all {
    leads_to(policy, all, document.name.key, customer.name.key)
      == is_linked_by(policy, documents, extra, document.name.key, customer.name.key)
  } by {
    leads_to_with_more(policy, documents, extra, document.name.key, customer.name.key)
  }
}
