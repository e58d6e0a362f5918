// A running tally always says what working it out afresh would.
part of offers

pub spec fn Tally.describes(self, prospects: Prospects) -> Bool {
  @agrees(prospects)
    and (every at, is_tallied in @is_tallied { is_tallied == prospects.would_count(@picks, at) })
    and (every kind, count in @counts { count == prospects.count_with(@picks, kind) })
    and @points_short == prospects.required_points - prospects.points_with(@picks)
    and (every fact: Fact { @missing_facts.has(fact) == prospects.lacks(@picks, fact) })
}

spec fn Tally.has_tallied(self, at: Int) -> Bool { 0 <= at < @is_tallied.size and @is_tallied[at] }

spec fn Tally.count_at(self, kind: Int) -> Int { @counts.get(kind) else 0 }

// The points follow from the counts.
spec fn Tally.adds_up(self, prospects: Prospects) -> Bool {
  @counts.size == prospects.kinds.size
    and @points_short
      == prospects.required_points
        - range_list(0, @counts.size).sum(kind => prospects.worth(kind, @count_at(kind)))
}

// The counts and the facts follow from what's been tallied, even partway through an `add`.
spec fn Tally.agrees(self, prospects: Prospects) -> Bool {
  @adds_up(prospects)
    and @is_tallied.size == prospects.presented.size
    and (every kind, count in @counts {
      count
        == range_list(0, @is_tallied.size)
            .count(at => @has_tallied(at) and prospects.is_of_type(at, kind))
          + @picks.count(offer => offer.kind == kind)
    })
    and every fact: Fact {
      @missing_facts.has(fact)
        == (fact != :name_change
          and not @picks.any(offer => prospects.offer_proves(offer, fact))
          and every at, worth in prospects.presented {
            not (@has_tallied(at) and worth.facts.has(fact))
          })
    }
}

proof fn tally_is_right(tally: Tally, prospects: Prospects) {
  require tally.agrees(prospects)
  require every at, is_tallied in tally.is_tallied {
    is_tallied == prospects.would_count(tally.picks, at)
  }

  claim tally.describes(prospects)

  prove every kind, count in tally.counts { count == prospects.count_with(tally.picks, kind) }
}

pub proof fn tally_decides(tally: Tally, prospects: Prospects) {
  require tally.describes(prospects)
  claim tally.is_enough() == prospects.is_enough_with(tally.picks)

  if tally.missing_facts.first() is some(fact) { prove prospects.lacks(tally.picks, fact) }
}
