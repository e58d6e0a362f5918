// `fewest_more` never overestimates, which is why the shortest sets come out first.
part of alternatives

spec fn Gain.is_right(self, prospects: Prospects, picks: [Offer]) -> Bool {
  @points == prospects.gain(picks, @offer)
    and every fact: Fact { @facts.has(fact) == prospects.supplies(picks, @offer, fact) }
}

spec fn are_gains(prospects: Prospects, picks: [Offer], gains: [Gain]) -> Bool {
  (every gain in gains { gain.is_right(prospects, picks) }) and every i in 0..gains.size {
    every j in i..gains.size { gains[i].points >= gains[j].points }
  }
}

spec fn has_offer(gains: [Gain], offer: Offer) -> Bool { gains.any(gain => gain.offer == offer) }
