import ./model { model_standing }
import ./samples { ann, customer_and_usable, marriage, paper, sample_policy }
import ./sketches { CaseSketch }

test "records are on offer only where there's a gap" {
  policy = sample_policy()
  (plain, _) = survey(policy, ann(), [paper("P1", "passport")])
  expect plain.offers == [0, 1, 2, 3, 4].map(kind => Offer { kind, gap: none })
  (renamed, _) = survey(policy, ann(), [paper("P1", "passport", "Ann Smith")])
  expect renamed.offers[5..] == [Offer { kind: 5, gap: 0 }, Offer { kind: 6, gap: 0 }]
}

test "a document that waits on two gaps counts once" {
  // A limit on marriage certificates would hide one that counted twice.
  sample = sample_policy()
  unlimited = sample.document_types.map(kind => DocumentType { ..kind, max_counted: none })
  policy = Policy { ..sample, document_types: unlimited }
  documents = [
    paper("M0", "marriage certificate", "Smith"),
    marriage("M1", "Smith", "Jones"),
    marriage("M2", "Smith", "Green"),
  ]
  (prospects, start) = survey(policy, ann(), documents)
  var tally = copy start
  tally.add(prospects, Offer { kind: 6, gap: 0 })
  expect tally.points_short == 70
  tally.add(prospects, Offer { kind: 6, gap: 1 })
  expect tally.points_short == 50
}

test "the first tally matches the model" (case: CaseSketch) {
  (policy, application) = case.build()
  (customer, usable) = customer_and_usable(policy, application)
  (_, tally) = survey(policy, customer, usable)
  expect (policy.required_points - tally.points_short, tally.missing_facts)
    == model_standing(policy, application.documents)
}
