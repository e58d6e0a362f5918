import ./documents { usable_documents }
import ./model { model_standing }
import ./samples { ann, marriage, paper, sample_policy, today }
import ./sketches { CaseSketch }

test "records are on offer only where there's a gap" {
  policy = sample_policy()
  (plain, _) = survey(policy, ann(), [paper("P1", "passport")])
  expect plain.offers == [0, 1, 2, 3, 4].map(kind => Offer { kind, gap: none })
  (renamed, _) = survey(policy, ann(), [paper("P1", "passport", "Ann Smith")])
  expect renamed.offers[5..] == [Offer { kind: 5, gap: 0 }, Offer { kind: 6, gap: 0 }]
}

test "a document that waits on two gaps counts once" {
  // A limit on marriage certificates would hide one that counted twice.
  sample = sample_policy()
  unlimited = sample.document_types.map(kind => DocumentType { ..kind, max_counted: none })
  policy = Policy { ..sample, document_types: unlimited }
  documents = [
    paper("M0", "marriage certificate", "Smith"),
    marriage("M1", "Smith", "Jones"),
    marriage("M2", "Smith", "Green"),
  ]
  (prospects, start) = survey(policy, ann(), documents)
  var tally = copy start
  tally.add(prospects, Offer { kind: 6, gap: 0 })
  expect tally.points_short == 70
  tally.add(prospects, Offer { kind: 6, gap: 1 })
  expect tally.points_short == 50
}

test "the first tally matches the model" (case: CaseSketch) {
  (policy, application) = case.build()
  documents = application.documents
  respelled = application.respelled(policy.spelling)
  usable = usable_documents(policy, respelled.documents, today())
  (_, tally) = survey(policy, respelled.customer, usable)
  expect (policy.required_points - tally.points_short, tally.missing_facts)
    == model_standing(policy, documents)
}
