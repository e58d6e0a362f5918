import ./samples { ann, as_printed_policy, marriage, paper, phrase, sample_policy }

fn standing_of(documents: [Document]) -> Standing { weigh(sample_policy(), ann(), documents) }

fn selected_from(documents: [Document]) -> List<Text> {
  expect standing_of(documents).is_enough(sample_policy())
  select(sample_policy(), ann(), documents).map(document => "{document.id}")
}

test "points and facts are both needed" {
  strong = standing_of([paper("P1", "passport"), paper("B1", "birth certificate")])
  expect strong == Standing { points: 120, missing_facts: [:address] }
  complete = standing_of([paper("D1", "driving licence")])
  expect complete == Standing { points: 40, missing_facts: [] }
  expect not strong.is_enough(sample_policy()) and not complete.is_enough(sample_policy())
}

test "a type adds no points past its limit" {
  expect standing_of(["U1", "U2", "U3"].map(id => paper(id, "utility bill"))).points == 50
}

// Organizations copy the samples, and anybody can draw up some kinds of record.
test "under either sample, at most two records of each type earn points" (picks: List<u8>) {
  policy = each(sample_policy(), as_printed_policy())
  kinds = policy.document_types.filter(kind => kind.is_record())
  var records = List<Document>()
  for at, pick in picks {
    record = paper("R{at}", "{kinds[pick % kinds.size].name}")
    records.push(Document { ..record, former_name: phrase("Ann Smith") })
  }

  expect weigh(policy, ann(), records).points
    == kinds.sum(kind => kind.points * min(records.count(record => record.kind == kind.name), 2))
}

test "a former name counts only with the whole chain" {
  passport = paper("P1", "passport", "Ann Smith")
  first = marriage("M1", "Ann Smith", "Ann Jones")
  second = marriage("M2", "Ann Jones", "Ann Brown")
  expect standing_of([passport, first]).points == 0
  expect standing_of([passport, second]).points == 10
  expect standing_of([passport, first, second]).points == 90
}

test "the selection leaves out what isn't needed" {
  documents = [
    paper("U1", "utility bill"),
    paper("P1", "passport"),
    marriage("M1", "Ann Smith", "Ann Brown"),
    paper("D1", "driving licence"),
    paper("B1", "birth certificate", "Bob Green"),
  ]
  expect selected_from(documents) == ["P1", "D1"]
}

test "the selection keeps the records that its documents depend on" {
  documents = [
    paper("P1", "passport", "Ann Smith"),
    marriage("M1", "Ann Smith", "Ann Jones"),
    marriage("M2", "Ann Jones", "Ann Brown"),
    paper("D1", "driving licence"),
  ]
  expect selected_from(documents) == ["P1", "M1", "M2", "D1"]
}
