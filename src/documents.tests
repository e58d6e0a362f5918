import ./samples { ann, date, marriage, paper, phrase, sample_policy, today }

fn flaw_of(document: Document) -> Flaw? { document.flaw(sample_policy(), today()) }

test "a document is valid from the day of its issue to the day of its expiry" {
  passport = paper("P1", "passport")
  expect flaw_of(Document { ..passport, issued: today(), expires: today() }) is none
  expect flaw_of(Document { ..passport, issued: date("2027-01-07") }) == :not_yet_issued
  expect flaw_of(Document { ..passport, expires: date("2027-01-05") }) == :expired
}

test "the policy decides which types are accepted, and for how long" {
  bill = paper("U1", "utility bill")
  expect flaw_of(Document { ..bill, issued: date("2026-10-06") }) is none
  expect flaw_of(Document { ..bill, issued: date("2026-10-05") }) == :too_old
  expect flaw_of(paper("L1", "library card")) == :type_not_accepted
}

test "a record needs a former name that doesn't match its own" {
  expect flaw_of(paper("M1", "marriage certificate")) == :no_name_change
  expect flaw_of(marriage("M1", "ANN BROWN", "Ann Brown")) == :no_name_change
  expect flaw_of(marriage("M1", "AYŞE YILMAZ", "Ayşe Yılmaz")) == :no_name_change
  expect flaw_of(marriage("M1", each("Anne Brown", "Brown Ann", "Ánn Brown"), "Ann Brown")) is none
}

fn facts_of(document: Document) -> List<Fact> {
  Fact.all.filter(fact => document.proves(fact, sample_policy(), ann(), is_in_full: true))
}

test "a document proves only what its type does and what it shows" {
  licence = paper("D1", "driving licence")
  expect facts_of(licence) == [:name, :birth_date, :address]
  expect facts_of(Document { ..licence, address: phrase("9 Old Rd") }) == [:name, :birth_date]
  expect facts_of(Document { ..licence, birth_date: none, address: none }) == [:name]
  expect facts_of(paper("U1", "utility bill")) == [:address]
}

test "a document that's entered twice is used once" {
  documents = [paper("P1", "passport"), paper("L1", "library card"), paper("p-1", "passport")]
  expect usable_documents(sample_policy(), documents, today()) == [documents[0]]
}
