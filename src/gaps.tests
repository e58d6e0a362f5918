import ./model { model_gaps }
import ./policy { DocumentType }
import ./samples { ann, as_printed_policy, date, marriage, paper, phrase, sample_policy }
import ./sketches { Cast, Name }

fn gaps_in(documents: [Document]) -> List<Gap> { find_gaps(sample_policy(), ann(), documents) }

fn gap(name: Str, waiting: List<Size>, supplies_name: Bool = true) -> Gap {
  Gap { name: phrase(name), benefit: Benefit { waiting, supplies_name } }
}

test "a whole chain has no gap" {
  expect gaps_in([paper("P1", "passport", "Smith"), marriage("M1", "Smith", "Ann Brown")]) == []
}

test "the gap is where the records stop" {
  passport = paper("P1", "passport", "Smith")
  first = marriage("M1", "Smith", "Jones")
  expect gaps_in([passport, first]) == [gap("Jones", [0, 1])]
  expect gaps_in([first, passport]) == [gap("Jones", [0, 1])]
  expect gaps_in([passport, marriage("M2", "Jones", "Ann Brown")]) == [gap("Smith", [0])]
}

test "unrelated names each have a gap" {
  expect gaps_in([paper("P1", "passport", "Smith"), paper("U1", "utility bill", "Green")])
    == [gap("Smith", [0]), gap("Green", [1], supplies_name: false)]
}

test "a circle has one gap, at its newest name" {
  back = Document { ..marriage("M2", "Jones", "Smith"), issued: date("2026-12-02") }
  expect gaps_in([marriage("M1", "Smith", "Jones"), back])
    == [gap("Smith", [0, 1], supplies_name: false)]
}

test "a document that counts already isn't waiting, and a name that's proved isn't supplied" {
  expect gaps_in([paper("P1", "passport"), marriage("M1", "Ann Brown", "Green")])
    == [gap("Green", [1], supplies_name: false)]
}

fn gaps_as_printed(documents: [Document]) -> List<Gap> {
  find_gaps(as_printed_policy(), ann(), documents)
}

test "a short form is a gap only while one of its papers doesn't count" {
  licence = paper("D1", "driving licence", "A Brown")
  expect gaps_as_printed([licence]) == []
  expect gaps_as_printed([licence, paper("P1", "passport", "A Brown")]) == [gap("A Brown", [1])]
}

test "of names that shorten one another, only the fullest is a gap" {
  names = each(
    ["A Smith", "Ann Smith", "Ann M Smith"],
    ["Ann Smith", "A Smith", "Ann M Smith"],
    ["Ann M Smith", "Ann Smith", "A Smith"],
  )
  expect gaps_as_printed(names.map(name => paper(name, "utility bill", name)))
    == [gap("Ann M Smith", [0, 1, 2], supplies_name: false)]
}

test "a paper that has to be in full keeps its own gap" {
  documents = [paper("P1", "passport", "A Smith"), paper("D1", "driving licence", "Ann Smith")]
  expect gaps_as_printed(documents) == [gap("A Smith", [0]), gap("Ann Smith", [1])]
}

test "a short form that would prove the name is a gap, unless a fuller one would prove it too" {
  documents: List<Document> = [
    paper("D1", "driving licence", "A Smith"),
    paper("U1", "utility bill", "Ann M Smith"),
  ]
  fullest = gap("Ann M Smith", [0, 1], supplies_name: false)
  expect gaps_as_printed(documents) == [gap("A Smith", [0]), fullest]

  // It's enough that one of two fuller names would, and it doesn't help that an unrelated one
  // would.
  expect gaps_as_printed(documents + [paper("D2", "driving licence", "Amy Smith")])
    == [fullest, gap("Amy Smith", [0, 2])]
  expect gaps_as_printed(documents + [paper("P1", "passport", "Ann Jones")])
    == [gap("A Smith", [0]), fullest, gap("Ann Jones", [2])]
}

type Kind = passport | driving_licence | utility_bill
type FewPairs = List<(Kind, Name)> where it.size <= 5

// The other generated cases seldom have papers that shorten one another's names.
test "records are asked for from just the names that the model gives" (papers: FewPairs) {
  cast = each(Cast.all)
  printed = as_printed_policy()
  ageless = printed.document_types.map(kind => DocumentType { ..kind, max_age: none })
  policy = Policy { ..printed, document_types: ageless }
  var documents = List<Document>()
  for at, (kind, name) in papers {
    documents.push(paper("{at}", kind.name.replace("_", " "), cast.written(name)))
  }

  expect Set.of(find_gaps(policy, ann(), documents).map(gap => gap.name.key))
    == Set.of(model_gaps(policy, documents))
}
