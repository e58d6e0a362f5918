import ./checklist { decide, default_alternatives }
import ./documents { Application, usable_documents }
import ./model {
  model_can_bring, model_is_enough, model_is_short_for, model_leads, model_links, name_of,
}
import ./samples { ann, as_printed_policy, marriage, paper, phrase, sample_policy, today }
import ./sketches { CaseSketch, Cast, Name, SmallCaseSketch, TypeNames, build_type_names }

fn Alternative.summary(self) -> Text {
  @requests
    .map(request => {
      from = request.former_name.map(name => " from {name}") else ""
      "{request.copies} {request.kind.name}{from}"
    })
    .join(" + ")
}

fn listed_for(documents: [Document], limit: Count, policy: Policy = sample_policy()) -> List<Text> {
  find_alternatives(policy, ann(), documents, limit, []).map(each_one => each_one.summary())
}

fn listed_without(cannot_bring: [Str], documents: [Document], limit: Count) -> List<Text> {
  find_alternatives(
    sample_policy(),
    ann(),
    documents,
    limit,
    cannot_bring.map(name => phrase(name)),
  ).map(each_one => each_one.summary())
}

test "one document is asked for before two" {
  expect listed_for([paper("P1", "passport")], 4) == [
    "1 driving licence",
    "1 utility bill + 1 birth certificate",
    "2 utility bill",
    "1 utility bill + 1 bank statement",
  ]
}

test "a missing record is asked for when it would link what's here" {
  documents = [
    paper("P1", "passport", "Smith"),
    marriage("M1", "Smith", "Jones"),
    paper("U1", "utility bill"),
  ]
  expect listed_for(documents, 3) == [
    "1 marriage certificate from Jones",
    "1 deed poll from Jones",
    "1 passport + 1 birth certificate",
  ]
}

test "there's always a way that needs no record" {
  documents = [paper("P1", "passport", "Bob Green"), paper("U1", "utility bill")]
  expect listed_for(documents, 1)
    == ["1 marriage certificate from Bob Green", "1 passport + 1 birth certificate"]
}

test "a record that's asked for brings in the short forms of every name that it links" {
  documents = [
    paper("P1", "passport", "Ann Smith"),
    marriage("M1", "Ann Smith", "Ann Jones"),
    paper("U1", "utility bill", each("A Smith", "A Jones")),
  ]
  expect listed_for(documents, 1, as_printed_policy())[0] == "1 marriage certificate from Ann Jones"
}

test "a record that's asked for proves the name only by a paper that it links in full" {
  (name, is_enough) = each(("Ann Smith", true), ("A Smith", false))
  documents = [
    paper("D1", "driving licence", name),
    paper("U1", "utility bill", "Ann Smith"),
    paper("U2", "utility bill"),
  ]
  expect listed_for(documents, 5, as_printed_policy()).has("1 deed poll from Ann Smith")
    == is_enough
}

test "a paper that's here still counts, though the customer can't bring another" {
  expect listed_without(["passport"], [paper("P1", "passport")], 1) == ["1 driving licence"]

  documents = [paper("P1", "passport", "Ann Smith"), paper("U1", "utility bill")]
  expect listed_without(["passport"], documents, 1)
    == ["1 marriage certificate from Ann Smith", "1 birth certificate + 1 driving licence"]
}

test "there may be no way without a record, or no way at all" {
  documents = [paper("P1", "passport", "Ann Smith"), paper("U1", "utility bill")]
  expect listed_without(["passport", "birth certificate", "driving licence"], documents, 1)
    == ["1 marriage certificate from Ann Smith"]
  expect listed_without(["passport", "birth certificate", "driving licence"], [], 1) == []
}

// The names that aren't linked, and whose records lead nowhere else.
fn model_ends(links: [(Text, Text)], usable: [Document]) -> List<Text> {
  names = usable.map(document => name_of(document.name))
  var ends = List<Text>()
  for name in names {
    reached = names.filter(other => model_leads(links, name, other))
    if not reached.has("ann brown")
        and reached.all(other => model_leads(links, other, name) and not ends.has(other)) {
      ends.push(name)
    }
  }

  ends
}

// Whether a paper in hand would prove the customer's name, once this name is linked to hers.
fn model_proves_name(policy: Policy, usable: [Document], name: Str) -> Bool {
  var links = model_links(policy, usable)
  links.push((name, "ann brown"))
  usable.any(
    document => policy.find_type(document.kind) is some(kind)
      and kind.proves.has(:name)
      and model_leads(links, name_of(document.name), "ann brown")
  )
}

// No record is asked for from a name whose papers all count already, or would all count as short
// forms through a record from another name that could be asked for. But that name doesn't cover it
// if a record from it would make a paper prove her name, none does yet, and none would with a
// record from the other.
fn model_asks_from(policy: Policy, usable: [Document], name: Str) -> Bool {
  links = model_links(policy, usable)
  papers = usable.filter(document => name_of(document.name) == name)
  would_prove_name =
    model_proves_name(policy, usable, name) and not model_proves_name(policy, usable, "ann brown")
  not papers.all(document => model_is_short_for(policy, links, document, "ann brown"))
    and not model_ends(links, usable).any(
      other => other != name
        and papers.all(document => model_is_short_for(policy, links, document, other))
        and not (would_prove_name and not model_proves_name(policy, usable, other))
        and model_asks_from(policy, usable, other)
    )
}

fn model_gaps(policy: Policy, usable: [Document]) -> List<Text> {
  model_ends(model_links(policy, usable), usable)
    .filter(name => model_asks_from(policy, usable, name))
}

type Kind = passport | driving_licence | utility_bill
type FewPairs = List<(Kind, Name)> where it.size <= 5

// The other generated cases seldom have papers that shorten one another's names.
test "records are asked for from just the names that the model gives" (papers: FewPairs) {
  cast = each(Cast.all)
  printed = as_printed_policy()
  ageless = printed.document_types.map(kind => DocumentType { ..kind, max_age: none })
  policy = Policy { ..printed, document_types: ageless }
  var documents = List<Document>()
  for at, (kind, name) in papers {
    documents.push(paper("{at}", kind.name.replace("_", " "), cast.written(name)))
  }

  expect Set.of(find_gaps(policy, ann(), documents).map(gap => gap.name.key))
    == Set.of(model_gaps(policy, documents))
}

fn brought(kind: Str, copy_number: Int, former_name: Phrase?) -> Document {
  from = former_name?.key else ""
  Document { ..paper("new {kind} copy {copy_number} {from}", kind), former_name }
}

// Every set that could be just enough.
fn every_set(policy: Policy, documents: [Document], gaps: [Text]) -> List<List<Document>> {
  var sets: List<List<Document>> = [[]]
  for kind in policy.document_types[..3] {
    most = if kind.points == 0 { 1 } else { policy.required_points / kind.points + 1 }
    for set in copy sets {
      var larger = copy set
      for number in 0..most {
        if model_is_enough(policy, documents + larger) { break }
        larger.push(brought("{kind.name}", number, none))
        sets.push(larger)
      }
    }
  }

  for gap in gaps {
    for set in copy sets {
      for kind in ["type 3", "type 4"] { sets.push(set + [brought(kind, 0, phrase(gap))]) }
    }
  }

  sets
}

fn is_just_enough(policy: Policy, documents: [Document], extra: [Document]) -> Bool {
  model_is_enough(policy, documents + extra)
    and extra.all(
      spare => not model_is_enough(policy, documents + extra.filter(kept => kept != spare))
    )
}

// What the customer would come back with.
fn Alternative.brought(self) -> List<Document> {
  var extra = List<Document>()
  for request in @requests {
    for number in 0..request.copies {
      extra.push(brought("{request.kind.name}", number, request.former_name))
    }
  }

  extra.sorted_by(document => document.id.key[..])
}

// Every set that's just enough, shortest first.
fn model_sets(policy: Policy, documents: [Document]) -> List<List<Document>> {
  every_set(policy, documents, model_gaps(policy, usable_documents(policy, documents, today())))
    .filter(extra => is_just_enough(policy, documents, extra))
    .sorted_by(extra => extra.size)
}

fn expect_just_enough(policy: Policy, documents: [Document], sets: [List<Document>]) {
  for at, extra in sets {
    expect is_just_enough(policy, documents, extra) and not sets[..at].has(extra)
  }
}

test "the alternatives are all the sets that are just enough, shortest first" (
  case: SmallCaseSketch,
) {
  (policy, application) = case.build()
  documents = application.documents
  respelled = application.respelled(policy.spelling)
  usable = usable_documents(policy, respelled.documents, today())
  sets =
    find_alternatives(policy, respelled.customer, usable, 1_000_000, []).map(way => way.brought())
  expect_just_enough(policy, documents, sets)
  expect sets.map(extra => extra.size) == model_sets(policy, documents).map(extra => extra.size)
}

test "leaving types out loses just the sets that have them" (
  case: SmallCaseSketch,
  names: TypeNames,
) {
  (policy, application) = case.build()
  documents = application.documents
  cannot_bring = build_type_names(names)
  respelled = application.respelled(policy.spelling)
  usable = usable_documents(policy, respelled.documents, today())
  sets = find_alternatives(policy, respelled.customer, usable, 1_000_000, cannot_bring)
    .map(way => way.brought())
  expect_just_enough(policy, documents, sets)
  expect sets.all(extra => model_can_bring(extra, cannot_bring))

  possible = model_sets(policy, documents).filter(extra => model_can_bring(extra, cannot_bring))
  expect sets.map(extra => extra.size) == possible.map(extra => extra.size)
}

fn has_record(extra: [Document]) -> Bool { extra.any(document => document.former_name is not none) }

test "a decision lists the shortest sets up to its limit, and one that needs no record" (
  case: SmallCaseSketch,
  names: TypeNames,
) {
  var (policy, application) = case.build()
  application.cannot_bring = each([], build_type_names(names))
  documents = application.documents
  with_any_type = model_sets(policy, documents)
  within_reach = with_any_type.filter(extra => model_can_bring(extra, application.cannot_bring))
  expect with_any_type.any(extra => not has_record(extra))
  possible = if within_reach.is_empty() { with_any_type } else { within_reach }
  for limit in 1..=default_alternatives {
    :incomplete(shortfall) = decide(policy, application, today(), limit) else {
      expect model_is_enough(policy, documents)
      return
    }

    sets = shortfall.alternatives.map(way => way.brought())
    expect_just_enough(policy, documents, sets)
    expect shortfall.needs_unavailable_type == within_reach.is_empty()
    for extra in sets {
      expect model_can_bring(extra, application.cannot_bring) == not within_reach.is_empty()
    }

    var sizes = possible.first_items(limit).map(extra => extra.size)
    if sets.first_items(limit).all(extra => has_record(extra))
        and possible.first_where(extra => not has_record(extra)) is some(plain) {
      sizes.push(plain.size)
      expect sets.last() is some(last) and not has_record(last)
    }

    expect sets.map(extra => extra.size) == sizes
  }
}

// Leaves off what the document's type doesn't prove, as a real bill leaves off the birth date.
fn made_bare(policy: Policy, document: Document) -> Document {
  kind = policy.find_type(document.kind) else panic("it was asked for")
  Document {
    ..document,
    birth_date: if kind.proves.has(:birth_date) { document.birth_date } else { none },
    address: if kind.proves.has(:address) { document.address } else { none },
  }
}

test "a customer who comes back with a listed set is accepted, and all of it is relied on" (
  case: CaseSketch,
  are_bare: Bool,
) {
  (policy, application) = case.build()
  :incomplete(shortfall) = decide(policy, application, today()) else return
  for way in shortfall.alternatives {
    extra =
      way.brought().map(document => if are_bare { made_bare(policy, document) } else { document })
    second_visit = Application { ..application, documents: application.documents + extra }
    expect decide(policy, second_visit, today()) is :accepted(selection)
      and extra.all(document => selection.documents.has(document))
  }
}

test "a record to a name that's already linked does as well as the one that was asked for" {
  documents: List<Document> = [
    paper("P1", "passport", "Smith"),
    marriage("M2", "Jones", "Ann Brown"),
    paper("U1", "utility bill"),
  ]
  expect listed_for(documents, 1)[0] == "1 marriage certificate from Smith"

  record = marriage("M1", "Smith", each("Jones", "Ann Brown"))
  application = Application { customer: ann(), documents: documents + [record] }
  expect decide(sample_policy(), application, today()) is :accepted(_)
}
