import ./checklist { decide, default_alternatives }
import ./documents { Application }
import ./model { model_can_bring, model_is_enough, model_is_just_enough, model_sets, new_paper }
import ./samples {
  ann, as_printed_policy, customer_and_usable, marriage, paper, phrase, sample_policy, today,
}
import ./sketches { CaseSketch, SmallCaseSketch, TypeNames, build_type_names }

fn Alternative.summary(self) -> Text {
  @requests
    .map(request => {
      from = request.former_name.map(name => " from {name}") else ""
      "{request.copies} {request.kind.name}{from}"
    })
    .join(" + ")
}

fn listed_for(
  documents: [Document],
  limit: Count,
  policy: Policy = sample_policy(),
  cannot_bring: [Str] = [],
) -> List<Text> {
  find_alternatives(policy, ann(), documents, limit, cannot_bring.map(name => phrase(name)))
    .map(way => way.summary())
}

test "one document is asked for before two" {
  expect listed_for([paper("P1", "passport")], 4) == [
    "1 driving licence",
    "1 utility bill + 1 birth certificate",
    "2 utility bill",
    "1 utility bill + 1 bank statement",
  ]
}

test "a missing record is asked for when it would link what's here" {
  documents = [
    paper("P1", "passport", "Smith"),
    marriage("M1", "Smith", "Jones"),
    paper("U1", "utility bill"),
  ]
  expect listed_for(documents, 3) == [
    "1 marriage certificate from Jones",
    "1 deed poll from Jones",
    "1 passport + 1 birth certificate",
  ]
}

test "there's always a way that needs no record" {
  documents = [paper("P1", "passport", "Bob Green"), paper("U1", "utility bill")]
  expect listed_for(documents, 1)
    == ["1 marriage certificate from Bob Green", "1 passport + 1 birth certificate"]
}

test "a record that's asked for brings in the short forms of every name that it links" {
  documents = [
    paper("P1", "passport", "Ann Smith"),
    marriage("M1", "Ann Smith", "Ann Jones"),
    paper("U1", "utility bill", each("A Smith", "A Jones")),
  ]
  expect listed_for(documents, 1, as_printed_policy())[0] == "1 marriage certificate from Ann Jones"
}

test "a record that's asked for proves the name only by a paper that it links in full" {
  (name, is_enough) = each(("Ann Smith", true), ("A Smith", false))
  documents = [
    paper("D1", "driving licence", name),
    paper("U1", "utility bill", "Ann Smith"),
    paper("U2", "utility bill"),
  ]
  expect listed_for(documents, 5, as_printed_policy()).has("1 deed poll from Ann Smith")
    == is_enough
}

test "a paper that's here still counts, though the customer can't bring another" {
  expect listed_for([paper("P1", "passport")], 1, cannot_bring: ["passport"])
    == ["1 driving licence"]

  documents = [paper("P1", "passport", "Ann Smith"), paper("U1", "utility bill")]
  expect listed_for(documents, 1, cannot_bring: ["passport"])
    == ["1 marriage certificate from Ann Smith", "1 birth certificate + 1 driving licence"]
}

test "there may be no way without a record, or no way at all" {
  documents = [paper("P1", "passport", "Ann Smith"), paper("U1", "utility bill")]
  name_papers = ["passport", "birth certificate", "driving licence"]
  expect listed_for(documents, 1, cannot_bring: name_papers)
    == ["1 marriage certificate from Ann Smith"]
  expect listed_for([], 1, cannot_bring: name_papers) == []
}

// What the customer would come back with.
fn Alternative.brought(self) -> List<Document> {
  var extra = List<Document>()
  for request in @requests {
    for number in 0..request.copies {
      extra.push(new_paper("{request.kind.name}", number, request.former_name))
    }
  }

  extra.sorted_by(document => document.id.key[..])
}

fn expect_just_enough(policy: Policy, documents: [Document], sets: [List<Document>]) {
  for at, extra in sets {
    expect model_is_just_enough(policy, documents, extra) and not sets[..at].has(extra)
  }
}

test "the alternatives are all the just-enough sets that she can bring, shortest first" (
  case: SmallCaseSketch,
  names: TypeNames,
) {
  (policy, application) = case.build()
  documents = application.documents
  (customer, usable) = customer_and_usable(policy, application)
  with_any_type = model_sets(policy, documents)
  for cannot_bring in [[], build_type_names(names)] {
    sets =
      find_alternatives(policy, customer, usable, 1_000_000, cannot_bring).map(way => way.brought())
    expect_just_enough(policy, documents, sets)
    expect sets.all(extra => model_can_bring(extra, cannot_bring))

    possible = with_any_type.filter(extra => model_can_bring(extra, cannot_bring))
    expect sets.map(extra => extra.size) == possible.map(extra => extra.size)
  }
}

fn has_record(extra: [Document]) -> Bool { extra.any(document => document.former_name is not none) }

test "a decision lists the shortest sets up to its limit, and one that needs no record" (
  case: SmallCaseSketch,
  names: TypeNames,
) {
  var (policy, application) = case.build()
  application.cannot_bring = each([], build_type_names(names))
  documents = application.documents
  with_any_type = model_sets(policy, documents)
  within_reach = with_any_type.filter(extra => model_can_bring(extra, application.cannot_bring))
  expect with_any_type.any(extra => not has_record(extra))
  possible = if within_reach.is_empty() { with_any_type } else { within_reach }
  for limit in 1..=default_alternatives {
    :incomplete(shortfall) = decide(policy, application, today(), limit) else {
      expect model_is_enough(policy, documents)
      return
    }

    sets = shortfall.alternatives.map(way => way.brought())
    expect_just_enough(policy, documents, sets)
    expect shortfall.needs_unavailable_type == within_reach.is_empty()
    for extra in sets {
      expect model_can_bring(extra, application.cannot_bring) == not within_reach.is_empty()
    }

    var sizes = possible.first_items(limit).map(extra => extra.size)
    if sets.first_items(limit).all(extra => has_record(extra))
        and possible.first_where(extra => not has_record(extra)) is some(plain) {
      sizes.push(plain.size)
      expect sets.last() is some(last) and not has_record(last)
    }

    expect sets.map(extra => extra.size) == sizes
  }
}

// Leaves off what the document's type doesn't prove, as a real bill leaves off the birth date.
fn made_bare(policy: Policy, document: Document) -> Document {
  kind = policy.find_type(document.kind) else panic("it was asked for")
  Document {
    ..document,
    birth_date: if kind.proves.has(:birth_date) { document.birth_date } else { none },
    address: if kind.proves.has(:address) { document.address } else { none },
  }
}

test "a customer who comes back with a listed set is accepted, and all of it is relied on" (
  case: CaseSketch,
  are_bare: Bool,
) {
  (policy, application) = case.build()
  :incomplete(shortfall) = decide(policy, application, today()) else return
  for way in shortfall.alternatives {
    extra =
      way.brought().map(document => if are_bare { made_bare(policy, document) } else { document })
    second_visit = Application { ..application, documents: application.documents + extra }
    expect decide(policy, second_visit, today()) is :accepted(selection)
      and extra.all(document => selection.documents.has(document))
  }
}

test "a record to a name that's already linked does as well as the one that was asked for" {
  documents: List<Document> = [
    paper("P1", "passport", "Smith"),
    marriage("M2", "Jones", "Ann Brown"),
    paper("U1", "utility bill"),
  ]
  expect listed_for(documents, 1)[0] == "1 marriage certificate from Smith"

  record = marriage("M1", "Smith", each("Jones", "Ann Brown"))
  application = Application { customer: ann(), documents: documents + [record] }
  expect decide(sample_policy(), application, today()) is :accepted(_)
}
