import ./documents { Customer }
import ./model { model_is_enough, model_standing }
import ./samples { ann, as_printed_policy, date, paper, phrase, sample_policy, today }
import ./sketches { CaseSketch, TypeNames, build_type_names }

fn decide_on(documents: List<Document>) -> Decision {
  decide(sample_policy(), Application { customer: ann(), documents }, today())
}

test "enough documents are accepted" {
  documents = [paper("P1", "passport"), paper("D1", "driving licence")]
  expect decide_on(copy documents)
    == :accepted(Selection { documents: copy documents, points: 110 })
}

test "a document that's entered twice counts once" {
  documents = [paper("P1", "passport"), paper("U1", "utility bill"), paper("u-1", "utility bill")]
  expect decide_on(copy documents) is :incomplete(shortfall) and shortfall.standing.points == 95
}

test "a document counts once, however its id was typed the second time" {
  // These have a slash, a sign, a scanner's separator, full-width forms and Arabic digits.
  id = each(
    "GAS/0912",
    "#GAS-0912",
    "GAS-0912\u{1d}",
    "ＧＡＳー０９１２",
    "GAS-\u{660}\u{669}\u{661}\u{662}",
  )
  bills = [paper("GAS-0912", "utility bill"), paper(id, "utility bill")]
  expect decide_on([paper("P1", "passport"), bills[0], bills[1]]) is :incomplete(shortfall)
    and shortfall.standing.points == 95
}

test "papers that print a Turkish name in capitals are the customer's own" {
  (name, printed) = each(("Ayşe Yılmaz", "AYŞE YILMAZ"), ("Elif Çelik", "ELİF ÇELİK"))
  application = Application {
    customer: Customer { ..ann(), name: phrase(name) },
    documents: [paper("P1", "passport", printed), paper("D1", "driving licence", printed)],
  }

  expect decide(sample_policy(), application, today()) is :accepted(_)
}

test "a decision holds the caller's own entries, whatever the policy's spelling" {
  policy = as_printed_policy()
  documents: List<Document> = [
    paper("P1", "passport", "BROWN, Ann"),
    paper("D1", "driving licence", "Mrs Ann Brown"),
  ]
  expect decide(policy, Application { customer: ann(), documents }, today())
    == :accepted(Selection { documents, points: 110 })

  odd = Document { ..documents[0], birth_date: date("1981-05-17") }
  expect decide(policy, Application { customer: ann(), documents: [odd] }, today())
    == :referred([:other_birth_date(odd)])
}

test "a conflicting birth date is referred, although the other documents are enough" {
  odd = Document { ..paper("L1", "library card"), birth_date: date("1981-05-17") }
  expect decide_on([paper("P1", "passport"), paper("D1", "driving licence"), odd])
    == :referred([:other_birth_date(odd)])
}

test "the decision matches the model" (case: CaseSketch) {
  (policy, application) = case.build()
  match decide(policy, application, today()) {
    :accepted(selection) => {
      expect model_is_enough(policy, application.documents)
      expect model_standing(policy, selection.documents) == (selection.points, [])
      expect selection.points >= policy.required_points
      for spare in selection.documents {
        expect not model_is_enough(policy, selection.documents.filter(kept => kept != spare))
      }
    }
    :incomplete(shortfall) => {
      expect not model_is_enough(policy, application.documents)
      expect shortfall.alternatives.any(way => way.requests.all(ask => ask.former_name is none))
      expect model_standing(policy, application.documents)
        == (shortfall.standing.points, shortfall.standing.missing_facts)
    }
    :referred(_) => panic("the application has no contradiction")
  }
}

// Ways to spoil an application, each by one more entry.
type Slip =
  | born_a_day_later
  | born_a_year_earlier
  | issued_before_birth
  | issued_tomorrow
  | expires_before_issue
  | entered_again_with_other_details

// Returns the entry, which is made from the given one, and what's wrong with it.
fn Slip.spoil(self, original: Document) -> (Document, Contradiction) {
  var entry = Document { ..original, id: paper("spoiled", "any").id, expires: none }
  match self {
    :born_a_day_later => entry.birth_date = date("1980-05-18")
    :born_a_year_earlier => entry.birth_date = date("1979-05-17")
    :issued_before_birth => entry.issued = date("1980-05-16")
    :issued_tomorrow => entry.issued = date("2027-01-07")
    :expires_before_issue => entry.expires = entry.issued.plus_days(-1)
    :entered_again_with_other_details => entry = Document {
      ..original,
      address: phrase("5 New St"),
    }
  }

  contradiction: Contradiction = match self {
    :born_a_day_later | :born_a_year_earlier => :other_birth_date(entry)
    :issued_before_birth => :issued_before_birth(entry)
    :issued_tomorrow => :issued_in_future(entry)
    :expires_before_issue => :expires_before_issue(entry)
    :entered_again_with_other_details => :entries_differ(entry)
  }

  (entry, contradiction)
}

test "one contradiction refers any application, and is the only reason given" (
  case: CaseSketch,
  slip: Slip,
  original: u8,
  place: u8,
) {
  var (policy, application) = case.build()
  application.documents.push(paper("last", "type 0"))
  size = application.documents.size
  (entry, contradiction) = slip.spoil(application.documents[original % size])

  // Of two entries that differ, it's the later one that's reported.
  at = if slip is :entered_again_with_other_details { size } else { place % (size + 1) }
  application.documents.insert(at, entry)
  expect decide(policy, application, today()) == :referred([contradiction])
}

test "the order of the papers changes neither the answer nor the points so far" (case: CaseSketch) {
  (policy, application) = case.build()
  reversed = Application { ..application, documents: application.documents.reversed() }
  other = decide(policy, reversed, today())
  if decide(policy, application, today()) is :incomplete(shortfall) {
    expect other is :incomplete(same) and same.standing == shortfall.standing
  } else {
    expect other is :accepted(_)
  }
}

test "what a customer can't bring changes only the sets, and only if some are left" (
  case: CaseSketch,
  names: TypeNames,
) {
  (policy, plain) = case.build()
  limited = Application { ..plain, cannot_bring: build_type_names(names) }
  decision = decide(policy, limited, today())
  match decide(policy, plain, today()) {
    :incomplete(usual) => {
      expect not usual.needs_unavailable_type
      expect decision is :incomplete(shortfall)
        and shortfall.standing == usual.standing
        and (not shortfall.needs_unavailable_type or shortfall.alternatives == usual.alternatives)
    }
    usual => expect decision == usual
  }
}

test "the names in cannot_bring are types, so the policy's spelling doesn't apply to them" {
  (name, is_left_out) = each(("DRIVING-LICENCE.", true), ("licence, driving", false))
  application = Application {
    customer: ann(),
    documents: [paper("P1", "passport")],
    cannot_bring: [phrase(name)],
  }

  expect decide(as_printed_policy(), application, today()) is :incomplete(shortfall)
    and (shortfall.alternatives[0].requests[0].kind.name != phrase("driving licence"))
      == is_left_out
}
