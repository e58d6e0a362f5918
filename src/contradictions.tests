import ./samples { ann, date, paper, phrase, today }

fn found_in(documents: List<Document>) -> List<Contradiction> {
  find_contradictions(Application { customer: ann(), documents }, documents, today())
}

test "another birth date is a contradiction, even on a document that wouldn't count" {
  odd = Document {
    ..paper("X1", each("passport", "library card"), each("Ann Brown", "Bob Green")),
    birth_date: date("1980-05-18"),
    expires: date(each("2026-12-31", "2030-01-01")),
  }

  expect found_in([paper("P1", "passport"), odd]) == [:other_birth_date(odd)]
}

test "a missing birth date, an old address and another name aren't contradictions" {
  bill = paper("U1", "utility bill", "Ann Smith")
  expect found_in([Document { ..bill, birth_date: none, address: phrase("9 Old Rd") }]) == []
}

test "dates have to be possible" {
  issued_on_birthday = Document { ..paper("B1", "birth certificate"), issued: date("1980-05-17") }
  early = Document { ..issued_on_birthday, issued: date("1980-05-16") }
  late = Document { ..issued_on_birthday, issued: date("9999-12-31") }
  backwards = Document { ..issued_on_birthday, expires: date("1980-05-16") }
  expect found_in([issued_on_birthday]) == []
  expect found_in([early]) == [:issued_before_birth(early)]
  expect found_in([late]) == [:issued_in_future(late)]
  expect found_in([backwards]) == [:expires_before_issue(backwards)]
  expect find_contradictions(Application { customer: ann(), documents: [] }, [], date("1980-05-16"))
    == [:born_in_future]
}

test "two entries for one paper have to agree in every detail" {
  passport = paper("P1", "passport")
  expect found_in([passport, paper("p 1", "Passport", "ANN BROWN")]) == []

  changed = each(
    Document { ..passport, kind: phrase("driving licence") },
    Document { ..passport, name: phrase("Ann Smith") },
    Document { ..passport, former_name: phrase("Ann Smith") },
    Document { ..passport, birth_date: none },
    Document { ..passport, address: phrase("9 Old Rd") },
    Document { ..passport, issued: date("2026-12-02") },
    Document { ..passport, expires: date("2030-01-01") },
  )
  expect found_in([passport, changed]) == [:entries_differ(changed)]
}
