import ./checklist { decide }
import ./documents { Application }
import ./findings { explain }
import ./samples { ann, date, paper, phrase, sample_policy, today }

fn report_on(documents: List<Document>, customer: Customer = ann()) -> Text {
  policy = sample_policy()
  application = Application { customer, documents }
  decision = decide(policy, application, today(), 3)
  report(policy, customer, decision, explain(policy, application, today(), decision))
}

test "a referral gives every reason, and no points" {
  documents: List<Document> = [
    paper("P1", "passport"),
    paper("P1", "passport", "Ann Smith"),
    Document { ..paper("B1", "birth certificate"), issued: date("1980-05-16") },
    Document { ..paper("U1", "utility bill"), issued: date("2027-01-07") },
    Document { ..paper("D1", "driving licence"), expires: date("2026-11-30") },
  ]
  expect report_on(documents) == """
    REFER TO A PERSON, whatever the points:
      passport P1 was entered earlier with other details
      birth certificate B1 was issued before the customer's birth
      utility bill U1 has a date of issue in the future
      driving licence D1 expires before it was issued

    """
}

test "a birth in the future is a reason too" {
  expect report_on([], Customer { ..ann(), birth_date: date("2027-01-07") }) == """
    REFER TO A PERSON, whatever the points:
      the customer's birth date, 2027-01-07, is in the future

    """
}

test "each paper that didn't help says why" {
  documents: List<Document> = [
    paper("P1", "passport"),
    paper("p-1", "passport"),
    paper("P2", "passport"),
    paper("L1", "library card"),
    Document { ..paper("D1", "driving licence"), expires: date("2027-01-05") },
  ]
  expect report_on(documents).cut_text("Presented:\n").1 == """
      passport P1: 70 points; proves name, birth date
      passport p-1: not counted, since it was entered earlier
      passport P2: 0 points; over the limit for its type; proves name, birth date
      library card L1: not counted, since its type isn't accepted
      driving licence D1: not counted, since it has expired

    """
}

test "a request gives its number, its age limit, and whether it's on top of what's here" {
  kind = sample_policy().find_type(phrase("bank statement")) else panic("the sample has it")
  (copies, presented, words) = each(
    (1, "passport", "bank statement"),
    (2, "passport", "2 x bank statement"),
    (1, "Bank Statement", "another bank statement"),
    (2, "Bank Statement", "another 2 x bank statement"),
  )
  findings = [Finding { document: paper("X1", presented), status: :name_not_linked }]
  expect request_text(Request { kind, copies, former_name: none }, ann(), findings)
    == "{words} (at most 90 days old)"
}

test "a paper that's relied on isn't shown as earning nothing" {
  documents: List<Document> = [
    paper("P1", "passport"),
    Document { ..paper("D1", "driving licence"), address: phrase("9 Old Rd") },
    paper("D2", "driving licence"),
  ]
  expect report_on(documents) == """
    ACCEPTED with 110 of 100 points. Rely on:
      passport P1
      driving licence D2

    Presented:
      passport P1: 70 points; proves name, birth date
      driving licence D1: 0 points; over the limit for its type; proves name, birth date; shows another address
      driving licence D2: 40 points; proves name, birth date, address

    """
}
