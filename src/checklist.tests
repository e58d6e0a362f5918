import ./model { Papers, PolicySketch, build_application, model_is_enough, model_standing }
import ./samples { ann, date, paper, sample_policy, today }

fn decide_on(documents: List<Document>) -> Decision {
  decide(sample_policy(), Application { customer: ann(), documents }, today())
}

test "enough documents are accepted" {
  documents = [paper("P1", "passport"), paper("D1", "driving licence")]
  expect decide_on(copy documents)
    == :accepted(Selection { documents: copy documents, points: 110 })
}

test "a document that's entered twice counts once" {
  documents = [paper("P1", "passport"), paper("U1", "utility bill"), paper("u-1", "utility bill")]
  expect decide_on(copy documents) is :incomplete(shortfall) and shortfall.standing.points == 95
}

test "a conflicting birth date is referred, although the other documents are enough" {
  odd = Document { ..paper("L1", "library card"), birth_date: date("1981-05-17") }
  expect decide_on([paper("P1", "passport"), paper("D1", "driving licence"), odd])
    == :referred([:other_birth_date(odd)])
}

test "the decision matches the model" (sketch: PolicySketch, papers: Papers) {
  policy = sketch.build()
  application = build_application(papers)
  match decide(policy, application, today()) {
    :accepted(selection) => {
      expect model_is_enough(policy, application.documents)
      expect model_standing(policy, selection.documents) == (selection.points, [])
      expect selection.points >= policy.required_points
      for spare in selection.documents {
        expect not model_is_enough(policy, selection.documents.filter(kept => kept != spare))
      }
    }
    :incomplete(shortfall) => {
      expect not model_is_enough(policy, application.documents)
      expect shortfall.alternatives.any(way => way.requests.all(ask => ask.former_name is none))
      expect model_standing(policy, application.documents)
        == (shortfall.standing.points, shortfall.standing.missing_facts)
    }
    :referred(_) => panic("the application has no contradiction")
  }
}
