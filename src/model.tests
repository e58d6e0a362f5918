// Small generated cases, and a slow model of the rules that calls none of the library's logic.
import ./documents { Application, Document }
import ./policy { DocumentType, Fact, Policy }
import ./samples { ann, date, paper, phrase }

type Tens = Int where 0 <= it <= 5
type Limit = Int where 1 <= it <= 2

pub data TypeSketch { tens: Tens, proves: [Bool; 3], max_counted: Limit? }

// The first three types are ordinary documents, and the other two are records.
pub data PolicySketch { required_tens: Limit, extra_tens: Tens, types: [TypeSketch; 5] }

pub fn PolicySketch.build(self) -> Policy {
  var document_types = List<DocumentType>()
  for at, sketch in @types {
    var proves = List<Fact>()
    for position, fact in [Fact.name, Fact.birth_date, Fact.address] {
      // Each ordinary type proves a fact of its own, so that the policy can be met.
      if sketch.proves[position] or position == at { proves.push(fact) }
    }

    if at >= 3 { proves.push(:name_change) }
    document_types.push(DocumentType {
      name: phrase("type {at}"),
      points: sketch.tens * 10 + if at == 0 { 20 } else { 0 },
      proves,
      max_age: :days(90),
      max_counted: if at == 0 { none } else { sketch.max_counted },
    })
  }

  Policy { required_points: @required_tens * 50 - @extra_tens * 10, document_types }
}

pub table Name | text: Str {
  current      | "Ann Brown"
  second       | "Ann Jones"
  first        | "Ann Smith"
  other        | "Ann Green"
}

// The policy has no type 5.
type TypeNumber = Int where 0 <= it <= 5
type Oddity = plain | entered_twice | expired | too_old | other_address | no_birth_date

pub data PaperSketch { kind: TypeNumber, name: Name, former_name: Name?, oddity: Oddity? }

// The model tries every chain, so its time grows with the fourth power of this size.
pub type Papers = List<PaperSketch> where it.size <= 20

// The application never has a contradiction.
pub fn build_application(sketches: [PaperSketch]) -> Application {
  var documents = List<Document>()
  for at, sketch in sketches {
    var document = paper("id {at}", "type {sketch.kind}", sketch.name.text)
    document.former_name = sketch.former_name.map(name => phrase(name.text))
    match sketch.oddity else :plain {
      :plain => {}
      :entered_twice => documents.push(document)
      :expired => document.expires = date("2027-01-05")
      :too_old => document.issued = date("2026-10-07")
      :other_address => document.address = phrase("9 Old Rd")
      :no_birth_date => document.birth_date = none
    }

    documents.push(document)
  }

  Application { customer: ann(), documents }
}

fn is_current(document: Document) -> Bool {
  document.expires is none and document.issued > date("2026-10-07")
}

fn is_of(document: Document, kind: DocumentType) -> Bool { document.kind == kind.name }

// Tries every chain. With four names, none needs more than three records.
pub fn model_leads(
  policy: Policy,
  documents: [Document],
  name: Str,
  target: Str,
  records: Int = 3,
) -> Bool {
  name == target
    or (records > 0 and documents.any(record => {
      is_current(record)
        and record.former_name == phrase(name)
        and policy.document_types.any(kind => is_of(record, kind) and kind.proves.has(:name_change))
        and model_leads(policy, documents, "{record.name}", target, records - 1)
    }))
}

// Returns the points, and the facts that are still missing.
pub fn model_standing(policy: Policy, documents: [Document]) -> (Int, List<Fact>) {
  var points = 0, missing: List<Fact> = [:name, :birth_date, :address]
  for kind in policy.document_types {
    var ids = List<Text>()
    for document in documents {
      if not is_of(document, kind) or not is_current(document) { continue }
      if not model_leads(policy, documents, "{document.name}", "Ann Brown") { continue }
      ids.push_unique("{document.id}")
      for fact in kind.proves {
        if fact == :birth_date and document.birth_date != ann().birth_date { continue }
        if fact == :address and document.address != ann().address { continue }
        missing.retain(other => other != fact)
      }
    }

    points += kind.points * min(ids.size, kind.max_counted else ids.size)
  }

  (points, missing)
}

pub fn model_is_enough(policy: Policy, documents: [Document]) -> Bool {
  (points, missing) = model_standing(policy, documents)
  points >= policy.required_points and missing.is_empty()
}
