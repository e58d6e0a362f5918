// Small generated cases, and a slow model of the rules that calls none of the library's logic.
import ./documents { Application, Document }
import ./policy { AgeLimit, DocumentType, Fact, Policy }
import ./samples { ann, date, paper, phrase }
import ./spelling { Phrase }

type Tens = Int where 0 <= it <= 5
type Limit = Int where 1 <= it <= 2

// The dates were worked out by hand, for a check on 2027-01-06.
table Age     | limit: AgeLimit? | oldest: Str  | too_old: Str {
  ninety_days | :days(90)        | "2026-10-08" | "2026-10-07"
  forty_days  | :days(40)        | "2026-11-27" | "2026-11-26"
  two_months  | :months(2)       | "2026-11-06" | "2026-11-05"
  ten_years   | :years(10)       | "2017-01-06" | "2017-01-05"
  unlimited   | none             | "1980-05-17" | "1980-05-17"
}

pub data TypeSketch { tens: Tens, proves: [Bool; 3], max_counted: Limit?, age: Age }

// The first three types are ordinary documents, and the other two are records.
pub data PolicySketch { required_tens: Limit, extra_tens: Tens, types: [TypeSketch; 5] }

pub fn PolicySketch.build(self) -> Policy {
  var document_types = List<DocumentType>()
  for at, sketch in @types {
    var proves = List<Fact>()
    for position, fact in [Fact.name, Fact.birth_date, Fact.address] {
      // Each ordinary type proves a fact of its own, so that the policy can be met.
      if sketch.proves[position] or position == at { proves.push(fact) }
    }

    if at >= 3 { proves.push(:name_change) }
    document_types.push(DocumentType {
      name: phrase("type {at}"),
      points: sketch.tens * 10 + if at == 0 { 20 } else { 0 },
      proves,
      max_age: sketch.age.limit,
      max_counted: if at == 0 { none } else { sketch.max_counted },
    })
  }

  Policy { required_points: @required_tens * 50 - @extra_tens * 10, document_types }
}

pub table Name | text: Str {
  current      | "Ann Brown"
  second       | "Ann Jones"
  first        | "Ann Smith"
  other        | "Ann Green"
}

// The policy has no type 5.
type TypeNumber = Int where 0 <= it <= 5
type Spelling = usual | capitals | hyphenated

fn Spelling.spell(self, text: Str) -> Text {
  match self {
    :usual => text
    :capitals => text.upper_ascii()
    :hyphenated => text.replace(" ", "-") + "."
  }
}

type Oddity =
  | plain
  | entered_twice(Spelling)
  | expired
  | expires_today
  | too_old(Age)
  | oldest_allowed(Age)
  | other_address
  | no_address
  | no_birth_date

pub data PaperSketch {
  kind: TypeNumber,
  name: Name,
  former_name: Name?,
  spelling: Spelling,
  oddity: Oddity?,
}

fn PaperSketch.build(self, number: Int, spelling: Spelling) -> Document {
  var document =
    paper(spelling.spell("id {number}"), spelling.spell("type {@kind}"), spelling.spell(@name.text))
  document.former_name = @former_name.map(name => phrase(spelling.spell(name.text)))
  document.address = phrase(spelling.spell("{ann().address}"))
  match @oddity else :plain {
    :plain | :entered_twice(_) => {}
    :expired => document.expires = date("2027-01-05")
    :expires_today => document.expires = date("2027-01-06")
    :too_old(age) => document.issued = date(age.too_old)
    :oldest_allowed(age) => document.issued = date(age.oldest)
    :other_address => document.address = phrase("9 Old Rd")
    :no_address => document.address = none
    :no_birth_date => document.birth_date = none
  }

  document
}

type RecordNumber = Int where 3 <= it <= 4

// A record that has no former name, or has its own name again in some spelling.
pub data EmptyRecordSketch { kind: RecordNumber, name: Name, again: Spelling? }

pub fn EmptyRecordSketch.build(self) -> Document {
  former_name = @again.map(spelling => phrase(spelling.spell(@name.text)))
  Document { ..paper("empty record", "type {@kind}", @name.text), former_name }
}

// The model tries every chain, so its time grows with the fourth power of this size.
pub type Papers = List<PaperSketch> where it.size <= 20

// The application never has a contradiction.
pub fn build_application(sketches: [PaperSketch]) -> Application {
  var documents = List<Document>(), repeats = List<Document>()
  for at, sketch in sketches {
    documents.push(sketch.build(at, sketch.spelling))
    if sketch.oddity is :entered_twice(spelling) { repeats.push(sketch.build(at, spelling)) }
  }

  // A repeat may come straight after its original, or long after it.
  Application { customer: ann(), documents: documents + repeats.reversed() }
}

// The model doesn't use the library's keys. This is enough to undo each Spelling.
pub fn letters(text: Str) -> List<u8> {
  text.lower_ascii().bytes.filter(byte => byte.is_letter() or byte.is_digit())
}

pub fn reads_as(written: Phrase?, text: Str) -> Bool {
  written is some(words) and letters("{words}") == letters(text)
}

// Returns the document's type, if it's accepted and the document is in date. A record also has to
// run from one name to another.
fn valid_type(policy: Policy, document: Document) -> DocumentType? {
  if document.expires is some(last_day) and last_day < date("2027-01-06") { return none }
  kind = try policy.document_types.first_where(kind => reads_as(document.kind, "{kind.name}"))
  if kind.proves.has(:name_change) {
    former = try document.former_name
    if reads_as(former, "{document.name}") { return none }
  }

  age = Age.all.first_where(age => age.limit == kind.max_age) else panic("it's a sketched type")
  if document.issued >= date(age.oldest) { kind } else { none }
}

fn name_of(written: Phrase) -> Name {
  Name.all.first_where(name => reads_as(written, name.text)) else panic("it's a sketched name")
}

// The changes of name, from and to, for which there's a valid record.
pub fn model_links(policy: Policy, documents: [Document]) -> List<(Name, Name)> {
  documents.filter_map(record => {
    former = try record.former_name
    kind = try valid_type(policy, record)
    if kind.proves.has(:name_change) { (name_of(former), name_of(record.name)) } else { none }
  })
}

// Tries every chain. With four names, none needs more than three records.
pub fn model_leads(links: [(Name, Name)], name: Name, target: Name, records: Int = 3) -> Bool {
  name == target
    or (records > 0
      and links.any(((from, to)) => from == name and model_leads(links, to, target, records - 1)))
}

// Returns the points, and the facts that are still missing.
pub fn model_standing(policy: Policy, documents: [Document]) -> (Int, List<Fact>) {
  links = model_links(policy, documents)
  var points = 0, missing: List<Fact> = [:name, :birth_date, :address]
  var ids = List<List<u8>>(), counted = List<Phrase>()
  for document in documents {
    kind = valid_type(policy, document) else continue
    id = letters("{document.id}")
    if ids.has(id) or not model_leads(links, name_of(document.name), :current) { continue }
    ids.push(id)
    counted.push(kind.name)
    if counted.count(name => name == kind.name) <= (kind.max_counted else counted.size) {
      points += kind.points
    }

    for fact in kind.proves {
      if fact == :birth_date and document.birth_date != date("1980-05-17") { continue }
      if fact == :address and not reads_as(document.address, "1 High St") { continue }
      missing.retain(other => other != fact)
    }
  }

  (points, missing)
}

pub fn model_is_enough(policy: Policy, documents: [Document]) -> Bool {
  (points, missing) = model_standing(policy, documents)
  points >= policy.required_points and missing.is_empty()
}
