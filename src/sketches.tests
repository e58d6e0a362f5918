// Small generated cases. A test takes a CaseSketch, and builds a policy and an application from it.
import ./documents { Application, Document }
import ./phrases { Phrase }
import ./policy { AgeLimit, DocumentType, Fact, Policy }
import ./samples { ann, as_printed_policy, date, paper, phrase }

pub data CaseSketch { policy: PolicySketch, papers: Papers, cast: Cast }

// The model tries every chain, so its time grows with the fourth power of this size.
pub type Papers = List<PaperSketch> where it.size <= 20

// The application never has a contradiction.
pub fn CaseSketch.build(self) -> (Policy, Application) {
  var documents = List<Document>(), repeats = List<Document>()
  for at, sketch in @papers {
    documents.push(sketch.build(at, sketch.style, self))
    if sketch.oddity is :entered_twice(style) { repeats.push(sketch.build(at, style, self)) }
  }

  // A repeat may come straight after its original, or long after it.
  (@policy.build(), Application { customer: ann(), documents: documents + repeats.reversed() })
}

// A case that's small enough for the model to try every set that could be asked for.
pub data SmallCaseSketch { policy: PolicySketch, papers: FewPapers, cast: Cast }
pub type FewPapers = List<PaperSketch> where it.size <= 5

pub fn SmallCaseSketch.build(self) -> (Policy, Application) {
  CaseSketch { policy: @policy, papers: @papers, cast: @cast }.build()
}

type Tens = Int where 0 <= it <= 5
type Limit = Int where 1 <= it <= 2

// The dates were worked out by hand, for a check on 2027-01-06.
pub table Age | limit: AgeLimit? | oldest: Str  | too_old: Str {
  ninety_days | :days(90)        | "2026-10-08" | "2026-10-07"
  forty_days  | :days(40)        | "2026-11-27" | "2026-11-26"
  two_months  | :months(2)       | "2026-11-06" | "2026-11-05"
  ten_years   | :years(10)       | "2017-01-06" | "2017-01-05"
  unlimited   | none             | "1980-05-17" | "1980-05-17"
}

pub data TypeSketch {
  tens: Tens,
  proves: [Bool; 3],
  max_counted: Limit?,
  age: Age,
  short_names: Bool,
}

// The first three types are ordinary documents, and the other two are records.
pub data PolicySketch {
  required_tens: Limit,
  extra_tens: Tens,
  types: [TypeSketch; 5],
  has_spelling: Bool,
}

fn PolicySketch.build(self) -> Policy {
  var document_types = List<DocumentType>()
  for at, sketch in @types {
    var proves = List<Fact>()
    for position, fact in [Fact.name, Fact.birth_date, Fact.address] {
      // Each ordinary type proves a fact of its own, so that the policy can be met.
      if sketch.proves[position] or position == at { proves.push(fact) }
    }

    if at >= 3 { proves.push(:name_change) }
    document_types.push(DocumentType {
      name: phrase("type {at}"),
      points: sketch.tens * 10 + if at == 0 { 20 } else { 0 },
      proves,
      max_age: sketch.age.limit,
      max_counted: if at == 0 { none } else { sketch.max_counted },
      short_names: sketch.short_names and at < 3,
    })
  }

  var policy = Policy { required_points: @required_tens * 50 - @extra_tens * 10, document_types }
  if @has_spelling { policy.spelling = as_printed_policy().spelling }
  policy
}

pub type Name = current | second | first | other

// The names that one case has, besides Ann Brown. They're few, so that records often join.
pub table Cast | second: Str   | first: Str        | other: Str {
  unrelated    | "Ann Jones"   | "Ann Smith"       | "Ann Green"
  nested       | "Ann M Smith" | "Ann Smith"       | "A Smith"
  forked       | "Amy Smith"   | "Ann Smith"       | "A Smith"
  fuller       | "A Brown"     | "Ann Marie Brown" | "A M Brown"
  two_short    | "A Brown"     | "Ann Smith"       | "A Smith"
}

pub fn Cast.written(self, name: Name) -> Str {
  match name {
    :current => "Ann Brown"
    :second => @second
    :first => @first
    :other => @other
  }
}

// The policy has no type 5.
type TypeNumber = Int where 0 <= it <= 5

// How the text of one entry is typed.
type Style = usual | capitals | hyphenated | formal | surname_first

fn Style.spell(self, text: Str) -> Text {
  match self {
    :usual | :formal | :surname_first => text
    :capitals => text.upper_ascii()
    :hyphenated => text.replace(" ", "-") + "."
  }
}

// Titles and commas are used only if the policy has a spelling that undoes them.
fn CaseSketch.spell_name(self, name: Name, style: Style) -> Text {
  written = @cast.written(name)
  (forenames, surname) = written.cut_last(' ')
  match style {
    :formal if @policy.has_spelling => "Mrs {written}"
    :surname_first if @policy.has_spelling =>
      "{surname else panic("it has two words")}, {forenames}"
    else => style.spell(written)
  }
}

type Oddity =
  | plain
  | entered_twice(Style)
  | expired
  | expires_today
  | too_old(Age)
  | oldest_allowed(Age)
  | other_address
  | no_address
  | no_birth_date

pub data PaperSketch {
  kind: TypeNumber,
  name: Name,
  former_name: Name?,
  style: Style,
  oddity: Oddity?,
}

fn PaperSketch.build(self, number: Int, style: Style, case: CaseSketch) -> Document {
  id = if style == :formal { "id 00{number}" } else { "id {number}" }
  var document = paper(style.spell(id), style.spell("type {@kind}"), case.spell_name(@name, style))
  document.former_name = @former_name.map(former => phrase(case.spell_name(former, style)))
  is_spelled_out = style == :formal and case.policy.has_spelling
  document.address = phrase(style.spell(if is_spelled_out { "1 High Street" } else { "1 High St" }))
  match @oddity else :plain {
    :plain | :entered_twice(_) => {}
    :expired => document.expires = date("2027-01-05")
    :expires_today => document.expires = date("2027-01-06")
    :too_old(age) => document.issued = date(age.too_old)
    :oldest_allowed(age) => document.issued = date(age.oldest)
    :other_address => document.address = phrase("9 Old Rd")
    :no_address => document.address = none
    :no_birth_date => document.birth_date = none
  }

  document
}

type RecordNumber = Int where 3 <= it <= 4

// A record that has no former name, or has its own name again in some style.
pub data EmptyRecordSketch { kind: RecordNumber, name: Name, again: Style? }

pub fn EmptyRecordSketch.build(self, case: CaseSketch) -> Document {
  former_name = @again.map(style => phrase(case.spell_name(@name, style)))
  Document { ..paper("empty record", "type {@kind}", case.cast.written(@name)), former_name }
}

pub data TypeNameSketch { kind: TypeNumber, style: Style }

// A name may be there twice, or be one that the policy doesn't list.
pub type TypeNames = List<TypeNameSketch> where it.size <= 4

pub fn build_type_names(sketches: [TypeNameSketch]) -> List<Phrase> {
  sketches.map(sketch => phrase(sketch.style.spell("type {sketch.kind}")))
}
