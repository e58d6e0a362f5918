// Small generated cases, and a slow model of the rules that calls none of the library's logic.
import ./documents { Application, Document }
import ./phrases { Phrase }
import ./policy { AgeLimit, DocumentType, Fact, Policy }
import ./samples { ann, as_printed_policy, date, paper, phrase }

type Tens = Int where 0 <= it <= 5
type Limit = Int where 1 <= it <= 2

// The dates were worked out by hand, for a check on 2027-01-06.
table Age     | limit: AgeLimit? | oldest: Str  | too_old: Str {
  ninety_days | :days(90)        | "2026-10-08" | "2026-10-07"
  forty_days  | :days(40)        | "2026-11-27" | "2026-11-26"
  two_months  | :months(2)       | "2026-11-06" | "2026-11-05"
  ten_years   | :years(10)       | "2017-01-06" | "2017-01-05"
  unlimited   | none             | "1980-05-17" | "1980-05-17"
}

pub data TypeSketch {
  tens: Tens,
  proves: [Bool; 3],
  max_counted: Limit?,
  age: Age,
  short_names: Bool,
}

// The first three types are ordinary documents, and the other two are records.
pub data PolicySketch {
  required_tens: Limit,
  extra_tens: Tens,
  types: [TypeSketch; 5],
  has_spelling: Bool,
}

pub fn PolicySketch.build(self) -> Policy {
  var document_types = List<DocumentType>()
  for at, sketch in @types {
    var proves = List<Fact>()
    for position, fact in [Fact.name, Fact.birth_date, Fact.address] {
      // Each ordinary type proves a fact of its own, so that the policy can be met.
      if sketch.proves[position] or position == at { proves.push(fact) }
    }

    if at >= 3 { proves.push(:name_change) }
    document_types.push(DocumentType {
      name: phrase("type {at}"),
      points: sketch.tens * 10 + if at == 0 { 20 } else { 0 },
      proves,
      max_age: sketch.age.limit,
      max_counted: if at == 0 { none } else { sketch.max_counted },
      short_names: sketch.short_names and at < 3,
    })
  }

  var policy = Policy { required_points: @required_tens * 50 - @extra_tens * 10, document_types }
  if @has_spelling { policy.spelling = as_printed_policy().spelling }
  policy
}

pub type Name = current | second | first | other

// The names that one case has, besides Ann Brown. They're few, so that records often join.
pub table Cast | second: Str   | first: Str        | other: Str {
  unrelated    | "Ann Jones"   | "Ann Smith"       | "Ann Green"
  nested       | "Ann M Smith" | "Ann Smith"       | "A Smith"
  forked       | "Amy Smith"   | "Ann Smith"       | "A Smith"
  fuller       | "A Brown"     | "Ann Marie Brown" | "A M Brown"
  two_short    | "A Brown"     | "Ann Smith"       | "A Smith"
}

pub fn Cast.written(self, name: Name) -> Str {
  match name {
    :current => "Ann Brown"
    :second => @second
    :first => @first
    :other => @other
  }
}

// The policy has no type 5.
type TypeNumber = Int where 0 <= it <= 5
type Spelling = usual | capitals | hyphenated | formal | surname_first

fn Spelling.spell(self, text: Str) -> Text {
  match self {
    :usual | :formal | :surname_first => text
    :capitals => text.upper_ascii()
    :hyphenated => text.replace(" ", "-") + "."
  }
}

// Titles and commas are used only if the policy has a spelling that undoes them.
fn Spelling.spell_name(self, name: Str, has_spelling: Bool) -> Text {
  (forenames, surname) = name.cut_last(' ')
  match self {
    :formal if has_spelling => "Mrs {name}"
    :surname_first if has_spelling => "{surname else panic("it has two words")}, {forenames}"
    else => @spell(name)
  }
}

type Oddity =
  | plain
  | entered_twice(Spelling)
  | expired
  | expires_today
  | too_old(Age)
  | oldest_allowed(Age)
  | other_address
  | no_address
  | no_birth_date

pub data PaperSketch {
  kind: TypeNumber,
  name: Name,
  former_name: Name?,
  spelling: Spelling,
  oddity: Oddity?,
}

fn PaperSketch.build(
  self,
  number: Int,
  spelling: Spelling,
  cast: Cast,
  has_spelling: Bool,
) -> Document {
  name = spelling.spell_name(cast.written(@name), has_spelling)
  id = if spelling == :formal { "id 00{number}" } else { "id {number}" }
  var document = paper(spelling.spell(id), spelling.spell("type {@kind}"), name)
  document.former_name =
    @former_name.map(former => phrase(spelling.spell_name(cast.written(former), has_spelling)))
  address = if spelling == :formal and has_spelling { "1 High Street" } else { "1 High St" }
  document.address = phrase(spelling.spell(address))
  match @oddity else :plain {
    :plain | :entered_twice(_) => {}
    :expired => document.expires = date("2027-01-05")
    :expires_today => document.expires = date("2027-01-06")
    :too_old(age) => document.issued = date(age.too_old)
    :oldest_allowed(age) => document.issued = date(age.oldest)
    :other_address => document.address = phrase("9 Old Rd")
    :no_address => document.address = none
    :no_birth_date => document.birth_date = none
  }

  document
}

type RecordNumber = Int where 3 <= it <= 4

// A record that has no former name, or has its own name again in some spelling.
pub data EmptyRecordSketch { kind: RecordNumber, name: Name, again: Spelling? }

pub fn EmptyRecordSketch.build(self, cast: Cast, has_spelling: Bool) -> Document {
  name = cast.written(@name)
  former_name = @again.map(spelling => phrase(spelling.spell_name(name, has_spelling)))
  Document { ..paper("empty record", "type {@kind}", name), former_name }
}

// The model tries every chain, so its time grows with the fourth power of this size.
pub type Papers = List<PaperSketch> where it.size <= 20

// The application never has a contradiction.
pub fn build_application(sketches: [PaperSketch], cast: Cast, has_spelling: Bool) -> Application {
  var documents = List<Document>(), repeats = List<Document>()
  for at, sketch in sketches {
    documents.push(sketch.build(at, sketch.spelling, cast, has_spelling))
    if sketch.oddity is :entered_twice(spelling) {
      repeats.push(sketch.build(at, spelling, cast, has_spelling))
    }
  }

  // A repeat may come straight after its original, or long after it.
  Application { customer: ann(), documents: documents + repeats.reversed() }
}

pub data TypeNameSketch { kind: TypeNumber, spelling: Spelling }

// A name may be there twice, or be one that the policy doesn't list.
pub type TypeNames = List<TypeNameSketch> where it.size <= 4

pub fn build_type_names(sketches: [TypeNameSketch]) -> List<Phrase> {
  sketches.map(sketch => phrase(sketch.spelling.spell("type {sketch.kind}")))
}

pub fn model_can_bring(extra: [Document], cannot_bring: [Phrase]) -> Bool {
  extra.all(document => not cannot_bring.any(name => reads_as(document.kind, "{name}")))
}

// The model doesn't use the library's keys. This is enough to undo `Spelling.spell`.
pub fn letters(text: Str) -> List<u8> {
  text.lower_ascii().bytes.filter(byte => byte.is_letter() or byte.is_digit())
}

// Drops each zero that starts a run of digits, unless it's all that's left of the run.
fn id_of(document: Document) -> List<u8> {
  var id = letters("{document.id}"), at = 0
  while at + 1 < id.size {
    if id[at] == '0' and id[at + 1].is_digit() and (at == 0 or id[at - 1].is_letter()) {
      _ = id.remove(at)
    } else {
      at += 1
    }
  }

  id
}

fn reads_as(written: Phrase?, text: Str) -> Bool {
  written is some(words) and letters("{words}") == letters(text)
}

// Returns the document's type, if it's accepted and the document is in date. A record also has to
// run from one name to another.
fn valid_type(policy: Policy, document: Document) -> DocumentType? {
  if document.expires is some(last_day) and last_day < date("2027-01-06") { return none }
  kind = try policy.document_types.first_where(kind => reads_as(document.kind, "{kind.name}"))
  if kind.proves.has(:name_change) {
    former = try document.former_name
    if name_of(former) == name_of(document.name) { return none }
  }

  age = Age.all.first_where(age => age.limit == kind.max_age) else panic("it's a sketched type")
  if document.issued >= date(age.oldest) { kind } else { none }
}

// Undoes `Spelling.spell_name`.
pub fn name_of(written: Phrase) -> Text {
  text = "{written}".lower_ascii().trim_prefix("mrs ").trim_suffix(".").replace("-", " ")
  (surname, rest) = text.cut_text(", ")
  if rest is some(forenames) { "{forenames} {surname}" } else { text }
}

// Writes out every short form of a name.
pub fn model_short_forms(name: Str) -> List<Text> {
  words = name.words().list()
  if words.size < 2 { return [] }
  var starts: List<Text> = [words[0], words[0][..1]]
  for middle in words[1..words.size - 1] {
    starts = starts.flat_map(start => [copy start, "{start} {middle}", "{start} {middle[..1]}"])
  }

  starts.map(start => "{start} {words[words.size - 1]}").filter(form => form != name)
}

// The changes of name, from and to, for which there's a valid record.
pub fn model_links(policy: Policy, documents: [Document]) -> List<(Text, Text)> {
  documents.filter_map(record => {
    former = try record.former_name
    kind = try valid_type(policy, record)
    if kind.proves.has(:name_change) { (name_of(former), name_of(record.name)) } else { none }
  })
}

// Tries every chain. With four names, none needs more than three records.
pub fn model_leads(links: [(Text, Text)], name: Str, target: Str, records: Int = 3) -> Bool {
  name == target
    or (records > 0
      and links.any(((from, to)) => from == name and model_leads(links, to, target, records - 1)))
}

// Whether the paper's type takes short forms, and its name is one of a name that leads to the
// target.
pub fn model_is_short_for(
  policy: Policy,
  links: [(Text, Text)],
  document: Document,
  target: Str,
) -> Bool {
  if valid_type(policy, document)?.short_names != true { return false }
  name = name_of(document.name)
  model_short_forms(target).has(name)
    or links.any(
      ((from, _)) => model_leads(links, from, target) and model_short_forms(from).has(name)
    )
}

// Returns the points, and the facts that are still missing.
pub fn model_standing(policy: Policy, documents: [Document]) -> (Int, List<Fact>) {
  links = model_links(policy, documents)
  var points = 0, missing: List<Fact> = [:name, :birth_date, :address]
  var ids = List<List<u8>>(), counting = List<Phrase>()
  for document in documents {
    kind = valid_type(policy, document) else continue
    id = id_of(document)
    if ids.has(id) { continue }
    is_in_full = model_leads(links, name_of(document.name), "ann brown")
    if not is_in_full and not model_is_short_for(policy, links, document, "ann brown") { continue }
    ids.push(id)
    counting.push(kind.name)
    if counting.count(name => name == kind.name) <= (kind.max_counted else counting.size) {
      points += kind.points
    }

    for fact in kind.proves {
      if fact == :birth_date and document.birth_date != date("1980-05-17") { continue }
      if fact == :name and not is_in_full { continue }
      if fact == :address
          and not ["1 High St", "1 High Street"].any(home => reads_as(document.address, home)) {
        continue
      }

      missing.retain(other => other != fact)
    }
  }

  (points, missing)
}

pub fn model_is_enough(policy: Policy, documents: [Document]) -> Bool {
  (points, missing) = model_standing(policy, documents)
  points >= policy.required_points and missing.is_empty()
}
