// A slow model of the rules, for the cases in src/sketches.tests. It calls none of the library's
// logic.
import ./documents { Document }
import ./phrases { Phrase }
import ./policy { DocumentType, Fact, Policy }
import ./samples { date }
import ./sketches { Age }

pub fn model_can_bring(extra: [Document], cannot_bring: [Phrase]) -> Bool {
  extra.all(document => not cannot_bring.any(name => reads_as(document.kind, "{name}")))
}

// The model doesn't use the library's keys. This is enough to undo `Style.spell`.
pub fn letters(text: Str) -> List<u8> {
  text.lower_ascii().bytes.filter(byte => byte.is_letter() or byte.is_digit())
}

// Drops each zero that starts a run of digits, unless it's all that's left of the run.
fn id_of(document: Document) -> List<u8> {
  var id = letters("{document.id}"), at = 0
  while at + 1 < id.size {
    if id[at] == '0' and id[at + 1].is_digit() and (at == 0 or id[at - 1].is_letter()) {
      _ = id.remove(at)
    } else {
      at += 1
    }
  }

  id
}

fn reads_as(written: Phrase?, text: Str) -> Bool {
  written is some(words) and letters("{words}") == letters(text)
}

// Returns the document's type, if it's accepted and the document is in date. A record also has to
// run from one name to another.
fn valid_type(policy: Policy, document: Document) -> DocumentType? {
  if document.expires is some(last_day) and last_day < date("2027-01-06") { return none }
  kind = try policy.document_types.first_where(kind => reads_as(document.kind, "{kind.name}"))
  if kind.proves.has(:name_change) {
    former = try document.former_name
    if name_of(former) == name_of(document.name) { return none }
  }

  age = Age.all.first_where(age => age.limit == kind.max_age) else panic("it's a sketched type")
  if document.issued >= date(age.oldest) { kind } else { none }
}

// Undoes `CaseSketch.spell_name`.
pub fn name_of(written: Phrase) -> Text {
  text = "{written}".lower_ascii().trim_prefix("mrs ").trim_suffix(".").replace("-", " ")
  (surname, rest) = text.cut_text(", ")
  if rest is some(forenames) { "{forenames} {surname}" } else { text }
}

// Writes out every short form of a name.
pub fn model_short_forms(name: Str) -> List<Text> {
  words = name.words().list()
  if words.size < 2 { return [] }
  var starts: List<Text> = [words[0], words[0][..1]]
  for middle in words[1..words.size - 1] {
    starts = starts.flat_map(start => [copy start, "{start} {middle}", "{start} {middle[..1]}"])
  }

  starts.map(start => "{start} {words[words.size - 1]}").filter(form => form != name)
}

// The changes of name, from and to, for which there's a valid record.
pub fn model_links(policy: Policy, documents: [Document]) -> List<(Text, Text)> {
  documents.filter_map(record => {
    former = try record.former_name
    kind = try valid_type(policy, record)
    if kind.proves.has(:name_change) { (name_of(former), name_of(record.name)) } else { none }
  })
}

// Tries every chain. With four names, none needs more than three records.
pub fn model_leads(links: [(Text, Text)], name: Str, target: Str, records: Int = 3) -> Bool {
  name == target
    or (records > 0
      and links.any(((from, to)) => from == name and model_leads(links, to, target, records - 1)))
}

// Whether the paper's type takes short forms, and its name is one of a name that leads to the
// target.
pub fn model_is_short_for(
  policy: Policy,
  links: [(Text, Text)],
  document: Document,
  target: Str,
) -> Bool {
  if valid_type(policy, document)?.short_names != true { return false }
  name = name_of(document.name)
  model_short_forms(target).has(name)
    or links.any(
      ((from, _)) => model_leads(links, from, target) and model_short_forms(from).has(name)
    )
}

// Returns the points, and the facts that are still missing.
pub fn model_standing(policy: Policy, documents: [Document]) -> (Int, List<Fact>) {
  links = model_links(policy, documents)
  var points = 0, missing: List<Fact> = [:name, :birth_date, :address]
  var ids = List<List<u8>>(), counting = List<Phrase>()
  for document in documents {
    kind = valid_type(policy, document) else continue
    id = id_of(document)
    if ids.has(id) { continue }
    is_in_full = model_leads(links, name_of(document.name), "ann brown")
    if not is_in_full and not model_is_short_for(policy, links, document, "ann brown") { continue }
    ids.push(id)
    counting.push(kind.name)
    if counting.count(name => name == kind.name) <= (kind.max_counted else counting.size) {
      points += kind.points
    }

    for fact in kind.proves {
      if fact == :birth_date and document.birth_date != date("1980-05-17") { continue }
      if fact == :name and not is_in_full { continue }
      if fact == :address
          and not ["1 High St", "1 High Street"].any(home => reads_as(document.address, home)) {
        continue
      }

      missing.retain(other => other != fact)
    }
  }

  (points, missing)
}

pub fn model_is_enough(policy: Policy, documents: [Document]) -> Bool {
  (points, missing) = model_standing(policy, documents)
  points >= policy.required_points and missing.is_empty()
}
