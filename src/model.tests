// A slow model of the rules, for the cases in src/sketches.tests. It calls none of the library's
// logic.
import ./documents { Document }
import ./phrases { Phrase }
import ./policy { DocumentType, Fact, Policy }
import ./samples { date, paper, phrase }
import ./sketches { Age }

pub fn model_can_bring(extra: [Document], cannot_bring: [Phrase]) -> Bool {
  extra.all(document => not cannot_bring.any(name => reads_as(document.kind, "{name}")))
}

// The model doesn't use the library's keys. This is enough to undo `Style.spell`.
fn letters(text: Str) -> List<u8> {
  text.lower_ascii().bytes.filter(byte => byte.is_letter() or byte.is_digit())
}

// Drops each zero that starts a run of digits, unless it's all that's left of the run.
fn id_of(document: Document) -> List<u8> {
  var id = letters("{document.id}"), at = 0
  while at + 1 < id.size {
    if id[at] == '0' and id[at + 1].is_digit() and (at == 0 or id[at - 1].is_letter()) {
      _ = id.remove(at)
    } else {
      at += 1
    }
  }

  id
}

fn reads_as(written: Phrase?, text: Str) -> Bool {
  written is some(words) and letters("{words}") == letters(text)
}

// Returns the document's type, if it's accepted and the document is in date. A record also has to
// run from one name to another.
fn valid_type(policy: Policy, document: Document) -> DocumentType? {
  if document.expires is some(last_day) and last_day < date("2027-01-06") { return none }
  kind = try policy.document_types.first_where(kind => reads_as(document.kind, "{kind.name}"))
  if kind.proves.has(:name_change) {
    former = try document.former_name
    if name_of(former) == name_of(document.name) { return none }
  }

  age = Age.all.first_where(age => age.limit == kind.max_age) else panic("it's a sketched type")
  if document.issued >= date(age.oldest) { kind } else { none }
}

// Undoes `CaseSketch.spell_name`.
fn name_of(written: Phrase) -> Text {
  text = "{written}".lower_ascii().trim_prefix("mrs ").trim_suffix(".").replace("-", " ")
  (surname, rest) = text.cut_text(", ")
  if rest is some(forenames) { "{forenames} {surname}" } else { text }
}

// Writes out every short form of a name.
pub fn model_short_forms(name: Str) -> List<Text> {
  words = name.words().list()
  if words.size < 2 { return [] }
  var starts: List<Text> = [words[0], words[0][..1]]
  for middle in words[1..words.size - 1] {
    starts = starts.flat_map(start => [copy start, "{start} {middle}", "{start} {middle[..1]}"])
  }

  starts.map(start => "{start} {words[words.size - 1]}").filter(form => form != name)
}

// The changes of name, from and to, for which there's a valid record.
fn model_links(policy: Policy, documents: [Document]) -> List<(Text, Text)> {
  documents.filter_map(record => {
    former = try record.former_name
    kind = try valid_type(policy, record)
    if kind.proves.has(:name_change) { (name_of(former), name_of(record.name)) } else { none }
  })
}

// Tries every chain. With four names, none needs more than three records.
fn model_leads(links: [(Text, Text)], name: Str, target: Str, records: Int = 3) -> Bool {
  name == target
    or (records > 0
      and links.any(((from, to)) => from == name and model_leads(links, to, target, records - 1)))
}

// Whether the paper's type takes short forms, and its name is one of a name that leads to the
// target.
fn model_is_short_for(
  policy: Policy,
  links: [(Text, Text)],
  document: Document,
  target: Str,
) -> Bool {
  if valid_type(policy, document)?.short_names != true { return false }
  name = name_of(document.name)
  model_short_forms(target).has(name)
    or links.any(
      ((from, _)) => model_leads(links, from, target) and model_short_forms(from).has(name)
    )
}

// Returns the points, and the facts that are still missing.
pub fn model_standing(policy: Policy, documents: [Document]) -> (Int, List<Fact>) {
  links = model_links(policy, documents)
  var points = 0, missing: List<Fact> = [:name, :birth_date, :address]
  var ids = List<List<u8>>(), counting = List<Phrase>()
  for document in documents {
    kind = valid_type(policy, document) else continue
    id = id_of(document)
    if ids.has(id) { continue }
    is_in_full = model_leads(links, name_of(document.name), "ann brown")
    if not is_in_full and not model_is_short_for(policy, links, document, "ann brown") { continue }
    ids.push(id)
    counting.push(kind.name)
    if counting.count(name => name == kind.name) <= (kind.max_counted else counting.size) {
      points += kind.points
    }

    for fact in kind.proves {
      if fact == :birth_date and document.birth_date != date("1980-05-17") { continue }
      if fact == :name and not is_in_full { continue }
      if fact == :address
          and not ["1 High St", "1 High Street"].any(home => reads_as(document.address, home)) {
        continue
      }

      missing.retain(other => other != fact)
    }
  }

  (points, missing)
}

pub fn model_is_enough(policy: Policy, documents: [Document]) -> Bool {
  (points, missing) = model_standing(policy, documents)
  points >= policy.required_points and missing.is_empty()
}

// The names that aren't linked, and whose records lead nowhere else.
fn model_ends(links: [(Text, Text)], usable: [Document]) -> List<Text> {
  names = usable.map(document => name_of(document.name))
  var ends = List<Text>()
  for name in names {
    reached = names.filter(other => model_leads(links, name, other))
    if not reached.has("ann brown")
        and reached.all(other => model_leads(links, other, name) and not ends.has(other)) {
      ends.push(name)
    }
  }

  ends
}

// Whether a paper in hand would prove the customer's name, once this name is linked to hers.
fn model_proves_name(policy: Policy, usable: [Document], name: Str) -> Bool {
  var links = model_links(policy, usable)
  links.push((name, "ann brown"))
  usable.any(
    document => valid_type(policy, document) is some(kind)
      and kind.proves.has(:name)
      and model_leads(links, name_of(document.name), "ann brown")
  )
}

// No record is asked for from a name whose papers all count already, or would all count as short
// forms through a record from another name that could be asked for. But that name doesn't cover it
// if a record from it would make a paper prove her name, none does yet, and none would with a
// record from the other.
fn model_asks_from(policy: Policy, usable: [Document], name: Str) -> Bool {
  links = model_links(policy, usable)
  papers = usable.filter(document => name_of(document.name) == name)
  would_prove_name =
    model_proves_name(policy, usable, name) and not model_proves_name(policy, usable, "ann brown")
  not papers.all(document => model_is_short_for(policy, links, document, "ann brown"))
    and not model_ends(links, usable).any(
      other => other != name
        and papers.all(document => model_is_short_for(policy, links, document, other))
        and not (would_prove_name and not model_proves_name(policy, usable, other))
        and model_asks_from(policy, usable, other)
    )
}

// The names that a record may be asked from.
pub fn model_gaps(policy: Policy, documents: [Document]) -> List<Text> {
  usable = documents.filter(document => valid_type(policy, document) is not none)
  model_ends(model_links(policy, usable), usable)
    .filter(name => model_asks_from(policy, usable, name))
}

// A paper that the customer comes back with.
pub fn new_paper(kind: Str, copy_number: Int, former_name: Phrase?) -> Document {
  from = former_name?.key else ""
  Document { ..paper("new {kind} copy {copy_number} {from}", kind), former_name }
}

// Every set that could be just enough.
fn every_set(policy: Policy, documents: [Document], gaps: [Text]) -> List<List<Document>> {
  var sets: List<List<Document>> = [[]]
  for kind in policy.document_types[..3] {
    most = if kind.points == 0 { 1 } else { policy.required_points / kind.points + 1 }
    for set in copy sets {
      var larger = copy set
      for number in 0..most {
        if model_is_enough(policy, documents + larger) { break }
        larger.push(new_paper("{kind.name}", number, none))
        sets.push(larger)
      }
    }
  }

  for gap in gaps {
    for set in copy sets {
      for kind in ["type 3", "type 4"] { sets.push(set + [new_paper(kind, 0, phrase(gap))]) }
    }
  }

  sets
}

pub fn model_is_just_enough(policy: Policy, documents: [Document], extra: [Document]) -> Bool {
  model_is_enough(policy, documents + extra)
    and extra.all(
      spare => not model_is_enough(policy, documents + extra.filter(kept => kept != spare))
    )
}

// Every set that's just enough, shortest first.
pub fn model_sets(policy: Policy, documents: [Document]) -> List<List<Document>> {
  every_set(policy, documents, model_gaps(policy, documents))
    .filter(extra => model_is_just_enough(policy, documents, extra))
    .sorted_by(extra => extra.size)
}
