// Decides when a name stands for a fuller one. Names are given by their keys.
import unicode
import ./chains { changes_from, is_linked_by, leads_to, leads_to_with_more }
import ./documents { Document }
import ./policy { Policy }

part proofs/short_forms

// The proofs take the answers of `is_short_form` as given.
pub spec fn shortens(short: Str, full: Str) -> Bool {
  opaque

  is_short_form(short, full) returns _ and is_short_form(short, full)
}

// Whether the document would count for somebody with the target name: it's in a name that the
// records lead from, or in a short form of one if its type allows that.
pub spec fn counts_for(
  policy: Policy,
  documents: [Document],
  document: Document,
  target: Str,
) -> Bool {
  leads_to(policy, documents, document.name.key, target)
    or (policy.find_type(document.kind) is some(kind) and kind.short_names and any full: Text {
      shortens(document.name.key, full) and leads_to(policy, documents, full, target)
    })
}

// A type has to ask for short forms. Without that, a chain of records is the only way to count.
pub proof fn short_forms_are_opt_in(
  policy: Policy,
  documents: [Document],
  document: Document,
  target: Str,
) {
  require every kind in policy.document_types {
    if kind.name.key == document.kind.key { not kind.short_names }
  }

  claim counts_for(policy, documents, document, target)
    == leads_to(policy, documents, document.name.key, target)
}

// Whether the document is in one of these names, or in a short form that its type allows.
pub spec fn is_borne(policy: Policy, document: Document, names: Set<Text>) -> Bool {
  opaque

  names.has(document.name.key)
    or (policy.find_type(document.kind) is some(kind)
      and kind.short_names
      and any full in names { shortens(document.name.key, full) })
}

pub fn bears_one_of(policy: Policy, document: Document, names: Set<Text>) -> Bool {
  claim result == is_borne(policy, document, names)

  names.has(document.name.key)
    or (policy.takes_short_names(document.kind)
      and names.any(full => is_short_form(document.name.key, full)))
}

// Returns the documents that bear one of these names, in order.
pub fn bearers_of(policy: Policy, documents: [Document], names: Set<Text>) -> List<Document> {
  claim result == documents.filter(document => is_borne(policy, document, names))

  var bearers = List<Document>()
  for document in documents {
    if bears_one_of(policy, document, names) { bearers.push(document) }
  }

  bearers
}

// Whether the first name is the second with some middle names left out, or some forenames cut to
// their first letters. The last word is taken as the surname, and has any listed suffix in it.
pub fn is_short_form(short: Str, full: Str) -> Bool {
  (forenames, surname) = short.cut_last(' ')
  (full_forenames, full_surname) = full.cut_last(' ')
  if surname is none or surname != full_surname or short == full { return false }

  words = forenames.split(' ').list()
  var matched = 0
  for full_word in full_forenames.split(' ') {
    if stands_for(words[matched], full_word) {
      matched += 1
      if matched == words.size { return true }
    } else if matched == 0 {
      return false  // Only a middle name may be left out.
    }
  }

  false
}

fn stands_for(word: Str, full_word: Str) -> Bool {
  word == full_word or first_letter(full_word) == word
}

// A letter comes with its accents, which may be characters of their own.
fn first_letter(word: Str) -> Str? {
  (_, from_letter) = unicode.split_prefix_where(word, char => not unicode.is_letter(char))
  unicode.graphemes(from_letter).first()
}
