// Decides when a name stands for a fuller one. Names are given by their keys.
import unicode

// The proofs take the answers of `is_short_form` as given.
pub spec fn shortens(short: Str, full: Str) -> Bool {
  opaque

  is_short_form(short, full) returns _ and is_short_form(short, full)
}

// Whether the first name is the second with some middle names left out, or some forenames cut to
// their first letters. The last word is taken as the surname, and has any listed suffix in it.
pub fn is_short_form(short: Str, full: Str) -> Bool {
  (forenames, surname) = short.cut_last(' ')
  (full_forenames, full_surname) = full.cut_last(' ')
  if surname is none or surname != full_surname or short == full { return false }

  words = forenames.split(' ').list()
  var matched = 0
  for full_word in full_forenames.split(' ') {
    if stands_for(words[matched], full_word) {
      matched += 1
      if matched == words.size { return true }
    } else if matched == 0 {
      return false  // Only a middle name may be left out.
    }
  }

  false
}

fn stands_for(word: Str, full_word: Str) -> Bool {
  word == full_word or first_letter(full_word) == word
}

// A letter comes with its accents, which may be characters of their own.
fn first_letter(word: Str) -> Str? {
  (_, from_letter) = unicode.split_prefix_where(word, char => not unicode.is_letter(char))
  unicode.graphemes(from_letter).first()
}
