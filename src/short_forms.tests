import ./model { model_short_forms }
import ./samples { phrase }

fn is_short(short: Str, full: Str) -> Bool { is_short_form(phrase(short).key, phrase(full).key) }

test "forenames may be initials, and middle names may be left out" {
  short = each("Ann Brown", "A Brown", "A.M. Brown", "Ann L Brown", "A Marie L Brown")
  expect is_short(short, "Ann Marie Louise Brown")
  expect not is_short("Ann Marie Louise Brown", short)
}

test "nothing else is a short form" {
  other = each(
    "Ann Marie Louise Brown",
    "Brown",
    "Ann",
    "Ann B",
    "Ann Marie",
    "Marie Brown",
    "M Brown",
    "AM Brown",
    "An Brown",
    "Anne Brown",
    "Ann L M Brown",
    "Ann M M Brown",
    "Ann A Brown",
    "Ann B Brown",
  )
  expect not is_short(other, "Ann Marie Louise Brown")
}

test "the last word is taken as the surname" {
  expect is_short("Ann Brown", "Ann Smith-Brown")
  expect not is_short("Ann Smith", "Ann Smith-Brown")
}

test "a first letter keeps its accents, and is a letter" {
  expect is_short("É Roy", each("Émile Roy", "E\u{301}mile Roy"))
  expect not is_short("E Roy", each("Émile Roy", "E\u{301}mile Roy"))
  expect is_short("Ọ\u{300} Ade", "Ọ\u{300}la Ade") and not is_short("Ọ Ade", "Ọ\u{300}la Ade")
  expect is_short("A Khan", "'Aisha Khan") and not is_short("' Khan", "'Aisha Khan")
}

// Every name that can be made from a few words, with at most five of them.
fn small_names() -> List<Text> {
  words: List<Text> = ["a", "ann", "amy", "m"]
  var names = copy words
  for _ in 1..5 {
    names = words + names.flat_map(name => words.map(word => "{name} {word}"))
  }

  names
}

test "the short forms of a name are just those that the model writes out" {
  names = small_names()
  for full in names {
    expect Set.of(names.filter(short => is_short_form(short, full)))
      == Set.of(model_short_forms(full))
  }
}
