import ./samples { letters_in_other_cases, phrase }

fn do_match(a: Str, b: Str) -> Bool { phrase(a).matches(phrase(b)) }

test "case, spacing and light punctuation don't matter" {
  expect do_match("Ann Smith-Jones", "  ANN   SMITH JONES ")
  expect do_match("Seán O'Neill", "SEA\u{301}N O\u{2019}NEILL")
  expect do_match("1 High St., Leeds", "1 high st\nleeds")
}

test "nothing else is guessed" {
  expect not do_match("Ann Smith", "Anne Smith")
  expect not do_match("Ann Smith", "Smith, Ann")
  expect not do_match("Ann Smith", "Ann M. Smith")
  expect not do_match("Ann Aston", "Anna Ston")
  expect not do_match("Seán", "Sean")
  expect not do_match("1-2 High St", "12 High St")
  expect not do_match("1/23 High St", "12/3 High St")
}

test "every letter matches itself in the other case" {
  for (char, other) in letters_in_other_cases() {
    expect (char, Phrase.read("a{char}a")?.key) == (char, Phrase.read("a{other}a")?.key)
  }
}

test "every shape of hyphen, comma and full stop ends a word" {
  mark = each("\u{2212}", "\u{fe63}", "\u{ff0d}", "\u{ff0c}", "\u{ff0e}", "\u{2010}", "\u{2015}")
  expect do_match("Smith{mark}Jones", "Smith Jones")
}

test "every shape of apostrophe is the same" {
  mark = each("`", "\u{b4}", "\u{2bc}", "\u{2018}", "\u{2019}", "\u{201b}", "\u{2032}", "\u{ff07}")
  expect do_match("O{mark}Neill", "O'Neill")
}

test "blank text is refused" {
  expect Phrase.read(each("", " \t", "-", "\u{a0}\u{200b}")) is none
}

test "a phrase is shown as it was written" {
  expect Phrase.read(" Ann McLeod ").map(name => "{name}") == "Ann McLeod"
}
