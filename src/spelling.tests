fn listed(texts: [Str]) -> List<Word> {
  texts.map(text => Word.read(text) else panic("that's one word"))
}

fn lenient() -> Spelling {
  Spelling {
    surname_first: true,
    titles: listed(["Mrs", "Dr."]),
    suffixes: listed(["Jr.", "III"]),
    address_words: [listed(["Street", "St"]), [], listed(["Road", "Rd"])],
    join_postcodes: true,
  }
}

fn typed(text: Str) -> Phrase { Phrase.read(text) else panic("it isn't blank") }

fn text_and_key(phrase: Phrase) -> (Text, Text) { (phrase.written, phrase.key) }

test "a name is reordered at its only comma, and then loses its titles down to two words" {
  (written, key) = each(
    ("BROWN, Ann Marie", "ann marie brown"),
    ("Smith-Brown\u{ff0c}Ann", "ann smith brown"),
    ("Brown, Ann, Marie", "brown ann marie"),
    ("Brown, Ann\u{ff0c} Marie", "brown ann marie"),
    ("Ann Brown,", "ann brown"),
    ("BROWN, Dr Ann M", "ann m brown"),
    ("Mrs Brown, Ann", "ann mrs brown"),
    ("Mrs. Dr Ann Brown", "ann brown"),
    ("Mrs Dr Brown", "dr brown"),
    ("Mrs Brown", "mrs brown"),
    ("Ann St John", "ann st john"),
  )
  expect text_and_key(lenient().name(typed(written))) == (written, key)
}

test "a listed last word stays last, and is one word with the surname" {
  (written, key) = each(
    ("Robert Smith, Jr.", "robert smith,jr"),
    ("Robert Smith\u{ff0c}JR", "robert smith,jr"),
    ("Robert Smith Jr,", "robert smith,jr"),
    ("Robert Smith, Jr.,", "robert smith,jr"),
    ("Smith, Robert, Jr.,", "smith robert,jr"),  // Two commas are left, so it isn't reordered.
    ("Smith-Lee, Dr Robert III", "robert smith lee,iii"),
    ("Smith, Robert, Lee, Jr", "smith robert lee,jr"),
    ("Dr Smith Jr", "dr smith,jr"),
    ("Smith, Jr", "smith,jr"),
    ("Jr", "jr"),
    (", Jr,", "jr"),
    ("Jr Robert Smith", "jr robert smith"),
  )
  expect text_and_key(lenient().name(typed(written))) == (written, key)
}

test "a suffix that isn't listed, or isn't the last word, is like any other word" {
  (written, key) = each(
    ("Robert Smith, Esq.", "esq robert smith"),
    ("Smith, Jr., Robert", "smith jr robert"),
    ("Robert Smith Jr III", "robert smith jr,iii"),
  )
  expect text_and_key(lenient().name(typed(written))) == (written, key)
}

test "a suffix is one word with the surname even if names aren't reordered" {
  in_order = Spelling { ..lenient(), surname_first: false }
  expect in_order.name(typed("Dr Smith, Jr")).key == "dr smith,jr"
  expect in_order.name(typed("Smith, Robert Jr")).key == "smith robert,jr"
}

test "an address has one word for each group, and its postcode run together" {
  (written, key) = each(
    ("1 High St., Leeds LS1 4AB", "1 high street leeds ls14ab"),
    ("1 Stone Rd", "1 stone road"),
    ("Flat 1, 12 High St", "flat 1 12 high street"),
    ("Flat 1A, 2 High St", "flat 1a 2 high street"),
    ("A1 B2-C3 D", "a1 b2 c3 d"),
    ("A1 B2C-3D4 E", "a1b2c3d4 e"),
    ("Ottawa K1A 0B1", "ottawa k1a0b1"),
    ("Dr Johnson House, Leeds", "dr johnson house leeds"),
  )
  expect text_and_key(lenient().address(typed(written))) == (written, key)
}

type Mark = letter | accented | digit
type Marks = List<Mark> where it.size <= 8

fn spelled(marks: [Mark]) -> Text {
  marks
    .map(mark => match mark {
      :letter => "B"
      :accented => "E\u{301}"
      :digit => "2"
    })
    .join("")
}

fn is_mixed(marks: [Mark]) -> Bool { marks.has(:digit) and marks.any(mark => mark != :digit) }

test "a space in an address matters, except before what could end a postcode" (marks: Marks) {
  whole = lenient().address(typed("Apt {spelled(marks)} St")).key
  var keys = Set<Text>()
  for at in 1..marks.size {
    key = lenient().address(typed("Apt {spelled(marks[..at])} {spelled(marks[at..])} St")).key

    // Moving the space always makes another address.
    expect keys.add(key)
    expect (key == whole)
      == (is_mixed(marks[..at]) and is_mixed(marks[at..]) and marks.size - at == 3)
  }
}

test "each difference is accepted only if it's asked for" {
  expect Spelling { ..lenient(), surname_first: false }.name(typed("Dr Brown, Ann")).key
    == "brown ann"
  expect Spelling { ..lenient(), join_postcodes: false }.address(typed("High St LS1 4AB")).key
    == "high street ls1 4ab"
}

test "an empty spelling changes nothing, and undoes any other" (text: Text) {
  phrase = Phrase.read(text) else return
  expect Spelling {}.name(phrase) == phrase and Spelling {}.address(phrase) == phrase
  expect Spelling {}.name(lenient().name(phrase)) == phrase
}

test "a listed word is one word without digits" {
  expect Word.read(" ST. ")?.key == "st"
  expect Word.read(each("", ".", "Rt Hon", "Lt-Col", "P.O.", "1st", "st\u{661}")) is none
}
