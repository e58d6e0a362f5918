fn do_match(a: Str, b: Str) -> Bool {
  first = Phrase.read(a) else panic("it isn't blank")
  first.matches(Phrase.read(b) else panic("it isn't blank"))
}

test "case, spacing and light punctuation don't matter" {
  expect do_match("Ann Smith-Jones", "  ANN   SMITH JONES ")
  expect do_match("Seán O'Neill", "SEA\u{301}N O\u{2019}NEILL")
  expect do_match("1 High St., Leeds", "1 high st\nleeds")
}

test "nothing else is guessed" {
  expect not do_match("Ann Smith", "Anne Smith")
  expect not do_match("Ann Smith", "Smith, Ann")
  expect not do_match("Ann Smith", "Ann M. Smith")
  expect not do_match("Ann Aston", "Anna Ston")
  expect not do_match("Seán", "Sean")
  expect not do_match("1-2 High St", "12 High St")
  expect not do_match("1/23 High St", "12/3 High St")
}

test "an id is the same however it's spaced or accented" {
  id = each("PA1234", "pa 12-34", " P.A. 1234", "PA\u{200b}1234", "PÁ1234")
  expect DocumentId.read(id)?.key == "pa1234"
}

// Every character that Unicode has given a meaning.
fn every_char() -> List<Char> {
  var chars = List<Char>()
  for code in 0..=0x10ffff {
    char = Char.of(u32(code)) else continue
    if unicode.category(char) is not :unassigned | :private_use { chars.push(char) }
  }

  chars
}

// The mark is at the end too, since a zero doesn't count before the 34.
fn id_with(mark: Str) -> Text? { DocumentId.read("PA{mark}34{mark}")?.key }

test "no punctuation, space or control character makes one paper into two" {
  for char in every_char() {
    label = unicode.category(char).label
    if label[0] is 'P' | 'Z' | 'C' or (Int(char) < 128 and label[0] == 'S') {
      expect (char, id_with("{char}")) == (char, id_with(""))
    }
  }
}

test "no other form of a letter or a digit makes one paper into two" {
  for char in every_char() {
    plain: Text = if unicode.digit_value(char) is some(digit) {
      "{digit}"
    } else {
      unicode.nfkc("{char}")
    }

    expect (char, id_with("{char}")) == (char, id_with(plain))
  }
}

test "every letter matches itself in the other case, in a name and in an id" {
  for char in every_char() {
    if not unicode.is_letter(char) { continue }
    letter = "{char}"
    for other in [unicode.upper(letter), unicode.lower(letter), unicode.lower_simple(letter)] {
      expect (char, Phrase.read("a{letter}a")?.key) == (char, Phrase.read("a{other}a")?.key)
      expect (char, id_with(letter)) == (char, id_with(other))
    }
  }
}

test "papers whose ids differ in a letter or a digit are different" {
  marks = "0123456789abcdefghijklmnopqrstuvwxyzβж中あ".char_list()
  expect Set.of(marks.map(mark => id_with("{mark}")) + [id_with("")]).size == marks.size + 1
}

test "zeros are dropped only after an id is cut down to its letters and digits" {
  (id, key) = each(
    ("12-034", "12034"),
    ("00-09/12", "912"),
    ("A-00-B 007", "a0b7"),
    ("000", "0"),
    ("１００ж０５", "100ж5"),
  )
  expect DocumentId.read(id)?.key == key
}

type Zeros = Int where 0 <= it <= 2

// Two numbers with a letter between them, and perhaps more at either end.
data Serial { numbers: [u8; 2], has_prefix: Bool, has_ending: Bool }

// How each number is padded, and what's typed after the padding.
data Typing { zeros: [Zeros; 2], is_arabic: Bool, has_hyphen: Bool }

fn Serial.id(self, typing: Typing) -> Text? {
  zero = if typing.is_arabic { "\u{660}" } else { "0" }
  hyphen = if typing.has_hyphen { "-" } else { "" }
  [first, second] = [0, 1].map(at => "{zero.repeat(typing.zeros[at])}{hyphen}{@numbers[at]}")
    else panic("there are two")
  prefix = if @has_prefix { "GAS" } else { "" }
  ending = if @has_ending { "X" } else { "" }
  DocumentId.read("{prefix}{first}O{second}{ending}")?.key
}

test "ids are one paper just if they have the same letters and numbers, however those are padded" (
  serial: Serial,
  at: Bool,
  one_way: Typing,
  other_way: Typing,
) {
  id = serial.id(one_way)
  for number in 0..=255 {
    var other = serial
    other.numbers[Int(at)] = u8(number)
    expect (other, other.id(other_way) == id) == (other, other == serial)
  }
}

test "every shape of hyphen, comma and full stop is ignored, so that one paper isn't two" {
  mark = each("\u{2212}", "\u{fe63}", "\u{ff0d}", "\u{ff0c}", "\u{ff0e}", "\u{2010}", "\u{2015}")
  expect DocumentId.read("PA{mark}1234")?.key == "pa1234"
  expect do_match("Smith{mark}Jones", "Smith Jones")
}

test "every shape of apostrophe is the same" {
  mark = each("`", "\u{b4}", "\u{2bc}", "\u{2018}", "\u{2019}", "\u{201b}", "\u{2032}", "\u{ff07}")
  expect do_match("O{mark}Neill", "O'Neill")
}

test "blank text is refused" {
  text = each("", " \t", "-", "\u{a0}\u{200b}")
  expect Phrase.read(text) is none and DocumentId.read(text) is none
}

test "a phrase is shown as it was written" {
  expect Phrase.read(" Ann McLeod ").map(name => "{name}") == "Ann McLeod"
}

fn listed(texts: [Str]) -> List<Word> {
  texts.map(text => Word.read(text) else panic("that's one word"))
}

fn lenient() -> Spelling {
  Spelling {
    surname_first: true,
    titles: listed(["Mrs", "Dr."]),
    suffixes: listed(["Jr.", "III"]),
    address_words: [listed(["Street", "St"]), [], listed(["Road", "Rd"])],
    join_postcodes: true,
  }
}

fn typed(text: Str) -> Phrase { Phrase.read(text) else panic("it isn't blank") }

test "a name is reordered at its only comma, and then loses its titles down to two words" {
  (written, key) = each(
    ("BROWN, Ann Marie", "ann marie brown"),
    ("Smith-Brown\u{ff0c}Ann", "ann smith brown"),
    ("Brown, Ann, Marie", "brown ann marie"),
    ("Brown, Ann\u{ff0c} Marie", "brown ann marie"),
    ("Ann Brown,", "ann brown"),
    ("BROWN, Dr Ann M", "ann m brown"),
    ("Mrs Brown, Ann", "ann mrs brown"),
    ("Mrs. Dr Ann Brown", "ann brown"),
    ("Mrs Dr Brown", "dr brown"),
    ("Mrs Brown", "mrs brown"),
    ("Ann St John", "ann st john"),
  )
  expect lenient().name(typed(written)) == Phrase { written, key }
}

test "a listed last word stays last, and is one word with the surname" {
  (written, key) = each(
    ("Robert Smith, Jr.", "robert smith,jr"),
    ("Robert Smith\u{ff0c}JR", "robert smith,jr"),
    ("Robert Smith Jr,", "robert smith,jr"),
    ("Robert Smith, Jr.,", "robert smith,jr"),
    ("Smith, Robert, Jr.,", "smith robert,jr"),  // Two commas are left, so it isn't reordered.
    ("Smith-Lee, Dr Robert III", "robert smith lee,iii"),
    ("Smith, Robert, Lee, Jr", "smith robert lee,jr"),
    ("Dr Smith Jr", "dr smith,jr"),
    ("Smith, Jr", "smith,jr"),
    ("Jr", "jr"),
    (", Jr,", "jr"),
    ("Jr Robert Smith", "jr robert smith"),
  )
  expect lenient().name(typed(written)) == Phrase { written, key }
}

test "a suffix that isn't listed, or isn't the last word, is like any other word" {
  (written, key) = each(
    ("Robert Smith, Esq.", "esq robert smith"),
    ("Smith, Jr., Robert", "smith jr robert"),
    ("Robert Smith Jr III", "robert smith jr,iii"),
  )
  expect lenient().name(typed(written)) == Phrase { written, key }
}

test "a suffix is one word with the surname even if names aren't reordered" {
  in_order = Spelling { ..lenient(), surname_first: false }
  expect in_order.name(typed("Dr Smith, Jr")).key == "dr smith,jr"
  expect in_order.name(typed("Smith, Robert Jr")).key == "smith robert,jr"
}

test "an address has one word for each group, and its postcode run together" {
  (written, key) = each(
    ("1 High St., Leeds LS1 4AB", "1 high street leeds ls14ab"),
    ("1 Stone Rd", "1 stone road"),
    ("Flat 1, 12 High St", "flat 1 12 high street"),
    ("Flat 1A, 2 High St", "flat 1a 2 high street"),
    ("A1 B2-C3 D", "a1 b2 c3 d"),
    ("A1 B2C-3D4 E", "a1b2c3d4 e"),
    ("Ottawa K1A 0B1", "ottawa k1a0b1"),
    ("Dr Johnson House, Leeds", "dr johnson house leeds"),
  )
  expect lenient().address(typed(written)) == Phrase { written, key }
}

type Mark = letter | accented | digit
type Marks = List<Mark> where it.size <= 8

fn spelled(marks: [Mark]) -> Text {
  marks
    .map(mark => match mark {
      :letter => "B"
      :accented => "E\u{301}"
      :digit => "2"
    })
    .join("")
}

fn is_mixed(marks: [Mark]) -> Bool { marks.has(:digit) and marks.any(mark => mark != :digit) }

test "a space in an address matters, except before what could end a postcode" (marks: Marks) {
  whole = lenient().address(typed("Apt {spelled(marks)} St")).key
  var keys = Set<Text>()
  for at in 1..marks.size {
    key = lenient().address(typed("Apt {spelled(marks[..at])} {spelled(marks[at..])} St")).key

    // Moving the space always makes another address.
    expect keys.add(key)
    expect (key == whole)
      == (is_mixed(marks[..at]) and is_mixed(marks[at..]) and marks.size - at == 3)
  }
}

test "each difference is accepted only if it's asked for" {
  expect Spelling { ..lenient(), surname_first: false }.name(typed("Dr Brown, Ann")).key
    == "brown ann"
  expect Spelling { ..lenient(), join_postcodes: false }.address(typed("High St LS1 4AB")).key
    == "high street ls1 4ab"
}

test "an empty spelling changes nothing, and undoes any other" (text: Text) {
  phrase = Phrase.read(text) else return
  expect Spelling {}.name(phrase) == phrase and Spelling {}.address(phrase) == phrase
  expect Spelling {}.name(lenient().name(phrase)) == phrase
}

test "a listed word is one word without digits" {
  expect Word.read(" ST. ")?.key == "st"
  expect Word.read(each("", ".", "Rt Hon", "Lt-Col", "P.O.", "1st", "st\u{661}")) is none
}
