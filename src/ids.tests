import ./samples { every_char, letters_in_other_cases }

test "an id is the same however it's spaced or accented" {
  id = each("PA1234", "pa 12-34", " P.A. 1234", "PA\u{200b}1234", "PÁ1234")
  expect DocumentId.read(id)?.key == "pa1234"
}

// The mark is at the end too, since a zero doesn't count before the 34.
fn id_with(mark: Str) -> Text? { DocumentId.read("PA{mark}34{mark}")?.key }

test "no punctuation, space or control character makes one paper into two" {
  for char in every_char() {
    label = unicode.category(char).label
    if label[0] is 'P' | 'Z' | 'C' or (Int(char) < 128 and label[0] == 'S') {
      expect (char, id_with("{char}")) == (char, id_with(""))
    }
  }
}

test "no other form of a letter or a digit makes one paper into two" {
  for char in every_char() {
    plain: Text = if unicode.digit_value(char) is some(digit) {
      "{digit}"
    } else {
      unicode.nfkc("{char}")
    }

    expect (char, id_with("{char}")) == (char, id_with(plain))
  }
}

test "a letter in the other case doesn't make one paper into two" {
  for (char, other) in letters_in_other_cases() {
    expect (char, id_with("{char}")) == (char, id_with(other))
  }
}

test "every shape of hyphen, comma and full stop is ignored, so that one paper isn't two" {
  mark = each("\u{2212}", "\u{fe63}", "\u{ff0d}", "\u{ff0c}", "\u{ff0e}", "\u{2010}", "\u{2015}")
  expect DocumentId.read("PA{mark}1234")?.key == "pa1234"
}

test "a blank id is refused" {
  expect DocumentId.read(each("", " \t", "-", "\u{a0}\u{200b}")) is none
}

test "papers whose ids differ in a letter or a digit are different" {
  marks = "0123456789abcdefghijklmnopqrstuvwxyzβж中あ".char_list()
  expect Set.of(marks.map(mark => id_with("{mark}")) + [id_with("")]).size == marks.size + 1
}

test "zeros are dropped only after an id is cut down to its letters and digits" {
  (id, key) = each(
    ("12-034", "12034"),
    ("00-09/12", "912"),
    ("A-00-B 007", "a0b7"),
    ("000", "0"),
    ("１００ж０５", "100ж5"),
  )
  expect DocumentId.read(id)?.key == key
}

type Zeros = Int where 0 <= it <= 2

// Two numbers with a letter between them, and perhaps more at either end.
data Serial { numbers: [u8; 2], has_prefix: Bool, has_ending: Bool }

// How each number is padded, and what's typed after the padding.
data Typing { zeros: [Zeros; 2], is_arabic: Bool, has_hyphen: Bool }

fn Serial.id(self, typing: Typing) -> Text? {
  zero = if typing.is_arabic { "\u{660}" } else { "0" }
  hyphen = if typing.has_hyphen { "-" } else { "" }
  [first, second] = [0, 1].map(at => "{zero.repeat(typing.zeros[at])}{hyphen}{@numbers[at]}")
    else panic("there are two")
  prefix = if @has_prefix { "GAS" } else { "" }
  ending = if @has_ending { "X" } else { "" }
  DocumentId.read("{prefix}{first}O{second}{ending}")?.key
}

test "ids are one paper just if they have the same letters and numbers, however those are padded" (
  serial: Serial,
  at: Bool,
  one_way: Typing,
  other_way: Typing,
) {
  id = serial.id(one_way)
  for number in 0..=255 {
    var other = serial
    other.numbers[Int(at)] = u8(number)
    expect (other, other.id(other_way) == id) == (other, other == serial)
  }
}
