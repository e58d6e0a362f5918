// Decides when two entries are one paper. This errs the other way from the matching of names: two
// papers that are taken for one go to a person or count once, but one that's taken for two earns
// its points twice.
import unicode
import ./phrases { without_case }

// What tells one paper from another, such as its serial number. Only its letters and digits count,
// and not the zeros before a number, so "PA 012/34" is the same as "pa1234".
pub type DocumentId { written: Text, pub readonly key: Text }

pub DocumentId is Shown, FromText {
  misfit = "must have a letter or a digit"

  fn text(self) -> Text { @written }

  fn read(text: Str) -> DocumentId? {
    key = without_leading_zeros(letters_and_digits(text))
    if key.is_empty() { return none }
    DocumentId { written: unicode.trim(text), key }
  }
}

// Returns them in their plainest form: in lower case, of ordinary width, and without accents.
fn letters_and_digits(text: Str) -> Text {
  var kept = ""
  for char in unicode.nfd(without_case(unicode.nfkc(text))).chars {
    if unicode.digit_value(char) is some(digit) {
      kept.add_int(digit)
    } else if is_letter_or_numeral(char) and not unicode.is_default_ignorable(char) {
      kept.push_char(char)
    }
  }

  kept
}

// Drops the zeros at the start of each run of digits, since a spreadsheet may have dropped them
// from one entry and not another. A run's last digit always stays, so that "A00" isn't just "A".
fn without_leading_zeros(id: Str) -> Text {
  var kept = "", rest = id, is_in_number = false
  for char in id.chars {
    rest = rest[char.utf8_size()..]
    is_before_digit = rest.get(0) is some(next) and next.is_digit()
    if char == '0' and not is_in_number and is_before_digit { continue }
    kept.push_char(char)
    is_in_number = char.is_digit()
  }

  kept
}

// Modifier letters are left out, since some of them are typed for a hyphen or an apostrophe.
fn is_letter_or_numeral(char: Char) -> Bool {
  unicode.category(char) is :uppercase_letter | :lowercase_letter | :titlecase_letter
    | :other_letter | :letter_number | :other_number
}
