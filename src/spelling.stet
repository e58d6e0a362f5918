// Decides when two things that staff typed are the same. Nothing here guesses: "Ann" isn't "Anne",
// and "Rd" isn't "Road", since a wrong guess would credit a customer with somebody else's papers.
// Only a policy's Spelling can make more things the same.
import unicode

// A name, an address or the name of a document type. Two phrases match if they have the same words,
// in any case and with any shape of apostrophe. Spaces, commas, full stops and hyphens end a word.
pub type Phrase { written: Text, pub readonly key: Text }

pub Phrase is Shown, FromText {
  misfit = "must not be blank"

  fn text(self) -> Text { @written }

  fn read(text: Str) -> Phrase? {
    words = plain_words(text)
    if words.is_empty() { return none }
    Phrase { written: unicode.trim(text), key: words.join(" ") }
  }
}

pub fn Phrase.matches(self, other: Phrase) -> Bool { @key == other.key }

pub spec fn Phrase.is_one_of(self, others: [Phrase]) -> Bool {
  any other in others { other.key == @key }
}

// A title, a suffix or a word of an address, as a policy lists it.
pub type Word { written: Text, key: Text }

pub Word is Shown, FromText {
  misfit = "must be one word without digits"

  fn text(self) -> Text { @written }

  fn read(text: Str) -> Word? {
    [key] = plain_words(text) else return none
    if has_digit(key) { return none }
    Word { written: unicode.trim(text), key }
  }
}

// The differences in names and addresses that an organization accepts.
pub data Spelling {
  surname_first: Bool = false,
  titles: List<Word> = [],
  suffixes: List<Word> = [],
  address_words: List<List<Word>> = [],  // The words of each group are the same word.
  join_postcodes: Bool = false,
} where has_distinct_words(address_words), "lists an address word twice"

fn has_distinct_words(groups: [List<Word>]) -> Bool {
  keys = groups.flat_map(group => group.map(word => word.key))
  Set.of(keys).size == keys.size
}

// The proofs take the answers of `name` and `address` as given.
pub spec fn Spelling.as_name(self, name: Phrase) -> Phrase {
  opaque

  if @name(name) returns _ { @name(name) } else { name }
}

pub spec fn Spelling.as_address(self, address: Phrase) -> Phrase {
  opaque

  if @address(address) returns _ { @address(address) } else { address }
}

// Returns the name as it was written, with the key that it has under this spelling.
pub fn Spelling.name(self, name: Phrase) -> Phrase {
  var words = if @surname_first { @reordered(name.written) } else { plain_words(name.written) }

  // A suffix is one word with its surname. No other word has a comma, so none can match that one.
  if words.size >= 2 and @pop_suffix(edit words) is some(suffix) {
    words[words.size - 1].add(",{suffix}")
  }

  var first = 0
  while words.size - first > 2 and is_listed(words[first], @titles) { first += 1 }
  Phrase { written: name.written, key: words[first..].join(" ") }
}

// Returns the words of a name, with those before its only comma moved after the rest. A suffix
// stays last, and a comma just before it doesn't count.
fn Spelling.reordered(self, name: Str) -> List<Text> {
  var parts = name.replace("\u{ff0c}", ",").split(',').map(part => plain_words(part))
  var ending = List<Text>()
  if parts.find_last_where(part => not part.is_empty()) is some(last)
      and @pop_suffix(edit parts[last]) is some(suffix) {
    ending.push(suffix)
    if parts[last].is_empty() { _ = parts.remove(last) }
  }

  if parts is [surname, rest] { rest + surname + ending } else { plain_words(name) }
}

// Removes and returns the last word, if it's a listed suffix.
fn Spelling.pop_suffix(self, edit words: List<Text>) -> Text? {
  if words.last() is some(word) and is_listed(word, @suffixes) { words.pop() } else { none }
}

// Returns the address as it was written, with the key that it has under this spelling.
pub fn Spelling.address(self, address: Phrase) -> Phrase {
  words = plain_words(address.written)
  var key = ""
  for at, word in words {
    if at > 0 and not (@join_postcodes and could_be_postcode(words[at - 1], word)) { key.push(' ') }

    group = @address_words.first_where(group => is_listed(word, group))
    key.add(if group is some(same) { same[0].key } else { word })
  }

  Phrase { written: address.written, key }
}

fn is_listed(key: Str, words: [Word]) -> Bool { words.any(word => word.key == key) }

fn has_digit(word: Str) -> Bool { word.chars.any(char => unicode.is_digit(char)) }

// The second half of a British or Canadian postcode has exactly three characters.
fn could_be_postcode(first: Str, second: Str) -> Bool {
  is_code(first) and is_code(second) and unicode.grapheme_count(second) == 3
}

// Whether the word could be part of a postcode.
fn is_code(word: Str) -> Bool {
  has_digit(word) and word.chars.any(char => unicode.is_letter(char))
}

// What tells one paper from another, such as its serial number. Only its letters and digits count,
// and not the zeros before a number, so "PA 012/34" is the same as "pa1234". This errs the other
// way from a Phrase: two papers that are taken for one go to a person or count once, but one that's
// taken for two earns its points twice.
pub type DocumentId { written: Text, pub readonly key: Text }

pub DocumentId is Shown, FromText {
  misfit = "must have a letter or a digit"

  fn text(self) -> Text { @written }

  fn read(text: Str) -> DocumentId? {
    key = without_leading_zeros(letters_and_digits(text))
    if key.is_empty() { return none }
    DocumentId { written: unicode.trim(text), key }
  }
}

// Returns them in their plainest form: in lower case, of ordinary width, and without accents.
fn letters_and_digits(text: Str) -> Text {
  var kept = ""
  for char in unicode.nfd(without_case(unicode.nfkc(text))).chars {
    if unicode.digit_value(char) is some(digit) {
      kept.add_int(digit)
    } else if is_letter_or_numeral(char) and not unicode.is_default_ignorable(char) {
      kept.push_char(char)
    }
  }

  kept
}

// Drops the zeros at the start of each run of digits. A run of only zeros keeps one.
fn without_leading_zeros(id: Str) -> Text {
  var kept = "", is_lone_zero = false
  for char in id.chars {
    if is_lone_zero and char.is_digit() { _ = kept.pop() }
    is_lone_zero = char == '0' and not (kept.bytes.last() is some(byte) and byte.is_digit())
    kept.push_char(char)
  }

  kept
}

// Modifier letters are left out, since some of them are typed for a hyphen or an apostrophe.
fn is_letter_or_numeral(char: Char) -> Bool {
  unicode.category(char) is :uppercase_letter | :lowercase_letter | :titlecase_letter
    | :other_letter | :letter_number | :other_number
}

fn plain_words(text: Str) -> List<Text> {
  // Invisible characters come along with pasted text, and would make one name look like two.
  var visible = ""
  for char in text.chars {
    if not unicode.is_default_ignorable(char) { visible.push_char(char) }
  }

  var key = ""
  for char in without_case(visible).chars { key.push_char(plain_char(char)) }
  unicode.words(key).map(word => copy word)
}

// Turkish pairs I with ı and İ with i, and other languages pair I with i. Nothing says which
// language a name is in, so all four are one letter.
fn without_case(text: Str) -> Text {
  unicode.name_key(text).replace("ı", "i").replace("i\u{307}", "i")
}

fn plain_char(char: Char) -> Char {
  match char {
    ',' | '.' | '-' | '\u{2010}'..='\u{2015}' => ' '
    // The minus sign, and the small and full-width forms that East Asian keyboards type.
    '\u{2212}' | '\u{fe63}' | '\u{ff0c}'..='\u{ff0e}' => ' '
    '\u{2018}' | '\u{2019}' | '\u{201b}' | '\u{2bc}' | '\u{ff07}' => '\''
    // Accents and the prime, which are often typed for an apostrophe.
    '`' | '\u{b4}' | '\u{2032}' => '\''
    else => char
  }
}
