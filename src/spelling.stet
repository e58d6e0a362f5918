// The differences in names and addresses that a policy chooses to accept, beyond the plain matching
// of src/phrases.stet.
import unicode
import ./phrases { Phrase, plain_words }

// A title, a suffix or a word of an address, as a policy lists it.
pub type Word { written: Text, key: Text }

pub Word is Shown, FromText {
  misfit = "must be one word without digits"

  fn text(self) -> Text { @written }

  fn read(text: Str) -> Word? {
    [key] = plain_words(text) else return none
    if has_digit(key) { return none }
    Word { written: unicode.trim(text), key }
  }
}

// The differences in names and addresses that an organization accepts.
pub data Spelling {
  surname_first: Bool = false,
  titles: List<Word> = [],
  suffixes: List<Word> = [],
  address_words: List<List<Word>> = [],  // The words of each group are the same word.
  join_postcodes: Bool = false,
} where has_distinct_words(address_words), "lists an address word twice"

fn has_distinct_words(groups: [List<Word>]) -> Bool {
  keys = groups.flat_map(group => group.map(word => word.key))
  Set.of(keys).size == keys.size
}

// The proofs take the answers of `name` and `address` as given.
pub spec fn Spelling.as_name(self, name: Phrase) -> Phrase {
  opaque

  if @name(name) returns _ { @name(name) } else { name }
}

pub spec fn Spelling.as_address(self, address: Phrase) -> Phrase {
  opaque

  if @address(address) returns _ { @address(address) } else { address }
}

// Returns the name as it was written, with the key that it has under this spelling.
pub fn Spelling.name(self, name: Phrase) -> Phrase {
  var words = if @surname_first { @reordered(name.written) } else { plain_words(name.written) }

  // A suffix is one word with its surname. No other word has a comma, so none can match that one.
  if words.size >= 2 and @ends_in_suffix(words) {
    suffix = words.remove(words.size - 1)
    words[words.size - 1].add(",{suffix}")
  }

  var first = 0
  while words.size - first > 2 and is_listed(words[first], @titles) { first += 1 }
  name.with_key(words[first..].join(" "))
}

// Returns the words of a name, with those before its only comma moved after the rest. A suffix
// stays last, and a comma just before it doesn't count.
fn Spelling.reordered(self, name: Str) -> List<Text> {
  var words = List<Text>(), commas = List<Size>()  // For each comma, how many words are before it.
  for at, piece in name.replace("\u{ff0c}", ",").split(',').list() {
    if at > 0 { commas.push(words.size) }
    words.append(plain_words(piece))
  }

  var end = words.size
  if @ends_in_suffix(words) {
    end -= 1
    if commas.find(end) is some(at) { _ = commas.remove(at) }
  }

  if commas is [comma] and comma < end {
    words[comma..end] + words[..comma] + words[end..]
  } else {
    words
  }
}

fn Spelling.ends_in_suffix(self, words: [Text]) -> Bool {
  words.last() is some(word) and is_listed(word, @suffixes)
}

// Returns the address as it was written, with the key that it has under this spelling.
pub fn Spelling.address(self, address: Phrase) -> Phrase {
  words = plain_words(address.written)
  var key = ""
  for at, word in words {
    if at > 0 and not (@join_postcodes and could_be_postcode(words[at - 1], word)) { key.push(' ') }

    group = @address_words.first_where(group => is_listed(word, group))
    key.add(if group is some(same) { same[0].key } else { word })
  }

  address.with_key(key)
}

fn is_listed(key: Str, words: [Word]) -> Bool { words.any(word => word.key == key) }

fn has_digit(word: Str) -> Bool { word.chars.any(char => unicode.is_digit(char)) }

// The second half of a British or Canadian postcode has exactly three characters.
fn could_be_postcode(first: Str, second: Str) -> Bool {
  is_code(first) and is_code(second) and unicode.grapheme_count(second) == 3
}

// Whether the word could be part of a postcode.
fn is_code(word: Str) -> Bool {
  has_digit(word) and word.chars.any(char => unicode.is_letter(char))
}
