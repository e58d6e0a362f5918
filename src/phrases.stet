// Decides when two names, addresses or names of types are the same. Nothing here guesses: "Ann"
// isn't "Anne", and "Rd" isn't "Road", since a wrong guess would credit a customer with somebody
// else's papers. Only a policy's Spelling can make more things the same.
import unicode

// A name, an address or the name of a document type. Two phrases match if they have the same words,
// in any case and with any shape of apostrophe. Spaces, commas, full stops and hyphens end a word.
pub type Phrase { internal readonly written: Text, pub readonly key: Text }

pub Phrase is Shown, FromText {
  misfit = "must not be blank"

  fn text(self) -> Text { @written }

  fn read(text: Str) -> Phrase? {
    words = plain_words(text)
    if words.is_empty() { return none }
    Phrase { written: unicode.trim(text), key: words.join(" ") }
  }
}

// Returns the phrase as it was written, to be compared by another key.
internal fn Phrase.with_key(self, take key: Text) -> Phrase { Phrase { written: @written, key } }

pub fn Phrase.matches(self, other: Phrase) -> Bool { @key == other.key }

pub spec fn Phrase.is_one_of(self, others: [Phrase]) -> Bool {
  any other in others { other.key == @key }
}

// Returns the words in the form in which they're compared.
pub fn plain_words(text: Str) -> List<Text> {
  // Invisible characters come along with pasted text, and would make one name look like two.
  var visible = ""
  for char in text.chars {
    if not unicode.is_default_ignorable(char) { visible.push_char(char) }
  }

  var key = ""
  for char in without_case(visible).chars { key.push_char(plain_char(char)) }
  unicode.words(key).map(word => copy word)
}

// Turkish pairs I with ı and İ with i, and other languages pair I with i. Nothing says which
// language a name is in, so all four are one letter.
pub fn without_case(text: Str) -> Text {
  unicode.name_key(text).replace("ı", "i").replace("i\u{307}", "i")
}

fn plain_char(char: Char) -> Char {
  match char {
    ',' | '.' | '-' | '\u{2010}'..='\u{2015}' => ' '
    // The minus sign, and the small and full-width forms that East Asian keyboards type.
    '\u{2212}' | '\u{fe63}' | '\u{ff0c}'..='\u{ff0e}' => ' '
    '\u{2018}' | '\u{2019}' | '\u{201b}' | '\u{2bc}' | '\u{ff07}' => '\''
    // Accents and the prime, which are often typed for an apostrophe.
    '`' | '\u{b4}' | '\u{2032}' => '\''
    else => char
  }
}
