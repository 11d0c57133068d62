// What a search looks for. Postgres can't do this itself, since what it knows of case depends on
// how the database was set up.
import unicode

pub type Phrase { folded: Text }

pub fn Phrase.new(typed: Str) -> Phrase { Phrase { folded: fold(typed) } }

// Returns true if this is any part of `text`, apart from case and from how each accent was typed.
pub fn Phrase.is_in(self, text: Str) -> Bool {
  folded = fold(text)
  var from = 0
  while folded.bytes[from..].find_bytes(@folded) is some(at) {
    // Some accented letters have no character of their own, so the last one's accent may follow.
    next = folded.bytes.decode_char(from + at + @folded.size)
    if not (next is some((c, _)) and is_accent(c)) { return true }
    from += at + 1
  }

  false
}

// Case is folded with the accents apart, since a letter may have a character in only one case.
fn fold(text: Str) -> Text {
  if text.is_ascii() { return text.lower_ascii() }
  unicode.nfc(unicode.fold_simple(unicode.nfd(text)))
}

// Unicode's blocks of combining diacritical marks. Other marks, such as the vowels of Hindi, are
// more like letters.
fn is_accent(c: Char) -> Bool {
  c is '\u{300}'..='\u{36f}' | '\u{1ab0}'..='\u{1aff}' | '\u{1dc0}'..='\u{1dff}'
}
