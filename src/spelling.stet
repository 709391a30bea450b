// The differences in typing that a reader wouldn't notice, which count in neither a name nor a
// title. What a double quote or another mark means is left to names.stet and titles.stet.
import unicode

// Returns the text with one space between its words, and none around them.
pub fn tidy(text: Str) -> Text { unicode.words(text).join(" ") }

// Returns the text tidied, in lower case, with plain apostrophes and no invisible characters.
pub fn fold(text: Str) -> Text { fold_without(text, _ => false) }

// The same, but it drops some visible characters too.
pub fn fold_without(text: Str, is_dropped: fn(Char) -> Bool) -> Text {
  var kept = ""
  for char in text.chars {
    if not (unicode.is_default_ignorable(char) or is_dropped(char)) { kept.push_char(char) }
  }

  with_plain_apostrophes(caseless(tidy(kept)))
}

// Turkish pairs I with ı and İ with i, where other languages pair I with i. So all four are one.
fn caseless(text: Str) -> Text {
  unicode.name_key(unicode.upper(text)).replace("i\u{307}", "i")
}

pub fn with_plain_apostrophes(text: Str) -> Text {
  unicode.split_where(text, char => is_apostrophe(char)).join("'")
}

// Unicode counts the last row as letters, such as the Hawaiian ʻokina. The other shapes that
// NOTES.md lists become one of these in NFC, or in lower case.
pub fn is_apostrophe(char: Char) -> Bool {
  char is '\'' | '‘' | '’' | '\u{201b}' | '`' | '\u{b4}' | '\u{2032}' | '\u{ff07}'
    or char is '\u{2b9}' | '\u{2bb}'..='\u{2bf}' | '\u{2c8}' | '\u{a78c}'
}
