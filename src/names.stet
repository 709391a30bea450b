// Compares names and titles as people type them. A dancer who was taken for two people could be
// put in consecutive pieces, so differences that a reader wouldn't notice mustn't count.
import unicode
import ./quotes { is_double_quote }

// Returns the text with one space between its words, and none around them.
pub fn tidy(text: Str) -> Text { unicode.words(text).join(" ") }

// Returns a key that ignores case, spacing, invisible characters, double quotes and the shape of an
// apostrophe.
pub fn key(name: Str) -> Text {
  var visible = ""
  for char in name.chars {
    if not (unicode.is_default_ignorable(char) or is_double_quote(char)) { visible.push_char(char) }
  }

  unicode.split_where(caseless(tidy(visible)), char => is_apostrophe(char)).join("'")
}

// Turkish pairs I with ı and İ with i, where other languages pair I with i. So all four are one.
fn caseless(text: Str) -> Text {
  unicode.name_key(unicode.upper(text)).replace("i\u{307}", "i")
}

// Unicode counts the last row as letters, such as the Hawaiian ʻokina.
fn is_apostrophe(char: Char) -> Bool {
  char is '‘' | '’' | '\u{201b}' | '`' | '\u{b4}' | '\u{2032}' | '\u{ff07}'
    or char is '\u{2b9}' | '\u{2bb}'..='\u{2bf}' | '\u{2c8}' | '\u{a78c}'
}

// A dancer is known by the words of her name, so "J.R. Lee" is "J. R. Lee", but "Dan A." isn't
// "Dana".
pub fn dancer_key(name: Str) -> Text {
  // Quotes go first, since `key` drops a double one, and NFKC turns ´ into a space and an accent.
  // NFC finds the ´ that a Greek keyboard types, as `key` does.
  composed = unicode.nfc(name)
  parts = unicode.split_where(composed, char => is_double_quote(char) or is_apostrophe(char))
  spelled = key(unicode.nfkc(parts.join(" ")))  // A Japanese keyboard may type "Ana" as "Ａｎａ".
  words = unicode.split_where(spelled, char => char == ' ' or is_mark(char))
  words.filter(word => not word.is_empty()).join(" ")
}

// Taking "Ana + Ben" or "Ben (lead)" for a new dancer would hide Ben's costume change. There are
// too many ways to write those to list them, so this lists what a name may have.
pub fn is_one_name(name: Str) -> Bool {
  not name.has('\t')
    and key(name).words().all(word => is_part_of_a_name(word))
    and not dancer_key(name).words().has("and")
}

// Taking the end of "Ben Lee, Jr." for a dancer would keep every junior's pieces apart.
pub fn is_generation(name: Str) -> Bool {
  dancer_key(name) is "jr" | "jnr" | "sr" | "snr" | "ii" | "iii" | "iv"
}

// Taking each half of "Smith, Ana" for a dancer would keep every Smith's pieces apart.
pub fn has_unmatched_quote(name: Str) -> Bool {
  name.char_list().count(char => is_double_quote(char)) % 2 == 1
}

fn is_part_of_a_name(word: Str) -> Bool {
  chars = word.char_list()
  chars.any(char => is_spelling(char)) and chars.all(char => is_spelling(char) or is_mark(char))
}

fn is_spelling(char: Char) -> Bool {
  unicode.is_letter(char)
    or unicode.category(char) is :nonspacing_mark | :spacing_mark | :decimal_number | :letter_number
}

fn is_mark(char: Char) -> Bool { char is '-' | '\'' | '.' | '_' | '·' | '・' }

expect key(" Ana \u{a0} MARÍA\t") == key("ana mari\u{301}a")
expect key("O’Neil\u{200b}") == key("O'Neil")
expect key("\"Study: Water\"") == key("Study: Water") and key("“Bo” Lee") == key("Bo Lee")
expect key("Ana") != key("Anna") and key("Jose") != key("José")
