// Says what a dancer's name may be, and which names are the same dancer. One who was taken for two
// people could be put in consecutive pieces.
import unicode
import ./quotes { is_double_quote }
import ./spelling { is_apostrophe }

// A dancer is known by the words of her name, which any mark ends. So "J.R. Lee" is "J. R. Lee",
// but "Dan A." isn't "Dana".
pub fn dancer_key(name: Str) -> Text {
  words = unicode.split_where(spelling.fold(narrowed(name)), char => char == ' ' or is_mark(char))
  words.filter(word => not word.is_empty()).join(" ")
}

// A Japanese keyboard may type "Ana" as "Ａｎａ". NFKC mends that, but would turn ´ into a space
// and an accent, so apostrophes are made plain first. NFC finds the ´ that a Greek keyboard types.
fn narrowed(name: Str) -> Text {
  unicode.nfkc(spelling.with_plain_apostrophes(unicode.nfc(name)))
}

// Taking "Ana + Ben" or "Ben (lead)" for a new dancer would hide Ben's costume change. There are
// too many ways to write those to list them, so this lists what a name may have. It looks at the
// name before it's narrowed, which would pass the footnote in "Ana¹" as a digit.
pub fn is_one_name(name: Str) -> Bool {
  not name.has('\t')
    and spelling.fold(name).words().all(word => is_part_of_a_name(word))
    and not dancer_key(name).words().has("and")
}

// Taking the end of "Ben Lee, Jr." for a dancer would keep every junior's pieces apart.
pub fn is_generation(key: Str) -> Bool { key is "jr" | "jnr" | "sr" | "snr" | "ii" | "iii" | "iv" }

// Taking each half of "Smith, Ana" for a dancer would keep every Smith's pieces apart.
pub fn has_unmatched_quote(name: Str) -> Bool {
  name.char_list().count(char => is_double_quote(char)) % 2 == 1
}

// No mark may stand alone, as in "Ben - lead", but for the quotes in `Ana " Bo " Lee`.
fn is_part_of_a_name(word: Str) -> Bool {
  chars = word.char_list()
  chars.all(char => is_spelling(char) or is_mark(char))
    and (chars.any(char => is_spelling(char)) or chars.all(char => is_double_quote(char)))
}

fn is_spelling(char: Char) -> Bool {
  unicode.is_letter(char)
    or unicode.category(char) is :nonspacing_mark | :spacing_mark | :decimal_number | :letter_number
}

fn is_mark(char: Char) -> Bool {
  char is '-' | '.' | '_' | '·' | '・' or is_apostrophe(char) or is_double_quote(char)
}
