// Compares names and titles as people type them. A dancer who was taken for two people could be
// put in consecutive pieces, so differences that a reader wouldn't notice mustn't count.
import unicode

// Returns the text with one space between its words, and none around them.
pub fn tidy(text: Str) -> Text { unicode.words(text).join(" ") }

// Returns a key that ignores case, spacing, invisible characters, double quotes and the shape of an
// apostrophe.
pub fn key(name: Str) -> Text {
  var visible = ""
  for char in name.chars {
    if not (unicode.is_default_ignorable(char) or char is '"' | '“' | '”') {
      visible.push_char(char)
    }
  }

  unicode.name_key(tidy(visible)).replace("’", "'").replace("‘", "'")
}

// A cast may end with a period, which mustn't make its last dancer someone else.
pub fn dancer_key(name: Str) -> Text { key(name).trim_chars(ascii_set(". ")) }

// Taking "Ana + Ben" or "Ben (lead)" for a new dancer would hide Ben's costume change. There are
// too many ways to write those to list them, so this lists the marks that a name may have.
pub fn is_one_name(name: Str) -> Bool {
  not name.has('\t') and key(name).words().all(word => is_part_of_a_name(word))
}

fn is_part_of_a_name(word: Str) -> Bool {
  marks = word.char_list().filter(char => unicode.is_punctuation_or_symbol(char))
  word != "and"
    and marks.size < word.char_count()
    and marks.all(mark => mark is '-' | '\'' | '.' | '_' | '·' | '・')
}

expect key(" Ana \u{a0} MARÍA\t") == key("ana mari\u{301}a")
expect key("O’Neil\u{200b}") == key("O'Neil")
expect key("\"Study: Water\"") == key("Study: Water") and key("“Bo” Lee") == key("Bo Lee")
expect key("Ana") != key("Anna") and key("Jose") != key("José")
