// Compares names and titles as people type them. A dancer who was taken for two people could be
// put in consecutive pieces, so differences that a reader wouldn't notice mustn't count.
import unicode

// Returns the text with one space between its words, and none around them.
pub fn tidy(text: Str) -> Text { unicode.words(text).join(" ") }

// Returns a key that ignores case, spacing, invisible characters, double quotes and the shape of an
// apostrophe.
pub fn key(name: Str) -> Text {
  var visible = ""
  for char in name.chars {
    if not (unicode.is_default_ignorable(char) or char is '"' | '“' | '”') {
      visible.push_char(char)
    }
  }

  unicode.name_key(tidy(visible)).replace("’", "'")
}

expect key(" Ana \u{a0} MARÍA\t") == key("ana mari\u{301}a")
expect key("O’Neil\u{200b}") == key("O'Neil")
expect key("\"Study: Water\"") == key("Study: Water") and key("“Bo” Lee") == key("Bo Lee")
expect key("Ana") != key("Anna") and key("Jose") != key("José")
