// Says which titles are the same, and where a title ends.
import unicode
import ./quotes { Closing, Style }
import ./spelling

// Returns a key to compare a title by, or a sentence that has titles in it. A sentence may leave
// out a title's double quotes, so the key has none.
pub fn key(text: Str) -> Text {
  spelling.fold_without(text, char => quotes.is_double_quote(char))
}

// Returns a line's title, and what follows the colon after it. That's none if no colon does.
// README.md gives this rule under "Titles with a colon".
pub fn cut(text: Str) -> (Str, Str?) {
  // A title that has a colon goes in double quotes, and only the outer pair is dropped.
  for style in Style.all {
    quoted = text.strip_prefix("{style.opening}") else continue
    (title, rest) = cut_at_outer_quote(quoted, style)
    if title.has(':') { return (title, after_colon(rest else "")) }
  }

  // A title with no colon keeps all its quotes.
  text.cut(':')
}

// Takes what follows a title's first quote, and cuts it at the quote that closes that one.
fn cut_at_outer_quote(quoted: Str, style: Style) -> (Str, Str?) {
  if quotes.find_closing(quoted) is some(closing)
      and (ends_title(closing, style) or has_cast_with_colon(closing.after)) {
    return (closing.before, closing.after)
  }

  // Some quote has no partner, so it needs the other style around it, as in “12" Single: Remix”.
  // Then the title ends at the first closing quote of its own style.
  quoted.cut_text("{style.closing}")
}

// The outer quotes are both straight or both curly, and the line's own colon comes next.
fn ends_title(closing: Closing, style: Style) -> Bool {
  closing.quote == style.closing and after_colon(closing.after) is not none
}

// A cast can't have a colon, and looking for a later quote would hide this one's dancers in the
// title, as with “Study: Water": Ana, “understudy”: Cleo. So the title ends here, and the line is
// refused. What's between the last two colons is taken for a cast if it closes no earlier quote.
fn has_cast_with_colon(rest: Str) -> Bool {
  (before_last_colon, _) = rest.cut_last(':')
  (_, some(between_colons)) = before_last_colon.cut_last(':') else return false
  quotes.find_closing(between_colons) is none
}

fn after_colon(text: Str) -> Str? { unicode.trim(text).strip_prefix(":") }
