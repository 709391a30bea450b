// Finds the end of a title that's in double quotes, and may have pairs of them inside it.
import unicode

// Takes what follows a title's opening quote, and cuts it at the closing one.
pub fn cut_at_partner(quoted: Str, closing: Str) -> (Str, Str?) {
  if cut_at_closing(quoted) is some((title, rest)) {
    is_like_opening = quoted[title.size..].starts_with(closing)
    if is_like_opening and unicode.trim(rest).starts_with(":") { return (title, rest) }

    // What's between the last two colons closes no earlier quote, so it's part of a cast, as in
    // “Study: Water": Ana, “understudy”: Cleo.
    if rest.cut_last(':').0.cut_last(':').1 is some(cast) and cut_at_closing(cast) is none {
      return (title, rest)
    }
  }

  // The quotes aren't in pairs, as in “12" Single: Remix”.
  quoted.cut_text(closing)
}

// Cuts the text at the first quote that closes no pair within it.
fn cut_at_closing(text: Str) -> (Str, Str)? {
  var depth = 0, previous = ' ', unclear: (Str, Str)? = none
  for (at, char) in unicode.char_indices(text) {
    // A quote that faces neither way opens a pair only if another straight one closes it before any
    // colon. That colon could be the start of the cast.
    if unclear is not none and char is ':' | '”' { break }
    (before, after) = (text[..at], text[at + char.utf8_size()..])
    faces = facing(previous, char, after)
    match faces {
      :no_quote => {}
      :opens => depth += 1
      :closes if depth == 0 => return (before, after)
      :unclear if depth == 0 => (depth, unclear) = (1, (before, after))
      :closes | :unclear => depth -= 1
    }

    if depth == 0 { unclear = none }
    previous = if faces is :opens { ' ' } else { char }  // It too comes before a word.
  }

  unclear
}

type Facing = no_quote | opens | closes | unclear

fn facing(previous: Char, char: Char, after: Str) -> Facing {
  match char {
    '“' => :opens
    '”' => :closes
    '"' => straight_facing(previous, after)
    else => :no_quote
  }
}

// A straight quote leans on the words that it quotes.
fn straight_facing(previous: Char, after: Str) -> Facing {
  if unicode.trim(after).starts_with(":") { return :closes }
  (next, _) = after.decode_char(0) else return :closes
  if pull(previous) == pull(next) { return :unclear }
  if pull(previous) < pull(next) { :opens } else { :closes }
}

fn pull(char: Char) -> Int {
  if char.is_space() { 0 } else if unicode.is_punctuation_or_symbol(char) { 1 } else { 2 }
}
