// Double quotes: which characters they are, and how they pair up in a text.
import unicode

// Only a straight quote may either open or close.
pub table Style | opening: Char | closing: Char {
  straight      | '"'           | '"'
  curly         | '“'           | '”'
}

pub fn is_double_quote(char: Char) -> Bool {
  Style.all.any(style => char == style.opening or char == style.closing)
}

// A quote that ends a quotation, with the text on each side of it.
pub data Closing { before: Str, quote: Char, after: Str }

// Takes what follows an opening quote, and finds the first quote that closes no pair within it. The
// two quotes of a pair needn't be of one style.
pub fn find_closing(text: Str) -> Closing? {
  var open_pairs = 0
  var previous: Char? = none  // It's none at the start of a quotation.

  // A quote that faces neither way is taken to open a pair, but only if another straight one closes
  // it before any colon, which could be the start of a cast. Otherwise it was the closing quote.
  var doubtful: Closing? = none
  for (at, char) in unicode.char_indices(text) {
    if doubtful is not none and (char == ':' or char == Style.curly.closing) { break }
    if not is_double_quote(char) {
      previous = char
      continue
    }

    here = Closing { before: text[..at], quote: char, after: text[at + char.utf8_size()..] }
    faces = facing(previous, char, here.after)
    match faces {
      :opens => open_pairs += 1
      :closes if open_pairs == 0 => return here
      :neither if open_pairs == 0 => (open_pairs, doubtful) = (1, here)
      :closes | :neither => open_pairs -= 1
    }

    if open_pairs == 0 { doubtful = none }
    previous = if faces is :opens { none } else { char }
  }

  doubtful
}

type Facing = opens | closes | neither

fn facing(previous: Char?, quote: Char, after: Str) -> Facing {
  if quote == Style.curly.opening { return :opens }
  if quote == Style.curly.closing or unicode.trim(after).starts_with(":") { return :closes }
  (next, _) = after.decode_char(0) else return :closes
  straight_facing(Neighbor.of(previous), Neighbor.of(next))
}

// What a quote touches on one side.
type Neighbor = nothing | punctuation | word

fn Neighbor.of(char: Char?) -> Neighbor {
  if char is not some(touched) or touched.is_space() { return :nothing }
  if unicode.is_punctuation_or_symbol(touched) { :punctuation } else { :word }
}

// A straight quote faces the word that it touches, or else the punctuation.
table straight_facing(left: Neighbor, right: Neighbor) -> Facing {
  :nothing or :punctuation | :word                    => :opens    // ("Maze
  :nothing                 | :punctuation             => :opens    // On "...And Then
  :word                    | :nothing or :punctuation => :closes   // Maze", Part 2
  :punctuation             | :nothing                 => :closes   // Why?" Again
  _                        | _                        => :neither  // On"Maze
}
