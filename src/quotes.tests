// Returns what's quoted, given all that follows the opening quote.
fn quotation(text: Str) -> Str? { find_closing(text)?.before }

test "a quotation ends at the first quote that closes no pair within it" {
  expect find_closing("On “Maze” 2\": Ana")
    == Closing { before: "On “Maze” 2", quote: '"', after: ": Ana" }
  expect quotation(`On “Maze" 2” Ana”`) == `On “Maze" 2`
  expect quotation(each("", "Maze", `On "Maze"`)) is none
}

test "a straight quote faces the word that it touches, or else the punctuation" {
  pair = each(`"Maze"`, `("Maze")`, `"...Why?"`, `""Maze""`)
  title = "{each("", "On ")}{pair} 2"
  expect quotation("{title}\" Ana") == title
}

test "a straight quote closes before a colon, or at the end" {
  expect quotation("Maze \"{each("", ":", " : Ana")}") == "Maze "
}

test "a quote that faces neither way opens a pair only if a straight one closes it in time" {
  expect quotation(`On"Maze"Again": Ana`) == `On"Maze"Again`
  expect quotation(each(`On"Maze`, `On"Maze: Ana"Bo"`, `On"Maze” Again"`)) == "On"
}
