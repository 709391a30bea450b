// Helpers for the tests of files that are refused. The messages are typed here again, and not
// shared with the program, so that a slip in one is noticed.
import ./plan

pub const expected_piece = "expected \"piece TITLE: DANCER, DANCER\""
pub const expected_roster = "expected \"roster: DANCER, DANCER\""
pub const expected_request = "expected \"request CHOREOGRAPHER: SENTENCE\""
pub const no_halves = "the show has no halves, since it has no intermission"
pub const too_many_pieces = "a concert can have at most 16 pieces"
pub const unmatched_quote = "a name has an unmatched quote: write each name without a comma in it"

pub const second_colon =
  "this line has a second colon: put the title in double quotes, or take out the note"

pub fn not_one_name(name: Str) -> Text {
  "\"{name}\" doesn't look like one name: list only names, with commas between them"
}

pub fn twice_in_cast(name: Str) -> Text { "\"{name}\" is in this cast twice" }
pub fn twice_on_roster(name: Str) -> Text { "\"{name}\" is on the roster twice" }
pub fn not_on_roster(name: Str) -> Text { "\"{name}\" isn't on the roster" }

pub fn part_of_a_title(label: Str) -> Text {
  "\"{label}\" may be part of a title: {expected_request}"
}

// Returns the error for some lines that follow two good ones.
pub fn error_in(lines: Str) -> Text { error_in_file("piece A: Ana\npiece B: Ben\n{lines}") }

pub fn error_in_file(text: Str) -> Text {
  _ = plan.parse(text) catch e {
    return "{e.line_number else panic("the error has no line")}: {e.message}"
  }

  "no error"
}
