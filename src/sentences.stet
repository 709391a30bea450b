// Reads the sentence of a rule or a request, such as "Tidal opens the second half".
import ./concert { Concert, Condition, Place, Relation, Section }
import ./titles

pub type Mistake =
  | no_title
  | unknown_wording(Text)
  | unknown_piece(Text)
  | same_piece
  | no_intermission
  | no_such_slot(slot_count: Int)
  | backward_slots
  | ambiguous

pub fn Mistake.message(self) -> Text {
  match self {
    :no_title => "expected a piece's title, and then where it goes, as in \"Tidal opens the show\""
    :unknown_wording(words) => "can't understand \"{words}\" (--help lists the wordings)"
    :unknown_piece(title) => "there's no piece called \"{title}\""
    :same_piece => "a piece can't be placed relative to itself"
    :no_intermission => "the show has no halves, since it has no intermission"
    :no_such_slot(slot_count) => "a slot has to be a number from 1 to {slot_count}"
    :backward_slots => "the lower slot has to come first"
    :ambiguous => "this can be read in two ways, so one of the pieces needs another title"
  }
}

type Action = stands | opens | closes

// A verb that starts with another one is listed before it.
table Verb | words: Str        | action: Action | is_wanted: Bool {
  is_not   | "is not "         | :stands        | false
  is_plain | "is "             | :stands        | true
  opens    | "opens "          | :opens         | true
  not_open | "does not open "  | :opens         | false
  closes   | "closes "         | :closes        | true
  no_close | "does not close " | :closes        | false
}

table words_for(relation: Relation) -> Str {
  :before       => "before "
  :after        => "after "
  :right_before => "right before "
  :right_after  => "right after "
  :next_to      => "next to "
}

// A title may have any words in it, so this tries each title that the sentence starts with.
pub fn read_condition(concert: Concert, sentence: Str) -> Condition {
  key = titles.key(sentence)
  var readings = List<Condition>(), mistake = Mistake.no_title, longest_title = 0
  for piece, each_piece in concert.pieces {
    title = titles.key(each_piece.title)
    rest = key.strip_prefix("{title} ") else continue
    reading = read_predicate(concert, piece, rest) catch e {
      if title.size > longest_title { (mistake, longest_title) = (e, title.size) }
      continue
    }

    readings.push(reading)
  }

  if readings.size > 1 { fail Mistake.ambiguous }
  readings.pop() else fail mistake
}

fn read_predicate(concert: Concert, piece: Int, words: Str) -> Condition {
  for verb in Verb.all {
    rest = words.strip_prefix(verb.words) else continue
    place: Place = match verb.action {
      :stands => read_place(concert, piece, rest)
      :opens => :opens(read_section(concert, rest))
      :closes => :closes(read_section(concert, rest))
    }

    return Condition { piece, place, is_wanted: verb.is_wanted }
  }

  fail Mistake.unknown_wording(words)
}

fn only(slot: Int) -> Place { :slots(slot, slot) }

fn read_place(concert: Concert, piece: Int, words: Str) -> Place {
  if words.strip_prefix("in slot ") is some(number) { return only(read_slot(concert, number)) }
  if words.strip_prefix("in slots ") is some(range) { return read_range(concert, range) }
  if words.strip_prefix("in ") is some(section) { return :within(read_section(concert, section)) }

  for relation in Relation.all {
    title = words.strip_prefix(words_for(relation)) else continue
    other = concert.pieces.find_where(each_piece => titles.key(each_piece.title) == title)
      else fail Mistake.unknown_piece(title)
    if other == piece { fail Mistake.same_piece }
    return :relative(relation, other)
  }

  fail Mistake.unknown_wording(words)
}

fn read_section(concert: Concert, words: Str) -> Section {
  section: Section = match words {
    "the show" => :show
    "the first half" => :first_half
    "the second half" => :second_half
    else => fail Mistake.unknown_wording(words)
  }

  if concert.bounds(section) is none { fail Mistake.no_intermission }
  section
}

fn read_range(concert: Concert, words: Str) -> Place {
  (from, some(to)) = words.cut_text(" to ") else fail Mistake.unknown_wording(words)
  (first, last) = (read_slot(concert, from), read_slot(concert, to))
  if first > last { fail Mistake.backward_slots }
  :slots(first, last)
}

// People count slots from 1.
fn read_slot(concert: Concert, digits: Str) -> Int {
  if digits.to_int() is some(number) and 1 <= number <= concert.pieces.size { return number - 1 }
  fail Mistake.no_such_slot(concert.pieces.size)
}
