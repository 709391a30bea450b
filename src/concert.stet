// A concert, and what it means for a running order to work. A piece is named by its position in
// `Concert.pieces`, an order is a list of those, and slots are counted from 0.

pub const max_pieces = 16

// The cast holds a key for each dancer, so that two spellings of one name are equal.
pub data Piece { title: Text, cast: Set<Text> }

// How one piece may stand to another.
pub type Relation = before | after | right_before | right_after | next_to

// Whether a piece stands in this relation to another, given whether it's the earlier of the two,
// and whether they run back to back.
pub table holds(relation: Relation, is_earlier: Bool, is_adjacent: Bool) -> Bool {
  :before       | true  | _    => true
  :after        | false | _    => true
  :right_before | true  | true => true
  :right_after  | false | true => true
  :next_to      | _     | true => true
  _             | _     | _    => false
}

pub type Section = show | first_half | second_half

// A place in a half isn't kept as slots, so that it follows the intermission if that's moved.
pub type Place =
  | slots(first: Int, last: Int)
  | opens(Section)
  | closes(Section)
  | within(Section)
  | relative(Relation, other: Int)

// Says where a piece has to be, or where it mustn't be. Rules and requests are both conditions.
pub data Condition { piece: Int, place: Place, is_wanted: Bool = true }

pub data Concert {
  pieces: List<Piece>,
  intermission: Int?,  // The number of pieces before it.
  rules: List<Condition>,
} where 1 <= pieces.size <= max_pieces

// Returns the same concert with more conditions to meet.
pub fn Concert.with_rules(self, more: [Condition]) -> Concert {
  Concert { ..self, rules: @rules + more }
}

// Returns the same concert without the rules from `start` up to `end`.
pub fn Concert.without_rules(self, start: Int, end: Int) -> Concert {
  require 0 <= start <= end <= @rules.size

  Concert { ..self, rules: @rules[..start] + @rules[end..] }
}

pub fn Concert.with_intermission(self, after: Int) -> Concert {
  Concert { ..self, intermission: after }
}

// Returns the same concert with nobody in it, whose orders are the lineups that keep the rules.
pub fn Concert.without_casts(self) -> Concert {
  Concert { ..self, pieces: @pieces.map(piece => Piece { title: piece.title, cast: Set() }) }
}

// Whether the rules let a piece take a slot, wherever the others are.
pub fn Concert.may_take(self, piece: Int, slot: Int) -> Bool {
  @rules.all(rule => rule.lets_take(self, piece, slot))
}

// Whether the casts and the rules let one piece run before another, either back to back or not.
pub fn Concert.may_precede(self, earlier: Int, later: Int, is_adjacent: Bool) -> Bool {
  require 0 <= earlier < @pieces.size, 0 <= later < @pieces.size

  if is_adjacent and @pieces[earlier].cast.has_any(@pieces[later].cast) { return false }
  @rules.all(rule => rule.lets_precede(earlier, later, is_adjacent))
}

// Returns a section's first slot, and the one after its last. Without an intermission, a show has
// no halves.
pub fn Concert.bounds(self, section: Section) -> (Int, Int)? {
  match section {
    :show => (0, @pieces.size)
    :first_half => (0, try @intermission)
    :second_half => (try @intermission, @pieces.size)
  }
}

fn Condition.lets_take(self, concert: Concert, piece: Int, slot: Int) -> Bool {
  is_there = match @place {
    :slots(first, last) => first <= slot <= last
    :opens(section) => concert.bounds(section) is some((start, _)) and slot == start
    // The first test keeps the sum from overflowing, which the proof of the choices needs.
    :closes(section) => concert.bounds(section) is some((_, end)) and slot < end and slot + 1 == end
    :within(section) => concert.bounds(section) is some((start, end)) and start <= slot < end
    :relative(_, _) => return true
  }

  piece != @piece or is_there == @is_wanted
}

fn Condition.lets_precede(self, earlier: Int, later: Int, is_adjacent: Bool) -> Bool {
  :relative(relation, other) = @place else return true
  if @piece == earlier and other == later {
    return holds(relation, true, is_adjacent) == @is_wanted
  }

  if @piece == later and other == earlier {
    return holds(relation, false, is_adjacent) == @is_wanted
  }

  true
}
