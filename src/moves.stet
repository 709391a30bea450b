// Decides which piece may run next, from the set of pieces that have run and the last of them. The
// casts and the rules are worked out into sets once, since counting asks millions of times.
import ./concert { Concert }
import ./piece_set { PieceSet }

pub type Moves {
  intermission: Int?,
  fits_slot: List<PieceSet>,   // By slot, the pieces that may take it.
  may_follow: List<PieceSet>,  // By piece, those that may run straight after it.
  // By a set's bits, those that may follow all of it at a distance.
  may_come_later: List<PieceSet>,
}

pub fn Moves.of(concert: Concert) -> Moves {
  size = concert.pieces.size
  distant = List.filled_by(size, piece => followers(concert, piece, false))
  Moves {
    intermission: concert.intermission,
    fits_slot: List.filled_by(size, slot => pieces_for_slot(concert, slot)),
    may_follow: List.filled_by(size, piece => followers(concert, piece, true)),
    may_come_later: List.filled_by(1 << size, bits => in_common(distant, PieceSet.of(bits))),
  }
}

fn pieces_for_slot(concert: Concert, slot: Int) -> PieceSet {
  PieceSet.matching(concert.pieces.size, piece => concert.may_take(piece, slot))
}

fn followers(concert: Concert, piece: Int, is_adjacent: Bool) -> PieceSet {
  require 0 <= piece < concert.pieces.size

  PieceSet.matching(concert.pieces.size, later => concert.may_precede(piece, later, is_adjacent))
}

// Returns the pieces that are in each of the chosen sets.
fn in_common(sets: [PieceSet], chosen: PieceSet) -> PieceSet {
  var common = PieceSet.full()
  for index, set in sets {
    if chosen.has(index) { common = common.intersection(set) }
  }

  common
}

// The number of pieces, which is also the number of slots.
pub fn Moves.size(self) -> Int { @fits_slot.size }

// Returns the pieces that may run after those in `done`. If none has run, `last` is ignored.
pub inline fn Moves.choices(self, done: PieceSet, last: Int) -> PieceSet {
  slot = done.size()
  if slot >= @size() { return PieceSet {} }
  free = @fits_slot[slot].difference(done)
  if slot == 0 or @intermission == slot { return free.intersection(@may_come_later[done.bits]) }
  free.intersection(@may_follow[last]).intersection(@may_come_later[done.minus(last).bits])
}
