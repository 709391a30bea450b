// Decides which piece may run next, from the set of pieces that have run and the last of them. The
// casts and the rules are worked out into sets once, since counting asks millions of times.
import ./concert { Concert }
import ./piece_set { PieceSet }

// Each list has a set for each slot, or for each piece that might run next.
pub type Moves {
  intermission: Int?,
  fits_slot: List<PieceSet>,
  not_just_before: List<PieceSet>,  // The pieces that it can't follow back to back.
  not_well_before: List<PieceSet>,  // The pieces that it can't follow at a distance.
}

pub fn Moves.of(concert: Concert) -> Moves {
  size = concert.pieces.size
  Moves {
    intermission: concert.intermission,
    fits_slot: List.filled_by(size, slot => pieces_for_slot(concert, slot)),
    not_just_before: List.filled_by(size, piece => barred_before(concert, piece, true)),
    not_well_before: List.filled_by(size, piece => barred_before(concert, piece, false)),
  }
}

fn pieces_for_slot(concert: Concert, slot: Int) -> PieceSet {
  PieceSet.matching(concert.pieces.size, piece => concert.may_take(piece, slot))
}

fn barred_before(concert: Concert, piece: Int, is_adjacent: Bool) -> PieceSet {
  require 0 <= piece < concert.pieces.size

  PieceSet.matching(
    concert.pieces.size,
    earlier => not concert.may_precede(earlier, piece, is_adjacent),
  )
}

// The number of pieces, which is also the number of slots.
pub fn Moves.size(self) -> Int { @fits_slot.size }

// Whether `next` may run after the pieces in `done`. If there aren't any, `last` is ignored.
pub fn Moves.allows(self, done: PieceSet, last: Int, next: Int) -> Bool {
  slot = done.size()
  if done.has(next) or not @fits_slot[slot].has(next) { return false }
  if slot == 0 or @intermission == slot { return not done.overlaps(@not_well_before[next]) }
  not @not_just_before[next].has(last) and not done.minus(last).overlaps(@not_well_before[next])
}
