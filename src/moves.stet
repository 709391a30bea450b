// Decides which piece may run next, from the set of pieces that have run and the last of them. The
// casts and the rules are worked out into sets once, since counting asks millions of times.
import ./concert { Concert, max_pieces }
import ./meaning { back_to_back, has_no_repeat, meets, works_so_far }
import ./piece_set { PieceSet }

part proofs/moves

pub type Moves {
  pub readonly concert: ProofOnly<Concert>,
  intermission: Int?,
  fits_slot: List<PieceSet>,   // By slot, the pieces that may take it.
  may_follow: List<PieceSet>,  // By piece, those that may run straight after it.
  // By a set's bits, those that may follow all of it at a distance.
  may_come_later: List<PieceSet>,
}
  claim @intermission == @concert.intermission
  claim @fits_slot.size == @concert.pieces.size and @may_follow.size == @concert.pieces.size
  claim @may_come_later.size == 1 << @concert.pieces.size
  claim every slot, set in @fits_slot { is_for_slot(@concert, slot, set) }
  claim every piece, set in @may_follow { are_followers(@concert, piece, true, set) }
  claim every bits, set in @may_come_later { come_later(@concert, PieceSet.of(bits), set) }

pub fn Moves.of(concert: Concert) -> Moves {
  claim identical(result.concert, concert)

  size = concert.pieces.size
  distant = List.filled_by(size, piece => followers(concert, piece, false))
  Moves {
    concert: proof_only(concert),
    intermission: concert.intermission,
    fits_slot: List.filled_by(size, slot => pieces_for_slot(concert, slot)),
    may_follow: List.filled_by(size, piece => followers(concert, piece, true)),
    may_come_later: List.filled_by(1 << size, bits => in_common(distant, PieceSet.of(bits))),
  }
}

fn pieces_for_slot(concert: Concert, slot: Int) -> PieceSet {
  claim is_for_slot(concert, slot, result)

  PieceSet.matching(concert.pieces.size, piece => concert.may_take(piece, slot))
}

fn followers(concert: Concert, piece: Int, is_adjacent: Bool) -> PieceSet {
  require 0 <= piece < concert.pieces.size
  claim are_followers(concert, piece, is_adjacent, result)

  PieceSet.matching(concert.pieces.size, later => concert.may_precede(piece, later, is_adjacent))
}

// Returns the pieces that are in each of the chosen sets.
fn in_common(sets: [PieceSet], chosen: PieceSet) -> PieceSet {
  require sets.size <= max_pieces
  claim every piece in 0..max_pieces {
    result.has(piece) == every index, set in sets { not chosen.has(index) or set.has(piece) }
  }

  var common = PieceSet.full()
  for index, set in sets {
    if chosen.has(index) { common = common.intersection(set) }
  }

  common
}

// The number of pieces, which is also the number of slots.
pub fn Moves.size(self) -> Int { @fits_slot.size }

// Returns the pieces that may run after those in `done`. If none has run, `last` is ignored.
pub inline fn Moves.choices(self, done: PieceSet, last: Int) -> PieceSet {
  proved require done.bits < 1 << @size(), 0 <= last < @size()
  claim never panics
  claim every next in 0..max_pieces {
    if result.has(next) {
      next < @size() and done.size() < @size() and not done.has(next)
    }
  }

  slot = done.size()
  if slot >= @size() { return PieceSet {} }
  free = @fits_slot[slot].difference(done)
  if slot == 0 or @intermission == slot { return free.intersection(@may_come_later[done.bits]) }
  free.intersection(@may_follow[last]).intersection(@may_come_later[done.minus(last).bits])
}

// Returns the set of an order's pieces.
pub spec fn set_of(order: [Int]) -> PieceSet {
  last = order.last() else return PieceSet {}
  before = set_of(order[..order.size - 1])
  if 0 <= last < max_pieces { before.plus(last) } else { before }
}

pub spec fn last_of(order: [Int]) -> Int { order.last() else 0 }

// After any faultless start, the choices are exactly the pieces that keep it faultless.
pub proof fn choices_are_exact(moves: Moves, start: [Int], next: Int) {
  require works_so_far(moves.concert, start), start.size < moves.size(), 0 <= next < moves.size()
  claim moves.choices(set_of(start), last_of(start)).has(next)
    == works_so_far(moves.concert, start + [next])

  set_of_order(moves.concert, start)
  choices_by_pairs(moves, set_of(start), last_of(start), next)
  extends_by_pairs(moves.concert, start, next)

  // The pieces that have run are those in the start's slots, and only its last can be adjacent.
  prove every slot in 0..start.size {
    set_of(start).has(start[slot])
      and back_to_back(moves.concert, slot, start.size)
        == (start[slot] == last_of(start) and moves.intermission != start.size)
  }
}
