// Shows that the sets in Moves say the same as `works_so_far`. The step between them is that an
// order works just when each piece may take its slot, and each pair may run in its order.
part of moves

spec fn is_for_slot(concert: Concert, slot: Int, set: PieceSet) -> Bool {
  every piece in 0..max_pieces {
    set.has(piece) == (piece < concert.pieces.size and concert.may_take(piece, slot))
  }
}

spec fn are_followers(concert: Concert, piece: Int, is_adjacent: Bool, set: PieceSet) -> Bool {
  0 <= piece < concert.pieces.size and every later in 0..concert.pieces.size {
    set.has(later) == concert.may_precede(piece, later, is_adjacent)
  }
}

spec fn come_later(concert: Concert, done: PieceSet, set: PieceSet) -> Bool {
  every later in 0..concert.pieces.size {
    set.has(later) == every piece in 0..concert.pieces.size {
      not done.has(piece) or concert.may_precede(piece, later, false)
    }
  }
}

pub proof fn set_of_order(concert: Concert, order: [Int]) {
  require has_no_repeat(concert, order)
  claim every piece in 0..max_pieces { set_of(order).has(piece) == order.has(piece) }
  claim set_of(order).size() == order.size
  claim set_of(order).bits < 1 << concert.pieces.size

  if order.size > 0 { set_of_order(concert, order[..order.size - 1]) }
}

proof fn choices_by_pairs(moves: Moves, done: PieceSet, last: Int, next: Int) {
  require done.bits < 1 << moves.size(), done.size() < moves.size()
  require 0 <= last < moves.size(), 0 <= next < moves.size(), done.size() == 0 or done.has(last)

  spec slot = done.size()
  claim moves.choices(done, last).has(next)
    == (not done.has(next)
      and moves.concert.may_take(next, slot)
      and every piece in 0..moves.size() {
        not done.has(piece)
          or moves.concert.may_precede(piece, next, piece == last and moves.intermission != slot)
      })

  // Apart from the last piece when there's no break, all that has run is at a distance.
  spec distant = if slot == 0 or moves.intermission == slot { done } else { done.minus(last) }
  prove come_later(moves.concert, distant, moves.may_come_later[distant.bits])
}

proof fn extends_by_pairs(concert: Concert, start: [Int], next: Int) {
  require works_so_far(concert, start), start.size < concert.pieces.size
  require 0 <= next < concert.pieces.size
  claim works_so_far(concert, start + [next])
    == (not start.has(next) and concert.may_take(next, start.size) and every slot in 0..start.size {
      concert.may_precede(start[slot], next, back_to_back(concert, slot, start.size))
    })
}
