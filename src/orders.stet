// Counts a concert's orders without listing them. Sixteen pieces have some 21 trillion orders, but
// how one can go on depends only on which pieces have run and which ran last. So it's enough to
// count the ways to finish from each of those half a million states.
import ./concert { Concert, max_pieces }
import ./meaning { cell_count, cell_from, count_from, is_square, order_count, works, works_so_far }
import ./moves { Moves, choices_are_exact, last_of, set_of, set_of_order }
import ./piece_set { PieceSet }

part grid, proofs/orders, proofs/grid

pub type Count = Int where 0 <= it <= 20_922_789_888_000  // This is the factorial of 16.
type ByPiece = [Count; max_pieces]

pub type Orders {
  moves: Moves,
  // The ways to finish, by the bits of the set that has run, and then by the last piece.
  endings: List<ByPiece>,
}
  claim @endings.size == 1 << @moves.size()
  claim every bits, counts in @endings { are_endings(@moves, PieceSet.of(bits), counts) }

pub spec fn Orders.concert(self) -> Concert { @moves.concert }

pub fn Orders.of(concert: Concert) -> Orders {
  claim identical(result.concert(), concert)

  moves = Moves.of(concert)
  size = moves.size()
  var endings = List<ByPiece>.filled(1 << size, [0; max_pieces])

  for bits in reverse 0..endings.size {
    // Adding a piece to a set makes its bits larger, so each set needs only those already counted.
    invariant every later in bits..endings.size {
      are_endings(moves, PieceSet.of(later), endings[later])
    }

    endings[bits] = count_endings(moves, endings, PieceSet.of(bits))
  }

  Orders { moves, endings }
}

// Returns the ways to finish from a set, for each of its pieces that might have run last.
fn count_endings(moves: Moves, endings: [ByPiece], done: PieceSet) -> ByPiece {
  proved require endings.size == 1 << moves.size() and done.bits < endings.size
  proved require every later in done.bits + 1..endings.size {
    are_endings(moves, PieceSet.of(later), endings[later])
  }

  claim are_endings(moves, done, result)

  if done.size() == moves.size() { return [1; max_pieces] }
  var onward: ByPiece = [0; max_pieces], counts: ByPiece = [0; max_pieces]
  for next in 0..moves.size() { onward[next] = endings[done.plus(next).bits][next] }
  prove every next in 0..moves.size() {
    if not done.has(next) { onward[next] == endings_of(moves, done.plus(next), next) }
  }

  for last in 0..moves.size() {
    invariant every other in 0..last {
      if is_state(moves, done, other) { counts[other] == endings_of(moves, done, other) }
    }

    if done.bits == 0 or done.has(last) {
      proof sum_of_choices(moves, done, last, onward, max_pieces)
      counts[last] = sum_of(onward, moves.choices(done, last))
    }
  }

  counts
}

// Counting spends most of its time here. Masking in place of an `if` lets the loop use vectors.
fn sum_of(counts: ByPiece, chosen: PieceSet) -> Int {
  claim result == chosen_sum(counts, chosen, max_pieces)

  var sum = 0
  for piece in 0..max_pieces { sum += counts[piece] & -((Int(chosen.bits) >> piece) & 1) }

  sum
}

pub fn Orders.total(self) -> Int {
  claim result == order_count(@concert())
  claim result == endings_of(@moves, PieceSet {}, 0)

  proof endings_are_exact(@moves, [])

  @endings[0][0]
}

// Returns the number of orders that work.
pub fn count(concert: Concert) -> Int {
  claim result == order_count(concert)

  Orders.of(concert).total()
}

// Returns the order that has this rank, from 0, among all those that work in dictionary order.
pub fn Orders.at(self, rank: Int) -> List<Int> {
  require 0 <= rank < @total()
  claim works(@concert(), result)

  var order = List<Int>(), done = PieceSet {}, last = 0, rest = rank
  for slot in 0..@moves.size() {
    invariant order.size == slot and works_so_far(@concert(), order)
    invariant done == set_of(order) and last == last_of(order)

    proof start_is_a_state(@moves, order)
    (last, rest) = @branch(done, last, rest)
    proof one_more(@moves, order, last)
    done = done.plus(last)
    order.push(last)
  }

  order
}

// Returns the piece that starts the ending of this rank, and the ending's rank among that piece's.
fn Orders.branch(self, done: PieceSet, last: Int, rank: Int) -> (Int, Int) {
  proved require is_state(@moves, done, last) and done.size() < @moves.size()
  proved require 0 <= rank < endings_of(@moves, done, last)
  claim never panics
  claim may_move(@moves, done, last, result.0)
  claim 0 <= result.1 < endings_of(@moves, done.plus(result.0), result.0)

  choices = @moves.choices(done, last)
  var rest = rank
  for next in 0..@moves.size() {
    invariant 0 <= rest and rest == rank - endings_below(@moves, done, last, next)

    if not choices.has(next) { continue }
    ways = @endings[done.plus(next).bits][next]
    if rest < ways { return (next, rest) }
    rest -= ways
  }

  panic("a state has as many endings as its moves have together")
}
