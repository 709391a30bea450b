// Counts a concert's orders without listing them. Sixteen pieces have some 21 trillion orders, but
// how one can go on depends only on which pieces have run and which ran last. So it's enough to
// count the ways to finish from each of those half a million states.
import ./concert { Concert, max_pieces }
import ./moves { Moves }
import ./piece_set { PieceSet }

type Count = Int where 0 <= it <= 20_922_789_888_000  // This is the factorial of 16.
type ByPiece = [Count; max_pieces]

pub type Orders {
  moves: Moves,
  // The ways to finish, by the bits of the set that has run, and then by the last piece.
  endings: List<ByPiece>,
}

pub fn Orders.of(concert: Concert) -> Orders {
  moves = Moves.of(concert)
  size = moves.size()
  var endings = List<ByPiece>.filled(1 << size, [0; max_pieces])

  // Adding a piece to a set makes its bits larger, so each set needs only those already counted.
  for bits in reverse 0..endings.size {
    endings[bits] = count_endings(moves, endings, PieceSet.of(bits))
  }

  Orders { moves, endings }
}

// Returns the ways to finish from a set, for each of its pieces that might have run last.
fn count_endings(moves: Moves, endings: [ByPiece], done: PieceSet) -> ByPiece {
  if done.size() == moves.size() { return [1; max_pieces] }
  var onward: ByPiece = [0; max_pieces], counts: ByPiece = [0; max_pieces]
  for next in 0..moves.size() { onward[next] = endings[done.plus(next).bits][next] }
  for last in 0..moves.size() {
    if done.bits == 0 or done.has(last) { counts[last] = sum_of(onward, moves.choices(done, last)) }
  }

  counts
}

// Counting spends most of its time here. Masking in place of an `if` lets the loop use vectors.
fn sum_of(counts: ByPiece, chosen: PieceSet) -> Int {
  var sum = 0
  for piece in 0..max_pieces { sum += counts[piece] & -((Int(chosen.bits) >> piece) & 1) }
  sum
}

pub fn Orders.total(self) -> Int { @endings[0][0] }

// Returns the number of orders that work.
pub fn count(concert: Concert) -> Int { Orders.of(concert).total() }

// Returns how many orders put each piece in each slot, as `grid[piece][slot]`. The orders that
// make one move are the ways to begin before it, times the ways to finish after it.
pub fn Orders.grid(self) -> List<List<Int>> {
  size = @moves.size()
  var grid = List.filled(size, List.filled(size, 0))
  var beginnings = List.filled(@endings.size, [0; max_pieces])
  beginnings[0][0] = 1
  for bits in 0..@endings.size {
    done = PieceSet.of(bits)
    for last in 0..size {
      ways = beginnings[bits][last]
      if ways == 0 { continue }
      choices = @moves.choices(done, last)
      for next in 0..size {
        if not choices.has(next) { continue }
        after = done.plus(next).bits
        beginnings[after][next] += ways
        grid[next][done.size()] += ways * @endings[after][next]
      }
    }
  }

  grid
}

// Returns the order that has this rank, from 0, among all those that work in dictionary order.
pub fn Orders.at(self, rank: Int) -> List<Int> {
  require 0 <= rank < @total()

  var order = List<Int>(), done = PieceSet {}, last = 0, rest = rank
  for _ in 0..@moves.size() {
    (last, rest) = @branch(done, last, rest)
    done = done.plus(last)
    order.push(last)
  }

  order
}

// Returns the piece that starts the ending of this rank, and the ending's rank among that piece's.
fn Orders.branch(self, done: PieceSet, last: Int, rank: Int) -> (Int, Int) {
  choices = @moves.choices(done, last)
  var rest = rank
  for next in 0..@moves.size() {
    if not choices.has(next) { continue }
    ways = @endings[done.plus(next).bits][next]
    if rest < ways { return (next, rest) }
    rest -= ways
  }

  panic("a state has as many endings as its moves have together")
}
