// Shows that the grid holds the counts that `meaning` defines. All through the sweep, a cell's
// final count is what it holds so far, plus what the states that haven't been spread will add.
part of orders

// The ways to finish from a state that go on to put this piece in this slot.
spec fn placings_of(moves: Moves, done: PieceSet, last: Int, piece: Int, slot: Int) -> Int {
  placings_below(moves, done, last, moves.size(), piece, slot)
}

// The same, if the next piece has to be below a limit.
spec fn placings_below(
  moves: Moves,
  done: PieceSet,
  last: Int,
  limit: Int,
  piece: Int,
  slot: Int,
) -> Int {
  decreases (max_pieces - done.size(), max(limit, 0))
  claim if done.size() > slot or not is_state(moves, done, last) { result == 0 }

  if limit <= 0 { return 0 }
  next = limit - 1
  lower = placings_below(moves, done, last, next, piece, slot)
  if not may_move(moves, done, last, next) { return lower }
  after = done.plus(next)
  now = if next == piece and done.size() == slot { endings_of(moves, after, next) } else { 0 }
  lower + now + placings_below(moves, after, next, moves.size(), piece, slot)
}

// What one set's states will add to a cell, from one last piece on.
spec fn pending_in_set(
  moves: Moves,
  ways: ByPiece,
  done: PieceSet,
  last: Int,
  piece: Int,
  slot: Int,
) -> Int {
  decreases moves.size() - last

  if not (0 <= last < moves.size()) { return 0 }
  ways[last] * placings_of(moves, done, last, piece, slot)
    + pending_in_set(moves, ways, done, last + 1, piece, slot)
}

// What the sets will add to a cell, from these bits on.
spec fn pending(moves: Moves, beginnings: [ByPiece], bits: Int, piece: Int, slot: Int) -> Int {
  decreases beginnings.size - bits

  if not (0 <= bits < beginnings.size <= 1 << max_pieces) { return 0 }
  pending_in_set(moves, beginnings[bits], PieceSet.of(bits), 0, piece, slot)
    + pending(moves, beginnings, bits + 1, piece, slot)
}

spec fn expected(
  moves: Moves,
  grid: [List<Int>],
  beginnings: [ByPiece],
  bits: Int,
  piece: Int,
  slot: Int,
) -> Int {
  (grid.get(piece)?.get(slot) else 0) + pending(moves, beginnings, bits, piece, slot)
}

spec fn fits(moves: Moves, grid: [List<Int>], beginnings: [ByPiece]) -> Bool {
  is_square(grid, moves.size()) and beginnings.size == 1 << moves.size()
}

proof fn pending_in_set_grows(
  moves: Moves,
  was: ByPiece,
  now: ByPiece,
  done: PieceSet,
  from: Int,
  last: Int,
  ways: Int,
  piece: Int,
  slot: Int,
) {
  require 0 <= from, 0 <= last < moves.size()
  require every other in 0..max_pieces {
    now[other] == was[other] + if other == last { ways } else { 0 }
  }

  decreases moves.size() - from
  claim pending_in_set(moves, now, done, from, piece, slot)
    == pending_in_set(moves, was, done, from, piece, slot)
      + if from <= last { ways * placings_of(moves, done, last, piece, slot) } else { 0 }

  if from < moves.size() {
    pending_in_set_grows(moves, was, now, done, from + 1, last, ways, piece, slot)
  }
}

proof fn pending_grows(
  moves: Moves,
  was: [ByPiece],
  now: [ByPiece],
  from: Int,
  done: PieceSet,
  last: Int,
  ways: Int,
  piece: Int,
  slot: Int,
) {
  require 0 <= from,
    0 <= last < moves.size(),
    done.bits < was.size,
    now.size == was.size,
    was.size <= 1 << max_pieces
  require every bits in 0..was.size { bits == done.bits or now[bits] == was[bits] }
  require every other in 0..max_pieces {
    now[done.bits][other] == was[done.bits][other] + if other == last { ways } else { 0 }
  }

  decreases was.size - from
  claim pending(moves, now, from, piece, slot)
    == pending(moves, was, from, piece, slot)
      + if from <= done.bits { ways * placings_of(moves, done, last, piece, slot) } else { 0 }

  if from < was.size {
    pending_grows(moves, was, now, from + 1, done, last, ways, piece, slot)
  }

  if from == done.bits {
    pending_in_set_grows(moves, was[from], now[from], done, 0, last, ways, piece, slot)
  }
}

proof fn nothing_is_pending(moves: Moves, beginnings: [ByPiece], from: Int, piece: Int, slot: Int) {
  require every ways in beginnings { ways == [0; max_pieces] }
  decreases beginnings.size - from
  claim pending(moves, beginnings, from, piece, slot) == 0

  if 0 <= from < beginnings.size <= 1 << max_pieces {
    nothing_is_pending(moves, beginnings, from + 1, piece, slot)
    nothing_is_pending_in_set(moves, beginnings[from], PieceSet.of(from), 0, piece, slot)
  }
}

proof fn nothing_is_pending_in_set(
  moves: Moves,
  ways: ByPiece,
  done: PieceSet,
  from: Int,
  piece: Int,
  slot: Int,
) {
  require ways == [0; max_pieces]
  decreases moves.size() - from
  claim pending_in_set(moves, ways, done, from, piece, slot) == 0

  if 0 <= from < moves.size() {
    nothing_is_pending_in_set(moves, ways, done, from + 1, piece, slot)
  }
}

proof fn placings_are_exact(moves: Moves, start: [Int], limit: Int, piece: Int, slot: Int) {
  require works_so_far(moves.concert, start),
    start.size <= slot < moves.size(),
    0 <= limit <= moves.size()
  decreases (moves.size() - start.size, limit)
  claim placings_below(moves, set_of(start), last_of(start), limit, piece, slot)
    == range_list(0, limit).sum(next => cell_from(moves.concert, start + [next], piece, slot))

  start_is_a_state(moves, start)
  if limit > 0 {
    spec longer = start + [limit - 1]
    placings_are_exact(moves, start, limit - 1, piece, slot)
    one_more(moves, start, limit - 1)
    meaning.cell_at_the_ends(moves.concert, longer, piece, slot)
    if works_so_far(moves.concert, longer) {
      start_is_a_state(moves, longer)
      if start.size == slot {
        endings_are_exact(moves, longer)
      } else {
        placings_are_exact(moves, longer, moves.size(), piece, slot)
        meaning.cell_by_next(moves.concert, longer, piece, slot)
      }
    }
  }
}

proof fn at_the_start(
  moves: Moves,
  zeros: [ByPiece],
  beginnings: [ByPiece],
  piece: Int,
  slot: Int,
) {
  require 0 <= slot < moves.size(), zeros.size == 1 << moves.size(), beginnings.size == zeros.size
  require every ways in zeros { ways == [0; max_pieces] }
  require every bits in 1..zeros.size { beginnings[bits] == zeros[bits] }
  require every last in 0..max_pieces { beginnings[0][last] == Int(last == 0) }
  claim pending(moves, beginnings, 0, piece, slot) == cell_count(moves.concert, piece, slot)

  nothing_is_pending(moves, zeros, 0, piece, slot)
  pending_grows(moves, zeros, beginnings, 0, PieceSet {}, 0, 1, piece, slot)
  placings_are_exact(moves, [], moves.size(), piece, slot)
  meaning.cell_by_next(moves.concert, [], piece, slot)
  meaning.cell_at_the_ends(moves.concert, [], piece, slot)
}
