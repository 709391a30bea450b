// Counts the orders for every piece and slot in one sweep forward through the states.
part of orders

// Returns how many orders put each piece in each slot, as `grid[piece][slot]`. The orders that
// make one move are the ways to begin before it, times the ways to finish after it.
pub fn Orders.grid(self) -> List<List<Int>> {
  spec concert = @concert()
  claim is_square(result, concert.pieces.size)
  claim every piece, row in result {
    every slot, cell in row { cell == cell_count(concert, piece, slot) }
  }

  // Every row and column sums to the total count.
  claim every row in result { row.sum() == order_count(concert) }
  claim every slot in 0..result.size { result.sum(row => row[slot]) == order_count(concert) }

  size = @moves.size()
  var grid = List.filled(size, List.filled(size, 0))
  var beginnings = List<ByPiece>.filled(@endings.size, [0; max_pieces])
  spec zeros = beginnings
  beginnings[0][0] = 1
  prove every piece in 0..size {
    every slot in 0..size {
      pending(@moves, beginnings, 0, piece, slot) == cell_count(concert, piece, slot)
    }
  } by {
    at_the_start(@moves, zeros, beginnings, piece, slot)
  }

  for bits in 0..@endings.size {
    invariant fits(@moves, grid, beginnings)
    invariant every piece in 0..size {
      every slot in 0..size {
        expected(@moves, grid, beginnings, bits, piece, slot) == cell_count(concert, piece, slot)
      }
    }

    done = PieceSet.of(bits)
    by_last = beginnings[bits]
    for last in 0..size {
      invariant fits(@moves, grid, beginnings)
      invariant every piece in 0..size {
        every slot in 0..size {
          expected(@moves, grid, beginnings, bits + 1, piece, slot)
              + pending_in_set(@moves, by_last, done, last, piece, slot)
            == cell_count(concert, piece, slot)
        }
      }

      if by_last[last] > 0 and (bits == 0 or done.has(last)) {
        @spread(done, last, by_last[last], edit beginnings, edit grid)
      }
    }
  }

  proof meaning.sums_are_the_total(concert, grid)
  grid
}

// Carries the ways to reach one state on to each state after it, and adds each move to the grid.
fn Orders.spread(
  self,
  done: PieceSet,
  last: Int,
  ways: Int,
  edit beginnings: List<ByPiece>,
  edit grid: List<List<Int>>,
) {
  spec later = done.bits + 1
  proved require is_state(@moves, done, last) and fits(@moves, grid, beginnings)
  claim fits(@moves, grid, beginnings)
  claim every piece in 0..@moves.size() {
    every slot in 0..@moves.size() {
      expected(@moves, grid, beginnings, later, piece, slot)
        == expected(@moves, old grid, old beginnings, later, piece, slot)
          + ways * placings_of(@moves, done, last, piece, slot)
    }
  }

  choices = @moves.choices(done, last)
  for next in 0..@moves.size() {
    invariant fits(@moves, grid, beginnings)
    invariant every piece in 0..@moves.size() {
      every slot in 0..@moves.size() {
        expected(@moves, grid, beginnings, later, piece, slot)
          == expected(@moves, old grid, old beginnings, later, piece, slot)
            + ways * placings_below(@moves, done, last, next, piece, slot)
      }
    }

    if not choices.has(next) { continue }
    after = done.plus(next).bits
    spec was = beginnings
    beginnings[after][next] += ways
    grid[next][done.size()] += ways * @endings[after][next]
    prove every piece in 0..@moves.size() {
      every slot in 0..@moves.size() {
        expected(@moves, grid, beginnings, later, piece, slot)
          == expected(@moves, old grid, old beginnings, later, piece, slot)
            + ways * placings_below(@moves, done, last, next + 1, piece, slot)
      }
    } by {
      pending_grows(@moves, was, beginnings, later, done.plus(next), next, ways, piece, slot)
    }
  }
}
