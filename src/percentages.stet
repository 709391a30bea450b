// Turns the grid's counts into whole percentages. Rounding each to the nearest would make three
// thirds add up to 99, so cells go up or down as needed for every row and column to sum to 100.

// Every row and column of `counts` has to sum to `total`.
pub fn of(counts: [List<Int>], total: Int) -> List<List<Int>> {
  require total > 0

  percents = counts.map(row => row.map(count => 100 * count / total))
  var rounding = Rounding { counts, total, percents }
  for slot in 0..counts.size { rounding.fill_column(slot) }
  rounding.level_rows()
  rounding.percents
}

// Each percentage is its exact share, rounded either up or down.
type Rounding { counts: List<List<Int>>, total: Int, percents: List<List<Int>> }

// How far a cell is above its exact share. One point is `total` of these units.
fn Rounding.error(self, piece: Int, slot: Int) -> Int {
  @percents[piece][slot] * @total - 100 * @counts[piece][slot]
}

// Rounds up the cells that lost the most, until the column sums to 100.
fn Rounding.fill_column(edit self, slot: Int) {
  while @percents.sum(row => row[slot]) < 100 {
    errors = List.filled_by(@counts.size, piece => @error(piece, slot))
    lowest = errors.find_min_by(error => error) else panic("a column has a cell")
    @percents[lowest][slot] += 1
  }
}

// A row that's over 100 passes a point to another row within one column, which keeps that column's
// sum. The other may have to pass it on. So that no point goes round in a circle, each row has a
// height, and points only move down. This is the push-relabel method for flows.
fn Rounding.level_rows(edit self) {
  var heights = List.filled(@counts.size, 0)
  while @percents.find_where(row => row.sum() > 100) is some(giver) {
    if @best_transfer(giver, heights) is some(transfer) {
      @percents[giver][transfer.slot] -= 1
      @percents[transfer.taker][transfer.slot] += 1
    } else {
      heights[giver] += 1
    }
  }
}

data Transfer { taker: Int, slot: Int }

// A point can move from a cell that's rounded up to one that's rounded down. Of those moves to a
// lower row, this returns the one that leaves the two cells closest to their exact shares.
fn Rounding.best_transfer(self, giver: Int, heights: [Int]) -> Transfer? {
  var best: Transfer? = none, widest_gap = 0
  for taker in 0..@counts.size {
    if heights[taker] >= heights[giver] { continue }
    for slot in 0..@counts.size {
      (above, below) = (@error(giver, slot), -@error(taker, slot))
      if above > 0 and below > 0 and above + below > widest_gap {
        best = Transfer { taker, slot }
        widest_gap = above + below
      }
    }
  }

  best
}
