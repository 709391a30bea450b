// Turns the grid's counts into whole percentages. Rounding each to the nearest would make three
// thirds add up to 99, so cells go up or down as needed for every row and column to sum to 100.
import ./meaning { is_square }
import ./orders { Count }

part proofs/percentages

// The grid is square, and its every row and column sums to the total.
pub spec fn adds_up(grid: [List<Int>], total: Int) -> Bool {
  is_square(grid, grid.size)
    and (every row in grid { row.sum() == total })
    and every slot in 0..grid.size { grid.sum(row => row[slot]) == total }
}

// Each percentage is less than one point from its count's exact share of the total.
pub spec fn are_close(percents: [List<Int>], counts: [List<Int>], total: Int) -> Bool {
  is_square(counts, counts.size)
    and is_square(percents, counts.size)
    and every piece in 0..counts.size {
      every slot in 0..counts.size {
        -total < percents[piece][slot] * total - 100 * counts[piece][slot] < total
      }
    }
}

pub fn of(counts: [List<Int>], total: Count) -> List<List<Int>> {
  proved require adds_up(counts, total)
  require total > 0,
    every row in counts {
      every count in row { 0 <= count <= total }
    }

  claim are_close(result, counts, total)
  claim adds_up(result, 100)
  claim terminates
  claim never panics

  percents = counts.map(row => rounded_down(row, total))
  var rounding = Rounding { counts, total, percents }
  prove every slot in 0..counts.size { rounding.column_sum(slot) <= 100 } by {
    column_error(rounding, slot)
  }

  for slot in 0..counts.size {
    invariant rounding.counts == counts and rounding.total == total
    invariant every other in 0..slot { rounding.column_sum(other) == 100 }
    invariant every other in slot..counts.size { rounding.column_sum(other) <= 100 }

    rounding.fill_column(slot)
  }

  rounding.level_rows()
  rounding.percents
}

fn rounded_down(row: [Int], total: Count) -> List<Int> {
  require total > 0, every count in row { 0 <= count <= total }

  row.map(count => 100 * count / total)
}

// Each percentage is its exact share, rounded either up or down.
type Rounding { counts: List<List<Int>>, total: Count, percents: List<List<Int>> }
  claim @total > 0 and adds_up(@counts, @total) and are_close(@percents, @counts, @total)
  claim every row in @counts {
    every count in row { 0 <= count <= @total }
  }

  claim every row in @percents {
    every percent in row { 0 <= percent <= 100 }
  }

// How far a cell is above its exact share. One point is `total` of these units.
fn Rounding.error(self, piece: Int, slot: Int) -> Int {
  claim result == @exact_error(piece, slot)

  @percents[piece][slot] * @total - 100 * @counts[piece][slot]
}

// Rounds up the cells that lost the most, until the column sums to 100.
fn Rounding.fill_column(edit self, slot: Int) {
  proved require 0 <= slot < @counts.size and @column_sum(slot) <= 100
  claim @counts == old @counts and @total == old @total
  claim every other in 0..@counts.size {
    @column_sum(other) == if other == slot { 100 } else { (old self).column_sum(other) }
  }

  while @percents.sum(row => row[slot]) < 100 {
    invariant @counts == old @counts
      and @total == old @total
      and are_close(@percents, @counts, @total)
    decreases 100 - @column_sum(slot)
    invariant @column_sum(slot) <= 100
    invariant every other in 0..@counts.size {
      other == slot or @column_sum(other) == (old self).column_sum(other)
    }

    proof column_error(self, slot)
    errors = List.filled_by(@counts.size, piece => @error(piece, slot))
    lowest = errors.find_min_by(error => error) else panic("a column has a cell")
    @percents[lowest][slot] += 1
  }
}

// A row that's over 100 passes a point to another row within one column, which keeps that column's
// sum. The other may have to pass it on. So that no point goes round in a circle, each row has a
// height, and points only move down. This is the push-relabel method for flows.
fn Rounding.level_rows(edit self) {
  proved require @has_full_columns()
  claim @counts == old @counts and @total == old @total
  claim adds_up(@percents, 100)

  var heights = List.filled(@counts.size, 0)
  while @percents.find_where(row => row.sum() > 100) is some(giver) {
    invariant @counts == old @counts
      and @total == old @total
      and are_close(@percents, @counts, @total)
    invariant @has_full_columns() and heights.size == @counts.size
    invariant @fits_heights(heights)
    decreases (heights.sum(height => heights.size - height), @potential(heights))

    spec was = self
    proof height_is_bounded(self, heights, giver, heights[giver])
    if @best_transfer(giver, heights) is some(transfer) {
      @percents[giver][transfer.slot] -= 1
      @percents[transfer.taker][transfer.slot] += 1
      proof point_moves_down(was, self, heights, giver, transfer.taker, transfer.slot)
    } else {
      heights[giver] += 1
    }
  }

  proof none_over_means_none_under(self)
}

data Transfer { taker: Int, slot: Int }

// A point can move from a cell that's rounded up to one that's rounded down. Of those moves to a
// lower row, this returns the one that leaves the two cells closest to their exact shares.
fn Rounding.best_transfer(self, giver: Int, heights: [Int]) -> Transfer? {
  proved require 0 <= giver < @counts.size and heights.size == @counts.size
  claim if result is some(found) {
    @may_pass(giver, found.taker, found.slot) and heights[found.taker] < heights[giver]
  } else {
    @is_stuck(giver, heights, heights.size)
  }

  var best: Transfer? = none, widest_gap = 0
  for taker in 0..@counts.size {
    if heights[taker] >= heights[giver] { continue }
    for slot in 0..@counts.size {
      invariant if best is none {
        widest_gap == 0
          and @is_stuck(giver, heights, taker)
          and every tried in 0..slot { not @may_pass(giver, taker, tried) }
      }

      (above, below) = (@error(giver, slot), -@error(taker, slot))
      if above > 0 and below > 0 and above + below > widest_gap {
        best = Transfer { taker, slot }
        widest_gap = above + below
      }
    }
  }

  best
}
