// Shows that rounding keeps every cell close, and ends with every row and column at 100.
part of percentages

spec fn cell(grid: [List<Int>], piece: Int, slot: Int) -> Int { grid.get(piece)?.get(slot) else 0 }

spec fn Rounding.exact_error(self, piece: Int, slot: Int) -> Int {
  cell(@percents, piece, slot) * @total - 100 * cell(@counts, piece, slot)
}

spec fn Rounding.column_sum(self, slot: Int) -> Int { @percents.sum(row => row.get(slot) else 0) }

spec fn Rounding.has_full_columns(self) -> Bool {
  every slot in 0..@counts.size { @column_sum(slot) == 100 }
}

// In this slot, the giver's cell is rounded up and the taker's is rounded down.
spec fn Rounding.may_pass(self, giver: Int, taker: Int, slot: Int) -> Bool {
  0 <= giver < @counts.size
    and 0 <= taker < @counts.size
    and 0 <= slot < @counts.size
    and @exact_error(giver, slot) > 0
    and @exact_error(taker, slot) < 0
}

// The errors in a row or a column add up to the error of its sum.
proof fn errors_add_up(percents: [Int], counts: [Int], total: Int, error: fn(Int) -> Int) {
  require percents.size == counts.size
  require every at in 0..counts.size { error(at) == percents[at] * total - 100 * counts[at] }
  decreases counts.size
  claim range_list(0, counts.size).sum(error) == percents.sum() * total - 100 * counts.sum()

  if counts.size > 0 {
    errors_add_up(percents[..counts.size - 1], counts[..counts.size - 1], total, error)
  }
}

proof fn column_error(rounding: Rounding, slot: Int) {
  require 0 <= slot < rounding.counts.size
  claim range_list(0, rounding.counts.size).sum(piece => rounding.exact_error(piece, slot))
    == (rounding.column_sum(slot) - 100) * rounding.total

  prove rounding.percents.map(row => row[slot]).sum() == rounding.column_sum(slot)

  // The next step is slow to prove without this one.
  prove rounding.counts.sum(row => row[slot]) == rounding.total
  prove rounding.counts.map(row => row[slot]).sum() == rounding.counts.sum(row => row[slot])

  errors_add_up(
    rounding.percents.map(row => row[slot]),
    rounding.counts.map(row => row[slot]),
    rounding.total,
    piece => rounding.exact_error(piece, slot),
  )
}

proof fn none_over_means_none_under(rounding: Rounding) {
  require rounding.has_full_columns(), every row in rounding.percents { row.sum() <= 100 }
  claim adds_up(rounding.percents, 100)

  sum_by_rows_or_columns(
    rounding.percents,
    range_list(0, rounding.counts.size),
    (row, slot) => row.get(slot) else 0,
    row => row.sum(),
    _ => 100,
  )
}

// The rest shows that leveling ends. No row is raised past the number of rows, and between raises
// every point that moves loses height.

spec fn Rounding.row_sum(self, piece: Int) -> Int { @percents.get(piece)?.sum() else 0 }

// A row that's short of 100 is at the bottom, and no point could drop by more than one level.
spec fn Rounding.fits_heights(self, heights: [Int]) -> Bool {
  heights.size == @counts.size and every piece, height in heights {
    0 <= height <= heights.size
      and (height == 0 or @row_sum(piece) >= 100)
      and every taker, lower in heights {
        every slot in 0..heights.size {
          if @may_pass(piece, taker, slot) { height <= lower + 1 }
        }
      }
  }
}

// The giver can't pass a point down to any of the first rows.
spec fn Rounding.is_stuck(self, giver: Int, heights: [Int], rows: Int) -> Bool {
  0 <= giver < heights.size and every taker, height in heights {
    every slot in 0..heights.size {
      if taker < rows and @may_pass(giver, taker, slot) { height >= heights[giver] }
    }
  }
}

// The heights of all the points, added up.
spec fn Rounding.potential(self, heights: [Int]) -> Int {
  range_list(0, heights.size).sum(piece => @row_sum(piece) * heights[piece])
}

proof fn point_moves_down(
  was: Rounding,
  now: Rounding,
  heights: [Int],
  giver: Int,
  taker: Int,
  slot: Int,
) {
  require was.fits_heights(heights),
    was.may_pass(giver, taker, slot),
    heights[taker] < heights[giver]
  require was.row_sum(giver) > 100, now.counts == was.counts, now.total == was.total
  require every piece in 0..heights.size {
    now.row_sum(piece) == was.row_sum(piece) + Int(piece == taker) - Int(piece == giver)
  }

  require every piece in 0..heights.size {
    every other in 0..heights.size {
      if other != slot or (piece != giver and piece != taker) {
        now.exact_error(piece, other) == was.exact_error(piece, other)
      }
    }
  }

  claim now.fits_heights(heights)
  claim 0 <= now.potential(heights) < was.potential(heights)

  spec pieces = range_list(0, heights.size)
  sum_differs_at(
    pieces,
    giver,
    piece => (was.row_sum(piece) - Int(piece == giver)) * heights[piece],
    piece => was.row_sum(piece) * heights[piece],
  )
  sum_differs_at(
    pieces,
    taker,
    piece => now.row_sum(piece) * heights[piece],
    piece => (was.row_sum(piece) - Int(piece == giver)) * heights[piece],
  )
}

// Each level under a row that's over 100 has a row of its own.
proof fn height_is_bounded(rounding: Rounding, heights: [Int], giver: Int, level: Int) {
  require rounding.has_full_columns(), rounding.fits_heights(heights), 0 <= giver < heights.size
  require rounding.row_sum(giver) > 100, 0 <= level <= heights[giver]
  decreases level
  claim level <= heights.count(height => height < level) < heights.size

  if level > 0 {
    height_is_bounded(rounding, heights, giver, level - 1)
    no_level_is_empty(rounding, heights, giver, level)
  }
}

// If the level below were empty, no point could leave the rows at this level and above. So in each
// column their cells would together be at most their shares, yet as rows they're over.
proof fn no_level_is_empty(rounding: Rounding, heights: [Int], giver: Int, level: Int) {
  require rounding.has_full_columns(), rounding.fits_heights(heights), 0 <= giver < heights.size
  require rounding.row_sum(giver) > 100, 0 < level <= heights[giver]
  claim heights.has(level - 1)

  spec indexes = range_list(0, heights.size)
  if not heights.has(level - 1) {
    prove every slot in indexes { upper_column_error(rounding, heights, level, slot) <= 0 } by {
      closed_column(rounding, heights, level, slot)
    }

    prove every piece in indexes {
      upper_row_error(rounding, heights, level, piece) >= Int(piece == giver)
    } by {
      full_row(rounding, heights, level, piece)
    }

    sum_by_rows_or_columns(
      indexes,
      indexes,
      (piece, slot) => upper_error(rounding, heights, level, piece, slot),
      piece => upper_row_error(rounding, heights, level, piece),
      slot => upper_column_error(rounding, heights, level, slot),
    )
    prove indexes.sum(slot => upper_column_error(rounding, heights, level, slot)) <= 0
    prove upper_row_error(rounding, heights, level, indexes[giver]) > 0
    prove indexes.sum(piece => upper_row_error(rounding, heights, level, piece)) > 0
  }
}

// A cell's error if its row is at this level or above, and otherwise zero.
spec fn upper_error(rounding: Rounding, heights: [Int], level: Int, piece: Int, slot: Int) -> Int {
  if heights.get(piece) is some(height) and height >= level {
    rounding.exact_error(piece, slot)
  } else {
    0
  }
}

spec fn upper_row_error(rounding: Rounding, heights: [Int], level: Int, piece: Int) -> Int {
  range_list(0, heights.size).sum(slot => upper_error(rounding, heights, level, piece, slot))
}

spec fn upper_column_error(rounding: Rounding, heights: [Int], level: Int, slot: Int) -> Int {
  range_list(0, heights.size).sum(piece => upper_error(rounding, heights, level, piece, slot))
}

proof fn full_row(rounding: Rounding, heights: [Int], level: Int, piece: Int) {
  require heights.size == rounding.counts.size, 0 <= piece < heights.size
  claim upper_row_error(rounding, heights, level, piece)
    == if heights[piece] >= level { (rounding.row_sum(piece) - 100) * rounding.total } else { 0 }

  if heights[piece] >= level {
    errors_add_up(
      rounding.percents[piece],
      rounding.counts[piece],
      rounding.total,
      slot => upper_error(rounding, heights, level, piece, slot),
    )
  }
}

// Either no upper cell is rounded up, or no lower one is rounded down.
proof fn closed_column(rounding: Rounding, heights: [Int], level: Int, slot: Int) {
  require rounding.has_full_columns(), rounding.fits_heights(heights), 0 <= slot < heights.size
  require not heights.has(level - 1)
  claim upper_column_error(rounding, heights, level, slot) <= 0

  spec pieces = range_list(0, heights.size)
  if pieces.first_where(piece => upper_error(rounding, heights, level, piece, slot) > 0)
      is some(upper) {
    // A point would have to drop two levels to reach a lower row.
    prove every piece in pieces {
      heights[piece] >= level or not rounding.may_pass(upper, piece, slot)
    }

    column_error(rounding, slot)
    sum_le(
      pieces,
      piece => upper_error(rounding, heights, level, piece, slot),
      piece => rounding.exact_error(piece, slot),
    )
  }
}
