// Facts about the grid's cells: how to count one by the next piece, and what they add up to.
part of meaning

pub spec fn cell_from(concert: Concert, start: [Int], piece: Int, slot: Int) -> Int {
  size = concert.pieces.size
  sequences(size, size - start.size).count(rest => puts(concert, start + rest, piece, slot))
}

pub proof fn cell_by_next(concert: Concert, start: [Int], piece: Int, slot: Int) {
  require start.size < concert.pieces.size

  spec size = concert.pieces.size
  claim cell_from(concert, start, piece, slot)
    == range_list(0, size).sum(next => cell_from(concert, start + [next], piece, slot))

  spec rests = sequences(size, size - start.size - 1)

  count_by_first(
    size,
    rests,
    rest => puts(concert, start + rest, piece, slot),
    next => cell_from(concert, start + [next], piece, slot),
  )
}

pub proof fn cell_at_the_ends(concert: Concert, start: [Int], piece: Int, slot: Int) {
  spec cell = cell_from(concert, start, piece, slot)
  claim if start.size == 0 { cell == cell_count(concert, piece, slot) }
  claim if 0 <= slot < start.size {
    cell == if start[slot] == piece { count_from(concert, start) } else { 0 }
  }

  claim 0 <= cell <= count_from(concert, start)
}

// An order that works has each piece in just one slot.
proof fn is_in_one_slot(concert: Concert, order: [Int], piece: Int) {
  require 0 <= piece < concert.pieces.size
  claim range_list(0, concert.pieces.size).sum(slot => Int(puts(concert, order, piece, slot)))
    == Int(works(concert, order))

  spec slots = range_list(0, concert.pieces.size)
  if works(concert, order) {
    pigeonhole_in_range(order, each => each, 0, order.size)
    if order.find(piece) is some(at) {
      sum_differs_at(slots, at, slot => Int(puts(concert, order, piece, slot)), _ => 0)
    }
  }
}

proof fn has_one_piece(concert: Concert, order: [Int], slot: Int) {
  require 0 <= slot < concert.pieces.size
  claim range_list(0, concert.pieces.size).sum(piece => Int(puts(concert, order, piece, slot)))
    == Int(works(concert, order))

  spec pieces = range_list(0, concert.pieces.size)
  if works(concert, order) {
    sum_differs_at(pieces, order[slot], piece => Int(puts(concert, order, piece, slot)), _ => 0)
  }
}

proof fn row_sum(concert: Concert, piece: Int) {
  require 0 <= piece < concert.pieces.size

  spec size = concert.pieces.size
  claim range_list(0, size).sum(slot => cell_count(concert, piece, slot)) == order_count(concert)

  prove every order in sequences(size, size) {
    range_list(0, size).sum(slot => Int(puts(concert, order, piece, slot)))
      == Int(works(concert, order))
  } by {
    is_in_one_slot(concert, order, piece)
  }

  sum_by_rows_or_columns(
    sequences(size, size),
    range_list(0, size),
    (order, slot) => Int(puts(concert, order, piece, slot)),
    order => Int(works(concert, order)),
    slot => cell_count(concert, piece, slot),
  )
}

proof fn column_sum(concert: Concert, slot: Int) {
  require 0 <= slot < concert.pieces.size

  spec size = concert.pieces.size
  claim range_list(0, size).sum(piece => cell_count(concert, piece, slot)) == order_count(concert)

  prove every order in sequences(size, size) {
    range_list(0, size).sum(piece => Int(puts(concert, order, piece, slot)))
      == Int(works(concert, order))
  } by {
    has_one_piece(concert, order, slot)
  }

  sum_by_rows_or_columns(
    sequences(size, size),
    range_list(0, size),
    (order, piece) => Int(puts(concert, order, piece, slot)),
    order => Int(works(concert, order)),
    piece => cell_count(concert, piece, slot),
  )
}

pub proof fn sums_are_the_total(concert: Concert, grid: [List<Int>]) {
  spec size = concert.pieces.size

  require is_square(grid, size)
  require every piece, row in grid {
    every slot, cell in row { cell == cell_count(concert, piece, slot) }
  }

  claim every row in grid { row.sum() == order_count(concert) }
  claim every slot in 0..size { grid.sum(row => row[slot]) == order_count(concert) }

  prove every piece in 0..size { grid[piece].sum() == order_count(concert) } by {
    row_sum(concert, piece)
  }

  prove every slot in 0..size { grid.sum(row => row[slot]) == order_count(concert) } by {
    column_sum(concert, slot)
    prove grid.map(row => row[slot])
      == range_list(0, size).map(piece => cell_count(concert, piece, slot))
  }
}
