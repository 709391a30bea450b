// Shows that the orders with a given start can be counted by the piece that comes next.
part of meaning

pub spec fn count_from(concert: Concert, start: [Int]) -> Int {
  size = concert.pieces.size
  sequences(size, size - start.size).count(rest => works(concert, start + rest))
}

pub proof fn is_a_sequence(pieces: Int, order: [Int]) {
  require every piece in order { 0 <= piece < pieces }
  decreases order.size
  claim sequences(pieces, order.size).has(order)

  if order.size > 0 {
    is_a_sequence(pieces, order[1..])
    prove [order[0]] + order[1..] == order
    spec rests = sequences(pieces, order.size - 1)
    prove rests.map(rest => [order[0]] + rest).has(order)
    prove range_list(0, pieces)[order[0]] == order[0]
  }
}

proof fn count_by_first(
  pieces: Int,
  rests: [List<Int>],
  test: fn([Int]) -> Bool,
  part: fn(Int) -> Int,
) {
  require every first in 0..pieces { part(first) == rests.count(rest => test([first] + rest)) }
  decreases pieces
  claim range_list(0, pieces)
      .flat_map(first => rests.map(rest => [first] + rest))
      .count(order => test(order))
    == range_list(0, pieces).sum(part)

  if pieces > 0 {
    count_by_first(pieces - 1, rests, test, part)
    prove rests.map(rest => [pieces - 1] + rest).count(order => test(order)) == part(pieces - 1)
  }
}

pub proof fn count_by_next(concert: Concert, start: [Int]) {
  require start.size < concert.pieces.size

  spec size = concert.pieces.size
  claim count_from(concert, start)
    == range_list(0, size).sum(next => count_from(concert, start + [next]))

  spec rests = sequences(size, size - start.size - 1)

  count_by_first(
    size,
    rests,
    rest => works(concert, start + rest),
    next => count_from(concert, start + [next]),
  )
}

pub proof fn count_at_the_ends(concert: Concert, start: [Int]) {
  claim if start.size == 0 { count_from(concert, start) == order_count(concert) }
  claim if start.size == concert.pieces.size {
    count_from(concert, start) == Int(works(concert, start))
  }
}

pub proof fn a_fault_leaves_none(concert: Concert, start: [Int]) {
  require not works_so_far(concert, start)
  claim count_from(concert, start) == 0

  spec size = concert.pieces.size
  prove every rest in sequences(size, size - start.size) { not works(concert, start + rest) }
}

pub proof fn more_rules(concert: Concert, stricter: Concert, more: [Condition], order: [Int]) {
  require identical(stricter.pieces, concert.pieces), stricter.intermission == concert.intermission
  require stricter.rules == concert.rules + more
  claim works(stricter, order)
    == (works(concert, order) and every condition in more { meets(concert, order, condition) })
}
