import random

fn check(counts: [List<Int>]) {
  total = counts[0].sum()
  percents = of(counts, total)
  expect percents.size == counts.size
  for piece, row in percents {
    expect row.size == counts.size and row.sum() == 100
    expect percents.sum(other => other[piece]) == 100
    for slot, percent in row {
      expect (percent * total - 100 * counts[piece][slot]).abs() < total
    }
  }
}

test "shares that are whole are left as they are" {
  expect of([[7]], 7) == [[100]]
  expect of([[1, 3, 0], [3, 0, 1], [0, 1, 3]], 4) == [[25, 75, 0], [75, 0, 25], [0, 25, 75]]
}

test "shares go to the nearest when that adds up" {
  expect of([[1, 2], [2, 1]], 3) == [[33, 67], [67, 33]]
  expect of([[1, 999], [999, 1]], 1000) == [[0, 100], [100, 0]]
}

test "equal shares add up, at every size" {
  size = each(1..=16)
  check(List.filled(size, List.filled(size, 1)))
}

test "one order in the most that there can be is rounded without overflow" {
  most = 20_922_789_888_000
  expect of([[1, most - 1], [most - 1, 1]], most) == [[0, 100], [100, 0]]
}

// Any grid is a sum of orders, each taken some number of times. A few of them leave most cells
// empty, so that a point has to go through several rows.
test "any grid adds up, with each cell less than a point out" (seed: Int) {
  var rng = random.new(seed)
  size = 1 + rng.below(16)
  most_times = [1, 10, 1000, 500_000_000_000][rng.below(4)]
  var counts = List.filled(size, List.filled(size, 0))
  var order = List.filled_by(size, piece => piece)
  for _ in 0..=rng.below([4, 40][rng.below(2)]) {
    rng.shuffle(edit order)
    times = 1 + rng.below(most_times)
    for slot, piece in order { counts[piece][slot] += times }
  }

  check(counts)
}
