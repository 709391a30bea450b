import ./concert { Condition }
import ./model { Sketch, ConditionSketch, concert_of, solos, working_orders }

const sixteen_factorial = 20_922_789_888_000

test "the count is the number of orders that the model lists" (
  sketch: Sketch,
  rules: List<ConditionSketch>,
) {
  // Many rules at once seldom leave an order, so try the first few as well.
  concert = sketch.concert(rules.first_items(each(0, 1, 2, 3, rules.size)))
  expect count(concert) == working_orders(concert).size
}

test "only the intermission excuses a shared dancer" {
  expect count(concert_of(["ana"])) == 1
  expect count(concert_of(["ana", "ana"])) == 0
  expect count(concert_of(["ana", "ana"], intermission: 1)) == 2
  expect count(concert_of(["ana", "ana ben", "cleo"])) == 2
  expect count(concert_of(["ana", "ana", "ana"], intermission: 1)) == 0
}

test "pieces on either side of the intermission aren't next to each other" {
  apart = Condition { piece: 0, place: :relative(:next_to, 1), is_wanted: false }
  expect count(concert_of(["ana", "ben"], rules: [apart])) == 0
  expect count(concert_of(["ana", "ben"], intermission: 1, rules: [apart])) == 2
}

test "sixteen pieces have the counts that are known for them" {
  expect count(concert_of(solos())) == sixteen_factorial

  earlier = Condition { piece: 15, place: :relative(:before, 0) }
  expect count(concert_of(solos(), rules: [earlier])) == sixteen_factorial / 2

  // Two companies of eight have to take turns, and either may open each half.
  companies = List.filled_by(16, piece => if piece < 8 { "ana" } else { "ben" })
  expect count(concert_of(companies)) == 2 * 40_320 * 40_320
  expect count(concert_of(companies, intermission: 8)) == 4 * 40_320 * 40_320

  // Each piece shares a dancer with the next one, which is Hertzsprung's problem (OEIS A002464).
  chain = List.filled_by(16, piece => "d{piece} d{piece + 1}")
  expect count(concert_of(chain.map(cast => cast[..]))) == 2_806_878_055_610
}

test "the grid counts the model's orders, cell by cell" (
  sketch: Sketch,
  rules: List<ConditionSketch>,
) {
  concert = sketch.concert(rules.first_items(each(0, 1, 2, 3)))
  listed = working_orders(concert)
  expect Orders.of(concert).grid() == List.filled_by(
    sketch.size(),
    piece => List.filled_by(sketch.size(), slot => listed.count(order => order[slot] == piece)),
  )
}

test "at sixteen pieces, every row and column sums to the total" {
  casts = List.filled_by(16, piece => "a{piece % 5} b{piece / 3}")
  earlier = Condition { piece: 15, place: :relative(:before, 2) }
  counted = Orders.of(concert_of(casts.map(cast => cast[..]), intermission: 7, rules: [earlier]))
  grid = counted.grid()
  expect counted.total() > 0
  for index in 0..16 {
    expect grid[index].sum() == counted.total()
    expect grid.sum(row => row[index]) == counted.total()
  }
}

test "the ranks give exactly the model's orders" (sketch: Sketch, rules: List<ConditionSketch>) {
  concert = sketch.concert(rules.first_items(each(0, 1, 2, 3)))
  counted = Orders.of(concert)
  expect List.filled_by(counted.total(), rank => counted.at(rank)) == working_orders(concert)
}

test "the last of sixteen solos' orders is the reverse of the first" {
  counted = Orders.of(concert_of(solos()))
  expect counted.at(0) == List.filled_by(16, slot => slot)
  expect counted.at(sixteen_factorial - 1) == counted.at(0).reversed()
}
