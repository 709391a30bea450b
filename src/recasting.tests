import ./concert { Condition }
import ./model { Sketch, ConditionSketch, concert_of, lineups_keeping_rules, working_orders }

fn clash_total(overlaps: [Overlap]) -> Int { overlaps.sum(overlap => overlap.dancers.size) }

fn overlap(first: Int, second: Int, dancers: Str) -> Overlap {
  Overlap { first, second, dancers: dancers.words().map(name => "{name}") }
}

test "two dancers make two clashes, as does one dancer in three pieces running" {
  expect fewest_clashes(concert_of(["ana ben", "ana ben"])) == [overlap(0, 1, "ana ben")]
  expect fewest_clashes(concert_of(["ana", "ana", "ana"])).map(found => clash_total(found)) == 2
  expect fewest_clashes(concert_of(["ana ben", "ana ben"], intermission: 1)) == []
}

test "it's the clashes that are fewest, and not the pairs of pieces" {
  // Running piece 1 second would make three clashes in just one pair.
  opens = Condition { piece: 3, place: :opens(:show) }
  closes = Condition { piece: 2, place: :closes(:show) }
  show = concert_of(["a", "b c d e", "e", "b c d a"], rules: [opens, closes])
  expect fewest_clashes(show) == [overlap(0, 3, "a"), overlap(1, 2, "e")]
}

test "no lineup in the model's list has fewer clashes" (
  sketch: Sketch,
  rules: List<ConditionSketch>,
) {
  concert = sketch.concert(rules.first_items(each(0, 1, 3)))
  expect fewest_clashes(concert).map(found => clash_total(found))
    == lineups_keeping_rules(concert).map(lineup => model.clashes(concert, lineup)).min()
}

test "taking each listed dancer out of either piece leaves an order" (
  sketch: Sketch,
  rules: List<ConditionSketch>,
  from_first: [Bool; 7],
) {
  var concert = sketch.concert(rules.first_items(each(0, 1, 3)))
  overlaps = fewest_clashes(concert) else return
  var turn = 0
  for found in overlaps {
    for dancer in found.dancers {
      piece = if from_first[turn % 7] { found.first } else { found.second }
      _ = concert.pieces[piece].cast.swap_remove(dancer)
      turn += 1
    }
  }

  expect not working_orders(concert).is_empty()
}

test "at sixteen pieces, a lineup with only the cheapest pairs is found" {
  // Any two pieces share two dancers, except that they share one if they're 7 apart, modulo 16.
  var casts = List<Text>.filled(16, "everyone")
  for first in 0..16 {
    for second in 0..first {
      if first - second is 7 | 9 { continue }
      casts[first] += " d{first}x{second}"
      casts[second] += " d{first}x{second}"
    }
  }

  overlaps = fewest_clashes(concert_of(casts.map(cast => cast[..]), intermission: 5)) else []
  expect overlaps.size == 14 and overlaps.all(found => found.dancers == ["everyone"])
}
