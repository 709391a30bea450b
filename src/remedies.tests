import ./model { Sketch, Wish, working_orders }

// The last condition is tried both as a rule and as the request.
fn dead_end_of(sketch: Sketch, wishes: [Wish]) -> DeadEnd {
  concert = sketch.concert(wishes.first_items(each(1, 3, 7)))
  DeadEnd { concert, rule_count: concert.rules.size - min(each(0, 1), concert.rules.size) }
}

test "the waivers are those that the model finds, rule by rule" (
  sketch: Sketch,
  wishes: List<Wish>,
) {
  dead_end = dead_end_of(sketch, wishes)
  var expected = List<Waiver>()
  for rule in 0..dead_end.rule_count {
    var eased = copy dead_end.concert
    _ = eased.rules.remove(rule)
    count = working_orders(eased).size
    if count > 0 { expected.push(Waiver { rule, orders: count }) }
  }

  expect dead_end.waivers() == expected
}
