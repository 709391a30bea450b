import ./concert { Condition }
import ./model { Sketch, ConditionSketch, concert_of, lineups_keeping_rules, solos, working_orders }

// The last condition is tried both as a rule and as the request.
fn dead_end_of(sketch: Sketch, sketched: [ConditionSketch]) -> DeadEnd {
  concert = sketch.concert(sketched.first_items(each(1, 3, 7)))
  DeadEnd { concert, rule_count: concert.rules.size - min(each(0, 1), concert.rules.size) }
}

// Whether some lineup keeps these rules, and the request if there is one.
fn has_lineup(dead_end: DeadEnd, chosen: [Int]) -> Bool {
  conditions = dead_end.concert.rules
  rules = chosen.map(rule => conditions[rule]) + conditions[dead_end.rule_count..]
  not lineups_keeping_rules(Concert { ..dead_end.concert, rules }).is_empty()
}

test "rules are blamed just when they leave no lineup, and none needlessly" (
  sketch: Sketch,
  sketched: List<ConditionSketch>,
) {
  dead_end = dead_end_of(sketch, sketched)
  match dead_end.recasting() {
    :clear(_) => {
      expect not lineups_keeping_rules(dead_end.concert).is_empty()
    }
    :hopeless(blamed) => {
      expect blamed.is_sorted() and blamed.all(rule => rule < dead_end.rule_count)
      expect not has_lineup(dead_end, blamed)
      for at in 0..blamed.size { expect has_lineup(dead_end, blamed[..at] + blamed[at + 1..]) }
    }
  }
}

test "of two sets of rules that could be blamed, the earlier is" {
  rules = [0, 1, 2].map(piece => Condition { piece, place: :opens(:show) })
  dead_end = DeadEnd { concert: concert_of(solos()[..3], rules: rules), rule_count: 3 }
  expect dead_end.recasting() == :hopeless([0, 1])
}

test "the waivers are those that the model finds, rule by rule" (
  sketch: Sketch,
  sketched: List<ConditionSketch>,
) {
  dead_end = dead_end_of(sketch, sketched)
  var expected = List<Waiver>()
  for rule in 0..dead_end.rule_count {
    var eased = copy dead_end.concert
    _ = eased.rules.remove(rule)
    count = working_orders(eased).size
    if count > 0 { expected.push(Waiver { rule, orders: count }) }
  }

  expect dead_end.waivers() == expected
}

test "the shift is the first that works, going outward and trying the earlier side first" (
  sketch: Sketch,
  sketched: List<ConditionSketch>,
) {
  concert = sketch.concert(sketched.first_items(each(0, 1, 3)))
  size = concert.pieces.size
  (low, high) = if concert.intermission is some(at) {
    (at - 1, at + 1)
  } else {
    (size / 2, (size + 1) / 2)
  }

  outward = List.filled_by(size, step => step).flat_map(step => [low - step, high + step])
  shifts = outward.filter(after => 0 < after < size).map(after => Shift {
    after,
    orders: working_orders(Concert { ..concert, intermission: after }).size,
  })

  expect nearest_shift(concert) == shifts.filter(shift => shift.orders > 0).first()
}

test "a new intermission goes nearest to the middle, and the earlier of two wins" {
  (size, after) = each((2, 1), (3, 1), (4, 2), (5, 2), (6, 3))
  expect nearest_shift(concert_of(solos()[..size]))?.after == after
}

test "the intermission may move to the far end of the show, but isn't taken away" {
  rules = [
    Condition { piece: 0, place: :opens(:second_half) },
    Condition { piece: 0, place: :closes(:show) },
  ]

  expect nearest_shift(concert_of(solos()[..6], intermission: 1, rules: rules))
    == Shift { after: 5, orders: 120 }

  together = Condition { piece: 0, place: :relative(:next_to, 1) }
  expect nearest_shift(concert_of(solos()[..2], intermission: 1, rules: [together])) is none
}
