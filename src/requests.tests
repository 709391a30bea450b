import ./model { Sketch, ConditionSketch, concert_of, solos, working_orders }

fn in_slots(piece: Int, first: Int, last: Int) -> Condition {
  Condition { piece, place: :slots(first, last) }
}

fn runs_before(piece: Int, other: Int) -> Condition {
  Condition { piece, place: :relative(:before, other) }
}

test "a request that only loses to an earlier one isn't called impossible" {
  // The first two pieces share a dancer, so the third has to go between them.
  show = concert_of(["ana", "ana", "ben"])
  expect decide(show, [in_slots(2, 0, 0), in_slots(0, 0, 0), in_slots(1, 0, 0), in_slots(2, 1, 1)])
    == Ruling {
      outcomes: [
        Outcome { orders_alone: 0, verdict: :impossible },
        Outcome { orders_alone: 1, verdict: :granted },
        Outcome { orders_alone: 1, verdict: :blocked([1]) },
        Outcome { orders_alone: 2, verdict: :granted },
      ],
      granted: [1, 3],
    }
}

test "only the requests that take part in a conflict are blamed" {
  wishes = [
    runs_before(0, 1),
    in_slots(5, 0, 3),
    runs_before(1, 2),
    runs_before(4, 5),
    runs_before(2, 3),
    runs_before(3, 0),
  ]

  expect decide(concert_of(solos()[..6]), wishes).outcomes[5].verdict == :blocked([0, 2, 4])
}

test "verdicts and costs agree with the model" (sketch: Sketch, asked: List<ConditionSketch>) {
  show = sketch.concert([])
  wishes = sketch.conditions(asked.first_items(10))
  listed = working_orders(show)
  ruling = decide(show, wishes)
  expect ruling.outcomes.size == wishes.size

  var granted = List<Int>()
  for request, outcome in ruling.outcomes {
    alone = count_listed(show, listed, wishes, [request])
    fits = count_listed(show, listed, wishes, granted + [request]) > 0
    expect outcome.orders_alone == alone
    match outcome.verdict {
      :impossible => { expect alone == 0 }
      :granted => {
        expect fits
        granted.push(request)
      }
      :blocked(rivals) => {
        expect alone > 0 and not fits and rivals.all(rival => granted.has(rival))
        expect count_listed(show, listed, wishes, rivals + [request]) == 0
        for spared in rivals {
          others = rivals.filter(rival => rival != spared)
          expect count_listed(show, listed, wishes, others + [request]) > 0
        }
      }
    }
  }

  expect ruling.granted == granted
  for at, request in granted {
    expect count_without(show, wishes, granted, request)
      == count_listed(show, listed, wishes, granted[..at] + granted[at + 1..])
  }
}

fn count_listed(show: Concert, listed: [List<Int>], wishes: [Condition], chosen: [Int]) -> Int {
  stricter = Concert { ..show, rules: chosen.map(request => wishes[request]) }
  listed.count(order => model.works(stricter, order))
}
