// Words what became of each request: its verdict, its costs and any advice.
import ./advice
import ./costs { Cost }
import ./layout
import ./meaning { order_count }
import ./plan { Plan, Request }
import ./requests { Ruling, Verdict, apart_from, orders_with }

// `possible` is the number of orders before any request, and `left` the number after them all.
pub fn write(plan: Plan, ruling: Ruling, possible: Int, left: Int) -> Text {
  spec wishes = plan.requests.map(request => request.condition)
  proved require ruling.outcomes.size == wishes.size
  proved require every index, outcome in ruling.outcomes {
    outcome.orders_alone == orders_with(plan.concert, wishes, [index])
  }

  proved require possible == order_count(plan.concert)
  proved require left == orders_with(plan.concert, wishes, ruling.granted) and left > 0

  // Each request is listed in turn, with its own verdict.
  claim entry.calls.size == plan.requests.size
  claim before entry(index, request, verdict, _, _) {
    index == entry.calls.size
      and request == plan.requests[index]
      and verdict == ruling.outcomes[index].verdict
  }

  // Its cost alone is from all the orders that work, to those that meet it.
  claim before entry(index, _, _, alone, _) {
    alone.before == order_count(plan.concert)
      and alone.after == orders_with(plan.concert, wishes, [index])
  }

  // Its cost after the others is from the orders that meet the other granted requests, to those
  // that meet them all.
  claim before entry(index, _, verdict, _, after_others) {
    (after_others is not none) == (verdict is :granted and ruling.granted.size > 1)
      and if after_others is some(cost) {
        cost.before == orders_with(plan.concert, wishes, apart_from(index, ruling.granted))
          and cost.after == orders_with(plan.concert, wishes, ruling.granted)
      }
  }

  // Each impossible request is followed by advice on itself, and no other request is.
  claim advice.write.calls.size == ruling.outcomes.count(outcome => outcome.verdict is :impossible)
  claim before advice.write(advised, wish, _) {
    identical(advised, plan)
      and last entry(_, request, verdict, _, _) returned _
      and verdict is :impossible
      and wish == request.condition
  }

  proof requests.with_no_requests(plan.concert, wishes)
  var text = "\nREQUESTS (the cost is the share of orders that a request removes)\n"
  for index, request in plan.requests {
    proof requests.more_leave_fewer(plan.concert, wishes, [], [index])
    proof requests.more_leave_fewer(plan.concert, wishes, [], ruling.granted)
    proof requests.more_leave_fewer(
      plan.concert,
      wishes,
      apart_from(index, ruling.granted),
      ruling.granted,
    )
    outcome = ruling.outcomes[index]
    alone = Cost(possible, outcome.orders_alone)
    var after_others: Cost? = none
    if outcome.verdict is :granted and ruling.granted.size > 1 {
      without = requests.count_without(plan.concert, plan.wishes(), ruling.granted, index)
      after_others = Cost(without, left)
    }

    text += entry(index, request, outcome.verdict, alone, after_others)
    if outcome.verdict is :impossible { text += advice.write(plan, request.condition, indent: 3) }
  }

  text
}

fn entry(index: Int, request: Request, verdict: Verdict, alone: Cost, after_others: Cost?) -> Text {
  var text = "{index + 1}. {request.choreographer}: {request.sentence}\n"
  text += layout.paragraph(verdict_text(verdict), indent: 3)
  text += "   Alone:            {alone.text()}\n"
  if after_others is some(cost) { text += "   After the others: {cost.text()}\n" }

  text
}

fn verdict_text(verdict: Verdict) -> Text {
  match verdict {
    :granted => "Granted."
    :impossible => "Impossible: no order meets it, whatever happens to the other requests."
    :blocked([rival]) => "Not granted: it conflicts with request {rival + 1}."
    :blocked(rivals) => {
      numbers = rivals.map(rival => "{rival + 1}").join(", ")
      "Not granted: it conflicts with requests {numbers} taken together."
    }
  }
}

expect verdict_text(:blocked([0, 2]))
  == "Not granted: it conflicts with requests 1, 3 taken together."
