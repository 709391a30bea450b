// Words what became of each request, and how much freedom it uses up.
import ./layout
import ./plan { Plan }
import ./requests { Ruling, Verdict }

// `possible` is the number of orders before any request, and `left` the number after them all.
pub fn write(plan: Plan, ruling: Ruling, possible: Int, left: Int) -> Text {
  var text = "\nREQUESTS (the cost is the share of orders that a request removes)\n"
  for index, request in plan.requests {
    outcome = ruling.outcomes[index]
    text += "{index + 1}. {request.choreographer}: {request.sentence}\n"
    text += layout.paragraph(verdict_text(outcome.verdict), indent: 3)
    text += "   Alone:            {cost_text(possible, outcome.orders_alone)}\n"
    if outcome.verdict is :granted and ruling.granted.size > 1 {
      without = requests.count_without(plan.concert, plan.wishes(), ruling.granted, index)
      text += "   After the others: {cost_text(without, left)}\n"
    }
  }

  text
}

fn verdict_text(verdict: Verdict) -> Text {
  match verdict {
    :granted => "Granted."
    :impossible => "Impossible: no order meets it, whatever happens to the other requests."
    :blocked([rival]) => "Not granted: it conflicts with request {rival + 1}."
    :blocked(rivals) => {
      numbers = rivals.map(rival => "{rival + 1}").join(", ")
      "Not granted: it conflicts with requests {numbers} taken together."
    }
  }
}

fn cost_text(before: Int, after: Int) -> Text {
  share = percent_removed(before, after).pad_start(6)
  "costs {share}, leaving {after.with_commas()} of {before.with_noun("order")}"
}

// Rounding never makes a request look free, or look as if it left nothing.
fn percent_removed(before: Int, after: Int) -> Text {
  require 0 <= after <= before, before > 0

  if after == before { return "0%" }
  if after == 0 { return "100%" }
  tenths = (before - after).mul_div(1000, before, :half_even) else never
  match tenths {
    0 => "<0.1%"
    1000 => ">99.9%"
    else => "{tenths / 10}.{tenths % 10}%"
  }
}

expect percent_removed(8, 8) == "0%" and percent_removed(8, 0) == "100%"
expect percent_removed(8, 1) == "87.5%" and percent_removed(3, 1) == "66.7%"
expect percent_removed(20_922_789_888_000, 1) == ">99.9%"
expect percent_removed(20_922_789_888_000, 20_922_789_887_999) == "<0.1%"

expect verdict_text(:blocked([0, 2]))
  == "Not granted: it conflicts with requests 1, 3 taken together."
