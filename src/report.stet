// Runs the whole report: it counts the orders, has the requests judged, and hands each answer to
// the module that words it.
import io
import ./advice
import ./concert { Concert }
import ./counts { WithRequests }
import ./grid_text { Unit }
import ./meaning { is_square, leaves_time_to_change, meets, order_count, works }
import ./orders { Orders }
import ./outcomes
import ./plan { Plan, keeps_to_roster }
import ./programs { Sampling }
import ./requests { cell_with, orders_with }
import ./summary

pub fn write(plan: Plan, sampling: Sampling, unit: Unit, add: fn([u8]) fails io.Error) {
  // With a roster, there's a report only if every name in every cast is on it.
  proved require keeps_to_roster(plan.concert.pieces, plan.roster)

  // No offered order puts a dancer in consecutive pieces unless the intermission separates them.
  claim before programs.listing(_, order) { leaves_time_to_change(plan.concert, order) }

  // Every offered order has each piece once, and keeps every rule and every granted request.
  claim before programs.listing(_, order) {
    works(plan.concert, order) and any requests.decide(_, _) returned ruling {
      every request in ruling.granted {
        meets(plan.concert, order, plan.requests[request].condition)
      }
    }
  }

  // An order is listed with this concert's titles and intermission.
  claim before programs.listing(concert, _) { identical(concert, plan.concert) }

  // The samples are drawn as the producer asked, from all the orders that meet the granted
  // requests.
  spec wishes = plan.requests.map(request => request.condition)
  claim before programs.write(_, counted, asked, _) {
    asked == sampling and any requests.decide(_, _) returned ruling {
      counted.total() == orders_with(plan.concert, wishes, ruling.granted)
    }
  }

  // There's one ruling, which is on the producer's own requests, and that's the one reported.
  claim requests.decide.calls.size <= 1
  claim before requests.decide(concert, asked) {
    identical(concert, plan.concert) and asked == wishes
  }

  claim before outcomes.write(reported, ruling, _, _) {
    identical(reported, plan) and any requests.decide(_, _) returned decided { decided == ruling }
  }

  // The grid is that of the orders which meet the granted requests, and every row and column sums
  // to the number of those.
  claim before grid_text.write(concert, rows, _, _) {
    identical(concert, plan.concert)
      and is_square(rows, concert.pieces.size)
      and any requests.decide(_, _) returned ruling {
        spec total = orders_with(plan.concert, wishes, ruling.granted)
        (every piece, row in rows {
          row.sum() == total and every slot, cell in row {
            cell == cell_with(plan.concert, wishes, ruling.granted, piece, slot)
          }
        }) and every slot in 0..rows.size { rows.sum(row => row[slot]) == total }
      }
  }

  // It's in the unit that was asked for, and any percentages are shares of that same number.
  claim before grid_text.write(_, _, total, shown_in) {
    shown_in == unit and any requests.decide(_, _) returned ruling {
      total == orders_with(plan.concert, wishes, ruling.granted)
    }
  }

  // The counts go on from the one for the casts alone, by the one with the rules, to that same
  // total, or zero if no order works.
  claim if succeeds { counts.write called }
  claim before counts.write(shown) {
    shown.with_time_to_change == order_count(Concert { ..plan.concert, rules: [] })
  }

  claim before counts.write(shown) {
    plan.concert.rules.is_empty()
      or (shown.with_rules is some(row) and row.orders == order_count(plan.concert))
  }

  claim before counts.write(shown) {
    if order_count(plan.concert) == 0 {
      shown.total() == 0
    } else {
      any requests.decide(_, _) returned ruling {
        shown.total() == orders_with(plan.concert, wishes, ruling.granted)
      }
    }
  }

  // The report only stops short when no order works.
  claim if succeeds and order_count(plan.concert) > 0 {
    grid_text.write called
      and programs.write called
      and (plan.requests.is_empty() or outcomes.write called)
  }

  // Then it gives advice on this concert's rules alone.
  claim if succeeds and order_count(plan.concert) == 0 { advice.write called }
  claim before advice.write(advised, request, _) {
    identical(advised, plan) and (request is none) == (order_count(plan.concert) == 0)
  }

  concert = plan.concert
  possible = orders.count(concert)
  var tally = counts.before_requests(concert, possible)
  add(summary.write(plan))

  // Every request would be impossible here, through no fault of its own.
  if possible == 0 {
    add(counts.write(tally))
    add("\nNo order works, even without requests. Change a cast, a rule or the intermission.\n")
    add(advice.write(plan, none, indent: 0))
    return
  }

  ruling = requests.decide(concert, plan.wishes())
  agreed = requests.meeting(concert, plan.wishes(), ruling.granted)
  counted = Orders.of(agreed)
  proof requests.with_no_requests(concert, wishes)
  if not plan.requests.is_empty() {
    tally.with_requests = WithRequests {
      orders: counted.total(),
      granted: ruling.granted.size,
      asked: plan.requests.size,
    }
  }

  add(counts.write(tally))
  if not plan.requests.is_empty() { add(outcomes.write(plan, ruling, possible, counted.total())) }
  add(grid_text.write(concert, counted.grid(), counted.total(), unit))
  programs.write(concert, counted, sampling, add)
}
