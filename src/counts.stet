// Words the table of counts, which shows how the casts, the rules and the requests each cut down
// the orders.
import unicode
import ./concert { Concert }
import ./meaning { order_count }
import ./orders

pub data Counts {
  in_all: Int,
  with_time_to_change: Int,
  with_rules: WithRules? = none,        // It's none if there are no rules.
  with_requests: WithRequests? = none,  // It's none if no request was judged.
}

pub data WithRules { orders: Int, rules: Int }
pub data WithRequests { orders: Int, granted: Int, asked: Int }

// The count that ends the table.
pub spec fn Counts.total(self) -> Int {
  if @with_requests is some(row) { return row.orders }
  if @with_rules is some(row) { row.orders } else { @with_time_to_change }
}

// `possible` is the number of orders that work, which the caller has already counted.
pub fn before_requests(concert: Concert, possible: Int) -> Counts {
  proved require possible == order_count(concert)
  claim result.with_time_to_change == order_count(Concert { ..concert, rules: [] })
  claim concert.rules.is_empty() or (result.with_rules is some(row) and row.orders == possible)
  claim result.total() == possible

  var in_all = 1
  for choices in 1..=concert.pieces.size { in_all *= choices }
  with_time_to_change = orders.count(Concert { ..concert, rules: [] })
  var counts = Counts { in_all, with_time_to_change }
  if not concert.rules.is_empty() {
    counts.with_rules = WithRules { orders: possible, rules: concert.rules.size }
  }

  counts
}

pub fn write(counts: Counts) -> Text {
  var rows: List<List<Text>> = [
    [counts.in_all.with_commas(), "in all"],
    [counts.with_time_to_change.with_commas(), "with time for every costume change"],
  ]

  if counts.with_rules is some(row) {
    rows.push([row.orders.with_commas(), "and with {row.rules.with_noun("rule")}"])
  }

  if counts.with_requests is some(row) {
    granted = "{row.granted} of {row.asked.with_noun("request")} granted"
    rows.push([row.orders.with_commas(), "and with {granted}"])
  }

  "\nORDERS\n" + unicode.format_table(rows, [:right, :left])
}
