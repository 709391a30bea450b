// Words the report. People count slots from 1.
import io
import unicode
import ./concert { Concert }
import ./costs
import ./layout { Column, paragraph }
import ./meaning { leaves_time_to_change, meets, works }
import ./orders { Orders }
import ./plan { Plan }
import ./programs { Sampling }
import ./requests

pub fn write(plan: Plan, sampling: Sampling, add: fn([u8]) fails io.Error) {
  // No offered order puts a dancer in consecutive pieces unless the intermission separates them.
  claim before programs.listing(_, order) { leaves_time_to_change(plan.concert, order) }

  // Every offered order has each piece once, and keeps every rule and every granted request.
  claim before programs.listing(_, order) {
    works(plan.concert, order) and any requests.decide(_, _) returned ruling {
      every request in ruling.granted {
        meets(plan.concert, order, plan.requests[request].condition)
      }
    }
  }

  concert = plan.concert
  possible = orders.count(concert)
  var counts = counts_before_requests(concert, possible)
  add(summary(plan))

  // Every request would be impossible here, through no fault of its own.
  if possible == 0 {
    add(count_table(counts))
    add("\nNo order works, even without requests. Change a cast, a rule or the intermission.\n")
    return
  }

  ruling = requests.decide(concert, plan.wishes())
  agreed = requests.meeting(concert, plan.wishes(), ruling.granted)
  counted = Orders.of(agreed)
  proof requests.with_no_requests(concert, plan.requests.map(request => request.condition))
  if not plan.requests.is_empty() {
    granted = "{ruling.granted.size} of {plan.requests.size.with_noun("request")} granted"
    counts.push((counted.total(), "and with {granted}"))
  }

  add(count_table(counts))
  if not plan.requests.is_empty() { add(costs.write(plan, ruling, possible, counted.total())) }
  add(grid(concert, counted))
  programs.write(concert, counted, sampling, add)
}

// A misspelled dancer counts as someone else, so this shows the names that appear only once.
fn summary(plan: Plan) -> Text {
  pieces = plan.concert.pieces
  pause = if plan.concert.intermission is some(after) {
    "an intermission after slot {after}"
  } else {
    "no intermission"
  }

  var text =
    "{pieces.size.with_noun("piece")}, {plan.dancers.size.with_noun("dancer")} and {pause}.\n"
  once = plan.dancers.filter((key, _) => pieces.count(piece => piece.cast.has(key)) == 1)
  if not once.is_empty() {
    text += paragraph("In only one piece (check the spelling): {once.values().sorted().join(", ")}")
  }

  text
}

fn counts_before_requests(concert: Concert, possible: Int) -> List<(Int, Text)> {
  var in_all = 1
  for choices in 1..=concert.pieces.size { in_all *= choices }
  var counts: List<(Int, Text)> = [
    (in_all, "in all"),
    (orders.count(Concert { ..concert, rules: [] }), "with time for every costume change"),
  ]

  if not concert.rules.is_empty() {
    counts.push((possible, "and with {concert.rules.size.with_noun("rule")}"))
  }

  counts
}

fn count_table(counts: [(Int, Text)]) -> Text {
  rows: List<List<Text>> = counts.map(((count, label)) => [count.with_commas(), label])
  "\nORDERS\n" + unicode.format_table(rows, [:right, :left])
}

// The totals are added up from the cells, so that a reader can check them against the count.
fn grid(concert: Concert, counted: Orders) -> Text {
  rows = counted.grid()
  var columns = List.filled_by(rows.size, slot => Column {
    cells: with_total("Slot {slot + 1}", rows.map(row => row[slot])),
    starts_group: concert.intermission == slot,
  })

  row_totals = rows.map(row => row.sum().with_commas())
  columns.push(Column { cells: ["Total"] + row_totals + [""] })
  labels = ["Piece"] + concert.pieces.map(piece => piece.title) + ["Total"]
  "\nORDERS WITH EACH PIECE IN EACH SLOT\n" + layout.wide_table(labels, columns)
}

fn with_total(heading: Text, numbers: [Int]) -> List<Text> {
  [heading] + numbers.map(number => number.with_commas()) + [numbers.sum().with_commas()]
}
