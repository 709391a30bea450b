// Words the report. People count slots from 1.
import unicode
import ./concert { Concert }
import ./layout { Column, paragraph }
import ./orders { Orders }
import ./plan { Plan }

pub fn write(plan: Plan) -> Text {
  counted = Orders.of(plan.concert)
  var sections: List<Text> = [summary(plan), counts(plan.concert, counted.total())]
  if counted.total() == 0 {
    sections.push("No order works. Change a cast, a rule or the intermission.\n")
  } else {
    sections.push(grid(plan.concert, counted))
  }

  sections.join("\n")
}

// A misspelled dancer counts as someone else, so this shows the names that appear only once.
fn summary(plan: Plan) -> Text {
  pieces = plan.concert.pieces
  pause = if plan.concert.intermission is some(after) {
    "an intermission after slot {after}"
  } else {
    "no intermission"
  }

  var text =
    "{pieces.size.with_noun("piece")}, {plan.dancers.size.with_noun("dancer")} and {pause}.\n"
  once = plan.dancers.filter((key, _) => pieces.count(piece => piece.cast.has(key)) == 1)
  if not once.is_empty() {
    text += paragraph("In only one piece (check the spelling): {once.values().sorted().join(", ")}")
  }

  text
}

fn counts(concert: Concert, total: Int) -> Text {
  var in_all = 1
  for choices in 1..=concert.pieces.size { in_all *= choices }
  var rows: List<List<Text>> = [
    [in_all.with_commas(), "in all"],
    [
      orders.count(Concert { ..concert, rules: [] }).with_commas(),
      "with time for every costume change",
    ],
  ]

  if not concert.rules.is_empty() {
    rows.push([total.with_commas(), "and with {concert.rules.size.with_noun("rule")}"])
  }

  "ORDERS\n" + unicode.format_table(rows, [:right, :left])
}

// The totals are added up from the cells, so that a reader can check them against the count.
fn grid(concert: Concert, counted: Orders) -> Text {
  rows = counted.grid()
  var columns = List.filled_by(rows.size, slot => Column {
    cells: with_total("Slot {slot + 1}", rows.map(row => row[slot])),
    starts_group: concert.intermission == slot,
  })

  row_totals = rows.map(row => row.sum().with_commas())
  columns.push(Column { cells: ["Total"] + row_totals + [""] })
  labels = ["Piece"] + concert.pieces.map(piece => piece.title) + ["Total"]
  "ORDERS WITH EACH PIECE IN EACH SLOT\n" + layout.wide_table(labels, columns)
}

fn with_total(heading: Text, numbers: [Int]) -> List<Text> {
  [heading] + numbers.map(number => number.with_commas()) + [numbers.sum().with_commas()]
}
