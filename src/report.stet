// Words the report. People count slots from 1.
import unicode
import unicode/wrapping
import ./concert { Concert }
import ./orders
import ./plan { Plan }

const page_width = 100

pub fn write(plan: Plan) -> Text { [summary(plan), counts(plan.concert)].join("\n") }

// A misspelled dancer counts as someone else, so this shows the names that appear only once.
fn summary(plan: Plan) -> Text {
  pieces = plan.concert.pieces
  pause = if plan.concert.intermission is some(after) {
    "an intermission after slot {after}"
  } else {
    "no intermission"
  }

  var text =
    "{pieces.size.with_noun("piece")}, {plan.dancers.size.with_noun("dancer")} and {pause}.\n"
  once = plan.dancers.filter((key, _) => pieces.count(piece => piece.cast.has(key)) == 1)
  if not once.is_empty() {
    text += paragraph("In only one piece (check the spelling): {once.values().sorted().join(", ")}")
  }

  text
}

fn counts(concert: Concert) -> Text {
  var in_all = 1
  for choices in 1..=concert.pieces.size { in_all *= choices }
  var rows: List<List<Text>> = [
    [in_all.with_commas(), "in all"],
    [
      orders.count(Concert { ..concert, rules: [] }).with_commas(),
      "with time for every costume change",
    ],
  ]

  if not concert.rules.is_empty() {
    rows.push([
      orders.count(concert).with_commas(),
      "and with {concert.rules.size.with_noun("rule")}",
    ])
  }

  "ORDERS\n" + unicode.format_table(rows, [:right, :left])
}

fn paragraph(text: Str) -> Text {
  lines = wrapping.at_spaces(text, F64(page_width), word => F64(unicode.display_width(word)))
  lines.join("\n") + "\n"
}
