// Words the grid, in counts or in percentages. People count slots from 1.
import ./concert { Concert }
import ./layout { Column }
import ./orders { Count }
import ./percentages { adds_up, are_close }

// What the grid is printed in.
pub table Unit | heading: Str {
  count        | "ORDERS WITH EACH PIECE IN EACH SLOT"
  percent      | "SHARE OF ORDERS WITH EACH PIECE IN EACH SLOT"
}

// A rare cell may round to 0%, so among percentages, one that never happens is a dash.
type Cell = number(Int) | dash

fn Cell.amount(self) -> Int {
  if self is :number(number) { number } else { 0 }
}

spec fn amounts(cells: [List<Cell>]) -> List<List<Int>> {
  cells.map(row => row.map(cell => cell.amount()))
}

// The cells are percentages that are each less than a point from the exact share, and sum to 100 in
// every row and column. A cell is a dash just when its count is zero.
spec fn are_shares(cells: [List<Cell>], counts: [List<Int>], total: Int) -> Bool {
  are_close(amounts(cells), counts, total)
    and adds_up(amounts(cells), 100)
    and every piece, row in cells {
      every slot, cell in row { (cell is :dash) == (counts[piece][slot] == 0) }
    }
}

// `counts[piece][slot]` is how many of the `total` orders put that piece in that slot.
pub fn write(concert: Concert, counts: [List<Int>], total: Count, unit: Unit) -> Text {
  proved require adds_up(counts, total)

  // One grid is worded, with this concert's titles and in the unit that was asked for.
  claim table_text.calls.size == 1
  claim before table_text(named, cells, shown_in) {
    identical(named, concert) and shown_in == unit and match unit {
      :count => amounts(cells) == counts
      :percent => are_shares(cells, counts, total)
    }
  }

  cells = match unit {
    :count => counts.map(row => row.map(count => Cell.number(count)))
    :percent => shares(counts, total)
  }

  table_text(concert, cells, unit)
}

fn shares(counts: [List<Int>], total: Count) -> List<List<Cell>> {
  proved require adds_up(counts, total)
  claim are_shares(result, counts, total)

  percents = percentages.of(counts, total)
  List.filled_by(counts.size, piece => List.filled_by(counts.size, slot => {
    if counts[piece][slot] == 0 { Cell.dash } else { Cell.number(percents[piece][slot]) }
  }))
}

// The totals are added up from the cells, so that a reader can check them against the count.
fn table_text(concert: Concert, cells: [List<Cell>], unit: Unit) -> Text {
  var columns = List<Column>()
  for slot in 0..cells.size {
    texts = cells.map(row => row[slot].text(unit))
    total = unit.text(cells.sum(row => row[slot].amount()))
    starts_group = concert.intermission == slot
    columns.push(Column { cells: ["Slot {slot + 1}"] + texts + [total], starts_group })
  }

  row_totals = cells.map(row => unit.text(row.sum(cell => cell.amount())))
  columns.push(Column { cells: ["Total"] + row_totals + [""] })
  labels = ["Piece"] + concert.pieces.map(piece => piece.title) + ["Total"]
  "\n{unit.heading}\n" + layout.wide_table(labels, columns)
}

fn Cell.text(self, unit: Unit) -> Text {
  claim if unit is :percent { (result == "-") == (self is :dash) }

  match self {
    :number(number) => unit.text(number)
    :dash => "-"
  }
}

fn Unit.text(self, number: Int) -> Text {
  match self {
    :count => number.with_commas()
    :percent => "{number}%"
  }
}
