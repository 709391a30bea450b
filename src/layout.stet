// Fits text and tables to the page.
import unicode
import unicode/wrapping

const page_width = 100
const column_gap = 2  // This is what `unicode.format_table` leaves.

// A column of numbers, with its heading first. It has a cell for each row of its table.
pub data Column { cells: List<Text>, starts_group: Bool = false }

pub fn paragraph(text: Str, indent: Size = 0) -> Text {
  room = F64(page_width - indent)
  lines = wrapping.at_spaces(text, room, word => F64(unicode.display_width(word)))
  lines.map(line => "{" ".repeat(indent)}{line}\n").join("")
}

// Returns one table if that fits the page. Otherwise it's split into several, each with the row
// labels: at the start of each group, and wherever else the page is full.
pub fn wide_table(labels: [Text], columns: [Column]) -> Text {
  room = page_width - widest(labels)
  if columns.sum(column => column.width()) <= room { return block(labels, columns) }

  var blocks = List<Text>(), start = 0, used = 0
  for at, column in columns {
    if at > start and (column.starts_group or used + column.width() > room) {
      blocks.push(block(labels, columns[start..at]))
      (start, used) = (at, 0)
    }

    used += column.width()
  }

  blocks.push(block(labels, columns[start..]))
  blocks.join("\n")
}

fn block(labels: [Text], columns: [Column]) -> Text {
  rows =
    List.filled_by(labels.size, row => [labels[row]] + columns.map(column => column.cells[row]))
  unicode.format_table(rows, [unicode.Align.left] + List.filled(columns.size, unicode.Align.right))
}

fn Column.width(self) -> Int { column_gap + widest(@cells) }

fn widest(cells: [Text]) -> Int {
  cells.map(cell => unicode.display_width(cell)).max() else panic("a column has a heading")
}

test "a table that fits stays whole" {
  columns = [Column { cells: ["1", "20"] }, Column { cells: ["2", "3"], starts_group: true }]
  expect wide_table(["", "Café"], columns) == "       1  2\nCafé  20  3\n"
}

test "a wide table is split at each group, and where the page is full" {
  cell = "9".repeat(31)
  columns = List.filled_by(5, at => Column { cells: [cell], starts_group: at == 4 })
  expect wide_table(["A"], columns) == "A  {cell}  {cell}  {cell}\n\nA  {cell}\n\nA  {cell}\n"
}

test "a label that's wider than the page loses no column" {
  label = "A".repeat(120)
  expect wide_table([label], [Column { cells: ["1"] }, Column { cells: ["2"] }])
    == "{label}  1\n\n{label}  2\n"
}
