// Fits text and tables to the page.
import unicode
import unicode/wrapping

const page_width = 100
const column_gap = 2  // This is what `unicode.format_table` leaves.

// A column of numbers, with its heading first. It has a cell for each row of its table.
pub data Column { cells: List<Text>, starts_group: Bool = false }

pub fn paragraph(text: Str, indent: Size = 0) -> Text {
  room = F64(page_width - indent)
  lines = wrapping.at_spaces(text, room, word => F64(unicode.display_width(word)))
  lines.map(line => "{" ".repeat(indent)}{line}\n").join("")
}

pub fn name_list(heading: Str, names: [Text], indent: Size = 0) -> Text {
  if names.is_empty() { "" } else { paragraph("{heading}: {names.sorted().join(", ")}", indent) }
}

// Returns one table if that fits the page. Otherwise each group gets its own, with the row labels,
// and a group that's still too wide is halved until its parts fit.
pub fn wide_table(labels: [Text], columns: [Column]) -> Text {
  width = widest(labels) + columns.sum(column => column.width())
  if width <= page_width or columns.size <= 1 { return block(labels, columns) }
  cut = 1 + (columns[1..].find_where(column => column.starts_group) else columns.size / 2 - 1)
  "{wide_table(labels, columns[..cut])}\n{wide_table(labels, columns[cut..])}"
}

fn block(labels: [Text], columns: [Column]) -> Text {
  rows =
    List.filled_by(labels.size, row => [labels[row]] + columns.map(column => column.cells[row]))
  unicode.format_table(rows, [unicode.Align.left] + List.filled(columns.size, unicode.Align.right))
}

fn Column.width(self) -> Int { column_gap + widest(@cells) }

fn widest(cells: [Text]) -> Int {
  cells.map(cell => unicode.display_width(cell)).max() else panic("a column has a heading")
}

test "a table that fits stays whole" {
  columns = [Column { cells: ["1", "20"] }, Column { cells: ["2", "3"], starts_group: true }]
  expect wide_table(["", "Café"], columns) == "       1  2\nCafé  20  3\n"
}

test "a wide table is split at each group, and then into even parts" {
  cell = "9".repeat(31)
  columns = List.filled_by(7, at => Column { cells: [cell], starts_group: at == 4 })
  expect wide_table(["A"], columns)
    == "A  {cell}  {cell}\n\nA  {cell}  {cell}\n\nA  {cell}  {cell}  {cell}\n"
}

test "a label that's wider than the page loses no column" {
  label = "A".repeat(120)
  expect wide_table([label], [Column { cells: ["1"] }, Column { cells: ["2"] }])
    == "{label}  1\n\n{label}  2\n"
}
