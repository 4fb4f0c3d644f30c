// Lays out the text report's tables. Their cells are all ASCII, so a cell's size is its width.

const gap = "  "

pub type Column {
  heading: Text,
  cells: List<Text>,
  // A longer cell is written whole, but doesn't widen the column. Otherwise one long list would pad
  // every row to its length.
  max_width: Size? = none,
}

// Makes a column with a cell for each of these rows.
pub fn Column.new<T>(
  heading: Str,
  rows: [T],
  cell: fn(T) -> Text,
  max_width: Size? = none,
) -> Column {
  Column { heading, cells: rows.map(cell), max_width }
}

fn Column.width(self) -> Size {
  var width = @heading.size
  for cell in @cells {
    if @max_width is some(most) and cell.size > most { continue }
    width = max(width, cell.size)
  }

  width
}

// Returns a blank line, the title and then the table, or says that there are no rows.
pub fn section(title: Str, columns: [Column]) -> Text {
  require columns is [first, ..] and columns.all(column => column.cells.size == first.cells.size)

  row_count = columns[0].cells.size
  if row_count == 0 { return "\n{title}: none\n" }

  widths = columns.map(column => column.width())
  var text = "\n{title}\n"
  add_line(edit text, columns.map(column => column.heading[..]), widths)
  for row in 0..row_count {
    add_line(edit text, columns.map(column => column.cells[row][..]), widths)
  }

  text
}

// Nothing is padded after the last cell that isn't blank.
fn add_line(edit text: Text, cells: [Str], widths: [Size]) {
  last = cells.find_last_where(cell => not cell.is_empty()) else 0
  for index, cell in cells[..last] {
    text.add(cell)
    for _ in cell.size..widths[index] { text.push(' ') }
    text.add(gap)
  }

  text.add(cells[last])
  text.push('\n')
}
