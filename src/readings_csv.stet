// Reads a survey's readings from CSV, so that every row is either used or refused.
import csv
import ./survey { Reading }

pub fn read_csv(text: Str) -> List<Reading> {
  check_one_line_each(text)
  repeats = repeated_columns(text)
  check_none_is_real(repeats)
  renamed = with_names_blanked(text, repeats)
  csv.decode<Reading>(renamed else text, ',', csv.RecordOptions { trim_cells: true })
}

// CSV lets a quoted cell run over several lines, so two ditto marks would make a note of the rows
// between them. What isn't CSV at all is left for the decoder to refuse.
fn check_one_line_each(text: Str) {
  if not text.has('"') { return }

  var rows = csv.reader(text, ',')
  while rows.next() catch _ { false } {
    index = rows.row.find_where(cell => cell.has('\n') or cell.has('\r')) else continue
    fail csv.RecordError {
      column: "column {index + 1}",
      line: rows.line,
      message: "has a line break, which could hide a row",
    }
  }
}

// A cell of the header whose name an earlier cell already has.
data RepeatedColumn { name: Text, line: Size, row_number: Size, index: Size }

const padding = ascii_set(" \t")  // This is what `trim_cells` takes off a name.

fn repeated_columns(text: Str) -> List<RepeatedColumn> {
  var header = csv.reader(text, ',')
  if not header.next() { return [] }

  var seen = Set<Text>(), repeats = List<RepeatedColumn>()
  for index, cell in header.row {
    name = cell.trim_chars(padding)
    if seen.has(name) and not cell.is_empty() {
      repeats.push(RepeatedColumn { name, line: header.line, row_number: header.row_number, index })
    }

    seen.add(name)
  }

  repeats
}

// Only columns that are ignored may share a name. A second column of real values would go unread.
fn check_none_is_real(repeats: [RepeatedColumn]) {
  real_names = csv.column_names<Reading>()
  real = repeats.first_where(repeat => real_names.has(repeat.name)) else return
  fail csv.ParseError { line: real.line, kind: :duplicate_column }
}

// `csv.decode` lets columns share only a blank name. `csv.decode_with` can allow any repeats, but
// it's a quarter slower on a million readings, and words some refusals differently. Returns none if
// there's nothing to blank, so that the usual file isn't copied.
fn with_names_blanked(text: Str, repeats: [RepeatedColumn]) -> Text? {
  if repeats.is_empty() { return none }

  changes = repeats.map(repeat => csv.Change.set(repeat.row_number, repeat.index, ""))
  csv.with_changes(text, csv.Writer.for_programs(','), changes) catch csv.MissingRow(_) {
    panic("the header was just read")
  }
}
