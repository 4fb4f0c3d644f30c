import ./fixtures { perfect }

const header = "position_m,gauge_mm,cant_mm,top_mm,versine_mm\n"

test "a blank cell is a missing value, and not a zero" {
  expect read_csv("{header}0.25, 1436.5, ,-2,\n")
    == [Reading { at: 0.25, gauge: 1436.5, cant: none, top: -2, versine: none }]
}

test "a cell that isn't a number in range is refused, with its place" {
  cell = each("wide", "NaN", "100000.01", "1435.001")
  expect read_csv("{header}0,1435,0,0,0\n1,{cell},0,0,0\n") fails csv.RecordError {
    column: "gauge_mm",
    line: 3,
    ..,
  }
}

test "a missing column or a short row is refused" {
  expect read_csv("position_m,gauge_mm,cant_mm,top_mm\n0,1435,0,0\n") fails _
  expect read_csv("{header}0,1435,0\n") fails _
}

// The pieces that a quoted cell is drawn from. The last would be a row of its own without the
// quotes.
table Piece | text: Str {
  word      | "x"
  space     | " "
  comma     | ","
  quote     | `""`
  lf        | "\n"
  cr        | "\r"
  row       | "\n9,1470,0,0,0,,"
}

type Row = Int where 0 <= it <= 3
type Column = Int where 0 <= it <= 6

test "every line is a row that's used, or else the readings are refused at that row" (
  pieces: List<Piece>,
  row: Row,
  column: Column,
  blank_lines: Row,
  ends_in_crlf: Bool,
) {
  var rows: List<List<Text>> = ["{header.trim()},note,by".split(',').map(name => Text(name))]
  for at in 1..=3 { rows.push(["{at}", "1435", "0", "0", "0", "", ""]) }

  // Without a line break, only a cell that's ignored can hold any text.
  drawn = pieces.map(piece => piece.text).join("")
  has_break = pieces.any(piece => piece is :lf | :cr | :row)
  rows[row][column] = "\"{rows[row][column]}{if has_break or column >= 5 { drawn } else { "" }}\""

  ending: Str = if ends_in_crlf { "\r\n" } else { "\n" }
  text = ending.repeat(blank_lines) + rows.map(cells => cells.join(",")).join(ending)
  readings = read_csv(text) catch csv.RecordError(e) {
    expect has_break and e.line == blank_lines + row + 1 and "{e}".contains("has a line break")
    return
  }

  expect not has_break and readings == [perfect(1), perfect(2), perfect(3)]
}

// The last five are real columns' names, with and without the spaces that are ignored.
table Heading | text: Str {
  note        | "note"
  spaced_note | " note"
  by          | "by"
  unnamed     | ""
  space       | " "
  position    | "position_m"
  gauge       | " gauge_mm"
  cant        | `"cant_mm"`
  top         | "top_mm\t"
  versine     | "versine_mm"
}

test "more columns change nothing, wherever they are, unless one repeats a real one" (
  others: List<(Heading, u8)>,
  allows_real: Bool,
) {
  var names = header.trim().split(',').list(), cells: List<Str> = ["1", "1436", "2", "3", "4"]
  var repeats_real = false
  for (heading, place) in others {
    is_real = heading is :position | :gauge | :cant | :top | :versine
    if is_real and not allows_real { continue }
    repeats_real = repeats_real or is_real
    at = Int(place) % (names.size + 1)
    names.insert(at, heading.text)
    cells.insert(at, "9")
  }

  text = "{names.join(",")}\n{cells.join(",")}\n"
  if repeats_real {
    expect read_csv(text) fails csv.ParseError { line: 1, kind: :duplicate_column }
  } else {
    expect read_csv(text) == [Reading { at: 1, gauge: 1436, cant: 2, top: 3, versine: 4 }]
  }
}

test "a shared name keeps each row's line, even after a byte-order mark or blank lines" {
  (start, line) = each(("", 3), ("\u{feff}", 3), ("\n\r\n", 5))
  text = "{start}note,note,{header}a,b,0,1435,0,0,0\n"
  expect read_csv("{text},,,,,,\n") == [perfect(0)]
  expect read_csv("{text}a,b,1,wide,0,0,0\n") fails csv.RecordError(e) and e.line == line
}
