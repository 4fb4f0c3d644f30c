// The tests in this folder run the real command on a simulated machine. This is how they set a
// scene for it.
import server/scenarios { CommandResult, run_command, write_file }
import /src/main { with_command }
import /src/units { Metres }

pub const example_line: Str = embed "../../example/line.json"
pub const example_standard: Str = embed "../../example/standard.json"
const example_readings: Str = embed "../../example/readings.csv"

// All that the command is given. A test names only what differs from a first survey of 200 m of
// sound, straight track.
pub data Scene {
  line: Text = line_to(200),
  standard: Text = example_standard,
  readings: Text = readings_with([]),
  day: Text = "01-05",              // The year is 2027.
  previous: CommandResult? = none,  // The run whose report is followed.
  other_files: List<(Text, Text)> = [],
}

pub fn example() -> Scene { Scene { line: example_line, readings: example_readings } }

// Its one defect is wide gauge from 98 to 102 m, which allows 30 km/h and is due on 02-02.
pub fn wide_gauge() -> Scene { Scene { readings: readings_with([gauge_at(100, "1453")]) } }

pub fn Scene.text(self) -> CommandResult { @run(@arguments()) }

pub fn Scene.json(self) -> CommandResult { @run("{@arguments()} --json") }

pub fn Scene.arguments(self) -> Text {
  "readings.csv --line line.json --standard standard.json --date 2027-{@day}"
    + if @previous is none { "" } else { " --previous previous.json" }
}

// Each run gets a machine of its own, so nothing that an earlier one was given can linger.
pub fn Scene.run(self, arguments: Str) -> CommandResult {
  var result = CommandResult {}
  with_command(() => {
    write_file("line.json", @line)
    write_file("standard.json", @standard)
    write_file("readings.csv", @readings)
    if @previous is some(earlier) { write_file("previous.json", earlier.stdout) }
    for (name, contents) in @other_files { write_file(name, contents) }
    result = run_command(arguments)
  })

  result
}

pub fn refused(message: Str) -> CommandResult {
  CommandResult { exit_code: 2, stderr: "trambands: {message}\n" }
}

pub fn line_to(end: Int) -> Text {
  "\{\"from_m\":0,\"to_m\":{end},\"speed_kmh\":50,\"gauge_mm\":1435,\"chord_m\":10}"
}

pub const header = "position_m,gauge_mm,cant_mm,top_mm,versine_mm\n"

// What one column holds in each reading from `from` to `to`, inclusive.
pub data Cells { column: Size, from: Metres, to: Metres, value: Text }

pub fn gauge_at(at: Metres, value: Str) -> Cells { Cells { column: 1, from: at, to: at, value } }
pub fn cant_at(at: Metres, value: Str) -> Cells { Cells { column: 2, from: at, to: at, value } }
pub fn top_at(at: Metres, value: Str) -> Cells { Cells { column: 3, from: at, to: at, value } }
pub fn versine_at(at: Metres, value: Str) -> Cells { Cells { column: 4, from: at, to: at, value } }

pub fn Cells.up_to(self, to: Metres) -> Cells { Cells { ..self, to } }

// Returns readings that are sound on straight track, except for these cells. Where two changes name
// the same cell, the later one counts.
pub fn readings_with(
  changes: [Cells],
  spacing: Metres = 2,
  from: Metres = 0,
  to: Metres = 200,
) -> Text {
  positions = List.filled_by((to - from).units / spacing.units + 1, index => from + spacing * index)
  if not changes.all(cells => positions.has(cells.from)) { panic("a change is between readings") }

  rows = positions.map(at => {
    var row: List<Text> = [at.text().without_trailing_zeros(), "1435", "0", "0", "0"]
    for cells in changes {
      if cells.from <= at <= cells.to { row[cells.column] = cells.value }
    }

    row.join(",") + "\n"
  })

  header + rows.join("")
}
