// These tests run the real main on a simulated machine.
import server/scenarios { CommandResult, run_command, write_file }
import ./units { Metres }

const example_line: Str = embed "../example/line.json"
const example_standard: Str = embed "../example/standard.json"
const example_readings: Str = embed "../example/readings.csv"

const command = "readings.csv --line line.json --standard standard.json --date 2027-01-05"
const header = "position_m,gauge_mm,cant_mm,top_mm,versine_mm\n"

// Runs `steps` on a simulated machine that has the command installed.
pub fn with_command(steps: fn()) { scenarios.run(main, autostart: false, steps) }

fn with_example(scene: fn()) {
  with_command(() => {
    write_file("line.json", example_line)
    write_file("standard.json", example_standard)
    write_file("readings.csv", example_readings)
    scene()
  })
}

fn refused(message: Str) -> CommandResult {
  CommandResult { exit_code: 2, stderr: "trambands: {message}\n" }
}

const short_line = `{"from_m":0,"to_m":40,"speed_kmh":50,"gauge_mm":1435,"chord_m":10}`

// The rest follow defects along 200 m of straight track, which is read every 2 m.

data Cell { at: Int, column: Size, value: Text }

fn gauge_at(at: Int, value: Str) -> Cell { Cell { at, column: 1, value } }
fn top_at(at: Int, value: Str) -> Cell { Cell { at, column: 3, value } }

// Returns readings that are sound, except for these cells.
fn readings_with(cells: [Cell], last: Int = 200) -> Text {
  var rows: List<List<Text>> =
    List.filled_by(last / 2 + 1, index => ["{2 * index}", "1435", "0", "0", "0"])
  for cell in cells { rows[cell.at / 2][cell.column] = cell.value }
  header + rows.map(row => row.join(",") + "\n").join("")
}

fn survey_on(day: Str, readings: Str, after: CommandResult?) -> CommandResult {
  write_file("readings.csv", readings)
  dated = command.replace("01-05", "{day} --json")
  previous = after else return run_command(dated)
  write_file("previous.json", previous.stdout)
  run_command("{dated} --previous previous.json")
}

// Gives the scene a first report, whose one defect is wide gauge at 100 m.
fn with_report_a(scene: fn(CommandResult)) {
  with_example(() => {
    write_file("line.json", short_line.replace("40", "200"))
    scene(survey_on("01-05", readings_with([gauge_at(100, "1453")]), none))
  })
}

// Returns sound readings from 0 to 200 m, except for the gauge.
fn readings_every(spacing: Metres, gauge: fn(Metres) -> Text) -> Text {
  positions = List.filled_by(Metres(200).units / spacing.units + 1, index => spacing * index)
  header + positions.map(at => "{at},{gauge(at)},0,0,0\n").join("")
}

// Adds columns to the readings. `cells` returns a row's, given its position.
fn with_columns(readings: Str, names: Str, cells: fn(Metres) -> Text) -> Text {
  rows = readings.lines()[1..].map(row => {
    at = Metres.read(row.cut(',').0) else panic("a row starts with its position")
    "{row},{cells(at)}\n"
  })

  "{header.trim()},{names}\n{rows.join("")}"
}

test "ditto marks that would hide a bad reading are refused" with scenarios {
  readings = readings_every(1, at => if at == 101 { "1470" } else { "1435" })
  dittoed = with_columns(readings, "note", at => if 100 <= at <= 101 { `"` } else { "" })
  with_report_a(_ => {
    expect survey_on("01-05", dittoed, none)
      == refused("readings.csv: column 6: has a line break, which could hide a row, on line 102")
  })
}

test "so is a note of two lines" with scenarios {
  noted = with_columns(readings_with([]), "note", at => if at == 100 { "\"a\nb\"" } else { "" })
  with_report_a(_ => {
    expect survey_on("01-05", noted, none)
      == refused("readings.csv: column 6: has a line break, which could hide a row, on line 52")
  })
}

test "any other quoted note is accepted, however the rows end" with scenarios {
  noted = with_columns(readings_with([]), "note", at => if at == 100 { `"a, ""b"""` } else { "" })
  (ending, last_ending) = each(("\n", "\n"), ("\n", ""), ("\r\n", "\r\n"), ("\r\n", ""))
  with_report_a(_ => {
    expect survey_on("01-05", noted.lines().join(ending) + last_ending, none).exit_code == 0
  })
}

test "a second previous report is refused, and doesn't replace the first" with scenarios {
  second = each("--previous b.json", "--previous=b.json", "--previous a.json")
  with_report_a(_ => {
    near = readings_with([gauge_at(50, "1470")], 110)
    far = header + readings_with([gauge_at(150, "1470")]).lines()[46..].join("\n")
    write_file("a.json", survey_on("01-05", near, none).stdout)
    write_file("b.json", survey_on("01-05", far, none).stdout)
    write_file("readings.csv", header)
    expect run_command(command.replace("01-05", "01-06 --previous a.json {second}"))
      == refused("--previous was given twice (see --help)")
  })
}

test "no other value may be given twice either, even if it's the same" with scenarios {
  (again, message) = each(
    ("--date 2027-01-05", "--date was given twice"),
    ("--line line.json", "--line was given twice"),
    ("--standard standard.json", "--standard was given twice"),
    ("readings.csv", "too many arguments for READINGS: expected 1"),
  )
  with_report_a(_ => {
    write_file("readings.csv", readings_with([]))
    expect run_command("{command} {again}") == refused("{message} (see --help)")
  })
}

// Returns the text report's table of defects, once wide gauge every 4 m from 10 m has joined up.
fn defects_joined_to(last: Int) -> List<Text> {
  worn = List.filled_by(last / 2 - 4, index => gauge_at(10 + 2 * index, "1447"))
  apart = survey_on("01-05", readings_with(worn.filter(cell => cell.at % 4 == 2)), none)
  write_file("previous.json", apart.stdout)
  write_file("readings.csv", readings_with(worn + [top_at(10, "12")]))
  report = run_command(command.replace("01-05", "01-06 --previous previous.json")).stdout
  report.lines()[6..9].map(row => "{row}")
}

test "a list of more than 30 characters doesn't widen the continues column" with scenarios {
  with_report_a(_ => {
    expect defects_joined_to(42) == [
      "id   fault  where (m)  worst         allows   urgency   repair by   status  first seen  "
        + "continues  coincides with",
      "D1   gauge  8 to 44    +12 mm at 10  50 km/h  priority  2027-02-03  repeat  2027-01-05  "
        + "D1, D2, D3, D4, D5, D6, D7, D8, D9  D10",
      "D10  top    8 to 12    +12 mm at 10  50 km/h  priority  2027-02-03  new     2027-01-06  "
        + "none       D1",
    ]
  })
}

test "a list of 30 characters does" with scenarios {
  with_report_a(_ => {
    expect defects_joined_to(38) == [
      "id  fault  where (m)  worst         allows   urgency   repair by   status  first seen  "
        + "continues                       coincides with",
      "D1  gauge  8 to 40    +12 mm at 10  50 km/h  priority  2027-02-03  repeat  2027-01-05  "
        + "D1, D2, D3, D4, D5, D6, D7, D8  D9",
      "D9  top    8 to 12    +12 mm at 10  50 km/h  priority  2027-02-03  new     2027-01-06  "
        + "none                            D1",
    ]
  })
}

test "two other columns may share a name, and change neither report" with scenarios {
  dated = command + each("", " --json")
  readings = readings_with([gauge_at(100, "1453")])
  with_report_a(_ => {
    write_file("readings.csv", readings)
    plain = run_command(dated)
    write_file("readings.csv", with_columns(readings, "note,note", _ => "a,b"))
    expect plain.exit_code == 1 and run_command(dated) == plain
  })
}

test "a second gauge_mm column is refused" with scenarios {
  with_report_a(_ => {
    expect survey_on("01-05", with_columns(readings_with([]), "gauge_mm", _ => "1470"), none)
      == refused("readings.csv: two columns have the same name, on line 1")
  })
}
