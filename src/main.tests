// These tests run the real main on a simulated machine.
import server/scenarios { CommandResult, run_command, write_file }
import ./command/listing { listed }
import ./units { Metres }

const example_line: Str = embed "../example/line.json"
const example_standard: Str = embed "../example/standard.json"
const example_readings: Str = embed "../example/readings.csv"

const command = "readings.csv --line line.json --standard standard.json --date 2027-01-05"
const header = "position_m,gauge_mm,cant_mm,top_mm,versine_mm\n"

// Runs `steps` on a simulated machine that has the command installed.
pub fn with_command(steps: fn()) { scenarios.run(main, autostart: false, steps) }

fn with_example(scene: fn()) {
  with_command(() => {
    write_file("line.json", example_line)
    write_file("standard.json", example_standard)
    write_file("readings.csv", example_readings)
    scene()
  })
}

fn refused(message: Str) -> CommandResult {
  CommandResult { exit_code: 2, stderr: "trambands: {message}\n" }
}

const short_line = `{"from_m":0,"to_m":40,"speed_kmh":50,"gauge_mm":1435,"chord_m":10}`

// The rest follow defects along 200 m of straight track, which is read every 2 m.

data Cell { at: Int, column: Size, value: Text }

fn gauge_at(at: Int, value: Str) -> Cell { Cell { at, column: 1, value } }
fn top_at(at: Int, value: Str) -> Cell { Cell { at, column: 3, value } }

// Returns readings that are sound, except for these cells.
fn readings_with(cells: [Cell], last: Int = 200) -> Text {
  var rows: List<List<Text>> =
    List.filled_by(last / 2 + 1, index => ["{2 * index}", "1435", "0", "0", "0"])
  for cell in cells { rows[cell.at / 2][cell.column] = cell.value }
  header + rows.map(row => row.join(",") + "\n").join("")
}

fn survey_on(day: Str, readings: Str, after: CommandResult?) -> CommandResult {
  write_file("readings.csv", readings)
  dated = command.replace("01-05", "{day} --json")
  previous = after else return run_command(dated)
  write_file("previous.json", previous.stdout)
  run_command("{dated} --previous previous.json")
}

// Gives the scene a first report, whose one defect is wide gauge at 100 m.
fn with_report_a(scene: fn(CommandResult)) {
  with_example(() => {
    write_file("line.json", short_line.replace("40", "200"))
    scene(survey_on("01-05", readings_with([gauge_at(100, "1453")]), none))
  })
}

fn set_weekends_off(value: Str, standard: Str = example_standard) {
  write_file("standard.json", standard.replace(`"zones"`, "\"weekends_off\": {value}, \"zones\""))
}

fn with_weekends_off(scene: fn()) {
  with_example(() => {
    write_file("line.json", short_line.replace("40", "200"))
    set_weekends_off("true")
    scene()
  })
}

// These are a routine defect, a priority one and an urgent one.
fn three_gauges() -> Text {
  readings_with([gauge_at(20, "1447"), gauge_at(100, "1453"), gauge_at(160, "1460")])
}

fn deadlines_in(result: CommandResult) -> List<Text> {
  listed(result, "defects", "id urgency deadline")
}

test "with weekends off, a deadline on a Saturday or a Sunday moves to Monday" with scenarios {
  (day, routine, priority, urgent) = each(
    ("01-04", "04-05", "02-01", "01-11"),
    ("01-09", "04-09", "02-08", "01-18"),
    ("01-10", "04-12", "02-08", "01-18"),
  )
  with_weekends_off(() => {
    expect deadlines_in(survey_on(day, three_gauges(), none))
      == ["D1 routine {routine}", "D2 priority {priority}", "D3 urgent {urgent}"]
  })
}

test "if weekends_off is false or left out, both reports differ only in their deadlines"
    with scenarios {
  dated = command.replace("01-05", each("01-10", "01-10 --json"))
  with_weekends_off(() => {
    write_file("readings.csv", three_gauges())
    var expected = run_command(dated)
    for (moved, unmoved) in [("04-12", "04-10"), ("02-08", "02-07"), ("01-18", "01-17")] {
      expect expected.stdout.count(moved) == 1
      expected.stdout = expected.stdout.replace(moved, unmoved)
    }

    set_weekends_off("false")
    expect run_command(dated) == expected
    write_file("standard.json", example_standard)
    expect run_command(dated) == expected
  })
}

test "an immediate repair is due at a weekend" with scenarios {
  with_weekends_off(() => {
    readings = readings_with([gauge_at(100, "1470")])
    closure: List<Text> = ["D1 gauge 0 immediate 01-09"]
    fields = "id fault speed_kmh urgency deadline"
    expect listed(survey_on("01-09", readings, none), "defects", fields) == closure

    set_weekends_off("true", example_standard.replace(`"immediate": 0`, `"immediate": 1`))
    expect listed(survey_on("01-08", readings, none), "defects", fields) == closure
  })
}

test "so is one that's immediate only because faults coincide" with scenarios {
  with_weekends_off(() => {
    result = survey_on("01-09", readings_with([gauge_at(100, "1460"), top_at(100, "12")]), none)
    expect listed(result, "defects", "id fault urgency deadline")
      == ["D1 gauge immediate 01-09", "D2 top priority 02-08"]
  })
}

test "a repair that was moved to Monday is overdue from Tuesday" with scenarios {
  (day, is_overdue) = each(("01-17", false), ("01-18", false), ("01-19", true))
  with_weekends_off(() => {
    readings = readings_with([gauge_at(100, "1460")])
    first = survey_on("01-09", readings, none)
    expect deadlines_in(first) == ["D1 urgent 01-18"]
    expect listed(survey_on(day, readings, first), "defects", "id status deadline is_overdue")
      == ["D1 repeat 01-18 {is_overdue}"]

    text = run_command(command.replace("01-05", "{day} --previous previous.json")).stdout
    expect text.contains("2027-01-18 OVERDUE") == is_overdue
  })
}

test "a deadline moves into the new year" with scenarios {
  with_weekends_off(() => {
    expect deadlines_in(survey_on("12-04", readings_with([gauge_at(100, "1453")]), none))
      == ["D1 priority 2028-01-03"]
  })
}

test "a weekends_off that isn't true or false is refused" with scenarios {
  value = each(`"yes"`, "1", `"true"`, "0", "null")
  reason = if value == "null" { "is null" } else { "must be true or false" }
  with_weekends_off(() => {
    set_weekends_off(value)
    expect survey_on("01-04", three_gauges(), none)
      == refused("standard.json: \"weekends_off\": {reason}")
  })
}

test "turning weekends_off on or off leaves a known defect's deadline where it was" with scenarios {
  (before, after, due) = each(("false", "true", "01-16"), ("true", "false", "01-18"))
  with_weekends_off(() => {
    readings = readings_with([gauge_at(100, "1460")])
    set_weekends_off(before)
    first = survey_on("01-09", readings, none)
    set_weekends_off(after)
    expect deadlines_in(survey_on("01-18", readings, first)) == ["D1 urgent {due}"]
  })
}

test "a repair that's no longer immediate keeps its weekend deadline" with scenarios {
  with_weekends_off(() => {
    closed = survey_on("01-09", readings_with([gauge_at(100, "1470")]), none)
    eased = survey_on("01-10", readings_with([gauge_at(100, "1447")]), closed)
    expect listed(eased, "defects", "id urgency deadline is_overdue") == ["D1 routine 01-09 true"]
  })
}

// Returns sound readings from 0 to 200 m, except for the gauge.
fn readings_every(spacing: Metres, gauge: fn(Metres) -> Text) -> Text {
  positions = List.filled_by(Metres(200).units / spacing.units + 1, index => spacing * index)
  header + positions.map(at => "{at},{gauge(at)},0,0,0\n").join("")
}

// Adds columns to the readings. `cells` returns a row's, given its position.
fn with_columns(readings: Str, names: Str, cells: fn(Metres) -> Text) -> Text {
  rows = readings.lines()[1..].map(row => {
    at = Metres.read(row.cut(',').0) else panic("a row starts with its position")
    "{row},{cells(at)}\n"
  })

  "{header.trim()},{names}\n{rows.join("")}"
}

test "ditto marks that would hide a bad reading are refused" with scenarios {
  readings = readings_every(1, at => if at == 101 { "1470" } else { "1435" })
  dittoed = with_columns(readings, "note", at => if 100 <= at <= 101 { `"` } else { "" })
  with_report_a(_ => {
    expect survey_on("01-05", dittoed, none)
      == refused("readings.csv: column 6: has a line break, which could hide a row, on line 102")
  })
}

test "so is a note of two lines" with scenarios {
  noted = with_columns(readings_with([]), "note", at => if at == 100 { "\"a\nb\"" } else { "" })
  with_report_a(_ => {
    expect survey_on("01-05", noted, none)
      == refused("readings.csv: column 6: has a line break, which could hide a row, on line 52")
  })
}

test "any other quoted note is accepted, however the rows end" with scenarios {
  noted = with_columns(readings_with([]), "note", at => if at == 100 { `"a, ""b"""` } else { "" })
  (ending, last_ending) = each(("\n", "\n"), ("\n", ""), ("\r\n", "\r\n"), ("\r\n", ""))
  with_report_a(_ => {
    expect survey_on("01-05", noted.lines().join(ending) + last_ending, none).exit_code == 0
  })
}

test "a second previous report is refused, and doesn't replace the first" with scenarios {
  second = each("--previous b.json", "--previous=b.json", "--previous a.json")
  with_report_a(_ => {
    near = readings_with([gauge_at(50, "1470")], 110)
    far = header + readings_with([gauge_at(150, "1470")]).lines()[46..].join("\n")
    write_file("a.json", survey_on("01-05", near, none).stdout)
    write_file("b.json", survey_on("01-05", far, none).stdout)
    write_file("readings.csv", header)
    expect run_command(command.replace("01-05", "01-06 --previous a.json {second}"))
      == refused("--previous was given twice (see --help)")
  })
}

test "no other value may be given twice either, even if it's the same" with scenarios {
  (again, message) = each(
    ("--date 2027-01-05", "--date was given twice"),
    ("--line line.json", "--line was given twice"),
    ("--standard standard.json", "--standard was given twice"),
    ("readings.csv", "too many arguments for READINGS: expected 1"),
  )
  with_report_a(_ => {
    write_file("readings.csv", readings_with([]))
    expect run_command("{command} {again}") == refused("{message} (see --help)")
  })
}

// Returns the text report's table of defects, once wide gauge every 4 m from 10 m has joined up.
fn defects_joined_to(last: Int) -> List<Text> {
  worn = List.filled_by(last / 2 - 4, index => gauge_at(10 + 2 * index, "1447"))
  apart = survey_on("01-05", readings_with(worn.filter(cell => cell.at % 4 == 2)), none)
  write_file("previous.json", apart.stdout)
  write_file("readings.csv", readings_with(worn + [top_at(10, "12")]))
  report = run_command(command.replace("01-05", "01-06 --previous previous.json")).stdout
  report.lines()[6..9].map(row => "{row}")
}

test "a list of more than 30 characters doesn't widen the continues column" with scenarios {
  with_report_a(_ => {
    expect defects_joined_to(42) == [
      "id   fault  where (m)  worst         allows   urgency   repair by   status  first seen  "
        + "continues  coincides with",
      "D1   gauge  8 to 44    +12 mm at 10  50 km/h  priority  2027-02-03  repeat  2027-01-05  "
        + "D1, D2, D3, D4, D5, D6, D7, D8, D9  D10",
      "D10  top    8 to 12    +12 mm at 10  50 km/h  priority  2027-02-03  new     2027-01-06  "
        + "none       D1",
    ]
  })
}

test "a list of 30 characters does" with scenarios {
  with_report_a(_ => {
    expect defects_joined_to(38) == [
      "id  fault  where (m)  worst         allows   urgency   repair by   status  first seen  "
        + "continues                       coincides with",
      "D1  gauge  8 to 40    +12 mm at 10  50 km/h  priority  2027-02-03  repeat  2027-01-05  "
        + "D1, D2, D3, D4, D5, D6, D7, D8  D9",
      "D9  top    8 to 12    +12 mm at 10  50 km/h  priority  2027-02-03  new     2027-01-06  "
        + "none                            D1",
    ]
  })
}

test "two other columns may share a name, and change neither report" with scenarios {
  dated = command + each("", " --json")
  readings = readings_with([gauge_at(100, "1453")])
  with_report_a(_ => {
    write_file("readings.csv", readings)
    plain = run_command(dated)
    write_file("readings.csv", with_columns(readings, "note,note", _ => "a,b"))
    expect plain.exit_code == 1 and run_command(dated) == plain
  })
}

test "a second gauge_mm column is refused" with scenarios {
  with_report_a(_ => {
    expect survey_on("01-05", with_columns(readings_with([]), "gauge_mm", _ => "1470"), none)
      == refused("readings.csv: two columns have the same name, on line 1")
  })
}
