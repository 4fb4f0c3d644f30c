// These tests run the real main on a simulated machine.
import server/scenarios { CommandResult, run_command, write_file }

const example_line: Str = embed "../example/line.json"
const example_standard: Str = embed "../example/standard.json"
const example_readings: Str = embed "../example/readings.csv"
const example_report: Str = embed "../example/report.txt"
const example_next_readings: Str = embed "../example/next_readings.csv"
const example_next_report: Str = embed "../example/next_report.txt"

const command = "readings.csv --line line.json --standard standard.json --date 2027-01-05"
const header = "position_m,gauge_mm,cant_mm,top_mm,versine_mm\n"

fn with_example(scene: fn()) {
  scenarios.run(main, autostart: false, () => {
    write_file("line.json", example_line)
    write_file("standard.json", example_standard)
    write_file("readings.csv", example_readings)
    scene()
  })
}

fn refused(message: Str) -> CommandResult {
  CommandResult { exit_code: 2, stderr: "trambands: {message}\n" }
}

// Returns the rows of one of the report's tables, without its headings.
fn rows_under(title: Str, result: CommandResult) -> List<Text> {
  rest = result.stdout.cut_text("\n{title}\n").1 else panic("the report has no {title}")
  rest.cut_text("\n\n").0.lines()[1..].map(row => "{row}")
}

test "the example's report" with scenarios {
  with_example(() => {
    expect run_command(command) == CommandResult { exit_code: 1, stdout: example_report }
  })
}

test "--json changes the report, but not the exit code" with scenarios {
  with_example(() => {
    result = run_command("{command} --json")
    expect result.exit_code == 1
    expect result.stdout.starts_with(
      `{"date":"2027-01-05","is_passed":false,"defects":[{"id":"D1",`
    )
  })
}

test "a sound line is passed, and a very bad one is closed" with scenarios {
  with_example(() => {
    write_file("line.json", `{"from_m":0,"to_m":6,"speed_kmh":40,"gauge_mm":1000,"chord_m":10}`)
    write_file("readings.csv", "{header}0,1000,0,0,0\n2,1001,0,0,0\n4,999,0,0,0\n6,1000,0,0,0\n")
    expect run_command(command) == CommandResult {
      stdout: "Survey of 2027-01-05, 0 to 6 m at 40 km/h: PASSED\n6 of 6 m passed\n"
        + "\nDefects: none\n\nRestriction zones: none\n\nUnmeasured track: none\n",
    }

    write_file("readings.csv", "{header}3,1031,0,0,0\n")
    closed = run_command(command)
    expect closed.exit_code == 1 and closed.stdout.contains("0 to 6     CLOSED  D1\n")
  })
}

test "bad input is refused with its reason, and nothing is reported" with scenarios {
  (file, contents, message) = each(
    ("readings.csv", "{header}401,1435,0,0,0\n", "the reading at 401.000 m isn't on the line"),
    ("readings.csv", "{header}2,,,,\n2,,,,\n", "there are two readings at 2.000 m"),
    (
      "readings.csv",
      "{header}2,wide,0,0,0\n",
      "readings.csv: gauge_mm: must be a number with at most 2 decimal places, on line 2",
    ),
    (
      "line.json",
      example_line.replace("cant_mm", "cant"),
      `line.json: "curves[0]": line 13: the name at column 7 isn't allowed here. Did you mean cant_mm?`,
    ),
    (
      "line.json",
      example_line.replace(`"speed_kmh": 50`, `"speed_kmh": 60`),
      "the line's speed is 60 km/h, but the standard only goes up to 50 km/h",
    ),
    (
      "standard.json",
      example_standard.replace(`"speed_kmh": 10`, `"speed_kmh": 40`),
      "standard.json: each band must be no faster, no less urgent and no tighter than the one before it",
    ),
  )
  with_example(() => {
    write_file(file, contents)
    expect run_command(command) == refused(message)
  })
}

test "a missing file, or a date that can't be used, is refused" with scenarios {
  with_example(() => {
    expect run_command(command.replace("line.json", "gone.json"))
      == refused("gone.json: no such file or folder")
    expect run_command(command.replace("2027-01-05", "9999-12-31"))
      == refused("a repair deadline is beyond the end of the calendar")
    expect run_command(command.replace("2027-01-05", "2027-02-30")).exit_code == 2
  })
}

const short_line = `{"from_m":0,"to_m":40,"speed_kmh":50,"gauge_mm":1435,"chord_m":10}`

// Reads `short_line` where its cant steps up by 15 mm, just after 20 m.
fn readings_of_step(spacing: Int) -> Text {
  rows = List.filled_by(40 / spacing + 1, index => {
    at = index * spacing
    "{at},1435,{if at <= 20 { -7.5 } else { 7.5 }},0,0\n"
  })

  header + rows.join("")
}

fn with_spacing(standard: Str, spacing: Str) -> Text {
  standard.replace(`"max_spacing_m": 2,`, "\"max_spacing_m\": {spacing},")
}

fn standard_with_longest_twist_first() -> Text {
  var standard: Text = example_standard
  for (short, long) in [(2, 6), (8, 16), (11, 22), (13, 28), (16, 34)] {
    standard = standard.replace("[{short}, {long}]", "[{long}, {short}]")
  }

  standard
}

test "a standard is refused if its readings could be too far apart to show a twist" with scenarios {
  standard = each(Text(example_standard), standard_with_longest_twist_first())
  spacing = each("5", "2.001")
  with_example(() => {
    write_file("line.json", short_line)
    write_file("standard.json", with_spacing(standard, spacing))
    write_file("readings.csv", readings_of_step(5))
    expect run_command(command)
      == refused("standard.json: max_spacing_m can't be greater than the shortest twist length")
  })
}

test "readings that are exactly the shortest twist length apart show a twist" with scenarios {
  with_example(() => {
    write_file("line.json", short_line)
    write_file("readings.csv", readings_of_step(2))
    result = run_command(command)
    expect result.exit_code == 1
    expect rows_under("Defects", result)
      == ["D1  twist  18 to 24   +15 mm over 2 m from 20  10 km/h  urgent   2027-01-12"]
  })
}

// Runs the command on 40 m of a 25 m curve. Its versines are `usual`, except the one at 20 m.
fn run_on_curve(direction: Str, rail: Str?, usual: Str, at_20: Str) -> CommandResult {
  var fields =
    "\"curves\":[\{\"from_m\":-20,\"to_m\":60,\"direction\":\"{direction}\",\"radius_m\":25}]"
  if rail is some(name) { fields.add(",\"versine_rail\":\"{name}\"") }
  write_file("line.json", short_line.replace("}", ",{fields}}"))

  rows =
    List.filled_by(21, index => "{2 * index},1435,0,0,{if index == 10 { at_20 } else { usual }}\n")
  write_file("readings.csv", header + rows.join(""))
  run_command(command)
}

test "a perfect curve is passed on whichever rail is named" with scenarios {
  (direction, rail, versine) = each(
    ("right", "left", "490.73"),
    ("right", "right", "520.35"),
    ("left", "left", "-520.35"),
    ("left", "right", "-490.73"),
  )
  with_example(() => {
    result = run_on_curve(direction, rail, versine, versine)
    expect result.exit_code == 0 and result.stdout.contains(": PASSED\n40 of 40 m passed\n")
  })
}

test "if no rail is named, the radius is the measured rail's" with scenarios {
  with_example(() => {
    expect rows_under("Defects", run_on_curve("right", none, "490.73", "490.73"))
      == ["D1  alignment  0 to 40    -14.37 mm at 0  30 km/h  priority  2027-02-02"]
  })
}

test "a named rail that's out of line is restricted" with scenarios {
  with_example(() => {
    result = run_on_curve("right", "left", "490.73", "514")
    expect result.exit_code == 1
    expect rows_under("Defects", result)
      == ["D1  alignment  18 to 22   +23.27 mm at 20  10 km/h  urgent   2027-01-12"]
    expect rows_under("Restriction zones", result) == ["0 to 40    10 km/h  D1"]
  })
}

test "a rail that isn't left or right is refused" with scenarios {
  rail = each("outer", "Left", "")
  with_example(() => {
    expect run_on_curve("right", rail, "490.73", "490.73")
      == refused(`line.json: "versine_rail": must be left or right`)
  })
}

test "a line is refused unless its gauge is above 0" with scenarios {
  gauge = each("0", "-0.01", "-1435")
  with_example(() => {
    write_file("line.json", example_line.replace("1435", gauge))
    expect run_command(command) == refused("line.json: needs a gauge_mm above 0")
    write_file("line.json", example_line.replace("1435", "0.01"))
    expect run_command(command).exit_code == 1
  })
}

test "the example's second survey follows its first" with scenarios {
  with_example(() => {
    write_file("first.json", run_command("{command} --json").stdout)
    write_file("readings.csv", example_next_readings)
    expect run_command(command.replace("01-05", "01-20 --previous first.json"))
      == CommandResult { exit_code: 1, stdout: example_next_report }
  })
}
