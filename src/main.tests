// These tests run the real main on a simulated machine.
import server/scenarios { CommandResult, run_command, write_file }

const example_line: Str = embed "../example/line.json"
const example_standard: Str = embed "../example/standard.json"
const example_readings: Str = embed "../example/readings.csv"
const example_report: Str = embed "../example/report.txt"

const command = "readings.csv --line line.json --standard standard.json --date 2027-01-05"
const header = "position_m,gauge_mm,cant_mm,top_mm,versine_mm\n"

fn with_example(scene: fn()) {
  scenarios.run(main, autostart: false, () => {
    write_file("line.json", example_line)
    write_file("standard.json", example_standard)
    write_file("readings.csv", example_readings)
    scene()
  })
}

fn refused(message: Str) -> CommandResult {
  CommandResult { exit_code: 2, stderr: "trambands: {message}\n" }
}

test "the example's report" with scenarios {
  with_example(() => {
    expect run_command(command) == CommandResult { exit_code: 1, stdout: example_report }
  })
}

test "--json changes the report, but not the exit code" with scenarios {
  with_example(() => {
    result = run_command("{command} --json")
    expect result.exit_code == 1
    expect result.stdout.starts_with(
      `{"date":"2027-01-05","is_passed":false,"defects":[{"id":"D1",`
    )
  })
}

test "a sound line is passed, and a very bad one is closed" with scenarios {
  with_example(() => {
    write_file("line.json", `{"from_m":0,"to_m":6,"speed_kmh":40,"gauge_mm":1000,"chord_m":10}`)
    write_file("readings.csv", "{header}0,1000,0,0,0\n2,1001,0,0,0\n4,999,0,0,0\n6,1000,0,0,0\n")
    expect run_command(command) == CommandResult {
      stdout: "Survey of 2027-01-05, 0 to 6 m at 40 km/h: PASSED\n6 of 6 m passed\n"
        + "\nDefects: none\n\nRestriction zones: none\n\nUnmeasured track: none\n",
    }

    write_file("readings.csv", "{header}3,1031,0,0,0\n")
    closed = run_command(command)
    expect closed.exit_code == 1 and closed.stdout.contains("0 to 6     CLOSED  D1\n")
  })
}

test "bad input is refused with its reason, and nothing is reported" with scenarios {
  (file, contents, message) = each(
    ("readings.csv", "{header}401,1435,0,0,0\n", "the reading at 401.000 m isn't on the line"),
    ("readings.csv", "{header}2,,,,\n2,,,,\n", "there are two readings at 2.000 m"),
    (
      "readings.csv",
      "{header}2,wide,0,0,0\n",
      "readings.csv: gauge_mm: must be a number with at most 2 decimal places, on line 2",
    ),
    (
      "line.json",
      example_line.replace("cant_mm", "cant"),
      `line.json: "curves[0]": line 13: the name at column 7 isn't allowed here. Did you mean cant_mm?`,
    ),
    (
      "line.json",
      example_line.replace(`"speed_kmh": 50`, `"speed_kmh": 60`),
      "the line's speed is 60 km/h, but the standard only goes up to 50 km/h",
    ),
    (
      "standard.json",
      example_standard.replace(`"speed_kmh": 10`, `"speed_kmh": 40`),
      "standard.json: each band must be no faster, no less urgent and no tighter than the one before it",
    ),
  )
  with_example(() => {
    write_file(file, contents)
    expect run_command(command) == refused(message)
  })
}

test "a missing file, or a date that can't be used, is refused" with scenarios {
  with_example(() => {
    expect run_command(command.replace("line.json", "gone.json"))
      == refused("gone.json: no such file or folder")
    expect run_command(command.replace("2027-01-05", "9999-12-31"))
      == refused("a repair deadline is beyond the end of the calendar")
    expect run_command(command.replace("2027-01-05", "2027-02-30")).exit_code == 2
  })
}
