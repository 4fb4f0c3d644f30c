// Whole reports, and the exit codes that go with them.
import server/scenarios { CommandResult }
import ./scene { Scene, example, header }

const example_report: Str = embed "../../example/report.txt"
const example_next_readings: Str = embed "../../example/next_readings.csv"
const example_next_report: Str = embed "../../example/next_report.txt"

test "the example's first survey gives the report that's shown" with scenarios {
  expect example().text() == CommandResult { exit_code: 1, stdout: example_report }
}

test "the example's second survey follows its first" with scenarios {
  second = Scene {
    ..example(),
    day: "01-20",
    readings: example_next_readings,
    previous: example().json(),
  }

  expect second.text() == CommandResult { exit_code: 1, stdout: example_next_report }
}

test "--json changes the report, but not the exit code" with scenarios {
  result = example().json()
  expect result.exit_code == 1
  expect result.stdout.starts_with(`{"date":"2027-01-05","is_passed":false,"defects":[{"id":"D1",`)
}

test "a sound line is passed, and a very bad one is closed" with scenarios {
  line = `{"from_m":0,"to_m":6,"speed_kmh":40,"gauge_mm":1000,"chord_m":10}`
  readings = "{header}0,1000,0,0,0\n2,1001,0,0,0\n4,999,0,0,0\n6,1000,0,0,0\n"
  expect Scene { line, readings }.text() == CommandResult {
    stdout: "Survey of 2027-01-05, 0 to 6 m at 40 km/h: PASSED\n6 of 6 m passed\n"
      + "\nDefects: none\n\nRestriction zones: none\n\nUnmeasured track: none\n",
  }

  closed = Scene { line, readings: "{header}3,1031,0,0,0\n" }.text()
  expect closed.exit_code == 1 and closed.stdout.contains("0 to 6     CLOSED  D1\n")
}
