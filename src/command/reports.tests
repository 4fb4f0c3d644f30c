// The reports that the command writes, and the exit codes that go with them.
import server/scenarios { CommandResult }
import /src/units { Metres }
import ./scene { Scene, example, gauge_at, header, readings_with, top_at }

const example_report: Str = embed "../../example/report.txt"
const example_next_readings: Str = embed "../../example/next_readings.csv"
const example_next_report: Str = embed "../../example/next_report.txt"

test "the example's first survey gives the report that's shown" with scenarios {
  expect example().text() == CommandResult { exit_code: 1, stdout: example_report }
}

test "the example's second survey follows its first" with scenarios {
  second = Scene {
    ..example(),
    day: "01-20",
    readings: example_next_readings,
    previous: example().json(),
  }

  expect second.text() == CommandResult { exit_code: 1, stdout: example_next_report }
}

test "--json changes the report, but not the exit code" with scenarios {
  result = example().json()
  expect result.exit_code == 1
  expect result.stdout.starts_with(`{"date":"2027-01-05","is_passed":false,"defects":[{"id":"D1",`)
}

test "a sound line is passed, and a very bad one is closed" with scenarios {
  line = `{"from_m":0,"to_m":6,"speed_kmh":40,"gauge_mm":1000,"chord_m":10}`
  readings = "{header}0,1000,0,0,0\n2,1001,0,0,0\n4,999,0,0,0\n6,1000,0,0,0\n"
  expect Scene { line, readings }.text() == CommandResult {
    stdout: "Survey of 2027-01-05, 0 to 6 m at 40 km/h: PASSED\n6 of 6 m passed\n"
      + "\nDefects: none\n\nRestriction zones: none\n\nUnmeasured track: none\n",
  }

  closed = Scene { line, readings: "{header}3,1031,0,0,0\n" }.text()
  expect closed.exit_code == 1 and closed.stdout.contains("0 to 6     CLOSED  D1\n")
}

// Returns the text report's table of defects, once wide gauge every 4 m from 10 m has joined up.
fn defects_joined_to(last: Int) -> List<Text> {
  apart = List.filled_by((last - 10) / 4 + 1, index => gauge_at(Metres(10 + 4 * index), "1447"))
  previous = Scene { readings: readings_with(apart) }.json()
  readings = readings_with([gauge_at(10, "1447").up_to(Metres(last)), top_at(10, "12")])
  Scene { day: "01-06", readings, previous }.text().stdout.lines()[6..9].map(row => "{row}")
}

test "a list of more than 30 characters doesn't widen the continues column" with scenarios {
  expect defects_joined_to(42) == [
    "id   fault  where (m)  worst         allows   urgency   repair by   status  first seen  "
      + "continues  coincides with",
    "D1   gauge  8 to 44    +12 mm at 10  50 km/h  priority  2027-02-03  repeat  2027-01-05  "
      + "D1, D2, D3, D4, D5, D6, D7, D8, D9  D10",
    "D10  top    8 to 12    +12 mm at 10  50 km/h  priority  2027-02-03  new     2027-01-06  "
      + "none       D1",
  ]
}

test "a list of exactly 30 characters widens the continues column" with scenarios {
  expect defects_joined_to(38) == [
    "id  fault  where (m)  worst         allows   urgency   repair by   status  first seen  "
      + "continues                       coincides with",
    "D1  gauge  8 to 40    +12 mm at 10  50 km/h  priority  2027-02-03  repeat  2027-01-05  "
      + "D1, D2, D3, D4, D5, D6, D7, D8  D9",
    "D9  top    8 to 12    +12 mm at 10  50 km/h  priority  2027-02-03  new     2027-01-06  "
      + "none                            D1",
  ]
}
