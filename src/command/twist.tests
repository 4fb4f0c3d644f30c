// How close readings have to be for a twist to show.
import server/scenarios
import /src/fixtures { rows_under }
import /src/units { Metres }
import ./scene { Scene, cant_at, example_standard, line_to, readings_with, refused }

// 40 m of track whose cant steps up by 15 mm, just after 20 m.
fn step_read_every(spacing: Metres) -> Scene {
  step = [cant_at(0, "7.5").up_to(40), cant_at(0, "-7.5").up_to(20)]
  Scene { line: line_to(40), readings: readings_with(step, spacing, to: 40) }
}

fn standard_with_longest_twist_first() -> Text {
  var standard: Text = example_standard
  for (short, long) in [(2, 6), (8, 16), (11, 22), (13, 28), (16, 34)] {
    standard = standard.replace("[{short}, {long}]", "[{long}, {short}]")
  }

  standard
}

test "a standard is refused if its readings could be too far apart to show a twist" with scenarios {
  standard = each(Text(example_standard), standard_with_longest_twist_first())
    .replace(`"max_spacing_m": 2,`, "\"max_spacing_m\": {each("5", "2.001")},")
  expect Scene { ..step_read_every(5), standard }.text()
    == refused("standard.json: max_spacing_m can't be greater than the shortest twist length")
}

test "readings that are exactly the shortest twist length apart show a twist" with scenarios {
  result = step_read_every(2).text()
  expect result.exit_code == 1
  expect rows_under("Defects", result.stdout)
    == ["D1  twist  18 to 24   +15 mm over 2 m from 20  10 km/h  urgent   2027-01-12"]
}
