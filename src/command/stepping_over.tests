// Defects that are short enough for a survey to step over them without leaving a gap.
import server/scenarios { CommandResult }
import /src/units { Metres }
import ./listing { cleared_in, defects_in, listed, zones_in }
import ./scene { Scene, example_standard, gauge_at, readings_with, refused, top_at }

// Returns a report whose one defect closes the track from 100.75 to 101.25 m.
fn short_closure() -> CommandResult {
  closure = Scene { readings: readings_with([gauge_at(101, "1470")], spacing: 0.25) }.json()
  expect listed(closure, "defects", "id from_m to_m speed_kmh") == ["D1 100.750 101.250 0"]
  closure
}

test "a short closure is carried by a survey that steps over it" with scenarios {
  readings = each(
    readings_with([gauge_at(100.25, "").up_to(101.75)], spacing: 0.25),
    readings_with([gauge_at(101, "")], spacing: 0.25),
    readings_with([]),
    readings_with([]) + "101.25,1435,0,0,0\n",
  )
  result = Scene { day: "01-06", readings, previous: short_closure() }.json()
  expect defects_in(result) == ["D1 gauge carried 100.750 101.250 0 immediate 01-05"]
  expect listed(result, "defects", "worst_mm worst_at_m is_overdue") == ["35 101 true"]
  expect zones_in(result) == ["85 120 0 [D1]"]
  expect listed(result, "unmeasured", "faults").is_empty() and cleared_in(result).is_empty()
  expect result.exit_code == 1
}

test "a short closure is cleared by a good gauge between its ends" with scenarios {
  readings = each(
    readings_with([], spacing: 0.25),
    readings_with([top_at(101, "")], spacing: 0.25),
    readings_with([]) + "101.2,1435,0,0,0\n",
  )
  result = Scene { day: "01-06", readings, previous: short_closure() }.json()
  expect result.exit_code == 0 and cleared_in(result) == ["D1 gauge 100.750 101.250"]
}

test "a defect at an end of the line is cleared by a good gauge at that end" with scenarios {
  (at, track) = each<(Metres, Str)>((0, "0 2"), (200, "198 200"))
  closure = Scene { readings: readings_with([gauge_at(at, "1470")]) }.json()
  result = Scene { day: "01-06", previous: closure }.json()
  expect result.exit_code == 0 and cleared_in(result) == ["D1 gauge {track}"]
}

test "a mild reading beside a closure that was stepped over doesn't reopen it" with scenarios {
  readings = readings_with([gauge_at(101, ""), gauge_at(101.25, "1447")], spacing: 0.25)
  result = Scene { day: "01-06", readings, previous: short_closure() }.json()
  expect defects_in(result) == ["D1 gauge carried 100.750 101.500 0 immediate 01-05"]
  expect listed(result, "defects", "worst_mm worst_at_m") == ["35 101"]
  expect zones_in(result) == ["85 120 0 [D1]"]
}

test "a dropout on part of a closure clears it, unless it's longer than the spacing"
    with scenarios {
  faults = [gauge_at(100, "1447").up_to(100.25), gauge_at(100.5, "1470")]
  previous = Scene { readings: readings_with(faults, spacing: 0.25) }.json()
  expect listed(previous, "defects", "id from_m to_m speed_kmh") == ["D1 99.750 100.750 0"]

  readings = readings_with([gauge_at(100.5, "")], spacing: 0.25)
  hidden = Scene { day: "01-06", readings, previous }.json()
  expect hidden.exit_code == 0 and cleared_in(hidden) == ["D1 gauge 99.750 100.750"]

  standard = example_standard.replace(`"max_spacing_m": 2,`, `"max_spacing_m": 0.25,`)
  noticed = Scene { standard, day: "01-06", readings, previous }.json()
  expect listed(noticed, "defects", "id status is_overdue") == ["D1 carried true"]
  expect zones_in(noticed) == ["85 120 0 [D1]"]
  expect listed(noticed, "unmeasured", "from_m to_m faults") == ["100.250 100.750 [gauge]"]
}

test "a survey that steps over a defect that's now tolerated is refused until it's read"
    with scenarios {
  previous = Scene { readings: readings_with([gauge_at(101, "1447")], spacing: 0.25) }.json()
  expect listed(previous, "defects", "id from_m to_m") == ["D1 100.750 101.250"]

  standard = example_standard.replace(`"wide_gauge_mm": 10`, `"wide_gauge_mm": 12`)
  eased = Scene { standard, day: "01-06", previous }
  expect eased.json() == refused(
    "the previous report's D1 has to be carried, but it's within the standard's tolerances"
  )

  measured = Scene { ..eased, readings: readings_with([]) + "101,1447,0,0,0\n" }.json()
  expect measured.exit_code == 0 and cleared_in(measured) == ["D1 gauge 100.750 101.250"]
}
