// Defects that are carried because some of their track is unmeasured.
import server/scenarios
import ./listing { cleared_in, defects_in, histories_in, listed, zones_in }
import ./scene {
  Scene, cant_at, example_standard, gauge_at, header, readings_with, refused, top_at, wide_gauge,
}

test "a defect is carried while any of its track is unmeasured for its fault" with scenarios {
  next = Scene { day: "02-01", previous: wide_gauge().json() }
  blank = Scene { ..next, readings: readings_with([gauge_at(102, "")]) }.json()
  elsewhere = Scene { day: "03-01", readings: readings_with([], to: 40), previous: blank }.json()
  for result in [blank, elsewhere] {
    expect defects_in(result) == ["D1 gauge carried 98 102 30 priority 02-02"]
    expect listed(result, "defects", "worst_mm worst_at_m") == ["18 100"]
    expect zones_in(result) == ["85 115 30 [D1]"]
  }

  expect listed(blank, "unmeasured", "from_m to_m faults") == ["100 104 [gauge]"]
  expect histories_in(elsewhere) == ["[D1] 01-05 true"]

  other_fault = Scene { ..next, readings: readings_with([top_at(100, "")]) }.json()
  expect defects_in(other_fault).is_empty() and cleared_in(other_fault) == ["D1 gauge 98 102"]

  readings = readings_with([gauge_at(100, ""), gauge_at(102, "1447")])
  joined = Scene { ..next, readings }.json()
  expect defects_in(joined) == ["D1 gauge carried 98 104 30 priority 02-02"]
  expect listed(joined, "defects", "worst_mm worst_at_m") == ["18 100"]
  expect zones_in(joined) == ["85 120 30 [D1]"]
}

test "a carried defect coincides with others, but goes up only one step" with scenarios {
  readings = readings_with([gauge_at(100, ""), top_at(100, "12")])
  first = Scene { day: "01-10", readings, previous: wide_gauge().json() }.json()
  expect defects_in(first)
    == ["D1 gauge carried 98 102 30 urgent 01-17", "D2 top new 98 102 50 priority 02-07"]
  expect listed(first, "defects", "coincides_with") == ["[D2]", "[D1]"]

  second = Scene { day: "01-11", readings, previous: first }.json()
  expect listed(second, "defects", "id urgency deadline")
    == ["D1 urgent 01-17", "D2 priority 02-07"]

  blank = readings_with([gauge_at(100, "")])
  alone = Scene { day: "01-12", readings: blank, previous: second }.json()
  expect defects_in(alone) == ["D1 gauge carried 98 102 30 priority 01-17"]
  expect cleared_in(alone) == ["D2 top 98 102"]
}

test "a twist is carried only by a standard that has its length" with scenarios {
  step = readings_with([cant_at(0, "-7.5").up_to(100), cant_at(102, "7.5").up_to(200)])
  previous = Scene { readings: step }.json()
  blank = Scene { day: "01-06", readings: readings_with([cant_at(104, "")]), previous }
  carried = blank.json()
  expect defects_in(carried) == ["D1 twist carried 98 104 10 urgent 01-12"]
  expect listed(carried, "defects", "worst_mm twist_length_m worst_at_m") == ["15 2 100"]

  standard = example_standard.replace("[2, 6]", "[3, 6]")
  expect Scene { ..blank, standard }.json() == refused(
    "the previous report's D1 has to be carried, but the standard lacks its twist length of 2.000 m"
  )
  sound = Scene { standard, day: "01-06", previous }.json()
  expect sound.exit_code == 0 and cleared_in(sound) == ["D1 twist 98 104"]
}

test "a defect that has to be carried is refused if the standard now tolerates it" with scenarios {
  previous = Scene { readings: readings_with([gauge_at(100, "1447")]) }.json()
  standard = example_standard.replace(`"wide_gauge_mm": 10`, `"wide_gauge_mm": 12`)
  expect Scene { standard, day: "01-10", readings: readings_with([], to: 40), previous }.json()
    == refused(
      "the previous report's D1 has to be carried, but it's within the standard's tolerances"
    )
}

test "a carried defect keeps only its worst value, though another would now be worse"
    with scenarios {
  fields = "id from_m to_m worst_mm worst_at_m speed_kmh urgency deadline"
  readings = readings_with([gauge_at(100, "1447"), gauge_at(102, "1429")])
  previous = Scene { readings }.json()
  expect listed(previous, "defects", fields) == ["D1 98 104 12 100 50 routine 04-05"]

  var standard: Text = example_standard
  for limit in [6, 8, 10] {
    standard = standard.replace("\"tight_gauge_mm\": {limit},", `"tight_gauge_mm": 4,`)
  }

  carried = Scene { standard, day: "01-06", readings: header, previous }.json()
  expect listed(carried, "defects", "{fields} status")
    == ["D1 98 104 12 100 50 routine 04-05 carried"]
  expect zones_in(carried).is_empty()

  measured = Scene { standard, day: "01-06", readings, previous }.json()
  expect listed(measured, "defects", "{fields} status")
    == ["D1 98 104 -6 102 0 immediate 01-06 repeat"]
  expect zones_in(measured) == ["85 120 0 [D1]"]
}
