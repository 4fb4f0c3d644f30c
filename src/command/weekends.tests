// Deadlines under a standard that gives its gangs the weekends off.
import server/scenarios { CommandResult }
import ./listing { listed }
import ./scene { Scene, example_standard, gauge_at, readings_with, refused, top_at, wide_gauge }

fn weekends_off_set_to(value: Str) -> Text {
  example_standard.replace(`"zones"`, "\"weekends_off\": {value}, \"zones\"")
}

const standard = weekends_off_set_to("true")

// These are a routine defect, a priority one and an urgent one.
fn three_gauges() -> Text {
  readings_with([gauge_at(20, "1447"), gauge_at(100, "1453"), gauge_at(160, "1460")])
}

fn deadlines_in(result: CommandResult) -> List<Text> {
  listed(result, "defects", "id urgency deadline")
}

test "with weekends off, a deadline on a Saturday or a Sunday moves to Monday" with scenarios {
  (day, routine, priority, urgent) = each(
    ("01-04", "04-05", "02-01", "01-11"),
    ("01-09", "04-09", "02-08", "01-18"),
    ("01-10", "04-12", "02-08", "01-18"),
  )
  expect deadlines_in(Scene { standard, day, readings: three_gauges() }.json())
    == ["D1 routine {routine}", "D2 priority {priority}", "D3 urgent {urgent}"]
}

test "if weekends_off is false or left out, both reports differ only in their deadlines"
    with scenarios {
  scene = Scene { standard, day: "01-10", readings: three_gauges() }
  arguments = scene.arguments() + each("", " --json")
  var expected = scene.run(arguments)
  for (moved, unmoved) in [("04-12", "04-10"), ("02-08", "02-07"), ("01-18", "01-17")] {
    expect expected.stdout.count(moved) == 1
    expected.stdout = expected.stdout.replace(moved, unmoved)
  }

  expect Scene { ..scene, standard: weekends_off_set_to("false") }.run(arguments) == expected
  expect Scene { ..scene, standard: example_standard }.run(arguments) == expected
}

test "an immediate repair is due at a weekend" with scenarios {
  (day, days_allowed) = each(("01-09", 0), ("01-08", 1))
  result = Scene {
    standard: standard.replace(`"immediate": 0`, "\"immediate\": {days_allowed}"),
    day,
    readings: readings_with([gauge_at(100, "1470")]),
  }.json()

  expect listed(result, "defects", "id fault speed_kmh urgency deadline")
    == ["D1 gauge 0 immediate 01-09"]
}

test "a repair that's immediate only because faults coincide is due at a weekend" with scenarios {
  readings = readings_with([gauge_at(100, "1460"), top_at(100, "12")])
  result = Scene { standard, day: "01-09", readings }.json()
  expect listed(result, "defects", "id fault urgency deadline")
    == ["D1 gauge immediate 01-09", "D2 top priority 02-08"]
}

test "a repair that was moved to Monday is overdue from Tuesday" with scenarios {
  (day, is_overdue) = each(("01-17", false), ("01-18", false), ("01-19", true))
  readings = readings_with([gauge_at(100, "1460")])
  first = Scene { standard, day: "01-09", readings }.json()
  expect deadlines_in(first) == ["D1 urgent 01-18"]

  next = Scene { standard, day, readings, previous: first }
  expect listed(next.json(), "defects", "id status deadline is_overdue")
    == ["D1 repeat 01-18 {is_overdue}"]
  expect next.text().stdout.contains("2027-01-18 OVERDUE") == is_overdue
}

test "a deadline at a weekend moves into the new year" with scenarios {
  expect deadlines_in(Scene { ..wide_gauge(), standard, day: "12-04" }.json())
    == ["D1 priority 2028-01-03"]
}

test "a weekends_off that isn't true or false is refused" with scenarios {
  value = each(`"yes"`, "1", `"true"`, "0", "null")
  reason = if value == "null" { "is null" } else { "must be true or false" }
  scene = Scene { standard: weekends_off_set_to(value), day: "01-04", readings: three_gauges() }
  expect scene.json() == refused("standard.json: \"weekends_off\": {reason}")
}

test "turning weekends_off on or off leaves a known defect's deadline where it was" with scenarios {
  (before, after, due) = each(("false", "true", "01-16"), ("true", "false", "01-18"))
  readings = readings_with([gauge_at(100, "1460")])
  previous = Scene { standard: weekends_off_set_to(before), day: "01-09", readings }.json()
  next = Scene { standard: weekends_off_set_to(after), day: "01-18", readings, previous }
  expect deadlines_in(next.json()) == ["D1 urgent {due}"]
}

test "a repair that's no longer immediate keeps its weekend deadline" with scenarios {
  closed = Scene { standard, day: "01-09", readings: readings_with([gauge_at(100, "1470")]) }.json()
  readings = readings_with([gauge_at(100, "1447")])
  eased = Scene { standard, day: "01-10", readings, previous: closed }.json()
  expect listed(eased, "defects", "id urgency deadline is_overdue") == ["D1 routine 01-09 true"]
}
