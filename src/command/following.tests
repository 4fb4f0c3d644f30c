// Defects that are found again, or cleared, by a survey that measures all their track.
import server/scenarios { CommandResult }
import ./listing { cleared_in, defects_in, histories_in, zones_in }
import ./scene { Scene, gauge_at, line_to, readings_with, refused, top_at, wide_gauge }

test "an unrepaired defect keeps its id and deadline, and becomes overdue" with scenarios {
  readings = readings_with([gauge_at(100, "1453"), top_at(20, "12")])
  due = Scene { day: "02-02", readings, previous: wide_gauge().json() }.json()
  expect defects_in(due)
    == ["D2 top new 18 22 50 routine 05-03", "D1 gauge repeat 98 102 30 priority 02-02"]
  expect histories_in(due) == ["[] 02-02 false", "[D1] 01-05 false"]
  expect zones_in(due) == ["85 115 30 [D1]"] and due.stdout.contains(`"next_id":"D3"`)

  late = Scene { day: "02-03", readings, previous: due }.json()
  expect defects_in(late)
    == ["D2 top repeat 18 22 50 routine 05-03", "D1 gauge repeat 98 102 30 priority 02-02"]
  expect histories_in(late) == ["[D2] 02-02 false", "[D1] 01-05 true"]
}

test "a defect may get worse or better, but one that only touches it is another" with scenarios {
  next = Scene { day: "01-10", previous: wide_gauge().json() }
  worse = Scene { ..next, readings: readings_with([gauge_at(102, "1460")]) }.json()
  expect defects_in(worse) == ["D1 gauge repeat 100 104 10 urgent 01-17"]

  better = Scene { ..next, readings: readings_with([gauge_at(100, "1447")]) }.json()
  expect defects_in(better) == ["D1 gauge repeat 98 102 50 routine 02-02"]
  expect zones_in(better).is_empty()

  beside = Scene { ..next, readings: readings_with([gauge_at(104, "1453")]) }.json()
  expect defects_in(beside) == ["D2 gauge new 102 106 30 priority 02-07"]
  expect cleared_in(beside) == ["D1 gauge 98 102"]
}

test "a repaired defect is listed as cleared once, and its id isn't used again" with scenarios {
  sound = Scene { previous: wide_gauge().json() }.json()
  expect sound.exit_code == 0 and sound.stdout.contains(`"is_passed":true`)
  expect cleared_in(sound) == ["D1 gauge 98 102"] and sound.stdout.contains(`"next_id":"D2"`)

  again = Scene { ..wide_gauge(), day: "03-01", previous: sound }.json()
  expect defects_in(again) == ["D2 gauge new 98 102 30 priority 03-29"]
  expect histories_in(again) == ["[] 03-01 false"] and cleared_in(again).is_empty()
}

test "defects that join and split keep their earliest dates" with scenarios {
  both = readings_with([gauge_at(92, "1460"), gauge_at(100, "1453")])
  two = Scene { day: "01-10", readings: both, previous: wide_gauge().json() }.json()
  expect defects_in(two)
    == ["D2 gauge new 90 94 10 urgent 01-17", "D1 gauge repeat 98 102 30 priority 02-02"]
  expect zones_in(two) == ["75 115 10 [D2,D1]"]

  worn = readings_with([gauge_at(92, "1447").up_to(100)])
  joined = Scene { day: "01-12", readings: worn, previous: two }.json()
  expect defects_in(joined) == ["D1 gauge repeat 90 102 50 routine 01-17"]
  expect histories_in(joined) == ["[D1,D2] 01-05 false"] and cleared_in(joined).is_empty()

  ends = readings_with([gauge_at(92, "1447"), gauge_at(100, "1447")])
  split = Scene { day: "01-14", readings: ends, previous: joined }.json()
  expect defects_in(split)
    == ["D1 gauge repeat 90 94 50 routine 01-17", "D3 gauge repeat 98 102 50 routine 01-17"]
  expect histories_in(split) == ["[D1] 01-05 false", "[D1] 01-05 false"]
  expect split.stdout.contains(`"next_id":"D4"`)
}

test "a previous report is refused if it's dated later, or has a defect off the line"
    with scenarios {
  previous = wide_gauge().json()
  expect Scene { day: "01-04", previous }.json()
    == refused("the previous report is dated 2027-01-05, which is after this survey")

  readings = readings_with([], to: 100)
  expect Scene { line: line_to(100), day: "01-10", readings, previous }.json()
    == refused("the previous report's D1 isn't wholly on the line")
}

test "a previous report that's damaged is refused" with scenarios {
  readings = readings_with([gauge_at(100, "1453"), top_at(20, "12")])
  report = Scene { day: "02-02", readings, previous: wide_gauge().json() }.json().stdout
  damaged: List<(Text, Text)> = [
    (`{}`, `"date": is needed`),
    (report.replace(`"D2"`, `"D1"`), "two defects have the id D1"),
    (report.replace(`"D3"`, `"D2"`), "next_id is D2, which isn't above D2"),
  ]
  for (stdout, reason) in damaged {
    expect Scene { day: "02-03", readings, previous: CommandResult { stdout } }.json()
      == refused("previous.json isn't a usable JSON report: {reason}")
  }
}
