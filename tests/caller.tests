// Uses the library by its name, and so sees only what another project would.
import csv
import json
import sim
import tasks
import time
import trambands {
  Curve, Direction, Length, Line, Metres, Reading, Standard, Survey, assess, json_report, read_csv,
  read_report, text_report,
}

const example_line: Str = embed "../example/line.json"
const example_standard: Str = embed "../example/standard.json"
const example_readings: Str = embed "../example/readings.csv"
const example_report: Str = embed "../example/report.txt"
const example_next_readings: Str = embed "../example/next_readings.csv"
const example_next_report: Str = embed "../example/next_report.txt"

test "another project can assess the example, and read the answers" {
  line = json.decode_strict<Line>(example_line)
  standard = json.decode_strict<Standard>(example_standard)
  date = time.Date.of(2027, 1, 5) else panic("that's a date")
  assessment = assess(Survey(line, date, read_csv(example_readings)), standard)

  expect assessment.clearance_at(192.5) == :measured(30)
  expect assessment.zones.map(zone => (Int(zone.speed), zone.to_fix.size)) == [(30, 1), (10, 1)]
  expect assessment.repairs[3].defect.fault == :twist and assessment.repairs[3].deadline == date
  expect assessment.unmeasured[1].faults == [:alignment]
  expect text_report(assessment) == example_report
  expect json_report(assessment).contains(`"is_passed":false`)
}

test "another project can't build a standard whose spacing is more than a twist length" {
  standard = json.decode_strict<Standard>(example_standard)
  twist_lengths: List<Length> = each([2, 6], [6, 2], [2, 2])
  max_spacing: Length = each(1.999, 2, 2.001, 5, 7)

  sim.allow_panics(1)
  is_built = tasks.isolated(() => {
    _ = Standard { ..standard, max_spacing, twist_lengths }
    true
  }) catch tasks.StopReport(_) {
    false
  }

  expect is_built == (max_spacing <= 2)
}

test "another project can name the rail that's measured" {
  curve = Curve { from: -20, to: 60, direction: :right, radius: 25 }
  line = Line { from: 0, to: 40, speed: 50, gauge: 1435, chord: 10, curves: [curve] }
  readings = List.filled_by(21, index => Reading {
    at: Metres(2 * index),
    gauge: 1435,
    cant: 0,
    top: 0,
    versine: 490.73,
  })

  date = time.Date.of(2027, 1, 5) else panic("that's a date")
  versine_rail: Direction? = each(none, :left, :right)
  survey = Survey(Line { ..line, versine_rail }, date, readings)
  assessment = assess(survey, json.decode_strict<Standard>(example_standard))
  expect assessment.is_passed() == (versine_rail == :left)
}

test "another project can follow one survey with the next" {
  line = json.decode_strict<Line>(example_line)
  standard = json.decode_strict<Standard>(example_standard)
  [first_day, next_day] =
    [5, 20].filter_map(day => time.Date.of(2027, 1, day)) else panic("those are dates")
  first = assess(Survey(line, first_day, read_csv(example_readings)), standard)
  previous = read_report(json_report(first))
  next = assess(Survey(line, next_day, read_csv(example_next_readings)), standard, previous)

  expect next.repairs.map(repair => repair.history.status) == [:carried, :repeat, :new]
  expect next.repairs.map(repair => repair.is_overdue_on(next_day)) == [false, true, false]
  expect next.cleared.map(defect => "{defect.id}") == ["D3", "D4", "D5"]
  expect next.ids_of(next.zones[0].to_fix) == [first.repairs[1].id]
  expect text_report(next) == example_next_report
}

test "another project can give its gangs the weekends off" {
  line = json.decode_strict<Line>(example_line)
  weekends_off = each(false, true)
  standard = Standard { ..json.decode_strict<Standard>(example_standard), weekends_off }
  monday = time.Date.of(2027, 1, 4) else panic("that's a date")
  assessment = assess(Survey(line, monday, read_csv(example_readings)), standard)
  expect assessment.repairs[0].deadline == time.Date.of(2027, 4, if weekends_off { 5 } else { 4 })
}

test "another project can't lose a reading between ditto marks" {
  header = "position_m,gauge_mm,cant_mm,top_mm,versine_mm,note"
  expect read_csv("{header}\n0,1435,0,0,0,\"\n1,1470,0,0,0,\"\n") fails csv.RecordError {
    line: 2,
    ..,
  }
}
