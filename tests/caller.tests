// Uses the library by its name, and so sees only what another project would.
import csv
import json
import sim
import tasks
import time
import trambands {
  Curve, Direction, Length, Line, Metres, Reading, Standard, Survey, assess, json_report, read_csv,
  read_report, text_report,
}

const line_json: Str = embed "../example/line.json"
const standard_json: Str = embed "../example/standard.json"
const example_readings: Str = embed "../example/readings.csv"
const example_report: Str = embed "../example/report.txt"
const example_next_readings: Str = embed "../example/next_readings.csv"
const example_next_report: Str = embed "../example/next_report.txt"

fn example_standard() -> Standard { json.decode_strict<Standard>(standard_json) }

fn example_survey(date: time.Date, readings: Str = example_readings) -> Survey {
  Survey(json.decode_strict<Line>(line_json), date, read_csv(readings))
}

fn january(day: Int) -> time.Date { time.Date.of(2027, 1, day) else panic("that's a date") }

test "another project can assess the example, and read the answers" {
  date = january(5)
  assessment = assess(example_survey(date), example_standard())

  expect assessment.clearance_at(192.5) == :measured(30)
  expect assessment.zones.map(zone => (Int(zone.speed), zone.to_fix.size)) == [(30, 1), (10, 1)]
  expect assessment.repairs[3].defect.fault == :twist and assessment.repairs[3].deadline == date
  expect assessment.unmeasured[1].faults == [:alignment]
  expect text_report(assessment) == example_report
  expect json_report(assessment).contains(`"is_passed":false`)
}

test "another project can't build a standard whose spacing is more than a twist length" {
  standard = example_standard()
  twist_lengths: List<Length> = each([2, 6], [6, 2], [2, 2])
  max_spacing: Length = each(1.999, 2, 2.001, 5, 7)

  sim.allow_panics(1)
  is_built = tasks.isolated(() => {
    _ = Standard { ..standard, max_spacing, twist_lengths }
    true
  }) catch tasks.StopReport(_) {
    false
  }

  expect is_built == (max_spacing <= 2)
}

test "another project can name the rail that's measured" {
  curve = Curve { from: -20, to: 60, direction: :right, radius: 25 }
  line = Line { from: 0, to: 40, speed: 50, gauge: 1435, chord: 10, curves: [curve] }
  readings = List.filled_by(21, index => Reading {
    at: Metres(2 * index),
    gauge: 1435,
    cant: 0,
    top: 0,
    versine: 490.73,
  })

  versine_rail: Direction? = each(none, :left, :right)
  survey = Survey(Line { ..line, versine_rail }, january(5), readings)
  assessment = assess(survey, example_standard())
  expect assessment.is_passed() == (versine_rail == :left)
}

test "another project can follow one survey with the next" {
  first = assess(example_survey(january(5)), example_standard())
  previous = read_report(json_report(first))
  next_day = january(20)
  next = assess(example_survey(next_day, example_next_readings), example_standard(), previous)

  expect next.repairs.map(repair => repair.history.status) == [:carried, :repeat, :new]
  expect next.repairs.map(repair => repair.is_overdue_on(next_day)) == [false, true, false]
  expect next.cleared.map(defect => "{defect.id}") == ["D3", "D4", "D5"]
  expect next.ids_of(next.zones[0].to_fix) == [first.repairs[1].id]
  expect text_report(next) == example_next_report
}

test "another project can give its gangs the weekends off" {
  weekends_off = each(false, true)
  standard = Standard { ..example_standard(), weekends_off }
  monday = january(4)
  assessment = assess(example_survey(monday), standard)
  expect assessment.repairs[0].deadline == time.Date.of(2027, 4, if weekends_off { 5 } else { 4 })
}

test "another project can't lose a reading between ditto marks" {
  header = "position_m,gauge_mm,cant_mm,top_mm,versine_mm,note"
  expect read_csv("{header}\n0,1435,0,0,0,\"\n1,1470,0,0,0,\"\n") fails csv.RecordError {
    line: 2,
    ..,
  }
}
