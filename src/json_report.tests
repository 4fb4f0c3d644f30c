import ./assessment { assess }
import ./design { Curve, Line }
import ./fixtures {
  between, date, earlier_defect, first_survey_indexes, id, refusal, report_of, perfect,
  perfect_readings, sample_standard, straight_line, survey_date, survey_of,
}
import ./random_survey { random_survey }
import ./survey { Survey }

// The report of one dip, which is a twist defect and a cant defect.
fn report_of_dip() -> Text {
  var readings = perfect_readings(50)
  readings[15].cant = 15
  json_report(assess(survey_of(60.5, readings), sample_standard(), none))
}

test "the JSON has each part of the assessment" {
  expect report_of_dip()
    == `{"date":"2027-01-05","is_passed":false,"defects":[`
      + `{"id":"D1","fault":"twist","from_m":9.500,"to_m":20.500,"worst_mm":15.00,`
      + `"worst_at_m":13.000,"twist_length_m":2.000,"speed_kmh":30,"urgency":"urgent",`
      + `"deadline":"2027-01-12","coincides_with":["D2"]},`
      + `{"id":"D2","fault":"cant","from_m":14.000,"to_m":16.000,"worst_mm":15.00,`
      + `"worst_at_m":15.000,"speed_kmh":50,"urgency":"priority",`
      + `"deadline":"2027-02-02","coincides_with":["D1"]}],`
      + `"zones":[{"from_m":0.000,"to_m":25.000,"speed_kmh":30,"fix_to_lift":["D1"]}],`
      + `"unmeasured":[{"from_m":50.000,"to_m":60.500,`
      + `"faults":["gauge","cant","top","alignment","twist"]}],`
      + `"passed":[{"from_m":25.000,"to_m":50.000}]}`
      + "\n"
}

test "the JSON reads back as the assessment" (seed: u32) {
  (survey, standard) = random_survey(seed)
  assessment = assess(survey, standard, none)
  report = json.decode_strict<Report>(json_report(assessment))
  expect report.date == survey.date and report.is_passed == assessment.is_passed()
  expect report.passed.map(entry => between(entry.from_m, entry.to_m)) == assessment.passed
  expect report.unmeasured.map(entry => (between(entry.from_m, entry.to_m), entry.faults))
    == assessment.unmeasured.map(entry => (entry.stretch, entry.faults))
  expect report.zones.map(
    entry => (
      between(entry.from_m, entry.to_m),
      entry.speed_kmh,
      first_survey_indexes(entry.fix_to_lift),
    )
  ) == assessment.zones.map(zone => (zone.stretch, zone.speed, zone.to_fix))

  expect report.defects.size == assessment.repairs.size
  for index, entry in report.defects {
    repair = assessment.repairs[index]
    defect = repair.defect
    expect first_survey_indexes([entry.id]) == [index] and entry.fault == defect.fault
    expect between(entry.from_m, entry.to_m) == defect.stretch
    expect entry.worst_mm == defect.worst.deviation and entry.worst_at_m == defect.worst.at
    expect entry.speed_kmh == defect.grade.speed
    expect entry.urgency == repair.urgency and entry.deadline == repair.deadline
    expect first_survey_indexes(entry.coincides_with) == repair.coincides_with
    match defect.worst.check {
      :twist(which) => expect entry.twist_length_m == standard.twist_lengths[which]
      else => expect entry.twist_length_m is none
    }
  }
}

test "a report's defects were first seen on its date, and the next id follows its highest" {
  previous = read_report(report_of_dip().replace("D1", "D10"))
  expect previous.date == survey_date() and previous.next_id == id(11)
  expect previous.defects.map(defect => defect.id) == [id(10), id(2)]
  expect previous.defects[0] == EarlierDefect {
    id: id(10),
    fault: :twist,
    stretch: between(9.5, 20.5),
    worst: 15,
    worst_at: 13,
    twist_length: 2,
    deadline: date("2027-01-12"),
    first_seen: survey_date(),
  }
}

test "after a report with no defects, the next id is D1" {
  expect read_report(json_report(assess(survey_of(50, []), sample_standard(), none))).next_id
    == id(1)
}

test "the largest deviation that a report can have is read back" {
  end: Length = 10_000_000
  curve = Curve { from: -end, to: end, direction: each(:left, :right), radius: end }
  line = Line { ..straight_line(50), chord: end, curves: [curve] }
  written = json_report(assess(Survey(line, survey_date(), [perfect(0)]), sample_standard(), none))
  expect read_report(written).defects[0].worst.abs() == 1_339_745_962.16
}

test "a damaged report is refused with the reason" {
  (right, wrong, reason) = each(
    (`"id":"D2"`, `"id":"D1"`, "two defects have the id D1"),
    (`"id":"D2"`, `"id":"D9223372036854775807"`, "too high for another to follow"),
    (`"to_m":16.000`, `"to_m":14`, `"defects[1]": must start before it ends`),
    (`"to_m":16.000`, `"to_m":13`, `"defects[1]": must start before it ends`),
    (`"to_m":16.000`, `"to_m":10000001`, "defects[1].to_m"),
    (`"twist_length_m":2.000,`, "", "must have a twist_length_m if it's a twist"),
    (`"fault":"twist"`, `"fault":"top"`, "must have a twist_length_m if it's a twist"),
    (`"worst_mm":15.00`, `"worst_mm":-92233720368547758.08`, "defects[0].worst_mm"),
    (`"deadline":"2027-01-12",`, "", "deadline"),
    (`"is_passed"`, `"colour":1,"is_passed"`, "isn't allowed here"),
  )
  expect refusal(() => read_report(report_of_dip().replace(right, wrong))).contains(reason)
}

test "an id has to be spelled as reports spell it" {
  wrong = each("", "D", "2", "d2", "D0", "D02", "D+2", "D-2", "D2 ", "D9223372036854775808")
  expect refusal(() => read_report(report_of_dip().replace(`"id":"D2"`, "\"id\":\"{wrong}\"")))
    == `"defects[1].id": must be an id, such as D1`
}

// The report of a survey that finds D3 again, after its deadline, and clears D7.
fn follow_up() -> Text {
  var readings = perfect_readings(50)
  readings[15].gauge = 1447
  previous = report_of([earlier_defect(7, 30, 32), earlier_defect(3, 13, 15)])
  json_report(
    assess(Survey(straight_line(50), date("2027-01-30"), readings), sample_standard(), previous)
  )
}

test "a follow-up has each defect's history, and hands it on to the next survey" {
  expect follow_up()
    == `{"date":"2027-01-30","is_passed":false,"defects":[`
      + `{"id":"D3","fault":"gauge","from_m":14.000,"to_m":16.000,"worst_mm":12.00,`
      + `"worst_at_m":15.000,"speed_kmh":50,"urgency":"routine","deadline":"2027-01-29",`
      + `"coincides_with":[],"status":"repeat","first_seen":"2027-01-01","is_overdue":true,`
      + `"continues":["D3"]}],"zones":[],"unmeasured":[],`
      + `"passed":[{"from_m":0.000,"to_m":14.000},{"from_m":16.000,"to_m":50.000}],`
      + `"next_id":"D20","cleared":[{"id":"D7","fault":"gauge","from_m":30.000,"to_m":32.000}]}`
      + "\n"

  previous = read_report(follow_up())
  expect previous.date == date("2027-01-30") and previous.next_id == id(20)
  expect previous.defects
    == [EarlierDefect { ..earlier_defect(3, 14, 16), worst: 12, worst_at: 15 }]
}

test "a follow-up that has lost one of its own fields is refused" {
  field = each(
    `,"status":"repeat"`,
    `,"first_seen":"2027-01-01"`,
    `,"is_overdue":true`,
    `,"continues":["D3"]`,
    `,"next_id":"D20"`,
    `,"cleared":[{"id":"D7","fault":"gauge","from_m":30.000,"to_m":32.000}]`,
  )
  expect refusal(() => read_report(follow_up().replace(field, "")))
    == "must have all the fields that --previous adds, or none of them"
}

test "the rules on ids and ends cover the cleared and continued defects too" {
  (right, wrong, reason) = each(
    (`"D20"`, `"D7"`, "next_id is D7, which isn't above D7"),
    (`["D3"]`, `["D3","D21"]`, "next_id is D20, which isn't above D21"),
    (`"D7"`, `"D3"`, "two defects have the id D3"),
    (
      `"cleared":[`,
      `"cleared":[{"id":"D7","fault":"top","from_m":1,"to_m":2},`,
      "two defects have the id D7",
    ),
    (`"to_m":32.000`, `"to_m":30`, `"cleared[0]": must start before it ends`),
  )
  expect refusal(() => read_report(follow_up().replace(right, wrong))) == reason
  expect read_report(follow_up().replace("D20", "D8")).next_id == id(8)
}
