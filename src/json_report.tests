import ./assessment { assess }
import ./fixtures { between, indexes_of, perfect_readings, sample_standard, survey_of }
import ./random_survey { random_survey }

test "the JSON has each part of the assessment" {
  var readings = perfect_readings(50)
  readings[15].cant = 15
  written = json_report(assess(survey_of(60.5, readings), sample_standard()))
  expect written
    == `{"date":"2027-01-05","is_passed":false,"defects":[`
      + `{"id":"D1","fault":"twist","from_m":9.500,"to_m":20.500,"worst_mm":15.00,`
      + `"worst_at_m":13.000,"twist_length_m":2.000,"speed_kmh":30,"urgency":"urgent",`
      + `"deadline":"2027-01-12","coincides_with":["D2"]},`
      + `{"id":"D2","fault":"cant","from_m":14.000,"to_m":16.000,"worst_mm":15.00,`
      + `"worst_at_m":15.000,"speed_kmh":50,"urgency":"priority",`
      + `"deadline":"2027-02-02","coincides_with":["D1"]}],`
      + `"zones":[{"from_m":0.000,"to_m":25.000,"speed_kmh":30,"fix_to_lift":["D1"]}],`
      + `"unmeasured":[{"from_m":50.000,"to_m":60.500,`
      + `"faults":["gauge","cant","top","alignment","twist"]}],`
      + `"passed":[{"from_m":25.000,"to_m":50.000}]}`
      + "\n"
}

test "the JSON reads back as the assessment" (seed: u32) {
  (survey, standard) = random_survey(seed)
  assessment = assess(survey, standard)
  report = json.decode_strict<Report>(json_report(assessment))
  expect report.date == survey.date and report.is_passed == assessment.is_passed()
  expect report.passed.map(entry => between(entry.from_m, entry.to_m)) == assessment.passed
  expect report.unmeasured.map(entry => (between(entry.from_m, entry.to_m), entry.faults))
    == assessment.unmeasured.map(entry => (entry.stretch, entry.faults))
  expect report.zones.map(
    entry => (between(entry.from_m, entry.to_m), entry.speed_kmh, indexes_of(entry.fix_to_lift))
  ) == assessment.zones.map(zone => (zone.stretch, zone.speed, zone.to_fix))

  expect report.defects.size == assessment.repairs.size
  for index, entry in report.defects {
    repair = assessment.repairs[index]
    defect = repair.defect
    expect indexes_of([entry.id]) == [index] and entry.fault == defect.fault
    expect between(entry.from_m, entry.to_m) == defect.stretch
    expect entry.worst_mm == defect.worst.deviation and entry.worst_at_m == defect.worst.at
    expect entry.speed_kmh == defect.grade.speed
    expect entry.urgency == repair.urgency and entry.deadline == repair.deadline
    expect indexes_of(entry.coincides_with) == repair.coincides_with
    match defect.worst.check {
      :twist(which) => expect entry.twist_length_m == standard.twist_lengths[which]
      else => expect entry.twist_length_m is none
    }
  }
}
