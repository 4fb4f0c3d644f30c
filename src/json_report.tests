import ./assessment { assess }
import ./fixtures { perfect_readings, sample_standard, survey_of }

test "the JSON has each part of the assessment" {
  var readings = perfect_readings(50)
  readings[15].cant = 15
  written = json_report(assess(survey_of(60.5, readings), sample_standard()), sample_standard())
  expect written
    == `{"date":"2027-01-05","is_passed":false,"defects":[`
      + `{"id":"D1","fault":"twist","from_m":9.500,"to_m":20.500,"worst_mm":15.00,`
      + `"worst_at_m":13.000,"twist_length_m":2.000,"speed_kmh":30,"urgency":"urgent",`
      + `"deadline":"2027-01-12","coincides_with":["D2"]},`
      + `{"id":"D2","fault":"cant","from_m":14.000,"to_m":16.000,"worst_mm":15.00,`
      + `"worst_at_m":15.000,"speed_kmh":50,"urgency":"priority",`
      + `"deadline":"2027-02-02","coincides_with":["D1"]}],`
      + `"zones":[{"from_m":0.000,"to_m":25.000,"speed_kmh":30,"fix_to_lift":["D1"]}],`
      + `"unmeasured":[{"from_m":50.000,"to_m":60.500,`
      + `"faults":["gauge","cant","top","alignment","twist"]}],`
      + `"passed":[{"from_m":25.000,"to_m":50.000}]}`
      + "\n"
}
