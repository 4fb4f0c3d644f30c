import ./fixtures {
  between, perfect_readings, sample_standard, straight_line, survey_date, survey_of,
}

test "a line that's measured throughout, and in tolerance, is passed" {
  assessment = assess(survey_of(100, perfect_readings(100)), sample_standard(), none)
  expect assessment.is_passed()
  expect assessment.clearance_at(each(0, 50, 100)) == :measured(50)
  expect assessment.clearance_at(each(-0.001, 100.001)) == :off_the_line
}

test "a survey with no readings passes nothing" {
  assessment = assess(survey_of(100, []), sample_standard(), none)
  expect assessment.passed.is_empty() and not assessment.is_passed()
  expect assessment.clearance_at(each(0, 50, 100)) == :unmeasured(50)
}

test "one unmeasured millimetre keeps a line from being passed" {
  assessment = assess(survey_of(100.001, perfect_readings(100)), sample_standard(), none)
  expect assessment.passed == [between(0, 100)] and not assessment.is_passed()
}

test "defects, zones and gaps are all kept out of the passed track" {
  var readings = perfect_readings(100)
  readings[10].top = 13
  readings[50].gauge = 1460
  readings[52].top = none
  readings[80].top = none
  assessment = assess(survey_of(100, readings), sample_standard(), none)
  expect assessment.passed == [between(0, 9), between(11, 40), between(60, 79), between(81, 100)]
  expect assessment.clearance_at(10) == :measured(50)
  expect assessment.clearance_at(50) == :measured(10)
  expect assessment.clearance_at(52) == :unmeasured(10)
}

test "a bad reading at the very end of the line is restricted" {
  var readings = perfect_readings(100)
  readings[100].gauge = 1500
  expect assess(survey_of(100, readings), sample_standard(), none).clearance_at(100) == :measured(0)
}

test "a line that's faster than the tables go is refused" {
  survey = Survey(Line { ..straight_line(100), speed: 51 }, survey_date(), [])
  expect assess(survey, sample_standard(), none) fails LineTooFast { line_speed: 51, top_speed: 50 }
}

// Going through all the zones and gaps for each position would be far over a test's limit.
test "the speed can be asked all along a long line with many zones and gaps" {
  var readings = perfect_readings(120_000)
  for start in 0..120_000 by 60 {
    readings[start + 30].gauge = 1460
    for blank in 1..16 by 3 { readings[start + blank].top = none }
  }

  assessment = assess(survey_of(120_000, readings), sample_standard(), none)
  clearances = List.filled_by(1_200_000, step => assessment.clearance_at(Metres.units(100 * step)))
  expect clearances.count(clearance => clearance == :measured(10)) == 400_000
  expect clearances.count(clearance => clearance == :unmeasured(50)) == 200_000
  expect clearances.count(clearance => clearance == :measured(50)) == 600_000
}

// So would copying the zone's list.
test "the speed can be asked all along a zone that lists many defects" {
  var readings = perfect_readings(240_000)
  for metre in 1..240_000 by 2 { readings[metre].gauge = 1460 }

  assessment = assess(survey_of(240_000, readings), sample_standard(), none)
  expect assessment.zones.map(zone => zone.to_fix.size) == [120_000]
  for step in 0..2_400_000 {
    expect assessment.clearance_at(Metres.units(100 * step)) == :measured(10)
  }
}

test "a twist with one end in a gap isn't seen, and the gap isn't widened for it" {
  var readings = perfect_readings(100)
  for edit reading in readings {
    reading.cant = if reading.at <= 50 { -10 } else if reading.at >= 57 { 10 } else { none }
  }

  assessment = assess(survey_of(100, readings), sample_standard(), none)
  expect assessment.repairs.is_empty() and assessment.clearance_at(53) == :unmeasured(50)
  expect assessment.passed == [between(0, 50), between(57, 100)]
}

test "a twist's zone doesn't list the mild cant defect that causes it" {
  var readings = perfect_readings(100)
  for metre in 51..=100 { readings[metre].cant = 14 }

  assessment = assess(survey_of(100, readings), sample_standard(), none)
  expect assessment.repairs.map(repair => (repair.defect.fault, repair.urgency))
    == [(:twist, :urgent), (:cant, :priority)]
  expect assessment.zones == [Zone { stretch: between(40, 60), speed: 30, to_fix: [0] }]
}
