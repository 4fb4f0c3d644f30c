import ./design { Curve, Line }
import ./fixtures {
  between, canted, perfect, perfect_readings, sample_standard, straight_line, survey_date,
  survey_of,
}
import ./survey { Reading }

fn findings_in(take readings: List<Reading>, fault: Fault) -> List<Finding> {
  findings(survey_of(30, readings), sample_standard(), fault)
}

test "a bad reading affects the track as far as its neighbours" {
  readings: List<Reading> = [perfect(4.75), Reading { ..perfect(5), gauge: 1452 }, perfect(5.5)]
  grade = Grade { speed: 30, urgency: :priority }
  expect findings_in(readings, :gauge)
    == [Finding { check: :gauge, at: 5, deviation: 17, grade, stretch: between(4.75, 5.5) }]
  expect findings_in(readings, each(Fault.cant, Fault.top, Fault.alignment, Fault.twist)).is_empty()
}

test "a bad reading on its own is still found, and stays on the line" {
  readings = [canted(0, 20), canted(12, 20), canted(30, 20)]
  expect findings_in(readings, :cant).map(finding => finding.stretch)
    == [between(0, 1), between(11, 13), between(29, 30)]
}

test "a curve is judged against its design, and straight track in its place is at fault" {
  curve = Curve { from: -50, to: 80, direction: :left, radius: 25, cant: 40, widening: 12 }
  line = Line { ..straight_line(30), curves: [curve] }
  as_designed = Reading { at: 5, gauge: 1447, cant: -40, top: 0, versine: -505.1 }
  survey = Survey(line, survey_date(), [as_designed, perfect(20)])
  (fault, deviation) = each((Fault.gauge, -12.0), (Fault.cant, 40.0), (Fault.alignment, 505.1))
  expect findings(survey, sample_standard(), fault).map(found => (found.at, F64(found.deviation)))
    == [(20, deviation)]
}

test "a gentle ramp shows only over the longer twist length" {
  readings = List.filled_by(6, metre => canted(Metres(metre), Millimetres(4 * metre)))
  found = findings_in(readings, :twist)
  expect found.size == 2
  expect found.all(finding => finding.check == :twist(1) and finding.deviation == 18)
}

test "a twist is found when only its far end is on a reading" {
  readings = [canted(0.5, 4), canted(1.5, -4), canted(2.25, 0), canted(3, 8.01), canted(3.4, 0)]
  expect findings_in(readings, :twist).map(finding => (finding.at, finding.deviation))
    == [(1, 8.01)]
}

test "an interpolated twist that's a hair over its limit isn't rounded down to it" {
  readings = [canted(0, 0), canted(1, 4), canted(1.999, 8), canted(2.999, 8.01)]
  expect findings_in(readings, :twist).map(finding => finding.deviation) == [8.01]
}

test "twist isn't interpolated in a gap, but is found across one if both ends are known" {
  expect findings_in([canted(0, 0), canted(1, 0), canted(2.5, 13)], :twist).size == 1
  expect findings_in([canted(0, 0), canted(1.25, 0), canted(2.5, 13)], :twist).is_empty()

  var readings = perfect_readings(2)
  readings[1].cant = none
  readings[2].cant = -9
  expect findings_in(readings, :twist)[0].stretch == between(0, 3)
}

test "perfect track on a tight reverse curve is sound, and bad track there is found" {
  right = Curve { from: 30, to: 45, direction: :right, radius: 25 }
  left = Curve { from: 45, to: 60, direction: :left, radius: 25 }
  line = Line { ..straight_line(100), chord: 20, curves: [right, left] }

  // A 20 m chord that's laid on the design has versines of 1867.82 mm here, one each way.
  readings = [
    Reading { ..perfect(37), versine: 1867.82 },
    Reading { ..perfect(53), versine: -1895 },
  ]
  found = findings(Survey(line, survey_date(), readings), sample_standard(), :alignment)
  expect found.map(finding => (finding.at, finding.deviation)) == [(53, -27.18)]
}
