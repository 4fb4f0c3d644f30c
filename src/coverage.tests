import ./fixtures { between, perfect, perfect_readings, sample_standard, survey_of }

fn unmeasured_in(take readings: List<Reading>) -> List<Unmeasured> {
  unmeasured(survey_of(30, readings), sample_standard())
}

fn wholly(from: Position, to: Position) -> Unmeasured {
  Unmeasured { stretch: between(from, to), faults: [:gauge, :cant, :top, :alignment, :twist] }
}

test "readings at exactly the largest spacing measure the whole line" {
  expect unmeasured_in(perfect_readings(30)).is_empty()
}

test "no readings, or a single one, measure nothing" {
  expect unmeasured_in([]) == [wholly(0, 30)]
  expect unmeasured_in([perfect(12)]) == [wholly(0, 30)]
}

test "a gap runs exactly from one reading to the next, or to the end of the line" {
  var readings = perfect_readings(28)
  readings[0].at = 0.125
  readings[11].at = 11.001
  expect unmeasured_in(readings) == [wholly(0, 0.125), wholly(10, 11.001), wholly(28, 30)]
}

test "a missing value leaves only its own faults unmeasured" {
  var readings = perfect_readings(30)
  readings[10].versine = none
  readings[11].cant = none
  expect unmeasured_in(readings) == [
    Unmeasured { stretch: between(9, 11), faults: [:alignment] },
    Unmeasured { stretch: between(10, 12), faults: [:cant, :twist] },
  ]
}

test "a run that's shorter than the longest twist length is unmeasured for twist" {
  var readings = perfect_readings(30)
  readings[10].cant = none
  readings[16].cant = none
  expect unmeasured_in(readings) == [
    Unmeasured { stretch: between(9, 11), faults: [:cant] },
    Unmeasured { stretch: between(9, 17), faults: [:twist] },
    Unmeasured { stretch: between(15, 17), faults: [:cant] },
  ]

  readings.push(perfect(15.5))
  expect unmeasured_in(readings).all(entry => entry.faults == [:cant, :twist])
}
