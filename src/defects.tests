import ./fixtures { between, canted, perfect_readings, sample_standard, survey_of }
import ./survey { Reading }

fn defects_in(take readings: List<Reading>) -> List<Defect> {
  find_defects(survey_of(30, readings), sample_standard(), [])
}

test "perfect track has no defects" { expect defects_in(perfect_readings(30)).is_empty() }

test "consecutive bad readings are one defect, which is graded by its worst" {
  var readings = perfect_readings(30)
  readings[10].top = 13
  readings[11].top = -25
  readings[12].top = 23
  [defect] = defects_in(readings) else panic("expected one defect")
  expect defect.fault == :top and defect.stretch == between(9, 13)
  expect defect.grade == Grade { speed: 10, urgency: :urgent }
  expect defect.worst.at == 11 and defect.worst.deviation == -25
}

test "one good reading keeps two defects apart" {
  var readings = perfect_readings(30)
  readings[10].top = 13
  readings[12].top = 13
  expect defects_in(readings).map(defect => defect.stretch) == [between(9, 11), between(11, 13)]
}

test "the worst reading is the one with the strictest grade, and not the largest" {
  var readings = perfect_readings(30)
  readings[10].gauge = 1454
  readings[11].gauge = 1419
  expect defects_in(readings).map(defect => defect.worst.deviation) == [-16]
}

test "one dip in one rail is one twist defect, over every length" {
  var readings = perfect_readings(30)
  readings[15].cant = 15
  expect defects_in(readings).map(defect => (defect.fault, defect.stretch))
    == [(:twist, between(9.5, 20.5)), (:cant, between(14, 16))]
}

test "of two equal twists, the worst is the first, however the readings are spaced" {
  // The twist from 1 m reaches further back than the one from 0.5 m.
  readings = [
    canted(0, 0),
    canted(1, 0),
    canted(2, 0),
    canted(2.25, 4),
    canted(2.5, 9),
    canted(3.25, 9),
  ]
  expect defects_in(readings).map(defect => (defect.worst.at, defect.worst.deviation)) == [(0.5, 9)]
}
