import ./assessment { Assessment, assess }
import ./fixtures {
  between, date, earlier_defect, id, perfect, perfect_readings, report_of, sample_standard,
  survey_of,
}
import ./previous { PreviousReport }
import ./standard { Band, Grade, Limits }
import ./stretch { Stretch }
import ./units { Length, Position }

// Assesses 100 m of perfect track, of which 49 to 51 m is unmeasured.
fn assess_with_gap(known: EarlierDefect, standard: Standard) -> Assessment {
  readings = perfect_readings(100).filter(reading => reading.at != 50)
  assess(survey_of(100, readings), standard, report_of([known]))
}

fn earlier_twist() -> EarlierDefect {
  EarlierDefect { ..earlier_defect(1, 48, 54), fault: :twist, worst: 15, twist_length: 2 }
}

fn with_twist_limits_swapped(standard: Standard) -> Standard {
  Standard {
    ..standard,
    tolerances: swapped(standard.tolerances),
    bands: standard.bands.map(band => Band { ..band, limits: swapped(band.limits) }),
  }
}

fn swapped(limits: Limits) -> Limits { Limits { ..limits, twist: limits.twist.reversed() } }

test "one unmeasured millimetre carries all of a defect, but a gap that only touches it doesn't" {
  (track, is_kept) = each(
    (between(40, 49), false),
    (between(40, 49.001), true),
    (between(50.999, 60), true),
    (between(51, 60), false),
  )
  assessment = assess_with_gap(earlier_defect(1, track.from, track.to), sample_standard())
  expect assessment.repairs.map(repair => repair.defect.stretch)
    == if is_kept { [track] } else { [] }
}

test "a closure stays while the sensor is out" {
  closure = EarlierDefect { ..earlier_defect(1, 48, 52), worst: 31 }
  assessment = assess_with_gap(closure, sample_standard())
  expect assessment.clearance_at(48) == :measured(0)
    and assessment.clearance_at(50) == :unmeasured(0)
}

test "a defect between two values is carried, unless it was worst at one of them" {
  (fault, twist_length) = each<(Fault, Length?)>((:gauge, none), (:alignment, none), (:twist, 2))
  (track, worst_at, is_kept) = each<(Stretch, Position, Bool)>(
    (between(20, 21), 20.5, true),
    (between(20, 21), 20, false),
    (between(20, 21), 21, false),
    (between(19.999, 21), 20.5, false),
    (between(20, 21.001), 20.5, false),
    // Only a report that was edited can put the worst position off the defect's track.
    (between(20.001, 20.999), 20, true),
    (between(20.001, 20.999), 21, true),
  )
  known = EarlierDefect { ..earlier_defect(1, track.from, track.to), fault, worst_at, twist_length }
  expect assess_with_gap(known, sample_standard()).repairs.map(repair => repair.defect.stretch)
    == if is_kept { [track] } else { [] }
}

test "only a value for cant looks at a twist" {
  twist = EarlierDefect { ..earlier_twist(), stretch: between(20, 21), worst_at: 20.5 }
  (reading, is_kept) = each(
    (Reading { ..perfect(20.5), cant: none }, true),
    (Reading { at: 20.5, gauge: none, cant: 0, top: none, versine: none }, false),
  )
  survey = survey_of(100, perfect_readings(100) + [reading])
  expect assess(survey, sample_standard(), report_of([twist])).is_passed() != is_kept
}

test "a carried twist is graded by its length, wherever today's standard lists that" {
  standard = Standard {
    ..with_twist_limits_swapped(sample_standard()),
    twist_lengths: each([4.5, 2], [2, 2]),
  }

  [repair] = assess_with_gap(earlier_twist(), standard).repairs else panic("expected one defect")
  expect repair.defect.worst.check == :twist(1)
  expect repair.defect.grade == Grade { speed: 30, urgency: :priority }
}

test "a defect that today's standard can't grade is refused, but only if it's carried" {
  standard = Standard { ..sample_standard(), twist_lengths: [3, 4.5] }
  mild = EarlierDefect { ..earlier_defect(1, 48, 52), worst: each(10, -5) }
  expect assess_with_gap(mild, standard) fails CantFollow.within_tolerances(_)
  expect assess_with_gap(earlier_twist(), standard) fails CantFollow.no_twist_length(_, _)
  for known in [mild, earlier_twist()] {
    expect assess_with_gap(EarlierDefect { ..known, stretch: between(0, 49) }, standard).repairs
      .is_empty()
  }
}

test "an earlier defect has to be wholly on today's line" {
  expect assess_with_gap(earlier_defect(1, 0, 100), sample_standard()) succeeds
  off = each(
    earlier_defect(1, -0.001, 5),
    earlier_defect(1, 95, 100.001),
    earlier_defect(1, 100, 105),
  )
  expect assess_with_gap(off, sample_standard()) fails CantFollow.off_the_line(_)
}

test "the previous report may be from the same day, but not from the next" {
  (survey, standard) = (survey_of(100, []), sample_standard())
  expect assess(survey, standard, PreviousReport(date("2027-01-05"), [], id(1))) succeeds
  expect assess(
    survey,
    standard,
    PreviousReport(date("2027-01-06"), [], id(1)),
  ) fails CantFollow.dated_later(_)
}
