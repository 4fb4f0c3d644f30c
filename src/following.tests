import ./assessment { Assessment, assess }
import ./fixtures {
  date, earlier_defect, id, perfect_readings, report_of, sample_standard, survey_date, survey_of,
  with_weekends_off,
}
import ./standard { RepairDays, Standard }

// Assesses 100 m whose gauge is a routine defect at these positions, and is blank at 90 m.
fn assess_after(
  take earlier: List<EarlierDefect>,
  wide_at: [Int],
  standard: Standard = sample_standard(),
) -> Assessment {
  var readings = perfect_readings(100)
  for metre in wide_at { readings[metre].gauge = 1447 }
  readings[90].gauge = none
  assess(survey_of(100, readings), standard, report_of(earlier))
}

test "a defect continues those of its fault that it overlaps, and the rest are cleared in order" {
  top = EarlierDefect { ..earlier_defect(1, 9, 12), fault: :top }
  (ahead, behind) = (earlier_defect(4, 12, 15), earlier_defect(3, 5, 9))
  assessment = assess_after(
    [ahead, earlier_defect(10, 5, 9.001), top, earlier_defect(9, 11.999, 15), behind],
    [10, 11],
  )
  expect assessment.repairs.map(repair => repair.history.continues) == [[id(9), id(10)]]
  expect assessment.cleared == [ahead, top, behind]
}

test "the earliest deadline and the earliest sighting may come from different defects" {
  oldest = EarlierDefect { ..earlier_defect(1, 5, 10), first_seen: date("2026-12-31") }
  soonest = EarlierDefect { ..earlier_defect(2, 10, 15), deadline: date("2027-01-04") }
  repair = assess_after([oldest, soonest], [10]).repairs[0]
  expect repair.history.first_seen == oldest.first_seen and repair.deadline == soonest.deadline
  expect repair.urgency == :routine
  expect repair.is_overdue_on(survey_date()) and not repair.is_overdue_on(soonest.deadline)
}

test "a defect keeps its own deadline if that's sooner" {
  relaxed = EarlierDefect { ..earlier_defect(1, 5, 10), deadline: date("9999-12-31") }
  expect assess_after([relaxed], [10]).repairs[0].deadline == date("2027-04-05")
}

test "an earlier deadline isn't put off for a weekend, though the defect's own is" {
  // The defect's own days end on Saturday 01-09.
  repair_days = RepairDays { routine: 4, priority: 4, urgent: 4, immediate: 0 }
  standard = with_weekends_off(Standard { ..sample_standard(), repair_days })
  (before, after) = each(
    ("2027-01-02", "2027-01-02"),
    ("2027-01-09", "2027-01-09"),
    ("2027-01-10", "2027-01-10"),
    ("2027-01-11", "2027-01-11"),
    ("2027-01-12", "2027-01-11"),
  )
  earlier = [earlier_defect(1, 5, 10), earlier_defect(2, 85, 95)].map(known => EarlierDefect {
    ..known,
    deadline: date(before),
  })

  expect assess_after(earlier, [10], standard).repairs
      .map(repair => (repair.history.status, repair.deadline))
    == [(:repeat, date(after)), (:carried, date(after))]
}

test "a defect is carried if any part of it is, and each part of a split one is a repeat" {
  assessment = assess_after(
    [earlier_defect(1, 20, 30), earlier_defect(2, 80, 85), earlier_defect(3, 85, 95)],
    [10, 21, 29, 85],
  )
  expect assessment.repairs.map(repair => repair.history.status)
    == [:new, :repeat, :repeat, :carried]
  expect assessment.repairs[0].history.first_seen == survey_date()
  expect assessment.repairs[3].history.continues == [id(2), id(3)]
}
