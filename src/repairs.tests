import ./fixtures { between, continuing, date, defect, id, sample_standard, survey_date }
import ./standard { Fault, Grade, RepairDays }
import ./units { Position }

fn graded(fault: Fault, from: Position, to: Position, urgency: Urgency) -> Defect {
  defect(fault, between(from, to), Grade { speed: 30, urgency })
}

fn repairs_for(defects: [Defect]) -> List<Repair> {
  plan_repairs(
    defects.sorted_by(each_one => each_one.stretch.from),
    List.filled_by(defects.size, index => id(index + 1)),
    defects.map(_ => continuing([])),
    sample_standard(),
    survey_date(),
  )
}

test "faults that only touch keep their own urgency" {
  repairs = repairs_for([graded(:top, 0, 5, :routine), graded(:gauge, 5, 9, :urgent)])
  expect repairs.map(repair => (repair.urgency, repair.deadline))
    == [(:routine, date("2027-04-05")), (:urgent, date("2027-01-12"))]
}

test "faults that coincide each go up one step, however many there are" {
  repairs = repairs_for([
    graded(:twist, 0, 20, :routine),
    graded(:top, 2, 4, :urgent),
    graded(:gauge, 3, 5, :immediate),
    graded(:top, 19.999, 22, :priority),
  ])
  expect repairs.map(repair => repair.urgency) == [:priority, :immediate, :immediate, :urgent]
  expect repairs.map(repair => repair.coincides_with) == [[1, 2, 3], [0, 2], [0, 1], [0]]
  expect repairs[0].deadline == date("2027-02-02") and repairs[1].deadline == survey_date()
}

test "a deadline that no calendar holds is refused" {
  days = RepairDays { routine: Int.max_value(), priority: 1, urgent: 1, immediate: 0 }
  expect plan_repairs(
    [graded(:top, 0, 5, :routine)],
    [id(1)],
    [continuing([])],
    Standard { ..sample_standard(), repair_days: days },
    survey_date(),
  ) fails DeadlineTooLate {}
}
