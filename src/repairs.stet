// Decides how urgent each defect is, and by when it has to be repaired.
import time
import ./defects { Defect, is_ascending, is_in_order }
import ./following { History }
import ./ids { DefectId }
import ./standard { Standard, Urgency }

pub data Repair {
  id: DefectId,
  defect: Defect,
  coincides_with: List<Size>,  // The indexes of the defects of other faults on the same track.
  urgency: Urgency,
  deadline: time.Date,
  history: History,
}

pub fn Repair.is_overdue_on(self, date: time.Date) -> Bool { date > @deadline }

pub data DeadlineTooLate {}

pub DeadlineTooLate is Shown {
  fn text(self) -> Text { "a repair deadline is beyond the end of the calendar" }
}

pub spec fn coincide(one: Defect, other: Defect) -> Bool {
  one.fault != other.fault and one.stretch.overlaps(other.stretch)
}

// Returns a repair for each defect, at the same index.
pub fn plan_repairs(
  defects: [Defect],
  ids: [DefectId],
  histories: [History],
  standard: Standard,
  surveyed: time.Date,
) -> List<Repair> {
  proved require is_in_order(defects)
  require ids.size == defects.size, histories.size == defects.size

  claim if succeeds { are_repairs_for(result, defects, standard, surveyed) }

  claim if succeeds {
    every i, repair in result { repair.id == ids[i] and repair.history == histories[i] }
  }

  claim if fails {
    not defects.is_empty() and surveyed.plus_days(standard.repair_days.routine) is none
  }

  partners = coincidences(defects)
  var repairs = List<Repair>()
  for index, defect in defects {
    // Each defect so far has its own repair, at the same index.
    invariant every i in 0..index { is_repair_for(repairs[i], defects[i], defects) }

    coincides_with = partners[index]
    urgency = if coincides_with.is_empty() {
      defect.grade.urgency
    } else {
      defect.grade.urgency.raised()
    }

    prove coincides_with.is_empty() or coincide(defect, defects[coincides_with[0]])
    history = histories[index]
    own_deadline = standard.deadline(surveyed, urgency) else fail DeadlineTooLate {}

    // An earlier deadline stays even on a weekend, since a known defect's repair is never put off.
    deadline = min(own_deadline, history.earlier_deadline else own_deadline)
    repairs.push(Repair { id: ids[index], defect, coincides_with, urgency, deadline, history })
  }

  repairs
}

pub spec fn are_repairs_for(
  repairs: [Repair],
  defects: [Defect],
  standard: Standard,
  surveyed: time.Date,
) -> Bool {
  repairs.size == defects.size
    and (every i in 0..defects.size { is_repair_for(repairs[i], defects[i], defects) })
    and every repair in repairs { is_due_on_time(repair, standard, surveyed) }
}

// A defect goes up by one step if it coincides with any other, unless it's already at the top. Its
// repair names each of those once.
pub spec fn is_repair_for(repair: Repair, defect: Defect, defects: [Defect]) -> Bool {
  steps = if any other in defects { coincide(defect, other) } { 1 } else { 0 }
  repair.defect == defect
    and repair.urgency.rank() == min(defect.grade.urgency.rank() + steps, Urgency.immediate.rank())
    and is_ascending(repair.coincides_with)
    and every index: Size {
      repair.coincides_with.has(index)
        == (index < defects.size and coincide(defect, defects[index]))
    }
}

// The deadline is the standard's, unless the defect already had one that's sooner.
pub spec fn is_due_on_time(repair: Repair, standard: Standard, surveyed: time.Date) -> Bool {
  allowed = standard.days_to_repair(surveyed, repair.urgency)
  time.days_between(surveyed, repair.deadline) == match repair.history.earlier_deadline {
    none => allowed
    some(earlier) => min(allowed, time.days_between(surveyed, earlier))
  }
}

// Returns, for each defect, the indexes of those that it coincides with, in order.
fn coincidences(defects: [Defect]) -> List<List<Size>> {
  proved require is_in_order(defects)

  claim result.size == defects.size
  claim every indexes in result { is_ascending(indexes) }
  claim every i in 0..defects.size {
    every j: Size {
      result[i].has(j) == (j < defects.size and coincide(defects[i], defects[j]))
    }
  }

  var partners = List.filled(defects.size, List<Size>())
  for earlier, defect in defects {
    // Each pair is recorded when the sweep reaches the one that starts first.
    invariant has_pairs_before(partners, defects, earlier, earlier)

    var later = earlier + 1
    while later < defects.size and defects[later].stretch.from < defect.stretch.to {
      invariant has_pairs_before(partners, defects, earlier, later)

      if defects[later].fault != defect.fault {
        partners[earlier].push(later)
        partners[later].push(earlier)
      }

      later += 1
    }
  }

  partners
}

// Says that `partners` has just the coinciding pairs that come before (earlier, later).
spec fn has_pairs_before(
  partners: [List<Size>],
  defects: [Defect],
  earlier: Int,
  later: Int,
) -> Bool {
  partners.size == defects.size and every i in 0..defects.size {
    is_ascending(partners[i]) and every j: Size {
      partners[i].has(j)
        == (j < defects.size
          and coincide(defects[i], defects[j])
          and (min(i, j) < earlier or (min(i, j) == earlier and max(i, j) < later)))
    }
  }
}
