// Matches today's defects with the earlier ones that they continue.
import time
import ./defects { Defect, are_distinct, is_in_order }
import ./ids { DefectId }
import ./previous { EarlierDefect }
import ./standard { Fault }

pub type Status = new | repeat | carried

// What a defect takes over from those that it continues.
pub data History {
  status: Status,
  first_seen: time.Date,
  continues: List<DefectId>,  // Lowest first.
  earlier_deadline: time.Date?,
}

pub spec fn continues(defect: Defect, known: EarlierDefect) -> Bool {
  defect.fault == known.fault and defect.stretch.overlaps(known.stretch)
}

pub spec fn continues_any(defect: Defect, earlier: [EarlierDefect]) -> Bool {
  any known in earlier { continues(defect, known) }
}

// Says that the history names just the defects that this one continues, and has their earliest
// dates.
pub spec fn is_history_of(
  history: History,
  defect: Defect,
  earlier: [EarlierDefect],
  surveyed: time.Date,
) -> Bool {
  names_them = every id: DefectId {
    history.continues.has(id)
      == any known in earlier { continues(defect, known) and known.id == id }
  }

  names_them and match history.earlier_deadline {
    none => not continues_any(defect, earlier) and history.first_seen == surveyed
    some(deadline) => (any known in earlier {
      continues(defect, known) and known.deadline == deadline
    })
      and (any known in earlier {
        continues(defect, known) and known.first_seen == history.first_seen
      })
      and every known in earlier {
        if continues(defect, known) {
          deadline <= known.deadline and history.first_seen <= known.first_seen
        }
      }
  }
}

pub spec fn status_of(
  defect: Defect,
  earlier: [EarlierDefect],
  carried: [EarlierDefect],
) -> Status {
  if continues_any(defect, carried) { return :carried }
  if continues_any(defect, earlier) { :repeat } else { :new }
}

// Returns a history for each defect, at the same index.
pub fn follow(
  defects: [Defect],
  earlier: [EarlierDefect],
  carried: [EarlierDefect],
  surveyed: time.Date,
) -> List<History> {
  proved require is_in_order(defects), are_distinct(defects)

  claim result.size == defects.size
  claim every i, defect in defects {
    is_history_of(result[i], defect, earlier, surveyed)
      and result[i].status == status_of(defect, earlier, carried)
  }

  continued = match_up(defects, earlier)
  included = match_up(defects, carried)
  var histories = List<History>()
  for index in 0..defects.size {
    invariant histories.size == index and every i in 0..index {
      is_history_of(histories[i], defects[i], earlier, surveyed)
        and histories[i].status == status_of(defects[i], earlier, carried)
    }

    history = history_from(continued[index], not included[index].is_empty(), surveyed)
    prove is_history_of(history, defects[index], earlier, surveyed)
    histories.push(history)
  }

  histories
}

fn history_from(continued: [EarlierDefect], is_carried: Bool, surveyed: time.Date) -> History {
  claim every id: DefectId {
    result.continues.has(id) == any known in continued { known.id == id }
  }

  claim continued.is_empty() or any known in continued { result.earlier_deadline == known.deadline }
  claim continued.is_empty() or any known in continued { result.first_seen == known.first_seen }
  claim every known in continued {
    result.first_seen <= known.first_seen
      and result.earlier_deadline is some(deadline)
      and deadline <= known.deadline
  }

  History {
    status: if is_carried { :carried } else if continued.is_empty() { :new } else { :repeat },
    first_seen: continued.map(known => known.first_seen).min() else surveyed,
    continues: continued.map(known => known.id).sorted(),
    earlier_deadline: continued.map(known => known.deadline).min(),
  }
}

// Returns, for each defect, the earlier ones that it continues.
fn match_up(defects: [Defect], earlier: [EarlierDefect]) -> List<List<EarlierDefect>> {
  proved require is_in_order(defects), are_distinct(defects)

  claim result.size == defects.size
  claim every i, defect in defects {
    every known: EarlierDefect {
      result[i].has(known) == (earlier.has(known) and continues(defect, known))
    }
  }

  var matches = List.filled(defects.size, List<EarlierDefect>())
  for done, fault in Fault.all {
    invariant has_matches_before(matches, defects, earlier, done, [])

    // Defects of one fault never overlap, so they can be searched by halves.
    indexes = indexes_with(defects, fault)
    stretches = indexes.map(index => defects[index].stretch)
    for next, known in earlier {
      invariant has_matches_before(matches, defects, earlier, done, earlier[..next])

      if known.fault != fault { continue }
      (first, end) = known.stretch.find_overlaps(stretches, stretch => stretch)
      spec before = matches
      for found in first..end {
        invariant matches.size == defects.size and every i in 0..defects.size {
          every other: EarlierDefect {
            matches[i].has(other)
              == (before[i].has(other)
                or (other == known and any k in first..found { indexes[k] == i }))
          }
        }

        matches[indexes[found]].push(known)
      }
    }
  }

  matches
}

// Says that `matches` has just those of the faults before this one, and this fault's that are done.
spec fn has_matches_before(
  matches: [List<EarlierDefect>],
  defects: [Defect],
  earlier: [EarlierDefect],
  fault_index: Int,
  done: [EarlierDefect],
) -> Bool {
  matches.size == defects.size and every i, defect in defects {
    every known: EarlierDefect {
      matches[i].has(known)
        == (earlier.has(known)
          and continues(defect, known)
          and (Int(known.fault) < fault_index
            or (Int(known.fault) == fault_index and done.has(known))))
    }
  }
}

fn indexes_with(defects: [Defect], fault: Fault) -> List<Size> {
  claim every index: Size {
    result.has(index) == (index < defects.size and defects[index].fault == fault)
  }

  claim every later in 0..result.size {
    every earlier in 0..later { result[earlier] < result[later] }
  }

  var indexes = List<Size>()
  for index, defect in defects {
    if defect.fault == fault { indexes.push(index) }
  }

  indexes
}

// Returns the earlier defects that nothing continues, in their earlier order.
pub fn cleared_defects(earlier: [EarlierDefect], histories: [History]) -> List<EarlierDefect> {
  claim every known: EarlierDefect {
    result.has(known)
      == (earlier.has(known) and not any history in histories { history.continues.has(known.id) })
  }

  var continued = Set<DefectId>()
  for history in histories { continued.extend(history.continues) }
  earlier.filter(known => not continued.has(known.id))
}
