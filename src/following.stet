// Matches today's defects with the earlier ones that they continue.
import time
import ./defects { Defect, are_distinct, is_ascending, is_in_order }
import ./ids { DefectId }
import ./previous { EarlierDefect }
import ./standard { Fault }

pub type Status = new | repeat | carried

// What a defect takes over from those that it continues.
pub data History {
  status: Status,
  first_seen: time.Date,
  continues: List<DefectId>,  // Lowest first.
  earlier_deadline: time.Date?,
}

pub spec fn continues(defect: Defect, known: EarlierDefect) -> Bool {
  defect.fault == known.fault and defect.stretch.overlaps(known.stretch)
}

pub spec fn continues_any(defect: Defect, earlier: [EarlierDefect]) -> Bool {
  any known in earlier { continues(defect, known) }
}

// Says that the history names just the defects that this one continues, and has their earliest
// dates.
pub spec fn is_history_of(
  history: History,
  defect: Defect,
  earlier: [EarlierDefect],
  surveyed: time.Date,
) -> Bool {
  names_them = every id: DefectId {
    history.continues.has(id)
      == any known in earlier { continues(defect, known) and known.id == id }
  }

  names_them and match history.earlier_deadline {
    none => not continues_any(defect, earlier) and history.first_seen == surveyed
    some(deadline) => (any known in earlier {
      continues(defect, known) and known.deadline == deadline
    })
      and (any known in earlier {
        continues(defect, known) and known.first_seen == history.first_seen
      })
      and every known in earlier {
        if continues(defect, known) {
          deadline <= known.deadline and history.first_seen <= known.first_seen
        }
      }
  }
}

pub spec fn status_of(
  defect: Defect,
  earlier: [EarlierDefect],
  carried: [EarlierDefect],
) -> Status {
  if continues_any(defect, carried) { return :carried }
  if continues_any(defect, earlier) { :repeat } else { :new }
}

// Returns a history for each defect, at the same index.
pub fn follow(
  defects: [Defect],
  earlier: [EarlierDefect],
  carried: [EarlierDefect],
  surveyed: time.Date,
) -> List<History> {
  proved require is_in_order(defects), are_distinct(defects)

  claim result.size == defects.size
  claim every i, defect in defects {
    is_history_of(result[i], defect, earlier, surveyed)
      and result[i].status == status_of(defect, earlier, carried)
  }

  continued = match_up(defects, earlier)
  included = match_up(defects, carried)
  List.filled_by(defects.size, index => {
    history = history_from(continued[index], surveyed)
    if included[index].is_empty() { history } else { History { ..history, status: :carried } }
  })
}

fn history_from(continued: [EarlierDefect], surveyed: time.Date) -> History {
  History {
    status: if continued.is_empty() { :new } else { :repeat },
    first_seen: continued.map(known => known.first_seen).min() else surveyed,
    continues: continued.map(known => known.id).sorted(),
    earlier_deadline: continued.map(known => known.deadline).min(),
  }
}

// Returns, for each defect, the earlier ones that it continues.
fn match_up(defects: [Defect], earlier: [EarlierDefect]) -> List<List<EarlierDefect>> {
  proved require is_in_order(defects), are_distinct(defects)

  claim result.size == defects.size
  claim every i, defect in defects {
    every known: EarlierDefect {
      result[i].has(known) == (earlier.has(known) and continues(defect, known))
    }
  }

  var matches = List.filled(defects.size, List<EarlierDefect>())
  for fault in Fault.all {
    // Defects of one fault never overlap, so they can be searched by halves.
    indexes = indexes_with(defects, fault)
    stretches = indexes.map(index => defects[index].stretch)
    for known in earlier {
      if known.fault != fault { continue }
      (first, end) = known.stretch.find_overlaps(stretches)
      for found in first..end { matches[indexes[found]].push(known) }
    }
  }

  matches
}

fn indexes_with(defects: [Defect], fault: Fault) -> List<Size> {
  var indexes = List<Size>()
  for index, defect in defects {
    if defect.fault == fault { indexes.push(index) }
  }

  indexes
}

// Returns the earlier defects that nothing continues, in their earlier order.
pub fn cleared_defects(earlier: [EarlierDefect], histories: [History]) -> List<EarlierDefect> {
  claim every known: EarlierDefect {
    result.has(known)
      == (earlier.has(known) and not any history in histories { history.continues.has(known.id) })
  }

  var continued = Set<DefectId>()
  for history in histories { continued.extend(history.continues) }
  earlier.filter(known => not continued.has(known.id))
}
