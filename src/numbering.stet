// Gives each defect an id that lasts from one survey to the next.
import ./following { History }
import ./ids { DefectId, are_unique }

pub data Numbering { ids: List<DefectId>, next_id: DefectId }

// Says that this is the lowest id that the defect continues and that isn't taken, or else the next
// that has never been used.
pub spec fn is_id_for(id: DefectId, history: History, taken: [DefectId], unused: DefectId) -> Bool {
  if every other in history.continues { taken.has(other) } {
    return id.number == next_number(taken, unused)
  }

  history.continues.has(id)
    and not taken.has(id)
    and every other in history.continues { taken.has(other) or id <= other }
}

pub spec fn next_number(taken: [DefectId], unused: DefectId) -> Int {
  unused.number + taken.count(id => id >= unused)
}

// Returns an id for each history, at the same index. The chain hasn't used any from `unused` on.
pub fn assign_ids(histories: [History], unused: DefectId) -> Numbering {
  proved require every history in histories {
    every id in history.continues { id < unused }
  }

  claim if fails { unused.number + histories.size > Int.max_value() }
  claim if succeeds {
    result.ids.size == histories.size
      and (every i, id in result.ids { is_id_for(id, histories[i], result.ids[..i], unused) })
      and result.next_id.number == next_number(result.ids, unused)
  }

  // A work order never names two defects, in this report or by a number that's issued later.
  claim if succeeds {
    are_unique(result.ids) and every id in result.ids { id < result.next_id }
  }

  var ids = List<DefectId>(), next_id = unused, inherited = Set<DefectId>()
  for index, history in histories {
    invariant ids.size == index and next_id.number == next_number(ids, unused)
    invariant are_unique(ids) and every id in ids { id < next_id }
    invariant every id: DefectId { inherited.has(id) == (ids.has(id) and id < unused) }
    invariant every i, id in ids { is_id_for(id, histories[i], ids[..i], unused) }

    if history.continues.filter(id => not inherited.has(id)).min() is some(lowest) {
      inherited.add(lowest)
      ids.push(lowest)
    } else {
      ids.push(next_id)
      next_id = next_id.next()
    }
  }

  Numbering { ids, next_id }
}
