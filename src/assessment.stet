// The library's entry point, which judges a survey by the operator's standard.
import time
import ./carrying { as_findings, can_grade, carried_defects, is_carried }
import ./coverage { Unmeasured, is_listed, is_measured, is_unmeasured, is_whole_gap, unmeasured }
import ./defects { Defect, are_defects_of, find_defects, is_in_order }
import ./design { Line }
import ./following { cleared_defects, continues, follow, is_history_of, status_of }
import ./ids { DefectId, OutOfIds, are_unique }
import ./numbering { assign_ids, is_id_for, next_number }
import ./previous {
  CantFollow, EarlierDefect, PreviousReport, check_fits, earlier_defects, first_unused_id,
}
import ./repairs { Repair, are_repairs_for, plan_repairs }
import ./standard { Fault, Standard }
import ./stretch { Stretch, is_covered, is_in_one_part, never_touch }
import ./survey { Survey }
import ./units { Metres, Position, Speed }
import ./zones { Zone, are_zones_for, never_overlap, plan_zones, protect }

// Each list is in order along the line. Zones and repairs refer to a defect by its index in
// `repairs`.
pub type Assessment {
  pub readonly line: Line,
  pub readonly date: time.Date,
  pub readonly previous_date: time.Date?,  // This is none unless it follows a report.
  pub readonly standard: Standard,
  pub readonly repairs: List<Repair>,
  pub readonly zones: List<Zone>,
  pub readonly unmeasured: List<Unmeasured>,
  pub readonly passed: List<Stretch>,
  pub readonly cleared: List<EarlierDefect>,  // These keep the previous report's order.
  pub readonly next_id: DefectId,
  // The track that has no gap for any fault. Gaps may overlap, so they can't be searched by halves.
  measured: List<Stretch>,
}
  claim never_overlap(@zones)
  claim every zone in @zones { zone.speed < @line.speed }
  claim every repair in @repairs { protect(@zones, repair.defect, @line) }
  claim never_touch(@measured)
  claim every at: Metres {
    is_covered(@measured, at)
      == (@line.stretch().covers(at) and not any entry in @unmeasured { entry.stretch.covers(at) })
  }
  claim never_touch(@passed)
  // Track is passed exactly where it has no defect, no restriction and no gap in its measurements.
  claim every at: Metres {
    is_covered(@passed, at)
      == (@line.stretch().covers(at)
        and not (any repair in @repairs { repair.defect.stretch.covers(at) })
        and not (any zone in @zones { zone.stretch.covers(at) })
        and not (any entry in @unmeasured { entry.stretch.covers(at) }))
  }

pub spec fn Assessment.defects(self) -> [Defect] { @repairs.map(repair => repair.defect) }

pub spec fn Assessment.ids(self) -> [DefectId] { @repairs.map(repair => repair.id) }

pub data LineTooFast { line_speed: Speed, top_speed: Speed }

pub LineTooFast is Shown {
  fn text(self) -> Text {
    "the line's speed is {@line_speed} km/h, but the standard only goes up to {@top_speed} km/h"
  }
}

spec fn can_follow(survey: Survey, standard: Standard, report: PreviousReport) -> Bool {
  report.fits(survey) and every known in report.defects {
    if is_carried(known, survey, standard) { can_grade(known, standard) }
  }
}

pub fn assess(survey: Survey, standard: Standard, previous: PreviousReport?) -> Assessment {
  spec before = earlier_defects(previous)
  spec unused = first_unused_id(previous)
  spec to_carry = carried_defects(before, survey, standard)

  // It refuses only a line that's too fast for the tables, a report that it can't follow, or a date
  // at the end of the calendar.
  claim (fails LineTooFast) == (survey.line.speed > standard.bands[0].speed)
  claim fails LineTooFast
    or (fails CantFollow) == (previous is some(report) and not can_follow(survey, standard, report))
  claim succeeds
    or fails LineTooFast
    or fails CantFollow
    or (fails OutOfIds and unused.number > 1 << 62)
    or survey.date.plus_days(standard.repair_days.routine) is none

  claim if succeeds {
    result.line == survey.line
      and result.date == survey.date
      and result.previous_date == previous?.date
      and result.standard == standard
  }

  // Every bad reading, and every carried defect, is in a defect that's as strict as it needs, and
  // no defect is made up.
  claim if succeeds {
    as_findings(to_carry, standard) returns found
      and are_defects_of(result.defects(), survey, standard, found)
      and is_in_order(result.defects())
  }

  // Coinciding faults name each other and become more urgent, and each deadline is the standard's
  // or a sooner one from before.
  claim if succeeds {
    are_repairs_for(result.repairs, result.defects(), standard, survey.date)
  }

  // Each defect takes over from the earlier ones that it overlaps, and just the others are cleared.
  claim if succeeds {
    every repair in result.repairs {
      is_history_of(repair.history, repair.defect, before, survey.date)
        and repair.history.status == status_of(repair.defect, before, to_carry)
    }
  }

  claim if succeeds {
    every known: EarlierDefect {
      result.cleared.has(known)
        == (before.has(known)
          and not any repair in result.repairs { continues(repair.defect, known) })
    }
  }

  // Ids are handed on or issued by the rule, and no two defects share one.
  claim if succeeds {
    (every i, repair in result.repairs {
      is_id_for(repair.id, repair.history, result.ids()[..i], unused) and repair.id < result.next_id
    })
      and are_unique(result.ids())
      and result.next_id.number == next_number(result.ids(), unused)
  }

  // The zones restrict what the defects need, and no more than merging calls for.
  claim if succeeds {
    are_zones_for(result.zones, survey.line, result.defects(), standard.zones)
  }

  // Whatever the readings say, track is never passed unless it was measured for every fault.
  claim if succeeds {
    every fault: Fault {
      every at: Metres {
        if is_covered(result.passed, at) { is_measured(survey, standard, fault, at) }
      }
    }
  }

  // The list has all the unmeasured track and no more.
  claim if succeeds {
    every fault: Fault {
      every at: Metres {
        is_listed(result.unmeasured, fault, at) == is_unmeasured(survey, standard, fault, at)
      }
    }
  }

  // Each entry has the endpoints of a whole gap, for each of its faults.
  claim if succeeds {
    every entry in result.unmeasured {
      not entry.faults.is_empty()
        and every fault in entry.faults { is_whole_gap(survey, standard, fault, entry.stretch) }
    }
  }

  line = survey.line
  if line.speed > standard.top_speed() {
    fail LineTooFast { line_speed: line.speed, top_speed: standard.top_speed() }
  }

  if previous is some(report) { check_fits(report, survey) }

  earlier = earlier_defects(previous)
  carried = carried_defects(earlier, survey, standard)
  defects = find_defects(survey, standard, as_findings(carried, standard))
  histories = follow(defects, earlier, carried, survey.date)
  cleared = cleared_defects(earlier, histories)
  numbering = assign_ids(histories, first_unused_id(previous))
  repairs = plan_repairs(defects, numbering.ids, histories, standard, survey.date)
  prove repairs.map(repair => repair.defect) == defects
  zones = plan_zones(line, defects, standard.zones)
  gaps = unmeasured(survey, standard)
  passed = passed_track(line.stretch(), repairs, zones, gaps)
  measured = line.stretch().without(gaps.map(entry => entry.stretch))
  Assessment {
    line,
    date: survey.date,
    previous_date: previous?.date,
    standard,
    repairs,
    zones,
    unmeasured: gaps,
    passed,
    cleared,
    next_id: numbering.next_id,
    measured,
  }
}

fn passed_track(
  line: Stretch,
  repairs: [Repair],
  zones: [Zone],
  gaps: [Unmeasured],
) -> List<Stretch> {
  claim never_touch(result)
  claim every at: Metres {
    is_covered(result, at)
      == (line.covers(at)
        and not (any repair in repairs { repair.defect.stretch.covers(at) })
        and not (any zone in zones { zone.stretch.covers(at) })
        and not (any entry in gaps { entry.stretch.covers(at) }))
  }

  defective = repairs.map(repair => repair.defect.stretch)
  restricted = zones.map(zone => zone.stretch)
  unknown = gaps.map(entry => entry.stretch)
  line.without(defective + restricted + unknown)
}

// Returns true if the whole line is passed.
pub fn Assessment.is_passed(self) -> Bool {
  spec line = @line.stretch()
  spec is_all_passed = every at: Metres { is_covered(@passed, at) == line.covers(at) }

  claim result == is_all_passed

  prove if is_all_passed { @passed == [line] } by {
    is_in_one_part(line, @passed)
    prove every part in @passed {
      is_covered(@passed, part.from) and is_covered(@passed, part.to - 0.001)
    }
  }

  @passed == [@line.stretch()]
}

pub type Clearance =
  | measured(speed: Speed)
  | unmeasured(ceiling: Speed)  // The survey can't vouch for this speed, or for any other.
  | off_the_line

// Returns the speed that applies at a position. The line's very end goes with the track before it.
// However many zones and gaps there are, it's quick enough to ask at every position.
pub fn Assessment.clearance_at(self, position: Position) -> Clearance {
  spec spot = if position == @line.to { position - 0.001 } else { position }

  claim (result is :off_the_line) == not @line.from <= position <= @line.to

  // It's never called measured where any fault is listed as unmeasured.
  claim if result is not :off_the_line {
    (result is :unmeasured(_)) == any entry in @unmeasured { entry.stretch.covers(spot) }
  }

  // The speed is that of the zone that it's in, or else the line's.
  claim if result is :measured(speed) | :unmeasured(speed) {
    (every zone in @zones {
      if zone.stretch.covers(spot) { speed == zone.speed }
    }) and (speed == @line.speed or any zone in @zones { zone.stretch.covers(spot) })
  }

  // No tram is cleared to go faster than the line or a defect allows.
  claim if result is :measured(speed) | :unmeasured(speed) {
    speed <= @line.speed and every repair in @repairs {
      if repair.defect.stretch.covers(spot) { speed <= repair.defect.grade.speed }
    }
  }

  at = @line.track_at(position)
  if not @line.stretch().covers(at) { return :off_the_line }

  zones_ahead = @zones[@zones.partition_point(zone => zone.stretch.to <= at)..]
  speed = if zones_ahead is [zone, ..] and zone.stretch.covers(at) {
    zone.speed
  } else {
    @line.speed
  }

  runs_ahead = @measured[@measured.partition_point(run => run.to <= at)..]
  is_in_run = runs_ahead is [run, ..] and run.covers(at)
  prove is_in_run == is_covered(@measured, at)
  if is_in_run { :measured(speed) } else { :unmeasured(speed) }
}

// Returns the ids of the defects at these indexes, such as those that a zone lists.
pub fn Assessment.ids_of(self, indexes: [Size]) -> List<DefectId> {
  indexes.map(index => @repairs[index].id)
}
