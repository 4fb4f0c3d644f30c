// The harm that an assessment must never do. Each of these leads from the readings to what a driver
// or an engineer is told.
import time
import ./assessment { Clearance, assess }
import ./carrying { as_findings, can_grade, carried_defects, is_carried, is_check_for }
import ./coverage { is_between_values, is_listed, is_measured, is_unmeasured }
import ./defects { Defect, is_included }
import ./evidence { Observation, affects, has_value_between, is_bad, is_faulty, shows }
import ./findings { Finding }
import ./following { continues }
import ./previous { EarlierDefect, PreviousReport, earlier_defects }
import ./repairs { is_repair_for }
import ./standard { Check, Fault, Standard, Urgency }
import ./stretch { is_covered }
import ./survey { Reading, Survey }
import ./units { Metres, Millimetres, Position }
import ./zones { margins_are_protected }

// Says that the track is closed, or that the tables allow this deviation at this speed or more.
pub spec fn is_safe(
  clearance: Clearance,
  standard: Standard,
  check: Check,
  deviation: Millimetres,
) -> Bool {
  standard.has_check(check)
    and clearance is :measured(speed) | :unmeasured(speed)
    and (speed == 0
      or any band in standard.bands { speed <= band.speed and band.limits.allow(check, deviation) })
}

// No tram is cleared to run faster than the tables allow, anywhere that a deviation affects.
pub proof fn never_too_fast(
  survey: Survey,
  standard: Standard,
  previous: PreviousReport?,
  seen: Observation,
  position: Position,
) {
  require shows(survey, standard, seen)
  require affects(survey, standard, seen, survey.line.track_at(position))

  claim if assess(survey, standard, previous) returns assessment {
    is_safe(assessment.clearance_at(position), standard, seen.check, seen.deviation)
  }
}

// That includes the very spot where a value was read. This claim and the next use none of
// evidence.stet's words, so they would expose a slip in those.
pub proof fn never_too_fast_at_a_reading(
  survey: Survey,
  standard: Standard,
  previous: PreviousReport?,
  reading: Reading,
  check: Check,
  deviation: Millimetres,
) {
  require survey.readings.has(reading)
  require survey.line.designed(check.fault(), reading.at) is some(designed) and match check {
    :gauge => reading.gauge is some(gauge) and deviation == gauge - designed
    :cant => reading.cant is some(cant) and deviation == cant - designed
    :top => reading.top is some(top) and deviation == top
    :alignment => reading.versine is some(versine) and deviation == versine - designed
    :twist(_) => false
  }

  claim if assess(survey, standard, previous) returns assessment {
    is_safe(assessment.clearance_at(reading.at), standard, check, deviation)
  }

  never_too_fast(
    survey,
    standard,
    previous,
    Observation { check, origin: reading.at, offset: 0, deviation },
    reading.at,
  )
}

// It includes all the track between two readings that are a twist length apart.
pub proof fn never_too_fast_on_a_twist(
  survey: Survey,
  standard: Standard,
  previous: PreviousReport?,
  behind: Reading,
  ahead: Reading,
  length_index: Size,
  twist: Millimetres,
  position: Position,
) {
  require survey.readings.has(behind), survey.readings.has(ahead)
  require standard.twist_lengths.get(length_index) is some(length)
    and length == ahead.at - behind.at
  require behind.cant is some(first) and ahead.cant is some(last) and twist == last - first
  require behind.at <= position <= ahead.at

  claim if assess(survey, standard, previous) returns assessment {
    is_safe(assessment.clearance_at(position), standard, :twist(length_index), twist)
  }

  seen = Observation {
    check: :twist(length_index),
    origin: behind.at,
    offset: ahead.at - behind.at,
    deviation: twist,
  }

  never_too_fast(survey, standard, previous, seen, position)
}

// A defect's speed also holds for the margin on each side of it, as far as the line goes.
pub proof fn never_too_fast_in_a_margin(
  survey: Survey,
  standard: Standard,
  previous: PreviousReport?,
  defect: Defect,
  position: Position,
) {
  require survey.line.from <= position < survey.line.to
  require defect.stretch.from - standard.zones.margin
    <= position
    < defect.stretch.to + standard.zones.margin

  claim if assess(survey, standard, previous) returns assessment
      and assessment.defects().has(defect) {
    assessment.clearance_at(position) is :measured(speed) | :unmeasured(speed)
      and speed <= defect.grade.speed
  }

  if assess(survey, standard, previous) returns assessment
      and assessment.defects().has(defect)
      and defect.grade.speed < survey.line.speed {
    margins_are_protected(
      assessment.zones,
      survey.line,
      assessment.defects(),
      standard.zones,
      defect,
      position,
    )
  }
}

// Trams are only ever slowed to a speed that one of the zone's own defects needs.
pub proof fn never_slowed_without_cause(
  survey: Survey,
  standard: Standard,
  previous: PreviousReport?,
) {
  claim if assess(survey, standard, previous) returns assessment {
    every zone in assessment.zones {
      any index in zone.to_fix {
        assessment.defects().get(index) is some(defect) and defect.grade.speed == zone.speed
      }
    }
  }
}

// Track is never passed if it's affected by a deviation that's out of tolerance.
pub proof fn bad_track_is_never_passed(
  survey: Survey,
  standard: Standard,
  previous: PreviousReport?,
  seen: Observation,
  at: Metres,
) {
  require shows(survey, standard, seen), affects(survey, standard, seen, at)
  require not standard.tolerances.allow(seen.check, seen.deviation)

  claim if assess(survey, standard, previous) returns assessment {
    not is_covered(assessment.passed, at) and not assessment.is_passed()
  }
}

// A twist can hide in track that goes further than a twist length without a value for cant.
// Whatever the standard says, such track is listed as unmeasured for twist, and is never passed.
pub proof fn unseen_twist_is_never_passed(
  survey: Survey,
  standard: Standard,
  previous: PreviousReport?,
  from: Position,
  to: Position,
  position: Position,
) {
  require survey.line.from <= from <= position < to <= survey.line.to
  require not has_value_between(survey, :cant, from, to)
  require any length in standard.twist_lengths { length < to - from }

  claim if assess(survey, standard, previous) returns assessment {
    is_listed(assessment.unmeasured, :twist, position)
      and assessment.clearance_at(position) is :unmeasured(_)
      and not is_covered(assessment.passed, position)
      and not assessment.is_passed()
  }

  prove not is_between_values(survey.readings, :cant, standard.max_spacing, position)
  prove is_unmeasured(survey, standard, :twist, position)
}

// Says that a deadline is within the days that an urgency allows. With weekends off, it may be
// later, but not for an immediate repair, and never so late that a working day is lost.
pub spec fn is_in_time(
  deadline: time.Date,
  standard: Standard,
  surveyed: time.Date,
  urgency: Urgency,
) -> Bool {
  days_over = time.days_between(surveyed, deadline) - standard.repair_days.allowed(urgency)
  days_over <= 0
    or (standard.weekends_off and urgency != :immediate and match deadline.weekday() {
      7 => days_over == 1
      1 => days_over <= 2
      else => false
    })
}

// A bad reading's repair is always in time for its band, or for the next urgency up if a different
// fault affects the same track.
pub proof fn no_repair_is_late(
  survey: Survey,
  standard: Standard,
  previous: PreviousReport?,
  seen: Observation,
  at: Metres,
) {
  require shows(survey, standard, seen), affects(survey, standard, seen, at)

  spec fault = seen.check.fault()
  spec coincides = any other: Fault { other != fault and is_faulty(survey, standard, other, at) }

  claim if assess(survey, standard, previous) returns assessment
      and standard.grade(seen.check, seen.deviation) is some(grade) {
    urgency = if coincides { grade.urgency.raised() } else { grade.urgency }
    any repair in assessment.repairs {
      repair.defect.fault == fault
        and repair.defect.stretch.covers(at)
        and is_in_time(repair.deadline, standard, survey.date, urgency)
    }
  }

  if assess(survey, standard, previous) returns assessment {
    prove every other: Fault {
      if is_faulty(survey, standard, other, at) {
        any defect in assessment.defects() { defect.fault == other and defect.stretch.covers(at) }
      }
    }

    prove every repair in assessment.repairs {
      is_repair_for(repair, repair.defect, assessment.defects())
        and is_in_time(repair.deadline, standard, survey.date, repair.urgency)
    }

    prove if is_bad(survey, standard, seen) {
      any repair in assessment.repairs { repair.defect.answers(survey, standard, seen) }
    }
  }
}

// With weekends off, a gang is called out at a weekend only for an immediate repair, or to keep a
// date that the previous report had already set for that defect.
pub proof fn no_needless_weekend_work(
  survey: Survey,
  standard: Standard,
  previous: PreviousReport?,
) {
  require standard.weekends_off

  claim if assess(survey, standard, previous) returns assessment {
    every repair in assessment.repairs {
      repair.deadline.weekday() <= 5
        or repair.urgency == :immediate
        or any known in earlier_defects(previous) {
          continues(repair.defect, known) and known.deadline == repair.deadline
        }
    }
  }
}

// A line that's measured throughout, and has no bad reading, is always passed, so long as every
// known defect was looked at.
pub proof fn sound_track_is_passed(survey: Survey, standard: Standard, previous: PreviousReport?) {
  require every seen: Observation { not is_bad(survey, standard, seen) }
  require every fault: Fault {
    every at: Metres { not is_unmeasured(survey, standard, fault, at) }
  }

  require every known in earlier_defects(previous) { not was_not_looked_at(known, survey) }

  claim if assess(survey, standard, previous) returns assessment { assessment.is_passed() }

  if assess(survey, standard, previous) returns assessment {
    prove carried_defects(earlier_defects(previous), survey, standard).is_empty()
    prove assessment.defects().is_empty()
    prove assessment.zones.is_empty()
  }
}

// A clearance says "measured" exactly where the survey could look for every fault.
pub proof fn measured_means_measured(
  survey: Survey,
  standard: Standard,
  previous: PreviousReport?,
  position: Position,
) {
  require survey.line.from <= position <= survey.line.to

  spec at = survey.line.track_at(position)

  claim if assess(survey, standard, previous) returns assessment {
    (assessment.clearance_at(position) is :measured(_))
      == every fault: Fault { is_measured(survey, standard, fault, at) }
  }

  if assess(survey, standard, previous) returns assessment {
    prove every entry in assessment.unmeasured {
      if entry.stretch.covers(at) { is_listed(assessment.unmeasured, entry.faults[0], at) }
    }
  }
}

// Surveying again never loses a known defect or puts off its repair. Wherever its track isn't both
// measured and free of that fault, a listed defect continues it, and is due no later.
pub proof fn known_defect_is_never_lost(
  survey: Survey,
  standard: Standard,
  previous: PreviousReport,
  known: EarlierDefect,
  at: Metres,
) {
  require previous.defects.has(known), known.stretch.from <= at < known.stretch.to
  require not is_measured(survey, standard, known.fault, at)
    or is_faulty(survey, standard, known.fault, at)

  claim if assess(survey, standard, previous) returns assessment {
    not assessment.cleared.has(known) and any repair in assessment.repairs {
      repair.defect.fault == known.fault
        and repair.defect.stretch.covers(at)
        and repair.history.continues.has(known.id)
        and repair.history.first_seen <= known.first_seen
        and repair.deadline <= known.deadline
    }
  }

  if assess(survey, standard, previous) returns assessment {
    if not is_measured(survey, standard, known.fault, at) {
      prove can_grade(known, standard)
      carried_defect_is_kept(survey, standard, previous, known)
    }

    // Either the carried defect or a bad reading covers this spot, and so overlaps the known one.
    prove any repair in assessment.repairs {
      repair.defect.fault == known.fault and repair.defect.stretch.covers(at)
    }
  }
}

// A sensor that drops out anywhere on a known defect never lets trams over any part of it faster
// than today's tables allow its old worst value.
pub proof fn never_too_fast_on_a_carried_defect(
  survey: Survey,
  standard: Standard,
  previous: PreviousReport,
  known: EarlierDefect,
  check: Check,
  unmeasured_at: Metres,
  position: Position,
) {
  require previous.defects.has(known), known.stretch.from <= unmeasured_at < known.stretch.to
  require not is_measured(survey, standard, known.fault, unmeasured_at)
  require known.stretch.from <= survey.line.track_at(position) < known.stretch.to
  require check.fault() == known.fault
  require if check is :twist(index) {
    standard.twist_lengths.get(index) is some(length) and known.twist_length == length
  }

  claim if assess(survey, standard, previous) returns assessment {
    is_safe(assessment.clearance_at(position), standard, check, known.worst)
  }

  if assess(survey, standard, previous) returns _ {
    prove is_check_for(known, standard, check)
    carried_defect_is_kept(survey, standard, previous, known)
  }
}

// Says that nothing on a known defect's own track was read for its fault. Its two ends are where
// the good readings beside it were, so they don't count unless it was worst there.
//
// This checks `looks_at` in carrying.stet, by stating its rule again from the other side. The
// proofs that use it fail if the two disagree, so it mustn't call that.
pub spec fn was_not_looked_at(known: EarlierDefect, survey: Survey) -> Bool {
  every reading in survey.readings {
    reading.value_for(known.fault) is none
      or reading.at < known.stretch.from
      or reading.at > known.stretch.to
      or ((reading.at == known.stretch.from or reading.at == known.stretch.to)
        and reading.at != known.worst_at)
  }
}

// However good and however close the values on each side are, a defect that nobody looked at stays
// listed in full and is due no later, and trams are held to what its old worst value allows.
pub proof fn stepped_over_defect_is_never_cleared(
  survey: Survey,
  standard: Standard,
  previous: PreviousReport,
  known: EarlierDefect,
  position: Position,
) {
  require previous.defects.has(known), was_not_looked_at(known, survey)
  require known.stretch.from <= survey.line.track_at(position) < known.stretch.to

  claim if assess(survey, standard, previous) returns assessment {
    not assessment.cleared.has(known) and not assessment.is_passed()
  }

  claim if assess(survey, standard, previous) returns assessment {
    any repair in assessment.repairs {
      repair.defect.fault == known.fault
        and repair.defect.stretch.contains(known.stretch)
        and repair.history.continues.has(known.id)
        and repair.deadline <= known.deadline
    }
  }

  claim if assess(survey, standard, previous) returns assessment {
    every check: Check {
      if is_check_for(known, standard, check) {
        is_safe(assessment.clearance_at(position), standard, check, known.worst)
      }
    }
  }

  if assess(survey, standard, previous) returns assessment {
    prove can_grade(known, standard)
    carried_defect_is_kept(survey, standard, previous, known)
    prove not is_covered(assessment.passed, known.stretch.from)
  }
}

// One listed defect has all of a carried one's track, and is as strict as today's tables ask.
proof fn carried_defect_is_kept(
  survey: Survey,
  standard: Standard,
  previous: PreviousReport,
  known: EarlierDefect,
) {
  require previous.defects.has(known), is_carried(known, survey, standard)

  claim if assess(survey, standard, previous) returns assessment {
    every check: Check {
      if is_check_for(known, standard, check)
          and standard.grade(check, known.worst) is some(grade) {
        any repair in assessment.repairs {
          repair.defect.fault == known.fault
            and repair.defect.stretch.contains(known.stretch)
            and repair.defect.grade.is_as_strict_as(grade)
        }
      }
    }
  }

  carried = carried_defects(earlier_defects(previous), survey, standard)
  if assess(survey, standard, previous) returns assessment
      and as_findings(carried, standard) returns found {
    prove carried.has(known)
    prove every check: Check {
      if is_check_for(known, standard, check)
          and standard.grade(check, known.worst) is some(grade) {
        finding = Finding {
          check,
          at: known.worst_at,
          deviation: known.worst,
          grade,
          stretch: known.stretch,
        }

        found.has(finding) and is_included(assessment.defects(), finding)
      }
    }
  }
}

// An id that a work order may already quote never moves to another fault or to other track.
pub proof fn no_id_is_reused(survey: Survey, standard: Standard, previous: PreviousReport) {
  claim if assess(survey, standard, previous) returns assessment {
    assessment.next_id >= previous.next_id and every repair in assessment.repairs {
      repair.id >= previous.next_id or any known in previous.defects {
        known.id == repair.id
          and known.fault == repair.defect.fault
          and known.stretch.overlaps(repair.defect.stretch)
      }
    }
  }
}

// With no previous report, nothing is carried, and every repair gets the standard's full time.
pub proof fn a_first_survey_starts_afresh(survey: Survey, standard: Standard) {
  claim if assess(survey, standard, none) returns assessment {
    every repair in assessment.repairs {
      repair.defect.is_real(survey, standard, [])
        and time.days_between(survey.date, repair.deadline)
          == standard.days_to_repair(survey.date, repair.urgency)
    }
  }

  carried = carried_defects(earlier_defects(none), survey, standard)
  prove carried.is_empty()
  prove as_findings(carried, standard) returns found and found.is_empty()
}
