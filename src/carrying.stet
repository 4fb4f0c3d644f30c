// Carries forward the earlier defects that today's survey couldn't look at in full.
import ./coverage { gaps_for, is_unmeasured }
import ./findings { Finding }
import ./previous { CantFollow, EarlierDefect }
import ./standard { Check, Fault, Standard }
import ./survey { Reading, Survey }
import ./units { Metres }

pub spec fn is_carried(known: EarlierDefect, survey: Survey, standard: Standard) -> Bool {
  (any at: Metres {
    known.stretch.covers(at) and is_unmeasured(survey, standard, known.fault, at)
  }) or not any reading in survey.readings { looks_at(reading, known) }
}

// Says that the reading has a value on the defect's own track. Its ends are where the good readings
// beside it were, so one counts only if it was worst there, as it may be at an end of the line.
//
// The rule is written three times on purpose, so that a slip in one shows. `has_value_on` is the
// code that runs, and is proved against this. This is checked in turn by `was_not_looked_at` in
// proved.stet.
pub spec fn looks_at(reading: Reading, known: EarlierDefect) -> Bool {
  reading.value_for(known.fault) is not none
    and known.stretch.from <= reading.at <= known.stretch.to
    and (known.stretch.from < reading.at < known.stretch.to or reading.at == known.worst_at)
}

pub fn carried_defects(
  earlier: [EarlierDefect],
  survey: Survey,
  standard: Standard,
) -> List<EarlierDefect> {
  claim every known: EarlierDefect {
    result.has(known) == (earlier.has(known) and is_carried(known, survey, standard))
  }

  var carried = List<EarlierDefect>()
  for index, fault in Fault.all {
    invariant every known: EarlierDefect {
      carried.has(known)
        == (Int(known.fault) < index and earlier.has(known) and is_carried(known, survey, standard))
    }

    carried.append(carried_of(earlier, survey, standard, fault))
  }

  carried
}

fn carried_of(
  earlier: [EarlierDefect],
  survey: Survey,
  standard: Standard,
  fault: Fault,
) -> List<EarlierDefect> {
  claim every known: EarlierDefect {
    result.has(known)
      == (known.fault == fault and earlier.has(known) and is_carried(known, survey, standard))
  }

  // Finding the gaps takes a pass over all the readings.
  if not earlier.any(known => known.fault == fault) { return [] }

  gaps = gaps_for(survey, standard, fault)
  earlier.filter(known => {
    known.fault == fault and (known.stretch.overlaps_any(gaps) or not has_value_on(known, survey))
  })
}

// A short defect can lie between two values that are close enough to leave no gap. This is checked
// by `looks_at`, so it mustn't call that.
fn has_value_on(known: EarlierDefect, survey: Survey) -> Bool {
  claim result == any reading in survey.readings { looks_at(reading, known) }

  track = known.stretch
  first = survey.readings.partition_point(reading => reading.at < track.from)
  end = survey.readings.partition_point(reading => reading.at <= track.to)
  survey.readings[first..end].any(reading => {
    reading.value_for(known.fault) is not none
      and (track.from < reading.at < track.to or reading.at == known.worst_at)
  })
}

// Says that this check is the one that grades the defect's worst value.
pub spec fn is_check_for(known: EarlierDefect, standard: Standard, check: Check) -> Bool {
  check.fault() == known.fault
    and if check is :twist(index) {
      standard.twist_lengths.get(index) is some(length) and known.twist_length == length
    } else {
      true
    }
}

// Says that the finding has all the defect's old track and its old worst value, with today's grade.
pub spec fn stands_for(finding: Finding, known: EarlierDefect, standard: Standard) -> Bool {
  is_check_for(known, standard, finding.check)
    and finding.at == known.worst_at
    and finding.deviation == known.worst
    and finding.stretch == known.stretch
    and standard.grade(finding.check, known.worst) == finding.grade
}

pub spec fn can_grade(known: EarlierDefect, standard: Standard) -> Bool {
  any check: Check {
    is_check_for(known, standard, check) and not standard.tolerances.allow(check, known.worst)
  }
}

// Counts each carried defect as one more bad reading. One that can't be graded is refused, since it
// would otherwise vanish without having been measured.
pub fn as_findings(carried: [EarlierDefect], standard: Standard) -> List<Finding> {
  claim succeeds == every known in carried { can_grade(known, standard) }
  claim if succeeds {
    every finding: Finding {
      result.has(finding) == any known in carried { stands_for(finding, known, standard) }
    }
  }

  var found = List<Finding>()
  for known in carried {
    graded = regraded(known, standard)
    if graded.is_empty() { fail why_ungraded(known, standard) }
    found.append(graded)
  }

  found
}

fn regraded(known: EarlierDefect, standard: Standard) -> List<Finding> {
  claim every finding: Finding { result.has(finding) == stands_for(finding, known, standard) }
  claim result.is_empty() == not can_grade(known, standard)

  checks_for(known, standard).filter_map(check => Finding {
    check,
    at: known.worst_at,
    deviation: known.worst,
    grade: try standard.grade(check, known.worst),
    stretch: known.stretch,
  })
}

// A standard may list a twist length more than once, and then each of its limits applies.
fn checks_for(known: EarlierDefect, standard: Standard) -> List<Check> {
  claim every check: Check { result.has(check) == is_check_for(known, standard, check) }

  match known.fault {
    :gauge => [:gauge]
    :cant => [:cant]
    :top => [:top]
    :alignment => [:alignment]
    :twist => {
      var checks = List<Check>()
      for index, length in standard.twist_lengths {
        if known.twist_length == length { checks.push(:twist(index)) }
      }

      checks
    }
  }
}

fn why_ungraded(known: EarlierDefect, standard: Standard) -> CantFollow {
  if known.twist_length is some(length) and not standard.twist_lengths.has(length) {
    :no_twist_length(known.id, length)
  } else {
    :within_tolerances(known.id)
  }
}
