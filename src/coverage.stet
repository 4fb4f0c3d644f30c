// Finds the track that a survey didn't measure.
import ./standard { Fault, Standard }
import ./stretch { Stretch, is_covered, is_in_one_part, never_touch }
import ./survey { Reading, Survey }
import ./units { Length, Metres, Position }

// Track on which these faults couldn't be looked for.
pub data Unmeasured { stretch: Stretch, faults: List<Fault> }

// Says that the survey could look for this fault at this position. For twist, that takes an
// unbroken run of cant that's as long as every twist length.
pub spec fn is_measured(survey: Survey, standard: Standard, fault: Fault, at: Metres) -> Bool {
  if fault == :twist {
    any run: Stretch { run.covers(at) and is_run_for_twist(survey, standard, run) }
  } else {
    is_between_values(survey.readings, fault, standard.max_spacing, at)
  }
}

pub spec fn is_run_for_twist(survey: Survey, standard: Standard, run: Stretch) -> Bool {
  (every length in standard.twist_lengths { length <= run.length() }) and every at: Metres {
    if run.covers(at) {
      is_between_values(survey.readings, :cant, standard.max_spacing, at)
    }
  }
}

// Says that a position is between two values that are close enough together.
pub spec fn is_between_values(
  readings: [Reading],
  fault: Fault,
  max_spacing: Length,
  at: Metres,
) -> Bool {
  any behind in readings {
    any ahead in readings {
      behind.value_for(fault) is not none
        and ahead.value_for(fault) is not none
        and behind.at <= at < ahead.at
        and ahead.at - behind.at <= max_spacing
    }
  }
}

pub spec fn is_unmeasured(survey: Survey, standard: Standard, fault: Fault, at: Metres) -> Bool {
  survey.line.stretch().covers(at) and not is_measured(survey, standard, fault, at)
}

// Says that the unmeasured track doesn't go on past either end of this stretch.
pub spec fn is_whole_gap(survey: Survey, standard: Standard, fault: Fault, gap: Stretch) -> Bool {
  not is_unmeasured(survey, standard, fault, gap.from - 0.001)
    and not is_unmeasured(survey, standard, fault, gap.to)
}

pub spec fn is_listed(list: [Unmeasured], fault: Fault, at: Metres) -> Bool {
  any entry in list { entry.stretch.covers(at) and entry.faults.has(fault) }
}

// Returns the unmeasured track in order. Faults share an entry only if their gaps have the same
// endpoints, so two entries for different faults may overlap.
pub fn unmeasured(survey: Survey, standard: Standard) -> List<Unmeasured> {
  // Nothing unmeasured is left out, and nothing else is listed.
  claim every fault: Fault {
    every at: Metres {
      is_listed(result, fault, at) == is_unmeasured(survey, standard, fault, at)
    }
  }

  claim every entry in result {
    every fault in entry.faults { is_whole_gap(survey, standard, fault, entry.stretch) }
  }

  claim every entry in result { not entry.faults.is_empty() }

  var gaps = List<Gap>()
  for index, fault in Fault.all {
    invariant every done: Fault {
      every at: Metres {
        is_in_gap(gaps, done, at)
          == (Fault.all[..index].has(done) and is_unmeasured(survey, standard, done, at))
      }
    }

    invariant every gap in gaps { is_whole_gap(survey, standard, gap.fault, gap.stretch) }

    stretches = gaps_for(survey, standard, fault)
    found = stretches.map(stretch => Gap { stretch, fault })
    gaps.append(found)
  }

  grouped(gaps)
}

data Gap { stretch: Stretch, fault: Fault }

spec fn is_in_gap(gaps: [Gap], fault: Fault, at: Metres) -> Bool {
  any gap in gaps { gap.fault == fault and gap.stretch.covers(at) }
}

spec fn is_made_of(entry: Unmeasured, gaps: [Gap]) -> Bool {
  not entry.faults.is_empty()
    and every fault in entry.faults { gaps.has(Gap { stretch: entry.stretch, fault }) }
}

fn grouped(gaps: [Gap]) -> List<Unmeasured> {
  claim every fault: Fault {
    every at: Metres { is_listed(result, fault, at) == is_in_gap(gaps, fault, at) }
  }

  claim every entry in result { is_made_of(entry, gaps) }

  in_order = gaps.sorted_by(gap => (gap.stretch.from, gap.stretch.to))
  var entries = List<Unmeasured>()
  for index, gap in in_order {
    invariant every fault: Fault {
      every at: Metres {
        is_listed(entries, fault, at) == is_in_gap(in_order[..index], fault, at)
      }
    }

    invariant every entry in entries { is_made_of(entry, gaps) }

    if edit entries.last() is some(last) and last.stretch == gap.stretch {
      last.faults.push(gap.fault)
    } else {
      entries.push(Unmeasured { stretch: gap.stretch, faults: [gap.fault] })
    }
  }

  entries
}

pub fn gaps_for(survey: Survey, standard: Standard, fault: Fault) -> List<Stretch> {
  claim every at: Metres {
    is_covered(result, at) == is_unmeasured(survey, standard, fault, at)
  }

  claim every gap in result { is_whole_gap(survey, standard, fault, gap) }
  claim never_touch(result)

  measured = if fault == :twist {
    runs_for_twist(survey, standard)
  } else {
    measured_steps(survey, fault, standard.max_spacing)
  }

  survey.line.stretch().without(measured)
}

// A run of cant that's shorter than a twist length can't be checked over that length.
fn runs_for_twist(survey: Survey, standard: Standard) -> List<Stretch> {
  claim every at: Metres {
    is_covered(result, at) == is_measured(survey, standard, :twist, at)
  }

  line = survey.line.stretch()
  gaps = line.without(measured_steps(survey, :cant, standard.max_spacing))
  runs = line.without(gaps)
  long_runs = runs.filter(run => standard.twist_lengths.all(length => length <= run.length()))

  prove every run: Stretch {
    if is_run_for_twist(survey, standard, run) {
      any long in long_runs { long.contains(run) }
    }
  } by {
    is_in_one_part(run, runs)
  }

  long_runs
}

// Returns each step from one value to the next, unless they're too far apart.
fn measured_steps(survey: Survey, fault: Fault, max_spacing: Length) -> List<Stretch> {
  claim every at: Metres {
    is_covered(result, at) == is_between_values(survey.readings, fault, max_spacing, at)
  }

  var steps = List<Stretch>(), previous: Position? = none
  for index, reading in survey.readings {
    invariant every done in survey.readings[..index] {
      done.value_for(fault) is none or (previous is some(last) and done.at <= last)
    }

    invariant if previous is some(last) {
      any done in survey.readings[..index] { done.value_for(fault) is not none and done.at == last }
    }

    if reading.value_for(fault) is none { continue }
    if previous is some(from) and reading.at - from <= max_spacing {
      steps.push(Stretch { from, to: reading.at })
    }

    previous = reading.at
  }

  steps
}
