// Finds the track that a survey didn't measure.
import ./standard { Fault, Standard }
import ./stretch { Stretch, is_covered }
import ./survey { Reading, Survey }
import ./units { Length, Metres, Position }

// Track on which these faults couldn't be looked for.
pub data Unmeasured { stretch: Stretch, faults: List<Fault> }

// A position is measured if it's between two values that are close enough together.
pub spec fn is_measured(
  readings: [Reading],
  fault: Fault,
  max_spacing: Length,
  at: Metres,
) -> Bool {
  any behind in readings {
    any ahead in readings {
      behind.value_for(fault) is not none
        and ahead.value_for(fault) is not none
        and behind.at <= at < ahead.at
        and ahead.at - behind.at <= max_spacing
    }
  }
}

pub spec fn is_listed(list: [Unmeasured], fault: Fault, at: Metres) -> Bool {
  any entry in list { entry.stretch.covers(at) and entry.faults.has(fault) }
}

// Returns the unmeasured track in order. Faults share an entry only if their gaps have the same
// endpoints, so two entries for different faults may overlap.
pub fn unmeasured(survey: Survey, standard: Standard) -> List<Unmeasured> {
  // Nothing unmeasured is left out.
  claim every fault: Fault {
    every at: Metres {
      if survey.line.stretch().covers(at) {
        is_measured(survey.readings, fault, standard.max_spacing, at)
          or is_listed(result, fault, at)
      }
    }
  }

  // Nothing measured is listed, though twist needs more than a pair of close values.
  claim every fault: Fault {
    every at: Metres {
      if fault != :twist and is_listed(result, fault, at) {
        not is_measured(survey.readings, fault, standard.max_spacing, at)
      }
    }
  }

  var gaps = List<Gap>()
  for index, fault in Fault.all {
    invariant every done in Fault.all[..index] {
      every at: Metres {
        if survey.line.stretch().covers(at) {
          is_measured(survey.readings, done, standard.max_spacing, at) or is_in_gap(gaps, done, at)
        }
      }
    }

    invariant every gap in gaps {
      every at: Metres {
        if gap.fault != :twist and gap.stretch.covers(at) {
          not is_measured(survey.readings, gap.fault, standard.max_spacing, at)
        }
      }
    }

    stretches = gaps_for(survey, standard, fault)
    found = stretches.map(stretch => Gap { stretch, fault })
    gaps.append(found)
  }

  grouped(gaps)
}

data Gap { stretch: Stretch, fault: Fault }

spec fn is_in_gap(gaps: [Gap], fault: Fault, at: Metres) -> Bool {
  any gap in gaps { gap.fault == fault and gap.stretch.covers(at) }
}

fn grouped(gaps: [Gap]) -> List<Unmeasured> {
  claim every fault: Fault {
    every at: Metres { is_listed(result, fault, at) == is_in_gap(gaps, fault, at) }
  }

  in_order = gaps.sorted_by(gap => (gap.stretch.from, gap.stretch.to))
  var entries = List<Unmeasured>()
  for index, gap in in_order {
    invariant every fault: Fault {
      every at: Metres {
        is_listed(entries, fault, at) == is_in_gap(in_order[..index], fault, at)
      }
    }

    if edit entries.last() is some(last) and last.stretch == gap.stretch {
      last.faults.push(gap.fault)
    } else {
      entries.push(Unmeasured { stretch: gap.stretch, faults: [gap.fault] })
    }
  }

  entries
}

fn gaps_for(survey: Survey, standard: Standard, fault: Fault) -> List<Stretch> {
  claim every at: Metres {
    if survey.line.stretch().covers(at)
        and not is_measured(survey.readings, fault, standard.max_spacing, at) {
      is_covered(result, at)
    }
  }

  claim every at: Metres {
    if fault != :twist and is_covered(result, at) {
      not is_measured(survey.readings, fault, standard.max_spacing, at)
    }
  }

  line = survey.line.stretch()
  gaps = line.without(measured_steps(survey, fault, standard.max_spacing))
  if fault != :twist { return gaps }

  // A run of cant that's shorter than a twist length can't be checked over that length.
  long_runs =
    line.without(gaps).filter(run => standard.twist_lengths.all(length => length <= run.length()))
  line.without(long_runs)
}

// Returns each step from one value to the next, unless they're too far apart.
fn measured_steps(survey: Survey, fault: Fault, max_spacing: Length) -> List<Stretch> {
  claim every at: Metres {
    is_covered(result, at) == is_measured(survey.readings, fault, max_spacing, at)
  }

  var steps = List<Stretch>(), previous: Position? = none
  for index, reading in survey.readings {
    invariant every done in survey.readings[..index] {
      done.value_for(fault) is none or (previous is some(last) and done.at <= last)
    }

    invariant if previous is some(last) {
      any done in survey.readings[..index] { done.value_for(fault) is not none and done.at == last }
    }

    if reading.value_for(fault) is none { continue }
    if previous is some(from) and reading.at - from <= max_spacing {
      steps.push(Stretch { from, to: reading.at })
    }

    previous = reading.at
  }

  steps
}
