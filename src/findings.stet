// Compares each reading with the design, and calculates twist.
import ./evidence {
  Observation, affects, divided_away_from_zero, has_value_between, is_bad, rises, shows,
}
import ./standard { Check, Fault, Grade, Standard }
import ./stretch { Stretch }
import ./survey { Survey }
import ./units { Measurement, Metres, Millimetres, Position }

// One value that's out of tolerance.
pub data Finding {
  check: Check,
  at: Position,  // For twist, this is the lower end of the length that it's taken over.
  deviation: Millimetres,
  grade: Grade,
  stretch: Stretch,  // All the track that it may affect.
}

// Says that this finding is the record of that bad reading, with the grade that the tables give it.
pub spec fn Finding.records(self, survey: Survey, standard: Standard, seen: Observation) -> Bool {
  is_bad(survey, standard, seen)
    and @check == seen.check
    and @at == seen.origin + min(seen.offset, 0)
    and @deviation == seen.deviation
    and standard.grade(seen.check, seen.deviation) == @grade
    and every at: Metres { @stretch.covers(at) == affects(survey, standard, seen, at) }
}

pub spec fn Finding.is_real(self, survey: Survey, standard: Standard) -> Bool {
  any seen: Observation { @records(survey, standard, seen) }
}

pub spec fn is_recorded(
  found: [Finding],
  survey: Survey,
  standard: Standard,
  seen: Observation,
) -> Bool {
  any finding in found { finding.records(survey, standard, seen) }
}

data Sample { at: Position, value: Measurement }

pub fn findings(survey: Survey, standard: Standard, fault: Fault) -> List<Finding> {
  // Every bad reading is found, and nothing else is.
  claim every seen: Observation {
    if seen.check.fault() == fault and is_bad(survey, standard, seen) {
      is_recorded(result, survey, standard, seen)
    }
  }

  claim every finding in result {
    finding.check.fault() == fault and finding.is_real(survey, standard)
  }

  match fault {
    :gauge => deviations(survey, standard, :gauge)
    :cant => deviations(survey, standard, :cant)
    :top => deviations(survey, standard, :top)
    :alignment => deviations(survey, standard, :alignment)
    :twist => twists(survey, standard)
  }
}

fn deviations(survey: Survey, standard: Standard, check: Check) -> List<Finding> {
  require check is not :twist(_)

  claim every seen: Observation {
    if seen.check == check and is_bad(survey, standard, seen) {
      is_recorded(result, survey, standard, seen)
    }
  }

  claim every finding in result { finding.check == check and finding.is_real(survey, standard) }

  fault = check.fault()
  samples = samples_for(survey, fault)
  var found = List<Finding>()
  for index, sample in samples {
    invariant every seen: Observation {
      if seen.check == check
          and is_bad(survey, standard, seen)
          and is_among(samples[..index], seen.origin) {
        is_recorded(found, survey, standard, seen)
      }
    }

    invariant every finding in found {
      finding.check == check and finding.is_real(survey, standard)
    }

    designed = survey.line.designed(fault, sample.at) else panic("only twist has no design")
    deviation = sample.value - designed
    spec here = Observation { check, origin: sample.at, offset: 0, deviation }
    prove every seen: Observation {
      if seen.check == check and seen.origin == sample.at {
        shows(survey, standard, seen) == (seen == here)
      }
    }

    grade = standard.grade(check, deviation) else continue
    stretch = reach(survey, standard, samples, index, 0)
    finding = Finding { check, at: sample.at, deviation, grade, stretch }
    prove finding.records(survey, standard, here)
    found.push(finding)
  }

  found
}

spec fn is_among(samples: [Sample], at: Metres) -> Bool {
  any sample in samples { sample.at == at }
}

fn twists(survey: Survey, standard: Standard) -> List<Finding> {
  claim every seen: Observation {
    if seen.check is :twist(_) and is_bad(survey, standard, seen) {
      is_recorded(result, survey, standard, seen)
    }
  }

  claim every finding in result {
    finding.check is :twist(_) and finding.is_real(survey, standard)
  }

  samples = samples_for(survey, :twist)
  var found = List<Finding>()
  for length_index in 0..standard.twist_lengths.size {
    invariant has_twists_before(found, survey, standard, length_index, [])

    for index in 0..samples.size {
      invariant has_twists_before(found, survey, standard, length_index, samples[..index])

      // The worst twist always has a reading at one of its ends, but that may be either end, so
      // this looks both ahead of each reading and behind it.
      if twist_from(survey, standard, samples, index, length_index, 1) is some(ahead) {
        found.push(ahead)
      }

      if twist_from(survey, standard, samples, index, length_index, -1) is some(behind) {
        found.push(behind)
      }
    }
  }

  found
}

// Says that these are real twists, and include all those over the earlier lengths, and those over
// this length from the samples that are done.
spec fn has_twists_before(
  found: [Finding],
  survey: Survey,
  standard: Standard,
  length_index: Int,
  done: [Sample],
) -> Bool {
  (every finding in found {
    finding.check is :twist(_) and finding.is_real(survey, standard)
  })
    and every seen: Observation {
      if seen.check is :twist(which)
          and is_bad(survey, standard, seen)
          and (which < length_index or (which == length_index and is_among(done, seen.origin))) {
        is_recorded(found, survey, standard, seen)
      }
    }
}

// Twist is the whole change in cant over a length. A transition's designed ramp isn't taken off,
// since it unloads a wheel just as much.
fn twist_from(
  survey: Survey,
  standard: Standard,
  samples: [Sample],
  index: Size,
  length_index: Size,
  direction: Int,
) -> Finding? {
  proved require are_samples_of(samples, survey, :twist)
  require index < samples.size, length_index < standard.twist_lengths.size
  require direction == 1 or direction == -1

  claim every seen: Observation {
    if seen.check == :twist(length_index)
        and seen.origin == samples[index].at
        and (seen.offset > 0) == (direction > 0)
        and is_bad(survey, standard, seen) {
      result is some(finding) and finding.records(survey, standard, seen)
    }
  }

  claim if result is some(finding) {
    finding.check is :twist(_) and finding.is_real(survey, standard)
  }

  sample = samples[index]
  check = Check.twist(length_index)
  offset = standard.twist_lengths[length_index] * direction
  rise = try rise_from(survey, standard, samples, sample, sample.at + offset)
  deviation = rise * direction
  spec here = Observation { check, origin: sample.at, offset, deviation }
  prove shows(survey, standard, here)
  prove every seen: Observation {
    if seen.check == check
        and seen.origin == sample.at
        and (seen.offset > 0) == (direction > 0)
        and shows(survey, standard, seen) {
      seen == here
    }
  }

  grade = try standard.grade(check, deviation)
  stretch = reach(survey, standard, samples, index, offset)
  finding = Finding { check, at: sample.at + min(offset, 0), deviation, grade, stretch }
  prove finding.records(survey, standard, here)
  finding
}

// Says that these are all of the survey's values for this fault, in order.
spec fn are_samples_of(samples: [Sample], survey: Survey, fault: Fault) -> Bool {
  (every later in 0..samples.size {
    every earlier in 0..later { samples[earlier].at < samples[later].at }
  })
    and (every sample in samples {
      any reading in survey.readings {
        reading.at == sample.at and reading.value_for(fault) == sample.value
      }
    })
    and every reading in survey.readings {
      if reading.value_for(fault) is some(value) {
        any sample in samples { sample.at == reading.at and sample.value == value }
      }
    }
}

fn samples_for(survey: Survey, fault: Fault) -> List<Sample> {
  claim are_samples_of(result, survey, fault)

  survey.readings.filter_map(reading => Sample {
    at: reading.at,
    value: try reading.value_for(fault),
  })
}

// A fault that shows in one reading may start anywhere after the reading before it, and end
// anywhere before the next. Beside a gap, it's taken to go on for one more spacing.
// A twist's reach is drawn out by the offset of its other end.
fn reach(
  survey: Survey,
  standard: Standard,
  samples: [Sample],
  index: Size,
  offset: Metres,
) -> Stretch {
  require index < samples.size

  claim every seen: Observation {
    if are_samples_of(samples, survey, seen.check.fault())
        and seen.origin == samples[index].at
        and seen.offset == offset {
      every at: Metres { result.covers(at) == affects(survey, standard, seen, at) }
    }
  }

  origin = samples[index].at
  var from = origin - standard.max_spacing, to = origin + standard.max_spacing
  if samples.get(index - 1) is some(previous) { from = max(from, previous.at) }
  if samples.get(index + 1) is some(next) { to = min(to, next.at) }
  survey.line.stretch().clip(from + min(offset, 0), to + max(offset, 0))
}

// Returns how much higher the value is at `at` than at `start`, or none if `at` is unmeasured.
// Between readings it's interpolated and rounded away from 0, so that rounding never hides a fault.
fn rise_from(
  survey: Survey,
  standard: Standard,
  samples: [Sample],
  start: Sample,
  at: Metres,
) -> Millimetres? {
  proved require are_samples_of(samples, survey, :twist)

  claim if result is some(rise) { rises(survey, standard, start.value, at, rise) }
  claim every rise: Millimetres {
    if rises(survey, standard, start.value, at, rise) { result == rise }
  }

  index = samples.partition_point(sample => sample.at < at)
  ahead = try samples.get(index)
  if ahead.at == at { return ahead.value - start.value }

  behind = try samples.get(index - 1)
  spacing = ahead.at - behind.at
  if spacing > standard.max_spacing { return none }

  weighted = (behind.value - start.value) * (ahead.at - at).units
    + (ahead.value - start.value) * (at - behind.at).units
  interpolated = weighted.div(spacing.units, :up)
  prove not has_value_between(survey, :cant, behind.at, ahead.at)
  interpolated
}
