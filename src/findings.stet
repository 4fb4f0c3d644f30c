// Compares each reading with the design, and calculates twist.
import ./design { Line }
import ./standard { Check, Fault, Grade, Standard }
import ./stretch { Stretch }
import ./survey { Survey }
import ./units { Length, Measurement, Metres, Millimetres, Position }

// One value that's out of tolerance.
pub data Finding {
  check: Check,
  at: Position,  // For twist, this is the lower end of the length that it's taken over.
  deviation: Millimetres,
  grade: Grade,
  stretch: Stretch,  // All the track that it may affect.
}

data Sample { at: Position, value: Measurement }

pub fn findings(survey: Survey, standard: Standard, fault: Fault) -> List<Finding> {
  line = survey.line
  match fault {
    :gauge => deviations(survey, standard, :gauge, at => line.gauge_at(at))
    :cant => deviations(survey, standard, :cant, at => line.cant_at(at))
    :top => deviations(survey, standard, :top, _ => 0)
    :alignment => deviations(survey, standard, :alignment, at => line.versine_at(at))
    :twist => twists(survey, standard)
  }
}

fn deviations(
  survey: Survey,
  standard: Standard,
  check: Check,
  designed: fn(Position) -> Millimetres,
) -> List<Finding> {
  samples = samples_for(survey, check.fault())
  var found = List<Finding>()
  for index, sample in samples {
    deviation = sample.value - designed(sample.at)
    grade = standard.grade(check, deviation) else continue
    stretch = reach(survey.line, samples, index, standard.max_spacing)
    found.push(Finding { check, at: sample.at, deviation, grade, stretch })
  }

  found
}

// Twist is the whole change in cant over a length. A transition's designed ramp isn't taken off,
// since it unloads a wheel just as much.
//
// The worst twist always has a reading at one of its ends, but that may be either end, so this
// looks both ahead of each reading and behind it.
fn twists(survey: Survey, standard: Standard) -> List<Finding> {
  samples = samples_for(survey, :twist)
  var found = List<Finding>()
  for length_index, length in standard.twist_lengths {
    check = Check.twist(length_index)
    for index, sample in samples {
      for direction in [1, -1] {
        offset = length * direction
        rise = rise_from(sample, sample.at + offset, samples, standard.max_spacing) else continue
        deviation = rise * direction
        grade = standard.grade(check, deviation) else continue
        near = reach(survey.line, samples, index, standard.max_spacing)
        stretch = survey.line.stretch().clip(near.from + min(offset, 0), near.to + max(offset, 0))
        found.push(Finding { check, at: sample.at + min(offset, 0), deviation, grade, stretch })
      }
    }
  }

  found
}

fn samples_for(survey: Survey, fault: Fault) -> List<Sample> {
  survey.readings.filter_map(reading => Sample {
    at: reading.at,
    value: try reading.value_for(fault),
  })
}

// A fault that shows in one reading may start anywhere after the reading before it, and end
// anywhere before the next. Beside a gap, it's taken to go on for one more spacing.
fn reach(line: Line, samples: [Sample], index: Size, max_spacing: Length) -> Stretch {
  at = samples[index].at
  var from = at - max_spacing, to = at + max_spacing
  if samples.get(index - 1) is some(previous) { from = max(from, previous.at) }
  if samples.get(index + 1) is some(next) { to = min(to, next.at) }
  line.stretch().clip(from, to)
}

// Returns how much higher the value is at `at` than at `start`, or none if `at` is unmeasured.
// Between readings it's interpolated and rounded away from 0, so that rounding never hides a fault.
fn rise_from(start: Sample, at: Metres, samples: [Sample], max_spacing: Length) -> Millimetres? {
  index = samples.partition_point(sample => sample.at < at)
  ahead = try samples.get(index)
  if ahead.at == at { return ahead.value - start.value }

  behind = try samples.get(index - 1)
  spacing = ahead.at - behind.at
  if spacing > max_spacing { return none }

  weighted = (behind.value - start.value) * (ahead.at - at).units
    + (ahead.value - start.value) * (at - behind.at).units
  weighted.div(spacing.units, :up)
}
