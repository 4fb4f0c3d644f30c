// What a survey's readings show, in the words that claims use. None of this is built, and it calls
// none of the code that finds bad readings, since it's what that code is proved against.
import ./standard { Check, Fault, Standard }
import ./survey { Survey }
import ./units { Metres, Millimetres, Position }

// A deviation, as it's seen from the reading at `origin`. For twist, `offset` is how far ahead the
// other end of the length is, and is negative if that's behind. Otherwise it's 0.
pub data Observation { check: Check, origin: Position, offset: Metres, deviation: Millimetres }

pub spec fn shows(survey: Survey, standard: Standard, seen: Observation) -> Bool {
  any reading in survey.readings {
    reading.at == seen.origin
      and reading.value_for(seen.check.fault()) is some(value)
      and if seen.check is :twist(index) {
        standard.twist_lengths.get(index) is some(length)
          and ((seen.offset == length
              and rises(survey, standard, value, reading.at + length, seen.deviation))
            or (seen.offset == -length
              and rises(survey, standard, value, reading.at - length, -seen.deviation)))
      } else {
        seen.offset == 0
          and survey.line.designed(seen.check.fault(), reading.at) is some(designed)
          and seen.deviation == value - designed
      }
  }
}

// Says that the survey shows this deviation, and that it's out of tolerance.
pub spec fn is_bad(survey: Survey, standard: Standard, seen: Observation) -> Bool {
  shows(survey, standard, seen) and standard.grade(seen.check, seen.deviation) is not none
}

// Says that a bad reading of this fault affects this position.
pub spec fn is_faulty(survey: Survey, standard: Standard, fault: Fault, at: Metres) -> Bool {
  any seen: Observation {
    seen.check.fault() == fault
      and is_bad(survey, standard, seen)
      and affects(survey, standard, seen, at)
  }
}

// Says that the cant at a position is `rise` above `start`. It was either read there, or is
// interpolated between two consecutive values that are close enough together.
pub spec fn rises(
  survey: Survey,
  standard: Standard,
  start: Millimetres,
  at: Metres,
  rise: Millimetres,
) -> Bool {
  (any reading in survey.readings {
    reading.at == at and reading.cant is some(cant) and rise == cant - start
  })
    or any behind in survey.readings {
      any ahead in survey.readings {
        behind.cant is some(first)
          and ahead.cant is some(second)
          and behind.at < at < ahead.at
          and ahead.at - behind.at <= standard.max_spacing
          and not has_value_between(survey, :cant, behind.at, ahead.at)
          and rise.units == divided_away_from_zero(
            (first - start).units * (ahead.at - at).units
              + (second - start).units * (at - behind.at).units,
            (ahead.at - behind.at).units,
          )
      }
    }
}

pub spec fn divided_away_from_zero(amount: Int, divisor: Int) -> Int {
  require divisor > 0

  if amount % divisor == 0 { return amount / divisor }
  amount / divisor + if amount > 0 { 1 } else { -1 }
}

// A reading affects the track that's near it, and a twist also affects its whole length, and as
// much beyond its other end.
pub spec fn affects(survey: Survey, standard: Standard, seen: Observation, at: Metres) -> Bool {
  fault = seen.check.fault()
  survey.line.from <= at < survey.line.to
    and (is_near(survey, standard, fault, seen.origin, at)
      or is_near(survey, standard, fault, seen.origin, at - seen.offset)
      or min(seen.offset, 0) <= at - seen.origin < max(seen.offset, 0))
}

// Says that a position is within one spacing of a reading, and isn't beyond the next value.
pub spec fn is_near(
  survey: Survey,
  standard: Standard,
  fault: Fault,
  origin: Metres,
  at: Metres,
) -> Bool {
  -standard.max_spacing <= at - origin < standard.max_spacing and every other in survey.readings {
    other.value_for(fault) is none or not (at < other.at < origin or origin < other.at <= at)
  }
}

pub spec fn has_value_between(survey: Survey, fault: Fault, from: Metres, to: Metres) -> Bool {
  any reading in survey.readings {
    from < reading.at < to and reading.value_for(fault) is not none
  }
}
