// Turns demands for lower speeds into speed limits that are strict enough, and no stricter than
// merging makes them.
import ./profile {
  SpeedLimit, are_apart, are_joined, is_held_to, is_profile, merge_short, strictest,
}
import ./units { Distance, Metres }

// Says that the lowest speed that's asked for, at every position of `steady`, is exactly its own.
pub spec fn is_asked_for(steady: SpeedLimit, line: SpeedLimit, demands: [SpeedLimit]) -> Bool {
  line.stretch.contains(steady.stretch) and steady.speed <= line.speed and every at: Metres {
    if steady.stretch.covers(at) {
      (steady.speed == line.speed or is_held_to(demands, at, steady.speed))
        and not is_held_to(demands, at, steady.speed - 1)
    }
  }
}

// Says that these limits meet every demand, and restrict no more than merging calls for.
pub spec fn are_restrictions_for(
  limits: [SpeedLimit],
  line: SpeedLimit,
  demands: [SpeedLimit],
  shortest: Distance,
) -> Bool {
  meet_every_demand = every demand in demands {
    every at: Metres {
      if demand.stretch.covers(at) and demand.speed < line.speed {
        is_held_to(limits, at, demand.speed)
      }
    }
  }

  have_causes = every limit in limits { has_cause(limit, line, demands, shortest) }

  // Track that's long enough at one speed gets just that speed, and no limit if it's the line's.
  keep_steady_speeds = every steady: SpeedLimit {
    if steady.stretch.length() >= min(shortest, line.stretch.length())
        and is_asked_for(steady, line, demands) {
      every limit in limits {
        if limit.stretch.overlaps(steady.stretch) { limit.includes(steady) }
      }
    }
  }

  are_apart(limits)
    and are_joined(limits)
    and meet_every_demand
    and have_causes
    and keep_steady_speeds
}

// Says that a demand for this limit's speed overlaps it, and is all inside it if the limit is
// short.
pub spec fn has_cause(
  limit: SpeedLimit,
  line: SpeedLimit,
  demands: [SpeedLimit],
  shortest: Distance,
) -> Bool {
  limit.speed < line.speed and line.stretch.contains(limit.stretch) and any demand in demands {
    demand.speed == limit.speed
      and demand.stretch.overlaps(limit.stretch)
      and (limit.stretch.length() >= shortest or limit.includes(demand))
  }
}

// Returns the parts of the merged profile that are slower than the line.
pub fn restrictions(
  line: SpeedLimit,
  demands: [SpeedLimit],
  shortest: Distance,
) -> List<SpeedLimit> {
  require demands.all(demand => line.stretch.contains(demand.stretch))

  claim are_restrictions_for(result, line, demands, shortest)

  profile = strictest(line, demands)
  merged = merge_short(profile, shortest)

  // Each demand's speed is carried through: the strictest wins, and merging only slows.
  prove every demand in demands {
    every at: Metres {
      if demand.stretch.covers(at) {
        is_held_to(demands, at, demand.speed)
          and is_held_to(profile, at, demand.speed)
          and is_held_to(merged, at, demand.speed)
      }
    }
  }

  prove every piece in profile { line.stretch.contains(piece.stretch) } by {
    prove is_held_to(profile, piece.stretch.from, piece.speed)
    prove is_held_to(profile, piece.stretch.to - 0.001, piece.speed)
  }

  // Before merging, each speed below the line's comes from a demand.
  prove every part in profile {
    if part.speed < line.speed {
      any demand in demands {
        demand.speed == part.speed and demand.stretch.overlaps(part.stretch)
      }
    }
  } by {
    prove is_held_to(profile, part.stretch.from, part.speed)
  }

  // A piece that's still short has only faster neighbours, so its demand can't go past its ends.
  prove every piece in merged {
    if piece.speed < line.speed { has_cause(piece, line, demands, shortest) }
  } by {
    prove every demand in demands {
      if demand.speed == piece.speed
          and demand.stretch.overlaps(piece.stretch)
          and piece.stretch.length() < shortest {
        piece.includes(demand)
      }
    } by {
      prove not is_held_to(merged, piece.stretch.from - 0.001, piece.speed)
      prove not is_held_to(merged, piece.stretch.to, piece.speed)
    }
  }

  prove every steady: SpeedLimit {
    if steady.stretch.length() >= min(shortest, line.stretch.length())
        and is_asked_for(steady, line, demands) {
      any piece in merged { piece.includes(steady) }
    }
  } by {
    is_in_one_piece(steady, profile)

    // If it's short, it's the whole line, so there's no other speed to spread.
    prove steady.stretch.length() >= shortest or every part in profile { part == steady }
    prove is_held_to(profile, steady.stretch.from, steady.speed)
  }

  merged.filter(limit => limit.speed < line.speed)
}

// Track that has one speed throughout is all in one piece of a profile.
proof fn is_in_one_piece(steady: SpeedLimit, profile: [SpeedLimit]) {
  require is_profile(profile)
  require every at: Metres {
    if steady.stretch.covers(at) {
      is_held_to(profile, at, steady.speed) and not is_held_to(profile, at, steady.speed - 1)
    }
  }

  claim any piece in profile { piece.includes(steady) }

  prove is_held_to(profile, steady.stretch.from, steady.speed)

  prove every piece in profile {
    if piece.stretch.covers(steady.stretch.from) { piece.includes(steady) }
  } by {
    prove if steady.stretch.covers(piece.stretch.to) {
      is_held_to(profile, piece.stretch.to, steady.speed)
    }
  }
}
