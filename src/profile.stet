// A speed profile gives each position on a line one speed. It's a list of speed limits, end to end.
import ./stretch { Stretch }
import ./units { Distance, Metres, Position, Speed }

pub data SpeedLimit { stretch: Stretch, speed: Speed }

// The limits are in order, and no two overlap.
pub spec fn are_apart(limits: [SpeedLimit]) -> Bool {
  every later in 0..limits.size {
    every earlier in 0..later { limits[earlier].stretch.to <= limits[later].stretch.from }
  }
}

// Each limit starts where the one before it ends.
pub spec fn has_no_holes(limits: [SpeedLimit]) -> Bool {
  every i in 1..limits.size { limits[i - 1].stretch.to == limits[i].stretch.from }
}

pub spec fn SpeedLimit.touches(self, other: SpeedLimit) -> Bool {
  @stretch.to == other.stretch.from or other.stretch.to == @stretch.from
}

// The speed changes wherever two limits meet.
pub spec fn are_joined(limits: [SpeedLimit]) -> Bool {
  every one in limits {
    every other in limits {
      if one.touches(other) { one.speed != other.speed }
    }
  }
}

pub spec fn is_profile(limits: [SpeedLimit]) -> Bool {
  are_apart(limits) and has_no_holes(limits) and are_joined(limits)
}

// It gives all of the part's track the part's speed.
pub spec fn SpeedLimit.includes(self, part: SpeedLimit) -> Bool {
  @speed == part.speed and @stretch.contains(part.stretch)
}

// Some limit keeps trams at this position to this speed or less.
pub spec fn is_held_to(limits: [SpeedLimit], at: Metres, speed: Int) -> Bool {
  any limit in limits { limit.stretch.covers(at) and limit.speed <= speed }
}

// Returns the profile that gives each position the lowest of the line's speed and those of the
// demands that cover it. The demands may overlap, and be in any order.
pub fn strictest(line: SpeedLimit, demands: [SpeedLimit]) -> List<SpeedLimit> {
  require demands.all(demand => line.stretch.contains(demand.stretch))

  claim is_profile(result)
  claim every at: Metres {
    every speed: Int {
      is_held_to(result, at, speed)
        == ((line.stretch.covers(at) and line.speed <= speed) or is_held_to(demands, at, speed))
    }
  }

  var pieces = cut_at_ends(line, demands)
  for index, demand in demands {
    invariant every at: Metres {
      every speed: Int {
        is_held_to(pieces, at, speed)
          == ((line.stretch.covers(at) and line.speed <= speed)
            or is_held_to(demands[..index], at, speed))
      }
    }

    lower(edit pieces, demand)
  }

  join_equal(pieces)
}

// No demand starts or ends partway along a piece.
spec fn lines_up(pieces: [SpeedLimit], demands: [SpeedLimit]) -> Bool {
  every piece in pieces {
    every demand in demands {
      if demand.stretch.overlaps(piece.stretch) { demand.stretch.contains(piece.stretch) }
    }
  }
}

fn cut_at_ends(line: SpeedLimit, demands: [SpeedLimit]) -> List<SpeedLimit> {
  proved require demands.all(demand => line.stretch.contains(demand.stretch))

  claim are_apart(result) and has_no_holes(result) and lines_up(result, demands)
  claim every at: Metres {
    every speed: Int {
      is_held_to(result, at, speed) == (line.stretch.covers(at) and line.speed <= speed)
    }
  }

  var cuts: List<Position> = [line.stretch.to]
  for index, demand in demands {
    invariant cuts.has(line.stretch.to) and every cut in cuts { cut <= line.stretch.to }
    invariant every done in demands[..index] {
      cuts.has(done.stretch.from) and cuts.has(done.stretch.to)
    }

    cuts.push(demand.stretch.from)
    cuts.push(demand.stretch.to)
  }

  cuts.sort()
  var pieces = List<SpeedLimit>(), reached = line.stretch.from
  for index, cut in cuts {
    invariant line.stretch.from <= reached <= line.stretch.to
    invariant every done in cuts[..index] { done <= reached }
    invariant if pieces.last() is some(last) { last.stretch.to == reached }
    invariant every at: Metres {
      every speed: Int {
        is_held_to(pieces, at, speed) == (line.stretch.from <= at < reached and line.speed <= speed)
      }
    }

    if cut <= reached { continue }
    pieces.push(SpeedLimit { stretch: Stretch { from: reached, to: cut }, speed: line.speed })
    reached = cut
  }

  pieces
}

// Slows each piece that the demand overlaps.
fn lower(edit pieces: List<SpeedLimit>, demand: SpeedLimit) {
  proved require are_apart(pieces)

  claim pieces.size == old pieces.size
  claim every i, was in old pieces {
    pieces[i].stretch == was.stretch
      and pieces[i].speed
        == if was.stretch.overlaps(demand.stretch) {
          min(was.speed, demand.speed)
        } else {
          was.speed
        }
  }

  (first, end) = demand.stretch.find_overlaps(pieces, piece => piece.stretch)
  for index in first..end { pieces[index].speed = min(pieces[index].speed, demand.speed) }
}

// Merges each piece that's too short to be worth speeding up for into a slower neighbour. Faster
// pieces go first, each into the faster of its slower neighbours, so that little speed is lost and
// the result is the same from either end of the line.
pub fn merge_short(profile: [SpeedLimit], shortest: Distance) -> List<SpeedLimit> {
  proved require is_profile(profile)

  claim is_profile(result)
  claim is_no_faster(result, profile)
  claim is_grown_from(result, profile, shortest)

  // No piece is left that could be merged.
  claim every piece in result { is_settled(piece, result, shortest) }

  var merged = copy profile
  speeds = Set.of(profile.map(piece => piece.speed)).keys().sorted()
  prove every piece in profile { speeds.has(piece.speed) }
  for index, speed in reverse speeds {
    invariant is_profile(merged) and is_no_faster(merged, profile)
    invariant every piece in merged {
      speeds[..index].has(piece.speed) or is_settled(piece, merged, shortest)
    }

    merged = merge_speed(merged, speed, shortest)
    prove every piece in merged { speeds.has(piece.speed) }
    prove every other in speeds { other >= speed or speeds[..index].has(other) }
  }

  merged
}

// Says that each long piece has kept its speed, and that each speed has spread from a piece that
// had it before, and no further than the profile went.
pub spec fn is_grown_from(after: [SpeedLimit], before: [SpeedLimit], shortest: Distance) -> Bool {
  (every part in before {
    part.stretch.length() < shortest or any piece in after { piece.includes(part) }
  })
    and every piece in after {
      any part in before { piece.includes(part) }
    }
    and every piece in after {
      (any first in before { first.stretch.from == piece.stretch.from })
        and any last in before { last.stretch.to == piece.stretch.to }
    }
}

// Says that a piece is long enough, or has no slower neighbour to merge into.
pub spec fn is_settled(piece: SpeedLimit, profile: [SpeedLimit], shortest: Distance) -> Bool {
  piece.stretch.length() >= shortest or every other in profile {
    if other.touches(piece) { other.speed >= piece.speed }
  }
}

// Settles every piece of this speed, and unsettles none that's faster.
fn merge_speed(profile: [SpeedLimit], speed: Speed, shortest: Distance) -> List<SpeedLimit> {
  proved require is_profile(profile)

  claim is_profile(result) and is_no_faster(result, profile)
  claim is_grown_from(result, profile, shortest)
  claim every piece in result {
    is_settled(piece, result, shortest)
      or piece.speed < speed
      or (piece.speed > speed and any part in profile {
        part.speed == piece.speed and not is_settled(part, profile, shortest)
      })
  }

  join_equal(slow_short(profile, speed, shortest))
}

pub spec fn is_no_faster(after: [SpeedLimit], before: [SpeedLimit]) -> Bool {
  every at: Metres {
    every speed: Int {
      if is_held_to(before, at, speed) { is_held_to(after, at, speed) }
    }
  }
}

// Gives each short piece of this speed the speed of a slower neighbour, if it has one.
fn slow_short(profile: [SpeedLimit], speed: Speed, shortest: Distance) -> List<SpeedLimit> {
  proved require is_profile(profile)

  claim result.size == profile.size
  claim every i, piece in profile { is_slowed(result[i], piece, profile, speed, shortest) }

  var slowed = copy profile
  for index, piece in profile {
    if piece.speed != speed or piece.stretch.length() >= shortest { continue }
    nearby = profile[max(index - 1, 0)..min(index + 2, profile.size)]
    slower = nearby.filter(other => other.speed < speed).max_by(other => other.speed) else continue
    slowed[index].speed = slower.speed
  }

  slowed
}

spec fn is_slowed(
  now: SpeedLimit,
  was: SpeedLimit,
  profile: [SpeedLimit],
  speed: Speed,
  shortest: Distance,
) -> Bool {
  if was.speed != speed or is_settled(was, profile, shortest) { return now == was }
  now.stretch == was.stretch
    and now.speed < speed
    and any other in profile { other.touches(was) and other.speed == now.speed }
}

// Joins neighbours that have the same speed.
fn join_equal(pieces: [SpeedLimit]) -> List<SpeedLimit> {
  proved require are_apart(pieces) and has_no_holes(pieces)

  claim is_profile(result)
  claim every at: Metres {
    every speed: Int {
      is_held_to(result, at, speed) == is_held_to(pieces, at, speed)
    }
  }

  claim every piece in pieces {
    any whole in result { whole.includes(piece) }
  }

  claim every whole in result { has_ends_from(whole, pieces) }

  var joined = List<SpeedLimit>()
  for index, piece in pieces {
    invariant if joined.last() is some(last) { last.stretch.to == pieces[index - 1].stretch.to }

    if edit joined.last() is some(last)
        and last.speed == piece.speed
        and last.stretch.to == piece.stretch.from {
      last.stretch.to = piece.stretch.to
    } else {
      joined.push(piece)
    }
  }

  joined
}

spec fn has_ends_from(whole: SpeedLimit, pieces: [SpeedLimit]) -> Bool {
  (any first in pieces {
    whole.includes(first) and first.stretch.from == whole.stretch.from
  }) and any last in pieces { whole.includes(last) and last.stretch.to == whole.stretch.to }
}
