// A speed profile gives each position on a line one speed. It's a list of limits, end to end.
import ./stretch { Stretch }
import ./units { Distance, Metres, Position, Speed }

pub data Limit { stretch: Stretch, speed: Speed }

// The limits are in order, and no two overlap.
pub spec fn are_apart(limits: [Limit]) -> Bool {
  every later in 0..limits.size {
    every earlier in 0..later { limits[earlier].stretch.to <= limits[later].stretch.from }
  }
}

// Some limit keeps trams at this position to this speed or less.
pub spec fn is_held_to(limits: [Limit], at: Metres, speed: Int) -> Bool {
  any limit in limits { limit.stretch.covers(at) and limit.speed <= speed }
}

// Returns the profile that gives each position the lowest of the line's speed and those of the
// demands that cover it. The demands may overlap, and be in any order.
pub fn strictest(line: Limit, demands: [Limit]) -> List<Limit> {
  require demands.all(demand => line.stretch.contains(demand.stretch))

  claim are_apart(result)
  claim every at: Metres {
    every speed: Int {
      is_held_to(result, at, speed)
        == ((line.stretch.covers(at) and line.speed <= speed) or is_held_to(demands, at, speed))
    }
  }

  var pieces = cut_at_ends(line, demands)
  for index, demand in demands {
    invariant every at: Metres {
      every speed: Int {
        is_held_to(pieces, at, speed)
          == ((line.stretch.covers(at) and line.speed <= speed)
            or is_held_to(demands[..index], at, speed))
      }
    }

    lower(edit pieces, demand)
  }

  join_equal(pieces)
}

// No demand starts or ends partway along a piece.
spec fn lines_up(pieces: [Limit], demands: [Limit]) -> Bool {
  every piece in pieces {
    every demand in demands {
      if demand.stretch.overlaps(piece.stretch) { demand.stretch.contains(piece.stretch) }
    }
  }
}

fn cut_at_ends(line: Limit, demands: [Limit]) -> List<Limit> {
  proved require demands.all(demand => line.stretch.contains(demand.stretch))

  claim are_apart(result) and lines_up(result, demands)
  claim every at: Metres {
    every speed: Int {
      is_held_to(result, at, speed) == (line.stretch.covers(at) and line.speed <= speed)
    }
  }

  var cuts: List<Position> = [line.stretch.to]
  for index, demand in demands {
    invariant cuts.has(line.stretch.to) and every cut in cuts { cut <= line.stretch.to }
    invariant every done in demands[..index] {
      cuts.has(done.stretch.from) and cuts.has(done.stretch.to)
    }

    cuts.push(demand.stretch.from)
    cuts.push(demand.stretch.to)
  }

  cuts.sort()
  var pieces = List<Limit>(), reached = line.stretch.from
  for index, cut in cuts {
    invariant line.stretch.from <= reached <= line.stretch.to
    invariant every done in cuts[..index] { done <= reached }
    invariant every piece in pieces { piece.stretch.to <= reached }
    invariant every at: Metres {
      every speed: Int {
        is_held_to(pieces, at, speed) == (line.stretch.from <= at < reached and line.speed <= speed)
      }
    }

    if cut <= reached { continue }
    pieces.push(Limit { stretch: Stretch { from: reached, to: cut }, speed: line.speed })
    reached = cut
  }

  pieces
}

// Slows each piece that the demand overlaps.
fn lower(edit pieces: List<Limit>, demand: Limit) {
  proved require are_apart(pieces)

  claim pieces.size == old pieces.size
  claim every i, was in old pieces {
    pieces[i].stretch == was.stretch
      and pieces[i].speed
        == if was.stretch.overlaps(demand.stretch) {
          min(was.speed, demand.speed)
        } else {
          was.speed
        }
  }

  (first, end) = overlapping(pieces, demand.stretch)
  for index in first..end { pieces[index].speed = min(pieces[index].speed, demand.speed) }
}

// Returns the range of indexes of the limits that overlap a stretch.
pub fn overlapping(limits: [Limit], stretch: Stretch) -> (Size, Size) {
  proved require are_apart(limits)

  claim result.1 <= limits.size
  claim every i, limit in limits {
    limit.stretch.overlaps(stretch) == (result.0 <= i < result.1)
  }

  first = limits.partition_point(limit => limit.stretch.to <= stretch.from)
  end = limits.partition_point(limit => limit.stretch.from < stretch.to)
  (first, end)
}

// Merges each piece that's too short to be worth speeding up for into a slower neighbour. Faster
// pieces go first, each into the faster of its slower neighbours, so that little speed is lost and
// the result is the same from either end of the line.
pub fn merge_short(profile: [Limit], shortest: Distance) -> List<Limit> {
  proved require are_apart(profile)

  claim are_apart(result)
  claim is_no_faster(result, profile)

  var merged = copy profile
  for speed in reverse Set.of(profile.map(piece => piece.speed)).keys().sorted() {
    merged = join_equal(slow_short(merged, speed, shortest))
  }

  merged
}

pub spec fn is_no_faster(after: [Limit], before: [Limit]) -> Bool {
  every at: Metres {
    every speed: Int {
      if is_held_to(before, at, speed) { is_held_to(after, at, speed) }
    }
  }
}

// Gives each short piece of this speed the speed of a slower neighbour, if it has one.
fn slow_short(profile: [Limit], speed: Speed, shortest: Distance) -> List<Limit> {
  claim result.size == profile.size
  claim every i, piece in profile {
    result[i].stretch == piece.stretch and result[i].speed <= piece.speed
  }

  var slowed = copy profile
  for index, piece in profile {
    if piece.speed != speed or piece.stretch.length() >= shortest { continue }
    nearby = profile[max(index - 1, 0)..min(index + 2, profile.size)]
    slower = nearby.filter(other => other.speed < speed).max_by(other => other.speed) else continue
    slowed[index].speed = slower.speed
  }

  slowed
}

// Joins neighbours that have the same speed.
fn join_equal(pieces: [Limit]) -> List<Limit> {
  proved require are_apart(pieces)

  claim are_apart(result)
  claim every at: Metres {
    every speed: Int {
      is_held_to(result, at, speed) == is_held_to(pieces, at, speed)
    }
  }

  var joined = List<Limit>()
  for piece in pieces {
    if edit joined.last() is some(last)
        and last.speed == piece.speed
        and last.stretch.to == piece.stretch.from {
      last.stretch.to = piece.stretch.to
    } else {
      joined.push(piece)
    }
  }

  joined
}
