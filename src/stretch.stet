import ./units { Metres, Position }

// A piece of track. It includes `from` and stops just short of `to`, so two stretches that meet end
// to end don't overlap.
pub data Stretch { from: Position, to: Position } where from < to, "must start before it ends"

pub fn Stretch.length(self) -> Metres { @to - @from }

pub fn Stretch.covers(self, at: Metres) -> Bool { @from <= at < @to }

pub fn Stretch.contains(self, other: Stretch) -> Bool { @from <= other.from and other.to <= @to }

pub fn Stretch.overlaps(self, other: Stretch) -> Bool { @from < other.to and other.from < @to }

// Returns the part of this stretch that's between two points. There has to be such a part.
pub fn Stretch.clip(self, from: Metres, to: Metres) -> Stretch {
  require from < to and from < @to and @from < to

  Stretch { from: max(from, @from), to: min(to, @to) }
}

pub spec fn is_covered(stretches: [Stretch], at: Metres) -> Bool {
  any stretch in stretches { stretch.covers(at) }
}

// The stretches are in order, with some track between each and the next.
pub spec fn never_touch(stretches: [Stretch]) -> Bool {
  every later in 0..stretches.size {
    every earlier in 0..later { stretches[earlier].to < stretches[later].from }
  }
}

// The stretches are in order, and at most meet end to end.
pub spec fn are_in_sequence(stretches: [Stretch]) -> Bool {
  every later in 0..stretches.size {
    every earlier in 0..later { stretches[earlier].to <= stretches[later].from }
  }
}

// Returns the start and end of the range of `items` whose stretches this one overlaps.
pub fn Stretch.find_overlaps<T>(self, items: [T], stretch_of: fn(T) -> Stretch) -> (Size, Size) {
  proved require every later in 0..items.size {
    every earlier in 0..later {
      stretch_of(items[earlier]).to <= stretch_of(items[later]).from
    }
  }

  claim result.1 <= items.size
  claim every i, item in items { @overlaps(stretch_of(item)) == (result.0 <= i < result.1) }

  first = items.partition_point(item => stretch_of(item).to <= @from)
  end = items.partition_point(item => stretch_of(item).from < @to)
  (first, end)
}

pub fn Stretch.overlaps_any(self, others: [Stretch]) -> Bool {
  proved require are_in_sequence(others)

  claim result == any at: Metres { @covers(at) and is_covered(others, at) }

  (first, end) = @find_overlaps(others, other => other)
  prove if first < end {
    at = max(@from, others[first].from)
    @covers(at) and is_covered(others, at)
  }

  first < end
}

// Track that's covered from end to end, by parts that never touch, is all in one of them.
pub proof fn is_in_one_part(whole: Stretch, parts: [Stretch]) {
  require never_touch(parts)
  require every at: Metres {
    if whole.covers(at) { is_covered(parts, at) }
  }

  claim any part in parts { part.contains(whole) }

  prove is_covered(parts, whole.from)
  prove every part in parts { not is_covered(parts, part.to) }
}

// Returns the parts of this stretch that none of `others` covers. Those may overlap, and be in any
// order.
pub fn Stretch.without(self, others: [Stretch]) -> List<Stretch> {
  claim every at: Metres {
    is_covered(result, at) == (@covers(at) and not is_covered(others, at))
  }

  // Each part is as long as it can be.
  claim never_touch(result)

  in_order = others.sorted_by(other => other.from)
  var parts = List<Stretch>(), reached = @from
  for index, other in in_order {
    invariant @from <= reached <= @to
    invariant every part in parts { part.to < reached or part.to == @to == reached }
    invariant every done in in_order[..index] { min(done.to, @to) <= reached }
    invariant every at: Metres {
      is_covered(parts, at) == (@from <= at < reached and not is_covered(in_order, at))
    }

    next_covered = min(other.from, @to)
    if reached < next_covered { parts.push(Stretch { from: reached, to: next_covered }) }
    reached = max(reached, min(other.to, @to))
  }

  if reached < @to { parts.push(Stretch { from: reached, to: @to }) }
  parts
}
