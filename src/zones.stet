// Turns defects into speed restriction zones that can be signed and driven.
import ./defects { Defect, is_ascending }
import ./design { Line }
import ./profile { SpeedLimit, are_apart, is_held_to }
import ./restrictions { are_restrictions_for, is_asked_for, restrictions }
import ./standard { ZoneRules }
import ./stretch { Stretch }
import ./units { Length, Metres, Speed }

pub data Zone {
  stretch: Stretch,
  speed: Speed,
  // The indexes of the defects that have to be fixed before all of it returns to the line's speed.
  // They include milder ones that a stricter one hides for now.
  to_fix: List<Size>,
}

pub spec fn never_overlap(zones: [Zone]) -> Bool {
  every later in 0..zones.size {
    every earlier in 0..later { zones[earlier].stretch.to <= zones[later].stretch.from }
  }
}

// Wherever the defect is too bad for the line's speed, a zone holds trams to its speed or less.
pub spec fn protect(zones: [Zone], defect: Defect, line: Line) -> Bool {
  every at: Metres {
    if defect.stretch.covers(at) and defect.grade.speed < line.speed {
      any zone in zones { zone.stretch.covers(at) and zone.speed <= defect.grade.speed }
    }
  }
}

pub spec fn lie_on(defects: [Defect], line: Line) -> Bool {
  every defect in defects { line.stretch().contains(defect.stretch) }
}

// Says that the zones are as strict as these defects need, and no stricter than merging makes them.
pub spec fn are_zones_for(zones: [Zone], line: Line, defects: [Defect], rules: ZoneRules) -> Bool {
  if not lie_on(defects, line) { return false }
  demands = defects.map(defect => demand_of(defect, line, rules))
  limits = zones.map(zone => SpeedLimit { stretch: zone.stretch, speed: zone.speed })
  are_restrictions_for(limits, whole_line(line), demands, rules.shortest)
    and (every zone in zones { lists_causes(zone, demands, line.speed) })
    and every zone in zones {
      zone.stretch.length() >= min(rules.shortest, line.to - line.from)
    }
}

// Says that the zone lists, once each, just the demands that restrict some part of it.
spec fn lists_causes(zone: Zone, demands: [SpeedLimit], line_speed: Speed) -> Bool {
  is_ascending(zone.to_fix) and every index: Size {
    zone.to_fix.has(index)
      == (index < demands.size
        and demands[index].speed < line_speed
        and demands[index].stretch.overlaps(zone.stretch))
  }
}

pub fn plan_zones(line: Line, defects: [Defect], rules: ZoneRules) -> List<Zone> {
  require defects.all(defect => line.stretch().contains(defect.stretch))

  claim never_overlap(result)
  claim every defect in defects { protect(result, defect, line) }
  claim every zone in result { zone.speed < line.speed }
  claim are_zones_for(result, line, defects, rules)

  demands = defects.map(defect => demand_of(defect, line, rules))
  restricted = restrictions(whole_line(line), demands, rules.shortest)
  zones = with_causes(restricted, demands, line.speed)

  prove every i, defect in defects { protect(zones, defect, line) } by {
    prove demands[i].stretch.contains(defect.stretch) and demands[i].speed == defect.grade.speed
    prove every at: Metres {
      if defect.stretch.covers(at) and defect.grade.speed < line.speed {
        any zone in zones { zone.stretch.covers(at) and zone.speed <= defect.grade.speed }
      }
    }
  }

  zones
}

// Each defect that's too bad for the line's speed is protected for the margin on each side of it.
pub proof fn margins_are_protected(
  zones: [Zone],
  line: Line,
  defects: [Defect],
  rules: ZoneRules,
  defect: Defect,
  at: Metres,
) {
  require are_zones_for(zones, line, defects, rules), defects.has(defect)
  require line.stretch().covers(at), defect.grade.speed < line.speed
  require defect.stretch.from - rules.margin <= at < defect.stretch.to + rules.margin

  claim any zone in zones { zone.stretch.covers(at) and zone.speed <= defect.grade.speed }

  limits = zones.map(zone => SpeedLimit { stretch: zone.stretch, speed: zone.speed })

  // The defect's demand covers its margin, and the zones meet every demand.
  prove demand_of(defect, line, rules).stretch.covers(at)
  prove is_held_to(limits, at, defect.grade.speed)
}

// Once some of the defects are fixed, all of a zone returns to the line's speed exactly if none
// that it lists is left. That includes fixing none, so no list is empty.
pub proof fn fixing_lifts(
  line: Line,
  rules: ZoneRules,
  defects: [Defect],
  before: [Zone],
  zone: Zone,
  left: [Defect],
  after: [Zone],
) {
  require are_zones_for(before, line, defects, rules), before.has(zone)
  require are_zones_for(after, line, left, rules)
  require every defect in left { defects.has(defect) }

  spec is_lifted = not any other in after { other.stretch.overlaps(zone.stretch) }
  spec are_fixed = not any index in zone.to_fix {
    defects.get(index) is some(defect) and left.has(defect)
  }

  claim is_lifted == are_fixed

  demands = left.map(defect => demand_of(defect, line, rules))
  limits = after.map(other => SpeedLimit { stretch: other.stretch, speed: other.speed })

  // Nothing restricts the zone's track now, and it's too long to be merged into a neighbour.
  prove if are_fixed { is_lifted } by {
    prove every demand in demands {
      demand.speed >= line.speed or not demand.stretch.overlaps(zone.stretch)
    }

    prove is_asked_for(
      SpeedLimit { stretch: zone.stretch, speed: line.speed },
      whole_line(line),
      demands,
    )
  }

  prove every demand in demands {
    if demand.speed < line.speed and demand.stretch.overlaps(zone.stretch) { not is_lifted }
  } by {
    prove is_held_to(limits, max(demand.stretch.from, zone.stretch.from), demand.speed)
  }
}

// The claims about zones call this and `demand_of`, so each has to say what it returns.
fn whole_line(line: Line) -> SpeedLimit {
  claim result.stretch.from == line.from and result.stretch.to == line.to
  claim result.speed == line.speed

  SpeedLimit { stretch: line.stretch(), speed: line.speed }
}

fn demand_of(defect: Defect, line: Line, rules: ZoneRules) -> SpeedLimit {
  require line.stretch().contains(defect.stretch)

  claim never panics
  claim result.speed == defect.grade.speed
  claim result.stretch == cordon(defect.stretch, line.stretch(), rules)

  SpeedLimit { stretch: cordon(defect.stretch, line.stretch(), rules), speed: defect.grade.speed }
}

// Returns the zone that a defect would need if it were the only one.
fn cordon(defect: Stretch, line: Stretch, rules: ZoneRules) -> Stretch {
  require line.contains(defect)

  claim line.contains(result)
  claim result.from <= max(defect.from - rules.margin, line.from)
  claim result.to >= min(defect.to + rules.margin, line.to)
  claim result.length() >= min(rules.shortest, line.length())

  // It goes only as far as the next sign beyond its margin, or beyond the length it has to make up.
  spec needed = max(rules.margin * 2, rules.shortest - defect.length())
  claim (defect.from - result.from - rules.sign_interval) * 2 < needed
    or line.to - result.from - rules.sign_interval < rules.shortest
  claim (result.to - defect.to - rules.sign_interval) * 2 < needed
    or result.to - line.from - rules.sign_interval < rules.shortest

  padding = max(rules.margin, (rules.shortest - defect.length()).div(2, :ceiling))

  // Near an end of the line, the length is made up on the other side.
  from = min(defect.from - padding, line.to - rules.shortest)
  to = max(defect.to + padding, line.from + rules.shortest)
  line.clip(
    sign_at_or_before(from, rules.sign_interval),
    -sign_at_or_before(-to, rules.sign_interval),
  )
}

fn sign_at_or_before(at: Metres, interval: Length) -> Metres {
  at - Metres.units(at.units.floor_mod(interval.units))
}

// Makes a zone of each limit, which lists the demands that restrict any part of it.
fn with_causes(limits: [SpeedLimit], demands: [SpeedLimit], line_speed: Speed) -> List<Zone> {
  proved require are_apart(limits)

  claim result.size == limits.size
  claim every i, limit in limits {
    result[i].stretch == limit.stretch and result[i].speed == limit.speed
  }

  claim every zone in result { lists_causes(zone, demands, line_speed) }

  var zones = limits.map(limit => Zone { stretch: limit.stretch, speed: limit.speed, to_fix: [] })
  for defect_index, demand in demands {
    invariant every zone in zones { lists_causes(zone, demands[..defect_index], line_speed) }

    if demand.speed >= line_speed { continue }
    (first, end) = demand.stretch.find_overlaps(limits, limit => limit.stretch)
    for index in first..end { zones[index].to_fix.push(defect_index) }
  }

  zones
}
