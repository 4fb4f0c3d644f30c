// Turns defects into speed restriction zones that can be signed and driven.
import ./defects { Defect }
import ./design { Line }
import ./profile { Limit, are_apart, is_held_to, overlapping }
import ./restrictions { are_restrictions_for, restrictions }
import ./standard { ZoneRules }
import ./stretch { Stretch }
import ./units { Length, Metres, Speed }

pub data Zone {
  stretch: Stretch,
  speed: Speed,
  // The indexes of the defects that have to be fixed before all of it returns to the line's speed.
  // They include milder ones that a stricter one hides for now.
  to_fix: List<Size>,
}

pub spec fn never_overlap(zones: [Zone]) -> Bool {
  every later in 0..zones.size {
    every earlier in 0..later { zones[earlier].stretch.to <= zones[later].stretch.from }
  }
}

// Wherever the defect is too bad for the line's speed, a zone holds trams to its speed or less.
pub spec fn protect(zones: [Zone], defect: Defect, line: Line) -> Bool {
  every at: Metres {
    if defect.stretch.covers(at) and defect.grade.speed < line.speed {
      any zone in zones { zone.stretch.covers(at) and zone.speed <= defect.grade.speed }
    }
  }
}

pub spec fn lie_on(defects: [Defect], line: Line) -> Bool {
  every defect in defects { line.stretch().contains(defect.stretch) }
}

// Says that the zones are as strict as these defects need, and no stricter than merging makes them.
pub spec fn are_zones_for(zones: [Zone], line: Line, defects: [Defect], rules: ZoneRules) -> Bool {
  if not lie_on(defects, line) { return false }
  demands = defects.map(defect => demand_of(defect, line, rules))
  limits = zones.map(zone => Limit { stretch: zone.stretch, speed: zone.speed })
  are_restrictions_for(limits, whole_line(line), demands, rules.shortest) and every zone in zones {
    zone.stretch.length() >= min(rules.shortest, line.stretch().length())
  }
}

pub fn plan_zones(line: Line, defects: [Defect], rules: ZoneRules) -> List<Zone> {
  require defects.all(defect => line.stretch().contains(defect.stretch))

  claim never_overlap(result)
  claim every defect in defects { protect(result, defect, line) }
  claim every zone in result { zone.speed < line.speed }
  claim are_zones_for(result, line, defects, rules)

  demands = defects.map(defect => demand_of(defect, line, rules))
  restricted = restrictions(whole_line(line), demands, rules.shortest)
  zones = with_causes(restricted, demands, line.speed)

  prove zones.map(zone => Limit { stretch: zone.stretch, speed: zone.speed }) == restricted
  prove every i, defect in defects { protect(zones, defect, line) } by {
    prove demands[i].stretch.contains(defect.stretch) and demands[i].speed == defect.grade.speed
    prove every at: Metres {
      if defect.stretch.covers(at) and defect.grade.speed < line.speed {
        any zone in zones { zone.stretch.covers(at) and zone.speed <= defect.grade.speed }
      }
    } by {
      prove is_held_to(restricted, at, defect.grade.speed)
    }
  }

  zones
}

fn whole_line(line: Line) -> Limit { Limit { stretch: line.stretch(), speed: line.speed } }

fn demand_of(defect: Defect, line: Line, rules: ZoneRules) -> Limit {
  require line.stretch().contains(defect.stretch)

  claim never panics

  Limit { stretch: cordon(defect.stretch, line.stretch(), rules), speed: defect.grade.speed }
}

// Returns the zone that a defect would need if it were the only one.
fn cordon(defect: Stretch, line: Stretch, rules: ZoneRules) -> Stretch {
  require line.contains(defect)

  claim line.contains(result)
  claim result.from <= max(defect.from - rules.margin, line.from)
  claim result.to >= min(defect.to + rules.margin, line.to)
  claim result.length() >= min(rules.shortest, line.length())

  // It goes only as far as the next sign beyond its margin, or beyond the length it has to make up.
  spec needed = max(rules.margin * 2, rules.shortest - defect.length())
  claim (defect.from - result.from - rules.sign_interval) * 2 < needed
    or line.to - result.from - rules.sign_interval < rules.shortest
  claim (result.to - defect.to - rules.sign_interval) * 2 < needed
    or result.to - line.from - rules.sign_interval < rules.shortest

  padding = max(rules.margin, (rules.shortest - defect.length()).div(2, :ceiling))

  // Near an end of the line, the length is made up on the other side.
  from = min(defect.from - padding, line.to - rules.shortest)
  to = max(defect.to + padding, line.from + rules.shortest)
  line.clip(
    sign_at_or_before(from, rules.sign_interval),
    -sign_at_or_before(-to, rules.sign_interval),
  )
}

fn sign_at_or_before(at: Metres, interval: Length) -> Metres {
  at - Metres.units(at.units.floor_mod(interval.units))
}

// Makes a zone of each limit, which lists the demands that restrict any part of it.
fn with_causes(limits: [Limit], demands: [Limit], line_speed: Speed) -> List<Zone> {
  proved require are_apart(limits)

  claim result.size == limits.size
  claim every i, limit in limits {
    result[i].stretch == limit.stretch and result[i].speed == limit.speed
  }

  var zones = limits.map(limit => Zone { stretch: limit.stretch, speed: limit.speed, to_fix: [] })
  for defect_index, demand in demands {
    if demand.speed >= line_speed { continue }
    (first, end) = overlapping(limits, demand.stretch)
    for index in first..end { zones[index].to_fix.push(defect_index) }
  }

  zones
}
