import ./fixtures { between, defect, straight_line }
import ./standard { Grade }
import ./units { Position }

const rules = ZoneRules { margin: 3, sign_interval: 5, shortest: 15 }

fn needing(speed: Speed, from: Position, to: Position) -> Defect {
  defect(:top, between(from, to), Grade { speed, urgency: :routine })
}

fn zone(from: Position, to: Position, speed: Speed, take to_fix: List<Size>) -> Zone {
  Zone { stretch: between(from, to), speed, to_fix }
}

fn zones_for(defects: [Defect]) -> List<Zone> { plan_zones(straight_line(198), defects, rules) }

test "a zone has a margin, and is rounded outward to where signs go" {
  expect zones_for([needing(30, 53, 72)]) == [zone(50, 75, 30, [0])]
  expect zones_for([needing(30, 52.999, 72.001)]) == [zone(45, 80, 30, [0])]
}

test "a zone is made up to the shortest length, and stays on the line" {
  expect zones_for([needing(30, 52, 53)]) == [zone(45, 60, 30, [0])]
  expect zones_for([needing(30, 0, 1), needing(0, 197, 198)])
    == [zone(0, 15, 30, [0]), zone(180, 198, 0, [1])]
  expect plan_zones(straight_line(4), [needing(30, 1, 2)], rules) == [zone(0, 4, 30, [0])]
}

test "positions before the datum round outward too" {
  line = Line { ..straight_line(100), from: -100 }
  expect plan_zones(line, [needing(30, -41, -24)], rules) == [zone(-45, -20, 30, [0])]
}

test "a defect that allows the line's speed needs no zone, and holds none up" {
  expect zones_for([needing(50, 53, 72)]).is_empty()
  expect zones_for([needing(50, 53, 72), needing(10, 53, 72)]) == [zone(50, 75, 10, [1])]
}

test "a milder defect under a stricter zone has to be fixed to lift it" {
  expect zones_for([needing(30, 23, 117), needing(10, 53, 72)])
    == [zone(20, 50, 30, [0]), zone(50, 75, 10, [0, 1]), zone(75, 120, 30, [0])]
}

test "zones that are close together merge" {
  expect zones_for([needing(30, 53, 72), needing(30, 88, 97)]) == [zone(50, 100, 30, [0, 1])]
  expect zones_for([needing(30, 53, 72), needing(30, 93, 102)])
    == [zone(50, 75, 30, [0]), zone(90, 105, 30, [1])]
}

// A defect on a line of 198 m.
data Drawn { from: Metre, length: Span, speed: Tens }
type Metre = Int where 0 <= it < 198
type Span = Int where 1 <= it <= 40
type Tens = Int where 0 <= it <= 5

data DrawnRules { margin: Tens, sign_interval: Span, shortest: Metre }

fn Drawn.defect(self) -> Defect {
  needing(@speed * 10, Metres(@from), Metres(min(@from + @length, 198)))
}

fn DrawnRules.plan(self, defects: [Defect]) -> List<Zone> {
  drawn = ZoneRules {
    margin: Metres(@margin),
    sign_interval: Metres(@sign_interval),
    shortest: Metres(@shortest),
  }

  plan_zones(straight_line(198), defects, drawn)
}

// Returns the defects that are left after these are fixed.
fn after_fixing(defects: [Defect], fixed: [Size]) -> List<Defect> {
  var left = List<Defect>()
  for index, one in defects {
    if not fixed.has(index) { left.push(one) }
  }

  left
}

test "fixing a zone's defects lifts it, and leaving any one doesn't" (
  drawn: List<Drawn>,
  layout: DrawnRules,
) {
  defects = drawn.map(one => one.defect())
  for planned in layout.plan(defects) {
    lifted = layout.plan(after_fixing(defects, planned.to_fix))
    expect not lifted.any(other => other.stretch.overlaps(planned.stretch))

    for left in planned.to_fix {
      remaining = layout.plan(after_fixing(defects, planned.to_fix.filter(index => index != left)))
      expect remaining.any(other => other.stretch.overlaps(planned.stretch))
    }
  }
}

test "zones and the gaps between them are long enough, and end at signs" (
  drawn: List<Drawn>,
  layout: DrawnRules,
) {
  zones = layout.plan(drawn.map(one => one.defect()))
  stretches = zones.map(planned => planned.stretch)
  for stretch in stretches + between(0, 198).without(stretches) {
    expect stretch.length() >= Metres(layout.shortest)
    expect stretch.to == 198 or stretch.to % Metres(layout.sign_interval) == 0
  }
}
