// Lays a measuring chord on track of a known shape. All lengths are in metres.

// Track whose curvature changes at a steady rate, from the end that's nearer the chord's middle to
// the end that's further. Curvature is 1 / radius, and is positive on a right-hand curve.
pub data Bend { length: F64, near: F64, far: F64 }

// Returns how far the rail is from the middle of a chord, measured square to the chord. The rail
// runs parallel to the bends, `rail_offset` to their right, and they lead away in each direction
// from abreast of that point. The rail has to go on for a chord's length, and have no radius that's
// less than it.
pub fn versine(behind: [Bend], ahead: [Bend], chord: F64, rail_offset: F64) -> F64 {
  half = chord / 2.0

  // Each end slides along the rail until it's half a chord from the middle. No rail is steep to the
  // chord, so each round removes most of the error, and 40 are more than a float's precision needs.
  var to_back = half, to_front = half, height = 0.0
  for _ in 0..40 {
    back = follow(behind, rail_offset, to_back).mirrored()
    front = follow(ahead, rail_offset, to_front)
    along = front.plus(back.times(-1.0)).direction()
    height = front.dot(along.turned_right())

    (back_short, front_short) = (half + back.dot(along), half - front.dot(along))
    if back_short.abs() + front_short.abs() < chord * 1e-13 { break }
    to_back += back_short
    to_front += front_short
  }

  height
}

// Returns where the rail gets to, after a distance that's measured along the rail itself.
fn follow(bends: [Bend], rail_offset: F64, distance: F64) -> Vector {
  // This steps across from the rail to the bends, follows them, and steps back.
  var place = Vector { forward: 0.0, right: -rail_offset }
  var heading = Vector { forward: 1.0, right: 0.0 }, remaining = distance
  for bend in bends {
    along_rail = min(bend.rail_length(rail_offset), remaining)
    length = bend.length_beside(rail_offset, along_rail)
    turn = bend.near * length
    tightening = (bend.far - bend.near) * length / bend.length * length

    // A share t of the way along, the heading turns at a rate of `turn + tightening * t`. So it's a
    // power series in t, where each term comes from the two before it. The terms add up to the
    // heading at the end, and their integrals to the way there.
    var term = copy heading, previous = zero, power = 0.0
    while term.dot(term) + previous.dot(previous) > 1e-32 {
      power += 1.0
      place = place.plus(term.times(length / power))
      next = term.times(turn).plus(previous.times(tightening)).turned_right().times(1.0 / power)
      previous = replace(edit term, next)
      heading = heading.plus(term)
    }

    remaining -= along_rail
    if remaining == 0.0 { return place.plus(heading.turned_right().times(rail_offset)) }
  }

  panic("the bends go further than the chord")
}

// Each metre of a bend has `1 - rail_offset * curvature` metres of rail beside it.
fn Bend.rail_length(self, rail_offset: F64) -> F64 {
  @length * (1.0 - rail_offset * (@near + @far) / 2.0)
}

// Returns how much of the bend, from its near end, has this much rail beside it. That's the x for
// which `along_rail = rate * x + growth * x² / 2`, in a form that also holds if `growth` is 0.
fn Bend.length_beside(self, rail_offset: F64, along_rail: F64) -> F64 {
  if rail_offset == 0.0 { return along_rail }  // This only saves time.

  rate = 1.0 - rail_offset * @near
  growth = rail_offset * (@near - @far) / @length
  2.0 * along_rail / (rate + (rate * rate + 2.0 * growth * along_rail).sqrt())
}

// As seen from the rail at the chord's middle.
data Vector { forward: F64, right: F64 }

const zero = Vector { forward: 0.0, right: 0.0 }

fn Vector.plus(self, other: Vector) -> Vector {
  Vector { forward: @forward + other.forward, right: @right + other.right }
}

fn Vector.times(self, factor: F64) -> Vector {
  Vector { forward: @forward * factor, right: @right * factor }
}

fn Vector.dot(self, other: Vector) -> F64 { @forward * other.forward + @right * other.right }

fn Vector.direction(self) -> Vector { @times(1.0 / @dot(self).sqrt()) }

fn Vector.turned_right(self) -> Vector { Vector { forward: -@right, right: @forward } }

fn Vector.mirrored(self) -> Vector { Vector { forward: -@forward, right: @right } }
