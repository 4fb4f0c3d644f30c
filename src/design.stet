// The line as it was designed, and what a perfect track would measure at each position.
//
// Left and right are as seen when facing higher positions. Cant is positive where the left rail is
// higher, and versine where the track bends right, so both are positive on a right-hand curve.
import json { Json }
import ./standard { Fault }
import ./stretch { Stretch }
import ./units { Distance, Length, Measurement, Metres, Millimetres, Position, Speed }

pub table Direction | sign: Int {
  left              | -1
  right             | 1
}

// A circular curve. `from` and `to` include its transitions, along which the curvature, the cant
// and the widening change at a steady rate.
pub data Curve {
  from: Position,
  to: Position,
  direction: Direction,
  radius: Length,
  cant: Measurement = 0,  // How far the outer rail is above the inner one.
  widening: Measurement = 0,
  transition_in: Distance = 0,
  transition_out: Distance = 0,
}
  where from < to, "must start before it ends",
    transition_in + transition_out <= to - from, "is shorter than its transitions"

pub data Line {
  from: Position,
  to: Position,
  speed: Speed,
  gauge: Measurement,
  chord: Length,             // The chord on which versines are measured.
  curves: List<Curve> = [],  // The rest of the line is straight.
}
  where from < to, "must start before it ends",
    speed > 0, "needs a speed above 0",
    curves.all(curve => curve.radius >= chord), "a curve's radius can't be less than the chord",
    every i in 1..curves.size { curves[i].can_follow(curves[i - 1]) },
    "curves must be in order, and may overlap only by sharing a whole transition"

pub Curve is Json {
  from as "from_m"
  to as "to_m"
  radius as "radius_m"
  cant as "cant_mm"
  widening as "widening_mm"
  transition_in as "transition_in_m"
  transition_out as "transition_out_m"
}

pub Line is Json {
  from as "from_m"
  to as "to_m"
  speed as "speed_kmh"
  gauge as "gauge_mm"
  chord as "chord_m"
}

pub fn Line.stretch(self) -> Stretch { Stretch { from: @from, to: @to } }

// Returns the start of the millimetre of track that a position goes with. That's the position
// itself, except that the line's very end goes with the track before it.
pub fn Line.track_at(self, position: Position) -> Metres {
  if position == @to { position - 0.001 } else { position }
}

// Returns what a perfect track would measure. That's none for twist, which isn't read directly.
pub fn Line.designed(self, fault: Fault, at: Position) -> Millimetres? {
  claim (result is none) == (fault == :twist)

  match fault {
    :gauge => @gauge_at(at)
    :cant => @cant_at(at)
    :top => 0
    :alignment => @versine_at(at)
    :twist => none
  }
}

pub fn Line.gauge_at(self, at: Position) -> Millimetres {
  var gauge: Millimetres = @gauge
  for curve in @curves_at(at) { gauge += curve.share_of(curve.widening, at) }
  gauge
}

pub fn Line.cant_at(self, at: Position) -> Millimetres {
  @curves_at(at).sum(curve => curve.share_of(curve.cant, at) * curve.direction.sign)
}

// Returns how far the middle of a chord is from the rail. A chord feels a curve before its middle
// gets there, so going by the curvature at `at` alone would find a defect at each end of each
// curve.
pub fn Line.versine_at(self, at: Position) -> Millimetres {
  half_chord = F64(@chord) / 2.0
  var curvature = 0.0
  for curve in @curves_between(at - @chord, at + @chord) {
    curvature += curve.curvature_under_chord(at, half_chord)
  }

  // This is exact for a circle. The usual chord² / 8R is 5 mm short on a 25 m curve.
  sine = curvature * half_chord
  metres = sine * half_chord / (1.0 + (1.0 - sine * sine).sqrt())
  Millimetres.from_float(metres * 1000.0, :half_even)
    else panic("a versine is shorter than its chord")
}

fn Line.curves_at(self, at: Position) -> [Curve] { @curves_between(@track_at(at), @track_at(at)) }

fn Line.curves_between(self, from: Metres, to: Metres) -> [Curve] {
  ahead = @curves[@curves.partition_point(curve => curve.to <= from)..]
  ahead[..ahead.partition_point(curve => curve.from <= to)]
}

// A compound or reverse curve is two curves with one transition, in which one fades into the other.
fn Curve.can_follow(self, earlier: Curve) -> Bool {
  overlap = earlier.to - @from
  overlap <= 0 or (overlap == earlier.transition_out and overlap == @transition_in)
}

// Returns as much of `full` as the curve has built up at a position on it.
fn Curve.share_of(self, full: Millimetres, at: Position) -> Millimetres {
  if at - @from < @transition_in { return in_proportion(full, at - @from, @transition_in) }
  if @to - at < @transition_out { return in_proportion(full, @to - at, @transition_out) }
  full
}

fn in_proportion(full: Millimetres, part: Metres, whole: Metres) -> Millimetres {
  full.mul_div_decimal(part, whole, :half_even) else panic("a part is no more than the whole")
}

// A curve is one ramp of curvature going up, less a second that starts at its way out.
fn Curve.curvature_under_chord(self, at: Position, half_chord: F64) -> F64 {
  entered = ramp_under_chord(F64(at - @from), F64(@transition_in), half_chord)
  exited = ramp_under_chord(F64(at - @to + @transition_out), F64(@transition_out), half_chord)
  F64(@direction.sign) * (entered - exited) / F64(@radius)
}

// Takes a curvature that rises from 0 to 1 over `length`, and returns how much of it is felt by a
// chord whose middle is `along` from the start of the rise.
//
// The chord feels the ramp itself, with its two corners rounded off. Working from the track's
// sideways offsets instead would lose all precision on a ramp that's far longer than the chord.
fn ramp_under_chord(along: F64, length: F64, half_chord: F64) -> F64 {
  if length == 0.0 {
    across = overhang(along, half_chord).powi(2) / 2.0
    return if along < 0.0 { across } else { 1.0 - across }
  }

  corners = overhang(along, half_chord).powi(3) - overhang(along - length, half_chord).powi(3)
  (along.clamp(0.0, length) + corners * half_chord / 6.0) / length
}

// Returns the share of a half chord that reaches past a point this far from the chord's middle.
fn overhang(distance: F64, half_chord: F64) -> F64 { max(1.0 - distance.abs() / half_chord, 0.0) }
