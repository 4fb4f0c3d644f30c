// The line as it was designed, and what a perfect track would measure at each position.
//
// Left and right are as seen when facing higher positions. Cant is positive where the left rail is
// higher, and versine where the track bends right, so both are positive on a right-hand curve.
import json { Json }
import ./chord { Bend, versine }
import ./standard { Fault }
import ./stretch { Stretch }
import ./units { Distance, Length, Measurement, Metres, Millimetres, Position, Speed }

pub table Direction | sign: Int {
  left              | -1
  right             | 1
}

// A circular curve. `from` and `to` include its transitions, along which the curvature, the cant
// and the widening change at a steady rate.
pub data Curve {
  from: Position,
  to: Position,
  direction: Direction,
  radius: Length,
  cant: Measurement = 0,  // How far the outer rail is above the inner one.
  widening: Measurement = 0,
  transition_in: Distance = 0,
  transition_out: Distance = 0,
}
  where from < to, "must start before it ends",
    transition_in + transition_out <= to - from, "is shorter than its transitions"

pub data Line {
  from: Position,
  to: Position,
  speed: Speed,
  gauge: Measurement,
  chord: Length,             // The chord on which versines are measured.
  curves: List<Curve> = [],  // The rest of the line is straight.
  // The rail that the chord is laid on. If it's given, the curves and all positions are the centre
  // line's. Otherwise they're the measured rail's.
  versine_rail: Direction? = none,
}
  where from < to, "must start before it ends",
    speed > 0, "needs a speed above 0",
    gauge > 0, "needs a gauge_mm above 0",
    curves.all(curve => curve.radius >= chord), "a curve's radius can't be less than the chord",
    every i in 1..curves.size { curves[i].can_follow(curves[i - 1]) },
    "curves must be in order, and may overlap only by sharing a whole transition",
    curves.all(curve => curve.rail_radius(versine_rail, gauge) >= chord),
    "a curve's radius on the versine_rail can't be less than the chord"

pub Curve is Json {
  from as "from_m"
  to as "to_m"
  radius as "radius_m"
  cant as "cant_mm"
  widening as "widening_mm"
  transition_in as "transition_in_m"
  transition_out as "transition_out_m"
}

pub Line is Json {
  from as "from_m"
  to as "to_m"
  speed as "speed_kmh"
  gauge as "gauge_mm"
  chord as "chord_m"
}

pub fn Line.stretch(self) -> Stretch { Stretch { from: @from, to: @to } }

// Returns the start of the millimetre of track that a position goes with. That's the position
// itself, except that the line's very end goes with the track before it.
pub fn Line.track_at(self, position: Position) -> Metres {
  if position == @to { position - 0.001 } else { position }
}

// Returns what a perfect track would measure. That's none for twist, which isn't read directly.
pub fn Line.designed(self, fault: Fault, at: Position) -> Millimetres? {
  claim (result is none) == (fault == :twist)

  match fault {
    :gauge => @gauge_at(at)
    :cant => @cant_at(at)
    :top => 0
    :alignment => @versine_at(at)
    :twist => none
  }
}

pub fn Line.gauge_at(self, at: Position) -> Millimetres {
  var gauge: Millimetres = @gauge
  for curve in @curves_at(at) { gauge += curve.share_of(curve.widening, at) }
  gauge
}

pub fn Line.cant_at(self, at: Position) -> Millimetres {
  @curves_at(at).sum(curve => curve.share_of(curve.cant, at) * curve.direction.sign)
}

// Returns how far the middle of a chord is from the rail. A chord feels a curve before its middle
// gets there, so going by the curvature at `at` alone would find a defect at each end of each
// curve.
pub fn Line.versine_at(self, at: Position) -> Millimetres {
  // A chord's length of rail turns by a radian at most, so the centre line beside it is longer by
  // no more than the rail's offset.
  offset = rail_offset(@versine_rail, @gauge)
  reach = @chord + in_whole_millimetres(offset.abs(), :up)
  if @curves_between(at - reach, at + reach).is_empty() { return 0 }

  behind =
    @bends(at - reach, at).reversed().map(bend => Bend { ..bend, near: bend.far, far: bend.near })
  metres = versine(behind, @bends(at, at + reach), F64(@chord), F64(offset))
  Millimetres.from_float(metres * 1000.0, :half_even)
    else panic("a versine is shorter than its chord")
}

// In metres, with enough places to hold half of any gauge exactly.
type Offset = Decimal(6)

// Returns how far the measured rail is to the right of the line that the curves describe.
fn rail_offset(rail: Direction?, gauge: Measurement) -> Offset {
  half_gauge = Offset.units(gauge.units * 10 / 2)
  if rail is some(side) { half_gauge * side.sign } else { 0 }
}

fn in_whole_millimetres(offset: Offset, rounding: Round) -> Metres {
  Metres.from_decimal(offset, rounding) else panic("dropping places can't overflow")
}

// Returns the track between two points, cut wherever a curve or a transition starts or ends.
fn Line.bends(self, from: Metres, to: Metres) -> List<Bend> {
  var cuts: List<Metres> = [from, to]
  for curve in @curves_between(from, to) {
    for corner in curve.corners() {
      if from < corner < to { cuts.push(corner) }
    }
  }

  cuts.sort()
  cuts.dedup()
  List.filled_by(cuts.size - 1, index => {
    (start, end) = (cuts[index], cuts[index + 1])
    curves = @curves_between(start, start)
    Bend {
      length: F64(end - start),
      near: curves.sum(curve => curve.curvature_at(start)),
      far: curves.sum(curve => curve.curvature_at(end)),
    }
  })
}

fn Line.curves_at(self, at: Position) -> [Curve] { @curves_between(@track_at(at), @track_at(at)) }

fn Line.curves_between(self, from: Metres, to: Metres) -> [Curve] {
  ahead = @curves[@curves.partition_point(curve => curve.to <= from)..]
  ahead[..ahead.partition_point(curve => curve.from <= to)]
}

// A compound or reverse curve is two curves with one transition, in which one fades into the other.
fn Curve.can_follow(self, earlier: Curve) -> Bool {
  overlap = earlier.to - @from
  overlap <= 0 or (overlap == earlier.transition_out and overlap == @transition_in)
}

// This rounds down, so a rail that's even slightly tighter than a chord counts as tighter.
fn Curve.rail_radius(self, rail: Direction?, gauge: Measurement) -> Metres {
  @radius + in_whole_millimetres(-rail_offset(rail, gauge) * @direction.sign, :floor)
}

// Returns as much of `full` as the curve has built up at a position on it.
fn Curve.share_of(self, full: Millimetres, at: Position) -> Millimetres {
  if at - @from < @transition_in { return in_proportion(full, at - @from, @transition_in) }
  if @to - at < @transition_out { return in_proportion(full, @to - at, @transition_out) }
  full
}

fn in_proportion(full: Millimetres, part: Metres, whole: Metres) -> Millimetres {
  full.mul_div_decimal(part, whole, :half_even) else panic("a part is no more than the whole")
}

fn Curve.corners(self) -> [Metres; 4] {
  [@from, @from + @transition_in, @to - @transition_out, @to]
}

// The position has to be on the curve, or at its very end.
fn Curve.curvature_at(self, at: Metres) -> F64 {
  full = F64(@direction.sign) / F64(@radius)
  if at - @from < @transition_in { return full * F64(at - @from) / F64(@transition_in) }
  if @to - at < @transition_out { return full * F64(@to - at) / F64(@transition_out) }
  full
}
