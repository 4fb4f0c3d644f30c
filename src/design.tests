import ./fixtures { refusal }

const right_hand = Curve {
  from: 100,
  to: 160,
  direction: :right,
  radius: 25,
  cant: 60,
  widening: 6,
  transition_in: 20,
  transition_out: 10,
}

// This shares its first transition with the end of `right_hand`.
const left_hand = Curve {
  from: 150,
  to: 200,
  direction: :left,
  radius: 50,
  cant: 40,
  transition_in: 10,
}

fn line_with(take curves: List<Curve>) -> Line {
  Line { from: 0, to: 300, speed: 50, gauge: 1435, chord: 10, curves }
}

test "straight track is level and has no versine" {
  line = line_with([right_hand])
  at: Position = each(0, 95, 165, 300)
  expect line.gauge_at(at) == 1435 and line.cant_at(at) == 0 and line.versine_at(at) == 0
}

test "cant and widening build up along a transition, and run out along the other" {
  line = line_with([right_hand])
  expect line.cant_at(100) == 0 and line.cant_at(105) == 15 and line.cant_at(120) == 60
  expect line.cant_at(150) == 60 and line.cant_at(159) == 6 and line.cant_at(160) == 0
  expect line.gauge_at(110) == 1438 and line.gauge_at(130) == 1441
}

test "a reverse curve runs from one cant to the other along its shared transition" {
  line = line_with([right_hand, left_hand])
  expect line.cant_at(150) == 60 and line.cant_at(155) == 10 and line.cant_at(160) == -40
}

test "the versine of a circle is R - sqrt(R² - (chord / 2)²)" {
  line = line_with([right_hand, left_hand])
  expect line.versine_at(135) == 505.10 and line.versine_at(180) == -250.63
}

// The curvature of `right_hand` and `left_hand` together, written out by hand.
fn curvature(at: F64) -> F64 {
  if at < 100.0 or at >= 200.0 { return 0.0 }
  if at < 120.0 { return 0.04 * (at - 100.0) / 20.0 }
  if at < 150.0 { return 0.04 }
  if at < 160.0 { 0.04 - 0.06 * (at - 150.0) / 10.0 } else { -0.02 }
}

// Walks along the track a millimetre at a time, until it's 10 m in a straight line between the
// walker who went forward and the one who went back. Returns the versine in millimetres.
fn versine_by_walking(at: F64) -> F64 {
  step = 0.001
  var walked = 0.0, headings = [0.0, 0.0], xs = [0.0, 0.0], ys = [0.0, 0.0]
  while (xs[0] + xs[1]).hypot(ys[0] - ys[1]) < 10.0 {
    for side, way in [1.0, -1.0] {
      turn = curvature(at + way * (walked + step / 2.0)) * step
      xs[side] += step * (headings[side] + turn / 2.0).cos()
      ys[side] += step * (headings[side] + turn / 2.0).sin()
      headings[side] += turn
    }

    walked += step
  }

  1000.0 * (xs[0] * ys[1] + xs[1] * ys[0]) / (xs[0] + xs[1]).hypot(ys[0] - ys[1])
}

test "the versine is within half a millimetre of a chord laid on the track" {
  line = line_with([right_hand, left_hand])
  for metre in 90..=210 {
    expect (F64(line.versine_at(Metres(metre))) - versine_by_walking(F64(metre))).abs() < 0.5
  }
}

test "a design that can't be built is refused" {
  written = json.encode(line_with([right_hand, left_hand]))
  (right, wrong, reason) = each(
    (`"from_m":150.000`, `"from_m":149`, "may overlap only"),
    (`"radius_m":25.000`, `"radius_m":9`, "less than the chord"),
    (`"transition_in_m":20.000`, `"transition_in_m":51`, "shorter than its transitions"),
    (`"to_m":300.000`, `"to_m":0`, "must start before it ends"),
    (`"speed_kmh":50`, `"speed_kmh":0`, "above 0"),
  )
  expect refusal(() => json.decode_strict<Line>(written.replace(right, wrong))).contains(reason)
}

test "the line's very end has the design of the track before it" {
  ending_in_curve = Line { ..line_with([Curve { ..left_hand, widening: 6 }]), to: 200 }
  expect ending_in_curve.cant_at(200) == -40 and ending_in_curve.gauge_at(200) == 1441

  ending_at_curve = Line { ..line_with([Curve { ..right_hand, transition_in: 0 }]), to: 100 }
  expect ending_at_curve.cant_at(100) == 0 and ending_at_curve.gauge_at(100) == 1435
}

test "the shortest chord has the right versine on the longest transition" {
  curve = Curve {
    from: 0,
    to: 10_000_000,
    direction: :right,
    radius: 0.001,
    transition_in: 10_000_000,
  }

  line = Line { from: 0, to: curve.to, speed: 50, gauge: 1435, chord: 0.001, curves: [curve] }
  for metres_left in 1..100 {
    expect line.versine_at(curve.to - Metres(metres_left)) == 0.13
  }
}

// No track bends more than a circle whose radius is the chord, where the versine is 0.134 of it.
test "the tightest curves have a versine, at every scale that's accepted" {
  chord: Length = each(0.001, 0.003, 10, 10_000_000)
  end: Position = each(0.001, 7, 10_000_000)
  shared: Distance = each(0, 0.001, end)
  curves = [
    Curve { from: -end, to: shared, direction: :left, radius: chord, transition_out: shared },
    Curve { from: 0, to: end, direction: :right, radius: chord, transition_in: shared },
  ]

  line = Line { from: -10_000_000, to: 10_000_000, speed: 50, gauge: 1435, chord, curves }
  for at in [line.from, -end, -0.001, 0, 0.001, shared, end - 0.001, end, line.to] {
    expect F64(line.versine_at(at)).abs() <= 134.0 * F64(chord)
  }
}

test "each rail has its own versine through a reverse curve" {
  first = Curve {
    from: 10,
    to: 55,
    direction: :right,
    radius: 25,
    transition_in: 10,
    transition_out: 10,
  }

  line = Line {
    ..line_with([first, Curve { ..first, from: 45, to: 90, direction: :left }]),
    to: 100,
  }

  positions: List<Position> = [0, 15, 30, 50, 70, 85]
  expect positions.map(at => Line { ..line, versine_rail: :left }.versine_at(at))
    == [0, 246.30, 490.73, -3.60, -520.35, -255.37]
  expect positions.map(at => Line { ..line, versine_rail: :right }.versine_at(at))
    == [0, 255.37, 520.35, 3.60, -490.73, -246.30]
}

test "a curve is refused if the centre line or the named rail is tighter than the chord" {
  (inner, outer) = each((Direction.right, Direction.left), (Direction.left, Direction.right))
  curve = Curve { from: -20, to: 60, direction: inner, radius: 25 }
  (versine_rail, gauge, enough, too_tight, reason) = each(
    (inner, "1435", "10.718", "10.717", "radius on the versine_rail can't be less"),
    (inner, "1000", "10.5", "10.499", "radius on the versine_rail can't be less"),
    (inner, "1000.01", "10.501", "10.5", "radius on the versine_rail can't be less"),
    (outer, "1435", "10", "9.999", "radius can't be less"),
  )
  written = json.encode(Line { ..line_with([curve]), versine_rail }).replace("1435.00", gauge)
  expect json.decode_strict<Line>(written.replace("25.000", enough)) succeeds
  expect refusal(() => json.decode_strict<Line>(written.replace("25.000", too_tight)))
    .contains(reason)
}

// A short chord on an inner rail can span many times its own length of centre line.
test "a named rail has a versine on the tightest curves, at every scale that's accepted" {
  chord: Length = each(0.001, 0.5, 10, 1_000_000)
  (gauge, half_gauge) = each((2, 1), (1436, 718), (100_000, 50_000))
  shared: Distance = each(0, 0.001, 7, 1_000_000)

  // The right rail is the outer one on the first curve, and the inner one on the second.
  (end, wider) = (Metres(10_000_000), chord + Metres.units(half_gauge))
  curves = [
    Curve { from: -end, to: shared, direction: :left, radius: chord, transition_out: shared },
    Curve { from: 0, to: end, direction: :right, radius: wider, transition_in: shared },
  ]
  line = Line {
    from: -end,
    to: end,
    speed: 50,
    gauge: Millimetres(gauge),
    chord,
    curves,
    versine_rail: :right,
  }

  (outer, inner) = (-versine_of_circle(wider, chord), versine_of_circle(chord, chord))
  expect line.versine_at(-5_000_000) == outer and line.versine_at(5_000_000) == inner
  for at in [-end, -0.001, 0, 0.001, shared - 0.001, shared, shared + 0.25, end - 0.001, end] {
    expect outer <= line.versine_at(at) <= inner
  }
}

fn versine_of_circle(radius: Metres, chord: Metres) -> Millimetres {
  metres = F64(radius) - (F64(radius).powi(2) - (F64(chord) / 2.0).powi(2)).sqrt()
  Millimetres.from_float(1000.0 * metres, :half_even) else panic("a versine is finite")
}
