// Draws a line, a standard and readings, for the tests of whole assessments.
import random { Rng }
import ./design { Curve, Direction, Line }
import ./fixtures { survey_date }
import ./standard { Band, Fault, Limits, RepairDays, Standard, Urgency, ZoneRules }
import ./survey { Reading, Survey }
import ./units { Allowance, Length, Measurement, Metres, Millimetres }

// Every number is a multiple of one of these steps. Coarse steps make ties common, and fine ones
// make rounding matter.
type Dice { rng: Rng, distance_step: Metres, size_step: Millimetres }

pub fn random_survey(seed: u32) -> (Survey, Standard) { random_surveys(seed, 1)[0] }

// Returns surveys of one line, in order of date. The standard may be revised between them.
pub fn random_surveys(seed: u32, count: Int) -> List<(Survey, Standard)> {
  var rng = random.new(seed)
  distance_step = Metres.units([1000, 250, 1][rng.below(3)])
  size_step = Millimetres.units([100, 100, 1][rng.below(3)])
  var dice = Dice { rng, distance_step, size_step }
  var standard = dice.standard()
  var date = survey_date().plus_days(dice.number(0, 6)) else panic("the calendar is long enough")
  line = dice.line(standard)
  var surveys = List<(Survey, Standard)>()
  for _ in 0..count {
    surveys.push((Survey(line, date, dice.readings(line, standard)), standard))
    wait = if dice.one_in(4) { 0 } else { dice.number(1, 200) }
    date = date.plus_days(wait) else panic("the calendar is long enough")
    if dice.one_in(3) { standard = dice.revised(standard) }
  }

  surveys
}

fn Dice.number(edit self, low: Int, high: Int) -> Int { low + @rng.below(high - low + 1) }

fn Dice.one_in(edit self, odds: Int) -> Bool { @rng.below(odds) == 0 }

fn Dice.distance(edit self, low: Metres, high: Metres) -> Metres {
  low + @distance_step * @number(0, (high - low).units / @distance_step.units)
}

fn Dice.size(edit self, low: Millimetres, high: Millimetres) -> Millimetres {
  low + @size_step * @number(0, (high - low).units / @size_step.units)
}

fn Dice.direction(edit self) -> Direction { Direction.all[@rng.below(2)] }

fn Dice.looser(edit self, limits: Limits) -> Limits {
  Limits {
    wide_gauge: limits.wide_gauge + @size(0, 8),
    tight_gauge: limits.tight_gauge + @size(0, 8),
    cant: limits.cant + @size(0, 8),
    top: limits.top + @size(0, 8),
    alignment: limits.alignment + @size(0, 8),
    twist: limits.twist.map(limit => limit + @size(0, 8)),
  }
}

fn Dice.standard(edit self) -> Standard {
  twist_lengths: List<Length> = List.filled_by(@number(1, 3), _ => @distance(1, 7))
  twist: List<Allowance> = twist_lengths.map(_ => 8)
  tolerances =
    @looser(Limits { wide_gauge: 4, tight_gauge: 4, cant: 4, top: 4, alignment: 4, twist })

  var bands = List<Band>(), speed = 10 * @number(3, 7), rank = 0, limits = tolerances
  for _ in 0..@number(1, 5) {
    rank = min(rank + @number(0, 1), 3)
    limits = @looser(limits)
    bands.push(Band { speed, urgency: Urgency.all[rank], limits })
    speed = max(speed - 10 * @number(0, 2), 0)
  }

  days = List.filled_by(4, _ => @number(0, 400)).sorted()
  shortest_twist = twist_lengths.min() else panic("there's at least one twist length")
  Standard {
    max_spacing: @distance(1, min(shortest_twist, 3)),
    twist_lengths,
    tolerances,
    bands,
    repair_days: RepairDays {
      routine: days[3],
      priority: days[2],
      urgent: days[1],
      immediate: days[0],
    },
    zones: ZoneRules {
      margin: @distance(0, 5),
      sign_interval: @distance(1, 6),
      shortest: @distance(0, 20),
    },
    weekends_off: @one_in(2),
  }
}

// The twist lengths change places, but keep their tolerances, so that every defect can be carried.
fn Dice.revised(edit self, standard: Standard) -> Standard {
  tolerances = Limits { ..standard.tolerances, twist: standard.tolerances.twist.reversed() }
  var limits = tolerances
  bands = standard.bands.map(band => {
    limits = @looser(limits)
    Band { ..band, limits }
  })

  other = @standard()
  Standard {
    ..standard,
    twist_lengths: standard.twist_lengths.reversed(),
    tolerances,
    bands,
    repair_days: other.repair_days,
    zones: other.zones,
    weekends_off: other.weekends_off,
  }
}

fn Dice.line(edit self, standard: Standard) -> Line {
  from = @distance(-150, 50)
  to = from + if @one_in(8) { @distance(1, 15) } else { @distance(60, 150) }
  speed = standard.bands[0].speed - if @one_in(2) { 0 } else { 5 * @number(1, 4) }
  chord = @distance(2, 20)
  versine_rail: Direction? = if @one_in(3) { none } else { @direction() }
  straight = Line { from, to, speed, gauge: @size(900, 1524), chord, versine_rail }
  Line { ..straight, curves: @curves(straight) }
}

// Curves may run past either end of the line, meet end to end, or share a transition. Many are
// nearly as tight as the chord allows.
fn Dice.curves(edit self, line: Line) -> List<Curve> {
  if @one_in(4) { return [] }

  half_gauge = Metres.units(line.gauge.units.ceil_div(200))
  var curves = List<Curve>(), start = line.from + @distance(-40, 40), shared: Metres = 0
  while start <= line.to {
    transition_in = if shared > 0 { shared } else { @length_or_zero() }
    transition_out = @length_or_zero()
    end = start + max(transition_in + transition_out + @length_or_zero(), 1)
    direction = @direction()
    tightest = line.chord + if line.versine_rail == direction { half_gauge } else { 0 }

    // Cant that's built up too fast is a twist, so most curves have no more than they have room
    // for.
    room = min(transition_in, transition_out).to_int(:down)
    curves.push(Curve {
      from: start,
      to: end,
      direction,
      radius: @distance(tightest, if @one_in(3) { tightest * 2 } else { 300 }),
      cant: if @one_in(6) { @size(-20, 80) } else { @size(0, Millimetres(room / 2)) },
      widening: @size(-3, 15),
      transition_in,
      transition_out,
    })

    shared = if @one_in(3) { transition_out } else { 0 }
    start = if shared > 0 { end - shared } else { end + @length_or_zero() }
  }

  curves
}

fn Dice.length_or_zero(edit self) -> Metres {
  if @one_in(4) { 0 } else { @distance(1, 30) }
}

// They range from nearly perfect to mostly bad, and from complete to mostly missing.
fn Dice.readings(edit self, line: Line, standard: Standard) -> List<Reading> {
  bad_odds = [3, 40, 150, 400][@rng.below(4)]
  missing_odds = [2, 6, 50, 1000][@rng.below(4)]
  var readings = List<Reading>(), at = line.from
  loop {
    values = [Fault.gauge, :cant, :top, :alignment].map(fault => {
      if @one_in(missing_odds * 2) { return none }
      deviation = if @one_in(bad_odds) { @size(-35, 35) } else { @size(-4, 4) }
      Measurement.of((try line.designed(fault, at)) + deviation)
    })

    if not @one_in(missing_odds) {
      readings.push(Reading {
        at,
        gauge: values[0],
        cant: values[1],
        top: values[2],
        versine: values[3],
      })
    }

    if at == line.to { break }
    at = min(at + @spacing(standard.max_spacing, missing_odds), line.to)
  }

  @rng.shuffle(edit readings)
  readings
}

// The largest spacing that's allowed comes up often, and so does the next one up.
fn Dice.spacing(edit self, largest: Metres, missing_odds: Int) -> Metres {
  if @one_in(missing_odds * 2) { return largest + @distance_step }
  if @one_in(5) { largest } else { @distance(@distance_step, largest) }
}
