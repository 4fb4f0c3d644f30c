// Compares whole assessments with a slow, plain model that works a metre at a time. The model calls
// none of the library, and writes out the numbers of `sample_standard` again.
import random
import time
import ./assessment { assess }
import ./fixtures { between, sample_standard, survey_date, survey_of }
import ./standard { Fault, Standard }
import ./survey { Reading }
import ./units { Metres, Millimetres }

const line_length = 120
const line_speed = 50
const max_spacing = 2
const twist_lengths = [2, 5]

// Each fault's deviation at each metre, in whole millimetres.
type Track { values: Map<(Fault, Int), Int> }

// Band 0 is in tolerance, and 4 is closed.
data Flaw { fault: Fault, from: Int, to: Int, band: Int }

fn Flaw.speed(self) -> Int { [50, 50, 30, 10, 0][@band] }

fn band_of(deviation: F64, limit_offset: Int) -> Int {
  [10, 15, 20, 30].count(limit => deviation.abs() > F64(limit + limit_offset))
}

fn Track.value(self, fault: Fault, at: Int) -> Int? {
  @values.get((if fault == :twist { Fault.cant } else { fault }, at))
}

fn Track.has(self, fault: Fault, at: Int) -> Bool { @value(fault, at) is not none }

fn Track.cant_near(self, at: Int) -> F64? {
  if @value(:cant, at) is some(cant) { return F64(cant) }
  F64((try @value(:cant, at - 1)) + (try @value(:cant, at + 1))) / 2.0
}

// Says whether the metre that starts at `at` is measured.
fn Track.is_measured(self, fault: Fault, at: Int) -> Bool {
  if fault == :twist {
    return [0, 1, 2, 3, 4].any(
      back => [0, 1, 2, 3, 4].all(on => @is_measured(:cant, at - back + on))
    )
  }

  [(0, 1), (-1, 1), (0, 2)].any(
    ((behind, ahead)) => @has(fault, at + behind) and @has(fault, at + ahead)
  )
}

fn Track.bad_readings(self, fault: Fault) -> List<Flaw> {
  var flaws = List<Flaw>()
  for at in 0..=line_length {
    value = @value(fault, at) else continue
    from = if @has(fault, at - 1) { at - 1 } else { at - max_spacing }
    to = if @has(fault, at + 1) { at + 1 } else { at + max_spacing }
    if fault != :twist {
      offset = match fault {
        :cant => 1
        :top => 2
        :alignment => 3
        else => if value < 0 { -5 } else { 0 }
      }

      flaws.push(Flaw { fault, from, to, band: band_of(F64(value), offset) })
      continue
    }

    for index, length in twist_lengths {
      offset = [-2, 4][index]
      if @cant_near(at + length) is some(far) {
        flaws.push(Flaw { fault, from, to: to + length, band: band_of(far - F64(value), offset) })
      }

      if @cant_near(at - length) is some(far) {
        flaws.push(Flaw { fault, from: from - length, to, band: band_of(far - F64(value), offset) })
      }
    }
  }

  flaws
    .filter(flaw => flaw.band > 0)
    .map(flaw => Flaw { ..flaw, from: max(flaw.from, 0), to: min(flaw.to, line_length) })
}

fn overlap(a: Flaw, b: Flaw) -> Bool { max(a.from, b.from) < min(a.to, b.to) }

fn Track.defects(self) -> List<Flaw> {
  var defects = List<Flaw>()
  for fault in Fault.all {
    for flaw in @bad_readings(fault) {
      var joined = flaw
      while defects.find_where(other => other.fault == fault and overlap(other, joined))
          is some(index) {
        other = defects.remove(index)
        joined = Flaw {
          fault,
          from: min(joined.from, other.from),
          to: max(joined.to, other.to),
          band: max(joined.band, other.band),
        }
      }

      defects.push(joined)
    }
  }

  defects.sorted_by(defect => defect.from)
}

// Returns the speed of each metre, with a margin of 3 m, signs every 5 m and no zone under 15 m.
fn speeds_for(defects: [Flaw]) -> List<Int> {
  var speeds = List.filled(line_length, line_speed)
  for defect in defects {
    var from = defect.from - 3, to = defect.to + 3
    while to - from < 15 {
      from -= 1
      to += 1
    }

    while to < 15 or to % 5 != 0 { to += 1 }
    while from > line_length - 15 or from % 5 != 0 { from -= 1 }
    for at in max(from, 0)..min(to, line_length) { speeds[at] = min(speeds[at], defect.speed()) }
  }

  for speed in [50, 30, 10] {
    for at in 0..line_length {
      if speeds[at] != speed { continue }
      var from = at, to = at
      while speeds.get(from - 1) == speed { from -= 1 }
      while speeds.get(to) == speed { to += 1 }
      slower =
        [from - 1, to].filter_map(beside => speeds.get(beside)).filter(other => other < speed)
      if to - from < 15 and slower.max() is some(merged) {
        for metre in from..to { speeds[metre] = merged }
      }
    }
  }

  speeds
}

// Tracks range from nearly perfect to mostly bad, and from complete to mostly missing.
fn random_track(seed: u32) -> Track {
  var rng = random.new(seed), values = Map<(Fault, Int), Int>()
  bad_one_in = [3, 40, 150, 400][rng.below(4)]
  missing_one_in = [2, 6, 50, 1000][rng.below(4)]
  for at in 0..=line_length {
    if rng.below(missing_one_in) == 0 { continue }
    for fault in [Fault.gauge, Fault.cant, Fault.top, Fault.alignment] {
      if rng.below(missing_one_in * 2) == 0 { continue }
      size = if rng.below(bad_one_in) == 0 { 35 } else { 4 }
      values[(fault, at)] = rng.below(2 * size + 1) - size
    }
  }

  Track { values }
}

fn Track.readings(self) -> List<Reading> {
  List.filled_by(line_length + 1, at => Reading {
    at: Metres(at),
    gauge: @value(:gauge, at).map(value => Millimetres(1435 + value)),
    cant: @value(:cant, at).map(value => Millimetres(value)),
    top: @value(:top, at).map(value => Millimetres(value)),
    versine: @value(:alignment, at).map(value => Millimetres(value)),
  })
}

test "an assessment agrees with the model" (seed: u32) {
  track = random_track(seed)
  standard = Standard {
    ..sample_standard(),
    max_spacing: Metres(max_spacing),
    twist_lengths: [2, 5],
  }

  assessment = assess(survey_of(Metres(line_length), track.readings()), standard)

  defects = track.defects()
  expect assessment.repairs.size == defects.size
  for index, flaw in defects {
    repair = assessment.repairs[index]
    expect repair.defect.fault == flaw.fault and repair.defect.grade.speed == flaw.speed()
    expect repair.defect.stretch == between(Metres(flaw.from), Metres(flaw.to))

    partners = defects.count(other => other.fault != flaw.fault and overlap(other, flaw))
    expect repair.coincides_with.size == partners
    days = [90, 28, 7, 0, 0][flaw.band - 1 + min(partners, 1)]
    expect time.days_between(survey_date(), repair.deadline) == days
  }

  for metre, speed in speeds_for(defects) {
    at = Metres(metre) + 0.5
    missing = Fault.all.filter(fault => not track.is_measured(fault, metre))
    listed = assessment.unmeasured
      .filter(entry => entry.stretch.covers(at))
      .flat_map(entry => entry.faults)
    expect listed.sorted_by(fault => Int(fault)) == missing
    expect assessment.clearance_at(at)
      == if missing.is_empty() { :measured(speed) } else { :unmeasured(speed) }

    is_sound = speed == line_speed and not defects.any(flaw => flaw.from <= metre < flaw.to)
    expect assessment.passed.any(stretch => stretch.covers(at)) == (is_sound and missing.is_empty())
  }
}
