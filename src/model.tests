// Compares whole assessments with a slow, plain model. The model reads the library's records, but
// calls none of its functions.
import time
import ./assessment { Assessment, assess }
import ./design { Curve, Line }
import ./fixtures { between, date, survey_date }
import ./json_report { json_report, read_report }
import ./previous { PreviousReport }
import ./random_survey { random_surveys }
import ./repairs { Repair }
import ./standard { Check, Fault, Limits, Standard }
import ./stretch { Stretch }
import ./survey { Reading, Survey }
import ./units { Metres, Millimetres }

type Model {
  line: Line,
  standard: Standard,
  readings: List<Reading>,
  before: List<Assessment>,  // All the chain's earlier ones, which haven't been through JSON.
}

data Value { at: Metres, size: Millimetres }

// A bad reading. Its rank is its urgency, from 0 for routine to 3 for immediate.
data Flaw {
  check: Check,
  at: Metres,
  deviation: Millimetres,
  track: Stretch,
  speed: Int,
  rank: Int,
  is_carried: Bool = false,
}

// A defect, with all of its bad readings.
data Cluster { fault: Fault, track: Stretch, flaws: List<Flaw> }

// The track between one place for a sign and the next.
data Section { track: Stretch, speed: Int }

fn overlap(a: Stretch, b: Stretch) -> Bool { max(a.from, b.from) < min(a.to, b.to) }

fn is_in(track: Stretch, at: Metres) -> Bool { track.from <= at < track.to }

fn Model.values(self, fault: Fault) -> List<Value> {
  @readings.filter_map(reading => {
    cells = [reading.gauge, reading.cant, reading.top, reading.versine, reading.cant]
    Value { at: reading.at, size: try cells[Int(fault)] }
  })
}

fn Model.on_the_line(self, from: Metres, to: Metres) -> Stretch {
  between(max(from, @line.from), min(to, @line.to))
}

// Returns how much of a curve has built up at a position, as the lowest of three straight lines.
fn built_up(curve: Curve, at: F64) -> F64 {
  if not F64(curve.from) <= at <= F64(curve.to) { return 0.0 }
  var share = 1.0
  if curve.transition_in > 0 {
    share = min(share, (at - F64(curve.from)) / F64(curve.transition_in))
  }

  if curve.transition_out > 0 {
    share = min(share, (F64(curve.to) - at) / F64(curve.transition_out))
  }

  share
}

// Adds up each curve's share of an amount, rounded to the nearest 0.01 mm with ties going to even.
fn Model.from_curves(self, position: Metres, amount: fn(Curve) -> Millimetres) -> Millimetres {
  track = min(position, @line.to - 0.001)
  @line.curves.filter(curve => curve.from <= track < curve.to).sum(curve => {
    // Rounding finely first removes a float's error, which would otherwise decide a tie.
    fine = (built_up(curve, F64(position)) * F64(amount(curve).units) * 1e6).round().to_int()
    Millimetres.units(fine else panic("a share is finite")).div(1_000_000, :half_even)
  })
}

fn sign_of(curve: Curve) -> Int {
  if curve.direction == :right { 1 } else { -1 }
}

fn Model.gauge(self, at: Metres) -> Millimetres {
  @line.gauge + @from_curves(at, curve => curve.widening)
}

fn Model.cant(self, at: Metres) -> Millimetres {
  @from_curves(at, curve => curve.cant * sign_of(curve))
}

fn Model.curvature(self, at: F64) -> F64 {
  @line.curves.sum(curve => F64(sign_of(curve)) * built_up(curve, at) / F64(curve.radius))
}

// Returns how many metres of the measured rail are beside a metre of the line, which is the ratio
// of their radii. The left rail is the outer one on a right-hand curve.
fn Model.rail_per_metre(self, at: F64) -> F64 {
  half_gauge = F64(@line.gauge) / 2000.0
  match @line.versine_rail {
    none => 1.0
    some(:left) => 1.0 + half_gauge * @curvature(at)
    some(:right) => 1.0 - half_gauge * @curvature(at)
  }
}

// Gauss's five points, as shares of a step, and their weights.
const gauss: [(F64, F64)] = [
  (0.046910077030668004, 0.11846344252809454),
  (0.23076534494715845, 0.23931433524968324),
  (0.5, 0.28444444444444444),
  (0.7692346550528415, 0.23931433524968324),
  (0.953089922969332, 0.11846344252809454),
]

// Lays the rail from one position to another, and returns how far forward and to the right that
// gets. Each step stops at the next corner of a curve, so its curvature changes at a steady rate.
fn Model.lay(self, from: F64, to: F64) -> (F64, F64) {
  corners = @line.curves.flat_map(curve => [
    F64(curve.from),
    F64(curve.from + curve.transition_in),
    F64(curve.to - curve.transition_out),
    F64(curve.to),
  ])
  stops = corners.filter(corner => min(from, to) < corner < max(from, to))
    + [1.0, 2.0, 3.0].map(thirds => from + (to - from) * thirds / 3.0)

  var at = from, heading = 0.0, forward = 0.0, right = 0.0
  for stop in stops.sorted_by(other => (other - from).abs()) {
    step = stop - at
    for (share, weight) in gauss {
      angle = heading + @curvature(at + step * share / 2.0) * step * share
      rail = weight * step * @rail_per_metre(at + step * share)
      forward += rail * angle.cos()
      right += rail * angle.sin()
    }

    heading += @curvature(at + step / 2.0) * step
    at = stop
  }

  (forward, right)
}

// Lays a real chord on the track. Its two ends make an isosceles triangle with the rail at this
// position, and the versine is that triangle's height.
fn Model.versine(self, position: Metres) -> Millimetres {
  (middle, half) = (F64(position), F64(@line.chord) / 2.0)
  var behind = half, ahead = half
  loop {
    (x0, y0) = @lay(middle, middle - behind)
    (x1, y1) = @lay(middle, middle + ahead)
    height = (x1 * y0 - x0 * y1) / (x1 - x0).hypot(y1 - y0)
    side = half.hypot(height)
    (short_behind, short_ahead) = (side - x0.hypot(y0), side - x1.hypot(y1))
    if short_behind.hypot(short_ahead) < 1e-12 {
      return Millimetres.from_float(1000.0 * height, :half_even) else panic("a versine is finite")
    }

    behind += short_behind
    ahead += short_ahead
  }
}

// Returns how far the cant at a position is above `start`, in hundredths of a millimetre.
fn Model.exact_rise(self, cants: [Value], start: Millimetres, at: Metres) -> F64? {
  behind = try cants.last_where(cant => cant.at <= at)
  ahead = try cants.first_where(cant => cant.at >= at)
  if behind == ahead { return F64((ahead.size - start).units) }
  if ahead.at - behind.at > @standard.max_spacing { return none }

  climbed = F64((ahead.size - behind.size).units * (at - behind.at).units)
    / F64((ahead.at - behind.at).units)
  F64((behind.size - start).units) + climbed
}

// Returns the change in cant from a value to another position, rounded away from 0.
fn Model.rise(self, cants: [Value], start: Value, at: Metres) -> Millimetres? {
  exact = try @exact_rise(cants, start.size, at)
  rounded = if exact < 0.0 { exact.floor() } else { exact.ceil() }
  Millimetres.units(rounded.to_int() else panic("a rise is finite"))
}

fn is_beyond(limits: Limits, check: Check, deviation: Millimetres) -> Bool {
  match check {
    :gauge => deviation > limits.wide_gauge or -deviation > limits.tight_gauge
    :cant => deviation.abs() > limits.cant
    :top => deviation.abs() > limits.top
    :alignment => deviation.abs() > limits.alignment
    :twist(index) => deviation.abs() > limits.twist[index]
  }
}

fn Model.flaw(
  self,
  check: Check,
  at: Metres,
  deviation: Millimetres,
  from: Metres,
  to: Metres,
) -> Flaw? {
  if not is_beyond(@standard.tolerances, check, deviation) { return none }
  bands = @standard.bands
  (speed, rank) = bands.get(bands.count(band => is_beyond(band.limits, check, deviation)))
      .map(band => (Int(band.speed), Int(band.urgency)))
    else (0, 3)
  Flaw { check, at, deviation, track: @on_the_line(from, to), speed, rank }
}

fn Model.flaws(self, fault: Fault) -> List<Flaw> {
  values = @values(fault)
  var flaws = List<Flaw?>()
  for value in values {
    (at, size, spacing) = (value.at, value.size, @standard.max_spacing)
    near = values.map(other => other.at).filter(other => (other - at).abs() <= spacing)
    from = near.filter(other => other < at).max() else (at - spacing)
    to = near.filter(other => other > at).min() else (at + spacing)
    match fault {
      :gauge => flaws.push(@flaw(:gauge, at, size - @gauge(at), from, to))
      :cant => flaws.push(@flaw(:cant, at, size - @cant(at), from, to))
      :top => flaws.push(@flaw(:top, at, size, from, to))
      :alignment => flaws.push(@flaw(:alignment, at, size - @versine(at), from, to))
      :twist => for index, length in @standard.twist_lengths {
        if @rise(values, value, at + length) is some(rise) {
          flaws.push(@flaw(:twist(index), at, rise, from, to + length))
        }

        if @rise(values, value, at - length) is some(rise) {
          flaws.push(@flaw(:twist(index), at - length, -rise, from - length, to))
        }
      }
    }
  }

  flaws.filter_map(flaw => flaw)
}

fn Model.earlier(self) -> List<Repair> { @before.last()?.repairs else [] }

fn Model.continued(self, cluster: Cluster) -> List<Repair> {
  @earlier().filter(
    repair => repair.defect.fault == cluster.fault and overlap(repair.defect.stretch, cluster.track)
  )
}

fn Model.carried_flaws(self, fault: Fault) -> List<Flaw> {
  last = @before.last() else return []
  (gaps, values) = (@gaps(fault), @values(fault))
  var flaws = List<Flaw?>()
  for repair in last.repairs {
    (track, worst) = (repair.defect.stretch, repair.defect.worst)
    if repair.defect.fault != fault { continue }
    has_value = values.any(value => track.from < value.at < track.to or value.at == worst.at)
    if has_value and not gaps.any(gap => overlap(gap, track)) { continue }
    match worst.check {
      :twist(which) => for index, length in @standard.twist_lengths {
        if length == last.standard.twist_lengths[which] {
          flaws.push(@flaw(:twist(index), worst.at, worst.deviation, track.from, track.to))
        }
      }
      else => flaws.push(@flaw(worst.check, worst.at, worst.deviation, track.from, track.to))
    }
  }

  flaws.filter_map(flaw => Flaw { ..try flaw, is_carried: true })
}

fn Model.clusters(self) -> List<Cluster> {
  var clusters = List<Cluster>()
  for fault in Fault.all {
    for flaw in @flaws(fault) + @carried_flaws(fault) {
      var joined = Cluster { fault, track: flaw.track, flaws: [flaw] }
      while clusters.find_where(
        other => other.fault == fault and overlap(other.track, joined.track)
      ) is some(index) {
        other = clusters.remove(index)
        joined.track =
          between(min(joined.track.from, other.track.from), max(joined.track.to, other.track.to))
        joined.flaws += other.flaws
      }

      clusters.push(joined)
    }
  }

  clusters.sorted_by(cluster => cluster.track.from)
}

// The worst flaw has the lowest key.
fn Flaw.key(self) -> (Int, Int, Millimetres, Metres) { (@speed, -@rank, -@deviation.abs(), @at) }

fn Cluster.worst(self) -> Flaw {
  @flaws.min_by(flaw => flaw.key()) else panic("a cluster has a flaw")
}

// Returns the track that a defect's zone has to cover, before that's rounded out to signs.
fn Model.padded(self, track: Stretch) -> Stretch {
  rules = @standard.zones
  var from = track.from - rules.margin, to = track.to + rules.margin
  while to - from < rules.shortest {
    from -= 0.001
    to += 0.001
  }

  @on_the_line(min(from, @line.to - rules.shortest), max(to, @line.from + rules.shortest))
}

fn Model.sections(self, clusters: [Cluster]) -> List<Section> {
  interval = @standard.zones.sign_interval
  var sections = List<Section>(), sign: Metres = 0
  while sign > @line.from { sign -= interval }
  while sign < @line.to {
    if sign + interval > @line.from {
      sections.push(Section { track: @on_the_line(sign, sign + interval), speed: @line.speed })
    }

    sign += interval
  }

  for cluster in clusters {
    (track, speed) = (@padded(cluster.track), cluster.worst().speed)
    for edit section in sections {
      if overlap(section.track, track) { section.speed = min(section.speed, speed) }
    }
  }

  sections
}

// Returns each run of sections at one speed, once the short runs have been merged.
fn Model.merged(self, take sections: List<Section>) -> List<Section> {
  for speed in reverse 1..@line.speed + 1 {
    for at in 0..sections.size {
      if sections[at].speed != speed { continue }
      var first = at, end = at
      while sections.get(first - 1)?.speed == speed { first -= 1 }
      while sections.get(end)?.speed == speed { end += 1 }
      slower = [first - 1, end]
        .filter_map(beside => sections.get(beside)?.speed)
        .filter(other => other < speed)
      length = sections[end - 1].track.to - sections[first].track.from
      if length < @standard.zones.shortest and slower.max() is some(merged) {
        for index in first..end { sections[index].speed = merged }
      }
    }
  }

  sections.chunks_by(section => section.speed).map(run => Section {
    track: between(run[0].track.from, run[run.size - 1].track.to),
    speed: run[0].speed,
  })
}

fn Model.gaps(self, fault: Fault) -> List<Stretch> {
  values = @values(fault)
  var gaps = List<Stretch>(), gap_from = @line.from, first = 0
  for last, value in values {
    if values.get(last + 1) is some(next) and next.at - value.at <= @standard.max_spacing {
      continue
    }

    run_from = values[first].at
    first = last + 1
    if run_from == value.at { continue }
    if fault == :twist and @standard.twist_lengths.any(length => value.at - run_from < length) {
      continue
    }

    if gap_from < run_from { gaps.push(between(gap_from, run_from)) }
    gap_from = value.at
  }

  if gap_from < @line.to { gaps.push(between(gap_from, @line.to)) }
  gaps
}

// Returns how many days a repair of this rank gets, by stepping on until a gang is at work.
fn Model.days_allowed(self, surveyed: time.Date, rank: Int) -> Int {
  given = @standard.repair_days
  var days = [given.routine, given.priority, given.urgent, given.immediate][rank]
  if rank == 3 or not @standard.weekends_off { return days }

  a_saturday = date("2027-01-02")
  while (time.days_between(a_saturday, surveyed) + days).floor_mod(7) < 2 { days += 1 }
  days
}

fn indexes_where(clusters: [Cluster], is_wanted: fn(Cluster) -> Bool) -> List<Size> {
  var indexes = List<Size>()
  for index, cluster in clusters {
    if is_wanted(cluster) { indexes.push(index) }
  }

  indexes
}

// Returns the last of a chain of surveys, each of which follows the JSON report of the one before.
fn drawn(seed: u32, count: Int = 1) -> (Assessment, Model) {
  surveys = random_surveys(seed, count)
  var chain = List<Assessment>()
  for (survey, standard) in surveys {
    previous = chain.last().map(last => read_report(json_report(last)))
    chain.push(assess(survey, standard, previous))
  }

  (survey, standard) = surveys[count - 1]
  (
    chain[count - 1],
    Model { line: survey.line, standard, readings: survey.readings, before: chain[..count - 1] },
  )
}

test "the design agrees with the model at every reading" (seed: u32) {
  (_, model) = drawn(seed)
  for at in model.readings.map(reading => reading.at) {
    expect Fault.all.map(fault => model.line.designed(fault, at))
      == [model.gauge(at), model.cant(at), 0, model.versine(at), none]
  }
}

test "track that's built as drawn has no alignment defect, whichever rail is measured" (seed: u32) {
  (_, model) = drawn(seed)
  as_drawn =
    model.readings.map(reading => Reading { ..reading, versine: model.versine(reading.at) })
  tolerances = Limits { ..model.standard.tolerances, alignment: 0 }
  assessment = assess(
    Survey(model.line, survey_date(), as_drawn),
    Standard { ..model.standard, tolerances },
    none,
  )
  expect assessment.repairs.all(repair => repair.defect.fault != :alignment)
}

test "defects and repairs agree with the model" (seed: u32) {
  (assessment, model) = drawn(seed, each(1, 3))
  clusters = model.clusters()
  expect assessment.repairs.size == clusters.size
  for index, cluster in clusters {
    repair = assessment.repairs[index]
    defect = repair.defect
    worst = cluster.worst()
    expect defect.fault == cluster.fault and defect.stretch == cluster.track
    expect defect.grade.speed == worst.speed and Int(defect.grade.urgency) == worst.rank

    // Twists over two lengths can tie in band, size and position. No rule chooses between them.
    expect cluster.flaws
      .filter(flaw => flaw.key() == worst.key())
      .map(flaw => (flaw.check, flaw.at, flaw.deviation))
      .has((defect.worst.check, defect.worst.at, defect.worst.deviation))

    partners = indexes_where(
      clusters,
      other => other.fault != cluster.fault and overlap(other.track, cluster.track),
    )
    rank = min(worst.rank + min(partners.size, 1), 3)
    expect repair.coincides_with == partners and Int(repair.urgency) == rank
    var allowed =
      model.continued(cluster).map(other => time.days_between(assessment.date, other.deadline))
    allowed.push(model.days_allowed(assessment.date, rank))
    expect time.days_between(assessment.date, repair.deadline) == allowed.min()
  }
}

// Returns what's left of a JSON report without these fields of its defects.
fn without_fields(report: Str, names: [Str]) -> List<Text> {
  report.split(',')
    .filter(part => not names.any(name => part.starts_with("\"{name}\":")))
    .map(part => Text(part))
}

test "weekends off change nothing but deadlines and what's overdue, all along a chain" (seed: u32) {
  var plain: PreviousReport? = none, moved: PreviousReport? = none
  for (survey, standard) in random_surveys(seed, 3) {
    off = json_report(assess(survey, Standard { ..standard, weekends_off: false }, plain))
    on = json_report(assess(survey, Standard { ..standard, weekends_off: true }, moved))
    expect without_fields(on, ["deadline", "is_overdue"])
      == without_fields(off, ["deadline", "is_overdue"])
    plain = read_report(off)
    moved = read_report(on)
  }
}

test "ids, histories and cleared defects agree with the model" (seed: u32) {
  (assessment, model) = drawn(seed, each(1, 2, 4))
  clusters = model.clusters()
  var highest =
    model.before.flat_map(other => other.repairs.map(repair => repair.id.number)).max() else 0
  var taken = List<Int>(), cleared = model.earlier().map(repair => repair.id.number)
  for index, cluster in clusters {
    repair = assessment.repairs[index]
    continued = model.continued(cluster)
    numbers = continued.map(other => other.id.number).sorted()
    expect repair.history.continues.map(id => id.number) == numbers
    expect repair.history.first_seen
      == (continued.map(other => other.history.first_seen) + [assessment.date]).min()
    expect (repair.history.status == :carried) == cluster.flaws.any(flaw => flaw.is_carried)
    expect (repair.history.status == :new) == continued.is_empty()

    number = numbers.first_where(other => not taken.has(other)) else (highest + 1)
    expect repair.id.number == number
    taken.push(number)
    highest = max(highest, number)
    cleared.retain(other => not numbers.has(other))
  }

  expect assessment.next_id.number == highest + 1
  expect assessment.cleared.map(defect => defect.id.number) == cleared
}

test "zones, and the defects that lift them, agree with the model" (seed: u32) {
  (assessment, model) = drawn(seed, each(1, 3))
  clusters = model.clusters()
  zones = model.merged(model.sections(clusters)).filter(run => run.speed < model.line.speed)
  expect assessment.zones.map(zone => Section { track: zone.stretch, speed: zone.speed }) == zones
  for zone in assessment.zones {
    expect zone.to_fix == indexes_where(clusters, cluster => {
      cluster.worst().speed < model.line.speed
        and overlap(model.padded(cluster.track), zone.stretch)
    })
  }
}

test "unmeasured track agrees with the model" (seed: u32) {
  (assessment, model) = drawn(seed, each(1, 3))
  for fault in Fault.all {
    entries = assessment.unmeasured.filter(entry => entry.faults.has(fault))
    expect entries.map(entry => entry.stretch) == model.gaps(fault)
  }

  // The entries are in order, and no stretch or fault is repeated.
  ends = assessment.unmeasured.map(entry => (entry.stretch.from, entry.stretch.to))
  expect ends == Set.of(ends).keys().sorted()
  for entry in assessment.unmeasured {
    expect entry.faults == Fault.all.filter(fault => entry.faults.has(fault))
  }
}

test "clearances and passed track agree with the model, on both sides of every boundary" (
  seed: u32,
) {
  (assessment, model) = drawn(seed, each(1, 3))
  line = model.line
  clusters = model.clusters()
  sections = model.sections(clusters)
  runs = model.merged(sections)
  gaps = Fault.all.flat_map(fault => model.gaps(fault))
  failed = gaps
    + clusters.map(cluster => cluster.track)
    + runs.filter(run => run.speed < line.speed).map(run => run.track)
  expect assessment.is_passed() == failed.is_empty()

  for track in failed + assessment.passed + sections.map(section => section.track) {
    for position in [track.from - 0.001, track.from, track.to - 0.001, track.to, track.to + 0.001] {
      at = if position == line.to { position - 0.001 } else { position }
      expect assessment.clearance_at(position)
        == match runs.first_where(run => is_in(run.track, at)) {
          none => :off_the_line
          some(run) if gaps.any(gap => is_in(gap, at)) => :unmeasured(run.speed)
          some(run) => :measured(run.speed)
        }

      is_sound = line.from <= at < line.to and not failed.any(other => is_in(other, at))
      expect assessment.passed.any(passed => is_in(passed, at)) == is_sound
    }
  }
}

// The library takes twist only from readings, but a tram's wheels can be anywhere.
test "no tram is too fast for a twist, wherever its two ends are" (seed: u32) {
  (assessment, model) = drawn(seed, each(1, 3))
  cants = model.values(:cant)
  for index, length in model.standard.twist_lengths {
    for start in model.line.from.units..model.line.to.units by 173 {
      from = Metres.units(start)
      behind = model.exact_rise(cants, 0, from) else continue
      ahead = model.exact_rise(cants, 0, from + length) else continue
      twist = Millimetres.units((ahead - behind).round().to_int() else panic("a twist is finite"))
      flaw = model.flaw(:twist(index), from, twist, from, from + length) else continue
      for at in [from, from + length.div(2, :down), from + length - 0.001] {
        expect assessment.clearance_at(at) is :measured(speed) | :unmeasured(speed)
          and speed <= flaw.speed
        expect not assessment.passed.any(passed => is_in(passed, at))
      }
    }
  }
}
