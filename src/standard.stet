// The operator's tables: how far the track may stray from its design at each speed, and how soon it
// has to be repaired.
import json { Json }
import time
import ./units { Allowance, Distance, Length, Millimetres, Speed }

pub type Fault = gauge | cant | top | alignment | twist

// One thing that the tables set a limit on. Twist has a check for each length, which is named by
// its index in the standard's `twist_lengths`.
pub type Check = gauge | cant | top | alignment | twist(length_index: Size)

pub type Urgency = routine | priority | urgent | immediate

pub fn Urgency.rank(self) -> Int { Int(self) }

pub fn Urgency.raised(self) -> Urgency {
  match self {
    :routine => :priority
    :priority => :urgent
    :urgent | :immediate => :immediate
  }
}

// The largest deviations that are allowed. A value that's exactly on a limit is within it.
pub data Limits {
  wide_gauge: Allowance,
  tight_gauge: Allowance,
  cant: Allowance,
  top: Allowance,
  alignment: Allowance,
  twist: List<Allowance>,
}

// Track that's within these limits may be run at this speed until it's repaired.
pub data Band { speed: Speed, urgency: Urgency, limits: Limits }

pub type Days = Int where it >= 0

pub data RepairDays { routine: Days, priority: Days, urgent: Days, immediate: Days }
  where routine >= priority >= urgent >= immediate, "a more urgent repair can't be given longer"

// What makes a speed restriction practical to sign and to drive.
pub data ZoneRules {
  margin: Distance,       // A zone goes at least this far past each end of a defect.
  sign_interval: Length,  // Zones start and end on multiples of this, or at the ends of the line.
  shortest: Distance,     // No zone is shorter than this, and nor is the track between two.
}

pub data Standard {
  max_spacing: Length,  // Track between readings that are further apart is unmeasured.
  twist_lengths: List<Length>,
  tolerances: Limits,  // Track that's within these has no defect.
  bands: List<Band>,   // From the best condition to the worst.
  repair_days: RepairDays,
  zones: ZoneRules,
  weekends_off: Bool = false,  // Only an immediate repair is done on a Saturday or a Sunday.
}
  where not twist_lengths.is_empty(), "needs at least one twist length",
    not bands.is_empty(), "needs at least one band",
    tolerances.twist.size == twist_lengths.size
      and bands.all(band => band.limits.twist.size == twist_lengths.size),
    "needs one twist limit for each twist length, in the tolerances and in every band",
    bands.all(band => tolerances.is_within(band.limits)),
    "a band's limits can't be tighter than the tolerances",
    every later in 0..bands.size {
      every earlier in 0..later { bands[later].can_follow(bands[earlier]) }
    }, "each band must be no faster, no less urgent and no tighter than the one before it",
    // Cant is interpolated between readings, so a wider spacing would smooth a twist away.
    twist_lengths.all(length => max_spacing <= length),
    "max_spacing_m can't be greater than the shortest twist length"

pub Limits is Json {
  wide_gauge as "wide_gauge_mm"
  tight_gauge as "tight_gauge_mm"
  cant as "cant_mm"
  top as "top_mm"
  alignment as "alignment_mm"
  twist as "twist_mm"
}

pub Band is Json { speed as "speed_kmh" }

pub ZoneRules is Json {
  margin as "margin_m", sign_interval as "sign_interval_m", shortest as "shortest_m"
}

pub Standard is Json {
  max_spacing as "max_spacing_m", twist_lengths as "twist_lengths_m"
}

// What the tables require of track that's out of tolerance.
pub data Grade { speed: Speed, urgency: Urgency }

pub spec fn Grade.is_as_strict_as(self, other: Grade) -> Bool {
  @speed <= other.speed and @urgency.rank() >= other.urgency.rank()
}

pub fn Grade.stricter(self, other: Grade) -> Grade {
  urgency = if other.urgency.rank() > @urgency.rank() { other.urgency } else { @urgency }
  Grade { speed: min(@speed, other.speed), urgency }
}

pub fn Check.fault(self) -> Fault {
  match self {
    :gauge => :gauge
    :cant => :cant
    :top => :top
    :alignment => :alignment
    :twist(_) => :twist
  }
}

// Returns the limit on a deviation. Its sign matters only for gauge, where positive is wide.
pub fn Limits.limit_on(self, check: Check, deviation: Millimetres) -> Allowance {
  match check {
    :gauge => if deviation > 0 { @wide_gauge } else { @tight_gauge }
    :cant => @cant
    :top => @top
    :alignment => @alignment
    :twist(length_index) => @twist[length_index]
  }
}

pub fn Limits.allow(self, check: Check, deviation: Millimetres) -> Bool {
  claim result == match check {
    :gauge => -@tight_gauge <= deviation <= @wide_gauge
    :cant => -@cant <= deviation <= @cant
    :top => -@top <= deviation <= @top
    :alignment => -@alignment <= deviation <= @alignment
    :twist(index) => -@twist[index] <= deviation <= @twist[index]
  }

  limit = @limit_on(check, deviation)
  -limit <= deviation <= limit
}

fn Limits.is_within(self, looser: Limits) -> Bool {
  @wide_gauge <= looser.wide_gauge
    and @tight_gauge <= looser.tight_gauge
    and @cant <= looser.cant
    and @top <= looser.top
    and @alignment <= looser.alignment
    and @twist.size == looser.twist.size
    and every i in 0..@twist.size { @twist[i] <= looser.twist[i] }
}

fn Band.can_follow(self, better: Band) -> Bool {
  @speed <= better.speed
    and @urgency.rank() >= better.urgency.rank()
    and better.limits.is_within(@limits)
}

// The tables say nothing about running faster than this.
pub fn Standard.top_speed(self) -> Speed { @bands[0].speed }

pub spec fn Standard.has_check(self, check: Check) -> Bool {
  if check is :twist(index) { index < @twist_lengths.size } else { true }
}

// Returns none if the deviation is within tolerance. Beyond the last band, the track is closed.
pub fn Standard.grade(self, check: Check, deviation: Millimetres) -> Grade? {
  require if check is :twist(index) { index < @twist_lengths.size }

  claim never panics
  claim (result is none) == @tolerances.allow(check, deviation)

  // Trams run only at a speed for which the tables allow this deviation, and at the highest such.
  claim if result is some(grade) {
    (grade == Grade { speed: 0, urgency: :immediate } or any band in @bands {
      band.limits.allow(check, deviation)
        and band.speed == grade.speed
        and band.urgency == grade.urgency
    })
      and every band in @bands {
        if band.limits.allow(check, deviation) {
          band.speed <= grade.speed and band.urgency.rank() >= grade.urgency.rank()
        }
      }
  }

  if @tolerances.allow(check, deviation) { return none }
  for band in @bands {
    if band.limits.allow(check, deviation) {
      return Grade { speed: band.speed, urgency: band.urgency }
    }
  }

  Grade { speed: 0, urgency: :immediate }
}

// Worse track is never given a higher speed or a less urgent repair.
pub proof fn worse_is_never_better(
  standard: Standard,
  check: Check,
  bad: Millimetres,
  worse: Millimetres,
) {
  require if check is :twist(index) { index < standard.twist_lengths.size }
  require 0 <= bad <= worse or worse <= bad <= 0

  claim if standard.grade(check, bad) is some(grade) {
    standard.grade(check, worse) is some(lower) and lower.is_as_strict_as(grade)
  }
}

// Raising an urgency never puts the repair off, whichever of the two dates is moved for a weekend.
pub proof fn raising_never_delays(standard: Standard, surveyed: time.Date, urgency: Urgency) {
  claim standard.repair_days.allowed(urgency.raised()) <= standard.repair_days.allowed(urgency)
  claim if standard.deadline(surveyed, urgency) is some(deadline) {
    standard.deadline(surveyed, urgency.raised()) is some(raised) and raised <= deadline
  }
}

pub fn RepairDays.allowed(self, urgency: Urgency) -> Days {
  match urgency {
    :routine => @routine
    :priority => @priority
    :urgent => @urgent
    :immediate => @immediate
  }
}

// Counts the days from a survey to a deadline, including any wait for Monday.
pub spec fn Standard.days_to_repair(self, surveyed: time.Date, urgency: Urgency) -> Int {
  days = match urgency {
    :routine => @repair_days.routine
    :priority => @repair_days.priority
    :urgent => @repair_days.urgent
    :immediate => @repair_days.immediate
  }

  since_monday = (surveyed.weekday() - 1 + days) % 7
  moves = @weekends_off and urgency != :immediate and since_monday >= 5
  if moves { days + 7 - since_monday } else { days }
}

// Returns when a repair is due, allowing for weekends, or none if that's beyond the calendar's end.
pub fn Standard.deadline(self, surveyed: time.Date, urgency: Urgency) -> time.Date? {
  // The calendar ends on a Friday, so there's always a Monday to move to.
  claim (result is none) == (surveyed.plus_days(@repair_days.allowed(urgency)) is none)
  claim if result is some(deadline) {
    time.days_between(surveyed, deadline) == @days_to_repair(surveyed, urgency)
  }

  end = try surveyed.plus_days(@repair_days.allowed(urgency))
  if not @weekends_off or urgency == :immediate { return end }
  weekday_on_or_after(end)
}

fn weekday_on_or_after(date: time.Date) -> time.Date? {
  match date.weekday() {
    6 => date.plus_days(2)  // Saturday
    7 => date.plus_days(1)  // Sunday
    else => date
  }
}
