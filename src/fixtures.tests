// Sample values and helpers that the tests share.
import time
import ./defects { Defect }
import ./design { Line }
import ./findings { Finding }
import ./following { History }
import ./ids { DefectId }
import ./previous { EarlierDefect, PreviousReport }
import ./standard { Band, Fault, Grade, Limits, RepairDays, Standard, ZoneRules }
import ./stretch { Stretch }
import ./survey { Reading, Survey }
import ./units { Allowance, Measurement, Metres, Position }

pub fn between(from: Position, to: Position) -> Stretch { Stretch { from, to } }

pub fn date(text: Str) -> time.Date { time.Date.read(text) else panic("a test's date is valid") }

// Each check has a different limit, so that a test notices if two are swapped.
fn limits(gauge: Allowance) -> Limits {
  Limits {
    wide_gauge: gauge,
    tight_gauge: gauge - 5,
    cant: gauge + 1,
    top: gauge + 2,
    alignment: gauge + 3,
    twist: [gauge - 2, gauge + 4],
  }
}

pub fn sample_standard() -> Standard {
  Standard {
    max_spacing: 1,
    twist_lengths: [2, 4.5],
    tolerances: limits(10),
    bands: [
      Band { speed: 50, urgency: :routine, limits: limits(15) },
      Band { speed: 30, urgency: :priority, limits: limits(20) },
      Band { speed: 10, urgency: :urgent, limits: limits(30) },
    ],
    repair_days: RepairDays { routine: 90, priority: 28, urgent: 7, immediate: 0 },
    zones: ZoneRules { margin: 3, sign_interval: 5, shortest: 15 },
  }
}

pub fn with_weekends_off(standard: Standard) -> Standard {
  Standard { ..standard, weekends_off: true }
}

pub fn survey_date() -> time.Date { date("2027-01-05") }

pub fn straight_line(to: Position) -> Line {
  Line { from: 0, to, speed: 50, gauge: 1435, chord: 10 }
}

pub fn perfect(at: Position) -> Reading { Reading { at, gauge: 1435, cant: 0, top: 0, versine: 0 } }

pub fn canted(at: Position, cant: Measurement) -> Reading { Reading { ..perfect(at), cant } }

// Returns a perfect reading at every metre from 0 to `last`, so that each index is a position.
pub fn perfect_readings(last: Int) -> List<Reading> {
  List.filled_by(last + 1, metre => perfect(Metres(metre)))
}

pub fn survey_of(line_length: Position, take readings: List<Reading>) -> Survey {
  Survey(straight_line(line_length), survey_date(), readings)
}

// Makes a defect for tests that don't look at its worst reading.
pub fn defect(fault: Fault, stretch: Stretch, grade: Grade) -> Defect {
  worst = Finding { check: :top, at: stretch.from, deviation: 99, grade, stretch }
  Defect { fault, stretch, grade, worst }
}

pub fn id(number: Int) -> DefectId { DefectId { number } }

// Makes a defect of wide gauge, which the sample standard holds to 30 km/h.
pub fn earlier_defect(number: Int, from: Position, to: Position) -> EarlierDefect {
  EarlierDefect {
    id: id(number),
    fault: :gauge,
    stretch: between(from, to),
    worst: 18,
    worst_at: from,
    twist_length: none,
    deadline: date("2027-01-29"),
    first_seen: date("2027-01-01"),
  }
}

// Makes a report from a chain that has used the ids up to D19.
pub fn report_of(take defects: List<EarlierDefect>) -> PreviousReport {
  PreviousReport(date("2027-01-01"), defects, id(20))
}

// Makes the history of a defect that continues those with these numbers, and is new if there are
// none. It has no earlier deadline to keep.
pub fn continuing(numbers: [Int]) -> History {
  History {
    status: if numbers.is_empty() { :new } else { :repeat },
    first_seen: survey_date(),
    continues: numbers.map(id),
    earlier_deadline: none,
  }
}

// Returns the indexes of the defects with these ids, or with these spellings of ids. It's only for
// a first survey, which numbers its defects in order from D1.
pub fn first_survey_indexes<T: Shown>(ids: [T]) -> List<Size> {
  ids.map(id => Size(("{id}".strip_prefix("D")?.to_int() else panic("{id} isn't an id")) - 1))
}

// Returns the reason that `read` gives for refusing its input.
pub fn refusal<T, E: Shown>(read: fn() -> T fails E) -> Text {
  _ = read() catch e { return "{e}" }
  panic("the input was accepted")
}

// Returns the rows of one of a text report's tables, without its headings.
pub fn rows_under(title: Str, report: Str) -> List<Text> {
  if report.contains("\n{title}: none\n") { return [] }
  rest = report.cut_text("\n{title}\n").1 else panic("the report has no {title}")
  rest.cut_text("\n\n").0.lines()[1..].map(row => "{row}")
}
