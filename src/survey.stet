import csv
import time
import ./design { Line }
import ./standard { Fault }
import ./units { Measurement, Position }

// What was measured at one position. A value is none if its instrument gave nothing.
pub data Reading {
  at: Position,
  gauge: Measurement?,  // The spacing of the rails.
  cant: Measurement?,   // How far the left rail is above the right.
  top: Measurement?,    // How far the track is above its designed level.
  versine: Measurement?,
}

Reading is csv.Csv {
  at as "position_m"
  gauge as "gauge_mm"
  cant as "cant_mm"
  top as "top_mm"
  versine as "versine_mm"
}

pub fn read_csv(text: Str) -> List<Reading> {
  check_one_line_each(text)
  renamed = without_repeated_names(text)
  csv.decode<Reading>(renamed else text, ',', csv.RecordOptions { trim_cells: true })
}

const padding = ascii_set(" \t")  // This is what `trim_cells` takes off a name.

// The decoder lets columns share only a blank name, so this blanks the repeats among those that are
// ignored. Returns none if there aren't any.
fn without_repeated_names(text: Str) -> Text? {
  var header = csv.reader(text, ',')
  if not header.next() { return none }

  real_names = csv.column_names<Reading>()
  var seen = Set<Text>(), changes = List<csv.Change>()
  for column, cell in header.row {
    name = cell.trim_chars(padding)
    if seen.has(name) and not cell.is_empty() {
      if real_names.has(name) {
        fail csv.ParseError { line: header.line, kind: :duplicate_column }
      }

      changes.push(:set(header.row_number, column, ""))
    }

    seen.add(name)
  }

  if changes.is_empty() { return none }
  csv.with_changes(text, csv.Writer.for_programs(','), changes) catch csv.MissingRow(_) {
    panic("the header was just read")
  }
}

// CSV lets a quoted cell run over several lines, so two ditto marks would make a note of the rows
// between them. What isn't CSV at all is left for the decoder to refuse.
fn check_one_line_each(text: Str) {
  if not text.has('"') { return }

  var rows = csv.reader(text, ',')
  while rows.next() catch _ { false } {
    index = rows.row.find_where(cell => cell.has('\n') or cell.has('\r')) else continue
    fail csv.RecordError {
      column: "column {index + 1}",
      line: rows.line,
      message: "has a line break, which could hide a row",
    }
  }
}

// Returns the value in which a fault would show.
pub fn Reading.value_for(self, fault: Fault) -> Measurement? {
  match fault {
    :gauge => @gauge
    :cant | :twist => @cant
    :top => @top
    :alignment => @versine
  }
}

// One run of measurements along a line.
pub type Survey {
  pub readonly line: Line,
  pub readonly date: time.Date,
  pub readonly readings: List<Reading>,
}
  claim every reading in @readings { @line.from <= reading.at <= @line.to }
  claim every later in 0..@readings.size {
    every earlier in 0..later { @readings[earlier].at < @readings[later].at }
  }

pub type SurveyError = off_the_line(Position) | measured_twice(Position)

pub SurveyError is Shown {
  fn text(self) -> Text {
    match self {
      :off_the_line(at) => "the reading at {at} m isn't on the line"
      :measured_twice(at) => "there are two readings at {at} m"
    }
  }
}

// The readings may be in any order, since a line can be measured from either end.
pub fn Survey.new(take line: Line, date: time.Date, take readings: List<Reading>) -> Survey
    fails SurveyError {
  claim if succeeds { is_permutation(result.readings, old readings) }
  claim if succeeds { result.line == old line and result.date == date }

  // It refuses only a reading that's off the line, or a second one at the same position.
  claim if fails {
    any reading in old readings {
      not (old line).from <= reading.at <= (old line).to
        or (old readings).count(other => other.at == reading.at) > 1
    }
  }

  readings.sort_by(reading => reading.at)
  for index, reading in readings {
    if not line.from <= reading.at <= line.to { fail SurveyError.off_the_line(reading.at) }
    if index > 0 and readings[index - 1].at == reading.at {
      fail SurveyError.measured_twice(reading.at)
    }
  }

  Survey { line, date, readings }
}
