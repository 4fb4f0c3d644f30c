// The readings that were taken along a line, and the rules that they have to meet.
import csv
import time
import ./design { Line }
import ./standard { Fault }
import ./units { Measurement, Position }

// What was measured at one position. A value is none if its instrument gave nothing.
pub data Reading {
  at: Position,
  gauge: Measurement?,  // The spacing of the rails.
  cant: Measurement?,   // How far the left rail is above the right.
  top: Measurement?,    // How far the track is above its designed level.
  versine: Measurement?,
}

pub Reading is csv.Csv {
  at as "position_m"
  gauge as "gauge_mm"
  cant as "cant_mm"
  top as "top_mm"
  versine as "versine_mm"
}

// Returns the value in which a fault would show.
pub fn Reading.value_for(self, fault: Fault) -> Measurement? {
  match fault {
    :gauge => @gauge
    :cant | :twist => @cant
    :top => @top
    :alignment => @versine
  }
}

// One run of measurements along a line.
pub type Survey {
  pub readonly line: Line,
  pub readonly date: time.Date,
  pub readonly readings: List<Reading>,
}
  claim every reading in @readings { @line.from <= reading.at <= @line.to }
  claim every later in 0..@readings.size {
    every earlier in 0..later { @readings[earlier].at < @readings[later].at }
  }

pub type SurveyError = off_the_line(Position) | measured_twice(Position)

pub SurveyError is Shown {
  fn text(self) -> Text {
    match self {
      :off_the_line(at) => "the reading at {at} m isn't on the line"
      :measured_twice(at) => "there are two readings at {at} m"
    }
  }
}

// The readings may be in any order, since a line can be measured from either end.
pub fn Survey.new(take line: Line, date: time.Date, take readings: List<Reading>) -> Survey
    fails SurveyError {
  claim if succeeds { is_permutation(result.readings, old readings) }
  claim if succeeds { result.line == old line and result.date == date }

  // It refuses only a reading that's off the line, or a second one at the same position.
  claim if fails {
    any reading in old readings {
      not (old line).from <= reading.at <= (old line).to
        or (old readings).count(other => other.at == reading.at) > 1
    }
  }

  readings.sort_by(reading => reading.at)
  for index, reading in readings {
    if not line.from <= reading.at <= line.to { fail SurveyError.off_the_line(reading.at) }
    if index > 0 and readings[index - 1].at == reading.at {
      fail SurveyError.measured_twice(reading.at)
    }
  }

  Survey { line, date, readings }
}
