import cli
import io
import json { Json }
import system
import time
import trambands {
  Line, PreviousReport, Reading, Standard, Survey, assess, json_report, read_csv, read_report,
  text_report,
}

// Finds a tram line's defects, repair deadlines and speed restrictions. Exits with 0 if the whole
// line is passed, 1 if it isn't, 2 for bad input, and 3 if the report couldn't be written.
data Options {
  readings: cli.File,   // the measurements, as CSV
  line: cli.File,       // the line's design, as JSON
  standard: cli.File,   // the operator's tables, as JSON
  date: time.Date,      // the day of the survey, from which deadlines count
  previous: cli.File?,  // the last survey's JSON report, whose defects are followed
  wants_json: Bool,     // write the report as JSON
}

Options is cli.Cli {
  readings as "READINGS"
  line as "--line FILE"
  standard as "--standard FILE"
  date as "--date YYYY-MM-DD"
  previous as "--previous FILE"
  wants_json as "--json"
}

type BadInput { message: Text }

fn read_text(file: cli.File) -> Text {
  io.read_text(file.path()) catch e { fail BadInput { message: "{e.unquoted()}" } }
}

// This is strict, since a misspelled field that's skipped would leave out a curve or its cant.
fn read_json<T: Json + Owned>(file: cli.File) -> T {
  text = read_text(file)
  json.decode_strict<T>(text) catch e { fail BadInput { message: "{file.path()}: {e}" } }
}

fn read_readings(file: cli.File) -> List<Reading> {
  text = read_text(file)
  read_csv(text) catch e { fail BadInput { message: "{file.path()}: {e}" } }
}

fn read_previous(file: cli.File) -> PreviousReport {
  text = read_text(file)
  read_report(text) catch e {
    fail BadInput { message: "{file.path()} isn't a usable JSON report: {e}" }
  }
}

data Outcome { report: Text, is_passed: Bool }

fn run(options: Options) -> Outcome {
  line = read_json<Line>(options.line)
  standard = read_json<Standard>(options.standard)
  readings = read_readings(options.readings)
  previous = options.previous.map(file => read_previous(file))
  assessment = assess(Survey(line, options.date, readings), standard, previous) catch e {
    fail BadInput { message: "{e}" }
  }

  report = if options.wants_json { json_report(assessment) } else { text_report(assessment) }
  Outcome { report, is_passed: assessment.is_passed() }
}

fn main() -> u8 {
  options = cli.read<Options>("trambands", reject_repeats: true) catch e { return cli.report(e) }
  outcome = run(options) catch e {
    return io.report(2, "trambands: {system.unquoted_line(e.message)}")
  }

  io.write_stdout(outcome.report) catch e {
    return io.report(3, "trambands: the report is incomplete: {e}")
  }

  if outcome.is_passed { 0 } else { 1 }
}
