// Turns measurements along a tram line into defects, repair deadlines and speed restrictions. This
// is all that other projects can see. Each name is described where it's defined, in src/.

pub module

import csv
import json
import ./src/assessment
import ./src/coverage
import ./src/defects
import ./src/design
import ./src/evidence
import ./src/findings
import ./src/following
import ./src/ids
import ./src/json_report as as_json
import ./src/previous
import ./src/readings_csv
import ./src/repairs
import ./src/standard
import ./src/stretch
import ./src/survey
import ./src/text_report as as_text
import ./src/units
import ./src/zones

// Reads a survey's readings, which have the columns that README.md lists.
pub fn read_csv(text: Str) -> List<Reading> fails csv.ParseError | csv.RecordError {
  readings_csv.read_csv(text)
}

// Reads what `json_report` wrote, for the next survey to follow.
pub fn read_report(text: Str) -> PreviousReport fails json.Error | IdError | OutOfIds {
  as_json.read_report(text)
}

// Judges a survey by the operator's tables, and follows the defects of any previous report.
pub fn assess(survey: Survey, standard: Standard, previous: PreviousReport? = none) -> Assessment
    fails LineTooFast | DeadlineTooLate | CantFollow | OutOfIds {
  claim same as assessment.assess

  assessment.assess(survey, standard, previous)
}

// Writes an assessment for people to read.
pub fn text_report(assessed: Assessment) -> Text { as_text.text_report(assessed) }

// Writes an assessment for other programs to read.
pub fn json_report(assessed: Assessment) -> Text { as_json.json_report(assessed) }

// The line and its readings.
pub type Line = design.Line
pub type Curve = design.Curve
pub type Direction = design.Direction
pub type Reading = survey.Reading
pub type Survey = survey.Survey

// The operator's tables.
pub type Standard = standard.Standard
pub type Band = standard.Band
pub type Limits = standard.Limits
pub type RepairDays = standard.RepairDays
pub type ZoneRules = standard.ZoneRules
pub type Fault = standard.Fault
pub type Check = standard.Check
pub type Urgency = standard.Urgency
pub type Grade = standard.Grade

// What the last survey found.
pub type PreviousReport = previous.PreviousReport
pub type EarlierDefect = previous.EarlierDefect

// The answers.
pub type Assessment = assessment.Assessment
pub type Clearance = assessment.Clearance
pub type Repair = repairs.Repair
pub type Defect = defects.Defect
pub type DefectId = ids.DefectId
pub type History = following.History
pub type Status = following.Status
pub type Finding = findings.Finding
pub type Zone = zones.Zone
pub type Unmeasured = coverage.Unmeasured
pub type Stretch = stretch.Stretch

// Only claims use this.
pub type Observation = evidence.Observation

// Why a survey or a previous report is refused.
pub type SurveyError = survey.SurveyError
pub type LineTooFast = assessment.LineTooFast
pub type DeadlineTooLate = repairs.DeadlineTooLate
pub type CantFollow = previous.CantFollow
pub type IdError = previous.IdError
pub type OutOfIds = ids.OutOfIds

// Units.
pub type Metres = units.Metres
pub type Position = units.Position
pub type Distance = units.Distance
pub type Length = units.Length
pub type Millimetres = units.Millimetres
pub type Measurement = units.Measurement
pub type Allowance = units.Allowance
pub type Deviation = units.Deviation
pub type Speed = units.Speed
pub type Days = standard.Days
