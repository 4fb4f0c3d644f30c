// What the last survey's report says that the next survey needs to know.
import time
import ./ids { DefectId, are_unique, first_id }
import ./standard { Fault }
import ./stretch { Stretch }
import ./survey { Survey }
import ./units { Deviation, Length, Position }

pub data EarlierDefect {
  id: DefectId,
  fault: Fault,
  stretch: Stretch,
  worst: Deviation,
  worst_at: Position,
  twist_length: Length?,  // This isn't an index, since the standard may have changed.
  deadline: time.Date,
  first_seen: time.Date,
}

pub type PreviousReport {
  pub readonly date: time.Date,
  pub readonly defects: List<EarlierDefect>,
  pub readonly next_id: DefectId,  // No report in the chain has used this id, or any above it.
}
  claim every defect in @defects { defect.id < @next_id }
  claim every later in 0..@defects.size {
    every earlier in 0..later { @defects[earlier].id != @defects[later].id }
  }

pub type IdError = repeated(DefectId) | not_below_next(id: DefectId, next_id: DefectId)

pub IdError is Shown {
  fn text(self) -> Text {
    match self {
      :repeated(id) => "two defects have the id {id}"
      :not_below_next(id, next_id) => "next_id is {next_id}, which isn't above {id}"
    }
  }
}

pub fn check_ids(ids: [DefectId], next_id: DefectId) {
  claim succeeds == (are_unique(ids) and every id in ids { id < next_id })

  var seen = Set<DefectId>()
  for index, id in ids {
    invariant every other: DefectId { seen.has(other) == ids[..index].has(other) }

    if seen.has(id) { fail IdError.repeated(id) }
    if id >= next_id { fail IdError.not_below_next(id, next_id) }
    seen.add(id)
  }
}

pub fn PreviousReport.new(
  date: time.Date,
  take defects: List<EarlierDefect>,
  next_id: DefectId,
) -> PreviousReport fails IdError {
  check_ids(defects.map(defect => defect.id), next_id)
  PreviousReport { date, defects, next_id }
}

pub fn earlier_defects(previous: PreviousReport?) -> [EarlierDefect] {
  if previous is some(report) { report.defects } else { [] }
}

pub fn first_unused_id(previous: PreviousReport?) -> DefectId { previous?.next_id else first_id }

// Why a survey can't follow a report.
pub type CantFollow =
  | dated_later(time.Date)
  | off_the_line(DefectId)
  | within_tolerances(DefectId)
  | no_twist_length(id: DefectId, length: Length)

pub CantFollow is Shown {
  fn text(self) -> Text {
    match self {
      :dated_later(date) => "the previous report is dated {date}, which is after this survey"
      :off_the_line(id) => "the previous report's {id} isn't wholly on the line"
      :within_tolerances(id) =>
        "the previous report's {id} has to be carried, but it's within the standard's tolerances"
      :no_twist_length(id, length) =>
        "the previous report's {id} has to be carried, but the standard lacks its twist length "
          + "of {length} m"
    }
  }
}

pub spec fn PreviousReport.fits(self, survey: Survey) -> Bool {
  @date <= survey.date
    and every defect in @defects { survey.line.stretch().contains(defect.stretch) }
}

pub fn check_fits(report: PreviousReport, survey: Survey) {
  claim succeeds == report.fits(survey)

  if report.date > survey.date { fail CantFollow.dated_later(report.date) }
  for defect in report.defects {
    if not survey.line.stretch().contains(defect.stretch) {
      fail CantFollow.off_the_line(defect.id)
    }
  }
}
