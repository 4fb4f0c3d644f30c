// Writes an assessment for other programs to read, and reads it back for the next survey. These
// records are the report's layout. The optional fields that end them are written only when a survey
// follows a previous report.
import json { Json }
import time
import ./assessment { Assessment }
import ./following { Status }
import ./ids { DefectId, first_id }
import ./previous { EarlierDefect, PreviousReport, check_ids }
import ./repairs { Repair }
import ./standard { Fault, Urgency }
import ./stretch { Stretch }
import ./units { Deviation, Length, Metres, Position, Speed }

data Report is Json {
  date: time.Date,
  is_passed: Bool,
  defects: List<DefectEntry>,
  zones: List<ZoneEntry>,
  unmeasured: List<UnmeasuredEntry>,
  passed: List<PassedEntry>,
  next_id: DefectId? = none,
  cleared: List<ClearedEntry>? = none,
}
  // Guessing at one that's missing could reuse an id, or make an old defect look younger.
  where (cleared is none) == (next_id is none)
      and defects.all(entry => entry.has_fields_for(next_id is not none)),
    "must have all the fields that --previous adds, or none of them"

data DefectEntry {
  id: DefectId,
  fault: Fault,
  from_m: Position,
  to_m: Position,
  worst_mm: Deviation,
  worst_at_m: Position,
  twist_length_m: Length?,
  speed_kmh: Speed,
  urgency: Urgency,
  deadline: time.Date,
  coincides_with: List<DefectId>,
  status: Status? = none,
  first_seen: time.Date? = none,
  is_overdue: Bool? = none,
  continues: List<DefectId>? = none,
}
  where from_m < to_m, "must start before it ends",
    (twist_length_m is not none) == (fault == :twist),
    "must have a twist_length_m if it's a twist, and not otherwise"

fn DefectEntry.has_fields_for(self, is_follow_up: Bool) -> Bool {
  [@status is none, @first_seen is none, @is_overdue is none, @continues is none].all(
    is_missing => is_missing != is_follow_up
  )
}

data ZoneEntry { from_m: Metres, to_m: Metres, speed_kmh: Speed, fix_to_lift: List<DefectId> }
data UnmeasuredEntry { from_m: Metres, to_m: Metres, faults: List<Fault> }
data PassedEntry { from_m: Metres, to_m: Metres }

data ClearedEntry { id: DefectId, fault: Fault, from_m: Metres, to_m: Metres }
  where from_m < to_m, "must start before it ends"

pub fn json_report(assessment: Assessment) -> Text {
  repairs = assessment.repairs
  report = if assessment.previous_date is none {
    report_with(assessment, repairs.map(repair => defect_entry(repair, assessment)))
  } else {
    report_with(
      assessment,
      repairs.map(repair => entry_with_history(repair, assessment)),
      next_id: assessment.next_id,
      cleared: assessment.cleared.map(cleared_entry),
    )
  }

  "{json.encode(report)}\n"
}

fn report_with(
  assessment: Assessment,
  take defects: List<DefectEntry>,
  next_id: DefectId? = none,
  take cleared: List<ClearedEntry>? = none,
) -> Report {
  Report {
    date: assessment.date,
    is_passed: assessment.is_passed(),
    defects,
    zones: assessment.zones.map(zone => ZoneEntry {
      from_m: zone.stretch.from,
      to_m: zone.stretch.to,
      speed_kmh: zone.speed,
      fix_to_lift: assessment.ids_of(zone.to_fix),
    }),
    unmeasured: assessment.unmeasured.map(entry => UnmeasuredEntry {
      from_m: entry.stretch.from,
      to_m: entry.stretch.to,
      faults: entry.faults,
    }),
    passed: assessment.passed.map(stretch => PassedEntry {
      from_m: stretch.from,
      to_m: stretch.to,
    }),
    next_id,
    cleared,
  }
}

fn defect_entry(repair: Repair, assessment: Assessment) -> DefectEntry {
  defect = repair.defect
  DefectEntry {
    id: repair.id,
    fault: defect.fault,
    from_m: defect.stretch.from,
    to_m: defect.stretch.to,
    worst_mm: defect.worst.deviation,
    worst_at_m: defect.worst.at,
    twist_length_m: if defect.worst.check is :twist(which) {
      assessment.standard.twist_lengths[which]
    } else {
      none
    },
    speed_kmh: defect.grade.speed,
    urgency: repair.urgency,
    deadline: repair.deadline,
    coincides_with: assessment.ids_of(repair.coincides_with),
  }
}

fn entry_with_history(repair: Repair, assessment: Assessment) -> DefectEntry {
  DefectEntry {
    ..defect_entry(repair, assessment),
    status: repair.history.status,
    first_seen: repair.history.first_seen,
    is_overdue: repair.is_overdue_on(assessment.date),
    continues: repair.history.continues,
  }
}

fn cleared_entry(defect: EarlierDefect) -> ClearedEntry {
  ClearedEntry {
    id: defect.id,
    fault: defect.fault,
    from_m: defect.stretch.from,
    to_m: defect.stretch.to,
  }
}

pub fn read_report(text: Str) -> PreviousReport {
  report = json.decode_strict<Report>(text)
  defects = report.defects.map(entry => EarlierDefect {
    id: entry.id,
    fault: entry.fault,
    stretch: Stretch { from: entry.from_m, to: entry.to_m },
    worst: entry.worst_mm,
    worst_at: entry.worst_at_m,
    twist_length: entry.twist_length_m,
    deadline: entry.deadline,
    first_seen: entry.first_seen else report.date,
  })

  next_id = report.next_id else id_after(defects)
  check_all_ids(report, next_id)
  PreviousReport(report.date, defects, next_id)
}

// An id that was cleared, or joined into another defect, mustn't be issued again either.
fn check_all_ids(report: Report, next_id: DefectId) {
  cleared = report.cleared else return
  check_ids(report.defects.map(entry => entry.id) + cleared.map(entry => entry.id), next_id)
  for entry in report.defects {
    if entry.continues is some(ids) { check_ids(ids, next_id) }
  }
}

fn id_after(defects: [EarlierDefect]) -> DefectId {
  highest = defects.max_by(defect => defect.id) else return first_id
  highest.id.next()
}
