// Writes an assessment for other programs to read, and reads it back for the next survey. These
// records are the report's layout.
import json { Json }
import time
import ./assessment { Assessment }
import ./ids { DefectId, first_id }
import ./previous { EarlierDefect, PreviousReport }
import ./repairs { Repair }
import ./standard { Fault, Urgency }
import ./stretch { Stretch }
import ./units { Deviation, Length, Metres, Position, Speed }

data Report is Json {
  date: time.Date,
  is_passed: Bool,
  defects: List<DefectEntry>,
  zones: List<ZoneEntry>,
  unmeasured: List<UnmeasuredEntry>,
  passed: List<PassedEntry>,
}

data DefectEntry {
  id: DefectId,
  fault: Fault,
  from_m: Position,
  to_m: Position,
  worst_mm: Deviation,
  worst_at_m: Position,
  twist_length_m: Length?,
  speed_kmh: Speed,
  urgency: Urgency,
  deadline: time.Date,
  coincides_with: List<DefectId>,
}
  where from_m < to_m, "must start before it ends",
    (twist_length_m is not none) == (fault == :twist),
    "must have a twist_length_m if it's a twist, and not otherwise"

data ZoneEntry { from_m: Metres, to_m: Metres, speed_kmh: Speed, fix_to_lift: List<DefectId> }
data UnmeasuredEntry { from_m: Metres, to_m: Metres, faults: List<Fault> }
data PassedEntry { from_m: Metres, to_m: Metres }

pub fn json_report(assessment: Assessment) -> Text {
  report = Report {
    date: assessment.date,
    is_passed: assessment.is_passed(),
    defects: assessment.repairs.map(repair => defect_entry(repair, assessment)),
    zones: assessment.zones.map(zone => ZoneEntry {
      from_m: zone.stretch.from,
      to_m: zone.stretch.to,
      speed_kmh: zone.speed,
      fix_to_lift: assessment.ids_of(zone.to_fix),
    }),
    unmeasured: assessment.unmeasured.map(entry => UnmeasuredEntry {
      from_m: entry.stretch.from,
      to_m: entry.stretch.to,
      faults: entry.faults,
    }),
    passed: assessment.passed.map(stretch => PassedEntry {
      from_m: stretch.from,
      to_m: stretch.to,
    }),
  }

  "{json.encode(report)}\n"
}

fn defect_entry(repair: Repair, assessment: Assessment) -> DefectEntry {
  defect = repair.defect
  DefectEntry {
    id: repair.id,
    fault: defect.fault,
    from_m: defect.stretch.from,
    to_m: defect.stretch.to,
    worst_mm: defect.worst.deviation,
    worst_at_m: defect.worst.at,
    twist_length_m: if defect.worst.check is :twist(which) {
      assessment.standard.twist_lengths[which]
    } else {
      none
    },
    speed_kmh: defect.grade.speed,
    urgency: repair.urgency,
    deadline: repair.deadline,
    coincides_with: assessment.ids_of(repair.coincides_with),
  }
}

pub fn read_report(text: Str) -> PreviousReport {
  report = json.decode_strict<Report>(text)
  defects = report.defects.map(entry => EarlierDefect {
    id: entry.id,
    fault: entry.fault,
    stretch: Stretch { from: entry.from_m, to: entry.to_m },
    worst: entry.worst_mm,
    worst_at: entry.worst_at_m,
    twist_length: entry.twist_length_m,
    deadline: entry.deadline,
    first_seen: report.date,
  })

  next_id = id_after(defects)
  PreviousReport(report.date, defects, next_id)
}

fn id_after(defects: [EarlierDefect]) -> DefectId {
  highest = defects.max_by(defect => defect.id) else return first_id
  highest.id.next()
}
