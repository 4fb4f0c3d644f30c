// Writes an assessment for people to read.
import time
import ./assessment { Assessment }
import ./findings { Finding }
import ./ids { DefectId }
import ./repairs { Repair }
import ./standard { Standard }
import ./stretch { Stretch }
import ./text_table { Column, section }
import ./units { Metres, Speed }

pub fn text_report(assessment: Assessment) -> Text {
  var report = summary(assessment)
  if assessment.previous_date is some(previous_date) {
    report += follow_up_summary(assessment, previous_date)
    report += defects_section(assessment, history_columns(assessment.repairs))
    report += cleared_section(assessment)
  } else {
    report += defects_section(assessment, [])
  }

  report += zones_section(assessment)
  report + unmeasured_section(assessment)
}

fn summary(assessment: Assessment) -> Text {
  line = assessment.line.stretch()
  passed = assessment.passed.sum(stretch => stretch.length())
  verdict = if assessment.is_passed() { "PASSED" } else { "NOT PASSED" }
  "Survey of {assessment.date}, {span(line)} m at {assessment.line.speed} km/h: {verdict}\n"
    + "{metres(passed)} of {metres(line.length())} m passed\n"
}

fn follow_up_summary(assessment: Assessment, previous_date: time.Date) -> Text {
  overdue = assessment.repairs.count(repair => repair.is_overdue_on(assessment.date))
  "{overdue.with_noun("repair", "repairs")} overdue\nFollows the survey of {previous_date}\n"
}

fn defects_section(assessment: Assessment, take history: List<Column>) -> Text {
  repairs = assessment.repairs
  var columns: List<Column> = [
    Column("id", repairs, repair => "{repair.id}"),
    Column("fault", repairs, repair => repair.defect.fault.name),
    Column("where (m)", repairs, repair => span(repair.defect.stretch)),
    Column("worst", repairs, repair => worst_text(repair.defect.worst, assessment.standard)),
    Column("allows", repairs, repair => speed_text(repair.defect.grade.speed)),
    Column("urgency", repairs, repair => repair.urgency.name),
    Column("repair by", repairs, repair => deadline_text(repair, assessment.date)),
  ]
  columns.append(history)

  // This goes last, since it may be blank or very long.
  columns.push(
    Column("coincides with", repairs, repair => id_list(assessment.ids_of(repair.coincides_with)))
  )
  section("Defects", columns)
}

fn history_columns(repairs: [Repair]) -> List<Column> {
  [
    Column("status", repairs, repair => repair.history.status.name),
    Column("first seen", repairs, repair => "{repair.history.first_seen}"),
    Column("continues", repairs, repair => continued_text(repair.history.continues), max_width: 30),
  ]
}

fn cleared_section(assessment: Assessment) -> Text {
  cleared = assessment.cleared
  section("Cleared defects", [
    Column("id", cleared, defect => "{defect.id}"),
    Column("fault", cleared, defect => defect.fault.name),
    Column("where (m)", cleared, defect => span(defect.stretch)),
  ])
}

fn zones_section(assessment: Assessment) -> Text {
  zones = assessment.zones
  section("Restriction zones", [
    Column("where (m)", zones, zone => span(zone.stretch)),
    Column("speed", zones, zone => speed_text(zone.speed)),
    Column("fix to lift", zones, zone => id_list(assessment.ids_of(zone.to_fix))),
  ])
}

fn unmeasured_section(assessment: Assessment) -> Text {
  gaps = assessment.unmeasured
  section("Unmeasured track", [
    Column("where (m)", gaps, gap => span(gap.stretch)),
    Column("not checked for", gaps, gap => gap.faults.map(fault => fault.name).join(", ")),
  ])
}

fn deadline_text(repair: Repair, today: time.Date) -> Text {
  mark = if repair.is_overdue_on(today) { " OVERDUE" } else { "" }
  "{repair.deadline}{mark}"
}

fn continued_text(ids: [DefectId]) -> Text {
  if ids.is_empty() { "none" } else { id_list(ids) }
}

fn worst_text(worst: Finding, standard: Standard) -> Text {
  sign = if worst.deviation > 0 { "+" } else { "" }
  size = "{sign}{worst.deviation.text().without_trailing_zeros()} mm"
  :twist(index) = worst.check else return "{size} at {metres(worst.at)}"
  "{size} over {metres(standard.twist_lengths[index])} m from {metres(worst.at)}"
}

fn id_list(ids: [DefectId]) -> Text { ids.map(id => "{id}").join(", ") }

fn speed_text(speed: Speed) -> Text {
  if speed == 0 { "CLOSED" } else { "{speed} km/h" }
}

fn span(stretch: Stretch) -> Text { "{metres(stretch.from)} to {metres(stretch.to)}" }

fn metres(distance: Metres) -> Text { distance.text().without_trailing_zeros() }
