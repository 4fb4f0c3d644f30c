// Writes an assessment for people to read.
import unicode
import ./assessment { Assessment }
import ./findings { Finding }
import ./following { History }
import ./ids { DefectId }
import ./repairs { Repair }
import ./standard { Standard }
import ./stretch { Stretch }
import ./units { Metres, Speed }

const max_aligned_list = 30  // A longer `continues` list doesn't widen its column.

pub fn text_report(assessment: Assessment) -> Text {
  line = assessment.line.stretch()
  passed = assessment.passed.sum(stretch => stretch.length())
  verdict = if assessment.is_passed() { "PASSED" } else { "NOT PASSED" }
  var report =
    "Survey of {assessment.date}, {span(line)} m at {assessment.line.speed} km/h: {verdict}\n"
  report += "{metres(passed)} of {metres(line.length())} m passed\n"

  if assessment.previous_date is some(previous_date) {
    overdue = assessment.repairs.count(repair => repair.is_overdue_on(assessment.date))
    report += "{overdue.with_noun("repair", "repairs")} overdue\n"
    report += "Follows the survey of {previous_date}\n"
  }

  report += defects_section(assessment)
  if assessment.previous_date is not none {
    report += section(
      "Cleared defects",
      ["id", "fault", "where (m)"],
      assessment.cleared.map(defect => ["{defect.id}", defect.fault.name, span(defect.stretch)]),
    )
  }

  report += section(
    "Restriction zones",
    ["where (m)", "speed", "fix to lift"],
    assessment.zones.map(zone => [
      span(zone.stretch),
      speed_text(zone.speed),
      id_list(assessment.ids_of(zone.to_fix)),
    ]),
  )
  report
    + section(
      "Unmeasured track",
      ["where (m)", "not checked for"],
      assessment.unmeasured.map(entry => [
        span(entry.stretch),
        entry.faults.map(fault => fault.name).join(", "),
      ]),
    )
}

fn section(title: Str, take headings: List<Text>, take rows: List<List<Text>>) -> Text {
  if rows.is_empty() { return "\n{title}: none\n" }
  rows.insert(0, headings)
  "\n{title}\n{unicode.format_table(rows, [])}"
}

fn defects_section(assessment: Assessment) -> Text {
  var headings: List<Text> = ["id", "fault", "where (m)", "worst", "allows", "urgency", "repair by"]
  var rows = assessment.repairs.map(repair => repair_row(repair, assessment))
  if assessment.previous_date is none {
    return section("Defects", headings + ["coincides with"], rows)
  }

  headings += ["status", "first seen", "continues", "coincides with"]
  sizes = rows.map(row => row[row.size - 2].size)
  if sizes.any(size => size > max_aligned_list) {
    width = max(sizes.filter(size => size <= max_aligned_list).max() else 0, "continues".size)
    join_last_cells(edit headings, width)
    for edit row in rows { join_last_cells(edit row, width) }
  }

  section("Defects", headings, rows)
}

// A table pads every cell but a row's last to the widest in its column. As one cell, these two can
// be lined up at a width that the first may overrun.
fn join_last_cells(edit row: List<Text>, width: Int) {
  last = row.remove(row.size - 1)
  edit joined = row[row.size - 1]
  if not last.is_empty() { joined = "{joined.pad_end(width)}  {last}" }
}

fn repair_row(repair: Repair, assessment: Assessment) -> List<Text> {
  defect = repair.defect
  mark = if repair.is_overdue_on(assessment.date) { " OVERDUE" } else { "" }
  var row: List<Text> = [
    "{repair.id}",
    defect.fault.name,
    span(defect.stretch),
    worst_text(defect.worst, assessment.standard),
    speed_text(defect.grade.speed),
    repair.urgency.name,
    "{repair.deadline}{mark}",
    id_list(assessment.ids_of(repair.coincides_with)),
  ]
  if assessment.previous_date is none { return row }

  // The last cell may be blank, so it stays last.
  last = row.split_off(row.size - 1)
  row + history_cells(repair.history) + last
}

fn history_cells(history: History) -> List<Text> {
  continues: Text = if history.continues.is_empty() { "none" } else { id_list(history.continues) }
  [history.status.name, "{history.first_seen}", continues]
}

fn worst_text(worst: Finding, standard: Standard) -> Text {
  sign = if worst.deviation > 0 { "+" } else { "" }
  size = "{sign}{worst.deviation.text().without_trailing_zeros()} mm"
  :twist(index) = worst.check else return "{size} at {metres(worst.at)}"
  "{size} over {metres(standard.twist_lengths[index])} m from {metres(worst.at)}"
}

fn id_list(ids: [DefectId]) -> Text { ids.map(id => "{id}").join(", ") }

fn speed_text(speed: Speed) -> Text {
  if speed == 0 { "CLOSED" } else { "{speed} km/h" }
}

fn span(stretch: Stretch) -> Text { "{metres(stretch.from)} to {metres(stretch.to)}" }

fn metres(distance: Metres) -> Text { distance.text().without_trailing_zeros() }
