// Writes an assessment for people to read.
import unicode
import ./assessment { Assessment }
import ./findings { Finding }
import ./ids { DefectId }
import ./repairs { Repair }
import ./standard { Standard }
import ./stretch { Stretch }
import ./units { Metres, Speed }

pub fn text_report(assessment: Assessment) -> Text {
  line = assessment.line.stretch()
  passed = assessment.passed.sum(stretch => stretch.length())
  verdict = if assessment.is_passed() { "PASSED" } else { "NOT PASSED" }
  var report =
    "Survey of {assessment.date}, {span(line)} m at {assessment.line.speed} km/h: {verdict}\n"
  report += "{metres(passed)} of {metres(line.length())} m passed\n"

  report += section(
    "Defects",
    ["id", "fault", "where (m)", "worst", "allows", "urgency", "repair by", "coincides with"],
    List.filled_by(
      assessment.repairs.size,
      index => repair_row(index, assessment.repairs[index], assessment.standard),
    ),
  )
  report += section(
    "Restriction zones",
    ["where (m)", "speed", "fix to lift"],
    assessment.zones.map(zone => [
      span(zone.stretch),
      speed_text(zone.speed),
      id_list(zone.to_fix),
    ]),
  )
  report
    + section(
      "Unmeasured track",
      ["where (m)", "not checked for"],
      assessment.unmeasured.map(entry => [
        span(entry.stretch),
        entry.faults.map(fault => fault.name).join(", "),
      ]),
    )
}

// The name by which reports refer to the defect at an index.
pub fn defect_id(index: Size) -> DefectId { DefectId { number: index + 1 } }

fn section(title: Str, take headings: List<Text>, take rows: List<List<Text>>) -> Text {
  if rows.is_empty() { return "\n{title}: none\n" }
  rows.insert(0, headings)
  "\n{title}\n{unicode.format_table(rows, [])}"
}

fn repair_row(index: Size, repair: Repair, standard: Standard) -> List<Text> {
  defect = repair.defect
  [
    "{defect_id(index)}",
    defect.fault.name,
    span(defect.stretch),
    worst_text(defect.worst, standard),
    speed_text(defect.grade.speed),
    repair.urgency.name,
    "{repair.deadline}",
    id_list(repair.coincides_with),
  ]
}

fn worst_text(worst: Finding, standard: Standard) -> Text {
  sign = if worst.deviation > 0 { "+" } else { "" }
  size = "{sign}{worst.deviation.text().without_trailing_zeros()} mm"
  :twist(index) = worst.check else return "{size} at {metres(worst.at)}"
  "{size} over {metres(standard.twist_lengths[index])} m from {metres(worst.at)}"
}

fn id_list(indexes: [Size]) -> Text { indexes.map(index => "{defect_id(index)}").join(", ") }

fn speed_text(speed: Speed) -> Text {
  if speed == 0 { "CLOSED" } else { "{speed} km/h" }
}

fn span(stretch: Stretch) -> Text { "{metres(stretch.from)} to {metres(stretch.to)}" }

fn metres(distance: Metres) -> Text { distance.text().without_trailing_zeros() }
