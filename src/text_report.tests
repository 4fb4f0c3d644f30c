import ./assessment { assess }
import ./fixtures {
  between, canted, date, earlier_defect, first_survey_indexes, id, perfect_readings, report_of,
  rows_under, sample_standard, straight_line, survey_of,
}
import ./previous { EarlierDefect, PreviousReport }
import ./random_survey { random_survey }
import ./survey { Survey }
import ./units { Millimetres }

// Returns the cells of each row under a title. Columns are at least two spaces apart.
fn cells_under(title: Str, report: Str) -> List<List<Text>> {
  rows_under(title, report).map(row => items_in(row, "  "))
}

fn items_in(text: Str, separator: Str) -> List<Text> {
  text.split_text(separator).map(item => Text(item.trim())).filter(item => not item.is_empty())
}

fn numbers_in(text: Str) -> List<F64> { text.words().filter_map(word => word.to_float()) }

fn stretch_in(cell: Str) -> Stretch {
  [from, to] =
    cell.split_text(" to ").filter_map(end => Metres.read(end)) else panic("{cell} isn't a stretch")
  between(from, to)
}

fn speed_in(cell: Str) -> Int? {
  if cell == "CLOSED" { 0 } else { cell.strip_suffix(" km/h")?.to_int() }
}

test "the report reads back as the assessment" (seed: u32) {
  (survey, standard) = random_survey(seed)
  assessment = assess(survey, standard, none)
  report = text_report(assessment)

  line = survey.line
  passed = assessment.passed.sum(stretch => stretch.to - stretch.from)
  expect report.lines()[0]
    .ends_with(if assessment.is_passed() { ": PASSED" } else { ": NOT PASSED" })
  expect numbers_in(report.lines()[0]) == [F64(line.from), F64(line.to), F64(line.speed)]
  expect numbers_in(report.lines()[1]) == [F64(passed), F64(line.to - line.from)]

  expect cells_under("Restriction zones", report).map(
    row => (stretch_in(row[0]), speed_in(row[1]), first_survey_indexes(items_in(row[2], ",")))
  ) == assessment.zones.map(zone => (zone.stretch, some(Int(zone.speed)), zone.to_fix))
  expect cells_under("Unmeasured track", report)
      .map(row => (stretch_in(row[0]), items_in(row[1], ",")))
    == assessment.unmeasured.map(
      entry => (entry.stretch, entry.faults.map(fault => Text(fault.name)))
    )

  rows = cells_under("Defects", report)
  expect rows.size == assessment.repairs.size
  for index, row in rows {
    repair = assessment.repairs[index]
    defect = repair.defect
    expect first_survey_indexes(row[..1]) == [index] and row[1] == defect.fault.name
    expect stretch_in(row[2]) == defect.stretch and speed_in(row[4]) == defect.grade.speed
    expect row[5] == repair.urgency.name and date(row[6]) == repair.deadline
    expect first_survey_indexes(items_in(row[7..].join(""), ",")) == repair.coincides_with

    var worst: List<F64> = [F64(defect.worst.deviation), F64(defect.worst.at)]
    if defect.worst.check is :twist(which) { worst.insert(1, F64(standard.twist_lengths[which])) }
    expect numbers_in(row[3]) == worst
  }
}

test "a twist is reported over the length that it was taken over" {
  ramp = List.filled_by(6, metre => canted(Metres(metre), Millimetres(4 * metre)))
  assessment = assess(survey_of(5, ramp), sample_standard(), none)
  expect text_report(assessment).contains("+18 mm over 4.5 m from 0")
}

// Reports a new defect, a joined one and a carried one. The last two are due on 29 January.
fn follow_up_on(day: Str) -> Text {
  var readings = perfect_readings(40)
  for metre in [5, 15] { readings[metre].gauge = 1447 }
  previous = report_of([
    earlier_defect(10, 13, 15),
    earlier_defect(9, 15, 17),
    earlier_defect(7, 30, 32.5),
    earlier_defect(2, 44, 46),
  ])
  text_report(assess(Survey(straight_line(50), date(day), readings), sample_standard(), previous))
}

test "a follow-up shows each defect's history and what's cleared, and marks and counts late repairs" {
  report = follow_up_on("2027-01-30")
  expect report.lines()[2..4] == ["2 repairs overdue", "Follows the survey of 2027-01-01"]
  expect cells_under("Defects", report).map(row => row[..1] + row[6..]) == [
    ["D20", "2027-04-30", "new", "2027-01-30", "none"],
    ["D9", "2027-01-29 OVERDUE", "repeat", "2027-01-01", "D9, D10"],
    ["D2", "2027-01-29 OVERDUE", "carried", "2027-01-01", "D2"],
  ]
  expect cells_under("Cleared defects", report) == [["D7", "gauge", "30 to 32.5"]]
  expect cells_under("Restriction zones", report) == [["35 to 50", "30 km/h", "D2"]]
}

test "nothing is overdue on the day of its deadline" {
  report = follow_up_on("2027-01-29")
  expect report.lines()[2] == "0 repairs overdue" and not report.contains("OVERDUE")
}

// A gauge defect, with how many earlier ones it continues and whether a top defect coincides.
data Join { continued: Count, has_top: Bool }
type Count = Int where 0 <= it <= 12

fn assess_joins(joins: [Join], first_id: Int) -> Assessment {
  last = 4 * joins.size + 4
  var readings = perfect_readings(last), earlier = List<EarlierDefect>()
  for index, join in joins {
    at = 4 * index + 2
    readings[at].gauge = 1453
    if join.has_top { readings[at].top = 13 }
    for _ in 0..join.continued {
      earlier.push(earlier_defect(first_id + earlier.size, Metres(at), Metres(at + 1)))
    }
  }

  previous = PreviousReport(date("2027-01-01"), earlier, id(first_id + earlier.size))
  assess(survey_of(Metres(last), readings), sample_standard(), previous)
}

test "however defects join, every list is whole, and a long one pads no other row" (
  joins: List<Join>,
  ids_used: u16,
) {
  assessment = assess_joins(joins, Int(ids_used) + 1)
  report = text_report(assessment)
  expect not report.contains(" ".repeat(32))

  rows = (report.cut_text("\nDefects\n").1 else return).lines()
  start = rows[0].find_bytes("continues") else panic("a follow-up has that heading")
  next = rows[0].find_bytes("coincides with") else panic("every report has that heading")
  var widest = "continues".size
  for index, repair in assessment.repairs {
    ids = repair.history.continues.map(earlier => "{earlier}")
    list: Text = if ids.is_empty() { "none" } else { ids.join(", ") }
    if list.size <= 30 { widest = max(widest, list.size) }

    var expected = copy list
    if assessment.ids_of(repair.coincides_with) is [partner] {
      expected += " ".repeat(if list.size > 30 { 2 } else { next - start - list.size })
      expected += "{partner}"
    }

    expect rows[index + 1][start..] == expected
  }

  expect next == start + widest + 2
}
