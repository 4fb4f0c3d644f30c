import ./fixtures { perfect, straight_line, survey_date }

test "readings are put in order" {
  survey = Survey(straight_line(10), survey_date(), [perfect(10), perfect(0), perfect(4)])
  expect survey.readings == [perfect(0), perfect(4), perfect(10)]
}

test "a reading off the line, or two at one position, are refused" {
  line = straight_line(10)
  expect Survey(line, survey_date(), [perfect(10.001)]) fails :off_the_line(_)
  expect Survey(line, survey_date(), [perfect(-0.001)]) fails :off_the_line(_)
  expect Survey(line, survey_date(), [perfect(3), perfect(5), perfect(3)]) fails :measured_twice(_)
}
