import ./fixtures { date, refusal, sample_standard, with_weekends_off }

fn speed_for(check: Check, deviation: Millimetres) -> Speed? {
  sample_standard().grade(check, deviation)?.speed
}

test "a value on a limit is within it" {
  tables = sample_standard()
  expect tables.grade(:gauge, 10) is none
  expect tables.grade(:gauge, 10.01) == Grade { speed: 50, urgency: :routine }
  expect tables.grade(:gauge, 20) == Grade { speed: 30, urgency: :priority }
  expect tables.grade(:gauge, 30) == Grade { speed: 10, urgency: :urgent }
  expect tables.grade(:gauge, 30.01) == Grade { speed: 0, urgency: :immediate }
}

test "tight gauge, and each length of twist, has its own limits" {
  expect speed_for(:gauge, -5) is none and speed_for(:gauge, -11) == 30
  expect speed_for(:twist(0), -14) == 30 and speed_for(:twist(1), -14) is none
}

test "tables that contradict themselves are refused" {
  written = json.encode(sample_standard())
  expect json.decode_strict<Standard>(written) == sample_standard()

  (right, wrong, reason) = each(
    (`"speed_kmh":10`, `"speed_kmh":40`, "no faster"),
    (`"urgency":"urgent"`, `"urgency":"routine"`, "no less urgent"),
    (`"top_mm":32.00`, `"top_mm":21`, "no tighter"),
    (`"top_mm":12.00`, `"top_mm":18`, "tighter than the tolerances"),
    (`[28.00,34.00]`, `[28]`, "one twist limit for each"),
    (`[2.000,4.500]`, `[]`, "at least one twist length"),
    (`"urgent":7`, `"urgent":29`, "can't be given longer"),
  )
  expect refusal(() => json.decode_strict<Standard>(written.replace(right, wrong))).contains(reason)
}

test "a deadline counts calendar days from the survey" {
  standard = sample_standard()
  expect standard.deadline(date("2028-02-25"), :urgent) == date("2028-03-03")
  expect standard.deadline(date("2027-01-05"), :immediate) == date("2027-01-05")
  expect standard.deadline(date("9999-12-30"), :routine) is none
}

test "with weekends off, only a Saturday or a Sunday moves, and an immediate repair never does" {
  // The first of these is a Monday.
  (surveyed, due) = each((4, 11), (5, 12), (6, 13), (7, 14), (8, 15), (9, 18), (10, 18))
  day = date("2027-01-{surveyed.zero_pad(2)}")
  standard = with_weekends_off(sample_standard())
  expect standard.deadline(day, :urgent) == date("2027-01-{due}")
  expect standard.deadline(day, :immediate) == day
  expect sample_standard().deadline(day, :urgent) == day.plus_days(7)
}

test "a repair that's given no days still waits for Monday, unless it's immediate" {
  repair_days = RepairDays { routine: 0, priority: 0, urgent: 0, immediate: 0 }
  standard = with_weekends_off(Standard { ..sample_standard(), repair_days })
  (saturday, monday) = (date("2027-01-09"), date("2027-01-11"))
  expect Urgency.all.map(urgency => standard.deadline(saturday, urgency))
    == [monday, monday, monday, saturday]
}

test "the calendar's last weekend has a Monday after it" {
  standard = with_weekends_off(sample_standard())
  expect standard.deadline(date("9999-12-18"), :urgent) == date("9999-12-27")
  expect standard.deadline(date("9999-12-24"), :urgent) == date("9999-12-31")
  expect standard.deadline(date("9999-12-25"), :urgent) is none
}
