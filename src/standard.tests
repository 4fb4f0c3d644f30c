import ./fixtures { date, refusal, sample_standard }

fn speed_for(check: Check, deviation: Millimetres) -> Speed? {
  sample_standard().grade(check, deviation)?.speed
}

test "a value on a limit is within it" {
  tables = sample_standard()
  expect tables.grade(:gauge, 10) is none
  expect tables.grade(:gauge, 10.01) == Grade { speed: 50, urgency: :routine }
  expect tables.grade(:gauge, 20) == Grade { speed: 30, urgency: :priority }
  expect tables.grade(:gauge, 30) == Grade { speed: 10, urgency: :urgent }
  expect tables.grade(:gauge, 30.01) == Grade { speed: 0, urgency: :immediate }
}

test "tight gauge, and each length of twist, has its own limits" {
  expect speed_for(:gauge, -5) is none and speed_for(:gauge, -11) == 30
  expect speed_for(:twist(0), -14) == 30 and speed_for(:twist(1), -14) is none
}

test "tables that contradict themselves are refused" {
  written = json.encode(sample_standard())
  expect json.decode_strict<Standard>(written) == sample_standard()

  (right, wrong, reason) = each(
    (`"speed_kmh":10`, `"speed_kmh":40`, "no faster"),
    (`"urgency":"urgent"`, `"urgency":"routine"`, "no less urgent"),
    (`"top_mm":32.00`, `"top_mm":21`, "no tighter"),
    (`"top_mm":12.00`, `"top_mm":18`, "tighter than the tolerances"),
    (`[28.00,34.00]`, `[28]`, "one twist limit for each"),
    (`[2.000,4.500]`, `[]`, "at least one twist length"),
    (`"urgent":7`, `"urgent":29`, "can't be given longer"),
  )
  expect refusal<Standard>(written.replace(right, wrong)).contains(reason)
}

test "a deadline counts calendar days from the survey" {
  days = sample_standard().repair_days
  expect days.deadline(date("2028-02-25"), :urgent) == date("2028-03-03")
  expect days.deadline(date("2027-01-05"), :immediate) == date("2027-01-05")
  expect days.deadline(date("9999-12-30"), :routine) is none
}
