// Files and dates that the command refuses.
import server/scenarios
import ./scene { Scene, example, example_line, example_standard, header, refused }

test "bad readings are refused with the reason, and nothing is reported" with scenarios {
  (rows, message) = each(
    ("401,1435,0,0,0\n", "the reading at 401.000 m isn't on the line"),
    ("2,,,,\n2,,,,\n", "there are two readings at 2.000 m"),
    (
      "2,wide,0,0,0\n",
      "readings.csv: gauge_mm: must be a number with at most 2 decimal places, on line 2",
    ),
  )
  expect Scene { ..example(), readings: header + rows }.text() == refused(message)
}

test "a line is refused if it has a misspelled field, or is too fast for the tables"
    with scenarios {
  (right, wrong, message) = each(
    (
      "cant_mm",
      "cant",
      `line.json: "curves[0]": line 13: the name at column 7 isn't allowed here. Did you mean cant_mm?`,
    ),
    (
      `"speed_kmh": 50`,
      `"speed_kmh": 60`,
      "the line's speed is 60 km/h, but the standard only goes up to 50 km/h",
    ),
  )
  expect Scene { ..example(), line: example_line.replace(right, wrong) }.text() == refused(message)
}

test "a line is refused unless its gauge is above 0" with scenarios {
  expect Scene {
    ..example(),
    line: example_line.replace("1435", each("0", "-0.01", "-1435")),
  }.text() == refused("line.json: needs a gauge_mm above 0")

  expect Scene { ..example(), line: example_line.replace("1435", "0.01") }.text().exit_code == 1
}

test "a standard whose bands are out of order is refused" with scenarios {
  standard = example_standard.replace(`"speed_kmh": 10`, `"speed_kmh": 40`)
  expect Scene { ..example(), standard }.text() == refused(
    "standard.json: each band must be no faster, no less urgent and no tighter than the one before it"
  )
}

test "a missing file, or a date that can't be used, is refused" with scenarios {
  scene = example()
  expect scene.run(scene.arguments().replace("line.json", "gone.json"))
    == refused("gone.json: no such file or folder")
  expect scene.run(scene.arguments().replace("2027-01-05", "9999-12-31"))
    == refused("a repair deadline is beyond the end of the calendar")
  expect Scene { ..scene, day: "02-30" }.text().exit_code == 2
}
