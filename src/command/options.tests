// Options that are given more than once.
import server/scenarios
import ./scene { Scene, gauge_at, header, readings_with, refused, wide_gauge }

test "a second previous report is refused, and doesn't replace the first" with scenarios {
  second = each("--previous far.json", "--previous=far.json", "--previous previous.json")
  near = Scene { readings: readings_with([gauge_at(50, "1470")], to: 110) }.json()
  far = Scene { readings: readings_with([gauge_at(150, "1470")], from: 90) }.json()
  scene = Scene {
    day: "01-06",
    readings: header,
    previous: near,
    other_files: [("far.json", far.stdout)],
  }

  expect scene.run("{scene.arguments()} {second}")
    == refused("--previous was given twice (see --help)")
}

test "a date, a line, a standard or readings can't be given twice, even if they're the same"
    with scenarios {
  (again, message) = each(
    ("--date 2027-01-05", "--date was given twice"),
    ("--line line.json", "--line was given twice"),
    ("--standard standard.json", "--standard was given twice"),
    ("readings.csv", "too many arguments for READINGS: expected 1"),
  )
  scene = Scene {}
  expect scene.run("{scene.arguments()} {again}") == refused("{message} (see --help)")
}

test "a repeated --json gives the same report and exit code as one" with scenarios {
  (scene, exit_code) = each((Scene {}, 0), (wide_gauge(), 1))
  once = scene.json()
  expect once.exit_code == exit_code and scene.run("{scene.arguments()} --json --json") == once
}
