// Versines on a tight curve, where it matters which rail is measured.
import server/scenarios
import /src/fixtures { rows_under }
import ./scene { Scene, line_to, readings_with, refused, versine_at }

// 40 m of a 25 m curve. Its versines are `usual`, except the one at 20 m.
fn curve(direction: Str, rail: Str?, usual: Str, at_20: Str) -> Scene {
  var fields =
    "\"curves\":[\{\"from_m\":-20,\"to_m\":60,\"direction\":\"{direction}\",\"radius_m\":25}]"
  if rail is some(name) { fields.add(",\"versine_rail\":\"{name}\"") }
  Scene {
    line: line_to(40).replace("}", ",{fields}}"),
    readings: readings_with([versine_at(0, usual).up_to(40), versine_at(20, at_20)], to: 40),
  }
}

test "a perfect curve is passed on whichever rail is named" with scenarios {
  (direction, rail, versine) = each(
    ("right", "left", "490.73"),
    ("right", "right", "520.35"),
    ("left", "left", "-520.35"),
    ("left", "right", "-490.73"),
  )
  result = curve(direction, rail, versine, versine).text()
  expect result.exit_code == 0 and result.stdout.contains(": PASSED\n40 of 40 m passed\n")
}

test "if no rail is named, the radius is the measured rail's" with scenarios {
  expect rows_under("Defects", curve("right", none, "490.73", "490.73").text().stdout)
    == ["D1  alignment  0 to 40    -14.37 mm at 0  30 km/h  priority  2027-02-02"]
}

test "a named rail that's out of line is restricted" with scenarios {
  result = curve("right", "left", "490.73", "514").text()
  expect result.exit_code == 1
  expect rows_under("Defects", result.stdout)
    == ["D1  alignment  18 to 22   +23.27 mm at 20  10 km/h  urgent   2027-01-12"]
  expect rows_under("Restriction zones", result.stdout) == ["0 to 40    10 km/h  D1"]
}

test "a rail that isn't left or right is refused" with scenarios {
  expect curve("right", each("outer", "Left", ""), "490.73", "490.73").text()
    == refused(`line.json: "versine_rail": must be left or right`)
}
