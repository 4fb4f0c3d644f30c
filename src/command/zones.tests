// How far a restriction spreads over sound track.
import server/scenarios
import ./listing { listed, zones_in }
import ./scene { Scene, gauge_at, readings_with }

test "closures spread over the short pieces of sound track between and beyond them" with scenarios {
  readings = readings_with([gauge_at(40, "1470"), gauge_at(98, "1470"), gauge_at(158, "1470")])
  result = Scene { readings }.json()
  expect listed(result, "defects", "id from_m to_m") == ["D1 38 42", "D2 96 100", "D3 156 160"]
  expect zones_in(result) == ["0 200 0 [D1,D2,D3]"]
}

test "a closure doesn't spread over sound track that's just long enough" with scenarios {
  result = Scene { readings: readings_with([gauge_at(48, "1470")]) }.json()
  expect zones_in(result) == ["30 65 0 [D1]"]
  expect listed(result, "passed", "from_m to_m") == ["0 30", "65 200"]
}
