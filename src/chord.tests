test "a rail beside a circle has the versine of a circle with the same centre" {
  (radius, rail_offset, rail_radius) = each(
    (25.0, 0.0, 25.0),
    (25.0, 0.75, 24.25),
    (25.0, -0.75, 25.75),
    (60.0, 50.0, 10.0),
    (10.0, -50.0, 60.0),
  )
  circle = [Bend { length: 60.0, near: 1.0 / radius, far: 1.0 / radius }]
  expected = rail_radius - (rail_radius * rail_radius - 25.0).sqrt()
  expect (versine(circle, circle, 10.0, rail_offset) - expected).abs() < 1e-9
}

test "cutting a transition in two doesn't move the rail beside it" {
  whole = [Bend { length: 10.0, near: 0.05, far: -0.05 }]
  parts = [
    Bend { length: 3.0, near: 0.05, far: 0.02 },
    Bend { length: 7.0, near: 0.02, far: -0.05 },
  ]
  rail_offset = each(-5.0, 0.75)
  error = follow(whole, rail_offset, 8.0).plus(follow(parts, rail_offset, 8.0).times(-1.0))
  expect error.dot(error).sqrt() < 1e-9
}
