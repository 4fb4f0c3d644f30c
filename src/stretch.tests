import ./fixtures { between }

test "stretches that meet end to end don't overlap" {
  expect not between(0, 5).overlaps(between(5, 9))
  expect between(0, 5.001).overlaps(between(5, 9))
  expect between(0, 5).covers(0) and not between(0, 5).covers(5)
}

test "clipping keeps what's inside the stretch" {
  expect between(0, 10).clip(-3, 4) == between(0, 4)
  expect between(0, 10).clip(6, 14) == between(6, 10)
}

test "taking stretches away leaves the exact remainder" {
  line = between(0, 100)
  expect line.without([]) == [line]
  expect line.without([between(-5, 200)]).is_empty()
  expect line.without([between(50, 60), between(10, 30), between(15, 20), between(30, 40.5)])
    == [between(0, 10), between(40.5, 50), between(60, 100)]
  expect line.without([between(-9, -1), between(120, 130), between(140, 150)]) == [line]
}
