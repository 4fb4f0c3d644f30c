import ./fixtures { between }

fn limit(from: Position, to: Position, speed: Speed) -> Limit {
  Limit { stretch: between(from, to), speed }
}

const line = limit(0, 100, 50)

test "with no demands, the line's speed holds throughout" { expect strictest(line, []) == [line] }

test "the strictest demand wins where they overlap, and only there" {
  expect strictest(line, [limit(30, 40, 10), limit(10, 60, 30), limit(35, 45, 20)]) == [
    limit(0, 10, 50),
    limit(10, 30, 30),
    limit(30, 40, 10),
    limit(40, 45, 20),
    limit(45, 60, 30),
    limit(60, 100, 50),
  ]
}

test "equal demands that touch or overlap become one" {
  expect strictest(line, [limit(0, 20, 30), limit(20, 70, 30), limit(60, 100, 30)])
    == [limit(0, 100, 30)]
}

test "a demand never raises the line's speed" {
  expect strictest(line, [limit(5, 9, 70)]) == [line]
}
