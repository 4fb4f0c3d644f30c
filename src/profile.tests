import ./fixtures { between }

fn limit(from: Position, to: Position, speed: Speed) -> SpeedLimit {
  SpeedLimit { stretch: between(from, to), speed }
}

const line = limit(0, 100, 50)

test "with no demands, the line's speed holds throughout" { expect strictest(line, []) == [line] }

test "the strictest demand wins where they overlap, and only there" {
  expect strictest(line, [limit(30, 40, 10), limit(10, 60, 30), limit(35, 45, 20)]) == [
    limit(0, 10, 50),
    limit(10, 30, 30),
    limit(30, 40, 10),
    limit(40, 45, 20),
    limit(45, 60, 30),
    limit(60, 100, 50),
  ]
}

test "equal demands that touch or overlap become one" {
  expect strictest(line, [limit(0, 20, 30), limit(20, 70, 30), limit(60, 100, 30)])
    == [limit(0, 100, 30)]
}

test "a demand never raises the line's speed" {
  expect strictest(line, [limit(5, 9, 70)]) == [line]
}

test "a short gap between two restrictions takes the faster one's speed" {
  profile = [limit(0, 40, 0), limit(40, 59, 50), limit(59, 100, 30)]
  expect merge_short(profile, 20) == [limit(0, 40, 0), limit(40, 100, 30)]
  expect merge_short(profile, 19) == profile
}

test "short steps that are long enough together aren't slowed any further" {
  profile = [limit(0, 20, 10), limit(20, 30, 20), limit(30, 40, 30), limit(40, 100, 50)]
  expect merge_short(profile, 20) == [limit(0, 20, 10), limit(20, 40, 20), limit(40, 100, 50)]
  expect merge_short(profile, 21) == [limit(0, 40, 10), limit(40, 100, 50)]
}

test "a short piece with no slower neighbour keeps its speed" {
  profile = [limit(0, 40, 50), limit(40, 41, 10), limit(41, 100, 50)]
  expect merge_short(profile, 20) == profile
  expect merge_short([line], 500) == [line]
}
