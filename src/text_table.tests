test "columns line up, and no line ends in spaces" {
  columns = [
    Column { heading: "id", cells: ["D1", "D100"] },
    Column { heading: "fault", cells: ["top", ""] },
    Column { heading: "with", cells: ["", "D1"] },
  ]
  expect section("Title", columns) == "\nTitle\nid    fault  with\nD1    top\nD100         D1\n"
}

test "a cell that's over its column's limit pushes only its own row along" {
  columns = [
    Column { heading: "a", cells: ["1", "123", "1234"], max_width: 3 },
    Column { heading: "b", cells: ["x", "y", "z"] },
  ]
  expect section("Title", columns) == "\nTitle\na    b\n1    x\n123  y\n1234  z\n"
}

test "a table with no rows has no headings" {
  expect section("Title", [Column { heading: "id", cells: [] }]) == "\nTitle: none\n"
}
