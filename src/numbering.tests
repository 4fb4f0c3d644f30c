import ./fixtures { continuing, id }
import ./ids { OutOfIds }

test "each defect takes its lowest free id, or else the next that was never used" {
  histories = [
    continuing([]),
    continuing([9, 10]),
    continuing([9, 11]),
    continuing([11]),
    continuing([2]),
  ]
  expect assign_ids(histories, id(20))
    == Numbering { ids: [20, 9, 11, 21, 2].map(id), next_id: id(22) }
}

test "a chain that has run out of numbers can keep its defects, but can't name a new one" {
  last = id(Int.max_value())
  expect assign_ids([continuing([1])], last) == Numbering { ids: [id(1)], next_id: last }
  expect assign_ids([continuing([])], last) fails OutOfIds {}
}
