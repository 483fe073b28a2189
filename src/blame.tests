fn blame_of(additions: [(u32, Int)]) -> Blame {
  var blame = Blame.new()
  for (neighbor, points) in additions { blame.add(neighbor, points) }
  blame
}

test "neighbors are ranked by their totals, and then by their order in the field" {
  blame = blame_of([(7, 5), (2, 3), (9, 1), (4, 6), (2, 3)])
  expect blame.total() == 18
  expect blame.worst(3).map(share => (share.neighbor, share.points)) == [(2, 6), (4, 6), (7, 5)]
  expect blame.worst(9).size == 4
  expect blame.worst(0).is_empty()
}
