const pairs = [Pair { a: 0, b: 1 }, Pair { a: 2, b: 3 }, Pair { a: 4, b: 5 }]

test "steps follow the table's order, skip hidden pairs and wrap round" {
  queue = Queue(pairs, [5, 9, 1, 0])
  expect queue.pairs.map(each => each.row) == [5, 1]
  expect queue.step(:next, pairs[2], none)?.pair == pairs[0]
  expect queue.step(:next, pairs[0], none)?.pair == pairs[2]
  expect queue.step(:previous, pairs[2], none)?.pair == pairs[0]
  expect queue.step(:next, pairs[1], 9)?.pair == pairs[0]
  expect queue.step(:previous, pairs[1], 9)?.pair == pairs[2]
}

expect Queue(pairs, []).step(:next, pairs[0], none) is none
