// Places the first bytes of a stretch whose stripes are 10 bytes long.
fn nodes_for(width: Int, size: Int, take offers: List<Offset>) -> List<NodeId>? {
  stretch = Stretch { start: 100, width, stripe_size: 10 }
  place(stretch, [Span { start: 100, end: 100 + size }], edit offers, 0)?.nodes
}

test "the roomiest nodes are chosen, and a tie goes to the lowest id" {
  expect nodes_for(1, 5, [20, 90, 50]) == [1]
  expect nodes_for(2, 5, [20, 50, 90]) == [2, 1]
  expect nodes_for(2, 5, [50, 20, 50, 50]) == [0, 2]
}

test "a stretch is narrowed to the eligible nodes" {
  expect nodes_for(3, 5, [20, 0, 90]) == [2, 0]
  expect nodes_for(Int.max_value(), 5, [20, 30, 90]) == [2, 1, 0]
  expect nodes_for(1, 5, [0, 0]) is none and nodes_for(1, 5, []) is none
}

test "a stretch is narrowed if a node can't hold its share" {
  expect nodes_for(3, 30, [50, 10, 40]) == [0, 2, 1]
  expect nodes_for(3, 30, [50, 9, 40]) == [0, 2]
  expect nodes_for(3, 30, [30, 9, 9]) == [0]
  expect nodes_for(3, 30, [29, 9, 9]) is none
}

test "only the shares of a stretch that's placed are taken from the offers" {
  stretch = Stretch { start: 0, width: 2, stripe_size: 10 }
  var offers: List<Offset> = [30, 50, 40]
  expect place(stretch, [Span { start: 0, end: 500 }], edit offers, 0) is none
  expect offers == [30, 50, 40]

  _ = place(stretch, [Span { start: 5, end: 13 }, Span { start: 20, end: 22 }], edit offers, 0)
  expect offers == [30, 43, 37]
}
