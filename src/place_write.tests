test "a write over several new stretches counts the room that the earlier ones take" {
  var disks = cluster_of([100, 103, 102])
  disks.write("a", 0, alphabet)
  expect disks.spread("a") == [[1], [2, 0], [1, 2, 0]]
}

test "a new stretch isn't offered the room that the same write needs elsewhere" {
  var disks = cluster_of([6, 4])
  disks.write("a", 0, "a")
  disks.write("a", 1, "bcde")
  expect disks.spread("a") == [[0], [1, 0], []]
}

test "a node that's added gets the next stretch" {
  var disks = cluster_of([])
  expect disks.write("a", 0, "a") fails :no_room
  expect disks.add_node(5) == 0
  disks.write("a", 0, "a")
  expect disks.locate("a", 0)?.node == 0
}

test "a node that's draining or down gets no new stretch, however much room it has" {
  var disks = cluster_of([900, 100, 102])
  disks.set_state(0, each(NodeState.draining, :down))
  disks.write("a", 0, alphabet)
  expect disks.spread("a") == [[2], [1, 2], [1, 2]]
}

test "an append cuts a stretch where a node fills, and can use all of the room" {
  var disks = Cluster([10, 10, 3])
  disks.put("a", width: 3, stripe_size: 2, size: 6)
  disks.write("a", 6, alphabet[6..16])
  expect disks.starts("a") == [0, 11] and disks.spread("a") == [[0, 1, 2], [0, 1]]
  expect [10, 11, 12, 13].map(offset => disks.locate("a", offset)?.node) == [2, 0, 0, 1]
  expect disks.used() == [7, 6, 3]

  expect disks.write("a", 16, alphabet[16..24]) fails :no_room
  expect disks.starts("a") == [0, 11] and disks.spread("a") == [[0, 1, 2], [0, 1]]
  disks.write("a", 16, alphabet[16..23])
  expect disks.starts("a") == [0, 11] and disks.used() == [10, 10, 3]
  expect disks.text_of("a") == alphabet[..23]
}

test "an append carries on while a node is down, and spoils no reply" {
  var disks = Cluster([20, 20, 20])
  disks.put("a", width: 3, stripe_size: 2, size: 6)
  plan = disks.plan_read("a", 0, 6)
  replies = disks.fetch_all(plan)
  disks.set_state(1, :down)
  disks.write("a", 6, "ghijkl")
  expect disks.starts("a") == [0, 8] and disks.spread("a") == [[0, 1, 2], [2, 0]]
  expect disks.used() == [6, 2, 4] and disks.read("a", 4, 8) == "efghijkl".bytes
  expect disks.read("a", 0, 12) fails :unavailable(1)
  expect disks.write("a", 2, "X") fails :unavailable(1)
  expect disks.assemble(plan, replies) == "abcdef".bytes
}

test "a new stretch is cut only if narrowing doesn't make it fit, and may be cut again" {
  empty = Cluster([12, 6, 2])
  var narrowed = copy empty, once = copy empty, twice = copy empty
  narrowed.put("a", width: 3, stripe_size: 1, size: 12)
  expect narrowed.starts("a") == [0] and narrowed.spread("a") == [[0, 1]]

  once.put("a", width: 3, stripe_size: 1, size: 16)
  expect once.starts("a") == [0, 8] and once.spread("a") == [[0, 1, 2], [0]]
  expect once.used() == [11, 3, 2]

  twice.put("a", width: 3, stripe_size: 1, size: 20)
  expect twice.starts("a") == [0, 8, 15] and twice.spread("a") == [[0, 1, 2], [0, 1], [0]]
  expect twice.text_of("a") == alphabet[..20]
}

test "a hole causes no cut, and a write into it makes none" {
  var disks = Cluster([10, 4])
  disks.put("a", width: 2, stripe_size: 2, size: 8)
  disks.write("a", 11, "z")
  expect disks.starts("a") == [0, 11] and disks.spread("a") == [[0, 1], [0]]
  expect disks.read("a", 8, 4) == [0, 0, 0, 'z']
  expect disks.write("a", 10, "y") fails :node_full(1)
  disks.write("a", 8, "y")
  expect disks.read("a", 8, 4) == ['y', 0, 0, 'z']
}

test "a node that's draining takes an append's bytes until it's full" {
  var disks = Cluster([10, 3])
  disks.put("a", width: 2, stripe_size: 2, size: 2)
  disks.set_state(1, :draining)
  disks.write("a", 2, alphabet[2..13])
  expect disks.starts("a") == [0, 7] and disks.used() == [10, 3]
}

test "a cut ends where its stretch did, and isn't shared with other files of the layout" {
  var disks = Cluster([3])
  layout = one_then_two()
  for name in ["a", "b"] { disks.create(name, layout) }
  disks.write("a", 0, "a")
  for capacity in [5, 5] { _ = disks.add_node(capacity) }
  disks.write("a", 1, alphabet[1..8])
  expect disks.starts("a") == [0, 3, 4] and disks.spread("a") == [[0], [1], [2, 1]]
  expect disks.starts("b") == [0, 4] and layout == one_then_two()
}

test "one append can cut a stretch twice, and go on into a new one" {
  var disks = Cluster([2])
  disks.create("a", narrow([0, 8]))
  disks.write("a", 0, "a")
  for capacity in [4, 3, 3] { _ = disks.add_node(capacity) }
  expect disks.write("a", 1, "bcdefghijklm") fails :no_room
  expect disks.starts("a") == [0, 8]

  disks.write("a", 1, "bcdefghij")
  expect disks.starts("a") == [0, 2, 6, 8] and disks.spread("a") == [[0], [1], [2], [3]]
  expect disks.used() == [2, 4, 2, 2] and disks.text_of("a") == "abcdefghij"
}
