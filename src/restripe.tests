import ./layout { Stretch, every_node }

// Makes a file "a" with "abcd" on node 0, and then two bytes of a stretch that's on node 0 too, and
// stores nothing.
fn with_an_empty_stretch(spare_room: Offset) -> Cluster {
  var disks = Cluster([10])
  disks.create("a", one_then_two())
  disks.write("a", 0, "abcd")
  disks.write("a", 9, "z")
  disks.shorten("a", 6)
  _ = disks.add_node(spare_room)
  disks
}

test "a file that's restriped away from a node no longer needs it" {
  var disks = cluster_of([100, 103, 102])
  disks.write("a", 0, alphabet)
  disks.restripe("a", away_from: 0)
  expect disks.spread("a") == [[1], [2, 1], [2, 1]] and disks.used() == [0, 14, 12]
  disks.set_state(0, :down)
  expect disks.text_of("a") == alphabet
}

test "restriping widens a stretch that was narrowed" {
  var disks = cluster_of([100])
  disks.write("a", 0, alphabet)
  _ = disks.add_node(100)
  _ = disks.add_node(100)
  disks.restripe("a")
  expect disks.spread("a").map(nodes => nodes.size) == [1, 2, 3]
  expect disks.text_of("a") == alphabet
}

test "a restripe that can't move every stretch moves none" {
  var disks = cluster_of([100, 20])
  disks.write("a", 0, alphabet)
  spread = disks.spread("a")
  expect disks.restripe("a", away_from: 0) fails :no_room
  expect disks.restripe("a", away_from: 2) fails :no_such_node(2)
  expect disks.restripe("b") fails :no_such_file
  expect disks.spread("a") == spread and disks.text_of("a") == alphabet
}

test "a restripe doesn't turn what's on a node that's down into a hole" {
  var disks = cluster_of([100, 103, 102])
  disks.write("a", 0, alphabet)
  disks.set_state(0, :down)
  expect disks.restripe("a", away_from: each(0, 2)) fails :unavailable(0)
  disks.set_state(0, :up)
  expect disks.text_of("a") == alphabet
}

test "a file can leave a node that's down if it ends before that node's first stripe" {
  var disks = cluster_of([100, 90, 80])
  disks.write("a", 12, "abc")
  disks.set_state(2, :down)
  disks.restripe("a", away_from: 2)
  disks.write("a", 15, "defghi")
  expect disks.read("a", 12, 9) == "abcdefghi".bytes
}

test "a restripe skips holes, however large" {
  var disks = cluster_of([100, 100, 100])
  offsets = [20, 1 << 40, Int.max_value() - 8]
  for offset in offsets { disks.write("a", offset, "abcdefgh") }
  disks.restripe("a", away_from: each(0..3))
  expect disks.used().sum() == 24
  for offset in offsets {
    expect disks.read("a", offset - 1, 9) == concat([[0], "abcdefgh"])
  }
}

test "a restripe copies a stretch that's larger than its buffer" {
  var disks = Cluster([1 << 30, 1 << 30, 1 << 30])
  disks.create("a", Layout([Stretch { start: 0, width: 3, stripe_size: 5000 }]))
  bytes = List.filled_by(2 * copy_size + 77, i => u8(i % 251))
  disks.write("a", 3, bytes)
  disks.restripe("a", away_from: 1)
  expect disks.read("a", 3, bytes.size) == bytes and disks.used().sum() == bytes.size
}

test "a file can leave a node if the others can hold it in place of their shares" {
  var disks = Cluster([10, 10, 10])
  disks.put("a", width: 3, stripe_size: 1, size: 18)
  disks.restripe("a", away_from: 0)
  expect disks.spread("a") == [[1, 2]] and disks.used() == [0, 9, 9]
  disks.set_state(0, :down)
  expect disks.text_of("a") == alphabet[..18]
}

test "a crowded node can be replaced by one as large" {
  var disks = Cluster([10, 10, 10])
  disks.put("a", width: 3, stripe_size: 1, size: 24)
  expect disks.restripe("a", away_from: 0) fails :no_room
  expect disks.used() == [8, 8, 8]

  _ = disks.add_node(10)
  disks.restripe("a", away_from: 0)
  expect disks.spread("a") == [[1, 2, 3]] and disks.used() == [0, 8, 8, 8]
  expect disks.text_of("a") == alphabet[..24]
}

test "a node that's full only of moving bytes is eligible, unless it's draining" {
  var disks = Cluster([8, 8, 8])
  disks.put("a", width: every_node, stripe_size: 2, size: 24)
  _ = disks.add_node(8)
  disks.restripe("a")
  expect disks.spread("a") == [[0, 1, 2, 3]] and disks.used() == [6, 6, 6, 6]

  disks.set_state(1, :draining)
  disks.restripe("a")
  expect disks.spread("a") == [[0, 2, 3]] and disks.text_of("a") == alphabet[..24]
}

test "a stretch that stays keeps its room" {
  var disks = Cluster([12, 11, 10])
  disks.create("a", one_then_two())
  disks.write("a", 0, alphabet[..16])
  expect disks.used() == [4, 6, 6]
  disks.restripe("a", away_from: 2)
  expect disks.spread("a") == [[0], [1, 0]] and disks.used() == [10, 6, 0]
}

test "an early stretch can take the room of a later one" {
  var disks = Cluster([4])
  disks.create("a", one_then_two())
  disks.write("a", 0, alphabet[..4])
  _ = disks.add_node(6)
  disks.write("a", 4, alphabet[4..9])
  expect disks.spread("a") == [[0], [1]] and disks.used() == [4, 5]
  disks.restripe("a")
  expect disks.spread("a") == [[1], [0, 1]] and disks.used() == [3, 6]
  expect disks.text_of("a") == alphabet[..9]
}

test "a stretch that comes back to the same nodes has still been restriped" {
  var disks = Cluster([2, 2])
  disks.put("a", width: 2, stripe_size: 2, size: 4)
  plan = disks.plan_read("a", 0, 4)
  replies = disks.fetch_all(plan)
  disks.restripe("a")
  expect disks.spread("a") == [[0, 1]] and disks.text_of("a") == "abcd"
  expect disks.fetch(plan.requests()[each(0, 1)]) fails :stale_request
  expect disks.assemble(plan, replies) fails :stale_request
}

test "each part of a cut stretch is restriped by itself, and stays narrow until it is" {
  var disks = Cluster([20, 20, 20])
  disks.put("a", width: 3, stripe_size: 2, size: 6)
  disks.set_state(1, :down)
  disks.write("a", 6, "ghijkl")
  disks.set_state(1, :up)
  disks.write("a", 12, "mnop")
  expect disks.used() == [8, 2, 6]

  second = disks.files["a"].placements[1]
  disks.restripe("a", away_from: 1)
  expect disks.spread("a") == [[0, 2], [2, 0]] and disks.files["a"].placements[1] == second
  disks.restripe("a")
  expect disks.starts("a") == [0, 8] and disks.spread("a") == [[0, 1, 2], [1, 2, 0]]
  expect disks.used() == [6, 6, 4] and disks.text_of("a") == alphabet[..16]
}

test "a restripe cuts a stretch that fits at no width" {
  var disks = Cluster([10, 10, 10])
  disks.put("a", width: 3, stripe_size: 1, size: 24)
  expect disks.restripe("a", away_from: 0) fails :no_room
  expect disks.starts("a") == [0]

  _ = disks.add_node(5)
  disks.restripe("a", away_from: 0)
  expect disks.starts("a") == [0, 17] and disks.spread("a") == [[1, 2, 3], [1, 2]]
  expect disks.used() == [0, 10, 9, 5] and disks.text_of("a") == alphabet[..24]
}

test "a restripe that cuts one stretch leaves a plan for a later one good" {
  var disks = Cluster([10, 6, 5])
  disks.create("a", narrow([0, 8]))
  disks.write("a", 0, "abcdefghij")
  expect disks.spread("a") == [[0], [1]]
  plan = disks.plan_read("a", 8, 2)
  expect disks.relieve(0, 0) == ["a"]
  expect disks.starts("a") == [0, 5, 8] and disks.spread("a") == [[2], [1], [1]]
  expect disks.carry_out(plan) == "ij".bytes
  disks.set_state(0, :down)
  expect disks.text_of("a") == "abcdefghij"
}

test "a restripe cuts at a byte that's stored, and never in a hole" {
  var disks = Cluster([10, 3, 2])
  disks.put("a", width: 1, stripe_size: 1, size: 3)
  disks.write("a", 1 << 40, "yz")
  disks.restripe("a", away_from: 0)
  expect disks.starts("a") == [0, 1 << 40] and disks.used() == [0, 3, 2]
  expect disks.read("a", (1 << 40) - 1, 9) == [0, 'y', 'z']
}

test "a restripe places a stretch with no bytes, or leaves it no nodes if no room is left" {
  spare_room = each(4, 5)
  var disks = with_an_empty_stretch(spare_room)
  expect disks.spread("a") == [[0], [0]]
  disks.restripe("a", away_from: 0)
  expect disks.spread("a") == if spare_room == 5 { [[1], [1]] } else { [[1], []] }
  expect disks.used() == [0, 4] and disks.files_on(0).is_empty()
  disks.set_state(0, :down)
  expect disks.read("a", 0, 10) == ['a', 'b', 'c', 'd', 0, 0]
}

test "a restripe that's refused leaves a stretch with no bytes on its nodes" {
  var disks = with_an_empty_stretch(3)
  expect disks.restripe("a", away_from: 0) fails :no_room
  expect disks.spread("a") == [[0], [0]]
}

test "a file that stores nothing can leave the only node" {
  var disks = cluster_of([10])
  disks.write("a", 3, "d")
  disks.shorten("a", 2)
  plan = disks.plan_read("a", 0, 2)
  disks.restripe("a", away_from: 0)
  expect disks.files_on(0).is_empty() and disks.read("a", 0, 9) == [0, 0]
  expect disks.carry_out(plan) fails :stale_request
  disks.write("a", 2, "c")
  expect disks.read("a", 0, 9) == [0, 0, 'c']
}
