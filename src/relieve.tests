// Makes a file of each name and size, in order, and each on one node.
fn Cluster.put_narrow(edit self, files: [(Text, Int)]) {
  for (name, size) in files { @put(name, width: 1, stripe_size: 1, size: size) }
}

// Node 0 has all of four files, and node 1 is empty.
fn crowded(spare_room: Offset) -> Cluster {
  var disks = Cluster([40])
  for name, size in Map.of_pairs([("small", 3), ("tie", 8), ("large", 20), ("middle", 8)]) {
    disks.create(name, widening())
    disks.write(name, 0, alphabet[..size])
  }

  _ = disks.add_node(spare_room)
  disks
}

test "a crowded node loses its largest files, and no more than it has to" {
  var disks = crowded(100)
  expect disks.files_on(0) == ["large", "middle", "tie", "small"]
  expect disks.relieve(0, 39).is_empty()
  expect disks.relieve(0, 11) == ["large", "middle"]
  expect disks.used() == [11, 28] and disks.files_on(1) == ["large", "middle"]
  expect disks.relieve(0, 0) == ["tie", "small"]
  expect disks.relieve(2, 0) fails :no_such_node(2)
}

test "files are ranked by the bytes of all their stretches on a node" {
  var disks = cluster_of([100])
  disks.create("b", widening())
  disks.write("a", 0, alphabet[..13])  // It has 4, 8 and 1 bytes in its stretches.
  disks.write("b", 12, alphabet[..9])
  _ = disks.add_node(100)
  expect disks.files_on(0) == ["a", "b"]
  expect disks.relieve(0, 20) == ["a"]
}

test "a node that has been relieved goes by what its files have there now" {
  var disks = crowded(100)
  expect disks.relieve(0, 38) == ["large"]
  disks.write("small", 3, "d")
  disks.shorten("middle", 2)
  disks.remove("tie")
  disks.set_state(1, :draining)
  disks.put("tie", width: 1, stripe_size: 1, size: 3)
  disks.shorten("large", 5)
  disks.restripe("large")
  disks.set_state(1, :up)
  expect disks.relieve(0, 0) == ["large", "small", "tie", "middle"]
}

test "a file that just fills the other nodes moves, even after one that couldn't" {
  var disks = crowded(5)
  _ = disks.add_node(3)
  expect disks.relieve(0, 31) == ["middle"] and disks.used() == [31, 5, 3]
}

test "a file that can't move is passed over" {
  var disks = crowded(12)
  expect disks.relieve(0, 30) == ["middle", "small"]
}

test "a node that can't be relieved enough says why, and keeps the room that it gained" {
  var disks = crowded(12)
  expect disks.relieve(0, 5) fails :no_room
  expect disks.used() == [28, 11] and disks.text_of("middle") == alphabet[..8]
}

test "a node that can't be relieved gives the problem of the first file that stayed" {
  var disks = cluster_of([100, 90])
  disks.create("b", widening())
  disks.write("a", 4, alphabet[..8])  // This is on both nodes, and has 4 bytes on node 0.
  disks.write("b", 0, "abc")
  disks.set_state(1, :down)
  expect disks.files_on(0) == ["a", "b"]
  expect disks.restripe("b", away_from: 0) fails :no_room
  expect disks.relieve(0, 0) fails :unavailable(1)
}

test "a file with no bytes on a node isn't moved to relieve it, but can be restriped off it" {
  var disks = Cluster([10, 9, 4])
  disks.put("big", width: 1, stripe_size: 1, size: 7)
  disks.put("small", width: 3, stripe_size: 4, size: 3)
  expect disks.spread("small") == [[1, 2, 0]]
  disks.set_state(2, :draining)
  expect disks.relieve(0, 0) fails :no_room
  expect disks.spread("small") == [[1, 2, 0]] and disks.files_on(0) == ["big", "small"]

  disks.set_state(2, :up)
  var retired = copy disks
  retired.restripe("small", away_from: 0)
  expect retired.spread("small") == [[1, 2]] and retired.files_on(0) == ["big"]

  expect disks.relieve(0, 0) == ["big"]
  expect disks.starts("big") == [0, 6] and disks.spread("big") == [[1], [2]]
  expect disks.used() == [0, 9, 1]
  expect disks.spread("small") == [[1, 2, 0]] and disks.files_on(0) == ["small"]
}

test "a file that one relief moves to a node counts in that node's next" {
  var disks = Cluster([10, 10])
  disks.put_narrow([("a", 4), ("b", 3), ("c", 2)])
  expect disks.relieve(1, 2) == ["b"]
  expect disks.relieve(0, 3) == ["a"]
  expect disks.relieve(1, 0) == ["a", "c"] and disks.used() == [9, 0]
}

test "a copy of a cluster is relieved by its own files' sizes" {
  var disks = Cluster([20])
  disks.put_narrow([("a", 5), ("b", 4), ("c", 3)])
  _ = disks.add_node(20)
  expect disks.relieve(0, 7) == ["a"]

  var other = copy disks
  other.write("c", 3, "de")
  expect other.relieve(0, 0) == ["c", "b"]
  expect disks.relieve(0, 0) == ["b", "c"]
}

test "a node that's down can't be relieved until it's back, unless it's within the limit" {
  var disks = Cluster([10, 10])
  disks.put_narrow([("a", 4)])
  disks.set_state(0, :down)
  expect disks.relieve(0, 4).is_empty()
  expect disks.relieve(0, 3) fails :unavailable(0)
  expect disks.files_on(0) == ["a"]

  disks.set_state(0, :up)
  expect disks.relieve(0, 3) == ["a"]
}

test "a file whose name is empty comes first in a tie, and moves like any other" {
  var disks = Cluster([10])
  disks.put_narrow([("a", 2), ("", 2)])
  _ = disks.add_node(10)
  expect disks.files_on(0) == ["", "a"]
  expect disks.relieve(0, 2) == [""]
  expect disks.carry_out(disks.plan_read("", 0, 2)) == "ab".bytes
}
