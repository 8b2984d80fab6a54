import ./layout { mib }

test "a file starts on one node, and spreads as it grows" {
  var disks = cluster_of([100, 103, 102])
  expect disks.spread("a") == [[], [], []]
  disks.write("a", 0, alphabet[..4])
  expect disks.spread("a") == [[1], [], []]
  disks.write("a", 4, alphabet[4..12])
  expect disks.spread("a") == [[1], [2, 0], []]
  disks.write("a", 12, alphabet[12..])
  expect disks.spread("a") == [[1], [2, 0], [1, 2, 0]]
  expect disks.text_of("a") == alphabet and disks.used() == [7, 10, 9]
}

test "a file of the standard layout spreads over three nodes" {
  var disks = Cluster([100 * mib, 100 * mib, 100 * mib])
  disks.create("a", Layout.standard())
  disks.write("a", 0, List.filled(20 * mib, u8('x')))
  expect disks.spread("a") == [[0], [1, 2], [0, 1, 2]]
  expect disks.used() == [3 * mib, 8 * mib + 512 * kib, 8 * mib + 512 * kib]

  offsets = [mib + 256 * kib - 1, mib + 256 * kib, 17 * mib, 19 * mib]
  places = offsets.filter_map(offset => disks.locate("a", offset))
  expect places.map(each => each.node) == [1, 2, 1, 0]
  expect places.map(each => each.offset) == [256 * kib - 1, 0, 0, mib]
}

test "a file can be as large as an Int, and no larger" {
  var disks = cluster_of([10, 10, 10])
  disks.write("a", Int.max_value() - 8, alphabet[..8])
  expect disks.read("a", Int.max_value() - 8, 100) == alphabet[..8].bytes
  expect disks.write("a", Int.max_value() - 8, alphabet[..9]) fails :too_large
}

test "a write that doesn't fit changes nothing, and an overwrite needs no room" {
  var disks = cluster_of([3])
  expect disks.write("a", 2, "cdef") fails :no_room
  expect disks.spread("a") == [[], [], []]
  disks.write("a", 0, "abc")
  expect disks.write("a", 0, "wxyz") fails :node_full(0)
  disks.write("a", 1, "BC")
  expect disks.text_of("a") == "aBC"
}

test "a write that needs a node that's down changes nothing" {
  var disks = cluster_of([100, 103, 102])
  disks.write("a", 0, alphabet[..12])
  disks.set_state(0, :down)
  expect disks.write("a", 0, "ABCDEFGHIJKLMNOP") fails :unavailable(0)
  disks.set_state(0, :up)
  expect disks.text_of("a") == alphabet[..12] and disks.spread("a")[2].is_empty()
}

test "a node that's draining still serves the stretches that it has" {
  var disks = cluster_of([900, 100])
  disks.write("a", 0, "a")
  disks.set_state(0, :draining)
  disks.write("a", 1, alphabet[1..])
  expect disks.text_of("a") == alphabet and disks.spread("a") == [[0], [1], [1]]
  expect disks.set_state(2, :up) fails :no_such_node(2)
}
