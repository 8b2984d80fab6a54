test "shortening drops a file's end, and never makes it longer" {
  var disks = Cluster([10, 10, 10])
  disks.put("a", width: 3, stripe_size: 2, size: 14)
  disks.shorten("a", 9)
  expect disks.size("a") == 9 and disks.read("a", 0, 20) == "abcdefghi".bytes
  expect disks.used() == [4, 3, 2]

  before = copy disks
  disks.shorten("a", each(9, 100, Int.max_value()))
  expect disks.shorten("b", 0) fails :no_such_file
  expect disks.files == before.files and disks.used() == [4, 3, 2]
  expect disks.text_of("a") == "abcdefghi"
}

test "a stretch loses its nodes only if it starts at or past the new end" {
  var disks = Cluster([10, 10, 10])
  disks.create("a", one_then_two())
  disks.write("a", 0, "abcdefghij")
  disks.shorten("a", 5)
  expect disks.used() == [4, 1, 0] and disks.spread("a") == [[0], [1, 2]]
  expect disks.files_on(2) == ["a"]

  disks.shorten("a", 4)
  expect disks.spread("a") == [[0], []]
  expect disks.files_on(0) == ["a"] and disks.files_on(each(1, 2)).is_empty()

  _ = disks.add_node(20)
  disks.write("a", 4, "WXYZ")
  expect disks.spread("a") == [[0], [3, 1]] and disks.text_of("a") == "abcdWXYZ"
}

test "shortening frees room for any file" {
  var disks = Cluster([10, 10, 3])
  disks.put("a", width: 3, stripe_size: 2, size: 6)
  disks.write("a", 6, alphabet[6..23])
  expect disks.used() == [10, 10, 3] and disks.starts("a") == [0, 11]
  expect disks.put("b", width: 1, stripe_size: 1, size: 4) fails :no_room

  disks.shorten("a", 16)
  expect disks.used() == [7, 6, 3]
  disks.write("b", 0, "abcd")
  expect disks.spread("b") == [[1]]

  disks.shorten("a", 0)
  expect disks.size("a") == 0 and disks.starts("a") == [0] and disks.spread("a") == [[]]
  expect disks.used() == [0, 4, 0] and disks.text_of("b") == "abcd"
}

test "shortening drops a cut at the new end, and keeps one before it" {
  var disks = Cluster([10, 10, 3])
  disks.put("a", width: 3, stripe_size: 2, size: 6)
  disks.write("a", 6, "ghijklmnop")
  disks.shorten("a", 12)
  expect disks.starts("a") == [0, 11]

  plan = disks.plan_read("a", 0, 11)
  replies = disks.fetch_all(plan)
  disks.shorten("a", 11)
  expect disks.starts("a") == [0] and disks.spread("a") == [[0, 1, 2]]
  expect disks.assemble(plan, replies) == "abcdefghijk".bytes

  disks.write("a", 11, "L")
  expect disks.starts("a") == [0, 11] and disks.spread("a") == [[0, 1, 2], [0, 1]]
  expect disks.used() == [5, 4, 3]
  disks.shorten("a", 0)
  expect disks.starts("a") == [0] and disks.spread("a") == [[]]
}

test "the part before a dropped cut runs on to the next stretch that the file was created with" {
  var disks = Cluster([10, 10])
  disks.create("a", narrow([0, 6]))
  disks.write("a", 0, "ab")
  disks.set_state(0, :down)
  disks.write("a", 2, "cdefgh")
  expect disks.starts("a") == [0, 2, 6]

  disks.set_state(0, :up)
  disks.shorten("a", 1)
  expect disks.starts("a") == [0, 6] and disks.spread("a") == [[0], []]
  disks.write("a", 1, "BCDE")
  expect disks.used() == [5, 0] and disks.text_of("a") == "aBCDE"
}

test "shortening drops a cut that a restripe made" {
  var disks = Cluster([10, 10, 3])
  disks.put("a", width: 3, stripe_size: 2, size: 12)
  disks.restripe("a", away_from: 0)
  expect disks.starts("a") == [0, 7]
  disks.shorten("a", 3)
  expect disks.starts("a") == [0] and disks.spread("a") == [[1, 2]] and disks.used() == [0, 2, 1]
}

test "a file can be shortened while one of its nodes is down" {
  var disks = Cluster([10, 10, 10])
  disks.put("a", width: 3, stripe_size: 2, size: 12)
  disks.set_state(2, :down)
  disks.shorten("a", 5)
  expect disks.used() == [2, 2, 1]
  expect disks.read("a", 0, 12) fails :unavailable(2)
  disks.shorten("a", 4)
  expect disks.read("a", 0, 12) == "abcd".bytes
}

test "shortening skips a hole, however large, and the file may then end in one" {
  disks = ending_in_a_hole()
  expect disks.used() == [2, 0] and disks.spread("a") == [[0], [], []]
  expect disks.read("a", 0, 10) == ['a', 'b', 0, 0, 0, 0]
}

test "dropped bytes don't come back when the file grows again" {
  var disks = Cluster([10, 10, 10])
  disks.put("a", width: 3, stripe_size: 2, size: 12)
  disks.set_state(1, each(NodeState.all))
  disks.shorten("a", 3)
  disks.set_state(1, :up)
  disks.write("a", 9, "z")
  expect disks.read("a", 0, 20) == ['a', 'b', 'c', 0, 0, 0, 0, 0, 0, 'z']
  expect disks.used() == [2, 2, 0]
}
