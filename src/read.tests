test "holes read as zeros, and take no room" {
  var disks = cluster_of([10, 10, 10]), out = [u8(9); 20]
  disks.write("a", 16, "x")
  expect disks.read_into("a", 0, edit out) == 17
  expect out[..16].all(byte => byte == 0) and out[16..] == ['x', 9, 9, 9]
  expect disks.locate("a", 3) is none and disks.used().sum() == 1
}

test "a read stops at the end of the file, which an empty write doesn't move" {
  var disks = cluster_of([10])
  disks.write("a", 0, "abc")
  disks.write("a", 50, "")
  expect disks.size("a") == 3 and disks.read("a", 1, Int.max_value()) == "bc".bytes
  expect disks.read("a", each(3, 4, Int.max_value()), Int.max_value()).is_empty()
}

test "bytes on a node that's down give an error, and the rest can still be read" {
  var disks = cluster_of([100, 103, 102]), out = [u8(9); 8]
  disks.write("a", 0, alphabet)
  disks.set_state(0, :down)
  expect disks.read("a", 0, 6) == "abcdef".bytes
  expect disks.read("a", 0, 7) fails :unavailable(0)
  expect disks.read_into("a", 0, edit out) fails :unavailable(0)
  expect out == [u8(9); 8]

  disks.set_state(0, :up)
  expect disks.text_of("a") == alphabet
}

test "a hole on a node that's down isn't taken for zeros" {
  var disks = cluster_of([100, 100])
  disks.write("a", 15, "x")
  disks.set_state(0, :down)
  expect disks.nodes[0].used == 0
  expect disks.read("a", 12, 1) fails :unavailable(0)
  expect disks.read("a", 0, 12) == List.filled(12, u8(0))
}
