import ./layout { Stretch, every_node }

const alphabet = "abcdefghijklmnopqrstuvwxyz"

// Its first 4 bytes go on one node, the next 8 on two, and the rest on all of them.
fn widening() -> Layout {
  Layout([
    Stretch { start: 0, width: 1, stripe_size: 4 },
    Stretch { start: 4, width: 2, stripe_size: 2 },
    Stretch { start: 12, width: every_node, stripe_size: 3 },
  ])
}

// Its first 4 bytes go on one node, and the rest on two.
fn one_then_two() -> Layout {
  Layout([
    Stretch { start: 0, width: 1, stripe_size: 1 },
    Stretch { start: 4, width: 2, stripe_size: 1 },
  ])
}

// Each of its stretches goes on one node.
fn narrow(starts: [Offset], stripe_size: Int = 1) -> Layout {
  Layout(starts.map(start => Stretch { start, width: 1, stripe_size }))
}

// Makes a cluster with an empty file "a" of the widening layout.
fn cluster_of(capacities: [Offset]) -> Cluster {
  var made = Cluster(capacities)
  made.create("a", widening())
  made
}

// Makes a file "a" with stretches from 0, 4 and 8, which has "ab" and then ends at 6, in a stretch
// with no nodes.
fn ending_in_a_hole() -> Cluster {
  var disks = Cluster([10, 10])
  disks.create("a", narrow([0, 4, 8]))
  disks.write("a", 0, "ab")
  disks.write("a", 1 << 62, "yz")
  disks.shorten("a", 6)
  disks
}

// Makes a file of one stretch, which holds the first so many letters.
fn Cluster.put(edit self, name: Str, width: Int, stripe_size: Int, size: Int) {
  @create(name, Layout([Stretch { start: 0, width, stripe_size }]))
  @write(name, 0, alphabet[..size])
}

fn Cluster.used(self) -> List<Int> { @nodes.map(each => Int(each.used)) }

fn Cluster.text_of(self, name: Str) -> Text { @read(name, 0, 1000).utf8_lossy() }

// Lists the nodes of each of a file's stretches.
fn Cluster.spread(self, name: Str) -> List<List<NodeId>> {
  @files[name].placements.map(each => each?.nodes else [])
}

fn Cluster.starts(self, name: Str) -> List<Int> {
  @files[name].layout.stretches.map(each => Int(each.start))
}

fn Cluster.fetch_all(self, plan: Plan) -> List<Reply> {
  plan.requests().map(request => @fetch(request))
}

fn Cluster.carry_out(self, plan: Plan) -> List<u8> { @assemble(plan, @fetch_all(plan)) }

test "names are checked" {
  var disks = cluster_of([10])
  expect disks.create("a", widening()) fails :file_exists
  expect disks.write("b", 0, "") fails :no_such_file
  expect disks.read("b", 0, 0) fails :no_such_file
}

test "nodes are checked, but a missing file is reported first" {
  var disks = Cluster([10])
  disks.create("a", narrow([0]))
  disks.remove("a")
  expect disks.restripe("a", away_from: 1) fails :no_such_file
  expect disks.files_on(1) fails :no_such_node(1)
}

test "removing a file frees its room, and none of it shows in the next of that name" {
  var disks = cluster_of([100, 100, 100])
  disks.create("b", widening())
  disks.write("a", 0, alphabet)
  disks.write("b", 0, "kept")
  disks.set_state(0, each(NodeState.all))
  disks.remove("a")
  expect disks.used().sum() == 4 and disks.text_of("b") == "kept"
  expect disks.remove("a") fails :no_such_file

  disks.create("a", widening())
  disks.write("a", 2, "x")
  expect disks.read("a", 0, 9) == [0, 0, 'x']
}

test "a file that's restriped away from a node no longer needs it" {
  var disks = cluster_of([100, 103, 102])
  disks.write("a", 0, alphabet)
  disks.restripe("a", away_from: 0)
  expect disks.spread("a") == [[1], [2, 1], [2, 1]] and disks.used() == [0, 14, 12]
  disks.set_state(0, :down)
  expect disks.text_of("a") == alphabet
}

test "restriping widens a stretch that was narrowed" {
  var disks = cluster_of([100])
  disks.write("a", 0, alphabet)
  _ = disks.add_node(100)
  _ = disks.add_node(100)
  disks.restripe("a")
  expect disks.spread("a").map(nodes => nodes.size) == [1, 2, 3]
  expect disks.text_of("a") == alphabet
}

test "a restripe that can't move every stretch moves none" {
  var disks = cluster_of([100, 20])
  disks.write("a", 0, alphabet)
  spread = disks.spread("a")
  expect disks.restripe("a", away_from: 0) fails :no_room
  expect disks.restripe("a", away_from: 2) fails :no_such_node(2)
  expect disks.restripe("b") fails :no_such_file
  expect disks.spread("a") == spread and disks.text_of("a") == alphabet
}

test "a restripe doesn't turn what's on a node that's down into a hole" {
  var disks = cluster_of([100, 103, 102])
  disks.write("a", 0, alphabet)
  disks.set_state(0, :down)
  expect disks.restripe("a", away_from: each(0, 2)) fails :unavailable(0)
  disks.set_state(0, :up)
  expect disks.text_of("a") == alphabet
}

test "a file can leave a node that's down if it ends before that node's first stripe" {
  var disks = cluster_of([100, 90, 80])
  disks.write("a", 12, "abc")
  disks.set_state(2, :down)
  disks.restripe("a", away_from: 2)
  disks.write("a", 15, "defghi")
  expect disks.read("a", 12, 9) == "abcdefghi".bytes
}

test "a restripe skips holes, however large" {
  var disks = cluster_of([100, 100, 100])
  offsets = [20, 1 << 40, Int.max_value() - 8]
  for offset in offsets { disks.write("a", offset, "abcdefgh") }
  disks.restripe("a", away_from: each(0..3))
  expect disks.used().sum() == 24
  for offset in offsets {
    expect disks.read("a", offset - 1, 9) == concat([[0], "abcdefgh"])
  }
}

test "a restripe copies a stretch that's larger than its buffer" {
  var disks = Cluster([1 << 30, 1 << 30, 1 << 30])
  disks.create("a", Layout([Stretch { start: 0, width: 3, stripe_size: 5000 }]))
  bytes = List.filled_by(2 * copy_size + 77, i => u8(i % 251))
  disks.write("a", 3, bytes)
  disks.restripe("a", away_from: 1)
  expect disks.read("a", 3, bytes.size) == bytes and disks.used().sum() == bytes.size
}

test "a file can leave a node if the others can hold it in place of their shares" {
  var disks = Cluster([10, 10, 10])
  disks.put("a", width: 3, stripe_size: 1, size: 18)
  disks.restripe("a", away_from: 0)
  expect disks.spread("a") == [[1, 2]] and disks.used() == [0, 9, 9]
  disks.set_state(0, :down)
  expect disks.text_of("a") == alphabet[..18]
}

test "a crowded node can be replaced by one as large" {
  var disks = Cluster([10, 10, 10])
  disks.put("a", width: 3, stripe_size: 1, size: 24)
  expect disks.restripe("a", away_from: 0) fails :no_room
  expect disks.used() == [8, 8, 8]

  _ = disks.add_node(10)
  disks.restripe("a", away_from: 0)
  expect disks.spread("a") == [[1, 2, 3]] and disks.used() == [0, 8, 8, 8]
  expect disks.text_of("a") == alphabet[..24]
}

test "a node that's full only of moving bytes is eligible, unless it's draining" {
  var disks = Cluster([8, 8, 8])
  disks.put("a", width: every_node, stripe_size: 2, size: 24)
  _ = disks.add_node(8)
  disks.restripe("a")
  expect disks.spread("a") == [[0, 1, 2, 3]] and disks.used() == [6, 6, 6, 6]

  disks.set_state(1, :draining)
  disks.restripe("a")
  expect disks.spread("a") == [[0, 2, 3]] and disks.text_of("a") == alphabet[..24]
}

test "a stretch that stays keeps its room" {
  var disks = Cluster([12, 11, 10])
  disks.create("a", one_then_two())
  disks.write("a", 0, alphabet[..16])
  expect disks.used() == [4, 6, 6]
  disks.restripe("a", away_from: 2)
  expect disks.spread("a") == [[0], [1, 0]] and disks.used() == [10, 6, 0]
}

test "an early stretch can take the room of a later one" {
  var disks = Cluster([4])
  disks.create("a", one_then_two())
  disks.write("a", 0, alphabet[..4])
  _ = disks.add_node(6)
  disks.write("a", 4, alphabet[4..9])
  expect disks.spread("a") == [[0], [1]] and disks.used() == [4, 5]
  disks.restripe("a")
  expect disks.spread("a") == [[1], [0, 1]] and disks.used() == [3, 6]
  expect disks.text_of("a") == alphabet[..9]
}

test "a stretch that comes back to the same nodes has still been restriped" {
  var disks = Cluster([2, 2])
  disks.put("a", width: 2, stripe_size: 2, size: 4)
  plan = disks.plan_read("a", 0, 4)
  replies = disks.fetch_all(plan)
  disks.restripe("a")
  expect disks.spread("a") == [[0, 1]] and disks.text_of("a") == "abcd"
  expect disks.fetch(plan.requests()[each(0, 1)]) fails :stale_request
  expect disks.assemble(plan, replies) fails :stale_request
}

test "each part of a cut stretch is restriped by itself, and stays narrow until it is" {
  var disks = Cluster([20, 20, 20])
  disks.put("a", width: 3, stripe_size: 2, size: 6)
  disks.set_state(1, :down)
  disks.write("a", 6, "ghijkl")
  disks.set_state(1, :up)
  disks.write("a", 12, "mnop")
  expect disks.used() == [8, 2, 6]

  second = disks.files["a"].placements[1]
  disks.restripe("a", away_from: 1)
  expect disks.spread("a") == [[0, 2], [2, 0]] and disks.files["a"].placements[1] == second
  disks.restripe("a")
  expect disks.starts("a") == [0, 8] and disks.spread("a") == [[0, 1, 2], [1, 2, 0]]
  expect disks.used() == [6, 6, 4] and disks.text_of("a") == alphabet[..16]
}

test "a restripe cuts a stretch that fits at no width" {
  var disks = Cluster([10, 10, 10])
  disks.put("a", width: 3, stripe_size: 1, size: 24)
  expect disks.restripe("a", away_from: 0) fails :no_room
  expect disks.starts("a") == [0]

  _ = disks.add_node(5)
  disks.restripe("a", away_from: 0)
  expect disks.starts("a") == [0, 17] and disks.spread("a") == [[1, 2, 3], [1, 2]]
  expect disks.used() == [0, 10, 9, 5] and disks.text_of("a") == alphabet[..24]
}

test "a restripe that cuts one stretch leaves a plan for a later one good" {
  var disks = Cluster([10, 6, 5])
  disks.create("a", narrow([0, 8]))
  disks.write("a", 0, "abcdefghij")
  expect disks.spread("a") == [[0], [1]]
  plan = disks.plan_read("a", 8, 2)
  expect disks.relieve(0, 0) == ["a"]
  expect disks.starts("a") == [0, 5, 8] and disks.spread("a") == [[2], [1], [1]]
  expect disks.carry_out(plan) == "ij".bytes
  disks.set_state(0, :down)
  expect disks.text_of("a") == "abcdefghij"
}

test "a restripe cuts at a byte that's stored, and never in a hole" {
  var disks = Cluster([10, 3, 2])
  disks.put("a", width: 1, stripe_size: 1, size: 3)
  disks.write("a", 1 << 40, "yz")
  disks.restripe("a", away_from: 0)
  expect disks.starts("a") == [0, 1 << 40] and disks.used() == [0, 3, 2]
  expect disks.read("a", (1 << 40) - 1, 9) == [0, 'y', 'z']
}

test "shortening drops a file's end, and never makes it longer" {
  var disks = Cluster([10, 10, 10])
  disks.put("a", width: 3, stripe_size: 2, size: 14)
  disks.shorten("a", 9)
  expect disks.size("a") == 9 and disks.read("a", 0, 20) == "abcdefghi".bytes
  expect disks.used() == [4, 3, 2]

  before = copy disks
  disks.shorten("a", each(9, 100, Int.max_value()))
  expect disks.shorten("b", 0) fails :no_such_file
  expect disks.files == before.files and disks.used() == [4, 3, 2]
  expect disks.text_of("a") == "abcdefghi"
}

test "a stretch loses its nodes only if it starts at or past the new end" {
  var disks = Cluster([10, 10, 10])
  disks.create("a", one_then_two())
  disks.write("a", 0, "abcdefghij")
  disks.shorten("a", 5)
  expect disks.used() == [4, 1, 0] and disks.spread("a") == [[0], [1, 2]]
  expect disks.files_on(2) == ["a"]

  disks.shorten("a", 4)
  expect disks.spread("a") == [[0], []]
  expect disks.files_on(0) == ["a"] and disks.files_on(each(1, 2)).is_empty()

  _ = disks.add_node(20)
  disks.write("a", 4, "WXYZ")
  expect disks.spread("a") == [[0], [3, 1]] and disks.text_of("a") == "abcdWXYZ"
}

test "shortening frees room for any file" {
  var disks = Cluster([10, 10, 3])
  disks.put("a", width: 3, stripe_size: 2, size: 6)
  disks.write("a", 6, alphabet[6..23])
  expect disks.used() == [10, 10, 3] and disks.starts("a") == [0, 11]
  expect disks.put("b", width: 1, stripe_size: 1, size: 4) fails :no_room

  disks.shorten("a", 16)
  expect disks.used() == [7, 6, 3]
  disks.write("b", 0, "abcd")
  expect disks.spread("b") == [[1]]

  disks.shorten("a", 0)
  expect disks.size("a") == 0 and disks.starts("a") == [0] and disks.spread("a") == [[]]
  expect disks.used() == [0, 4, 0] and disks.text_of("b") == "abcd"
}

test "shortening drops a cut at the new end, and keeps one before it" {
  var disks = Cluster([10, 10, 3])
  disks.put("a", width: 3, stripe_size: 2, size: 6)
  disks.write("a", 6, "ghijklmnop")
  disks.shorten("a", 12)
  expect disks.starts("a") == [0, 11]

  plan = disks.plan_read("a", 0, 11)
  replies = disks.fetch_all(plan)
  disks.shorten("a", 11)
  expect disks.starts("a") == [0] and disks.spread("a") == [[0, 1, 2]]
  expect disks.assemble(plan, replies) == "abcdefghijk".bytes

  disks.write("a", 11, "L")
  expect disks.starts("a") == [0, 11] and disks.spread("a") == [[0, 1, 2], [0, 1]]
  expect disks.used() == [5, 4, 3]
  disks.shorten("a", 0)
  expect disks.starts("a") == [0] and disks.spread("a") == [[]]
}

test "the part before a dropped cut runs on to the next stretch that the file was created with" {
  var disks = Cluster([10, 10])
  disks.create("a", narrow([0, 6]))
  disks.write("a", 0, "ab")
  disks.set_state(0, :down)
  disks.write("a", 2, "cdefgh")
  expect disks.starts("a") == [0, 2, 6]

  disks.set_state(0, :up)
  disks.shorten("a", 1)
  expect disks.starts("a") == [0, 6] and disks.spread("a") == [[0], []]
  disks.write("a", 1, "BCDE")
  expect disks.used() == [5, 0] and disks.text_of("a") == "aBCDE"
}

test "shortening drops a cut that a restripe made" {
  var disks = Cluster([10, 10, 3])
  disks.put("a", width: 3, stripe_size: 2, size: 12)
  disks.restripe("a", away_from: 0)
  expect disks.starts("a") == [0, 7]
  disks.shorten("a", 3)
  expect disks.starts("a") == [0] and disks.spread("a") == [[1, 2]] and disks.used() == [0, 2, 1]
}

test "a file can be shortened while one of its nodes is down" {
  var disks = Cluster([10, 10, 10])
  disks.put("a", width: 3, stripe_size: 2, size: 12)
  disks.set_state(2, :down)
  disks.shorten("a", 5)
  expect disks.used() == [2, 2, 1]
  expect disks.read("a", 0, 12) fails :unavailable(2)
  disks.shorten("a", 4)
  expect disks.read("a", 0, 12) == "abcd".bytes
}

test "shortening skips a hole, however large, and the file may then end in one" {
  disks = ending_in_a_hole()
  expect disks.used() == [2, 0] and disks.spread("a") == [[0], [], []]
  expect disks.read("a", 0, 10) == ['a', 'b', 0, 0, 0, 0]
}

test "dropped bytes don't come back when the file grows again" {
  var disks = Cluster([10, 10, 10])
  disks.put("a", width: 3, stripe_size: 2, size: 12)
  disks.set_state(1, each(NodeState.all))
  disks.shorten("a", 3)
  disks.set_state(1, :up)
  disks.write("a", 9, "z")
  expect disks.read("a", 0, 20) == ['a', 'b', 'c', 0, 0, 0, 0, 0, 0, 'z']
  expect disks.used() == [2, 2, 0]
}

// Makes a file "a" with "abcd" on node 0, and then two bytes of a stretch that's on node 0 too, and
// stores nothing.
fn with_an_empty_stretch(spare_room: Offset) -> Cluster {
  var disks = Cluster([10])
  disks.create("a", one_then_two())
  disks.write("a", 0, "abcd")
  disks.write("a", 9, "z")
  disks.shorten("a", 6)
  _ = disks.add_node(spare_room)
  disks
}

test "a restripe places a stretch with no bytes, or leaves it no nodes if no room is left" {
  spare_room = each(4, 5)
  var disks = with_an_empty_stretch(spare_room)
  expect disks.spread("a") == [[0], [0]]
  disks.restripe("a", away_from: 0)
  expect disks.spread("a") == if spare_room == 5 { [[1], [1]] } else { [[1], []] }
  expect disks.used() == [0, 4] and disks.files_on(0).is_empty()
  disks.set_state(0, :down)
  expect disks.read("a", 0, 10) == ['a', 'b', 'c', 'd', 0, 0]
}

test "a restripe that's refused leaves a stretch with no bytes on its nodes" {
  var disks = with_an_empty_stretch(3)
  expect disks.restripe("a", away_from: 0) fails :no_room
  expect disks.spread("a") == [[0], [0]]
}

test "a file that stores nothing can leave the only node" {
  var disks = cluster_of([10])
  disks.write("a", 3, "d")
  disks.shorten("a", 2)
  plan = disks.plan_read("a", 0, 2)
  disks.restripe("a", away_from: 0)
  expect disks.files_on(0).is_empty() and disks.read("a", 0, 9) == [0, 0]
  expect disks.carry_out(plan) fails :stale_request
  disks.write("a", 2, "c")
  expect disks.read("a", 0, 9) == [0, 0, 'c']
}

test "a request is stale once any one of its extents has moved" {
  var disks = cluster_of([100, 103, 102])
  disks.write("a", 0, alphabet)
  plan = disks.plan_read("a", 0, 100)
  request = plan.requests()[1]
  expect request.extents.map(extent => extent.object.stretch_start) == [0, 12]
  disks.restripe("a", away_from: 0)
  expect disks.files["a"].has_extent(request.extents[0])
  expect disks.fetch(request) fails :stale_request
}

// Makes a file "a" with a hole for its first 4 bytes, and 2 more bytes on node 0.
fn with_a_hole() -> Cluster {
  var disks = Cluster([100, 100])
  disks.create("a", narrow([0, 4], stripe_size: 4))
  disks.write("a", 4, "ef")
  disks
}

test "a kept plan doesn't give zeros for a hole that has since been written" {
  var disks = with_a_hole()
  plan = disks.plan_read("a", 0, 6)
  disks.write("a", 4, "EF")
  expect disks.assemble(plan, [disks.fetch(plan.requests()[0])]) == [0, 0, 0, 0, 'E', 'F']

  disks.write("a", 0, "abcd")
  disks.write("a", 4, "xy")
  expect disks.spread("a") == [[1], [0]]
  disks.set_state(1, each(NodeState.all))
  expect disks.fetch(plan.requests()[0]) fails :stale_request
}

test "a kept plan that's all holes doesn't give zeros once they've been written" {
  var disks = with_a_hole()
  plan = disks.plan_read("a", 0, 4)
  expect plan.requests().is_empty() and disks.carry_out(plan) == [0, 0, 0, 0]

  disks.write("a", 0, "abcd")
  disks.set_state(1, each(NodeState.all))
  expect disks.carry_out(plan) fails :stale_request
}

test "a kept plan is stale if any one of its holes gets nodes, but not for another file's" {
  var disks = cluster_of([100, 100])
  disks.create("b", widening())
  disks.write("a", 12, "m")
  plan = disks.plan_read("a", 0, 13)
  disks.write("b", 0, alphabet)
  expect plan.holes.size == 2 and disks.fetch(plan.requests()[0]).bytes == "m".bytes
  disks.write("a", each(3, 11), "x")
  expect disks.fetch(plan.requests()[0]) fails :stale_request
}

test "a newer plan's replies don't bring back a kept plan's hole" {
  var disks = with_a_hole()
  kept = disks.plan_read("a", 0, 6)
  disks.write("a", 0, "abcd")
  disks.set_state(1, :down)
  newer = disks.plan_read("a", each(0, 4), 6)
  expect newer.requests()[0].extents == kept.requests()[0].extents
  replies = [disks.fetch(newer.requests()[0])]
  expect kept.join(replies) fails WrongReplies {}
  expect disks.assemble(kept, replies) fails :stale_request
}

test "a reply from before a write isn't assembled with one from after it" {
  var disks = cluster_of([100, 100])
  disks.write("a", 7, "x")
  plan = disks.plan_read("a", 4, 4)
  early = disks.fetch(plan.requests()[0])
  disks.write("a", 4, "efgh")
  disks.set_state(0, :down)
  late = disks.fetch(plan.requests()[1])
  expect disks.assemble(plan, [early, late]) fails :stale_request

  disks.set_state(0, :up)
  expect disks.assemble(plan, [disks.fetch(plan.requests()[0]), late]) == "efgh".bytes
}

// Makes a file "a" with "ab" on node 0, and "cd" on node 1.
fn recording() -> Cluster {
  var disks = Cluster([20, 20])
  disks.put("a", width: 2, stripe_size: 2, size: 4)
  disks
}

test "appends don't make a reply stale, but any other write does" {
  var disks = recording()
  plan = disks.plan_read("a", 0, 100)
  early = disks.fetch(plan.requests()[0])
  disks.write("a", 4, "efgh")
  late = disks.fetch(plan.requests()[1])
  disks.write("a", 12, "z")
  expect disks.assemble(plan, [early, late]) == "abcd".bytes

  disks.write("a", each(12, 9), "y")  // The second fills part of a hole.
  expect disks.assemble(plan, [early, late]) fails :stale_request
}

test "a write across the end isn't an append, and a later append doesn't make up for it" {
  var disks = recording()
  plan = disks.plan_read("a", 0, 100)
  replies = disks.fetch_all(plan)
  disks.write("a", 3, "XY")
  disks.write("a", 5, "z")
  expect disks.assemble(plan, replies) fails :stale_request
  expect disks.carry_out(plan) == "abcX".bytes
}

test "a reply outlasts an append that places a stretch, and a write that stores nothing" {
  var disks = cluster_of([10, 10])
  disks.write("a", 4, "ef")
  plan = disks.plan_read("a", 0, 100)
  replies = disks.fetch_all(plan)
  disks.write("a", each(6, 12, 50), alphabet[..8])
  disks.write("a", 0, "")
  expect disks.write("a", 4, alphabet) fails :node_full(_)
  expect disks.spread("a")[2].size == 2
  expect disks.assemble(plan, replies) == [0, 0, 0, 0, 'e', 'f']
  expect disks.carry_out(plan) == [0, 0, 0, 0, 'e', 'f']
}

test "a request that reaches past the end doesn't give zeros for what's then appended" {
  var disks = recording(), ahead = recording()
  ahead.write("a", 4, "e")
  plan = ahead.plan_read("a", 0, 100)
  expect disks.fetch(plan.requests()[0]) fails :stale_request
  disks.write("a", 4, "e")
  expect disks.carry_out(plan) == "abcde".bytes
}

test "a reply serves a newer plan, if the appends since have all gone to other nodes" {
  var disks = recording()
  kept = disks.fetch(disks.plan_read("a", 0, 100).requests()[1])
  disks.write("a", 4, "ef")
  plan = disks.plan_read("a", 0, 100)
  expect disks.assemble(plan, [disks.fetch(plan.requests()[0]), kept]) == "abcdef".bytes
}

test "shortening spoils a plan and its replies only if it drops some of their bytes" {
  var disks = Cluster([10, 10, 10])
  disks.put("a", width: 3, stripe_size: 2, size: 12)
  plan = disks.plan_read("a", 0, 5)
  replies = disks.fetch_all(plan)
  disks.shorten("a", 8)
  disks.shorten("a", 5)
  expect disks.assemble(plan, replies) == "abcde".bytes and disks.carry_out(plan) == "abcde".bytes

  disks.shorten("a", 4)
  expect disks.assemble(plan, replies) fails :stale_request
  expect disks.carry_out(plan) fails :stale_request
}

test "a reply whose bytes were dropped stays stale when the file grows back" {
  var disks = recording()
  plan = disks.plan_read("a", 0, 4)
  before = disks.fetch_all(plan)
  disks.shorten("a", 3)
  expect disks.fetch(plan.requests()[1]) fails :stale_request
  disks.write("a", 3, "XYZ")
  disks.shorten("a", each(4, 5, 6))
  expect disks.assemble(plan, before) fails :stale_request
  expect disks.carry_out(plan) == "abcX".bytes
}

test "a reply outlasts trims and appends past its end, however short the file was before" {
  var disks = recording()
  disks.shorten("a", 1)
  disks.write("a", 1, "BCDE")
  plan = disks.plan_read("a", 0, 4)
  replies = disks.fetch_all(plan)
  for size in [4, 6, 8, 5, 4] {
    disks.shorten("a", size)
    disks.write("a", size, "xyz")
    expect disks.assemble(plan, replies) == "aBCD".bytes
  }
}

test "shortening doesn't make up for an earlier write" {
  var disks = recording()
  plan = disks.plan_read("a", 0, 2)
  replies = disks.fetch_all(plan)
  disks.write("a", 0, "X")
  disks.shorten("a", 3)
  expect disks.assemble(plan, replies) fails :stale_request
}

test "an append that gives nodes to a hole spoils only the plans that have that hole" {
  var disks = ending_in_a_hole()
  with_hole = disks.plan_read("a", each(0, 4), 6)
  without = disks.plan_read("a", 0, 4)
  spoiled = disks.fetch_all(with_hole)
  good = disks.fetch_all(without)
  disks.write("a", 6, "g")
  for request in with_hole.requests() { expect disks.fetch(request) fails :stale_request }
  expect disks.assemble(with_hole, spoiled) fails :stale_request
  expect disks.assemble(without, good) == ['a', 'b', 0, 0]
}

test "a request is stale if its hole has been cut, and only the later part has nodes" {
  var disks = Cluster([3, 2])
  disks.create("a", narrow([0, 2, 8]))
  disks.write("a", 0, "ab")
  disks.write("a", 8, "z")
  plan = disks.plan_read("a", 0, 4)
  shorter = disks.plan_read("a", 0, 3)
  disks.shorten("a", 2)
  disks.write("a", 3, "d")
  disks.shorten("a", 3)  // The stretch from 2 is on node 1, and stores nothing.
  disks.set_state(1, :down)
  disks.write("a", 3, "D")
  disks.set_state(1, :up)
  disks.restripe("a", away_from: 1)
  expect disks.starts("a") == [0, 2, 3, 8] and disks.spread("a") == [[0], [], [0], []]
  expect disks.fetch(plan.requests()[0]) fails :stale_request
  expect disks.carry_out(shorter) == ['a', 'b', 0]
}

test "a request that a cut made stale is good again once the cut is dropped" {
  var disks = recording()
  plan = disks.plan_read("a", 0, 4)
  disks.shorten("a", 3)
  disks.set_state(1, :down)
  disks.write("a", 3, "X")
  disks.set_state(1, :up)
  with_cut = disks.plan_read("a", 0, 4)
  disks.shorten("a", 3)
  disks.write("a", 3, "Y")
  expect disks.carry_out(plan) == "abcY".bytes
  expect disks.carry_out(with_cut) fails :stale_request
}

test "a request doesn't give zeros for dropped bytes that have come back on another node" {
  var disks = recording()
  plan = disks.plan_read("a", 0, 4)
  disks.shorten("a", 3)
  disks.set_state(1, :down)
  disks.write("a", 3, "D")
  disks.set_state(1, :up)
  expect disks.starts("a") == [0, 3] and disks.text_of("a") == "abcD"
  expect disks.fetch(plan.requests()[0]).bytes == "ab".bytes
  expect disks.fetch(plan.requests()[1]) fails :stale_request
}

test "a fetch doesn't give zeros for dropped bytes" {
  var disks = Cluster([10, 10, 10])
  disks.put("a", width: 1, stripe_size: 2, size: 6)
  plan = disks.plan_read("a", 0, 6)
  disks.shorten("a", each(2, 5))
  expect disks.fetch(plan.requests()[0]) fails :stale_request
}

test "only the requests that reach past the end are stale, and only until the file grows back" {
  var disks = Cluster([10, 10, 10])
  disks.put("a", width: 3, stripe_size: 2, size: 6)
  plan = disks.plan_read("a", 0, 6)
  disks.shorten("a", 3)
  expect disks.fetch(plan.requests()[0]).bytes == "ab".bytes
  expect disks.fetch(plan.requests()[each(1, 2)]) fails :stale_request
  disks.write("a", 3, "XYZ")
  expect disks.carry_out(plan) == "abcXYZ".bytes
}

test "a request fails if its node has gone down, or its file has moved or been replaced" {
  var disks = cluster_of([100])
  disks.write("a", 0, "abc")
  plan = disks.plan_read("a", 0, 3)
  request = plan.requests()[0]
  disks.set_state(0, :down)
  expect disks.fetch(request) fails :unavailable(0)

  disks.set_state(0, :up)
  if each(true, false) {
    disks.restripe("a")
  } else {
    disks.remove("a")
    disks.create("a", widening())
    disks.write("a", 0, "xyz")
  }

  expect disks.fetch(request) fails :stale_request
}

test "a reader is told to plan again once its file has left a node that's down" {
  var disks = Cluster([10, 10, 10])
  disks.put("a", width: 1, stripe_size: 2, size: 6)
  first = disks.plan_read("a", 0, 6)
  disks.set_state(0, :down)
  expect disks.carry_out(first) fails :unavailable(0)

  disks.set_state(0, :up)
  disks.restripe("a", away_from: 0)
  disks.set_state(0, :down)
  expect disks.fetch(first.requests()[0]) fails :stale_request
  second = disks.plan_read("a", 0, 6)
  expect disks.carry_out(second) == "abcdef".bytes

  disks.set_state(1, :down)
  expect disks.fetch(second.requests()[0]) fails :unavailable(1)
  disks.shorten("a", 2)
  expect disks.fetch(second.requests()[0]) fails :stale_request
  expect disks.fetch(disks.plan_read("a", 0, 6).requests()[0]) fails :unavailable(1)
}

test "a problem's message names its node" {
  expect "{Problem.unavailable(2)}" == "node 2 is unavailable"
  expect "{Problem.node_full(1)}" == "node 1 has no room for its share"
  expect "{Problem.no_such_node(7)}" == "there's no node 7"
}
