// Makes a file "a" with a hole for its first 4 bytes, and 2 more bytes on node 0.
fn with_a_hole() -> Cluster {
  var disks = Cluster([100, 100])
  disks.create("a", narrow([0, 4], stripe_size: 4))
  disks.write("a", 4, "ef")
  disks
}

// Makes a file "a" with "ab" on node 0, and "cd" on node 1.
fn recording() -> Cluster {
  var disks = Cluster([20, 20])
  disks.put("a", width: 2, stripe_size: 2, size: 4)
  disks
}

// Moving or replacing a file.

test "a request is stale once any one of its extents has moved" {
  var disks = cluster_of([100, 103, 102])
  disks.write("a", 0, alphabet)
  plan = disks.plan_read("a", 0, 100)
  request = plan.requests()[1]
  expect request.extents.map(extent => extent.object.stretch_start) == [0, 12]
  disks.restripe("a", away_from: 0)
  expect has_extent(disks.files["a"], request.extents[0])
  expect disks.fetch(request) fails :stale_request
}

test "a request fails if its node has gone down, or its file has moved or been replaced" {
  var disks = cluster_of([100])
  disks.write("a", 0, "abc")
  plan = disks.plan_read("a", 0, 3)
  request = plan.requests()[0]
  disks.set_state(0, :down)
  expect disks.fetch(request) fails :unavailable(0)

  disks.set_state(0, :up)
  if each(true, false) {
    disks.restripe("a")
  } else {
    disks.remove("a")
    disks.create("a", widening())
    disks.write("a", 0, "xyz")
  }

  expect disks.fetch(request) fails :stale_request
}

test "a reader is told to plan again once its file has left a node that's down" {
  var disks = Cluster([10, 10, 10])
  disks.put("a", width: 1, stripe_size: 2, size: 6)
  first = disks.plan_read("a", 0, 6)
  disks.set_state(0, :down)
  expect disks.carry_out(first) fails :unavailable(0)

  disks.set_state(0, :up)
  disks.restripe("a", away_from: 0)
  disks.set_state(0, :down)
  expect disks.fetch(first.requests()[0]) fails :stale_request
  second = disks.plan_read("a", 0, 6)
  expect disks.carry_out(second) == "abcdef".bytes

  disks.set_state(1, :down)
  expect disks.fetch(second.requests()[0]) fails :unavailable(1)
  disks.shorten("a", 2)
  expect disks.fetch(second.requests()[0]) fails :stale_request
  expect disks.fetch(disks.plan_read("a", 0, 6).requests()[0]) fails :unavailable(1)
}

// Giving nodes to a hole.

test "a kept plan doesn't give zeros for a hole that has since been written" {
  var disks = with_a_hole()
  plan = disks.plan_read("a", 0, 6)
  disks.write("a", 4, "EF")
  expect disks.assemble(plan, [disks.fetch(plan.requests()[0])]) == [0, 0, 0, 0, 'E', 'F']

  disks.write("a", 0, "abcd")
  disks.write("a", 4, "xy")
  expect disks.spread("a") == [[1], [0]]
  disks.set_state(1, each(NodeState.all))
  expect disks.fetch(plan.requests()[0]) fails :stale_request
}

test "a kept plan that's all holes doesn't give zeros once they've been written" {
  var disks = with_a_hole()
  plan = disks.plan_read("a", 0, 4)
  expect plan.requests().is_empty() and disks.carry_out(plan) == [0, 0, 0, 0]

  disks.write("a", 0, "abcd")
  disks.set_state(1, each(NodeState.all))
  expect disks.carry_out(plan) fails :stale_request
}

test "a kept plan is stale if any one of its holes gets nodes, but not for another file's" {
  var disks = cluster_of([100, 100])
  disks.create("b", widening())
  disks.write("a", 12, "m")
  plan = disks.plan_read("a", 0, 13)
  disks.write("b", 0, alphabet)
  expect plan.holes.size == 2 and disks.fetch(plan.requests()[0]).bytes == "m".bytes
  disks.write("a", each(3, 11), "x")
  expect disks.fetch(plan.requests()[0]) fails :stale_request
}

test "a newer plan's replies don't bring back a kept plan's hole" {
  var disks = with_a_hole()
  kept = disks.plan_read("a", 0, 6)
  disks.write("a", 0, "abcd")
  disks.set_state(1, :down)
  newer = disks.plan_read("a", each(0, 4), 6)
  expect newer.requests()[0].extents == kept.requests()[0].extents
  replies = [disks.fetch(newer.requests()[0])]
  expect kept.join(replies) fails WrongReplies {}
  expect disks.assemble(kept, replies) fails :stale_request
}

test "an append that gives nodes to a hole spoils only the plans that have that hole" {
  var disks = ending_in_a_hole()
  with_hole = disks.plan_read("a", each(0, 4), 6)
  without = disks.plan_read("a", 0, 4)
  spoiled = disks.fetch_all(with_hole)
  good = disks.fetch_all(without)
  disks.write("a", 6, "g")
  for request in with_hole.requests() { expect disks.fetch(request) fails :stale_request }
  expect disks.assemble(with_hole, spoiled) fails :stale_request
  expect disks.assemble(without, good) == ['a', 'b', 0, 0]
}

test "a request is stale if its hole has been cut, and only the later part has nodes" {
  var disks = Cluster([3, 2])
  disks.create("a", narrow([0, 2, 8]))
  disks.write("a", 0, "ab")
  disks.write("a", 8, "z")
  plan = disks.plan_read("a", 0, 4)
  shorter = disks.plan_read("a", 0, 3)
  disks.shorten("a", 2)
  disks.write("a", 3, "d")
  disks.shorten("a", 3)  // The stretch from 2 is on node 1, and stores nothing.
  disks.set_state(1, :down)
  disks.write("a", 3, "D")
  disks.set_state(1, :up)
  disks.restripe("a", away_from: 1)
  expect disks.starts("a") == [0, 2, 3, 8] and disks.spread("a") == [[0], [], [0], []]
  expect disks.fetch(plan.requests()[0]) fails :stale_request
  expect disks.carry_out(shorter) == ['a', 'b', 0]
}

// Overwriting and appending.

test "a reply from before a write isn't assembled with one from after it" {
  var disks = cluster_of([100, 100])
  disks.write("a", 7, "x")
  plan = disks.plan_read("a", 4, 4)
  early = disks.fetch(plan.requests()[0])
  disks.write("a", 4, "efgh")
  disks.set_state(0, :down)
  late = disks.fetch(plan.requests()[1])
  expect disks.assemble(plan, [early, late]) fails :stale_request

  disks.set_state(0, :up)
  expect disks.assemble(plan, [disks.fetch(plan.requests()[0]), late]) == "efgh".bytes
}

test "appends don't make a reply stale, but any other write does" {
  var disks = recording()
  plan = disks.plan_read("a", 0, 100)
  early = disks.fetch(plan.requests()[0])
  disks.write("a", 4, "efgh")
  late = disks.fetch(plan.requests()[1])
  disks.write("a", 12, "z")
  expect disks.assemble(plan, [early, late]) == "abcd".bytes

  disks.write("a", each(12, 9), "y")  // The second fills part of a hole.
  expect disks.assemble(plan, [early, late]) fails :stale_request
}

test "a write across the end isn't an append, and a later append doesn't make up for it" {
  var disks = recording()
  plan = disks.plan_read("a", 0, 100)
  replies = disks.fetch_all(plan)
  disks.write("a", 3, "XY")
  disks.write("a", 5, "z")
  expect disks.assemble(plan, replies) fails :stale_request
  expect disks.carry_out(plan) == "abcX".bytes
}

test "a reply outlasts an append that places a stretch, and a write that stores nothing" {
  var disks = cluster_of([10, 10])
  disks.write("a", 4, "ef")
  plan = disks.plan_read("a", 0, 100)
  replies = disks.fetch_all(plan)
  disks.write("a", each(6, 12, 50), alphabet[..8])
  disks.write("a", 0, "")
  expect disks.write("a", 4, alphabet) fails :node_full(_)
  expect disks.spread("a")[2].size == 2
  expect disks.assemble(plan, replies) == [0, 0, 0, 0, 'e', 'f']
  expect disks.carry_out(plan) == [0, 0, 0, 0, 'e', 'f']
}

test "a request that reaches past the end doesn't give zeros for what's then appended" {
  var disks = recording(), ahead = recording()
  ahead.write("a", 4, "e")
  plan = ahead.plan_read("a", 0, 100)
  expect disks.fetch(plan.requests()[0]) fails :stale_request
  disks.write("a", 4, "e")
  expect disks.carry_out(plan) == "abcde".bytes
}

test "a reply serves a newer plan, if the appends since have all gone to other nodes" {
  var disks = recording()
  kept = disks.fetch(disks.plan_read("a", 0, 100).requests()[1])
  disks.write("a", 4, "ef")
  plan = disks.plan_read("a", 0, 100)
  expect disks.assemble(plan, [disks.fetch(plan.requests()[0]), kept]) == "abcdef".bytes
}

// Shortening, and growing back.

test "shortening spoils a plan and its replies only if it drops some of their bytes" {
  var disks = Cluster([10, 10, 10])
  disks.put("a", width: 3, stripe_size: 2, size: 12)
  plan = disks.plan_read("a", 0, 5)
  replies = disks.fetch_all(plan)
  disks.shorten("a", 8)
  disks.shorten("a", 5)
  expect disks.assemble(plan, replies) == "abcde".bytes and disks.carry_out(plan) == "abcde".bytes

  disks.shorten("a", 4)
  expect disks.assemble(plan, replies) fails :stale_request
  expect disks.carry_out(plan) fails :stale_request
}

test "a reply whose bytes were dropped stays stale when the file grows back" {
  var disks = recording()
  plan = disks.plan_read("a", 0, 4)
  before = disks.fetch_all(plan)
  disks.shorten("a", 3)
  expect disks.fetch(plan.requests()[1]) fails :stale_request
  disks.write("a", 3, "XYZ")
  disks.shorten("a", each(4, 5, 6))
  expect disks.assemble(plan, before) fails :stale_request
  expect disks.carry_out(plan) == "abcX".bytes
}

test "a reply outlasts trims and appends past its end, however short the file was before" {
  var disks = recording()
  disks.shorten("a", 1)
  disks.write("a", 1, "BCDE")
  plan = disks.plan_read("a", 0, 4)
  replies = disks.fetch_all(plan)
  for size in [4, 6, 8, 5, 4] {
    disks.shorten("a", size)
    disks.write("a", size, "xyz")
    expect disks.assemble(plan, replies) == "aBCD".bytes
  }
}

test "shortening doesn't make up for an earlier write" {
  var disks = recording()
  plan = disks.plan_read("a", 0, 2)
  replies = disks.fetch_all(plan)
  disks.write("a", 0, "X")
  disks.shorten("a", 3)
  expect disks.assemble(plan, replies) fails :stale_request
}

test "a request that a cut made stale is good again once the cut is dropped" {
  var disks = recording()
  plan = disks.plan_read("a", 0, 4)
  disks.shorten("a", 3)
  disks.set_state(1, :down)
  disks.write("a", 3, "X")
  disks.set_state(1, :up)
  with_cut = disks.plan_read("a", 0, 4)
  disks.shorten("a", 3)
  disks.write("a", 3, "Y")
  expect disks.carry_out(plan) == "abcY".bytes
  expect disks.carry_out(with_cut) fails :stale_request
}

test "a request doesn't give zeros for dropped bytes that have come back on another node" {
  var disks = recording()
  plan = disks.plan_read("a", 0, 4)
  disks.shorten("a", 3)
  disks.set_state(1, :down)
  disks.write("a", 3, "D")
  disks.set_state(1, :up)
  expect disks.starts("a") == [0, 3] and disks.text_of("a") == "abcD"
  expect disks.fetch(plan.requests()[0]).bytes == "ab".bytes
  expect disks.fetch(plan.requests()[1]) fails :stale_request
}

test "a fetch doesn't give zeros for dropped bytes" {
  var disks = Cluster([10, 10, 10])
  disks.put("a", width: 1, stripe_size: 2, size: 6)
  plan = disks.plan_read("a", 0, 6)
  disks.shorten("a", each(2, 5))
  expect disks.fetch(plan.requests()[0]) fails :stale_request
}

test "only the requests that reach past the end are stale, and only until the file grows back" {
  var disks = Cluster([10, 10, 10])
  disks.put("a", width: 3, stripe_size: 2, size: 6)
  plan = disks.plan_read("a", 0, 6)
  disks.shorten("a", 3)
  expect disks.fetch(plan.requests()[0]).bytes == "ab".bytes
  expect disks.fetch(plan.requests()[each(1, 2)]) fails :stale_request
  disks.write("a", 3, "XYZ")
  expect disks.carry_out(plan) == "abcXYZ".bytes
}
