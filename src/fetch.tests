import parallel

test "all three nodes can be read at once" {
  var disks = cluster_of([100, 103, 102])
  disks.write("a", 0, alphabet)
  plan = disks.plan_read("a", 1, 100)
  replies = parallel.map(plan.requests(), request => disks.fetch(request))
  expect replies.map(reply => reply.bytes.utf8_lossy()) == ["ghklstu", "bcdmnovwx", "efijpqryz"]
  expect disks.assemble(plan, replies) == alphabet[1..].bytes
  expect disks.assemble(plan, replies.reversed()) == alphabet[1..].bytes
}

test "a request for a node that the cluster doesn't have is refused" {
  var disks = cluster_of([10, 100])
  disks.write("a", 0, "abc")
  plan = disks.plan_read("a", 0, 3)
  expect cluster_of([10]).fetch(plan.requests()[0]) fails :no_such_node(1)
}

test "a reply that's missing, repeated or for another read isn't assembled" {
  var disks = cluster_of([100, 103, 102])
  disks.write("a", 0, alphabet)
  plan = disks.plan_read("a", 0, 100)
  replies = disks.fetch_all(plan)
  expect disks.assemble(plan, replies[1..]) fails WrongReplies {}
  expect disks.assemble(plan, [replies[0], replies[1], replies[1]]) fails WrongReplies {}
  expect disks.assemble(disks.plan_read("a", 1, 100), replies) fails WrongReplies {}
}

test "the replies for another file of the same shape aren't assembled" {
  var disks = cluster_of([100])
  disks.create("b", widening())
  disks.write("a", 0, "abc")
  disks.write("b", 0, "xyz")
  other = disks.plan_read("b", 0, 3)
  replies = disks.fetch_all(other)
  expect disks.assemble(disks.plan_read("a", 0, 3), replies) fails WrongReplies {}
}

test "a reply that was inside one file isn't assembled for another" {
  var disks = Cluster([20]), other = Cluster([20])
  disks.put("a", width: 1, stripe_size: 1, size: 2)
  disks.put("b", width: 1, stripe_size: 1, size: 4)
  other.put("b", width: 1, stripe_size: 1, size: 4)  // This has the object that "a" has in disks.
  plan = other.plan_read("b", 0, 4)
  expect disks.fetch(plan.requests()[0]) fails :stale_request
  reply = other.fetch(plan.requests()[0])
  disks.write("a", 2, "cd")
  expect disks.assemble(disks.plan_read("a", 0, 4), [reply]) fails WrongReplies {}
}

test "an empty plan needs no replies, but does need its file" {
  var disks = Cluster([10])
  disks.create("a", narrow([0]))
  plan = disks.plan_read("a", 0, 5)
  expect disks.assemble(plan, []).is_empty()
  disks.remove("a")
  expect disks.assemble(plan, []) fails :stale_request
}
