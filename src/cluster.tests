// The tests of all of the cluster's parts can use these helpers.
import ./layout { Stretch, every_node }

const alphabet = "abcdefghijklmnopqrstuvwxyz"

// Its first 4 bytes go on one node, the next 8 on two, and the rest on all of them.
fn widening() -> Layout {
  Layout([
    Stretch { start: 0, width: 1, stripe_size: 4 },
    Stretch { start: 4, width: 2, stripe_size: 2 },
    Stretch { start: 12, width: every_node, stripe_size: 3 },
  ])
}

// Its first 4 bytes go on one node, and the rest on two.
fn one_then_two() -> Layout {
  Layout([
    Stretch { start: 0, width: 1, stripe_size: 1 },
    Stretch { start: 4, width: 2, stripe_size: 1 },
  ])
}

// Each of its stretches goes on one node.
fn narrow(starts: [Offset], stripe_size: Int = 1) -> Layout {
  Layout(starts.map(start => Stretch { start, width: 1, stripe_size }))
}

// Makes a cluster with an empty file "a" of the widening layout.
fn cluster_of(capacities: [Offset]) -> Cluster {
  var made = Cluster(capacities)
  made.create("a", widening())
  made
}

// Makes a file "a" with stretches from 0, 4 and 8, which has "ab" and then ends at 6, in a stretch
// with no nodes.
fn ending_in_a_hole() -> Cluster {
  var disks = Cluster([10, 10])
  disks.create("a", narrow([0, 4, 8]))
  disks.write("a", 0, "ab")
  disks.write("a", 1 << 62, "yz")
  disks.shorten("a", 6)
  disks
}

// Makes a file of one stretch, which holds the first so many letters.
fn Cluster.put(edit self, name: Str, width: Int, stripe_size: Int, size: Int) {
  @create(name, Layout([Stretch { start: 0, width, stripe_size }]))
  @write(name, 0, alphabet[..size])
}

fn Cluster.used(self) -> List<Int> { @nodes.map(each => Int(each.used)) }

fn Cluster.text_of(self, name: Str) -> Text { @read(name, 0, 1000).utf8_lossy() }

// Lists the nodes of each of a file's stretches.
fn Cluster.spread(self, name: Str) -> List<List<NodeId>> {
  @files[name].placements.map(each => each?.nodes else [])
}

fn Cluster.starts(self, name: Str) -> List<Int> {
  @files[name].layout.stretches.map(each => Int(each.start))
}

fn Cluster.fetch_all(self, plan: Plan) -> List<Reply> {
  plan.requests().map(request => @fetch(request))
}

fn Cluster.carry_out(self, plan: Plan) -> List<u8> { @assemble(plan, @fetch_all(plan)) }

test "names are checked" {
  var disks = cluster_of([10])
  expect disks.create("a", widening()) fails :file_exists
  expect disks.write("b", 0, "") fails :no_such_file
  expect disks.read("b", 0, 0) fails :no_such_file
}

test "nodes are checked, but a missing file is reported first" {
  var disks = Cluster([10])
  disks.create("a", narrow([0]))
  disks.remove("a")
  expect disks.restripe("a", away_from: 1) fails :no_such_file
  expect disks.files_on(1) fails :no_such_node(1)
}

test "removing a file frees its room, and none of it shows in the next of that name" {
  var disks = cluster_of([100, 100, 100])
  disks.create("b", widening())
  disks.write("a", 0, alphabet)
  disks.write("b", 0, "kept")
  disks.set_state(0, each(NodeState.all))
  disks.remove("a")
  expect disks.used().sum() == 4 and disks.text_of("b") == "kept"
  expect disks.remove("a") fails :no_such_file

  disks.create("a", widening())
  disks.write("a", 2, "x")
  expect disks.read("a", 0, 9) == [0, 0, 'x']
}

test "a problem's message names its node" {
  expect "{Problem.unavailable(2)}" == "node 2 is unavailable"
  expect "{Problem.node_full(1)}" == "node 1 has no room for its share"
  expect "{Problem.no_such_node(7)}" == "there's no node 7"
}
