// A call that touches a few bytes should take about as long in a large cluster as in a small one.
// This times each kind in both, where the large one has 100 times the files, and a log with 100
// times the cuts and past shortenings. A call that visits or copies them all is far over the limit.
import stripes { Cluster, Layout, Problem, Stretch }
import ./support/check { check }

const small_count = 400
const large_count = 100 * small_count
const most_slowdown = 10

const batches = 8
const batch_size = 200

// Each leaves the cluster about as it found it, so that it can be repeated.
type Job =
  | replace_file
  | cut_and_drop
  | refused_append
  | overwrite
  | read_bytes
  | fetch_bytes
  | restripe_file
  | idle_relief
  | relief_of_one_file
  | refused_relief

fn layout() -> Layout { Layout([Stretch { start: 0, width: 1, stripe_size: 1 }]) }

fn put(edit cluster: Cluster, name: Str) {
  cluster.create(name, layout())
  cluster.write(name, 0, "x")
}

fn relieve_in_vain(edit cluster: Cluster, node: Size) {
  _ = cluster.relieve(node, 0) catch Problem.no_room { return }
  panic("the other nodes should be full")
}

// Makes three full nodes, with so many files of one byte, and a log with as many cuts.
fn full_cluster(count: Size) -> Cluster {
  var cluster = Cluster([count, count, count])
  for i in 0..3 * count { put(edit cluster, "{i}") }
  cluster.create("log", layout())
  for i in 0..count {
    for name in ["{2 * i}", "{2 * i + 1}"] { cluster.remove(name) }
    cluster.write("log", i, "xy")
    cluster.shorten("log", i + 1)
    put(edit cluster, "{2 * i}")
  }

  check(cluster.files["log"].placements.size >= count / 2, "the log has many cuts")

  // Whatever relieving a node costs the later calls should be timed too.
  for node in 0..cluster.nodes.size { relieve_in_vain(edit cluster, node) }
  cluster
}

// Makes a full cluster ready for a job. This isn't timed.
fn set_up(job: Job, edit cluster: Cluster) {
  match job {
    :relief_of_one_file => cluster.shorten("log", 0)  // This makes room on every node.
    :refused_relief => replace_log_with_small_files(edit cluster)
    else => {}
  }
}

// Otherwise `relieve` would try the log, and a restripe takes time for all of its file's cuts.
fn replace_log_with_small_files(edit cluster: Cluster) {
  size = cluster.size("log")
  for i in 0..size {
    cluster.shorten("log", size - i - 1)
    put(edit cluster, "{2 * i + 1}")
  }
}

fn run(job: Job, edit cluster: Cluster, turn: Size) {
  name = "{2 * turn}"
  node = turn % cluster.nodes.size
  size = cluster.size("log")
  match job {
    :replace_file => {
      cluster.remove(name)
      put(edit cluster, name)
    }
    :cut_and_drop => {
      cluster.remove(name)
      cluster.write("log", size, "z")
      cluster.shorten("log", size)
      put(edit cluster, name)
    }
    :refused_append => {
      cluster.write("log", size, "z") catch Problem.no_room { return }
      panic("the nodes should be full")
    }
    :overwrite => cluster.write("log", turn, "z")
    :read_bytes => _ = cluster.read("log", turn, 4)
    :fetch_bytes => {
      plan = cluster.plan_read("log", turn, 4)
      _ = cluster.assemble(plan, plan.requests().map(request => cluster.fetch(request)))
    }
    :restripe_file => cluster.restripe(name)
    :idle_relief => _ = cluster.relieve(node, cluster.nodes[node].used)
    :relief_of_one_file => _ = cluster.relieve(node, cluster.nodes[node].used - 1)
    :refused_relief => relieve_in_vain(edit cluster, node)
  }
}

// Returns the time of the fastest batch, since a busy machine can slow any one of them.
fn time_of(job: Job, take cluster: Cluster) -> Duration {
  set_up(job, edit cluster)
  var fastest = 1h
  for _ in 0..batches {
    start = Clock.monotonic()
    for turn in 0..batch_size { run(job, edit cluster, turn) }
    fastest = min(fastest, Clock.monotonic() - start)
  }

  fastest
}

fn main() -> u8 {
  (small, large) = (full_cluster(small_count), full_cluster(large_count))
  var status: u8 = 0
  for job in Job.all {
    (in_small, in_large) = (time_of(job, copy small), time_of(job, copy large))
    Console.print("{job.name}: {in_small} in the small cluster, and {in_large} in the large one")
    if in_large > in_small * most_slowdown {
      Log.line("{job.name} is too slow in a large cluster")
      status = 1
    }
  }

  status
}
