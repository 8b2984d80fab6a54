// Grows a log into room that's freed a byte at a time, so that nearly every append cuts it.
import stripes { Cluster, Layout, Stretch }
import ./support/check { check }

const capacity = 40_000
const total = 3 * capacity
const time_limit = 10s

fn layout() -> Layout { Layout([Stretch { start: 0, width: 3, stripe_size: 2 }]) }

// Fills the log as `free_a_byte` makes room in the full cluster, and then empties it.
fn grow_and_empty(edit cluster: Cluster, free_a_byte: fn(edit Cluster, Int) fails stripes.Problem) {
  deadline = Clock.monotonic() + time_limit
  bytes = List.filled_by(total, i => u8.wrap(i))
  cluster.create("log", layout())
  for i, byte in bytes {
    free_a_byte(edit cluster, i)
    cluster.write("log", i, [byte])
    check(Clock.monotonic() < deadline, "the appends take seconds")
  }

  check(cluster.read("log", 0, total) == bytes, "the log reads back as written")
  check(cluster.nodes.all(node => node.used == capacity), "the log fills the nodes")
  for size in reverse 0..total {
    cluster.shorten("log", size)
    check(Clock.monotonic() < deadline, "the shortenings take seconds")
  }

  check(cluster.files["log"].layout == layout(), "the empty log has no cuts")
  check(cluster.nodes.all(node => node.used == 0), "the nodes store nothing")
}

fn main() {
  var cluster = Cluster([capacity, capacity, capacity])
  for i in 0..total {
    cluster.create("{i}", layout())
    cluster.write("{i}", 0, "x")
  }

  grow_and_empty(edit cluster, (edit full, i) => full.remove("{i}"))

  cluster = Cluster([capacity, capacity, capacity])
  cluster.create("old", layout())
  cluster.write("old", 0, List.filled(total, u8('x')))
  grow_and_empty(edit cluster, (edit full, i) => full.shorten("old", total - i - 1))
}
