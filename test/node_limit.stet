// Keeps a node under a limit, by relieving it after each of many small writes.
import stripes { Cluster, Layout, Stretch }
import ./support/check { check }

const file_count = 100_000
const time_limit = 10s

// Returns the files that moved, in order, and what each node stores at the end.
fn write_and_relieve(limit: stripes.Offset) -> (List<Text>, List<Int>) {
  var cluster = Cluster([1_000_000, 1_000_000, 1_000_000]), moved = List<Text>()
  layout = Layout([Stretch { start: 0, width: 1, stripe_size: 2 }])
  deadline = Clock.monotonic() + time_limit
  for i in 0..file_count {
    cluster.create("{i}", layout)
    cluster.write("{i}", 0, "x")
    names = cluster.relieve(0, limit)
    check(names.size <= 1, "a call moves at most one file")
    check(Clock.monotonic() < deadline, "the calls take seconds")
    moved.append(names)
  }

  (moved, cluster.nodes.map(node => Int(node.used)))
}

fn main() {
  (moved, used) = write_and_relieve(12_800)
  check(moved.size == 61_600, "each file that's over the limit moves one")
  check(moved[..3] == ["0", "10002", "10005"], "files of the same size move in order of name")
  check(used == [12_800, 43_600, 43_600], "the other nodes share the rest")
  check(write_and_relieve(900_000).0.is_empty(), "nothing moves under a high limit")
}
