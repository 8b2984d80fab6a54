// Times the package on large, tiny and scattered files, and checks what it reads back.
import parallel
import random
import stripes { Cluster, Layout, Stretch, every_node, gib, kib, mib }

const large_size = gib
const page = 4 * kib
const million = 1_000_000

// Runs some work that does a thing count times.
fn time<E>(what: Str, count: Int, work: fn() fails E) fails E {
  start = Clock.monotonic()
  work()
  taken = Clock.monotonic() - start
  each_one = if count > 1 { ", {taken.micros() * 1000 / count} ns each" } else { "" }
  Console.print("{what.pad_end(48)}{taken.ms()} ms{each_one}")
}

fn three_nodes() -> Cluster { Cluster([4 * gib, 4 * gib, 4 * gib]) }

// Makes bytes that differ from page to page, so that a misplaced stripe is noticed.
fn pattern(size: Size) -> List<u8> {
  List.filled_by(size, i => u8.wrap(i + i / page * 7 + i / mib))
}

fn check(is_right: Bool) {
  if not is_right {
    panic("the bytes that were read aren't those that were written")
  }
}

fn large_file() {
  var cluster = three_nodes(), out = List.filled(large_size, u8(1)), rng = random.new(1)
  bytes = pattern(large_size)
  cluster.create("large", Layout.standard())
  time("copy 1 GiB in memory, for comparison", 1, () => out.copy_from(bytes))
  time("append 1 GiB, 1 MiB at a time", 1, () => {
    for at in 0..large_size by mib { cluster.write("large", at, bytes[at..][..mib]) }
  })

  time("overwrite 1 GiB", 1, () => cluster.write("large", 0, bytes))
  out.fill(1)
  time("read 1 GiB into a buffer", 1, () => _ = cluster.read_into("large", 0, edit out))
  check(out == bytes)

  time("fetch 1 GiB side by side, and assemble it", 1, () => {
    plan = cluster.plan_read("large", 0, large_size)
    out = cluster.assemble(plan, parallel.map(plan.requests(), request => cluster.fetch(request)))
  })

  check(out == bytes)
  time("locate a byte", million, () => {
    for _ in 0..million {
      check(cluster.locate("large", rng.below(large_size)) is not none)
    }
  })

  time("plan a read of 1 GiB", million, () => {
    for at in 0..million {
      check(cluster.plan_read("large", at, large_size).requests().size == 3)
    }
  })

  time("read 4 KiB at random", million, () => {
    for _ in 0..million {
      _ = cluster.read_into("large", rng.below(large_size), edit out[..page])
    }
  })

  time("restripe 1 GiB from three nodes to two", 1, () => cluster.restripe("large", away_from: 0))
  check(cluster.read("large", 0, large_size) == bytes)

  time("shorten it by 1 KiB", million, () => {
    for done in 1..=million { cluster.shorten("large", large_size - done * kib) }
  })

  check(cluster.read("large", 0, large_size) == bytes[..large_size - million * kib])
}

fn scattered_file() {
  var cluster = three_nodes(), rng = random.new(2)
  var offsets = List.filled_by(million, i => i * 256)
  rng.shuffle(edit offsets)
  bytes = pattern(million * 256)
  cluster.create("scattered", Layout([Stretch { start: 0, width: every_node, stripe_size: page }]))
  time("write 256 bytes, in random order", million, () => {
    for at in offsets { cluster.write("scattered", at, bytes[at..][..256]) }
  })

  time("restripe those million pieces", 1, () => cluster.restripe("scattered", away_from: 0))
  check(cluster.read("scattered", 0, bytes.size) == bytes)
}

fn tiny_files() {
  var cluster = three_nodes()
  layout = Layout.standard()
  names = List.filled_by(million, i => "file {i}")
  time("create and write a tiny file", million, () => {
    for name in names {
      cluster.create(name, layout)
      cluster.write(name, 0, name)
    }
  })

  time("empty a node of its share of those files", 1, () => _ = cluster.relieve(0, 0))
  time("read a tiny file", million, () => {
    for name in names { check(cluster.read(name, 0, page) == name.bytes) }
  })
}

fn main() {
  large_file()
  scattered_file()
  tiny_files()
}
