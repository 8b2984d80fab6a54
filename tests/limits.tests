// The plain version in model.tests needs small files. This draws sparse ones whose offsets, stripes
// and widths are of every size up to the largest Int, since no claim rules out an overflow.
import random
import stripes { Cluster, Layout, NodeState, Stretch }

const largest = Int.max_value()

// Returns a positive number that's near a power of two, or near the largest Int.
fn edge(edit rng: random.Rng) -> Int {
  if rng.below(4) == 0 { return largest - rng.below(40) }
  power = if rng.below(2) == 0 { rng.below(4) } else { rng.below(63) }
  max((1 << power) + rng.below(5) - 2, 1)
}

fn any_layout(edit rng: random.Rng) -> Layout {
  var starts = List.filled_by(rng.below(8), _ => edge(edit rng)) + [0]
  starts.sort()
  starts.dedup()
  Layout(starts.map(start => Stretch { start, width: edge(edit rng), stripe_size: edge(edit rng) }))
}

// Returns an offset at or just before the start of one of a layout's stripes.
fn near_a_stripe(layout: Layout, edit rng: random.Rng) -> Int {
  stretch = layout.stretches[rng.below(layout.stretches.size)]
  stripe = if rng.below(2) == 0 { Int(rng.below(8)) } else { edge(edit rng) }
  last_stripe = (largest - stretch.start) / stretch.stripe_size
  max(stretch.start + min(stripe, last_stripe) * stretch.stripe_size - rng.below(9), 0)
}

// Shortens the file "a". Each node has to get back just the room of its own dropped bytes, and the
// other bytes have to stay where they are.
fn shorten(edit cluster: Cluster, edit written: Map<Int, u8>, size: Int) {
  before = copy cluster
  cluster.shorten("a", size)
  for id, node in cluster.nodes {
    dropped = written.count((at, _) => at >= size and before.locate("a", at)?.node == id)
    expect node.room() == before.nodes[id].room() + dropped
  }

  written.retain((at, _) => at < size)
  for at, _ in written { expect cluster.locate("a", at) == before.locate("a", at) }
}

test "a sparse file reads back as it was written, however large its numbers are" (seed: u32) {
  var rng = random.new(seed), cluster = Cluster([largest, largest, largest, 1000])
  layout = any_layout(edit rng)
  cluster.create("a", layout)

  var written = Map<Int, u8>(), offsets = List<Int>(), file_size = 0
  for _ in 0..12 {
    offset = near_a_stripe(layout, edit rng)
    bytes = List.filled_by(min(rng.below(20), largest - offset), _ => u8(1 + rng.below(255)))
    cluster.write("a", offset, bytes)
    offsets.push(max(offset - 4, 0))
    for i, byte in bytes {
      written[offset + i] = byte
      file_size = max(file_size, offset + i + 1)
    }

    match rng.below(5) {
      0 => cluster.restripe("a")
      1 => cluster.restripe("a", away_from: rng.below(4))
      2 => {
        new_size = near_a_stripe(layout, edit rng)
        shorten(edit cluster, edit written, new_size)
        file_size = min(file_size, new_size)
      }
      else => {}
    }

    expect cluster.size("a") == file_size and cluster.nodes.sum(node => node.used) == written.size
    whole = cluster.plan_read("a", 0, largest)
    asked_for = whole.requests().sum(request => request.size())
    expect asked_for + whole.holes.sum(hole => hole.size()) == file_size

    for start in offsets {
      size = (file_size - start).clamp(0, 28)
      expected = List.filled_by(size, i => written.get(start + i) else 0)
      plan = cluster.plan_read("a", start, 28)
      expect cluster.read("a", start, 28) == expected
      expect cluster.assemble(plan, plan.requests().map(each => cluster.fetch(each))) == expected
    }
  }

  cluster.remove("a")
  expect cluster.nodes.all(node => node.used == 0)
}

fn eligible_room(cluster: Cluster) -> Int {
  cluster.nodes.sum(node => if node.state is :up { node.room() } else { 0 })
}

// This knows nothing of where a cut goes, so it can't share a mistake with the code about that.
test "a file on small disks is refused only when they're out of room, and has few cuts" (
  seed: u32,
) {
  var rng = random.new(seed)
  var cluster = Cluster(List.filled_by(1 + rng.below(6), _ => stripes.Offset(rng.below(40))))
  layout = any_layout(edit rng)
  cluster.create("a", layout)

  var written = Map<Int, u8>()
  for near in List.filled_by(30, _ => near_a_stripe(layout, edit rng)).sorted() {
    state = [NodeState.up, :up, :up, :up, :draining, :down][rng.below(6)]
    cluster.set_state(rng.below(cluster.nodes.size), state)
    if rng.below(5) == 0 {
      shorten(edit cluster, edit written, max(cluster.size("a") - rng.below(40), 0))
    }

    before = copy cluster
    if rng.below(3) == 0 {
      avoided = rng.below(cluster.nodes.size)
      cluster.restripe("a", away_from: avoided) catch problem {
        // A byte that moves from an eligible node brings its own room.
        var others = copy cluster
        others.set_state(avoided, :draining)
        homeless = written.count((at, _) => is_leaving(others, at, avoided))
        expect problem is :unavailable(_)
          or (problem is :no_room and eligible_room(others) < homeless)
      }
    } else {
      offset = max(near, cluster.size("a"))
      bytes = List.filled_by(min(rng.below(30), largest - offset), _ => u8(1 + rng.below(255)))
      cluster.write("a", offset, bytes) catch problem {
        expect problem is :no_room and eligible_room(cluster) < bytes.size
        continue
      }

      for at, _ in written { expect cluster.locate("a", at) == before.locate("a", at) }
      for i, byte in bytes { written[offset + i] = byte }
    }

    cuts = cluster.files["a"].placements.size - before.files["a"].placements.size
    expect 0 <= cuts < cluster.nodes.size
    expect cluster.files["a"].layout.stretches.filter(each => each.start >= cluster.size("a"))
      == layout.stretches.filter(each => each.start >= cluster.size("a"))
    expect cluster.nodes.sum(node => node.used) == written.size
    for at, byte in written {
      place = cluster.locate("a", at) else panic("it was written")
      if cluster.nodes[place.node].state is :down {
        expect cluster.read("a", at, 1) fails :unavailable(_)
      } else {
        expect cluster.read("a", at, 1) == [byte]
      }
    }
  }
}

// Whether a byte's stretch uses the avoided node, and the byte's own node isn't up.
fn is_leaving(cluster: Cluster, at: Int, avoided: Int) -> Bool {
  file = cluster.files["a"]
  placement = file.placements[file.layout.stretch_at(at)] else return false
  place = file.locate(at) else return false
  placement.nodes.has(avoided) and cluster.nodes[place.node].state is not :up
}
