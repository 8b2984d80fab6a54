// Chooses the nodes for a stretch. Each node makes an offer, which is the room that it has for new
// stretches, or 0 if it isn't eligible.
import ./layout { Stretch }
import ./sparse { Span }
import ./striping { Offset, Striping }

// A node's index in its cluster.
pub type NodeId = Size

// Where a stretch is kept: a node for each column. No two placements in a cluster have the same
// serial number, even after one is gone.
pub type Placement { pub readonly serial: Int, pub readonly nodes: List<NodeId> }
  claim @nodes.size > 0 and has_no_repeats(@nodes)

spec fn has_no_repeats(nodes: [NodeId]) -> Bool {
  every i in 0..nodes.size {
    every j in 0..i { nodes[i] != nodes[j] }
  }
}

// Whether these nodes are all eligible, and no other node has more room than one of them.
spec fn are_roomiest(nodes: [NodeId], offers: [Offset]) -> Bool {
  every node in nodes {
    node < offers.size
      and offers[node] > 0
      and every other in 0..offers.size { nodes.has(other) or offers[other] <= offers[node] }
  }
}

// Places a stretch that has to hold these spans of its file, and takes their room from the offers.
// It's as wide as it asks to be if that many nodes can hold their shares, and otherwise as wide as
// can be. Returns none if it doesn't fit at any width.
pub fn place(stretch: Stretch, spans: [Span], edit offers: [Offset], serial: Int) -> Placement? {
  require every span in spans { span.start >= stretch.start }

  claim if result is some(placement) { placement.serial == serial }
  claim if result is some(placement) {
    placement.nodes.size <= stretch.width and are_roomiest(placement.nodes, old offers)
  }

  claim every node, offer in old offers { offer > 0 or offers.get(node) == 0 }

  ranked = rank(offers)
  for width in reverse 1..=min(stretch.width, ranked.size) {
    shares = shares_of(spans, stretch, width)
    if any column in 0..width { shares[column] > offers[ranked[column]] } { continue }
    for column, share in shares { offers[ranked[column]] -= share }
    return Placement { serial, nodes: copy ranked[..width] }
  }

  none
}

// Lists the eligible nodes, roomiest first. A tie goes to the lowest id.
fn rank(offers: [Offset]) -> List<NodeId> {
  claim has_no_repeats(result)
  claim every node in result { node < offers.size and offers[node] > 0 }
  claim every node, offer in offers { offer == 0 or result.has(node) }
  claim every i in 0..result.size {
    every j in 0..i { offers[result[j]] >= offers[result[i]] }
  }

  var ranked = List<NodeId>()
  for node, offer in offers {
    if offer > 0 { ranked.push(node) }
  }

  ranked.sort_by(node => -offers[node])
  ranked
}

// Counts the bytes of the spans that each column would get.
fn shares_of(spans: [Span], stretch: Stretch, width: Size) -> List<Int> {
  striping = Striping { width, stripe_size: stretch.stripe_size }
  var shares = List.filled(width, 0)
  for span in spans {
    first = striping.cell(span.start - stretch.start)
    limit = striping.cell(span.end - stretch.start)
    for column in 0..width {
      shares[column] += striping.bytes_before(limit, column) - striping.bytes_before(first, column)
    }
  }

  shares
}
