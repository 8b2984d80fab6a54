// Counts what each file stores on a node, and keeps the nodes' tallies of that up to date.
part of cluster

// Returns none if the file has no stretch on the node.
fn Cluster.bytes_on(self, node: NodeId, file: File) -> Int? {
  claim (result else 0) == stored_on(node, file, @nodes)

  var bytes: Int? = none
  for stretch, placed in file.placements {
    invariant (bytes else 0)
      == range_list(0, stretch).sum(index => stretch_bytes(node, file, index, @nodes))

    if placed is some(placement) and placement.nodes.has(node) {
      bytes = (bytes else 0) + @nodes[node].object(file.object(stretch, placement)).size
    }
  }

  bytes
}

// Lists, in order, a holding for each file that has a stretch on a node, even with no bytes there.
fn Cluster.holdings_on(self, node: NodeId) -> List<Holding> {
  claim every holding in result {
    @files.get(holding.name) is some(file) and holding.bytes() == stored_on(node, file, @nodes)
  }

  claim every name, file in @files {
    stored_on(node, file, @nodes) == 0 or any holding in result { holding.name == name }
  }

  var holdings = List<Holding>()
  for name, file in @files {
    if @bytes_on(node, file) is some(bytes) { holdings.push(Holding(name, bytes)) }
  }

  holdings.sort()
  holdings
}

// This visits every file, so it's done just once for a node.
fn Cluster.first_tally(self, node: NodeId) -> Tally {
  claim result.used == @nodes[node].used and is_tally_of(node, result, @files, @nodes)

  Tally(@holdings_on(node), @nodes[node].used)
}

// Puts down to one file all that the nodes have gained or lost since the last update. Counting that
// file again would take time for each of its cuts. It's inline since most clusters have no tallies.
inline fn update_tallies(edit tallies: Map<NodeId, Tally>, nodes: [Node], name: Str) {
  claim are_updated(tallies, old tallies, nodes, name)

  for node, edit tally in tallies { tally.update(name, nodes[node].used) }
}

// Whether the same nodes have tallies, and each has put its node's change down to this file.
spec fn are_updated(
  tallies: Map<NodeId, Tally>,
  before: Map<NodeId, Tally>,
  nodes: [Node],
  name: Str,
) -> Bool {
  (every node: NodeId { tallies.has(node) == before.has(node) }) and every node, tally in tallies {
    node < nodes.size
      and tally.used == nodes[node].used
      and tally.has_added(name, tally.used - before[node].used, before[node])
  }
}

// Whether a tally has just what each file stores on a node.
spec fn is_tally_of(node: NodeId, tally: Tally, files: Map<Text, File>, nodes: [Node]) -> Bool {
  every name: Text {
    tally.bytes_of(name) == stored_by(files.get(name), node, nodes)
  }
}

spec fn stored_by(file: File?, node: NodeId, nodes: [Node]) -> Int {
  if file is some(found) { stored_on(node, found, nodes) } else { 0 }
}
