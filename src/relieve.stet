// Lists the files on a node, and moves them off it when it's crowded.
part of cluster

// Lists the files that have a stretch on a node, by most bytes there and then by name.
pub fn Cluster.files_on(self, node: NodeId) -> List<Text> fails Problem {
  @check_exists(node)
  var holdings = @files.filter_map((name, file) => {
    bytes = try @bytes_on(node, file)
    Holding(name, bytes)
  })

  holdings.sort()
  holdings.map(holding => holding.name)
}

// Restripes files away from a crowded node until it holds at most limit bytes, and returns their
// names. The files with the most on it go first, one that can't move is passed over, and one with
// no bytes there is left alone. If the limit is out of reach, it fails as the first file that
// couldn't move did, and those that moved stay moved.
pub fn Cluster.relieve(edit self, node: NodeId, limit: Offset) -> List<Text> fails Problem {
  claim if succeeds { @nodes[node].used <= limit }

  // A file that stores no bytes on the node is left as it was.
  claim every name, file in old @files {
    if (old self).stored_on(node, file) == 0 { @files.get(name) == file }
  }

  @check_exists(node)
  if @nodes[node].used <= limit { return [] }
  if not @tallies.has(node) { @tallies[node] = @first_tally(node) }

  var moved = List<Text>(), first_problem: Problem? = none, last: Holding? = none
  while @nodes[node].used > limit {
    invariant every other, file in old @files {
      @files.get(other) is some(now) and now.has_grown_from(file) and now.uncut == file.uncut
    }

    invariant @follows(old self)
    invariant every other, file in old @files {
      if (old self).stored_on(node, file) == 0 {
        @files.get(other) == file and has_same_objects(file, @nodes, old @nodes)
      }
    }

    // A file with more here than the others have room for can't move. It's only worth trying for
    // its problem.
    at_most = if first_problem is none { @nodes[node].used } else { @room_beside(node) }
    holding = @tallies[node].next(last, at_most) else {
      fail first_problem else panic("a node is empty once all of its files have moved")
    }

    if @bytes_on(node, @files[holding.name]) != holding.bytes() { panic("a tally is up to date") }
    proof still_stores_nothing(old self, self, node, @files[holding.name])
    prove if (old @files).get(holding.name) is some(was) { (old self).stored_on(node, was) != 0 }
    last = holding
    @restripe(holding.name, away_from: node) catch problem {
      first_problem = first_problem else problem
      continue
    }

    moved.push(holding.name)
  }

  moved
}

// Returns the room that the other nodes have for new stretches, or the largest Int if that's less.
fn Cluster.room_beside(self, node: NodeId) -> Offset {
  var room: Offset = 0
  for id, other in @nodes {
    if id != node { room = room.saturating_add(other.offer()) }
  }

  room
}

// Puts down to one file all that the nodes have gained or lost since the last update.
fn update_tallies(edit tallies: Map<NodeId, Tally>, nodes: [Node], name: Str) {
  claim every node, tally in tallies { node < nodes.size and tally.used == nodes[node].used }

  for node, edit tally in tallies { tally.update(name, nodes[node].used) }
}

// Counts what each file stores on a node. That visits every file, so it's done just once.
fn Cluster.first_tally(self, node: NodeId) -> Tally {
  claim every name: Text {
    result.bytes_of(name) == if @files.get(name) is some(file) { @stored_on(node, file) } else { 0 }
  }

  var tally = Tally(@nodes[node].used)
  for name, file in @files {
    if @bytes_on(node, file) is some(bytes) { tally.add(name, bytes) }
  }

  tally
}

// Returns none if the file has no stretch on the node.
fn Cluster.bytes_on(self, node: NodeId, file: File) -> Int? {
  claim (result else 0) == @stored_on(node, file)

  var bytes: Int? = none
  for stretch, placed in file.placements {
    invariant (bytes else 0)
      == range_list(0, stretch).sum(index => @stretch_bytes(node, file, index))

    if placed is some(placement) and placement.nodes.has(node) {
      bytes = (bytes else 0) + @nodes[node].object(file.object(stretch, placement)).size
    }
  }

  bytes
}

// How many bytes of a file a node holds.
spec fn Cluster.stored_on(self, id: Int, file: File) -> Int {
  range_list(0, file.placements.size).sum(index => @stretch_bytes(id, file, index))
}

// A file that stored nothing on a node still doesn't, if its objects are as they were.
proof fn still_stores_nothing(before: Cluster, after: Cluster, id: NodeId, file: File) {
  claim if before.stored_on(id, file) == 0 and has_same_objects(file, after.nodes, before.nodes) {
    after.stored_on(id, file) == 0
  }

  prove every index in 0..file.placements.size {
    before.stretch_bytes(id, file, index) <= before.stored_on(id, file)
  }

  prove every index in 0..file.placements.size {
    if before.stretch_bytes(id, file, index) == 0
        and has_same_objects(file, after.nodes, before.nodes) {
      after.stretch_bytes(id, file, index) == 0
    }
  } by {
    if file.placements[index] is some(placement) and id < after.nodes.size {
      spec object = file.object(index, placement)
      spec offset = after.nodes[id].some_offset(object)
      prove file.owns(object)
      prove byte_in(Place { node: id, object, offset }, after.nodes)
        == byte_in(Place { node: id, object, offset }, before.nodes)
    }
  }
}
