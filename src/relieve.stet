// Lists the files on a node, and moves them off it when it's crowded.
part of cluster

// Lists the files that have a stretch on a node, by most bytes there and then by name.
pub fn Cluster.files_on(self, node: NodeId) -> List<Text> fails Problem {
  @check_exists(node)
  @holdings_on(node).map(holding => holding.name)
}

// Restripes files away from a crowded node until it holds at most limit bytes, and returns their
// names. The files with the most on it go first, one that can't move is passed over, and one with
// no bytes there is left alone. If the limit is out of reach, it fails as the first file that
// couldn't move did, and those that moved stay moved.
pub fn Cluster.relieve(edit self, node: NodeId, limit: Offset) -> List<Text> fails Problem {
  claim if succeeds { @nodes[node].used <= limit }

  // A file that stores no bytes on the node is left as it was.
  claim every name, file in old @files {
    if stored_on(node, file, old @nodes) == 0 { @files.get(name) == file }
  }

  @check_exists(node)
  if @nodes[node].used <= limit { return [] }
  if not @tallies.has(node) { @tallies[node] = @first_tally(node) }

  var moved = List<Text>()
  while @nodes[node].used > limit {
    invariant @is_relieved_from(old self, node)

    largest = @tallies[node].largest() else panic("each byte on a node is some file's")
    prove stored_by(@files.get(largest.name), node, @nodes) > 0
    @restripe(largest.name, away_from: node) catch problem {
      moved += @move_files_after(largest, node, limit)
      if @nodes[node].used <= limit { return moved }
      fail problem
    }

    moved.push(largest.name)
  }

  moved
}

// Goes on from a file that can't move, and returns the names of the later ones that did. It stops
// when the node is within its limit, or no file is left to try.
fn Cluster.move_files_after(edit self, stuck: Holding, node: NodeId, limit: Offset) -> List<Text> {
  claim @is_relieved_from(old self, node)

  var moved = List<Text>(), tried = copy stuck
  while @nodes[node].used > limit {
    invariant @is_relieved_from(old self, node)

    // A file with more here than the other nodes have room for can't move, so it isn't tried.
    tried = @tallies[node].next(after: tried, at_most: @room_beside(node)) else break
    prove stored_by(@files.get(tried.name), node, @nodes) > 0
    @restripe(tried.name, away_from: node) catch _ { continue }
    moved.push(tried.name)
  }

  moved
}

// Returns the room that the other nodes have for new stretches, or the largest Int if that's less.
fn Cluster.room_beside(self, node: NodeId) -> Offset {
  var room: Offset = 0
  for id, other in @nodes {
    if id != node { room = room.saturating_add(other.offer()) }
  }

  room
}

// Whether files have only been restriped, and none that stored nothing on the node.
spec fn Cluster.is_relieved_from(self, before: Cluster, node: NodeId) -> Bool {
  @version >= before.version
    and @placements_made >= before.placements_made
    and have_same_states(@nodes, before.nodes)
    and (every name: Text {
      @files.has(name) == before.files.has(name)
        and every at: Offset { @byte_at(name, at) == before.byte_at(name, at) }
    })
    and every name, file in before.files {
      now = @files[name]
      is_left_alone = now == file and stored_on(node, file, @nodes) == 0
      now.has_grown_from(file)
        and now.uncut == file.uncut
        and (now == file or now.version > before.version)
        and (is_left_alone or stored_on(node, file, before.nodes) != 0)
    }
}
