// Moves a file's stretches to other nodes.
part of cluster

// How much of a file is in memory at once while it's copied.
const copy_size = 256 * kib

// Places a file's stretches again, each as if it were new. Given a node, it moves just the
// stretches that use that node, and keeps them off it. Holes stay holes.
//
// The room of all the stretches that move is free for any of them to use, and one that fits at no
// width is cut. If one can't be read, or the eligible nodes can't hold them all, nothing moves.
pub fn Cluster.restripe(edit self, name: Str, away_from: NodeId? = none) fails Problem {
  claim if fails { identical(self, old self) }
  claim @has_same_files_as(old self, but: name)
  claim if succeeds { @files[name].size == (old @files)[name].size }
  claim if succeeds and away_from is some(node) {
    every placed in @files[name].placements { not uses_node(placed, node) }
  }

  // It moves every stretch that it was asked to, and no other.
  claim if succeeds {
    was = (old @files)[name]
    every at: Offset {
      if has_to_move(was.placement_at(at), away_from) {
        @files[name].placement_at(at) != was.placement_at(at)
      } else {
        @files[name].is_same_at(at, was)
      }
    }
  }

  // The stretches that move get the nodes that `plan_moves` chooses.
  claim if succeeds {
    @files[name].has_made((old self).plan_moves((old @files)[name], away_from), (old @files)[name])
  }

  // However much room it frees there, it puts no stretch on a node that's down or draining.
  claim if succeeds {
    every at: Offset {
      placed = @files[name].placement_at(at)
      if placed != (old @files)[name].placement_at(at) and placed is some(placement) {
        every node in placement.nodes { (old @nodes)[node].state is :up }
      }
    }
  }

  // It never moves a byte whose place is on a node that's down.
  claim if succeeds {
    was = (old @files)[name]
    every at: Offset {
      @files[name].is_same_at(at, was)
        or (old self).is_stretch_readable(was, was.layout.stretch_at(at))
    }
  }

  // Nothing is left where a stretch that moved used to be.
  claim if succeeds {
    was = (old @files)[name]
    every at: Offset {
      if has_to_move(was.placements[was.layout.stretch_at(at)], away_from) {
        byte_of(was, at, @nodes) is none
      }
    }
  }

  before = copy @file(name)
  moves = @plan_moves(before, away_from)
  @placements_made += moves.size

  // They all leave before any arrives, since an early stretch may need a later one's room.
  var in_transit = lift_stretches(edit @nodes, before, away_from), after = copy before
  make_moves(edit @nodes, edit after, moves)
  copy_moves(edit @nodes, after, moves, edit in_transit, before)

  if not moves.is_empty() {
    @version += 1
    after.set_version(@version)
  }

  @files[name] = after
  proof others_keep_their_bytes(old self, @files, @nodes, name)
}

// Restripes files away from a crowded node until it holds at most limit bytes, and returns their
// names. The files with the most on it go first, one that can't move is passed over, and one with
// no bytes there is left alone. If the limit is out of reach, it fails as the first file that
// couldn't move did, and those that moved stay moved.
pub fn Cluster.relieve(edit self, node: NodeId, limit: Offset) -> List<Text> fails Problem {
  claim if succeeds { @nodes[node].used <= limit }

  // A file that stores no bytes on the node is left as it was.
  claim every name, file in old @files {
    if (old self).stored_on(node, file) == 0 { @files.get(name) == file }
  }

  var moved = List<Text>(), first_problem: Problem? = none
  for (bytes, name) in take @shares_on(node) {
    invariant every other, file in old @files {
      if (old self).stored_on(node, file) == 0 { @files.get(other) == file }
    }

    if @nodes[node].used <= limit or bytes == 0 { break }
    @restripe(name, away_from: node) catch problem {
      first_problem = first_problem else problem
      continue
    }

    moved.push(name)
  }

  if @nodes[node].used > limit {
    fail first_problem else panic("a node is empty once all of its files have moved")
  }

  moved
}

// Lists the files that have a stretch on a node, by most bytes there and then by name.
pub fn Cluster.files_on(self, node: NodeId) -> List<Text> fails Problem {
  @shares_on(node).map(((_, name)) => name)
}

// Lists those files in the same order, each with how many bytes it stores on the node.
fn Cluster.shares_on(self, node: NodeId) -> List<(Int, Text)> fails Problem {
  claim if succeeds {
    every share in result {
      @files.get(share.1) is some(file) and share.0 == @stored_on(node, file)
    }
  }

  @check_exists(node)
  var found = @files.filter_map((name, file) => (try @bytes_on(node, file), copy name))
  found.sort_by(((bytes, name)) => (-bytes, name[..]))
  found
}

// Returns none if the file has no stretch on the node.
fn Cluster.bytes_on(self, node: NodeId, file: File) -> Int? {
  claim (result else 0) == @stored_on(node, file)

  var bytes: Int? = none
  for stretch, placed in file.placements {
    invariant (bytes else 0)
      == range_list(0, stretch).sum(index => @stretch_bytes(node, file, index))

    if placed is some(placement) and placement.nodes.has(node) {
      bytes = (bytes else 0) + @nodes[node].object(file.object(stretch, placement)).size
    }
  }

  bytes
}

spec fn uses_node(placed: Placement?, node: NodeId) -> Bool {
  placed is some(placement) and placement.nodes.has(node)
}

spec fn has_to_move(placed: Placement?, away_from: NodeId?) -> Bool {
  if away_from is some(node) { uses_node(placed, node) } else { placed is not none }
}

// Whether one of the moves has to store the byte at an offset.
spec fn is_carried(at: Int, moves: [Move]) -> Bool {
  any move in moves { has_offset(move.spans, at) }
}

// Each node's room without a file's moving stretches, or 0 if it's not up or is to be avoided.
spec fn Cluster.restripe_rooms(self, file: File, away_from: NodeId?) -> [Int] {
  range_list(0, @nodes.size).map(id => if away_from is some(avoided) and id == avoided {
    0
  } else {
    @room_without(file.placements.size, id, file, away_from)
  })
}

// A node's room without those of a file's first so many stretches that move, or 0 if it's not up.
spec fn Cluster.room_without(self, count: Int, id: Int, file: File, away_from: NodeId?) -> Int {
  node = @nodes.get(id) else return 0
  if node.state is not :up { return 0 }
  freed = range_list(0, count).sum(index => @moving_bytes(id, file, index, away_from))
  node.capacity - node.used + freed
}

// How many bytes of one stretch a node holds, if that stretch has to move.
spec fn Cluster.moving_bytes(self, id: Int, file: File, index: Int, away_from: NodeId?) -> Int {
  placed = file.placements.get(index) else return 0
  if has_to_move(placed, away_from) { @stretch_bytes(id, file, index) } else { 0 }
}

// How many bytes of a file a node holds.
spec fn Cluster.stored_on(self, id: Int, file: File) -> Int {
  range_list(0, file.placements.size).sum(index => @stretch_bytes(id, file, index))
}

// How many bytes of one stretch a node holds.
spec fn Cluster.stretch_bytes(self, id: Int, file: File, index: Int) -> Int {
  node = @nodes.get(id) else return 0
  placed = file.placements.get(index) else return 0
  placement = placed else return 0
  if not uses_node(placed, id) { return 0 }
  node.size_of(ObjectId {
    stretch_start: file.layout.stretches[index].start,
    serial: placement.serial,
  })
}

spec fn Cluster.is_stretch_readable(self, file: File, index: Size) -> Bool {
  @are_available(
    file,
    file.layout.stretches[index].start,
    min(file.layout.end_of(index), file.size),
  )
}

fn Cluster.plan_moves(self, file: File, away_from: NodeId?) -> List<Move> fails Problem {
  spec rooms = @restripe_rooms(file, away_from)

  claim if succeeds {
    are_in_order(result) and @are_new(result, rooms) and are_best(result, rooms)
  }

  // They're of just the stretches that have to move, and carry just the bytes that were written.
  claim if succeeds {
    every at: Offset {
      is_moving = has_to_move(file.placement_at(at), away_from)
      is_moved(at, result, file.layout) == is_moving
        and is_carried(at, result) == (is_moving and byte_of(file, at, @nodes) is not none)
        and (not is_moving or @is_stretch_readable(file, file.layout.stretch_at(at)))
    }
  }

  if away_from is some(node) { @check_exists(node) }

  var offers = @restripe_offers(file, away_from), moves = List<Move>()
  for index, stretch in file.layout.stretches.value {
    invariant are_best(moves, rooms) and offers == offers_after(moves, rooms)
    invariant every node, offer in offers { offer == 0 or rooms[node] > 0 }

    current = file.placements[index] else continue
    if stays(current, away_from) { continue }

    plan = file.plan(Span { start: stretch.start, end: min(file.layout.end_of(index), file.size) })
    @check_available(plan)
    prove @is_stretch_readable(file, index)
    spans = @stored_spans(plan, proof_only(file))
    if not add_moves(edit moves, stretch, spans, edit offers, @placements_made, may_cut: true) {
      fail :no_room
    }
  }

  moves
}

fn stays(placement: Placement, away_from: NodeId?) -> Bool {
  away_from is some(node) and not placement.nodes.has(node)
}

// Returns each node's room for a file's moving stretches, which includes what they take up now.
fn Cluster.restripe_offers(self, file: File, away_from: NodeId?) -> List<Offset> {
  claim result == @restripe_rooms(file, away_from)

  var offers = @offers([])
  for stretch, placed in file.placements {
    invariant every id, offer in offers { offer == @room_without(stretch, id, file, away_from) }

    placement = placed else continue
    if stays(placement, away_from) { continue }

    object = file.object(stretch, placement)
    for done, node in placement.nodes {
      invariant every id, offer in offers {
        counted = if placement.nodes[..done].has(id) { stretch + 1 } else { stretch }
        offer == @room_without(counted, id, file, away_from)
      }

      if @nodes[node].state is :up { offers[node] += @nodes[node].object(object).size }
    }
  }

  if away_from is some(node) { offers[node] = 0 }
  offers
}

// Lists the parts of a plan's span that have been written. The span has to be in one placed
// stretch.
fn Cluster.stored_spans(self, plan: Plan, file: ProofOnly<File>) -> List<Span> {
  proved require file.is_planned_by(plan) and plan.holes.is_empty()

  claim are_stored_parts(result, plan.span.start, plan.span.end, file, @nodes)

  var spans = List<Span>(), at = plan.span.start
  while at < plan.span.end {
    // All before at is listed.
    invariant are_stored_parts(spans, plan.span.start, at, file, @nodes)

    (stored, gap) = @next_edges(plan, at, file)
    if stored == at { spans.push(Span { start: at, end: gap }) }
    at = max(stored, gap)
  }

  spans
}

// Whether the spans have each byte in a range that has been written, and no others.
spec fn are_stored_parts(spans: [Span], start: Int, end: Int, file: File, nodes: [Node]) -> Bool {
  every at: Offset {
    has_offset(spans, at) == (start <= at < end and byte_of(file, at, nodes) is not none)
  }
}

spec fn has_offset(spans: [Span], at: Int) -> Bool {
  any span in spans { span.start <= at < span.end }
}

// From an offset on, finds the first byte that's stored, and the first that may not be. One of them
// is the offset itself. It asks each column once, so the size of a hole or a run doesn't matter.
fn Cluster.next_edges(self, plan: Plan, offset: Offset, file: ProofOnly<File>) -> (Offset, Offset) {
  proved require file.is_planned_by(plan) and plan.holes.is_empty()
  proved require plan.span.start <= offset <= plan.span.end

  claim offset <= result.0 <= plan.span.end and offset <= result.1 <= plan.span.end
  claim every at in offset..plan.span.end {
    at >= if byte_of(file, at, @nodes) is none { result.1 } else { result.0 }
  }

  var stored = plan.span.end, gap = plan.span.end
  for done, extent in plan.extents {
    invariant every at in offset..plan.span.end {
      if file.is_asked_for(at, plan.extents[..done]) {
        at >= if byte_of(file, at, @nodes) is none { gap } else { stored }
      }
    }

    (next_stored, next_gap) = extent.next_edges(@nodes[extent.node].object(extent.object), offset)
    stored = min(stored, next_stored else stored)
    gap = min(gap, next_gap else gap)
  }

  (stored, gap)
}

// Takes the stretches that are to move off their nodes, without copying their bytes. It returns a
// stand-in for each node, which has what was taken from that node, and is in no cluster.
fn lift_stretches(edit nodes: [Node], file: File, away_from: NodeId?) -> List<Node> {
  claim only_own_bytes_differ(file, nodes, old nodes)
  claim every at: Offset {
    if has_to_move(file.placement_at(at), away_from) {
      byte_of(file, at, result) == byte_of(file, at, old nodes) and byte_of(file, at, nodes) is none
    } else {
      byte_of(file, at, nodes) == byte_of(file, at, old nodes)
    }
  }

  var in_transit = nodes.map(node => Node(node.capacity))
  for index, placed in file.placements {
    invariant every at: Offset {
      if file.layout.stretch_at(at) < index and has_to_move(file.placement_at(at), away_from) {
        byte_of(file, at, in_transit) == byte_of(file, at, old nodes)
          and byte_of(file, at, nodes) is none
      } else {
        byte_of(file, at, nodes) == byte_of(file, at, old nodes)
      }
    }

    former = placed else continue
    if stays(former, away_from) { continue }
    lift_objects(edit nodes, file.object(index, former), former, edit in_transit)
  }

  in_transit
}

fn lift_objects(edit nodes: [Node], id: ObjectId, placement: Placement, edit in_transit: [Node]) {
  claim every place: Place {
    if place.object == id and placement.nodes.has(place.node) {
      byte_in(place, in_transit) == byte_in(place, old nodes) and byte_in(place, nodes) is none
    } else {
      byte_in(place, in_transit) == byte_in(place, old in_transit)
        and byte_in(place, nodes) == byte_in(place, old nodes)
    }
  }

  for done, node in placement.nodes {
    invariant every place: Place {
      if place.object == id and placement.nodes[..done].has(place.node) {
        byte_in(place, in_transit) == byte_in(place, old nodes) and byte_in(place, nodes) is none
      } else {
        byte_in(place, in_transit) == byte_in(place, old in_transit)
          and byte_in(place, nodes) == byte_in(place, old nodes)
      }
    }

    nodes[node].hand_over(id, edit in_transit[node])
  }
}

// Copies the moves' bytes to their new nodes from where the source has them in transit. It frees
// the memory that each of the source's stretches took once its last part has arrived.
fn copy_moves(
  edit nodes: [Node],
  target: File,
  moves: [Move],
  edit in_transit: [Node],
  source: File,
) {
  claim only_own_bytes_differ(target, nodes, old nodes)
  claim every at: Offset {
    byte_of(target, at, nodes)
      == if is_carried(at, moves) {
        byte_of(source, at, old in_transit)
      } else {
        byte_of(target, at, old nodes)
      }
  }

  for done, move in moves {
    copy_spans(edit nodes, target, move.spans, in_transit, source)
    index = source.layout.stretch_at(move.stretch.start)
    if moves.get(done + 1) is some(next) and source.layout.stretch_at(next.stretch.start) == index {
      continue
    }

    former = source.placements[index] else panic("a stretch that moves has nodes")
    remove_objects(edit in_transit, source.object(index, former), former)
  }
}

fn copy_spans(edit nodes: [Node], target: File, spans: [Span], in_transit: [Node], source: File) {
  proved require every at: Offset {
    if has_offset(spans, at) { byte_of(source, at, in_transit) is not none }
  }

  claim only_own_bytes_differ(target, nodes, old nodes)
  claim every at: Offset {
    byte_of(target, at, nodes)
      == if has_offset(spans, at) {
        byte_of(source, at, in_transit)
      } else {
        byte_of(target, at, old nodes)
      }
  }

  var buffer = List<u8>()
  for done, span in spans {
    var start = span.start
    while start < span.end {
      invariant span.start <= start <= span.end and only_own_bytes_differ(target, nodes, old nodes)
      invariant every at: Offset {
        is_copied = has_offset(spans[..done], at) or span.start <= at < start
        byte_of(target, at, nodes)
          == if is_copied {
            byte_of(source, at, in_transit)
          } else {
            byte_of(target, at, old nodes)
          }
      }

      chunk = Span { start, end: start + min(copy_size, span.end - start) }
      buffer.grow_to(chunk.size(), 0)
      gather(in_transit, source.plan(chunk), edit buffer[..chunk.size()], proof_only(source))
      scatter(edit nodes, target.plan(chunk), buffer[..chunk.size()], proof_only(target))
      start = chunk.end
    }
  }
}
