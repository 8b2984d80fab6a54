// Moves a file's stretches to other nodes.
part of cluster

// Places a file's stretches again, each as if it were new. Given a node, it moves just the
// stretches that use that node, and keeps them off it. Holes stay holes.
//
// The room of all the stretches that move is free for any of them to use, and one that fits at no
// width is cut. If one can't be read, or the eligible nodes can't hold them all, nothing moves.
// One that stores no bytes is left with no nodes if there's no room left by its turn.
pub fn Cluster.restripe(edit self, name: Str, away_from: NodeId? = none) fails Problem {
  claim if fails { identical(self, old self) }
  claim @has_same_files_as(old self, but: name)
  claim if succeeds { @files[name].size == (old @files)[name].size }
  claim if succeeds and away_from is some(node) {
    every placed in @files[name].placements { not uses_node(placed, node) }
  }

  // It moves every stretch that it was asked to, and no other.
  claim if succeeds {
    was = (old @files)[name]
    every at: Offset {
      if has_to_move(was.placement_at(at), away_from) {
        @files[name].placement_at(at) != was.placement_at(at)
      } else {
        @files[name].is_same_at(at, was)
      }
    }
  }

  // It's refused for room only if the eligible nodes together have too little.
  claim if fails :no_room { (old self).is_short_of_room((old @files)[name], away_from) }

  // A stretch loses its nodes only if it stores no bytes, and there's no room left for it.
  claim if succeeds {
    was = (old @files)[name]
    every at: Offset {
      if has_to_move(was.placement_at(at), away_from) {
        (@files[name].placement_at(at) is none)
          == (old self).is_left_out(was, was.layout.stretch_at(at), away_from)
      }
    }
  }

  // It makes fewer cuts than there are nodes.
  claim if succeeds {
    @files[name].placements.size - (old @files)[name].placements.size < max(@nodes.size, 1)
  }

  // The stretches that move get the nodes that `plan_moves` chooses.
  claim if succeeds {
    was = (old @files)[name]
    @files[name].has_made((old self).plan_moves(was, away_from), without_moving(was, away_from))
  }

  // However much room it frees there, it puts no stretch on a node that's down or draining.
  claim if succeeds {
    every at: Offset {
      placed = @files[name].placement_at(at)
      if placed != (old @files)[name].placement_at(at) and placed is some(placement) {
        every node in placement.nodes { (old @nodes)[node].state is :up }
      }
    }
  }

  // It never moves a byte whose place is on a node that's down.
  claim if succeeds {
    was = (old @files)[name]
    every at: Offset {
      @files[name].is_same_at(at, was)
        or (old self).is_stretch_readable(was, was.layout.stretch_at(at))
    }
  }

  // Nothing is left where a stretch that moved used to be.
  claim if succeeds {
    was = (old @files)[name]
    every at: Offset {
      if has_to_move(was.placements[was.layout.stretch_at(at)], away_from) {
        byte_of(was, at, @nodes) is none
      }
    }
  }

  // Each other file's objects hold what they did, and take the same room.
  claim every other_name, other in old @files {
    other_name == name or has_same_objects(other, @nodes, old @nodes)
  }

  claim every other_name, other in old @files {
    every node in 0..@nodes.size {
      if other_name != name {
        stored_on(node, other, @nodes) == stored_on(node, other, old @nodes)
      }
    }
  } by {
    stores_as_much(node, other, @nodes, old @nodes)
  }

  // If it changes the file at all, that's then newer than every reply so far.
  claim @files.get(name) == (old @files).get(name) or @files[name].version > old @version

  before = copy @file(name)
  moves = @plan_moves(before, away_from)
  @placements_made += moves.size

  // They all leave before any arrives, since an early stretch may need a later one's room.
  var in_transit = lift_stretches(edit @nodes, before, away_from)
  var after = without_moving(before, away_from)
  make_moves(edit @nodes, edit after, moves)
  prove every at: Offset {
    if has_to_move(before.placement_at(at), away_from) {
      if after.placement_at(at) is some(placement) { placement.serial >= old @placements_made }
    }
  }

  prove every at: Offset {
    if has_to_move(before.placement_at(at), away_from) and before.locate(at) is some(place) {
      not after.owns(place.node, place.object)
    }
  }

  prove every index, placed in after.placements {
    placed == after.placement_at(after.layout.stretches[index].start)
  }

  prove if after.placements == before.placements { moves.is_empty() and after == before }
  copy_moves(edit @nodes, after, moves, edit in_transit, before)

  if after.placements != before.placements {
    @version += 1
    after.set_version(@version)
  }

  @files[name] = after
  update_tallies(edit @tallies, @nodes, name)
  proof tallies_stay_right(old self, @tallies, @files, @nodes, name)
  proof others_keep_their_bytes(old self, @files, @nodes, name)
  prove every at: Offset {
    byte_of(@files[name], at, @nodes) == byte_of(before, at, old @nodes)
  }

  proof one_change_follows(old self, self, name)
}

spec fn has_to_move(placed: Placement?, away_from: NodeId?) -> Bool {
  if away_from is some(node) { uses_node(placed, node) } else { placed is not none }
}

// Each node's room without a file's moving stretches, or 0 if it's not up or is to be avoided.
spec fn Cluster.restripe_rooms(self, file: File, away_from: NodeId?) -> [Int] {
  range_list(0, @nodes.size).map(id => if away_from is some(avoided) and id == avoided {
    0
  } else {
    @room_without(file.placements.size, id, file, away_from)
  })
}

// A node's room without those of a file's first so many stretches that move, or 0 if it's not up.
spec fn Cluster.room_without(self, count: Int, id: Int, file: File, away_from: NodeId?) -> Int {
  node = @nodes.get(id) else return 0
  if node.state is not :up { return 0 }
  freed = range_list(0, count).sum(index => @moving_bytes(id, file, index, away_from))
  node.capacity - node.used + freed
}

// How many bytes of one stretch a node holds, if that stretch has to move.
spec fn Cluster.moving_bytes(self, id: Int, file: File, index: Int, away_from: NodeId?) -> Int {
  placed = file.placements.get(index) else return 0
  if has_to_move(placed, away_from) { stretch_bytes(id, file, index, @nodes) } else { 0 }
}

// Whether the eligible nodes together can't hold the bytes that have to move.
spec fn Cluster.is_short_of_room(self, file: File, away_from: NodeId?) -> Bool {
  @restripe_rooms(file, away_from).sum() < @count_moving(file.placements.size, file, away_from)
}

// Whether a stretch has no bytes to move, and the earlier ones take all of the eligible room.
spec fn Cluster.is_left_out(self, file: File, index: Int, away_from: NodeId?) -> Bool {
  @count_if_moving(file, index, away_from) == 0
    and @count_moving(index, file, away_from) == @restripe_rooms(file, away_from).sum()
}

// How many bytes are stored in those of a file's first so many stretches that have to move.
spec fn Cluster.count_moving(self, count: Int, file: File, away_from: NodeId?) -> Int {
  range_list(0, count).sum(index => @count_if_moving(file, index, away_from))
}

spec fn Cluster.count_if_moving(self, file: File, index: Int, away_from: NodeId?) -> Int {
  claim result >= 0

  if not (0 <= index < file.placements.size and has_to_move(file.placements[index], away_from)) {
    return 0
  }

  count_stored(
    file.layout.stretches[index].start,
    min(file.layout.end_of(index), file.size),
    file,
    @nodes,
  )
}

// How many of the bytes in a range of a file have been written.
spec fn count_stored(start: Int, end: Int, file: File, nodes: [Node]) -> Int {
  range_list(start, end).count(at => is_stored(at, file, nodes))
}

spec fn is_stored(at: Int, file: File, nodes: [Node]) -> Bool {
  opaque
  0 <= at <= Int.max_value() and byte_of(file, at, nodes) is not none
}

// A run adds its size to the count, and a gap adds nothing.
proof fn count_next_part(
  start: Offset,
  at: Offset,
  end: Offset,
  is_run: Bool,
  file: File,
  nodes: [Node],
) {
  require start <= at <= end
    and every offset in at..end { is_stored(offset, file, nodes) == is_run }

  claim count_stored(start, end, file, nodes)
    == count_stored(start, at, file, nodes) + if is_run { end - at } else { 0 }
}

spec fn Cluster.is_stretch_readable(self, file: File, index: Size) -> Bool {
  @are_available(
    file,
    file.layout.stretches[index].start,
    min(file.layout.end_of(index), file.size),
  )
}

fn Cluster.plan_moves(self, file: File, away_from: NodeId?) -> List<Move> fails Problem {
  spec rooms = @restripe_rooms(file, away_from)

  proved require ends_at_size(file, @nodes) and file.has_no_nodes_past_end()

  claim if succeeds {
    file.can_make(result) and @are_new(result) and are_planned(result, rooms, @placements_made)
  }

  claim if succeeds {
    every move in result { move.stretch.start < file.size }
  }

  claim if fails :no_room { @is_short_of_room(file, away_from) }

  claim if succeeds { count_cuts(result, file.layout) < max(@nodes.size, 1) }

  // They're of just the stretches that have to move, and carry just the bytes that were written.
  claim if succeeds {
    every at: Offset {
      is_moving = has_to_move(file.placement_at(at), away_from)
      is_moved(at, result, file.layout)
          == (is_moving and not @is_left_out(file, file.layout.stretch_at(at), away_from))
        and is_carried(at, result) == (is_moving and byte_of(file, at, @nodes) is not none)
        and (not is_moving or @is_stretch_readable(file, file.layout.stretch_at(at)))
    }
  }

  if away_from is some(node) { @check_exists(node) }

  var placer = Placer(@restripe_offers(file, away_from), @placements_made)
  for index, stretch in file.layout.stretches.value {
    invariant placer.first_offers == rooms and placer.first_serial == @placements_made
    invariant count_cuts(placer.moves, file.layout) + max(count_eligible(placer.offers), 1)
      <= max(@nodes.size, 1)
    invariant file.can_make(placer.moves) and every move in placer.moves {
      file.layout.stretch_at(move.stretch.start) < index and move.stretch.start < file.size
    }

    invariant every at: Offset {
      is_moving =
        file.layout.stretch_at(at) < index and has_to_move(file.placement_at(at), away_from)
      is_moved(at, placer.moves, file.layout)
          == (is_moving and not @is_left_out(file, file.layout.stretch_at(at), away_from))
        and is_carried(at, placer.moves) == (is_moving and byte_of(file, at, @nodes) is not none)
        and (not is_moving or @is_stretch_readable(file, file.layout.stretch_at(at)))
    }

    invariant placer.offers.sum() + @count_moving(index, file, away_from) == rooms.sum()

    current = file.placements[index] else continue
    if stays(current, away_from) { continue }

    plan = file.plan(Span { start: stretch.start, end: min(file.layout.end_of(index), file.size) })
    @check_available(plan)
    prove @is_stretch_readable(file, index)
    spans = @stored_spans(plan, proof_only(file))
    prove @count_moving(index + 1, file, away_from)
      == @count_moving(index, file, away_from) + size_of(spans)
    prove @count_moving(index + 1, file, away_from)
      <= @count_moving(file.placements.size, file, away_from)
    prove size_of(spans) == @count_if_moving(file, index, away_from)
    prove spans.all(span => span.size() == 0) == (size_of(spans) == 0)
    prove placer.offers.all(offer => offer == 0) == (placer.offers.sum() == 0)

    // Shortening can leave a stretch with no bytes, and that's never refused for want of room.
    if spans.all(span => span.size() == 0) and placer.offers.all(offer => offer == 0) { continue }

    spec before = placer.moves
    if not placer.add(stretch, spans, may_cut: true) { fail :no_room }
    proof each_part_cuts_at_most_once(before, placer.moves, file.layout)
  }

  placer.into_moves()
}

fn stays(placement: Placement, away_from: NodeId?) -> Bool {
  away_from is some(node) and not placement.nodes.has(node)
}

// Returns a copy of a file in which the stretches that have to move have no nodes.
fn without_moving(file: File, away_from: NodeId?) -> File {
  claim result.layout == file.layout
    and result.size == file.size
    and result.has_same_history_as(file)
  claim every at: Offset {
    if has_to_move(file.placement_at(at), away_from) {
      result.placement_at(at) is none
    } else {
      result.is_same_at(at, file)
    }
  }

  var staying = copy file
  for index, placed in file.placements {
    if placed is some(placement) and not stays(placement, away_from) {
      staying.clear_placement(index)
    }
  }

  staying
}

// Returns each node's room for a file's moving stretches, which includes what they take up now.
fn Cluster.restripe_offers(self, file: File, away_from: NodeId?) -> List<Offset> {
  claim result == @restripe_rooms(file, away_from)

  var offers = @offers([])
  for stretch, placed in file.placements {
    invariant every id, offer in offers { offer == @room_without(stretch, id, file, away_from) }

    placement = placed else continue
    if stays(placement, away_from) { continue }

    object = file.object(stretch, placement)
    for done, node in placement.nodes {
      invariant every id, offer in offers {
        counted = if placement.nodes[..done].has(id) { stretch + 1 } else { stretch }
        offer == @room_without(counted, id, file, away_from)
      }

      if @nodes[node].state is :up { offers[node] += @nodes[node].object(object).size }
    }
  }

  if away_from is some(node) { offers[node] = 0 }
  offers
}

// Lists the parts of a plan's span that have been written. The span has to be in one placed
// stretch.
fn Cluster.stored_spans(self, plan: Plan, file: ProofOnly<File>) -> List<Span> {
  proved require file.is_planned_by(plan) and plan.holes.is_empty()

  claim are_stored_parts(result, plan.span.start, plan.span.end, file, @nodes)
  claim are_rising(result, plan.span.start)
  claim size_of(result) == count_stored(plan.span.start, plan.span.end, file, @nodes)

  var spans = List<Span>(), at = plan.span.start
  while at < plan.span.end {
    // All before at is listed.
    invariant are_stored_parts(spans, plan.span.start, at, file, @nodes)
    invariant size_of(spans) == count_stored(plan.span.start, at, file, @nodes)

    (stored, gap) = @next_edges(plan, at, file)
    if stored == at { spans.push(Span { start: at, end: gap }) }
    proof count_next_part(plan.span.start, at, max(stored, gap), stored == at, file, @nodes)
    at = max(stored, gap)
  }

  spans
}

// Whether the spans have each byte in a range that has been written, and no others.
spec fn are_stored_parts(spans: [Span], start: Int, end: Int, file: File, nodes: [Node]) -> Bool {
  every at: Offset {
    has_offset(spans, at) == (start <= at < end and byte_of(file, at, nodes) is not none)
  }
}

// From an offset on, finds the first byte that's stored, and the first that may not be. One of them
// is the offset itself. It asks each column once, so the size of a hole or a run doesn't matter.
fn Cluster.next_edges(self, plan: Plan, offset: Offset, file: ProofOnly<File>) -> (Offset, Offset) {
  proved require file.is_planned_by(plan) and plan.holes.is_empty()
  proved require plan.span.start <= offset <= plan.span.end

  claim offset <= result.0 <= plan.span.end and offset <= result.1 <= plan.span.end
  claim every at in offset..plan.span.end {
    at >= if byte_of(file, at, @nodes) is none { result.1 } else { result.0 }
  }

  var stored = plan.span.end, gap = plan.span.end
  for done, extent in plan.extents {
    invariant every at in offset..plan.span.end {
      if file.is_asked_for(at, plan.extents[..done]) {
        at >= if byte_of(file, at, @nodes) is none { gap } else { stored }
      }
    }

    (next_stored, next_gap) = extent.next_edges(@nodes[extent.node].object(extent.object), offset)
    stored = min(stored, next_stored else stored)
    gap = min(gap, next_gap else gap)
  }

  (stored, gap)
}

// Takes the stretches that are to move off their nodes, without copying their bytes. It returns a
// stand-in for each node, which has what was taken from that node, and is in no cluster.
fn lift_stretches(edit nodes: [Node], file: File, away_from: NodeId?) -> List<Node> {
  claim only_own_bytes_differ(file, nodes, old nodes)
  claim every at: Offset {
    if has_to_move(file.placement_at(at), away_from) {
      byte_of(file, at, result) == byte_of(file, at, old nodes) and byte_of(file, at, nodes) is none
    } else {
      byte_of(file, at, nodes) == byte_of(file, at, old nodes)
    }
  }

  // Their objects are left with nothing at all.
  claim every place: Place {
    if is_lifted(place, file.placements.size, file, away_from) { byte_in(place, nodes) is none }
  }

  var in_transit = nodes.map(node => Node(node.capacity))
  for index, placed in file.placements {
    invariant every place: Place {
      if is_lifted(place, index, file, away_from) { byte_in(place, nodes) is none }
    }

    invariant every at: Offset {
      if file.layout.stretch_at(at) < index and has_to_move(file.placement_at(at), away_from) {
        byte_of(file, at, in_transit) == byte_of(file, at, old nodes)
          and byte_of(file, at, nodes) is none
      } else {
        byte_of(file, at, nodes) == byte_of(file, at, old nodes)
      }
    }

    former = placed else continue
    if stays(former, away_from) { continue }
    lift_objects(edit nodes, file.object(index, former), former, edit in_transit)
  }

  in_transit
}

// Whether a place is in one of a file's first so many stretches, and that has to move.
spec fn is_lifted(place: Place, count: Int, file: File, away_from: NodeId?) -> Bool {
  start = place.object.stretch_start
  file.owns(place.node, place.object)
    and file.layout.stretch_at(start) < count
    and has_to_move(file.placement_at(start), away_from)
}

// Copies the moves' bytes to their new nodes from where the source has them in transit. It frees
// the memory that each of the source's stretches took once its last part has arrived.
fn copy_moves(
  edit nodes: [Node],
  target: File,
  moves: [Move],
  edit in_transit: [Node],
  source: File,
) {
  proved require are_in_order(moves)
  proved require every move in moves {
    every span in move.spans { span.start >= move.stretch.start }
  }

  proved require every at: Offset {
    if is_carried(at, moves) { byte_of(source, at, in_transit) is not none }
  }

  claim only_own_bytes_differ(target, nodes, old nodes)
  claim every at: Offset {
    byte_of(target, at, nodes)
      == if is_carried(at, moves) {
        byte_of(source, at, old in_transit)
      } else {
        byte_of(target, at, old nodes)
      }
  }

  for done, move in moves {
    invariant every at: Offset {
      byte_of(target, at, nodes)
        == if is_carried(at, moves[..done]) {
          byte_of(source, at, old in_transit)
        } else {
          byte_of(target, at, old nodes)
        }
    }

    invariant every at: Offset {
      if done < moves.size and at >= moves[done].stretch.start {
        byte_of(source, at, in_transit) == byte_of(source, at, old in_transit)
      }
    }

    copy_spans(edit nodes, target, move.spans, in_transit, source)
    index = source.layout.stretch_at(move.stretch.start)
    if moves.get(done + 1) is some(next) and source.layout.stretch_at(next.stretch.start) == index {
      continue
    }

    former = source.placements[index] else panic("a stretch that moves has nodes")
    remove_objects(edit in_transit, source.object(index, former), former)
  }
}
