// Decides whether a write can be made, where it cuts, and which nodes its new stretches get.
part of cluster

// Checks that a write can be made, and chooses nodes for the stretches that need them.
fn Cluster.place_write(self, file: File, plan: Plan) -> List<Move> fails Problem {
  spec span = plan.span
  spec is_append = span.start >= file.size

  proved require file.is_planned_by(plan) and file.are_by_stretch(plan.holes)
  proved require total_size(plan.extents) + size_of(plan.holes) <= span.size()
  proved require file.has_no_nodes_past_end()

  claim if is_append {
    succeeds or (fails :no_room and @eligible_rooms([]).sum() < span.size())
  } else {
    (fails :unavailable(_)) == any extent in plan.extents { @is_down(extent.node) }
  }

  claim if succeeds { file.can_make(result) and @are_new(result) }
  claim if succeeds { count_cuts(result, file.layout) <= max(@nodes.size, 1) }

  // An append cuts at the first byte that's refused, and only the bytes before that take room from
  // the stretch's old nodes. The moves have the best nodes by the room that's left.
  claim if succeeds {
    if is_append and @first_refused(plan) < span.end {
      cut = @first_refused(plan)
      (any move in result { move.stretch.start == cut })
        and are_best(
          result,
          @eligible_rooms(file.plan(Span { start: span.start, end: cut }).extents),
        )
    } else {
      result.is_empty() or are_best(result, @eligible_rooms(plan.extents))
    }
  }

  // No other byte that has nodes gets new ones, and an append makes no cut inside the file.
  claim if succeeds {
    every move in result {
      start = move.stretch.start
      start < span.end
        and if is_append {
          (start >= file.size
              or (start == file.layout.stretch_of(span.start).start
                and file.placement_at(start) is none))
            and (file.placement_at(start) is none or start >= @first_refused(plan))
        } else {
          file.placement_at(start) is none and not file.layout.is_cut_by(move.stretch)
        }
    }
  }

  claim if succeeds {
    every at in span.start..span.end {
      is_moved(at, result, file.layout)
        or (file.locate(at) is some(place) and not @is_down(place.node))
    }
  }

  claim if plan.extents.is_empty() and plan.holes is [hole] {
    stretch = file.layout.stretch_of(hole.start)
    if succeeds and result is [move] {
      move.stretch == stretch
        and is_best(move.placement.nodes, stretch, [hole], @eligible_rooms([]))
    } else {
      (fails or is_append) and is_best([], stretch, [hole], @eligible_rooms([]))
    }
  }

  if plan.span.start < file.size {
    @check_available(plan)
    @check_room(plan)
    return @place_holes(file, plan, may_cut: false)
  }

  cut = @first_refused(plan)
  prove @are_available(file, span.start, cut)
  if cut == plan.span.end { return @place_holes(file, plan, may_cut: true) }

  // The rest of the stretch is then placed like any other that has no nodes.
  prove file.locate(cut) is not none
  @place_holes(file, file.plan_with_cut(plan.span, cut), may_cut: true)
}

// Checks that there's room for a write on each node that already has a part of it.
fn Cluster.check_room(self, plan: Plan) fails Problem {
  claim succeeds or (fails :node_full(_) and not plan.extents.is_empty())

  for request in plan.requests() {
    growth = request.extents.sum(extent => @growth(extent))
    if growth > @nodes[request.node].room() { fail :node_full(request.node) }
  }
}

// Returns the first offset of an append whose node is down or has no room left, or else its end.
// Only one stretch that has nodes reaches past a file's end, so no node has two of the extents.
fn Cluster.first_refused(self, plan: Plan) -> Offset {
  claim result == plan.span.end
    or (result < plan.span.end and any extent in plan.extents { @refuses(extent, result) })
  claim every extent in plan.extents {
    every at: Offset { at >= result or not @refuses(extent, at) }
  }

  var first = plan.span.end
  for extent in plan.extents {
    beyond = extent.first_beyond(@nodes[extent.node].reachable_room()) else continue
    first = min(first, beyond)
  }

  first
}

// Chooses nodes for a write's holes: the stretches that it's the first to reach, and the rest of
// one that it cuts. The room that its extents are going to take isn't on offer.
fn Cluster.place_holes(self, file: File, plan: Plan, may_cut: Bool) -> List<Move> fails Problem {
  spec rooms = @eligible_rooms(plan.extents)
  spec layout = file.layout
  spec is_cut = plan.holes.first() is some(first) and file.placement_at(first.start) is not none

  proved require file.are_to_place(plan.holes, plan.span)

  claim succeeds or fails :no_room
  claim if succeeds {
    count_cuts(result, file.layout) < max(@nodes.size, 1) + if is_cut { 1 } else { 0 }
  }

  claim if fails and may_cut {
    @eligible_rooms([]).sum() < total_size(plan.extents) + size_of(plan.holes)
  }

  claim if succeeds {
    file.can_make(result) and @are_new(result) and (result.is_empty() or are_best(result, rooms))
  }

  claim if succeeds {
    every move in result { is_for_a_hole(move, file, plan.holes) }
  }

  claim if succeeds {
    every hole in plan.holes {
      any move in result { move.stretch == file.part_for(hole.start) }
    }
  }

  claim if succeeds {
    every at: Offset { is_carried(at, result) == has_offset(plan.holes, at) }
  }

  claim if succeeds and (not may_cut or result.size <= plan.holes.size) {
    are_uncut(result, plan.holes, file)
  }

  claim if plan.holes is [hole] and (fails or result.size > 1) {
    is_best([], file.part_for(hole.start), [hole], rooms)
  }

  if plan.holes.is_empty() { return [] }

  var placer = Placer(@offers(plan.extents), @placements_made)
  for done, hole in plan.holes {
    invariant placer.first_offers == rooms and placer.first_serial == @placements_made
    invariant every at: Offset {
      is_carried(at, placer.moves) == has_offset(plan.holes[..done], at)
    }

    invariant count_cuts(placer.moves, file.layout) + max(count_eligible(placer.offers), 1)
      <= max(@nodes.size, 1) + if is_cut and done > 0 { 1 } else { 0 }
    invariant file.can_make(placer.moves) and every move in placer.moves {
      is_for_a_hole(move, file, plan.holes)
        and done > 0
        and layout.stretch_at(move.stretch.start) <= layout.stretch_at(plan.holes[done - 1].start)
    }

    invariant every earlier in plan.holes[..done] {
      any move in placer.moves { move.stretch == file.part_for(earlier.start) }
    }

    invariant if not may_cut or placer.moves.size <= done {
      are_uncut(placer.moves, plan.holes[..done], file)
    }

    invariant if done == 1 and placer.moves.size > 1 {
      is_best([], file.part_for(plan.holes[0].start), [plan.holes[0]], rooms)
    }

    invariant if done == 0 { placer.moves.is_empty() and placer.offers == rooms }
    invariant placer.offers.sum() + total_size(plan.extents) + size_of(plan.holes[..done])
      >= @eligible_rooms([]).sum()

    spec before = placer.moves
    if not placer.add(file.part_for(hole.start), [hole], may_cut) { fail :no_room }
    proof first_part_is_no_cut(before, placer.moves, layout)
  }

  placer.into_moves()
}

// Returns each node's room for new stretches, less what writing these extents is going to take.
fn Cluster.offers(self, extents: [Extent]) -> List<Offset> {
  claim result == @eligible_rooms(extents)
  claim every node, offer in result { offer == 0 or @is_eligible(node) }
  claim result.sum() + total_size(extents) >= @eligible_rooms([]).sum()

  var offers = @nodes.map(node => node.offer())
  for done, extent in extents {
    invariant offers == @eligible_rooms(extents[..done])
    invariant offers.sum() + total_size(extents[..done]) >= @eligible_rooms([]).sum()

    if @nodes[extent.node].state is :up { offers[extent.node] -= @growth(extent) }
  }

  offers
}

// Returns how much more room it would take to write all of an extent.
fn Cluster.growth(self, extent: Extent) -> Offset {
  @nodes[extent.node].object(extent.object).missing(extent.span)
}

// Whether a move is of what has to be placed for one of the holes, or starts inside that hole.
spec fn is_for_a_hole(move: Move, file: File, holes: [Span]) -> Bool {
  any hole in holes {
    move.stretch.start == file.part_for(hole.start).start
      or hole.start <= move.stretch.start < hole.end
  }
}

// Whether there's one move for each hole, which has all of it.
spec fn are_uncut(moves: [Move], holes: [Span], file: File) -> Bool {
  moves.size == holes.size and every turn, hole in holes {
    moves[turn].stretch == file.part_for(hole.start) and moves[turn].spans == [hole]
  }
}

// Whether an extent has the byte at a file offset, and its node is down or would be full by then.
spec fn Cluster.refuses(self, extent: Extent, offset: Int) -> Bool {
  node = @nodes.get(extent.node) else return false
  at = extent.find(offset) else return false
  node.state is :down or node.used + at - extent.span.start >= node.capacity
}

spec fn Cluster.is_eligible(self, node: Int) -> Bool {
  0 <= node < @nodes.size
    and @nodes[node].state is :up
    and @nodes[node].used < @nodes[node].capacity
}

// Each node's room once these extents have been written, or 0 if it's not up.
spec fn Cluster.eligible_rooms(self, extents: [Extent]) -> [Int] {
  range_list(0, @nodes.size).map(node => @eligible_room(node, extents))
}

spec fn Cluster.eligible_room(self, id: Int, extents: [Extent]) -> Int {
  node = @nodes.get(id) else return 0
  if node.state is not :up { return 0 }
  growth = extents.sum(extent => if extent.node == id { @known_growth(extent) else 0 } else { 0 })
  node.capacity - node.used - growth
}

// A claim's sum can only use code that might panic through an optional.
fn Cluster.known_growth(self, extent: Extent) -> Offset? { @growth(extent) }
