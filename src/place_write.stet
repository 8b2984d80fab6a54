// Decides whether a write can be made, where it cuts, and which nodes its new stretches get.
part of cluster

// A stretch that a write has to find nodes for, and the span that the write stores in it.
data NewStretch { stretch: Stretch, span: Span }

// Checks that a write can be made, and chooses nodes for the stretches that need them.
fn Cluster.place_write(self, file: File, plan: Plan) -> List<Move> fails Problem {
  spec span = plan.span
  spec is_append = span.start >= file.size

  proved require file.is_planned_by(plan) and file.are_by_stretch(plan.holes)
  proved require total_size(plan.extents) + size_of(plan.holes) <= span.size()
  proved require file.has_no_nodes_past_end()

  claim if is_append {
    succeeds or (fails :no_room and @eligible_rooms([]).sum() < span.size())
  } else {
    (fails :unavailable(_)) == any extent in plan.extents { @is_down(extent.node) }
  }

  claim if succeeds { file.can_make(result) and @are_new(result) }
  claim if succeeds { count_cuts(result, file.layout) <= max(@nodes.size, 1) }

  // An append cuts at the first byte that's refused, and only the bytes before that take room from
  // the stretch's old nodes. The moves have the best nodes by the room that's left.
  claim if succeeds {
    if is_append and @first_refused(plan) < span.end {
      cut = @first_refused(plan)
      (any move in result { move.stretch.start == cut })
        and are_best(
          result,
          @eligible_rooms(file.plan(Span { start: span.start, end: cut }).extents),
        )
    } else {
      result.is_empty() or are_best(result, @eligible_rooms(plan.extents))
    }
  }

  // No other byte that has nodes gets new ones, and an append makes no cut inside the file.
  claim if succeeds {
    every move in result {
      start = move.stretch.start
      start < span.end
        and if is_append {
          (start >= file.size
              or (start == file.layout.stretch_of(span.start).start
                and file.placement_at(start) is none))
            and (file.placement_at(start) is none or start >= @first_refused(plan))
        } else {
          file.placement_at(start) is none and not file.layout.is_cut_by(move.stretch)
        }
    }
  }

  claim if succeeds {
    every at in span.start..span.end {
      is_moved(at, result, file.layout)
        or (file.locate(at) is some(place) and not @is_down(place.node))
    }
  }

  claim if plan.extents.is_empty() and plan.holes is [hole] {
    stretch = file.layout.stretch_of(hole.start)
    if succeeds and result is [move] {
      move.stretch == stretch
        and is_best(move.placement.nodes, stretch, [hole], @eligible_rooms([]))
    } else {
      (fails or is_append) and is_best([], stretch, [hole], @eligible_rooms([]))
    }
  }

  may_cut = plan.span.start >= file.size
  if may_cut {
    cut = @first_refused(plan)
    prove @are_available(file, span.start, cut)
    if cut < plan.span.end {
      // The bytes before the cut go to the nodes that they have, and the others need new ones.
      prove file.locate(cut) is not none
      before_cut = file.plan(Span { start: plan.span.start, end: cut })
      after_cut = stretches_from(cut, plan.span.end, file.layout)
      prove total_size(before_cut.extents) <= cut - span.start by {
        prove size_of(before_cut.holes) >= 0
      }

      return @place_stretches(file, after_cut, before_cut.extents, may_cut)
    }
  } else {
    @check_available(plan)
    @check_room(plan)
  }

  if plan.holes.is_empty() { return [] }
  @place_stretches(file, unplaced_stretches(file, plan), plan.extents, may_cut)
}

// Lists the stretches with no nodes that a write reaches.
fn unplaced_stretches(file: File, plan: Plan) -> List<NewStretch> {
  plan.holes.map(hole => NewStretch { stretch: file.layout.stretch_of(hole.start), span: hole })
}

// Lists the stretches from a cut to the end of a write. It doesn't make the cut, since the write
// may still fail, and cutting a copy of the file would take longer with each cut that it has.
fn stretches_from(cut: Offset, end: Offset, layout: Layout) -> List<NewStretch> {
  proved require cut < end

  claim are_spanning(result, cut, end) and are_laid_out(result, layout)
  claim result.count(new => layout.is_cut_by(new.stretch)) <= 1

  var found = List<NewStretch>(), start = cut
  while start < end {
    // All from the cut to start is listed.
    invariant cut <= start <= end
      and are_spanning(found, cut, start)
      and are_laid_out(found, layout)
    invariant found.count(new => layout.is_cut_by(new.stretch)) <= 1
    invariant found.is_empty() or start == end or layout.stretch_of(start).start == start

    index = layout.stretch_at(start)
    span = Span { start, end: min(layout.end_of(index), end) }
    found.push(NewStretch { stretch: Stretch { ..layout.stretches[index], start }, span })
    start = span.end
  }

  found
}

// Checks that there's room for a write on each node that already has a part of it.
fn Cluster.check_room(self, plan: Plan) fails Problem {
  claim succeeds or (fails :node_full(_) and not plan.extents.is_empty())

  for request in plan.requests() {
    growth = request.extents.sum(extent => @growth(extent))
    if growth > @nodes[request.node].room() { fail :node_full(request.node) }
  }
}

// Returns the first offset of an append whose node is down or has no room left, or else its end.
// Only one stretch that has nodes reaches past a file's end, so no node has two of the extents.
fn Cluster.first_refused(self, plan: Plan) -> Offset {
  claim result == plan.span.end
    or (result < plan.span.end and any extent in plan.extents { @refuses(extent, result) })
  claim every extent in plan.extents {
    every at: Offset { at >= result or not @refuses(extent, at) }
  }

  var first = plan.span.end
  for extent in plan.extents {
    beyond = extent.first_beyond(@nodes[extent.node].reachable_room()) else continue
    first = min(first, beyond)
  }

  first
}

// Chooses nodes for a write's new stretches. The room that it takes in the extents that already
// have nodes isn't on offer.
fn Cluster.place_stretches(
  self,
  file: File,
  wanted: [NewStretch],
  extents: [Extent],
  may_cut: Bool,
) -> List<Move> fails Problem {
  spec rooms = @eligible_rooms(extents)
  spec layout = file.layout

  proved require are_laid_out(wanted, layout)

  claim succeeds or fails :no_room
  claim if succeeds {
    count_cuts(result, layout)
      < max(@nodes.size, 1) + wanted.count(new => layout.is_cut_by(new.stretch))
  }

  claim if fails and may_cut {
    @eligible_rooms([]).sum() < total_size(extents) + room_needed(wanted)
  }

  claim if succeeds {
    file.can_make(result) and @are_new(result) and (result.is_empty() or are_best(result, rooms))
  }

  claim if succeeds {
    every move in result { is_for_one_of(move, wanted) }
  }

  claim if succeeds {
    every new in wanted {
      any move in result { move.stretch == new.stretch }
    }
  }

  claim if succeeds {
    every at: Offset { is_carried(at, result) == is_written(at, wanted) }
  }

  claim if succeeds {
    every at: Offset {
      if is_written(at, wanted) { is_moved(at, result, layout) }
    }
  }

  claim if succeeds and (not may_cut or result.size <= wanted.size) { are_uncut(result, wanted) }

  claim if wanted is [new] and (fails or result.size > 1) {
    is_best([], new.stretch, [new.span], rooms)
  }

  var placer = Placer(@offers(extents), @placements_made)
  for done, new in wanted {
    invariant placer.first_offers == rooms and placer.first_serial == @placements_made
    invariant every at: Offset {
      is_carried(at, placer.moves) == is_written(at, wanted[..done])
    }

    invariant count_cuts(placer.moves, layout) + max(count_eligible(placer.offers), 1)
      <= max(@nodes.size, 1) + wanted[..done].count(earlier => layout.is_cut_by(earlier.stretch))
    invariant file.can_make(placer.moves) and every move in placer.moves {
      is_for_one_of(move, wanted)
        and done > 0
        and layout.stretch_at(move.stretch.start)
          <= layout.stretch_at(wanted[done - 1].stretch.start)
    }

    invariant every earlier in wanted[..done] {
      any move in placer.moves { move.stretch == earlier.stretch }
    }

    invariant if not may_cut or placer.moves.size <= done {
      are_uncut(placer.moves, wanted[..done])
    }

    invariant if done == 1 and placer.moves.size > 1 {
      is_best([], wanted[0].stretch, [wanted[0].span], rooms)
    }

    invariant if done == 0 { placer.moves.is_empty() and placer.offers == rooms }
    invariant placer.offers.sum() + total_size(extents) + room_needed(wanted[..done])
      >= @eligible_rooms([]).sum()

    spec before = placer.moves
    if not placer.add(new.stretch, [new.span], may_cut) { fail :no_room }
    proof each_part_cuts_at_most_once(before, placer.moves, layout)
  }

  placer.into_moves()
}

// Returns each node's room for new stretches, less what writing these extents is going to take.
fn Cluster.offers(self, extents: [Extent]) -> List<Offset> {
  claim result == @eligible_rooms(extents)
  claim every node, offer in result { offer == 0 or @is_eligible(node) }
  claim result.sum() + total_size(extents) >= @eligible_rooms([]).sum()

  var offers = @nodes.map(node => node.offer())
  for done, extent in extents {
    invariant offers == @eligible_rooms(extents[..done])
    invariant offers.sum() + total_size(extents[..done]) >= @eligible_rooms([]).sum()

    if @nodes[extent.node].state is :up { offers[extent.node] -= @growth(extent) }
  }

  offers
}

// Returns how much more room it would take to write all of an extent.
fn Cluster.growth(self, extent: Extent) -> Offset {
  @nodes[extent.node].object(extent.object).missing(extent.span)
}

// Whether each is part of its own stretch of the layout, in order, and has all of its span.
spec fn are_laid_out(wanted: [NewStretch], layout: Layout) -> Bool {
  every turn, new in wanted {
    index = layout.stretch_at(new.stretch.start)
    new.stretch.is_part_of(layout.stretches[index])
      and new.stretch.start <= new.span.start < new.span.end <= layout.end_of(index)
      and every earlier in 0..turn { layout.stretch_at(wanted[earlier].stretch.start) < index }
  }
}

// Whether they begin at start, and their spans have just the bytes from there to end.
spec fn are_spanning(wanted: [NewStretch], start: Int, end: Int) -> Bool {
  (wanted.first()?.stretch.start else end) == start
    and room_needed(wanted) == end - start
    and (every new in wanted { start <= new.stretch.start and new.span.end <= end })
    and every at in start..end { is_written(at, wanted) }
}

spec fn room_needed(wanted: [NewStretch]) -> Int {
  wanted.sum(new => new.span.end - new.span.start)
}

spec fn is_written(at: Int, wanted: [NewStretch]) -> Bool {
  any new in wanted { new.span.start <= at < new.span.end }
}

// Whether a move starts where one of the new stretches does, or at a byte that's written there.
spec fn is_for_one_of(move: Move, wanted: [NewStretch]) -> Bool {
  any new in wanted {
    move.stretch.start == new.stretch.start or new.span.start <= move.stretch.start < new.span.end
  }
}

// Whether there's one move for each new stretch, which has all of it.
spec fn are_uncut(moves: [Move], wanted: [NewStretch]) -> Bool {
  moves.size == wanted.size and every turn, new in wanted {
    moves[turn].stretch == new.stretch and moves[turn].spans == [new.span]
  }
}

// Whether an extent has the byte at a file offset, and its node is down or would be full by then.
spec fn Cluster.refuses(self, extent: Extent, offset: Int) -> Bool {
  node = @nodes.get(extent.node) else return false
  at = extent.find(offset) else return false
  node.state is :down or node.used + at - extent.span.start >= node.capacity
}

spec fn Cluster.is_eligible(self, node: Int) -> Bool {
  0 <= node < @nodes.size
    and @nodes[node].state is :up
    and @nodes[node].used < @nodes[node].capacity
}

// Each node's room once these extents have been written, or 0 if it's not up.
spec fn Cluster.eligible_rooms(self, extents: [Extent]) -> [Int] {
  range_list(0, @nodes.size).map(node => @eligible_room(node, extents))
}

spec fn Cluster.eligible_room(self, id: Int, extents: [Extent]) -> Int {
  node = @nodes.get(id) else return 0
  if node.state is not :up { return 0 }
  growth = extents.sum(extent => if extent.node == id { @known_growth(extent) else 0 } else { 0 })
  node.capacity - node.used - growth
}

// A claim's sum can only use code that might panic through an optional.
fn Cluster.known_growth(self, extent: Extent) -> Offset? { @growth(extent) }
