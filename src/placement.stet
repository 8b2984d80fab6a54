// Chooses the nodes for a stretch. Each node makes an offer, which is the room that it has for new
// stretches, or 0 if it isn't eligible.
import ./layout { Layout, Stretch }
import ./sparse { Span }
import ./striping { Offset, Positive, Striping, counts_add_up, sizes_agree }

// A node's index in its cluster.
pub type NodeId = Size

// Where a stretch is kept: a node for each column. No two placements in a cluster have the same
// serial number, even after one is gone.
pub type Placement { pub readonly serial: Int, pub readonly nodes: List<NodeId> }
  claim @nodes.size > 0 and has_no_repeats(@nodes)

// A stretch's new nodes, and the spans of it that have to be written there. If its file has no
// stretch with that start, making the move cuts one.
internal data Move { stretch: Stretch, placement: Placement, spans: List<Span> }

spec fn has_no_repeats(nodes: [NodeId]) -> Bool {
  every i in 0..nodes.size {
    every j in 0..i { nodes[i] != nodes[j] }
  }
}

// Whether these nodes are all eligible, and no other node has more room than one of them.
spec fn are_roomiest(nodes: [NodeId], offers: [Int]) -> Bool {
  every node in nodes {
    node < offers.size
      and offers[node] > 0
      and every other in 0..offers.size { nodes.has(other) or offers[other] <= offers[node] }
  }
}

// Whether these are all of the eligible nodes, roomiest first, and then by lowest id.
spec fn is_ranking(ranked: [NodeId], offers: [Int]) -> Bool {
  (every node in ranked { node < offers.size and offers[node] > 0 })
    and (every node, offer in offers {
      offer <= 0 or any each in ranked { each == node }
    })
    and every i in 0..ranked.size {
      every j in 0..i {
        offers[ranked[j]] > offers[ranked[i]]
          or (offers[ranked[j]] == offers[ranked[i]] and ranked[j] < ranked[i])
      }
    }
}

// How many bytes of the spans a column gets, if their stretch has this width.
spec fn share_of(spans: [Span], stretch: Stretch, width: Positive, column: Int) -> Int {
  striping = Striping { width, stripe_size: stretch.stripe_size }
  spans.sum(span => striping.count(column, span.start - stretch.start, span.end - stretch.start))
}

// How many bytes of the spans a node gets, if their stretch is on these nodes.
internal spec fn share_on(node: Int, nodes: [NodeId], stretch: Stretch, spans: [Span]) -> Int {
  column = nodes.find_where(each => each == node) else return 0
  share_of(spans, stretch, nodes.size, column)
}

// Whether a stretch can be on the first so many of the ranked nodes.
spec fn fits(width: Int, ranked: [NodeId], stretch: Stretch, spans: [Span], offers: [Int]) -> Bool {
  1 <= width <= min(stretch.width, ranked.size) and every column in 0..width {
    ranked[column] < offers.size
      and share_of(spans, stretch, width, column) <= offers[ranked[column]]
  }
}

// Whether these are the nodes for a stretch: as many of the roomiest as it fits on, or none if it
// fits at no width.
internal spec fn is_best(nodes: [NodeId], stretch: Stretch, spans: [Span], offers: [Int]) -> Bool {
  opaque
  any ranked: List<NodeId> { is_best_of(ranked, nodes, stretch, spans, offers) }
}

spec fn is_best_of(
  ranked: [NodeId],
  nodes: [NodeId],
  stretch: Stretch,
  spans: [Span],
  offers: [Int],
) -> Bool {
  is_ranking(ranked, offers)
    and nodes.is_prefix_of(ranked)
    and (nodes.is_empty() or fits(nodes.size, ranked, stretch, spans, offers))
    and every width in nodes.size + 1..=ranked.size {
      not fits(width, ranked, stretch, spans, offers)
    }
}

// Whether the moves are in order of stretch, with no stretch twice.
internal spec fn are_in_order(moves: [Move]) -> Bool {
  every i in 0..moves.size {
    every j in 0..i { moves[j].stretch.start < moves[i].stretch.start }
  }
}

// Whether one of the moves gives an offset new nodes, in a file that has this layout beforehand.
internal spec fn is_moved(offset: Offset, moves: [Move], layout: Layout) -> Bool {
  any move in moves { layout.is_in_rest(offset, move.stretch.start) }
}

internal spec fn has_offset(spans: [Span], at: Int) -> Bool {
  any span in spans { span.start <= at < span.end }
}

// Whether one of the moves has to store the byte at an offset.
internal spec fn is_carried(at: Int, moves: [Move]) -> Bool {
  any move in moves { has_offset(move.spans, at) }
}

// Whether no move carries a byte that's in a later one's stretch.
spec fn are_apart(moves: [Move]) -> Bool {
  opaque
  every i in 0..moves.size {
    every j in 0..i {
      every at: Offset {
        if has_offset(moves[j].spans, at) { at < moves[i].stretch.start }
      }
    }
  }
}

// Whether the spans are in order from start on, and don't overlap.
internal spec fn are_rising(spans: [Span], start: Int) -> Bool {
  every i in 0..spans.size {
    start <= spans[i].start and every j in 0..i { spans[j].end <= spans[i].start }
  }
}

internal spec fn size_of(spans: [Span]) -> Int { spans.sum(span => span.end - span.start) }

internal spec fn count_eligible(offers: [Int]) -> Int { offers.count(offer => offer > 0) }

internal spec fn count_cuts(moves: [Move], layout: Layout) -> Int {
  moves.count(move => layout.is_cut_by(move.stretch))
}

// The column that gets the byte at an offset, if its stretch has this width.
spec fn column_at(offset: Int, stretch: Stretch, width: Positive) -> Int {
  (offset - stretch.start) / stretch.stripe_size % width
}

// Whether the moves are in order, carry only their own stretches' bytes, have the next serial
// numbers, and have the best nodes by these rooms.
internal spec fn are_planned(moves: [Move], rooms: [Int], first_serial: Int) -> Bool {
  are_in_order(moves)
    and are_apart(moves)
    and are_best(moves, rooms)
    and every turn, move in moves {
      move.placement.serial == first_serial + turn
        and (every node in move.placement.nodes { node < rooms.size and rooms[node] > 0 })
        and every span in move.spans { span.start >= move.stretch.start }
    }
}

// What's left of each offer once these moves have taken their room.
spec fn offers_after(moves: [Move], offers: [Int]) -> [Int] {
  opaque

  claim result.size == offers.size

  move = moves.last() else return offers
  before = offers_after(moves[..moves.size - 1], offers)
  range_list(0, before.size)
    .map(node => before[node] - share_on(node, move.placement.nodes, move.stretch, move.spans))
}

// Whether each move has the best nodes, given the room that the earlier ones take.
internal spec fn are_best(moves: [Move], offers: [Int]) -> Bool {
  opaque
  move = moves.last() else return true
  earlier = moves[..moves.size - 1]
  are_best(earlier, offers)
    and is_best(move.placement.nodes, move.stretch, move.spans, offers_after(earlier, offers))
}

// The offers that `place` leaves are those for the next move.
proof fn one_more_move(moves: [Move], move: Move, offers: [Int], left: [Int]) {
  spec before = offers_after(moves, offers)

  require are_best(moves, offers)
  require is_best(move.placement.nodes, move.stretch, move.spans, before)
  require left.size == before.size
  require every node, offer in before {
    left[node] == offer - share_on(node, move.placement.nodes, move.stretch, move.spans)
  }

  claim are_best(moves + [move], offers) and left == offers_after(moves + [move], offers)
}

// Places one call's stretches in file order, each in the room that the earlier ones leave.
internal type Placer {
  internal readonly moves: List<Move> = [],
  internal readonly offers: List<Offset>,
  internal readonly first_serial: Int,
  internal readonly first_offers: ProofOnly<List<Offset>>,
}
  claim are_planned(@moves, @first_offers, @first_serial)
    and @offers == offers_after(@moves, @first_offers)
  claim every node, offer in @offers { offer == 0 or @first_offers[node] > 0 }

internal fn Placer.new(take offers: List<Offset>, first_serial: Int) -> Placer {
  Placer { first_offers: proof_only(offers), offers, first_serial }
}

internal fn Placer.into_moves(take self) -> List<Move> { take @moves }

// Adds the move that places a stretch. One that fits at no width is cut if it may be, and has a
// move for each part. Returns false if it can't be placed.
internal fn Placer.add(
  edit self,
  take stretch: Stretch,
  take spans: List<Span>,
  may_cut: Bool,
) -> Bool {
  spec first = (old @moves).size
  spec whole = old stretch

  proved require every move in @moves { move.stretch.start < stretch.start }
  proved require every at: Offset { at < stretch.start or not is_carried(at, @moves) }
  proved require are_rising(spans, stretch.start)

  // The first part starts where the stretch does, and each other at a byte that has to be stored.
  claim (old @moves).is_prefix_of(@moves)
  claim if result { @moves.size > first and @moves[first].stretch == whole }
  claim every turn in first + 1..@moves.size {
    may_cut
      and @moves[turn].stretch.is_part_of(whole)
      and has_offset(old spans, @moves[turn].stretch.start)
  }

  claim if result {
    every at: Offset {
      is_carried(at, @moves) == (is_carried(at, old @moves) or has_offset(old spans, at))
    }
  }

  // It's cut or refused only if it fits at no width.
  claim if result and @moves.size == first + 1 {
    @moves[first].spans == old spans
  } else {
    is_best([], whole, old spans, old @offers)
  }

  // If it may be cut, it's refused only if there are no offers, or together they're too small.
  claim if result { @offers.sum() == (old @offers).sum() - size_of(old spans) }
  claim if may_cut and not result { (old @offers).sum() < max(size_of(old spans), 1) }

  // Each cut fills a node, and the last part needs one more.
  claim if result {
    cuts = @moves.size - first - 1
    cuts + max(count_eligible(@offers), 1) <= count_eligible(old @offers)
  }

  loop {
    invariant @moves.size - first + count_eligible(@offers) <= count_eligible(old @offers)
    invariant every move in @moves { move.stretch.start < stretch.start }
    invariant every at: Offset { at < stretch.start or not is_carried(at, @moves) }
    invariant if @moves.size == first {
      stretch == whole and spans == old spans and @offers == old @offers
    } else {
      may_cut
        and @moves[first].stretch == whole
        and stretch.is_part_of(whole)
        and has_offset(old spans, stretch.start)
        and size_of(spans) > 0
        and is_best([], whole, old spans, old @offers)
    }

    invariant every turn in first + 1..@moves.size {
      @moves[turn].stretch.is_part_of(whole) and has_offset(old spans, @moves[turn].stretch.start)
    }

    invariant every at: Offset {
      (is_carried(at, @moves) or has_offset(spans, at))
        == (is_carried(at, old @moves) or has_offset(old spans, at))
    }

    invariant every at: Offset {
      if has_offset(spans, at) { has_offset(old spans, at) }
    }

    // A cut wastes no room, which is why running out means that there was too little.
    invariant @offers.sum() - size_of(spans) == (old @offers).sum() - size_of(old spans)
    invariant are_planned(@moves, @first_offers, @first_serial)
      and @offers == offers_after(@moves, @first_offers)
    invariant every node, offer in @offers { offer == 0 or @first_offers[node] > 0 }

    serial = @first_serial + @moves.size
    if place(stretch, spans, edit @offers, serial) is some(placement) {
      move = Move { stretch, placement, spans }
      proof one_more_move(@moves, move, @first_offers, @offers)  // This is why they stay the best.
      @moves.push(move)
      return true
    }

    if not may_cut { return false }
    (move, rest) = place_first_part(stretch, spans, edit @offers, serial) else return false
    proof one_more_move(@moves, move, @first_offers, @offers)
    @moves.push(move)
    stretch.start = rest[0].start
    spans = rest
  }
}

// Places a stretch that has to hold these spans of its file, and takes their room from the offers.
// It's as wide as it asks to be if that many nodes can hold their shares, and otherwise as wide as
// can be. Returns none if it doesn't fit at any width.
internal fn place(
  stretch: Stretch,
  spans: [Span],
  edit offers: [Offset],
  serial: Int,
) -> Placement? {
  require every span in spans { span.start >= stretch.start }

  spec chosen = result?.nodes else []

  claim is_best(chosen, stretch, spans, old offers)
  claim every node, offer in old offers {
    offers[node] == offer - share_on(node, chosen, stretch, spans)
  }

  claim if result is some(placement) { placement.serial == serial }
  claim if result is some(placement) {
    placement.nodes.size <= stretch.width and are_roomiest(placement.nodes, old offers)
  }

  claim every node, offer in old offers { offer > 0 or offers.get(node) == 0 }
  claim if result is not none { max(count_eligible(offers), 1) <= count_eligible(old offers) }
  claim if result is none {
    offers == old offers
  } else {
    offers.sum() == (old offers).sum() - size_of(spans)
  }

  var ranked = rank(offers)
  for width in reverse 1..=min(stretch.width, ranked.size) {
    invariant every wider in width + 1..=ranked.size {
      not fits(wider, ranked, stretch, spans, offers)
    }

    shares = shares_of(spans, stretch, width)
    if any column in 0..width { shares[column] > offers[ranked[column]] } { continue }
    take_shares(shares, ranked[..width], edit offers)
    proof fewer_are_eligible(old offers, offers, ranked[0])
    ranked.truncate(width)
    return Placement { serial, nodes: ranked }
  }

  none
}

// Puts a stretch that fits at no width on as many of the roomiest nodes as it may have, up to the
// first byte whose node has no room left. Returns that move and the spans from that byte on, or
// none if no node is eligible.
fn place_first_part(
  stretch: Stretch,
  spans: [Span],
  edit offers: [Offset],
  serial: Int,
) -> (Move, List<Span>)? {
  proved require are_rising(spans, stretch.start) and is_best([], stretch, spans, offers)

  claim if result is none { offers == old offers and offers.sum() == 0 }
  claim if result is some((move, _)) {
    chosen = move.placement.nodes
    move.stretch == stretch
      and move.placement.serial == serial
      and is_best(chosen, stretch, move.spans, old offers)
      and are_roomiest(chosen, old offers)
      and (chosen.size == stretch.width
        or every node, offer in old offers { offer == 0 or chosen.has(node) })
      and every node, offer in old offers {
        offers[node] == offer - share_on(node, chosen, stretch, move.spans)
      }
  }

  // The cut is at a byte that has to be stored, and whose node has no room left.
  claim if result is some((move, rest)) {
    chosen = move.placement.nodes
    rest.size > 0
      and stretch.start < rest[0].start < rest[0].end
      and offers[chosen[column_at(rest[0].start, stretch, chosen.size)]] == 0
  }

  claim if result is not none { count_eligible(offers) < count_eligible(old offers) }

  // The move has the bytes before the cut, and the rest has the others.
  claim if result is some((move, rest)) {
    are_rising(rest, rest[0].start)
      and (every span in move.spans { stretch.start <= span.start and span.end <= rest[0].start })
      and offers.sum() - size_of(rest) == (old offers).sum() - size_of(spans)
      and every at: Offset {
        has_offset(spans, at) == (has_offset(move.spans, at) or has_offset(rest, at))
      }
  }

  ranked = rank(offers)
  if ranked.is_empty() { return none }
  nodes = ranked[..min(stretch.width, ranked.size)]

  for done, span in spans {
    invariant every column, node in nodes {
      offers[node] == (old offers)[node] - share_of(spans[..done], stretch, nodes.size, column)
    }

    invariant every node, offer in old offers { nodes.has(node) or offers[node] == offer }
    invariant offers.sum() == (old offers).sum() - size_of(spans[..done])
    invariant offers == old offers or (done > 0 and spans[done - 1].end > stretch.start)

    cut = first_without_room(span, stretch, nodes, offers)
    fitting = Span { start: span.start, end: cut }
    take_shares(shares_of([fitting], stretch, nodes.size), nodes, edit offers)
    if cut < span.end {
      proof fewer_are_eligible(old offers, offers, nodes[column_at(cut, stretch, nodes.size)])
      placement = Placement { serial, nodes: copy nodes }
      move = Move { stretch, placement, spans: spans[..done] + [fitting] }
      return (move, [Span { start: cut, end: span.end }] + spans[done + 1..])
    }
  }

  panic("a stretch that fits at no width fills one of its nodes")
}

// Returns the first offset of a span whose node has no room left for it, or else the span's end.
fn first_without_room(span: Span, stretch: Stretch, nodes: [NodeId], offers: [Offset]) -> Offset {
  proved require stretch.start <= span.start and nodes.size > 0

  claim span.start <= result <= span.end
  claim every column, node in nodes {
    share = share_of([Span { start: span.start, end: result }], stretch, nodes.size, column)
    node < offers.size
      and share <= offers[node]
      and (result == span.end
        or column != column_at(result, stretch, nodes.size)
        or share == offers[node])
  }

  striping = Striping { width: nodes.size, stripe_size: stretch.stripe_size }
  start = span.start - stretch.start
  var end = span.end - stretch.start
  for column, node in nodes {
    invariant start <= end <= span.end - stretch.start
    invariant every done in 0..column {
      nodes[done] < offers.size and striping.count(done, start, end) <= offers[nodes[done]]
    }

    invariant if end < span.end - stretch.start {
      full = striping.cell(end).column
      full < column and striping.count(full, start, end) == offers[nodes[full]]
    }

    spec before = end
    end = striping.first_beyond(column, offers[node], start, end)
    proof sizes_agree(striping, column, start, end)
    prove every done in 0..column {
      striping.count(done, start, end) <= striping.count(done, start, before)
    }
  }

  stretch.start + end
}

// Takes each column's share from its node's offer.
fn take_shares(shares: [Int], nodes: [NodeId], edit offers: [Offset]) {
  proved require shares.size == nodes.size and has_no_repeats(nodes)

  claim every column, node in nodes {
    node < offers.size and offers[node] == (old offers)[node] - shares[column]
  }

  claim every node, offer in old offers { nodes.has(node) or offers[node] == offer }
  claim offers.sum() == (old offers).sum() - shares.sum()

  for column, node in nodes { offers[node] -= shares[column] }
}

// Lists the eligible nodes, roomiest first. A tie goes to the lowest id.
fn rank(offers: [Offset]) -> List<NodeId> {
  claim has_no_repeats(result)
  claim is_ranking(result, offers)

  var ranked = List<NodeId>()
  for node, offer in offers {
    invariant every i in 0..ranked.size {
      ranked[i] < node and every j in 0..i { ranked[j] < ranked[i] }
    }

    if offer > 0 { ranked.push(node) }
  }

  ranked.sort_by(node => -offers[node])
  ranked
}

// Counts the bytes of the spans that each column would get.
fn shares_of(spans: [Span], stretch: Stretch, width: Size) -> List<Int> {
  proved require width > 0 and every span in spans { span.start >= stretch.start }

  claim result.size == width
  claim every column in 0..width { result[column] == share_of(spans, stretch, width, column) }
  claim result.sum() == size_of(spans) by { shares_add_up(spans, stretch, width) }

  striping = Striping { width, stripe_size: stretch.stripe_size }
  var shares = List.filled(width, 0)
  for done, span in spans {
    first = striping.cell(span.start - stretch.start)
    limit = striping.cell(span.end - stretch.start)
    for column in 0..width {
      invariant every other in 0..width {
        shares[other]
          == share_of(spans[..if other < column { done + 1 } else { done }], stretch, width, other)
      }

      proof sizes_agree(striping, column, span.start - stretch.start, span.end - stretch.start)
      shares[column] += striping.bytes_before(limit, column) - striping.bytes_before(first, column)
    }
  }

  shares
}

proof fn shares_add_up(spans: [Span], stretch: Stretch, width: Positive) {
  require every span in spans { span.start >= stretch.start }
  decreases spans.size

  claim range_list(0, width).sum(column => share_of(spans, stretch, width, column))
    == size_of(spans)

  if spans.last() is some(span) {
    shares_add_up(spans[..spans.size - 1], stretch, width)
    counts_add_up(
      Striping { width, stripe_size: stretch.stripe_size },
      span.start - stretch.start,
      span.end - stretch.start,
    )
  }
}

// Taking room makes no node eligible, and a node that it fills no longer is.
proof fn fewer_are_eligible(before: [Int], after: [Int], node: Int) {
  require after.size == before.size and every id, offer in before { after[id] <= offer }
  decreases before.size

  claim count_eligible(after) <= count_eligible(before)
  claim if 0 <= node < before.size and before[node] > 0 {
    count_eligible(before) > 0
      and (after[node] > 0 or count_eligible(after) < count_eligible(before))
  }

  if before.size > 0 {
    fewer_are_eligible(before[..before.size - 1], after[..after.size - 1], node)
  }
}

// Each of a stretch's later parts adds at most one cut to any that its first part makes.
internal proof fn each_part_cuts_at_most_once(before: [Move], after: [Move], layout: Layout) {
  require before.is_prefix_of(after) and before.size < after.size

  claim count_cuts(after, layout) - count_cuts(before, layout)
    < after.size - before.size + count_cuts([after[before.size]], layout)
}
