// Where a file's bytes are. That takes one list of nodes for each stretch, however large it grows.
import ./layout { Layout, Stretch }
import ./placement { Move, NodeId, Placement, are_in_order, is_moved, size_of }
import ./plan { Extent, ObjectId, Plan, total_size }
import ./sparse { Span }
import ./striping {
  Offset, Striping, counts_add_up, first_byte_is_in_range, ranges_agree, sizes_agree,
}

pub type File {
  pub readonly layout: Layout,
  internal readonly uncut: Layout,            // The layout that it was created with.
  pub readonly placements: List<Placement?>,  // A stretch has none until it's first written.
  pub readonly size: Offset,
  pub readonly version: Int,  // Its cluster's at its last change, but for appends and shortenings.
  shortenings: List<Shortening> = [],
} where placements.size == layout.stretches.size

pub File is Equal

// A size that a file was shortened to, and its cluster's version from then on. A file keeps these
// in order, but for any that a later one reached too, so their sizes rise as well.
data Shortening { version: Int, size: Offset }

// Where one byte is kept.
pub data Place { node: NodeId, object: ObjectId, offset: Offset }

internal fn File.new(take layout: Layout, version: Int) -> File {
  File {
    placements: List<Placement?>.filled(layout.stretches.size, none),
    uncut: layout,
    layout,
    size: 0,
    version,
  }
}

// Starts a new stretch, with no nodes, at an offset, unless one starts there already.
internal fn File.cut(edit self, offset: Offset) {
  claim if (old @layout).stretch_of(offset).start == offset {
    self == old self
  } else {
    @has_new_rest(offset, none, old self) and @placements.size == (old @placements).size + 1
  }

  index = @layout.stretch_at(offset)
  if @layout.stretches[index].start == offset { return }
  @layout.cut(offset)
  @placements.insert(index + 1, none)
}

// Gives a stretch new nodes from an offset on, and cuts it there if that isn't its start.
internal fn File.place_from(edit self, start: Offset, take placement: Placement) {
  claim @has_new_rest(start, old placement, old self)
  claim @placements.size
    == (old @placements).size + if (old @layout).stretch_of(start).start < start { 1 } else { 0 }

  @cut(start)
  @placements[@layout.stretch_at(start)] = placement
}

internal fn File.clear_placement(edit self, index: Size) { @placements[index] = none }

internal fn File.grow_to(edit self, size: Offset) { @size = max(@size, size) }

// Gives the file a smaller size. It drops each cut at or past that, and takes the nodes from the
// other stretches that start there.
internal fn File.shorten(edit self, size: Offset, version: Int) {
  proved require @are_shortenings_in_order(version - 1)

  claim @is_shortened_from(old self, size) and @version == old @version
  claim @are_shortenings_in_order(version)
  claim every since: Int {
    every at: Offset {
      if since < version {
        @has_kept(at, since) == (at < size and (old self).has_kept(at, since))
      }
    }
  }

  @placements.truncate(@layout.count_before(size))
  @layout.drop_cuts(size, @uncut)
  @placements.grow_to(@layout.stretches.size, none)
  @size = size
  @shortenings.truncate(@shortenings.partition_point(earlier => earlier.size < size))
  @shortenings.push(Shortening { version, size })
}

// Returns the least size that the file has been shortened to since its cluster had a version. The
// bytes from there on were dropped, even if the file has grown back.
internal fn File.shortest_since(self, version: Int) -> Offset? {
  claim if @are_shortenings_in_order(Int.max_value()) {
    every at: Offset {
      @has_kept(at, version) == not (result is some(size) and size <= at)
    }
  }

  @shortenings.get(@shortenings.partition_point(earlier => earlier.version <= version))?.size
}

// This makes every reply so far stale, so the file can forget how it was shortened.
internal fn File.set_version(edit self, version: Int) {
  @version = version
  @shortenings = []
}

// Returns the place of the byte at an offset, or none if its stretch has no nodes yet.
pub fn File.locate(self, offset: Offset) -> Place? {
  // A stretch is split into stripes of the layout's size, which are dealt to all of its nodes in
  // turn.
  claim every number, stretch in @layout.stretches.value {
    if number == @layout.stretch_at(offset) {
      stripe = (offset - stretch.start) / stretch.stripe_size
      if @placements[number] is some(placed) {
        result?.node == placed.nodes[stripe % placed.nodes.size]
      } else {
        result is none
      }
    }
  }

  claim if result is some(place) { @owns(place.node, place.object) }

  index = @layout.stretch_at(offset)
  placement = try @placements[index]
  striping = @striping(index, placement)
  cell = striping.cell(offset - @layout.stretches[index].start)
  Place {
    node: placement.nodes[cell.column],
    object: @object(index, placement),
    offset: striping.offset(cell),
  }
}

internal fn File.object(self, index: Size, placement: Placement) -> ObjectId {
  ObjectId { stretch_start: @layout.stretches[index].start, serial: placement.serial }
}

internal fn File.striping(self, index: Size, placement: Placement) -> Striping {
  Striping { width: placement.nodes.size, stripe_size: @layout.stretches[index].stripe_size }
}

// Plans a read, which stops at the end of the file.
internal fn File.plan_read(self, offset: Offset, size: Offset) -> Plan {
  @plan(Span { start: offset, end: offset + min(size, max(@size - offset, 0)) })
}

// Its time depends on the stretches and nodes that the span touches, and not on the span's size.
internal fn File.plan(self, span: Span) -> Plan {
  claim result.span == span and @is_planned_by(result)
  claim every extent in result.extents { @is_needed(extent, span) }
  claim @are_by_stretch(result.holes)
  claim total_size(result.extents) + size_of(result.holes) <= span.size()

  var holes = List<Span>(), extents = List<Extent>()
  for index in @layout.stretch_at(span.start)..@placements.size {
    invariant every extent in extents { @is_needed(extent, span) and @is_exact(extent, span) }
    invariant every offset in span.start..span.end {
      @layout.stretch_at(offset) >= index or @is_asked_for(offset, extents)
    }

    invariant every hole in holes {
      @is_hole(hole, span) and @layout.stretch_at(hole.start) < index
    }

    invariant every offset in span.start..span.end {
      @layout.stretch_at(offset) >= index
        or @locate(offset) is not none
        or any hole in holes { hole.start <= offset < hole.end }
    }

    invariant total_size(extents) + size_of(holes)
      <= (@layout.stretches.get(index)?.start else span.end).clamp(span.start, span.end)
        - span.start

    start = max(span.start, @layout.stretches[index].start)
    if start >= span.end { break }
    part = Span { start, end: min(span.end, @layout.end_of(index)) }
    if @placements[index] is some(placement) {
      @add_extents(index, placement, part, edit extents)
    } else {
      holes.push(part)
    }
  }

  Plan(span, holes, extents)
}

// Adds an extent for each column that has some of a span, which is all in one stretch.
internal fn File.add_extents(
  self,
  index: Size,
  placement: Placement,
  part: Span,
  edit extents: List<Extent>,
) {
  proved require index < @placements.size and @placements[index] == some(placement)
  proved require @layout.stretches[index].start <= part.start and part.end <= @layout.end_of(index)

  claim every extent in old extents { extents.has(extent) }
  claim every extent in extents { (old extents).has(extent) or @is_needed(extent, part) }
  claim every extent in extents { (old extents).has(extent) or @is_exact(extent, part) }
  claim every offset in part.start..part.end { @is_asked_for(offset, extents) }
  claim total_size(extents) <= total_size(old extents) + part.size()

  stretch_start = @layout.stretches[index].start
  striping = @striping(index, placement)
  object = @object(index, placement)
  first = striping.cell(part.start - stretch_start)
  limit = striping.cell(part.end - stretch_start)

  // A small read of a wide stretch is nearly always in one row, and needn't try every column.
  (low, high) = if first.row == limit.row {
    (first.column, limit.column + 1)
  } else {
    (0, striping.width)
  }

  spec from = part.start - stretch_start
  spec to = part.end - stretch_start
  proof counts_add_up(striping, from, to)
  for column in low..high {
    invariant total_size(extents)
      <= total_size(old extents) + range_list(0, column).sum(done => striping.count(done, from, to))
    invariant every offset in part.start..part.end {
      striping.cell(offset - stretch_start).column >= column or @is_asked_for(offset, extents)
    }

    start = striping.bytes_before(first, column)
    end = striping.bytes_before(limit, column)
    proof sizes_agree(striping, column, from, to)
    if start < end {
      proof first_byte_is_in_range(
        striping,
        part.start - stretch_start,
        part.end - stretch_start,
        column,
      )
      node = placement.nodes[column]
      extent = Extent { node, object, span: Span { start, end }, stretch_start, striping, column }
      prove @is_exact(extent, part) by {
        prove every offset: Offset { @agrees_at(offset, extent, part) } by {
          column_is_exact(self, placement, part, extent, offset)
        }
      }

      extents.push(extent)
    }
  }

  // This makes the proof about the total size much quicker.
  prove range_list(0, high).sum(done => striping.count(done, from, to))
    <= range_list(0, striping.width).sum(done => striping.count(done, from, to))
}

// The nodes of the stretch that an offset is in.
internal spec fn File.placement_at(self, offset: Offset) -> Placement? {
  @placements[@layout.stretch_at(offset)]
}

// Whether a plan asks for each byte of its span that has a place and no others, and has the rest as
// holes.
internal spec fn File.is_planned_by(self, plan: Plan) -> Bool {
  span = plan.span
  (every offset in span.start..span.end { @is_asked_for(offset, plan.extents) })
    and (every extent in plan.extents { @is_exact(extent, span) })
    and (every hole in plan.holes { @is_hole(hole, span) })
    and every offset in span.start..span.end {
      @locate(offset) is not none or any hole in plan.holes { hole.start <= offset < hole.end }
    }
}

// Whether each span starts in a later stretch than those before it.
internal spec fn File.are_by_stretch(self, spans: [Span]) -> Bool {
  every i in 0..spans.size {
    every j in 0..i {
      @layout.stretch_at(spans[j].start) < @layout.stretch_at(spans[i].start)
    }
  }
}

// Whether one of the extents has the place of the byte at an offset, if that has a place.
internal spec fn File.is_asked_for(self, offset: Offset, extents: [Extent]) -> Bool {
  place = @locate(offset) else return true
  any extent in extents { place.is_in(extent) }
}

// Whether an extent's node has a byte of the span. The extent's first byte is the one to try.
spec fn File.is_needed(self, extent: Extent, span: Span) -> Bool {
  offset = extent.stretch_start + extent.striping.exact_position(extent.column, extent.span.start)
  span.start <= offset < span.end and @locate(offset)?.node == extent.node
}

// Whether an extent has only bytes of the span, and has each where `locate` says that it is.
internal spec fn File.is_exact(self, extent: Extent, span: Span) -> Bool {
  @owns(extent.node, extent.object)
    and extent.column < extent.striping.width
    and every offset: Offset { @agrees_at(offset, extent, span) }
}

internal spec fn File.agrees_at(self, offset: Offset, extent: Extent, span: Span) -> Bool {
  if @locate(offset) is some(place) and place.is_in(extent) {
    span.start <= offset < span.end and extent.find(offset) is some(found) and found == place.offset
  } else {
    extent.find(offset) is none
  }
}

internal spec fn Place.is_in(self, extent: Extent) -> Bool {
  @node == extent.node
    and @object == extent.object
    and extent.span.start <= @offset < extent.span.end
}

// The extent that `add_extents` makes for a column is exact.
proof fn column_is_exact(
  file: File,
  placement: Placement,
  part: Span,
  extent: Extent,
  offset: Offset,
) {
  spec index = file.layout.stretch_at(extent.stretch_start)
  spec striping = extent.striping
  spec start = extent.stretch_start

  require file.placements.get(index) == some(some(placement))
    and extent.object == file.object(index, placement)
  require start == file.layout.stretches[index].start
    and striping == file.striping(index, placement)
  require start <= part.start and part.end <= file.layout.end_of(index)
  require placement.nodes.get(extent.column) == extent.node
  require extent.span.start
    == striping.bytes_before(striping.cell(part.start - start), extent.column)
  require extent.span.end == striping.bytes_before(striping.cell(part.end - start), extent.column)

  claim file.agrees_at(offset, extent, part)

  if offset >= start {
    ranges_agree(striping, part.start - start, part.end - start, offset - start)
  }
}

// Whether a hole is all that a span has of one stretch, which has no nodes.
internal spec fn File.is_hole(self, hole: Span, span: Span) -> Bool {
  index = @layout.stretch_at(hole.start)
  @placements[index] is none
    and hole.start == max(span.start, @layout.stretches[index].start)
    and hole.end == min(span.end, @layout.end_of(index))
    and hole.start < hole.end
}

// Whether the file is no shorter, and its layout differs only by cuts.
internal spec fn File.has_grown_from(self, before: File) -> Bool {
  @layout.is_cut_from(before.layout) and @size >= before.size
}

// Whether each offset that had nodes has some still.
internal spec fn File.has_nodes_wherever(self, before: File) -> Bool {
  every at: Offset {
    before.placement_at(at) is none or @placement_at(at) is not none
  }
}

// Whether each byte that has stayed inside the file, and had nodes, has the same ones still.
internal spec fn File.has_not_moved_from(self, before: File) -> Bool {
  every at: Offset {
    at >= min(before.size, @size) or before.placement_at(at) is none or @is_same_at(at, before)
  }
}

// Whether the rest of a stretch, from start on, is now a stretch with these nodes, and no other
// offset has changed.
internal spec fn File.has_new_rest(self, start: Offset, placed: Placement?, before: File) -> Bool {
  every at: Offset {
    if before.layout.is_in_rest(at, start) {
      @layout.stretch_of(at) == Stretch { ..before.layout.stretch_of(at), start }
        and @placement_at(at) == placed
    } else {
      @is_same_at(at, before)
    }
  }
}

// Whether an offset is in the same stretch as it was, on the same nodes.
internal spec fn File.is_same_at(self, at: Offset, before: File) -> Bool {
  @layout.stretch_of(at) == before.layout.stretch_of(at)
    and @placement_at(at) == before.placement_at(at)
    and @locate(at) == before.locate(at)
}

// Whether no stretch that starts at or past the file's end has nodes.
internal spec fn File.has_no_nodes_past_end(self) -> Bool {
  every at: Offset {
    @placement_at(at) is none or @layout.stretch_of(at).start < @size
  }
}

// Whether it has each stretch that it was created with, and all of its cuts are before its end.
internal spec fn File.is_cut_only_inside(self) -> Bool {
  @layout.is_cut_from(@uncut) and every at: Offset {
    @layout.stretch_of(at).start < @size or @layout.stretch_of(at) == @uncut.stretch_of(at)
  }
}

// Whether no shortening since a version has reached an offset.
internal spec fn File.has_kept(self, at: Int, since: Int) -> Bool {
  every shortening in @shortenings { shortening.version <= since or at < shortening.size }
}

internal spec fn File.has_same_history_as(self, before: File) -> Bool {
  @uncut == before.uncut and @version == before.version and @shortenings == before.shortenings
}

// Whether its shortenings rise in both version and size, and none is newer than this version.
internal spec fn File.are_shortenings_in_order(self, latest: Int) -> Bool {
  every i, later in @shortenings {
    later.version <= latest and every j in 0..i {
      @shortenings[j].version < later.version and @shortenings[j].size < later.size
    }
  }
}

// Whether it has this size, and is as it was before that. Its last stretch runs on, with the same
// nodes, to the next that it was created with. Those have no nodes, and no cuts.
internal spec fn File.is_shortened_from(self, before: File, size: Offset) -> Bool {
  @size == size and @uncut == before.uncut and every at: Offset {
    if at < size {
      @is_same_at(at, before)
    } else if @uncut.stretch_of(at).start < size {
      @layout.stretch_of(at) == before.layout.stretch_of(size - 1)
        and @placement_at(at) == before.placement_at(size - 1)
    } else {
      @layout.stretch_of(at) == @uncut.stretch_of(at) and @placement_at(at) is none
    }
  }
}

// Whether the moves are in order, and each is of one of the stretches, or of the rest of one.
internal spec fn File.can_make(self, moves: [Move]) -> Bool {
  are_in_order(moves) and every move in moves {
    move.stretch.is_part_of(@layout.stretch_of(move.stretch.start))
  }
}

// Whether the stretches of these moves have their new nodes, and the rest is as it was.
internal spec fn File.has_made(self, moves: [Move], before: File) -> Bool {
  (every move in moves { @is_placed_by(move, move.stretch.start) }) and every at: Offset {
    if is_moved(at, moves, before.layout) {
      any move in moves { @is_placed_by(move, at) }
    } else {
      @is_same_at(at, before)
    }
  }
}

// Whether an offset is in a move's stretch, on that move's nodes.
internal spec fn File.is_placed_by(self, move: Move, at: Offset) -> Bool {
  @layout.stretch_of(at) == move.stretch and @placement_at(at) == move.placement
}

// Whether its placements use only the first so many nodes and serial numbers.
internal spec fn File.is_within(self, node_count: Int, serial_count: Int) -> Bool {
  every at: Offset {
    if @placement_at(at) is some(placement) {
      placement.serial < serial_count and every node in placement.nodes { node < node_count }
    }
  }
}

// Whether an object on a node is that of one of its stretches.
internal spec fn File.owns(self, node: NodeId, object: ObjectId) -> Bool {
  @layout.stretch_of(object.stretch_start).start == object.stretch_start
    and @placement_at(object.stretch_start) is some(placement)
    and placement.serial == object.serial
    and placement.nodes.has(node)
}

// Whether two files have no serial number in common.
internal spec fn File.is_apart_from(self, other: File) -> Bool {
  every at: Offset {
    every other_at: Offset {
      @placement_at(at) is none or @placement_at(at)?.serial != other.placement_at(other_at)?.serial
    }
  }
}

// A byte that has a place keeps one as its file grows, and keeps the same one unless that moves.
pub proof fn places_are_kept(before: File, after: File, offset: Offset) {
  require before.locate(offset) is not none

  claim if after.has_nodes_wherever(before) { after.locate(offset) is not none }
  claim if after.has_not_moved_from(before) and offset < min(before.size, after.size) {
    after.locate(offset) == before.locate(offset)
  }
}

// No two bytes of a file are kept in the same place.
pub proof fn places_differ(file: File, a: Offset, b: Offset) {
  require a != b

  claim file.locate(a) is none or file.locate(a) != file.locate(b)
}
