// Where a file's bytes are. That takes one list of nodes for each stretch, however large it grows.
import ./layout { Layout }
import ./placement { NodeId, Placement }
import ./plan { Extent, ObjectId, Plan }
import ./sparse { Span }
import ./striping { Offset, Striping }

pub type File {
  pub readonly layout: Layout,
  pub readonly placements: List<Placement?>,  // A stretch has none until it's first written.
  pub readonly size: Offset,
} where placements.size == layout.stretches.size

// Where one byte is kept.
pub data Place { node: NodeId, object: ObjectId, offset: Offset }

internal fn File.new(take layout: Layout) -> File {
  File { placements: List<Placement?>.filled(layout.stretches.size, none), layout, size: 0 }
}

internal fn File.set_placement(edit self, index: Size, take placement: Placement) {
  @placements[index] = placement
}

internal fn File.grow_to(edit self, size: Offset) { @size = max(@size, size) }

// Returns the place of the byte at an offset, or none if its stretch has no nodes yet.
pub fn File.locate(self, offset: Offset) -> Place? {
  index = @layout.stretch_at(offset)
  placement = try @placements[index]
  striping = @striping(index, placement)
  cell = striping.cell(offset - @layout.stretches[index].start)
  Place {
    node: placement.nodes[cell.column],
    object: ObjectId { stretch: index, serial: placement.serial },
    offset: striping.offset(cell),
  }
}

internal fn File.striping(self, index: Size, placement: Placement) -> Striping {
  Striping { width: placement.nodes.size, stripe_size: @layout.stretches[index].stripe_size }
}

// Its time depends on the stretches and nodes that the span touches, and not on the span's size.
internal fn File.plan(self, span: Span) -> Plan {
  var holes = List<Span>(), extents = List<Extent>()
  for index in @layout.stretch_at(span.start)..@placements.size {
    start = max(span.start, @layout.stretches[index].start)
    if start >= span.end { break }
    part = Span { start, end: min(span.end, @layout.end_of(index)) }
    if @placements[index] is some(placement) {
      @add_extents(index, placement, part, edit extents)
    } else {
      holes.push(part)
    }
  }

  Plan(span, holes, extents)
}

// Adds an extent for each column that has some of a span, which is all in one stretch.
internal fn File.add_extents(
  self,
  index: Size,
  placement: Placement,
  part: Span,
  edit extents: List<Extent>,
) {
  stretch_start = @layout.stretches[index].start
  striping = @striping(index, placement)
  object = ObjectId { stretch: index, serial: placement.serial }
  first = striping.cell(part.start - stretch_start)
  limit = striping.cell(part.end - stretch_start)

  // A small read of a wide stretch is nearly always in one row, and needn't try every column.
  (low, high) = if first.row == limit.row {
    (first.column, limit.column + 1)
  } else {
    (0, striping.width)
  }

  for column in low..high {
    start = striping.bytes_before(first, column)
    end = striping.bytes_before(limit, column)
    if start < end {
      node = placement.nodes[column]
      extents.push(Extent {
        node,
        object,
        span: Span { start, end },
        stretch_start,
        striping,
        column,
      })
    }
  }
}

// No two bytes of a file are kept in the same place.
pub proof fn places_differ(file: File, a: Offset, b: Offset) {
  require a != b

  claim file.locate(a) is none or file.locate(a) != file.locate(b)
}
