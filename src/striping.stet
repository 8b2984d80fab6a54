// The arithmetic of one stretch. Its bytes are split into stripes, which are dealt in turn to
// `width` columns, and each column packs its stripes together. With a width of 3:
//
//     stripes   0 1 2 3 4 5 6      column 0   0 3 6
//                                  column 1   1 4
//                                  column 2   2 5
//
// Here a position counts bytes from the start of the stretch, and an offset counts them from the
// start of a column.

pub type Offset = Int where it >= 0
pub type Positive = Int where it >= 1

pub data Striping { width: Positive, stripe_size: Positive }

// A position, taken apart. A row is one stripe from each column.
internal data Cell { row: Offset, column: Offset, within: Offset }

internal fn Striping.cell(self, position: Offset) -> Cell {
  claim result.column < @width and result.within < @stripe_size
  claim position == (result.row * @width + result.column) * @stripe_size + result.within

  stripe = position / @stripe_size
  Cell { row: stripe / @width, column: stripe % @width, within: position % @stripe_size }
}

// Returns the offset of a cell's byte in its own column.
internal fn Striping.offset(self, cell: Cell) -> Offset { cell.row * @stripe_size + cell.within }

// Returns the position of the byte that a column keeps at an offset.
internal fn Striping.position(self, column: Offset, offset: Offset) -> Offset {
  (offset / @stripe_size * @width + column) * @stripe_size + offset % @stripe_size
}

// Counts a column's bytes that come before a cell. So a range of positions, however long, is one
// range of offsets in each column.
internal fn Striping.bytes_before(self, cell: Cell, column: Offset) -> Offset {
  in_last_row = if column < cell.column {
    @stripe_size
  } else if column == cell.column {
    cell.within
  } else {
    0
  }

  cell.row * @stripe_size + in_last_row
}

// Returns the first position in a range that a column has no room for, or else the range's end.
internal fn Striping.first_beyond(
  self,
  column: Offset,
  room: Offset,
  start: Offset,
  end: Offset,
) -> Offset {
  proved require column < @width and start <= end

  spec taken = @bytes_before(@cell(result), column) - @bytes_before(@cell(start), column)

  claim start <= result <= end and taken <= room
  claim result == end or (taken == room and @cell(result).column == column)

  first = @bytes_before(@cell(start), column)
  if @bytes_before(@cell(end), column) - first <= room { return end }
  proof order_is_kept(self, column, first + room, start)
  proof order_is_kept(self, column, first + room, end)
  @position(column, first + room)
}

// No two positions share an offset in a column, since the position can be worked out again.
pub proof fn position_is_recovered(striping: Striping, position: Offset) {
  spec cell = striping.cell(position)

  claim striping.position(cell.column, striping.offset(cell)) == position
}

// A column's range of offsets has a byte exactly when the range of positions does.
pub proof fn ranges_agree(striping: Striping, start: Offset, end: Offset, position: Offset) {
  spec cell = striping.cell(position)
  spec first = striping.bytes_before(striping.cell(start), cell.column)
  spec limit = striping.bytes_before(striping.cell(end), cell.column)

  claim (first <= striping.offset(cell) < limit) == (start <= position < end)
}

// The position of a column's byte, as `Striping.position` gives it, but with no limit on its size.
internal spec fn Striping.exact_position(self, column: Int, offset: Int) -> Int {
  (offset / @stripe_size * @width + column) * @stripe_size + offset % @stripe_size
}

// If a column's range of offsets isn't empty, its first byte is in the range of positions.
internal proof fn first_byte_is_in_range(
  striping: Striping,
  start: Offset,
  end: Offset,
  column: Offset,
) {
  spec first = striping.bytes_before(striping.cell(start), column)
  spec position = striping.exact_position(column, first)

  require column < striping.width and first < striping.bytes_before(striping.cell(end), column)

  claim start <= position < end and striping.cell(position).column == column
}

// Counts the positions in a range that are dealt to a column.
internal spec fn Striping.count(self, column: Int, start: Int, end: Int) -> Int {
  opaque
  range_list(start, end).count(position => position / @stripe_size % @width == column)
}

// A column's range of offsets has one for each position that's dealt to it.
internal proof fn sizes_agree(striping: Striping, column: Offset, start: Offset, end: Offset) {
  require column < striping.width and start <= end
  decreases end - start

  claim striping.count(column, start, end)
    == striping.bytes_before(striping.cell(end), column)
      - striping.bytes_before(striping.cell(start), column)

  unfold striping.count(column, start, end)
  if start < end {
    sizes_agree(striping, column, start, end - 1)
    unfold striping.count(column, start, end - 1)
    one_more_position(striping, column, end - 1)
  }
}

proof fn one_more_position(striping: Striping, column: Offset, position: Offset) {
  require column < striping.width and position < Int.max_value()

  claim striping.bytes_before(striping.cell(position + 1), column)
    == striping.bytes_before(striping.cell(position), column)
      + if position / striping.stripe_size % striping.width == column { 1 } else { 0 }
}

// A column keeps its bytes in order of position.
internal proof fn order_is_kept(
  striping: Striping,
  column: Offset,
  offset: Offset,
  position: Offset,
) {
  require column < striping.width

  claim (offset < striping.bytes_before(striping.cell(position), column))
    == (striping.exact_position(column, offset) < position)
}

// Each position is dealt to one column, so the columns' counts add up to the range's size.
internal proof fn counts_add_up(striping: Striping, start: Offset, end: Offset) {
  require start <= end

  claim range_list(0, striping.width).sum(column => striping.count(column, start, end))
    == end - start

  first_counts_add_up(striping, striping.width, start, end)
}

proof fn first_counts_add_up(striping: Striping, columns: Offset, start: Offset, end: Offset) {
  require start <= end and columns <= striping.width
  decreases columns

  claim range_list(0, columns).sum(column => striping.count(column, start, end))
    == striping.in_first(columns, striping.cell(end))
      - striping.in_first(columns, striping.cell(start))

  if columns > 0 {
    first_counts_add_up(striping, columns - 1, start, end)
    sizes_agree(striping, columns - 1, start, end)
  }
}

// How many of the bytes before a cell are in the first so many columns.
spec fn Striping.in_first(self, columns: Int, cell: Cell) -> Int {
  in_last_row = if columns <= cell.column {
    columns * @stripe_size
  } else {
    cell.column * @stripe_size + cell.within
  }

  cell.row * columns * @stripe_size + in_last_row
}
