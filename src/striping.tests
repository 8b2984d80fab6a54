test "the arithmetic agrees with dealing the bytes out one at a time" {
  striping = Striping { width: each(1..5), stripe_size: each(1..5) }
  var dealt = List.filled(striping.width, 0), column = 0, left_in_stripe: Int = striping.stripe_size
  for position in 0..60 {
    cell = striping.cell(position)
    expect cell.column == column and striping.offset(cell) == dealt[column]
    expect striping.position(column, dealt[column]) == position
    for other, count in dealt { expect striping.bytes_before(cell, other) == count }

    dealt[column] += 1
    left_in_stripe -= 1
    if left_in_stripe == 0 {
      column = (column + 1) % striping.width
      left_in_stripe = striping.stripe_size
    }
  }
}

test "nothing overflows at the largest widths, stripes and positions" {
  largest = Int.max_value()
  striping = Striping { width: each(1, 3, largest), stripe_size: each(1, 4096, largest) }
  position = each(0, largest - 1, largest)
  cell = striping.cell(position)
  expect striping.position(cell.column, striping.offset(cell)) == position
  expect striping.bytes_before(cell, 0) <= position
}
