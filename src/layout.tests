fn starting_at(starts: [Offset]) -> Layout {
  Layout(starts.map(start => Stretch { start, width: 1, stripe_size: 1 }))
}

test "a layout has to cover the file once" {
  expect starting_at([]) fails :no_stretch_at_zero
  expect starting_at([1, 5]) fails :no_stretch_at_zero
  expect starting_at([0, 5, 5]) fails :out_of_order(2)
  expect starting_at([0, 5, 3, 9]) fails :out_of_order(2)
}

test "a stretch has its start, and not its end" {
  layout = starting_at([0, 1, 10])
  expect [0, 1, 9, 10, Int.max_value()].map(offset => layout.stretch_at(offset)) == [0, 1, 1, 2, 2]
  expect [0, 1, 2].map(index => layout.end_of(index)) == [1, 10, Int.max_value()]
}

test "the standard layout widens at 1 MiB and at 16 MiB" {
  layout = Layout.standard()
  offsets = [0, mib - 1, mib, 16 * mib - 1, 16 * mib]
  widths = offsets.map(offset => layout.stretches[layout.stretch_at(offset)].width)
  expect widths == [1, 1, 2, 2, every_node]
}

test "a layout's errors say what to change" {
  expect "{LayoutError.out_of_order(2)}" == "stretch 2 has to start after the one before it"
  expect "{LayoutError.no_stretch_at_zero}".contains("starts at 0")
}
