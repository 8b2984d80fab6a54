type Small = Int where 0 <= it <= 30

test "it behaves like an array whose bytes may be unwritten" (
  writes: List<(Small, Small, Small?)>,
  start: Small,
  size: Small,
) {
  var sparse = Sparse(), model = List<u8?>.filled(60, none)
  for turn, (at, count, new_end) in writes {
    bytes = List.filled_by(count, i => u8.wrap(turn * 31 + i))
    sparse.write(at, bytes)
    for i, byte in bytes { model[at + i] = byte }
    expect sparse.size == model.count(byte => byte is not none)

    end = new_end else continue
    sparse.truncate(end)
    model[end..].fill(none)
    expect sparse.size == model.count(byte => byte is not none)
  }

  wanted = model[start..start + size]
  var out = List.filled(size, u8(0xee))
  sparse.read_into(start, edit out)
  expect out == wanted.map(byte => byte else 0)
  expect sparse.missing(Span { start, end: start + size }) == wanted.count(byte => byte is none)

  next = sparse.next_stored(start)
  expect next?.start == model[start..].find_where(byte => byte is not none).map(at => start + at)
  if next is some(span) {
    expect span.size() > 0 and model[span.start..span.end].all(byte => byte is not none)
  }
}

test "appending makes one run, however many writes it takes" {
  var sparse = Sparse()
  for turn in 0..100 { sparse.write(3 * turn, "abc") }
  expect sparse.runs.size == 1 and sparse.size == 300
}

test "a byte at the last offset takes one byte of room" {
  var sparse = Sparse(), out = [u8(9); 2]
  sparse.write(Int.max_value() - 1, "x")
  sparse.read_into(Int.max_value() - 2, edit out)
  expect out == [0, 'x'] and sparse.size == 1
}

test "truncating skips a gap, however large" {
  var sparse = Sparse(), out = [u8(9); 3]
  sparse.write(0, "abc")
  sparse.write(Int.max_value() - 1, "x")
  sparse.truncate(2)
  sparse.read_into(0, edit out)
  expect out == ['a', 'b', 0] and sparse.size == 2
}
