// The bytes that a node keeps for one column of a stretch. Only what was written takes room, and
// the rest reads as zeros.
import sorted { Entry, SortedMap }
import ./striping { Offset }

// The offsets from start up to, but not including, end.
pub data Span { start: Offset, end: Offset } where start <= end

pub fn Span.size(self) -> Offset { @end - @start }

// Runs of bytes, by where they start. They're never empty and never overlap, but they may touch,
// since joining a run to the next would copy it again for each write of a file written backward.
internal type Sparse {
  runs: SortedMap<Int, List<u8>> = SortedMap.new(),
  internal readonly size: Size = 0,  // How many bytes it stores.
  trimmed: Int = 0,  // How many it has cut from runs since it last gave back memory.
}
  claim @runs.is_valid()
  claim @size == @runs.entries().sum(run => run.value.size)
  claim every run in @runs.entries() { run.key >= 0 and run.value.size > 0 }
  claim every run in @runs.entries() {
    every later in @runs.entries() {
      later.key <= run.key or run.key + run.value.size <= later.key
    }
  }

// The byte that was last written at an offset, if any was.
internal spec fn Sparse.byte_at(self, offset: Int) -> u8? {
  opaque

  claim result is none or any run in @runs.entries() { covers(run, offset) }
  claim every run in @runs.entries() {
    if covers(run, offset) { result == run.value[offset - run.key] }
  }

  proof @runs.is_ascending_when_valid()

  run = try @runs.entries().first_where(each => covers(each, offset))
  run.value[offset - run.key]
}

spec fn covers(run: Entry<Int, List<u8>>, offset: Int) -> Bool {
  run.key <= offset < run.key + run.value.size
}

internal fn Sparse.new() -> Sparse {
  claim every offset: Int { result.byte_at(offset) is none }

  Sparse {}
}

// Overwrites all of out with the bytes from start on.
internal fn Sparse.read_into(self, start: Offset, edit out: [u8]) {
  claim every i in 0..out.size { out[i] == (@byte_at(start + i) else 0) }

  // Going backward takes one search, since runs are found by their starts.
  var left = out.size
  end = start + out.size
  spec below = @runs.iter().less_than(end).entries()
  for run in @runs.iter().less_than(end).descending() {
    invariant _rest.is_valid() and _rest.is_reversed() and _rest.entries().is_prefix_of(below)
    invariant every i in left..out.size { out[i] == (@byte_at(start + i) else 0) }
    invariant every other in below[_rest.entries().size..] { other.key >= start + left }

    run_end = min(run.key + run.value.size - start, left)
    if run_end <= 0 { break }
    run_start = max(run.key - start, 0)
    out[run_end..left].fill(0)
    out[run_start..run_end].copy_from(
      run.value[start + run_start - run.key..][..run_end - run_start]
    )
    left = run_start
    if left == 0 { break }
  }

  out[..left].fill(0)
}

internal fn Sparse.write(edit self, start: Offset, bytes: [u8]) {
  claim @has_written(start, bytes, old self)

  var done = 0
  while done < bytes.size { done += @write_some(start + done, bytes[done..]) }
}

// Whether it has these bytes from start on, and is otherwise as it was.
internal spec fn Sparse.has_written(self, start: Int, bytes: [u8], before: Sparse) -> Bool {
  every offset: Int {
    @byte_at(offset)
      == if start <= offset < start + bytes.size {
        some(bytes[offset - start])
      } else {
        before.byte_at(offset)
      }
  }
}

// Writes up to the next edge of a run, and returns how many bytes that was.
fn Sparse.write_some(edit self, start: Offset, bytes: [u8]) -> Size {
  proved require not bytes.is_empty()

  claim 0 < result <= bytes.size and @has_written(start, bytes[..result], old self)

  before = @run_at_or_before(start)
  if before is some(span) and start < span.end {
    count = min(bytes.size, span.end - start)
    @run(span.start)[start - span.start..][..count].copy_from(bytes[..count])
    return count
  }

  count = if @run_after(start) is some(span) {
    min(bytes.size, span.start - start)
  } else {
    bytes.size
  }

  if before is some(span) and span.end == start {
    @run(span.start).extend(bytes[..count])
  } else {
    _ = @runs.put(start, copy bytes[..count])
  }

  @size += count
  count
}

// Drops the bytes from an offset on. Its time depends on the runs that go, and not on their gaps.
internal fn Sparse.truncate(edit self, end: Offset) {
  claim every offset: Int {
    @byte_at(offset) == if offset < end { (old self).byte_at(offset) } else { none }
  }

  while @run_at_or_before(Int.max_value()) is some(last) and last.end > end {
    invariant every offset: Int {
      offset >= end or @byte_at(offset) == (old self).byte_at(offset)
    }

    if last.start >= end { @remove_run(last) } else { @trim_run(last, end) }
  }
}

// Whether it has no bytes in a range, and is otherwise as it was.
spec fn Sparse.has_dropped(self, start: Int, end: Int, before: Sparse) -> Bool {
  every offset: Int {
    @byte_at(offset) == if start <= offset < end { none } else { before.byte_at(offset) }
  }
}

fn Sparse.remove_run(edit self, span: Span) {
  proved require @has_run(span)

  claim @has_dropped(span.start, span.end, old self)

  _ = @runs.remove(span.start)
  @size -= span.size()
}

// Cuts a run short at an offset inside it.
fn Sparse.trim_run(edit self, span: Span, end: Offset) {
  proved require @has_run(span) and span.start < end < span.end

  claim @has_dropped(end, span.end, old self)

  @run(span.start).truncate(end - span.start)
  @size -= span.end - end
  @trimmed += span.end - end

  // Giving back the memory copies the run, so that waits until as many bytes have gone as stay.
  if @trimmed >= end - span.start {
    @run(span.start).shrink_to_fit()
    @trimmed = 0
  }
}

// Returns how much more room it would take to write all of a span.
internal fn Sparse.missing(self, span: Span) -> Offset {
  claim result == @count_unwritten(span.start, span.end)

  var missing = span.size()
  spec var left: Int = span.end
  spec below = @runs.iter().less_than(span.end).entries()
  for run in @runs.iter().less_than(span.end).descending() {
    invariant _rest.is_valid() and _rest.is_reversed() and _rest.entries().is_prefix_of(below)
    invariant span.start <= left <= span.end
    invariant missing == left - span.start + @count_unwritten(left, span.end)
    invariant every other in _rest.entries() { min(other.key + other.value.size, span.end) <= left }
    invariant every other in below[_rest.entries().size..] { max(other.key, span.start) >= left }

    run_end = run.key + run.value.size
    if run_end <= span.start { break }
    missing -= min(run_end, span.end) - max(run.key, span.start)
    proof count_in_parts(self, max(run.key, span.start), min(run_end, span.end), left, span.end)
    spec left = max(run.key, span.start)
  }

  proof count_in_parts(self, span.start, span.start, left, span.end)
  missing
}

spec fn Sparse.count_unwritten(self, start: Int, end: Int) -> Int {
  range_list(start, end).count(offset => @byte_at(offset) is none)
}

// A run adds nothing to the count, and the gap after it adds its size.
proof fn count_in_parts(sparse: Sparse, run: Int, gap: Int, rest: Int, end: Int) {
  require run <= gap <= rest <= end
  require every offset in run..gap { sparse.byte_at(offset) is not none }
  require every offset in gap..rest { sparse.byte_at(offset) is none }

  claim sparse.count_unwritten(run, end) == rest - gap + sparse.count_unwritten(rest, end)

  prove sparse.count_unwritten(gap, rest) == rest - gap
}

// Whether each of its bytes is at an offset that fits in an Int.
internal spec fn Sparse.is_in_range(self) -> Bool {
  every offset in Int.max_value()..1 << 64 { @byte_at(offset) is none }
}

internal proof fn Sparse.size_counts_bytes(self) {
  require @is_in_range()

  claim @size == range_list(0, 1 << 63).count(offset => @byte_at(offset) is not none)

  prove every run in @runs.entries() { @byte_at(run.key + run.value.size - 1) is not none }

  count_from_run(self, 0, 0)
}

// From any start between a run and the one before it, just that run and the later ones are written.
proof fn count_from_run(sparse: Sparse, first: Size, start: Int) {
  spec runs = sparse.runs.entries()
  spec end = 1 << 63

  require first <= runs.size and start <= end
  require every i, run in runs {
    if i < first {
      run.key + run.value.size <= start
    } else {
      start <= run.key and run.key + run.value.size <= end
    }
  }

  decreases runs.size - first

  claim sparse.count_unwritten(start, end) == end - start - runs[first..].sum(run => run.value.size)

  sparse.runs.is_ascending_when_valid()
  if runs.get(first) is some(run) {
    count_from_run(sparse, first + 1, run.key + run.value.size)
    count_in_parts(sparse, run.key, run.key + run.value.size, run.key + run.value.size, end)
  }
}

// Returns the first run of stored bytes from an offset on.
internal fn Sparse.next_stored(self, offset: Offset) -> Span? {
  claim every at: Int {
    if at >= offset and @byte_at(at) is not none { result is some(span) and span.start <= at }
  }

  claim if result is some(span) {
    offset <= span.start < span.end
      and every at in span.start..span.end { @byte_at(at) is not none }
  }

  if @run_at_or_before(offset) is some(span) and offset < span.end {
    return Span { start: offset, end: span.end }
  }

  @run_after(offset)
}

fn Sparse.run(self, start: Offset) -> edit List<u8> {
  @runs.get(start) else panic("the start came from a search of the runs")
}

fn Sparse.run_at_or_before(self, offset: Offset) -> Span? {
  claim if result is some(span) { span.start <= offset and @has_run(span) }
  claim every run in @runs.entries() {
    run.key > offset or (result is some(span) and run.key <= span.start)
  }

  run = try @runs.iter().at_most(offset).descending().first()
  Span { start: run.key, end: run.key + run.value.size }
}

fn Sparse.run_after(self, offset: Offset) -> Span? {
  claim if result is some(span) { span.start > offset and @has_run(span) }
  claim every run in @runs.entries() {
    run.key <= offset or (result is some(span) and run.key >= span.start)
  }

  run = try @runs.iter().greater_than(offset).first()
  Span { start: run.key, end: run.key + run.value.size }
}

spec fn Sparse.has_run(self, span: Span) -> Bool {
  any run in @runs.entries() {
    run.key == span.start and run.key + run.value.size == span.end
  }
}
