// The bytes that a node keeps for one column of a stretch. Only what was written takes room, and
// the rest reads as zeros.
import sorted { SortedMap }
import ./striping { Offset }

// The offsets from start up to, but not including, end.
pub data Span { start: Offset, end: Offset } where start <= end

pub fn Span.size(self) -> Offset { @end - @start }

// Runs of bytes, by where they start. They're never empty and never overlap, but they may touch,
// since joining a run to the next would copy it again for each write of a file written backward.
pub type Sparse {
  runs: SortedMap<Int, List<u8>> = SortedMap.new(),
  pub readonly size: Size = 0,  // How many bytes it stores.
}

pub fn Sparse.new() -> Sparse { Sparse {} }

// Overwrites all of out with the bytes from start on.
pub fn Sparse.read_into(self, start: Offset, edit out: [u8]) {
  // Going backward takes one search, since runs are found by their starts.
  var left = out.size
  for run in @runs.iter().less_than(start + out.size).descending() {
    run_end = min(run.key + run.value.size - start, left)
    if run_end <= 0 { break }
    run_start = max(run.key - start, 0)
    out[run_end..left].fill(0)
    out[run_start..run_end].copy_from(
      run.value[start + run_start - run.key..][..run_end - run_start]
    )
    left = run_start
    if left == 0 { break }
  }

  out[..left].fill(0)
}

pub fn Sparse.write(edit self, start: Offset, bytes: [u8]) {
  var done = 0
  while done < bytes.size { done += @write_some(start + done, bytes[done..]) }
}

// Writes up to the next edge of a run, and returns how many bytes that was.
fn Sparse.write_some(edit self, start: Offset, bytes: [u8]) -> Size {
  before = @run_at_or_before(start)
  if before is some(span) and start < span.end {
    count = min(bytes.size, span.end - start)
    @run(span.start)[start - span.start..][..count].copy_from(bytes[..count])
    return count
  }

  count = if @run_after(start) is some(span) {
    min(bytes.size, span.start - start)
  } else {
    bytes.size
  }

  if before is some(span) and span.end == start {
    @run(span.start).extend(bytes[..count])
  } else {
    _ = @runs.put(start, copy bytes[..count])
  }

  @size += count
  count
}

// Returns how much more room it would take to write all of a span.
pub fn Sparse.missing(self, span: Span) -> Offset {
  var missing = span.size()
  for run in @runs.iter().less_than(span.end).descending() {
    run_end = run.key + run.value.size
    if run_end <= span.start { break }
    missing -= min(run_end, span.end) - max(run.key, span.start)
  }

  missing
}

// Returns the first run of stored bytes from an offset on.
pub fn Sparse.next_stored(self, offset: Offset) -> Span? {
  if @run_at_or_before(offset) is some(span) and offset < span.end {
    return Span { start: offset, end: span.end }
  }

  @run_after(offset)
}

fn Sparse.run(self, start: Offset) -> edit List<u8> {
  @runs.get(start) else panic("the start came from a search of the runs")
}

fn Sparse.run_at_or_before(self, offset: Offset) -> Span? {
  run = try @runs.iter().at_most(offset).descending().first()
  Span { start: run.key, end: run.key + run.value.size }
}

fn Sparse.run_after(self, offset: Offset) -> Span? {
  run = try @runs.iter().greater_than(offset).first()
  Span { start: run.key, end: run.key + run.value.size }
}
