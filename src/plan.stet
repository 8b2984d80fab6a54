// A range of a file, translated into what each node has to be asked for.
import ./placement { NodeId }
import ./sparse { Span, Sparse }
import ./striping { Offset, Striping, order_is_kept }

// Names what a node keeps for one stretch of one file. It goes by the stretch's start, since its
// index changes when an earlier stretch is cut.
pub data ObjectId { stretch_start: Offset, serial: Int }

// One unbroken range of a node's object, however many of the file's stripes it has.
pub data Extent {
  node: NodeId,
  object: ObjectId,
  span: Span,  // Offsets in the object.
  stretch_start: Offset,
  striping: Striping,
  column: Offset,
}

// Returns the offset in the file of a byte of the extent's object.
internal fn Extent.file_offset(self, object_offset: Offset) -> Offset {
  @stretch_start + @striping.position(@column, object_offset)
}

// Returns the file offset of the extent's first byte that's beyond so much room, if there is one.
internal fn Extent.first_beyond(self, room: Offset) -> Offset? {
  proved require @column < @striping.width

  claim if result is some(first) { @find(first) == @span.start + room }
  claim every offset: Offset {
    if @find(offset) is some(at) {
      (at - @span.start >= room) == (result is some(first) and offset >= first)
    }
  }

  if @span.size() <= room { return none }
  @file_offset(@span.start + room)
}

// Whether all of the extent's bytes come before an offset of the file.
internal fn Extent.ends_by(self, limit: Offset) -> Bool {
  claim if result and @column < @striping.width { @is_before(limit) }
  claim if not result and @column < @striping.width and @span.size() > 0 { @reaches(limit) }

  if limit < @stretch_start { return false }
  @span.end <= @striping.bytes_before(@striping.cell(limit - @stretch_start), @column)
}

internal spec fn Extent.is_before(self, limit: Int) -> Bool {
  every offset: Offset { offset < limit or @find(offset) is none }
}

// Whether the extent has a byte at or past an offset of the file. Its last is the one to try.
internal spec fn Extent.reaches(self, limit: Int) -> Bool {
  last = @stretch_start + @striping.exact_position(@column, @span.end - 1)
  last >= limit and @find(last) is not none
}

// The offset in its object at which the extent has a byte of the file, if it has that byte.
internal spec fn Extent.find(self, file_offset: Int) -> Int? {
  opaque

  claim if result is some(found) { @span.start <= found < @span.end }

  position = file_offset - @stretch_start
  if position < 0 { return none }
  stripe = position / @striping.stripe_size
  found = stripe / @striping.width * @striping.stripe_size + position % @striping.stripe_size
  if stripe % @striping.width == @column and @span.start <= found < @span.end {
    found
  } else {
    none
  }
}

// The part of an extent that's in one stripe, and so is unbroken in the file too.
pub data Piece { file_offset: Offset, object_offset: Offset, size: Offset }

// Visits the extent's pieces in order. It divides only to find the first.
pub fn Extent.each_piece(self, visit: fn(Piece)) {
  stripe_size = @striping.stripe_size
  var piece = Piece {
    file_offset: @file_offset(@span.start),
    object_offset: @span.start,
    size: min(stripe_size - @span.start % stripe_size, @span.size()),
  }

  loop {
    // Each piece has the right offset in the file, and all but the last end with their stripes.
    invariant @has_piece(piece)
    invariant piece.object_offset + piece.size == @span.end
      or piece.object_offset % stripe_size + piece.size == stripe_size

    visit(piece)
    next = piece.object_offset + piece.size
    if next == @span.end { return }
    piece = Piece {
      file_offset: piece.file_offset + piece.size + (@striping.width - 1) * stripe_size,
      object_offset: next,
      size: min(stripe_size, @span.end - next),
    }
  }
}

// Copies the extent's bytes to their places in out, which holds the file from start on.
internal fn Extent.read_into(self, object: Sparse, start: Offset, edit out: [u8]) {
  proved require @column < @striping.width

  claim every i in 0..out.size {
    out[i] == if @find(start + i) is some(at) { object.byte_at(at) else 0 } else { (old out)[i] }
  }

  spec var done: Int = @span.start
  @each_piece(piece => {
    invariant every i in 0..out.size {
      out[i]
        == if @find(start + i) is some(at) and at < done {
          object.byte_at(at) else 0
        } else {
          (old out)[i]
        }
    }

    prove piece.object_offset == done
    proof piece_is_unbroken(self, piece)
    object.read_into(piece.object_offset, edit out[piece.file_offset - start..][..piece.size])
    spec done += piece.size
  })
}

// Writes the extent's part of some bytes, which hold the file from start on.
internal fn Extent.write_to(self, edit object: Sparse, start: Offset, bytes: [u8]) {
  proved require @column < @striping.width

  claim every offset: Offset {
    if @find(offset) is some(at) { object.byte_at(at) == bytes.get(offset - start) }
  }

  claim every at: Offset {
    @span.start <= at < @span.end or object.byte_at(at) == (old object).byte_at(at)
  }

  claim if (old object).is_in_range() { object.is_in_range() }

  spec var done: Int = @span.start
  @each_piece(piece => {
    invariant every offset: Offset {
      if @find(offset) is some(at) and at < done { object.byte_at(at) == bytes.get(offset - start) }
    }

    prove piece.object_offset == done
    proof piece_is_unbroken(self, piece)
    object.write(piece.object_offset, bytes[piece.file_offset - start..][..piece.size])
    spec done += piece.size
  })
}

// From an offset of the file on, finds the extent's first byte that's stored, and its first that
// may not be.
internal fn Extent.next_edges(self, object: Sparse, offset: Offset) -> (Offset?, Offset?) {
  proved require @column < @striping.width

  claim (result.0 else offset) >= offset and (result.1 else offset) >= offset
  claim every later: Offset {
    if later >= offset and @find(later) is some(at) {
      edge = if object.byte_at(at) is none { result.1 } else { result.0 }
      edge is some(first) and first <= later
    }
  }

  start = @striping.bytes_before(@striping.cell(offset - @stretch_start), @column)
  run = object.next_stored(start)
  run_end = if run is some(found) and found.start == start { found.end } else { start }
  stored: Offset? = if run is some(found) { @file_offset(found.start) } else { none }
  gap: Offset? = if run_end < @span.end { @file_offset(run_end) } else { none }
  proof {
    prove every later: Offset {
      if later >= offset and @find(later) is some(at) {
        at >= start
          and (at < run_end or (gap is some(first) and first <= later))
          and (at < (run?.start else 0) or (stored else 0) <= later)
      }
    } by {
      found_in_order(self, later, offset, run?.start else 0)
    }
  }

  (stored, gap)
}

// A byte of the extent is in the same order among offsets of the file as among those of its object.
proof fn found_in_order(extent: Extent, offset: Offset, in_file: Offset, in_object: Offset) {
  spec striping = extent.striping

  require extent.column < striping.width and in_file >= extent.stretch_start

  claim if extent.find(offset) is some(at) {
    (offset < in_file)
        == (at
          < striping.bytes_before(striping.cell(in_file - extent.stretch_start), extent.column))
      and (at < in_object)
        == (offset < extent.stretch_start + striping.exact_position(extent.column, in_object))
  }

  if extent.find(offset) is some(at) {
    prove offset == extent.stretch_start + striping.exact_position(extent.column, at)
    order_is_kept(striping, extent.column, at, in_file - extent.stretch_start)
  }
}

// Whether a piece is in the extent and in one stripe, and has the right offset in the file.
spec fn Extent.has_piece(self, piece: Piece) -> Bool {
  @span.start <= piece.object_offset
    and piece.object_offset + piece.size <= @span.end
    and piece.object_offset % @striping.stripe_size + piece.size <= @striping.stripe_size
    and piece.file_offset == @stretch_start + @striping.exact_position(@column, piece.object_offset)
}

// The bytes of the file that a piece has are just those that follow its file offset, in order.
proof fn piece_is_unbroken(extent: Extent, piece: Piece) {
  require extent.column < extent.striping.width and extent.has_piece(piece)

  claim every offset in piece.file_offset..piece.file_offset + piece.size {
    extent.find(offset) == piece.object_offset + offset - piece.file_offset
  }

  claim every offset in 0..1 << 64 {
    if extent.find(offset) is some(at)
        and piece.object_offset <= at < piece.object_offset + piece.size {
      offset == piece.file_offset + at - piece.object_offset
    }
  }
}

// All that one node is asked for: an extent for each stretch that it has a part in.
pub type Request {
  pub readonly node: NodeId,
  pub readonly extents: [Extent],
  // The plan's holes, which have to be holes still when the request is answered.
  internal file_name: Str,
  internal holes: [Span],
}
  claim every extent in @extents { extent.node == @node }

pub fn Request.size(self) -> Int { @extents.sum(extent => extent.span.size()) }

internal spec fn total_size(extents: [Extent]) -> Int {
  extents.sum(extent => extent.span.end - extent.span.start)
}

// Each byte of the span is in one extent or one hole.
pub type Plan {
  pub readonly span: Span,
  pub readonly holes: List<Span>,           // The parts that are in stretches with no nodes yet.
  internal readonly extents: List<Extent>,  // In order of node, and then of stretch.
  internal file_name: Text = "",            // Only a plan that's given to a caller needs this.
}
  claim are_by_node(@extents)
  claim every extent in @extents { extent.column < extent.striping.width }

spec fn are_by_node(extents: [Extent]) -> Bool {
  every i in 0..extents.size {
    every j in 0..i { extents[j].node <= extents[i].node }
  }
}

internal fn Plan.new(span: Span, take holes: List<Span>, take extents: List<Extent>) -> Plan {
  proved require every extent in extents { extent.column < extent.striping.width }

  extents.sort_by(extent => extent.node)
  Plan { span, holes, extents }
}

// Returns one request for each node that's needed, in order of id.
pub fn Plan.requests(self) -> List<Request> {
  claim every extent in @extents {
    any request in result { request.extents.has(extent) }
  }

  claim every i in 1..result.size { result[i - 1].node < result[i].node }
  claim every request in result {
    request.file_name == @file_name
      and request.holes == @holes
      and not request.extents.is_empty()
      and every extent in request.extents { extent.node == request.node and @extents.has(extent) }
  }

  proof groups_rise(@extents)
  @extents.chunks_by(extent => extent.node).map(extents => Request {
    node: extents[0].node,
    extents,
    file_name: @file_name,
    holes: @holes,
  })
}

// Grouping a plan's extents gives no node two groups, and loses no extent.
proof fn groups_rise(extents: [Extent]) {
  spec groups = extents.chunks_by(extent => extent.node)

  require are_by_node(extents)
  decreases extents.size

  claim groups.is_empty() or groups[0][0] == extents[0]
  claim every i in 1..groups.size { groups[i - 1][0].node < groups[i][0].node }
  claim every extent in extents {
    any group in groups { group.has(extent) }
  }

  if extents.size > 0 { groups_rise(extents[groups[0].size..]) }
}

// A node's answer to a request: the bytes of its extents, one after another. It also vouches that
// the holes were holes when it was given.
pub type Reply {
  internal readonly extents: List<Extent>,
  internal readonly holes: List<Span>,
  internal readonly version: Int,  // The cluster's, when it was given.
  internal readonly file_name: Text,
  pub readonly bytes: List<u8>,
}

// Whether all of its bytes come before an offset of the file.
internal fn Reply.ends_by(self, limit: Offset) -> Bool {
  @extents.all(extent => extent.ends_by(limit))
}

// Where an extent's bytes start in a reply.
internal spec fn size_before(turn: Int, extents: [Extent]) -> Int {
  total_size(extents[..min(max(turn, 0), extents.size)])
}

// Whether one of the reply's extents has this byte for an offset of the file.
internal spec fn Reply.gives(self, byte: u8, offset: Int) -> Bool {
  any turn, extent in @extents {
    extent.find(offset) is some(at)
      and @bytes.get(size_before(turn, @extents) + at - extent.span.start) == byte
  }
}

spec fn has_byte(extents: [Extent], offset: Int) -> Bool {
  any extent in extents { extent.find(offset) is not none }
}

internal fn Reply.new(request: Request, version: Int, take bytes: List<u8>) -> Reply {
  Reply {
    extents: copy request.extents,
    holes: copy request.holes,
    version,
    file_name: request.file_name,
    bytes,
  }
}

pub data WrongReplies {}

pub WrongReplies is Shown {
  fn text(self) -> Text { "a plan needs one reply for each of its requests" }
}

// Puts the replies to a plan's requests, in any order, together as the file's bytes. It fails if
// one is missing, since that would look like a hole.
internal fn Plan.join(self, replies: [Reply]) -> List<u8> fails WrongReplies {
  // The replies are for this plan, and each byte is from one of them, or is 0 if it's in a hole.
  claim if succeeds {
    every reply in replies {
      reply.file_name == @file_name
        and reply.holes == @holes
        and every extent in reply.extents { @extents.has(extent) }
    }
  }

  claim if succeeds {
    result.size == @span.size() and every i, byte in result {
      if has_byte(@extents, @span.start + i) {
        any reply in replies { reply.gives(byte, @span.start + i) }
      } else {
        byte == 0
      }
    }
  }

  answered = replies.flat_map(reply => reply.extents).sorted_by(extent => extent.node)
  if answered != @extents
      or replies.any(reply => reply.file_name != @file_name or reply.holes != @holes) {
    fail WrongReplies {}
  }

  var out = List.filled(@span.size(), u8(0))
  for done, reply in replies {
    invariant every i, byte in out {
      if any earlier in replies[..done] { has_byte(earlier.extents, @span.start + i) } {
        any earlier in replies { earlier.gives(byte, @span.start + i) }
      } else {
        byte == 0
      }
    }

    reply.copy_to(@span.start, edit out)
  }

  out
}

// Copies a reply's bytes to their places in out, which holds the file from start on.
fn Reply.copy_to(self, start: Offset, edit out: [u8]) {
  proved require every extent in @extents { extent.column < extent.striping.width }

  claim every i, byte in out {
    if has_byte(@extents, start + i) { @gives(byte, start + i) } else { byte == (old out)[i] }
  }

  var done = 0
  for turn, extent in @extents {
    invariant done == size_before(turn, @extents)

    size = extent.span.size()
    extent.unpack(@bytes[done..][..size], start, edit out)
    done += size
  }
}

// Copies the extent's bytes, which are packed together, to their places in out.
fn Extent.unpack(self, bytes: [u8], start: Offset, edit out: [u8]) {
  proved require @column < @striping.width

  claim every i, byte in out {
    if @find(start + i) is some(at) {
      bytes.get(at - @span.start) == byte
    } else {
      byte == (old out)[i]
    }
  }

  var done = 0
  @each_piece(piece => {
    invariant every i, byte in out {
      if @find(start + i) is some(at) and at < @span.start + done {
        bytes.get(at - @span.start) == byte
      } else {
        byte == (old out)[i]
      }
    }

    prove piece.object_offset == @span.start + done
    proof piece_is_unbroken(self, piece)
    out[piece.file_offset - start..][..piece.size].copy_from(bytes[done..][..piece.size])
    done += piece.size
  })
}
