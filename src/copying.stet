// Copies a file's bytes from its nodes, to its nodes, and from one set of nodes to another.
part of cluster

// How much of a file is in memory at once while it's copied.
const copy_size = 256 * kib

// Has each node copy its extents straight to their places in out, and zeroes the holes.
fn gather(nodes: [Node], plan: Plan, edit out: [u8], file: ProofOnly<File>) {
  spec start = plan.span.start

  proved require file.is_planned_by(plan) and out.size == plan.span.size()

  claim every i in 0..out.size { out[i] == (byte_of(file, start + i, nodes) else 0) }

  for done, hole in plan.holes {
    invariant every earlier in plan.holes[..done] {
      every i in earlier.start - start..earlier.end - start { out[i] == 0 }
    }

    out[hole.start - plan.span.start..][..hole.size()].fill(0)
  }

  for done, extent in plan.extents {
    invariant every i in 0..out.size {
      if file.is_asked_for(start + i, plan.extents[..done]) {
        out[i] == (byte_of(file, start + i, nodes) else 0)
      }
    }

    extent.read_into(nodes[extent.node].object(extent.object), plan.span.start, edit out)
  }
}

// Writes each of a plan's bytes to its place.
fn scatter(edit nodes: [Node], plan: Plan, bytes: [u8], file: ProofOnly<File>) {
  spec span = plan.span

  require plan.holes.is_empty()
  proved require file.is_planned_by(plan) and bytes.size == span.size()

  claim every at: Offset {
    byte_of(file, at, nodes)
      == if span.start <= at < span.end {
        some(bytes[at - span.start])
      } else {
        byte_of(file, at, old nodes)
      }
  }

  claim only_own_bytes_differ(file, nodes, old nodes)

  for done, extent in plan.extents {
    invariant only_own_bytes_differ(file, nodes, old nodes)
    invariant every at: Offset {
      span.start <= at < span.end or byte_of(file, at, nodes) == byte_of(file, at, old nodes)
    }

    invariant every at in span.start..span.end {
      if file.is_asked_for(at, plan.extents[..done]) {
        byte_of(file, at, nodes) == bytes[at - span.start]
      }
    }

    nodes[extent.node].write(extent, plan.span.start, bytes)
  }
}

fn copy_spans(edit nodes: [Node], target: File, spans: [Span], in_transit: [Node], source: File) {
  proved require every at: Offset {
    if has_offset(spans, at) { byte_of(source, at, in_transit) is not none }
  }

  claim only_own_bytes_differ(target, nodes, old nodes)
  claim every at: Offset {
    byte_of(target, at, nodes)
      == if has_offset(spans, at) {
        byte_of(source, at, in_transit)
      } else {
        byte_of(target, at, old nodes)
      }
  }

  var buffer = List<u8>()
  for done, span in spans {
    var start = span.start
    while start < span.end {
      invariant span.start <= start <= span.end and only_own_bytes_differ(target, nodes, old nodes)
      invariant every at: Offset {
        is_copied = has_offset(spans[..done], at) or span.start <= at < start
        byte_of(target, at, nodes)
          == if is_copied {
            byte_of(source, at, in_transit)
          } else {
            byte_of(target, at, old nodes)
          }
      }

      chunk = Span { start, end: start + min(copy_size, span.end - start) }
      buffer.grow_to(chunk.size(), 0)
      gather(in_transit, source.plan(chunk), edit buffer[..chunk.size()], proof_only(source))
      scatter(edit nodes, target.plan(chunk), buffer[..chunk.size()], proof_only(target))
      start = chunk.end
    }
  }
}
