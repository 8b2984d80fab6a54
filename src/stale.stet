// Decides whether a plan, a request or a reply is stale. All three are once their file is gone, and
// the other reasons come first here. The rest proves that those checks are enough.
part of cluster

// A plan is stale unless its file still has each of its bytes, in the same place or as a hole.
fn is_plan_stale(plan: Plan, file: File) -> Bool {
  current = file.plan_read(plan.span.start, plan.span.size())
  current.span != plan.span or current.extents != plan.extents
}

// A request is stale if one of its own bytes has left its place or is past the file's end, or one
// of its plan's holes has nodes.
fn Cluster.is_request_stale(self, request: Request) -> Bool {
  claim result
    == not (@files.get(request.file_name) is some(now)
      and (every extent in request.extents { has_extent(now, extent) })
      and every hole in request.holes {
        every at in hole.start..hole.end { now.locate(at) is none }
      })

  file = @files.get(request.file_name) else return true
  request.extents.any(extent => not has_extent(file, extent))
    or request.holes.any(hole => has_nodes_in(file, hole))
}

// A reply is stale if its file has a newer version, which a restripe gives it, and so does a write
// that isn't an append. It's also stale if one of its bytes has been dropped since it was fetched,
// because an append may then have changed that byte.
fn is_reply_stale(reply: Reply, file: File) -> Bool {
  proved require file.are_shortenings_in_order(Int.max_value())

  claim result or is_good_for(reply, reply.file_name, file)

  reply.version < file.version
    or (file.shortest_since(reply.version) is some(size) and not reply.ends_by(size))
}

// Whether all of an extent's bytes are inside the file, and in the places that the extent says.
fn has_extent(file: File, extent: Extent) -> Bool {
  spec end = min(file.size, file.layout.end_of(file.layout.stretch_at(extent.stretch_start)))

  claim if result {
    extent.is_before(file.size) and every at: Offset {
      if extent.find(at) is some(offset) {
        file.locate(at) is some(place) and place.is_in(extent) and place.offset == offset
      }
    }
  }

  // If its stretch is placed as it was, only the file's end or a cut can have taken a byte.
  claim if not result and has_column_of(file, extent) and extent.span.size() > 0 {
    extent.reaches(end)
  }

  has_column_of(file, extent)
    and extent.ends_by(
      min(file.size, file.layout.end_of(file.layout.stretch_at(extent.stretch_start)))
    )
}

// Whether an extent's stretch still has the placement that the extent was planned on.
fn has_column_of(file: File, extent: Extent) -> Bool {
  index = file.layout.stretch_at(extent.stretch_start)
  placement = file.placements[index] else return false
  extent.stretch_start == file.layout.stretches[index].start
    and extent.object == file.object(index, placement)
    and extent.striping == file.striping(index, placement)
    and placement.nodes.get(extent.column) == extent.node
}

// A plan's hole was all in one stretch, but that may have been cut since.
fn has_nodes_in(file: File, span: Span) -> Bool {
  claim result == any at in span.start..span.end { file.placement_at(at) is not none }

  for index in file.layout.stretch_at(span.start)..file.placements.size {
    invariant every at in span.start..span.end {
      file.layout.stretch_at(at) >= index or file.placement_at(at) is none
    }

    start = max(span.start, file.layout.stretches[index].start)
    if start >= span.end { break }
    prove file.placements[index] == file.placement_at(start)
    if file.placements[index] is not none { return true }
  }

  false
}

// Whether a reply is as `fetch` gives it: it has this version, is inside its file, and has what its
// extents hold now.
pub spec fn Cluster.has_just_given(self, reply: Reply) -> Bool {
  reply.version == @version
    and (every extent in reply.extents {
      extent.is_before(@files.get(reply.file_name)?.size else 0)
    })
    and every turn, extent in reply.extents {
      @has_packed(extent, size_before(turn, reply.extents), reply.bytes)
    }
}

// The former name of `has_just_given`, which an importing program's claims may use.
pub spec fn Cluster.is_current(self, reply: Reply) -> Bool { @has_just_given(reply) }

// Whether the bytes from start on are those that an extent holds.
spec fn Cluster.has_packed(self, extent: Extent, start: Int, bytes: [u8]) -> Bool {
  every offset in extent.span.start..extent.span.end {
    place = Place { node: extent.node, object: extent.object, offset }
    bytes.get(start + offset - extent.span.start) == some(byte_in(place, @nodes) else 0)
  }
}

// Whether a reply was fetched from the cluster, as it is or in an earlier state.
pub spec fn Cluster.has_given(self, reply: Reply) -> Bool {
  opaque
  any earlier: Cluster { earlier.has_just_given(reply) and @follows(earlier) }
}

// Whether each file has only been appended to or shortened since an earlier state, unless its
// version is newer.
pub spec fn Cluster.follows(self, earlier: Cluster) -> Bool {
  @version >= earlier.version
    and @placements_made >= earlier.placements_made
    and every name, file in @files {
      file.version > earlier.version or @file_follows(name, earlier)
    }
}

// Whether a file has the bytes that it had in an earlier state, but for those it knows it dropped.
spec fn Cluster.file_follows(self, name: Str, earlier: Cluster) -> Bool {
  file = @files.get(name) else return false
  was = earlier.files.get(name) else return false
  keeps_its_places(file, was, earlier.version, earlier.placements_made) and every at: Offset {
    if at < was.size and file.has_kept(at, earlier.version) {
      @byte_at(name, at) == earlier.byte_at(name, at)
    }
  }
}

// Whether a file has only been appended to or shortened since its cluster had this version and had
// made so many placements. Each byte that it has kept is in the same place, or had none and has a
// new one.
spec fn keeps_its_places(file: File, before: File, version: Int, placements_made: Int) -> Bool {
  file.version == before.version and remembers(file, before, version) and every at: Offset {
    if at < before.size and file.has_kept(at, version) {
      at < file.size
        and (file.locate(at) == before.locate(at)
          or (before.locate(at) is none
            and file.locate(at) is some(place)
            and place.object.serial >= placements_made))
    }
  }
}

// Whether each offset that counted as dropped, since any version up to this one, still does.
spec fn remembers(file: File, before: File, version: Int) -> Bool {
  every since: Int {
    every at: Offset {
      if since <= version and file.has_kept(at, since) { before.has_kept(at, since) }
    }
  }
}

// Whether a reply passes the checks on its file and its age.
spec fn is_good_for(reply: Reply, name: Str, file: File) -> Bool {
  reply.file_name == name and reply.version >= file.version and every extent in reply.extents {
    every at: Offset { extent.find(at) is none or file.has_kept(at, reply.version) }
  }
}

// Whether a reply gives only a file's bytes, if it answers a plan for this span of that file.
spec fn is_true_to(reply: Reply, file: File, span: Span, nodes: [Node]) -> Bool {
  (any extent in reply.extents { not file.is_exact(extent, span) }) or every at: Offset {
    every byte: u8 {
      if reply.gives(byte, at) { byte == (byte_of(file, at, nodes) else 0) }
    }
  }
}

// A reply that has been fetched counts as given from then on, whatever calls come after.
pub proof fn replies_stay_given(before: Cluster, after: Cluster, reply: Reply) {
  claim if before.has_just_given(reply) { before.has_given(reply) }
  claim if before.has_given(reply) and after.follows(before) { after.has_given(reply) }
}

// However old a plan and its replies are, they assemble as the bytes that the file has now, or not
// at all.
pub proof fn replies_assemble_as_the_file(cluster: Cluster, plan: Plan, replies: [Reply]) {
  require every reply in replies { cluster.has_given(reply) }

  claim if cluster.assemble(plan, replies) returns bytes {
    bytes.size == plan.span.size() and every i, byte in bytes {
      byte == (cluster.byte_at(plan.file_name, plan.span.start + i) else 0)
    }
  }

  if cluster.files.get(plan.file_name) is some(file) {
    prove every reply in replies {
      if is_good_for(reply, plan.file_name, file) {
        is_true_to(reply, file, plan.span, cluster.nodes)
      }
    } by {
      reply_stays_true(cluster, plan.file_name, plan.span, reply)
    }

    prove if cluster.assemble(plan, replies) returns _ {
      (every extent in plan.extents { file.is_exact(extent, plan.span) })
        and (every at in plan.span.start..plan.span.end { file.is_asked_for(at, plan.extents) })
        and every reply in replies {
          is_good_for(reply, plan.file_name, file)
            and every extent in reply.extents { file.is_exact(extent, plan.span) }
        }
    }

    prove if cluster.assemble(plan, replies) returns _ {
      every reply in replies {
        every at: Offset {
          every byte: u8 {
            if reply.gives(byte, at) { byte == (byte_of(file, at, cluster.nodes) else 0) }
          }
        }
      }
    }

    prove if cluster.assemble(plan, replies) returns bytes {
      every i, byte in bytes {
        at = plan.span.start + i
        (byte == 0 and file.locate(at) is none) or any reply in replies { reply.gives(byte, at) }
      }
    }
  }
}

proof fn reply_stays_true(cluster: Cluster, name: Text, span: Span, reply: Reply) {
  require cluster.has_given(reply) and cluster.files.has(name)

  claim if is_good_for(reply, name, cluster.files[name]) {
    is_true_to(reply, cluster.files[name], span, cluster.nodes)
  }
}

// A change to one file is followed, if it's an append or a shortening, or gives a new version.
proof fn one_change_follows(before: Cluster, after: Cluster, name: Str) {
  require after.has_same_files_as(before, but: name) and after.version >= before.version
  require before.files.has(name) and after.files.has(name)
  require after.placements_made >= before.placements_made
  require after.files[name].version > before.version or after.file_follows(name, before)
  require every other: Text {
    every at: Offset {
      other == name or after.byte_at(other, at) == before.byte_at(other, at)
    }
  }

  claim after.follows(before)
}
