// The terms in which a cluster's claims are stated, and what follows from those claims.
part of cluster

// The byte that a file has at an offset, or none if that's a hole or there's no such file.
pub spec fn Cluster.byte_at(self, name: Str, offset: Offset) -> u8? {
  byte_of(try @files.get(name), offset, @nodes)
}

spec fn byte_of(file: File, offset: Offset, nodes: [Node]) -> u8? {
  byte_in(try file.locate(offset), nodes)
}

spec fn byte_in(place: Place, nodes: [Node]) -> u8? {
  node = try nodes.get(place.node)
  node.byte_at(place.object, place.offset)
}

spec fn uses_node(placed: Placement?, node: NodeId) -> Bool {
  placed is some(placement) and placement.nodes.has(node)
}

// How many bytes of one stretch a node holds.
spec fn Cluster.stretch_bytes(self, id: Int, file: File, index: Int) -> Int {
  node = @nodes.get(id) else return 0
  placed = file.placements.get(index) else return 0
  placement = placed else return 0
  if not uses_node(placed, id) { return 0 }
  node.size_of(ObjectId {
    stretch_start: file.layout.stretches[index].start,
    serial: placement.serial,
  })
}

spec fn ends_at_size(file: File, nodes: [Node]) -> Bool {
  every at: Offset { at < file.size or byte_of(file, at, nodes) is none }
}

spec fn are_same_bytes(nodes: [Node], before: [Node]) -> Bool {
  every place: Place { byte_in(place, nodes) == byte_in(place, before) }
}

spec fn have_same_states(nodes: [Node], before: [Node]) -> Bool {
  every id, node in before { id < nodes.size and nodes[id].state == node.state }
}

// Whether nothing has changed outside a file's objects.
spec fn only_own_bytes_differ(file: File, nodes: [Node], before: [Node]) -> Bool {
  every place: Place {
    file.owns(place.object) or byte_in(place, nodes) == byte_in(place, before)
  }
}

// Whether nothing has changed inside a file's objects.
spec fn has_same_objects(file: File, nodes: [Node], before: [Node]) -> Bool {
  every place: Place {
    if file.owns(place.object) { byte_in(place, nodes) == byte_in(place, before) }
  }
}

// A change to one file's objects leaves every other file's bytes as they were.
proof fn others_keep_their_bytes(
  before: Cluster,
  files: Map<Text, File>,
  nodes: [Node],
  name: Str,
) {
  require before.files.has(name) and files.has(name)
  require every other_name, other in before.files {
    other_name == name or files[name].is_apart_from(other)
  }

  require every place: Place {
    before.files[name].owns(place.object)
      or files[name].owns(place.object)
      or byte_in(place, nodes) == byte_in(place, before.nodes)
  }

  claim every other_name, other in before.files {
    other_name == name
      or (ends_at_size(other, nodes) and every at: Offset {
        byte_of(other, at, nodes) == byte_of(other, at, before.nodes)
      })
  }
}

// No two bytes in a cluster are kept in the same place, and each place is on one of its nodes.
pub proof fn no_place_is_shared(
  cluster: Cluster,
  name: Text,
  at: Offset,
  other: Text,
  other_at: Offset,
) {
  require cluster.files.has(name) and cluster.files.has(other)

  claim if cluster.files[name].locate(at) is some(found) {
    found.node < cluster.nodes.size
      and (cluster.files[other].locate(other_at) != found or (name == other and at == other_at))
  }

  if name == other and at != other_at { places_differ(cluster.files[name], at, other_at) }
}

// However old a plan and its replies are, they assemble as the bytes that the file has now, or not
// at all.
pub proof fn replies_assemble_as_the_file(cluster: Cluster, plan: Plan, replies: [Reply]) {
  require every reply in replies { cluster.has_given(reply) }

  claim if cluster.assemble(plan, replies) returns bytes {
    bytes.size == plan.span.size() and every i, byte in bytes {
      byte == (cluster.byte_at(plan.file_name, plan.span.start + i) else 0)
    }
  }

  if cluster.files.get(plan.file_name) is some(file) {
    prove every reply in replies {
      if is_good_for(reply, plan.file_name, file) {
        is_true_to(reply, file, plan.span, cluster.nodes)
      }
    } by {
      reply_stays_true(cluster, plan.file_name, plan.span, reply)
    }

    prove if cluster.assemble(plan, replies) returns _ {
      (every extent in plan.extents { file.is_exact(extent, plan.span) })
        and (every at in plan.span.start..plan.span.end { file.is_asked_for(at, plan.extents) })
        and every reply in replies {
          is_good_for(reply, plan.file_name, file)
            and every extent in reply.extents { file.is_exact(extent, plan.span) }
        }
    }

    prove if cluster.assemble(plan, replies) returns _ {
      every reply in replies {
        every at: Offset {
          every byte: u8 {
            if reply.gives(byte, at) { byte == (byte_of(file, at, cluster.nodes) else 0) }
          }
        }
      }
    }

    prove if cluster.assemble(plan, replies) returns bytes {
      every i, byte in bytes {
        at = plan.span.start + i
        (byte == 0 and file.locate(at) is none) or any reply in replies { reply.gives(byte, at) }
      }
    }
  }
}

// Whether a reply was fetched from the cluster, as it is or in an earlier state.
pub spec fn Cluster.has_given(self, reply: Reply) -> Bool {
  opaque
  any earlier: Cluster { earlier.is_current(reply) and @follows(earlier) }
}

proof fn reply_stays_true(cluster: Cluster, name: Text, span: Span, reply: Reply) {
  require cluster.has_given(reply) and cluster.files.has(name)

  claim if is_good_for(reply, name, cluster.files[name]) {
    is_true_to(reply, cluster.files[name], span, cluster.nodes)
  }
}

// Whether a reply passes the checks on its file and its age.
spec fn is_good_for(reply: Reply, name: Str, file: File) -> Bool {
  reply.file_name == name and reply.version >= file.version and every extent in reply.extents {
    every at: Offset { extent.find(at) is none or file.has_kept(at, reply.version) }
  }
}

// Whether a reply gives only a file's bytes, if it answers a plan for this span of that file.
spec fn is_true_to(reply: Reply, file: File, span: Span, nodes: [Node]) -> Bool {
  (any extent in reply.extents { not file.is_exact(extent, span) }) or every at: Offset {
    every byte: u8 {
      if reply.gives(byte, at) { byte == (byte_of(file, at, nodes) else 0) }
    }
  }
}

// Whether each file has only been appended to or shortened since an earlier state, unless its
// version is newer.
pub spec fn Cluster.follows(self, earlier: Cluster) -> Bool {
  @version >= earlier.version
    and @placements_made >= earlier.placements_made
    and every name, file in @files {
      file.version > earlier.version or @file_follows(name, earlier)
    }
}

// Whether a file has the bytes that it had in an earlier state, but for those it knows it dropped.
spec fn Cluster.file_follows(self, name: Str, earlier: Cluster) -> Bool {
  file = @files.get(name) else return false
  was = earlier.files.get(name) else return false
  file.follows(was, earlier.version, earlier.placements_made) and every at: Offset {
    if at < was.size and file.has_kept(at, earlier.version) {
      @byte_at(name, at) == earlier.byte_at(name, at)
    }
  }
}

// A reply that has been fetched counts as given from then on, whatever calls come after.
pub proof fn replies_stay_given(before: Cluster, after: Cluster, reply: Reply) {
  claim if before.is_current(reply) { before.has_given(reply) }
  claim if before.has_given(reply) and after.follows(before) { after.has_given(reply) }
}

// A change to one file is followed, if it's an append or a shortening, or gives a new version.
proof fn one_change_follows(before: Cluster, after: Cluster, name: Str) {
  require after.has_same_files_as(before, but: name) and after.version >= before.version
  require before.files.has(name) and after.files.has(name)
  require after.placements_made >= before.placements_made
  require after.files[name].version > before.version or after.file_follows(name, before)
  require every other: Text {
    every at: Offset {
      other == name or after.byte_at(other, at) == before.byte_at(other, at)
    }
  }

  claim after.follows(before)
}

// Whether a reply has this version, is inside its file, and has what its extents hold now.
pub spec fn Cluster.is_current(self, reply: Reply) -> Bool {
  reply.version == @version
    and (every extent in reply.extents {
      extent.is_before(@files.get(reply.file_name)?.size else 0)
    })
    and every turn, extent in reply.extents {
      @has_packed(extent, size_before(turn, reply.extents), reply.bytes)
    }
}

// Whether the bytes from start on are those that an extent holds.
spec fn Cluster.has_packed(self, extent: Extent, start: Int, bytes: [u8]) -> Bool {
  every offset in extent.span.start..extent.span.end {
    place = Place { node: extent.node, object: extent.object, offset }
    bytes.get(start + offset - extent.span.start) == some(byte_in(place, @nodes) else 0)
  }
}

// Whether none of the file's bytes in a range has its place on a node that's down.
spec fn Cluster.are_available(self, file: File, start: Offset, end: Int) -> Bool {
  every offset in start..min(end, Int.max_value()) {
    if file.locate(offset) is some(place) { not @is_down(place.node) }
  }
}

spec fn Cluster.is_down(self, node: NodeId) -> Bool {
  node < @nodes.size and @nodes[node].state is :down
}

// Whether these moves have the next serial numbers, and only nodes that are up.
spec fn Cluster.are_new(self, moves: [Move]) -> Bool {
  every turn, move in moves {
    move.placement.serial == @placements_made + turn
      and every node in move.placement.nodes { node < @nodes.size and @nodes[node].state is :up }
  }
}

// Whether no file has come, gone, moved or grown, but for one.
spec fn Cluster.has_same_files_as(self, before: Cluster, but: Str) -> Bool {
  every name: Text { name == but or @files.get(name) == before.files.get(name) }
}
