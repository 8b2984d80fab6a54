// The terms that the claims of several of a cluster's parts share, and what follows from them.
part of cluster

// The byte that a file has at an offset, or none if that's a hole or there's no such file.
pub spec fn Cluster.byte_at(self, name: Str, offset: Offset) -> u8? {
  byte_of(try @files.get(name), offset, @nodes)
}

spec fn byte_of(file: File, offset: Offset, nodes: [Node]) -> u8? {
  byte_in(try file.locate(offset), nodes)
}

spec fn byte_in(place: Place, nodes: [Node]) -> u8? {
  node = try nodes.get(place.node)
  node.byte_at(place.object, place.offset)
}

spec fn uses_node(placed: Placement?, node: NodeId) -> Bool {
  placed is some(placement) and placement.nodes.has(node)
}

// How many bytes of one stretch a node holds.
spec fn stretch_bytes(id: Int, file: File, index: Int, nodes: [Node]) -> Int {
  node = nodes.get(id) else return 0
  placed = file.placements.get(index) else return 0
  placement = placed else return 0
  if not uses_node(placed, id) { return 0 }
  node.object_size(ObjectId {
    stretch_start: file.layout.stretches[index].start,
    serial: placement.serial,
  })
}

// How many bytes of a file a node holds.
spec fn stored_on(id: Int, file: File, nodes: [Node]) -> Int {
  range_list(0, file.placements.size).sum(index => stretch_bytes(id, file, index, nodes))
}

spec fn ends_at_size(file: File, nodes: [Node]) -> Bool {
  every at: Offset { at < file.size or byte_of(file, at, nodes) is none }
}

spec fn are_same_bytes(nodes: [Node], before: [Node]) -> Bool {
  every place: Place { byte_in(place, nodes) == byte_in(place, before) }
}

spec fn have_same_states(nodes: [Node], before: [Node]) -> Bool {
  every id, node in before { id < nodes.size and nodes[id].state == node.state }
}

// Whether nothing has changed outside a file's objects.
spec fn only_own_bytes_differ(file: File, nodes: [Node], before: [Node]) -> Bool {
  every place: Place {
    file.owns(place.node, place.object) or byte_in(place, nodes) == byte_in(place, before)
  }
}

// Whether nothing has changed inside a file's objects.
spec fn has_same_objects(file: File, nodes: [Node], before: [Node]) -> Bool {
  every place: Place {
    if file.owns(place.node, place.object) { byte_in(place, nodes) == byte_in(place, before) }
  }
}

// A change to one file's objects leaves every other file's bytes as they were.
proof fn others_keep_their_bytes(
  before: Cluster,
  files: Map<Text, File>,
  nodes: [Node],
  name: Str,
) {
  require before.files.has(name) and files.has(name)
  require every other_name, other in before.files {
    other_name == name or files[name].is_apart_from(other)
  }

  require every place: Place {
    before.files[name].owns(place.node, place.object)
      or files[name].owns(place.node, place.object)
      or byte_in(place, nodes) == byte_in(place, before.nodes)
  }

  claim every other_name, other in before.files {
    other_name == name
      or (ends_at_size(other, nodes) and every at: Offset {
        byte_of(other, at, nodes) == byte_of(other, at, before.nodes)
      })
  }
}

// No two bytes in a cluster are kept in the same place, and each place is on one of its nodes.
pub proof fn no_place_is_shared(
  cluster: Cluster,
  name: Text,
  at: Offset,
  other: Text,
  other_at: Offset,
) {
  require cluster.files.has(name) and cluster.files.has(other)

  claim if cluster.files[name].locate(at) is some(found) {
    found.node < cluster.nodes.size
      and (cluster.files[other].locate(other_at) != found or (name == other and at == other_at))
  }

  if name == other and at != other_at { places_differ(cluster.files[name], at, other_at) }
}

// Whether none of the file's bytes in a range has its place on a node that's down.
spec fn Cluster.are_available(self, file: File, start: Offset, end: Int) -> Bool {
  every offset in start..min(end, Int.max_value()) {
    if file.locate(offset) is some(place) { not @is_down(place.node) }
  }
}

spec fn Cluster.is_down(self, node: NodeId) -> Bool {
  node < @nodes.size and @nodes[node].state is :down
}

// Whether these moves have the next serial numbers, and only nodes that are up.
spec fn Cluster.are_new(self, moves: [Move]) -> Bool {
  every turn, move in moves {
    move.placement.serial == @placements_made + turn
      and every node in move.placement.nodes { node < @nodes.size and @nodes[node].state is :up }
  }
}

// Whether no file has come, gone, moved or grown, but for one.
spec fn Cluster.has_same_files_as(self, before: Cluster, but: Str) -> Bool {
  every name: Text { name == but or @files.get(name) == before.files.get(name) }
}
