// Proves that the tallies stay right. A call changes only one file's objects, and an object's size
// is the number of its bytes. So all that a node gains or loses in that call is that file's.
part of cluster

// If a call changes only one file's bytes, and leaves none behind, updating the tallies keeps them
// right.
proof fn tallies_stay_right(
  before: Cluster,
  tallies: Map<NodeId, Tally>,
  files: Map<Text, File>,
  nodes: [Node],
  name: Str,
) {
  require are_updated(tallies, before.tallies, nodes, name)
  require every other: Text { other == name or files.get(other) == before.files.get(other) }
  require every other_name, other in before.files {
    if other_name != name and files.get(name) is some(file) { file.is_apart_from(other) }
  }

  require every place: Place {
    byte_outside(files.get(name), place, nodes)
      == byte_outside(before.files.get(name), place, before.nodes)
  }

  claim every node, tally in tallies { is_tally_of(node, tally, files, nodes) } by {
    the_rest_is_as_large(node, before.files.get(name), before.nodes, files.get(name), nodes)
    prove stored_by(files.get(name), node, nodes) >= 0
    prove every other_name, other in before.files {
      if other_name != name {
        stored_on(node, other, nodes) == stored_on(node, other, before.nodes)
      }
    } by {
      stores_as_much(node, other, nodes, before.nodes)
    }
  }
}

// A file whose objects have the same bytes takes the same room.
proof fn stores_as_much(id: NodeId, file: File, nodes: [Node], before: [Node]) {
  require id < nodes.size and id < before.size and has_same_objects(file, nodes, before)

  claim stored_on(id, file, nodes) == stored_on(id, file, before)

  prove every index in 0..file.placements.size {
    stretch_bytes(id, file, index, nodes) == stretch_bytes(id, file, index, before)
  } by {
    if file.placements[index] is some(placement) and placement.nodes.has(id) {
      object_is_as_large(id, file.object(index, placement), nodes, before)
    }
  }
}

proof fn object_is_as_large(node: NodeId, object: ObjectId, nodes: [Node], before: [Node]) {
  require node < nodes.size and node < before.size
  require every offset: Offset {
    byte_in(Place { node, object, offset }, nodes)
      == byte_in(Place { node, object, offset }, before)
  }

  claim nodes[node].object_size(object) == before[node].object_size(object)

  prove every offset: Offset {
    nodes[node].byte_at(object, offset) == before[node].byte_at(object, offset)
  }

  // Both sizes then count the same bytes.
  nodes[node].size_counts_bytes(object)
  before[node].size_counts_bytes(object)
}

// If the bytes outside a file are as they were, so is the room that they take.
proof fn the_rest_is_as_large(id: NodeId, was: File?, before: [Node], file: File?, nodes: [Node]) {
  require id < nodes.size and id < before.size
  require every place: Place {
    byte_outside(file, place, nodes) == byte_outside(was, place, before)
  }

  claim nodes[id].used - stored_by(file, id, nodes) == before[id].used - stored_by(was, id, before)

  prove every object: ObjectId {
    size_outside(file, id, nodes[id], object) == size_outside(was, id, before[id], object)
  } by {
    size_outside_counts_bytes(file, id, nodes, object)
    size_outside_counts_bytes(was, id, before, object)
  }

  room_adds_up(file, id, nodes)
  room_adds_up(was, id, before)
  sums_agree(nodes[id].object_ids(), before[id].object_ids(), file, id, nodes[id])
}

proof fn size_outside_counts_bytes(file: File?, id: NodeId, nodes: [Node], object: ObjectId) {
  require id < nodes.size

  claim size_outside(file, id, nodes[id], object) == range_list(0, 1 << 63).count(
    offset => 0 <= offset <= Int.max_value()
      and byte_outside(file, Place { node: id, object, offset }, nodes) is not none
  )

  nodes[id].size_counts_bytes(object)
}

// What a node stores is a file's bytes there, and those of its other objects.
proof fn room_adds_up(file: File?, id: NodeId, nodes: [Node]) {
  require id < nodes.size

  spec node = nodes[id]

  claim node.used
    == stored_by(file, id, nodes)
      + node.object_ids().sum(object => size_outside(file, id, node, object))

  if file is some(found) {
    first_stretches_add_up(found.placements.size, found, id, nodes)
  }
}

// Adding up by a file's stretches gives the same as adding up by the node's objects.
proof fn first_stretches_add_up(count: Size, file: File, id: NodeId, nodes: [Node]) {
  require id < nodes.size and count <= file.placements.size
  decreases count

  spec node = nodes[id]

  claim range_list(0, count).sum(index => stretch_bytes(id, file, index, nodes))
    == node.object_ids().sum(object => size_in_first(count, file, id, node, object))

  if count > 0 {
    first_stretches_add_up(count - 1, file, id, nodes)
    if file.placements[count - 1] is some(placement)
        and node.object_ids().find(file.object(count - 1, placement)) is some(at) {
      prove every i, object in node.object_ids() {
        i == at
          or size_in_first(count, file, id, node, object)
            == size_in_first(count - 1, file, id, node, object)
      }
    }
  }
}

// The total is the same for any list that has each of the objects that count, once.
proof fn sums_agree(left: [ObjectId], right: [ObjectId], file: File?, id: NodeId, node: Node) {
  require left.all_distinct(object => object) and right.all_distinct(object => object)
  require every object: ObjectId {
    size_outside(file, id, node, object) == 0 or left.has(object) == right.has(object)
  }

  decreases left.size

  claim left.sum(object => size_outside(file, id, node, object))
    == right.sum(object => size_outside(file, id, node, object))

  if left.first() is some(first) {
    spec rest = if right.find(first) is some(at) { right.without(at) } else { right }
    sums_agree(left[1..], rest, file, id, node)
  }
}

// The file is optional because a call may remove it.
spec fn is_owned_by(file: File?, node: NodeId, object: ObjectId) -> Bool {
  file is some(found) and found.owns(node, object)
}

// The byte at a place, unless it's this file's.
spec fn byte_outside(file: File?, place: Place, nodes: [Node]) -> u8? {
  if is_owned_by(file, place.node, place.object) { none } else { byte_in(place, nodes) }
}

// The size of an object, unless it's this file's.
spec fn size_outside(file: File?, id: NodeId, node: Node, object: ObjectId) -> Int {
  if is_owned_by(file, id, object) { 0 } else { node.object_size(object) }
}

// The size of an object, if it's that of one of a file's first so many stretches.
spec fn size_in_first(count: Int, file: File, id: NodeId, node: Node, object: ObjectId) -> Int {
  if file.owns(id, object) and file.layout.stretch_at(object.stretch_start) < count {
    node.object_size(object)
  } else {
    0
  }
}
