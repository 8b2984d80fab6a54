// Puts a file's stretches on their nodes, and takes them off. A node keeps one object for each.
part of cluster

// Gives the moves' stretches their new nodes, which hold none of their bytes yet.
fn make_moves(edit nodes: [Node], edit file: File, moves: [Move]) {
  proved require file.can_make(moves)

  claim are_same_bytes(nodes, old nodes)
  claim file.has_made(moves, old file) and file.size == (old file).size
  claim file.has_grown_from(old file) and file.has_nodes_wherever(old file)
  claim file.has_same_history_as(old file)
  claim file.placements.size == (old file).placements.size + count_cuts(moves, (old file).layout)
  claim if count_cuts(moves, (old file).layout) == 0 { file.layout == (old file).layout }
  claim every at: Offset {
    byte_of(file, at, nodes)
      == if is_moved(at, moves, (old file).layout) {
        none
      } else {
        byte_of(old file, at, old nodes)
      }
  }

  for done, move in moves {
    invariant file.placements.size
      == (old file).placements.size + count_cuts(moves[..done], (old file).layout)
    invariant file.has_made(moves[..done], old file) and file.has_grown_from(old file)
    invariant if count_cuts(moves[..done], (old file).layout) == 0 {
      file.layout == (old file).layout
    }

    invariant every at: Offset {
      if is_moved(at, moves[..done], (old file).layout) { byte_of(file, at, nodes) is none }
    }

    object = ObjectId { stretch_start: move.stretch.start, serial: move.placement.serial }
    add_objects(edit nodes, object, move.placement)
    file.place_from(move.stretch.start, move.placement)
  }
}

fn add_objects(edit nodes: [Node], id: ObjectId, placement: Placement) {
  claim are_same_bytes(nodes, old nodes)
  claim every place: Place {
    if place.object == id and placement.nodes.has(place.node) { byte_in(place, nodes) is none }
  }

  for node in placement.nodes {
    invariant are_same_bytes(nodes, old nodes)

    nodes[node].add_object(id)
  }
}

// Takes each stretch that starts at or past an offset off its nodes.
fn remove_stretches(edit nodes: [Node], file: File, start: Offset) {
  claim every place: Place {
    is_removed = file.owns(place.node, place.object) and place.object.stretch_start >= start
    byte_in(place, nodes) == if is_removed { none } else { byte_in(place, old nodes) }
  }

  claim every at: Offset {
    file.layout.stretch_of(at).start < start or byte_of(file, at, nodes) is none
  }

  for index in file.layout.count_before(start)..file.placements.size {
    invariant every place: Place {
      is_removed = file.owns(place.node, place.object)
        and place.object.stretch_start >= start
        and file.layout.stretch_at(place.object.stretch_start) < index
      byte_in(place, nodes) == if is_removed { none } else { byte_in(place, old nodes) }
    }

    placement = file.placements[index] else continue
    remove_objects(edit nodes, file.object(index, placement), placement)
  }
}

fn remove_objects(edit nodes: [Node], id: ObjectId, placement: Placement) {
  claim every place: Place {
    is_removed = place.object == id and placement.nodes.has(place.node)
    byte_in(place, nodes) == if is_removed { none } else { byte_in(place, old nodes) }
  }

  for done, node in placement.nodes {
    invariant every place: Place {
      is_removed = place.object == id and placement.nodes[..done].has(place.node)
      byte_in(place, nodes) == if is_removed { none } else { byte_in(place, old nodes) }
    }

    nodes[node].remove_object(id)
  }
}

// Has the nodes of the stretch that a file ends in drop its bytes from that end on.
fn truncate_objects(edit nodes: [Node], file: File) {
  claim only_own_bytes_differ(file, nodes, old nodes)
  claim every place: Place {
    byte_in(place, nodes) is none or byte_in(place, old nodes) is not none
  }

  claim every at: Offset {
    is_dropped = at >= file.size and file.layout.stretch_at(at) == file.layout.stretch_at(file.size)
    byte_of(file, at, nodes) == if is_dropped { none } else { byte_of(file, at, old nodes) }
  }

  end = file.size
  index = file.layout.stretch_at(end)
  placement = file.placements[index] else return
  object = file.object(index, placement)
  striping = file.striping(index, placement)
  limit = striping.cell(end - object.stretch_start)
  for column, node in placement.nodes {
    invariant every place: Place {
      is_dropped = place.object == object and any done in 0..column {
        placement.nodes[done] == place.node and place.offset >= striping.bytes_before(limit, done)
      }

      byte_in(place, nodes) == if is_dropped { none } else { byte_in(place, old nodes) }
    }

    nodes[node].truncate_object(object, striping.bytes_before(limit, column))
  }

  prove every at: Offset {
    if file.layout.stretch_at(at) == index {
      cell = striping.cell(at - object.stretch_start)
      (striping.offset(cell) >= striping.bytes_before(limit, cell.column)) == (at >= end)
    }
  } by {
    // A column keeps its bytes in file order, so those that go are all at its end.
    ranges_agree(striping, 0, end - object.stretch_start, at - object.stretch_start)
  }
}

fn lift_objects(edit nodes: [Node], id: ObjectId, placement: Placement, edit in_transit: [Node]) {
  claim every place: Place {
    if place.object == id and placement.nodes.has(place.node) {
      byte_in(place, in_transit) == byte_in(place, old nodes) and byte_in(place, nodes) is none
    } else {
      byte_in(place, in_transit) == byte_in(place, old in_transit)
        and byte_in(place, nodes) == byte_in(place, old nodes)
    }
  }

  for done, node in placement.nodes {
    invariant every place: Place {
      if place.object == id and placement.nodes[..done].has(place.node) {
        byte_in(place, in_transit) == byte_in(place, old nodes) and byte_in(place, nodes) is none
      } else {
        byte_in(place, in_transit) == byte_in(place, old in_transit)
          and byte_in(place, nodes) == byte_in(place, old nodes)
      }
    }

    nodes[node].hand_over(id, edit in_transit[node])
  }
}
