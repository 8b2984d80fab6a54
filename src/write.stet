// Writes to a file. place_write.stet makes the checks and chooses the nodes.
part of cluster

// Writes all of the bytes, or fails and writes none. A stretch gets its nodes on its first write.
// An append, which starts at or past the file's end, cuts a stretch where a node is full or down.
pub fn Cluster.write(edit self, name: Str, offset: Offset, bytes: [u8]) fails Problem {
  claim if fails { identical(self, old self) }
  claim @has_same_files_as(old self, but: name)

  // The file then has these bytes, and no other byte of any file has changed.
  claim if succeeds {
    every other: Text {
      every at: Offset {
        @byte_at(other, at)
          == if other == name and offset <= at < offset + bytes.size {
            some(bytes[at - offset])
          } else {
            (old self).byte_at(other, at)
          }
      }
    }
  }

  // Unless it's an append, it makes no cut, and is refused as unavailable exactly when one of the
  // bytes has its place on a node that's down.
  claim if (old @files).get(name) is some(file) and offset < file.size {
    @files[name].layout == file.layout
  }

  claim if (old @files).get(name) is some(file)
      and offset < file.size
      and offset + bytes.size <= Int.max_value() {
    (fails :unavailable(_)) == not (old self).are_available(file, offset, offset + bytes.size)
  }

  // An append is refused only if the eligible nodes together have too little room for it.
  claim if (old @files).get(name) is some(file)
      and offset >= file.size
      and offset + bytes.size <= Int.max_value() {
    succeeds or (fails :no_room and (old self).eligible_rooms([]).sum() < bytes.size)
  }

  // It makes no more cuts than there are nodes. That it makes fewer is only tested.
  claim if succeeds {
    @files[name].placements.size - (old @files)[name].placements.size <= max(@nodes.size, 1)
  }

  // It stores nothing on a node that's down.
  claim if succeeds {
    (old self).are_available(@files[name], offset, offset + bytes.size)
  }

  // Its new stretches get the nodes that `place_write` chooses, and only eligible ones.
  claim if succeeds and not bytes.is_empty() {
    file = (old @files)[name]
    plan = file.plan(Span { start: offset, end: offset + bytes.size })
    @files[name].has_made((old self).place_write(file, plan), file)
  }

  // If it's all in one new stretch, it's cut or refused only if that fits at no width.
  claim if (old @files).get(name) is some(file) and offset + bytes.size <= Int.max_value() {
    span = Span { start: offset, end: offset + bytes.size }
    placed = @files[name].placement_at(offset)
    stretch = file.layout.stretch_of(offset)
    rooms = (old self).eligible_rooms([])
    is_whole =
      @files[name].layout == file.layout and is_best(placed?.nodes else [], stretch, [span], rooms)
    if file.is_hole(span, span) {
      succeeds == (placed is not none)
        and (is_whole or (offset >= file.size and is_best([], stretch, [span], rooms)))
    }
  }

  // No offset loses its place. Each byte that's written has one, and is inside the file.
  claim if succeeds { @files[name].has_nodes_wherever((old @files)[name]) }
  claim if succeeds and not bytes.is_empty() {
    @files[name].size == max((old @files)[name].size, offset + bytes.size)
      and every at in offset..offset + bytes.size { @files[name].locate(at) is not none }
  }

  // Storing bytes before the file's end makes it newer than every reply so far. An append doesn't.
  claim if succeeds {
    if bytes.is_empty() or offset >= (old @files)[name].size {
      @files[name].version == (old @files)[name].version
    } else {
      @files[name].version > old @version
    }
  }

  file = @file(name)
  if bytes.is_empty() { return }
  span = Span { start: offset, end: offset.checked_add(bytes.size) else fail :too_large }
  plan = file.plan(span)
  prove if file.is_hole(span, span) { plan.extents == [] and plan.holes == [span] }
  moves = @place_write(file, plan)
  is_append = offset >= file.size

  @placements_made += moves.size
  if not is_append {
    @version += 1
    @files[name].set_version(@version)
  }

  store(edit @nodes, edit @files[name], plan, moves, bytes)
  update_tallies(edit @tallies, @nodes, name)
  proof tallies_stay_right(old self, @tallies, @files, @nodes, name)
  proof others_keep_their_bytes(old self, @files, @nodes, name)
  prove if is_append {
    keeps_its_places(@files[name], (old @files)[name], old @version, old @placements_made)
  }

  prove every at: Offset {
    at >= offset or @byte_at(name, at) == (old self).byte_at(name, at)
  }

  prove is_append or @files[name].version > old @version
  prove @files[name].are_shortenings_in_order(@version)  // This steadies the proof.
  proof one_change_follows(old self, self, name)  // The search takes far longer without this.
}

// Carries out a write that has passed its checks, and has a move for each of its plan's holes.
fn store(edit nodes: [Node], edit file: File, take plan: Plan, moves: [Move], bytes: [u8]) {
  spec span = (old plan).span

  proved require file.is_planned_by(plan)
    and bytes.size == plan.span.size()
    and ends_at_size(file, nodes)
  proved require file.can_make(moves) and file.is_cut_only_inside()
  proved require every move in moves {
    move.stretch.start < plan.span.end
      and (move.stretch.start >= file.size or file.placement_at(move.stretch.start) is none)
  }

  claim file.has_made(moves, old file) and file.size == max((old file).size, span.end)
  claim file.has_grown_from(old file) and file.has_not_moved_from(old file)
  claim file.placements.size == (old file).placements.size + count_cuts(moves, (old file).layout)
  claim if count_cuts(moves, (old file).layout) == 0 { file.layout == (old file).layout }
  claim only_own_bytes_differ(file, nodes, old nodes) and ends_at_size(file, nodes)
  claim file.has_nodes_wherever(old file) and file.has_same_history_as(old file)
  claim file.is_cut_only_inside()
  claim every at: Offset {
    byte_of(file, at, nodes)
      == if span.start <= at < span.end {
        some(bytes[at - span.start])
      } else {
        byte_of(old file, at, old nodes)
      }
  }

  if not moves.is_empty() {
    make_moves(edit nodes, edit file, moves)
    plan = file.plan(plan.span)
  }

  scatter(edit nodes, plan, bytes, proof_only(file))
  file.grow_to(plan.span.end)
}
