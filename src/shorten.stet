// Drops the end of a file.
part of cluster

// Drops a file's bytes from a size on, and frees their room. A file that's no longer than that is
// left alone. Like removing a file, it works whatever state the nodes are in.
//
// A stretch that starts at or past the new end loses its nodes, and the others keep all of theirs.
pub fn Cluster.shorten(edit self, name: Str, size: Offset) fails Problem {
  file = @file(name)
  if size >= file.size { return }

  drop_bytes(edit @nodes, file, size)
  @version += 1
  @files[name].shorten(size, @version)
}

// Takes a file's bytes from an offset on off their nodes.
fn drop_bytes(edit nodes: [Node], file: File, end: Offset) {
  for index in file.layout.stretch_at(end)..file.placements.size {
    placement = file.placements[index] else continue
    object = file.object(index, placement)
    if object.stretch_start >= end {
      remove_objects(edit nodes, object, placement)
    } else {
      truncate_objects(edit nodes, file, index, placement, end)
    }
  }
}

// Has each of a stretch's nodes drop its bytes from an offset of the file on.
fn truncate_objects(
  edit nodes: [Node],
  file: File,
  index: Size,
  placement: Placement,
  end: Offset,
) {
  object = file.object(index, placement)
  striping = file.striping(index, placement)
  limit = striping.cell(end - object.stretch_start)
  for column, node in placement.nodes {
    nodes[node].truncate_object(object, striping.bytes_before(limit, column))
  }
}
