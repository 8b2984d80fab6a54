// Drops the end of a file.
part of cluster

// Drops a file's bytes from a size on, and frees their room. A file that's no longer than that is
// left alone. Like removing a file, it works whatever state the nodes are in.
//
// Each cut at or past the new end is dropped, and the part before it runs on. Any other stretch
// that starts there loses its nodes, and the rest keep all of theirs.
pub fn Cluster.shorten(edit self, name: Str, size: Offset) fails Problem {
  claim succeeds == (old @files).has(name) and (succeeds or fails :no_such_file)
  claim if fails or size >= (old @files)[name].size { identical(self, old self) }
  claim @has_same_files_as(old self, but: name)
  claim if (old @files).get(name) is some(was) and size < was.size {
    @files[name].is_shortened_from(was, size)
  }

  // No byte or hole changes before the new end, or in any other file.
  claim every other: Text {
    every at: Offset {
      @byte_at(other, at)
        == if other == name and at >= size { none } else { (old self).byte_at(other, at) }
    }
  }

  // Each byte that stays has the same place, and the nodes keep none of the others.
  claim if (old @files).get(name) is some(was) {
    every at: Offset {
      if at < size {
        @files[name].locate(at) == was.locate(at)
      } else {
        byte_of(was, at, @nodes) is none
      }
    }
  }

  // It leaves the version alone, and no byte before the new end comes to count as dropped.
  claim if (old @files).get(name) is some(was) {
    @files[name].version == was.version and every since: Int {
      every at in 0..size { @files[name].has_kept(at, since) == was.has_kept(at, since) }
    }
  }

  if size >= @size(name) { return }

  // Don't pass `@file(name)` here, or a name for its result. That borrows the whole cluster, so to
  // edit the nodes, an unoptimized build would first copy the file, with all of its cuts.
  remove_stretches(edit @nodes, @files[name], size)
  @version += 1
  @files[name].shorten(size, @version)
  truncate_objects(edit @nodes, @files[name])
  update_tallies(edit @tallies, @nodes, name)
  proof tallies_stay_right(old self, @tallies, @files, @nodes, name)
  prove every at: Offset {
    was = (old @files)[name]
    if was.layout.stretch_of(at).start < size { @files[name].is_same_at(at, was) }
  }

  proof others_keep_their_bytes(old self, @files, @nodes, name)
  proof one_change_follows(old self, self, name)
}
