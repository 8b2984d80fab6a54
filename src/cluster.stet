// Files, and the nodes that keep them. A call makes all of its checks before it changes anything.
part copying
part counting
part counting_proof
part fetch
part objects
part place_write
part read
part relieve
part restripe
part shorten
part stale
part terms
part write

import ./file { File, Place, places_differ }
import ./layout { Layout, Stretch, kib }
import ./node { Node, NodeState }
import ./placement {
  Move, NodeId, Placement, Placer, are_best, are_in_order, are_planned, are_rising, count_cuts,
  count_eligible, each_part_cuts_at_most_once, has_offset, is_best, is_carried, is_moved, size_of,
}
import ./plan { Extent, ObjectId, Plan, Reply, Request, WrongReplies, size_before, total_size }
import ./sparse { Span }
import ./striping { Offset, ranges_agree }
import ./tally { Holding, Tally }

pub type Cluster {
  pub readonly nodes: List<Node>,
  pub readonly files: Map<Text, File> = Map(),
  placements_made: Int = 0,
  version: Int = 0,  // The latest that any file or shortening has been given.

  // A node has one from the first time that it has to be relieved, so no other pays for it.
  tallies: Map<NodeId, Tally> = Map(),
}
  // Every placement is on nodes that exist, and has a serial number that no other file's has.
  claim every _, file in @files { file.is_within(@nodes.size, @placements_made) }
  claim every name, file in @files {
    every other_name, other in @files { name == other_name or file.is_apart_from(other) }
  }

  // The serial numbers never start again, or a stale request could be answered from another file.
  claim every pub method { @placements_made >= old @placements_made }

  // Nothing is stored under a serial number that's still to come.
  claim every place: Place {
    place.object.serial < @placements_made or byte_in(place, @nodes) is none
  }

  // Any change to a file but an append gives it a new version or a new shortening, which is how a
  // stale reply is known.
  claim every pub method { @follows(old self) }
  claim every _, file in @files { file.are_shortenings_in_order(@version) }

  // A tally is never out of date, so a call that changes what a node stores has to update it.
  claim every node, tally in @tallies { is_tally_of(node, tally, @files, @nodes) }
  claim every node, tally in @tallies { node < @nodes.size and tally.used == @nodes[node].used }

  // A node that's down stays down until it's told otherwise.
  claim every pub method except [set_state] { have_same_states(@nodes, old @nodes) }

  // Nothing is kept past a file's end, so a write beyond it leaves a hole.
  claim every _, file in @files { ends_at_size(file, @nodes) }

  // An append meets at most one stretch that has nodes, and a cut never leaves an empty part.
  claim every _, file in @files { file.has_no_nodes_past_end() }

  // A file keeps the stretches that it was created with, and has no cut at or past its end.
  claim every _, file in @files { file.is_cut_only_inside() }
  claim every pub method except [remove] {
    every name, file in old @files { @files.get(name)?.uncut == file.uncut }
  }

  // Only a write, a shortening or a removal changes what any file holds, or where its holes are.
  claim every pub method except [write, shorten, remove] {
    every name: Text {
      every at: Offset { @byte_at(name, at) == (old self).byte_at(name, at) }
    }
  }

  // A file shrinks only if it's shortened, and its layout changes only by cuts.
  claim every pub method except [shorten, remove] {
    every name, file in old @files { @files.get(name) is some(now) and now.has_grown_from(file) }
  }

  claim every pub method except [write, shorten, remove, restripe, relieve] {
    every name, file in old @files { @files.get(name) == file }
  }

  // Only a restripe changes the place of a byte that's inside its file.
  claim every pub method except [remove, restripe, relieve] {
    every name, file in old @files {
      @files.get(name) is some(now) and now.has_not_moved_from(file)
    }
  }

pub type Problem =
  | no_such_file
  | file_exists
  | no_such_node(NodeId)
  | too_large
  | no_room
  | node_full(NodeId)
  | unavailable(NodeId)
  | stale_request

pub Problem is Shown {
  fn text(self) -> Text {
    match self {
      :no_such_file => "there's no file of that name"
      :file_exists => "there's already a file of that name"
      :no_such_node(node) => "there's no node {node}"
      :too_large => "a file's size has to fit in an Int"
      :no_room => "the eligible nodes have no room for a new stretch"
      :node_full(node) => "node {node} has no room for its share"
      :unavailable(node) => "node {node} is unavailable"
      :stale_request => "the file has changed since the read was planned"
    }
  }
}

// Makes a node of each capacity, in bytes. Their ids count from 0.
pub fn Cluster.new(capacities: [Offset]) -> Cluster {
  Cluster { nodes: capacities.map(capacity => Node(capacity)) }
}

pub fn Cluster.add_node(edit self, capacity: Offset) -> NodeId {
  @nodes.push(Node(capacity))
  @nodes.size - 1
}

pub fn Cluster.set_state(edit self, node: NodeId, state: NodeState) fails Problem {
  claim succeeds == (node < @nodes.size)
  claim every id, before in old @nodes {
    @nodes[id].state == if id == node { state } else { before.state }
  }

  @check_exists(node)
  @nodes[node].set_state(state)
}

// Makes an empty file, which has no nodes until it's written.
pub fn Cluster.create(edit self, name: Str, take layout: Layout) fails Problem {
  claim if succeeds {
    @files[name].layout == old layout and @files[name].uncut == old layout
  }

  if @files.has(name) { fail :file_exists }
  @version += 1
  @files[name] = File(layout, @version)
}

// Removes a file, and frees its room. That works even if some of it is on a node that's down, so
// that a file which can't be read can still be replaced.
pub fn Cluster.remove(edit self, name: Str) fails Problem {
  claim succeeds == (old @files).has(name) and not @files.has(name)
  claim @has_same_files_as(old self, but: name)

  claim every other: Text {
    every at: Offset {
      other == name or @byte_at(other, at) == (old self).byte_at(other, at)
    }
  }

  // The nodes keep none of its bytes.
  claim if succeeds {
    every at: Offset { byte_of((old @files)[name], at, @nodes) is none }
  }

  file = @files.swap_remove(name) else fail :no_such_file
  remove_stretches(edit @nodes, file, start: 0)
  update_tallies(edit @tallies, @nodes, name)
  proof tallies_stay_right(old self, @tallies, @files, @nodes, name)
}

pub fn Cluster.size(self, name: Str) -> Offset fails Problem { @file(name).size }

// Returns where the byte at an offset is kept, or would be, or none if its stretch has no nodes
// yet.
pub fn Cluster.locate(self, name: Str, offset: Offset) -> Place? fails Problem {
  @file(name).locate(offset)
}

fn Cluster.file(self, name: Str) -> read File fails Problem {
  @files.get(name) else fail :no_such_file
}

fn Cluster.check_exists(self, node: NodeId) fails Problem {
  if node >= @nodes.size { fail :no_such_node(node) }
}

fn Cluster.check_available(self, plan: Plan) fails Problem {
  claim succeeds or fails :unavailable(_)
  claim succeeds == every extent in plan.extents { not @is_down(extent.node) }

  for extent in plan.extents {
    if @nodes[extent.node].state is :down { fail :unavailable(extent.node) }
  }
}
