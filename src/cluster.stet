// Files, and the nodes that keep them. A call makes all of its checks before it changes anything.
part copying, objects, place_write, relieve, restripe, shorten, terms, write

import ./file { File, Place, places_differ }
import ./layout { Layout, kib }
import ./node { Node, NodeState }
import ./placement {
  Move, NodeId, Placement, Placer, are_best, are_in_order, are_planned, are_rising, count_cuts,
  count_eligible, first_part_is_no_cut, has_offset, is_best, is_carried, is_moved, size_of,
}
import ./plan { Extent, ObjectId, Plan, Reply, Request, WrongReplies, size_before, total_size }
import ./ranking { Ranking, Share }
import ./sparse { Span }
import ./striping { Offset, ranges_agree }

pub type Cluster {
  pub readonly nodes: List<Node>,
  pub readonly files: Map<Text, File> = Map(),
  placements_made: Int = 0,
  version: Int = 0,  // The latest that any file or shortening has been given.

  // A node has one from the first time that it has to be relieved, so no other pays for it.
  rankings: Map<NodeId, Ranking> = Map(),
}
  // Every placement is on nodes that exist, and has a serial number that no other file's has.
  claim every _, file in @files { file.is_within(@nodes.size, @placements_made) }
  claim every name, file in @files {
    every other_name, other in @files { name == other_name or file.is_apart_from(other) }
  }

  // The serial numbers never start again, or a stale request could be answered from another file.
  claim every pub method { @placements_made >= old @placements_made }

  // Nothing is stored under a serial number that's still to come.
  claim every place: Place {
    place.object.serial < @placements_made or byte_in(place, @nodes) is none
  }

  // Any change to a file but an append gives it a new version or a new shortening, which is how a
  // stale reply is known.
  claim every pub method { @follows(old self) }
  claim every _, file in @files { file.are_shortenings_in_order(@version) }

  // A call that changes what a node stores has to update its ranking.
  claim every node, ranking in @rankings {
    node < @nodes.size and ranking.used == @nodes[node].used
  }

  // A node that's down stays down until it's told otherwise.
  claim every pub method except [set_state] { have_same_states(@nodes, old @nodes) }

  // Nothing is kept past a file's end, so a write beyond it leaves a hole.
  claim every _, file in @files { ends_at_size(file, @nodes) }

  // An append meets at most one stretch that has nodes, and a cut never leaves an empty part.
  claim every _, file in @files { file.has_no_nodes_past_end() }

  // A file keeps the stretches that it was created with, and has no cut at or past its end.
  claim every _, file in @files { file.is_cut_only_inside() }
  claim every pub method except [remove] {
    every name, file in old @files { @files.get(name)?.uncut == file.uncut }
  }

  // Only a write, a shortening or a removal changes what any file holds, or where its holes are.
  claim every pub method except [write, shorten, remove] {
    every name: Text {
      every at: Offset { @byte_at(name, at) == (old self).byte_at(name, at) }
    }
  }

  // A file shrinks only if it's shortened, and its layout changes only by cuts.
  claim every pub method except [shorten, remove] {
    every name, file in old @files { @files.get(name) is some(now) and now.has_grown_from(file) }
  }

  claim every pub method except [write, shorten, remove, restripe, relieve] {
    every name, file in old @files { @files.get(name) == file }
  }

  // Only a restripe changes the place of a byte that's inside its file.
  claim every pub method except [remove, restripe, relieve] {
    every name, file in old @files {
      @files.get(name) is some(now) and now.has_not_moved_from(file)
    }
  }

pub type Problem =
  | no_such_file
  | file_exists
  | no_such_node(NodeId)
  | too_large
  | no_room
  | node_full(NodeId)
  | unavailable(NodeId)
  | stale_request

pub Problem is Shown {
  fn text(self) -> Text {
    match self {
      :no_such_file => "there's no file of that name"
      :file_exists => "there's already a file of that name"
      :no_such_node(node) => "there's no node {node}"
      :too_large => "a file's size has to fit in an Int"
      :no_room => "the eligible nodes have no room for a new stretch"
      :node_full(node) => "node {node} has no room for its share"
      :unavailable(node) => "node {node} is unavailable"
      :stale_request => "the file has changed since the read was planned"
    }
  }
}

// Makes a node of each capacity, in bytes. Their ids count from 0.
pub fn Cluster.new(capacities: [Offset]) -> Cluster {
  Cluster { nodes: capacities.map(capacity => Node(capacity)) }
}

pub fn Cluster.add_node(edit self, capacity: Offset) -> NodeId {
  @nodes.push(Node(capacity))
  @nodes.size - 1
}

pub fn Cluster.set_state(edit self, node: NodeId, state: NodeState) fails Problem {
  claim succeeds == (node < @nodes.size)
  claim every id, before in old @nodes {
    @nodes[id].state == if id == node { state } else { before.state }
  }

  @check_exists(node)
  @nodes[node].set_state(state)
}

// Makes an empty file, which has no nodes until it's written.
pub fn Cluster.create(edit self, name: Str, take layout: Layout) fails Problem {
  claim if succeeds {
    @files[name].layout == old layout and @files[name].uncut == old layout
  }

  if @files.has(name) { fail :file_exists }
  @version += 1
  @files[name] = File(layout, @version)
}

// Removes a file, and frees its room. That works even if some of it is on a node that's down, so
// that a file which can't be read can still be replaced.
pub fn Cluster.remove(edit self, name: Str) fails Problem {
  claim succeeds == (old @files).has(name) and not @files.has(name)
  claim @has_same_files_as(old self, but: name)

  claim every other: Text {
    every at: Offset {
      other == name or @byte_at(other, at) == (old self).byte_at(other, at)
    }
  }

  // The nodes keep none of its bytes.
  claim if succeeds {
    every at: Offset { byte_of((old @files)[name], at, @nodes) is none }
  }

  file = @files.swap_remove(name) else fail :no_such_file
  for index, placed in file.placements {
    invariant every at: Offset {
      file.layout.stretch_at(at) >= index or byte_of(file, at, @nodes) is none
    }

    invariant only_own_bytes_differ(file, @nodes, old @nodes)

    if placed is some(placement) {
      remove_objects(edit @nodes, file.object(index, placement), placement)
    }
  }

  update_rankings(edit @rankings, @nodes, name)
}

pub fn Cluster.size(self, name: Str) -> Offset fails Problem { @file(name).size }

// Returns where the byte at an offset is kept, or would be, or none if its stretch has no nodes
// yet.
pub fn Cluster.locate(self, name: Str, offset: Offset) -> Place? fails Problem {
  @file(name).locate(offset)
}

// Translates a read into a request for each node. The plan stops at the end of the file.
pub fn Cluster.plan_read(self, name: Str, offset: Offset, size: Offset) -> Plan fails Problem {
  claim succeeds == @files.has(name)
  claim if succeeds {
    @files[name].is_planned_by(result)
      and result.file_name == name
      and result.span.start == offset
      and result.span.size() == min(size, max(@files[name].size - offset, 0))
  }

  var plan = @file(name).plan_read(offset, size)
  plan.file_name = name
  plan
}

// Returns size bytes from an offset on, or fewer if the file ends first. It fails if any of them
// is on a node that's down, even one that was never written, since only that node would know.
pub fn Cluster.read(self, name: Str, offset: Offset, size: Offset) -> List<u8> fails Problem {
  claim succeeds == (@files.has(name) and @is_readable(@files[name], offset, size))
  claim if succeeds {
    result.size == min(size, max(@files[name].size - offset, 0))
      and every i, byte in result { byte == (@byte_at(name, offset + i) else 0) }
  }

  file = @file(name)
  plan = file.plan_read(offset, size)
  @check_available(plan)
  var out = List.filled(plan.span.size(), u8(0))
  gather(@nodes, plan, edit out, proof_only(file))
  out
}

// Fills out from an offset on, and returns how many bytes it read, which is fewer than out's size
// only if the file ends first. It fails as read does, and then leaves out as it was.
pub fn Cluster.read_into(self, name: Str, offset: Offset, edit out: [u8]) -> Offset fails Problem {
  claim succeeds == (@files.has(name) and @is_readable(@files[name], offset, out.size))
  claim if fails { out == old out }
  claim if succeeds {
    result == min(out.size, max(@files[name].size - offset, 0)) and every i, byte in out {
      byte == if i < result { @byte_at(name, offset + i) else 0 } else { (old out)[i] }
    }
  }

  file = @file(name)
  plan = file.plan_read(offset, out.size)
  @check_available(plan)
  gather(@nodes, plan, edit out[..plan.span.size()], proof_only(file))
  plan.span.size()
}

// Has a node answer one request of a plan. It only reads the cluster, so a plan's requests can be
// fetched at the same time. A request is stale unless the file still has each of its bytes in the
// same place, and has given no nodes to its plan's holes. That comes before its node's state, since
// a new plan may not need the node. It's only for the cluster that planned it.
pub fn Cluster.fetch(self, request: Request) -> Reply fails Problem {
  claim if request.node < @nodes.size and not @is_fresh(request) { fails :stale_request }
  claim if @is_down(request.node) and @is_fresh(request) { fails :unavailable(request.node) }
  claim succeeds
    == (request.node < @nodes.size and not @is_down(request.node) and @is_fresh(request))

  claim if succeeds {
    result.extents == request.extents and result.holes == request.holes and @is_current(result)
  }

  // It blames a node only if that's down, and the file still has each of these bytes there.
  claim if fails :unavailable(blamed) {
    @is_down(blamed)
      and @files.get(request.file_name) is some(file)
      and every extent in request.extents {
        every at: Offset {
          if extent.find(at) is not none { at < file.size and file.locate(at)?.node == blamed }
        }
      }
  }

  // Each byte of the reply is inside the file, and is what the file holds there.
  claim if succeeds {
    every at: Offset {
      every byte: u8 {
        if result.gives(byte, at) {
          at < (@files.get(request.file_name)?.size else 0)
            and byte == (@byte_at(request.file_name, at) else 0)
        }
      }
    }
  }

  @check_exists(request.node)
  if not @is_fresh(request) { fail :stale_request }
  node = @nodes[request.node]
  if node.state is :down { fail :unavailable(request.node) }

  var bytes = List.filled(request.size(), u8(0)), done = 0
  for turn, extent in request.extents {
    invariant done == size_before(turn, request.extents)
    invariant every earlier in 0..turn {
      size_before(earlier, request.extents) + request.extents[earlier].span.size() <= done
        and @has_packed(request.extents[earlier], size_before(earlier, request.extents), bytes)
    }

    size = extent.span.size()
    node.object(extent.object).read_into(extent.span.start, edit bytes[done..][..size])
    done += size
  }

  Reply(request, @version, bytes)
}

fn Cluster.is_fresh(self, request: Request) -> Bool {
  claim result
    == (@files.get(request.file_name) is some(now)
      and (every extent in request.extents { now.has_extent(extent) })
      and every hole in request.holes {
        every at in hole.start..hole.end { now.locate(at) is none }
      })

  file = @files.get(request.file_name) else return false
  request.extents.all(extent => file.has_extent(extent))
    and not request.holes.any(hole => file.has_nodes_in(hole))
}

// Puts the replies to a plan's requests, in any order, together as the bytes that its file has now.
// It fails if the file has changed since one of them was fetched, other than by appends or by
// dropping bytes that the reply doesn't have. The plan has to be checked here as well as in fetch,
// since one that's all holes has nothing to fetch.
pub fn Cluster.assemble(self, plan: Plan, replies: [Reply]) -> List<u8>
    fails Problem | WrongReplies {
  // It refuses a plan that asks for bytes past the file's end.
  claim if @files.get(plan.file_name) is some(file)
      and plan.span.end > max(file.size, plan.span.start) {
    fails Problem.stale_request
  }

  file = @files.get(plan.file_name) else fail Problem.stale_request
  current = file.plan_read(plan.span.start, plan.span.size())
  if current.span != plan.span or current.extents != plan.extents { fail Problem.stale_request }
  for reply in replies {
    if is_stale(reply, file) { fail Problem.stale_request }
  }

  plan.join(replies)
}

// An append can change any byte that has been past the file's end since the reply was fetched.
fn is_stale(reply: Reply, file: File) -> Bool {
  proved require file.are_shortenings_in_order(Int.max_value())

  claim result or is_good_for(reply, reply.file_name, file)

  reply.version < file.version
    or (file.shortest_since(reply.version) is some(size) and not reply.ends_by(size))
}

fn Cluster.file(self, name: Str) -> read File fails Problem {
  @files.get(name) else fail :no_such_file
}

fn Cluster.check_exists(self, node: NodeId) fails Problem {
  if node >= @nodes.size { fail :no_such_node(node) }
}

fn Cluster.check_available(self, plan: Plan) fails Problem {
  claim succeeds or fails :unavailable(_)
  claim succeeds == every extent in plan.extents { not @is_down(extent.node) }

  for extent in plan.extents {
    if @nodes[extent.node].state is :down { fail :unavailable(extent.node) }
  }
}
