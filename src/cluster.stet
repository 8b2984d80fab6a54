// Files, and the nodes that keep them. A call makes all of its checks before it changes anything.
part restripe

import ./file { File, Place, places_differ }
import ./layout { Layout, kib }
import ./node { Node, NodeState }
import ./placement { NodeId, Placement, place }
import ./plan { ObjectId, Plan, Reply, Request }
import ./sparse { Span }
import ./striping { Offset }

pub type Cluster {
  pub readonly nodes: List<Node>,
  pub readonly files: Map<Text, File> = Map(),
  placements_made: Int = 0,
}
  // Every placement is on nodes that exist, and has a serial number that no other file's has.
  claim every _, file in @files { file.is_within(@nodes.size, @placements_made) }
  claim every name, file in @files {
    every other_name, other in @files { name == other_name or file.is_apart_from(other) }
  }

  // A byte that has a place keeps one until its file is removed, and only a restripe changes it.
  claim every pub method except [remove] {
    every name, file in old @files { @files.get(name) is some(now) and now.has_grown_from(file) }
  }

  claim every pub method except [remove, restripe, relieve] {
    every name, file in old @files {
      @files.get(name) is some(now) and now.has_not_moved_from(file)
    }
  }

pub type Problem =
  | no_such_file
  | file_exists
  | no_such_node(NodeId)
  | too_large
  | no_room
  | node_full(NodeId)
  | unavailable(NodeId)
  | stale_request

pub Problem is Shown {
  fn text(self) -> Text {
    match self {
      :no_such_file => "there's no file of that name"
      :file_exists => "there's already a file of that name"
      :no_such_node(node) => "there's no node {node}"
      :too_large => "a file's size has to fit in an Int"
      :no_room => "the eligible nodes have no room for a new stretch"
      :node_full(node) => "node {node} has no room for its share"
      :unavailable(node) => "node {node} is unavailable"
      :stale_request => "the file has spread, moved or gone since the read was planned"
    }
  }
}

// Makes a node of each capacity, in bytes. Their ids count from 0.
pub fn Cluster.new(capacities: [Offset]) -> Cluster {
  Cluster { nodes: capacities.map(capacity => Node(capacity)) }
}

pub fn Cluster.add_node(edit self, capacity: Offset) -> NodeId {
  @nodes.push(Node(capacity))
  @nodes.size - 1
}

pub fn Cluster.set_state(edit self, node: NodeId, state: NodeState) fails Problem {
  @check_exists(node)
  @nodes[node].set_state(state)
}

// Makes an empty file, which has no nodes until it's written.
pub fn Cluster.create(edit self, name: Str, take layout: Layout) fails Problem {
  if @files.has(name) { fail :file_exists }
  @files[name] = File(layout)
}

// Removes a file, and frees its room. That works even if some of it is on a node that's down, so
// that a file which can't be read can still be replaced.
pub fn Cluster.remove(edit self, name: Str) fails Problem {
  claim succeeds == (old @files).has(name) and not @files.has(name)
  claim @has_same_files_as(old self, but: name)

  file = @files.swap_remove(name) else fail :no_such_file
  for index, placed in file.placements {
    if placed is some(placement) { remove_objects(edit @nodes, index, placement) }
  }
}

pub fn Cluster.size(self, name: Str) -> Offset fails Problem { @file(name).size }

// Returns where the byte at an offset is kept, or would be, or none if its stretch has no nodes
// yet.
pub fn Cluster.locate(self, name: Str, offset: Offset) -> Place? fails Problem {
  @file(name).locate(offset)
}

// Translates a read into a request for each node. The plan stops at the end of the file.
pub fn Cluster.plan_read(self, name: Str, offset: Offset, size: Offset) -> Plan fails Problem {
  var plan = @file(name).plan_read(offset, size)
  plan.file_name = name
  plan
}

// Returns size bytes from an offset on, or fewer if the file ends first. It fails if any of them
// is on a node that's down, even one that was never written, since only that node would know.
pub fn Cluster.read(self, name: Str, offset: Offset, size: Offset) -> List<u8> fails Problem {
  claim succeeds == (@files.has(name) and @is_readable(@files[name], offset, size))

  plan = @file(name).plan_read(offset, size)
  @check_available(plan)
  var out = List.filled(plan.span.size(), u8(0))
  @gather(plan, edit out)
  out
}

// Fills out from an offset on, and returns how many bytes it read, which is fewer than out's size
// only if the file ends first. It fails as read does, and then leaves out as it was.
pub fn Cluster.read_into(self, name: Str, offset: Offset, edit out: [u8]) -> Offset fails Problem {
  claim succeeds == (@files.has(name) and @is_readable(@files[name], offset, out.size))
  claim if fails { out == old out }

  plan = @file(name).plan_read(offset, out.size)
  @check_available(plan)
  @gather(plan, edit out)
  plan.span.size()
}

// Has a node answer one request of a plan. It only reads the cluster, so a plan's requests can be
// fetched at the same time. A request is stale once its stretch has been restriped or removed, or
// one of its plan's holes has been given nodes. It's only for the cluster that planned it.
pub fn Cluster.fetch(self, request: Request) -> Reply fails Problem {
  claim if @is_down(request.node) { fails :unavailable(request.node) }
  claim succeeds
    == (request.node < @nodes.size
      and not @is_down(request.node)
      and (every extent in request.extents { @nodes[request.node].has_object(extent.object) })
      and every hole in request.holes {
        @files.get(request.file_name) is some(file) and file.locate(hole.start) is none
      })

  @check_exists(request.node)
  node = @nodes[request.node]
  if node.state is :down { fail :unavailable(request.node) }
  if not request.extents.all(extent => node.has_object(extent.object)) { fail :stale_request }
  if not request.holes.all(hole => @is_hole(request.file_name, hole)) { fail :stale_request }

  var bytes = List.filled(request.size(), u8(0)), done = 0
  for extent in request.extents {
    size = extent.span.size()
    node.object(extent.object).read_into(extent.span.start, edit bytes[done..][..size])
    done += size
  }

  Reply(request, bytes)
}

// Writes all of the bytes, or fails and writes none. A stretch gets its nodes on its first write.
pub fn Cluster.write(edit self, name: Str, offset: Offset, bytes: [u8]) fails Problem {
  claim if fails { identical(self, old self) }
  claim @has_same_files_as(old self, but: name)

  // It's refused as unavailable exactly when one of the bytes has its place on a node that's down.
  claim if (old @files).get(name) is some(file) and offset + bytes.size <= Int.max_value() {
    (fails :unavailable(_)) == not (old self).are_available(file, offset, offset + bytes.size)
  }

  // Each byte that's written has a place, and is inside the file.
  claim if succeeds and not bytes.is_empty() {
    @files[name].size == max((old @files)[name].size, offset + bytes.size)
      and every at in offset..offset + bytes.size { @files[name].locate(at) is not none }
  }

  file = @file(name)
  if bytes.is_empty() { return }
  span = Span { start: offset, end: offset.checked_add(bytes.size) else fail :too_large }
  var plan = file.plan(span)
  @check_available(plan)
  growth = @check_growth(plan)
  placed = @place_holes(file.layout, plan.holes, growth)

  edit target = @files[name]
  if not placed.is_empty() {
    @placements_made += placed.size
    for (index, placement) in take placed {
      add_objects(edit @nodes, index, placement)
      target.set_placement(index, placement)
    }

    plan = target.plan(span)
  }

  scatter(edit @nodes, plan, bytes)
  target.grow_to(span.end)
}

// No two bytes in a cluster are kept in the same place, and each place is on one of its nodes.
pub proof fn no_place_is_shared(
  cluster: Cluster,
  name: Text,
  at: Offset,
  other: Text,
  other_at: Offset,
) {
  require cluster.files.has(name) and cluster.files.has(other)

  claim if cluster.files[name].locate(at) is some(found) {
    found.node < cluster.nodes.size
      and (cluster.files[other].locate(other_at) != found or (name == other and at == other_at))
  }

  if name == other and at != other_at { places_differ(cluster.files[name], at, other_at) }
}

spec fn Cluster.is_readable(self, file: File, start: Offset, size: Int) -> Bool {
  @are_available(file, start, min(start + size, file.size))
}

// Whether none of the file's bytes in a range has its place on a node that's down.
spec fn Cluster.are_available(self, file: File, start: Offset, end: Int) -> Bool {
  every offset in start..min(end, Int.max_value()) {
    if file.locate(offset) is some(place) { not @is_down(place.node) }
  }
}

spec fn Cluster.is_down(self, node: NodeId) -> Bool {
  node < @nodes.size and @nodes[node].state is :down
}

// Whether no file has come, gone, moved or grown, but for one.
spec fn Cluster.has_same_files_as(self, before: Cluster, but: Str) -> Bool {
  every name: Text { name == but or @files.get(name) == before.files.get(name) }
}

fn Cluster.file(self, name: Str) -> read File fails Problem {
  @files.get(name) else fail :no_such_file
}

// Whether a file's stretch has no nodes, given a span that's all in that stretch.
fn Cluster.is_hole(self, name: Str, span: Span) -> Bool {
  @files.get(name) is some(file) and file.locate(span.start) is none
}

fn Cluster.check_exists(self, node: NodeId) fails Problem {
  if node >= @nodes.size { fail :no_such_node(node) }
}

fn Cluster.check_available(self, plan: Plan) fails Problem {
  claim succeeds or fails :unavailable(_)
  claim succeeds == every extent in plan.extents { not @is_down(extent.node) }

  for extent in plan.extents {
    if @nodes[extent.node].state is :down { fail :unavailable(extent.node) }
  }
}

fn Cluster.offers(self) -> List<Offset> { @nodes.map(node => node.offer()) }

// Returns how much room a write would take on each node that already has a part of it.
fn Cluster.check_growth(self, plan: Plan) -> List<(NodeId, Int)> fails Problem {
  plan.requests().map(request => {
    node = @nodes[request.node]
    growth = request.extents.sum(extent => node.object(extent.object).missing(extent.span))
    if growth > node.room() { fail Problem.node_full(request.node) }
    (request.node, growth)
  })
}

// Chooses nodes for the stretches that a write is the first to reach. The room that the rest of the
// write is going to take isn't on offer.
fn Cluster.place_holes(
  self,
  layout: Layout,
  holes: [Span],
  growth: [(NodeId, Int)],
) -> List<(Size, Placement)> fails Problem {
  claim if succeeds {
    result.size == holes.size and every turn, hole in holes {
      result[turn].0 == layout.stretch_at(hole.start)
        and result[turn].1.serial == @placements_made + turn
        and every node in result[turn].1.nodes { node < @nodes.size }
    }
  }

  var placed = List<(Size, Placement)>()
  if holes.is_empty() { return placed }

  var offers = @offers()
  for (node, size) in growth {
    if @nodes[node].state is :up { offers[node] -= size }
  }

  for hole in holes {
    index = layout.stretch_at(hole.start)
    serial = @placements_made + placed.size
    placed.push(
      (index, place(layout.stretches[index], [hole], edit offers, serial) else fail :no_room)
    )
  }

  placed
}

fn add_objects(edit nodes: [Node], stretch: Size, placement: Placement) {
  for node in placement.nodes {
    nodes[node].add_object(ObjectId { stretch, serial: placement.serial })
  }
}

fn remove_objects(edit nodes: [Node], stretch: Size, placement: Placement) {
  for node in placement.nodes {
    nodes[node].remove_object(ObjectId { stretch, serial: placement.serial })
  }
}

// Has each node copy its extents straight to their places in out, and zeroes the holes.
fn Cluster.gather(self, plan: Plan, edit out: [u8]) {
  for hole in plan.holes { out[hole.start - plan.span.start..][..hole.size()].fill(0) }
  for extent in plan.extents {
    object = @nodes[extent.node].object(extent.object)
    extent.each_piece(piece => {
      object.read_into(
        piece.object_offset,
        edit out[piece.file_offset - plan.span.start..][..piece.size],
      )
    })
  }
}

fn scatter(edit nodes: [Node], plan: Plan, bytes: [u8]) {
  require plan.holes.is_empty()

  for extent in plan.extents {
    extent.each_piece(piece => {
      part = bytes[piece.file_offset - plan.span.start..][..piece.size]
      nodes[extent.node].write(extent.object, piece.object_offset, part)
    })
  }
}
