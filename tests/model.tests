// Runs the package beside a plain version, which keeps each file as one array, and finds a byte's
// node by dealing the bytes out one at a time. It calls none of the package's code.
import random
import stripes { Cluster, Layout, NodeState, Place, Plan, Problem, Reply, Stretch }

const longest_file = 48
const names: List<Text> = ["a", "b", "c"]

data ModelFile {
  stretches: List<Stretch>,
  cuts: List<Int> = [],    // The starts of those that it wasn't created with.
  nodes: List<List<Int>>,  // For each stretch. It's empty until the stretch is written.
  bytes: List<u8?> = [],   // An unwritten byte is none.
  moves: List<Int>,        // For each stretch, the last move that gave it nodes or took them.
  moves_made: Int = 0,
  changes: Int = 0,  // How often it has been restriped, or written other than by an append.
  id: Int,           // This tells it from an earlier file of the same name.

  drops: List<Int> = List.filled(longest_file, 0),  // How often each byte has been dropped.
  emptied: List<Int> = [],  // The starts of the stretches that a shortening left with no bytes.
}

data Model { capacities: List<Int>, states: List<NodeState>, files: Map<Text, ModelFile> = Map() }

fn ModelFile.stretch_of(self, offset: Int) -> Int {
  @stretches.count(stretch => stretch.start <= offset) - 1
}

fn ModelFile.moves_at(self, offset: Int) -> Int { @moves[@stretch_of(offset)] }

// Returns the node of each byte, written or not.
fn ModelFile.homes(self) -> List<Int?> {
  var homes = List<Int?>(), column = 0, in_stripe = 0
  for offset in 0..@bytes.size {
    index = @stretch_of(offset)
    if offset == @stretches[index].start { (column, in_stripe) = (0, 0) }
    homes.push(@nodes[index].get(column))
    in_stripe += 1
    if in_stripe == @stretches[index].stripe_size {
      (column, in_stripe) = (if column + 1 < @nodes[index].size { column + 1 } else { 0 }, 0)
    }
  }

  homes
}

fn ModelFile.stores_on(self, node: Int) -> Bool {
  any offset, home in @homes() { home == node and @bytes[offset] is not none }
}

fn ModelFile.stores_in(self, index: Int) -> Bool {
  any offset, byte in @bytes { byte is not none and @stretch_of(offset) == index }
}

// Takes the room that the file's bytes need, or those of only one stretch, from each node's.
fn ModelFile.take_room(self, edit rooms: [Int], only: Int? = none) {
  for offset, home in @homes() {
    if home is some(node)
        and @bytes[offset] is not none
        and (only is none or only == @stretch_of(offset)) {
      rooms[node] -= 1
    }
  }
}

// Makes the rest of a stretch, from an offset on, a stretch of its own with no nodes.
fn ModelFile.cut(edit self, offset: Int) {
  index = @stretch_of(offset)
  @stretches.insert(index + 1, Stretch { ..@stretches[index], start: offset })
  @nodes.insert(index + 1, [])
  @moves.insert(index + 1, @moves[index])
  @cuts.push(offset)
}

fn ModelFile.drop_cut(edit self, offset: Int) {
  index = @stretch_of(offset)
  _ = @stretches.remove(index)
  _ = @nodes.remove(index)
  _ = @moves.remove(index)
  @cuts.retain(cut => cut != offset)
}

fn ModelFile.count_move(edit self, index: Int) {
  @moves_made += 1
  @moves[index] = @moves_made
}

fn ModelFile.lose_nodes(edit self, index: Int) {
  @nodes[index] = []
  @count_move(index)
}

// Gives a stretch the most of the roomiest allowed nodes that it fits on. If it fits on none and
// may be cut, it takes them all, as far as the first byte whose node is full.
fn ModelFile.place(edit self, start: Int, allowed: [Int], edit rooms: List<Int>, may_cut: Bool) {
  index = @stretch_of(start)
  var chosen = List<Int>()
  while chosen.size < @stretches[index].width {
    left = allowed.filter(node => rooms[node] > 0 and not chosen.has(node))
    chosen.push(left.min_by(node => (-rooms[node], node)) else break)
  }

  @count_move(index)
  for width in reverse 1..=chosen.size {
    @nodes[index] = copy chosen[..width]
    var after = copy rooms
    @take_room(edit after, only: index)
    if after.all(room => room >= 0) {
      rooms = after
      return
    }
  }

  if chosen.is_empty() or not may_cut { fail Problem.no_room }
  @nodes[index] = chosen
  homes = @homes()
  for offset in start..homes.size {
    if @bytes[offset] is none { continue }
    node = homes[offset] else panic("the stretch has nodes")
    if rooms[node] == 0 {
      @cut(offset)
      return @place(offset, allowed, edit rooms, may_cut)
    }

    rooms[node] -= 1
  }
}

fn Model.rooms(self) -> List<Int> {
  var rooms = copy @capacities
  for _, file in @files { file.take_room(edit rooms) }
  rooms
}

fn Model.nodes_up(self) -> List<Int> {
  List.filled_by(@states.size, node => node).filter(node => @states[node] is :up)
}

fn Model.check_up(self, homes: [Int?]) {
  for node, state in @states {
    if state is :down and homes.has(node) { fail Problem.unavailable(node) }
  }
}

fn Model.read(self, name: Str, offset: Int, size: Int) -> List<u8> {
  file = @files[name]
  (start, end) = (min(offset, file.bytes.size), min(offset + size, file.bytes.size))
  @check_up(file.homes()[start..end])
  file.bytes[start..end].map(byte => byte else 0)
}

fn Model.write(edit self, name: Str, offset: Int, bytes: [u8]) {
  if bytes.is_empty() { return }
  if offset >= @files[name].bytes.size { return @append(name, offset, bytes) }
  var after = copy self
  edit file = after.files[name]
  file.changes += 1
  file.bytes.grow_to(offset + bytes.size, none)
  for i, byte in bytes { file.bytes[offset + i] = byte }
  @check_up(file.homes()[offset..offset + bytes.size])

  var rooms = after.rooms()
  if rooms.find_where(room => room < 0) is some(node) { fail Problem.node_full(node) }
  edit written = after.files[name]
  for index in written.stretch_of(offset)..=written.stretch_of(offset + bytes.size - 1) {
    if written.nodes[index].is_empty() {
      written.place(written.stretches[index].start, @nodes_up(), edit rooms, may_cut: false)
    }
  }

  self = after
}

// Stores a byte at a time for as long as they have nodes, and then places the stretches that are
// left.
fn Model.append(edit self, name: Str, offset: Int, bytes: [u8]) {
  var file = copy @files[name], rooms = @rooms()
  file.bytes.grow_to(offset, none)
  for byte in bytes { file.bytes.push(byte) }

  homes = file.homes()
  for at in offset..homes.size {
    node = homes[at] else continue
    if @states[node] is :down or rooms[node] == 0 {
      file.cut(at)
      break
    }

    rooms[node] -= 1
  }

  for at in offset..homes.size {
    index = file.stretch_of(at)
    if file.nodes[index].is_empty() {
      file.place(file.stretches[index].start, @nodes_up(), edit rooms, may_cut: true)
    }
  }

  @files[name] = file
}

fn Model.shorten(edit self, name: Str, size: Int) {
  edit file = @files[name]
  while file.bytes.size > size {
    _ = file.bytes.pop()
    file.drops[file.bytes.size] += 1
  }

  for cut in file.cuts.filter(cut => cut >= size) { file.drop_cut(cut) }
  for index, stretch in copy file.stretches {
    if stretch.start >= size { file.lose_nodes(index) }
    if not file.nodes[index].is_empty() and not file.stores_in(index) {
      file.emptied.push(stretch.start)
    }
  }
}

fn Model.restripe(edit self, name: Str, away_from: Int?) {
  var file = copy @files[name], moving = List<Int>(), without = copy self
  for index, nodes in file.nodes {
    if nodes.is_empty() or (away_from is some(node) and not nodes.has(node)) { continue }
    moving.push(file.stretches[index].start)
    without.files[name].nodes[index] = []
  }

  // The room is what there would be if none of the moving stretches were on any node.
  var rooms = without.rooms()
  homes = file.homes()
  for start in moving {
    index = file.stretch_of(start)
    offsets = List.filled_by(homes.size, i => i).filter(i => file.stretch_of(i) == index)
    @check_up(offsets.map(i => homes[i]))
    allowed = @nodes_up().filter(node => node != away_from)
    if offsets.all(i => file.bytes[i] is none) and allowed.all(node => rooms[node] == 0) {
      file.lose_nodes(index)
    } else {
      file.place(start, allowed, edit rooms, may_cut: true)
    }
  }

  if not moving.is_empty() { file.changes += 1 }
  @files[name] = file
}

fn Model.files_on(self, node: Int) -> List<Text> {
  var found = List<(Int, Text)>()
  for name, file in @files {
    var rooms = List.filled(@states.size, 0)
    file.take_room(edit rooms)
    if file.nodes.any(nodes => nodes.has(node)) { found.push((rooms[node], name)) }
  }

  found.sorted().map(pair => pair.1)
}

fn Model.used(self, node: Int) -> Int { @capacities[node] - @rooms()[node] }

fn Model.relieve(edit self, node: Int, limit: Int) -> List<Text> {
  var moved = List<Text>(), problems = List<Problem>()
  for name in take @files_on(node) {
    if @used(node) <= limit { break }
    if not @files[name].stores_on(node) { continue }
    if problem_of(() => @restripe(name, node)) is some(problem) {
      problems.push(problem)
    } else {
      moved.push(name)
    }
  }

  if @used(node) > limit { fail problems[0] }
  moved
}

// A plan, and its file as that was when the plan was made.
data KeptPlan { plan: Plan, name: Text, file: ModelFile, replies: Map<Int, KeptReply> = Map() }

// A node's latest reply, and the file as that was when the reply was fetched.
data KeptReply { reply: Reply, file: ModelFile }

// Returns why a node can't answer its part of a kept plan, if it can't.
fn Model.refusal(self, kept: KeptPlan, node: Int) -> Problem? {
  file = @files[kept.name]
  if file.id != kept.file.id { return :stale_request }
  homes = kept.file.homes()
  for offset in kept.plan.span.start..kept.plan.span.end {
    has_moved = file.moves_at(offset) != kept.file.moves_at(offset)
    has_nodes = not file.nodes[file.stretch_of(offset)].is_empty()
    is_gone = has_moved or offset >= file.bytes.size
    if (homes[offset] is none and has_nodes) or (homes[offset] == node and is_gone) {
      return :stale_request
    }
  }

  if @states[node] is :down { :unavailable(node) } else { none }
}

// Returns what the file holds now at the offsets that a kept plan asks one node for.
fn Model.reply_bytes(self, kept: KeptPlan, node: Int) -> List<u8> {
  var bytes = List<u8>()
  homes = kept.file.homes()
  for offset in kept.plan.span.start..kept.plan.span.end {
    if homes[offset] == node { bytes.push(@files[kept.name].bytes[offset] else 0) }
  }

  bytes
}

// Whether the file still has each byte of a kept plan, in the same place or as a hole.
fn Model.has_same_places(self, kept: KeptPlan) -> Bool {
  file = @files[kept.name]
  (homes, kept_homes) = (file.homes(), kept.file.homes())
  for offset in kept.plan.span.start..kept.plan.span.end {
    if offset >= homes.size or homes[offset] != kept_homes[offset] { return false }
    if homes[offset] is none { continue }
    if file.id != kept.file.id or file.moves_at(offset) != kept.file.moves_at(offset) {
      return false
    }
  }

  true
}

// Whether the file has only been appended to or shortened since a node's reply was fetched, and has
// had all of that reply's bytes throughout.
fn Model.is_reply_good(self, kept: KeptPlan, node: Int) -> Bool {
  file = @files[kept.name]
  then = kept.replies[node].file
  homes = kept.file.homes()
  then.id == file.id
    and then.changes == file.changes
    and every offset in kept.plan.span.start..kept.plan.span.end {
      homes[offset] != node or then.drops[offset] == file.drops[offset]
    }
}

fn problem_of(step: fn() fails Problem) -> Problem? {
  step() catch problem { return problem }
  none
}

fn create(edit cluster: Cluster, edit model: Model, name: Str, edit rng: random.Rng) {
  var stretches = List<Stretch>(), start = 0
  for _ in 0..=rng.below(3) {
    stretches.push(Stretch { start, width: 1 + rng.below(4), stripe_size: 1 + rng.below(5) })
    start += 1 + rng.below(15)
  }

  cluster.create(name, Layout(stretches))
  model.files[name] = ModelFile {
    nodes: List.filled(stretches.size, List<Int>()),
    moves: List.filled(stretches.size, 0),
    id: model.files.values().sum(file => file.id) + 1,
    stretches,
  }
}

fn expect_same_state(cluster: Cluster, model: Model) {
  expect cluster.nodes.map(node => Int(node.room())) == model.rooms()
  for node in 0..model.states.size { expect cluster.files_on(node) == model.files_on(node) }

  var taken = Set<Place>()
  for name, file in model.files {
    expect cluster.size(name) == file.bytes.size
    expect cluster.files[name].layout.stretches.value == file.stretches
    for index, placed in cluster.files[name].placements {
      expect (placed?.nodes else []).map(node => Int(node)) == file.nodes[index]

      // Only dropping its bytes can leave a stretch that has nodes and stores nothing.
      has_bytes = file.stores_in(index)
      was_emptied = file.emptied.has(file.stretches[index].start)
      expect if placed is none { not has_bytes } else { has_bytes or was_emptied }
    }

    for offset, home in file.homes() {
      place = cluster.locate(name, offset)
      expect place.map(found => Int(found.node)) == home
      if place is some(found) { expect taken.add(found) }
    }
  }
}

fn expect_same_read(cluster: Cluster, model: Model, name: Str, offset: Int, size: Int) {
  var out = List.filled(size, u8(0xee))
  plan = cluster.plan_read(name, offset, size)
  expected = model.read(name, offset, size) catch problem {
    expect problem_of(() => _ = cluster.read(name, offset, size)) == problem
    expect problem_of(() => _ = cluster.read_into(name, offset, edit out)) == problem
    expect problem_of(() => _ = plan.requests().map(request => cluster.fetch(request))) == problem
    return
  }

  expect cluster.read(name, offset, size) == expected
  expect cluster.read_into(name, offset, edit out) == expected.size and out.starts_with(expected)
  expect cluster.assemble(plan, plan.requests().map(request => cluster.fetch(request))) == expected
}

fn expect_same_write(
  edit cluster: Cluster,
  edit model: Model,
  name: Str,
  offset: Int,
  bytes: [u8],
) {
  expect problem_of(() => cluster.write(name, offset, bytes))
    == problem_of(() => model.write(name, offset, bytes))
}

fn expect_same_relief(edit cluster: Cluster, edit model: Model, node: Int, limit: Int) {
  var moved = List<Text>(), expected = List<Text>()
  expect problem_of(() => { moved = cluster.relieve(node, limit) })
    == problem_of(() => { expected = model.relieve(node, limit) })
  expect moved == expected
}

// A kept plan either fails, or gives just what a read would now.
fn expect_same_fetches(cluster: Cluster, model: Model, kept: KeptPlan) {
  requests = kept.plan.requests()
  for request in requests {
    expect problem_of(() => _ = cluster.fetch(request)) == model.refusal(kept, request.node)
    reply = cluster.fetch(request) catch _ { continue }
    expect reply.bytes == model.reply_bytes(kept, request.node)
  }

  replies = requests.map(request => cluster.fetch(request)) catch _ { return }
  if model.has_same_places(kept) {
    span = kept.plan.span
    expect cluster.assemble(kept.plan, replies) == model.read(kept.name, span.start, span.size())
  } else {
    expect cluster.assemble(kept.plan, replies) fails :stale_request
  }
}

// Fetches just some of a kept plan's requests again, so that its replies are of different ages.
// They assemble as what the file holds now, or fail if one of them is no longer good.
fn expect_same_slow_read(
  cluster: Cluster,
  model: Model,
  edit kept: KeptPlan,
  edit rng: random.Rng,
) {
  file = model.files[kept.name]
  for request in kept.plan.requests() {
    if rng.below(2) == 0 { continue }
    reply = cluster.fetch(request) catch _ { continue }
    kept.replies[request.node] = KeptReply { reply, file }
  }

  if kept.replies.size < kept.plan.requests().size { return }
  replies = kept.replies.map((_, each) => each.reply)
  are_good = kept.replies.all((node, _) => model.is_reply_good(kept, node))
  if model.has_same_places(kept) and are_good {
    span = kept.plan.span
    expect cluster.assemble(kept.plan, replies)
      == List.filled_by(span.size(), i => file.bytes[span.start + i] else 0)
  } else {
    expect cluster.assemble(kept.plan, replies) fails :stale_request
  }
}

test "the cluster agrees with a plain version, whatever is done to it" (seed: u32) {
  var rng = random.new(seed)
  capacities = List.filled_by(1 + rng.below(5), _ => Int(rng.below(70)))
  var cluster = Cluster(capacities.map(capacity => stripes.Offset(capacity)))
  var model = Model { capacities, states: capacities.map(_ => NodeState.up) }
  for name in names { create(edit cluster, edit model, name, edit rng) }

  var kept_plans = List<KeptPlan>()
  for _ in 0..85 {
    name = names[rng.below(names.size)]
    node = rng.below(model.states.size)
    offset = rng.below(longest_file)
    size = rng.below(min(longest_file - offset, 20) + 1)
    match rng.below(17) {
      0 => {
        cluster.remove(name)
        create(edit cluster, edit model, name, edit rng)
      }
      1 | 2 => {
        state = [NodeState.up, :up, :draining, :down][rng.below(4)]
        cluster.set_state(node, state)
        model.states[node] = state
      }
      3 => expect problem_of(() => cluster.restripe(name))
        == problem_of(() => model.restripe(name, none))
      4 | 5 => {
        problem = problem_of(() => cluster.restripe(name, away_from: node))
        expect problem == problem_of(() => model.restripe(name, node))
        if problem is none { expect not cluster.files_on(node).has(name) }
      }
      6 | 7 => expect_same_relief(edit cluster, edit model, node, rng.below(model.used(node) + 1))
      8 => if model.states.size < 6 {
        capacity = rng.below(70)
        expect cluster.add_node(capacity) == model.states.size
        model.capacities.push(capacity)
        model.states.push(:up)
      }
      9 | 10 => {
        new_size = rng.below(model.files[name].bytes.size + 3)
        cluster.shorten(name, new_size)
        model.shorten(name, new_size)
      }
      else => {
        bytes = List.filled_by(size, _ => u8(1 + rng.below(255)))
        expect_same_write(edit cluster, edit model, name, offset, bytes)
      }
    }

    // A write at a random offset is seldom an append.
    if rng.below(5) == 0 {
      start = model.files[name].bytes.size + rng.below(3)
      more = List.filled_by(1 + rng.below(4), _ => u8(1 + rng.below(255)))
      if start + more.size <= longest_file {
        expect_same_write(edit cluster, edit model, name, start, more)
      }
    }

    expect_same_state(cluster, model)
    expect_same_read(cluster, model, name, 0, longest_file)
    expect_same_read(cluster, model, name, rng.below(longest_file), rng.below(12))

    for edit kept in kept_plans {
      expect_same_fetches(cluster, model, kept)
      expect_same_slow_read(cluster, model, edit kept, edit rng)
    }

    plan = cluster.plan_read(name, rng.below(12), rng.below(longest_file))
    kept_plans.push(KeptPlan { plan, name, file: model.files[name] })
    if kept_plans.size > 6 { kept_plans.remove(rng.below(kept_plans.size)) }
  }
}
