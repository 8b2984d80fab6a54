// A simulated machine. It keeps objects in memory, and knows nothing of files.
import ./plan { Extent, ObjectId }
import ./sparse { Sparse }
import ./striping { Offset }

// A node that's draining is still read and written, but gets no new stretches. One that's down
// keeps its data, and answers nothing until it's back.
pub type NodeState = up | draining | down

pub type Node {
  pub readonly capacity: Offset,
  pub readonly used: Offset = 0,
  pub readonly state: NodeState = :up,
  objects: Map<ObjectId, Sparse> = Map(),
} where used <= capacity
  claim @used == @objects.values().sum(object => object.size)
  claim every _, object in @objects { object.is_in_range() }

internal fn Node.new(capacity: Offset) -> Node { Node { capacity } }

pub fn Node.room(self) -> Offset { @capacity - @used }

// Returns the room that it has for new stretches.
internal fn Node.offer(self) -> Offset {
  match @state {
    :up => @room()
    :draining | :down => 0
  }
}

// Returns the room that it has for the stretches that it's already in.
internal fn Node.reachable_room(self) -> Offset {
  match @state {
    :up | :draining => @room()
    :down => 0
  }
}

internal fn Node.set_state(edit self, state: NodeState) { @state = state }

internal fn Node.add_object(edit self, id: ObjectId) {
  claim every at: Offset { @byte_at(id, at) is none }
  claim every other: ObjectId {
    every at: Offset { @byte_at(other, at) == (old self).byte_at(other, at) }
  }

  if @objects.put(id, Sparse()) is not none { panic("a new placement has a new serial number") }
}

internal fn Node.remove_object(edit self, id: ObjectId) {
  claim every at: Offset { @byte_at(id, at) is none }
  claim every other: ObjectId {
    every at: Offset {
      other == id or @byte_at(other, at) == (old self).byte_at(other, at)
    }
  }

  object = @objects.swap_remove(id) else panic("a placement has an object on each of its nodes")
  @used -= object.size
}

// Drops an object's bytes from an offset on, and frees their room.
internal fn Node.truncate_object(edit self, id: ObjectId, end: Offset) {
  claim every other: ObjectId {
    every at: Offset {
      @byte_at(other, at)
        == if other == id and at >= end { none } else { (old self).byte_at(other, at) }
    }
  }

  edit object = @objects[id]
  old_size = object.size
  object.truncate(end)
  @used -= old_size - object.size
}

// Moves an object to another node, without copying its bytes.
internal fn Node.hand_over(edit self, id: ObjectId, edit receiver: Node) {
  claim every at: Offset {
    @byte_at(id, at) is none and receiver.byte_at(id, at) == (old self).byte_at(id, at)
  }

  claim every other: ObjectId {
    every at: Offset {
      other == id
        or (@byte_at(other, at) == (old self).byte_at(other, at)
          and receiver.byte_at(other, at) == (old receiver).byte_at(other, at))
    }
  }

  object = @objects.swap_remove(id) else panic("a placement has an object on each of its nodes")
  @used -= object.size
  receiver.used += object.size
  if receiver.objects.put(id, object) is not none { panic("an object is only handed over once") }
}

internal fn Node.object(self, id: ObjectId) -> read Sparse { @objects[id] }

// How many bytes it stores for an object.
internal spec fn Node.object_size(self, id: ObjectId) -> Int { @objects.get(id)?.size else 0 }

internal spec fn Node.object_ids(self) -> [ObjectId] {
  claim result.all_distinct(id => id) and @used == result.sum(id => @object_size(id))
  claim every id: ObjectId { result.has(id) or @object_size(id) == 0 }

  @objects.entry_list().map(entry => entry.key)
}

internal proof fn Node.size_counts_bytes(self, id: ObjectId) {
  claim @object_size(id) == range_list(0, 1 << 63).count(offset => @byte_at(id, offset) is not none)

  if @objects.get(id) is some(object) { object.size_counts_bytes() }
}

// The byte that was last written at an offset of an object, if any was.
internal spec fn Node.byte_at(self, id: ObjectId, offset: Int) -> u8? {
  object = try @objects.get(id)
  object.byte_at(offset)
}

// Writes an extent's part of some bytes, which hold the file from start on. The caller has to have
// checked that there's room.
internal fn Node.write(edit self, extent: Extent, start: Offset, bytes: [u8]) {
  proved require extent.column < extent.striping.width

  claim every offset: Offset {
    if extent.find(offset) is some(at) { @byte_at(extent.object, at) == bytes.get(offset - start) }
  }

  claim every id: ObjectId {
    every at: Offset {
      (id == extent.object and extent.span.start <= at < extent.span.end)
        or @byte_at(id, at) == (old self).byte_at(id, at)
    }
  }

  edit object = @objects[extent.object]
  old_size = object.size
  extent.write_to(edit object, start, bytes)
  @used += object.size - old_size
}
