// A simulated machine. It keeps objects in memory, and knows nothing of files.
import ./plan { ObjectId }
import ./sparse { Sparse }
import ./striping { Offset }

pub type Node {
  pub readonly capacity: Offset,
  pub readonly used: Offset = 0,
  objects: Map<ObjectId, Sparse> = Map(),
} where used <= capacity

internal fn Node.new(capacity: Offset) -> Node { Node { capacity } }

pub fn Node.room(self) -> Offset { @capacity - @used }

internal fn Node.add_object(edit self, id: ObjectId) { @objects[id] = Sparse() }

internal fn Node.object(self, id: ObjectId) -> read Sparse { @objects[id] }

// The caller has to have checked that there's room.
internal fn Node.write(edit self, id: ObjectId, offset: Offset, bytes: [u8]) {
  edit object = @objects[id]
  size_before = object.size
  object.write(offset, bytes)
  @used += object.size - size_before
}
