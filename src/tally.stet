// The files that store bytes on one node, in the order that `relieve` tries them.
import sorted { SortedMap }
import ./striping { Offset }

// How many bytes a file stores on a node. Holdings are ordered by their fields, so the one with the
// most bytes comes first, and a tie goes by name.
internal type Holding { negated_bytes: Int, internal readonly name: Text }

Holding is Ordered

internal fn Holding.new(take name: Text, bytes: Int) -> Holding {
  Holding { negated_bytes: -bytes, name }
}

internal spec fn Holding.bytes(self) -> Int { -@negated_bytes }

internal type Tally {
  internal readonly used: Offset,  // What the node stored when this was last updated.
  bytes: Map<Text, Int> = Map(),
  holdings: SortedMap<Holding, ()> = SortedMap.new(),
}
  claim @holdings.is_valid()
  claim every name, count in @bytes {
    count > 0 and @holdings.has(Holding { negated_bytes: -count, name })
  }

  claim every entry in @holdings.entries() { @bytes.get(entry.key.name) == entry.key.bytes() }

// It's quickest if the holdings are in order.
internal fn Tally.new(holdings: [Holding], used: Offset) -> Tally {
  proved require every one in holdings {
    every other in holdings { one.name != other.name or one.bytes() == other.bytes() }
  }

  claim result.used == used
  claim every holding in holdings { result.bytes_of(holding.name) == max(holding.bytes(), 0) }
  claim every name: Text {
    result.bytes_of(name) == 0 or any holding in holdings { holding.name == name }
  }

  var tally = Tally { used }
  for holding in holdings { tally.insert(holding.name, -holding.negated_bytes) }
  tally
}

// Takes what the node stores now, given that only one file has changed since the last update.
internal fn Tally.update(edit self, name: Str, used: Offset) {
  claim @used == used and @has_added(name, used - old @used, old self)

  if used == @used { return }
  before = @remove(name)
  @insert(name, before + (used - @used))
  @used = used
}

// Drops a file, and returns how many bytes it had.
fn Tally.remove(edit self, name: Str) -> Int {
  count = @bytes.swap_remove(name) else return 0
  _ = @holdings.remove(Holding(name, count))
  count
}

// Adds a file, unless it has no bytes.
fn Tally.insert(edit self, name: Str, count: Int) {
  proved require @bytes_of(name) == 0 or @bytes_of(name) == count

  if count > 0 {
    @bytes[name] = count
    _ = @holdings.put(Holding(name, count), ())
  }
}

internal fn Tally.largest(self) -> Holding? {
  claim if result is some(holding) { @has(holding) }

  @holdings.first()?.key
}

// Returns the first holding of at most so many bytes that comes after another, which may have gone.
internal fn Tally.next(self, after: Holding, at_most: Offset) -> Holding? {
  claim if result is some(holding) { @has(holding) }

  @holdings.iter().at_least(Holding("", at_most)).greater_than(after).first()?.key
}

internal spec fn Tally.bytes_of(self, name: Str) -> Int { @bytes.get(name) else 0 }

internal spec fn Tally.has(self, holding: Holding) -> Bool {
  holding.bytes() > 0 and @bytes_of(holding.name) == holding.bytes()
}

// Whether one file's bytes have changed by so many, and no other's have.
internal spec fn Tally.has_added(self, name: Str, change: Int, before: Tally) -> Bool {
  @bytes_of(name) == max(before.bytes_of(name) + change, 0)
    and every other: Text { other == name or @bytes_of(other) == before.bytes_of(other) }
}
