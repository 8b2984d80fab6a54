// The files that store bytes on one node, by most bytes there and then by name.
import sorted { SortedMap }
import ./striping { Offset }

// How many bytes a file stores on the node.
internal data Holding { bytes: Int, name: Text }

internal type Tally {
  internal readonly used: Offset,  // What the node stored when this was last updated.
  holdings: Map<Text, Int> = Map(),
  order: SortedMap<(Int, Text), ()> = SortedMap.new(),  // Each holding is negated, to put it first.
}
  claim @order.is_valid()
  claim every name, bytes in @holdings { bytes > 0 and @order.has((-bytes, name)) }
  claim every entry in @order.entries() { @holdings.get(entry.key.1) == -entry.key.0 }

internal fn Tally.new(holdings: [Holding], used: Offset) -> Tally {
  var tally = Tally { used }
  for holding in holdings { tally.add(holding.name, holding.bytes) }
  tally
}

// Takes what the node stores now, given that only one file has changed since the last update.
internal fn Tally.update(edit self, name: Str, used: Offset) {
  if used != @used { @add(name, used - @used) }
  @used = used
}

fn Tally.add(edit self, name: Str, change: Int) {
  var bytes = change
  if @holdings.swap_remove(name) is some(before) {
    _ = @order.remove((-before, name))
    bytes += before
  }

  if bytes > 0 {
    @holdings[name] = bytes
    _ = @order.put((-bytes, name), ())
  }
}

// Returns the first holding of at most so many bytes that comes after another, which may have gone.
internal fn Tally.next(self, after: Holding?, at_most: Offset) -> Holding? {
  claim if result is some(holding) {
    holding.bytes > 0 and @holdings.get(holding.name) == holding.bytes
  }

  var rest = @order.iter().at_least((-at_most, ""))
  if after is some(last) { rest = rest.greater_than((-last.bytes, last.name)) }
  entry = try rest.next()
  Holding { bytes: -entry.key.0, name: entry.key.1 }
}
