// The files that store bytes on one node, by most bytes there and then by name.
import sorted { SortedMap }
import ./striping { Offset }

// How many bytes a file stores on the node.
internal data Share { bytes: Int, name: Text }

internal type Ranking {
  internal readonly used: Offset,  // What the node stored when this was last updated.
  shares: Map<Text, Int> = Map(),
  order: SortedMap<(Int, Text), ()> = SortedMap.new(),  // Each share is negated, to put it first.
}
  claim @order.is_valid()
  claim every name, bytes in @shares { bytes > 0 and @order.has((-bytes, name)) }
  claim every entry in @order.entries() { @shares.get(entry.key.1) == -entry.key.0 }

internal fn Ranking.new(shares: [Share], used: Offset) -> Ranking {
  var ranking = Ranking { used }
  for share in shares { ranking.add(share.name, share.bytes) }
  ranking
}

// Takes what the node stores now, given that only one file has changed since the last update.
internal fn Ranking.update(edit self, name: Str, used: Offset) {
  if used != @used { @add(name, used - @used) }
  @used = used
}

fn Ranking.add(edit self, name: Str, change: Int) {
  var bytes = change
  if @shares.swap_remove(name) is some(before) {
    _ = @order.remove((-before, name))
    bytes += before
  }

  if bytes > 0 {
    @shares[name] = bytes
    _ = @order.put((-bytes, name), ())
  }
}

// Returns the first share of at most so many bytes that comes after another, which may have gone.
internal fn Ranking.next(self, after: Share?, at_most: Offset) -> Share? {
  claim if result is some(share) { share.bytes > 0 and @shares.get(share.name) == share.bytes }

  var rest = @order.iter().at_least((-at_most, ""))
  if after is some(last) { rest = rest.greater_than((-last.bytes, last.name)) }
  entry = try rest.next()
  Share { bytes: -entry.key.0, name: entry.key.1 }
}
