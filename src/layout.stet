// A progressive layout: how wide each range of a file should be striped.
import ./striping { Offset, Positive }

pub const kib = 1 << 10
pub const mib = 1 << 20
pub const gib = 1 << 30

// A width that takes as many nodes as are eligible.
pub const every_node = Int.max_value()

// A stretch runs up to the next one's start, and the last runs on for good, so that a layout can't
// have a gap or an overlap.
pub data Stretch { start: Offset, width: Positive, stripe_size: Positive }

// The list is frozen so that files share it.
pub type Layout { pub readonly stretches: Frozen<List<Stretch>> }
  claim @stretches.size > 0 and @stretches[0].start == 0 and is_rising(@stretches.value)

spec fn is_rising(stretches: [Stretch]) -> Bool {
  every i in 1..stretches.size { stretches[i - 1].start < stretches[i].start }
}

pub type LayoutError = no_stretch_at_zero | out_of_order(Int)

pub LayoutError is Shown {
  fn text(self) -> Text {
    match self {
      :no_stretch_at_zero => "a layout has to begin with a stretch that starts at 0"
      :out_of_order(index) => "stretch {index} has to start after the one before it"
    }
  }
}

pub fn Layout.new(take stretches: List<Stretch>) -> Layout fails LayoutError {
  spec given = old stretches

  claim succeeds == (given.size > 0 and given[0].start == 0 and is_rising(given))
  claim if succeeds { result.stretches.value == given }

  if stretches.is_empty() or stretches[0].start != 0 { fail :no_stretch_at_zero }
  for index in 1..stretches.size {
    if stretches[index].start <= stretches[index - 1].start { fail :out_of_order(index) }
  }

  Layout { stretches: Frozen.of(stretches) }
}

// Keeps a file's first MiB on one node, goes on to 16 MiB on two, and puts the rest on every node.
pub fn Layout.standard() -> Layout {
  Layout {
    stretches: Frozen.of([
      Stretch { start: 0, width: 1, stripe_size: mib },
      Stretch { start: mib, width: 2, stripe_size: 256 * kib },
      Stretch { start: 16 * mib, width: every_node, stripe_size: mib },
    ]),
  }
}

// Returns the index of the stretch that an offset is in.
pub fn Layout.stretch_at(self, offset: Offset) -> Size {
  claim result < @stretches.size
  claim every index, stretch in @stretches.value { (stretch.start <= offset) == (index <= result) }

  @stretches.partition_point(stretch => stretch.start <= offset) - 1
}

// Returns the stretch that an offset is in.
internal fn Layout.stretch_of(self, offset: Offset) -> Stretch { @stretches[@stretch_at(offset)] }

// Returns the offset just past a stretch. The last one ends where offsets do.
pub fn Layout.end_of(self, index: Size) -> Offset {
  @stretches.get(index + 1)?.start else Int.max_value()
}

// Cuts a stretch in two at an offset. Other copies of the layout stay as they were.
internal fn Layout.cut(edit self, offset: Offset) {
  proved require @stretch_of(offset).start < offset

  claim @stretches.size == (old @stretches).size + 1
  claim every at: Offset {
    @stretch_at(at) == (old self).stretch_at(at) + if at >= offset { 1 } else { 0 }
  }

  claim every at: Offset {
    whole = (old self).stretch_of(at)
    @stretch_of(at)
      == if (old self).is_in_rest(at, offset) { Stretch { ..whole, start: offset } } else { whole }
  }

  index = @stretch_at(offset)
  rest = Stretch { ..@stretches[index], start: offset }
  @stretches.edit_value(stretches => stretches.insert(index + 1, rest))
}

// Drops the cuts from an offset on, by going back to the uncut layout's stretches from there.
internal fn Layout.drop_cuts(edit self, offset: Offset, uncut: Layout) {
  claim every at: Offset {
    if uncut.stretch_of(at).start >= offset {
      @stretch_of(at) == uncut.stretch_of(at) and @stretch_at(at) >= (old self).count_before(offset)
    } else {
      last = min(at, offset - 1)
      @stretch_of(at) == (old self).stretch_of(last)
        and @stretch_at(at) == (old self).stretch_at(last)
    }
  }

  kept = @count_before(offset)
  rest = uncut.stretches[uncut.count_before(offset)..]
  if @stretches[kept..] == rest { return }  // An edit would stop it from being shared.
  @stretches.edit_value(stretches => {
    stretches.truncate(kept)
    stretches.extend(rest)
  })
}

// Counts the stretches that start before an offset.
internal fn Layout.count_before(self, offset: Offset) -> Size {
  claim result <= @stretches.size
  claim every index, stretch in @stretches.value { (stretch.start < offset) == (index < result) }

  @stretches.partition_point(stretch => stretch.start < offset)
}

// Whether it's all of another stretch, or what's left of that after a cut.
internal spec fn Stretch.is_part_of(self, whole: Stretch) -> Bool {
  @start >= whole.start and @width == whole.width and @stripe_size == whole.stripe_size
}

// Whether it differs from an earlier layout only by cuts, if at all.
internal spec fn Layout.is_cut_from(self, before: Layout) -> Bool {
  every at: Offset { @stretch_of(at).is_part_of(before.stretch_of(at)) }
}

// Whether a stretch starts inside one of the layout's, so that placing it makes a cut.
internal spec fn Layout.is_cut_by(self, stretch: Stretch) -> Bool {
  @stretch_of(stretch.start).start < stretch.start
}

// Whether an offset is between a start and the end of that start's stretch.
internal spec fn Layout.is_in_rest(self, offset: Offset, start: Offset) -> Bool {
  @stretch_of(offset).start <= start <= offset
}
