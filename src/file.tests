import ./layout { Stretch }
import ./placement { place }

// Places each stretch on the first nodes, as widely as it asks, unless it's said to be a hole.
fn file_of(stretches: [Stretch], holes: [Int] = []) -> File {
  var file = File(Layout(copy stretches), 0)
  for index, stretch in stretches {
    if holes.has(index) { continue }
    var offers = List<Offset>.filled(4, 1)
    file.place_from(
      stretch.start,
      place(stretch, [], edit offers, index) else panic("it has no bytes"),
    )
  }

  file
}

const widening: List<Stretch> = [
  Stretch { start: 0, width: 1, stripe_size: 4 },
  Stretch { start: 10, width: 2, stripe_size: 5 },
  Stretch { start: 33, width: 3, stripe_size: 2 },
]

// Lists each request's node, and the stretch start, start and end of its extents.
fn summary(plan: Plan) -> List<(Int, List<(Int, Int, Int)>)> {
  plan.requests().map(
    request => (
      Int(request.node),
      request.extents.map(
        each => (Int(each.object.stretch_start), Int(each.span.start), Int(each.span.end))
      ),
    )
  )
}

test "each stretch deals its stripes from its own start" {
  file = file_of(widening)
  places = [9, 10, 15, 20, 32, 33, 38, 39].filter_map(offset => file.locate(offset))
  expect places.map(each => each.node) == [0, 0, 1, 0, 0, 0, 2, 0]
  expect places.map(each => each.offset) == [9, 0, 0, 5, 12, 0, 1, 2]
}

test "a node's stripes are merged into one request, with one extent for each stretch" {
  expect summary(file_of(widening).plan(Span { start: 8, end: 45 })) == [
    (0, [(0, 8, 10), (10, 0, 13), (33, 0, 4)]),
    (1, [(10, 0, 10), (33, 0, 4)]),
    (2, [(33, 0, 4)]),
  ]
}

test "a plan for the largest file is as small as any other" {
  plan = file_of(widening).plan(Span { start: 0, end: Int.max_value() })
  expect plan.extents.size == 6
  expect plan.requests().sum(request => request.size()) == Int.max_value()
}

test "a plan has each byte once, where locate says that it is" {
  file = file_of(widening, [each(-1..3)])
  start = each(0..45)
  for end in start..50 {
    plan = file.plan(Span { start, end })
    var found = List<(Int, Place?)>()
    for hole in plan.holes {
      for offset in hole.start..hole.end { found.push((offset, none)) }
    }

    for request in plan.requests() {
      expect request.size() > 0
      for extent in request.extents {
        extent.each_piece(piece => {
          for i in 0..piece.size {
            at = Place {
              node: request.node,
              object: extent.object,
              offset: piece.object_offset + i,
            }

            found.push((piece.file_offset + i, at))
          }
        })
      }
    }

    found.sort_by(pair => pair.0)
    expect found == List.filled_by(end - start, i => (start + i, file.locate(start + i)))
    expect Set.of(plan.requests().map(request => request.node)).size == plan.requests().size
  }
}

test "a cut moves no byte before it or in a later stretch, and the rest counts from the cut" {
  whole = file_of(widening)
  var file = copy whole, offers: List<Offset> = [0, 0, 1, 2]
  file.place_from(17, place(widening[1], [], edit offers, 9) else panic("it has no bytes"))
  expect file.layout.stretches.value
    == [widening[0], widening[1], Stretch { start: 17, width: 2, stripe_size: 5 }, widening[2]]
  expect whole.layout.stretches.value == widening

  for offset in 0..50 {
    expect (file.locate(offset) != whole.locate(offset)) == (17 <= offset < 33)
  }

  places = [17, 21, 22, 27].filter_map(offset => file.locate(offset))
  expect places.map(each => each.node) == [3, 3, 2, 3]
  expect places.map(each => each.offset) == [0, 4, 0, 5]
}

test "a file knows how short it has been since each version, and keeps no more than that takes" {
  var file = file_of(widening)
  for turn, size in [9, 5, 8, 7, 7, 20] {
    file.grow_to(40)
    file.shorten(size, version: turn + 1)
  }

  expect List.filled_by(7, version => file.shortest_since(version)) == [5, 5, 7, 7, 7, 20, none]
  expect file.shortenings.size == 3
}
