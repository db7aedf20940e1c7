import ./helpers { Sketch, reached_from }

type Width = Int where 0 <= it <= 3

test "a route is as wide as the widest path that a slow search finds" (
  sketch: Sketch,
  goals: [Width; 8],
  widths: [(Width, Width); 16],
) {
  casting = sketch.plan()
  passages = List.filled_by(casting.segments.size, index => {
    Passage { forward: widths[index % 16].0, backward: widths[index % 16].1 }
  })

  routes = widest(casting, Course { goals: goals.map(width => Size(width)), passages })
  for start, route in routes {
    for wanted in 1..=4 {
      reached = reached_from(casting, start, (index, from, _) => {
        passage = passages[index]
        wanted
          <= if from == casting.segments[index].from { passage.forward } else { passage.backward }
      })

      expect (route.width >= wanted) == reached.any(point => goals[point] >= wanted)
    }

    // Following the route leads along a path that's just that wide.
    expect (follow(casting, routes, start) is not none) == (route.width > 0)
    walk = follow(casting, routes, start) else continue
    var narrowest: Int = goals[walk.end()]
    for step, index in walk.segments {
      segment = casting.segments[index]
      ends = (walk.points[step], walk.points[step + 1])
      expect ends == (segment.from, segment.to) or ends == (segment.to, segment.from)
      passage = passages[index]
      narrowest =
        min(narrowest, if ends.0 == segment.from { passage.forward } else { passage.backward })
    }

    expect walk.points[0] == start and narrowest == route.width
  }
}
