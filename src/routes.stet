// Finds the widest path from every point to a goal. Air, wax and metal all use this one search.
// They differ in which points are goals, and in how wide a segment is for them in each direction.
//
// A width of 0 means that a point isn't a goal, or that a segment can't be passed that way.
import ./plan { Plan, Segment }

part proofs/routes

// A path runs from its first point to its last, and `segments[i]` leads on from `points[i]`.
pub spec data Path { points: List<Int>, segments: List<Int> }

pub spec fn joins(segment: Segment, a: Int, b: Int) -> Bool {
  (segment.from == a and segment.to == b) or (segment.from == b and segment.to == a)
}

pub spec fn is_path(plan: Plan, path: Path) -> Bool {
  path.points.size == path.segments.size + 1
    and (every point in path.points { 0 <= point < plan.points.size })
    and every i, index in path.segments {
      0 <= index < plan.segments.size
        and joins(plan.segments[index], path.points[i], path.points[i + 1])
    }
}

pub spec fn end_of(path: Path) -> Int { path.points[path.points.size - 1] }

// The path that goes from `start` along the segment `index`, and then follows `path`.
pub spec fn extended(path: Path, index: Int, start: Int) -> Path {
  Path { points: [start] + path.points, segments: [index] + path.segments }
}

// How wide a segment is going from its `from` to its `to`, and going the other way.
pub data Passage { forward: Size, backward: Size }

// `goals` has a width for each point, and `passages` has one for each segment.
pub data Course { goals: List<Size>, passages: List<Passage> }

pub spec fn fits(plan: Plan, course: Course) -> Bool {
  course.goals.size == plan.points.size and course.passages.size == plan.segments.size
}

pub spec fn width_from(plan: Plan, course: Course, index: Int, point: Int) -> Int {
  passage = course.passages[index]
  if plan.segments[index].from == point { passage.forward } else { passage.backward }
}

// Whether `path` leads from `start` to a goal, and neither it nor the goal is below `width`.
pub spec fn leads(plan: Plan, course: Course, path: Path, start: Int, width: Int) -> Bool {
  fits(plan, course)
    and is_path(plan, path)
    and path.points[0] == start
    and course.goals[end_of(path)] >= width
    and every i, index in path.segments { width_from(plan, course, index, path.points[i]) >= width }
}

// What limits a path's width. Of several that tie, it's the nearest to the goal, since there may be
// a wider way around any of the others.
pub type Narrowest = segment(Size) | goal(Size)

// The widest path from one point. Its width is 0 if there's no path.
pub data Route {
  width: Size,
  narrowest: Narrowest,
  first_segment: Size? = none,  // None if the path ends where it starts.
}

// Whether `path` is held to the route's width by what the route names as narrowest. If that's a
// segment, there's a wider way on from one of its ends.
pub spec fn is_limited(plan: Plan, course: Course, path: Path, route: Route) -> Bool {
  match route.narrowest {
    :goal(point) => end_of(path) == point and course.goals.get(point) == route.width
    :segment(index) =>
      route.width > 0 and path.segments.has(index) and narrows_to(plan, course, index, route.width)
  }
}

pub spec fn narrows_to(plan: Plan, course: Course, index: Int, width: Int) -> Bool {
  fits(plan, course)
    and 0 <= index < plan.segments.size
    and (course.passages[index].forward == width or course.passages[index].backward == width)
    and any onward: Path {
      leads(plan, course, onward, plan.segments[index].from, width + 1)
        or leads(plan, course, onward, plan.segments[index].to, width + 1)
    }
}

pub fn Route.exists(self) -> Bool { @width > 0 }

// The width to use where all that matters is whether there's a way.
pub fn open_if(is_open: Bool) -> Size {
  if is_open { 1 } else { 0 }
}

// A point whose neighbors have yet to be offered a route through it.
data Waiting { point: Size, width: Size, steps: Int }

// Taking the widest first settles each point once. Among equals, shorter paths are easier to read.
fn goes_first(a: Waiting, b: Waiting) -> Bool { (b.width, a.steps) < (a.width, b.steps) }

pub fn widest(plan: Plan, course: Course) -> List<Route> {
  proved require fits(plan, course)
  claim result.size == plan.points.size

  // There is a path that's as wide and as limited as each route says, and none that is wider.
  claim every start, route in result {
    any path: Path {
      leads(plan, course, path, start, route.width) and is_limited(plan, course, path, route)
    }
  }

  claim every start, route in result {
    every path: Path { not leads(plan, course, path, start, route.width + 1) }
  }

  // No route would be any wider for going through a neighbor.
  claim every index, segment in plan.segments {
    passage = course.passages[index]
    result[segment.from].width >= min(result[segment.to].width, passage.forward)
      and result[segment.to].width >= min(result[segment.from].width, passage.backward)
  }

  touching = plan.segments_by_point()
  var routes = List.filled_by(plan.points.size, point => Route {
    width: course.goals[point],
    narrowest: :goal(point),
  })

  var waiting = Heap<Waiting>()
  spec var paths = range_list(0, routes.size).map(point => Path { points: [point], segments: [] })
  for point, route in routes {
    invariant every done in 0..point { is_waiting(waiting.items(), done, routes[done].width) }

    waiting.push(Waiting { point, width: route.width, steps: 0 }, goes_first)
  }

  while waiting.pop(goes_first) is some(next) {
    // No route promises too much, and a point that could still widen a neighbor's is waiting.
    invariant are_backed(plan, course, routes, paths)
    invariant every point, route in routes {
      is_settled(plan, course, routes, point) or is_waiting(waiting.items(), point, route.width)
    }

    if next.width != routes[next.point].width { continue }  // It has since got a wider route.

    for at, index in touching[next.point] {
      invariant are_backed(plan, course, routes, paths)
      invariant routes[next.point].width == next.width
      invariant every done in touching[next.point][..at] {
        is_offered(plan, course, routes, next.point, done)
      }

      invariant every point, route in routes {
        point == next.point
          or is_settled(plan, course, routes, point)
          or is_waiting(waiting.items(), point, route.width)
      }

      segment = plan.segments[index]
      neighbor = segment.other_end(next.point)
      passage = course.passages[index]
      own_width = if segment.from == neighbor { passage.forward } else { passage.backward }
      width = min(next.width, own_width)
      if width > routes[neighbor].width {
        proof extends(
          plan,
          course,
          paths[next.point],
          next.point,
          next.width,
          index,
          neighbor,
          width,
        )
        spec paths = paths.with_item_at(neighbor, extended(paths[next.point], index, neighbor))
        narrowest: Narrowest = if own_width < next.width {
          :segment(index)
        } else {
          routes[next.point].narrowest
        }

        routes[neighbor] = Route { width, narrowest, first_segment: index }
        waiting.push(Waiting { point: neighbor, width, steps: next.steps + 1 }, goes_first)
      }
    }
  }

  prove every start, route in routes {
    every path: Path { not leads(plan, course, path, start, route.width + 1) }
  } by {
    none_is_wider(plan, course, routes, start)
  }

  routes
}

// A `Path` that the program can hold.
pub data Walk { points: List<Size>, segments: List<Size> }

pub fn Walk.end(self) -> Size { @points[@points.size - 1] }

// The whole of the path that `widest` found from `start`, if it found one.
pub fn follow(plan: Plan, routes: [Route], start: Size) -> Walk? {
  if not routes[start].exists() { return none }

  var walk = Walk { points: [start], segments: [] }
  while routes[walk.end()].first_segment is some(index) {
    walk.points.push(plan.segments[index].other_end(walk.end()))
    walk.segments.push(index)
  }

  walk
}
