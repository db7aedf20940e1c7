// The invariants and lemmas for the proof of `widest`.
part of routes

spec fn is_waiting(entries: [Waiting], point: Int, width: Int) -> Bool {
  any entry in entries { entry.point == point and entry.width == width }
}

// Each route is at least as wide as its own point's goal, and has a path to show for its width.
spec fn are_backed(plan: Plan, course: Course, routes: [Route], paths: [Path]) -> Bool {
  fits(plan, course)
    and routes.size == plan.points.size
    and paths.size == routes.size
    and every point, route in routes {
      route.width >= course.goals[point]
        and leads(plan, course, paths[point], point, route.width)
        and is_limited(plan, course, paths[point], route)
    }
}

// The other end of a segment that ends at `point` would gain nothing by going through `point`.
spec fn is_offered(plan: Plan, course: Course, routes: [Route], point: Int, index: Int) -> Bool {
  segment = plan.segments[index]
  neighbor = if segment.from == point { segment.to } else { segment.from }
  routes[neighbor].width >= min(routes[point].width, width_from(plan, course, index, neighbor))
}

spec fn is_settled(plan: Plan, course: Course, routes: [Route], point: Int) -> Bool {
  every index, segment in plan.segments {
    if segment.from == point or segment.to == point {
      is_offered(plan, course, routes, point, index)
    }
  }
}

proof fn extends(
  plan: Plan,
  course: Course,
  path: Path,
  point: Int,
  had: Int,
  index: Int,
  start: Int,
  width: Int,
) {
  require leads(plan, course, path, point, had)
  require 0 <= index < plan.segments.size and joins(plan.segments[index], start, point)
  require width <= had and width <= width_from(plan, course, index, start)
  claim leads(plan, course, extended(path, index, start), start, width)
}

proof fn none_is_wider(plan: Plan, course: Course, routes: [Route], start: Int) {
  require fits(plan, course) and routes.size == plan.points.size and 0 <= start < routes.size
  require every point, route in routes {
    route.width >= course.goals[point] and is_settled(plan, course, routes, point)
  }

  claim every path: Path {
    not leads(plan, course, path, start, routes[start].width + 1)
  }

  prove every path: Path {
    if leads(plan, course, path, start, routes[start].width + 1) { false }
  } by {
    spreads_back(plan, course, routes, path, routes[start].width + 1, 0)
  }
}

// Once every point is settled, a path's width has spread back along it from its goal.
proof fn spreads_back(
  plan: Plan,
  course: Course,
  routes: [Route],
  path: Path,
  width: Int,
  at: Int,
) {
  require is_path(plan, path) and leads(plan, course, path, path.points[0], width)
  require routes.size == plan.points.size and 0 <= at < path.points.size
  require every point, route in routes {
    route.width >= course.goals[point] and is_settled(plan, course, routes, point)
  }

  claim routes[path.points[at]].width >= width
  decreases path.points.size - at

  if at < path.segments.size { spreads_back(plan, course, routes, path, width, at + 1) }
}
