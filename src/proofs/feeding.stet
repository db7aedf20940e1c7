// The invariant and lemmas for the proofs of `whole_supply` and `cut_off`.
part of feeding

spec fn is_full_reservoir_at(plan: Plan, index: Int, point: Int) -> Bool {
  0 <= index < plan.segments.size
    and is_reservoir_at(plan, plan.segments[index], point)
    and fills(plan, plan.segments[index])
}

// Whether `sources` has each of the plan's reservoirs, and nothing else.
spec fn are_all_reservoirs(plan: Plan, sources: [Size]) -> Bool {
  (every index in sources { index < plan.segments.size })
    and every index, segment in plan.segments {
      sources.has(index) == is_reservoir_at(plan, segment, segment.from)
    }
}

// Each point has the thickest of its full reservoirs among the segments `sources`.
spec fn are_thickest(plan: Plan, thickest: [Size?], sources: [Int]) -> Bool {
  thickest.size == plan.points.size
    and (every point, found in thickest {
      if found is some(best) { is_full_reservoir_at(plan, best, point) }
    })
    and every point, found in thickest {
      every index in sources {
        if is_full_reservoir_at(plan, index, point) {
          found is some(best) and plan.segments[best].thickness >= plan.segments[index].thickness
        }
      }
    }
}

// The course's widths are the thicknesses of the segments and reservoirs that fill.
spec fn is_feeding_course(plan: Plan, reservoirs: [Size?], course: Course) -> Bool {
  routes.fits(plan, course)
    and are_thickest(plan, reservoirs, range_list(0, plan.segments.size))
    and (every point, reservoir in reservoirs {
      course.goals[point]
        == if reservoir is some(index) { plan.segments[index].thickness.units } else { 0 }
    })
    and every index, segment in plan.segments {
      width = if fills(plan, segment) { segment.thickness.units } else { 0 }
      course.passages[index].forward == width and course.passages[index].backward == width
    }
}

// What `widest` claims.
spec fn are_widest(plan: Plan, course: Course, found: [Route]) -> Bool {
  found.size == plan.points.size
    and (every start, route in found {
      any path: Path {
        leads(plan, course, path, start, route.width) and is_limited(plan, course, path, route)
      }
    })
    and every start, route in found {
      every path: Path { not leads(plan, course, path, start, route.width + 1) }
    }
}

pub spec fn is_whole_supply(plan: Plan, supply: Supply) -> Bool {
  supply.routes.size == plan.points.size and any course: Course {
    is_feeding_course(plan, supply.reservoirs, course) and are_widest(plan, course, supply.routes)
  }
}

// The search's widths say whether any path feeds `section`.
proof fn judges(plan: Plan, supply: Supply, section: Segment, needed: Int) {
  require section.from < plan.points.size and section.to < plan.points.size
  require needed > 0
    and (needed - 1) * 1000 < plan.ratio.units * section.thickness.units <= needed * 1000
  require is_whole_supply(plan, supply)
  claim (max(supply.routes[section.from].width, supply.routes[section.to].width) < needed)
    == every path: Path { not feeds(plan, path, section) }
}

// What limits the route from the section's better end is its narrowest.
proof fn limits(plan: Plan, supply: Supply, section: Segment, end: Int, narrowest: Size?) {
  require section.from < plan.points.size and section.to < plan.points.size
  require (end == section.from or end == section.to) and is_whole_supply(plan, supply)
  claim if supply.routes[end].width
        == max(supply.routes[section.from].width, supply.routes[section.to].width)
      and names(supply.reservoirs, supply.routes[end], narrowest) {
    is_narrowest(plan, narrowest, section)
  } by {
    prove every course: Course {
      if is_feeding_course(plan, supply.reservoirs, course)
          and are_widest(plan, course, supply.routes) {
        is_narrowest(plan, narrowest, section)
      }
    } by {
      limits_on_course(plan, supply.reservoirs, course, supply.routes, section, end, narrowest)
    }
  }
}

proof fn limits_on_course(
  plan: Plan,
  reservoirs: [Size?],
  course: Course,
  found: [Route],
  section: Segment,
  end: Int,
  narrowest: Size?,
) {
  require section.from < plan.points.size and section.to < plan.points.size
  require end == section.from or end == section.to
  require is_feeding_course(plan, reservoirs, course) and are_widest(plan, course, found)
  claim if found[end].width == max(found[section.from].width, found[section.to].width)
      and names(reservoirs, found[end], narrowest) {
    is_narrowest(plan, narrowest, section)
  }

  route = found[end]
  if route.width == max(found[section.from].width, found[section.to].width)
      and names(reservoirs, route, narrowest) {
    prove every path: Path {
      if leads(plan, course, path, end, route.width) and is_limited(plan, course, path, route) {
        is_narrowest(plan, narrowest, section)
      }
    } by {
      limits_along(plan, reservoirs, course, route, section, path, end, narrowest)
    }
  }
}

// Whether `narrowest` is the segment, or the reservoir, that `route` has as its narrowest.
spec fn names(reservoirs: [Size?], route: Route, narrowest: Size?) -> Bool {
  match route.narrowest {
    :segment(index) => narrowest == index
    :goal(point) => point < reservoirs.size and narrowest == reservoirs[point]
  }
}

proof fn limits_along(
  plan: Plan,
  reservoirs: [Size?],
  course: Course,
  route: Route,
  section: Segment,
  path: Path,
  end: Int,
  narrowest: Size?,
) {
  require is_feeding_course(plan, reservoirs, course) and names(reservoirs, route, narrowest)
  require end == section.from or end == section.to
  require leads(plan, course, path, end, route.width) and is_limited(plan, course, path, route)
  require not has_supply(plan, section, route.width + 1)
  claim is_narrowest(plan, narrowest, section)

  if route.narrowest is :segment(index) {
    segment = plan.segments[index]
    prove every onward: Path {
      leads(plan, course, onward, segment.from, route.width + 1)
          == supplies(plan, onward, segment.from, route.width + 1)
        and leads(plan, course, onward, segment.to, route.width + 1)
          == supplies(plan, onward, segment.to, route.width + 1)
    }
  }
}
