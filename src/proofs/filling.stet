// The invariants and lemmas for the proofs of `metal_levels`, `metal_routes` and `unfilled`.
part of filling

spec fn stands_at(levels: [Int?], point: Int, least: Int) -> Bool {
  levels[point] is some(level) and level >= least
}

// Each level has a cup and a path to show for it, and each cup is full.
spec fn are_backed(plan: Plan, levels: [Int?]) -> Bool {
  levels.size == plan.points.size and every point, found in levels {
    (if found is some(level) { is_poured_from(plan, point, level) })
      and if is_cup(plan, point) { stands_at(levels, point, height_at(plan, plan.pour, point)) }
  }
}

// The metal at `point` has got to the other end of a segment, unless that's too high for it.
spec fn has_crossed(plan: Plan, levels: [Int?], point: Int, index: Int) -> Bool {
  segment = plan.segments[index]
  neighbor = if segment.from == point { segment.to } else { segment.from }
  if levels[point] is some(level) and height_at(plan, plan.pour, neighbor) <= level {
    stands_at(levels, neighbor, level)
  }
}

spec fn has_spread(plan: Plan, levels: [Int?], point: Int) -> Bool {
  every index, segment in plan.segments {
    if segment.from == point or segment.to == point { has_crossed(plan, levels, point, index) }
  }
}

pub proof fn cups_fill(plan: Plan, point: Int) {
  require 0 <= point < plan.points.size
  claim if is_cup(plan, point) {
    is_poured_from(plan, point, height_at(plan, plan.pour, point))
  }

  prove if is_cup(plan, point) {
    brings_metal(plan, Path { points: [point], segments: [] }, point)
  }
}

pub proof fn flows_on(plan: Plan, point: Int, level: Int, index: Int, neighbor: Int) {
  require 0 <= index < plan.segments.size and routes.joins(plan.segments[index], neighbor, point)
  require is_poured_from(plan, point, level) and height_at(plan, plan.pour, neighbor) <= level
  claim is_poured_from(plan, neighbor, level)

  prove every path: Path {
    if brings_metal(plan, path, point) and cup_height(plan, path) == level {
      is_poured_from(plan, neighbor, level)
    }
  } by {
    prove brings_metal(plan, routes.extended(path, index, neighbor), neighbor)
  }
}

// Once the metal has spread from every point, a cup's has got all the way along any path from it.
proof fn flows_along(plan: Plan, levels: [Int?], path: Path, at: Int) {
  require is_path(plan, path) and brings_metal(plan, path, path.points[0])
  require are_backed(plan, levels) and 0 <= at < path.points.size
  require every point in 0..levels.size { has_spread(plan, levels, point) }
  claim stands_at(levels, path.points[at], cup_height(plan, path))
  decreases path.points.size - at

  if at < path.segments.size { flows_along(plan, levels, path, at + 1) }
}

proof fn none_is_higher(plan: Plan, levels: [Int?], start: Int) {
  require are_backed(plan, levels) and 0 <= start < levels.size
  require every point in 0..levels.size { has_spread(plan, levels, point) }
  claim every path: Path {
    if brings_metal(plan, path, start) { stands_at(levels, start, cup_height(plan, path)) }
  } by {
    flows_along(plan, levels, path, 0)
  }
}

// The goals are the cups that no higher cup floods, and the passages are the segments that fill.
spec fn is_filling_course(plan: Plan, levels: [Int?], course: Course) -> Bool {
  routes.fits(plan, course)
    and are_metal_levels(plan, levels)
    and (every point, level in levels {
      (course.goals[point] > 0)
        == (is_cup(plan, point) and level is some(own) and own == height_at(plan, plan.pour, point))
    })
    and every index, segment in plan.segments {
      (course.passages[index].forward > 0) == fills(plan, segment)
        and (course.passages[index].backward > 0) == fills(plan, segment)
    }
}

// Metal that gets to the end of a path, and stands no lower than its cup, gets all the way along
// it.
proof fn floods(plan: Plan, path: Path, level: Int, at: Int) {
  require is_path(plan, path) and brings_metal(plan, path, path.points[0])
  require is_poured_from(plan, end_of(path), level) and level >= cup_height(plan, path)
  require 0 <= at < path.points.size
  claim is_poured_from(plan, path.points[at], level)
  decreases path.points.size - at

  if at < path.segments.size {
    floods(plan, path, level, at + 1)
    flows_on(plan, path.points[at + 1], level, path.segments[at], path.points[at])
  }
}

// The path from the cup that sets a point's level is full, and no higher cup floods that one.
proof fn highest_leads(plan: Plan, levels: [Int?], course: Course, path: Path, start: Int) {
  require is_filling_course(plan, levels, course) and brings_metal(plan, path, start)
  require levels[start] is some(level) and level == cup_height(plan, path)
  claim leads(plan, course, path, start, 1)

  cups_fill(plan, end_of(path))
  prove every at in 0..path.points.size { gets_metal(plan, path.points[at]) } by {
    floods(plan, path, cup_height(plan, path), at)
  }

  if levels[end_of(path)] is some(at_cup) { floods(plan, path, at_cup, 0) }
}

proof fn routes_where_filled(plan: Plan, levels: [Int?], course: Course, start: Int) {
  require is_filling_course(plan, levels, course) and 0 <= start < plan.points.size
  claim gets_metal(plan, start) == any path: Path { leads(plan, course, path, start, 1) }

  if levels[start] is some(level) {
    prove every path: Path {
      if brings_metal(plan, path, start) and cup_height(plan, path) == level {
        leads(plan, course, path, start, 1)
      }
    } by {
      highest_leads(plan, levels, course, path, start)
    }
  }
}

// Metal stands at one level all along a full segment.
proof fn is_level(plan: Plan, levels: [Int?], segment: Segment) {
  require are_metal_levels(plan, levels) and plan.segments.has(segment)
  claim if fills(plan, segment) { levels[segment.from] == levels[segment.to] }

  if plan.segments.find(segment) is some(index)
      and levels[segment.from] is some(first)
      and levels[segment.to] is some(second) {
    if first > second {
      flows_on(plan, segment.from, first, index, segment.to)
    } else {
      flows_on(plan, segment.to, second, index, segment.from)
    }
  }
}

// If the metal of the highest cup doesn't cover a section, none does.
proof fn highest_covers(plan: Plan, levels: [Int?], section: Segment, level: Int) {
  require are_metal_levels(plan, levels) and plan.segments.has(section)
  require fills(plan, section) and levels[section.from] == level
  claim is_covered(plan, section) == lies_under(plan, section, level)

  is_level(plan, levels, section)
}
