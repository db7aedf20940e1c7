// Where the metal gets to. It runs down and up again through any channel, but never above the cup
// that it was poured into.
import ./escape { is_open_in_pour }
import ./plan { Plan, Segment, height, height_at, indexes, is_ascending, rises_by }
import ./routes { Course, Passage, Path, Route, end_of, is_path, leads, open_if, widest }

part proofs/filling

pub spec fn is_cup(plan: Plan, point: Int) -> Bool { plan.points[point].opening == :cup }

// A path from `start` back to a cup, which is nowhere above that cup.
pub spec fn brings_metal(plan: Plan, path: Path, start: Int) -> Bool {
  is_path(plan, path)
    and path.points[0] == start
    and is_cup(plan, end_of(path))
    and every point in path.points { height_at(plan, plan.pour, point) <= cup_height(plan, path) }
}

// The height of the cup that `path` leads back to.
pub spec fn cup_height(plan: Plan, path: Path) -> Int { height_at(plan, plan.pour, end_of(path)) }

pub spec fn gets_metal(plan: Plan, point: Int) -> Bool {
  any path: Path { brings_metal(plan, path, point) }
}

// A segment is straight, so it's full if metal gets to both of its ends.
pub spec fn fills(plan: Plan, segment: Segment) -> Bool {
  gets_metal(plan, segment.from) and gets_metal(plan, segment.to)
}

// Metal gets to an opening that's below the cup that it came from, so it runs out there.
pub spec fn spills_at(plan: Plan, point: Int) -> Bool {
  plan.points[point].opening is some(:cup | :vent) and any path: Path {
    brings_metal(plan, path, point) and height_at(plan, plan.pour, point) < cup_height(plan, path)
  }
}

// Whether the point midway between the ends of `section` lies at least half its thickness below
// `level`. Both are doubled, and then squared, since heights are multiplied by the length of `up`.
pub spec fn lies_under(plan: Plan, section: Segment, level: Int) -> Bool {
  depth =
    2 * level - height_at(plan, plan.pour, section.from) - height_at(plan, plan.pour, section.to)
  (x, y, z) = (plan.pour.x.units, plan.pour.y.units, plan.pour.z.units)
  thickness = section.thickness.units
  depth >= 0 and depth * depth >= thickness * thickness * (x * x + y * y + z * z)
}

// Metal gets to both ends of `section` from a cup that's high enough to cover its side.
pub spec fn is_covered(plan: Plan, section: Segment) -> Bool {
  any level: Int {
    is_poured_from(plan, section.from, level)
      and is_poured_from(plan, section.to, level)
      and lies_under(plan, section, level)
  }
}

pub spec fn is_unfilled(plan: Plan, segment: Segment) -> Bool {
  (segment.role is not :rod and not fills(plan, segment))
    or (segment.role is :piece and not is_covered(plan, segment))
}

pub spec fn is_filled(plan: Plan) -> Bool {
  every segment in plan.segments { not is_unfilled(plan, segment) }
}

pub spec fn holds_metal(plan: Plan) -> Bool {
  every point in 0..plan.points.size { not spills_at(plan, point) }
}

// For each point, the height of the highest cup whose metal gets there, or none if it stays empty.
pub spec fn are_metal_levels(plan: Plan, levels: [Int?]) -> Bool {
  levels.size == plan.points.size and every point, found in levels {
    if found is some(level) {
      is_poured_from(plan, point, level) and every path: Path {
        if brings_metal(plan, path, point) { cup_height(plan, path) <= level }
      }
    } else {
      not gets_metal(plan, point)
    }
  }
}

// Whether metal gets to `point` from a cup that's at the height `level`.
pub spec fn is_poured_from(plan: Plan, point: Int, level: Int) -> Bool {
  any path: Path {
    brings_metal(plan, path, point) and cup_height(plan, path) == level
  }
}

pub fn metal_levels(plan: Plan) -> List<Int?> {
  claim are_metal_levels(plan, result)

  heights = plan.heights(plan.pour)
  touching = plan.segments_by_point()
  var levels = List<Int?>.filled_by(plan.points.size, point => {
    if plan.points[point].opening == :cup { some(heights[point]) } else { none }
  })

  prove every point in 0..plan.points.size {
    if is_cup(plan, point) { is_poured_from(plan, point, heights[point]) }
  } by {
    cups_fill(plan, point)
  }

  // The highest cup is taken first, and spreads as far as it can, so nothing is flooded twice.
  var waiting = plan.cups().sorted_by(cup => heights[cup])
  while waiting.pop() is some(point) {
    invariant are_backed(plan, levels)
    invariant every other in 0..levels.size {
      has_spread(plan, levels, other) or waiting.has(other)
    }

    level = levels[point] else panic("a point that's waiting has metal")
    for at, index in touching[point] {
      invariant are_backed(plan, levels) and levels[point] == level
      invariant every done in touching[point][..at] { has_crossed(plan, levels, point, done) }
      invariant every other in 0..levels.size {
        other == point or has_spread(plan, levels, other) or waiting.has(other)
      }

      neighbor = plan.segments[index].other_end(point)
      if heights[neighbor] <= level and not is_at_least(levels[neighbor], level) {
        proof flows_on(plan, point, level, index, neighbor)
        levels[neighbor] = level
        waiting.push(neighbor)
      }
    }
  }

  prove every start in 0..levels.size {
    every path: Path {
      if brings_metal(plan, path, start) { stands_at(levels, start, cup_height(plan, path)) }
    }
  } by {
    none_is_higher(plan, levels, start)
  }

  levels
}

fn is_at_least(found: Int?, level: Int) -> Bool { found is some(own) and own >= level }

pub fn is_full(segment: Segment, levels: [Int?]) -> Bool {
  levels[segment.from] is not none and levels[segment.to] is not none
}

// For each point that gets metal, a short way back to a cup that sets its level.
pub fn metal_routes(plan: Plan, levels: [Int?]) -> List<Route> {
  proved require are_metal_levels(plan, levels)
  claim result.size == plan.points.size
  claim every start, route in result { route.exists() == gets_metal(plan, start) }

  heights = plan.heights(plan.pour)
  goals = List.filled_by(plan.points.size, point => {
    open_if(plan.points[point].opening == :cup and levels[point] == heights[point])
  })

  passages = plan.segments.map(segment => {
    width = open_if(is_full(segment, levels))
    Passage { forward: width, backward: width }
  })

  course = Course { goals, passages }
  prove every start in 0..plan.points.size {
    gets_metal(plan, start) == any path: Path { leads(plan, course, path, start, 1) }
  } by {
    routes_where_filled(plan, levels, course, start)
  }

  widest(plan, course)
}

// The segments that have to fill and don't.
pub fn unfilled(plan: Plan, levels: [Int?]) -> List<Size> {
  proved require are_metal_levels(plan, levels)
  claim result.is_empty() == is_filled(plan)
  claim every index in result { index < plan.segments.size }
  claim every index, segment in plan.segments { result.has(index) == is_unfilled(plan, segment) }

  claim is_ascending(result)
  claim result.size == plan.segments.count(segment => is_unfilled(plan, segment))

  indexes(plan.segments.size).filter(index => is_left_unfilled(plan, levels, plan.segments[index]))
}

// A rod may stay empty, as the top of a tall vent does. Only a section's side has to be covered.
fn is_left_unfilled(plan: Plan, levels: [Int?], segment: Segment) -> Bool {
  proved require are_metal_levels(plan, levels) and plan.segments.has(segment)
  claim result == is_unfilled(plan, segment)

  if segment.role is :rod { return false }

  (some(level), some(_)) = (levels[segment.from], levels[segment.to]) else return true
  proof highest_covers(plan, levels, segment, level)
  segment.role is :piece
    and not rises_by(twice_depth(plan, segment, level), segment.thickness, plan.pour)
}

// How far the point midway between a section's ends lies below `level`. Doubling keeps it whole.
pub fn twice_depth(plan: Plan, section: Segment, level: Int) -> Int {
  2 * level
    - height(plan.points[section.from].position, plan.pour)
    - height(plan.points[section.to].position, plan.pour)
}

// The points where metal runs out of the mold.
pub fn spills(plan: Plan, levels: [Int?]) -> List<Size> {
  proved require are_metal_levels(plan, levels)
  claim result.is_empty() == holds_metal(plan)
  claim every point in result { point < plan.points.size }
  claim every point in 0..plan.points.size { result.has(point) == spills_at(plan, point) }
  claim is_ascending(result)
  claim result.size == range_list(0, plan.points.size).count(point => spills_at(plan, point))

  heights = plan.heights(plan.pour)
  indexes(plan.points.size).filter(point => {
    is_open_in_pour(plan.points[point].opening)
      and levels[point] is some(level)
      and heights[point] < level
  })
}
