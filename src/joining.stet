// Where a vent can be joined to a cup. Its rod mustn't descend, or no air would leave by it. And it
// carries metal, which mustn't change what's unfilled or what spills.
import ./escape { is_open_in_pour }
import ./filling {
  are_metal_levels, brings_metal, gets_metal, cup_height, is_poured_from, metal_levels,
}
import ./plan { Plan, Segment, height_at, top_of }
import ./routes { Course, Passage, Path, end_of, is_path, leads, open_if, widest }

part proofs/joining

// Whether the highest cup whose metal gets to `point` is at the height `level`.
pub spec fn has_level(plan: Plan, point: Int, level: Int) -> Bool {
  is_poured_from(plan, point, level) and every path: Path {
    if brings_metal(plan, path, point) { cup_height(plan, path) <= level }
  }
}

// Whether metal that came to `point` at `level` would change what's unfilled or what spills. Where
// it meets metal at another level, the lower of their two cups spills.
pub spec fn is_upset(plan: Plan, point: Int, level: Int) -> Bool {
  if gets_metal(plan, point) { return not has_level(plan, point, level) }

  (plan.points[point].opening is some(:cup | :vent) and height_at(plan, plan.pour, point) < level)
    or any segment in plan.segments { is_part_under(plan, segment, point, level) }
}

// Whether `segment` ends at `point`, has to fill, and is nowhere above `level`.
pub spec fn is_part_under(plan: Plan, segment: Segment, point: Int, level: Int) -> Bool {
  segment.role is not :rod
    and (segment.from == point or segment.to == point)
    and top_of(plan, segment) <= level
}

// A path from `start` that's nowhere above `level`.
pub spec fn stays_under(plan: Plan, path: Path, start: Int, level: Int) -> Bool {
  is_path(plan, path)
    and path.points[0] == start
    and every point in path.points { height_at(plan, plan.pour, point) <= level }
}

// Metal at `level` can be let in at `start`, and upsets no point that it gets to.
pub spec fn can_flood(plan: Plan, start: Int, level: Int) -> Bool {
  0 <= start < plan.points.size
    and height_at(plan, plan.pour, start) <= level
    and every path: Path {
      if stays_under(plan, path, start, level) { not is_upset(plan, end_of(path), level) }
    }
}

pub spec fn can_join(plan: Plan, from: Int, cup: Int) -> Bool {
  (any level: Int { has_level(plan, cup, level) and can_flood(plan, from, level) })
    and height_at(plan, plan.pour, from) <= height_at(plan, plan.pour, cup)
}

// For each point, whether a vent from there can be joined to `cup`.
pub fn joinable_points(plan: Plan, cup: Size) -> List<Bool> {
  require cup < plan.points.size and plan.points[cup].opening == :cup
  claim result.size == plan.points.size
  claim every point, is_joinable in result { is_joinable == can_join(plan, point, cup) }

  heights = plan.heights(plan.pour)
  levels = metal_levels(plan)
  level = levels[cup] else panic("a cup has metal")

  // From a joined vent, the cup's metal would get to all that it can without rising above its
  // level.
  passages = plan.segments.map(segment => {
    width = open_if(plan.top(segment) <= level)
    Passage { forward: width, backward: width }
  })

  goals = upset_points(plan, levels, level).map(found => open_if(found))
  course = Course { goals, passages }
  prove every start in 0..plan.points.size {
    if heights[start] <= level {
      can_flood(plan, start, level) == not any path: Path { leads(plan, course, path, start, 1) }
    }
  } by {
    finds_harm(plan, course, start, level)
  }

  ways_to_harm = widest(plan, course)
  List.filled_by(plan.points.size, point => {
    heights[point] <= heights[cup] and not ways_to_harm[point].exists()
  })
}

fn upset_points(plan: Plan, levels: [Int?], level: Int) -> List<Bool> {
  proved require are_metal_levels(plan, levels)
  claim result.size == plan.points.size
  claim every point, found in result { found == is_upset(plan, point, level) }

  var is_in_part = List.filled(plan.points.size, false)
  for at, segment in plan.segments {
    invariant every point, found in is_in_part {
      found == any done in plan.segments[..at] { is_part_under(plan, done, point, level) }
    }

    if segment.role is not :rod and plan.top(segment) <= level {
      is_in_part[segment.from] = true
      is_in_part[segment.to] = true
    }
  }

  heights = plan.heights(plan.pour)
  List.filled_by(plan.points.size, point => match levels[point] {
    some(own) => own != level
    none =>
      is_in_part[point] or (is_open_in_pour(plan.points[point].opening) and heights[point] < level)
  })
}
