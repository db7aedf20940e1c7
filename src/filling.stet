// Where the metal gets to. It runs down and up again through any channel, but never above the cup.
import ./escape { is_open_in_pour }
import ./plan { Plan, Segment, height_at, indexes, is_ascending }
import ./routes { Course, Passage, Path, Route, end_of, is_path, leads, open_if, widest }

pub spec fn is_cup(plan: Plan, point: Int) -> Bool { plan.points[point].opening == :cup }

// Whether some cup is at least as high as `height`.
pub spec fn is_within_head(plan: Plan, height: Int) -> Bool {
  any cup in 0..plan.points.size {
    is_cup(plan, cup) and height_at(plan, plan.pour, cup) >= height
  }
}

// A path from `start` back to a cup, which is nowhere above that cup.
pub spec fn brings_metal(plan: Plan, path: Path, start: Int) -> Bool {
  is_path(plan, path)
    and path.points[0] == start
    and is_cup(plan, end_of(path))
    and every point in path.points { height_at(plan, plan.pour, point) <= head_of(plan, path) }
}

// The height of the cup that `path` leads back to.
pub spec fn head_of(plan: Plan, path: Path) -> Int { height_at(plan, plan.pour, end_of(path)) }

pub spec fn gets_metal(plan: Plan, point: Int) -> Bool {
  any path: Path { brings_metal(plan, path, point) }
}

// A segment is straight, so it's full if metal gets to both of its ends.
pub spec fn fills(plan: Plan, segment: Segment) -> Bool {
  gets_metal(plan, segment.from) and gets_metal(plan, segment.to)
}

// Metal gets to an opening that's below the cup that it came from, so it runs out there.
pub spec fn spills_at(plan: Plan, point: Int) -> Bool {
  plan.points[point].opening is some(:cup | :vent) and any path: Path {
    brings_metal(plan, path, point) and height_at(plan, plan.pour, point) < head_of(plan, path)
  }
}

pub spec fn is_unfilled(plan: Plan, segment: Segment) -> Bool {
  segment.role is not :rod and not fills(plan, segment)
}

pub spec fn is_filled(plan: Plan) -> Bool {
  every segment in plan.segments { segment.role is :rod or fills(plan, segment) }
}

pub spec fn holds_metal(plan: Plan) -> Bool {
  every point in 0..plan.points.size { not spills_at(plan, point) }
}

// The height of the highest cup.
pub fn metal_level(plan: Plan) -> Int {
  claim is_within_head(plan, result) and not is_within_head(plan, result + 1)

  var level = Int.min_value()
  for point, height in plan.heights(plan.pour) {
    if plan.points[point].opening == :cup { level = max(level, height) }
  }

  level
}

pub fn metal_routes(plan: Plan) -> List<Route> {
  claim result.size == plan.points.size
  claim every start, route in result { route.exists() == gets_metal(plan, start) }

  level = metal_level(plan)
  heights = plan.heights(plan.pour)
  passages = plan.segments.map(segment => {
    width = open_if(heights[segment.from] <= level and heights[segment.to] <= level)
    Passage { forward: width, backward: width }
  })

  course = Course { goals: plan.points.map(point => open_if(point.opening == :cup)), passages }

  prove every start in 0..plan.points.size {
    every path: Path {
      leads(plan, course, path, start, 1) == brings_metal(plan, path, start)
    }
  }

  widest(plan, course)
}

pub fn is_full(segment: Segment, metal: [Route]) -> Bool {
  metal[segment.from].exists() and metal[segment.to].exists()
}

// The segments that have to fill and don't. A rod may stay empty, as the top of a tall vent does.
pub fn unfilled(plan: Plan, metal: [Route]) -> List<Size> {
  proved require are_metal_routes(plan, metal)
  claim result.is_empty() == is_filled(plan)
  claim every index in result { index < plan.segments.size }
  claim every index, segment in plan.segments { result.has(index) == is_unfilled(plan, segment) }

  claim is_ascending(result)
  claim result.size == plan.segments.count(segment => is_unfilled(plan, segment))

  indexes(plan.segments.size).filter(index => {
    plan.segments[index].role is not :rod and not is_full(plan.segments[index], metal)
  })
}

// The points where metal runs out of the mold.
pub fn spills(plan: Plan, metal: [Route]) -> List<Size> {
  proved require are_metal_routes(plan, metal)
  claim result.is_empty() == holds_metal(plan)
  claim every point in result { point < plan.points.size }
  claim every point in 0..plan.points.size { result.has(point) == spills_at(plan, point) }
  claim is_ascending(result)
  claim result.size == range_list(0, plan.points.size).count(point => spills_at(plan, point))

  level = metal_level(plan)
  heights = plan.heights(plan.pour)
  indexes(plan.points.size).filter(point => {
    metal[point].exists() and is_open_in_pour(plan.points[point].opening) and heights[point] < level
  })
}

pub spec fn are_metal_routes(plan: Plan, metal: [Route]) -> Bool {
  metal.size == plan.points.size
    and every point, route in metal { route.exists() == gets_metal(plan, point) }
}
