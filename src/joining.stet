// Where a vent can be joined to a cup. Its rod mustn't descend, or no air would leave by it. And it
// carries metal, which mustn't change what's unfilled or what spills.
import ./escape { is_open_in_pour }
import ./filling { metal_levels }
import ./plan { Plan }
import ./routes { Course, Passage, open_if, widest }

// For each point, whether a vent from there can be joined to `cup`.
pub fn joinable_points(plan: Plan, cup: Size) -> List<Bool> {
  require cup < plan.points.size and plan.points[cup].opening == :cup

  heights = plan.heights(plan.pour)
  levels = metal_levels(plan)
  level = levels[cup] else panic("a cup has metal")

  // From a joined vent, the cup's metal would get to all that it can without rising above its
  // level.
  passages = plan.segments.map(segment => {
    width = open_if(plan.top(segment) <= level)
    Passage { forward: width, backward: width }
  })

  goals = upset_points(plan, levels, level).map(is_upset => open_if(is_upset))
  ways_to_harm = widest(plan, Course { goals, passages })
  List.filled_by(plan.points.size, point => {
    heights[point] <= heights[cup] and not ways_to_harm[point].exists()
  })
}

// For each point, whether metal that came there at `level` would change what's unfilled or spills.
// Where it meets metal at another level, the lower of their two cups spills.
fn upset_points(plan: Plan, levels: [Int?], level: Int) -> List<Bool> {
  var is_in_part = List.filled(plan.points.size, false)
  for segment in plan.segments {
    if segment.role is not :rod and plan.top(segment) <= level {
      is_in_part[segment.from] = true
      is_in_part[segment.to] = true
    }
  }

  heights = plan.heights(plan.pour)
  List.filled_by(plan.points.size, point => match levels[point] {
    some(own) => own != level
    none =>
      is_in_part[point] or (is_open_in_pour(plan.points[point].opening) and heights[point] < level)
  })
}
