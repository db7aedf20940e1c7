// How air gets out of the mold during the pour, and how wax gets out during the melt-out.
import ./plan { Opening, Plan, height_at }
import ./pockets { ways_lead_up }
import ./routes { Course, Passage, Path, Route, end_of, is_path, leads, open_if, widest }

// A path from `start` to open air that never descends in the pouring position.
pub spec fn lets_air_out(plan: Plan, path: Path, start: Int) -> Bool {
  is_path(plan, path)
    and path.points[0] == start
    and plan.points[end_of(path)].opening is some(:cup | :vent)
    and every i in 0..path.segments.size {
      height_at(plan, plan.pour, path.points[i + 1]) >= height_at(plan, plan.pour, path.points[i])
    }
}

// A path from `start` to any opening that never rises in the melt-out position.
pub spec fn lets_wax_out(plan: Plan, path: Path, start: Int) -> Bool {
  is_path(plan, path)
    and path.points[0] == start
    and plan.points[end_of(path)].opening is not none
    and every i in 0..path.segments.size {
      height_at(plan, plan.melt_out, path.points[i + 1])
        <= height_at(plan, plan.melt_out, path.points[i])
    }
}

pub table is_open_in_pour(opening: Opening?) -> Bool {
  some(:cup) or some(:vent) => true
  some(:drain) or none      => false
}

pub fn air_routes(plan: Plan) -> List<Route> {
  claim result.size == plan.points.size
  claim every start, route in result {
    route.exists() == any path: Path { lets_air_out(plan, path, start) }
  }

  claim ways_lead_up(plan, plan.heights(plan.pour), result)

  exits = plan.points.map(point => open_if(is_open_in_pour(point.opening)))
  course = uphill(plan, plan.heights(plan.pour), exits)
  prove every start in 0..plan.points.size {
    every path: Path {
      leads(plan, course, path, start, 1) == lets_air_out(plan, path, start)
    }
  }

  widest(plan, course)
}

pub fn wax_routes(plan: Plan) -> List<Route> {
  claim result.size == plan.points.size
  claim every start, route in result {
    route.exists() == any path: Path { lets_wax_out(plan, path, start) }
  }

  claim ways_lead_up(plan, melt_out_depths(plan), result)

  exits = plan.points.map(point => open_if(point.opening is not none))
  course = uphill(plan, melt_out_depths(plan), exits)
  prove every start in 0..plan.points.size {
    every path: Path {
      leads(plan, course, path, start, 1) == lets_wax_out(plan, path, start)
    }
  }

  widest(plan, course)
}

// Wax moves toward greater depth just as air moves toward greater height.
pub fn melt_out_depths(plan: Plan) -> List<Int> {
  claim result.size == plan.points.size
  claim every point, depth in result { depth == -height_at(plan, plan.melt_out, point) }

  plan.heights(plan.melt_out).map(height => -height)
}

// A segment can be passed toward its higher end, or either way if it's level.
fn uphill(plan: Plan, heights: [Int], take exits: List<Size>) -> Course {
  passages = plan.segments.map(segment => Passage {
    forward: open_if(heights[segment.to] >= heights[segment.from]),
    backward: open_if(heights[segment.from] >= heights[segment.to]),
  })

  Course { goals: exits, passages }
}
