// The lemmas about where a joined vent's metal gets to.
part of joining

// The goals are the points that would be upset, and the passages are the segments under the level.
proof fn finds_harm(plan: Plan, course: Course, start: Int, level: Int) {
  require routes.fits(plan, course) and 0 <= start < plan.points.size
  require height_at(plan, plan.pour, start) <= level
  require every point, goal in course.goals { (goal > 0) == is_upset(plan, point, level) }
  require every index, segment in plan.segments {
    (course.passages[index].forward > 0) == (top_of(plan, segment) <= level)
      and (course.passages[index].backward > 0) == (top_of(plan, segment) <= level)
  }

  claim can_flood(plan, start, level) == not any path: Path { leads(plan, course, path, start, 1) }

  prove every path: Path {
    if leads(plan, course, path, start, 1) { stays_under(plan, path, start, level) }
  } by {
    prove every at in 1..path.points.size {
      top_of(plan, plan.segments[path.segments[at - 1]]) <= level
        and height_at(plan, plan.pour, path.points[at]) <= level
    }
  }
}

pub proof fn is_not_upset(plan: Plan, point: Int) {
  claim every level: Int {
    if can_flood(plan, point, level) { not is_upset(plan, point, level) }
  } by {
    prove if can_flood(plan, point, level) {
      stays_under(plan, Path { points: [point], segments: [] }, point, level)
    }
  }
}

pub proof fn floods_on(plan: Plan, point: Int, level: Int, index: Int, neighbor: Int) {
  require 0 <= index < plan.segments.size and routes.joins(plan.segments[index], neighbor, point)
  require can_flood(plan, point, level) and height_at(plan, plan.pour, neighbor) <= level
  claim can_flood(plan, neighbor, level)

  prove every path: Path {
    if stays_under(plan, path, neighbor, level) { not is_upset(plan, end_of(path), level) }
  } by {
    prove stays_under(plan, routes.extended(path, index, point), point, level)
  }
}
