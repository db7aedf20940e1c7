// The invariant and lemmas for the proof of `trace_feeding`.
part of feeding

spec fn is_full_reservoir_at(plan: Plan, index: Int, point: Int) -> Bool {
  0 <= index < plan.segments.size
    and is_reservoir_at(plan, plan.segments[index], point)
    and fills(plan, plan.segments[index])
}

// Each point has the thickest of its full reservoirs among the first `count` segments.
spec fn are_thickest(plan: Plan, thickest: [Size?], count: Int) -> Bool {
  thickest.size == plan.points.size
    and (every point, found in thickest {
      if found is some(best) { is_full_reservoir_at(plan, best, point) }
    })
    and every point, found in thickest {
      every index in 0..count {
        if is_full_reservoir_at(plan, index, point) {
          found is some(best) and plan.segments[best].thickness >= plan.segments[index].thickness
        }
      }
    }
}

// The search's widths say whether any path feeds `section`.
proof fn judges(
  plan: Plan,
  reservoirs: [Size?],
  course: Course,
  found: [Route],
  section: Segment,
  needed: Int,
) {
  require section.from < plan.points.size and section.to < plan.points.size
  require needed > 0
    and (needed - 1) * 1000 < plan.ratio.units * section.thickness.units <= needed * 1000
  require routes.fits(plan, course) and found.size == plan.points.size
  require are_thickest(plan, reservoirs, plan.segments.size)
  require every point, reservoir in reservoirs {
    course.goals[point]
      == if reservoir is some(index) { plan.segments[index].thickness.units } else { 0 }
  }

  require every index, segment in plan.segments {
    width = if fills(plan, segment) { segment.thickness.units } else { 0 }
    course.passages[index].forward == width and course.passages[index].backward == width
  }

  require every start, route in found {
    any path: Path { leads(plan, course, path, start, route.width) }
  }

  require every start, route in found {
    every path: Path { not leads(plan, course, path, start, route.width + 1) }
  }

  claim (max(found[section.from].width, found[section.to].width) < needed)
    == every path: Path { not feeds(plan, path, section) }
}
