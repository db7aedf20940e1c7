// Which sections of the piece can draw molten metal as they freeze. Thinner segments freeze first,
// so a section is cut off if every path to a reservoir has a segment that's too thin for it.
import ./filling { are_metal_levels, fills, is_cup, is_full }
import ./plan { Amount, Plan, Segment, indexes, is_ascending }
import ./routes {
  Course, Passage, Path, Route, end_of, is_limited, is_path, leads, narrows_to, widest,
}

part proofs/feeding

pub spec fn is_reservoir_at(plan: Plan, segment: Segment, point: Int) -> Bool {
  (segment.from == point or segment.to == point)
    and (segment.role is :reservoir or is_cup(plan, segment.from) or is_cup(plan, segment.to))
}

// Whether `segment` is full of metal, and at least the foundry's ratio times as thick as `section`.
pub spec fn can_feed(plan: Plan, segment: Segment, section: Segment) -> Bool {
  fills(plan, segment)
    and segment.thickness.units * 1000 >= plan.ratio.units * section.thickness.units
}

// A path from an end of `section` to a reservoir, where neither narrows below the foundry's ratio.
pub spec fn feeds(plan: Plan, path: Path, section: Segment) -> Bool {
  is_path(plan, path)
    and (path.points[0] == section.from or path.points[0] == section.to)
    and (every index in path.segments { can_feed(plan, plan.segments[index], section) })
    and any reservoir in plan.segments {
      is_reservoir_at(plan, reservoir, end_of(path)) and can_feed(plan, reservoir, section)
    }
}

pub spec fn is_cut_off(plan: Plan, section: Segment) -> Bool {
  section.role is :piece and every path: Path { not feeds(plan, path, section) }
}

pub spec fn is_fed(plan: Plan) -> Bool {
  every section in plan.segments { not is_cut_off(plan, section) }
}

// Whether `segment` is full of metal, and at least `width` thick, in an Amount's units.
pub spec fn carries(plan: Plan, segment: Segment, width: Int) -> Bool {
  fills(plan, segment) and segment.thickness.units >= width
}

// A path from `start` to a reservoir, where neither narrows below `width`.
pub spec fn supplies(plan: Plan, path: Path, start: Int, width: Int) -> Bool {
  is_path(plan, path)
    and path.points[0] == start
    and (every index in path.segments { carries(plan, plan.segments[index], width) })
    and any reservoir in plan.segments {
      is_reservoir_at(plan, reservoir, end_of(path)) and carries(plan, reservoir, width)
    }
}

// Whether either end of `segment` has such a path.
pub spec fn has_supply(plan: Plan, segment: Segment, width: Int) -> Bool {
  any path: Path {
    supplies(plan, path, segment.from, width) or supplies(plan, path, segment.to, width)
  }
}

// The section has a path as thick as the segment `narrowest`, and none that's thicker. That segment
// is the path's reservoir, or else is on it and has a thicker supply of its own.
pub spec fn narrows_supply(plan: Plan, narrowest: Int, section: Segment) -> Bool {
  if not 0 <= narrowest < plan.segments.size { return false }

  segment = plan.segments[narrowest]
  width = segment.thickness.units
  not has_supply(plan, section, width + 1) and any path: Path {
    (supplies(plan, path, section.from, width) or supplies(plan, path, section.to, width))
      and ((is_reservoir_at(plan, segment, end_of(path)) and fills(plan, segment))
        or (path.segments.has(narrowest) and has_supply(plan, segment, width + 1)))
  }
}

// There's none only if no path of metal leads to a reservoir at all.
pub spec fn is_narrowest(plan: Plan, narrowest: Size?, section: Segment) -> Bool {
  if narrowest is some(index) {
    narrows_supply(plan, index, section)
  } else {
    not has_supply(plan, section, 1)
  }
}

// The least thickness that can feed `section`.
pub fn thickness_needed(plan: Plan, section: Segment) -> Amount {
  claim (result.units - 1) * 1000
    < plan.ratio.units * section.thickness.units
    <= result.units * 1000
  claim result > 0

  Amount.units((plan.ratio.units * section.thickness.units).ceil_div(1000))
}

// The thickest path of metal from each point to one of a list of reservoirs.
pub data Supply {
  reservoirs: List<Size?>,  // For each point, the thickest of them that's full and ends there.
  routes: List<Route>,      // For each point. Their widths are in an Amount's units.
}

// The supply from any of the plan's reservoirs, however low it stands.
pub fn whole_supply(plan: Plan, levels: [Int?]) -> Supply {
  proved require are_metal_levels(plan, levels)
  claim is_whole_supply(plan, result)
  claim every section in plan.segments { is_narrowest(plan, result.narrowest(section), section) }

  supply = supply_from(plan, levels, plan.reservoirs())
  prove every section in plan.segments {
    is_narrowest(plan, supply.narrowest(section), section)
  } by {
    limits(plan, supply, section, section.from, supply.narrowest(section))
    limits(plan, supply, section, section.to, supply.narrowest(section))
  }

  supply
}

// `sources` are the indexes of reservoirs. Of two that are equally thick, the earlier is taken.
pub fn supply_from(plan: Plan, levels: [Int?], sources: [Size]) -> Supply {
  claim if are_metal_levels(plan, levels) and are_all_reservoirs(plan, sources) {
    is_whole_supply(plan, result)
  }

  reservoirs = thickest_reservoirs(plan, levels, sources)
  course = course_to(plan, levels, reservoirs)
  routes = widest(plan, course)
  Supply { reservoirs, routes }
}

// The sections whose supply is too thin for them.
pub fn cut_off(plan: Plan, supply: Supply) -> List<Size> {
  proved require is_whole_supply(plan, supply)
  claim result.is_empty() == is_fed(plan)
  claim every index, section in plan.segments { result.has(index) == is_cut_off(plan, section) }
  claim every index in result { index < plan.segments.size }
  claim is_ascending(result)
  claim result.size == plan.segments.count(section => is_cut_off(plan, section))

  prove every section in plan.segments {
    (max(supply.routes[section.from].width, supply.routes[section.to].width)
        < thickness_needed(plan, section).units)
      == every path: Path { not feeds(plan, path, section) }
  } by {
    judges(plan, supply, section, thickness_needed(plan, section).units)
  }

  sections = indexes(plan.segments.size).filter(index => {
    section = plan.segments[index]
    section.role is :piece
      and better_route(section, supply.routes).width < thickness_needed(plan, section).units
  })

  prove every index, section in plan.segments { sections.has(index) == is_cut_off(plan, section) }
  sections
}

// A section can be fed from either end. A tie goes to the point that's listed first, so that it
// doesn't matter which way round the section is written.
fn better_route(section: Segment, found: [Route]) -> Route {
  first = found[min(section.from, section.to)]
  second = found[max(section.from, section.to)]
  if first.width >= second.width { first } else { second }
}

// The thinnest segment on the section's thickest path to any reservoir, or none if no path of metal
// leads to one. That reservoir may be too low, so this isn't always the section's neck.
pub fn Supply.narrowest(self, section: Segment) -> Size? {
  match better_route(section, @routes).narrowest {
    :segment(index) => index
    :goal(point) => @reservoirs[point]
  }
}

fn course_to(plan: Plan, levels: [Int?], reservoirs: [Size?]) -> Course {
  Course {
    goals: reservoirs.map(found => if found is some(index) {
      width_of(plan.segments[index])
    } else {
      0
    }),
    passages: plan.segments.map(segment => {
      width = if is_full(segment, levels) { width_of(segment) } else { 0 }
      Passage { forward: width, backward: width }
    }),
  }
}

fn width_of(segment: Segment) -> Size { segment.thickness.units }

fn thickest_reservoirs(plan: Plan, levels: [Int?], sources: [Size]) -> List<Size?> {
  claim result.size == plan.points.size
  claim if are_metal_levels(plan, levels) and are_all_reservoirs(plan, sources) {
    are_thickest(plan, result, range_list(0, plan.segments.size))
  }

  var thickest = List<Size?>.filled(plan.points.size, none)
  for at, index in sources {
    invariant if are_metal_levels(plan, levels) and are_all_reservoirs(plan, sources) {
      are_thickest(plan, thickest, sources[..at])
    }

    segment = plan.segments[index]
    if is_full(segment, levels) {
      thickest[segment.from] = thicker(plan, thickest[segment.from], index)
      thickest[segment.to] = thicker(plan, thickest[segment.to], index)
    }
  }

  thickest
}

fn thicker(plan: Plan, best: Size?, index: Size) -> Size {
  if best is some(other) and plan.segments[other].thickness >= plan.segments[index].thickness {
    other
  } else {
    index
  }
}
