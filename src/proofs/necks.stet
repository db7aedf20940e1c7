// The lemmas for the proof of `find_necks`.
part of necks

// The reservoirs that are high enough for `section` are those that stand at `least` or higher.
spec fn is_standing_needed(plan: Plan, section: Segment, least: Int) -> Bool {
  plan.segments.has(section) and least > no_reservoir and every segment in plan.segments {
    is_high_enough(plan, segment, section) == (standing_of(plan, segment) >= least)
  }
}

proof fn draws_is_supply(plan: Plan, segment: Segment, width: Int, section: Segment, least: Int) {
  require is_standing_needed(plan, section, least)
  claim either_draws(plan, segment, width, least) == has_high_supply(plan, segment, width, section)

  prove every source in plan.segments {
    if is_high_enough(plan, source, section) {
      is_within(plan, source, segment, width)
        == (carries(plan, source, width)
          and (are_linked(plan, width, segment.from, source.from)
            or are_linked(plan, width, segment.to, source.from)))
    }
  } by {
    neck_search.within_is_drawn(plan, source, segment, width)
  }
}

proof fn searched_is_neck(plan: Plan, neck: Segment, section: Segment, least: Int) {
  require plan.segments.has(neck) and is_standing_needed(plan, section, least)
  require is_narrowest_to_standing(plan, neck, section, least)
  claim is_neck(plan, neck, section)

  draws_is_supply(plan, section, neck.thickness.units + 1, section, least)
}

// Each point of a path is linked from its start.
proof fn links_from_start(plan: Plan, width: Int, path: Path, start: Int) {
  require supplies(plan, path, start, width)
  claim every at in 0..path.points.size { are_linked(plan, width, start, path.points[at]) } by {
    reach.links_to_start(plan, width, path, at)
    reach.links_both_ways(plan, width, path.points[at], start)
  }
}

proof fn is_on_the_way(plan: Plan, index: Int, path: Path, start: Int) {
  require 0 <= index < plan.segments.size
  require supplies(plan, path, start, plan.segments[index].thickness.units)
  require path.segments.has(index)
    or (is_reservoir_at(plan, plan.segments[index], end_of(path))
      and fills(plan, plan.segments[index]))
  claim fills(plan, plan.segments[index])
  claim are_linked(plan, plan.segments[index].thickness.units, start, plan.segments[index].from)

  neck = plan.segments[index]
  width = neck.thickness.units
  links_from_start(plan, width, path, start)
  reach.links_ends(plan, width, neck)
  reach.links_through(plan, width, start, neck.to, neck.from)
}

proof fn narrowest_is_neck(plan: Plan, index: Int, section: Segment, least: Int) {
  require narrows_supply(plan, index, section) and is_standing_needed(plan, section, least)
  claim if has_standing_beyond(plan, plan.segments[index], least) {
    is_neck(plan, plan.segments[index], section)
  }

  neck = plan.segments[index]
  width = neck.thickness.units
  prove not has_high_supply(plan, section, width + 1, section)
  prove every path: Path {
    if path.segments.has(index)
        or (routes.is_path(plan, path)
          and is_reservoir_at(plan, neck, end_of(path))
          and fills(plan, neck)) {
      (if supplies(plan, path, section.from, width) {
        fills(plan, neck) and are_linked(plan, width, section.from, neck.from)
      })
        and if supplies(plan, path, section.to, width) {
          fills(plan, neck) and are_linked(plan, width, section.to, neck.from)
        }
    }
  } by {
    if supplies(plan, path, section.from, width) { is_on_the_way(plan, index, path, section.from) }
    if supplies(plan, path, section.to, width) { is_on_the_way(plan, index, path, section.to) }
  }
}

// The way to the neck, and the way on from it, make a path that's just as thick as it is.
proof fn has_neck_supply(plan: Plan, neck: Segment, section: Segment) {
  require plan.segments.has(neck) and plan.segments.has(section) and is_neck(plan, neck, section)
  claim has_high_supply(plan, section, neck.thickness.units, section)

  width = neck.thickness.units
  reach.links_ends(plan, width, neck)
  if is_high_enough(plan, neck, section) { neck_search.within_is_drawn(plan, neck, section, width) }
  prove every source in plan.segments {
    if is_high_enough(plan, source, section) and is_within(plan, source, neck, width + 1) {
      is_within(plan, source, section, width)
    }
  } by {
    prove is_within(plan, source, neck, width)
    reach.links_through(plan, width, neck.from, neck.to, source.from)
    reach.links_through(plan, width, section.from, neck.from, source.from)
    reach.links_through(plan, width, section.to, neck.from, source.from)
  }
}
