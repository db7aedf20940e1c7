// Gives a feeder to each section that's cut off or has too little head.
//
// A feeder is a dead end, so it opens no path and changes no level of metal. What the given plan
// can't do for a section, only a feeder that's in its reach can.
import ./channels { Channel, attach, is_harmless }
import ./feeding { cut_off, is_fed, thickness_needed, whole_supply }
import ./filling { are_metal_levels, is_full, metal_levels }
import ./growth { ends_as_told, fills_alike }
import ./head { check_head, has_head }
import ./plan { Plan, Vector, indexes }
import ./pools { Pools, Reservoir }
import ./standing { head_needed, reservoir_standing, standing_needed }
import ./steps { Space, lies_ahead, slanted_step, steps_to_rise, straight_step }

pub fn add_feeders(take plan: Plan) -> Plan {
  claim if succeeds {
    fills_alike(old plan, result) and ends_as_told(old plan, result)
  }

  claim if is_fed(old plan) and has_head(old plan) { succeeds and result == old plan }

  levels = metal_levels(plan)
  troubled = cut_off(plan, whole_supply(plan, levels)) + check_head(plan, levels).too_little
  found = feeders(plan, levels, troubled.sorted_by(index => turn(plan, index)))
  attach(plan, :feeder, found)
}

// The thickest section is taken first, then the one whose top is highest, then the first listed.
fn turn(plan: Plan, index: Size) -> (Int, Int, Int) {
  section = plan.segments[index]
  (-section.thickness.units, -plan.top(section), index)
}

// The sections come thickest first, so each can draw through all that those before it could,
// their feeders included.
fn feeders(plan: Plan, levels: [Int?], troubled: [Size]) -> List<Channel> {
  proved require are_metal_levels(plan, levels)
  claim every channel in result { is_harmless(plan, :feeder, channel) }
  claim result.size <= troubled.size

  point_steps = feeder_steps(plan)
  var closed = indexes(plan.segments.size).filter(index => is_full(plan.segments[index], levels))
  closed.sort_by_int(index => plan.segments[index].thickness.units)

  // These hold only the new feeders, since none of the plan's own reservoirs would do.
  var pools = Pools(plan.points.size)
  var space = Space(plan), found = List<Channel>()
  for index in troubled {
    section = plan.segments[index]
    thickness = thickness_needed(plan, section)
    while closed.last() is some(next) and plan.segments[next].thickness >= thickness {
      pools.join(plan.segments[next])
      _ = closed.pop()
    }

    if pools.best_at_ends(section) is some(best)
        and best.standing >= standing_needed(plan, section) {
      continue
    }

    from = plan.top_end(section)
    step = point_steps[from]
    least = steps_to_rise(head_needed(section), step, plan.pour)
    end = space.first_free(plan.points[from].position, step, least)
    top = end.height(plan.pour)
    if levels[from] is some(level) and top <= level {
      space.occupy(end)
      standing = reservoir_standing(plan.points[from].opening == :cup, top)
      pools.add(from, Reservoir { index: plan.segments.size + found.size, standing, top })
      found.push(Channel { from, end: :new_point(end), thickness })
    }
  }

  found
}

// For each point, the step of a feeder there. It slants if a segment leaves the point straight up.
fn feeder_steps(plan: Plan) -> List<Vector> {
  straight = straight_step(plan.pour)
  var found = List.filled(plan.points.size, straight)
  for segment in plan.segments {
    for (near, far) in [(segment.from, segment.to), (segment.to, segment.from)] {
      if lies_ahead(plan.points[near].position, plan.points[far].position, straight) {
        found[near] = slanted_step(plan.pour)
      }
    }
  }

  found
}
