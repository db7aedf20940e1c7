// What it means for a plan to grow by new channels, and come to no harm.
import ./feeding { is_cut_off }
import ./filling {
  brings_metal, fills, gets_metal, cup_height, is_covered, is_poured_from, is_unfilled, spills_at,
}
import ./head { lacks_head }
import ./joining { can_flood, can_join, has_level }
import ./plan { Plan, Segment, height_at }
import ./reach { is_in_reach }
import ./routes { Path, is_path }

part proofs/growth

// `after` has all of `before` as it was, and then only channels, none of which brings a new cup.
pub spec fn is_extended(before: Plan, after: Plan) -> Bool {
  after.points.size >= before.points.size
    and after.segments.size >= before.segments.size
    and (every index, point in before.points { after.points[index] == point })
    and (every index, segment in before.segments { after.segments[index] == segment })
    and (every point in before.points.size..after.points.size {
      after.points[point].opening != :cup
    })
    and (every index in before.segments.size..after.segments.size {
      after.segments[index].role is not :piece
    })
    and after.pour == before.pour
    and after.melt_out == before.melt_out
    and after.ratio == before.ratio
    and after.density == before.density
    and after.vent_thickness == before.vent_thickness
    and after.vents_to == before.vents_to
}

// Each new segment ends at a new point, or else is a rod to the cup that `vents_to` names. Each new
// point is such an end, so a joined vent adds none.
pub spec fn ends_as_told(before: Plan, after: Plan) -> Bool {
  (every index in before.segments.size..after.segments.size {
    segment = after.segments[index]
    segment.to >= before.points.size or (segment.role is :rod and before.vents_to == segment.to)
  })
    and every point in before.points.size..after.points.size {
      any index in before.segments.size..after.segments.size { after.segments[index].to == point }
    }
}

// `after` is `before` with new channels, and has just the same unfilled parts and spills. No part
// that was empty gets metal either, even if its side would leave it unfilled.
pub spec fn fills_alike(before: Plan, after: Plan) -> Bool {
  is_extended(before, after)
    and (every index, segment in after.segments {
      is_unfilled(after, segment) == (index < before.segments.size and is_unfilled(before, segment))
    })
    and (every segment in before.segments {
      segment.role is :rod or fills(after, segment) == fills(before, segment)
    })
    and every point in 0..after.points.size {
      spills_at(after, point) == (point < before.points.size and spills_at(before, point))
    }
}

pub spec fn is_supplied(plan: Plan, section: Segment) -> Bool {
  not is_cut_off(plan, section) and not lacks_head(plan, section)
}

// No section that was fed, with enough head, stops being so.
pub proof fn stays_supplied(before: Plan, after: Plan, section: Segment) {
  require is_extended(before, after) and before.segments.has(section)
  claim if is_supplied(before, section) { is_supplied(after, section) }

  prove every reservoir in before.segments {
    if is_in_reach(before, reservoir, section) { is_in_reach(after, reservoir, section) }
  } by {
    stays_in_reach(before, after, reservoir, section)
  }
}
