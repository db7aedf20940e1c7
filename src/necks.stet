// Which segment is to blame for a section that's cut off. It's the neck of the section's thickest
// path to a reservoir that's high enough for it, since thickening the way to a lower one is no
// cure.
import ./feeding { has_supply, is_reservoir_at }
import ./filling { fills }
import ./head { stands_above }
import ./plan { Plan, Segment }
import ./reach { are_linked, is_at_cup, is_within }

pub spec fn is_high_enough(plan: Plan, reservoir: Segment, section: Segment) -> Bool {
  is_reservoir_at(plan, reservoir, reservoir.from)
    and (is_at_cup(plan, reservoir) or stands_above(plan, reservoir, section))
}

// Whether a path from `segment` leads to a reservoir that's high enough for `section`, and neither
// narrows below `width`.
pub spec fn has_high_supply(plan: Plan, segment: Segment, width: Int, section: Segment) -> Bool {
  any reservoir in plan.segments {
    is_within(plan, reservoir, segment, width) and is_high_enough(plan, reservoir, section)
  }
}

// A path that's as thick as the neck leads to it from the section. The neck is a reservoir that's
// high enough, or has a thicker path to one. The section has no such path.
pub spec fn holds_back(plan: Plan, neck: Segment, section: Segment) -> Bool {
  width = neck.thickness.units
  fills(plan, neck)
    and (are_linked(plan, width, section.from, neck.from)
      or are_linked(plan, width, section.to, neck.from))
    and (is_high_enough(plan, neck, section) or has_high_supply(plan, neck, width + 1, section))
    and not has_high_supply(plan, section, width + 1, section)
}

// No neck is blamed only if no path of metal leads to a reservoir at all.
pub spec fn is_to_blame(plan: Plan, neck: Size?, section: Segment) -> Bool {
  if neck is some(index) {
    index < plan.segments.size and holds_back(plan, plan.segments[index], section)
  } else {
    not has_supply(plan, section, 1)
  }
}
