// Which segment is to blame for a section that's cut off. It's the neck of the section's thickest
// path to a reservoir that's high enough for it, since thickening the way to a lower one is no
// cure.
import ./feeding { Feeding, has_supply, is_cut_off, is_reservoir_at }
import ./filling { are_metal_levels, fills }
import ./head { lowest_top, stands_above }
import ./junctions { Junctions, supply_heights }
import ./plan { Plan, Segment, indexes }
import ./reach { are_linked, is_at_cup, is_within }

pub spec fn is_high_enough(plan: Plan, reservoir: Segment, section: Segment) -> Bool {
  is_reservoir_at(plan, reservoir, reservoir.from)
    and (is_at_cup(plan, reservoir) or stands_above(plan, reservoir, section))
}

// Whether a path from `segment` leads to a reservoir that's high enough for `section`, and neither
// narrows below `width`.
pub spec fn has_high_supply(plan: Plan, segment: Segment, width: Int, section: Segment) -> Bool {
  any reservoir in plan.segments {
    is_within(plan, reservoir, segment, width) and is_high_enough(plan, reservoir, section)
  }
}

// A path that's as thick as the neck leads to it from the section. The neck is a reservoir that's
// high enough, or has a thicker path to one. The section has no such path.
pub spec fn holds_back(plan: Plan, neck: Segment, section: Segment) -> Bool {
  width = neck.thickness.units
  fills(plan, neck)
    and (are_linked(plan, width, section.from, neck.from)
      or are_linked(plan, width, section.to, neck.from))
    and (is_high_enough(plan, neck, section) or has_high_supply(plan, neck, width + 1, section))
    and not has_high_supply(plan, section, width + 1, section)
}

// No neck is blamed only if no path of metal leads to a reservoir at all.
pub spec fn is_to_blame(plan: Plan, neck: Size?, section: Segment) -> Bool {
  if neck is some(index) {
    index < plan.segments.size and holds_back(plan, plan.segments[index], section)
  } else {
    not has_supply(plan, section, 1)
  }
}

// The neck to blame for each of `sections`.
pub fn find_necks(plan: Plan, levels: [Int?], supply: Feeding, sections: [Size]) -> List<Size?> {
  proved require are_metal_levels(plan, levels)

  if sections.is_empty() { return [] }

  // The neck on the way to any reservoir stands, if it leads to one that's high enough.
  heights = supply_heights(plan, levels)
  wanted = sections.map(index => lowest_top(plan, plan.segments[index]))
  var necks = sections.map(index => supply.narrowest(plan.segments[index]))
  var misled =
    indexes(sections.size).filter(at => necks[at] is some(neck) and heights[neck] < wanted[at])
  if misled.is_empty() { return necks }

  misled.sort_by_int(at => wanted[at])
  var junctions = Junctions(plan, levels, heights)
  for at in misled {
    necks[at] = junctions.neck(plan.segments[sections[at]], wanted[at])
      else panic("a section with a neck has metal")
  }

  necks
}
