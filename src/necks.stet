// Which segment is to blame for a section that's cut off. It's the neck of the section's thickest
// path to a reservoir that's high enough for it, since thickening the way to a lower one is no
// cure.
import ./feeding {
  Supply, can_feed, carries, has_supply, is_cut_off, is_narrowest, is_reservoir_at, narrows_supply,
  supplies,
}
import ./filling { are_metal_levels, fills }
import ./junctions { Junctions, either_draws, is_neck_for, is_neck_of, supply_heights }
import ./plan { Plan, Segment, indexes }
import ./reach { are_linked, is_within, links }
import ./routes { Path, end_of }
import ./standing { is_at_cup, is_high_enough, no_reservoir, standing_needed, standing_of }

part proofs/necks

// Whether a path from `segment` leads to a reservoir that's high enough for `section`, and neither
// narrows below `width`.
pub spec fn has_high_supply(plan: Plan, segment: Segment, width: Int, section: Segment) -> Bool {
  any reservoir in plan.segments {
    is_within(plan, reservoir, segment, width) and is_high_enough(plan, reservoir, section)
  }
}

// A path that's as thick as the neck leads to it from the section. The neck is a reservoir that's
// high enough, or has a thicker path to one. The section has no such path.
pub spec fn holds_back(plan: Plan, neck: Segment, section: Segment) -> Bool {
  width = neck.thickness.units
  fills(plan, neck)
    and (are_linked(plan, width, section.from, neck.from)
      or are_linked(plan, width, section.to, neck.from))
    and (is_high_enough(plan, neck, section) or has_high_supply(plan, neck, width + 1, section))
    and not has_high_supply(plan, section, width + 1, section)
}

// No neck is blamed only if no path of metal leads to a reservoir at all.
pub spec fn is_to_blame(plan: Plan, neck: Size?, section: Segment) -> Bool {
  if neck is some(index) {
    index < plan.segments.size and holds_back(plan, plan.segments[index], section)
  } else {
    not has_supply(plan, section, 1)
  }
}

// Nobody is sent to thicken a segment that's thick enough already, or told that a section is in its
// own way when it draws its metal from elsewhere.
pub proof fn blame_is_fair(plan: Plan, neck: Segment, section: Segment) {
  require plan.segments.has(neck) and plan.segments.has(section)
  require holds_back(plan, neck, section) and is_cut_off(plan, section)
  claim not can_feed(plan, neck, section)
  claim if neck == section { is_at_cup(plan, section) }

  has_neck_supply(plan, neck, section)
}

// The neck to blame for each of `sections`.
pub fn find_necks(plan: Plan, levels: [Int?], supply: Supply, sections: [Size]) -> List<Size?> {
  proved require are_metal_levels(plan, levels)
  proved require every index in sections {
    index < plan.segments.size
      and is_narrowest(plan, supply.narrowest(plan.segments[index]), plan.segments[index])
  }

  claim result.size == sections.size
  claim every at, index in sections { is_to_blame(plan, result[at], plan.segments[index]) }

  if sections.is_empty() { return [] }

  // The neck of the thickest path to any reservoir is kept if it leads to one that's high enough.
  heights = supply_heights(plan, levels)
  wanted = sections.map(index => standing_needed(plan, plan.segments[index]))
  var necks = sections.map(index => supply.narrowest(plan.segments[index]))
  var misled =
    indexes(sections.size).filter(at => necks[at] is some(neck) and heights[neck] < wanted[at])
  prove every at, index in sections { is_wanted(plan, plan.segments[index], wanted[at]) }
  prove every at, index in sections {
    if not misled.has(at) { is_to_blame(plan, necks[at], plan.segments[index]) }
  } by {
    if necks[at] is some(neck) {
      narrowest_holds_back(plan, neck, plan.segments[index], wanted[at])
    }
  }

  if misled.is_empty() { return necks }

  misled.sort_by_int(at => wanted[at])
  var pools = Junctions(plan, levels, heights)
  spec var asked = no_reservoir
  for turn, at in misled {
    invariant every later in misled[turn..] { asked <= wanted[later] }
    invariant every other, index in sections {
      misled[turn..].has(other) or is_to_blame(plan, necks[other], plan.segments[index])
    }

    section = plan.segments[sections[at]]
    proof junctions.stay_ready(plan, pools, asked, wanted[at])
    spec asked = wanted[at]
    neck = pools.neck(plan, section, wanted[at]) else panic("a section with a neck has metal")
    proof neck_holds_back(plan, plan.segments[neck], section, wanted[at])
    necks[at] = neck
  }

  necks
}
