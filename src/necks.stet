// Which segment is to blame for a section that's cut off. It's the neck of the section's thickest
// path to a reservoir that's high enough for it, since thickening the way to a lower one is no
// cure.
//
// Where several such paths are equally thick, the one that the section's Supply takes is preferred.
// So its narrowest segment is tried first, and is the neck if a high enough reservoir lies beyond
// it. Only the sections that are left need a NeckSearch.
//
// Neither step can replace the other. A Supply knows nothing of head. A NeckSearch would find a
// true neck wherever there's one, but it breaks ties by the order of segments, and a Supply by that
// of points and by the length of paths, so some reports would blame another segment.
import ./feeding {
  Supply, can_feed, carries, has_supply, is_cut_off, is_narrowest, is_reservoir_at, narrows_supply,
  supplies,
}
import ./filling { are_metal_levels, fills }
import ./neck_search {
  NeckSearch, either_draws, has_standing_beyond, is_narrowest_to_standing, standings_beyond,
}
import ./plan { Plan, Segment, indexes }
import ./reach { are_linked, is_within, links }
import ./routes { Path, end_of }
import ./standing { is_at_cup, is_high_enough, no_reservoir, standing_needed, standing_of }

part proofs/necks

// Whether a path from `segment` leads to a reservoir that's high enough for `section`, and neither
// narrows below `width`.
pub spec fn has_high_supply(plan: Plan, segment: Segment, width: Int, section: Segment) -> Bool {
  any reservoir in plan.segments {
    is_within(plan, reservoir, segment, width) and is_high_enough(plan, reservoir, section)
  }
}

// A path that's as thick as the neck leads to it from the section. The neck is a reservoir that's
// high enough, or has a thicker path to one. The section has no such path.
pub spec fn is_neck(plan: Plan, neck: Segment, section: Segment) -> Bool {
  width = neck.thickness.units
  fills(plan, neck)
    and (are_linked(plan, width, section.from, neck.from)
      or are_linked(plan, width, section.to, neck.from))
    and (is_high_enough(plan, neck, section) or has_high_supply(plan, neck, width + 1, section))
    and not has_high_supply(plan, section, width + 1, section)
}

// No neck is blamed only if no path of metal leads to a reservoir at all.
pub spec fn is_to_blame(plan: Plan, neck: Size?, section: Segment) -> Bool {
  if neck is some(index) {
    index < plan.segments.size and is_neck(plan, plan.segments[index], section)
  } else {
    not has_supply(plan, section, 1)
  }
}

// Nobody is sent to thicken a segment that's thick enough already, or told that a section is in its
// own way when it draws its metal from elsewhere.
pub proof fn blame_is_fair(plan: Plan, neck: Segment, section: Segment) {
  require plan.segments.has(neck) and plan.segments.has(section)
  require is_neck(plan, neck, section) and is_cut_off(plan, section)
  claim not can_feed(plan, neck, section)
  claim if neck == section { is_at_cup(plan, section) }

  has_neck_supply(plan, neck, section)
}

// The neck to blame for each of `sections`.
pub fn find_necks(plan: Plan, levels: [Int?], supply: Supply, sections: [Size]) -> List<Size?> {
  proved require are_metal_levels(plan, levels)
  proved require every index in sections {
    index < plan.segments.size
      and is_narrowest(plan, supply.narrowest(plan.segments[index]), plan.segments[index])
  }

  claim result.size == sections.size
  claim every at, index in sections { is_to_blame(plan, result[at], plan.segments[index]) }

  if sections.is_empty() { return [] }

  beyond = standings_beyond(plan, levels)
  needed = sections.map(index => standing_needed(plan, plan.segments[index]))
  var necks = sections.map(index => supply.narrowest(plan.segments[index]))
  var left = indexes(sections.size)
    .filter(at => necks[at] is some(narrowest) and beyond[narrowest] < needed[at])
  prove every at, index in sections { is_standing_needed(plan, plan.segments[index], needed[at]) }
  prove every at, index in sections {
    if not left.has(at) { is_to_blame(plan, necks[at], plan.segments[index]) }
  } by {
    if necks[at] is some(narrowest) {
      narrowest_is_neck(plan, narrowest, plan.segments[index], needed[at])
    }
  }

  if left.is_empty() { return necks }

  // The search has to be asked for the lowest standing first.
  left.sort_by_int(at => needed[at])
  var search = NeckSearch(plan, levels, beyond)
  spec var asked = no_reservoir
  for turn, at in left {
    invariant every later in left[turn..] { asked <= needed[later] }
    invariant every other, index in sections {
      left[turn..].has(other) or is_to_blame(plan, necks[other], plan.segments[index])
    }

    section = plan.segments[sections[at]]
    proof neck_search.stay_ready(plan, search, asked, needed[at])
    spec asked = needed[at]
    neck = search.neck(plan, section, needed[at]) else panic("a section with a neck has metal")
    proof searched_is_neck(plan, plan.segments[neck], section, needed[at])
    necks[at] = neck
  }

  necks
}
