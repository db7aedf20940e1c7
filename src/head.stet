// Which sections have too little head. Once the sprue has frozen, nothing pushes metal uphill, so a
// reservoir that doesn't end at a cup has to stand above what it feeds.
import ./feeding
import ./filling { are_metal_levels }
import ./plan { Plan, Segment, indexes, is_ascending, top_of }
import ./reach { best_reservoirs, is_best_in_reach, is_in_reach }
import ./standing { is_at_cup, standing, standing_needed, stands_above }

part proofs/head

pub spec fn lacks_head(plan: Plan, section: Segment) -> Bool {
  section.role is :piece
    and max(section.from, section.to) < plan.points.size  // As it is for each of a plan's segments.
    and (any reservoir in plan.segments { is_in_reach(plan, reservoir, section) })
    and every reservoir in plan.segments {
      if is_in_reach(plan, reservoir, section) {
        not is_at_cup(plan, reservoir) and not stands_above(plan, reservoir, section)
      }
    }
}

pub spec fn has_head(plan: Plan) -> Bool {
  every section in plan.segments { not lacks_head(plan, section) }
}

// A section is never told both that it has no reservoir and that its reservoir is too low.
pub proof fn is_not_cut_off_too(plan: Plan, section: Segment) {
  require plan.segments.has(section) and lacks_head(plan, section)
  claim not feeding.is_cut_off(plan, section)
}

// No section slips between the two checks. One that passes both can draw on a reservoir that's at a
// cup, or whose top is higher than its own.
pub proof fn is_never_fed_uphill(plan: Plan, section: Segment) {
  require plan.segments.has(section) and section.role is :piece
  require not feeding.is_cut_off(plan, section) and not lacks_head(plan, section)
  claim any reservoir in plan.segments {
    is_in_reach(plan, reservoir, section)
      and (is_at_cup(plan, reservoir) or top_of(plan, reservoir) > top_of(plan, section))
  }
}

// A plan with no `reservoir` line never has too little head.
pub proof fn needs_a_declared_reservoir(plan: Plan) {
  require every segment in plan.segments { segment.role is not :reservoir }
  claim has_head(plan)
}

pub data Head {
  reservoirs: List<Size?>,  // For each segment, the best reservoir in its reach.
  too_little: List<Size>,   // Segments.
}

pub fn check_head(plan: Plan, levels: [Int?]) -> Head {
  proved require are_metal_levels(plan, levels)
  claim result.too_little.is_empty() == has_head(plan)
  claim every index, section in plan.segments {
    result.too_little.has(index) == lacks_head(plan, section)
  }

  claim every index in result.too_little { index < plan.segments.size }
  claim is_ascending(result.too_little)
  claim result.too_little.size == plan.segments.count(section => lacks_head(plan, section))
  claim result.reservoirs.size == plan.segments.size
  claim every index, section in plan.segments {
    is_best_in_reach(plan, result.reservoirs[index], section)
  }

  reservoirs = best_reservoirs(plan, levels)
  prove every index, section in plan.segments {
    lacks_head(plan, section)
      == (section.role is :piece
        and reservoirs[index] is some(best)
        and not is_at_cup(plan, plan.segments[best])
        and not stands_above(plan, plan.segments[best], section))
  } by {
    best_decides(plan, section, reservoirs[index])
  }

  too_little = indexes(plan.segments.size).filter(index => {
    section = plan.segments[index]
    section.role is :piece
      and reservoirs[index] is some(best)
      and standing(plan, plan.segments[best]) < standing_needed(plan, section)
  })

  prove every index, section in plan.segments { too_little.has(index) == lacks_head(plan, section) }
  Head { reservoirs, too_little }
}
