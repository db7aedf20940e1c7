// The lemmas for the proof of `check_head`.
part of head

// If the best reservoir in reach is too low, they all are.
proof fn best_decides(plan: Plan, section: Segment, found: Size?) {
  require section.from < plan.points.size and section.to < plan.points.size
  require is_best_in_reach(plan, found, section)
  claim lacks_head(plan, section)
    == (section.role is :piece
      and found is some(best)
      and not is_at_cup(plan, plan.segments[best])
      and not stands_above(plan, plan.segments[best], section))
}
