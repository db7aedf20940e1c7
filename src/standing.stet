// The rule on head: which reservoirs are high enough for a section.
//
// A segment's standing is one number for how high it stands as a reservoir, and it's high enough
// for a section if that comes to `standing_needed`. The check, the blamed neck, --trace and the
// mend all compare just those two, so this is the only code that knows the rule.
import ./feeding { is_reservoir_at }
import ./filling { is_cup }
import ./plan { Plan, Positive, Segment, least_rise, top_of }

// These standings are above and below any height that a plan can have.
const at_cup = 1 << 60
pub const no_reservoir = -at_cup

pub spec fn is_at_cup(plan: Plan, segment: Segment) -> Bool {
  is_cup(plan, segment.from) or is_cup(plan, segment.to)
}

// Whether the top of `reservoir` is above the top of `section` by at least the section's thickness.
// Heights are multiplied by the length of `up`, so the thickness is too, and both are squared.
pub spec fn stands_above(plan: Plan, reservoir: Segment, section: Segment) -> Bool {
  rise = top_of(plan, reservoir) - top_of(plan, section)
  (x, y, z) = (plan.pour.x.units, plan.pour.y.units, plan.pour.z.units)
  thickness = section.thickness.units
  rise >= 0 and rise * rise >= thickness * thickness * (x * x + y * y + z * z)
}

pub spec fn is_high_enough(plan: Plan, reservoir: Segment, section: Segment) -> Bool {
  is_reservoir_at(plan, reservoir, reservoir.from)
    and (is_at_cup(plan, reservoir) or stands_above(plan, reservoir, section))
}

pub spec fn standing_of(plan: Plan, segment: Segment) -> Int {
  if is_at_cup(plan, segment) { return at_cup }
  if segment.role is :reservoir { top_of(plan, segment) } else { no_reservoir }
}

pub fn standing(plan: Plan, segment: Segment) -> Int {
  claim result == standing_of(plan, segment)

  if not plan.is_reservoir(segment) { return no_reservoir }
  reservoir_standing(plan.ends_at_cup(segment), plan.top(segment))
}

// This also serves for a feeder that isn't in the plan yet.
pub fn reservoir_standing(ends_at_cup: Bool, top: Int) -> Int {
  if ends_at_cup { at_cup } else { top }
}

// How far a reservoir's top has to rise above that of `section`, unless it ends at a cup.
pub fn head_needed(section: Segment) -> Positive { section.thickness }

// The least standing that's high enough for `section`.
pub fn standing_needed(plan: Plan, section: Segment) -> Int {
  proved require plan.segments.has(section)
  claim top_of(plan, section) < result <= top_of(plan, section) + (1 << 56)
  claim every reservoir in plan.segments {
    stands_above(plan, reservoir, section) == (top_of(plan, reservoir) >= result)
  }

  claim every segment in plan.segments {
    is_high_enough(plan, segment, section) == (standing_of(plan, segment) >= result)
  }

  rise = least_rise(head_needed(section), plan.pour)
  prove every reservoir in plan.segments {
    stands_above(plan, reservoir, section)
      == (top_of(plan, reservoir) - top_of(plan, section) >= rise)
  }

  plan.top(section) + rise
}
