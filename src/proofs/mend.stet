// The lemmas for the proofs of `with_fewest_openings` and `joining_adds_no_opening`.
part of mend

// The checks don't look at `vents_to`.
proof fn checks_alike(plan: Plan, other: Plan) {
  require other.points == plan.points and other.segments == plan.segments
  require other.pour == plan.pour and other.melt_out == plan.melt_out
  claim if is_vented(plan) { is_vented(other) }
  claim if is_drained(plan) { is_drained(other) }
  claim every segment in plan.segments { is_unfilled(other, segment) == is_unfilled(plan, segment) }
  claim every segment in plan.segments {
    filling.fills(other, segment) == filling.fills(plan, segment)
  }

  claim every point in 0..plan.points.size { spills_at(other, point) == spills_at(plan, point) }

  prove every path: Path { is_path(other, path) == is_path(plan, path) }
  prove every point in 0..plan.points.size {
    every path: Path {
      filling.brings_metal(other, path, point) == filling.brings_metal(plan, path, point)
        and escape.lets_air_out(other, path, point) == escape.lets_air_out(plan, path, point)
        and escape.lets_wax_out(other, path, point) == escape.lets_wax_out(plan, path, point)
    }
  }

  prove every point in 0..plan.points.size {
    filling.gets_metal(other, point) == filling.gets_metal(plan, point) and every level: Int {
      filling.is_poured_from(other, point, level) == filling.is_poured_from(plan, point, level)
    }
  }

  prove every segment in plan.segments {
    every level: Int {
      filling.lies_under(other, segment, level) == filling.lies_under(plan, segment, level)
    }
  }
}

// The channels that cure a plan without `vents_to` cure it with that setting too.
proof fn cures_either(given: Plan, unjoined: Plan, mended: Plan) {
  require is_cured(Plan { ..given, vents_to: none }, unjoined)
  require mended == Plan { ..unjoined, vents_to: given.vents_to }
  claim is_cured(given, mended)

  checks_alike(Plan { ..given, vents_to: none }, given)
  checks_alike(unjoined, mended)
}

proof fn keeps_openings(given: Plan, mended: Plan) {
  require is_extended(given, mended)
  claim openings_in(mended) >= openings_in(given)
}
