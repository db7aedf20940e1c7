// Runs every check on a plan.
import ./escape { lets_air_out, lets_wax_out }
import ./feeding { Supply, is_cut_off, is_fed }
import ./filling { holds_metal, is_covered, is_filled, is_unfilled, spills_at }
import ./head { Head, has_head, lacks_head }
import ./necks { find_necks, is_to_blame }
import ./plan { Plan, is_ascending }
import ./pockets { Pocket, find_pockets, is_in_any, is_pocket, times_listed }
import ./reach { is_best_in_reach }
import ./routes { Path, Route }

pub data Findings {
  air: List<Route>,
  wax: List<Route>,
  metal: List<Route>,
  levels: List<Int?>,  // For each point, how high the metal that gets there stands.
  trapped_air: List<Pocket>,
  undrained_wax: List<Pocket>,
  unfilled: List<Size>,  // Segments.
  spills: List<Size>,    // Points.
  supply: Supply,
  cut_off: List<Size>,  // Segments.
  necks: List<Size?>,   // For each section that's cut off, the segment to blame.
  head: Head,
}

pub fn Findings.trouble_count(self) -> Int {
  @trapped_air.size
    + @undrained_wax.size
    + @unfilled.size
    + @spills.size
    + @cut_off.size
    + @head.too_little.size
}

pub spec fn is_vented(plan: Plan) -> Bool {
  every point in 0..plan.points.size {
    any path: Path { lets_air_out(plan, path, point) }
  }
}

pub spec fn is_drained(plan: Plan) -> Bool {
  every point in 0..plan.points.size {
    any path: Path { lets_wax_out(plan, path, point) }
  }
}

pub spec fn is_sound(plan: Plan) -> Bool {
  is_vented(plan)
    and is_drained(plan)
    and is_filled(plan)
    and holds_metal(plan)
    and is_fed(plan)
    and has_head(plan)
}

pub fn examine(plan: Plan) -> Findings {
  // A plan with any trouble never passes, and one with none always does.
  claim (result.trouble_count() == 0) == is_sound(plan)

  // In a plan that passes, the metal stands over the side of every section.
  claim if result.trouble_count() == 0 {
    every section in plan.segments {
      if section.role is :piece { is_covered(plan, section) }
    }
  }

  // Each troubled spot is listed under its own kind of trouble, and nothing else is.
  claim every point in 0..plan.points.size {
    is_in_any(result.trapped_air, point) == not any path: Path { lets_air_out(plan, path, point) }
  }

  claim every point in 0..plan.points.size {
    is_in_any(result.undrained_wax, point) == not any path: Path { lets_wax_out(plan, path, point) }
  }

  claim every point in 0..plan.points.size { result.spills.has(point) == spills_at(plan, point) }
  claim every index, segment in plan.segments {
    result.unfilled.has(index) == is_unfilled(plan, segment)
      and result.cut_off.has(index) == is_cut_off(plan, segment)
      and result.head.too_little.has(index) == lacks_head(plan, segment)
  }

  // Each pocket needs a vent or a drain of its own, and one at its top is enough.
  claim every pocket in result.trapped_air {
    is_pocket(plan, plan.heights(plan.pour), pocket.points)
  }

  claim every pocket in result.undrained_wax {
    is_pocket(plan, escape.melt_out_depths(plan), pocket.points)
  }

  // Nothing is listed twice, and the count is of just those spots.
  claim every point in 0..plan.points.size {
    times_listed(result.trapped_air, point) <= 1 and times_listed(result.undrained_wax, point) <= 1
  }

  claim is_ascending(result.unfilled)
    and is_ascending(result.spills)
    and is_ascending(result.cut_off)
    and is_ascending(result.head.too_little)
  claim result.trouble_count()
    == result.trapped_air.size
      + result.undrained_wax.size
      + plan.segments.count(segment => is_unfilled(plan, segment))
      + range_list(0, plan.points.size).count(point => spills_at(plan, point))
      + plan.segments.count(section => is_cut_off(plan, section))
      + plan.segments.count(section => lacks_head(plan, section))

  claim result.necks.size == result.cut_off.size and every i, index in result.cut_off {
    index < plan.segments.size and is_to_blame(plan, result.necks[i], plan.segments[index])
  }

  claim result.head.reservoirs.size == plan.segments.size
  claim every index, section in plan.segments {
    is_best_in_reach(plan, result.head.reservoirs[index], section)
  }

  air = escape.air_routes(plan)
  wax = escape.wax_routes(plan)
  levels = filling.metal_levels(plan)
  trapped_air = find_pockets(plan, plan.heights(plan.pour), air)
  undrained_wax = find_pockets(plan, escape.melt_out_depths(plan), wax)
  unfilled = filling.unfilled(plan, levels)
  spills = filling.spills(plan, levels)
  supply = feeding.whole_supply(plan, levels)
  cut_off = feeding.cut_off(plan, supply)
  prove trapped_air.is_empty() == is_vented(plan)
  prove undrained_wax.is_empty() == is_drained(plan)
  Findings {
    air,
    wax,
    metal: filling.metal_routes(plan, levels),
    levels,
    trapped_air,
    undrained_wax,
    unfilled,
    spills,
    supply,
    cut_off,
    necks: find_necks(plan, levels, supply, cut_off),
    head: head.check_head(plan, levels),
  }
}
