// Gives each pocket of air a vent, and each pocket of wax a drain.
import ./channels { Channel, Kind, are_attached, attach, is_harmless }
import ./escape { air_routes, lets_air_out, lets_wax_out, melt_out_depths, wax_routes }
import ./findings { is_drained, is_vented }
import ./growth { ends_as_told, fills_alike, is_extended }
import ./joining { can_join, joinable_points }
import ./plan { Plan, Up, Vector, height, height_at }
import ./pockets { Pocket, can_rise_to, find_pockets, rises }
import ./routes { Path, end_of }
import ./steps { Place, Space, height_of, is_after, straight_step }

part proofs/outlets

const fewest_steps = 10

// Each vent is joined to the plan's `vents_to` cup if it can be. Any other gets an opening, at
// least as high as the highest cup.
pub fn add_vents(take plan: Plan) -> Plan {
  claim if succeeds { is_vented(result) and fills_alike(old plan, result) }
  claim if succeeds and is_drained(old plan) { is_drained(result) }
  claim if is_vented(old plan) { succeeds and result == old plan }
  claim if succeeds { ends_as_told(old plan, result) }

  // A vent gets an opening only if it can't be joined.
  claim if succeeds and (old plan).vents_to is some(cup) {
    every index in (old plan).segments.size..result.segments.size {
      (result.segments[index].to == cup) == can_join(old plan, result.segments[index].from, cup)
    }
  }

  spec before = plan
  heights = plan.heights(plan.pour)
  highest = plan.cups().map(cup => heights[cup]).max() else panic("a plan has a cup")
  trapped_air = find_pockets(plan, heights, air_routes(plan))
  cups = cups_to_join(plan, trapped_air)
  vents = outlets(plan, trapped_air, cups, plan.pour, highest)
  vented = attach(plan, :vent, vents)
  proof vents_clear(before, vented, heights, trapped_air, cups, vents)
  vented
}

// Each drain descends at least to `depth`, in the melt-out position.
pub fn add_drains(take plan: Plan, depth: Int) -> Plan {
  claim if succeeds { is_drained(result) and fills_alike(old plan, result) }
  claim if is_drained(old plan) { succeeds and result == old plan }
  claim if succeeds { ends_as_told(old plan, result) }

  spec before = plan
  down = Vector { x: -plan.melt_out.x, y: -plan.melt_out.y, z: -plan.melt_out.z }
  depths = melt_out_depths(plan)
  undrained_wax = find_pockets(plan, depths, wax_routes(plan))
  no_cups = List<Size?>.filled(undrained_wax.size, none)
  drains = outlets(plan, undrained_wax, no_cups, down, depth)
  drained = attach(plan, :drain, drains)
  proof drains_clear(before, drained, depths, undrained_wax, no_cups, down, drains)
  drained
}

// For each pocket of air, the cup that its vent is joined to, or none if it needs an opening.
fn cups_to_join(plan: Plan, trapped_air: [Pocket]) -> List<Size?> {
  claim result.size == trapped_air.size
  claim every i, pocket in trapped_air {
    result[i]
      == if plan.vents_to is some(cup) and can_join(plan, pocket.points[0], cup) {
        some(cup)
      } else {
        none
      }
  }

  cup = plan.vents_to else return trapped_air.map(_ => none)
  is_joinable = joinable_points(plan, cup)
  trapped_air.map(pocket => if is_joinable[pocket.points[0]] { some(cup) } else { none })
}

// A channel from the top of each pocket. It runs to the pocket's cup if it has one in `cups`, or
// else to a new point that has a height of at least `goal` along `way`.
fn outlets(plan: Plan, pockets: [Pocket], cups: [Size?], way: Up, goal: Int) -> List<Channel> {
  proved require cups.size == pockets.size
  proved require every pocket in pockets {
    pocket.points.size > 0 and pocket.points[0] < plan.points.size
  }

  claim lead_out(plan, pockets, cups, way, result)
  claim every channel in result {
    if channel.end is :new_point(end) { height_of(end, way) >= goal }
  }

  step = straight_step(way)
  var space = Space(plan), found = List<Channel>()
  for at, pocket in pockets {
    invariant lead_out(plan, pockets[..at], cups[..at], way, found)

    from = pocket.points[0]
    if cups[at] is some(cup) {
      found.push(Channel { from, end: :cup(cup), thickness: plan.vent_thickness })
      continue
    }

    start = plan.points[from].position
    needed = (goal - height(start, way)).ceil_div(height(step, way))
    end = space.first_free(start, step, max(needed, fewest_steps))
    proof rises_enough(start, end, step, way, needed, goal)
    space.occupy(end)
    found.push(Channel { from, end: :new_point(end), thickness: plan.vent_thickness })
  }

  found
}
