// Gives each pocket of air a vent, and each pocket of wax a drain.
import ./channels { Channel, End, Kind, are_attached, attach, is_harmless }
import ./escape { air_routes, lets_air_out, lets_wax_out, melt_out_depths, wax_routes }
import ./findings { is_drained, is_vented }
import ./growth { ends_as_told, fills_alike, is_extended }
import ./joining { can_join, joinable_points }
import ./plan { Plan, Up, Vector, height, height_at }
import ./pockets { Pocket, can_rise_to, find_pockets, rises }
import ./routes { Path, end_of }
import ./steps { Place, Space, height_of, is_after, straight_step }

part proofs/outlets

const fewest_steps = 10

// Each vent is joined to the plan's `vents_to` cup if it can be. Any other gets an opening, at
// least as high as the highest cup.
pub fn add_vents(take plan: Plan) -> Plan {
  claim if succeeds { is_vented(result) and fills_alike(old plan, result) }
  claim if succeeds and is_drained(old plan) { is_drained(result) }
  claim if is_vented(old plan) { succeeds and result == old plan }
  claim if succeeds { ends_as_told(old plan, result) }

  // A vent gets an opening only if it can't be joined.
  claim if succeeds and (old plan).vents_to is some(cup) {
    every index in (old plan).segments.size..result.segments.size {
      (result.segments[index].to == cup) == can_join(old plan, result.segments[index].from, cup)
    }
  }

  spec before = plan
  heights = plan.heights(plan.pour)
  trapped_air = find_pockets(plan, heights, air_routes(plan))
  cups = cups_to_join(plan, trapped_air)
  vents = vents_for(plan, trapped_air, cups, plan.highest_cup_height())
  vented = attach(plan, :vent, vents)
  proof vents_clear(before, vented, heights, trapped_air, vents)
  vented
}

// Each drain descends at least to `depth`, in the melt-out position.
pub fn add_drains(take plan: Plan, depth: Int) -> Plan {
  claim if succeeds { is_drained(result) and fills_alike(old plan, result) }
  claim if is_drained(old plan) { succeeds and result == old plan }
  claim if succeeds { ends_as_told(old plan, result) }

  spec before = plan
  down = Vector { x: -plan.melt_out.x, y: -plan.melt_out.y, z: -plan.melt_out.z }
  depths = melt_out_depths(plan)
  undrained_wax = find_pockets(plan, depths, wax_routes(plan))
  drains = drains_for(plan, undrained_wax, down, depth)
  drained = attach(plan, :drain, drains)
  proof drains_clear(before, drained, depths, undrained_wax, down, drains)
  drained
}

// For each pocket of air, the cup that its vent is joined to, or none if it needs an opening.
fn cups_to_join(plan: Plan, trapped_air: [Pocket]) -> List<Size?> {
  claim result.size == trapped_air.size
  claim every i, pocket in trapped_air {
    result[i]
      == if plan.vents_to is some(cup) and can_join(plan, pocket.points[0], cup) {
        some(cup)
      } else {
        none
      }
  }

  cup = plan.vents_to else return trapped_air.map(_ => none)
  is_joinable = joinable_points(plan, cup)
  trapped_air.map(pocket => if is_joinable[pocket.points[0]] { some(cup) } else { none })
}

// A vent from the top of each pocket. It runs to the pocket's cup if it has one in `cups`, or else
// rises to the height `goal`.
fn vents_for(plan: Plan, pockets: [Pocket], cups: [Size?], goal: Int) -> List<Channel> {
  proved require cups.size == pockets.size and have_tops(plan, pockets)
  claim lead_out(plan, pockets, plan.pour, result)
  claim every i, vent in result {
    match vent.end {
      :new_point(end) => cups[i] is none and height_of(end, plan.pour) >= goal
      :cup(cup) => cups[i] == cup
    }
  }

  var space = Space(plan), vents = List<Channel>()
  for at, pocket in pockets {
    from = pocket.points[0]
    end: End = match cups[at] {
      some(cup) => :cup(cup)
      none => :new_point(place_opening(plan, edit space, from, plan.pour, goal))
    }

    vents.push(Channel { from, end, thickness: plan.vent_thickness })
  }

  vents
}

// A drain from the lowest point of each pocket, which descends to the depth `goal`.
fn drains_for(plan: Plan, pockets: [Pocket], down: Up, goal: Int) -> List<Channel> {
  proved require have_tops(plan, pockets)
  claim lead_out(plan, pockets, down, result)
  claim every drain in result {
    drain.end is :new_point(end) and height_of(end, down) >= goal
  }

  var space = Space(plan), drains = List<Channel>()
  for pocket in pockets {
    from = pocket.points[0]
    end = place_opening(plan, edit space, from, down, goal)
    drains.push(Channel { from, end: :new_point(end), thickness: plan.vent_thickness })
  }

  drains
}

// Takes the first free place that's straight on from the point `from`, and has a height of at least
// `goal` along `way`.
fn place_opening(plan: Plan, edit space: Space, from: Size, way: Up, goal: Int) -> Place {
  proved require from < plan.points.size
  claim height_of(result, way) >= max(goal, height_at(plan, way, from))

  (start, step) = (plan.points[from].position, straight_step(way))
  needed = (goal - height(start, way)).ceil_div(height(step, way))
  end = space.first_free(start, step, max(needed, fewest_steps))
  proof rises_enough(start, end, step, way, needed, goal)
  space.occupy(end)
  end
}
