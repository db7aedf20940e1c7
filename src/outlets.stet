// Gives each pocket of air a vent, and each pocket of wax a drain.
import ./channels { Channel, attach }
import ./escape { air_routes, melt_out_depths, wax_routes }
import ./plan { Plan, Up, Vector, height }
import ./pockets { Pocket, find_pockets }
import ./steps { Space, straight_step }

const fewest_steps = 10

// Each vent rises at least as high as the highest cup.
pub fn add_vents(take plan: Plan) -> Plan {
  heights = plan.heights(plan.pour)
  highest = plan.cups().map(cup => heights[cup]).max() else panic("a plan has a cup")
  trapped_air = find_pockets(plan, heights, air_routes(plan))
  vents = outlets(plan, trapped_air, plan.pour, highest)
  attach(plan, :vent, vents)
}

// Each drain descends at least to `depth`, in the melt-out position.
pub fn add_drains(take plan: Plan, depth: Int) -> Plan {
  down = Vector { x: -plan.melt_out.x, y: -plan.melt_out.y, z: -plan.melt_out.z }
  undrained_wax = find_pockets(plan, melt_out_depths(plan), wax_routes(plan))
  drains = outlets(plan, undrained_wax, down, depth)
  attach(plan, :drain, drains)
}

// A channel from the top of each pocket, whose end has a height of at least `goal` along `way`.
fn outlets(plan: Plan, pockets: [Pocket], way: Up, goal: Int) -> List<Channel> {
  step = straight_step(way)
  var space = Space(plan), found = List<Channel>()
  for pocket in pockets {
    from = pocket.points[0]
    start = plan.points[from].position
    needed = (goal - height(start, way)).ceil_div(height(step, way))
    end = space.first_free(start, step, max(needed, fewest_steps))
    space.occupy(end)
    found.push(Channel { from, end, thickness: plan.vent_thickness })
  }

  found
}
