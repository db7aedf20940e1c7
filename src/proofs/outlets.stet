// The lemmas for the proofs of `add_vents` and `add_drains`.
part of outlets

spec fn have_tops(plan: Plan, pockets: [Pocket]) -> Bool {
  every pocket in pockets {
    pocket.points.size > 0 and pocket.points[0] < plan.points.size
  }
}

// There's a channel at the top of each pocket. One to a new point doesn't descend along `way`.
spec fn lead_out(plan: Plan, pockets: [Pocket], way: Up, found: [Channel]) -> Bool {
  found.size == pockets.size and every i, channel in found {
    pockets[i].points.size > 0
      and channel.from == pockets[i].points[0]
      and channel.from < plan.points.size
      and if channel.end is :new_point(end) {
        height_of(end, way) >= height_at(plan, way, channel.from)
      }
  }
}

// `path`, and then the new segment `index`.
spec fn continued(after: Plan, path: Path, index: Int) -> Path {
  Path { points: path.points + [after.segments[index].to], segments: path.segments + [index] }
}

proof fn vent_clears(before: Plan, after: Plan, heights: [Int], index: Int, start: Int) {
  require is_extended(before, after) and 0 <= index < after.segments.size
  require heights.size == before.points.size
  require every point, found in heights { found == height_at(before, before.pour, point) }
  require can_rise_to(before, heights, start, after.segments[index].from)
  require after.points[after.segments[index].to].opening is some(:cup | :vent)
  require height_at(after, after.pour, after.segments[index].to)
    >= height_at(after, after.pour, after.segments[index].from)
  claim any path: Path { lets_air_out(after, path, start) }

  prove every path: Path {
    if rises(before, heights, path, start) and end_of(path) == after.segments[index].from {
      lets_air_out(after, continued(after, path, index), start)
    }
  }
}

proof fn drain_clears(before: Plan, after: Plan, depths: [Int], index: Int, start: Int) {
  require is_extended(before, after) and 0 <= index < after.segments.size
  require depths.size == before.points.size
  require every point, found in depths { found == -height_at(before, before.melt_out, point) }
  require can_rise_to(before, depths, start, after.segments[index].from)
  require after.points[after.segments[index].to].opening == :drain
  require height_at(after, after.melt_out, after.segments[index].to)
    <= height_at(after, after.melt_out, after.segments[index].from)
  claim any path: Path { lets_wax_out(after, path, start) }

  prove every path: Path {
    if rises(before, depths, path, start) and end_of(path) == after.segments[index].from {
      lets_wax_out(after, continued(after, path, index), start)
    }
  } by {
    growth.keeps_path(before, after, path)
  }
}

// A new opening is its own way out, and the old ways out stay open.
proof fn keeps_ways(before: Plan, after: Plan, kind: Kind, found: [Channel], point: Int) {
  require are_attached(before, after, kind, found) and 0 <= point < after.points.size
  claim if (point >= before.points.size and kind is :vent)
      or any path: Path { lets_air_out(before, path, point) } {
    any path: Path { lets_air_out(after, path, point) }
  }

  claim if (point >= before.points.size and kind is not :feeder)
      or any path: Path { lets_wax_out(before, path, point) } {
    any path: Path { lets_wax_out(after, path, point) }
  }

  if point >= before.points.size {
    here = Path { points: [point], segments: [] }
    prove if kind is :vent { lets_air_out(after, here, point) }
  }
}

proof fn vents_clear(
  before: Plan,
  after: Plan,
  heights: [Int],
  trapped: [Pocket],
  vents: [Channel],
) {
  require are_attached(before, after, :vent, vents)
    and lead_out(before, trapped, before.pour, vents)
  require every vent in vents { is_harmless(before, :vent, vent) }
  require heights.size == before.points.size
  require every point, found in heights { found == height_at(before, before.pour, point) }
  require every pocket in trapped { pockets.is_pocket(before, heights, pocket.points) }
  require every point in 0..before.points.size {
    pockets.is_in_any(trapped, point) or any path: Path { lets_air_out(before, path, point) }
  }

  claim is_vented(after)
  claim if is_drained(before) { is_drained(after) }

  prove every i, pocket in trapped {
    every point in pocket.points {
      any path: Path { lets_air_out(after, path, point) }
    }
  } by {
    vent_clears(before, after, heights, before.segments.size + i, point)
  }

  prove every point in 0..after.points.size {
    (any path: Path { lets_air_out(after, path, point) })
      and if is_drained(before) {
        any path: Path { lets_wax_out(after, path, point) }
      }
  } by {
    keeps_ways(before, after, :vent, vents, point)
  }
}

proof fn drains_clear(
  before: Plan,
  after: Plan,
  depths: [Int],
  undrained: [Pocket],
  down: Up,
  drains: [Channel],
) {
  require down.x == -before.melt_out.x
    and down.y == -before.melt_out.y
    and down.z == -before.melt_out.z
  require are_attached(before, after, :drain, drains) and lead_out(before, undrained, down, drains)
  require every drain in drains { drain.end is :new_point(_) }
  require depths.size == before.points.size
  require every point, found in depths { found == -height_at(before, before.melt_out, point) }
  require every pocket in undrained { pockets.is_pocket(before, depths, pocket.points) }
  require every point in 0..before.points.size {
    pockets.is_in_any(undrained, point) or any path: Path { lets_wax_out(before, path, point) }
  }

  claim is_drained(after)

  prove every i, pocket in undrained {
    every point in pocket.points {
      any path: Path { lets_wax_out(after, path, point) }
    }
  } by {
    drain_clears(before, after, depths, before.segments.size + i, point)
  }

  prove every point in 0..after.points.size {
    any path: Path { lets_wax_out(after, path, point) }
  } by {
    keeps_ways(before, after, :drain, drains, point)
  }
}

proof fn rises_enough(start: Vector, end: Place, step: Vector, way: Up, needed: Int, goal: Int) {
  require height(step, way) > 0 and needed * height(step, way) >= goal - height(start, way)
  require any count: Int {
    count >= max(needed, 0) and is_after(end, start, count, step)
  }

  claim height_of(end, way) >= max(goal, height(start, way))
}
