// Groups the points that air can't get out of into pockets, each of which needs a vent of its own.
// With depths in place of heights, it does the same for wax.
import ./plan { Plan, indexes }
import ./routes { Path, Route, end_of, is_path }

part proofs/pockets

// The first point is the pocket's top, and air from each of the others can rise to it. A point that
// lies under several tops belongs to the highest.
pub data Pocket { points: List<Size> }

// A path from `start` that never descends.
pub spec fn rises(plan: Plan, heights: [Int], path: Path, start: Int) -> Bool {
  heights.size == plan.points.size
    and is_path(plan, path)
    and path.points[0] == start
    and every i in 0..path.segments.size { heights[path.points[i + 1]] >= heights[path.points[i]] }
}

pub spec fn can_rise_to(plan: Plan, heights: [Int], start: Int, end: Int) -> Bool {
  any path: Path { rises(plan, heights, path, start) and end_of(path) == end }
}

// A vent at the top would clear the whole pocket, and no vent outside the pocket would clear its
// top, since the air there can neither leave it nor get any higher.
pub spec fn is_pocket(plan: Plan, heights: [Int], points: [Size]) -> Bool {
  points.size > 0
    and (every point in points { can_rise_to(plan, heights, point, points[0]) })
    and every path: Path {
      if rises(plan, heights, path, points[0]) {
        heights[end_of(path)] == heights[points[0]]
          and any point in points { point == end_of(path) }
      }
    }
}

// A point has a way out if it's joined to one that has, and that's no lower.
pub spec fn ways_lead_up(plan: Plan, heights: [Int], ways_out: [Route]) -> Bool {
  heights.size == plan.points.size
    and ways_out.size == plan.points.size
    and every segment in plan.segments {
      (from, to) = (segment.from, segment.to)
      (if heights[from] <= heights[to] and ways_out[to].exists() { ways_out[from].exists() })
        and (if heights[to] <= heights[from] and ways_out[from].exists() { ways_out[to].exists() })
    }
}

// Returns the pockets from the highest down.
pub fn find_pockets(plan: Plan, heights: [Int], ways_out: [Route]) -> List<Pocket> {
  proved require ways_lead_up(plan, heights, ways_out)

  // The pockets have every point that has no way out, and no others.
  claim every point, route in ways_out { route.exists() or is_in_any(result, point) }
  claim every pocket in result {
    pocket.points.size > 0 and are_stuck(ways_out, pocket.points)
  }

  claim every point in 0..plan.points.size { times_listed(result, point) <= 1 }
  claim every pocket in result { is_pocket(plan, heights, pocket.points) }
  claim result.is_empty() == every route in ways_out { route.exists() }

  touching = plan.segments_by_point()
  highest_first = indexes(heights.size).sorted_by(point => -heights[point])
  var is_left = ways_out.map(route => not route.exists())
  var pockets = List<Pocket>()

  // A point that could rise any further has been taken by a higher top before its turn comes.
  for turn, top in highest_first {
    invariant every point in highest_first[..turn] { not is_left[point] }
    invariant every point, route in ways_out {
      if is_left[point] { not route.exists() } else { route.exists() or is_in_any(pockets, point) }
    }

    invariant every point in 0..plan.points.size {
      times_listed(pockets, point) <= if is_left[point] { 0 } else { 1 }
    }

    // So the highest point that's left can rise only to points that are level with it.
    invariant rises_stay_left(plan, heights, is_left)

    if is_left[top] {
      spec before = is_left
      points = take_below(plan, touching, heights, top, edit is_left)
      proof makes_pocket(plan, heights, points, before, is_left)
      pockets.push(Pocket { points })
    }
  }

  pockets
}

pub spec fn is_in_any(pockets: [Pocket], point: Int) -> Bool {
  any pocket in pockets {
    any member in pocket.points { member == point }
  }
}

pub spec fn times_listed(pockets: [Pocket], point: Int) -> Int {
  pockets.sum(pocket => pocket.points.count(member => member == point))
}

pub spec fn are_stuck(ways_out: [Route], points: [Size]) -> Bool {
  every point in points { point < ways_out.size and not ways_out[point].exists() }
}

// Takes `top`, and all the points that are left which can be reached from it without rising.
fn take_below(
  plan: Plan,
  touching: [List<Size>],
  heights: [Int],
  top: Size,
  edit is_left: List<Bool>,
) -> List<Size> {
  require is_left[top]
  proved require lists_segments(plan, touching) and rises_stay_left(plan, heights, is_left)
  claim result.size > 0 and result[0] == top
  claim were_taken(result, old is_left, is_left)
  claim rises_stay_left(plan, heights, is_left)
  claim every point in result { can_rise_to(plan, heights, point, top) }

  var taken: List<Size> = [top], done = 0
  is_left[top] = false
  proof rises_to_itself(plan, heights, top)
  while done < taken.size {
    invariant every member in taken { can_rise_to(plan, heights, member, top) }
    invariant every i in 0..done {
      every index in touching[taken[i]] { is_taken_below(plan, heights, is_left, taken[i], index) }
    }

    point = taken[done]
    done += 1
    for at, index in touching[point] {
      invariant done <= taken.size and taken[0] == top and taken[done - 1] == point
      invariant were_taken(taken, old is_left, is_left)
      invariant every i in 0..done - 1 {
        every other in touching[taken[i]] {
          is_taken_below(plan, heights, is_left, taken[i], other)
        }
      }

      invariant every other in touching[point][..at] {
        is_taken_below(plan, heights, is_left, point, other)
      }

      neighbor = plan.segments[index].other_end(point)
      if is_left[neighbor] and heights[neighbor] <= heights[point] {
        proof rises_through(plan, heights, neighbor, index, point, top)
        is_left[neighbor] = false
        taken.push(neighbor)
      }
    }
  }

  taken
}
