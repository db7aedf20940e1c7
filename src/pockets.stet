// Groups the points that air can't get out of into pockets, each of which needs a vent of its own.
// With depths in place of heights, it does the same for wax.
import ./plan { Plan, indexes }
import ./routes { Route }

// The first point is the pocket's top, and air from each of the others can rise to it. A point that
// lies under several tops belongs to the highest.
pub data Pocket { points: List<Size> }

// Returns the pockets from the highest down.
pub fn find_pockets(plan: Plan, heights: [Int], ways_out: [Route]) -> List<Pocket> {
  proved require heights.size == plan.points.size and ways_out.size == plan.points.size

  // The pockets have every point that has no way out, and no others.
  claim every point, route in ways_out { route.exists() or is_in_any(result, point) }
  claim every pocket in result {
    pocket.points.size > 0 and are_stuck(ways_out, pocket.points)
  }

  claim every point in 0..plan.points.size { times_listed(result, point) <= 1 }
  claim result.is_empty() == every route in ways_out { route.exists() }

  touching = plan.segments_by_point()
  highest_first = indexes(heights.size).sorted_by(point => -heights[point])
  var is_left = ways_out.map(route => not route.exists())
  var pockets = List<Pocket>()

  // A point that could rise any further has been taken by a higher top before its turn comes.
  for turn, top in highest_first {
    invariant every point in highest_first[..turn] { not is_left[point] }
    invariant every point, route in ways_out {
      if is_left[point] { not route.exists() } else { route.exists() or is_in_any(pockets, point) }
    }

    invariant every point in 0..plan.points.size {
      times_listed(pockets, point) <= if is_left[point] { 0 } else { 1 }
    }

    if is_left[top] {
      pockets.push(Pocket { points: take_below(plan, touching, heights, top, edit is_left) })
    }
  }

  pockets
}

pub spec fn is_in_any(pockets: [Pocket], point: Int) -> Bool {
  any pocket in pockets {
    any member in pocket.points { member == point }
  }
}

pub spec fn times_listed(pockets: [Pocket], point: Int) -> Int {
  pockets.sum(pocket => pocket.points.count(member => member == point))
}

pub spec fn are_stuck(ways_out: [Route], points: [Size]) -> Bool {
  every point in points { point < ways_out.size and not ways_out[point].exists() }
}

// Takes `top`, and all the points that are left which can be reached from it without rising.
fn take_below(
  plan: Plan,
  touching: [List<Size>],
  heights: [Int],
  top: Size,
  edit is_left: List<Bool>,
) -> List<Size> {
  require is_left[top]
  claim result.size > 0 and result[0] == top
  claim were_taken(result, old is_left, is_left)

  var taken: List<Size> = [top], done = 0
  is_left[top] = false
  while done < taken.size {
    point = taken[done]
    done += 1
    for index in touching[point] {
      neighbor = plan.segments[index].other_end(point)
      if is_left[neighbor] and heights[neighbor] <= heights[point] {
        is_left[neighbor] = false
        taken.push(neighbor)
      }
    }
  }

  taken
}

spec fn were_taken(taken: [Size], before: [Bool], after: [Bool]) -> Bool {
  after.size == before.size
    and (every point in taken { point < before.size and before[point] and not after[point] })
    and (every point in 0..before.size {
      after[point] == before[point] or any member in taken { member == point }
    })
    and every point in 0..before.size {
      taken.count(member => member == point) == if after[point] == before[point] { 0 } else { 1 }
    }
}
