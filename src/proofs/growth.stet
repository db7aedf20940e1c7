// The lemmas for the proofs about a mend. All that a path did in a plan, it still does once the
// plan has grown, and a dead end opens no new way.
part of growth

// Each new segment runs from an old point to a new point of its own.
pub spec fn has_dead_ends(before: Plan, after: Plan) -> Bool {
  is_extended(before, after)
    and after.points.size - before.points.size == after.segments.size - before.segments.size
    and every index in before.segments.size..after.segments.size {
      after.segments[index].from < before.points.size
        and after.segments[index].to == index - before.segments.size + before.points.size
    }
}

pub proof fn keeps_path(before: Plan, after: Plan, path: Path) {
  require is_extended(before, after) and is_path(before, path)
  claim is_path(after, path)
  claim every point in path.points {
    height_at(after, after.pour, point) == height_at(before, before.pour, point)
      and height_at(after, after.melt_out, point) == height_at(before, before.melt_out, point)
  }
}

proof fn keeps_metal(before: Plan, after: Plan, point: Int) {
  require is_extended(before, after)
  claim every path: Path {
    if brings_metal(before, path, point) {
      brings_metal(after, path, point) and head_of(after, path) == head_of(before, path)
    }
  }
}

proof fn stays_in_reach(before: Plan, after: Plan, reservoir: Segment, section: Segment) {
  require is_extended(before, after) and before.segments.has(reservoir)
  require is_in_reach(before, reservoir, section)
  claim is_in_reach(after, reservoir, section)

  prove every segment in before.segments {
    if fills(before, segment) { fills(after, segment) }
  } by {
    keeps_metal(before, after, segment.from)
  }
}

// The old point that `point` is, or that it hangs from.
spec fn base_of(before: Plan, after: Plan, point: Int) -> Int {
  if point < before.points.size { return point }
  after.segments[point - before.points.size + before.segments.size].from
}

// Metal that goes into a dead end has to come back the same way.
proof fn came_before(before: Plan, after: Plan, path: Path, at: Int) {
  require has_dead_ends(before, after) and is_path(after, path)
  require brings_metal(after, path, path.points[0]) and 0 <= at < path.points.size
  claim is_poured_from(before, base_of(before, after, path.points[at]), head_of(after, path))
  decreases path.points.size - at

  if at == path.segments.size {
    filling.cups_fill(before, path.points[at])
  } else {
    came_before(before, after, path, at + 1)
    if path.segments[at] < before.segments.size {
      filling.flows_on(
        before,
        path.points[at + 1],
        head_of(after, path),
        path.segments[at],
        path.points[at],
      )
    }
  }
}

pub proof fn changes_no_metal(before: Plan, after: Plan, point: Int) {
  require has_dead_ends(before, after) and 0 <= point < before.points.size
  claim gets_metal(after, point) == gets_metal(before, point)
  claim spills_at(after, point) == spills_at(before, point)

  keeps_metal(before, after, point)
  prove every path: Path {
    if brings_metal(after, path, point) { is_poured_from(before, point, head_of(after, path)) }
  } by {
    came_before(before, after, path, 0)
  }
}
