// The lemmas for the proofs about a mend. All that a path did in a plan, it still does once the
// plan has grown. A dead end opens no new way, and a joined vent none that matters.
part of growth

// Each new segment runs from an old point to a new point of its own, or is a vent that can be
// joined.
pub spec fn has_safe_ends(before: Plan, after: Plan) -> Bool {
  is_extended(before, after)
    and has_own_ends(before, after)
    and every index in before.segments.size..after.segments.size {
      (from, to) = (after.segments[index].from, after.segments[index].to)
      from < before.points.size
        and if to < before.points.size { before.vents_to == to and can_join(before, from, to) }
    }
}

// No two new segments end at the same new point.
pub spec fn has_own_ends(before: Plan, after: Plan) -> Bool {
  every i in before.segments.size..after.segments.size {
    every j in before.segments.size..after.segments.size {
      if after.segments[i].to == after.segments[j].to
          and after.segments[i].to >= before.points.size {
        i == j
      }
    }
  }
}

pub proof fn keeps_path(before: Plan, after: Plan, path: Path) {
  require is_extended(before, after) and is_path(before, path)
  claim is_path(after, path)
  claim every point in path.points {
    height_at(after, after.pour, point) == height_at(before, before.pour, point)
      and height_at(after, after.melt_out, point) == height_at(before, before.melt_out, point)
  }
}

proof fn keeps_metal(before: Plan, after: Plan, point: Int) {
  require is_extended(before, after)
  claim every path: Path {
    if brings_metal(before, path, point) {
      brings_metal(after, path, point) and cup_height(after, path) == cup_height(before, path)
    }
  }
}

proof fn stays_in_reach(before: Plan, after: Plan, reservoir: Segment, section: Segment) {
  require is_extended(before, after) and before.segments.has(reservoir)
  require is_in_reach(before, reservoir, section)
  claim is_in_reach(after, reservoir, section)

  prove every segment in before.segments {
    if fills(before, segment) { fills(after, segment) }
  } by {
    keeps_metal(before, after, segment.from)
  }
}

// Metal at `level` got to `point` already, or is that of the vents' cup and upsets nothing there.
spec fn takes_level(before: Plan, point: Int, level: Int) -> Bool {
  is_poured_from(before, point, level)
    or (before.vents_to is some(cup)
      and has_level(before, cup, level)
      and can_flood(before, point, level))
}

spec fn takes_metal(before: Plan, point: Int, cup_level: Int) -> Bool {
  any level: Int { level >= cup_level and takes_level(before, point, level) }
}

proof fn crosses_old(before: Plan, point: Int, cup_level: Int, index: Int, neighbor: Int) {
  require 0 <= index < before.segments.size
    and routes.joins(before.segments[index], neighbor, point)
  require takes_metal(before, point, cup_level)
    and height_at(before, before.pour, neighbor) <= cup_level
  claim takes_metal(before, neighbor, cup_level)

  prove every level: Int {
    if level >= cup_level and takes_level(before, point, level) {
      takes_level(before, neighbor, level)
    }
  } by {
    if is_poured_from(before, point, level) {
      filling.flows_on(before, point, level, index, neighbor)
    } else {
      joining.floods_on(before, point, level, index, neighbor)
    }
  }
}

// Both ends of a joined vent take metal up to the cup's level, and no higher.
proof fn crosses_joined(before: Plan, from: Int, cup: Int, cup_level: Int) {
  require before.vents_to == cup and can_join(before, from, cup)
  claim takes_metal(before, from, cup_level) == takes_metal(before, cup, cup_level)

  joining.is_not_upset(before, from)
}

// Metal that goes into a dead end has to come back the same way.
proof fn came_before(before: Plan, after: Plan, path: Path, at: Int) {
  require has_safe_ends(before, after) and is_path(after, path)
  require brings_metal(after, path, path.points[0]) and 0 <= at < path.points.size
  claim if path.points[at] < before.points.size {
    takes_metal(before, path.points[at], cup_height(after, path))
  } else {
    every index in before.segments.size..after.segments.size {
      if after.segments[index].to == path.points[at] {
        takes_metal(before, after.segments[index].from, cup_height(after, path))
      }
    }
  }

  decreases path.points.size - at

  cup_level = cup_height(after, path)
  if at == path.segments.size {
    filling.cups_fill(before, path.points[at])
  } else {
    came_before(before, after, path, at + 1)
    index = path.segments[at]
    if index < before.segments.size {
      crosses_old(before, path.points[at + 1], cup_level, index, path.points[at])
    } else if after.segments[index].to < before.points.size {
      crosses_joined(before, after.segments[index].from, after.segments[index].to, cup_level)
    }
  }
}

proof fn takes_all_metal(before: Plan, after: Plan, point: Int) {
  require has_safe_ends(before, after) and 0 <= point < before.points.size
  claim every path: Path {
    if brings_metal(after, path, point) { takes_metal(before, point, cup_height(after, path)) }
  } by {
    came_before(before, after, path, 0)
  }
}

// Only a joined vent can bring metal to an old point that had none, and even then nothing spills.
pub proof fn changes_no_metal(before: Plan, after: Plan, point: Int) {
  require has_safe_ends(before, after) and 0 <= point < before.points.size
  claim if before.vents_to is none { gets_metal(after, point) == gets_metal(before, point) }
  claim spills_at(after, point) == spills_at(before, point)

  keeps_metal(before, after, point)
  takes_all_metal(before, after, point)
  joining.is_not_upset(before, point)
}

// A part that fills now had metal at `end` already.
proof fn had_metal(before: Plan, after: Plan, index: Int, end: Int, other: Int) {
  require has_safe_ends(before, after) and 0 <= index < before.segments.size
  require before.segments[index].role is not :rod
    and routes.joins(before.segments[index], end, other)
  require gets_metal(after, end) and gets_metal(after, other)
  claim gets_metal(before, end)

  takes_all_metal(before, after, end)
  takes_all_metal(before, after, other)
  joining.is_not_upset(before, end)
  prove every level: Int {
    if is_poured_from(before, other, level) and height_at(before, before.pour, end) <= level {
      gets_metal(before, end)
    }
  } by {
    filling.flows_on(before, other, level, index, end)
  }

  prove any level: Int { takes_level(before, end, level) }
  prove any level: Int { takes_level(before, other, level) }
}

// Metal stands no higher than it did at a point that had any.
proof fn keeps_level(before: Plan, after: Plan, point: Int, level: Int) {
  require has_safe_ends(before, after) and 0 <= point < before.points.size
  require gets_metal(before, point) and is_poured_from(after, point, level)
  claim any was: Int { was >= level and is_poured_from(before, point, was) }

  takes_all_metal(before, after, point)
  joining.is_not_upset(before, point)
}

proof fn covers_no_section(before: Plan, after: Plan, index: Int) {
  require has_safe_ends(before, after) and 0 <= index < before.segments.size
  require fills(before, before.segments[index])
  claim is_covered(after, before.segments[index]) == is_covered(before, before.segments[index])

  section = before.segments[index]
  keeps_metal(before, after, section.from)
  keeps_metal(before, after, section.to)
  prove every level: Int {
    filling.lies_under(after, section, level) == filling.lies_under(before, section, level)
  }

  prove every level: Int {
    if is_poured_from(after, section.from, level)
        and is_poured_from(after, section.to, level)
        and filling.lies_under(before, section, level) {
      is_covered(before, section)
    }
  } by {
    keeps_level(before, after, section.from, level)
    prove every was: Int {
      if was >= level and is_poured_from(before, section.from, was) { is_covered(before, section) }
    } by {
      filling.flows_on(before, section.from, was, index, section.to)
    }
  }
}

pub proof fn fills_no_part(before: Plan, after: Plan, index: Int) {
  require has_safe_ends(before, after) and 0 <= index < before.segments.size
  claim is_unfilled(after, before.segments[index]) == is_unfilled(before, before.segments[index])
  claim before.segments[index].role is :rod
    or fills(after, before.segments[index]) == fills(before, before.segments[index])

  segment = before.segments[index]
  keeps_metal(before, after, segment.from)
  keeps_metal(before, after, segment.to)
  if segment.role is not :rod and fills(after, segment) {
    had_metal(before, after, index, segment.from, segment.to)
    had_metal(before, after, index, segment.to, segment.from)
    covers_no_section(before, after, index)
  }
}
