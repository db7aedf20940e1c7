import ./drawing { draw_plans, draw_plans_with_thin_sprues }
import ./plan { Segment }

// `casting`, with the points and segments of `other` after its own, and nothing to join the two.
fn beside(casting: Plan, other: Plan) -> Plan {
  shift = casting.points.size
  added = other.segments.map(segment => {
    Segment { ..segment, from: segment.from + shift, to: segment.to + shift }
  })

  Plan { ..casting, points: casting.points + other.points, segments: casting.segments + added }
}

test "a separate tree in the same mold neither adds trouble to a tree, nor hides any" (seed: u64) {
  plans = draw_plans(seed, 10) + draw_plans_with_thin_sprues(seed, 10)
  for pair in plans.chunks(2) {
    (points, segments) = (pair[0].points.size, pair[0].segments.size)
    alone = examine(pair[0])
    both = examine(beside(pair[0], pair[1]))
    expect both.trapped_air.filter(pocket => pocket.points[0] < points) == alone.trapped_air
    expect both.undrained_wax.filter(pocket => pocket.points[0] < points) == alone.undrained_wax
    expect both.unfilled.filter(index => index < segments) == alone.unfilled
    expect both.spills.filter(point => point < points) == alone.spills
    expect both.cut_off.filter(index => index < segments) == alone.cut_off
    expect both.head.too_little.filter(index => index < segments) == alone.head.too_little
  }
}
