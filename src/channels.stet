// Names new channels, and adds them to a plan.
import ./filling { is_cup, is_poured_from }
import ./growth { fills_alike, has_dead_ends, is_extended }
import ./plan { Amount, Opening, Plan, Point, Positive, Role, Segment, height_at }
import ./steps { Place, height_of }

part proofs/channels

pub table Kind | role: Role | opening: Opening? {
  feeder       | :reservoir | none
  vent         | :rod       | :vent
  drain        | :rod       | :drain
}

// A channel runs from one of the plan's points to a new one.
pub data Channel { from: Size, end: Place, thickness: Amount }

// The channel at `point` would need a number that a plan can't have.
pub data TooLarge { kind: Kind, point: Text }

// A feeder has to fill, and a vent mustn't spill. A drain is plugged for the pour.
pub spec fn is_harmless(plan: Plan, kind: Kind, channel: Channel) -> Bool {
  top = height_of(channel.end, plan.pour)
  channel.from < plan.points.size and match kind {
    :feeder => any level: Int { is_poured_from(plan, channel.from, level) and top <= level }
    :vent => every cup in 0..plan.points.size {
      if is_cup(plan, cup) { height_at(plan, plan.pour, cup) <= top }
    }
    :drain => true
  }
}

// Whether `segment` and its new `point`, whose index is `to`, are `channel`.
pub spec fn is_built(
  kind: Kind,
  channel: Channel,
  segment: Segment,
  point: Point,
  to: Int,
) -> Bool {
  segment.role == kind.role
    and segment.from == channel.from
    and segment.to == to
    and point.opening == kind.opening
    and point.position.x == channel.end.x
    and point.position.y == channel.end.y
    and point.position.z == channel.end.z
}

// `after` is `before` with just these channels.
pub spec fn are_attached(before: Plan, after: Plan, kind: Kind, channels: [Channel]) -> Bool {
  (points, segments) = (before.points.size, before.segments.size)
  is_extended(before, after)
    and after.points.size == points + channels.size
    and after.segments.size == segments + channels.size
    and every i, channel in channels {
      is_built(kind, channel, after.segments[segments + i], after.points[points + i], points + i)
    }
}

// Each channel and its new point get the next name of their kind that nothing has yet.
pub fn attach(take plan: Plan, kind: Kind, channels: [Channel]) -> Plan {
  proved require every channel in channels { is_harmless(plan, kind, channel) }
  claim if succeeds { are_attached(old plan, result, kind, channels) }
  claim if succeeds { fills_alike(old plan, result) }
  claim if channels.is_empty() { succeeds and result == old plan }

  spec before = plan
  taken = names_of_kind(plan, kind)
  var points = take plan.points, segments = take plan.segments, number = 1
  for at, channel in channels {
    invariant points.size == before.points.size + at and segments.size == before.segments.size + at

    while taken.has("{kind.name}-{number}") { number += 1 }
    name = "{kind.name}-{number}"
    number += 1

    from = channel.from
    position = channel.end.position() else fail TooLarge { kind, point: points[from].name }
    thickness = Positive.of(channel.thickness) else fail TooLarge { kind, point: points[from].name }
    segments.push(Segment { name, role: kind.role, from, to: points.size, thickness })
    points.push(Point { name, position, opening: kind.opening })
  }

  after = Plan { ..plan, points, segments }
  proof does_no_harm(before, after, kind, channels)
  after
}

fn names_of_kind(plan: Plan, kind: Kind) -> Set<Text> {
  var names = Set<Text>()
  for point in plan.points {
    if point.name.starts_with(kind.name) { names.add(point.name) }
  }

  for segment in plan.segments {
    if segment.name.starts_with(kind.name) { names.add(segment.name) }
  }

  names
}
