// Names new channels, and adds them to a plan.
import ./filling { is_cup, is_poured_from }
import ./growth { ends_as_told, fills_alike, has_own_ends, has_safe_ends, is_extended }
import ./joining { can_join }
import ./plan { Amount, Opening, Plan, Point, Positive, Role, Segment, Up, height_at }
import ./steps { Place, height_of }

part proofs/channels

pub table Kind | role: Role | opening: Opening? {
  feeder       | :reservoir | none
  vent         | :rod       | :vent
  drain        | :rod       | :drain
}

// A channel runs from one of the plan's points to a new one, or if it's a joined vent, to a cup.
pub data Channel { from: Size, end: End, thickness: Amount }
pub type End = new_point(Place) | cup(Size)

// The channel at `point` would need a number that a plan can't have.
pub data TooLarge { kind: Kind, point: Text }

pub spec fn end_height(plan: Plan, channel: Channel, up: Up) -> Int {
  match channel.end {
    :new_point(place) => height_of(place, up)
    :cup(cup) => height_at(plan, up, cup)
  }
}

// A feeder has to fill, and a vent mustn't spill. A drain is plugged for the pour. Only a vent is
// joined, and only to the cup that the plan names.
pub spec fn is_harmless(plan: Plan, kind: Kind, channel: Channel) -> Bool {
  if channel.end is :cup(cup) {
    return kind is :vent and plan.vents_to == cup and can_join(plan, channel.from, cup)
  }

  top = end_height(plan, channel, plan.pour)
  channel.from < plan.points.size and match kind {
    :feeder => any level: Int { is_poured_from(plan, channel.from, level) and top <= level }
    :vent => every cup in 0..plan.points.size {
      if is_cup(plan, cup) { height_at(plan, plan.pour, cup) <= top }
    }
    :drain => true
  }
}

// Whether `segment`, which `after` has and `before` doesn't, is `channel`.
pub spec fn is_built(
  before: Plan,
  after: Plan,
  kind: Kind,
  channel: Channel,
  segment: Segment,
) -> Bool {
  segment.role == kind.role and segment.from == channel.from and match channel.end {
    :new_point(place) => before.points.size <= segment.to < after.points.size
      and is_at(after.points[segment.to], place)
    :cup(cup) => segment.to == cup
  }
}

spec fn is_at(point: Point, place: Place) -> Bool {
  point.position.x == place.x and point.position.y == place.y and point.position.z == place.z
}

// `after` is `before` with just these channels.
pub spec fn are_attached(before: Plan, after: Plan, kind: Kind, channels: [Channel]) -> Bool {
  is_extended(before, after)
    and ends_as_told(before, after)
    and has_own_ends(before, after)
    and after.segments.size == before.segments.size + channels.size
    and (every point in before.points.size..after.points.size {
      after.points[point].opening == kind.opening
    })
    and every i, channel in channels {
      is_built(before, after, kind, channel, after.segments[before.segments.size + i])
    }
}

// Each channel, and any new point of its, gets the next name of their kind that nothing has yet.
pub fn attach(take plan: Plan, kind: Kind, channels: [Channel]) -> Plan {
  proved require every channel in channels { is_harmless(plan, kind, channel) }
  claim if succeeds { are_attached(old plan, result, kind, channels) }
  claim if succeeds { fills_alike(old plan, result) }
  claim if channels.is_empty() { succeeds and result == old plan }

  spec before = plan
  taken = names_of_kind(plan, kind)
  var points = take plan.points, segments = take plan.segments, number = 1
  for at, channel in channels {
    invariant are_attached(before, Plan { ..before, points, segments }, kind, channels[..at])

    while taken.has("{kind.name}-{number}") { number += 1 }
    name = "{kind.name}-{number}"
    number += 1

    from = channel.from
    thickness = Positive.of(channel.thickness) else fail TooLarge { kind, point: points[from].name }
    to: Size = match channel.end {
      :new_point(place) => {
        position = place.position() else fail TooLarge { kind, point: points[from].name }
        points.push(Point { name, position, opening: kind.opening })
        points.size - 1
      }
      :cup(cup) => cup
    }

    segments.push(Segment { name, role: kind.role, from, to, thickness })
  }

  after = Plan { ..plan, points, segments }
  proof does_no_harm(before, after, kind, channels)
  after
}

fn names_of_kind(plan: Plan, kind: Kind) -> Set<Text> {
  var names = Set<Text>()
  for point in plan.points {
    if point.name.starts_with(kind.name) { names.add(point.name) }
  }

  for segment in plan.segments {
    if segment.name.starts_with(kind.name) { names.add(segment.name) }
  }

  names
}
