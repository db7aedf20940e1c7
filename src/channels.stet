// Names new channels, and adds them to a plan.
import ./plan { Amount, Opening, Plan, Point, Positive, Role, Segment }
import ./steps { Place }

pub table Kind | role: Role | opening: Opening? {
  feeder       | :reservoir | none
  vent         | :rod       | :vent
  drain        | :rod       | :drain
}

// A channel runs from one of the plan's points to a new one.
pub data Channel { from: Size, end: Place, thickness: Amount }

// The channel at `point` would need a number that a plan can't have.
pub data TooLarge { kind: Kind, point: Text }

// Each channel and its new point get the next name of their kind that nothing has yet.
pub fn attach(take plan: Plan, kind: Kind, channels: [Channel]) -> Plan {
  taken = names_of_kind(plan, kind)
  var points = take plan.points, segments = take plan.segments, number = 1
  for channel in channels {
    while taken.has("{kind.name}-{number}") { number += 1 }
    name = "{kind.name}-{number}"
    number += 1

    from = channel.from
    position = channel.end.position() else fail TooLarge { kind, point: points[from].name }
    thickness = Positive.of(channel.thickness) else fail TooLarge { kind, point: points[from].name }
    segments.push(Segment { name, role: kind.role, from, to: points.size, thickness })
    points.push(Point { name, position, opening: kind.opening })
  }

  Plan { ..plan, points, segments }
}

fn names_of_kind(plan: Plan, kind: Kind) -> Set<Text> {
  var names = Set<Text>()
  for point in plan.points {
    if point.name.starts_with(kind.name) { names.add(point.name) }
  }

  for segment in plan.segments {
    if segment.name.starts_with(kind.name) { names.add(segment.name) }
  }

  names
}
