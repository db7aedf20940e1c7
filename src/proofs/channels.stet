// The lemmas for the proof of `attach`.
part of channels

proof fn new_feeder_fills(before: Plan, after: Plan, index: Int, level: Int) {
  require has_safe_ends(before, after) and before.segments.size <= index < after.segments.size
  require is_poured_from(before, after.segments[index].from, level)
  require height_at(after, after.pour, after.segments[index].to) <= level
  claim filling.fills(after, after.segments[index])

  feeder = after.segments[index]
  filling.flows_on(after, feeder.from, level, index, feeder.to)
}

proof fn does_no_harm(before: Plan, after: Plan, kind: Kind, channels: [Channel]) {
  require are_attached(before, after, kind, channels)
  require every channel in channels { is_harmless(before, kind, channel) }
  claim fills_alike(before, after)

  prove every index in before.segments.size..after.segments.size {
    channel = channels[index - before.segments.size]
    is_harmless(before, kind, channel)
      and is_built(before, after, kind, channel, after.segments[index])
  }

  prove has_safe_ends(before, after)
  prove every point in 0..before.points.size {
    filling.spills_at(after, point) == filling.spills_at(before, point)
  } by {
    growth.changes_no_metal(before, after, point)
  }

  prove every index, segment in before.segments {
    filling.is_unfilled(after, segment) == filling.is_unfilled(before, segment)
      and (segment.role is :rod or filling.fills(after, segment) == filling.fills(before, segment))
  } by {
    growth.fills_no_part(before, after, index)
  }

  prove every index in before.segments.size..after.segments.size {
    not filling.is_unfilled(after, after.segments[index])
  } by {
    channel = channels[index - before.segments.size]
    prove every level: Int {
      if kind is :feeder
          and is_poured_from(before, channel.from, level)
          and end_height(before, channel, before.pour) <= level {
        filling.fills(after, after.segments[index])
      }
    } by {
      new_feeder_fills(before, after, index, level)
    }
  }

  prove every point in before.points.size..after.points.size { not filling.spills_at(after, point) }
}
