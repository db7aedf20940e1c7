// Adds the channels that a plan lacks.
import ./escape { melt_out_depths }
import ./feeders { add_feeders }
import ./outlets { add_drains, add_vents }
import ./plan { Plan, plain }

pub fn mend(plan: Plan) -> Plan {
  lowest = melt_out_depths(plan).max() else panic("a plan has a point")
  fed = add_feeders(plan)
  vented = add_vents(fed)
  drained = add_drains(vented, lowest)

  // A drain is plugged for the pour, so it can trap air.
  add_vents(drained)
}

// The text of `given` as it was written, followed by the channels that `mended` has as well.
pub fn mended_text(text: Str, given: Plan, mended: Plan) -> Text {
  var written = copy text
  if mended.segments.size == given.segments.size { return written }

  if not text.ends_with("\n") { written.add("\n") }
  written.add("\n# Added by castcheck --mend\n")
  for channel in mended.segments[given.segments.size..] {
    (from, end) = (mended.points[channel.from], mended.points[channel.to])
    at = end.position
    opening = if end.opening is some(kind) { " {kind.name}" } else { "" }
    written.add("point {end.name} {plain(at.x)} {plain(at.y)} {plain(at.z)}{opening}\n")
    written.add("{channel.role.name} {channel.name} {from.name} {end.name} ")
    written.add("{plain(channel.thickness)}\n")
  }

  written
}
