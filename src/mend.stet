// Adds the channels that a plan lacks.
import ./channels { TooLarge }
import ./escape { melt_out_depths }
import ./feeders { add_feeders }
import ./filling { is_unfilled, spills_at }
import ./findings { is_drained, is_sound, is_vented }
import ./growth { ends_as_told, fills_alike, is_extended, is_supplied }
import ./outlets { add_drains, add_vents }
import ./plan { Plan, plain }
import ./routes { Path, is_path }

part proofs/mend

pub fn mend(plan: Plan) -> Plan {
  // The mended plan is the given plan plus new channels, and a sound plan comes back unchanged.
  claim if succeeds { is_extended(plan, result) }
  claim if is_sound(plan) { succeeds and result == plan }

  // It has no trapped air or undrained wax, and just the given plan's unfilled parts and spills.
  claim if succeeds {
    is_vented(result) and is_drained(result) and fills_alike(plan, result)
  }

  // No section that was fed, with enough head, stops being so.
  claim if succeeds {
    every section in plan.segments {
      if is_supplied(plan, section) { is_supplied(result, section) }
    }
  }

  // A joined vent ends at the cup that `vents_to` names, and adds no opening. Without that setting,
  // every channel ends at a new point.
  claim if succeeds { ends_as_told(plan, result) }

  mended = with_fewest_openings(plan)
  prove every section in plan.segments {
    if is_supplied(plan, section) { is_supplied(mended, section) }
  } by {
    growth.stays_supplied(plan, mended, section)
  }

  mended
}

// Joins the vents that it can, unless joining none would leave fewer openings.
fn with_fewest_openings(plan: Plan) -> Plan {
  claim if succeeds { is_cured(plan, result) }
  claim if is_sound(plan) { succeeds and result == plan }
  claim if plan.vents_to is none and succeeds { add_channels(plan) returns own and result == own }
  claim if succeeds and add_channels(Plan { ..plan, vents_to: none }) returns unjoined {
    openings_in(result) <= openings_in(unjoined)
  }

  mended = add_channels(plan)
  if plan.vents_to is none { return mended }

  // No mend takes an opening away, so one that adds none can't be bettered. Stopping here saves
  // making the whole mend a second time.
  if openings(mended) == openings(plan) { return mended }

  // A vent's own opening may drain wax too, so joining it can cost a drain, and a vent for that.
  unjoined = add_channels(Plan { ..plan, vents_to: none }) catch TooLarge(_) { return mended }
  if openings(mended) <= openings(unjoined) { return mended }

  proof cures_either(plan, unjoined, Plan { ..unjoined, vents_to: plan.vents_to })
  Plan { ..unjoined, vents_to: plan.vents_to }
}

// The vents and drains that a plan has.
fn openings(plan: Plan) -> Int {
  claim result == openings_in(plan)

  plan.points.count(point => point.opening is not none and point.opening != :cup)
}

// Joins every vent that it can.
fn add_channels(plan: Plan) -> Plan {
  claim if succeeds {
    is_cured(plan, result) and openings_in(result) >= openings_in(plan)
  }

  claim if is_sound(plan) { succeeds and result == plan }

  lowest = melt_out_depths(plan).max() else panic("a plan has a point")
  fed = add_feeders(plan)
  vented = add_vents(fed)
  drained = add_drains(vented, lowest)

  // A drain is plugged for the pour, so it can trap air.
  mended = add_vents(drained)
  proof keeps_openings(plan, mended)
  mended
}

spec fn is_cured(given: Plan, mended: Plan) -> Bool {
  is_vented(mended)
    and is_drained(mended)
    and fills_alike(given, mended)
    and ends_as_told(given, mended)
}

pub spec fn openings_in(plan: Plan) -> Int {
  plan.points.count(point => point.opening is some(:vent | :drain))
}

// A mend with `vents_to` never leaves more openings than that of the same plan without it.
pub proof fn joining_adds_no_opening(plan: Plan) {
  claim if mend(plan) returns mended and mend(Plan { ..plan, vents_to: none }) returns unjoined {
    openings_in(mended) <= openings_in(unjoined)
  }
}

// The text of `given` as it was written, followed by the channels that `mended` has as well.
pub fn mended_text(text: Str, given: Plan, mended: Plan) -> Text {
  claim result.starts_with(text)
  claim if mended == given { result == text }

  var written = copy text
  if mended.segments.size == given.segments.size { return written }

  if not text.ends_with("\n") { written.add("\n") }
  written.add("\n# Added by castcheck --mend\n")
  for channel in mended.segments[given.segments.size..] {
    (from, end) = (mended.points[channel.from], mended.points[channel.to])
    if channel.to >= given.points.size {
      at = end.position
      opening = if end.opening is some(kind) { " {kind.name}" } else { "" }
      written.add("point {end.name} {plain(at.x)} {plain(at.y)} {plain(at.z)}{opening}\n")
    }

    written.add("{channel.role.name} {channel.name} {from.name} {end.name} ")
    written.add("{plain(channel.thickness)}\n")
  }

  written
}
