// A slow, plain mend, written from the rules in README.md. It tries one step after another, and
// checks the whole plan again for each section. It mustn't call the real code, or a slip there
// would be in both.
import ./model { Model, cups_of, height, points_of }
import ./plan { Amount, Opening, Plan, Point, Positive, Role, Segment, Up, Vector }

pub fn mend(given: Plan) -> Plan {
  as_told = with_channels(given)
  if given.vents_to is none { return as_told }

  unjoined = with_channels(Plan { ..given, vents_to: none })
  if openings(as_told) <= openings(unjoined) { return as_told }
  Plan { ..given, points: unjoined.points, segments: unjoined.segments }
}

pub fn openings(casting: Plan) -> Int {
  casting.points.count(point => point.opening == :vent)
    + casting.points.count(point => point.opening == :drain)
}

fn with_channels(given: Plan) -> Plan {
  vented = with_vents(with_feeders(given))
  lowest = points_of(given).map(point => height(given, given.melt_out, point)).min()
  with_vents(with_drains(vented, lowest else panic("a plan has a point")))
}

fn with_feeders(given: Plan) -> Plan {
  up = given.pour
  sections = given.segments.filter(segment => segment.role is :piece).sorted_by(section => {
    (-section.thickness.units, -max(height(given, up, section.from), height(given, up, section.to)))
  })

  var casting = copy given
  for section in sections {
    if not Model(casting).needs_feeder(section) { continue }

    is_to_higher = height(given, up, section.to) > height(given, up, section.from)
    top = if is_to_higher { section.to } else { section.from }
    thickness = Amount.units((given.ratio.units * section.thickness.units + 999) / 1000)
    square = i128(section.thickness.units.pow(2)) * dot(parts(up), parts(up))
    end = end_of_run(casting, top, feeder_step(casting, top), 1, at => {
      rise = i128(dot(at, parts(up)) - height(given, up, top))
      rise * rise >= square
    })

    fed = with_channel(casting, "feeder", :reservoir, top, end, none, thickness)
    if [top, casting.points.size].all(point => Model(fed).gets_metal(point)) { casting = fed }
  }

  casting
}

fn feeder_step(casting: Plan, top: Int) -> [Int; 3] {
  up = parts(casting.pour)
  var step = step_toward(up)
  start = parts(casting.points[top].position)
  is_in_the_way = casting.segments.any(segment => {
    far = parts(
      casting.points[if segment.from == top { segment.to } else { segment.from }].position
    )
    offset = [far[0] - start[0], far[1] - start[1], far[2] - start[2]]
    length = dot(offset, step) / 1000
    (segment.from == top or segment.to == top)
      and length > 0
      and length * length == dot(offset, offset)
  })

  next = (nearest_axis(up) + 1) % 3
  if is_in_the_way {
    step[next] = if up[next] < 0 { -1000 } else { 1000 }
  }

  step
}

fn with_vents(before: Plan) -> Plan {
  found = Model(before)
  up = parts(before.pour)
  var casting = copy before
  for top in found.tops(
    before.pour,
    1,
    points_of(before).filter(point => not found.is_vented(point)),
  ) {
    if before.vents_to is some(cup) and can_join(casting, top, cup) {
      name = next_name(casting, "vent")
      rod = Segment { name, role: :rod, from: top, to: cup, thickness: before.vent_thickness }
      casting = Plan { ..casting, segments: casting.segments + [rod] }
      continue
    }

    end = end_of_run(casting, top, step_toward(up), 10, at => {
      cups_of(before).all(cup => dot(at, up) >= height(before, before.pour, cup))
    })

    casting = with_channel(casting, "vent", :rod, top, end, :vent, before.vent_thickness)
  }

  casting
}

// Tries the rod, to see that it doesn't descend, and leaves just the same unfilled parts and
// spills.
pub fn can_join(casting: Plan, from: Int, cup: Int) -> Bool {
  rod = Segment { name: "trial", role: :rod, from, to: cup, thickness: casting.vent_thickness }
  joined = Plan { ..casting, segments: casting.segments + [rod] }
  height(casting, casting.pour, from) <= height(casting, casting.pour, cup)
    and unfilled_and_spills(joined) == unfilled_and_spills(casting)
}

fn unfilled_and_spills(casting: Plan) -> (List<Segment>, List<Int>) {
  found = Model(casting)
  unfilled = casting.segments.filter(segment => {
    segment.role is not :rod
      and not (found.gets_metal(segment.from) and found.gets_metal(segment.to))
  })

  spills = points_of(casting).filter(point => {
    casting.points[point].opening is some(:cup | :vent)
      and found.levels[point] is some(level)
      and height(casting, casting.pour, point) < level
  })

  (unfilled, spills)
}

fn with_drains(before: Plan, lowest: Int) -> Plan {
  found = Model(before)
  up = parts(before.melt_out)
  step = step_toward([-up[0], -up[1], -up[2]])
  undrained = points_of(before).filter(point => not found.is_drained(point))
  var casting = copy before
  for bottom in found.tops(before.melt_out, -1, undrained) {
    end = end_of_run(casting, bottom, step, 10, at => dot(at, up) <= lowest)
    casting = with_channel(casting, "drain", :rod, bottom, end, :drain, before.vent_thickness)
  }

  casting
}

// In thousandths of a millimeter.
fn parts(vector: Vector) -> [Int; 3] { [vector.x.units, vector.y.units, vector.z.units] }

fn dot(a: [Int; 3], b: [Int; 3]) -> Int { a[0] * b[0] + a[1] * b[1] + a[2] * b[2] }

fn nearest_axis(way: [Int; 3]) -> Int { [0, 1, 2].sorted_by(axis => -way[axis].abs())[0] }

fn step_toward(way: [Int; 3]) -> [Int; 3] {
  var step = [0, 0, 0]
  step[nearest_axis(way)] = 1000 * way[nearest_axis(way)].sign()
  step
}

fn end_of_run(
  casting: Plan,
  from: Int,
  step: [Int; 3],
  fewest: Int,
  will_do: fn([Int; 3]) -> Bool,
) -> Vector {
  var at = parts(casting.points[from].position), count = 0
  while count < fewest
      or not will_do(at)
      or casting.points.any(point => parts(point.position) == at) {
    for axis in 0..3 { at[axis] += step[axis] }
    count += 1
  }

  Vector { x: Amount.units(at[0]), y: Amount.units(at[1]), z: Amount.units(at[2]) }
}

fn with_channel(
  casting: Plan,
  kind: Str,
  role: Role,
  from: Int,
  position: Vector,
  opening: Opening?,
  thickness: Positive,
) -> Plan {
  name = next_name(casting, kind)
  Plan {
    ..casting,
    points: casting.points + [Point { name, position, opening }],
    segments: casting.segments + [Segment { name, role, from, to: casting.points.size, thickness }],
  }
}

fn next_name(casting: Plan, kind: Str) -> Text {
  names = casting.points.map(point => point.name) + casting.segments.map(segment => segment.name)
  var number = 1
  while names.has("{kind}-{number}") { number += 1 }
  "{kind}-{number}"
}
