// Where a new channel ends. It runs from its point in equal steps, each 1 mm along an axis or two.
import ./plan { Amount, Coordinate, Plan, Positive, Up, Vector, height, rises_by, to_millimeters }

// A position that may be too far out for a plan to have.
pub data Place { x: Amount, y: Amount, z: Amount }

pub spec fn is_after(place: Place, start: Vector, count: Int, step: Vector) -> Bool {
  place.x.units == start.x.units + count * step.x.units
    and place.y.units == start.y.units + count * step.y.units
    and place.z.units == start.z.units + count * step.z.units
}

pub fn place_after(start: Vector, count: Int, step: Vector) -> Place {
  Place { x: start.x + step.x * count, y: start.y + step.y * count, z: start.z + step.z * count }
}

pub spec fn height_of(place: Place, up: Up) -> Int {
  place.x.units * up.x.units + place.y.units * up.y.units + place.z.units * up.z.units
}

pub fn Place.height(self, up: Up) -> Int {
  claim result == height_of(self, up)

  @x.units * up.x.units + @y.units * up.y.units + @z.units * up.z.units
}

// None if a plan can't have it.
pub fn Place.position(self) -> Vector? {
  Vector { x: try Coordinate.of(@x), y: try Coordinate.of(@y), z: try Coordinate.of(@z) }
}

// A step along the axis that's nearest to `way`. Ties go to x, then y.
pub fn straight_step(way: Up) -> Vector {
  (x, y, z) = (way.x.units.abs(), way.y.units.abs(), way.z.units.abs())
  if x >= y and x >= z { return Vector { x: along(way.x), y: 0, z: 0 } }
  if y >= z { return Vector { x: 0, y: along(way.y), z: 0 } }
  Vector { x: 0, y: 0, z: along(way.z) }
}

// The straight step, with 1 mm along the next axis as well.
pub fn slanted_step(way: Up) -> Vector {
  straight = straight_step(way)
  if straight.x != 0 { return Vector { ..straight, y: along(way.y) } }
  if straight.y != 0 { return Vector { ..straight, z: along(way.z) } }
  Vector { ..straight, x: along(way.x) }
}

// Forwards along an axis, or backwards if the way has a negative `part` there.
fn along(part: Coordinate) -> Coordinate {
  if part < 0 { -1 } else { 1 }
}

// Whether `to` lies in exactly the direction of a straight `step` from `from`.
pub fn lies_ahead(from: Vector, to: Vector, step: Vector) -> Bool {
  (to.x - from.x).units.sign() == step.x.units.sign()
    and (to.y - from.y).units.sign() == step.y.units.sign()
    and (to.z - from.z).units.sign() == step.z.units.sign()
}

// The fewest steps that rise by `length`.
pub fn steps_to_rise(length: Positive, step: Vector, up: Up) -> Int {
  rise = height(step, up)

  // Rounding the estimate down keeps it from being too many, and the exact rule does the rest.
  estimate = (F64(length) / to_millimeters(rise, up)).floor()
  var count = estimate.to_int() else panic("a step rises by more than half a millimeter")
  while not rises_by(count * rise, length, up) { count += 1 }
  count
}

// The places that have a point.
pub type Space {
  taken: Set<Place>,

  // How many places in a row are known to be taken, from a place and by a step. Without these, many
  // channels along one line would each have to pass the ends of all the others.
  runs: Map<(Place, Vector), Size> = Map(),
}

pub fn Space.new(casting: Plan) -> Space {
  places = casting.points.map(point => {
    Place { x: point.position.x, y: point.position.y, z: point.position.z }
  })

  Space { taken: Set.of(places) }
}

pub fn Space.occupy(edit self, place: Place) { @taken.add(place) }

// The first place that has no point, of those that are at least `least` steps from `start`.
pub fn Space.first_free(edit self, start: Vector, step: Vector, least: Int) -> Place {
  claim any count: Int { count >= least and is_after(result, start, count, step) }

  var count = least, passed = List<Int>()
  while @taken.has(place_after(start, count, step)) {
    passed.push(count)
    count += @runs.get((place_after(start, count, step), step)) else 1
  }

  for earlier in passed {
    @runs[(place_after(start, earlier, step), step)] = count - earlier
  }

  end = place_after(start, count, step)
  prove is_after(end, start, count, step)
  end
}
