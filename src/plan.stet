// A casting plan: the piece and its rods, as segments between points, and how the mold is turned.

// Lengths are in millimeters. They're exact, so that "level" and "exactly the ratio" mean just
// that, and their ranges keep the arithmetic on them from overflowing.
pub type Amount = Decimal(3)
pub type Coordinate = Amount where -100_000 <= it <= 100_000
pub type Positive = Amount where 0 < it <= 100_000

// A number as it's written: exact, and without trailing zeros.
pub fn plain(number: Amount) -> Text { number.text().without_trailing_zeros() }

pub data Vector { x: Coordinate, y: Coordinate, z: Coordinate }

// The direction, in the plan's coordinates, that points at the ceiling. Its length doesn't matter.
pub type Up = Vector where it.x != 0 or it.y != 0 or it.z != 0

// How high `position` is, in units that depend on the length of `up`. Use it to compare heights.
pub fn height(position: Vector, up: Up) -> Int {
  position.x.units * up.x.units + position.y.units * up.y.units + position.z.units * up.z.units
}

// Converts a `height`, or the difference between two, for people to read.
pub fn to_millimeters(rise: Int, up: Up) -> F64 { F64(rise) / F64(height(up, up)).sqrt() / 1000.0 }

// Whether a difference in `height` comes to `length` or more. Squaring both keeps it exact, since
// the length of `up` may be irrational.
pub fn rises_by(rise: Int, length: Positive, up: Up) -> Bool {
  rise >= 0 and i128(rise) * rise >= i128(length.units) * length.units * height(up, up)
}

// The least difference in `height` that comes to `length`.
pub fn least_rise(length: Positive, up: Up) -> Int {
  claim rises_by(result, length, up) and not rises_by(result - 1, length, up)

  // The float may be a few units off, so the exact rule does the rest.
  estimate = F64(length.units) * F64(height(up, up)).sqrt()
  var rise = estimate.to_int() else panic("a length in any direction fits in an Int")
  while rises_by(rise - 1, length, up) { rise -= 1 }
  while not rises_by(rise, length, up) { rise += 1 }
  rise
}

// How far a difference in `height` falls short of `length`, for people to read. Subtracting whole
// units first keeps exactly 0.1 mm from coming out as a little less.
pub fn millimeters_short(rise: Int, length: Positive, up: Up) -> F64 {
  (F64(length.units) - F64(rise) / F64(height(up, up)).sqrt()) / 1000.0
}

// A place where the wax reaches the outside of the mold. A drain is plugged before the pour.
pub type Opening = cup | vent | drain

pub data Point { name: Text, position: Vector, opening: Opening? = none }

pub type Role = piece | rod | reservoir

// A straight stretch of wax. `from` and `to` are indexes of points, and their order doesn't matter.
pub data Segment {
  name: Text,
  role: Role,
  from: Size,
  to: Size,
  thickness: Positive,
  volume: Positive? = none,  // In cubic centimeters, if the segment isn't a solid round bar.
}

pub const usual_vent_thickness: Positive = 3

pub data Plan {
  points: List<Point>,
  segments: List<Segment>,
  pour: Up,
  melt_out: Up,
  ratio: Positive,
  density: Positive,                                // In grams per cubic centimeter.
  vent_thickness: Positive = usual_vent_thickness,  // Of the vents and drains that a mend adds.
  vents_to: Size? = none,                           // The cup that a mend joins its vents to.
}
  where points.any(point => point.opening == :cup),
    every segment in segments { segment.from < points.size and segment.to < points.size },
    if vents_to is some(cup) { cup < points.size and points[cup].opening == :cup }

pub fn Segment.other_end(self, point: Size) -> Size {
  if @from == point { @to } else { @from }
}

pub fn Plan.cups(self) -> List<Size> {
  indexes(@points.size).filter(point => @points[point].opening == :cup)
}

pub fn Plan.ends_at_cup(self, segment: Segment) -> Bool {
  @points[segment.from].opening == :cup or @points[segment.to].opening == :cup
}

pub fn Plan.is_reservoir(self, segment: Segment) -> Bool {
  segment.role is :reservoir or @ends_at_cup(segment)
}

pub fn Plan.reservoirs(self) -> List<Size> {
  indexes(@segments.size).filter(index => @is_reservoir(@segments[index]))
}

pub fn Plan.pour_height(self, point: Size) -> Int { height(@points[point].position, @pour) }

// The height of a segment's higher end, in the pouring position.
pub fn Plan.top(self, segment: Segment) -> Int {
  max(@pour_height(segment.from), @pour_height(segment.to))
}

// The point at that end, or the one that's written first if the segment is level.
pub fn Plan.top_end(self, segment: Segment) -> Size {
  if @pour_height(segment.from) >= @pour_height(segment.to) { segment.from } else { segment.to }
}

pub fn Plan.highest_cup_height(self) -> Int {
  @cups().map(cup => @pour_height(cup)).max() else panic("a plan has a cup")
}

// For each point, the indexes of the segments that end there.
pub fn Plan.segments_by_point(self) -> List<List<Size>> {
  claim result.size == @points.size
  claim every index, segment in @segments {
    result[segment.from].has(index) and result[segment.to].has(index)
  }

  claim every point, indexes in result {
    every index in indexes {
      index < @segments.size and (@segments[index].from == point or @segments[index].to == point)
    }
  }

  var touching = List.filled(@points.size, List<Size>())
  for index, segment in @segments {
    touching[segment.from].push(index)
    touching[segment.to].push(index)
  }

  touching
}

pub spec fn height_at(plan: Plan, up: Up, point: Int) -> Int {
  position = plan.points[point].position
  position.x.units * up.x.units + position.y.units * up.y.units + position.z.units * up.z.units
}

pub spec fn top_of(plan: Plan, segment: Segment) -> Int {
  max(height_at(plan, plan.pour, segment.from), height_at(plan, plan.pour, segment.to))
}

// The height of each point.
pub fn Plan.heights(self, up: Up) -> List<Int> {
  claim result.size == @points.size
  claim every point, found in result { found == height_at(self, up, point) }

  @points.map(point => height(point.position, up))
}

// Whether `listed` is in the plan's own order, and so has nothing twice.
pub spec fn is_ascending(listed: [Size]) -> Bool {
  every i in 0..listed.size {
    every j in i + 1..listed.size { listed[i] < listed[j] }
  }
}

// The indexes of a list that has `count` items.
pub fn indexes(count: Size) -> List<Size> { List.filled_by(count, index => Size(index)) }
