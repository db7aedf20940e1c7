// A casting plan: the piece and its rods, as segments between points, and how the mold is turned.

// Lengths are in millimeters. They're exact, so that "level" and "exactly the ratio" mean just
// that, and their ranges keep the arithmetic on them from overflowing.
pub type Amount = Decimal(3)
pub type Coordinate = Amount where -100_000 <= it <= 100_000
pub type Positive = Amount where 0 < it <= 100_000

pub data Vector { x: Coordinate, y: Coordinate, z: Coordinate }

// The direction, in the plan's coordinates, that points at the ceiling. Its length doesn't matter.
pub type Up = Vector where it.x != 0 or it.y != 0 or it.z != 0

// How high `position` is, in units that depend on the length of `up`. Use it to compare heights.
pub fn height(position: Vector, up: Up) -> Int {
  position.x.units * up.x.units + position.y.units * up.y.units + position.z.units * up.z.units
}

// Converts a `height`, or the difference between two, for people to read.
pub fn to_millimeters(rise: Int, up: Up) -> F64 { F64(rise) / F64(height(up, up)).sqrt() / 1000.0 }

// A place where the wax reaches the outside of the mold. A drain is plugged before the pour.
pub type Opening = cup | vent | drain

pub data Point { name: Text, position: Vector, opening: Opening? = none }

pub type Role = piece | rod | reservoir

// A straight stretch of wax. `from` and `to` are indexes of points, and their order doesn't matter.
pub data Segment {
  name: Text,
  role: Role,
  from: Size,
  to: Size,
  thickness: Positive,
  volume: Positive? = none,  // In cubic centimeters, if the segment isn't a solid round bar.
}

pub data Plan {
  points: List<Point>,
  segments: List<Segment>,
  pour: Up,
  melt_out: Up,
  ratio: Positive,
  density: Positive,  // In grams per cubic centimeter.
} where every segment in segments { segment.from < points.size and segment.to < points.size }
