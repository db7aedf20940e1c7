// Draws plans such as the reader accepts. Unlike a Sketch, most of them hang together and fill, and
// they're tilted in all three axes, so the later checks and the report have something to get wrong.
import random { Rng }
import ./plan { Amount, Opening, Plan, Point, Positive, Role, Segment, Up, Vector }

// With so few values, ties and level segments are common.
const coordinates: List<Amount> = [-20, 0, 0, 12.5, 40]
const slopes: List<Amount> = [-1, 0, 0, 0, 0.5, 2]
const thicknesses: List<Amount> = [7.125, 20, 20, 25, 50]
const ratios: List<Amount> = [0.333, 0.8, 1, 1.2]
const densities: List<Amount> = [2.7, 8.5, 8.8, 10.49]
const volumes: List<Positive?> = [none, none, none, 0.125, 140]
const openings: List<Opening?> = [none, none, none, none, none, none, :vent, :vent, :drain, :cup]
const new_names: List<Text> = ["feeder-1", "feeder-2", "vent-1", "vent-3", "drain-1", "drain-2"]
const roles: List<Role> = [:piece, :piece, :piece, :rod, :rod, :reservoir]

pub fn draw_plans(seed: u64, count: Size) -> List<Plan> {
  var rng = random.new(seed)
  List.filled_by(count, _ => draw_plan(edit rng))
}

// Plans whose sections mostly have to draw on declared reservoirs, since the segments at a cup are
// thin and half of the rods are reservoirs.
pub fn draw_plans_with_thin_sprues(seed: u64, count: Size) -> List<Plan> {
  draw_plans(seed, count).map(casting => {
    var segments = copy casting.segments
    for index, edit segment in segments {
      if [segment.from, segment.to].any(end => casting.points[end].opening == :cup) {
        segment.thickness = 7.125
      } else if segment.role is :rod and index % 2 == 0 {
        segment.role = :reservoir
      }
    }

    Plan { ..casting, segments }
  })
}

// Plans with room for feeders, since a thin sprue leads down from a cup that's far above them. Some
// of the sections are thin too, and some of the names are those that a mend would use.
pub fn draw_plans_to_mend(seed: u64, count: Size) -> List<Plan> {
  var rng = random.new(seed)
  draw_plans_with_thin_sprues(seed, count).map(casting => {
    var points = copy casting.points, segments = copy casting.segments
    for edit point in points {
      if rng.below(4) > 0 { point.opening = none }
    }

    for edit segment in segments {
      if rng.below(3) == 0 { segment.thickness = 7.125 }
    }

    points[rng.below(points.size)].name = pick(edit rng, new_names)
    segments[rng.below(segments.size)].name = pick(edit rng, new_names)

    up = casting.pour
    position = Vector { x: up.x * 120, y: up.y * 120, z: up.z * 120 }
    segments.push(Segment { name: "sprue", role: :rod, from: points.size, to: 0, thickness: 1 })
    points.push(Point { name: "mouth", position, opening: :cup })
    Plan { ..casting, points, segments, vent_thickness: pick(edit rng, thicknesses) }
  })
}

// Plans that are melted out nearly upside down, and whose cup is barely above them. There a vent's
// opening often drains wax that couldn't get to the cup.
pub fn draw_plans_with_low_cups(seed: u64, count: Size) -> List<Plan> {
  var rng = random.new(seed)
  draw_plans(seed, count).map(casting => {
    var points = casting.points.map(point => Point { ..point, opening: none })
    sprue = Segment { name: "sprue", role: :rod, from: points.size, to: 0, thickness: 50 }
    points.push(Point { name: "mouth", position: Vector { x: -20, y: 5, z: 41 }, opening: :cup })
    Plan {
      ..casting,
      points,
      segments: casting.segments + [sprue],
      pour: Vector { x: 0, y: 0, z: 1 },
      melt_out: Vector { x: pick(edit rng, slopes), y: pick(edit rng, slopes), z: -2.5 },
    }
  })
}

// The plan as it is, and then with its vents to be joined to each of its cups in turn.
pub fn with_each_vents_to(casting: Plan) -> List<Plan> {
  [casting] + casting.cups().map(cup => Plan { ..casting, vents_to: cup })
}

fn draw_plan(edit rng: Rng) -> Plan {
  pour = draw_up(edit rng)
  points = draw_points(edit rng, pour)
  Plan {
    points,
    segments: draw_segments(edit rng, points.size),
    pour,
    melt_out: draw_up(edit rng),
    ratio: pick(edit rng, ratios),
    density: pick(edit rng, densities),
  }
}

fn pick<T: Copy>(edit rng: Rng, choices: [T]) -> T { choices[rng.below(choices.size)] }

fn draw_vector(edit rng: Rng, parts: [Amount]) -> Vector {
  Vector { x: pick(edit rng, parts), y: pick(edit rng, parts), z: pick(edit rng, parts) }
}

fn draw_up(edit rng: Rng) -> Up {
  Up.of(draw_vector(edit rng, slopes)) else Vector { x: 0, y: 0, z: 1 }
}

fn draw_points(edit rng: Rng, pour: Up) -> List<Point> {
  count = 2 + rng.below(7)
  var positions = List<Vector>()
  while positions.size < count { positions.push_unique(draw_vector(edit rng, coordinates)) }

  var points = List.filled_by(count, index => Point {
    name: "p{index}",
    position: positions[index],
    opening: pick(edit rng, openings),
  })

  highest = positions.find_max_by(position => plan.height(position, pour)) else panic("no points")
  points[if rng.below(4) == 0 { rng.below(count) } else { highest }].opening = :cup
  points
}

fn draw_segments(edit rng: Rng, point_count: Size) -> List<Segment> {
  // Each point is joined to an earlier one, or now and then to any, which may leave a part loose.
  var pairs = List<(Int, Int)>()
  pairs.push((0, 1))
  for point in 2..point_count {
    other = rng.below(if rng.below(4) == 0 { point_count } else { point })
    pairs.push_unique(
      if other == point { (0, point) } else { (min(point, other), max(point, other)) }
    )
  }

  for _ in 0..rng.below(2 * point_count) {
    (a, b) = (rng.below(point_count), rng.below(point_count))
    if a != b { pairs.push_unique((min(a, b), max(a, b))) }
  }

  rng.shuffle(edit pairs)
  List.filled_by(pairs.size, index => {
    (a, b) = pairs[index]
    (from, to) = if rng.below(2) == 0 { (a, b) } else { (b, a) }
    Segment {
      name: "s{index}",
      role: if index == 0 { :piece } else { pick(edit rng, roles) },
      from,
      to,
      thickness: pick(edit rng, thicknesses),
      volume: pick(edit rng, volumes),
    }
  })
}

// The text of a plan. The segments come first, so they name points that are yet to be read.
pub fn written(casting: Plan) -> Text {
  var text = ""
  if casting.vents_to is some(cup) { text.add("vents-to {casting.points[cup].name}\n") }
  for segment in casting.segments {
    ends = "{casting.points[segment.from].name} {casting.points[segment.to].name}"
    volume = if segment.volume is some(given) { " volume {given}" } else { "" }
    text.add("{segment.role.name} {segment.name} {ends} {segment.thickness}{volume}\n")
  }

  for point in casting.points {
    text.add("point {point.name} {spelled(point.position)} {point.opening?.name else ""}\n")
  }

  text.add("pour up {spelled(casting.pour)}\nmelt-out up {spelled(casting.melt_out)}\n")
  text.add("vent-thickness {casting.vent_thickness}\n")
  text + "ratio {casting.ratio}\ndensity {casting.density}\n"
}

pub fn spelled(vector: Vector) -> Text { "{vector.x} {vector.y} {vector.z}" }
