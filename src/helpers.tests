// Small plans, most of them generated, and a slow search to compare the real one with.
import ./plan { Opening, Plan, Point, Positive, Role, Segment, Up, Vector }
import ./reader

// With so few places and thicknesses, loops, ties and level segments are common.
pub type Place = Int where 0 <= it < 8
pub type Step = Int where -1 <= it <= 1
pub type Gauge = Int where 1 <= it <= 5
pub type Quarters = Int where 1 <= it <= 6

pub data Spot { x: Step, z: Step, opening: Opening? }
pub data Bar { role: Role, from: Place, to: Place, gauge: Gauge }
pub data Tilt { x: Step, z: Step }
pub data Sketch { spots: [Spot; 8], bars: List<Bar>, pour: Tilt, melt_out: Tilt, ratio: Quarters }

fn Tilt.up(self) -> Up {
  if @x == 0 and @z == 0 { return Vector { x: 0, y: 0, z: 1 } }
  Vector { x: plan.Amount(@x), y: 0, z: plan.Amount(@z) }
}

// The first point is always a cup.
pub fn Sketch.plan(self) -> Plan {
  points = List.filled_by(8, index => {
    spot = @spots[index]
    position = Vector { x: plan.Amount(spot.x), y: plan.Amount(index), z: plan.Amount(spot.z) }
    Point { name: "p{index}", position, opening: if index == 0 { :cup } else { spot.opening } }
  })

  var segments = List<Segment>()
  for index, bar in @bars {
    thickness = plan.Amount(bar.gauge)
    segments.push(Segment {
      name: "s{index}",
      role: bar.role,
      from: bar.from,
      to: bar.to,
      thickness,
    })
  }

  ratio = plan.Amount.units(@ratio * 250)
  Plan { points, segments, pour: @pour.up(), melt_out: @melt_out.up(), ratio, density: 8.8 }
}

// The points that can be reached from `start`. `may_pass` gets a segment's index, the end that it's
// entered at, and the other end.
pub fn reached_from(casting: Plan, start: Int, may_pass: fn(Int, Int, Int) -> Bool) -> List<Int> {
  var reached: List<Int> = [start]
  for _ in casting.points {
    for index, segment in casting.segments {
      for (from, to) in [(segment.from, segment.to), (segment.to, segment.from)] {
        if reached.has(from) and may_pass(index, from, to) { reached.push_unique(to) }
      }
    }
  }

  reached
}

// Reads points and segments, for a mold that's poured upright and melted out upside down.
pub fn upright(statements: Str) -> Plan {
  reader.read_plan("{statements}\npour up +z\nmelt-out up -z\nratio 0.8") catch bad {
    panic("a test's plan is wrong: {bad.message}")
  }
}

// A height in a generated plan, worked out without the real code.
pub fn Sketch.height(self, tilt: Tilt, point: Int) -> Int {
  spot = @spots[point]
  if tilt.x == 0 and tilt.z == 0 { spot.z } else { spot.x * tilt.x + spot.z * tilt.z }
}

// A head that's 50 thick, and so needs 40, hangs by its neck from the sprue.
pub fn bust(neck: Str, more: Str = "") -> Plan {
  upright("""
    point mouth 0 0 100 cup
    point collar 0 0 60
    point chin 0 0 40
    point crown 0 0 0
    rod sprue mouth collar 60
    piece neck collar chin {neck}
    piece head chin crown 50
    {more}
    """)
}
