import ./plan { Amount, Point }

fn plan_of(positions: [Vector], segments: [Segment]) -> Plan {
  up = Vector { x: 0, y: 0, z: 1 }
  points = positions.map(position => Point { name: "", position, opening: :cup })
  Plan { points, segments: copy segments, pour: up, melt_out: up, ratio: 1, density: 8.8 }
}

const triangle = [
  Vector { x: 0, y: 0, z: 0 },
  Vector { x: 0, y: 0, z: 120 },
  Vector { x: 30, y: 40, z: 0 },
]

test "the segments of a loop are each counted once, as round bars" {
  plan = plan_of(triangle, [
    Segment { name: "", role: :piece, from: 0, to: 1, thickness: 20 },
    Segment { name: "", role: :rod, from: 2, to: 1, thickness: 10 },
    Segment { name: "", role: :reservoir, from: 2, to: 0, thickness: 40 },
  ])

  expect estimate(plan) == Metal { piece: 37_699_112, channels: 10_210_176 + 62_831_853 }
}

test "a given volume replaces the bar's" {
  hollow = Segment { name: "", role: :piece, from: 0, to: 1, thickness: 5, volume: 250.5 }
  plan = plan_of(triangle, [hollow])
  expect estimate(plan) == Metal { piece: 250_500_000, channels: 0 }
  expect kilograms(plan, 250_500_000).to_fixed(4) == "2.2044"
}

test "many of the largest possible segments add up" {
  corners = [
    Vector { x: -100_000, y: -100_000, z: -100_000 },
    Vector { x: 100_000, y: 100_000, z: 100_000 },
  ]

  largest = Segment { name: "", role: :piece, from: 0, to: 1, thickness: 100_000 }
  expect estimate(plan_of(corners, List.filled(10_000, largest))).piece / 1_000_000_000_000_000_000
    == 27_206
}

type Micrometers = Int where 1 <= it <= 3000
type StepCount = Int where 1 <= it <= 5000

// The report shows tenths of a cubic centimeter, and this allows a twentieth of one of those.
test "a bar that's cut into steps has the volume of the whole bar" (
  thickness: Micrometers,
  step: Micrometers,
  count: StepCount,
) {
  positions = List.filled_by(count + 1, at => Vector { x: 0, y: 0, z: Amount.units(at * step) })
  segments = List.filled_by(count, at => {
    Segment { name: "", role: :piece, from: at, to: at + 1, thickness: Amount.units(thickness) }
  })

  whole = pi / 4.0 * (F64(thickness) / 1e4).powi(2) * F64(count * step) / 1e4
  expect (cubic_centimeters(estimate(plan_of(positions, segments)).piece) - whole).abs() < 0.005
}
