import ./plan { Point }

fn plan_of(positions: [Vector], segments: [Segment]) -> Plan {
  up = Vector { x: 0, y: 0, z: 1 }
  points = positions.map(position => Point { name: "", position, opening: :cup })
  Plan { points, segments: copy segments, pour: up, melt_out: up, ratio: 1, density: 8.8 }
}

const triangle = [
  Vector { x: 0, y: 0, z: 0 },
  Vector { x: 0, y: 0, z: 120 },
  Vector { x: 30, y: 40, z: 0 },
]

test "the segments of a loop are each counted once, as round bars" {
  plan = plan_of(triangle, [
    Segment { name: "", role: :piece, from: 0, to: 1, thickness: 20 },
    Segment { name: "", role: :rod, from: 2, to: 1, thickness: 10 },
    Segment { name: "", role: :reservoir, from: 2, to: 0, thickness: 40 },
  ])

  expect estimate(plan) == Metal { piece: 37_699, channels: 10_210 + 62_832 }
}

test "a given volume replaces the bar's" {
  hollow = Segment { name: "", role: :piece, from: 0, to: 1, thickness: 5, volume: 250.5 }
  plan = plan_of(triangle, [hollow])
  expect estimate(plan) == Metal { piece: 250_500, channels: 0 }
  expect kilograms(plan, 250_500).to_fixed(4) == "2.2044"
}

test "many of the largest possible segments add up" {
  corners = [
    Vector { x: -100_000, y: -100_000, z: -100_000 },
    Vector { x: 100_000, y: 100_000, z: 100_000 },
  ]

  largest = Segment { name: "", role: :piece, from: 0, to: 1, thickness: 100_000 }
  expect estimate(plan_of(corners, List.filled(10_000, largest))).piece / 1_000_000_000_000_000
    == 27_206
}
