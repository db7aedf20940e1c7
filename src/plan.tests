const position = Vector { x: 10, y: 20, z: 30 }

fn millimeters_along(up: Up) -> Text { to_millimeters(height(position, up), up).to_fixed(3) }

test "a height is measured along whichever direction is up" {
  expect millimeters_along(Vector { x: 0, y: 0, z: 1 }) == "30.000"
  expect millimeters_along(Vector { x: 0, y: -1, z: 0 }) == "-20.000"
  expect millimeters_along(Vector { x: 3, y: 0, z: 4 }) == "30.000"
  expect millimeters_along(Vector { x: 0.001, y: 0, z: 0 }) == "10.000"
}

test "points that are level in a tilted mold have exactly the same height" {
  up = Vector { x: 0.1, y: 0, z: 0.3 }
  expect height(Vector { x: 0.9, y: 5, z: 0 }, up) == height(Vector { x: 0, y: 7, z: 0.3 }, up)
}

test "the farthest corner has a height" {
  corner = Vector { x: 100_000, y: 100_000, z: 100_000 }
  expect to_millimeters(height(corner, corner), corner).to_fixed(1) == "173205.1"
}

test "a rise is compared with a length exactly, even where floats can't tell" {
  up = Vector { x: 0.001, y: 0, z: 0.001 }

  // 131_836_323 squared is twice 93_222_358 squared, plus 1, and the next pair's is 1 less.
  expect rises_by(131_836_323, 93_222.358, up) and not rises_by(131_836_322, 93_222.358, up)
  expect rises_by(54_608_394, 38_613.965, up) and not rises_by(54_608_393, 38_613.965, up)
  expect not rises_by(-131_836_323, 93_222.358, up)
}

test "a rise across the whole of the largest mold can be compared" {
  corner = Vector { x: 100_000, y: 100_000, z: 100_000 }
  expect rises_by(2 * height(corner, corner), 100_000, corner)
  expect not rises_by(-2 * height(corner, corner), 100_000, corner)
}

test "the least rise comes to the length, and one less doesn't" (length: Positive, up: Up) {
  rise = least_rise(length, up)
  expect rises_by(rise, length, up) and not rises_by(rise - 1, length, up)
}
