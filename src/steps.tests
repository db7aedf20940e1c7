import ./helpers { upright }

fn vector(parts: [Int; 3]) -> Vector {
  Vector { x: Amount(parts[0]), y: Amount(parts[1]), z: Amount(parts[2]) }
}

test "a step is along the nearest axis, and slants along the next so as not to descend" {
  (way, straight, slanted) = each(
    ([5, 0, 0], [1, 0, 0], [1, 1, 0]),
    ([-5, -1, 4], [-1, 0, 0], [-1, -1, 0]),
    ([-1, 2, 0], [0, 1, 0], [0, 1, 1]),
    ([1, -2, -1], [0, -1, 0], [0, -1, -1]),
    ([0, 0, -1], [0, 0, -1], [1, 0, -1]),
    ([-3, 0, 4], [0, 0, 1], [-1, 0, 1]),
    ([-2, 2, 2], [-1, 0, 0], [-1, 1, 0]),
    ([2, 0, -2], [1, 0, 0], [1, 1, 0]),
    ([1, -2, 2], [0, -1, 0], [0, -1, 1]),
  )

  expect straight_step(vector(way)) == vector(straight)
  expect slanted_step(vector(way)) == vector(slanted)
}

test "only what's exactly in a step's direction lies ahead" {
  (from, step) = (vector([1, 2, 3]), vector([0, 0, -1]))
  expect lies_ahead(from, Vector { x: 1, y: 2, z: 2.999 }, step)
  expect not lies_ahead(from, vector([1, 2, 9]), step)
  expect not lies_ahead(from, Vector { x: 1.001, y: 2, z: -900 }, step)
  expect not lies_ahead(from, Vector { x: 1, y: 1.999, z: -900 }, step)
}

test "rising exactly far enough takes no further step" {
  up = vector([3, 0, 4])
  expect steps_to_rise(40, straight_step(up), up) == 50
  expect steps_to_rise(40.001, straight_step(up), up) == 51
  expect steps_to_rise(35, slanted_step(up), up) == 25
  expect steps_to_rise(0.001, slanted_step(up), up) == 1
}

test "one step fewer never rises far enough" (length: Positive, up: Up, slants: Bool) {
  step = if slants { slanted_step(up) } else { straight_step(up) }
  count = steps_to_rise(length, step, up)
  expect rises_by(count * height(step, up), length, up)
  expect not rises_by((count - 1) * height(step, up), length, up)
}

test "a plan can have a place only up to 100000 from the origin" {
  step = vector(each([1, 0, 0], [0, -1, 0], [0, 0, 1]))
  expect place_after(vector([0, 0, 0]), 100_000, step).position() is not none
  expect place_after(vector([0, 0, 0]), 100_001, step).position() is none
}

type Few = Int where 0 <= it <= 5
data Search { start: Few, least: Few, is_up: Bool, occupies: Bool }

test "the first free place is the one that counting finds" (searches: List<Search>) {
  var space = Space(upright("point cup 0 0 4 cup\npoint base 0 0 2\npiece bar cup base 1"))
  var heights: List<Int> = [4, 2]
  for search in searches {
    sign = if search.is_up { 1 } else { -1 }
    var z = search.start + sign * search.least
    while heights.has(z) { z += sign }

    found = space.first_free(vector([0, 0, search.start]), vector([0, 0, sign]), search.least)
    expect found.position() == vector([0, 0, z])
    if search.occupies {
      space.occupy(found)
      heights.push(z)
    }
  }
}
