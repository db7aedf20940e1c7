import ./escape
import ./helpers { Sketch, reached_from, upright }

fn air_pockets(casting: Plan) -> List<Pocket> {
  find_pockets(casting, casting.heights(casting.pour), escape.air_routes(casting))
}

test "each raised finger is a pocket, and a level stretch is just one" {
  casting = upright("""
    point mouth 0 0 100 cup
    point shoulder 0 0 20
    point palm 40 0 40
    point thumb 30 0 50
    point knuckle 50 0 60
    point tip 70 0 60
    rod sprue mouth shoulder 20
    piece arm shoulder palm 10
    piece thumb palm thumb 5
    piece finger palm knuckle 5
    piece fingertip knuckle tip 5
    """)

  names = air_pockets(casting).map(pocket => {
    pocket.points.map(point => casting.points[point].name).join(" ")
  })

  expect names == ["knuckle palm tip", "thumb"]
}

test "a vent at each pocket's top clears the plan, and none of them can be left out" (
  sketch: Sketch,
) {
  casting = sketch.plan()
  tops = air_pockets(casting).map(pocket => pocket.points[0])
  for skipped in -1..tops.size {
    var vented = copy casting
    for index, top in tops {
      if index != skipped { vented.points[top].opening = :vent }
    }

    expect air_pockets(vented).is_empty() == (skipped == -1)
  }
}

test "each unvented point is named once, under a top that it can rise to" (sketch: Sketch) {
  casting = sketch.plan()
  pockets = air_pockets(casting)
  for point, route in escape.air_routes(casting) {
    expect pockets.sum(pocket => pocket.points.count(member => member == point))
      == if route.exists() { 0 } else { 1 }
  }

  for pocket in pockets {
    for point in pocket.points {
      above = reached_from(casting, point, (_, from, to) => {
        sketch.height(sketch.pour, to) >= sketch.height(sketch.pour, from)
      })

      expect above.has(pocket.points[0])
    }
  }
}
