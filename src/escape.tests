import ./helpers { Sketch, reached_from, upright }

fn stuck(casting: Plan, found: [Route]) -> List<Text> {
  var names = List<Text>()
  for point, route in found {
    if not route.exists() { names.push(casting.points[point].name) }
  }

  names
}

fn unvented(casting: Plan) -> List<Text> { stuck(casting, air_routes(casting)) }
fn undrained(casting: Plan) -> List<Text> { stuck(casting, wax_routes(casting)) }

// An arm whose hand is at the given height. The shoulder is at 50.
fn arm(hand_height: Str, more: Str = "") -> Plan {
  upright("""
    point mouth 0 0 100 cup
    point shoulder 0 0 50
    point hand 40 0 {hand_height}
    rod sprue mouth shoulder 20
    piece arm shoulder hand 10
    {more}
    """)
}

test "a level or hanging arm clears, and one that's raised at all doesn't" {
  expect unvented(arm(each("50", "10"))) == [] and undrained(arm(each("50", "10"))) == []
  expect unvented(arm("50.001")) == ["hand"] and undrained(arm("50.001")) == ["hand"]
}

test "a vent clears both air and wax, but a drain is plugged for the pour" {
  vented = arm("70", "point out 40 0 100 vent\nrod riser hand out 3")
  expect unvented(vented) == [] and undrained(vented) == []

  drained = arm("70", "point out 40 0 100 drain\nrod riser hand out 3")
  expect unvented(drained) == ["hand", "out"] and undrained(drained) == []
}

test "a vent that dips on its way up is no vent" {
  dipping = "point dip 60 0 69\npoint out 60 0 100 vent\nrod a hand dip 3\nrod b dip out 3"
  expect unvented(arm("70", dipping)) == ["hand"]
}

test "wax goes by the melt-out position, and air by the pouring position" {
  on_its_side = Plan { ..arm("10"), melt_out: plan.Vector { x: -1, y: 0, z: 0 } }
  expect unvented(on_its_side) == [] and undrained(on_its_side) == ["hand"]
}

test "air and wax get out just where a slow search says" (sketch: Sketch) {
  casting = sketch.plan()
  air = air_routes(casting)
  wax = wax_routes(casting)
  for start in 0..8 {
    above = reached_from(casting, start, (_, from, to) => {
      sketch.height(sketch.pour, to) >= sketch.height(sketch.pour, from)
    })

    below = reached_from(casting, start, (_, from, to) => {
      sketch.height(sketch.melt_out, to) <= sketch.height(sketch.melt_out, from)
    })

    expect air[start].exists()
      == above.any(point => casting.points[point].opening is some(:cup | :vent))
    expect wax[start].exists() == below.any(point => casting.points[point].opening is not none)
  }
}
