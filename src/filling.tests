import ./helpers { Sketch, reached_from, upright }

fn unfilled_names(casting: Plan) -> List<Text> {
  unfilled(casting, metal_levels(casting)).map(index => casting.segments[index].name)
}

fn spill_names(casting: Plan) -> List<Text> {
  spills(casting, metal_levels(casting)).map(point => casting.points[point].name)
}

// A figure that's fed from below, under a cup at 100.
fn figure(head_height: Str, more: Str = "") -> Plan {
  upright("""
    point mouth 0 0 100 cup
    point foot 0 0 0
    point head 40 0 {head_height}
    rod sprue mouth foot 20
    piece body foot head 10
    {more}
    """)
}

test "metal rises as high as the cup, and no higher" {
  expect unfilled_names(figure("100")) == []
  expect unfilled_names(figure("100.001")) == ["body"]
}

test "a rod may stay empty, but a reservoir may not" {
  expect unfilled_names(figure("80", "point out 40 0 120 vent\nrod tall head out 3")) == []
  expect unfilled_names(figure("80", "point out 40 0 120 vent\nreservoir tall head out 30"))
    == ["tall"]
}

test "metal doesn't cross a hump above the cup, or reach a part that isn't attached" {
  beyond = "point a 80 0 50\npoint b 80 0 10\npiece shield a b 5"
  hump = "{beyond}\npoint hump 60 0 101\nrod up head hump 9\nrod down hump a 9"
  expect unfilled_names(figure("80", each(beyond, hump))) == ["shield"]
  expect unfilled_names(figure("80", hump.replace("101", "100"))) == []
}

test "metal runs out of a vent or a second cup that's below the cup, but not out of a drain" {
  low = "point out 40 0 99 vent\nrod riser head out 3"
  expect spill_names(figure("80", low)) == ["out"]
  expect spill_names(figure("80", low.replace("vent", "cup"))) == ["out"]
  expect spill_names(figure("80", low.replace("vent", "drain"))) == []
  expect spill_names(figure("80", low.replace("99", "100"))) == []
}

test "metal gets just where a slow search says" (sketch: Sketch) {
  casting = sketch.plan()
  cups = plan.indexes(8).filter(point => casting.points[point].opening == :cup)
  for point, level in metal_levels(casting) {
    expect (level is not none) == cups.any(cup => {
      reached_from(casting, cup, (_, _, to) => {
        sketch.height(sketch.pour, cup) >= sketch.height(sketch.pour, to)
      }).has(point)
    })
  }
}
