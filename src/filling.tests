import ./helpers { Sketch, reached_from, upright }
import ./plan { Vector }

fn unfilled_names(casting: Plan) -> List<Text> {
  unfilled(casting, metal_levels(casting)).map(index => casting.segments[index].name)
}

fn spill_names(casting: Plan) -> List<Text> {
  spills(casting, metal_levels(casting)).map(point => casting.points[point].name)
}

// A figure that's fed from below, under a cup at 100.
fn figure(head_height: Str, more: Str = "") -> Plan {
  upright("""
    point mouth 0 0 100 cup
    point foot 0 0 0
    point head 40 0 {head_height}
    rod sprue mouth foot 20
    piece body foot head 10
    {more}
    """)
}

test "metal rises as high as the cup, and no higher" {
  expect unfilled_names(figure("100")) == []
  expect unfilled_names(figure("100.001")) == ["body"]
}

test "a rod may stay empty, but a reservoir may not" {
  expect unfilled_names(figure("80", "point out 40 0 120 vent\nrod tall head out 3")) == []
  expect unfilled_names(figure("80", "point out 40 0 120 vent\nreservoir tall head out 30"))
    == ["tall"]
}

// Its middle is 50 below the cup.
test "only a section of the piece needs metal over its side" {
  expect unfilled_names(figure("80", "point knee 90 0 20\npiece arm head knee 100")) == []
  thick = "point knee 90 0 20\npiece arm {each("head knee", "knee head")} 100.001"
  expect unfilled_names(figure("80", thick)) == ["arm"]
  expect unfilled_names(figure("80", thick.replace("piece", each("rod", "reservoir")))) == []
}

// A point's height is 0.6 x + 0.8 z, so the cup is at 80 and the arm's middle is at 44.
test "exactly half is enough in a tilted mold, however long its direction is written" {
  pour = each(
    Vector { x: 3, y: 0, z: 4 },
    Vector { x: 0.003, y: 0, z: 0.004 },
    Vector { x: 74_999.997, y: 0, z: 99_999.996 },
  )

  arm = "point knee 0 9 30\npiece arm head knee"
  expect unfilled_names(Plan { ..figure("50", "{arm} 72"), pour }) == []
  expect unfilled_names(Plan { ..figure("50", "{arm} 72.001"), pour }) == ["arm"]
}

test "a side is measured from the metal that gets there, and not from a higher cup" {
  apart = "point lip 90 0 20 cup\npoint heel 90 0 0\npiece stump lip heel 20.001"
  expect unfilled_names(figure("80", apart)) == ["stump"]
  expect unfilled_names(figure("80", "{apart}\nrod runner foot heel 9")) == []
}

test "metal doesn't cross a hump above the cup, or reach a part that isn't attached" {
  beyond = "point a 80 0 50\npoint b 80 0 10\npiece shield a b 5"
  hump = "{beyond}\npoint hump 60 0 101\nrod up head hump 9\nrod down hump a 9"
  expect unfilled_names(figure("80", each(beyond, hump))) == ["shield"]
  expect unfilled_names(figure("80", hump.replace("101", "100"))) == []
}

test "metal runs out of a vent or a second cup that's below the cup, but not out of a drain" {
  low = "point out 40 0 99 vent\nrod riser head out 3"
  expect spill_names(figure("80", low)) == ["out"]
  expect spill_names(figure("80", low.replace("vent", "cup"))) == ["out"]
  expect spill_names(figure("80", low.replace("vent", "drain"))) == []
  expect spill_names(figure("80", low.replace("99", "100"))) == []
}

test "metal gets just where a slow search says" (sketch: Sketch) {
  casting = sketch.plan()
  cups = plan.indexes(8).filter(point => casting.points[point].opening == :cup)
  for point, level in metal_levels(casting) {
    expect (level is not none) == cups.any(cup => {
      reached_from(casting, cup, (_, _, to) => {
        sketch.height(sketch.pour, cup) >= sketch.height(sketch.pour, to)
      }).has(point)
    })
  }
}
