import ./drawing { draw_plans, draw_plans_with_thin_sprues }
import ./helpers { upright }
import ./plan { Vector }

fn too_little_in(casting: Plan) -> List<Text> {
  head = check_head(casting, filling.metal_levels(casting))
  head.too_little.map(index => casting.segments[index].name)
}

// A lump that's 60 thick and whose top is at 10, with a reservoir that ends at `tip`.
fn lump(tip: Str, ends: Str = "a b", ball_ends: Str = "b tip") -> Plan {
  upright("""
    point mouth 100 0 200 cup
    point a 0 0 10
    point b 0 70 0
    point tip {tip}
    rod sprue mouth a 20
    piece lump {ends} 60
    reservoir ball {ball_ends} 48
    """)
}

test "exactly the section's thickness is enough, from top to top" {
  (ends, ball_ends) = (each("a b", "b a"), each("b tip", "tip b"))
  expect too_little_in(lump("0 70 70", ends, ball_ends)) == []
  expect too_little_in(lump("0 70 69.999", ends, ball_ends)) == ["lump"]
  expect too_little_in(lump("0 70 -70", ends, ball_ends)) == ["lump"]
}

// A point's height is 0.6 x + 0.8 z, so the lump's top is at 8.
test "exactly that much is enough in a tilted mold, however long its direction is written" {
  pour = each(
    Vector { x: 3, y: 0, z: 4 },
    Vector { x: 0.003, y: 0, z: 0.004 },
    Vector { x: 74_999.997, y: 0, z: 99_999.996 },
  )

  expect too_little_in(Plan { ..lump("60 70 40"), pour }) == []
  expect too_little_in(Plan { ..lump("59.999 70 40"), pour }) == ["lump"]
}

test "a reservoir that ends at a cup is enough, however low it is" {
  expect too_little_in(lump("0 70 -70 cup")) == []
  expect too_little_in(lump("0 70 -70 vent")) == ["lump"]
}

test "a section with no reservoir in reach isn't listed, and nor is a rod or a reservoir" {
  expect too_little_in(Plan { ..lump("0 70 -70"), ratio: 0.801 }) == []
}

test "a plan that declares no reservoir never has too little head" (seed: u64) {
  for casting in draw_plans(seed, 5) + draw_plans_with_thin_sprues(seed, 5) {
    segments = casting.segments.map(segment => {
      Segment { ..segment, role: if segment.role is :reservoir { :rod } else { segment.role } }
    })

    expect too_little_in(Plan { ..casting, segments }) == []
  }
}
