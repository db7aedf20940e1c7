import ./helpers { Sketch, upright }
import ./mend_model

// Whether a vent from the point `tip` can be joined to the first point, a cup at 100.
fn can_join_tip(more: Str) -> Bool {
  casting = upright("point cup 0 0 100 cup\npoint base 0 0 0\npiece post cup base 30\n{more}")
  tip = casting.points.find_where(point => point.name == "tip") else panic("there's no tip")
  joinable_points(casting, 0)[tip]
}

test "a joined vent may be level, but may not descend" {
  (height, can) = each(("99.999", true), ("100", true), ("100.001", false))
  expect can_join_tip("point tip 30 0 {height}\nrod arm base tip 8") == can
}

// The tip gets no metal, since the way to it is over a hump that's above the cup.
const beyond_hump = """
  point hump 20 0 120
  point dip 40 0 20
  point tip 60 0 50
  rod rise base hump 8
  rod fall hump dip 8
  rod arm dip tip 8
  """

test "a joined vent may fill rods, but no part that's unfilled" {
  expect can_join_tip(beyond_hump)
  expect not can_join_tip(beyond_hump.replace("rod arm", "{each("piece", "reservoir")} arm"))

  // The top of this one stays empty.
  expect can_join_tip(beyond_hump.replace("rod fall", "piece fall"))
}

test "a joined vent may not bring metal to a vent that's below the cup" {
  (out, can) = each(("99.999 vent", false), ("100 vent", true), ("10 drain", true))
  expect can_join_tip("{beyond_hump}\npoint out 80 0 {out}\nrod flue dip out 3") == can
}

test "a joined vent may not link two cups whose metal stands at different levels" {
  (height, can) = each(("99.999", false), ("100", true), ("100.001", false))
  apart = "point other 90 0 {height} cup\npoint foot 90 0 0\npoint tip 60 0 50"
  expect can_join_tip("{apart}\nrod gate other foot 9\npiece arm foot tip 8") == can
}

test "a vent may be joined to a cup that the same metal spills from already" {
  higher = "point other 90 0 150 cup\nrod gate other base 9"
  expect can_join_tip("{higher}\npoint tip 60 0 50\npiece arm base tip 8")
}

test "a point can be joined exactly when a slow model finds no harm in the rod" (sketch: Sketch) {
  casting = sketch.plan()
  for cup in casting.cups() {
    for point, can in joinable_points(casting, cup) {
      expect can == mend_model.can_join(casting, point, cup)
    }
  }
}
