import ./channels { TooLarge }
import ./drawing {
  draw_plans, draw_plans_to_mend, draw_plans_with_low_cups, draw_plans_with_thin_sprues, spelled,
  with_each_vents_to, written,
}
import ./findings { examine }
import ./mend_model
import ./plan { Positive, Up, Vector }
import ./reader { read_plan }

// The lines that are added to a plan, after the comment.
fn added_to(text: Str) -> Text {
  given = read_plan(text)
  mended = mended_text(text, given, mend(given))
  mended.cut_text("# Added by castcheck --mend\n").1?.trim_end() else ""
}

const post = """
  pour up +z
  melt-out up -z
  ratio 0.8
  point cup 0 0 100 cup
  point base 0 0 0
  rod sprue cup base 30
  """

const arm = "point hand 30 0 60\npiece arm base hand 8"

test "the text is kept, and gets a line ending only if it lacks one" {
  (ending, added) = each(("", "\n"), ("\n", ""), ("\r\n", ""), ("\n\n", ""), (" # note\r", "\n"))
  text = "\u{feff}{post}\n{arm}{ending}"
  given = read_plan(text)
  expect mended_text(text, given, given) == text
  expect mended_text(text, given, mend(given))
    == "{text}{added}\n# Added by castcheck --mend\n"
      + "point vent-1 30 0 100 vent\nrod vent-1 hand vent-1 3\n"
}

test "a vent rises to the highest cup, by whole steps, and takes at least 10" {
  (hand, end) = each(("60.25", "120.25"), ("109", "120"), ("110", "120"), ("111", "121"))
  more = "point lip 90 0 120 cup\npoint foot 90 0 0\npiece leg lip foot 9\nvent-thickness 4.50"
  expect added_to("{post}\n{arm.replace("60", hand)}\n{more}")
    == "point vent-1 30 0 {end} vent\nrod vent-1 hand vent-1 4.5"
}

test "vents go in the report's order, and skip the names and places that are taken" {
  more = """
    point vent-2 30 0 70
    piece vent-3 base vent-2 8
    point over 30 0 101 vent
    rod vent-01 base over 3
    """

  expect added_to("{post}\n{arm}\n{more}") == """
    point vent-1 30 0 100 vent
    rod vent-1 vent-2 vent-1 3
    point vent-4 30 0 102 vent
    rod vent-4 hand vent-4 3
    """
}

// In the melt-out position a point's depth goes with x + z. The cup's is 100, and the vent's
// is 130.
test "a drain descends as low as the given plan, however low a new vent goes" {
  tilted = post.replace("melt-out up -z", "melt-out up -1 0 -1")
  expect added_to("{tilted}\n{arm}\npoint toe 30 0 -5\npiece foot base toe 8") == """
    point vent-1 30 0 100 vent
    rod vent-1 hand vent-1 3
    point drain-1 105 0 -5 drain
    rod drain-1 toe drain-1 3
    """
}

test "a drain that traps air gets a vent" {
  tilted = post.replace("pour up +z", "pour up 1 0 20").replace("up -z", "up -2 0 -1")
  expect added_to("{tilted}\npoint toe 70 0 -5\npiece foot base toe 8") == """
    point drain-1 80 0 -5 drain
    rod drain-1 toe drain-1 3
    point vent-1 80 0 96 vent
    rod vent-1 drain-1 vent-1 3
    """
}

test "a vent may end at the largest coordinate, and no further" {
  high = post.replace("0 0 100 cup", "0 0 100000 cup")
  expect added_to("{high}\n{arm}").starts_with("point vent-1 30 0 100000 vent\n")
  expect added_to("{high}\n{arm.replace("60", "60.001")}") fails TooLarge {
    kind: :vent,
    point: "hand",
  }
}

test "a joined vent needs no place of its own, so it's never too large" {
  high = post.replace("0 0 100 cup", "0 0 100000 cup")
  expect added_to("{high}\n{arm.replace("60", "60.001")}\nvents-to cup") == "rod vent-1 hand cup 3"
}

test "a vent that would descend to the cup gets an opening, and the others are joined" {
  more = """
    point level 0 30 100
    piece wing base level 8
    point over 0 -30 100.001
    rod spike base over 8
    vents-to cup
    """

  expect added_to("{post}\n{arm}\n{more}") == """
    point vent-1 0 -30 110.001 vent
    rod vent-1 over vent-1 3
    rod vent-2 level cup 3
    rod vent-3 hand cup 3
    """
}

test "a part that's not attached isn't filled through a joined vent" {
  loose = "point heel 60 0 10\npoint toe 60 0 70\npiece boot heel toe 2"
  expect added_to("{post}\n{arm}\n{loose}\nvents-to cup") == """
    point vent-1 60 0 100 vent
    rod vent-1 toe vent-1 3
    rod vent-2 hand cup 3
    """
}

// The knob draws its metal through the lump, and needs no feeder of its own.
test "a section whose side is above the cup still feeds, and its vent is joined" {
  more = """
    point hip 0 30 90
    point tip 30 30 95
    point toe 60 30 0
    rod gate cup hip 30
    piece lump hip tip 30
    piece knob tip toe 20
    vents-to cup
    """

  expect added_to("{post}\n{more}") == "rod vent-1 tip cup 3"
}

test "a vent isn't joined to a cup that would spill, or make another spill" {
  low = """
    point lip 90 0 80 cup
    point foot 90 0 0
    rod gate lip foot 30
    point toe 70 0 40
    piece leg foot toe 8
    """

  expect added_to("{post}\n{arm}\n{low}\nvents-to cup")
    == "rod vent-1 hand cup 3\npoint vent-2 70 0 100 vent\nrod vent-2 toe vent-2 3"
  expect added_to("{post}\n{arm}\n{low}\nvents-to lip")
    == "point vent-1 30 0 100 vent\nrod vent-1 hand vent-1 3\nrod vent-2 toe lip 3"
}

// In the melt-out position a point's depth goes with x + z, so the hand is below the cup.
test "wax that can't run down a joined vent gets a drain" {
  tilted = "{post.replace("melt-out up -z", "melt-out up -1 0 -1")}\n{arm.replace("60", "90")}"
  expect added_to(tilted) == "point vent-1 30 0 100 vent\nrod vent-1 hand vent-1 3"
  expect added_to("{tilted}\nvents-to cup")
    == "rod vent-1 hand cup 3\npoint drain-1 40 0 90 drain\nrod drain-1 hand drain-1 3"
}

// A vent from the hand takes 10 steps, and so does a drain.
fn near_the_limit(melt_out: Str, hand: Str) -> Text {
  high = post.replace("0 0 100 cup", "0 0 99995 cup").replace("up -z", "up {melt_out}")
  "{high}\npoint hand 60 0 {hand}\npiece arm base hand 8"
}

test "vents are joined if the mend without vents-to would be too large" {
  text = near_the_limit("-2 0 -1", "99991")
  expect added_to(text) fails TooLarge { kind: :vent, point: "hand" }
  expect added_to("{text}\nvents-to cup")
    == "rod vent-1 hand cup 3\npoint drain-1 70 0 99991 drain\nrod drain-1 hand drain-1 3"
}

test "a mend that's too large with its vents joined is refused, though it would fit without" {
  text = near_the_limit("-1 0 -2", "99990")
  expect added_to(text) == "point vent-1 60 0 100000 vent\nrod vent-1 hand vent-1 3"
  expect added_to("{text}\nvents-to cup") fails TooLarge { kind: :vent, point: "drain-1" }
}

fn drawn(seed: u64) -> List<Plan> {
  plans = draw_plans(seed, 1)
    + draw_plans_with_thin_sprues(seed, 1)
    + draw_plans_to_mend(seed, 4)
    + draw_plans_with_low_cups(seed, 3)
  plans.flat_map(casting => with_each_vents_to(casting))
}

test "a drawn plan gets the channels that a slow model gives it" (seed: u64) {
  for given in drawn(seed) { expect mend(given) == mend_model.mend(given) }
}

test "a mended plan reads back, and has no trouble that a mend cures or that's new" (seed: u64) {
  for given in drawn(seed) {
    text = written(given)
    mended = mend(given)
    printed = mended_text(text, given, mended)
    expect printed.starts_with(text) and read_plan(printed) == mended

    (before, after) = (examine(given), examine(mended))
    expect after.trapped_air.is_empty() and after.undrained_wax.is_empty()
    expect after.unfilled == before.unfilled and after.spills == before.spills
    was_short = before.cut_off + before.head.too_little
    expect (after.cut_off + after.head.too_little).all(index => was_short.has(index))

    if before.trouble_count() == 0 { expect printed == text }
    if after.trouble_count() == 0 { expect mend(mended) == mended }
  }
}

test "vents-to never leaves a drawn plan more openings" (seed: u64) {
  for given in draw_plans_with_low_cups(seed, 10) + draw_plans_to_mend(seed, 5) {
    counts = with_each_vents_to(given).map(casting => mend_model.openings(mend(casting)))
    expect counts.max() == counts[0]
  }
}

// A chain of three sections from a cup, with any numbers that a plan can have.
data Chain {
  places: [Vector; 4],
  thicknesses: [Positive; 3],
  pour: Up,
  melt_out: Up,
  ratio: Positive,
  joins_vents: Bool,
}

test "whatever its numbers, a plan is mended and reads back, or a channel is too large" (
  chain: Chain,
) {
  var text =
    "pour up {spelled(chain.pour)}\nmelt-out up {spelled(chain.melt_out)}\nratio {chain.ratio}\n"
  text.add("point p0 {spelled(chain.places[0])} cup\n")
  if chain.joins_vents { text.add("vents-to p0\n") }
  for index, thickness in chain.thicknesses {
    text.add("point p{index + 1} {spelled(chain.places[index + 1])}\n")
    text.add("piece s{index} p{index} p{index + 1} {thickness}\n")
  }

  // The reader refuses two points in one place.
  if Set.of(chain.places).size < 4 { return }

  given = read_plan(text)
  mended = mend(given) catch TooLarge(_) { return }
  expect read_plan(mended_text(text, given, mended)) == mended
}
