import ./channels { TooLarge }
import ./helpers { upright }
import ./plan { plain }

// A sprue that's too thin to feed anything, down to the point `a`.
const sprue = "point cup -50 0 100 cup\npoint a 0 0 0\nrod sprue cup a 1"

// Each new feeder, as its point, the place where it ends and its thickness.
fn feeders_of(given: Plan) -> List<Text> {
  fed = add_feeders(given)
  fed.segments[given.segments.size..].map(feeder => {
    end = fed.points[feeder.to].position
    place = "{plain(end.x)} {plain(end.y)} {plain(end.z)}"
    "{fed.points[feeder.from].name} to {place}, {plain(feeder.thickness)}"
  })
}

fn feeders_for(statements: Str) -> List<Text> { feeders_of(upright("{sprue}\n{statements}")) }

test "a feeder stands on a section's top, or on the end that's written first if it's level" {
  expect feeders_for("point b 40 0 5\npiece lump a b 20") == ["b to 40 0 25, 16"]
  expect feeders_for("point b 40 0 0\npiece lump a b 20") == ["a to 0 0 20, 16"]
  expect feeders_for("point b 40 0 0\npiece lump b a 20.001") == ["b to 40 0 21, 16.001"]
}

test "a section that has too little head gets a feeder, and one that has enough doesn't" {
  lump = "point b 40 0 0\npiece lump a b 20\nreservoir ball b c 16"
  expect feeders_for("{lump}\npoint c 40 0 19.999") == ["a to 0 0 20, 16"]
  expect feeders_for("{lump}\npoint c 40 0 20").is_empty()
}

test "a feeder serves the later sections that reach it, if it stands high enough for them" {
  lump = "point b 40 0 0\npiece lump a b 20\npoint c 80 0 0\npiece knob c d 10"
  expect feeders_for("{lump}\npoint d 90 0 10\nrod link b c 8") == ["a to 0 0 20, 16"]
  expect feeders_for("{lump}\npoint d 90 0 10\nrod link b c 7.999")
    == ["a to 0 0 20, 16", "d to 90 0 20, 8"]
  expect feeders_for("{lump}\npoint d 90 0 10.001\nrod link b c 8")
    == ["a to 0 0 20, 16", "d to 90 0 20.001, 8"]
}

test "of sections that are equally thick, the highest goes first, and then the first listed" {
  lumps = "point b 40 0 0\npiece near a b 20\npiece far c b 20"
  expect feeders_for("{lumps}\npoint c 80 0 1") == ["c to 80 0 21, 16"]
  expect feeders_for("{lumps}\npoint c 80 0 0") == ["a to 0 0 20, 16"]
}

test "a feeder slants around a segment, and goes on past a point" {
  lump = "point b 40 0 0\npiece lump a b 20"
  expect feeders_for("{lump}\npoint c 0 0 5\nrod pin {each("a c", "c a")} 1")
    == ["a to 20 0 20, 16"]
  expect feeders_for("{lump}\npoint c 0 0 20\nrod pin b c 1") == ["a to 0 0 21, 16"]
}

test "a feeder that wouldn't fill is left out" {
  expect feeders_for("point b 40 0 80\npiece lump a b 20") == ["b to 40 0 100, 16"]
  expect feeders_for("point b 40 0 80.001\npiece lump a b 20").is_empty()
  expect feeders_for("point b 40 0 80\npiece lump a b 20\npoint c 40 0 100\nrod pin a c 1")
    .is_empty()
  expect feeders_for("point b 40 0 0\npoint c 80 0 0\npiece loose b c 20").is_empty()

  // The lump is poured from a lower cup of its own.
  lower = "point lip 90 0 19 cup\npoint b 40 0 0\npoint c 80 0 0\nrod gate lip b 1"
  expect feeders_for("{lower}\npiece lump b c 20").is_empty()
}

// At this ratio neither section is its own reservoir, and the horn stands far above the feeder.
test "a feeder at a cup that's flooded gives head to all that reach it" {
  lump = "point lip 40 0 10 cup\npiece lump a lip 20"
  casting = upright("{sprue}\n{lump}\npoint b 0 40 70\npiece horn lip b 10")
  expect feeders_of(Plan { ..casting, ratio: 2 }) == ["lip to 40 0 30, 40"]
}

test "a feeder that's too thick to write is refused, unless it's left out" {
  casting = upright("{sprue}\npoint b 40 0 0\npiece lump a b 20")
  expect feeders_of(Plan { ..casting, ratio: 5000 }) == ["a to 0 0 20, 100000"]
  expect feeders_of(Plan { ..casting, ratio: 5000.001 }) fails TooLarge {
    kind: :feeder,
    point: "a",
  }

  huge = upright("{sprue}\npoint b 40 0 50\npiece lump a b 100000")
  expect feeders_of(Plan { ..huge, ratio: 2 }).is_empty()
}
