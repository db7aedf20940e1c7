import ./drawing { draw_plans, with_each_vents_to, written }

const smallest = """
  pour up +z
  melt-out up -z
  ratio 0.8
  point top 0 0 100 cup
  point base 0 0 0
  piece body top base 20
  """

fn message_for(text: Str) -> Text {
  _ = read_plan(text) catch bad {
    return if bad.line is some(line) { "{line}: {bad.message}" } else { bad.message }
  }

  "accepted"
}

fn with_line(line: Str) -> Text { message_for("{smallest}\n{line}") }
fn with_change(before: Str, after: Str) -> Text { message_for(smallest.replace(before, after)) }

test "statements come in any order, among comments and blank lines" {
  plan = read_plan(
    "\u{feff}# A bell\r\n\r\nreservoir bob lip crown 30 volume 12.5 # measured\r\n"
      + "piece\twaist  crown tête 4.25\npoint lip 1 -2 3.125 drain\npoint crown 0 0 0 cup\n"
      + "point tête 0 0 +9 vent\ndensity 8.5\nratio 1.2\nmelt-out up 1 0 -0.5\npour up -y"
  )

  expect plan == Plan {
    points: [
      Point { name: "lip", position: Vector { x: 1, y: -2, z: 3.125 }, opening: :drain },
      Point { name: "crown", position: Vector { x: 0, y: 0, z: 0 }, opening: :cup },
      Point { name: "tête", position: Vector { x: 0, y: 0, z: 9 }, opening: :vent },
    ],
    segments: [
      Segment { name: "bob", role: :reservoir, from: 0, to: 1, thickness: 30, volume: 12.5 },
      Segment { name: "waist", role: :piece, from: 1, to: 2, thickness: 4.25 },
    ],
    pour: Vector { x: 0, y: -1, z: 0 },
    melt_out: Vector { x: 1, y: 0, z: -0.5 },
    ratio: 1.2,
    density: 8.5,
  }
}

expect read_plan(smallest).density == 8.8

test "vent-thickness is read like density" {
  expect read_plan(smallest).vent_thickness == 3
  expect read_plan("{smallest}\nvent-thickness 4.50").vent_thickness == 4.5
  expect with_line("vent-thickness 4\nvent-thickness 4") == "8: vent-thickness is given twice"
  expect with_line(each("vent-thickness", "vent-thickness 4 5"))
    == "7: expected 'vent-thickness NUMBER'"
  expect with_line("vent-thickness {each("0", "-3", "100000.001", "1.0005")}")
    .starts_with("7: the vent-thickness must be a number from 0.001 to 100000")
}

test "vents-to names a cup, before or after its point" {
  lip = "point lip 9 0 100 cup\nrod gate lip base 5"
  expect read_plan(smallest).vents_to is none
  expect read_plan("{smallest}\n{lip}\nvents-to top").vents_to == 0
  expect read_plan("vents-to lip # the second\n{smallest}\n{lip}").vents_to == 2
}

test "vents-to is given once, with the name of one cup" {
  expect with_line("vents-to top\nvents-to top") == "8: vents-to is given twice"
  expect with_line(each("vents-to", "vents-to top top")) == "7: expected 'vents-to POINT'"
  expect with_line("vents-to body") == "7: there's no point named 'body'"
  expect with_line("vents-to out\npoint out 9 0 100 {each("", "vent", "drain")}\nrod r base out 3")
    == "7: 'out' isn't marked as a cup"
  expect with_change("cup", "\nvents-to top") == "5: 'top' isn't marked as a cup"
}

test "an axis is short for a direction" {
  (word, direction) = each(
    ("+x", "1 0 0"),
    ("x", "1 0 0"),
    ("-x", "-1 0 0"),
    ("+y", "0 1 0"),
    ("y", "0 1 0"),
    ("-y", "0 -1 0"),
    ("+z", "0 0 1"),
    ("z", "0 0 1"),
    ("-z", "0 0 -1"),
  )

  expect read_plan(smallest.replace("+z", word)) == read_plan(smallest.replace("+z", direction))
}

test "the same stretch of wax can't be listed twice" {
  expect with_line("rod again top base 5") == "7: 'again' joins the same points as 'body'"
  expect with_line("piece again base top 20") == "7: 'again' joins the same points as 'body'"
  expect with_line("piece body top base 20") == "7: there's already a segment named 'body'"
  expect with_line("point foot 0.0 -0 0") == "7: 'foot' is in the same place as 'base'"
}

test "a drawn plan reads back just as it was written" (seed: u64) {
  for casting in draw_plans(seed, 5).flat_map(drawn => with_each_vents_to(drawn)) {
    expect read_plan(written(casting)) == casting
  }
}

// The first three are accepted. The rest are Unicode's other line breaks.
const line_endings: List<Text> = [
  "\n",
  "\r\n",
  "\r\r\n",
  "\r",
  "\u{b}",
  "\u{c}",
  "\u{85}",
  "\u{2028}",
  "\u{2029}",
]

test "however a line ends, a drawn plan is read whole or not at all" (seed: u64) {
  casting = draw_plans(seed, 1)[0]
  lines = written(casting).lines()
  for at in 0..lines.size {
    for kind, ending in line_endings {
      for comment in ["", "#", " # a\tnote, née #2 "] {
        text = "{lines[..=at].join("\n")}{comment}{ending}{lines[at + 1..].join("\n")}"
        found = read_plan(text) catch _ {
          expect kind >= 3
          continue
        }

        expect found == casting
      }
    }
  }
}

test "none of a drawn plan's segments can be listed again, either way round" (seed: u64) {
  casting = draw_plans(seed, 1)[0]
  text = written(casting)
  line = text.lines().size + 1
  for segment in casting.segments {
    (from, to) = (casting.points[segment.from].name, casting.points[segment.to].name)
    for ends in ["{from} {to}", "{to} {from}"] {
      expect message_for("{text}rod again {ends} 3")
        == "{line}: 'again' joins the same points as '{segment.name}'"
    }
  }
}

test "points and segments have to fit together" {
  expect with_line("point top 1 1 1") == "7: there's already a point named 'top'"
  expect with_line("point stray 1 1 1") == "7: no segment ends at 'stray'"
  expect with_line("rod gate top bass 5") == "7: there's no point named 'bass'"
  expect with_line("rod gate top top 5") == "7: 'gate' joins 'top' to itself"
}

test "a malformed statement is refused" {
  expect with_line("sprue a b 5").ends_with("ratio or density, but found 'sprue'")
  expect with_line(each("point a 1 1", "point a 1 1 1 hole", "point a 1 1 1 cup vent"))
    .starts_with("7: expected 'point NAME X Y Z'")
  expect with_line(each("rod a top base", "rod a top base 5 6", "rod a top base 5 weight 6"))
    .starts_with("7: expected 'rod NAME POINT POINT THICKNESS'")
  expect with_change("up +z", each("+z", "up", "up w", "up 1 2")).starts_with("1: expected an axis")
  expect with_change("+z", "0 0 0") == "1: 0 0 0 isn't a direction"
  expect with_change("0.8", "0.8 0.9") == "3: expected 'ratio NUMBER'"
  expect with_line("point a\u{1b}b 1 1 1") == "7: a name can't have control characters"
  expect with_line("ratio 0.9") == "7: ratio is given twice"
  expect with_line("pour up -z") == "7: pour is given twice"
  expect with_line("melt-out up +z") == "7: melt-out is given twice"
  expect with_line("density 8\ndensity 9") == "8: density is given twice"
}

test "a number has to be in range, and isn't rounded" {
  word = each("100000.001", "-100000.001", "1.0005", "1,5", "nan", "5mm", "99999999999999999999")
  limits = "to 100000 with at most 3 decimals, not '{word}'"
  expect with_change("100", word) == "4: a coordinate must be a number from -100000 {limits}"
  expect with_change("20", word) == "6: a thickness must be a number from 0.001 {limits}"
}

test "the ends of each range" {
  expect with_change("100", each("100000", "-100000")) == "accepted"
  expect with_change("20", each("0.001", "100000")) == "accepted"
  expect with_change("20", "0").starts_with("6: a thickness must be")
  expect with_change("20", "20 volume 0").starts_with("6: a volume must be")
  expect with_change("0.8", "0").starts_with("3: the ratio must be")
  expect with_line("density -8").starts_with("7: the density must be")
}

test "nothing that a verdict depends on has a default" {
  expect message_for("") == "the plan has no piece"
  expect with_change("piece", "rod") == "the plan has no piece"
  expect with_change("cup", "vent") == "the plan has no point that's marked as a cup"
  expect with_change("pour", "#").starts_with("the plan has no pouring position")
  expect with_change("melt-out", "#").starts_with("the plan has no melt-out position")
  expect with_change("ratio", "#").starts_with("the plan has no feeding ratio")
}
