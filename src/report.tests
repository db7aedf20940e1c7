// What the command reports of air, wax, filling and the metal needed, and whole reports on drawn
// plans. Necks and head are in feeding_report.tests.
import server/scenarios { run_command }
import ./drawing { draw_plans, draw_plans_with_thin_sprues, with_each_vents_to, written }
import ./main { expect_report, trouble_in, with_tool }
import ./model { Model }
import ./samples { one_arm, post, post_report, raised_arm, settings, shallow_lump }

test "trapped air and undrained wax are named" with scenarios {
  with_tool(() => {
    expect trouble_in("{post}\n{raised_arm}") == """
      Trapped air: in the pouring position, every path to open air descends
        at hand (in forearm), reaching back to elbow
      Undrained wax: in the melt-out position, every path to an opening rises
        at hand (in forearm), reaching back to elbow
      2 troubled spots found.
      """

    expect trouble_in(post.replace("melt-out up -z", "melt-out up +z")) == """
      Undrained wax: in the melt-out position, every path to an opening rises
        at base (in post), reaching back to top
      1 troubled spot found.
      """
  })
}

test "unfilled parts and spills are named" with scenarios {
  with_tool(() => {
    more = """
      point tip 40 0 162.5 vent
      point far 80 0 100
      point low -40 0 120 vent
      point near -20 0 149.99 vent
      piece spear top tip 5
      piece flag tip far 5
      point hem 80 0 60
      piece ribbon far hem 5
      rod short top low 3
      rod almost top near 3
      """

    expect trouble_in("{post}\n{more}") == """
      Unfilled: metal rises no higher than the cup
        spear: its end at tip is 12.5 mm above the cup
        flag: its end at tip is 12.5 mm above the cup
        ribbon: no path from the cup gets there without rising above it
      Spills: metal runs out of an opening that's below the cup
        at low, 30 mm below the cup
        at near, less than 0.1 mm below the cup
      Cut off from molten metal: every path to a reservoir narrows below the ratio of 0.8
        flag (5 mm) needs 4 mm, but no path of metal leads to a reservoir
        ribbon (5 mm) needs 4 mm, but no path of metal leads to a reservoir
      7 troubled spots found.
      """
  })
}

test "a part that's beyond the metal's reach is both unfilled and cut off" with scenarios {
  casting = """
    {settings()}
    point cup 0 0 100 cup
    point base 0 0 0
    point tip 40 0 112.5 vent
    point far 80 0 60
    point hem 80 0 20
    point low -40 0 70 vent
    rod sprue cup base 30
    piece spear base tip 5
    piece flag tip far 5
    piece ribbon far hem 5
    rod short base low 3
    """

  expect_report("", "{casting}\n", 1, """
    Unfilled: metal rises no higher than the cup
      spear: its end at tip is 12.5 mm above the cup
      flag: its end at tip is 12.5 mm above the cup
      ribbon: no path from the cup gets there without rising above it

    Spills: metal runs out of an opening that's below the cup
      at low, 30 mm below the cup

    Cut off from molten metal: every path to a reservoir narrows below the ratio of 0.8
      flag (5 mm) needs 4 mm, but no path of metal leads to a reservoir
      ribbon (5 mm) needs 4 mm, but no path of metal leads to a reservoir

    Metal needed, at 8.8 g/cm3
      piece      4.4 cm3  0.039 kg
      channels  71.3 cm3  0.627 kg
      total     75.7 cm3  0.666 kg

    6 troubled spots found.

    """)
}

// A second tree in the same mold, whose cup is 30 mm below the post's. No channel joins the two.
const short_post = """
  point lip 100 0 120 cup
  point foot 100 0 0
  piece short-post lip foot 20
  """

test "a lower cup doesn't spill if no metal from a higher one gets to it" with scenarios {
  shared_vent = "point out 50 0 160 vent\nrod left top out 3\nrod right foot out 3"
  more = each("", shared_vent)
  with_tool(() => {
    outcome = run_command("", input: "{post}\n{short_post}\n{more}")
    expect outcome.exit_code == 0 and outcome.stdout.ends_with("\nNo trouble found.\n")
  })
}

test "metal rises no higher than the cup that it comes from" with scenarios {
  with_tool(() => {
    spear = "point tip 130 0 140 vent\npiece spear foot tip 5"
    expect trouble_in("{post}\n{short_post}\n{spear}") == """
      Unfilled: metal rises no higher than the cup
        spear: its end at tip is 20 mm above the cup
      1 troubled spot found.
      """
  })
}

test "a section whose side stands above the cup is unfilled" with scenarios {
  expect_report("", shallow_lump, 1, """
    Unfilled: metal rises no higher than the cup
      lump: its side is 29 mm above the cup

    Metal needed, at 8.8 g/cm3
      piece     197.9 cm3  1.742 kg
      channels    1.8 cm3  0.016 kg
      total     199.7 cm3  1.758 kg

    1 troubled spot found.

    """)
}

test "a middle that's exactly half the section's thickness below the metal is enough"
    with scenarios {
  casting = """
    {settings()}
    point cup 0 0 200 cup
    point a 0 0 180
    point b 70 0 160
    point c -70 0 160
    piece exact a b 60
    piece over a c 60.002
    rod sprue cup a 50
    """

  expect_report("", casting, 1, """
    Unfilled: metal rises no higher than the cup
      over: its side is less than 0.1 mm above the cup

    Metal needed, at 8.8 g/cm3
      piece     411.7 cm3  3.623 kg
      channels   39.3 cm3  0.346 kg
      total     451.0 cm3  3.968 kg

    1 troubled spot found.

    """)
}

test "the metal is weighed at the plan's own density" with scenarios {
  with_tool(() => {
    expect run_command("", input: "{post}\ndensity 2.7").stdout == """
      Metal needed, at 2.7 g/cm3
        piece     31.4 cm3  0.085 kg
        channels  35.3 cm3  0.095 kg
        total     66.8 cm3  0.180 kg

      No trouble found.

      """
  })
}

test "vent-thickness changes nothing in a check" with scenarios {
  expect_report("", "{post}\nvent-thickness 40", 0, post_report)
}

test "vents-to changes nothing in a check" with scenarios {
  expect_report("", "{one_arm}\nvents-to cup\n", 1, """
    Trapped air: in the pouring position, every path to open air descends
      at hand (in arm)

    Undrained wax: in the melt-out position, every path to an opening rises
      at hand (in arm)

    Metal needed, at 8.8 g/cm3
      piece      3.4 cm3  0.030 kg
      channels  70.7 cm3  0.622 kg
      total     74.1 cm3  0.652 kg

    2 troubled spots found.

    """)
}

test "vents-to changes nothing in the check of a drawn plan" (seed: u64) with scenarios {
  plans = with_each_vents_to(draw_plans(seed, 1)[0])
  with_tool(() => {
    outcomes = plans.map(casting => run_command("--trace p1", input: written(casting)))
    expect outcomes.all(outcome => outcome == outcomes[0])
  })
}

// Two meters of wire that's 1 mm thick come to 1.571 cm3.
test "a wire weighs the same however finely it's divided" with scenarios {
  count = each(1, 2000, 4000)
  var wire = "{settings()}\npoint p0 0 0 0 cup\n"
  for step in 1..=count {
    wire.add("point p{step} 0 0 {F64(-2000 * step) / F64(count)}\n")
    wire.add("piece s{step} p{step - 1} p{step} 1\n")
  }

  with_tool(() => {
    expect run_command("", input: wire).stdout.contains("\n  total     1.6 cm3  0.014 kg\n")
  })
}

// Up is 3 parts x to 4 parts z, so a point's height is 0.6 x + 0.8 z, and the cup's is 120.
test "in a tilted mold, distances from the cup are along the pouring direction" with scenarios {
  with_tool(() => {
    more = """
      point tip 100 0 100 vent
      point low -50 0 150 vent
      piece spear top tip 5
      rod short top low 3
      """

    expect trouble_in("{post.replace("pour up +z", "pour up 3 0 4")}\n{more}") == """
      Unfilled: metal rises no higher than the cup
        spear: its end at tip is 20 mm above the cup
      Spills: metal runs out of an opening that's below the cup
        at low, 30 mm below the cup
      2 troubled spots found.
      """
  })
}

test "a distance is given in figures from 0.1 mm up" with scenarios {
  (height, distance) = each(("149.9", "0.1"), ("149.901", "less than 0.1"))
  with_tool(() => {
    expect trouble_in("{post}\npoint low 9 0 {height} vent\nrod short top low 3")
      .contains("\n  at low, {distance} mm below the cup\n")
  })
}

// The order of the points that a pocket reaches back to is no rule of the report's.
fn with_extent_sorted(line: Str) -> Text {
  (start, some(extent)) = line.cut_text(", reaching back to ") else return line
  "{start}, reaching back to {extent.split_text(", ").sorted().join(", ")}"
}

test "a drawn plan gets the report and the exit code that a slow model gives" (seed: u64)
    with scenarios {
  with_tool(
    () => for casting in draw_plans(seed, 5) + draw_plans_with_thin_sprues(seed, 5) {
      expected = Model(casting).report()
      outcome = run_command("", input: written(casting))
      lines = outcome.stdout.lines()
      for index, line in expected {
        expect line.choices.has(with_extent_sorted(lines.get(index) else "(the end of the report)"))
      }

      expect lines.size == expected.size and outcome.stderr == ""
      expect outcome.exit_code == if lines.last() == "No trouble found." { 0 } else { 1 }
    }
  )
}
