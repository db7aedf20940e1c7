// What the command reports of sections that are cut off, or have too little head.
import server/scenarios
import ./main { expect_report, trouble_in, with_tool }
import ./samples { lump, lump_on_thin_sprue, lump_points, post, settings }

test "a section that's cut off is named, with the neck that's to blame" with scenarios {
  with_tool(() => {
    expect trouble_in("{post}\npoint sole 0 0 -40\npiece plinth base sole 42.5") == """
      Cut off from molten metal: every path to a reservoir narrows below the ratio of 0.8
        plinth (42.5 mm) needs 34 mm, but its best path narrows to 20 mm at post
      1 troubled spot found.
      """
  })
}

test "the neck that's blamed isn't on the way to a reservoir that's too low" with scenarios {
  casting = """
    {lump(sprue: 8)}
    point c 70 0 -10
    point d 70 0 -30
    rod neck b c 10
    reservoir ball c d 48
    """

  expect_report("", casting, 1, """
    Cut off from molten metal: every path to a reservoir narrows below the ratio of 0.8
      lump (60 mm) needs 48 mm, but its best path narrows to 8 mm at sprue

    Metal needed, at 8.8 g/cm3
      piece     197.9 cm3  1.742 kg
      channels   47.0 cm3  0.414 kg
      total     244.9 cm3  2.156 kg

    1 troubled spot found.

    """)
}

test "a reservoir can be high enough for one section's best path, and not for another's"
    with scenarios {
  casting = """
    {lump_points()}
    piece lump a b 60
    point e -50 0 0
    piece limb a e 40
    rod sprue cup a 8
    point c 70 0 10
    point d 70 0 40
    rod link b c 20
    reservoir tall c d 48
    rod breather d cup 3
    """

  expect_report("", casting, 1, """
    Cut off from molten metal: every path to a reservoir narrows below the ratio of 0.8
      lump (60 mm) needs 48 mm, but its best path narrows to 8 mm at sprue
      limb (40 mm) needs 32 mm, but its best path narrows to 20 mm at link

    Metal needed, at 8.8 g/cm3
      piece     260.8 cm3  2.295 kg
      channels   68.7 cm3  0.605 kg
      total     329.5 cm3  2.899 kg

    2 troubled spots found.

    """)
}

test "of equal necks past a low reservoir, the nearest to the high one is blamed" with scenarios {
  casting = """
    {lump_points()}
    point c 100 0 0
    point d 110 0 0
    point e 120 0 0
    point f 120 0 60
    piece lump a b 60
    rod sprue cup a 8
    reservoir low b c 39
    rod first c d 20
    rod second d e 20
    reservoir high e f 50
    rod breather f cup 3
    """

  expect_report("", "{casting}\n", 1, """
    Cut off from molten metal: every path to a reservoir narrows below the ratio of 0.8
      lump (60 mm) needs 48 mm, but its best path narrows to 20 mm at second

    Metal needed, at 8.8 g/cm3
      piece     197.9 cm3  1.742 kg
      channels  171.3 cm3  1.507 kg
      total     369.2 cm3  3.249 kg

    1 troubled spot found.

    """)
}

test "of two equally thick paths, that from the point that's listed first is blamed"
    with scenarios {
  casting = """
    {settings()}
    point cup 0 0 200 cup
    point fork 0 0 100
    point west -35 0 0
    point east 35 0 0
    rod sprue cup fork 50
    rod east-gate fork east 20
    rod west-gate fork west 20
    piece lump east west 60
    """

  expect_report("", "{casting}\n", 1, """
    Cut off from molten metal: every path to a reservoir narrows below the ratio of 0.8
      lump (60 mm) needs 48 mm, but its best path narrows to 20 mm at west-gate

    Metal needed, at 8.8 g/cm3
      piece     197.9 cm3  1.742 kg
      channels  262.9 cm3  2.314 kg
      total     460.8 cm3  4.055 kg

    1 troubled spot found.

    """)
}

test "at a ratio above 1, a section at the cup is its own neck" with scenarios {
  casting = """
    {settings(ratio: "1.2")}
    point cup 0 0 100 cup
    point base 0 0 0
    point toe 0 0 -30
    piece post cup base 20
    piece pin base toe 10
    """

  expect_report("", "{casting}\n", 1, """
    Cut off from molten metal: every path to a reservoir narrows below the ratio of 1.2
      post (20 mm) needs 24 mm, but its best path narrows to 20 mm at post

    Metal needed, at 8.8 g/cm3
      piece     33.8 cm3  0.297 kg
      channels   0.0 cm3  0.000 kg
      total     33.8 cm3  0.297 kg

    1 troubled spot found.

    """)
}

test "a reservoir that hangs below a section gives it too little head" with scenarios {
  casting = """
    {lump_on_thin_sprue}
    point c 70 0 -1
    reservoir ball b c 48
    """

  expect_report("", casting, 1, """
    Too little head: no reservoir in reach rises a section's thickness above it
      lump (60 mm): ball is 60 mm too low

    Metal needed, at 8.8 g/cm3
      piece     197.9 cm3  1.742 kg
      channels   64.6 cm3  0.569 kg
      total     262.6 cm3  2.311 kg

    1 troubled spot found.

    """)
}

test "a reservoir that rises just a section's thickness above it is enough" with scenarios {
  casting = """
    {lump_on_thin_sprue}
    point c 70 0 60
    point air 70 0 200 vent
    reservoir ball b c 48
    rod breather c air 3
    """

  expect_report("", casting, 0, """
    Metal needed, at 8.8 g/cm3
      piece     197.9 cm3  1.742 kg
      channels  172.4 cm3  1.517 kg
      total     370.3 cm3  3.259 kg

    No trouble found.

    """)
}

test "a higher reservoir that's out of reach neither helps nor is named" with scenarios {
  casting = """
    {lump_points(cup: 300)}
    point c 70 0 45.5
    point d 140 0 10
    point e 140 0 150
    point f -30 0 100
    point air 100 0 300 vent
    rod sprue cup a 20
    piece lump a b 60
    piece arm b d 40
    piece fin a f 10
    reservoir squat b c 50
    reservoir tall d e 70
    rod v1 c air 3
    rod v2 e air 3
    rod v3 f cup 3
    """

  expect_report("", casting, 1, """
    Too little head: no reservoir in reach rises a section's thickness above it
      lump (60 mm): squat is 14.5 mm too low

    Metal needed, at 8.8 g/cm3
      piece      295.0 cm3  2.596 kg
      channels   726.7 cm3  6.395 kg
      total     1021.7 cm3  8.991 kg

    1 troubled spot found.

    """)
}

test "in a tilted mold, a thousandth of a millimeter decides whether there's enough head"
    with scenarios {
  casting = """
    {settings(pour: "3 0 4", melt_out: "-3 0 -4")}
    point cup 120 50 160 cup
    point a 0 0 0
    point b 0 40 0
    point c 30 40 40
    point d 0 100 0
    point e 0 140 0
    point f 30 140 39.999
    piece exact a b 50
    piece short d e 50
    reservoir r1 b c 40
    reservoir r2 e f 40
    rod s1 cup a 10
    rod s2 cup d 10
    rod v1 c cup 3
    rod v2 f cup 3
    """

  expect_report("", casting, 1, """
    Too little head: no reservoir in reach rises a section's thickness above it
      short (50 mm): r2 is less than 0.1 mm too low

    Metal needed, at 8.8 g/cm3
      piece     157.1 cm3  1.382 kg
      channels  160.3 cm3  1.411 kg
      total     317.4 cm3  2.793 kg

    1 troubled spot found.

    """)
}

test "too little head follows what's cut off, and names the first of the reservoirs that tie"
    with scenarios {
  casting = """
    {settings()}
    point cup 0 0 200 cup
    point a 0 0 30
    point b 70 0 0
    point c 70 0 20
    point d 90 0 20
    point e 0 0 -30
    point f 0 0 -90
    piece lump b a 40
    reservoir west b c 32
    reservoir east d b 45
    piece stem a e 10
    piece knob e f 30
    rod sprue cup a 20
    rod v1 c cup 3
    rod v2 d cup 3
    """

  expect_report("", casting, 1, """
    Cut off from molten metal: every path to a reservoir narrows below the ratio of 0.8
      knob (30 mm) needs 24 mm, but its best path narrows to 10 mm at stem

    Too little head: no reservoir in reach rises a section's thickness above it
      lump (40 mm): west is 50 mm too low

    Metal needed, at 8.8 g/cm3
      piece     142.8 cm3  1.257 kg
      channels  117.3 cm3  1.032 kg
      total     260.1 cm3  2.289 kg

    2 troubled spots found.

    """)
}

test "a reservoir at the cup gives enough head, however short it is" with scenarios {
  casting = """
    {settings()}
    point cup 0 0 10 cup
    point a 0 0 0
    point b 0 0 -70
    reservoir collar cup a 48
    piece lump a b 60
    """

  expect_report("", casting, 0, """
    Metal needed, at 8.8 g/cm3
      piece     197.9 cm3  1.742 kg
      channels   18.1 cm3  0.159 kg
      total     216.0 cm3  1.901 kg

    No trouble found.

    """)
}

test "missing head is given in figures from 0.1 mm up" with scenarios {
  thickness = each(25.1, 33.3, 60.0)
  (short, distance) = each((0.1, "0.1"), (0.099, "less than 0.1"), (0.001, "less than 0.1"))
  more = """
    point heel 70 0 0
    point tip 70 0 {(thickness - short).to_fixed(3)}
    piece plinth base heel {thickness}
    reservoir ball heel tip 48
    rod breather tip mouth 3
    """

  with_tool(() => {
    expect trouble_in("{post}\n{more}")
      .contains("\n  plinth ({thickness} mm): ball is {distance} mm too low\n")
  })
}
