// What the command prints with --trace.
import server/scenarios { run_command }
import ./main { expect_report, refused, with_tool }
import ./samples { lump, lump_on_thin_sprue, post, raised_arm, settings }

test "a far reservoir can give head, and --trace shows the path from it" with scenarios {
  casting = """
    {lump_on_thin_sprue}
    point c 70 0 20
    point d 70 0 50
    point e 70 0 90
    point air 70 0 200 vent
    reservoir low b c 80
    rod link c d 48
    reservoir high d e 48
    rod breather e air 3
    """

  expect_report("--trace a", casting, 0, """
    Paths at a
      filling   cup -(sprue)-> a
      venting   a -(sprue)-> cup
      draining  a -(sprue)-> cup
      feeding   from high, at least 48 mm thick: d -(link)-> c -(low)-> b -(lump)-> a

    Metal needed, at 8.8 g/cm3
      piece     197.9 cm3  1.742 kg
      channels  290.8 cm3  2.559 kg
      total     488.7 cm3  4.301 kg

    No trouble found.

    """)
}

test "--trace shows the paths at a point" with scenarios {
  with_tool(() => {
    more = "{raised_arm}\npoint out 30 0 150 drain\nrod wax-way hand out 3"
    outcome = run_command("--trace hand -t mouth", input: "{post}\n{more}")
    expect outcome.exit_code == 1
    expect outcome.stdout.contains("""
      Paths at hand
        filling   mouth -(sprue)-> top -(post)-> base -(upper-arm)-> elbow -(forearm)-> hand
        venting   no path
        draining  hand -(wax-way)-> out
        feeding   from sprue, at least 8 mm thick: top -(post)-> base -(upper-arm)-> elbow -(forearm)-> hand

      Paths at mouth
        filling   mouth
        venting   mouth
        draining  mouth
        feeding   from sprue, at least 30 mm thick: mouth

      Metal needed
      """)

    expect run_command("post -t nose") == refused("there's no point named 'nose' to trace")
  })
}

test "--trace shows only draining at a drain that's above the cup" with scenarios {
  casting = """
    {settings()}
    point cup 0 0 100 cup
    point base 0 0 0
    point hand 30 0 60
    point out 30 0 110 drain
    rod sprue cup base 30
    piece arm base hand 8
    rod wax-way hand out 3
    """

  expect_report("--trace hand -t out", "{casting}\n", 1, """
    Trapped air: in the pouring position, every path to open air descends
      at out (in wax-way), reaching back to hand

    Paths at hand
      filling   cup -(sprue)-> base -(arm)-> hand
      venting   no path
      draining  hand -(wax-way)-> out
      feeding   from sprue, at least 8 mm thick: base -(arm)-> hand

    Paths at out
      filling   no path
      venting   no path
      draining  out
      feeding   no path

    Metal needed, at 8.8 g/cm3
      piece      3.4 cm3  0.030 kg
      channels  71.0 cm3  0.625 kg
      total     74.4 cm3  0.655 kg

    1 troubled spot found.

    """)
}

test "--trace doesn't show feeding from a reservoir that's too low" with scenarios {
  casting = """
    {lump(sprue: 48)}
    point c 70 0 -10
    point d 70 0 -30
    rod neck b c 50
    reservoir ball c d 50
    """

  expect_report("--trace b", casting, 0, """
    Paths at b
      filling   cup -(sprue)-> a -(lump)-> b
      venting   b -(lump)-> a -(sprue)-> cup
      draining  b -(lump)-> a -(sprue)-> cup
      feeding   from sprue, at least 48 mm thick: a -(lump)-> b

    Metal needed, at 8.8 g/cm3
      piece     197.9 cm3  1.742 kg
      channels  420.8 cm3  3.703 kg
      total     618.7 cm3  5.445 kg

    No trouble found.

    """)
}

test "--trace shows each point that's asked for, by its whole name" with scenarios {
  with_tool(() => {
    output = run_command("post -t base -t mouth -t top").stdout
    expect output.lines().filter_map(line => line.strip_prefix("Paths at "))
      == ["base", "mouth", "top"]
    expect run_command("post -t bas") == refused("there's no point named 'bas' to trace")
  })
}
