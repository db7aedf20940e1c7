// What the command prints with --mend.
import server/scenarios { CommandResult, run_command }
import ./main { refused, with_tool }
import ./samples { bare_sprue, compact, dancer, one_arm, post, settings, shallow_lump }

// Mends a plan, and checks that its report and exit code are those of a check of what's printed.
fn expect_mend(options: Str, casting: Str, exit_code: u8, printed: Str) {
  with_tool(() => {
    checked = run_command(options, input: printed)
    expect checked.exit_code == exit_code
    expect run_command("--mend {options}", input: casting)
      == CommandResult { exit_code, stdout: printed, stderr: checked.stdout }
  })
}

fn with_added(casting: Str, added: Str) -> Text {
  "{casting}\n\n# Added by castcheck --mend\n{added}\n"
}

test "the dancer gets a feeder and two vents" with scenarios {
  casting = compact(dancer)
  added = """
    point feeder-1 30 0 80
    reservoir feeder-1 hip feeder-1 24
    point vent-1 30 0 -70 vent
    rod vent-1 feeder-1 vent-1 3
    point vent-2 55 0 -70 vent
    rod vent-2 hand vent-2 3
    """

  expect_mend("", "{casting}\n", 0, with_added(casting, added))
}

test "the horse gets two feeders and seven vents, which --trace can follow" with scenarios {
  casting = """
    # A small solid horse, poured upside down and sprued into the belly, before any vents are added.
    {settings(pour: "-z", melt_out: "+z")}
    point cup 0 0 -80 cup
    point belly 0 0 130
    point chest 70 0 145
    point rump -70 0 150
    point poll 115 0 235
    point muzzle 155 0 195
    point ear 112 6 255
    point dock -95 0 160
    point tailtip -125 0 70
    point fk1 75 18 70
    point fh1 75 18 0
    point fk2 110 -18 100
    point fh2 100 -18 50
    point hk1 -90 18 70
    point hh1 -80 18 0
    point hk2 -70 -18 70
    point hh2 -55 -18 0
    piece fore belly chest 60
    piece hind belly rump 62
    piece neck chest poll 30
    piece head poll muzzle 24
    piece ear poll ear 4
    piece tailroot rump dock 8
    piece tail dock tailtip 14
    piece fa1 chest fk1 14
    piece fc1 fk1 fh1 8
    piece fa2 chest fk2 14
    piece fc2 fk2 fh2 8
    piece ha1 rump hk1 18
    piece hc1 hk1 hh1 8
    piece ha2 rump hk2 18
    piece hc2 hk2 hh2 8
    rod sprue cup belly 20
    """

  added = """
    point feeder-1 62 0 68
    reservoir feeder-1 belly feeder-1 49.6
    point feeder-2 -125 0 56
    reservoir feeder-2 tailtip feeder-2 11.2
    point vent-1 75 18 -80 vent
    rod vent-1 fh1 vent-1 3
    point vent-2 -80 18 -80 vent
    rod vent-2 hh1 vent-2 3
    point vent-3 -55 -18 -80 vent
    rod vent-3 hh2 vent-3 3
    point vent-4 100 -18 -80 vent
    rod vent-4 fh2 vent-4 3
    point vent-5 -125 0 -80 vent
    rod vent-5 feeder-2 vent-5 3
    point vent-6 62 0 -80 vent
    rod vent-6 feeder-1 vent-6 3
    point vent-7 155 0 -80 vent
    rod vent-7 muzzle vent-7 3
    """

  expect_mend("--trace vent-7", "{casting}\n", 0, with_added(casting, added))
}

test "a mend skips the names and places that are taken" with scenarios {
  casting = """
    {settings(ratio: "0.75")}
    vent-thickness 4.50
    point cup 0 0 150 cup
    point low 0 0 0
    point mid 40 0 20
    point high 80 0 40.5
    point side 120 0 10
    point vent-1 200 0 10
    point taken 200 0 31
    rod sprue cup low 10
    piece lower low mid 40
    piece upper mid high 40
    piece flank high side 30
    rod feeder-1 side vent-1 5
    point far 240 0 10
    piece knob vent-1 far 20.1
    rod strut far taken 4
    """

  added = """
    point feeder-2 80 0 80.5
    reservoir feeder-2 high feeder-2 30
    point feeder-3 200 0 32
    reservoir feeder-3 vent-1 feeder-3 15.075
    point vent-2 80 0 150.5 vent
    rod vent-2 feeder-2 vent-2 4.5
    point vent-3 200 0 150 vent
    rod vent-3 feeder-3 vent-3 4.5
    point vent-4 200 0 151 vent
    rod vent-4 taken vent-4 4.5
    """

  expect_mend("", casting, 0, with_added(casting, added))
}

test "a tilted mold gets a drain, and a vent for the drain" with scenarios {
  casting = """
    {settings(pour: "-1 0 3", melt_out: "2 0 1")}
    point cup 0 0 100 cup
    point base 0 0 0
    point toe -30 0 -20
    rod sprue cup base 20
    piece foot base toe 10
    """

  added = """
    point drain-1 -40 0 -20 drain
    rod drain-1 toe drain-1 3
    point vent-1 -40 0 87 vent
    rod vent-1 drain-1 vent-1 3
    """

  expect_mend("", "{casting}\n", 0, with_added(casting, added))
}

test "in a tilted mold, a feeder slants backwards so as not to descend" with scenarios {
  casting = """
    {settings(pour: "-3 0 4", melt_out: "3 0 -4")}
    point cup 0 0 120 cup
    point neck 0 0 0
    point base 0 0 -40
    point tip -90 0 -40
    rod sprue cup neck 12
    piece lump base neck 35
    piece spur base tip 6
    """

  added = """
    point feeder-1 -25 0 25
    reservoir feeder-1 neck feeder-1 28
    point vent-1 -25 0 102 vent
    rod vent-1 feeder-1 vent-1 3
    point vent-2 -90 0 53 vent
    rod vent-2 tip vent-2 3
    """

  expect_mend("", "{casting}\n", 0, with_added(casting, added))
}

test "a section whose feeder wouldn't fill stays in trouble" with scenarios {
  casting = """
    {settings()}
    point cup 0 0 100 cup
    point a 30 0 50
    point b 30 0 0
    point c 90 0 0
    point d 90 0 -10
    point e 120 0 104
    rod sprue cup a 10
    piece block a b 60
    piece link b c 6
    piece lump c d 30
    point under 90 0 -40
    reservoir ball d under 24
    piece horn a e 5
    """

  added = """
    point feeder-1 90 0 30
    reservoir feeder-1 c feeder-1 24
    point vent-1 120 0 114 vent
    rod vent-1 e vent-1 3
    point vent-2 90 0 100 vent
    rod vent-2 feeder-1 vent-2 3
    """

  expect_mend("", "{casting}\n", 1, with_added(casting, added))
}

test "a mend adds nothing for a side that's above the cup, and doesn't pass it" with scenarios {
  expect_mend("", "{shallow_lump}\n", 1, "{shallow_lump}\n")
}

test "with vents-to, the dancer's vents are joined to her cup" with scenarios {
  casting = "{dancer}vents-to mouth"
  added = """
    point feeder-1 30 0 80
    reservoir feeder-1 hip feeder-1 24
    rod vent-1 feeder-1 mouth 3
    rod vent-2 hand mouth 3
    """

  expect_mend("", "{casting}\n", 0, with_added(casting, added))
}

test "joined vents are ordered, numbered and as thick as any, and the plan's own stay"
    with scenarios {
  casting = """
    vents-to cup  # before its point
    vent-thickness 4.5
    {one_arm}
    point thumb -3 0 96
    piece spike base thumb 6
    point ear 0 40 50
    piece stalk base ear 6
    point vent-1 0 40 110 vent
    rod by-hand ear vent-1 3
    """

  added = """
    rod vent-2 thumb cup 4.5
    rod vent-3 hand cup 4.5
    """

  expect_mend("", "{casting}\n", 0, with_added(casting, added))
}

test "a vent that follows a drain is joined too" with scenarios {
  casting = """
    {settings(pour: "1 0 20", melt_out: "-2 0 -1")}
    {bare_sprue}
    point toe 70 0 -5
    piece foot base toe 8
    vents-to cup
    """

  added = """
    point drain-1 80 0 -5 drain
    rod drain-1 toe drain-1 3
    rod vent-1 drain-1 cup 3
    """

  expect_mend("", "{casting}\n", 0, with_added(casting, added))
}

test "a vent is joined to the cup that's named, though another is nearer" with scenarios {
  casting = """
    {settings()}
    point near 0 0 100 cup
    point far 90 0 100 cup
    point west 0 0 0
    point east 90 0 0
    point tip 10 20 50
    rod first near west 20
    rod second far east 20
    piece bar west east 20
    piece horn west tip 8
    vents-to far
    """

  added = """
    rod vent-1 tip far 3
    """

  expect_mend("", "{casting}\n", 0, with_added(casting, added))
}

test "a vent from above the cup, or under another cup, gets an opening" with scenarios {
  casting = """
    {settings()}
    vents-to cup
    point cup 0 0 100 cup
    point base 0 0 0
    point hand 30 0 60
    point over 0 -30 100.001
    rod sprue cup base 30
    piece arm base hand 8
    rod spike base over 8
    point lip 90 0 80 cup
    point foot 90 0 0
    point toe 70 0 40
    rod gate lip foot 30
    piece leg foot toe 8
    """

  added = """
    point vent-1 0 -30 110.001 vent
    rod vent-1 over vent-1 3
    rod vent-2 hand cup 3
    point vent-3 70 0 100 vent
    rod vent-3 toe vent-3 3
    """

  expect_mend("", "{casting}\n", 0, with_added(casting, added))
}

const tilted_arm = """
  {settings(melt_out: "-1 0 -2")}
  {bare_sprue}
  point hand 60 0 95
  piece arm base hand 8
  vents-to cup
  """

test "no vent is joined if that would leave more openings" with scenarios {
  added = """
    point vent-1 60 0 105 vent
    rod vent-1 hand vent-1 3
    """

  expect_mend("", "{tilted_arm}\n", 0, with_added(tilted_arm, added))
}

test "a vent is joined if that leaves just as many openings" with scenarios {
  casting = tilted_arm.replace("up -1 0 -2", "up -2 0 -1")
  added = """
    rod vent-1 hand cup 3
    point drain-1 70 0 95 drain
    rod drain-1 hand drain-1 3
    """

  expect_mend("", "{casting}\n", 0, with_added(casting, added))
}

test "a sound plan comes back byte for byte" with scenarios {
  casting = each("", "\u{feff}")
    + "pour up +z\r\nmelt-out up -z\r\nratio 0.80\r\npoint cup 0 0 100 cup\r\npoint base 0 0 0\r\n"
    + "piece bar   cup base 20.0 # no line ending"

  expect_mend("", casting, 0, casting)
}

test "a mend that's refused prints no plan" with scenarios {
  far = """
    {settings(pour: "1 0 1", melt_out: "-1 0 -1")}
    point cup 60000 0 60000 cup
    point base -10 0 -10
    point tip 0 20 0
    rod sprue cup base 20
    piece spur base tip 6
    """

  with_tool(() => {
    expect run_command("--mend", input: far)
      == refused("can't mend the plan: a vent at 'tip' would need a number over 100000 in size")
    expect run_command("--mend", input: "") == refused("standard input: the plan has no piece")
    expect run_command("--mend post -t vent-1")
      == refused("there's no point named 'vent-1' to trace")

    outcome = run_command("--mend post post")
    expect outcome.exit_code == 2 and outcome.stdout == "" and outcome.stderr != ""
  })
}
