// These tests run the real main on a simulated machine, and are about its command line, its input
// and its refusals. What it prints is tested with the same helpers, in report.tests,
// feeding_report.tests, trace_option.tests and mend_option.tests.
import server/scenarios { CommandResult, run_command, write_file }
import ./samples { one_arm, post, post_report, raised_arm, settings }

pub fn with_tool(scene: fn()) {
  scenarios.run(main, autostart: false, files: [("post", post)], scene)
}

pub fn refused(message: Str) -> CommandResult {
  CommandResult { exit_code: 2, stderr: "castcheck: {message}\n" }
}

// Checks a plan, and returns the report without its estimate of the metal.
pub fn trouble_in(text: Str) -> Text {
  outcome = run_command("", input: text)
  expect outcome.exit_code == 1 and outcome.stderr == ""
  paragraphs =
    outcome.stdout.split_text("\n\n").filter(paragraph => not paragraph.starts_with("Metal"))
  paragraphs.join("\n").trim()
}

// Checks the whole of what the tool prints for a plan.
pub fn expect_report(command: Str, casting: Str, exit_code: u8, stdout: Str) {
  with_tool(() => {
    expect run_command(command, input: casting) == CommandResult { exit_code, stdout }
  })
}

test "a plan comes from a file or from standard input" with scenarios {
  with_tool(() => {
    expect run_command("post") == CommandResult { stdout: post_report }
    expect run_command("", input: post) == CommandResult { stdout: post_report }
    expect run_command("-", input: post) == CommandResult { stdout: post_report }
    expect run_command("--help").stdout.contains("usage")
  })
}

test "a plan's file may have CR LF, comments, a volume and its lines in any order" with scenarios {
  bell = """
    # A hollow bell, whose segments come before their points.
    piece skirt crown lip 5 volume 140  # measured in water
    rod sprue mouth crown 20
    point mouth 0 0 150 cup
    point crown 0 0 100
    point lip 0 0 0
    density 8.5
    {settings()}
    """

  report = """
    Metal needed, at 8.5 g/cm3
      piece     140.0 cm3  1.190 kg
      channels   15.7 cm3  0.134 kg
      total     155.7 cm3  1.324 kg

    No trouble found.

    """

  with_tool(() => {
    write_file("bell.plan", "{bell}\n".replace("\n", "\r\n"))
    expect run_command("bell.plan") == CommandResult { stdout: report }
  })
}

test "--help says to send a mended plan to another file, and why" with scenarios {
  with_tool(() => {
    help = run_command("--help").stdout.words().list().join(" ")
    expect help.contains("Send a mended plan to another file")
    expect help.contains("the shell empties my.plan before castcheck can read it")
  })
}

test "a command line that can't be read gets no verdict" with scenarios {
  with_tool(() => {
    outcome = run_command(each("post --ratio 1", "post post", "post --trace"))
    expect outcome.exit_code == 2 and outcome.stdout == "" and outcome.stderr != ""
  })
}

test "a plan that can't be read gets no verdict" with scenarios {
  with_tool(() => {
    write_file("typo", post.replace("top base", "top bass"))
    write_file("binary", [u8(0xff), 0xfe])
    expect run_command("typo") == refused("typo:8: there's no point named 'bass'")
    expect run_command("binary") == refused("binary: the plan isn't UTF-8 text")
    expect run_command("absent") == refused("\"absent\": no such file or folder")
    expect run_command("", input: "") == refused("standard input: the plan has no piece")
  })
}

test "a second segment between two points is refused" with scenarios {
  casting = """
    {settings()}
    point cup 0 0 100 cup
    point base 0 0 0
    piece post cup base 20
    rod again base cup 5
    """

  with_tool(() => {
    expect run_command("", input: "{casting}\n")
      == refused("standard input:7: 'again' joins the same points as 'post'")
  })
}

test "a wrong vents-to is refused, with or without --mend" with scenarios {
  command = each("", "--mend")
  flue = "point chimney 0 40 110 vent\nrod flue base chimney 3"
  with_tool(() => {
    expect run_command(command, input: "{one_arm}\n{flue}\nvents-to chimney\n")
      == refused("standard input:11: 'chimney' isn't marked as a cup")
    expect run_command(command, input: "{one_arm}\nvents-to funnel\n")
      == refused("standard input:9: there's no point named 'funnel'")
    expect run_command(command, input: "vents-to cup\n{one_arm}\nvents-to cup\n")
      == refused("standard input:10: vents-to is given twice")
    expect run_command(command, input: "{one_arm}\nvents-to\n")
      == refused("standard input:9: expected 'vents-to POINT'")
  })
}

// An editor shows the plinth, which is cut off, on a line of its own.
test "a comment doesn't hide a statement that follows an odd line ending" with scenarios {
  ending = each("\r", "\u{b}", "\u{c}", "\u{85}", "\u{2028}", "\u{2029}")
  with_tool(() => {
    more = "point sole 0 0 -40\nrod gate top sole 9 # thin{ending}piece plinth base sole 42.5"
    expect run_command("", input: "{post}\n{more}")
      == refused("standard input:10: a comment has a line ending that isn't LF or CR LF")
  })
}

// Changes one byte of a valid plan, or cuts the plan short there.
test "a damaged plan gets either a verdict or a refusal" (position: u16, new_byte: u8?)
    with scenarios {
  var damaged = copy "{post}\n{raised_arm} volume 2\ndensity 8.5".bytes
  index = Int(position) % damaged.size
  if new_byte is some(byte) { damaged[index] = byte } else { damaged.truncate(index) }
  with_tool(() => {
    write_file("damaged", damaged)
    outcome = run_command("damaged")
    if outcome.stdout == "" {
      expect outcome.exit_code == 2 and outcome.stderr.starts_with("castcheck: damaged:")
    } else {
      expect outcome.exit_code
        == if outcome.stdout.ends_with("No trouble found.\n") { 0 } else { 1 }
      expect outcome.stderr == "" and outcome.stdout.ends_with(" found.\n")
    }
  })
}
