// These tests run the real main on a simulated machine.
import server/scenarios { CommandResult, run_command, write_file }

const post = """
  pour up +z
  melt-out up -z
  ratio 0.8
  point mouth 0 0 150 cup
  point top 0 0 100
  point base 0 0 0
  rod sprue mouth top 30
  piece post top base 20
  """

const post_report = """
  Metal needed, at 8.8 g/cm3
    piece     31.4 cm3  0.276 kg
    channels  35.3 cm3  0.311 kg
    total     66.8 cm3  0.587 kg

  """

fn with_tool(scene: fn()) {
  scenarios.run(main, autostart: false, files: [("post", post)], scene)
}

fn refused(message: Str) -> CommandResult {
  CommandResult { exit_code: 2, stderr: "castcheck: {message}\n" }
}

test "a plan comes from a file or from standard input" with scenarios {
  with_tool(() => {
    expect run_command("post") == CommandResult { stdout: post_report }
    expect run_command("", input: post) == CommandResult { stdout: post_report }
    expect run_command("-", input: post) == CommandResult { stdout: post_report }
    expect run_command("--help").stdout.contains("usage")
  })
}

test "a plan that can't be read gets no verdict" with scenarios {
  with_tool(() => {
    write_file("typo", post.replace("top base", "top bass"))
    write_file("binary", [u8(0xff), 0xfe])
    expect run_command("typo") == refused("typo:8: there's no point named 'bass'")
    expect run_command("binary") == refused("binary: the plan isn't UTF-8 text")
    expect run_command("absent") == refused("\"absent\": no such file or folder")
    expect run_command("", input: "") == refused("standard input: the plan has no piece")
  })
}
