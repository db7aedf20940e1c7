// castcheck [--mend] [--trace POINT]... [PLAN]
//
// Reads a casting plan from a file or standard input, and prints what it finds. With --mend, it
// prints the plan with the channels that it lacks, and reports on that to standard error.
import cli
import io
import system
import unix { Stderr }
import ./channels { TooLarge }
import ./findings { Findings }
import ./mend { mend, mended_text }
import ./plan { Plan }
import ./reader { BadPlan }
import ./report

// Checks the wax channels planned around a bronze for trapped air, undrained wax, and parts that
// won't fill, will be cut off from molten metal or have too little head.
//
// Send a mended plan to another file, as in `castcheck --mend my.plan > new.plan`. With
// `> my.plan`, the shell empties my.plan before castcheck can read it, and the plan is lost.
data Options {
  plan: cli.FileOrDash?,  // the plan to check; standard input if there's none
  mend: Bool,  // print the plan with the feeders, vents and drains that it lacks, and check that
  trace: List<Text>,  // also show the filling, venting, draining and feeding paths at this point
}

Options is cli.Cli { plan as "PLAN", trace as "-t --trace POINT" }

// Why there's no verdict.
data Refusal { message: Text }

// What a mend couldn't write, and why.
data LostOutput { message: Text }

// Returns the plan's text too.
fn load_plan(file: cli.FileOrDash?) -> (Text, Plan) {
  bytes = io.reader_or_stdin(file?.path()).read_all() catch e { fail Refusal { message: "{e}" } }
  source = file?.file()?.text() else "standard input"
  text = bytes.utf8() else fail Refusal { message: "{source}: the plan isn't UTF-8 text" }
  plan = reader.read_plan(text) catch BadPlan { line, message } {
    place = if line is some(number) { "{source}:{number}" } else { "{source}" }
    fail Refusal { message: "{place}: {message}" }
  }

  (text, plan)
}

fn find_point(plan: Plan, name: Str) -> Size {
  plan.points.find_where(point => point.name == name)
    else fail Refusal { message: "there's no point named '{name}' to trace" }
}

fn exit_code(found: Findings) -> u8 {
  if found.trouble_count() == 0 { 0 } else { 1 }
}

fn run(options: Options) -> u8 {
  // What's printed is the report on the plan that was read, and only a sound plan exits with 0.
  claim if succeeds {
    any reader.read_plan(_) returned plan {
      result == (if findings.is_sound(plan) { 0 } else { 1 })
        and any findings.examine(examined) returned found {
          examined == plan and io.printed() is some(out) and report.tells(out, plan, found)
        }
    }
  }

  // A plan that can't be read gets no verdict.
  claim if load_plan failed _ or reader.read_plan failed _ { fails and io.printed() == "" }

  (_, plan) = load_plan(options.plan)
  traced_points = options.trace.map(name => find_point(plan, name))
  found = findings.examine(plan)
  io.write_stdout(report.describe(plan, found, traced_points))
  exit_code(found)
}

// A mend's report goes to standard error, since standard output has the plan.
fn write_report(text: Str) {
  claim if succeeds {
    any Stderr.write(written) returned :done { written == text }
  }

  match Stderr.write(text) {
    :done => {}
    :failed(reason) => fail LostOutput { message: "the report is incomplete: {reason}" }
  }
}

fn run_mend(options: Options) -> u8 {
  // The exit code is that of the plan that's printed, so it's 0 only if that plan is sound.
  claim if succeeds {
    any reader.read_plan(printed) returned plan {
      io.printed() == printed.bytes and result == (if findings.is_sound(plan) { 0 } else { 1 })
    }
  }

  // The report is on that plan too.
  claim if succeeds {
    any reader.read_plan(printed) returned plan {
      io.printed() == printed.bytes and any findings.examine(examined) returned found {
        examined == plan and any write_report(told) returned _ { report.tells(told, plan, found) }
      }
    }
  }

  // It's the mend of the plan that was given, and starts with that plan's text.
  claim if succeeds {
    any load_plan(_) returned source {
      io.printed() is some(out)
        and out.starts_with(source.0)
        and (if findings.is_sound(source.1) { out == source.0 })
        and any mend(given) returned mended {
          given == source.1
            and any reader.read_plan(printed) returned plan { printed == out and plan == mended }
        }
    }
  }

  // A mend that's refused prints no plan.
  claim if fails Refusal(_) { io.printed() == "" }
  claim if load_plan failed _ or reader.read_plan failed _ or mend failed _ { fails Refusal(_) }

  (text, given) = load_plan(options.plan)
  mended = mend(given) catch TooLarge { kind, point } {
    message =
      "can't mend the plan: a {kind.name} at '{point}' would need a number over 100000 in size"
    fail Refusal { message }
  }

  // The verdict is on what's printed, so that's read back as a check of it would read it.
  printed = mended_text(text, given, mended)
  plan = reader.read_plan(printed) catch _ { panic("a mended plan can be read") }
  if plan != mended { panic("a mended plan reads back as it was written") }

  traced_points = options.trace.map(name => find_point(plan, name))
  found = findings.examine(plan)
  io.write_stdout(printed) catch reason {
    fail LostOutput { message: "the mended plan is incomplete: {reason}" }
  }

  write_report(report.describe(plan, found, traced_points))
  exit_code(found)
}

fn main() -> u8 {
  // A refusal or a lost report is never taken for a verdict.
  claim every run(_) returned code { result == code }
  claim every run_mend(_) returned code { result == code }
  claim if run failed _ or run_mend failed _ { result == 2 or result == 3 }
  claim if reader.read_plan failed _ { (result == 2 or result == 3) and io.printed() == "" }

  options = cli.read<Options>("castcheck") catch e { return cli.report(e) }
  (if options.mend { run_mend(options) } else { run(options) }) catch e {
    match e {
      Refusal(refusal) => io.report(2, "castcheck: {system.unquoted_line(refusal.message)}")
      LostOutput(lost) => io.report(3, "castcheck: {system.unquoted_line(lost.message)}")
      io.Error(reason) => io.report(3, "castcheck: the report is incomplete: {reason}")
    }
  }
}
