import cli
import io
import system
import ./interpreter
import ./mistake { Mistake }
import ./report
import ./script

// Lists the errors that can escape each of a script's functions, and runs it.
data Options {
  script: cli.FileOrDash,  // the script, or - for standard input
  max_steps: Size?,        // stop a run after N calls and turns of loops
}

Options is cli.Cli { script as "SCRIPT", max_steps as "--max-steps N" }

table Status | code: u8 {
  success    | 0
  bad_script | 1
  io_failed  | 2
}

fn main() -> u8 {
  options = cli.read<Options>("unthrow") catch e { return cli.report(e) }
  status = run(options) catch e { complain(:io_failed, "unthrow: {e}") }
  status.code
}

fn run(options: Options) -> Status {
  name = options.script.text()
  bytes = io.reader_or_stdin(options.script.path()).read_all()
  text = bytes.utf8() else return complain(:bad_script, "{name}: the script isn't UTF-8")
  source = text.trim_prefix("\u{feff}")
  original = script.load(source) catch Mistake(problem) {
    return complain(:bad_script, "{name}:{problem.describe(source)}")
  }

  io.write_stdout(report.section("Possible errors", report.possible_errors(original)))
  original_run = interpreter.run(original.program, options.max_steps)
  io.write_stdout(report.section("Original run", report.transcript(original_run)))
  :success
}

fn complain(status: Status, message: Str) -> Status {
  _ = io.report(status.code, system.unquoted_line(message))
  status
}
