import cli
import io
import system
import ./comparison
import ./converter
import ./interpreter
import ./mistake { Mistake }
import ./report
import ./script { Script }

// Rewrites a script's exceptions as return values, and runs both versions.
data Options {
  script: cli.FileOrDash,       // the script, or - for standard input
  program_only: Bool,           // print just the converted program, and run nothing
  skip_program: Bool,           // leave the converted program out of the report
  max_steps: Size = 1_000_000,  // stop a run after N calls and turns of loops
} where not (program_only and skip_program), "--skip-program can't be used with --program-only"

Options is cli.Cli { script as "SCRIPT", max_steps as "--max-steps N" }

table Status   | code: u8 {
  success      | 0
  bad_script   | 1
  io_failed    | 2
  runs_differ  | 3
  not_compared | 4
}

fn main() -> u8 {
  // Runs that differ are never reported as a success, even if the report can't be written.
  claim after comparison.compare(_, _) returned :different {
    result == 3 or (result == 2 and io.write_stdout failed _)
  }

  // The exit code is never 0 after a run that a limit cut short.
  claim after interpreter.run(_, _) returned each { result != 0 or is_own_end(each.ending) }

  options = cli.read<Options>("unthrow") catch e { return cli.report(e) }
  status = run(options) catch e { complain(:io_failed, "unthrow: {e}") }
  status.code
}

// These are the ways that a script can end by itself.
spec fn is_own_end(ending: interpreter.Ending) -> Bool {
  ending is :finished | :uncaught(_) | :stopped(:division_by_zero | :overflow | :bad_slice)
}

fn run(options: Options) -> Status {
  name = options.script.text()
  bytes = io.reader_or_stdin(options.script.path()).read_all()
  text = bytes.utf8() else return complain(:bad_script, "{name}: the script isn't UTF-8")
  source = text.trim_prefix("\u{feff}")
  convert(source, options) catch Mistake(problem) {
    complain(:bad_script, "{name}:{problem.describe(source)}")
  }
}

// Each section is printed as soon as it's known, since a run may take a long time.
fn convert(source: Str, options: Options) -> Status {
  // A full run only succeeds if the script was compared with its own conversion.
  claim if succeeds and result is :success and not options.program_only {
    any converter.convert(from) returned to {
      any run_both(first, second, limit) returned :success {
        identical(first, from) and identical(second, to) and limit == options.max_steps
      }
    }
  }

  // The script that's converted is the one that was given, and --program-only writes the new text.
  claim before converter.convert(from) { from.text == source }
  claim if succeeds and options.program_only {
    any converter.convert(_) returned to {
      any io.write_stdout(bytes) returned _ { bytes == to.text.bytes }
    }
  }

  original = script.load(source)
  converted = converter.convert(original)
  if options.program_only {
    io.write_stdout(converted.text)
    return :success
  }

  if not options.skip_program {
    io.write_stdout(report.section("Converted program", report.program(converted)))
  }

  io.write_stdout(report.section("Possible errors", report.possible_errors(original)))
  run_both(original, converted, options.max_steps)
}

fn run_both(original: Script, converted: Script, max_steps: Size) -> Status {
  // It only succeeds if a run of each version had the same output and the same ending.
  claim if succeeds and result is :success {
    any interpreter.run(first, _) returned first_run {
      identical(first, original) and any interpreter.run(second, _) returned second_run {
        identical(second, converted) and first_run == second_run
      }
    }
  }

  // Neither run is cut shorter than the user asked.
  claim before interpreter.run(_, limit) { limit == max_steps }

  original_run = interpreter.run(original, max_steps)
  report.write_run("Original run", original_run, piece => io.write_stdout(piece))
  converted_run = interpreter.run(converted, max_steps)
  report.write_run("Converted run", converted_run, piece => io.write_stdout(piece))

  verdict = comparison.compare(original_run, converted_run)
  io.write_stdout(report.conclusion(verdict))
  match verdict {
    :same => :success
    :different => :runs_differ
    :same_until_limit | :unknown => :not_compared
  }
}

fn complain(status: Status, message: Str) -> Status {
  _ = io.report(status.code, system.unquoted_line(message))
  status
}
