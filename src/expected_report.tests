// Builds the report that a test expects from the command. It shares nothing with report.stet.
import server/scenarios { CommandResult }

pub table Conclusion | exit_code: Int | sentence: Str {
  agreed             | 0              | "Both versions printed the same output and ended the same way."
  differed           | 3              | "The versions DIFFER. This is a bug in unthrow, so don't use the converted program."
  at_limit           | 4              | "The versions agreed until both stopped at a limit. The rest wasn't compared."
  abandoned          | 4              | "The versions agreed until a run was abandoned. The rest couldn't be compared."
}

// Each list has a section's lines. A section that's none isn't in the report. The converted run is
// the same as the original's, unless `converted_run` is given.
pub data Report {
  program: Text? = none,
  errors: List<Text>?,
  run: Transcript,
  converted_run: Transcript? = none,
  conclusion: Conclusion = :agreed,
}

pub data Transcript { printed: List<Text> = [], ending: Text = "finished" }

fn Transcript.lines(self) -> List<Text> { @printed.map(line => "| {line}") + [@ending] }

fn section(title: Str, lines: [Text]) -> Text { "== {title} ==\n{lines.join("\n")}\n\n" }

pub fn Report.result(self) -> CommandResult {
  var stdout = ""
  if @program is some(program) {
    stdout.add(section("Converted program", [program.trim_suffix("\n")]))
  }

  if @errors is some(errors) { stdout.add(section("Possible errors", errors)) }
  stdout.add(section("Original run", @run.lines()))
  stdout.add(section("Converted run", (@converted_run else @run).lines()))
  CommandResult { exit_code: @conclusion.exit_code, stdout: "{stdout}{@conclusion.sentence}\n" }
}
