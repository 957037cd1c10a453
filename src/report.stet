// The text that the command prints.
import ./comparison { Verdict }
import ./interpreter { Ending, Run }
import ./script { Script }

pub fn section(title: Str, body: Str) -> Text { "{heading(title)}{body}\n" }

fn heading(title: Str) -> Text { "== {title} ==\n" }

pub fn possible_errors(script: Script) -> Text {
  var text = ""
  for name, _ in script.program.functions {
    kinds = script.errors_of(name)
    text.add("{name}: {if kinds.is_empty() { "none" } else { kinds.join(", ") }}\n")
  }

  text
}

pub fn program(script: Script) -> Text { "{script.text.trim_end()}\n" }

// A run's section can be several times as long as its output, so it's written in pieces.
const piece_size = 1 << 16

// Each line of output has a bar before it, so that none can be taken for part of the report.
pub fn write_run<E>(title: Str, run: Run, write: fn([u8]) fails E) {
  var piece = heading(title).into_bytes()
  for index in 0..run.output.count() {
    for line in run.output.at(index).split('\n') {
      piece.extend("| ")
      piece.extend(line)
      piece.push('\n')
      if piece.size >= piece_size {
        write(piece)
        piece.clear()
      }
    }
  }

  piece.extend("{ending_text(run.ending)}\n\n")
  write(piece)
}

pub table conclusion(verdict: Verdict) -> Str {
  :same             => "Both versions printed the same output and ended the same way.\n"
  :same_until_limit => "The versions agreed until both stopped at a limit. The rest wasn't compared.\n"
  :different        => "The versions DIFFER. This is a bug in unthrow, so don't use the converted program.\n"
  :unknown          => "The versions agreed until a run was abandoned. The rest couldn't be compared.\n"
}

fn ending_text(ending: Ending) -> Text {
  match ending {
    :finished => "finished"
    :uncaught(error) => "failed with {error.describe()}"
    :stopped(fault) => "stopped: {fault.message}"
    :out_of_stack => "abandoned: the interpreter ran out of stack"
  }
}
