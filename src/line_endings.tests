// Checks that a script's line endings change nothing but those of its conversion.
import random
import server/scenarios { CommandResult }
import ./converter
import ./interpreter
import ./main { check_command, check_program }
import ./random_scripts
import ./report
import ./script { Script }
import ./syntax { Function }

test "a rewritten function's lines end as the script's first line does" with scenarios {
  (source, expected): (Text, Text) = each(
    (
      "error Empty;\r\n\r\n// Never blank.\r\nfn title(t: Text) -> Text \{\r\n  // check first\r\n"
        + "  if t == \"\" \{ throw Empty; }\r\n  return t + \"\\n\"; // one line\r\n}\r\n\r\n"
        + "fn main() \{\r\n  print(\"ready\");\r\n}\r\n",
      "error Empty;\r\n\r\n// Never blank.\r\nfn title(t: Text) -> Result<Text> \{\r\n"
        + "  // check first\r\n  if t == \"\" \{\r\n    return Err(Empty);\r\n  }\r\n"
        + "  // one line\r\n  return Ok(t + \"\\n\");\r\n}\r\n\r\n"
        + "fn main() \{\r\n  print(\"ready\");\r\n}\r\n",
    ),
    (
      "error A;\r\nfn f() \{\n  throw A;\n}\nfn main() \{\n  print(1);\r\n}\n",
      "error A;\r\nfn f() -> Result<Unit> \{\r\n  return Err(A);\r\n}\nfn main() \{\n  print(1);\r\n}\n",
    ),
  )
  check_program(source, expected)
}

test "a comment with a lone CR is refused at that CR" with scenarios {
  stderr = "a.script:1:24: this carriage return doesn't end the comment, so use LF or CR LF\n"
  source = "fn main() \{}\r// helpers\rerror A;\rfn f() \{ throw A; }\r"
  check_command("a.script", source, CommandResult { exit_code: 1, stderr })
}

// Returns a script of many lines that end in LF. It has comments in every place, and a text with a
// lone CR in it, which isn't a line ending.
fn many_lines(seed: u64) -> Text {
  random_scripts.from_seed(seed)
    .replace("; ", ";\n")
    .replace("\{ ", "\{ // a comment that ends in a space \n\n//\n")
    .replace(`"a"`, "\"a\r\"")
}

test "the CR LF copy of a script converts to the CR LF copy of its conversion" (seed: u64) {
  lf = script.load(many_lines(seed))
  crlf = script.load(lf.text.replace("\n", "\r\n"))
  converted = converter.convert(crlf)
  expect converted.text == converter.convert(lf).text.replace("\n", "\r\n")
  expect report.possible_errors(crlf) == report.possible_errors(lf)

  run = interpreter.run(lf, 200)
  expect interpreter.run(crlf, 200) == run
  expect interpreter.run(converted, 200) == run
}

fn text_of(function: Function, whole: Script) -> Text { whole.text[function.at..function.end] }

test "if endings are mixed, rewritten functions get the first, and the rest stay" (seed: u64) {
  var rng = random.new(seed)
  lf = script.load(many_lines(seed))
  lines = lf.text.lines()
  endings = List<Text>.filled_by(lines.size, _ => if rng.chance(0.5) { "\r\n" } else { "\n" })
  mixed = script.load(List.filled_by(lines.size, at => lines[at] + endings[at]).join(""))

  converted = converter.convert(lf)
  var wanted = mixed.text
  for name, function in lf.program.functions {
    new = text_of(converted.program.functions[name], converted)
    if new == text_of(function, lf) { continue }
    wanted =
      wanted.replace(text_of(mixed.program.functions[name], mixed), new.replace("\n", endings[0]))
  }

  expect converter.convert(mixed).text == wanted
}

// Returns the line ending that a function gets if it's rewritten between these two texts.
fn ending_between(before: Str, after: Str) -> Text {
  converter.convert(script.load("{before}error A; fn main() \{ throw A; }{after}")).text
    .trim_prefix("{before}error A; fn main() -> Result<Unit> \{")
    .cut(' ').0
}

test ending_between {
  "", ""           => "\n"
  "", "\r"         => "\n"
  "", "\r\n"       => "\r\n"
  "\n", "\r\n"     => "\n"
  "\r\n", "\n"     => "\r\n"
  "\r \n", "\r\n"  => "\n"
  "\r\r\n", ""     => "\r\n"
  "// a\r\n", "\n" => "\r\n"
}
