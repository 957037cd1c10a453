// Checks the command's report, options and exit codes, by running the real main on a simulated
// machine. The tests of each other topic are in a file of its own, and use the helpers here.
import server/scenarios { CommandResult, run_command, write_file }
import ./expected_report { Conclusion, Report, Transcript }

fn with_tool(scene: fn()) {
  scenarios.run(main, autostart: false, files: [("halves.script", halves)], scene)
}

// The command starts with `-`, to get the script on standard input, or with `a.script`.
pub fn check_command(command: Str, source: Str, expected: CommandResult) {
  with_tool(() => {
    if command.starts_with("-") {
      expect run_command(command, input: source) == expected
    } else {
      write_file("a.script", source)
      expect run_command(command) == expected
    }
  })
}

pub fn check_program(source: Str, converted: Str) {
  check_command("a.script --program-only", source, CommandResult { stdout: converted })
}

// The command gets `--skip-program` if the report is to have no program.
pub fn check_report(source: Str, expected: Report, options: Str = "") {
  skip = if expected.program is none { "--skip-program" } else { "" }
  check_command("a.script {skip} {options}", source, expected.result())
}

const halves = `
  error Odd(n: Int);

  fn half(n: Int) -> Int {
    if n % 2 != 0 { throw Odd(n); }
    return n / 2;
  }

  fn main() { print("a\nb"); print(half(half(6))); }

  `

const converted_halves = `
  error Odd(n: Int);

  fn half(n: Int) -> Result<Int> {
    if n % 2 != 0 {
      return Err(Odd(n));
    }
    return Ok(n / 2);
  }

  fn main() -> Result<Unit> {
    print("a\nb");
    let _half1 = half(6);
    if _half1 is Err {
      return Err(_half1.error);
    }
    let _half2 = half(_half1.value);
    if _half2 is Err {
      return Err(_half2.error);
    }
    print(_half2.value);
    return Ok();
  }

  `

// This one is spelled out, as a check on how `Report` lays out the rest.
test "the report has the program, the error lists, both runs and a conclusion" with scenarios {
  expected = """
    == Converted program ==
    {converted_halves}
    == Possible errors ==
    half: Odd
    main: Odd

    == Original run ==
    | a
    | b
    failed with Odd(3)

    == Converted run ==
    | a
    | b
    failed with Odd(3)

    Both versions printed the same output and ended the same way.

    """
  with_tool(() => {
    expect run_command("halves.script") == CommandResult { stdout: expected }
    expect run_command("-", input: "\u{feff}{halves}") == CommandResult { stdout: expected }
  })
}

test "each printed line has a bar, and an error that escapes is shown with the values it was thrown with"
    with scenarios {
  source = `
    error Bad(what: Text, n: Int, sure: Bool);
    fn main() {
      print("two\nlines");
      print();
      try { throw Bad("a \"b\"\n", -1, true); }
      catch Bad(what, n, sure) { n = 5; print(n); rethrow; }
    }

    `
  check_report(source, Report {
    errors: ["main: Bad"],
    run: Transcript {
      printed: ["two", "lines", "", "5"],
      ending: `failed with Bad("a \"b\"\n", -1, true)`,
    },
  })
}

test "--program-only prints the program and nothing else" with scenarios {
  with_tool(() => {
    expect run_command("halves.script --program-only") == CommandResult { stdout: converted_halves }
  })
}

test "--skip-program leaves out that section, and changes nothing else" with scenarios {
  input: Text = each(halves, `fn main() { while true {} }`, `fn main() { throw Lost; }`)
  with_tool(() => {
    full = run_command("- --max-steps 9", input: input)
    program = run_command("- --program-only", input: input).stdout
    stdout = full.stdout.trim_prefix("== Converted program ==\n{program.trim_end()}\n\n")
    expect not stdout.contains("Converted program")
    expect run_command("- --max-steps 9 --skip-program", input: input)
      == CommandResult { ..full, stdout }
  })
}

test "--skip-program is in the help, and is refused with --program-only" with scenarios {
  with_tool(() => {
    expect run_command("--help").stdout.contains("--skip-program")
    result = run_command("- --skip-program --program-only", input: `fn main() {}`)
    expect result.exit_code == 2 and result.stdout == ""
    expect result.stderr.contains("--skip-program can't be used with --program-only")
  })
}

test "--help gives the default limit on steps" with scenarios {
  with_tool(() => {
    expect run_command("--help").stdout.contains("(1000000 by default)")
  })
}

test "runs that get to the script's own end exit with 0, even on their last step" with scenarios {
  (body, ending): (Text, Text) = each(
    ("", "finished"),
    ("throw A;", "failed with A"),
    ("print(1 / 0);", "stopped: division by zero"),
    ("print(9223372036854775807 + 1);", "stopped: a number doesn't fit in 64 bits"),
    (`print(slice("a", 0, 2));`, "stopped: a slice is out of range"),
  )
  with_tool(() => {
    result = run_command("- --max-steps 1", input: "error A; fn main() \{ {body} }")
    expect result.exit_code == 0
    expect result.stdout.ends_with("{ending}\n\n{Conclusion.agreed.sentence}\n")
  })
}

test "a script that's wrong or missing is reported" with scenarios {
  with_tool(() => {
    expect run_command("-", input: "fn main() \{\n  throw Lost;\n}")
      == CommandResult { exit_code: 1, stderr: "-:2:3: there's no error named `Lost`\n" }
    write_file("binary", [u8(255)])
    expect run_command("binary")
      == CommandResult { exit_code: 1, stderr: "binary: the script isn't UTF-8\n" }
    expect run_command("lost")
      == CommandResult { exit_code: 2, stderr: "unthrow: \"lost\": no such file or folder\n" }
    expect run_command("").exit_code == 2
  })
}

test "a function that's declared twice is reported ahead of a later mistake in syntax"
    with scenarios {
  source = "fn f() \{}\nfn f() \{}\nfn main() \{ print(1) }\n"
  stderr = "-:2:1: `f` is declared twice\n"
  check_command("-", source, CommandResult { exit_code: 1, stderr })
}

// No script is known to convert wrongly, so this is given a wrong conversion of `halves`.
fn compare_with(conversion: Str) -> u8 {
  original = script.load(halves) catch _ { panic("it's valid") }
  converted = script.load(conversion, :engine) catch _ { panic("it's valid") }
  status = run_both(original, converted, 1000) catch _ { Status.io_failed }
  status.code
}

test "runs that differ in their output or their ending exit with 3, and say so" with scenarios {
  run = Transcript { printed: ["a", "b"], ending: "failed with Odd(3)" }
  (right, wrong, converted_run): (Text, Text, Transcript) = each(
    (`print("a\nb");`, `print("b\na");`, Transcript { ..run, printed: ["b", "a"] }),
    (`print("a\nb");`, "", Transcript { ..run, printed: [] }),
    ("Odd(n)", "Odd(n + 1)", Transcript { ..run, ending: "failed with Odd(4)" }),
    ("Err(_half2.error)", "Ok()", Transcript { ..run, ending: "finished" }),
  )
  expected = Report { errors: none, run, converted_run, conclusion: :differed }
  scenarios.run(
    () => compare_with(converted_halves.replace(right, wrong)),
    autostart: false,
    () => { expect run_command("") == expected.result() },
  )
}

const invoice: [u8] = embed "../examples/invoice.script"

test "the invoice example converts and runs, and its `bold` is untouched" with scenarios {
  source = invoice.utf8_lossy()
  program = converter.convert(script.load(source)).text
  expect program.contains(`fn bold(text: Text) -> Text { return "*" + text + "*"; }`)
  expected = Report {
    program,
    errors: [
      "bold: none",
      "lookup: Missing",
      "fit: TooLong",
      "quote: Missing, TooLong",
      "reply: Missing, TooLong",
      "line: TooLong",
      "main: none",
    ],
    run: Transcript {
      printed: [
        "looking up name",
        "*name*: > Ada",
        "looking up address",
        "(no address)",
        "looking up notes",
        "giving up on notes",
        "a line had 26 characters",
      ],
    },
  }

  check_report(source, expected, options: "--max-steps 1000")
}
