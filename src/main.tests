// These tests run the real main on a simulated machine.
import server/scenarios { CommandResult, run_command, write_file }
import ./expected_report { Conclusion, Report, Transcript }

const halves = """
  error Odd(n: Int);

  fn half(n: Int) -> Int \{
    if n % 2 != 0 \{ throw Odd(n); }
    return n / 2;
  }

  fn main() \{ print("a\\nb"); print(half(half(6))); }

  """

fn with_tool(scene: fn()) {
  scenarios.run(main, autostart: false, files: [("halves.script", halves)], scene)
}

// The command starts with `-`, to get the script on standard input, or with `a.script`.
pub fn check_command(command: Str, source: Str, expected: CommandResult) {
  with_tool(() => {
    if command.starts_with("-") {
      expect run_command(command, input: source) == expected
    } else {
      write_file("a.script", source)
      expect run_command(command) == expected
    }
  })
}

pub fn check_program(source: Str, converted: Str) {
  check_command("a.script --program-only", source, CommandResult { stdout: converted })
}

// The command gets `--skip-program` if the report is to have no program.
pub fn check_report(source: Str, expected: Report, options: Str = "") {
  skip = if expected.program is none { "--skip-program" } else { "" }
  check_command("a.script {skip} {options}", source, expected.result())
}

const converted_halves = """
  error Odd(n: Int);

  fn half(n: Int) -> Result<Int> \{
    if n % 2 != 0 \{
      return Err(Odd(n));
    }
    return Ok(n / 2);
  }

  fn main() -> Result<Unit> \{
    print("a\\nb");
    let _half1 = half(6);
    if _half1 is Err \{
      return Err(_half1.error);
    }
    let _half2 = half(_half1.value);
    if _half2 is Err \{
      return Err(_half2.error);
    }
    print(_half2.value);
    return Ok();
  }

  """

// This one is spelled out, as a check on how `Report` lays out the rest.
test "the report has the program, the error lists, both runs and a conclusion" with scenarios {
  expected = """
    == Converted program ==
    {converted_halves}
    == Possible errors ==
    half: Odd
    main: Odd

    == Original run ==
    | a
    | b
    failed with Odd(3)

    == Converted run ==
    | a
    | b
    failed with Odd(3)

    Both versions printed the same output and ended the same way.

    """
  with_tool(() => {
    expect run_command("halves.script") == CommandResult { stdout: expected }
    expect run_command("-", input: "\u{feff}{halves}") == CommandResult { stdout: expected }
  })
}

test "--program-only prints the program and nothing else" with scenarios {
  with_tool(() => {
    expect run_command("halves.script --program-only") == CommandResult { stdout: converted_halves }
  })
}

test "--skip-program leaves out that section, and changes nothing else" with scenarios {
  input: Text = each(halves, `fn main() { while true {} }`, `fn main() { throw Lost; }`)
  with_tool(() => {
    full = run_command("- --max-steps 9", input: input)
    program = run_command("- --program-only", input: input).stdout
    stdout = full.stdout.trim_prefix("== Converted program ==\n{program.trim_end()}\n\n")
    expect not stdout.contains("Converted program")
    expect run_command("- --max-steps 9 --skip-program", input: input)
      == CommandResult { ..full, stdout }
  })
}

test "--skip-program is in the help, and is refused with --program-only" with scenarios {
  with_tool(() => {
    expect run_command("--help").stdout.contains("--skip-program")
    result = run_command("- --skip-program --program-only", input: `fn main() {}`)
    expect result.exit_code == 2 and result.stdout == ""
    expect result.stderr.contains("--skip-program can't be used with --program-only")
  })
}

test "a rewritten function's lines end as the script's first line does" with scenarios {
  (source, expected): (Text, Text) = each(
    (
      "error Empty;\r\n\r\n// Never blank.\r\nfn title(t: Text) -> Text \{\r\n  // check first\r\n"
        + "  if t == \"\" \{ throw Empty; }\r\n  return t + \"\\n\"; // one line\r\n}\r\n\r\n"
        + "fn main() \{\r\n  print(\"ready\");\r\n}\r\n",
      "error Empty;\r\n\r\n// Never blank.\r\nfn title(t: Text) -> Result<Text> \{\r\n"
        + "  // check first\r\n  if t == \"\" \{\r\n    return Err(Empty);\r\n  }\r\n"
        + "  // one line\r\n  return Ok(t + \"\\n\");\r\n}\r\n\r\n"
        + "fn main() \{\r\n  print(\"ready\");\r\n}\r\n",
    ),
    (
      "error A;\r\nfn f() \{\n  throw A;\n}\nfn main() \{\n  print(1);\r\n}\n",
      "error A;\r\nfn f() -> Result<Unit> \{\r\n  return Err(A);\r\n}\nfn main() \{\n  print(1);\r\n}\n",
    ),
  )
  check_program(source, expected)
}

test "a comment with a lone CR is refused at that CR" with scenarios {
  stderr = "a.script:1:24: this carriage return doesn't end the comment, so use LF or CR LF\n"
  source = "fn main() \{}\r// helpers\rerror A;\rfn f() \{ throw A; }\r"
  check_command("a.script", source, CommandResult { exit_code: 1, stderr })
}

const out_of_steps = "stopped: it reached the limit on steps"

test "--max-steps stops a script that never ends" with scenarios {
  source = `fn main() { while true { print(1); } }`
  expected = Report {
    program: source,
    errors: ["main: none"],
    run: Transcript { printed: ["1", "1"], ending: out_of_steps },
    conclusion: :at_limit,
  }

  check_report(source, expected, options: "--max-steps 3")
}

test "runs that both stop at a limit exit with 4, and say so" with scenarios {
  (options, program, errors, run): (Text, Text, List<Text>, Transcript) = each(
    (
      "--max-steps 0",
      `fn main() { print("x"); }`,
      ["main: none"],
      Transcript { ending: out_of_steps },
    ),
    (
      "",
      "fn again() \{ again(); }\nfn main() \{ print(\"x\"); again(); }",
      ["again: none", "main: none"],
      Transcript { printed: ["x"], ending: "stopped: too many calls are in progress" },
    ),
    (
      "",
      `fn main() { let t = "a"; while true { t = t + t; } }`,
      ["main: none"],
      Transcript { ending: "stopped: a text is too long" },
    ),
  )
  check_report("{program}\n", Report { program, errors, run, conclusion: :at_limit }, options)
}

test "a run stops after a million steps by default" with scenarios {
  source = `fn main() { let i = 0; while true { i = i + 1; if i >= 999998 { print(i); } } }`
  check_report(source, Report {
    program: source,
    errors: ["main: none"],
    run: Transcript { printed: ["999998", "999999"], ending: out_of_steps },
    conclusion: :at_limit,
  })
}

test "--help gives the default limit on steps" with scenarios {
  with_tool(() => {
    expect run_command("--help").stdout.contains("(1000000 by default)")
  })
}

test "--max-steps can raise the limit" with scenarios {
  source = `fn main() { let i = 0; while i < 1200000 { i = i + 1; } print(i); print(1 / (i - i)); }`
  expected = Report {
    program: source,
    errors: ["main: none"],
    run: Transcript { printed: ["1200000"], ending: "stopped: division by zero" },
  }

  check_report(source, expected, options: "--max-steps 2000000")
}

test "runs that get to the script's own end exit with 0, even on their last step" with scenarios {
  (body, ending): (Text, Text) = each(
    ("", "finished"),
    ("throw A;", "failed with A"),
    ("print(1 / 0);", "stopped: division by zero"),
    ("print(9223372036854775807 + 1);", "stopped: a number doesn't fit in 64 bits"),
    (`print(slice("a", 0, 2));`, "stopped: a slice is out of range"),
  )
  with_tool(() => {
    result = run_command("- --max-steps 1", input: "error A; fn main() \{ {body} }")
    expect result.exit_code == 0
    expect result.stdout.ends_with("{ending}\n\n{Conclusion.agreed.sentence}\n")
  })
}

test "a script that's wrong or missing is reported" with scenarios {
  with_tool(() => {
    expect run_command("-", input: "fn main() \{\n  throw Lost;\n}")
      == CommandResult { exit_code: 1, stderr: "-:2:3: there's no error named `Lost`\n" }
    write_file("binary", [u8(255)])
    expect run_command("binary")
      == CommandResult { exit_code: 1, stderr: "binary: the script isn't UTF-8\n" }
    expect run_command("lost")
      == CommandResult { exit_code: 2, stderr: "unthrow: \"lost\": no such file or folder\n" }
    expect run_command("").exit_code == 2
  })
}

// No script is known to convert wrongly, so this is given a wrong conversion of `halves`.
fn compare_with(conversion: Str) -> u8 {
  original = script.load(halves) catch _ { panic("it's valid") }
  converted = script.load(conversion, :engine) catch _ { panic("it's valid") }
  status = run_both(original, converted, 1000) catch _ { Status.io_failed }
  status.code
}

test "runs that differ in their output or their ending exit with 3, and say so" with scenarios {
  run = Transcript { printed: ["a", "b"], ending: "failed with Odd(3)" }
  (right, wrong, converted_run): (Text, Text, Transcript) = each(
    (`print("a\nb");`, `print("b\na");`, Transcript { ..run, printed: ["b", "a"] }),
    (`print("a\nb");`, "", Transcript { ..run, printed: [] }),
    ("Odd(n)", "Odd(n + 1)", Transcript { ..run, ending: "failed with Odd(4)" }),
    ("Err(_half2.error)", "Ok()", Transcript { ..run, ending: "finished" }),
  )
  expected = Report { errors: none, run, converted_run, conclusion: :differed }
  scenarios.run(
    () => compare_with(converted_halves.replace(right, wrong)),
    autostart: false,
    () => { expect run_command("") == expected.result() },
  )
}

test "a run that's abandoned exits with 4, and says so" with scenarios {
  source = "fn main() \{ {`while true { `.repeat(15)}main();{" }".repeat(15)} }\n"
  check_report(source, Report {
    errors: ["main: none"],
    run: Transcript { ending: "abandoned: the interpreter ran out of stack" },
    conclusion: :abandoned,
  })
}

const invoice: [u8] = embed "../examples/invoice.script"

test "the invoice example converts and runs, and its `bold` is untouched" with scenarios {
  source = invoice.utf8_lossy()
  program = converter.convert(script.load(source)).text
  expect program.contains(`fn bold(text: Text) -> Text { return "*" + text + "*"; }`)
  expected = Report {
    program,
    errors: [
      "bold: none",
      "lookup: Missing",
      "fit: TooLong",
      "quote: Missing, TooLong",
      "reply: Missing, TooLong",
      "line: TooLong",
      "main: none",
    ],
    run: Transcript {
      printed: [
        "looking up name",
        "*name*: > Ada",
        "looking up address",
        "(no address)",
        "looking up notes",
        "giving up on notes",
        "a line had 26 characters",
      ],
    },
  }

  check_report(source, expected, options: "--max-steps 1000")
}

test "a print that would pass the limit on output stops the run, once its arguments are worked out"
    with scenarios {
  source = """
    error Missing;
    fn field(n: Int) -> Text \{ if n > 0 \{ throw Missing; } return "!"; }
    fn main() \{
      let t = "x"; let i = 0;
      while i < 26 \{ t = t + t; i = i + 1; }
      print(length(t));
      try \{ print(t, t, field(1)); } catch Missing \{ print("missing"); }
      try \{ print(t, t, field(0)); } catch \{ print("caught"); } finally \{ print("cleanup"); }
      print("end");
    }

    """
  check_report(source, Report {
    errors: ["field: Missing", "main: none"],
    run: Transcript { printed: ["67108864", "missing"], ending: "stopped: the output is too long" },
    conclusion: :at_limit,
  })
}

test "a print that would pass the limit by one character prints nothing" with scenarios {
  source = """
    fn main() \{
      let t = "x"; let i = 0;
      while i < 26 \{ t = t + t; i = i + 1; }
      print("start");
      print(t, slice(t, 0, 32891130));
    }

    """
  check_report(source, Report {
    errors: ["main: none"],
    run: Transcript { printed: ["start"], ending: "stopped: the output is too long" },
    conclusion: :at_limit,
  })
}

test "long texts that start differently are compared at once" with scenarios {
  source = """
    fn main() \{
      let t = ""; let i = 0;
      while i < 20000 \{ t = t + "A line of the cafe menu, 40 characters. "; i = i + 1; }
      let u = "x" + slice(t, 1, length(t));
      let count = 0;
      while i > 0 \{ if t == u or u < t \{ count = count + 1; } i = i - 1; }
      print(count);
    }

    """
  check_report(source, Report { errors: ["main: none"], run: Transcript { printed: ["0"] } })
}

test "errors pass both ways along pages that go forward and back" with scenarios {
  source = """
    error E0; fn p0(c: Int) \{ if c == 0 \{ throw E0; } if c == 1 \{ p1(0); } if c == 2 \{ p0(0); } }
    error E1; fn p1(c: Int) \{ if c == 0 \{ throw E1; } if c == 1 \{ p2(0); } if c == 2 \{ p0(0); } }
    error E2; fn p2(c: Int) \{ if c == 0 \{ throw E2; } if c == 1 \{ p2(0); } if c == 2 \{ p1(0); } }
    fn main() \{ p0(3); }

    """
  check_report(source, Report {
    errors: ["p0: E0, E1, E2", "p1: E0, E1, E2", "p2: E0, E1, E2", "main: E0, E1, E2"],
    run: Transcript {},
  })
}

test "an error passes along a chain that leads back to its menu" with scenarios {
  source = """
    error Cancelled;
    fn main() \{ menu(1); }
    fn menu(c: Int) \{
      if c == 0 \{ p0(0); }
      if c == 1 \{ p1(0); }
      if c == 2 \{ p2(0); }
    }
    fn p0(c: Int) \{ if c == 1 \{ throw Cancelled; } if c == 2 \{ menu(0); } }
    fn p1(c: Int) \{ if c == 1 \{ p0(0); } }
    fn p2(c: Int) \{ if c == 1 \{ p1(0); } }

    """
  check_report(source, Report {
    errors: [
      "main: Cancelled", "menu: Cancelled", "p0: Cancelled", "p1: Cancelled", "p2: Cancelled",
    ],
    run: Transcript {},
  })
}
