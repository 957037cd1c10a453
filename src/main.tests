// These tests run the real main on a simulated machine.
import server/scenarios { CommandResult, run_command, write_file }

const halves = """
  error Odd(n: Int);

  fn half(n: Int) -> Int \{
    if n % 2 != 0 \{ throw Odd(n); }
    return n / 2;
  }

  fn main() \{ print("a\\nb"); print(half(half(6))); }

  """

fn with_tool(scene: fn()) {
  scenarios.run(main, autostart: false, files: [("halves.script", halves)], scene)
}

const converted_halves = """
  error Odd(n: Int);

  fn half(n: Int) -> Result<Int> \{
    if n % 2 != 0 \{
      return Err(Odd(n));
    }
    return Ok(n / 2);
  }

  fn main() -> Result<Unit> \{
    print("a\\nb");
    let _result1 = half(6);
    if _result1 is Err \{
      return Err(_result1.error);
    }
    let _result2 = half(_result1.value);
    if _result2 is Err \{
      return Err(_result2.error);
    }
    print(_result2.value);
    return Ok();
  }

  """

test "the whole report" with scenarios {
  expected = """
    == Converted program ==
    {converted_halves}
    == Possible errors ==
    half: Odd
    main: Odd

    == Original run ==
    | a
    | b
    failed with Odd(3)

    == Converted run ==
    | a
    | b
    failed with Odd(3)

    Both versions printed the same output and ended the same way.

    """
  with_tool(() => {
    expect run_command("halves.script") == CommandResult { stdout: expected }
    expect run_command("-", input: "\u{feff}{halves}") == CommandResult { stdout: expected }
  })
}

test "--program-only prints the program and nothing else" with scenarios {
  with_tool(() => {
    expect run_command("halves.script --program-only") == CommandResult { stdout: converted_halves }
  })
}

test "--skip-program leaves out that section, and changes nothing else" with scenarios {
  input: Text = each(halves, `fn main() { while true {} }`, `fn main() { throw Lost; }`)
  with_tool(() => {
    full = run_command("- --max-steps 9", input: input)
    program = run_command("- --program-only", input: input).stdout
    stdout = full.stdout.trim_prefix("== Converted program ==\n{program.trim_end()}\n\n")
    expect not stdout.contains("Converted program")
    expect run_command("- --max-steps 9 --skip-program", input: input)
      == CommandResult { ..full, stdout }
  })
}

test "--skip-program is in the help, and is refused with --program-only" with scenarios {
  with_tool(() => {
    expect run_command("--help").stdout.contains("--skip-program")
    result = run_command("- --skip-program --program-only", input: `fn main() {}`)
    expect result.exit_code == 2 and result.stdout == ""
    expect result.stderr.contains("--skip-program can't be used with --program-only")
  })
}

test "a rewritten function's lines end as the script's first line does" with scenarios {
  (source, stdout): (Text, Text) = each(
    (
      "error Empty;\r\n\r\n// Never blank.\r\nfn title(t: Text) -> Text \{\r\n  // check first\r\n"
        + "  if t == \"\" \{ throw Empty; }\r\n  return t + \"\\n\"; // one line\r\n}\r\n\r\n"
        + "fn main() \{\r\n  print(\"ready\");\r\n}\r\n",
      "error Empty;\r\n\r\n// Never blank.\r\nfn title(t: Text) -> Result<Text> \{\r\n"
        + "  // check first\r\n  if t == \"\" \{\r\n    return Err(Empty);\r\n  }\r\n"
        + "  // one line\r\n  return Ok(t + \"\\n\");\r\n}\r\n\r\n"
        + "fn main() \{\r\n  print(\"ready\");\r\n}\r\n",
    ),
    (
      "error A;\r\nfn f() \{\n  throw A;\n}\nfn main() \{\n  print(1);\r\n}\n",
      "error A;\r\nfn f() -> Result<Unit> \{\r\n  return Err(A);\r\n}\nfn main() \{\n  print(1);\r\n}\n",
    ),
  )
  with_tool(() => {
    write_file("a.script", source)
    expect run_command("a.script --program-only") == CommandResult { stdout }
  })
}

test "a comment with a lone CR is refused at that CR" with scenarios {
  stderr = "a.script:1:24: this carriage return doesn't end the comment, so use LF or CR LF\n"
  with_tool(() => {
    write_file("a.script", "fn main() \{}\r// helpers\rerror A;\rfn f() \{ throw A; }\r")
    expect run_command("a.script") == CommandResult { exit_code: 1, stderr }
  })
}

test "--max-steps stops a script that never ends" with scenarios {
  with_tool(() => {
    result = run_command("- --max-steps 3", input: `fn main() { while true { print(1); } }`)
    expect result.exit_code == 4
    expect result.stdout.contains("run ==\n| 1\n| 1\nstopped: it reached the limit on steps\n")
  })
}

// The whole report on a script that needs no converting, if both runs have this transcript.
fn plain_report(source: Str, errors: Str, transcript: Str, conclusion: Str) -> Text {
  "== Converted program ==\n{source}\n\n== Possible errors ==\n{errors}\n\n"
    + "== Original run ==\n{transcript}\n\n== Converted run ==\n{transcript}\n\n{conclusion}\n"
}

const agreed_until_limit =
  "The versions agreed until both stopped at a limit. The rest wasn't compared."

test "runs that both stop at a limit exit with 4, and say so" with scenarios {
  (command, source, errors, transcript): (Text, Text, Text, Text) = each(
    (
      "- --max-steps 0",
      `fn main() { print("x"); }`,
      "main: none",
      "stopped: it reached the limit on steps",
    ),
    (
      "-",
      "fn again() \{ again(); }\nfn main() \{ print(\"x\"); again(); }",
      "again: none\nmain: none",
      "| x\nstopped: too many calls are in progress",
    ),
    (
      "-",
      `fn main() { let t = "a"; while true { t = t + t; } }`,
      "main: none",
      "stopped: a text is too long",
    ),
  )
  stdout = plain_report(source, errors, transcript, agreed_until_limit)
  with_tool(() => {
    expect run_command(command, input: "{source}\n") == CommandResult { exit_code: 4, stdout }
  })
}

test "a run stops after a million steps by default" with scenarios {
  source = `fn main() { let i = 0; while true { i = i + 1; if i >= 999998 { print(i); } } }`
  transcript = "| 999998\n| 999999\nstopped: it reached the limit on steps"
  stdout = plain_report(source, "main: none", transcript, agreed_until_limit)
  with_tool(() => {
    expect run_command("-", input: source) == CommandResult { exit_code: 4, stdout }
  })
}

test "--help gives the default limit on steps" with scenarios {
  with_tool(() => {
    expect run_command("--help").stdout.contains("(1000000 by default)")
  })
}

test "--max-steps can raise the limit" with scenarios {
  source = `fn main() { let i = 0; while i < 1200000 { i = i + 1; } print(i); print(1 / (i - i)); }`
  stdout = plain_report(
    source,
    "main: none",
    "| 1200000\nstopped: division by zero",
    "Both versions printed the same output and ended the same way.",
  )
  with_tool(() => {
    expect run_command("- --max-steps 2000000", input: source) == CommandResult { stdout }
  })
}

test "runs that get to the script's own end exit with 0, even on their last step" with scenarios {
  (body, ending): (Text, Text) = each(
    ("", "finished"),
    ("throw A;", "failed with A"),
    ("print(1 / 0);", "stopped: division by zero"),
    ("print(9223372036854775807 + 1);", "stopped: a number doesn't fit in 64 bits"),
    (`print(slice("a", 0, 2));`, "stopped: a slice is out of range"),
  )
  with_tool(() => {
    result = run_command("- --max-steps 1", input: "error A; fn main() \{ {body} }")
    expect result.exit_code == 0
    expect result.stdout.ends_with(
      "{ending}\n\nBoth versions printed the same output and ended the same way.\n"
    )
  })
}

test "a script that's wrong or missing is reported" with scenarios {
  with_tool(() => {
    expect run_command("-", input: "fn main() \{\n  throw Lost;\n}")
      == CommandResult { exit_code: 1, stderr: "-:2:3: there's no error named `Lost`\n" }
    write_file("binary", [u8(255)])
    expect run_command("binary")
      == CommandResult { exit_code: 1, stderr: "binary: the script isn't UTF-8\n" }
    expect run_command("lost")
      == CommandResult { exit_code: 2, stderr: "unthrow: \"lost\": no such file or folder\n" }
    expect run_command("").exit_code == 2
  })
}

// No script is known to convert wrongly, so this is given a wrong conversion of `halves`.
fn compare_with(conversion: Str) -> u8 {
  original = script.load(halves) catch _ { panic("it's valid") }
  converted = script.load(conversion, :engine) catch _ { panic("it's valid") }
  status = run_both(original, converted, 1000) catch _ { Status.io_failed }
  status.code
}

test "runs that differ in their output or their ending exit with 3, and say so" with scenarios {
  (right, wrong, transcript): (Text, Text, Text) = each(
    (`print("a\nb");`, `print("b\na");`, "| b\n| a\nfailed with Odd(3)"),
    (`print("a\nb");`, "", "failed with Odd(3)"),
    ("Odd(n)", "Odd(n + 1)", "| a\n| b\nfailed with Odd(4)"),
    ("Err(_result2.error)", "Ok()", "| a\n| b\nfinished"),
  )
  expected = """
    == Original run ==
    | a
    | b
    failed with Odd(3)

    == Converted run ==
    {transcript}

    The versions DIFFER. This is a bug in unthrow, so don't use the converted program.

    """
  scenarios.run(
    () => compare_with(converted_halves.replace(right, wrong)),
    autostart: false,
    () => {
      expect run_command("") == CommandResult { exit_code: 3, stdout: expected }
    },
  )
}

test "a run that's abandoned exits with 4, and says so" with scenarios {
  with_tool(() => {
    source = "fn main() \{ {`while true {`.repeat(15)} main(); {"}".repeat(15)} }"
    result = run_command("-", input: source)
    expect result.exit_code == 4
    expect result.stdout.ends_with(
      "The versions agreed until a run was abandoned. The rest couldn't be compared.\n"
    )
  })
}

const invoice: [u8] = embed "../examples/invoice.script"

test "the invoice example" with scenarios {
  errors = "== Possible errors ==\nbold: none\nlookup: Missing\nfit: TooLong\n"
    + "quote: Missing, TooLong\nreply: Missing, TooLong\nline: TooLong\nmain: none\n"
  transcript = """
    | looking up name
    | *name*: > Ada
    | looking up address
    | (no address)
    | looking up notes
    | giving up on notes
    | a line had 26 characters
    finished
    """
  with_tool(() => {
    write_file("invoice.script", invoice)
    result = run_command("invoice.script --max-steps 1000")
    expect result.exit_code == 0
    expect result.stdout.contains(`fn bold(text: Text) -> Text { return "*" + text + "*"; }`)
    expect result.stdout.contains(
      "{errors}\n== Original run ==\n{transcript}\n\n== Converted run ==\n{transcript}\n"
    )
  })
}
