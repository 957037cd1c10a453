// Checks what the command does when a run gets to a limit.
import server/scenarios
import ./expected_report { Report, Transcript }
import ./main { check_report }

const out_of_steps = "stopped: it reached the limit on steps"

test "--max-steps stops a script that never ends" with scenarios {
  source = `fn main() { while true { print(1); } }`
  expected = Report {
    program: source,
    errors: ["main: none"],
    run: Transcript { printed: ["1", "1"], ending: out_of_steps },
    conclusion: :at_limit,
  }

  check_report(source, expected, options: "--max-steps 3")
}

test "a run stops after a million steps by default" with scenarios {
  source = `fn main() { let i = 0; while true { i = i + 1; if i >= 999998 { print(i); } } }`
  check_report(source, Report {
    program: source,
    errors: ["main: none"],
    run: Transcript { printed: ["999998", "999999"], ending: out_of_steps },
    conclusion: :at_limit,
  })
}

test "--max-steps can raise the limit" with scenarios {
  source = `fn main() { let i = 0; while i < 1200000 { i = i + 1; } print(i); print(1 / (i - i)); }`
  expected = Report {
    program: source,
    errors: ["main: none"],
    run: Transcript { printed: ["1200000"], ending: "stopped: division by zero" },
  }

  check_report(source, expected, options: "--max-steps 2000000")
}

test "runs that both stop at a limit exit with 4, and say so" with scenarios {
  (options, program, errors, run): (Text, Text, List<Text>, Transcript) = each(
    (
      "--max-steps 0",
      `fn main() { print("x"); }`,
      ["main: none"],
      Transcript { ending: out_of_steps },
    ),
    (
      "",
      "fn again() \{ again(); }\nfn main() \{ print(\"x\"); again(); }",
      ["again: none", "main: none"],
      Transcript { printed: ["x"], ending: "stopped: too many calls are in progress" },
    ),
    (
      "",
      `fn main() { let t = "a"; while true { t = t + t; } }`,
      ["main: none"],
      Transcript { ending: "stopped: a text is too long" },
    ),
  )
  check_report("{program}\n", Report { program, errors, run, conclusion: :at_limit }, options)
}

test "a print that would pass the limit on output stops the run, once its arguments are worked out"
    with scenarios {
  source = `
    error Missing;
    fn field(n: Int) -> Text { if n > 0 { throw Missing; } return "!"; }
    fn main() {
      let t = "x"; let i = 0;
      while i < 26 { t = t + t; i = i + 1; }
      print(length(t));
      try { print(t, t, field(1)); } catch Missing { print("missing"); }
      try { print(t, t, field(0)); } catch { print("caught"); } finally { print("cleanup"); }
      print("end");
    }

    `
  check_report(source, Report {
    errors: ["field: Missing", "main: none"],
    run: Transcript { printed: ["67108864", "missing"], ending: "stopped: the output is too long" },
    conclusion: :at_limit,
  })
}

test "a print that would pass the limit by one character prints nothing" with scenarios {
  source = `
    fn main() {
      let t = "x"; let i = 0;
      while i < 26 { t = t + t; i = i + 1; }
      print("start");
      print(t, slice(t, 0, 32891130));
    }

    `
  check_report(source, Report {
    errors: ["main: none"],
    run: Transcript { printed: ["start"], ending: "stopped: the output is too long" },
    conclusion: :at_limit,
  })
}

test "a run that's abandoned exits with 4, and says so" with scenarios {
  source = "fn main() \{ {`while true { `.repeat(15)}main();{" }".repeat(15)} }\n"
  check_report(source, Report {
    errors: ["main: none"],
    run: Transcript { ending: "abandoned: the interpreter ran out of stack" },
    conclusion: :abandoned,
  })
}
