// Checks the rules for cleanups: by examples, and then on generated scripts.
import random
import server/scenarios { CommandResult }
import ./converter { Conversion }
import ./expected_report { Report, Transcript }
import ./main { check_command, check_report }
import ./output
import ./random_scripts
import ./script

test "a cleanup runs after the handlers, and before an error goes on" with scenarios {
  source = `
    error Missing(field: Text);
    error Locked;
    fn lookup(field: Text) -> Text {
      if field == "name" { return "Ada"; }
      if field == "salary" { throw Locked; }
      throw Missing(field);
    }
    fn cell(field: Text) {
      print("<td>");
      try { print(lookup(field)); }
      catch Missing(name) { print("no ", name); }
      finally { print("</td>"); }
    }
    fn row() {
      print("<tr>");
      try { cell("name"); cell("age"); cell("salary"); cell("never"); }
      finally { print("</tr>"); }
      print("row done");
    }
    fn main() {
      try { row(); } catch Locked { print("locked"); }
    }
    `
  check_report(source, Report {
    errors: ["lookup: Locked, Missing", "cell: Locked", "row: Locked", "main: none"],
    run: Transcript {
      printed: [
        "<tr>", "<td>", "Ada", "</td>", "<td>", "no age", "</td>", "<td>", "</td>", "</tr>",
        "locked",
      ],
    },
  })
}

test "nested cleanups run from the inside out, and don't change a returned value" with scenarios {
  source = `
    fn pages(last: Int) -> Int {
      let n = 0;
      while true {
        n = n + 1;
        try {
          try {
            if n == 1 { continue; }
            if n == last { return n; }
            if n == 3 { break; }
            print("page ", n);
          } finally {
            while true { print("inner ", n); break; }
          }
          print("between");
        } finally {
          if n == last { n = 100; }
          print("outer ", n);
        }
      }
      return 0 - n;
    }
    fn main() { print(pages(2)); print(pages(9)); }
    `
  check_report(source, Report {
    errors: ["pages: none", "main: none"],
    run: Transcript {
      printed: [
        "inner 1", "outer 1", "inner 2", "outer 100", "2", "inner 1", "outer 1", "page 2",
        "inner 2", "between", "outer 2", "inner 3", "outer 3", "-3",
      ],
    },
  })
}

test "a cleanup's error replaces the waiting exit, and skips the handlers beside it"
    with scenarios {
  source = `
    error Full(n: Int);
    error Stuck(n: Int);
    fn close(n: Int) { if n > 1 { throw Stuck(n); } }
    fn save(n: Int) -> Int {
      try {
        if n % 2 == 1 { throw Full(n); }
        if n == 4 { close(40); }
        return n;
      } catch Stuck(m) {
        print("beside ", m);
        return 0;
      } finally {
        close(n);
        print("closed");
      }
    }
    fn main() {
      let n = 0;
      while n < 5 {
        try { print("saved ", save(n)); }
        catch Full(m) { print("full ", m); }
        catch Stuck(m) { print("stuck ", m); }
        n = n + 1;
      }
    }
    `
  check_report(source, Report {
    errors: ["close: Stuck", "save: Full, Stuck", "main: none"],
    run: Transcript {
      printed: [
        "closed", "saved 0", "closed", "full 1", "stuck 2", "stuck 3", "beside 40", "stuck 4",
      ],
    },
  })
}

test "a cleanup can rethrow an outer error, or catch one of its own" with scenarios {
  source = `
    error Bad(what: Text);
    error Other;
    fn again() {
      try { throw Bad("outer"); }
      catch Bad {
        try { throw Other; } finally { print("cleaning"); rethrow; }
      }
    }
    fn main() {
      try { again(); } catch Bad(what) { print("got ", what); }
      let why = "first";
      try { throw Bad(why); }
      catch { print("handler"); rethrow; }
      finally {
        why = "second";
        try { throw Bad(why); } catch Bad(what) { print("ignored ", what); }
      }
    }
    `
  check_report(source, Report {
    errors: ["again: Bad", "main: Bad"],
    run: Transcript {
      printed: ["cleaning", "got outer", "handler", "ignored second"],
      ending: "failed with Bad(\"first\")",
    },
  })
}

test "the error lists are exact with cleanups, and dividing by zero runs no cleanup"
    with scenarios {
  source = `
    error A;
    error B;
    fn replaced() -> Int { try { throw A; } finally { throw B; } }
    fn endless() { try { while true {} } finally { throw B; } }
    fn share(n: Int) -> Int { try { return 6 / n; } finally { print("cleanup ", n); } }
    fn main() {
      try { print(share(2)); print(share(0)); } finally { print("never"); }
    }
    `
  check_report(source, Report {
    errors: ["replaced: B", "endless: none", "share: none", "main: none"],
    run: Transcript { printed: ["cleanup 2", "3"], ending: "stopped: division by zero" },
  })
}

test "a slice that's out of range stops the run, with no handler or cleanup" with scenarios {
  source = `
    error Empty;
    fn first(t: Text, n: Int) -> Text { if t == "" { throw Empty; } return slice(t, 0, n); }
    fn main() {
      print(-7 / 2, " ", -7 % 2, " ", length("héllo"), " ", "z" < "é");
      try { print(first("héllo", 2)); print(first("héllo", 6)); }
      catch { print("caught"); }
      finally { print("cleanup"); }
    }

    `
  check_report(source, Report {
    errors: ["first: Empty", "main: none"],
    run: Transcript { printed: ["-3 -1 5 true", "hé"], ending: "stopped: a slice is out of range" },
  })
}

test "a jump out of a cleanup is refused at that statement" with scenarios {
  input = "error A;\nfn main() \{\n  while true \{\n"
    + "    try \{ throw A; } catch A \{ print(\"caught\"); }\n    finally \{ break; }\n  }\n}\n"
  stderr = "-:5:15: this isn't in a loop inside its `finally` block, which it can't leave\n"
  check_command("-", input, CommandResult { exit_code: 1, stderr })
}

test "a function named `finally` can be called right after a handler" with scenarios {
  start = "error A;\nfn finally() \{ print(\"last\"); }\nfn main() \{\n"
  input = start + "  try \{ throw A; } catch A \{ print(\"caught\"); }\n  finally();\n}\n"
  stdout = start
    + "  done1: \{\n    let _error1: Error;\n    try1: \{\n      _error1 = A;\n      break try1;\n"
    + "    }\n    // Only A can get here.\n    print(\"caught\");\n  }\n  finally();\n}\n"
  check_command("- --program-only", input, CommandResult { stdout })
}

// The generated scripts print "open N" just before a `try`, and "close N" as its cleanup starts.
// This checks that no cleanup is copied and that they start in order, and returns how many started.
fn check_cleanups(conversion: Conversion) -> Int {
  Conversion { converted, run } = conversion
  copies = converted.text.lines().filter_map(line => line.trim().strip_prefix(`print("close `))
  expect Set.of(copies).size == copies.size

  var open = List<Text>()
  for line in output.lines(run.output) {
    if line.strip_prefix("open ") is some(number) { open.push(number) }
    if line.strip_prefix("close ") is some(number) { expect open.pop() == number }
  }

  expect open.is_empty() or run.ending is :stopped(_)
  output.lines(run.output).count(line => line.starts_with("close "))
}

test "each `try` that's entered is closed once, from the inside out, and no cleanup is copied" {
  set_time_limit(120s)
  var started = 0
  for seed in 0..100 {
    started += check_cleanups(converter.checked(script.load(random_scripts.from_seed(u64(seed)))))
  }

  expect started > 500
}

// Writes little but exits, so that every mix of them meets a cleanup, and much code is dead.
type ExitWriter { rng: random.Rng, count: Int = 0 }

// `jumps` has those that are allowed here.
fn ExitWriter.block(edit self, jumps: List<Text>, depth: Int) -> Text {
  var text = ""
  for _ in 0..@rng.between(1, 2) { text.add(@statement(jumps, depth)) }
  text
}

fn ExitWriter.statement(edit self, jumps: List<Text>, depth: Int) -> Text {
  if depth == 0 or @rng.chance(0.3) {
    choices = jumps + jumps + ["n = n + 1;", "odd(n);", "throw B;", `while true {}`]
    choice = choices[@rng.below(choices.size)]
    return if @rng.chance(0.3) { choice } else { "if n % 4 == {@rng.below(4)} \{ {choice} }" }
  }

  if @rng.chance(0.3) {
    return "while true \{ n = n + 1; {@block(jumps + ["break;", "continue;"], depth - 1)} }"
  }

  @count += 1
  number = @count
  var text = "print(\"open {number}\"); try \{ {@block(jumps, depth - 1)} }"
  if @rng.chance(0.4) {
    text.add("catch A \{ {@block(jumps + ["rethrow;"], depth - 1)} }")
  }

  cleanup = @statement(jumps.filter(jump => jump == "rethrow;"), @rng.below(depth))
  text + "finally \{ print(\"close {number}\"); {cleanup} }"
}

test "whatever exits meet a cleanup, the conversion is valid and does the same" (seed: u64) {
  var writer = ExitWriter { rng: random.new(seed) }
  start = `error A(n: Int); error B; fn odd(n: Int) { if n % 2 == 1 { throw A(n); } } `
    + `fn run(n: Int) { try { print(f(n)); } catch A(m) { print("A", m); } catch { print("B"); } } `
    + `fn main() { run(0); run(1); run(2); run(3); } fn f(n: Int) -> Int { `
    + writer.block(["return n;"], depth: 4)

  // If `f` needs no `return` at its end, nor may its conversion.
  original = script.load(start + "}") catch problem {
    expect problem.message == "`f` can end without returning a value"
    script.load(start + "return -1; }")
  }

  _ = check_cleanups(converter.checked(original, max_steps: 100))
}
