import server/scenarios
import ./expected_report { Report, Transcript }
import ./main { check_report }
import ./parser

fn inferred(source: Str) -> Text {
  infer(parser.parse(source))
    .map((name, kinds) => "{name}({kinds.keys().sorted().join(" ")})")
    .sorted()
    .join(" ")
}

test "errors pass up through callers, in whatever order they're declared" {
  expect inferred(`fn a() { b(); } fn c() { throw X; } fn b() { c(); d(); } fn d() { print(); }`)
    == "a(X) b(X) c(X) d()"
}

test "recursion alone throws nothing" {
  expect inferred(`fn a() { b(); } fn b() { a(); }`) == "a() b()"
  expect inferred(`fn a() { try { a(); } catch { throw X; } }`) == "a()"
  expect inferred(`fn a() { try { a(); } catch X { rethrow; } }`) == "a()"
}

test "errors go all the way around a cycle, unless it catches them" {
  source = `fn a() { if p { throw X; } b(); } fn b() { if p { throw Y; } c(); } `
  expect inferred(source + `fn c() { a(); }`) == "a(X Y) b(X Y) c(X Y)"
  expect inferred(source + `fn c() { try { a(); } catch X {} }`) == "a(X Y) b(Y) c(Y)"
}

test "a recursive call can bring a handler to life, and that one another" {
  expect inferred(
    `fn a() { if p { throw X; } try { a(); } catch Y { throw Z; } catch X { throw Y; } }`
  ) == "a(X Y Z)"
}

test "errors pass both ways along pages that go forward and back" with scenarios {
  source = `
    error E0; fn p0(c: Int) { if c == 0 { throw E0; } if c == 1 { p1(0); } if c == 2 { p0(0); } }
    error E1; fn p1(c: Int) { if c == 0 { throw E1; } if c == 1 { p2(0); } if c == 2 { p0(0); } }
    error E2; fn p2(c: Int) { if c == 0 { throw E2; } if c == 1 { p2(0); } if c == 2 { p1(0); } }
    fn main() { p0(3); }

    `
  check_report(source, Report {
    errors: ["p0: E0, E1, E2", "p1: E0, E1, E2", "p2: E0, E1, E2", "main: E0, E1, E2"],
    run: Transcript {},
  })
}

test "an error passes along a chain that leads back to its menu" with scenarios {
  source = `
    error Cancelled;
    fn main() { menu(1); }
    fn menu(c: Int) {
      if c == 0 { p0(0); }
      if c == 1 { p1(0); }
      if c == 2 { p2(0); }
    }
    fn p0(c: Int) { if c == 1 { throw Cancelled; } if c == 2 { menu(0); } }
    fn p1(c: Int) { if c == 1 { p0(0); } }
    fn p2(c: Int) { if c == 1 { p1(0); } }

    `
  check_report(source, Report {
    errors: [
      "main: Cancelled", "menu: Cancelled", "p0: Cancelled", "p1: Cancelled", "p2: Cancelled",
    ],
    run: Transcript {},
  })
}

test "handlers in a cycle turn each error into the next, and one that none reaches adds nothing"
    with scenarios {
  source = `
    error X; error Y; error Z; error Never;
    fn a(n: Int) { if n == 0 { throw X; } try { c(n - 1); } catch Y { throw Z; } }
    fn b(n: Int) { try { a(n); } catch X { throw Y; } }
    fn c(n: Int) { try { b(n); } catch Z { print("z"); } catch Never { throw Never; } }
    fn main() { try { a(2); print("a"); } catch { print("caught"); } a(1); }

    `
  check_report(source, Report {
    errors: ["a: X, Z", "b: Y, Z", "c: Y", "main: X, Z"],
    run: Transcript { printed: ["z", "a"], ending: "failed with Z" },
  })
}
