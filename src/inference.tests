import ./parser

fn inferred(source: Str) -> Text {
  infer(parser.parse(source))
    .map((name, kinds) => "{name}({kinds.keys().sorted().join(" ")})")
    .sorted()
    .join(" ")
}

test "errors pass up through callers, in whatever order they're declared" {
  expect inferred(`fn a() { b(); } fn c() { throw X; } fn b() { c(); d(); } fn d() { print(); }`)
    == "a(X) b(X) c(X) d()"
}

test "recursion alone throws nothing" {
  expect inferred(`fn a() { b(); } fn b() { a(); }`) == "a() b()"
  expect inferred(`fn a() { try { a(); } catch { throw X; } }`) == "a()"
  expect inferred(`fn a() { try { a(); } catch X { rethrow; } }`) == "a()"
}

test "errors go all the way around a cycle, unless it catches them" {
  source = `fn a() { if p { throw X; } b(); } fn b() { if p { throw Y; } c(); } `
  expect inferred(source + `fn c() { a(); }`) == "a(X Y) b(X Y) c(X Y)"
  expect inferred(source + `fn c() { try { a(); } catch X {} }`) == "a(X Y) b(Y) c(Y)"
}

test "a recursive call can bring a handler to life, and that one another" {
  expect inferred(
    `fn a() { if p { throw X; } try { a(); } catch Y { throw Z; } catch X { throw Y; } }`
  ) == "a(X Y Z)"
}
