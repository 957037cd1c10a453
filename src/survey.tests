import ./parser

fn passed_by(body: Str) -> Text {
  of(parser.parse("fn f() \{ {body} }").functions["f"].body).passing_callees().sorted().join(" ")
}

test passed_by {
  `if a() { b(c()); } else { while d() { return e(); } }` => "a b c d e"
  `try { a(); } catch X { b(); } finally { c(); }`        => "a b c"
  `try { a(); } catch X { rethrow; } catch { b(); } c();` => "b c"
  `try { a(); } catch { if b() { rethrow; } }`            => "a b"
  `try { a(); } catch { try { rethrow; } catch {} }`      => ""
  `a(); try { a(); b(); } catch {} b();`                  => "a b"
  `try { a(); } catch { rethrow; try { b(); } catch {} }` => "a"
  `try { try { a(); } catch X {} b(); } catch {}`         => ""
}
