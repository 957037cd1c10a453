import ./parser

// Lists the exits of some statements, in which `a()` can throw A, and `ab()` can throw A or B.
fn exits(body: Str) -> Text {
  escapes = Map.of_pairs<Text, Set<Text>>([("a", Set.of(["A"])), ("ab", Set.of(["A", "B"]))])
  found = of_block(parser.parse("fn f() \{ {body} }").functions["f"].body, escapes, Set())
  (found.jumps.map(each => "{each}") + found.errors.keys()).sorted().join(" ")
}

test exits {
  ""                                         => "next"
  `print(1 + -a());`                         => "A next"
  `if c { return ab(); } throw C;`           => "A B C returned"
  `throw C(a());`                            => "A C"
  `return; throw C;`                         => "returned"
  `while a() { continue; }`                  => "A next"
  `while true { if c { return; } }`          => "returned"
  `while true { try { a(); } catch { break; } }` => "next"
  `while true { while true { break; } }`     => ""
  `try { ab(); } catch A {}`                 => "B next"
  `try { ab(); } catch A { throw B; } catch B {}` => "B next"
  `try { ab(); } catch A {} catch { rethrow; }` => "B next"
  `try { ab(); } catch A { rethrow; } catch {}` => "A next"
  `try { return a(); } catch B { throw C; } catch A { return; } catch { throw D; }` => "returned"
  `try { ab(); } catch { try { rethrow; } catch A { throw C; } }` => "B C next"
  `try { ab(); } catch { try { throw C; } catch { rethrow; } }` => "C next"
  `try { a(); } finally { if c { throw C; } }` => "A C next"
  `try { return a(); } finally {}`           => "A returned"
  `try { return a(); } finally { throw C; }` => "C"
  `try { a(); } finally { while true {} }`   => ""
  `try { while true {} } finally { throw C; }` => ""
  `try { throw A; } catch { while true {} } finally { throw C; }` => ""
  `try { ab(); } catch {} finally { a(); }`  => "A next"
  `try { throw C; } finally { try { a(); } catch {} }` => "C"
  `try { a(); } catch { try { throw C; } finally { rethrow; } }` => "A next"
  `while true { try { break; } finally {} }` => "next"
  `while true { try { break; } finally { throw C; } } throw D;` => "C"
}
