import ./parser

fn verdict(source: Str, dialect: syntax.Dialect = :original) -> Text {
  check(parser.parse(source, dialect)) catch problem { return problem.message }
  "accepted"
}

test verdict {
  ""                                       => "there's no `fn main()`"
  `fn main(a: Int) {}`                     => "`main` can't take or return anything"
  `fn main() -> Int { return 1; }`         => "`main` can't take or return anything"
  `fn main() {} fn print() {}`             => "`print` is a built-in function"
  `fn main() {} fn f(a: Int, a: Int) {}`   => "there's already a variable named `a`"
  `fn main() {} fn f() -> Int { return; }` => "this function has to return Int"
  `fn main() {} fn f() -> Int { return "1"; }` => "`\"1\"` is Text, but should be Int"
}

fn verdict_in_main(body: Str) -> Text {
  verdict("error Bad(n: Int, t: Text); error Empty; fn main() \{ {body} }")
}

test verdict_in_main {
  `let a = slice("ab" + to_text(-1), 0, length("a")); print(a < "b" and not true);` => "accepted"
  `if true { let a = 1; } let a = "";`     => "accepted"
  `try {} catch Bad(n, t) { print(n + 1, t + ""); } catch Empty { let n = 1; }` => "accepted"
  `try {} catch Bad { try { rethrow; } catch {} }` => "accepted"
  `while true { try { break; } catch { continue; } }` => "accepted"
  `if true { let a = 1; } a = 2;`          => "there's no variable named `a`"
  `try { let a = 1; } catch { print(a); }` => "there's no variable named `a`"
  `let a = 1; if true { let a = 2; }`      => "there's already a variable named `a`"
  `let a = 1; a = true;`                   => "`true` is Bool, but should be Int"
  `let a = main();`                        => "`main()` doesn't return a value"
  `while 1 {}`                             => "`1` is Int, but should be Bool"
  `print("a" - "b");`                      => "`-` doesn't work on Text"
  `print(1 + "b");`                        => "`\"b\"` is Text, but should be Int"
  `print(length());`                       => "`length` takes 1 value, not 0"
  `f();`                                   => "there's no function named `f`"
  `return 1;`                              => "this function doesn't return a value"
  `break;`                                 => "this isn't in a loop"
  `try { rethrow; } catch {}`              => "`rethrow` isn't in a handler"
  `throw Lost;`                            => "there's no error named `Lost`"
  `throw Bad(1);`                          => "`Bad` takes 2 values, not 1"
  `try {} catch Bad(n) {}`                 => "`Bad` has 2 fields, not 1"
  `try {} catch Bad {} catch Bad {}`       => "an earlier handler catches all that this one would"
  `try {} catch {} catch Bad {}`           => "an earlier handler catches all that this one would"
}

test "a cleanup sees the variables and the handler that are around its whole `try`" {
  (body, wanted): (Text, Text) = each(
    (`let a = 1; try { let b = 1; } finally { a = 2; let b = ""; } let b = true;`, "accepted"),
    (`try { let a = 1; } finally { print(a); }`, "there's no variable named `a`"),
    (`try {} catch Bad(n, t) {} finally { print(n); }`, "there's no variable named `n`"),
    (`try {} catch { try {} finally { rethrow; } }`, "accepted"),
    (`try {} finally { try {} catch { rethrow; } }`, "accepted"),
    (`try {} catch {} finally { rethrow; }`, "`rethrow` isn't in a handler"),
  )
  expect verdict_in_main(body) == wanted
}

test "no jump can leave a cleanup, but one can leave a loop inside it" {
  place: Text = each("#", `if true { # }`, `try { # } finally {}`, `try {} catch { # }`)
  jump = place.replace("#", each("break;", "continue;"))
  refusal = "this isn't in a loop inside its `finally` block, which it can't leave"
  expect verdict_in_main("while true \{ try \{} finally \{ {jump} } }") == refusal
  expect verdict_in_main("try \{} finally \{ while true \{ try \{} finally \{ {jump} } } }")
    == refusal
  expect verdict_in_main("try \{} finally \{ while true \{ {jump} } }") == "accepted"
  expect verdict_in_main("try \{} finally \{ while true \{ {place.replace("#", "return;")} } }")
    == "`return` can't leave a `finally` block"
}

fn engine_verdict(body: Str) -> Text {
  verdict("error A(n: Int); fn f() -> Result<Int> \{ let r = f(); {body} } fn main() \{}", :engine)
}

test engine_verdict {
  `let e: Error; a: { e = r.error; break a; } if e is A { return Ok(e.A.n); }` => "accepted"
  `if r is Err { return Err(A(1)); } return Ok(r.value);` => "accepted"
  `return 1;`                      => "`1` is Int, but should be Result<Int>"
  `print(f());`                    => "`f()` is Result<Int>, but should be Int, Bool or Text"
  `print(r + 1);`                  => "`+` doesn't work on Result<Int>"
  `print(r is A);`                 => "`r is A` doesn't work on Result<Int>"
  `let e = r.error; print(e.A.m);` => "`e.A.m` doesn't work on Error"
  `a: {} break a;`                 => "this isn't in `a`"
  `} fn g() { let r = Err(A(1));`  => "this function doesn't return a Result"
}

test "a long chain of operators is refused" {
  expect verdict_in_main("print(1{" + 1".repeat(2000)});")
    == "this nests more than 1000 levels deep"
}
