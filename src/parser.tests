import ./printer

fn parse_expression(source: Str) -> Expression {
  var parser = Parser(source, :original)
  parser.expression()
}

fn reprinted(source: Str) -> Text { printer.expression_text(parse_expression(source)) }

test "operators bind by precedence, and then from the left" {
  product = Expression.binary(:multiply, :int(3), :int(-4))
  expect parse_expression("1 - 2 - 3 * -4")
    == :binary(:subtract, :binary(:subtract, :int(1), :int(2)), product)
}

test reprinted {
  "(1 - 2) - (3 - 4)"           => "1 - 2 - (3 - 4)"
  "(a or b) and (not (c == d))" => "(a or b) and not c == d"
  "(not a) == (not b)"          => "(not a) == (not b)"
  "-(a * b) * (-c)"             => "-(a * b) * -c"
  "- 9223372036854775808"       => "-9223372036854775808"
  `f( g(), "a\tb", true, )`     => `f(g(), "a\tb", true)`
}

test "a bad expression is refused where it goes wrong" {
  expect parse_expression("1 +") fails Mistake { at: 3, .. }
  expect parse_expression("f(1 2)") fails Mistake { at: 4, .. }
  expect parse_expression("1 + while") fails Mistake { at: 4, .. }
  expect parse_expression("9223372036854775808") fails Mistake { at: 0, .. }
  expect parse_expression("(".repeat(2000)) fails TooDeep {}
}

pub fn reprinted_functions(source: Str, dialect: Dialect = :original) -> Text {
  parse(source, dialect).functions
    .map((_, function) => printer.function_text(function, :lf))
    .join("\n")
}

test "every kind of statement prints as it was written" {
  source = """
    fn f(a: Int, b: Text) -> Bool \{
      let c = a;
      while c > 0 \{
        if c == 1 \{
          break;
        } else if c == 2 \{
          continue;
        } else \{
          c = c - 1;
        }
      }
      try \{
        throw Bad(1, b);
      } catch Bad(n, t) \{
        throw Empty;
      } catch Empty \{} catch \{
        rethrow;
      }
      try \{} finally \{
        try \{} catch \{} finally \{
          finally();
        }
      }
      return true;
    }
    fn g() \{
      print();
      return;
    }
    """
  expect reprinted_functions(source) == source
}

test "the engine's statements and expressions print as they were written" {
  source = """
    fn f() -> Result<Unit> \{
      let _e: Error;
      outer: \{
        let r = g();
        if r is Err \{
          _e = r.error;
          break outer;
        }
        \{
          return Err(Bad(r.value, "a"));
        }
      }
      if _e is Bad \{
        print(Ok(_e.Bad.n), Empty);
      }
      return Ok();
    }
    """
  expect reprinted_functions(source, :engine) == source
}

test "the engine has no exceptions" {
  source = "fn f() \{ {each("throw A;", "rethrow;", `try {} catch {}`, `try {} finally {}`)} }"
  expect parse(source, :original) succeeds
  expect parse(source, :engine) fails Mistake { at: 9, .. }
}

test "an original script can't use what only the engine has" {
  body = each(
    "let _a = 1;",
    "let e: Error;",
    `{}`,
    `a: {}`,
    "break a;",
    "f(A);",
    "f(Ok());",
    "f(Err(e));",
    "f(r is Err);",
    "f(r.value);",
    `} fn g() -> Result<Int> {`,
  )
  expect parse("fn f() \{ {body} }", :engine) succeeds
  expect parse("fn f() \{ {body} }", :original) fails Mistake { .. }
}

fn refusal(source: Str) -> Text {
  _ = parse(source) catch problem { return problem.describe(source) }
  "accepted"
}

test refusal {
  "error A(n: Int, n: Int);"                => "1:1: two of `A`'s fields have the same name"
  "error Ok;"                               => "1:7: expected an error's name, which starts with a capital, but found `Ok`"
  ""                                        => "accepted"
  "error A(n: Int); error B;"               => "accepted"
  "error A;\nerror A;"                      => "2:1: `A` is declared twice"
  `fn f() {} fn f() {}`                     => "1:11: `f` is declared twice"
  "error a;"                                => "1:7: expected an error's name, which starts with a capital, but found `a`"
  "let a = 1;"                              => "1:1: expected `fn` or `error`, but found `let`"
  `fn f(a: Float) {}`                       => "1:9: expected `Int`, `Bool` or `Text`, but found `Float`"
  `fn f() { try {} }`                       => "1:17: expected `catch`, but found `}`"
  `fn f() { try {} finally(); }`            => "1:17: expected `catch`, but found `finally`"
  `fn f() { try {} finally {} catch {} }`   => "1:28: expected a statement, but found `catch`"
  `fn f() { try {} finally {} finally {} }` => "1:36: expected `=` or `(`, but found `\{`"
  `fn f() { a + 1; }`                       => "1:12: expected `=` or `(`, but found `+`"
  `fn f() { g() }`                          => "1:14: expected `;`, but found `}`"
  `fn f() {`                                => "1:9: expected a statement, but found the end of the script"
}

test "deep blocks are refused" {
  expect refusal(`fn f() {` + `if a {`.repeat(2000))
    == "1:6009: this nests more than 1000 levels deep"
}
