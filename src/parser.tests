import ./printer

fn parse_expression(source: Str) -> Expression {
  var parser = Parser(source)
  parser.expression()
}

fn reprinted(source: Str) -> Text { printer.expression_text(parse_expression(source)) }

test "operators bind by precedence, and then from the left" {
  product = Expression.binary(:multiply, :int(3), :int(-4))
  expect parse_expression("1 - 2 - 3 * -4")
    == :binary(:subtract, :binary(:subtract, :int(1), :int(2)), product)
}

test reprinted {
  "(1 - 2) - (3 - 4)"           => "1 - 2 - (3 - 4)"
  "(a or b) and (not (c == d))" => "(a or b) and not c == d"
  "(not a) == (not b)"          => "(not a) == (not b)"
  "-(a * b) * (-c)"             => "-(a * b) * -c"
  "- 9223372036854775808"       => "-9223372036854775808"
  `f( g(), "a\tb", true, )`     => `f(g(), "a\tb", true)`
}

test "a bad expression is refused where it goes wrong" {
  expect parse_expression("1 +") fails Mistake { at: 3, .. }
  expect parse_expression("f(1 2)") fails Mistake { at: 4, .. }
  expect parse_expression("1 + while") fails Mistake { at: 4, .. }
  expect parse_expression("9223372036854775808") fails Mistake { at: 0, .. }
  expect parse_expression("(".repeat(2000)) fails TooDeep {}
}
