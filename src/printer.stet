// Writes a syntax tree as text that the parser reads back.
import ./lexer
import ./syntax { Expression }

pub fn expression_text(expression: Expression) -> Text {
  match expression {
    :int(number) => "{number}"
    :bool(truth) => "{truth}"
    :text(text) => lexer.quote(text)
    :variable(name) => name
    :unary(:invert, inner) => "not {operand_text(inner, syntax.UnaryOperator.invert.precedence)}"
    :unary(:negate, inner) => "-{operand_text(inner, syntax.UnaryOperator.negate.precedence)}"
    :binary(operator, left, right) => {
      left_text = operand_text(left, operator.precedence)
      "{left_text} {operator.symbol} {operand_text(right, operator.precedence + 1)}"
    }
    :call(function, arguments) => "{function}({arguments_text(arguments)})"
  }
}

// Adds parentheses if the expression's own operator has a lower precedence than this.
fn operand_text(expression: Expression, min_precedence: Int) -> Text {
  text = expression_text(expression)
  match expression {
    :unary(operator, _) if operator.precedence < min_precedence => "({text})"
    :binary(operator, _, _) if operator.precedence < min_precedence => "({text})"
    else => text
  }
}

fn arguments_text(arguments: [Expression]) -> Text {
  arguments.map(argument => expression_text(argument)).join(", ")
}
