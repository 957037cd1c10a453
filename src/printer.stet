// Writes a syntax tree as text that the parser reads back.
import ./lexer
import ./syntax { Expression, Function, Handler, Statement, Type }

pub table LineEnding | text: Str {
  lf                 | "\n"
  crlf               | "\r\n"
}

pub fn function_text(function: Function, line_ending: LineEnding) -> Text {
  var printer = Printer { text: "{signature(function)} ", line_ending }
  printer.block(function.body)
  printer.text
}

fn signature(function: Function) -> Text {
  parameters = function.parameters.map(each => "{each.name}: {type_text(each.type)}").join(", ")
  arrow: Text = if function.returns is :unit { "" } else { " -> {type_text(function.returns)}" }
  "fn {function.name}({parameters}){arrow}"
}

pub fn type_text(type: Type) -> Text {
  match type {
    :unit => "Unit"
    :int => "Int"
    :bool => "Bool"
    :text => "Text"
    :error => "Error"
    :result(inner) => "Result<{type_text(inner)}>"
  }
}

type Printer { text: Text, line_ending: LineEnding, indent: Size = 0 }

fn Printer.new_line(edit self) {
  @text.add(@line_ending.text)
  @text.add("  ".repeat(@indent))
}

fn Printer.block(edit self, statements: [Statement]) {
  @text.add("\{")
  @indent += 1
  for statement in statements {
    @new_line()
    @statement(statement)
  }

  @indent -= 1
  if not statements.is_empty() { @new_line() }
  @text.add("}")
}

fn Printer.headed_block(edit self, heading: Str, statements: [Statement]) {
  @text.add("{heading} ")
  @block(statements)
}

fn Printer.statement(edit self, statement: Statement) {
  match statement.action {
    :comment(comment) => @text.add(comment)
    :define(variable, value) => @text.add("let {variable} = {expression_text(value)};")
    :assign(variable, value) => @text.add("{variable} = {expression_text(value)};")
    :evaluate(call) => @text.add("{expression_text(call)};")
    :branch(condition, then, otherwise) => {
      @headed_block("if {expression_text(condition)}", then)
      if otherwise is [only] and only.action is :branch(_, _, _) {
        @text.add(" else ")
        @statement(only)
      } else if not otherwise.is_empty() {
        @headed_block(" else", otherwise)
      }
    }
    :repeat(condition, body) => @headed_block("while {expression_text(condition)}", body)
    :break_loop => @text.add("break;")
    :continue_loop => @text.add("continue;")
    :return_value(none) => @text.add("return;")
    :return_value(some(value)) => @text.add("return {expression_text(value)};")
    :throw(kind, arguments) => @text.add("throw {error_text(kind, arguments)};")
    :rethrow => @text.add("rethrow;")
    :attempt(body, handlers) => {
      @headed_block("try", body)
      for handler in handlers { @headed_block(handler_heading(handler), handler.body) }
    }
    :protect(body, cleanup) => {
      if body is [only] and only.action is :attempt(_, _) {
        @statement(only)
      } else {
        @headed_block("try", body)
      }

      @headed_block(" finally", cleanup)
    }
    :declare_error(variable) => @text.add("let {variable}: Error;")
    :block(none, body) => @block(body)
    :block(some(label), body) => @headed_block("{label}:", body)
    :leave(label) => @text.add("break {label};")
  }
}

fn handler_heading(handler: Handler) -> Text {
  kind = handler.kind else return " catch"
  " catch {error_text(kind, handler.bindings.map(name => Expression.variable(name)))}"
}

fn error_text(kind: Str, arguments: [Expression]) -> Text {
  if arguments.is_empty() { kind } else { "{kind}({arguments_text(arguments)})" }
}

pub fn expression_text(expression: Expression) -> Text {
  match expression {
    :int(number) => "{number}"
    :bool(truth) => "{truth}"
    :text(text) => lexer.quote(text.text())
    :variable(name) => name
    :unary(:invert, inner) => "not {operand_text(inner, syntax.UnaryOperator.invert.precedence)}"
    :unary(:negate, inner) => "-{operand_text(inner, syntax.UnaryOperator.negate.precedence)}"
    :binary(operator, left, right) => {
      left_text = operand_text(left, operator.precedence)
      "{left_text} {operator.symbol} {operand_text(right, operator.precedence + 1)}"
    }
    :call(function, arguments) => "{function}({arguments_text(arguments)})"
    :new_error(kind, arguments) => error_text(kind, arguments)
    :ok(none) => "Ok()"
    :ok(some(value)) => "Ok({expression_text(value)})"
    :err(error) => "Err({expression_text(error)})"
    :inspect(variable, :is_err) => "{variable} is Err"
    :inspect(variable, :value) => "{variable}.value"
    :inspect(variable, :error) => "{variable}.error"
    :inspect(variable, :is_kind(kind)) => "{variable} is {kind}"
    :inspect(variable, :field(kind, name)) => "{variable}.{kind}.{name}"
  }
}

// Adds parentheses if the expression's own operator has a lower precedence than this.
fn operand_text(expression: Expression, min_precedence: Int) -> Text {
  text = expression_text(expression)
  match expression {
    :unary(operator, _) if operator.precedence < min_precedence => "({text})"
    :binary(operator, _, _) if operator.precedence < min_precedence => "({text})"
    else => text
  }
}

fn arguments_text(arguments: [Expression]) -> Text {
  arguments.map(argument => expression_text(argument)).join(", ")
}
