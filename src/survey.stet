// Finds what a function's text mentions, whether or not that code can run.
import ./flow { Escapes }
import ./plain
import ./possible
import ./syntax { Expression, Statement }

pub data Survey { callees: Set<Text> = Set(), uses_exceptions: Bool = false }

pub spec fn Survey.is_plain(self, escapes: Escapes) -> Bool {
  not @uses_exceptions and every callee in @callees {
    every kind: Text { not possible.is_listed(escapes, callee, kind) }
  }
}

pub fn Survey.involves_errors(self, escapes: Escapes) -> Bool {
  claim result == not @is_plain(escapes)

  @uses_exceptions or @callees.any(callee => flow.can_fail(callee, escapes))
}

pub fn of(body: [Statement]) -> Survey {
  claim every escapes: Escapes { result.is_plain(escapes) == plain.block(body, escapes) }

  var survey = Survey {}
  survey.block(body)
  survey
}

pub fn of_expression(code: Expression) -> Survey {
  claim every escapes: Escapes { result.is_plain(escapes) == plain.expression(code, escapes) }

  var survey = Survey {}
  survey.expression(code)
  survey
}

fn Survey.block(edit self, statements: [Statement]) {
  claim every escapes: Escapes {
    @is_plain(escapes) == ((old self).is_plain(escapes) and plain.block(statements, escapes))
  }

  for statement in statements { @statement(statement) }
}

fn Survey.statement(edit self, statement: Statement) {
  claim every escapes: Escapes {
    @is_plain(escapes) == ((old self).is_plain(escapes) and plain.statement(statement, escapes))
  }

  match statement.action {
    :comment(_) | :break_loop | :continue_loop | :return_value(none) => {}
    :declare_error(_) | :leave(_) => {}
    :block(_, body) => @block(body)
    :define(_, value) | :assign(_, value) | :evaluate(value) | :return_value(some(value)) =>
      @expression(value)
    :branch(condition, then, otherwise) => {
      @expression(condition)
      @block(then)
      @block(otherwise)
    }
    :repeat(condition, body) => {
      @expression(condition)
      @block(body)
    }
    :throw(_, arguments) => {
      @uses_exceptions = true
      @expressions(arguments)
    }
    :rethrow => @uses_exceptions = true
    :attempt(body, handlers) => {
      @uses_exceptions = true
      @block(body)
      for handler in handlers { @block(handler.body) }
    }
    :protect(body, cleanup) => {
      @uses_exceptions = true
      @block(body)
      @block(cleanup)
    }
  }
}

fn Survey.expression(edit self, expression: Expression) {
  claim every escapes: Escapes {
    @is_plain(escapes) == ((old self).is_plain(escapes) and plain.expression(expression, escapes))
  }

  match expression {
    :int(_) | :bool(_) | :text(_) | :variable(_) | :ok(none) | :inspect(_, _) => {}
    :new_error(_, arguments) => @expressions(arguments)
    :unary(_, inner) | :ok(some(inner)) | :err(inner) => @expression(inner)
    :binary(_, left, right) => {
      @expression(left)
      @expression(right)
    }
    :call(function, arguments) => {
      @callees.add(function)
      @expressions(arguments)
    }
  }
}

fn Survey.expressions(edit self, expressions: [Expression]) {
  claim every escapes: Escapes {
    @is_plain(escapes) == ((old self).is_plain(escapes) and plain.expressions(expressions, escapes))
  }

  for expression in expressions { @expression(expression) }
}
