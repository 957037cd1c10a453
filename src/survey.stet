// Finds what a function's text mentions, whether or not that code can run.
import ./flow { Escapes }
import ./plain
import ./possible
import ./syntax { Expression, Handler, Statement }

// `callees` says for each function that's called whether its errors may pass out of the code. They
// can't from a shielded call, which is one in the body of a `try` whose `catch { … }` has no
// `rethrow`. That only guides the order of the inference, and never its result.
pub type Survey {
  callees: Map<Text, Bool> = Map(),
  uses_exceptions: Bool = false,
  is_shielded: Bool = false,  // whether the walk is in such a body now
  has_rethrow: Bool = false,  // whether it has met a `rethrow` that isn't shielded
}

pub fn Survey.all_callees(self) -> List<Text> { @callees.keys() }

pub fn Survey.passing_callees(self) -> List<Text> {
  @callees.filter_map((callee, may_pass) => if may_pass { some(copy callee) } else { none })
}

pub spec fn Survey.is_plain(self, escapes: Escapes) -> Bool {
  not @uses_exceptions and every callee, _ in @callees {
    every kind: Text { not possible.is_listed(escapes, callee, kind) }
  }
}

pub fn Survey.involves_errors(self, escapes: Escapes) -> Bool {
  claim result == not @is_plain(escapes)

  @uses_exceptions or @callees.any((callee, _) => flow.can_fail(callee, escapes))
}

pub fn of(body: [Statement]) -> Survey {
  claim every escapes: Escapes { result.is_plain(escapes) == plain.block(body, escapes) }

  var survey = Survey {}
  survey.block(body)
  survey
}

pub fn of_expression(code: Expression) -> Survey {
  claim every escapes: Escapes { result.is_plain(escapes) == plain.expression(code, escapes) }

  var survey = Survey {}
  survey.expression(code)
  survey
}

fn Survey.block(edit self, statements: [Statement]) {
  claim every escapes: Escapes {
    @is_plain(escapes) == ((old self).is_plain(escapes) and plain.block(statements, escapes))
  }

  for statement in statements { @statement(statement) }
}

fn Survey.statement(edit self, statement: Statement) {
  claim every escapes: Escapes {
    @is_plain(escapes) == ((old self).is_plain(escapes) and plain.statement(statement, escapes))
  }

  match statement.action {
    :comment(_) | :break_loop | :continue_loop | :return_value(none) => {}
    :declare_error(_) | :leave(_) => {}
    :block(_, body) => @block(body)
    :define(_, value) | :assign(_, value) | :evaluate(value) | :return_value(some(value)) =>
      @expression(value)
    :branch(condition, then, otherwise) => {
      @expression(condition)
      @block(then)
      @block(otherwise)
    }
    :repeat(condition, body) => {
      @expression(condition)
      @block(body)
    }
    :throw(_, arguments) => {
      @uses_exceptions = true
      @expressions(arguments)
    }
    :rethrow => {
      @uses_exceptions = true
      if not @is_shielded { @has_rethrow = true }
    }
    :attempt(body, handlers) => @attempt(body, handlers)
    :protect(body, cleanup) => {
      @uses_exceptions = true
      @block(body)
      @block(cleanup)
    }
  }
}

// The handlers come first, since they decide whether the body is shielded.
fn Survey.attempt(edit self, body: [Statement], handlers: [Handler]) {
  claim every escapes: Escapes { not @is_plain(escapes) }

  @uses_exceptions = true
  var is_shielded = @is_shielded
  for handler in handlers {
    had_rethrow = replace(edit @has_rethrow, false)
    @block(handler.body)
    if handler.kind is none and not @has_rethrow { is_shielded = true }
    if had_rethrow { @has_rethrow = true }
  }

  was_shielded = replace(edit @is_shielded, is_shielded)
  @block(body)
  @is_shielded = was_shielded
}

fn Survey.expression(edit self, expression: Expression) {
  claim every escapes: Escapes {
    @is_plain(escapes) == ((old self).is_plain(escapes) and plain.expression(expression, escapes))
  }

  match expression {
    :int(_) | :bool(_) | :text(_) | :variable(_) | :ok(none) | :inspect(_, _) => {}
    :new_error(_, arguments) => @expressions(arguments)
    :unary(_, inner) | :ok(some(inner)) | :err(inner) => @expression(inner)
    :binary(_, left, right) => {
      @expression(left)
      @expression(right)
    }
    :call(function, arguments) => {
      edit may_pass = @callees.get_or_insert(function, false)
      if not @is_shielded { may_pass = true }
      @expressions(arguments)
    }
  }
}

fn Survey.expressions(edit self, expressions: [Expression]) {
  claim every escapes: Escapes {
    @is_plain(escapes) == ((old self).is_plain(escapes) and plain.expressions(expressions, escapes))
  }

  for expression in expressions { @expression(expression) }
}
