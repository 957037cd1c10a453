// Finds what a function's text mentions, whether or not that code can run.
import ./syntax { Expression, Statement }

pub data Survey { callees: Set<Text> = Set(), uses_exceptions: Bool = false }

pub fn of(body: [Statement]) -> Survey {
  var survey = Survey {}
  survey.block(body)
  survey
}

fn Survey.block(edit self, statements: [Statement]) {
  for statement in statements {
    match statement.action {
      :comment(_) | :break_loop | :continue_loop | :return_value(none) => {}
      :declare_error(_) | :leave(_) => {}
      :block(_, body) => @block(body)
      :define(_, value) | :assign(_, value) | :evaluate(value) | :return_value(some(value)) =>
        @expression(value)
      :branch(condition, then, otherwise) => {
        @expression(condition)
        @block(then)
        @block(otherwise)
      }
      :repeat(condition, body) => {
        @expression(condition)
        @block(body)
      }
      :throw(_, arguments) => {
        @uses_exceptions = true
        for argument in arguments { @expression(argument) }
      }
      :rethrow => @uses_exceptions = true
      :attempt(body, handlers) => {
        @uses_exceptions = true
        @block(body)
        for handler in handlers { @block(handler.body) }
      }
    }
  }
}

fn Survey.expression(edit self, expression: Expression) {
  match expression {
    :int(_) | :bool(_) | :text(_) | :variable(_) | :ok(none) | :inspect(_, _) => {}
    :new_error(_, arguments) => for argument in arguments { @expression(argument) }
    :unary(_, inner) | :ok(some(inner)) | :err(inner) => @expression(inner)
    :binary(_, left, right) => {
      @expression(left)
      @expression(right)
    }
    :call(function, arguments) => {
      @callees.add(function)
      for argument in arguments { @expression(argument) }
    }
  }
}
