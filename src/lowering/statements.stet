// Rewrites blocks, and each statement but a `try`.
part of lowering

fn Lowering.block(edit self, statements: [Statement], scope: Scope) -> Code {
  claim simulation.lowers_block(
    statements,
    result.statements,
    (old self).site(scope),
    (old self).used(),
  )

  var code = Code {}
  @statements(statements, scope, edit code)
  code
}

// Leaves out statements that can't be reached. The inference didn't count their errors, so there
// may be nowhere to send those. If only comments follow, they're about the code above, and stay.
fn Lowering.statements(edit self, statements: [Statement], scope: Scope, edit code: Code) {
  spec site = (old self).site(scope)
  spec from = (old self).mark(old code)
  claim simulation.lowers(statements, site, from, code.statements)

  last = statements.find_last_where(statement => statement.action is not :comment(_)) else 0

  // At first there are no statements, and no code for them.
  proof simulation.no_statements(site, from)
  for index, statement in statements {
    // The code so far does what the statements so far do.
    invariant simulation.lowers(statements[..index], site, from, code.statements)

    spec middle = @mark(code)
    @action(statement.action, scope, edit code)
    proof simulation.next_statement(statements, index, site, from, middle, code.statements)

    // Not asking about the last statement saves going over a chain of `else if` once for each link.
    if index < last and not flow.of_statement(statement, @escapes, scope.caught).can_finish() {
      proof simulation.dead_end(statements, index, site, from, code.statements)
      return
    }
  }
}

fn Lowering.action(edit self, action: Action, scope: Scope, edit code: Code) {
  spec site = (old self).site(scope)
  spec from = (old self).mark(old code)
  claim simulation.lowers_action(action, site, from, code.statements)

  match action {
    :comment(_) => {
      proof simulation.kept_action(action, site, from)
      code.add(action)
    }
    :break_loop | :continue_loop => {
      proof simulation.jump(action, site, from)
      code.jump(action, scope)
    }
    :define(variable, value) | :assign(variable, value) => {
      remainder = @expression(value, scope, edit code)
      proof simulation.simple(action, value, remainder, site, from, @mark(code))
      code.add(
        if action is :define(_, _) {
          :define(variable, remainder)
        } else {
          :assign(variable, remainder)
        }
      )
    }
    :evaluate(call) => {
      // If the call can fail, it's been made by now, and all that remains is its unwanted value.
      remainder = @expression(call, scope, edit code)
      if remainder is :call(_, _) {
        proof simulation.simple(action, call, remainder, site, from, @mark(code))
        code.add(:evaluate(remainder))
      } else {
        proof simulation.dropped_value(call, remainder, site, from, @mark(code))
      }
    }
    :branch(condition, then, otherwise) => {
      tested = @expression(condition, scope, edit code)
      spec middle = @mark(code)
      new_then = @block(then, scope).statements
      spec later = @used()
      new_otherwise = @block(otherwise, scope).statements
      proof simulation.branch(
        condition, then, otherwise, tested, new_then, new_otherwise, site, from, middle, later,
      )
      code.add(:branch(tested, new_then, new_otherwise))
    }
    :repeat(condition, body) => {
      @repeat(condition, body, Scope { ..scope, on_jump: none }, edit code)
      proof simulation.whole_loop(condition, body, site, from, code.statements)
    }
    :return_value(none) => {
      @add_return(none, scope, edit code)
      proof simulation.bare_return(site, from)
    }
    :return_value(some(value)) => @return_value(value, scope, edit code)
    :throw(kind, arguments) => {
      remainders = @operands(arguments, scope, edit code)
      proof simulation.throw(kind, arguments, remainders, site, from, @mark(code))
      code.raise(:new_error(kind, remainders), scope)
    }
    :rethrow => {
      handling = scope.handling else panic("the checker found a handler around this")
      proof simulation.rethrow(handling.variable, site, from)
      code.raise(:variable(handling.variable), scope)
    }
    :attempt(body, handlers) => @attempt(body, handlers, scope, edit code)
    :protect(body, cleanup) => @protect(body, cleanup, scope, edit code)
    :declare_error(_) | :block(_, _) | :leave(_) => panic("only original scripts are lowered")
  }
}

fn Lowering.return_value(edit self, value: Expression, scope: Scope, edit code: Code) {
  spec site = (old self).site(scope)
  spec from = (old self).mark(old code)
  claim simulation.lowers_action(:return_value(value), site, from, code.statements)

  // With no `try` in the way, the callee's result is this function's, whichever it holds.
  if value is :call(function, arguments)
      and @returns_result
      and scope.catcher is none
      and scope.on_return is none
      and flow.can_fail(function, @escapes) {
    remainders = @operands(arguments, scope, edit code)
    proof simulation.tail_call(function, arguments, remainders, site, from, @mark(code))
    return code.add(:return_value(:call(function, remainders)))
  }

  remainder = @expression(value, scope, edit code)
  spec (rest, middle) = (remainder, @mark(code))
  @add_return(remainder, scope, edit code)
  proof simulation.returned_value(value, rest, site, from, middle)
}

// A condition that can fail moves to the top of the body, where `continue` comes back to it.
fn Lowering.repeat(
  edit self,
  condition: Expression,
  body: [Statement],
  scope: Scope,
  edit code: Code,
) {
  proved require scope.on_jump is none
  spec site = (old self).site(scope)
  spec from = (old self).mark(old code)
  claim simulation.lowers_action(:repeat(condition, body), site, from, code.statements)

  if not @can_fail(condition) {
    new_body = @block(body, scope).statements
    proof simulation.plain_loop(condition, body, new_body, site, from)
    return code.add(:repeat(condition, new_body))
  }

  var turn = Code {}, stop = Code {}
  stop.add(:break_loop)
  remainder = @expression(condition, scope, edit turn)
  spec (tested, middle) = (remainder, @mark(turn))
  turn.add_if(:unary(:invert, remainder), stop)
  @statements(body, scope, edit turn)
  proof simulation.tested_loop(condition, body, tested, middle, turn.statements, site, from)
  code.add(:repeat(:bool(true), turn.statements))
}
