// Defines, for the proofs, what it means for code to be able to leave in some way. The flow
// analysis is proved to find exactly these exits, and the interpreter to take no others.
import ./flow { Escapes, Jump }
import ./syntax { Expression, Handler, Statement }

pub type Exit = jump(Jump) | error(kind: Text)

pub spec fn is_listed(escapes: Escapes, function: Text, kind: Text) -> Bool {
  escapes.get(function) is some(kinds) and kinds.has(kind)
}

pub spec fn can_fail(escapes: Escapes, function: Text) -> Bool {
  any kind: Text { is_listed(escapes, function, kind) }
}

// An expression can throw whatever is listed for a function that it calls.
pub spec fn throws(expression: Expression, kind: Text, escapes: Escapes) -> Bool {
  match expression {
    :int(_) | :bool(_) | :text(_) | :variable(_) | :ok(none) | :inspect(_, _) => false
    :unary(_, inner) | :ok(some(inner)) | :err(inner) => throws(inner, kind, escapes)
    :binary(_, left, right) => throws(left, kind, escapes) or throws(right, kind, escapes)
    :call(function, arguments) =>
      is_listed(escapes, function, kind) or any_throws(arguments, kind, escapes)
    :new_error(_, arguments) => any_throws(arguments, kind, escapes)
  }
}

pub spec fn any_throws(expressions: [Expression], kind: Text, escapes: Escapes) -> Bool {
  any index in 0..expressions.size { throws(expressions[index], kind, escapes) }
}

spec fn expression_exit(expression: Expression, exit: Exit, escapes: Escapes) -> Bool {
  exit is :error(kind) and throws(expression, kind, escapes)
}

// A block goes on if all of its statements do. Any other exit is that of a statement which it gets
// to. `caught` has the kinds that a `rethrow` may throw.
pub spec fn block_exit(
  statements: [Statement],
  exit: Exit,
  escapes: Escapes,
  caught: [Text],
) -> Bool {
  if exit == :jump(:next) {
    return every index in 0..statements.size {
      statement_exit(statements[index], :jump(:next), escapes, caught)
    }
  }

  any index in 0..statements.size {
    statement_exit(statements[index], exit, escapes, caught) and every before in 0..index {
      statement_exit(statements[before], :jump(:next), escapes, caught)
    }
  }
}

pub spec fn statement_exit(
  statement: Statement,
  exit: Exit,
  escapes: Escapes,
  caught: [Text],
) -> Bool {
  match statement.action {
    :comment(_) | :declare_error(_) => exit == :jump(:next)
    :define(_, value) | :assign(_, value) | :evaluate(value) =>
      exit == :jump(:next) or expression_exit(value, exit, escapes)
    :branch(condition, then, otherwise) => expression_exit(condition, exit, escapes)
      or block_exit(then, exit, escapes, caught)
      or block_exit(otherwise, exit, escapes, caught)
    :repeat(condition, body) => loop_exit(condition, body, exit, escapes, caught)
    :break_loop => exit == :jump(:broke)
    :continue_loop => exit == :jump(:continued)
    :return_value(none) => exit == :jump(:returned)
    :return_value(some(value)) => exit == :jump(:returned) or expression_exit(value, exit, escapes)
    :throw(thrown, arguments) =>
      exit is :error(kind) and (kind == thrown or any_throws(arguments, kind, escapes))
    :rethrow => exit is :error(kind) and caught.has(kind)
    :attempt(body, handlers) => attempt_exit(body, handlers, exit, escapes, caught)
    :protect(body, cleanup) => protect_exit(body, cleanup, exit, escapes, caught)
    :block(none, body) => block_exit(body, exit, escapes, caught)
    :block(some(label), body) => (exit != :jump(:left(label))
        and block_exit(body, exit, escapes, caught))
      or (exit == :jump(:next) and block_exit(body, :jump(:left(label)), escapes, caught))
    :leave(label) => exit == :jump(:left(label))
  }
}

pub spec fn loop_exit(
  condition: Expression,
  body: [Statement],
  exit: Exit,
  escapes: Escapes,
  caught: [Text],
) -> Bool {
  match exit {
    :jump(:next) => condition is not :bool(true) or block_exit(body, :jump(:broke), escapes, caught)
    :jump(:broke | :continued) => false
    else => expression_exit(condition, exit, escapes) or block_exit(body, exit, escapes, caught)
  }
}

// A `try` leaves as its body does, unless that's by an error that's caught, or as a handler does.
pub spec fn attempt_exit(
  body: [Statement],
  handlers: [Handler],
  exit: Exit,
  escapes: Escapes,
  caught: [Text],
) -> Bool {
  (block_exit(body, exit, escapes, caught) and not is_caught(handlers, exit))
    or any index in 0..handlers.size { handler_exit(body, handlers, index, exit, escapes, caught) }
}

// A handler only counts while it's handling some of the kinds that the body can send to it.
pub spec fn handler_exit(
  body: [Statement],
  handlers: [Handler],
  index: Int,
  exit: Exit,
  escapes: Escapes,
  caught: [Text],
) -> Bool {
  require 0 <= index < handlers.size

  any kinds: List<Text> {
    kinds.size > 0
      and every kind in kinds {
        goes_to(handlers, index, kind) and block_exit(body, :error(kind), escapes, caught)
      }
      and block_exit(handlers[index].body, exit, escapes, kinds)
  }
}

// The body's exits only happen if the cleanup can reach its end. The cleanup's other exits only
// happen if the body has some way out.
pub spec fn protect_exit(
  body: [Statement],
  cleanup: [Statement],
  exit: Exit,
  escapes: Escapes,
  caught: [Text],
) -> Bool {
  (block_exit(body, exit, escapes, caught) and block_exit(cleanup, :jump(:next), escapes, caught))
    or (exit != :jump(:next)
      and block_exit(cleanup, exit, escapes, caught)
      and any waiting: Exit { block_exit(body, waiting, escapes, caught) })
}

pub spec fn catches(handler: Handler, kind: Text) -> Bool {
  handler.kind is none or handler.kind == kind
}

pub spec fn is_caught(handlers: [Handler], exit: Exit) -> Bool {
  exit is :error(kind) and any handler in handlers { catches(handler, kind) }
}

// An error goes to the first handler that catches it.
pub spec fn goes_to(handlers: [Handler], index: Int, kind: Text) -> Bool {
  0 <= index < handlers.size
    and catches(handlers[index], kind)
    and every before in 0..index { not catches(handlers[before], kind) }
}

pub spec fn is_within(smaller: Escapes, larger: Escapes) -> Bool {
  every function: Text {
    every kind: Text {
      if is_listed(smaller, function, kind) { is_listed(larger, function, kind) }
    }
  }
}

// The lemmas below say that code loses no exit when more errors can be thrown. They go by induction
// on the tree, and only spell out the cases that the prover needs help with.

proof fn throws_grows(expression: Expression, escapes: Escapes, larger: Escapes) {
  require is_within(escapes, larger)
  claim every kind: Text {
    if throws(expression, kind, escapes) { throws(expression, kind, larger) }
  }

  match expression {
    :unary(_, inner) | :ok(some(inner)) | :err(inner) => throws_grows(inner, escapes, larger)
    :binary(_, left, right) => {
      throws_grows(left, escapes, larger)
      throws_grows(right, escapes, larger)
    }
    else => {}
  }
}

proof fn any_throws_grows(expressions: [Expression], escapes: Escapes, larger: Escapes) {
  require is_within(escapes, larger)
  claim every kind: Text {
    if any_throws(expressions, kind, escapes) { any_throws(expressions, kind, larger) }
  }

  prove every index in 0..expressions.size {
    every kind: Text {
      if throws(expressions[index], kind, escapes) { throws(expressions[index], kind, larger) }
    }
  } by {
    throws_grows(expressions[index], escapes, larger)
  }
}

pub proof fn block_grows(
  statements: [Statement],
  escapes: Escapes,
  caught: [Text],
  larger: Escapes,
  more: [Text],
) {
  require is_within(escapes, larger), every kind in caught { more.has(kind) }
  claim every exit: Exit {
    if block_exit(statements, exit, escapes, caught) { block_exit(statements, exit, larger, more) }
  }

  prove every index in 0..statements.size {
    every exit: Exit {
      if statement_exit(statements[index], exit, escapes, caught) {
        statement_exit(statements[index], exit, larger, more)
      }
    }
  } by {
    statement_grows(statements[index], escapes, caught, larger, more)
  }
}

proof fn statement_grows(
  statement: Statement,
  escapes: Escapes,
  caught: [Text],
  larger: Escapes,
  more: [Text],
) {
  require is_within(escapes, larger), every kind in caught { more.has(kind) }
  claim every exit: Exit {
    if statement_exit(statement, exit, escapes, caught) {
      statement_exit(statement, exit, larger, more)
    }
  }

  match statement.action {
    :define(_, value) | :assign(_, value) | :evaluate(value) | :return_value(some(value)) =>
      throws_grows(value, escapes, larger)
    :branch(condition, _, _) | :repeat(condition, _) => throws_grows(condition, escapes, larger)
    :throw(_, arguments) => any_throws_grows(arguments, escapes, larger)
    :attempt(body, handlers) => attempt_grows(body, handlers, escapes, caught, larger, more)
    else => {}
  }
}

proof fn attempt_grows(
  body: [Statement],
  handlers: [Handler],
  escapes: Escapes,
  caught: [Text],
  larger: Escapes,
  more: [Text],
) {
  require is_within(escapes, larger), every kind in caught { more.has(kind) }
  claim every exit: Exit {
    if attempt_exit(body, handlers, exit, escapes, caught) {
      attempt_exit(body, handlers, exit, larger, more)
    }
  }

  block_grows(body, escapes, caught, larger, more)
  prove every index in 0..handlers.size {
    every kinds: List<Text> {
      every exit: Exit {
        if block_exit(handlers[index].body, exit, escapes, kinds) {
          block_exit(handlers[index].body, exit, larger, kinds)
        }
      }
    }
  } by {
    block_grows(handlers[index].body, escapes, kinds, larger, kinds)
  }
}

// So to find a handler's exits, it's enough to look at it once, with all the kinds that reach it.
pub proof fn one_look_is_enough(
  body: [Statement],
  handlers: [Handler],
  index: Int,
  escapes: Escapes,
  caught: [Text],
  reaching: List<Text>,
) {
  require 0 <= index < handlers.size
  require every kind: Text {
    reaching.has(kind)
      == (goes_to(handlers, index, kind) and block_exit(body, :error(kind), escapes, caught))
  }

  claim every exit: Exit {
    handler_exit(body, handlers, index, exit, escapes, caught)
      == (reaching.size > 0 and block_exit(handlers[index].body, exit, escapes, reaching))
  }

  prove every kinds: List<Text> {
    if every kind in kinds { reaching.has(kind) } {
      every exit: Exit {
        if block_exit(handlers[index].body, exit, escapes, kinds) {
          block_exit(handlers[index].body, exit, escapes, reaching)
        }
      }
    }
  } by {
    block_grows(handlers[index].body, escapes, kinds, escapes, reaching)
  }
}
