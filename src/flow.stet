// Works out the ways in which control can leave a piece of code. Any condition might go either
// way, apart from a `while true`. Code that nothing leads to doesn't count, and that includes a
// handler that no error reaches.
import ./possible { Exit }
import ./syntax { Expression, Handler, Statement }

// The kinds of error that can escape each function. One that isn't listed has none.
pub type Escapes = Map<Text, Set<Text>>

pub fn can_fail(function: Text, escapes: Escapes) -> Bool {
  claim result == possible.can_fail(escapes, function)

  escapes.get(function) is some(kinds) and not kinds.is_empty()
}

// `:next` is going on to whatever follows.
pub type Jump = next | broke | continued | left(label: Text) | returned

pub data Exits { jumps: Set<Jump> = Set(), errors: Set<Text> = Set() }

pub fn Exits.can_finish(self) -> Bool { @jumps.has(:next) }

pub fn Exits.is_empty(self) -> Bool {
  claim result == every exit: Exit { not @has(exit) }

  prove every way in @jumps { @has(:jump(way)) }
  prove every kind in @errors { @has(:error(kind)) }
  @jumps.is_empty() and @errors.is_empty()
}

pub spec fn Exits.has(self, exit: Exit) -> Bool {
  match exit {
    :jump(way) => @jumps.has(way)
    :error(kind) => @errors.has(kind)
  }
}

fn Exits.add_all(edit self, other: Exits) {
  claim every exit: Exit { @has(exit) == ((old self).has(exit) or other.has(exit)) }

  @jumps.add_all(other.jumps)
  @errors.add_all(other.errors)
}

// `caught` has the kinds that the nearest enclosing handler may be handling, which are those that
// a `rethrow` may throw.
pub fn of_block(statements: [Statement], escapes: Escapes, caught: Set<Text>) -> Exits {
  claim every exit: Exit {
    result.has(exit) == possible.block_exit(statements, exit, escapes, caught.keys())
  }

  var exits = Exits {}
  for index, statement in statements {
    invariant possible.block_exit(statements[..index], :jump(:next), escapes, caught.keys())
    invariant every exit: Exit {
      exits.has(exit)
        == (exit != :jump(:next)
          and possible.block_exit(statements[..index], exit, escapes, caught.keys()))
    }

    exits.add_all(of_statement(statement, escapes, caught))
    if not exits.jumps.swap_remove(:next) { return exits }
  }

  exits.jumps.add(:next)
  exits
}

pub fn of_statement(statement: Statement, escapes: Escapes, caught: Set<Text>) -> Exits {
  claim every exit: Exit {
    result.has(exit) == possible.statement_exit(statement, exit, escapes, caught.keys())
  }

  match statement.action {
    :comment(_) | :declare_error(_) => jump(:next)
    :define(_, value) | :assign(_, value) | :evaluate(value) => Exits {
      ..jump(:next),
      errors: errors_of(value, escapes),
    }
    :branch(condition, then, otherwise) => {
      var exits = Exits { errors: errors_of(condition, escapes) }
      exits.add_all(of_block(then, escapes, caught))
      exits.add_all(of_block(otherwise, escapes, caught))
      exits
    }
    :repeat(condition, body) => {
      var exits = of_block(body, escapes, caught)
      can_finish = exits.jumps.has(:broke) or condition is not :bool(true)
      exits.jumps.retain(each => each is not :next | :broke | :continued)
      if can_finish { exits.jumps.add(:next) }
      exits.errors.add_all(errors_of(condition, escapes))
      exits
    }
    :break_loop => jump(:broke)
    :continue_loop => jump(:continued)
    :return_value(none) => jump(:returned)
    :return_value(some(value)) => Exits { ..jump(:returned), errors: errors_of(value, escapes) }
    :throw(kind, arguments) => {
      var errors = errors_of_all(arguments, escapes)
      errors.add(kind)
      Exits { errors }
    }
    :rethrow => Exits { errors: caught }
    :attempt(body, handlers) => of_attempt(body, handlers, escapes, caught)
    :protect(body, cleanup) => of_protect(body, cleanup, escapes, caught)
    :block(label, body) => {
      var exits = of_block(body, escapes, caught)
      if label is some(name) and exits.jumps.swap_remove(:left(name)) { exits.jumps.add(:next) }
      exits
    }
    :leave(label) => jump(:left(label))
  }
}

fn jump(only: Jump) -> Exits { Exits { jumps: Set.of([only]) } }

fn of_attempt(
  body: [Statement],
  handlers: [Handler],
  escapes: Escapes,
  caught: Set<Text>,
) -> Exits {
  claim every exit: Exit {
    result.has(exit) == possible.attempt_exit(body, handlers, exit, escapes, caught.keys())
  }

  inner = of_block(body, escapes, caught)
  routes = route(inner.errors, handlers)
  var exits = Exits { jumps: inner.jumps, errors: routes.uncaught }
  for index, handler in handlers {
    invariant every exit: Exit {
      exits.has(exit)
        == ((possible.block_exit(body, exit, escapes, caught.keys())
            and not possible.is_caught(handlers, exit))
          or any done in 0..index {
            possible.handler_exit(body, handlers, done, exit, escapes, caught.keys())
          })
    }

    kinds = routes.caught[index]
    proof possible.one_look_is_enough(body, handlers, index, escapes, caught.keys(), kinds.keys())
    if not kinds.is_empty() { exits.add_all(of_block(handler.body, escapes, kinds)) }
  }

  exits
}

fn of_protect(
  body: [Statement],
  cleanup: [Statement],
  escapes: Escapes,
  caught: Set<Text>,
) -> Exits {
  claim every exit: Exit {
    result.has(exit) == possible.protect_exit(body, cleanup, exit, escapes, caught.keys())
  }

  var waiting = of_block(body, escapes, caught)
  if waiting.is_empty() { return waiting }

  var own = of_block(cleanup, escapes, caught)
  if not own.jumps.swap_remove(:next) { return own }
  waiting.add_all(own)
  waiting
}

// `caught` has the kinds that reach each handler.
pub data Routes { caught: List<Set<Text>>, uncaught: Set<Text> }

// Sends each kind of error to the first handler that catches it.
pub fn route(kinds: Set<Text>, handlers: [Handler]) -> Routes {
  claim result.caught.size == handlers.size
  claim every index in 0..handlers.size {
    every kind: Text {
      result.caught[index].has(kind)
        == (kinds.has(kind) and possible.goes_to(handlers, index, kind))
    }
  }

  claim every kind: Text {
    result.uncaught.has(kind)
      == (kinds.has(kind) and not possible.is_caught(handlers, :error(kind)))
  }

  var caught = List.filled(handlers.size, Set<Text>()), uncaught = Set<Text>()
  for kind in kinds {
    invariant every index in 0..handlers.size {
      every other: Text {
        caught[index].has(other)
          == (kinds.has(other)
            and not _rest.has(other)
            and possible.goes_to(handlers, index, other))
      }
    }

    match handlers.find_where(handler => handler.kind is none or handler.kind == kind) {
      some(index) => caught[index].add(kind)
      none => uncaught.add(kind)
    }
  }

  Routes { caught, uncaught }
}

pub fn errors_of(expression: Expression, escapes: Escapes) -> Set<Text> {
  claim every kind: Text {
    result.has(kind) == possible.throws(expression, kind, escapes)
  }

  match expression {
    :int(_) | :bool(_) | :text(_) | :variable(_) | :ok(none) | :inspect(_, _) => Set()
    :new_error(_, arguments) => errors_of_all(arguments, escapes)
    :unary(_, inner) | :ok(some(inner)) | :err(inner) => errors_of(inner, escapes)
    :binary(_, left, right) => errors_of(left, escapes).union(errors_of(right, escapes))
    :call(function, arguments) => {
      var errors = errors_of_all(arguments, escapes)
      if escapes.get(function) is some(escaping) { errors.add_all(escaping) }
      errors
    }
  }
}

fn errors_of_all(expressions: [Expression], escapes: Escapes) -> Set<Text> {
  claim every kind: Text {
    result.has(kind) == possible.any_throws(expressions, kind, escapes)
  }

  var errors = Set<Text>()
  for expression in expressions { errors.add_all(errors_of(expression, escapes)) }
  errors
}
