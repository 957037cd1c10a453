// Works out the ways in which control can leave a piece of code. Any condition might go either
// way, apart from a `while true`. Code that nothing leads to doesn't count, and that includes a
// handler that no error reaches.
import ./syntax { Expression, Handler, Statement }

// The kinds of error that can escape each function. One that isn't listed has none.
pub type Escapes = Map<Text, Set<Text>>

pub fn can_fail(function: Str, escapes: Escapes) -> Bool {
  escapes.get(function) is some(kinds) and not kinds.is_empty()
}

// `:next` is going on to whatever follows.
pub type Jump = next | broke | continued | left(label: Text) | returned

pub data Exits { jumps: Set<Jump> = Set(), errors: Set<Text> = Set() }

pub fn Exits.can_finish(self) -> Bool { @jumps.has(:next) }

fn Exits.add_all(edit self, other: Exits) {
  @jumps.add_all(other.jumps)
  @errors.add_all(other.errors)
}

// `caught` has the kinds that the nearest enclosing handler may be handling, which are those that
// a `rethrow` may throw.
pub fn of_block(statements: [Statement], escapes: Escapes, caught: Set<Text>) -> Exits {
  var exits = Exits {}
  for statement in statements {
    exits.add_all(of_statement(statement, escapes, caught))
    if not exits.jumps.swap_remove(:next) { return exits }
  }

  exits.jumps.add(:next)
  exits
}

pub fn of_statement(statement: Statement, escapes: Escapes, caught: Set<Text>) -> Exits {
  match statement.action {
    :comment(_) | :declare_error(_) => jump(:next)
    :define(_, value) | :assign(_, value) | :evaluate(value) => Exits {
      ..jump(:next),
      errors: errors_of(value, escapes),
    }
    :branch(condition, then, otherwise) => {
      var exits = Exits { errors: errors_of(condition, escapes) }
      exits.add_all(of_block(then, escapes, caught))
      exits.add_all(of_block(otherwise, escapes, caught))
      exits
    }
    :repeat(condition, body) => {
      var exits = of_block(body, escapes, caught)
      can_finish = exits.jumps.has(:broke) or condition is not :bool(true)
      exits.jumps.retain(each => each is not :next | :broke | :continued)
      if can_finish { exits.jumps.add(:next) }
      exits.errors.add_all(errors_of(condition, escapes))
      exits
    }
    :break_loop => jump(:broke)
    :continue_loop => jump(:continued)
    :return_value(none) => jump(:returned)
    :return_value(some(value)) => Exits { ..jump(:returned), errors: errors_of(value, escapes) }
    :throw(kind, arguments) => {
      var errors = errors_of_all(arguments, escapes)
      errors.add(kind)
      Exits { errors }
    }
    :rethrow => Exits { errors: caught }
    :attempt(body, handlers) => of_attempt(of_block(body, escapes, caught), handlers, escapes)
    :block(label, body) => {
      var exits = of_block(body, escapes, caught)
      if label is some(name) and exits.jumps.swap_remove(:left(name)) { exits.jumps.add(:next) }
      exits
    }
    :leave(label) => jump(:left(label))
  }
}

fn jump(only: Jump) -> Exits { Exits { jumps: Set.of([only]) } }

fn of_attempt(body: Exits, handlers: [Handler], escapes: Escapes) -> Exits {
  routes = route(body.errors, handlers)
  var exits = Exits { jumps: body.jumps, errors: routes.uncaught }
  for index, handler in handlers {
    caught = routes.caught[index]
    if not caught.is_empty() { exits.add_all(of_block(handler.body, escapes, caught)) }
  }

  exits
}

// `caught` has the kinds that reach each handler.
pub data Routes { caught: List<Set<Text>>, uncaught: Set<Text> }

// Sends each kind of error to the first handler that catches it.
pub fn route(kinds: Set<Text>, handlers: [Handler]) -> Routes {
  var caught = List.filled(handlers.size, Set<Text>()), uncaught = Set<Text>()
  for kind in kinds {
    match handlers.find_where(handler => handler.kind is none or handler.kind == kind) {
      some(index) => caught[index].add(kind)
      none => uncaught.add(kind)
    }
  }

  Routes { caught, uncaught }
}

pub fn errors_of(expression: Expression, escapes: Escapes) -> Set<Text> {
  match expression {
    :int(_) | :bool(_) | :text(_) | :variable(_) | :ok(none) | :inspect(_, _) => Set()
    :new_error(_, arguments) => errors_of_all(arguments, escapes)
    :unary(_, inner) | :ok(some(inner)) | :err(inner) => errors_of(inner, escapes)
    :binary(_, left, right) => errors_of(left, escapes).union(errors_of(right, escapes))
    :call(function, arguments) => {
      var errors = errors_of_all(arguments, escapes)
      if escapes.get(function) is some(escaping) { errors.add_all(escaping) }
      errors
    }
  }
}

fn errors_of_all(expressions: [Expression], escapes: Escapes) -> Set<Text> {
  var errors = Set<Text>()
  for expression in expressions { errors.add_all(errors_of(expression, escapes)) }
  errors
}
