// Shows that whatever code does, by meaning.stet, is among its exits in possible.stet. So the
// conversion can leave out code for any other exit. The lemmas follow the definitions' own
// recursion.
import ./flow { Escapes }
import ./inference { is_complete }
import ./meaning {
  Context, Outcome, State, World, action_size, block_size, handlers_size, list_size, size,
}
import ./possible { Exit }
import ./syntax { Expression, Handler, Statement }
import ./values { Error, Value }

pub spec fn exit_of(outcome: Outcome) -> Exit? {
  match outcome {
    :next => :jump(:next)
    :broke => :jump(:broke)
    :continued => :jump(:continued)
    :left(label) => :jump(:left(label.name))
    :returned(_) => :jump(:returned)
    :failed(:threw(error)) => :error(error.kind)
    :failed(_) => none
  }
}

// What the analysis was told, and what a run is really in the middle of.
pub spec data Given { context: Context, handling: Error?, escapes: Escapes, caught: [Text] }

pub spec fn Given.is_true(self) -> Bool {
  is_complete(@context.program, @escapes)
    and if @handling is some(error) { @caught.has(error.kind) }
}

pub proof fn call(
  name: Text,
  arguments: [Value],
  world: World,
  context: Context,
  escapes: Escapes,
) {
  require is_complete(context.program, escapes)
  decreases (context.calls_left, 0, 0)
  claim if meaning.call(name, arguments, world, context).answer is :failed(:threw(error)) {
    possible.is_listed(escapes, name, error.kind)
  }

  unfold meaning.call(name, arguments, world, context)
  if context.program.functions.get(name) is some(function) and context.calls_left > 0 {
    start = State {
      variables: meaning.parameters(function.parameters, arguments),
      world: world.stepped(),
    }

    block(function.body, start, Given {
      context: context.inside_call(),
      handling: none,
      escapes,
      caught: [],
    })
  }
}

pub proof fn block(statements: [Statement], state: State, given: Given) {
  require given.is_true()
  decreases (given.context.calls_left, block_size(statements), 0)
  claim if exit_of(meaning.block(statements, state, given.context, given.handling).outcome)
      is some(exit) {
    possible.block_exit(statements, exit, given.escapes, given.caught)
  }

  unfold meaning.block(statements, state, given.context, given.handling)
  if statements.last() is some(last) {
    earlier = statements[..statements.size - 1]
    block(earlier, state, given)
    statement(last, meaning.block(earlier, state, given.context, given.handling).state, given)
  }
}

pub proof fn statement(code: Statement, state: State, given: Given) {
  require given.is_true()
  decreases (given.context.calls_left, action_size(code.action), 0)
  claim if exit_of(meaning.perform(code.action, state, given.context, given.handling).outcome)
      is some(exit) {
    possible.statement_exit(code, exit, given.escapes, given.caught)
  }

  match code.action {
    :branch(condition, _, _) => expression(condition, state, given.context, given.escapes)
    :repeat(condition, body) => repeat(condition, body, state, given)
    :throw(_, arguments) => expressions(arguments, state, given.context, given.escapes)
    :attempt(body, handlers) => attempt(body, handlers, state, given)
    :block(_, body) => block(body, state, given)
    else => {}
  }
}

proof fn repeat(condition: Expression, body: [Statement], state: State, given: Given) {
  require given.is_true()
  decreases (
    given.context.calls_left,
    1 + size(condition) + block_size(body),
    state.world.steps_left,
  )
  claim if exit_of(meaning.repeat(condition, body, state, given.context, given.handling).outcome)
      is some(exit) {
    possible.loop_exit(condition, body, exit, given.escapes, given.caught)
  }

  unfold meaning.repeat(condition, body, state, given.context, given.handling)
  if state.world.steps_left > 0 {
    stepped = state.in_world(state.world.stepped())
    expression(condition, stepped, given.context, given.escapes)
    tested = state.in_world(meaning.evaluate(condition, stepped, given.context).world)
    block(body, tested, given)
    repeat(condition, body, meaning.block(body, tested, given.context, given.handling).state, given)
  }
}

proof fn attempt(body: [Statement], handlers: [Handler], state: State, given: Given) {
  require given.is_true()
  decreases (given.context.calls_left, block_size(body) + handlers_size(handlers), 0)
  claim if exit_of(meaning.attempt(body, handlers, state, given.context, given.handling).outcome)
      is some(exit) {
    possible.attempt_exit(body, handlers, exit, given.escapes, given.caught)
  }

  unfold meaning.attempt(body, handlers, state, given.context, given.handling)
  block(body, state, given)
  done = meaning.block(body, state, given.context, given.handling)
  if done.outcome is :failed(:threw(error))
      and meaning.handler_for(handlers, error.kind) is some(index) {
    handler(handlers[index], error, done.state, Given {
      ..given,
      handling: error,
      caught: [error.kind],
    })

    prove every exit: Exit {
      if possible.block_exit(handlers[index].body, exit, given.escapes, [error.kind]) {
        possible.handler_exit(body, handlers, index, exit, given.escapes, given.caught)
      }
    }
  }
}

pub proof fn handler(code: Handler, error: Error, state: State, given: Given) {
  require given.is_true(), given.handling == error
  decreases (given.context.calls_left, 1 + block_size(code.body), 0)
  claim if exit_of(meaning.handle(code, error, state, given.context).outcome) is some(exit) {
    possible.block_exit(code.body, exit, given.escapes, given.caught)
  }

  variables = meaning.bound(code.bindings, error.fields, state.variables)
  block(code.body, State { variables, world: state.world }, given)
}

pub proof fn expression(code: Expression, state: State, context: Context, escapes: Escapes) {
  require is_complete(context.program, escapes)
  decreases (context.calls_left, size(code), 0)
  claim if meaning.evaluate(code, state, context).answer is :failed(:threw(error)) {
    possible.throws(code, error.kind, escapes)
  }

  match code {
    :unary(_, inner) | :ok(some(inner)) | :err(inner) => expression(inner, state, context, escapes)
    :binary(_, left, right) => {
      expression(left, state, context, escapes)
      expression(
        right,
        state.in_world(meaning.evaluate(left, state, context).world),
        context,
        escapes,
      )
    }
    :call(name, arguments) => {
      expressions(arguments, state, context, escapes)
      found = meaning.evaluate_all(arguments, state, context)
      call(name, found.values, found.world, context, escapes)
    }
    else => {}
  }
}

proof fn expressions(code: [Expression], state: State, context: Context, escapes: Escapes) {
  require is_complete(context.program, escapes)
  decreases (context.calls_left, list_size(code), 0)
  claim if meaning.evaluate_all(code, state, context).failure is some(:threw(error)) {
    possible.any_throws(code, error.kind, escapes)
  }

  if code.last() is some(last) {
    earlier = code[..code.size - 1]
    expressions(earlier, state, context, escapes)
    expression(
      last,
      state.in_world(meaning.evaluate_all(earlier, state, context).world),
      context,
      escapes,
    )
  }
}
