// Defines, for the proofs, what a program does when it runs, in either dialect. This is what the
// conversion is proved to keep.
//
// A run has a limit on its steps, which can be any number, so a script that never ends is covered
// as far as you like. A run is `:invalid` if it gets to something that the parser or the checker
// should have refused, such as a wrong type, or a statement from the other dialect.
import ./possible
import ./syntax {
  Action, BinaryOperator, Builtin, Dialect, Expression, Handler, Inspection, Kinds, Parameter,
  Program, Statement, UnaryOperator,
}
import ./values { Error, Fault, Value }

// All that can be seen of a run from outside.
pub spec data World { output: [[u8]], steps_left: Int }

pub type Variables = SpecMap<Text, Value>

pub spec data State { variables: Variables, world: World }

// `calls_left` is the number of calls that may yet be in progress at once.
pub spec data Context { program: Program, dialect: Dialect, calls_left: Int }

// As an ordinary record, this keeps its text within the limits of real code.
pub data Label { name: Text }

pub spec type Failure = threw(Error) | stopped(Fault) | invalid
pub spec type Answer = value(Value) | failed(Failure)

pub spec type Outcome = next | broke | continued | left(Label) | returned(Value) | failed(Failure)

// What became of an expression, of a list of them, and of a statement.
pub spec data Evaluated { world: World, answer: Answer }
pub spec data Listed { world: World, values: [Value], failure: Failure? }
pub spec data Done { state: State, outcome: Outcome }

// Only the conversion can use such a name.
pub spec fn is_made_up(name: Text) -> Bool { name.size > 0 and name[0] == '_' }

pub spec fn Context.allows(self, name: Text) -> Bool { @dialect is :engine or not is_made_up(name) }

pub spec fn State.set(self, name: Text, value: Value) -> State {
  State { variables: @variables.with_entry(name, value), world: @world }
}

pub spec fn State.in_world(self, world: World) -> State { State { variables: @variables, world } }

pub spec fn World.gives(self, answer: Answer) -> Evaluated { Evaluated { world: self, answer } }

pub spec fn State.ends(self, outcome: Outcome) -> Done { Done { state: self, outcome } }

pub spec fn World.stepped(self) -> World { World { output: @output, steps_left: @steps_left - 1 } }

// The limit on calls in progress, from NOTES.md.
pub const max_calls = 5000

// The limit on all that a run prints, from README.md.
pub const max_output_length = 100_000_000

// Each `print` counts as its characters and one more.
pub spec fn output_length(output: [[u8]]) -> Int { output.sum(line => line.char_count() + 1) }

pub spec fn run(program: Program, dialect: Dialect, max_steps: Int) -> Evaluated {
  world = World { output: [], steps_left: max_steps }
  found = call("main", [], world, Context { program, dialect, calls_left: max_calls })
  found.world.gives(match (dialect, found.answer) {
    (_, :value(:unit) | :failed(_)) => found.answer
    (:engine, :value(:ok(:unit))) => :value(:unit)
    (:engine, :value(:err(error))) => :failed(:threw(error))
    else => :failed(:invalid)
  })
}

// Both print the same things in the same order, and end the same way, after as many steps.
pub spec fn runs_alike(original: Program, converted: Program, max_steps: Int) -> Bool {
  wanted = run(original, :original, max_steps)
  wanted.answer is :failed(:invalid) or run(converted, :engine, max_steps) == wanted
}

pub spec fn call(name: Text, arguments: [Value], world: World, context: Context) -> Evaluated {
  opaque

  decreases (context.calls_left, 0, 0)
  claim result.world.steps_left <= world.steps_left

  function = context.program.functions.get(name) else return builtin(name, arguments, world)
  if arguments.size != function.parameters.size { return world.gives(:failed(:invalid)) }
  if world.steps_left <= 0 { return world.gives(:failed(:stopped(:out_of_steps))) }
  if context.calls_left <= 0 {
    return world.stepped().gives(:failed(:stopped(:too_many_calls)))
  }

  start = State { variables: parameters(function.parameters, arguments), world: world.stepped() }
  block(function.body, start, context.inside_call(), none).as_call()
}

// What a call gives, if this is how its function's body ended.
pub spec fn Done.as_call(self) -> Evaluated {
  @state.world.gives(match @outcome {
    :next => :value(:unit)
    :returned(value) => :value(value)
    :failed(failure) => :failed(failure)
    :broke | :continued | :left(_) => :failed(:invalid)
  })
}

pub spec fn Context.inside_call(self) -> Context {
  Context { program: @program, dialect: @dialect, calls_left: @calls_left - 1 }
}

pub spec fn parameters(declared: [Parameter], arguments: [Value]) -> Variables {
  last = arguments.size - 1
  if not (0 <= last < declared.size) { return SpecMap() }
  parameters(declared, arguments[..last]).with_entry(declared[last].name, arguments[last])
}

// `handling` is the error that the nearest enclosing handler caught.
pub spec fn block(
  statements: [Statement],
  state: State,
  context: Context,
  handling: Error?,
) -> Done {
  opaque

  decreases (context.calls_left, block_size(statements), 0)
  claim result.state.world.steps_left <= state.world.steps_left

  last = statements.last() else return state.ends(:next)
  before = block(statements[..statements.size - 1], state, context, handling)
  if before.outcome is :next {
    perform(last.action, before.state, context, handling)
  } else {
    before
  }
}

pub spec fn perform(action: Action, state: State, context: Context, handling: Error?) -> Done {
  opaque

  decreases (context.calls_left, action_size(action), 0)
  claim result.state.world.steps_left <= state.world.steps_left

  if not has_action(context, action) { return state.ends(:failed(:invalid)) }
  match action {
    :comment(_) => state.ends(:next)
    :define(variable, expression) | :assign(variable, expression) => {
      found = evaluate(expression, state, context)
      match found.answer {
        :value(value) => state.in_world(found.world).set(variable, value).ends(:next)
        :failed(failure) => state.in_world(found.world).ends(:failed(failure))
      }
    }
    :evaluate(expression) => {
      found = evaluate(expression, state, context)
      state.in_world(found.world)
        .ends(if found.answer is :failed(failure) { :failed(failure) } else { :next })
    }
    :branch(condition, then, otherwise) => {
      found = evaluate(condition, state, context)
      match found.answer {
        :value(:bool(true)) => block(then, state.in_world(found.world), context, handling)
        :value(:bool(false)) => block(otherwise, state.in_world(found.world), context, handling)
        :value(_) => state.in_world(found.world).ends(:failed(:invalid))
        :failed(failure) => state.in_world(found.world).ends(:failed(failure))
      }
    }
    :repeat(condition, body) => repeat(condition, body, state, context, handling)
    :break_loop => state.ends(:broke)
    :continue_loop => state.ends(:continued)
    :return_value(none) => state.ends(:returned(:unit))
    :return_value(some(expression)) => {
      found = evaluate(expression, state, context)
      state.in_world(found.world).ends(match found.answer {
        :value(value) => :returned(value)
        :failed(failure) => :failed(failure)
      })
    }
    :throw(kind, arguments) => {
      found = evaluate_all(arguments, state, context)
      state.in_world(found.world).ends(
        :failed(
          found.failure
            else if new_error(kind, found.values) is some(error) { :threw(error) } else { :invalid }
        )
      )
    }
    :rethrow => state.ends(:failed(if handling is some(error) { :threw(error) } else { :invalid }))
    :attempt(body, handlers) => attempt(body, handlers, state, context, handling)
    :protect(body, cleanup) => protect(body, cleanup, state, context, handling)
    :declare_error(variable) => state.set(variable, :unit).ends(:next)
    :block(label, body) => {
      done = block(body, state, context, handling)
      if done.outcome is :left(target) and label == target.name {
        done.state.ends(:next)
      } else {
        done
      }
    }
    :leave(label) => state.ends(:left(Label { name: label }))
  }
}

pub spec fn has_action(context: Context, action: Action) -> Bool {
  match action {
    :throw(_, _) | :rethrow | :attempt(_, _) | :protect(_, _) => context.dialect is :original
    :declare_error(_) | :block(_, _) | :leave(_) => context.dialect is :engine
    :define(variable, _) | :assign(variable, _) => context.allows(variable)
    :evaluate(expression) => expression is :call(_, _)
    else => true
  }
}

pub spec fn repeat(
  condition: Expression,
  body: [Statement],
  state: State,
  context: Context,
  handling: Error?,
) -> Done {
  opaque

  decreases (context.calls_left, 1 + size(condition) + block_size(body), state.world.steps_left)
  claim result.state.world.steps_left <= state.world.steps_left
  claim result.outcome is not :broke | :continued

  if state.world.steps_left <= 0 { return state.ends(:failed(:stopped(:out_of_steps))) }
  found = evaluate(condition, state.in_world(state.world.stepped()), context)
  tested = state.in_world(found.world)
  match found.answer {
    :value(:bool(true)) => {
      turn = block(body, tested, context, handling)
      match turn.outcome {
        :next | :continued => repeat(condition, body, turn.state, context, handling)
        :broke => turn.state.ends(:next)
        else => turn
      }
    }
    :value(:bool(false)) => tested.ends(:next)
    :value(_) => tested.ends(:failed(:invalid))
    :failed(failure) => tested.ends(:failed(failure))
  }
}

pub spec fn attempt(
  body: [Statement],
  handlers: [Handler],
  state: State,
  context: Context,
  handling: Error?,
) -> Done {
  opaque

  decreases (context.calls_left, block_size(body) + handlers_size(handlers), 0)
  claim result.state.world.steps_left <= state.world.steps_left

  done = block(body, state, context, handling)
  :failed(:threw(error)) = done.outcome else return done
  index = handler_for(handlers, error.kind) else return done
  handle(handlers[index], error, done.state, context)
}

// The cleanup runs once, however the body is left, unless the run is over. If it reaches its end,
// the body's outcome goes on as it was, and otherwise the cleanup's takes its place.
pub spec fn protect(
  body: [Statement],
  cleanup: [Statement],
  state: State,
  context: Context,
  handling: Error?,
) -> Done {
  opaque

  decreases (context.calls_left, block_size(body) + block_size(cleanup), 0)
  claim result.state.world.steps_left <= state.world.steps_left

  done = block(body, state, context, handling)
  if done.outcome is :failed(:stopped(_) | :invalid) { return done }
  cleaned = block(cleanup, done.state, context, handling)
  if cleaned.outcome is :next { cleaned.state.ends(done.outcome) } else { cleaned }
}

// An error goes to the first handler that catches it.
pub spec fn handler_for(handlers: [Handler], kind: Text) -> Int? {
  opaque

  claim every index in 0..handlers.size {
    (result == index) == possible.goes_to(handlers, index, kind)
  }

  claim if result is some(index) {
    possible.goes_to(handlers, index, kind)
  } else {
    not possible.is_caught(handlers, :error(kind))
  }

  handlers.find_where(handler => handler.kind is none or handler.kind == kind)
}

pub spec fn handle(handler: Handler, error: Error, state: State, context: Context) -> Done {
  opaque

  decreases (context.calls_left, 1 + block_size(handler.body), 0)
  claim result.state.world.steps_left <= state.world.steps_left

  if not can_bind(handler, error, context) { return state.ends(:failed(:invalid)) }
  variables = bound(handler.bindings, error.fields, state.variables)
  block(handler.body, State { variables, world: state.world }, context, error)
}

// Each name stands for a field that the error has, and that no earlier field's name hides.
pub spec fn can_bind(handler: Handler, error: Error, context: Context) -> Bool {
  every index in 0..handler.bindings.size {
    handler.kind is not none
      and context.allows(handler.bindings[index])
      and index < error.fields.size
      and context.program.kinds.get(error.kind) is some(fields)
      and index < fields.size
      and field_index(context.program.kinds, error.kind, fields[index].name) == index
  }
}

pub spec fn field_index(kinds: Kinds, kind: Text, name: Text) -> Int? {
  opaque

  claim if result is some(index) { index >= 0 }

  fields = kinds.get(kind) else return none
  fields.find_where(field => field.name == name)
}

pub spec fn bound(names: [Text], fields: [Value], variables: Variables) -> Variables {
  last = names.size - 1
  if not (0 <= last < fields.size) { return variables }
  bound(names[..last], fields, variables).with_entry(names[last], fields[last])
}

pub spec fn evaluate(expression: Expression, state: State, context: Context) -> Evaluated {
  opaque

  decreases (context.calls_left, size(expression), 0)
  claim result.world.steps_left <= state.world.steps_left

  world = state.world
  if not has_expression(context, expression) { return world.gives(:failed(:invalid)) }
  match expression {
    :int(number) => world.gives(:value(:int(number)))
    :bool(truth) => world.gives(:value(:bool(truth)))
    :text(text) => world.gives(:value(:text(text)))
    :variable(name) => world.gives(
      if state.variables.get(name) is some(value) { :value(value) } else { :failed(:invalid) }
    )
    :unary(operator, inner) => {
      found = evaluate(inner, state, context)
      if found.answer is :value(value) { found.world.gives(unary(operator, value)) } else { found }
    }
    :binary(operator, left, right) => {
      first = evaluate(left, state, context)
      :value(left_value) = first.answer else return first
      if operator is :either | :both {
        :bool(truth) = left_value else return first.world.gives(:failed(:invalid))
        if truth == (operator is :either) { return first }
      }

      second = evaluate(right, state.in_world(first.world), context)
      :value(right_value) = second.answer else return second
      second.world.gives(binary(operator, left_value, right_value))
    }
    :call(function, arguments) => {
      found = evaluate_all(arguments, state, context)
      if found.failure is some(failure) { return found.world.gives(:failed(failure)) }
      call(function, found.values, found.world, context)
    }
    :new_error(kind, arguments) => {
      found = evaluate_all(arguments, state, context)
      if found.failure is some(failure) { return found.world.gives(:failed(failure)) }
      found.world.gives(
        if new_error(kind, found.values) is some(error) {
          :value(:error(error))
        } else {
          :failed(:invalid)
        }
      )
    }
    :ok(none) => world.gives(:value(:ok(:unit)))
    :ok(some(inner)) => {
      found = evaluate(inner, state, context)
      if found.answer is :value(value) { found.world.gives(:value(:ok(value))) } else { found }
    }
    :err(inner) => {
      found = evaluate(inner, state, context)
      match found.answer {
        :value(:error(error)) => found.world.gives(:value(:err(error)))
        :value(_) => found.world.gives(:failed(:invalid))
        :failed(_) => found
      }
    }
    :inspect(name, inspection) => world.gives(
      if state.variables.get(name) is some(value) {
        inspect(value, inspection, context.program.kinds)
      } else {
        :failed(:invalid)
      }
    )
  }
}

pub spec fn has_expression(context: Context, expression: Expression) -> Bool {
  match expression {
    :new_error(_, _) | :ok(_) | :err(_) | :inspect(_, _) => context.dialect is :engine
    :variable(name) => context.allows(name)
    else => true
  }
}

// It goes from left to right, and stops at the first failure.
pub spec fn evaluate_all(expressions: [Expression], state: State, context: Context) -> Listed {
  opaque

  decreases (context.calls_left, list_size(expressions), 0)
  claim result.world.steps_left <= state.world.steps_left

  last = expressions.last() else return Listed { world: state.world, values: [], failure: none }
  before = evaluate_all(expressions[..expressions.size - 1], state, context)
  if before.failure is not none { return before }
  found = evaluate(last, state.in_world(before.world), context)
  match found.answer {
    :value(value) => Listed { world: found.world, values: before.values + [value], failure: none }
    :failed(failure) => Listed { world: found.world, values: [], failure }
  }
}

pub spec fn inspect(value: Value, inspection: Inspection, kinds: Kinds) -> Answer {
  match (value, inspection) {
    (:ok(_), :is_err) => :value(:bool(false))
    (:err(_), :is_err) => :value(:bool(true))
    (:ok(inner), :value) => :value(inner)
    (:err(error), :error) => :value(:error(error))
    (:error(error), :is_kind(kind)) => :value(:bool(error.kind == kind))
    (:error(error), :field(kind, name)) if error.kind == kind => {
      index = field_index(kinds, kind, name) else return :failed(:invalid)
      if index < error.fields.size { :value(error.fields[index]) } else { :failed(:invalid) }
    }
    else => :failed(:invalid)
  }
}

// No list can be longer than this.
const max_list_size = 1 << 48

pub spec fn new_error(kind: Text, fields: [Value]) -> Error? {
  opaque

  claim if result is some(error) { error.kind == kind and error.fields == fields }

  if fields.size <= max_list_size { Error { kind, fields } } else { none }
}

// Arithmetic and the built-in functions are left to the interpreter's own code. Both dialects have
// the same ones, so it only matters here that they don't throw.

pub spec fn unary(operator: UnaryOperator, operand: Value) -> Answer {
  if operator is :invert {
    return if operand is :bool(truth) { :value(:bool(not truth)) } else { :failed(:invalid) }
  }

  if values.unary(operator, operand) returns value { return :value(value) }
  if values.unary(operator, operand) fails fault { return :failed(:stopped(fault)) }
  :failed(:invalid)
}

pub spec fn binary(operator: BinaryOperator, left: Value, right: Value) -> Answer {
  opaque

  claim result is not :failed(:threw(_))
  claim if operator is :either | :both {
    result == if right is :bool(_) { :value(right) } else { :failed(:invalid) }
  }

  if operator is :either | :both {
    return if right is :bool(_) { :value(right) } else { :failed(:invalid) }
  }

  if values.binary(operator, left, right) returns value { return :value(value) }
  if values.binary(operator, left, right) fails fault { return :failed(:stopped(fault)) }
  :failed(:invalid)
}

pub spec fn builtin(name: Text, arguments: [Value], world: World) -> Evaluated {
  opaque

  claim result.answer is not :failed(:threw(_)) and result.world.steps_left == world.steps_left

  if arguments.size > max_list_size { return world.gives(:failed(:invalid)) }
  function = Builtin.from_name(name) else return world.gives(:failed(:invalid))
  if function is :print {
    if values.line(arguments) returns line {
      if output_length(world.output + [line.bytes]) > max_output_length {
        return world.gives(:failed(:stopped(:output_too_long)))
      }

      return World { output: world.output + [line.bytes], steps_left: world.steps_left }.gives(
        :value(:unit)
      )
    }
  } else {
    if values.builtin(function, arguments) returns value { return world.gives(:value(value)) }
    if values.builtin(function, arguments) fails fault {
      return world.gives(:failed(:stopped(fault)))
    }
  }

  world.gives(:failed(:invalid))
}

// A block or a list can be cut anywhere, and its second part is skipped unless the first goes on.

pub proof fn block_splits(
  statements: [Statement],
  at: Int,
  state: State,
  context: Context,
  handling: Error?,
) {
  require 0 <= at <= statements.size
  decreases statements.size

  spec first = block(statements[..at], state, context, handling)
  claim identical(
    block(statements, state, context, handling),
    if first.outcome is :next {
      block(statements[at..], first.state, context, handling)
    } else {
      first
    },
  )

  if at < statements.size {
    block_splits(statements[..statements.size - 1], at, state, context, handling)
  }
}

pub proof fn list_stops(expressions: [Expression], at: Int, state: State, context: Context) {
  require 0 <= at <= expressions.size
  decreases expressions.size

  spec first = evaluate_all(expressions[..at], state, context)
  claim if first.failure is not none { evaluate_all(expressions, state, context) == first }

  if at < expressions.size {
    list_stops(expressions[..expressions.size - 1], at, state, context)
  }
}

// These sizes show that the definitions above end.

pub spec fn size(expression: Expression) -> Int {
  claim result > 0

  match expression {
    :unary(_, inner) | :ok(some(inner)) | :err(inner) => 1 + size(inner)
    :binary(_, left, right) => 1 + size(left) + size(right)
    :call(_, arguments) | :new_error(_, arguments) => 1 + list_size(arguments)
    else => 1
  }
}

pub spec fn list_size(expressions: [Expression]) -> Int {
  claim result > 0

  1 + expressions.sum(expression => size(expression))
}

pub spec fn block_size(statements: [Statement]) -> Int {
  claim result > 0

  1 + statements.sum(statement => action_size(statement.action))
}

pub spec fn action_size(action: Action) -> Int {
  claim result > 0

  match action {
    :define(_, value) | :assign(_, value) | :evaluate(value) | :return_value(some(value)) =>
      1 + size(value)
    :branch(condition, then, otherwise) =>
      1 + size(condition) + block_size(then) + block_size(otherwise)
    :repeat(condition, body) => 2 + size(condition) + block_size(body)
    :throw(_, arguments) => 1 + list_size(arguments)
    :attempt(body, handlers) => 1 + block_size(body) + handlers_size(handlers)
    :protect(body, cleanup) => 1 + block_size(body) + block_size(cleanup)
    :block(_, body) => 1 + block_size(body)
    else => 1
  }
}

pub spec fn handlers_size(handlers: [Handler]) -> Int {
  claim result > 0

  1 + handlers.sum(handler => block_size(handler.body))
}
