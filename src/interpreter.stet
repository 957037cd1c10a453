// Runs a script. Its exceptions are failures with an `Error`. The claims add up to two: that a run
// does what meaning.stet says, and that a call only throws what the inference listed for it.
import ./meaning
import ./output { Output }
import ./possible
import ./script { Script }
import ./syntax { Builtin, Expression, Handler, Inspection, Statement }
import ./values { Error, Fault, Value }

// Conversion adds and removes no calls, so an endless recursion stops both versions at one point.
const max_calls = 5000

// This many blocks and expressions, one inside another, fit on the interpreter's own stack.
const max_levels = 50_000

// `:out_of_stack` says nothing about the script, only that the interpreter couldn't follow it.
pub type Ending = finished | uncaught(Error) | stopped(Fault) | out_of_stack

pub data Run { output: Output, ending: Ending }

// It says nothing about a run that's abandoned, or one that a valid script can't make.
pub spec fn Run.follows(self, wanted: meaning.Evaluated) -> Bool {
  @ending is :out_of_stack
    or wanted.answer is :failed(:invalid)
    or (@output.prints() == wanted.world.output and match wanted.answer {
      :failed(:threw(error)) => @ending == :uncaught(error)
      :failed(:stopped(fault)) => @ending == :stopped(fault)
      else => @ending is :finished
    })
}

// A step is a call of one of the script's functions, or the start of a turn of a loop.
pub fn run(script: Script, max_steps: Size) -> Run {
  claim result.follows(meaning.run(script.program, script.dialect, max_steps))

  var machine = Machine { script, steps_left: max_steps }
  ending = machine.run_main()
  Run { output: machine.output, ending }
}

type Machine { script: read Script, steps_left: Size, output: Output = Output() }

// The variables of one call. The checker keeps a name from being used outside its scope.
type Variables = Map<Text, Value>

// What surrounds the code that's running. `handling` is what the nearest enclosing handler caught.
data Context { calls: Size = 0, levels: Size = 0, handling: read Error? = none }

spec fn Context.caught(self) -> [Text] {
  if @handling is some(error) { [error.kind] } else { [] }
}

type OutOfStack {}

fn Context.deeper(self) -> Context {
  if @levels == max_levels { fail OutOfStack {} }
  Context { ..self, levels: @levels + 1 }
}

type Outcome = next | broke | continued | left(label: Text) | returned(Value)

spec fn Outcome.exit(self) -> possible.Exit {
  match self {
    :next => :jump(:next)
    :broke => :jump(:broke)
    :continued => :jump(:continued)
    :left(label) => :jump(:left(label))
    :returned(_) => :jump(:returned)
  }
}

// The spec functions from here to `run_main` put the machine in the terms of meaning.stet.

spec fn Outcome.meant(self) -> meaning.Outcome {
  match self {
    :next => :next
    :broke => :broke
    :continued => :continued
    :left(label) => :left(meaning.Label { name: label })
    :returned(value) => :returned(value)
  }
}

spec fn Context.meant(self, script: Script) -> meaning.Context {
  meaning.Context {
    program: script.program,
    dialect: script.dialect,
    calls_left: max_calls - @calls,
  }
}

spec fn Context.error(self) -> Error? {
  if @handling is some(error) { error } else { none }
}

spec fn Machine.world(self) -> meaning.World {
  meaning.World { output: @output.prints(), steps_left: @steps_left }
}

spec fn Machine.state(self, variables: Variables) -> meaning.State {
  meaning.State { variables: SpecMap.of(variables), world: @world() }
}

spec fn Machine.gave(self, wanted: meaning.Evaluated, answer: meaning.Answer) -> Bool {
  wanted.answer is :failed(:invalid) or wanted == @world().gives(answer)
}

spec fn Machine.listed(
  self,
  wanted: meaning.Listed,
  found: [Value],
  failure: meaning.Failure?,
) -> Bool {
  wanted.failure is some(:invalid)
    or wanted == meaning.Listed { world: @world(), values: found, failure }
}

spec fn Machine.did(
  self,
  wanted: meaning.Done,
  variables: Variables,
  outcome: meaning.Outcome,
) -> Bool {
  wanted.outcome is :failed(:invalid) or identical(wanted, @state(variables).ends(outcome))
}

fn Machine.run_main(edit self) -> Ending {
  value = @call("main", [], Context {}) catch failure {
    return match failure {
      Error(error) => :uncaught(error)
      Fault(fault) => :stopped(fault)
      OutOfStack(_) => :out_of_stack
    }
  }

  if value is :err(error) { :uncaught(error) } else { :finished }
}

fn Machine.step(edit self) {
  if @steps_left == 0 { fail Fault.out_of_steps }
  @steps_left -= 1
}

fn Machine.call(edit self, name: Text, take arguments: List<Value>, caller: Context) -> Value {
  claim identical(@script, old @script)
  spec wanted = meaning.call(name, old arguments, (old self).world(), caller.meant(old @script))
  claim if succeeds { @gave(wanted, :value(result)) }
  claim if fails Error(error) { @gave(wanted, :failed(:threw(error))) }
  claim if fails Fault(fault) { @gave(wanted, :failed(:stopped(fault))) }

  claim if fails Error { kind, .. } { possible.is_listed(@script.escapes, name, kind) }

  function = @script.program.functions.get(name) else return @builtin(name, arguments)
  @step()
  if caller.calls >= max_calls { fail Fault.too_many_calls }

  var variables = Variables()
  spec given = arguments
  for index, argument in take arguments {
    invariant identical(
      SpecMap.of(variables),
      meaning.parameters(function.parameters, given[..index]),
    )

    variables[function.parameters[index].name] = argument
  }

  context = Context { calls: caller.calls + 1, levels: caller.levels }
  outcome = @block(function.body, edit variables, context)
  if outcome is :returned(value) { value } else { :unit }
}

fn Machine.builtin(edit self, name: Text, arguments: [Value]) -> Value {
  claim identical(@script, old @script)
  spec wanted = meaning.builtin(name, arguments, (old self).world())
  claim if succeeds { @gave(wanted, :value(result)) }
  claim if fails Fault(fault) { @gave(wanted, :failed(:stopped(fault))) }

  function = Builtin.from_name(name) else panic("the checker found this function")
  if function is not :print { return values.builtin(function, arguments) }
  @output.print(arguments)
  :unit
}

fn Machine.block(
  edit self,
  statements: [Statement],
  edit variables: Variables,
  outer: Context,
) -> Outcome {
  claim identical(@script, old @script)
  spec wanted = meaning.block(
    statements,
    (old self).state(old variables),
    outer.meant(old @script),
    outer.error(),
  )
  claim if succeeds { @did(wanted, variables, result.meant()) }
  claim if fails Error(error) { @did(wanted, variables, :failed(:threw(error))) }
  claim if fails Fault(fault) { @did(wanted, variables, :failed(:stopped(fault))) }

  claim if succeeds {
    possible.block_exit(statements, result.exit(), @script.escapes, outer.caught())
  }

  claim if fails Error { kind, .. } {
    possible.block_exit(statements, :error(kind), @script.escapes, outer.caught())
  }

  context = outer.deeper()
  spec start = @state(variables)
  for index, statement in statements {
    invariant @did(
      meaning.block(statements[..index], start, outer.meant(@script), outer.error()),
      variables,
      :next,
    )

    proof meaning.block_splits(statements, index + 1, start, outer.meant(@script), outer.error())
    outcome = @statement(statement, edit variables, context)
    if outcome is not :next { return outcome }
  }

  :next
}

fn Machine.statement(
  edit self,
  statement: Statement,
  edit variables: Variables,
  context: Context,
) -> Outcome {
  claim identical(@script, old @script)
  spec wanted = meaning.perform(
    statement.action,
    (old self).state(old variables),
    context.meant(old @script),
    context.error(),
  )
  claim if succeeds { @did(wanted, variables, result.meant()) }
  claim if fails Error(error) { @did(wanted, variables, :failed(:threw(error))) }
  claim if fails Fault(fault) { @did(wanted, variables, :failed(:stopped(fault))) }

  claim if succeeds {
    possible.statement_exit(statement, result.exit(), @script.escapes, context.caught())
  }

  claim if fails Error { kind, .. } {
    possible.statement_exit(statement, :error(kind), @script.escapes, context.caught())
  }

  match statement.action {
    :comment(_) => :next
    :define(variable, expression) | :assign(variable, expression) => {
      value = @evaluate(expression, variables, context)
      variables[variable] = value
      :next
    }
    :evaluate(call) => {
      _ = @evaluate(call, variables, context)
      :next
    }
    :branch(condition, then, otherwise) => {
      is_true = @evaluate(condition, variables, context).as_bool()
      @block(if is_true { then } else { otherwise }, edit variables, context)
    }
    :repeat(condition, body) => @repeat(condition, body, edit variables, context)
    :break_loop => :broke
    :continue_loop => :continued
    :return_value(none) => :returned(:unit)
    :return_value(some(expression)) => :returned(@evaluate(expression, variables, context))
    :throw(kind, arguments) => fail Error {
      kind,
      fields: @evaluate_all(arguments, variables, context),
    }
    :rethrow => fail (context.handling else panic("the checker found a handler around this"))
    :attempt(body, handlers) => @attempt(body, handlers, edit variables, context)
    :protect(body, cleanup) => @protect(body, cleanup, edit variables, context)
    :declare_error(variable) => {
      variables[variable] = :unit  // An earlier turn of a loop may have left an error here.
      :next
    }
    :block(label, body) => {
      outcome = @block(body, edit variables, context)
      if outcome is :left(target) and label == target { :next } else { outcome }
    }
    :leave(label) => :left(label)
  }
}

fn Machine.repeat(
  edit self,
  condition: Expression,
  body: [Statement],
  edit variables: Variables,
  context: Context,
) -> Outcome {
  claim identical(@script, old @script)
  spec wanted = meaning.repeat(
    condition,
    body,
    (old self).state(old variables),
    context.meant(old @script),
    context.error(),
  )
  claim if succeeds { @did(wanted, variables, result.meant()) }
  claim if fails Error(error) { @did(wanted, variables, :failed(:threw(error))) }
  claim if fails Fault(fault) { @did(wanted, variables, :failed(:stopped(fault))) }

  claim if succeeds {
    possible.loop_exit(condition, body, result.exit(), @script.escapes, context.caught())
  }

  claim if fails Error { kind, .. } {
    possible.loop_exit(condition, body, :error(kind), @script.escapes, context.caught())
  }

  loop {
    invariant wanted.outcome is :failed(:invalid)
      or identical(
        wanted,
        meaning.repeat(condition, body, @state(variables), context.meant(@script), context.error()),
      )

    @step()
    if not @evaluate(condition, variables, context).as_bool() { return :next }
    outcome = @block(body, edit variables, context)
    if outcome is :broke { return :next }
    if outcome is not :next | :continued { return outcome }
  }
}

fn Machine.attempt(
  edit self,
  body: [Statement],
  handlers: [Handler],
  edit variables: Variables,
  context: Context,
) -> Outcome {
  claim identical(@script, old @script)
  spec wanted = meaning.attempt(
    body,
    handlers,
    (old self).state(old variables),
    context.meant(old @script),
    context.error(),
  )
  claim if succeeds { @did(wanted, variables, result.meant()) }
  claim if fails Error(error) { @did(wanted, variables, :failed(:threw(error))) }
  claim if fails Fault(fault) { @did(wanted, variables, :failed(:stopped(fault))) }

  claim if succeeds {
    possible.attempt_exit(body, handlers, result.exit(), @script.escapes, context.caught())
  }

  claim if fails Error { kind, .. } {
    possible.attempt_exit(body, handlers, :error(kind), @script.escapes, context.caught())
  }

  @block(body, edit variables, context) catch Error(error) {
    index = handlers.find_where(handler => handler.kind is none or handler.kind == error.kind)
      else fail error
    prove every exit: possible.Exit {
      if possible.block_exit(handlers[index].body, exit, @script.escapes, [error.kind]) {
        possible.handler_exit(body, handlers, index, exit, @script.escapes, context.caught())
      }
    }

    bind(handlers[index].bindings, error.fields, edit variables)
    @block(handlers[index].body, edit variables, Context { ..context, handling: error })
  }
}

// A fault isn't caught here, so it stops the run with no cleanup.
fn Machine.protect(
  edit self,
  body: [Statement],
  cleanup: [Statement],
  edit variables: Variables,
  context: Context,
) -> Outcome {
  claim identical(@script, old @script)
  spec wanted = meaning.protect(
    body,
    cleanup,
    (old self).state(old variables),
    context.meant(old @script),
    context.error(),
  )
  claim if succeeds { @did(wanted, variables, result.meant()) }
  claim if fails Error(error) { @did(wanted, variables, :failed(:threw(error))) }
  claim if fails Fault(fault) { @did(wanted, variables, :failed(:stopped(fault))) }

  claim if succeeds {
    possible.protect_exit(body, cleanup, result.exit(), @script.escapes, context.caught())
  }

  claim if fails Error { kind, .. } {
    possible.protect_exit(body, cleanup, :error(kind), @script.escapes, context.caught())
  }

  waiting = @block(body, edit variables, context) catch Error(error) {
    @clean_up(cleanup, edit variables, context)
    fail error
  }

  @clean_up(cleanup, edit variables, context)
  waiting
}

inline fn Machine.clean_up(
  edit self,
  cleanup: [Statement],
  edit variables: Variables,
  context: Context,
) {
  outcome = @block(cleanup, edit variables, context)
  if outcome is not :next { panic("the checker found no jump out of this cleanup") }
}

fn bind(names: [Text], fields: [Value], edit variables: Variables) {
  spec before = SpecMap.of(old variables)
  claim identical(SpecMap.of(variables), meaning.bound(names, fields, before))

  for index, name in names {
    invariant identical(SpecMap.of(variables), meaning.bound(names[..index], fields, before))

    variables[name] = fields[index]
    proof unfold meaning.bound(names[..index + 1], fields, before)
  }
}

fn Machine.evaluate(
  edit self,
  expression: Expression,
  variables: Variables,
  outer: Context,
) -> Value {
  claim identical(@script, old @script)
  spec wanted = meaning.evaluate(expression, (old self).state(variables), outer.meant(old @script))
  claim if succeeds { @gave(wanted, :value(result)) }
  claim if fails Error(error) { @gave(wanted, :failed(:threw(error))) }
  claim if fails Fault(fault) { @gave(wanted, :failed(:stopped(fault))) }

  claim if fails Error { kind, .. } { possible.throws(expression, kind, @script.escapes) }

  context = outer.deeper()
  match expression {
    :int(number) => :int(number)
    :bool(truth) => :bool(truth)
    :text(text) => :text(text)
    :variable(name) => variables[name]
    :unary(operator, inner) => values.unary(operator, @evaluate(inner, variables, context))
    :binary(operator, left, right) => {
      first = @evaluate(left, variables, context)
      if (operator, first) is (:either, :bool(true)) | (:both, :bool(false)) { return first }
      values.binary(operator, first, @evaluate(right, variables, context))
    }
    :call(function, arguments) =>
      @call(function, @evaluate_all(arguments, variables, context), context)
    :new_error(kind, arguments) =>
      :error(Error { kind, fields: @evaluate_all(arguments, variables, context) })
    :ok(none) => :ok(:unit)
    :ok(some(value)) => :ok(@evaluate(value, variables, context))
    :err(error) => :err(@evaluate(error, variables, context).as_error())
    :inspect(variable, inspection) => @inspect(variables[variable], inspection)
  }
}

fn Machine.inspect(self, value: Value, inspection: Inspection) -> Value {
  claim if meaning.inspect(value, inspection, @script.program.kinds) is :value(wanted) {
    result == wanted
  }

  match (value, inspection) {
    (_, :is_err) => :bool(value is :err(_))
    (:ok(inner), :value) => inner
    (:err(error), :error) => :error(error)
    (:error(error), :is_kind(kind)) => :bool(error.kind == kind)
    (:error(error), :field(kind, name)) if error.kind == kind => {
      index = @script.program.kinds[kind].find_where(field => field.name == name)
      error.fields[index else panic("the checker found this field")]
    }
    else => panic("converted code only takes apart what it knows to be there")
  }
}

fn Machine.evaluate_all(
  edit self,
  expressions: [Expression],
  variables: Variables,
  context: Context,
) -> List<Value> {
  claim identical(@script, old @script)
  spec wanted =
    meaning.evaluate_all(expressions, (old self).state(variables), context.meant(old @script))
  claim if succeeds { @listed(wanted, result, none) }
  claim if fails Error(error) { @listed(wanted, [], some(:threw(error))) }
  claim if fails Fault(fault) { @listed(wanted, [], some(:stopped(fault))) }

  claim if fails Error { kind, .. } { possible.any_throws(expressions, kind, @script.escapes) }

  var results = List<Value>()
  spec start = @state(variables)
  for index, expression in expressions {
    invariant @listed(
      meaning.evaluate_all(expressions[..index], start, context.meant(@script)),
      results,
      none,
    )

    proof meaning.list_stops(expressions, index + 1, start, context.meant(@script))
    results.push(@evaluate(expression, variables, context))
  }

  results
}
