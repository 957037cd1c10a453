// Defines what it means for new code to do what the original does. The claims of lowering.stet and
// its parts use these words, and this module's parts have the lemmas. None of it runs.
//
// Each definition is about every start from which the two versions could run, and supposes that the
// functions they call agree. simulation/programs.stet shows that they do.
part simulation/cleanups
part simulation/exits
part simulation/expressions
part simulation/functions
part simulation/programs
part simulation/statements
part simulation/tries
part simulation/unchanged

import ./detours { Catcher, Detour, Way }
import ./flow { Escapes, Exits }
import ./inference
import ./meaning { Context, Done, Evaluated, Listed, Outcome, State, Variables, World, is_made_up }
import ./plain
import ./possible
import ./predicted
import ./syntax { Action, BinaryOperator, Expression, Handler, Kinds, Program, Statement }
import ./values { Error, Value }

// The two versions of a program.
pub spec data Setting { original: Program, converted: Program, escapes: Escapes, calls_left: Int }

spec fn Setting.before(self) -> Context {
  Context { program: @original, dialect: :original, calls_left: @calls_left }
}

spec fn Setting.after(self) -> Context {
  Context { program: @converted, dialect: :engine, calls_left: @calls_left }
}

spec data Call { arguments: [Value], world: World }

spec fn Setting.is_sound(self) -> Bool {
  inference.is_complete(@original, @escapes)
    and identical(@original.kinds, @converted.kinds)
    and @calls_agree()
}

spec fn Setting.calls_agree(self) -> Bool {
  opaque
  every name: Text {
    every call: Call { @agrees_on(name, call) }
  }
}

spec fn Setting.agrees_on(self, name: Text, call: Call) -> Bool {
  answers_alike(
    meaning.call(name, call.arguments, call.world, @before()),
    meaning.call(name, call.arguments, call.world, @after()),
    possible.can_fail(@escapes, name),
  )
}

// A call has the same effects, and if its function can fail, its value or error comes in a result.
spec fn answers_alike(wanted: Evaluated, got: Evaluated, can_fail: Bool) -> Bool {
  match wanted.answer {
    :failed(:invalid) => true
    :failed(:stopped(_)) => got == wanted
    :failed(:threw(error)) => not can_fail or got == wanted.world.gives(:value(:err(error)))
    :value(value) => got == wanted.world.gives(:value(if can_fail { :ok(value) } else { value }))
  }
}

// What surrounds a piece of code. `handling` is the variable that holds the error which the nearest
// enclosing handler caught, and `caught` has the kinds that this can be. A `return` takes the
// detour `on_return`, and a `break` or a `continue` takes `on_jump`.
pub spec data Site {
  kinds: Kinds,
  escapes: Escapes,
  returns_result: Bool,
  catcher: Catcher?,
  handling: Catcher?,
  caught: [Text],
  on_return: Detour?,
  on_jump: Detour?,
}

spec fn Site.detour(self, outcome: Outcome) -> Detour? {
  match outcome {
    :returned(_) => @on_return
    :broke | :continued => @on_jump
    else => none
  }
}

// What the rewriting of a function has used up so far: the names of the variables that it has made
// up, and the numbers up to `tries`, which are in labels.
pub spec data Used { variables: SpecSet<Text>, tries: Int }

pub spec fn Used.at_start() -> Used { Used { variables: SpecSet<Text>(), tries: 0 } }

pub spec fn Used.is_within(self, later: Used) -> Bool {
  later.variables.has_all(@variables) and @tries <= later.tries
}

pub spec fn Used.has(self, name: Text) -> Bool { @variables.has(name) }

// The name wasn't in use at `before`, and no later name will clash with it.
pub spec fn is_new(name: Text, before: Used, after: Used) -> Bool {
  is_made_up(name) and not before.has(name) and after.has(name)
}

pub spec fn label_number(label: Text) -> Int {
  opaque
  number_after("try", label)
}

// The detour is that of an earlier `try`.
pub spec fn is_open(detour: Detour?, used: Used) -> Bool {
  if detour is some(one) {
    one.has_own_names() and 0 < label_number(one.catcher.label) <= used.tries
  }
}

spec fn number_after(prefix: [u8], name: [u8]) -> Int {
  if prefix.is_prefix_of(name) { parsed_int(name[prefix.size..]) else 0 } else { 0 }
}

// How far the rewriting of one block has got.
pub spec data Mark { code: [Statement], used: Used }

pub spec fn Mark.follows(self, earlier: Mark) -> Bool {
  earlier.code.is_prefix_of(@code) and earlier.used.is_within(@used)
}

pub spec fn line(action: Action) -> [Statement] { [Statement { at: 0, action }] }

// The states of the two versions, as a piece of code starts.
spec data Start { setting: Setting, original: State, converted: State, handling: Error? }

spec fn Start.fits(self, site: Site, used: Used) -> Bool {
  @setting.is_sound()
    and identical(@setting.escapes, site.escapes)
    and identical(@setting.original.kinds, site.kinds)
    and are_alike(@original, @converted)
    and (if site.catcher is some(catcher) { is_made_up(catcher.variable) })
    and is_open(site.on_return, used)
    and is_open(site.on_jump, used)
    and if @handling is some(error) {
      site.caught.has(error.kind)
        and site.handling is some(handling)
        and is_made_up(handling.variable)
        and used.has(handling.variable)
        and @converted.variables.get(handling.variable) == Value.error(error)
    }
}

spec fn Start.at(self, original: State, converted: State) -> Start {
  Start { ..self, original, converted }
}

spec fn Start.given(self, site: Site) -> predicted.Given {
  predicted.Given {
    context: @setting.before(),
    handling: @handling,
    escapes: site.escapes,
    caught: site.caught,
  }
}

spec fn are_alike(original: State, converted: State) -> Bool {
  original.world == converted.world and agree(original.variables, converted.variables)
}

// All of the script's own variables are the same.
spec fn agree(original: Variables, converted: Variables) -> Bool {
  every name: Text {
    if not is_made_up(name) { original.get(name) == converted.get(name) }
  }
}

// The variables that were made up earlier are left alone, apart from a catcher's.
spec fn keeps(before: Variables, after: Variables, used: Used, catcher: Catcher?) -> Bool {
  every name: Text {
    if is_made_up(name) and used.has(name) and not (catcher is some(one) and one.variable == name) {
      after.get(name) == before.get(name)
    }
  }
}

// New code, which started with `variables`, ended in the way that stands for the original's ending.
spec fn ends_alike(wanted: Done, got: Done, variables: Variables, site: Site, used: Used) -> Bool {
  if site.detour(wanted.outcome) is some(detour) {
    return takes_detour(wanted, got, variables, detour, used)
  }

  wanted.outcome is :failed(:invalid)
    or (got.state.world == wanted.state.world and match (wanted.outcome, site.catcher) {
      (:next | :broke | :continued, _) => got.outcome == wanted.outcome
        and agree(wanted.state.variables, got.state.variables)
        and keeps(variables, got.state.variables, used, none)
      (:returned(value), _) =>
        got.outcome == :returned(if site.returns_result { :ok(value) } else { value })
      (:failed(:threw(error)), none) => got.outcome == :returned(:err(error))
      (:failed(:threw(error)), some(catcher)) => got.outcome
          == :left(meaning.Label { name: catcher.label })
        and got.state.variables.get(catcher.variable) == Value.error(error)
        and agree(wanted.state.variables, got.state.variables)
        and keeps(variables, got.state.variables, used, catcher)
      (:failed(_), _) => got.outcome == wanted.outcome
      (:left(_), _) => false
    })
}

// The same, for a `return`, a `break` or a `continue` that has a cleanup in its way.
spec fn takes_detour(
  wanted: Done,
  got: Done,
  variables: Variables,
  detour: Detour,
  used: Used,
) -> Bool {
  flag = match wanted.outcome {
    :broke => detour.broke
    :continued => detour.continued
    else => detour.returned
  }

  got.outcome == :left(meaning.Label { name: detour.catcher.label })
    and are_alike(wanted.state, got.state)
    and has_flag(got.state.variables, flag, true)
    and (if wanted.outcome is :returned(value) { carries(detour, value, got.state.variables) })
    and every name: Text {
      if is_made_up(name) and used.has(name) and flag != name and detour.value != name {
        got.state.variables.get(name) == variables.get(name)
      }
    }
}

spec fn has_flag(variables: Variables, flag: Text?, truth: Bool) -> Bool {
  if flag is some(name) { variables.get(name) == Value.bool(truth) }
}

spec fn carries(detour: Detour, value: Value, variables: Variables) -> Bool {
  if detour.value is some(name) { variables.get(name) == value } else { value is :unit }
}

// Runs the code that `after` adds to `before`.
spec fn run(before: [Statement], after: [Statement], state: State, setting: Setting) -> Done {
  opaque

  claim if before.size == after.size { identical(result, state.ends(:next)) }
  claim if before.size == 0 {
    identical(result, meaning.block(after, state, setting.after(), none))
  }

  if before.size > after.size { return state.ends(:next) }
  meaning.block(after[before.size..], state, setting.after(), none)
}

// What `code` has added since the mark does what the statements do.
pub spec fn lowers(statements: [Statement], site: Site, from: Mark, code: [Statement]) -> Bool {
  opaque

  claim if result { from.code.is_prefix_of(code) }

  from.code.is_prefix_of(code)
    and every start: Start { lowers_at(statements, site, from, code, start) }
}

spec fn lowers_at(
  statements: [Statement],
  site: Site,
  from: Mark,
  code: [Statement],
  start: Start,
) -> Bool {
  wanted = meaning.block(statements, start.original, start.setting.before(), start.handling)
  adds_alike(wanted, site, from, code, start)
}

spec fn adds_alike(wanted: Done, site: Site, from: Mark, code: [Statement], start: Start) -> Bool {
  got = run(from.code, code, start.converted, start.setting)
  if start.fits(site, from.used) {
    ends_alike(wanted, got, start.converted.variables, site, from.used)
  }
}

// The same, where `code` is a whole block.
pub spec fn lowers_block(
  statements: [Statement],
  code: [Statement],
  site: Site,
  used: Used,
) -> Bool {
  lowers(statements, site, Mark { code: [], used }, code)
}

// The same, for one statement.
pub spec fn lowers_action(action: Action, site: Site, from: Mark, code: [Statement]) -> Bool {
  opaque

  claim if result { from.code.is_prefix_of(code) }

  from.code.is_prefix_of(code)
    and every start: Start { lowers_action_at(action, site, from, code, start) }
}

spec fn lowers_action_at(
  action: Action,
  site: Site,
  from: Mark,
  code: [Statement],
  start: Start,
) -> Bool {
  wanted = meaning.perform(action, start.original, start.setting.before(), start.handling)
  adds_alike(wanted, site, from, code, start)
}

// The code that's added between the marks, and then the remainder, do what the expression does.
pub spec fn computes(
  expression: Expression,
  remainder: Expression,
  site: Site,
  from: Mark,
  to: Mark,
) -> Bool {
  opaque

  claim if result { to.follows(from) }

  to.follows(from)
    and every start: Start { computes_at(expression, remainder, site, from, to, start) }
}

spec fn computes_at(
  expression: Expression,
  remainder: Expression,
  site: Site,
  from: Mark,
  to: Mark,
  start: Start,
) -> Bool {
  wanted = meaning.evaluate(expression, start.original, start.setting.before())
  got = run(from.code, to.code, start.converted, start.setting)
  if not start.fits(site, from.used) or wanted.answer is :failed(:invalid) { return true }
  if got.outcome is not :next {
    return wanted.answer is :failed(failure)
      and fails_alike(wanted.world, failure, got, start, site, from.used)
  }

  changes_nothing(start, got.state, from.used)
    and wanted.answer is not :failed(:threw(_))
    and meaning.evaluate(remainder, got.state, start.setting.after()) == wanted
    and is_safe(remainder, to.used)
}

// The same, for a list of expressions.
pub spec fn computes_all(
  expressions: [Expression],
  remainders: [Expression],
  site: Site,
  from: Mark,
  to: Mark,
) -> Bool {
  opaque

  claim if result { to.follows(from) }

  to.follows(from) and every start: Start {
    computes_all_at(expressions, remainders, site, from, to, start)
  }
}

spec fn computes_all_at(
  expressions: [Expression],
  remainders: [Expression],
  site: Site,
  from: Mark,
  to: Mark,
  start: Start,
) -> Bool {
  wanted = meaning.evaluate_all(expressions, start.original, start.setting.before())
  got = run(from.code, to.code, start.converted, start.setting)
  if not start.fits(site, from.used) or wanted.failure is some(:invalid) { return true }
  if got.outcome is not :next {
    return wanted.failure is some(failure)
      and fails_alike(wanted.world, failure, got, start, site, from.used)
  }

  changes_nothing(start, got.state, from.used)
    and wanted.failure is not some(:threw(_))
    and meaning.evaluate_all(remainders, got.state, start.setting.after()) == wanted
    and if are_settled(remainders) { are_safe(remainders, to.used) }
}

spec fn fails_alike(
  world: World,
  failure: meaning.Failure,
  got: Done,
  start: Start,
  site: Site,
  used: Used,
) -> Bool {
  ends_alike(
    start.original.in_world(world).ends(:failed(failure)),
    got,
    start.converted.variables,
    site,
    used,
  )
}

spec fn changes_nothing(start: Start, state: State, used: Used) -> Bool {
  agree(start.original.variables, state.variables)
    and keeps(start.converted.variables, state.variables, used, none)
}

// It has no effects, so it doesn't matter when it's evaluated.
pub spec fn is_settled(expression: Expression) -> Bool {
  expression is :int(_) | :bool(_) | :text(_) | :variable(_) | :inspect(_, _)
}

pub spec fn are_settled(expressions: [Expression]) -> Bool {
  every index in 0..expressions.size { is_settled(expressions[index]) }
}

// If it's a variable, or a part of one, then the code for later operands won't change that.
spec fn is_safe(expression: Expression, used: Used) -> Bool {
  if expression is :variable(name) | :inspect(name, _) { not is_made_up(name) or used.has(name) }
}

spec fn are_safe(expressions: [Expression], used: Used) -> Bool {
  every index in 0..expressions.size { is_safe(expressions[index], used) }
}

// The code that sends an error value to where a `throw` would have gone.
pub spec fn raising(error: Expression, catcher: Catcher?) -> [Statement] {
  one = catcher else return line(:return_value(:err(error)))
  line(:assign(one.variable, error)) + line(:leave(one.label))
}

proof fn run_in_turn(
  first: [Statement],
  second: [Statement],
  third: [Statement],
  state: State,
  setting: Setting,
) {
  require first.is_prefix_of(second), second.is_prefix_of(third)

  spec done = run(first, second, state, setting)
  claim identical(
    run(first, third, state, setting),
    if done.outcome is :next { run(second, third, done.state, setting) } else { done },
  )

  // All that's added is one block, which can be cut where the second piece starts.
  meaning.block_splits(third[first.size..], second.size - first.size, state, setting.after(), none)
}

proof fn run_one_more(
  first: [Statement],
  second: [Statement],
  action: Action,
  state: State,
  setting: Setting,
) {
  require first.is_prefix_of(second)

  spec done = run(first, second, state, setting)
  claim identical(
    run(first, second + line(action), state, setting),
    if done.outcome is :next {
      meaning.perform(action, done.state, setting.after(), none)
    } else {
      done
    },
  )
}

proof fn run_raising(
  code: [Statement],
  error: Expression,
  catcher: Catcher?,
  state: State,
  setting: Setting,
) {
  spec found = meaning.evaluate(error, state, setting.after())
  spec got = run(code, code + raising(error, catcher), state, setting)
  claim if found.answer is :failed(failure) {
    identical(got, state.in_world(found.world).ends(:failed(failure)))
  }

  claim if found.answer is :value(:error(thrown)) {
    identical(got, match catcher {
      some(one) => state.in_world(found.world)
        .set(one.variable, :error(thrown))
        .ends(:left(meaning.Label { name: one.label }))
      none => state.in_world(found.world).ends(:returned(:err(thrown)))
    })
  }

  if catcher is some(one) {
    stored = code + line(:assign(one.variable, error))
    run_one_more(code, code, :assign(one.variable, error), state, setting)
    run_one_more(code, stored, :leave(one.label), state, setting)
    prove code + raising(error, catcher) == stored + line(:leave(one.label))
  }
}
