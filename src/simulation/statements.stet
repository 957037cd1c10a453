// The lemmas for rewriting a statement, apart from a `try`.
part of simulation

proof fn use_lowers(
  statements: [Statement],
  site: Site,
  from: Mark,
  code: [Statement],
  start: Start,
) {
  require lowers(statements, site, from, code)
  claim lowers_at(statements, site, from, code, start)
}

// If the first piece of code goes on, the second starts as well as the first did.
proof fn goes_on(
  start: Start,
  original: State,
  converted: State,
  site: Site,
  used: Used,
  later: Used,
) {
  require start.fits(site, used), used.is_within(later)
  require original.world == converted.world, agree(original.variables, converted.variables)
  require keeps(start.converted.variables, converted.variables, used, none)
  claim start.at(original, converted).fits(site, later)
  claim every wanted: Done {
    every got: Done {
      if ends_alike(wanted, got, converted.variables, site, later) {
        ends_alike(wanted, got, start.converted.variables, site, used)
      }
    }
  }
}

pub proof fn no_statements(site: Site, from: Mark) { claim lowers([], site, from, from.code) }

pub proof fn next_statement(
  statements: [Statement],
  index: Int,
  site: Site,
  from: Mark,
  middle: Mark,
  code: [Statement],
) {
  require 0 <= index < statements.size, from.used.is_within(middle.used)
  require lowers(statements[..index], site, from, middle.code)
  require lowers_action(statements[index].action, site, middle, code)
  claim lowers(statements[..index + 1], site, from, code)

  prove every start: Start { lowers_at(statements[..index + 1], site, from, code, start) } by {
    wanted =
      meaning.block(statements[..index], start.original, start.setting.before(), start.handling)
    got = run(from.code, middle.code, start.converted, start.setting)
    run_in_turn(from.code, middle.code, code, start.converted, start.setting)
    if wanted.outcome is :next {
      goes_on(start, wanted.state, got.state, site, from.used, middle.used)
    }
  }
}

// What follows a statement that can't finish is left out.
pub proof fn dead_end(
  statements: [Statement],
  index: Int,
  site: Site,
  from: Mark,
  code: [Statement],
) {
  require 0 <= index < statements.size, lowers(statements[..index + 1], site, from, code)
  require not possible.statement_exit(statements[index], :jump(:next), site.escapes, site.caught)
  claim lowers(statements, site, from, code)

  prove every start: Start { lowers_at(statements, site, from, code, start) } by {
    meaning.block_splits(
      statements,
      index + 1,
      start.original,
      start.setting.before(),
      start.handling,
    )
    predicted.block(statements[..index + 1], start.original, start.given(site))
  }
}

pub proof fn kept_action(action: Action, site: Site, from: Mark) {
  require action is :comment(_)

  spec code = from.code + line(action)
  claim lowers_action(action, site, from, code)
}

// The statement that does with the remainder what `action` does with its expression.
spec fn finishing(action: Action, value: Expression, remainder: Expression) -> Action? {
  match action {
    :define(variable, given) if given == value => :define(variable, remainder)
    :assign(variable, given) if given == value => :assign(variable, remainder)
    :evaluate(given) if given == value and remainder is :call(_, _) => :evaluate(remainder)
    else => none
  }
}

pub proof fn simple(
  action: Action,
  value: Expression,
  remainder: Expression,
  site: Site,
  from: Mark,
  middle: Mark,
) {
  require computes(value, remainder, site, from, middle),
    finishing(action, value, remainder) is not none

  spec last = finishing(action, value, remainder) else never
  spec code = middle.code + line(last)
  claim lowers_action(action, site, from, code)

  prove every start: Start { lowers_action_at(action, site, from, code, start) } by {
    run_one_more(from.code, middle.code, last, start.converted, start.setting)
  }
}

// The call has been made, and its value isn't wanted.
pub proof fn dropped_value(
  call: Expression,
  remainder: Expression,
  site: Site,
  from: Mark,
  to: Mark,
) {
  require computes(call, remainder, site, from, to),
    call is not :call(_, _) or is_settled(remainder)
  claim lowers_action(:evaluate(call), site, from, to.code)
}

// The callee's result is returned with no test.
pub proof fn tail_call(
  name: Text,
  arguments: [Expression],
  remainders: [Expression],
  site: Site,
  from: Mark,
  middle: Mark,
) {
  require computes_all(arguments, remainders, site, from, middle),
    possible.can_fail(site.escapes, name)
  require site.returns_result, site.catcher is none, site.on_return is none

  spec action = Action.return_value(:call(name, arguments))
  spec last = Action.return_value(:call(name, remainders))
  spec code = middle.code + line(last)
  claim lowers_action(action, site, from, code)

  prove every start: Start { lowers_action_at(action, site, from, code, start) } by {
    found = meaning.evaluate_all(arguments, start.original, start.setting.before())
    calls_alike(name, found.values, found.world, start.setting)
    run_one_more(from.code, middle.code, last, start.converted, start.setting)
  }
}

pub proof fn throw(
  kind: Text,
  arguments: [Expression],
  remainders: [Expression],
  site: Site,
  from: Mark,
  middle: Mark,
) {
  require computes_all(arguments, remainders, site, from, middle)

  spec action = Action.throw(kind, arguments)
  spec error = Expression.new_error(kind, remainders)
  spec code = middle.code + raising(error, site.catcher)
  claim lowers_action(action, site, from, code)

  prove every start: Start { lowers_action_at(action, site, from, code, start) } by {
    ready = run(from.code, middle.code, start.converted, start.setting).state
    run_in_turn(from.code, middle.code, code, start.converted, start.setting)
    run_raising(middle.code, error, site.catcher, ready, start.setting)
  }
}

pub proof fn rethrow(variable: Text, site: Site, from: Mark) {
  require site.handling is some(handling) and handling.variable == variable

  spec code = from.code + raising(:variable(variable), site.catcher)
  claim lowers_action(:rethrow, site, from, code)

  prove every start: Start { lowers_action_at(:rethrow, site, from, code, start) } by {
    run_raising(from.code, :variable(variable), site.catcher, start.converted, start.setting)
    unfold meaning.perform(:rethrow, start.original, start.setting.before(), start.handling)
  }

  unfold lowers_action(:rethrow, site, from, code)
}

pub proof fn branch(
  condition: Expression,
  then: [Statement],
  otherwise: [Statement],
  tested: Expression,
  new_then: [Statement],
  new_otherwise: [Statement],
  site: Site,
  from: Mark,
  middle: Mark,
  later: Used,
) {
  require computes(condition, tested, site, from, middle), middle.used.is_within(later)
  require lowers_block(then, new_then, site, middle.used),
    lowers_block(otherwise, new_otherwise, site, later)

  spec action = Action.branch(condition, then, otherwise)
  spec last = Action.branch(tested, new_then, new_otherwise)
  spec code = middle.code + line(last)
  claim lowers_action(action, site, from, code)

  prove every start: Start { lowers_action_at(action, site, from, code, start) } by {
    world = meaning.evaluate(condition, start.original, start.setting.before()).world
    ready = run(from.code, middle.code, start.converted, start.setting)
    run_one_more(from.code, middle.code, last, start.converted, start.setting)
    if ready.outcome is :next
        and meaning.evaluate(condition, start.original, start.setting.before()).answer
          is :value(_) {
      inner_block(
        then,
        new_then,
        site,
        from.used,
        middle.used,
        start,
        start.original.in_world(world),
        ready.state.in_world(world),
      )
      inner_block(
        otherwise,
        new_otherwise,
        site,
        from.used,
        later,
        start,
        start.original.in_world(world),
        ready.state.in_world(world),
      )
    }
  }
}

// Runs a block that the code has got to since `start`, with the two versions still in step.
proof fn inner_block(
  statements: [Statement],
  code: [Statement],
  site: Site,
  used: Used,
  later: Used,
  start: Start,
  original: State,
  converted: State,
) {
  require lowers_block(statements, code, site, later), start.fits(site, used), used.is_within(later)
  require are_alike(original, converted),
    keeps(start.converted.variables, converted.variables, used, none)
  claim ends_alike(
    meaning.block(statements, original, start.setting.before(), start.handling),
    meaning.block(code, converted, start.setting.after(), none),
    start.converted.variables,
    site,
    used,
  )

  goes_on(start, original, converted, site, used, later)
}

// The new code is the single statement `last`, and each start shows that it does the same.
proof fn one_for_one(action: Action, last: Action, site: Site, from: Mark) {
  require every start: Start { performs_alike(action, last, site, from.used, start) }

  spec code = from.code + line(last)
  claim lowers_action(action, site, from, code)
}

spec fn performs_alike(action: Action, last: Action, site: Site, used: Used, start: Start) -> Bool {
  if start.fits(site, used) {
    ends_alike(
      meaning.perform(action, start.original, start.setting.before(), start.handling),
      meaning.perform(last, start.converted, start.setting.after(), none),
      start.converted.variables,
      site,
      used,
    )
  }
}

// No `break` or `continue` gets out of a loop, so a cleanup around the loop isn't in their way.
pub proof fn whole_loop(
  condition: Expression,
  body: [Statement],
  site: Site,
  from: Mark,
  code: [Statement],
) {
  require body.size <= Size.max_items()

  spec action = Action.repeat(condition, body)
  spec inside = Site { ..site, on_jump: none }

  require lowers_action(action, inside, from, code)

  claim lowers_action(action, site, from, code)
}

// The loop's condition can't fail, so it stays where it is.
pub proof fn plain_loop(
  condition: Expression,
  body: [Statement],
  code: [Statement],
  site: Site,
  from: Mark,
) {
  require site.on_jump is none
  require plain.expression(condition, site.escapes), lowers_block(body, code, site, from.used)

  spec action = Action.repeat(condition, body)
  spec last = Action.repeat(condition, code)
  claim lowers_action(action, site, from, from.code + line(last))

  prove every start: Start { performs_alike(action, last, site, from.used, start) } by {
    plain_turns(condition, body, code, site, from.used, start)
  }
}

proof fn plain_turns(
  condition: Expression,
  body: [Statement],
  code: [Statement],
  site: Site,
  used: Used,
  start: Start,
) {
  require site.on_jump is none
  require plain.expression(condition, site.escapes),
    lowers_block(body, code, site, used),
    start.fits(site, used)
  decreases start.original.world.steps_left

  spec before = start.setting.before()
  spec after = start.setting.after()
  claim ends_alike(
    meaning.repeat(condition, body, start.original, before, start.handling),
    meaning.repeat(condition, code, start.converted, after, none),
    start.converted.variables,
    site,
    used,
  )

  if start.original.world.steps_left > 0 {
    stepped = start.original.world.stepped()
    same_value(
      condition,
      start.original.in_world(stepped),
      start.converted.in_world(stepped),
      start.setting,
    )
    world = meaning.evaluate(condition, start.original.in_world(stepped), before).world
    inner_block(
      body,
      code,
      site,
      used,
      used,
      start,
      start.original.in_world(world),
      start.converted.in_world(world),
    )
    wanted = meaning.block(body, start.original.in_world(world), before, start.handling)
    got = meaning.block(code, start.converted.in_world(world), after, none)
    if wanted.outcome is :next | :continued {
      plain_turns(condition, body, code, site, used, start.at(wanted.state, got.state))
    }
  }
}

spec fn break_unless(tested: Expression) -> Action {
  :branch(:unary(:invert, tested), line(:break_loop), [])
}

// Each turn has the condition's code up to `middle`, then a test that breaks, and then the body.
pub spec fn tests_first(
  condition: Expression,
  body: [Statement],
  tested: Expression,
  middle: Mark,
  code: [Statement],
  site: Site,
  used: Used,
) -> Bool {
  computes(condition, tested, site, Mark { code: [], used }, middle)
    and lowers(body, site, Mark { ..middle, code: middle.code + line(break_unless(tested)) }, code)
}

pub proof fn tested_loop(
  condition: Expression,
  body: [Statement],
  tested: Expression,
  middle: Mark,
  code: [Statement],
  site: Site,
  from: Mark,
) {
  require site.on_jump is none
  require tests_first(condition, body, tested, middle, code, site, from.used)

  spec action = Action.repeat(condition, body)
  spec last = Action.repeat(:bool(true), code)
  claim lowers_action(action, site, from, from.code + line(last))

  prove every start: Start { performs_alike(action, last, site, from.used, start) } by {
    tested_turns(condition, body, tested, middle, code, site, from.used, start)
  }

  one_for_one(action, last, site, from)
}

// One turn of the original loop, in which a condition that's false counts as a `break`.
spec fn turn_of(condition: Expression, body: [Statement], start: Start) -> Done {
  found = meaning.evaluate(condition, start.original, start.setting.before())
  state = start.original.in_world(found.world)
  match found.answer {
    :value(:bool(true)) => meaning.block(body, state, start.setting.before(), start.handling)
    :value(:bool(false)) => state.ends(:broke)
    :value(_) => state.ends(:failed(:invalid))
    :failed(failure) => state.ends(:failed(failure))
  }
}

proof fn tested_turn(
  condition: Expression,
  body: [Statement],
  tested: Expression,
  middle: Mark,
  code: [Statement],
  site: Site,
  used: Used,
  start: Start,
) {
  require site.on_jump is none
  require tests_first(condition, body, tested, middle, code, site, used), start.fits(site, used)
  claim ends_alike(
    turn_of(condition, body, start),
    run([], code, start.converted, start.setting),
    start.converted.variables,
    site,
    used,
  )

  heading = middle.code + line(break_unless(tested))
  found = meaning.evaluate(condition, start.original, start.setting.before())
  ready = run([], middle.code, start.converted, start.setting)
  (original, converted) = (start.original.in_world(found.world), ready.state.in_world(found.world))
  use_computes(condition, tested, site, Mark { code: [], used }, middle, start)
  run_one_more([], middle.code, break_unless(tested), start.converted, start.setting)
  run_in_turn([], heading, code, start.converted, start.setting)
  run_if(:unary(:invert, tested), line(:break_loop), ready.state, start.setting)
  run_one_more([], [], :break_loop, converted, start.setting)
  if ready.outcome is :next and found.answer is :value(:bool(true)) {
    goes_on(start, original, converted, site, used, middle.used)
  }
}

proof fn tested_turns(
  condition: Expression,
  body: [Statement],
  tested: Expression,
  middle: Mark,
  code: [Statement],
  site: Site,
  used: Used,
  start: Start,
) {
  require site.on_jump is none
  require tests_first(condition, body, tested, middle, code, site, used), start.fits(site, used)
  decreases start.original.world.steps_left

  spec before = start.setting.before()
  spec after = start.setting.after()
  claim ends_alike(
    meaning.repeat(condition, body, start.original, before, start.handling),
    meaning.repeat(:bool(true), code, start.converted, after, none),
    start.converted.variables,
    site,
    used,
  )

  unfold meaning.repeat(condition, body, start.original, before, start.handling)
  unfold meaning.repeat(:bool(true), code, start.converted, after, none)
  if start.original.world.steps_left > 0 {
    world = start.original.world.stepped()
    stepped = start.at(start.original.in_world(world), start.converted.in_world(world))
    tested_turn(condition, body, tested, middle, code, site, used, stepped)
    wanted = turn_of(condition, body, stepped)
    got = run([], code, stepped.converted, start.setting)
    if wanted.outcome is :next | :continued {
      tested_turns(
        condition,
        body,
        tested,
        middle,
        code,
        site,
        used,
        start.at(wanted.state, got.state),
      )
    }
  }
}
