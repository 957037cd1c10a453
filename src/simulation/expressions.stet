// The lemmas for rewriting an expression.
part of simulation

// These two pick out what a definition says about one start.

proof fn use_computes(
  expression: Expression,
  remainder: Expression,
  site: Site,
  from: Mark,
  to: Mark,
  start: Start,
) {
  require computes(expression, remainder, site, from, to)
  claim computes_at(expression, remainder, site, from, to, start)
}

proof fn use_computes_all(
  expressions: [Expression],
  remainders: [Expression],
  site: Site,
  from: Mark,
  to: Mark,
  start: Start,
) {
  require computes_all(expressions, remainders, site, from, to)
  claim computes_all_at(expressions, remainders, site, from, to, start)
}

pub proof fn kept_expression(expression: Expression, site: Site, mark: Mark) {
  require plain.expression(expression, site.escapes)
  claim computes(expression, expression, site, mark, mark)

  prove every start: Start { computes_at(expression, expression, site, mark, mark, start) } by {
    same_value(expression, start.original, start.converted, start.setting)
  }
}

pub proof fn kept_operands(expressions: [Expression], site: Site, mark: Mark) {
  require plain.expressions(expressions, site.escapes)
  claim computes_all(expressions, expressions, site, mark, mark)
  decreases expressions.size

  if expressions.last() is some(last) {
    earlier = expressions[..expressions.size - 1]
    kept_operands(earlier, site, mark)
    kept_expression(last, site, mark)
    next_operand(earlier, earlier, last, last, site, mark, mark, mark)
  }
}

// The right operand can't fail, so it stays where it is.
pub proof fn left_operand(
  operator: BinaryOperator,
  left: Expression,
  first: Expression,
  right: Expression,
  site: Site,
  from: Mark,
  to: Mark,
) {
  require computes(left, first, site, from, to), plain.expression(right, site.escapes)

  spec whole = Expression.binary(operator, left, right)
  spec rest = Expression.binary(operator, first, right)
  claim computes(whole, rest, site, from, to)

  prove every start: Start { computes_at(whole, rest, site, from, to, start) } by {
    got = run(from.code, to.code, start.converted, start.setting)
    world = meaning.evaluate(left, start.original, start.setting.before()).world
    if got.outcome is :next {
      same_value(right, start.original.in_world(world), got.state.in_world(world), start.setting)
    }
  }
}

// A remainder is put in a new variable.
pub proof fn stored(
  expression: Expression,
  remainder: Expression,
  name: Text,
  site: Site,
  from: Mark,
  middle: Mark,
  to: Mark,
) {
  require computes(expression, remainder, site, from, middle), is_new(name, middle.used, to.used)
  require to.code == middle.code + line(:define(name, remainder)), middle.used.is_within(to.used)
  claim computes(expression, :variable(name), site, from, to)

  prove every start: Start {
    computes_at(expression, :variable(name), site, from, to, start)
  }
}

// A settled operand has the same value after the code for later ones has run.
proof fn stays_settled(
  operand: Expression,
  before: State,
  after: State,
  used: Used,
  setting: Setting,
) {
  require is_settled(operand)

  spec found = meaning.evaluate(operand, before, setting.after())
  claim found.world == before.world and found.answer is :value(_) | :failed(:invalid)
  claim if is_safe(operand, used)
      and agree(before.variables, after.variables)
      and keeps(before.variables, after.variables, used, none) {
    meaning.evaluate(operand, after, setting.after()) == after.world.gives(found.answer)
  }
}

proof fn stay_settled(
  operands: [Expression],
  before: State,
  after: State,
  used: Used,
  setting: Setting,
) {
  require are_settled(operands)
  decreases operands.size

  spec found = meaning.evaluate_all(operands, before, setting.after())
  claim found.world == before.world and found.failure is none | some(:invalid)
  claim if are_safe(operands, used)
      and agree(before.variables, after.variables)
      and keeps(before.variables, after.variables, used, none) {
    meaning.evaluate_all(operands, after, setting.after()) == Listed { ..found, world: after.world }
  }

  unfold meaning.evaluate_all(operands, before, setting.after())
  if operands.last() is some(last) {
    stay_settled(operands[..operands.size - 1], before, after, used, setting)
  }
}

// The left operand is settled, and then the code for the right one runs.
pub proof fn both_operands(
  operator: BinaryOperator,
  left: Expression,
  first: Expression,
  right: Expression,
  second: Expression,
  site: Site,
  from: Mark,
  middle: Mark,
  to: Mark,
) {
  require operator is not :both | :either, is_settled(first)
  require computes(left, first, site, from, middle), computes(right, second, site, middle, to)

  spec whole = Expression.binary(operator, left, right)
  spec rest = Expression.binary(operator, first, second)
  claim computes(whole, rest, site, from, to)

  prove every start: Start { computes_at(whole, rest, site, from, to, start) } by {
    halfway = run(from.code, middle.code, start.converted, start.setting).state
    end = run(middle.code, to.code, halfway, start.setting).state
    use_computes(
      right,
      second,
      site,
      middle,
      to,
      start.at(start.original.in_world(halfway.world), halfway),
    )
    run_in_turn(from.code, middle.code, to.code, start.converted, start.setting)
    stays_settled(first, halfway, end, middle.used, start.setting)
    unfold meaning.evaluate(whole, start.original, start.setting.before())
  }
}

pub spec fn is_undecided(operator: BinaryOperator, answer: Text) -> Expression {
  if operator is :both { :variable(answer) } else { :unary(:invert, :variable(answer)) }
}

// The left operand's value is in `answer`. The code for the right one is in a block of its own,
// which ends at `inner`, and only runs if that value doesn't decide.
pub proof fn short_circuit(
  operator: BinaryOperator,
  left: Expression,
  answer: Text,
  right: Expression,
  second: Expression,
  site: Site,
  from: Mark,
  middle: Mark,
  inner: Mark,
) {
  require operator is :both | :either, is_new(answer, from.used, middle.used)
  require computes(left, :variable(answer), site, from, middle), inner.code.size < Size.max_items()
  require computes(right, second, site, Mark { ..middle, code: [] }, inner)

  spec whole = Expression.binary(operator, left, right)
  spec test =
    Action.branch(is_undecided(operator, answer), inner.code + line(:assign(answer, second)), [])
  spec to = Mark { ..inner, code: middle.code + line(test) }
  claim computes(whole, :variable(answer), site, from, to)

  prove every start: Start { computes_at(whole, :variable(answer), site, from, to, start) } by {
    after = start.setting.after()
    halfway = run(from.code, middle.code, start.converted, start.setting).state
    use_computes(
      right,
      second,
      site,
      Mark { ..middle, code: [] },
      inner,
      start.at(start.original.in_world(halfway.world), halfway),
    )
    run_one_more(from.code, middle.code, test, start.converted, start.setting)
    run_one_more([], inner.code, :assign(answer, second), halfway, start.setting)
    run_if(
      is_undecided(operator, answer),
      inner.code + line(:assign(answer, second)),
      halfway,
      start.setting,
    )
    unfold meaning.evaluate(whole, start.original, start.setting.before())
    unfold meaning.evaluate(:variable(answer), halfway, after)
  }
}

proof fn run_if(condition: Expression, then: [Statement], state: State, setting: Setting) {
  spec found = meaning.evaluate(condition, state, setting.after())
  spec got = meaning.perform(:branch(condition, then, []), state, setting.after(), none)
  spec tested = state.in_world(found.world)
  claim if found.answer is :failed(failure) { identical(got, tested.ends(:failed(failure))) }
  claim if found.answer is :value(:bool(truth)) {
    identical(got, if truth { run([], then, tested, setting) } else { tested.ends(:next) })
  }
}

// An operand's code can only move ahead of those to its left if they're settled.
pub proof fn next_operand(
  earlier: [Expression],
  remainders: [Expression],
  operand: Expression,
  remainder: Expression,
  site: Site,
  from: Mark,
  middle: Mark,
  to: Mark,
) {
  require computes_all(earlier, remainders, site, from, middle),
    computes(operand, remainder, site, middle, to)
  require are_settled(remainders) or to.code == middle.code

  spec whole = earlier + [operand]
  spec rest = remainders + [remainder]
  claim computes_all(whole, rest, site, from, to)

  prove whole[..whole.size - 1] == earlier and rest[..rest.size - 1] == remainders
  prove every start: Start { computes_all_at(whole, rest, site, from, to, start) } by {
    world = meaning.evaluate_all(earlier, start.original, start.setting.before()).world
    halfway = run(from.code, middle.code, start.converted, start.setting).state
    end = run(middle.code, to.code, halfway, start.setting).state
    use_computes_all(earlier, remainders, site, from, middle, start)
    use_computes(
      operand,
      remainder,
      site,
      middle,
      to,
      start.at(start.original.in_world(world), halfway.in_world(world)),
    )
    run_in_turn(from.code, middle.code, to.code, start.converted, start.setting)
    if are_settled(remainders) {
      stay_settled(remainders, halfway, end, middle.used, start.setting)
    }

    unfold meaning.evaluate_all(whole, start.original, start.setting.before())
    unfold meaning.evaluate_all(rest, end, start.setting.after())
  }

  unfold computes_all(whole, rest, site, from, to)
}

// The function can't fail, though its arguments can.
pub proof fn plain_call(
  name: Text,
  arguments: [Expression],
  remainders: [Expression],
  site: Site,
  from: Mark,
  to: Mark,
) {
  require computes_all(arguments, remainders, site, from, to),
    not possible.can_fail(site.escapes, name)

  spec whole = Expression.call(name, arguments)
  spec rest = Expression.call(name, remainders)
  claim computes(whole, rest, site, from, to)

  prove every start: Start { computes_at(whole, rest, site, from, to, start) } by {
    found = meaning.evaluate_all(arguments, start.original, start.setting.before())
    calls_alike(name, found.values, found.world, start.setting)
  }
}

// The call's result is stored in `outcome`, and tested at once.
pub proof fn tested_call(
  name: Text,
  arguments: [Expression],
  remainders: [Expression],
  outcome: Text,
  site: Site,
  from: Mark,
  middle: Mark,
  used: Used,
) {
  require computes_all(arguments, remainders, site, from, middle),
    possible.can_fail(site.escapes, name)
  require is_new(outcome, middle.used, used), middle.used.is_within(used)

  spec whole = Expression.call(name, arguments)
  spec store = Action.define(outcome, :call(name, remainders))
  spec on_error = raising(:inspect(outcome, :error), site.catcher)
  spec test = Action.branch(:inspect(outcome, :is_err), on_error, [])
  spec to = Mark { code: middle.code + line(store) + line(test), used }
  claim computes(whole, :inspect(outcome, :value), site, from, to)

  prove every start: Start {
    computes_at(whole, :inspect(outcome, :value), site, from, to, start)
  } by {
    after = start.setting.after()
    found = meaning.evaluate_all(arguments, start.original, start.setting.before())
    ready = run(from.code, middle.code, start.converted, start.setting).state
    called = meaning.perform(store, ready, after, none).state
    calls_alike(name, found.values, found.world, start.setting)
    run_one_more(from.code, middle.code, store, start.converted, start.setting)
    run_one_more(from.code, middle.code + line(store), test, start.converted, start.setting)
    run_if(:inspect(outcome, :is_err), on_error, called, start.setting)
    run_raising([], :inspect(outcome, :error), site.catcher, called, start.setting)
  }
}
