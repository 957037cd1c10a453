// Code that has nothing to do with errors does the same in both dialects.
part of simulation

proof fn calls_alike(name: Text, arguments: [Value], world: World, setting: Setting) {
  require setting.is_sound()
  claim setting.agrees_on(name, Call { arguments, world })
  claim if meaning.call(name, arguments, world, setting.before()).answer is :failed(:threw(_)) {
    possible.can_fail(setting.escapes, name)
  }

  predicted.call(name, arguments, world, setting.before(), setting.escapes)
}

proof fn same_value(expression: Expression, original: State, converted: State, setting: Setting) {
  require setting.is_sound(),
    are_alike(original, converted),
    plain.expression(expression, setting.escapes)
  decreases meaning.size(expression)

  spec wanted = meaning.evaluate(expression, original, setting.before())
  claim wanted.answer is :failed(:invalid)
    or meaning.evaluate(expression, converted, setting.after()) == wanted
  claim wanted.answer is not :failed(:threw(_))

  match expression {
    :unary(_, inner) => same_value(inner, original, converted, setting)
    :binary(_, left, right) => {
      same_value(left, original, converted, setting)
      world = meaning.evaluate(left, original, setting.before()).world
      same_value(right, original.in_world(world), converted.in_world(world), setting)
    }
    :call(name, arguments) => {
      same_values(arguments, original, converted, setting)
      found = meaning.evaluate_all(arguments, original, setting.before())
      calls_alike(name, found.values, found.world, setting)
    }
    else => {}
  }
}

proof fn same_values(
  expressions: [Expression],
  original: State,
  converted: State,
  setting: Setting,
) {
  require setting.is_sound(),
    are_alike(original, converted),
    plain.expressions(expressions, setting.escapes)
  decreases meaning.list_size(expressions)

  spec wanted = meaning.evaluate_all(expressions, original, setting.before())
  claim wanted.failure is some(:invalid)
    or meaning.evaluate_all(expressions, converted, setting.after()) == wanted
  claim wanted.failure is not some(:threw(_))

  if expressions.last() is some(last) {
    earlier = expressions[..expressions.size - 1]
    same_values(earlier, original, converted, setting)
    world = meaning.evaluate_all(earlier, original, setting.before()).world
    same_value(last, original.in_world(world), converted.in_world(world), setting)
  }
}

// So a function that's left alone stands in for itself.
pub proof fn kept_body(body: [Statement], site: Site) {
  require plain.block(body, site.escapes), not site.returns_result
  claim replaces_body(body, body, site)

  prove every start: Start { replaces_body_at(body, body, site, start) } by {
    same_block(body, start.original, start.converted, start.setting)
  }
}

spec fn are_same(wanted: Done, got: Done) -> Bool {
  wanted.outcome is :failed(:invalid)
    or (got.outcome == wanted.outcome and are_alike(wanted.state, got.state))
}

proof fn same_block(statements: [Statement], original: State, converted: State, setting: Setting) {
  require setting.is_sound(),
    are_alike(original, converted),
    plain.block(statements, setting.escapes)
  decreases (meaning.block_size(statements), 0)
  claim are_same(
    meaning.block(statements, original, setting.before(), none),
    meaning.block(statements, converted, setting.after(), none),
  )

  if statements.last() is some(last) {
    earlier = statements[..statements.size - 1]
    same_block(earlier, original, converted, setting)
    wanted = meaning.block(earlier, original, setting.before(), none)
    got = meaning.block(earlier, converted, setting.after(), none)
    if wanted.outcome is :next { same_statement(last, wanted.state, got.state, setting) }
  }
}

proof fn same_statement(statement: Statement, original: State, converted: State, setting: Setting) {
  require setting.is_sound(),
    are_alike(original, converted),
    plain.statement(statement, setting.escapes)
  decreases (meaning.action_size(statement.action), 0)
  claim are_same(
    meaning.perform(statement.action, original, setting.before(), none),
    meaning.perform(statement.action, converted, setting.after(), none),
  )

  match statement.action {
    :define(_, value) | :assign(_, value) | :evaluate(value) | :return_value(some(value)) =>
      same_value(value, original, converted, setting)
    :branch(condition, then, otherwise) => {
      same_value(condition, original, converted, setting)
      world = meaning.evaluate(condition, original, setting.before()).world
      same_block(then, original.in_world(world), converted.in_world(world), setting)
      same_block(otherwise, original.in_world(world), converted.in_world(world), setting)
    }
    :repeat(condition, body) => same_loop(condition, body, original, converted, setting)
    else => {}
  }
}

proof fn same_loop(
  condition: Expression,
  body: [Statement],
  original: State,
  converted: State,
  setting: Setting,
) {
  require setting.is_sound(), are_alike(original, converted)
  require plain.expression(condition, setting.escapes), plain.block(body, setting.escapes)
  decreases (1 + meaning.size(condition) + meaning.block_size(body), original.world.steps_left)
  claim are_same(
    meaning.repeat(condition, body, original, setting.before(), none),
    meaning.repeat(condition, body, converted, setting.after(), none),
  )

  if original.world.steps_left > 0 {
    stepped = original.world.stepped()
    same_value(condition, original.in_world(stepped), converted.in_world(stepped), setting)
    world = meaning.evaluate(condition, original.in_world(stepped), setting.before()).world
    same_block(body, original.in_world(world), converted.in_world(world), setting)
    wanted = meaning.block(body, original.in_world(world), setting.before(), none)
    got = meaning.block(body, converted.in_world(world), setting.after(), none)
    if wanted.outcome is :next | :continued {
      same_loop(condition, body, wanted.state, got.state, setting)
    }
  }
}
