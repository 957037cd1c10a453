// Code that has nothing to do with errors does the same in both dialects.
part of simulation

proof fn calls_alike(name: Text, arguments: [Value], world: World, setting: Setting) {
  require setting.is_sound()
  claim setting.agrees_on(name, Call { arguments, world })
  claim if meaning.call(name, arguments, world, setting.before()).answer is :failed(:threw(_)) {
    possible.can_fail(setting.escapes, name)
  }

  unfold setting.calls_agree()
  predicted.call(name, arguments, world, setting.before(), setting.escapes)
}

proof fn same_value(expression: Expression, original: State, converted: State, setting: Setting) {
  require setting.is_sound(),
    are_alike(original, converted),
    plain.expression(expression, setting.escapes)
  decreases meaning.size(expression)

  spec wanted = meaning.evaluate(expression, original, setting.before())
  claim wanted.answer is :failed(:invalid)
    or meaning.evaluate(expression, converted, setting.after()) == wanted
  claim wanted.answer is not :failed(:threw(_))

  predicted.expression(expression, original, setting.before(), setting.escapes)
  unfold meaning.evaluate(expression, original, setting.before())
  unfold meaning.evaluate(expression, converted, setting.after())
  match expression {
    :unary(_, inner) => same_value(inner, original, converted, setting)
    :binary(_, left, right) => {
      same_value(left, original, converted, setting)
      world = meaning.evaluate(left, original, setting.before()).world
      same_value(right, original.in_world(world), converted.in_world(world), setting)
    }
    :call(name, arguments) => {
      same_values(arguments, original, converted, setting)
      found = meaning.evaluate_all(arguments, original, setting.before())
      calls_alike(name, found.values, found.world, setting)
    }
    else => {}
  }
}

proof fn same_values(
  expressions: [Expression],
  original: State,
  converted: State,
  setting: Setting,
) {
  require setting.is_sound(),
    are_alike(original, converted),
    plain.expressions(expressions, setting.escapes)
  decreases meaning.list_size(expressions)

  spec wanted = meaning.evaluate_all(expressions, original, setting.before())
  claim wanted.failure is some(:invalid)
    or meaning.evaluate_all(expressions, converted, setting.after()) == wanted
  claim wanted.failure is not some(:threw(_))

  unfold meaning.evaluate_all(expressions, original, setting.before())
  unfold meaning.evaluate_all(expressions, converted, setting.after())
  if expressions.last() is some(last) {
    earlier = expressions[..expressions.size - 1]
    same_values(earlier, original, converted, setting)
    world = meaning.evaluate_all(earlier, original, setting.before()).world
    same_value(last, original.in_world(world), converted.in_world(world), setting)
  }
}
