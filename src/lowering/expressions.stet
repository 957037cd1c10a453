// Splits an expression so that each call that can fail has a statement of its own, and then a test.
part of lowering

fn Lowering.can_fail(self, expression: Expression) -> Bool {
  claim result == not plain.expression(expression, @escapes)

  survey.of_expression(expression).involves_errors(@escapes)
}

// Adds the part of an expression that ends with its last call that can fail, and returns the
// remainder. That can't fail, but it may print, so it has to be evaluated before any more code
// runs.
fn Lowering.expression(
  edit self,
  expression: Expression,
  scope: Scope,
  edit code: Code,
) -> Expression {
  spec site = (old self).site(scope)
  spec from = (old self).mark(old code)
  claim simulation.computes(expression, result, site, from, @mark(code))
  claim if plain.expression(expression, @escapes) { code.statements == from.code }
  claim if expression is :call(_, _) { result is :call(_, _) | :inspect(_, _) }

  if not @can_fail(expression) {
    proof simulation.kept_expression(expression, site, from)
    return expression
  }

  match expression {
    :unary(operator, inner) => :unary(operator, @expression(inner, scope, edit code))
    :binary(operator, left, right) => @binary(operator, left, right, scope, edit code)
    :call(function, arguments) => @call(function, arguments, scope, edit code)
    else => panic("nothing else in an original script contains a call")
  }
}

fn Lowering.call(
  edit self,
  function: Text,
  arguments: [Expression],
  scope: Scope,
  edit code: Code,
) -> Expression {
  spec site = (old self).site(scope)
  spec from = (old self).mark(old code)
  claim simulation.computes(:call(function, arguments), result, site, from, @mark(code))
  claim result is :call(_, _) | :inspect(_, _)

  // If the call can fail, its value is read from a variable that's named after its function.
  claim if flow.can_fail(function, @escapes) {
    result is :inspect(variable, :value) and naming.is_named(variable, function, @temporaries)
  }

  operands = @operands(arguments, scope, edit code)
  spec (remainders, middle) = (operands, @mark(code))
  if not flow.can_fail(function, @escapes) {
    proof simulation.plain_call(function, arguments, remainders, site, from, middle)
    return :call(function, operands)
  }

  outcome = @store(:result_of(function), :call(function, operands), edit code)
  proof simulation.tested_call(
    function,
    arguments,
    remainders,
    outcome,
    site,
    from,
    middle,
    @used(),
  )
  var on_error = Code {}
  on_error.raise(:inspect(outcome, :error), scope)
  code.add_if(:inspect(outcome, :is_err), on_error)
  :inspect(outcome, :value)
}

fn Lowering.binary(
  edit self,
  operator: BinaryOperator,
  left: Expression,
  right: Expression,
  scope: Scope,
  edit code: Code,
) -> Expression {
  spec site = (old self).site(scope)
  spec from = (old self).mark(old code)
  claim simulation.computes(:binary(operator, left, right), result, site, from, @mark(code))

  if not @can_fail(right) {
    first = @expression(left, scope, edit code)
    proof simulation.left_operand(operator, left, first, right, site, from, @mark(code))
    return :binary(operator, first, right)
  }

  if operator is not :both | :either {
    first = @settled(left, scope, edit code)
    spec middle = @mark(code)
    second = @expression(right, scope, edit code)
    proof simulation.both_operands(
      operator,
      left,
      first,
      right,
      second,
      site,
      from,
      middle,
      @mark(code),
    )
    return :binary(operator, first, second)
  }

  // The right side only runs if the left doesn't decide.
  first = @expression(left, scope, edit code)
  spec (remainder, computed) = (first, @mark(code))
  answer = @store(:value, first, edit code)
  spec middle = @mark(code)
  proof simulation.stored(left, remainder, answer, site, from, computed, middle)

  var then = Code {}
  second = @expression(right, scope, edit then)
  spec (last, inner) = (second, @mark(then))
  then.add(:assign(answer, second))
  proof simulation.short_circuit(operator, left, answer, right, last, site, from, middle, inner)
  is_undecided: Expression = if operator is :both {
    :variable(answer)
  } else {
    :unary(:invert, :variable(answer))
  }

  code.add_if(is_undecided, then)
  :variable(answer)
}

fn Lowering.operands(
  edit self,
  operands: [Expression],
  scope: Scope,
  edit code: Code,
) -> List<Expression> {
  spec site = (old self).site(scope)
  spec from = (old self).mark(old code)
  claim simulation.computes_all(operands, result, site, from, @mark(code))

  last_fallible = operands.find_last_where(operand => @can_fail(operand)) else {
    proof simulation.kept_operands(operands, site, from)
    return operands
  }

  var remainders = List<Expression>()
  for index, operand in operands {
    // The operands so far are dealt with, and none that a later call moves ahead of has any effect.
    invariant simulation.computes_all(operands[..index], remainders, site, from, @mark(code))
    invariant index > last_fallible or simulation.are_settled(remainders)

    spec middle = @mark(code)
    remainder = if index < last_fallible {
      @settled(operand, scope, edit code)
    } else {
      @expression(operand, scope, edit code)
    }

    proof simulation.next_operand(
      operands[..index],
      remainders,
      operand,
      remainder,
      site,
      from,
      middle,
      @mark(code),
    )
    remainders.push(remainder)
  }

  remainders
}

// Evaluates an operand now, because a call to its right is about to move ahead of it. Even
// arithmetic can't wait, since it may stop the script. A variable can, since no call changes it.
fn Lowering.settled(edit self, operand: Expression, scope: Scope, edit code: Code) -> Expression {
  spec site = (old self).site(scope)
  spec from = (old self).mark(old code)
  claim simulation.computes(operand, result, site, from, @mark(code))
    and simulation.is_settled(result)

  value = @expression(operand, scope, edit code)
  if value is :int(_) | :bool(_) | :text(_) | :variable(_) | :inspect(_, _) { return value }
  spec (remainder, middle) = (value, @mark(code))
  name = @store(:value, value, edit code)
  proof simulation.stored(operand, remainder, name, site, from, middle, @mark(code))
  :variable(name)
}

type Role = value | result_of(function: Text)

// Puts a value in a new variable, and returns that variable's name.
fn Lowering.store(edit self, role: Role, take value: Expression, edit code: Code) -> Text {
  claim simulation.is_new(result, (old self).used(), @used())
  claim code.statements == old code.statements + simulation.line(:define(result, value))
  claim if role is :result_of(function) { naming.is_named(result, function, @temporaries) }

  @temporaries += 1
  name = match role {
    :value => @namer.variable("value", @temporaries)
    :result_of(function) => @namer.result_of(function, @temporaries)
  }

  code.add(:define(name, value))
  name
}
