// Rewrites a function so that it has no exceptions. A call that can fail gets a statement of its
// own, and then a test. An error leaves by `return Err(…)`, or inside a `try`, by being stored and
// breaking out to the handlers.
import ./flow { Escapes }
import ./possible
import ./syntax { Action, BinaryOperator, Expression, Function, Handler, Kinds, Statement, Type }

pub fn lower(function: Function, kinds: Kinds, escapes: Escapes) -> Function {
  spec lets_error_escape = any kind: Text { possible.is_listed(escapes, function.name, kind) }
  claim if lets_error_escape {
    result.returns is :result(inner) and inner == function.returns
  } else {
    result.returns == function.returns
  }

  claim result.name == function.name and result.parameters == function.parameters

  returns_result = flow.can_fail(function.name, escapes)
  var lowering = Lowering { kinds, escapes, returns_result }
  var body = lowering.block(function.body, Scope {})
  if returns_result and flow.of_block(function.body, escapes, Set()).can_finish() {
    body.add(:return_value(:ok(none)))
  }

  returns: Type = if returns_result { :result(function.returns) } else { function.returns }
  Function { ..function, returns, body: body.statements }
}

// The counts keep the names that are made up in one function apart.
type Lowering {
  kinds: read Kinds,
  escapes: read Escapes,
  returns_result: Bool,
  temporaries: Size = 0,
  tries: Size = 0,
}

// One of a function's `try` statements, which has its own variable and labels.
data Try { number: Size }

fn Try.variable(self) -> Text { "_error{@number}" }
fn Try.body_label(self) -> Text { "try{@number}" }
fn Try.end_label(self) -> Text { "done{@number}" }

// An error from here goes to `catcher`, or if that's none, to the caller. `handling` is the `try`
// whose handler this is in, and `caught` has the kinds that reach that handler.
data Scope { catcher: Try? = none, handling: Try? = none, caught: Set<Text> = Set() }

// New code. It gets its positions when its text is parsed.
type Code { statements: List<Statement> = [] }

fn Code.add(edit self, take action: Action) { @statements.push(Statement { at: 0, action }) }

fn Code.add_if(edit self, take condition: Expression, take then: Code) {
  @add(:branch(condition, then.statements, []))
}

// Sends an error value to where a `throw` in this scope would have gone.
fn Code.raise(edit self, take error: Expression, scope: Scope) {
  catcher = scope.catcher else return @add(:return_value(:err(error)))
  @add(:assign(catcher.variable(), error))
  @add(:leave(catcher.body_label()))
}

fn Lowering.block(edit self, statements: [Statement], scope: Scope) -> Code {
  var code = Code {}
  @statements(statements, scope, edit code)
  code
}

// Leaves out statements that can't be reached. The inference didn't count their errors, so there
// may be nowhere to send those.
fn Lowering.statements(edit self, statements: [Statement], scope: Scope, edit code: Code) {
  for statement in statements {
    @action(statement.action, scope, edit code)
    if not flow.of_statement(statement, @escapes, scope.caught).can_finish() { return }
  }
}

fn Lowering.action(edit self, action: Action, scope: Scope, edit code: Code) {
  match action {
    :comment(_) | :break_loop | :continue_loop => code.add(action)
    :define(variable, value) => code.add(:define(variable, @expression(value, scope, edit code)))
    :assign(variable, value) => code.add(:assign(variable, @expression(value, scope, edit code)))
    :evaluate(call) => {
      // If the call can fail, it's been made by now, and all that remains is its unwanted value.
      remainder = @expression(call, scope, edit code)
      if remainder is :call(_, _) { code.add(:evaluate(remainder)) }
    }
    :branch(condition, then, otherwise) => {
      tested = @expression(condition, scope, edit code)
      code.add(:branch(tested, @block(then, scope).statements, @block(otherwise, scope).statements))
    }
    :repeat(condition, body) => code.add(@repeat(condition, body, scope))
    :return_value(value) => code.add(:return_value(@returned(value, scope, edit code)))
    :throw(kind, arguments) =>
      code.raise(:new_error(kind, @operands(arguments, scope, edit code)), scope)
    :rethrow => {
      handling = scope.handling else panic("the checker found a handler around this")
      code.raise(:variable(handling.variable()), scope)
    }
    :attempt(body, handlers) => code.add(@attempt(body, handlers, scope))
    :declare_error(_) | :block(_, _) | :leave(_) => panic("only original scripts are lowered")
  }
}

fn Lowering.returned(edit self, value: Expression?, scope: Scope, edit code: Code) -> Expression? {
  expression = value else return if @returns_result { :ok(none) } else { none }

  // With no handler in the way, the callee's result is this function's, whichever it holds.
  if expression is :call(function, arguments)
      and scope.catcher is none
      and flow.can_fail(function, @escapes) {
    return :call(function, @operands(arguments, scope, edit code))
  }

  remainder = @expression(expression, scope, edit code)
  if @returns_result { :ok(remainder) } else { remainder }
}

// A condition that can fail moves to the top of the body, where `continue` comes back to it.
fn Lowering.repeat(edit self, condition: Expression, body: [Statement], scope: Scope) -> Action {
  if not @can_fail(condition) { return :repeat(condition, @block(body, scope).statements) }

  var turn = Code {}, stop = Code {}
  stop.add(:break_loop)
  turn.add_if(:unary(:invert, @expression(condition, scope, edit turn)), stop)
  @statements(body, scope, edit turn)
  :repeat(:bool(true), turn.statements)
}

// The new code has this shape, without the parts that can't be reached:
//   done1: {
//     let _error1: Error;
//     try1: { BODY  break done1; }
//     if _error1 is Kind { HANDLER  break done1; }
//     PASS THE ERROR ON
//   }
fn Lowering.attempt(edit self, body: [Statement], handlers: [Handler], scope: Scope) -> Action {
  exits = flow.of_block(body, @escapes, scope.caught)
  routes = flow.route(exits.errors, handlers)
  last_used = routes.caught.find_last_where(caught => not caught.is_empty())
    else return :block(none, @block(body, scope).statements)

  @tries += 1
  this = Try { number: @tries }
  var guarded = @block(body, Scope { ..scope, catcher: this })
  if exits.can_finish() { guarded.add(:leave(this.end_label())) }

  var code = Code {}
  code.add(:declare_error(this.variable()))
  code.add(:block(this.body_label(), guarded.statements))
  for index, handler in handlers {
    caught = routes.caught[index]
    if caught.is_empty() { continue }

    // A handler's own errors go to the enclosing `try`, and not to the handlers beside it.
    var handling = @handler(handler, this, Scope { catcher: scope.catcher, handling: this, caught })
    if handler.kind is some(kind) and (index < last_used or not routes.uncaught.is_empty()) {
      if flow.of_block(handler.body, @escapes, caught).can_finish() {
        handling.add(:leave(this.end_label()))
      }

      code.add_if(:inspect(this.variable(), :is_kind(kind)), handling)
    } else {
      code.add(:comment("// Only {caught.keys().sorted().join(" or ")} can get here."))
      code.statements.append(handling.statements)
    }
  }

  if not routes.uncaught.is_empty() { code.raise(:variable(this.variable()), scope) }
  :block(this.end_label(), code.statements)
}

fn Lowering.handler(edit self, handler: Handler, owner: Try, scope: Scope) -> Code {
  var code = Code {}
  if handler.kind is some(kind) {
    for index, name in handler.bindings {
      code.add(:define(name, :inspect(owner.variable(), :field(kind, @kinds[kind][index].name))))
    }
  }

  @statements(handler.body, scope, edit code)
  code
}

fn Lowering.can_fail(self, expression: Expression) -> Bool {
  not flow.errors_of(expression, @escapes).is_empty()
}

// Adds the part of an expression that ends with its last call that can fail, and returns the
// remainder. That can't fail, but it may print, so it has to be evaluated before any more code
// runs.
fn Lowering.expression(
  edit self,
  expression: Expression,
  scope: Scope,
  edit code: Code,
) -> Expression {
  if not @can_fail(expression) { return expression }

  match expression {
    :unary(operator, inner) => :unary(operator, @expression(inner, scope, edit code))
    :binary(operator, left, right) => @binary(operator, left, right, scope, edit code)
    :call(function, arguments) => {
      call = Expression.call(function, @operands(arguments, scope, edit code))
      if not flow.can_fail(function, @escapes) { return call }

      outcome = @store("result", call, edit code)
      var on_error = Code {}
      on_error.raise(:inspect(outcome, :error), scope)
      code.add_if(:inspect(outcome, :is_err), on_error)
      :inspect(outcome, :value)
    }
    else => panic("nothing else in an original script contains a call")
  }
}

fn Lowering.binary(
  edit self,
  operator: BinaryOperator,
  left: Expression,
  right: Expression,
  scope: Scope,
  edit code: Code,
) -> Expression {
  first = @expression(left, scope, edit code)
  if not @can_fail(right) { return :binary(operator, first, right) }
  if operator is not :both | :either {
    settled = @settle(first, edit code)
    return :binary(operator, settled, @expression(right, scope, edit code))
  }

  // The right side only runs if the left doesn't decide.
  answer = @store("value", first, edit code)
  var second = Code {}
  second.add(:assign(answer, @expression(right, scope, edit second)))
  is_undecided: Expression = if operator is :both {
    :variable(answer)
  } else {
    :unary(:invert, :variable(answer))
  }

  code.add_if(is_undecided, second)
  :variable(answer)
}

fn Lowering.operands(
  edit self,
  operands: [Expression],
  scope: Scope,
  edit code: Code,
) -> List<Expression> {
  last_fallible = operands.find_last_where(operand => @can_fail(operand)) else return operands
  var remainders = List<Expression>()
  for index, operand in operands {
    remainder = @expression(operand, scope, edit code)
    remainders.push(if index < last_fallible { @settle(remainder, edit code) } else { remainder })
  }

  remainders
}

// Evaluates an operand now, because a call to its right is about to move ahead of it. Even
// arithmetic can't wait, since it may stop the script. A variable can, since no call changes it.
fn Lowering.settle(edit self, take operand: Expression, edit code: Code) -> Expression {
  if operand is :int(_) | :bool(_) | :text(_) | :variable(_) | :inspect(_, _) { return operand }
  :variable(@store("value", operand, edit code))
}

// Puts a value in a new variable, and returns that variable's name.
fn Lowering.store(edit self, role: Str, take value: Expression, edit code: Code) -> Text {
  @temporaries += 1
  name = "_{role}{@temporaries}"
  code.add(:define(name, value))
  name
}
