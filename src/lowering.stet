// Rewrites a function so that it has no exceptions. A call that can fail gets a statement of its
// own, and then a test. An error leaves by `return Err(…)`, or inside a `try`, by being stored and
// breaking out to the handlers. An exit that a cleanup comes before is stored in the same way.
import ./detours { Catcher, Detour, Way }
import ./flow { Escapes, Exits, Routes }
import ./meaning
import ./naming { Namer }
import ./plain
import ./possible
import ./rope { Rope }
import ./simulation { Dispatch, Mark, Names, Site, Used }
import ./survey
import ./syntax { Action, BinaryOperator, Expression, Function, Handler, Kinds, Statement, Type }

pub fn lower(function: Function, kinds: Kinds, escapes: Escapes) -> Function {
  spec lets_error_escape = any kind: Text { possible.is_listed(escapes, function.name, kind) }
  claim if lets_error_escape {
    result.returns is :result(inner) and inner == function.returns
  } else {
    result.returns == function.returns
  }

  claim result.name == function.name and result.parameters == function.parameters

  // The new body makes the same calls and prints the same, and returns what the old one returned or
  // threw.
  spec site = simulation.top(kinds, escapes, lets_error_escape)
  claim simulation.replaces_body(function.body, result.body, site)

  returns_result = flow.can_fail(function.name, escapes)
  var (body, clashes) = lower_body(function, kinds, escapes, avoided: Set())

  // A stored result gives way even to a later variable, so after a clash this starts again.
  if not clashes.is_empty() {
    body = lower_body(function, kinds, escapes, avoided: clashes).0
  }

  spec lowered = body.statements
  if returns_result and flow.of_block(function.body, escapes, Set()).can_finish() {
    body.add(:return_value(:ok(none)))
  }

  proof simulation.whole_body(function.body, lowered, body.statements, site)
  returns: Type = if returns_result { :result(function.returns) } else { function.returns }
  Function { ..function, returns, body: body.statements }
}

// Returns the new code, and the names that were wanted more than once. No stored result gets one of
// the names in `avoided`.
fn lower_body(
  function: Function,
  kinds: Kinds,
  escapes: Escapes,
  take avoided: Set<Text>,
) -> (Code, Set<Text>) {
  spec site = simulation.top(kinds, escapes, possible.can_fail(escapes, function.name))
  claim simulation.lowers_block(function.body, result.0.statements, site, Used.at_start())

  var lowering = Lowering {
    kinds,
    escapes,
    returns: function.returns,
    returns_result: flow.can_fail(function.name, escapes),
    namer: Namer(avoided),
  }

  caught = Set<Text>()
  body = lowering.block(function.body, Scope { caught })
  (body, lowering.namer.clashes)
}

// `returns` is the original's type. The two counts give the made-up names their numbers.
type Lowering {
  kinds: read Kinds,
  escapes: read Escapes,
  returns: Type,
  returns_result: Bool,
  temporaries: Size = 0,
  tries: Size = 0,
  namer: Namer,
}
  claim every method {
    identical(self, Lowering {
      ..old self,
      temporaries: @temporaries,
      tries: @tries,
      namer: @namer,
    }) and (old self).used().is_within(@used())
  }

spec fn Lowering.used(self) -> Used { Used { variables: @namer.names(), tries: @tries } }

spec fn Lowering.mark(self, code: Code) -> Mark { Mark { code: code.statements, used: @used() } }

spec fn Lowering.site(self, scope: Scope) -> Site {
  Site {
    kinds: @kinds,
    escapes: @escapes,
    returns_result: @returns_result,
    catcher: catcher_of(scope.catcher),
    handling: catcher_of(scope.handling),
    caught: scope.caught.keys(),
    on_return: scope.on_return,
    on_jump: scope.on_jump,
  }
}

spec fn catcher_of(owner: Try?) -> Catcher? {
  if owner is some(this) { this.names().catcher } else { none }
}

// One of a function's `try` statements, which has its own variable and labels.
data Try { number: Size, variable: Text }

fn Lowering.next_try(edit self) -> Try {
  claim result.number == @tries and @tries == old @tries + 1
  claim simulation.is_new(result.variable, (old self).used(), @used())

  @tries += 1
  Try { number: @tries, variable: @namer.variable("error", @tries) }
}

fn Try.body_label(self) -> Text { "try{@number}" }
fn Try.end_label(self) -> Text { "done{@number}" }

spec fn Try.names(self) -> Names {
  Names { catcher: Catcher { variable: @variable, label: @body_label() }, end: @end_label() }
}

// Names the variables for a cleanup that these exits pass through. The last exit that's possible
// needs no flag, since nothing else is left by then.
fn Try.detour(self, exits: Exits, returns: Type, edit namer: Namer) -> Detour {
  proved require meaning.is_made_up(@variable) and namer.names().has(@variable)
  claim result.catcher == @names().catcher and result.has_own_names()
  claim namer.names().has_all((old namer).names())
  claim every name: Text {
    if result.owns(name) and name != @variable {
      namer.names().has(name) and not (old namer).names().has(name)
    }
  }

  claim result.tells_apart(exits)

  can_fail = not exits.errors.is_empty()
  after_continue = can_fail or exits.can_finish()
  after_break = after_continue or exits.jumps.has(:continued)
  after_return = after_break or exits.jumps.has(:broke)
  Detour {
    catcher: Catcher { variable: @variable, label: @body_label() },
    value: namer.variable_if(
      exits.jumps.has(:returned) and returns is not :unit,
      "answer",
      @number,
    ),
    returned: namer.variable_if(exits.jumps.has(:returned) and after_return, "returned", @number),
    broke: namer.variable_if(exits.jumps.has(:broke) and after_break, "broke", @number),
    continued: namer.variable_if(
      exits.jumps.has(:continued) and after_continue,
      "continued",
      @number,
    ),
    finished: namer.variable_if(can_fail and exits.can_finish(), "finished", @number),
  }
}

// An error from here goes to `catcher`, or if that's none, to the caller. `handling` is the `try`
// whose handler this is in, and `caught` has the kinds that reach that handler. `on_return` is
// the nearest cleanup around here, and `on_jump` is the nearest inside the nearest loop.
data Scope {
  catcher: Try? = none,
  handling: Try? = none,
  caught: read Set<Text>,
  on_return: Detour? = none,
  on_jump: Detour? = none,
}

// New code. It gets its positions when its text is parsed.
type Code { statements: List<Statement> = [] }

fn Code.add(edit self, take action: Action) { @statements.push(Statement { at: 0, action }) }

fn Code.add_if(edit self, take condition: Expression, take then: Code) {
  @add(:branch(condition, then.statements, []))
}

// Sends an error value to where a `throw` in this scope would have gone.
fn Code.raise(edit self, take error: Expression, scope: Scope) {
  claim @statements == old @statements + simulation.raising(error, catcher_of(scope.catcher))

  catcher = scope.catcher else return @add(:return_value(:err(error)))
  @add(:assign(catcher.variable, error))
  @add(:leave(catcher.body_label()))
}

fn Code.define(edit self, variable: Text?, value: Expression) {
  claim @statements == simulation.with_variable(old @statements, variable, value)

  if variable is some(name) { @add(:define(name, value)) }
}

fn Code.set_flag(edit self, flag: Text?) {
  claim @statements == simulation.with_flag(old @statements, flag)

  if flag is some(name) { @add(:assign(name, :bool(true))) }
}

// Adds a `break` or a `continue`, which goes by way of any cleanup inside its loop.
fn Code.jump(edit self, action: Action, scope: Scope) {
  claim @statements == simulation.with_jump(old @statements, action, scope.on_jump)

  detour = scope.on_jump else return @add(action)
  @set_flag(if action is :break_loop { detour.broke } else { detour.continued })
  @add(:leave(detour.catcher.label))
}

// Adds a `return`, which goes by way of any cleanup. Its value can't fail.
fn Lowering.add_return(self, take value: Expression?, scope: Scope, edit code: Code) {
  claim code.statements == simulation.with_return(old code.statements, old value, @site(scope))
  claim simulation.can_carry(scope.on_return, old value)

  detour = scope.on_return
    else return code.add(:return_value(if @returns_result { :ok(value) } else { value }))
  match (detour.value, value) {
    (some(variable), some(answer)) => code.add(:assign(variable, answer))
    (none, none) => {}
    else => panic("the checker found that this `return` fits its function")
  }

  code.set_flag(detour.returned)
  code.add(:leave(detour.catcher.label))
}

fn Lowering.block(edit self, statements: [Statement], scope: Scope) -> Code {
  claim simulation.lowers_block(
    statements,
    result.statements,
    (old self).site(scope),
    (old self).used(),
  )

  var code = Code {}
  @statements(statements, scope, edit code)
  code
}

// Leaves out statements that can't be reached. The inference didn't count their errors, so there
// may be nowhere to send those. If only comments follow, they're about the code above, and stay.
fn Lowering.statements(edit self, statements: [Statement], scope: Scope, edit code: Code) {
  spec site = (old self).site(scope)
  spec from = (old self).mark(old code)
  claim simulation.lowers(statements, site, from, code.statements)

  last = statements.find_last_where(statement => statement.action is not :comment(_)) else 0

  // At first there are no statements, and no code for them.
  proof simulation.no_statements(site, from)
  for index, statement in statements {
    // The code so far does what the statements so far do.
    invariant simulation.lowers(statements[..index], site, from, code.statements)

    spec middle = @mark(code)
    @action(statement.action, scope, edit code)
    proof simulation.next_statement(statements, index, site, from, middle, code.statements)

    // Not asking about the last statement saves going over a chain of `else if` once for each link.
    if index < last and not flow.of_statement(statement, @escapes, scope.caught).can_finish() {
      proof simulation.dead_end(statements, index, site, from, code.statements)
      return
    }
  }
}

fn Lowering.action(edit self, action: Action, scope: Scope, edit code: Code) {
  spec site = (old self).site(scope)
  spec from = (old self).mark(old code)
  claim simulation.lowers_action(action, site, from, code.statements)

  match action {
    :comment(_) => {
      proof simulation.kept_action(action, site, from)
      code.add(action)
    }
    :break_loop | :continue_loop => {
      proof simulation.jump(action, site, from)
      code.jump(action, scope)
    }
    :define(variable, value) | :assign(variable, value) => {
      remainder = @expression(value, scope, edit code)
      proof simulation.simple(action, value, remainder, site, from, @mark(code))
      code.add(
        if action is :define(_, _) {
          :define(variable, remainder)
        } else {
          :assign(variable, remainder)
        }
      )
    }
    :evaluate(call) => {
      // If the call can fail, it's been made by now, and all that remains is its unwanted value.
      remainder = @expression(call, scope, edit code)
      if remainder is :call(_, _) {
        proof simulation.simple(action, call, remainder, site, from, @mark(code))
        code.add(:evaluate(remainder))
      } else {
        proof simulation.dropped_value(call, remainder, site, from, @mark(code))
      }
    }
    :branch(condition, then, otherwise) => {
      tested = @expression(condition, scope, edit code)
      spec middle = @mark(code)
      new_then = @block(then, scope).statements
      spec later = @used()
      new_otherwise = @block(otherwise, scope).statements
      proof simulation.branch(
        condition, then, otherwise, tested, new_then, new_otherwise, site, from, middle, later,
      )
      code.add(:branch(tested, new_then, new_otherwise))
    }
    :repeat(condition, body) => {
      @repeat(condition, body, Scope { ..scope, on_jump: none }, edit code)
      proof simulation.whole_loop(condition, body, site, from, code.statements)
    }
    :return_value(none) => {
      @add_return(none, scope, edit code)
      proof simulation.bare_return(site, from)
    }
    :return_value(some(value)) => @return_value(value, scope, edit code)
    :throw(kind, arguments) => {
      remainders = @operands(arguments, scope, edit code)
      proof simulation.throw(kind, arguments, remainders, site, from, @mark(code))
      code.raise(:new_error(kind, remainders), scope)
    }
    :rethrow => {
      handling = scope.handling else panic("the checker found a handler around this")
      proof simulation.rethrow(handling.variable, site, from)
      code.raise(:variable(handling.variable), scope)
    }
    :attempt(body, handlers) => @attempt(body, handlers, scope, edit code)
    :protect(body, cleanup) => @protect(body, cleanup, scope, edit code)
    :declare_error(_) | :block(_, _) | :leave(_) => panic("only original scripts are lowered")
  }
}

fn Lowering.return_value(edit self, value: Expression, scope: Scope, edit code: Code) {
  spec site = (old self).site(scope)
  spec from = (old self).mark(old code)
  claim simulation.lowers_action(:return_value(value), site, from, code.statements)

  // With no `try` in the way, the callee's result is this function's, whichever it holds.
  if value is :call(function, arguments)
      and @returns_result
      and scope.catcher is none
      and scope.on_return is none
      and flow.can_fail(function, @escapes) {
    remainders = @operands(arguments, scope, edit code)
    proof simulation.tail_call(function, arguments, remainders, site, from, @mark(code))
    return code.add(:return_value(:call(function, remainders)))
  }

  remainder = @expression(value, scope, edit code)
  spec (rest, middle) = (remainder, @mark(code))
  @add_return(remainder, scope, edit code)
  proof simulation.returned_value(value, rest, site, from, middle)
}

// A condition that can fail moves to the top of the body, where `continue` comes back to it.
fn Lowering.repeat(
  edit self,
  condition: Expression,
  body: [Statement],
  scope: Scope,
  edit code: Code,
) {
  proved require scope.on_jump is none
  spec site = (old self).site(scope)
  spec from = (old self).mark(old code)
  claim simulation.lowers_action(:repeat(condition, body), site, from, code.statements)

  if not @can_fail(condition) {
    new_body = @block(body, scope).statements
    proof simulation.plain_loop(condition, body, new_body, site, from)
    return code.add(:repeat(condition, new_body))
  }

  var turn = Code {}, stop = Code {}
  stop.add(:break_loop)
  remainder = @expression(condition, scope, edit turn)
  spec (tested, middle) = (remainder, @mark(turn))
  turn.add_if(:unary(:invert, remainder), stop)
  @statements(body, scope, edit turn)
  proof simulation.tested_loop(condition, body, tested, middle, turn.statements, site, from)
  code.add(:repeat(:bool(true), turn.statements))
}

// The new code has this shape, without the parts that can't be reached:
//   done1: {
//     let _error1: Error;
//     try1: { BODY  break done1; }
//     if _error1 is Kind { HANDLER  break done1; }
//     PASS THE ERROR ON
//   }
fn Lowering.attempt(
  edit self,
  body: [Statement],
  handlers: [Handler],
  scope: Scope,
  edit code: Code,
) {
  spec site = (old self).site(scope)
  spec from = (old self).mark(old code)
  claim simulation.lowers_action(:attempt(body, handlers), site, from, code.statements)

  exits = flow.of_block(body, @escapes, scope.caught)
  routes = flow.route(exits.errors, handlers)
  if routes.caught.all(caught => caught.is_empty()) {
    new_body = @block(body, scope).statements
    proof simulation.unused_handlers(body, handlers, new_body, site, from)
    return code.add(:block(none, new_body))
  }

  this = @next_try()
  spec used = @used()
  var new_body = @block(body, Scope { ..scope, catcher: this })
  spec lowered = new_body.statements
  if exits.can_finish() { new_body.add(:leave(this.end_label())) }
  spec closed = new_body.statements

  var whole = Code {}
  whole.add(:declare_error(this.variable))
  whole.add(:block(this.body_label(), new_body.statements))
  spec dispatch = Dispatch {
    handlers,
    errors: exits.errors.keys(),
    names: this.names(),
    site,
    head: Mark { code: whole.statements, used },
  }

  prove simulation.guards(dispatch, body, lowered, closed, from.used)

  // An error is left over just if no handler takes it. Saying so keeps the proof quick.
  prove every kind: Text {
    routes.uncaught.has(kind)
      == (dispatch.errors.has(kind) and meaning.handler_for(handlers, kind) is none)
  }

  @handlers(handlers, routes, this, scope, edit whole, proof_only(dispatch))
  spec handled = whole.statements
  if not routes.uncaught.is_empty() { whole.raise(:variable(this.variable), scope) }
  proof simulation.whole_try(dispatch, body, lowered, closed, handled, whole.statements, from)
  code.add(:block(this.end_label(), whole.statements))
}

fn Lowering.handlers(
  edit self,
  handlers: [Handler],
  routes: Routes,
  owner: Try,
  scope: Scope,
  edit code: Code,
  dispatch: ProofOnly<Dispatch>,
) {
  proved require dispatch.handlers == handlers
    and dispatch.names == owner.names()
    and dispatch.has_own_end()
  proved require identical(dispatch.site, @site(scope))
  proved require dispatch.head.code == code.statements and dispatch.head.used.is_within(@used())
  proved require are_routes_of(routes, dispatch)
  claim simulation.dispatches(dispatch, handlers.size, code.statements)

  // At first there are no handlers, and every error is still waiting.
  proof simulation.no_handlers(dispatch)
  for index, handler in handlers {
    // The code so far deals with the errors that the handlers so far catch.
    invariant simulation.dispatches(dispatch, index, code.statements)

    caught = routes.caught[index]
    prove dispatch.sends(index, caught.keys())
    spec (before, used) = (code.statements, @used())
    if caught.is_empty() { continue }

    // A handler's own errors go to the enclosing `try`, and not to the handlers beside it.
    var handling = @handler(handler, owner, Scope { ..scope, handling: owner, caught })
    spec lowered = handling.statements
    prove simulation.is_next_handler(dispatch, index, caught.keys(), lowered, used)
    is_last =
      routes.uncaught.is_empty() and routes.caught[index + 1..].all(later => later.is_empty())
    if handler.kind is some(kind) and not is_last {
      if flow.of_block(handler.body, @escapes, caught).can_finish() {
        handling.add(:leave(owner.end_label()))
      }

      proof simulation.tested_handler(
        dispatch,
        index,
        kind,
        caught.keys(),
        lowered,
        handling.statements,
        used,
        before,
      )
      code.add_if(:inspect(owner.variable, :is_kind(kind)), handling)
    } else {
      prove every kind: Text {
        if dispatch.errors.has(kind) and meaning.handler_for(handlers, kind) is some(later) {
          routes.caught[later].has(kind) and later <= index
        }
      }

      code.add(:comment("// Only {caught.keys().sorted().join(" or ")} can get here."))
      proof simulation.last_handler(
        dispatch,
        index,
        caught.keys(),
        lowered,
        used,
        before,
        code.statements,
      )
      code.statements.append(handling.statements)
    }
  }
}

spec fn are_routes_of(routes: Routes, dispatch: Dispatch) -> Bool {
  routes.caught.size == dispatch.handlers.size
    and (every index in 0..routes.caught.size {
      dispatch.sends(index, routes.caught[index].keys())
    })
    and routes.uncaught.is_empty() == dispatch.is_closed(dispatch.handlers.size)
}

fn Lowering.handler(edit self, handler: Handler, owner: Try, scope: Scope) -> Code {
  proved require scope.handling == owner
  spec site = (old self).site(scope)
  claim simulation.lowers_handler(handler, result.statements, site, (old self).used())

  var code = Code {}
  if handler.kind is some(kind) {
    for index, name in handler.bindings {
      code.add(:define(name, :inspect(owner.variable, :field(kind, @kinds[kind][index].name))))
    }
  }

  spec middle = @mark(code)
  @statements(handler.body, scope, edit code)
  proof simulation.bound_handler(handler, owner.variable, site, middle, code.statements)
  code
}

// Every exit meets at the one copy of the cleanup. The new code has this shape, without the parts
// that aren't needed:
//   let _error1: Error;
//   let _answer1 = 0;
//   let _returned1 = false;
//   let _finished1 = false;
//   try1: { BODY  _finished1 = true; }
//   { CLEANUP }
//   if _returned1 { return _answer1; }  AND SO FOR `break` AND `continue`
//   if not _finished1 { PASS THE ERROR ON }
fn Lowering.protect(
  edit self,
  body: [Statement],
  cleanup: [Statement],
  scope: Scope,
  edit code: Code,
) {
  spec site = (old self).site(scope)
  spec from = (old self).mark(old code)
  claim simulation.lowers_action(:protect(body, cleanup), site, from, code.statements)

  exits = flow.of_block(body, @escapes, scope.caught)
  detour = @protected_body(body, exits, scope, edit code)
  spec middle = @mark(code)
  if exits.is_empty() {
    proof simulation.unused_cleanup(body, cleanup, detour, site, from, middle.code)
    return
  }

  new_cleanup = @block(cleanup, scope).statements
  spec lowered = new_cleanup
  code.add(:block(none, new_cleanup))
  if flow.of_block(cleanup, @escapes, scope.caught).can_finish() {
    @resume(detour, exits, scope, edit code)
  }

  proof simulation.whole_cleanup(
    body,
    cleanup,
    lowered,
    detour,
    exits,
    site,
    from,
    middle,
    @used(),
    code.statements,
  )
}

// Adds the code that comes before a cleanup, and returns the variables that say how it was left.
fn Lowering.protected_body(
  edit self,
  body: [Statement],
  exits: Exits,
  scope: Scope,
  edit code: Code,
) -> Detour {
  spec site = (old self).site(scope)
  spec from = (old self).mark(old code)
  claim simulation.gathers(body, result, site, from, code.statements)
  claim result.tells_apart(exits) and @used().has_detour(result)

  this = @next_try()
  detour = this.detour(exits, @returns, edit @namer)
  code.declare(detour, not exits.errors.is_empty(), @returns)
  spec middle = @mark(code)

  var new_body = @block(body, Scope { ..scope, catcher: this, on_return: detour, on_jump: detour })
  spec lowered = new_body.statements
  new_body.set_flag(detour.finished)
  proof simulation.protected_body(body, lowered, new_body.statements, detour, site, from, middle)
  code.add(:block(detour.catcher.label, new_body.statements))
  detour
}

fn Code.declare(edit self, detour: Detour, can_fail: Bool, returns: Type) {
  claim simulation.declares(detour, old @statements, @statements)

  first_value = placeholder(returns)
  proof simulation.declarations(detour, can_fail, first_value, @statements)
  if can_fail { @add(:declare_error(detour.catcher.variable)) }
  @define(detour.value, first_value)
  @define(detour.returned, :bool(false))
  @define(detour.broke, :bool(false))
  @define(detour.continued, :bool(false))
  @define(detour.finished, :bool(false))
}

// The engine can only declare a variable of these types by giving it a value.
fn placeholder(type: Type) -> Expression {
  match type {
    :bool => :bool(false)
    :text => :text(Rope(""))
    else => :int(0)
  }
}

// Goes on with whichever exit waited for the cleanup.
fn Lowering.resume(self, detour: Detour, exits: Exits, scope: Scope, edit code: Code) {
  proved require detour.tells_apart(exits)
  spec site = @site(scope)
  spec from = @mark(old code)
  claim simulation.resumes(detour, exits, Way.all.size, site, from, code.statements)

  for index, way in Way.all {
    invariant simulation.resumes(detour, exits, index, site, from, code.statements)

    spec before = code.statements
    if way.is_among(exits) { @resume_one(way, detour, scope, edit code) }
    proof simulation.next_way(way, detour, exits, site, from, before, code.statements)
  }
}

fn Lowering.resume_one(self, way: Way, detour: Detour, scope: Scope, edit code: Code) {
  spec site = @site(scope)
  spec from = @mark(old code)
  claim simulation.resumes_one(way, detour, site, from, code.statements)

  var exit = Code {}
  match way {
    :returned => @add_return(detour.answer(), scope, edit exit)
    :broke => exit.jump(:break_loop, scope)
    :continued => exit.jump(:continue_loop, scope)
    :failed => exit.raise(:variable(detour.catcher.variable), scope)
  }

  proof simulation.tested_way(way, detour, exit.statements, site, from)
  test = detour.test(way) else return code.statements.append(exit.statements)
  code.add_if(test, exit)
}

fn Lowering.can_fail(self, expression: Expression) -> Bool {
  claim result == not plain.expression(expression, @escapes)

  survey.of_expression(expression).involves_errors(@escapes)
}

// Adds the part of an expression that ends with its last call that can fail, and returns the
// remainder. That can't fail, but it may print, so it has to be evaluated before any more code
// runs.
fn Lowering.expression(
  edit self,
  expression: Expression,
  scope: Scope,
  edit code: Code,
) -> Expression {
  spec site = (old self).site(scope)
  spec from = (old self).mark(old code)
  claim simulation.computes(expression, result, site, from, @mark(code))
  claim if plain.expression(expression, @escapes) { code.statements == from.code }
  claim if expression is :call(_, _) { result is :call(_, _) | :inspect(_, _) }

  if not @can_fail(expression) {
    proof simulation.kept_expression(expression, site, from)
    return expression
  }

  match expression {
    :unary(operator, inner) => :unary(operator, @expression(inner, scope, edit code))
    :binary(operator, left, right) => @binary(operator, left, right, scope, edit code)
    :call(function, arguments) => @call(function, arguments, scope, edit code)
    else => panic("nothing else in an original script contains a call")
  }
}

fn Lowering.call(
  edit self,
  function: Text,
  arguments: [Expression],
  scope: Scope,
  edit code: Code,
) -> Expression {
  spec site = (old self).site(scope)
  spec from = (old self).mark(old code)
  claim simulation.computes(:call(function, arguments), result, site, from, @mark(code))
  claim result is :call(_, _) | :inspect(_, _)

  // If the call can fail, its value is read from a variable that's named after its function.
  claim if flow.can_fail(function, @escapes) {
    result is :inspect(variable, :value) and naming.is_named(variable, function, @temporaries)
  }

  operands = @operands(arguments, scope, edit code)
  spec (remainders, middle) = (operands, @mark(code))
  if not flow.can_fail(function, @escapes) {
    proof simulation.plain_call(function, arguments, remainders, site, from, middle)
    return :call(function, operands)
  }

  outcome = @store(:result_of(function), :call(function, operands), edit code)
  proof simulation.tested_call(
    function,
    arguments,
    remainders,
    outcome,
    site,
    from,
    middle,
    @used(),
  )
  var on_error = Code {}
  on_error.raise(:inspect(outcome, :error), scope)
  code.add_if(:inspect(outcome, :is_err), on_error)
  :inspect(outcome, :value)
}

fn Lowering.binary(
  edit self,
  operator: BinaryOperator,
  left: Expression,
  right: Expression,
  scope: Scope,
  edit code: Code,
) -> Expression {
  spec site = (old self).site(scope)
  spec from = (old self).mark(old code)
  claim simulation.computes(:binary(operator, left, right), result, site, from, @mark(code))

  if not @can_fail(right) {
    first = @expression(left, scope, edit code)
    proof simulation.left_operand(operator, left, first, right, site, from, @mark(code))
    return :binary(operator, first, right)
  }

  if operator is not :both | :either {
    first = @settled(left, scope, edit code)
    spec middle = @mark(code)
    second = @expression(right, scope, edit code)
    proof simulation.both_operands(
      operator,
      left,
      first,
      right,
      second,
      site,
      from,
      middle,
      @mark(code),
    )
    return :binary(operator, first, second)
  }

  // The right side only runs if the left doesn't decide.
  first = @expression(left, scope, edit code)
  spec (remainder, computed) = (first, @mark(code))
  answer = @store(:value, first, edit code)
  spec middle = @mark(code)
  proof simulation.stored(left, remainder, answer, site, from, computed, middle)

  var then = Code {}
  second = @expression(right, scope, edit then)
  spec (last, inner) = (second, @mark(then))
  then.add(:assign(answer, second))
  proof simulation.short_circuit(operator, left, answer, right, last, site, from, middle, inner)
  is_undecided: Expression = if operator is :both {
    :variable(answer)
  } else {
    :unary(:invert, :variable(answer))
  }

  code.add_if(is_undecided, then)
  :variable(answer)
}

fn Lowering.operands(
  edit self,
  operands: [Expression],
  scope: Scope,
  edit code: Code,
) -> List<Expression> {
  spec site = (old self).site(scope)
  spec from = (old self).mark(old code)
  claim simulation.computes_all(operands, result, site, from, @mark(code))

  last_fallible = operands.find_last_where(operand => @can_fail(operand)) else {
    proof simulation.kept_operands(operands, site, from)
    return operands
  }

  var remainders = List<Expression>()
  for index, operand in operands {
    // The operands so far are dealt with, and none that a later call moves ahead of has any effect.
    invariant simulation.computes_all(operands[..index], remainders, site, from, @mark(code))
    invariant index > last_fallible or simulation.are_settled(remainders)

    spec middle = @mark(code)
    remainder = if index < last_fallible {
      @settled(operand, scope, edit code)
    } else {
      @expression(operand, scope, edit code)
    }

    proof simulation.next_operand(
      operands[..index],
      remainders,
      operand,
      remainder,
      site,
      from,
      middle,
      @mark(code),
    )
    remainders.push(remainder)
  }

  remainders
}

// Evaluates an operand now, because a call to its right is about to move ahead of it. Even
// arithmetic can't wait, since it may stop the script. A variable can, since no call changes it.
fn Lowering.settled(edit self, operand: Expression, scope: Scope, edit code: Code) -> Expression {
  spec site = (old self).site(scope)
  spec from = (old self).mark(old code)
  claim simulation.computes(operand, result, site, from, @mark(code))
    and simulation.is_settled(result)

  value = @expression(operand, scope, edit code)
  if value is :int(_) | :bool(_) | :text(_) | :variable(_) | :inspect(_, _) { return value }
  spec (remainder, middle) = (value, @mark(code))
  name = @store(:value, value, edit code)
  proof simulation.stored(operand, remainder, name, site, from, middle, @mark(code))
  :variable(name)
}

type Role = value | result_of(function: Text)

// Puts a value in a new variable, and returns that variable's name.
fn Lowering.store(edit self, role: Role, take value: Expression, edit code: Code) -> Text {
  claim simulation.is_new(result, (old self).used(), @used())
  claim code.statements == old code.statements + simulation.line(:define(result, value))
  claim if role is :result_of(function) { naming.is_named(result, function, @temporaries) }

  @temporaries += 1
  name = match role {
    :value => @namer.variable("value", @temporaries)
    :result_of(function) => @namer.result_of(function, @temporaries)
  }

  code.add(:define(name, value))
  name
}
