// Rewrites a function so that it has no exceptions. A call that can fail gets a statement of its
// own, and then a test. An error leaves by `return Err(…)`, or inside a `try`, by being stored and
// breaking out to the handlers. An exit that a cleanup comes before is stored in the same way.
//
// This file has what the parts share. Each part's lemmas are in the file of the same name in
// simulation/.
part lowering/cleanups
part lowering/exits
part lowering/expressions
part lowering/statements
part lowering/tries

import ./detours { Catcher, Detour, Way }
import ./flow { Escapes, Exits, Routes }
import ./meaning
import ./naming { Namer }
import ./plain
import ./possible
import ./rope { Rope }
import ./simulation { Dispatch, Mark, Names, Site, Used }
import ./survey
import ./syntax { Action, BinaryOperator, Expression, Function, Handler, Kinds, Statement, Type }

pub fn lower(function: Function, kinds: Kinds, escapes: Escapes) -> Function {
  spec lets_error_escape = any kind: Text { possible.is_listed(escapes, function.name, kind) }
  claim if lets_error_escape {
    result.returns is :result(inner) and inner == function.returns
  } else {
    result.returns == function.returns
  }

  claim result.name == function.name and result.parameters == function.parameters

  // The new body makes the same calls and prints the same, and returns what the old one returned or
  // threw.
  spec site = simulation.top(kinds, escapes, lets_error_escape)
  claim simulation.replaces_body(function.body, result.body, site)

  returns_result = flow.can_fail(function.name, escapes)
  var (body, clashes) = lower_body(function, kinds, escapes, avoided: Set())

  // A stored result gives way even to a later variable, so after a clash this starts again.
  if not clashes.is_empty() {
    body = lower_body(function, kinds, escapes, avoided: clashes).0
  }

  spec lowered = body.statements
  if returns_result and flow.of_block(function.body, escapes, Set()).can_finish() {
    body.add(:return_value(:ok(none)))
  }

  proof simulation.whole_body(function.body, lowered, body.statements, site)
  returns: Type = if returns_result { :result(function.returns) } else { function.returns }
  Function { ..function, returns, body: body.statements }
}

// Returns the new code, and the names that were wanted more than once. No stored result gets one of
// the names in `avoided`.
fn lower_body(
  function: Function,
  kinds: Kinds,
  escapes: Escapes,
  take avoided: Set<Text>,
) -> (Code, Set<Text>) {
  spec site = simulation.top(kinds, escapes, possible.can_fail(escapes, function.name))
  claim simulation.lowers_block(function.body, result.0.statements, site, Used.at_start())

  var lowering = Lowering {
    kinds,
    escapes,
    returns: function.returns,
    returns_result: flow.can_fail(function.name, escapes),
    namer: Namer(avoided),
  }

  caught = Set<Text>()
  body = lowering.block(function.body, Scope { caught })
  (body, lowering.namer.clashes)
}

// `returns` is the original's type. The two counts give the made-up names their numbers.
type Lowering {
  kinds: read Kinds,
  escapes: read Escapes,
  returns: Type,
  returns_result: Bool,
  temporaries: Size = 0,
  tries: Size = 0,
  namer: Namer,
}
  claim every method {
    identical(self, Lowering {
      ..old self,
      temporaries: @temporaries,
      tries: @tries,
      namer: @namer,
    }) and (old self).used().is_within(@used())
  }

spec fn Lowering.used(self) -> Used { Used { variables: @namer.names(), tries: @tries } }

spec fn Lowering.mark(self, code: Code) -> Mark { Mark { code: code.statements, used: @used() } }

spec fn Lowering.site(self, scope: Scope) -> Site {
  Site {
    kinds: @kinds,
    escapes: @escapes,
    returns_result: @returns_result,
    catcher: catcher_of(scope.catcher),
    handling: catcher_of(scope.handling),
    caught: scope.caught.keys(),
    on_return: scope.on_return,
    on_jump: scope.on_jump,
  }
}

spec fn catcher_of(owner: Try?) -> Catcher? {
  if owner is some(this) { this.names().catcher } else { none }
}

// One of a function's `try` statements, which has its own variable and labels.
data Try { number: Size, variable: Text }

fn Lowering.next_try(edit self) -> Try {
  claim result.number == @tries and @tries == old @tries + 1
  claim simulation.is_new(result.variable, (old self).used(), @used())

  @tries += 1
  Try { number: @tries, variable: @namer.variable("error", @tries) }
}

fn Try.body_label(self) -> Text { "try{@number}" }
fn Try.end_label(self) -> Text { "done{@number}" }

spec fn Try.names(self) -> Names {
  Names { catcher: Catcher { variable: @variable, label: @body_label() }, end: @end_label() }
}

// An error from here goes to `catcher`, or if that's none, to the caller. `handling` is the `try`
// whose handler this is in, and `caught` has the kinds that reach that handler. `on_return` is
// the nearest cleanup around here, and `on_jump` is the nearest inside the nearest loop.
data Scope {
  catcher: Try? = none,
  handling: Try? = none,
  caught: read Set<Text>,
  on_return: Detour? = none,
  on_jump: Detour? = none,
}

// New code. It gets its positions when its text is parsed.
type Code { statements: List<Statement> = [] }

fn Code.add(edit self, take action: Action) { @statements.push(Statement { at: 0, action }) }

fn Code.add_if(edit self, take condition: Expression, take then: Code) {
  @add(:branch(condition, then.statements, []))
}
