// Rewrites a `try` that has a cleanup.
part of lowering

// Every exit meets at the one copy of the cleanup. The new code has this shape, without the parts
// that aren't needed:
//   let _error1: Error;
//   let _answer1 = 0;
//   let _returned1 = false;
//   let _finished1 = false;
//   try1: { BODY  _finished1 = true; }
//   { CLEANUP }
//   if _returned1 { return _answer1; }  AND SO FOR `break` AND `continue`
//   if not _finished1 { PASS THE ERROR ON }
fn Lowering.protect(
  edit self,
  body: [Statement],
  cleanup: [Statement],
  scope: Scope,
  edit code: Code,
) {
  spec site = (old self).site(scope)
  spec from = (old self).mark(old code)
  claim simulation.lowers_action(:protect(body, cleanup), site, from, code.statements)

  exits = flow.of_block(body, @escapes, scope.caught)
  detour = @protected_body(body, exits, scope, edit code)
  spec middle = @mark(code)
  if exits.is_empty() {
    proof simulation.unused_cleanup(body, cleanup, detour, site, from, middle.code)
    return
  }

  new_cleanup = @block(cleanup, scope).statements
  spec lowered = new_cleanup
  code.add(:block(none, new_cleanup))
  if flow.of_block(cleanup, @escapes, scope.caught).can_finish() {
    @resume(detour, exits, scope, edit code)
  }

  proof simulation.whole_cleanup(
    body,
    cleanup,
    lowered,
    detour,
    exits,
    site,
    from,
    middle,
    @used(),
    code.statements,
  )
}

// Adds the code that comes before a cleanup, and returns the variables that say how it was left.
fn Lowering.protected_body(
  edit self,
  body: [Statement],
  exits: Exits,
  scope: Scope,
  edit code: Code,
) -> Detour {
  spec site = (old self).site(scope)
  spec from = (old self).mark(old code)
  claim simulation.gathers(body, result, site, from, code.statements)
  claim result.tells_apart(exits) and @used().has_detour(result)

  this = @next_try()
  detour = this.detour(exits, @returns, edit @namer)
  code.declare(detour, not exits.errors.is_empty(), @returns)
  spec middle = @mark(code)

  var new_body = @block(body, Scope { ..scope, catcher: this, on_return: detour, on_jump: detour })
  spec lowered = new_body.statements
  new_body.set_flag(detour.finished)
  proof simulation.protected_body(body, lowered, new_body.statements, detour, site, from, middle)
  code.add(:block(detour.catcher.label, new_body.statements))
  detour
}

// Names the variables for a cleanup that these exits pass through. The last exit that's possible
// needs no flag, since nothing else is left by then.
fn Try.detour(self, exits: Exits, returns: Type, edit namer: Namer) -> Detour {
  proved require meaning.is_made_up(@variable) and namer.names().has(@variable)
  claim result.catcher == @names().catcher and result.has_own_names()
  claim namer.names().has_all((old namer).names())
  claim every name: Text {
    if result.owns(name) and name != @variable {
      namer.names().has(name) and not (old namer).names().has(name)
    }
  }

  claim result.tells_apart(exits)

  can_fail = not exits.errors.is_empty()
  after_continue = can_fail or exits.can_finish()
  after_break = after_continue or exits.jumps.has(:continued)
  after_return = after_break or exits.jumps.has(:broke)
  Detour {
    catcher: Catcher { variable: @variable, label: @body_label() },
    value: namer.variable_if(
      exits.jumps.has(:returned) and returns is not :unit,
      "answer",
      @number,
    ),
    returned: namer.variable_if(exits.jumps.has(:returned) and after_return, "returned", @number),
    broke: namer.variable_if(exits.jumps.has(:broke) and after_break, "broke", @number),
    continued: namer.variable_if(
      exits.jumps.has(:continued) and after_continue,
      "continued",
      @number,
    ),
    finished: namer.variable_if(can_fail and exits.can_finish(), "finished", @number),
  }
}

fn Code.declare(edit self, detour: Detour, can_fail: Bool, returns: Type) {
  claim simulation.declares(detour, old @statements, @statements)

  first_value = placeholder(returns)
  proof simulation.declarations(detour, can_fail, first_value, @statements)
  if can_fail { @add(:declare_error(detour.catcher.variable)) }
  @define(detour.value, first_value)
  @define(detour.returned, :bool(false))
  @define(detour.broke, :bool(false))
  @define(detour.continued, :bool(false))
  @define(detour.finished, :bool(false))
}

fn Code.define(edit self, variable: Text?, value: Expression) {
  claim @statements == simulation.with_variable(old @statements, variable, value)

  if variable is some(name) { @add(:define(name, value)) }
}

// The engine can only declare a variable of these types by giving it a value.
fn placeholder(type: Type) -> Expression {
  match type {
    :bool => :bool(false)
    :text => :text(Rope(""))
    else => :int(0)
  }
}

// Goes on with whichever exit waited for the cleanup.
fn Lowering.resume(self, detour: Detour, exits: Exits, scope: Scope, edit code: Code) {
  proved require detour.tells_apart(exits)
  spec site = @site(scope)
  spec from = @mark(old code)
  claim simulation.resumes(detour, exits, Way.all.size, site, from, code.statements)

  for index, way in Way.all {
    invariant simulation.resumes(detour, exits, index, site, from, code.statements)

    spec before = code.statements
    if way.is_among(exits) { @resume_one(way, detour, scope, edit code) }
    proof simulation.next_way(way, detour, exits, site, from, before, code.statements)
  }
}

fn Lowering.resume_one(self, way: Way, detour: Detour, scope: Scope, edit code: Code) {
  spec site = @site(scope)
  spec from = @mark(old code)
  claim simulation.resumes_one(way, detour, site, from, code.statements)

  var exit = Code {}
  match way {
    :returned => @add_return(detour.answer(), scope, edit exit)
    :broke => exit.jump(:break_loop, scope)
    :continued => exit.jump(:continue_loop, scope)
    :failed => exit.raise(:variable(detour.catcher.variable), scope)
  }

  proof simulation.tested_way(way, detour, exit.statements, site, from)
  test = detour.test(way) else return code.statements.append(exit.statements)
  code.add_if(test, exit)
}
