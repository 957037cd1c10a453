// Rewrites a `try` and its handlers.
part of lowering

// The new code has this shape, without the parts that can't be reached:
//   done1: {
//     let _error1: Error;
//     try1: { BODY  break done1; }
//     if _error1 is Kind { HANDLER  break done1; }
//     PASS THE ERROR ON
//   }
fn Lowering.attempt(
  edit self,
  body: [Statement],
  handlers: [Handler],
  scope: Scope,
  edit code: Code,
) {
  spec site = (old self).site(scope)
  spec from = (old self).mark(old code)
  claim simulation.lowers_action(:attempt(body, handlers), site, from, code.statements)

  exits = flow.of_block(body, @escapes, scope.caught)
  routes = flow.route(exits.errors, handlers)
  if routes.caught.all(caught => caught.is_empty()) {
    new_body = @block(body, scope).statements
    proof simulation.unused_handlers(body, handlers, new_body, site, from)
    return code.add(:block(none, new_body))
  }

  this = @next_try()
  spec used = @used()
  var new_body = @block(body, Scope { ..scope, catcher: this })
  spec lowered = new_body.statements
  if exits.can_finish() { new_body.add(:leave(this.end_label())) }
  spec closed = new_body.statements

  var whole = Code {}
  whole.add(:declare_error(this.variable))
  whole.add(:block(this.body_label(), new_body.statements))
  spec dispatch = Dispatch {
    handlers,
    errors: exits.errors.keys(),
    names: this.names(),
    site,
    head: Mark { code: whole.statements, used },
  }

  prove simulation.guards(dispatch, body, lowered, closed, from.used)

  // An error is left over just if no handler takes it. Saying so keeps the proof quick.
  prove every kind: Text {
    routes.uncaught.has(kind)
      == (dispatch.errors.has(kind) and meaning.handler_for(handlers, kind) is none)
  }

  @handlers(handlers, routes, this, scope, edit whole, proof_only(dispatch))
  spec handled = whole.statements
  if not routes.uncaught.is_empty() { whole.raise(:variable(this.variable), scope) }
  proof simulation.whole_try(dispatch, body, lowered, closed, handled, whole.statements, from)
  code.add(:block(this.end_label(), whole.statements))
}

fn Lowering.handlers(
  edit self,
  handlers: [Handler],
  routes: Routes,
  owner: Try,
  scope: Scope,
  edit code: Code,
  dispatch: ProofOnly<Dispatch>,
) {
  proved require dispatch.handlers == handlers
    and dispatch.names == owner.names()
    and dispatch.has_own_end()
  proved require identical(dispatch.site, @site(scope))
  proved require dispatch.head.code == code.statements and dispatch.head.used.is_within(@used())
  proved require are_routes_of(routes, dispatch)
  claim simulation.dispatches(dispatch, handlers.size, code.statements)

  // At first there are no handlers, and every error is still waiting.
  proof simulation.no_handlers(dispatch)
  for index, handler in handlers {
    // The code so far deals with the errors that the handlers so far catch.
    invariant simulation.dispatches(dispatch, index, code.statements)

    caught = routes.caught[index]
    prove dispatch.sends(index, caught.keys())
    spec (before, used) = (code.statements, @used())
    if caught.is_empty() { continue }

    // A handler's own errors go to the enclosing `try`, and not to the handlers beside it.
    var handling = @handler(handler, owner, Scope { ..scope, handling: owner, caught })
    spec lowered = handling.statements
    prove simulation.is_next_handler(dispatch, index, caught.keys(), lowered, used)
    is_last =
      routes.uncaught.is_empty() and routes.caught[index + 1..].all(later => later.is_empty())
    if handler.kind is some(kind) and not is_last {
      if flow.of_block(handler.body, @escapes, caught).can_finish() {
        handling.add(:leave(owner.end_label()))
      }

      proof simulation.tested_handler(
        dispatch,
        index,
        kind,
        caught.keys(),
        lowered,
        handling.statements,
        used,
        before,
      )
      code.add_if(:inspect(owner.variable, :is_kind(kind)), handling)
    } else {
      prove every kind: Text {
        if dispatch.errors.has(kind) and meaning.handler_for(handlers, kind) is some(later) {
          routes.caught[later].has(kind) and later <= index
        }
      }

      code.add(:comment("// Only {caught.keys().sorted().join(" or ")} can get here."))
      proof simulation.last_handler(
        dispatch,
        index,
        caught.keys(),
        lowered,
        used,
        before,
        code.statements,
      )
      code.statements.append(handling.statements)
    }
  }
}

spec fn are_routes_of(routes: Routes, dispatch: Dispatch) -> Bool {
  routes.caught.size == dispatch.handlers.size
    and (every index in 0..routes.caught.size {
      dispatch.sends(index, routes.caught[index].keys())
    })
    and routes.uncaught.is_empty() == dispatch.is_closed(dispatch.handlers.size)
}

fn Lowering.handler(edit self, handler: Handler, owner: Try, scope: Scope) -> Code {
  proved require scope.handling == owner
  spec site = (old self).site(scope)
  claim simulation.lowers_handler(handler, result.statements, site, (old self).used())

  var code = Code {}
  if handler.kind is some(kind) {
    for index, name in handler.bindings {
      code.add(:define(name, :inspect(owner.variable, :field(kind, @kinds[kind][index].name))))
    }
  }

  spec middle = @mark(code)
  @statements(handler.body, scope, edit code)
  proof simulation.bound_handler(handler, owner.variable, site, middle, code.statements)
  code
}
