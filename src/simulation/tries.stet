// The lemmas for rewriting a `try`, in the shape that `Lowering.attempt` describes.
part of simulation

// None of the body's errors has a handler, so the handlers are left out.
pub proof fn unused_handlers(
  body: [Statement],
  handlers: [Handler],
  code: [Statement],
  site: Site,
  from: Mark,
) {
  require lowers_block(body, code, site, from.used)
  require every kind: Text {
    if possible.block_exit(body, :error(kind), site.escapes, site.caught) {
      not possible.is_caught(handlers, :error(kind))
    }
  }

  spec action = Action.attempt(body, handlers)
  spec last = Action.block(none, code)
  claim lowers_action(action, site, from, from.code + line(last))

  prove every start: Start { performs_alike(action, last, site, from.used, start) } by {
    predicted.block(body, start.original, start.given(site))
    unfold meaning.perform(action, start.original, start.setting.before(), start.handling)
  }
}

// Starting with an error of one of the site's kinds, `code` does what the handler does.
pub spec fn lowers_handler(handler: Handler, code: [Statement], site: Site, used: Used) -> Bool {
  opaque
  every start: Start { lowers_handler_at(handler, code, site, used, start) }
}

spec fn lowers_handler_at(
  handler: Handler,
  code: [Statement],
  site: Site,
  used: Used,
  start: Start,
) -> Bool {
  if start.handling is some(error) and possible.catches(handler, error.kind) {
    adds_alike(
      meaning.handle(handler, error, start.original, start.setting.before()),
      site,
      Mark { code: [], used },
      code,
      start,
    )
  }
}

// `code` defines the first of the handler's names, each from its field of the error in `variable`.
pub spec fn binds(handler: Handler, variable: Text, kinds: Kinds, code: [Statement]) -> Bool {
  code.size <= handler.bindings.size and every index in 0..code.size {
    handler.kind is some(kind)
      and kinds.get(kind) is some(fields)
      and index < fields.size
      and code[index].action
        == :define(handler.bindings[index], :inspect(variable, :field(kind, fields[index].name)))
  }
}

proof fn run_bindings(
  handler: Handler,
  variable: Text,
  error: Error,
  code: [Statement],
  site: Site,
  used: Used,
  start: Start,
) {
  require binds(handler, variable, site.kinds, code),
    start.fits(site, used),
    start.handling == error
  require site.handling is some(handling) and handling.variable == variable
  require possible.catches(handler, error.kind),
    meaning.can_bind(handler, error, start.setting.before())
  decreases code.size

  spec got = meaning.block(code, start.converted, start.setting.after(), none)
  claim got.outcome is :next and got.state.world == start.converted.world
  claim agree(
    meaning.bound(handler.bindings[..code.size], error.fields, start.original.variables),
    got.state.variables,
  )
  claim keeps(start.converted.variables, got.state.variables, used, none)

  if code.last() is some(last) and last.action is :define(_, value) {
    earlier = code[..code.size - 1]
    run_bindings(handler, variable, error, earlier, site, used, start)
  }
}

pub proof fn bound_handler(
  handler: Handler,
  variable: Text,
  site: Site,
  middle: Mark,
  code: [Statement],
) {
  require binds(handler, variable, site.kinds, middle.code),
    handler.kind is none or middle.code.size == handler.bindings.size
  require site.handling is some(handling) and handling.variable == variable
  require lowers(handler.body, site, middle, code)
  claim lowers_handler(handler, code, site, middle.used)

  prove every start: Start { lowers_handler_at(handler, code, site, middle.used, start) } by {
    if start.handling is some(error) {
      if meaning.can_bind(handler, error, start.setting.before()) {
        original = State {
          ..start.original,
          variables: meaning.bound(handler.bindings, error.fields, start.original.variables),
        }

        converted = run([], middle.code, start.converted, start.setting).state
        run_bindings(handler, variable, error, middle.code, site, middle.used, start)
        run_in_turn([], middle.code, code, start.converted, start.setting)
        goes_on(start, original, converted, site, middle.used, middle.used)

        // Once the names are bound, the handler's body runs like any other block.
        use_lowers(handler.body, site, middle, code, start.at(original, converted))
      }
    }
  }
}

// The two labels and the variable of one `try`. Only proofs use this, but as `spec data` its texts
// would have no limit on their size, which the lemmas need.
pub data Names { catcher: Catcher, end: Text }

// A `try` whose handlers are being added. `errors` has the kinds that its body can throw, and
// `head` is the code that comes before the handlers.
pub spec data Dispatch { handlers: [Handler], errors: [Text], names: Names, site: Site, head: Mark }

pub spec fn Dispatch.handler_site(self, caught: [Text]) -> Site {
  Site { ..@site, handling: @names.catcher, caught }
}

// Every error goes to one of the first `count` handlers.
pub spec fn Dispatch.is_closed(self, count: Int) -> Bool {
  every kind: Text {
    if @errors.has(kind) {
      meaning.handler_for(@handlers, kind) is some(index) and index < count
    }
  }
}

// `caught` has just the kinds that go to this handler.
pub spec fn Dispatch.sends(self, index: Int, caught: [Text]) -> Bool {
  every kind: Text {
    caught.has(kind) == (@errors.has(kind) and meaning.handler_for(@handlers, kind) == index)
  }
}

// The code after the head deals with each error that goes to one of the first `count` handlers, and
// any other error passes through it.
pub spec fn dispatches(dispatch: Dispatch, count: Int, code: [Statement]) -> Bool {
  opaque

  claim if result { dispatch.head.code.is_prefix_of(code) }

  dispatch.head.code.is_prefix_of(code)
    and every start: Start { dispatches_at(dispatch, count, code, start) }
}

spec fn dispatches_at(dispatch: Dispatch, count: Int, code: [Statement], start: Start) -> Bool {
  error = start.handling else return true
  if not start.fits(dispatch.handler_site(dispatch.errors), dispatch.head.used) { return true }

  got = run(dispatch.head.code, code, start.converted, start.setting)
  if meaning.handler_for(dispatch.handlers, error.kind) is some(index) and index < count {
    wanted = meaning.handle(dispatch.handlers[index], error, start.original, start.setting.before())
    wanted.outcome is :failed(:invalid)
      or (ends_alike(
        wanted,
        leaving(got, dispatch.names.end),
        start.converted.variables,
        dispatch.site,
        dispatch.head.used,
      ) and (got.outcome is not :next or dispatch.is_closed(count)))
  } else {
    identical(got, start.converted.ends(:next))
  }
}

// How a block with this label ends, given how its body did.
spec fn leaving(done: Done, label: Text) -> Done {
  if done.outcome is :left(target) and target.name == label { done.state.ends(:next) } else { done }
}

// An error or a detour that leaves the `try` isn't taken for its end.
pub spec fn Dispatch.has_own_end(self) -> Bool {
  label_number(@names.end) == 0 and if @site.catcher is some(outer) { outer.label != @names.end }
}

pub proof fn no_handlers(dispatch: Dispatch) { claim dispatches(dispatch, 0, dispatch.head.code) }

// The handler at `index` is reached by the kinds in `caught`, and `handling` is its new code.
pub spec fn is_next_handler(
  dispatch: Dispatch,
  index: Int,
  caught: [Text],
  handling: [Statement],
  used: Used,
) -> Bool {
  0 <= index < dispatch.handlers.size
    and (any kind: Text { caught.has(kind) })
    and dispatch.sends(index, caught)
    and dispatch.has_own_end()
    and dispatch.head.used.is_within(used)
    and lowers_handler(dispatch.handlers[index], handling, dispatch.handler_site(caught), used)
}

proof fn run_handler(
  dispatch: Dispatch,
  index: Int,
  caught: [Text],
  handling: [Statement],
  used: Used,
  error: Error,
  start: Start,
) {
  require is_next_handler(dispatch, index, caught, handling, used)
  require start.handling == error,
    start.fits(dispatch.handler_site(dispatch.errors), dispatch.head.used)

  spec wanted =
    meaning.handle(dispatch.handlers[index], error, start.original, start.setting.before())
  claim not dispatch.is_closed(index)
  claim if meaning.handler_for(dispatch.handlers, error.kind) == index {
    ends_alike(
      wanted,
      run([], handling, start.converted, start.setting),
      start.converted.variables,
      dispatch.site,
      dispatch.head.used,
    )
      and (wanted.outcome is not :next
        or possible.block_exit(
          dispatch.handlers[index].body,
          :jump(:next),
          dispatch.site.escapes,
          caught,
        ))
  }

  if meaning.handler_for(dispatch.handlers, error.kind) == index {
    site = dispatch.handler_site(caught)
    predicted.handler(dispatch.handlers[index], error, start.original, start.given(site))
  }
}

// If `code` can finish, `closed` follows it with a `break` out of the label.
pub spec fn then_leaves(
  code: [Statement],
  closed: [Statement],
  can_finish: Bool,
  label: Text,
) -> Bool {
  closed == if can_finish { code + line(:leave(label)) } else { code }
}

proof fn run_leaving(
  code: [Statement],
  closed: [Statement],
  can_finish: Bool,
  label: Text,
  state: State,
  setting: Setting,
) {
  require then_leaves(code, closed, can_finish, label)

  spec done = run([], code, state, setting)
  claim identical(
    run([], closed, state, setting),
    if can_finish and done.outcome is :next {
      done.state.ends(:left(meaning.Label { name: label }))
    } else {
      done
    },
  )
}

// The handler's code comes after a test of the error's kind.
pub proof fn tested_handler(
  dispatch: Dispatch,
  index: Int,
  kind: Text,
  caught: [Text],
  handling: [Statement],
  closed: [Statement],
  used: Used,
  code: [Statement],
) {
  require dispatches(dispatch, index, code),
    is_next_handler(dispatch, index, caught, handling, used)
  require dispatch.handlers[index].kind == kind

  spec can_finish =
    possible.block_exit(dispatch.handlers[index].body, :jump(:next), dispatch.site.escapes, caught)

  require then_leaves(handling, closed, can_finish, dispatch.names.end)

  spec test = Expression.inspect(dispatch.names.catcher.variable, :is_kind(kind))
  spec longer = code + line(:branch(test, closed, []))
  claim dispatches(dispatch, index + 1, longer)

  prove every start: Start { dispatches_at(dispatch, index + 1, longer, start) } by {
    if start.handling is some(error) {
      run_handler(dispatch, index, caught, handling, used, error, start)
      run_one_more(
        dispatch.head.code,
        code,
        :branch(test, closed, []),
        start.converted,
        start.setting,
      )
      run_if(test, closed, start.converted, start.setting)
      run_leaving(handling, closed, can_finish, dispatch.names.end, start.converted, start.setting)
    }
  }
}

// Only this handler's errors are left, so its code needs no test.
pub proof fn last_handler(
  dispatch: Dispatch,
  index: Int,
  caught: [Text],
  handling: [Statement],
  used: Used,
  code: [Statement],
  commented: [Statement],
) {
  require dispatches(dispatch, index, code),
    is_next_handler(dispatch, index, caught, handling, used)
  require dispatch.is_closed(index + 1)
  require commented.last() is some(comment)
    and comment.action is :comment(_)
    and commented == code + line(comment.action)

  spec longer = commented + handling
  claim dispatches(dispatch, index + 1, longer)

  prove every start: Start { dispatches_at(dispatch, index + 1, longer, start) } by {
    if start.handling is some(error) {
      action = commented[commented.size - 1].action
      run_handler(dispatch, index, caught, handling, used, error, start)
      run_one_more(dispatch.head.code, code, action, start.converted, start.setting)
      run_in_turn(dispatch.head.code, commented, longer, start.converted, start.setting)
    }
  }
}

// The head declares the error's variable, and runs the body's new code inside its label.
pub spec fn guards(
  dispatch: Dispatch,
  body: [Statement],
  lowered: [Statement],
  closed: [Statement],
  used: Used,
) -> Bool {
  require closed.size <= Size.max_items()

  Dispatch { site, names, head, .. } = dispatch
  is_new(names.catcher.variable, used, head.used)
    and used.is_within(head.used)
    and names.catcher.label != names.end
    and label_number(names.catcher.label) > used.tries
    and label_number(names.end) == 0
    and lowers_block(body, lowered, Site { ..site, catcher: names.catcher }, head.used)
    and then_leaves(
      lowered,
      closed,
      possible.block_exit(body, :jump(:next), site.escapes, site.caught),
      names.end,
    )
    and head.code
      == line(:declare_error(names.catcher.variable)) + line(:block(names.catcher.label, closed))
    and every kind: Text {
      if possible.block_exit(body, :error(kind), site.escapes, site.caught) {
        dispatch.errors.has(kind)
      }
    }
}

// The head goes on just if the body throws, and then the error is in its variable.
proof fn run_head(
  dispatch: Dispatch,
  body: [Statement],
  lowered: [Statement],
  closed: [Statement],
  used: Used,
  start: Start,
) {
  require closed.size <= Size.max_items()
  require guards(dispatch, body, lowered, closed, used), start.fits(dispatch.site, used)

  spec wanted = meaning.block(body, start.original, start.setting.before(), start.handling)
  spec got = run([], dispatch.head.code, start.converted, start.setting)
  claim match wanted.outcome {
    :failed(:invalid) => true
    :failed(:threw(error)) => got.outcome is :next
      and keeps(start.converted.variables, got.state.variables, used, none)
      and Start { ..start.at(wanted.state, got.state), handling: error }.fits(
        dispatch.handler_site(dispatch.errors),
        dispatch.head.used,
      )
    else => got.outcome is not :next
      and ends_alike(
        wanted,
        leaving(got, dispatch.names.end),
        start.converted.variables,
        dispatch.site,
        used,
      )
  }

  catcher = dispatch.names.catcher
  declared = start.converted.set(catcher.variable, :unit)
  inside = Site { ..dispatch.site, catcher }
  can_finish = possible.block_exit(body, :jump(:next), dispatch.site.escapes, dispatch.site.caught)
  run_one_more([], [], :declare_error(catcher.variable), start.converted, start.setting)
  prove identical(got, leaving(run([], closed, declared, start.setting), catcher.label))

  prove start.at(start.original, declared).fits(inside, dispatch.head.used)
  use_lowers(
    body,
    inside,
    Mark { ..dispatch.head, code: [] },
    lowered,
    start.at(start.original, declared),
  )
  run_leaving(lowered, closed, can_finish, dispatch.names.end, declared, start.setting)
  predicted.block(body, start.original, start.given(dispatch.site))
}

// After the handlers, `code` passes on any error that none of them catches.
pub spec fn passes_on(dispatch: Dispatch, handled: [Statement], code: [Statement]) -> Bool {
  code
    == if dispatch.is_closed(dispatch.handlers.size) {
      handled
    } else {
      handled + raising(:variable(dispatch.names.catcher.variable), dispatch.site.catcher)
    }
}

proof fn run_handlers(
  dispatch: Dispatch,
  handled: [Statement],
  code: [Statement],
  error: Error,
  start: Start,
) {
  require dispatches(dispatch, dispatch.handlers.size, handled),
    passes_on(dispatch, handled, code),
    dispatch.has_own_end()
  require start.handling == error,
    start.fits(dispatch.handler_site(dispatch.errors), dispatch.head.used)

  spec wanted = if meaning.handler_for(dispatch.handlers, error.kind) is some(index) {
    meaning.handle(dispatch.handlers[index], error, start.original, start.setting.before())
  } else {
    start.original.ends(:failed(:threw(error)))
  }

  spec got = run(dispatch.head.code, code, start.converted, start.setting)
  claim ends_alike(
    wanted,
    leaving(got, dispatch.names.end),
    start.converted.variables,
    dispatch.site,
    dispatch.head.used,
  )

  run_in_turn(dispatch.head.code, handled, code, start.converted, start.setting)
  run_raising(
    handled,
    :variable(dispatch.names.catcher.variable),
    dispatch.site.catcher,
    start.converted,
    start.setting,
  )
}

pub proof fn whole_try(
  dispatch: Dispatch,
  body: [Statement],
  lowered: [Statement],
  closed: [Statement],
  handled: [Statement],
  code: [Statement],
  from: Mark,
) {
  require closed.size <= Size.max_items()
  require guards(dispatch, body, lowered, closed, from.used), dispatch.has_own_end()
  require dispatches(dispatch, dispatch.handlers.size, handled), passes_on(dispatch, handled, code)
  require dispatch.handlers.size <= Size.max_items()

  spec action = Action.attempt(body, dispatch.handlers)
  spec last = Action.block(dispatch.names.end, code)
  claim lowers_action(action, dispatch.site, from, from.code + line(last))

  prove every start: Start {
    performs_alike(action, last, dispatch.site, from.used, start)
  } by {
    wanted = meaning.block(body, start.original, start.setting.before(), start.handling)
    got = run([], dispatch.head.code, start.converted, start.setting)
    run_head(dispatch, body, lowered, closed, from.used, start)
    run_in_turn([], dispatch.head.code, code, start.converted, start.setting)
    if wanted.outcome is :failed(:threw(error)) {
      run_handlers(dispatch, handled, code, error, Start {
        ..start.at(wanted.state, got.state),
        handling: error,
      })
    }
  }

  one_for_one(action, last, dispatch.site, from)
}
