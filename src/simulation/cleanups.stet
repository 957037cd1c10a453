// The lemmas for rewriting a `try` that has a cleanup, in the shape that `Lowering.protect`
// describes.
part of simulation

// Its label has the number of the latest `try`, and its variables were made up between these
// points.
pub spec fn is_new_detour(detour: Detour, before: Used, after: Used) -> Bool {
  label_number(detour.catcher.label) == after.tries and every name: Text {
    if detour.owns(name) { is_new(name, before, after) }
  }
}

spec fn is_clear(detour: Detour, variables: Variables) -> Bool {
  has_flag(variables, detour.returned, false)
    and has_flag(variables, detour.broke, false)
    and has_flag(variables, detour.continued, false)
    and has_flag(variables, detour.finished, false)
}

// What `code` adds to `before` clears the detour's flags, and changes no variable but the detour's.
pub spec fn declares(detour: Detour, before: [Statement], code: [Statement]) -> Bool {
  opaque

  claim if result { before.is_prefix_of(code) }

  before.is_prefix_of(code) and every start: Start { declares_at(detour, before, code, start) }
}

spec fn declares_at(detour: Detour, before: [Statement], code: [Statement], start: Start) -> Bool {
  got = run(before, code, start.converted, start.setting)
  got.outcome is :next
    and got.state.world == start.converted.world
    and is_clear(detour, got.state.variables)
    and every name: Text {
      if not detour.owns(name) {
        got.state.variables.get(name) == start.converted.variables.get(name)
      }
    }
}

pub spec fn with_variable(code: [Statement], variable: Text?, value: Expression) -> [Statement] {
  opaque

  claim code.is_prefix_of(result)

  if variable is some(name) { code + line(:define(name, value)) } else { code }
}

spec fn literal_value(expression: Expression) -> Value? {
  match expression {
    :int(number) => :int(number)
    :bool(truth) => :bool(truth)
    :text(text) => :text(text)
    else => none
  }
}

proof fn run_variable(
  first: [Statement],
  code: [Statement],
  variable: Text?,
  literal: Expression,
  start: Start,
) {
  require first.is_prefix_of(code)

  spec done = run(first, code, start.converted, start.setting)
  claim if done.outcome is :next and literal_value(literal) is some(value) {
    identical(
      run(first, with_variable(code, variable, literal), start.converted, start.setting),
      set_if(done.state, variable, value).ends(:next),
    )
  }

  unfold with_variable(code, variable, literal)
  if variable is some(name) {
    run_one_more(first, code, :define(name, literal), start.converted, start.setting)
  }
}

pub proof fn declarations(
  detour: Detour,
  can_fail: Bool,
  literal: Expression,
  before: [Statement],
) {
  require literal_value(literal) is not none

  spec error = Action.declare_error(detour.catcher.variable)
  spec first = if can_fail { before + line(error) } else { before }
  spec second = with_variable(first, detour.value, literal)
  spec third = with_variable(second, detour.returned, :bool(false))
  spec fourth = with_variable(third, detour.broke, :bool(false))
  spec fifth = with_variable(fourth, detour.continued, :bool(false))
  spec code = with_variable(fifth, detour.finished, :bool(false))
  claim declares(detour, before, code)

  prove every start: Start { declares_at(detour, before, code, start) } by {
    run_one_more(before, before, error, start.converted, start.setting)
    run_variable(before, first, detour.value, literal, start)
    run_variable(before, second, detour.returned, :bool(false), start)
    run_variable(before, third, detour.broke, :bool(false), start)
    run_variable(before, fourth, detour.continued, :bool(false), start)
    run_variable(before, fifth, detour.finished, :bool(false), start)
  }
}

// The variables say that this is how the body was left.
spec fn records(detour: Detour, outcome: Outcome, variables: Variables) -> Bool {
  has_flag(variables, detour.returned, outcome is :returned(_))
    and has_flag(variables, detour.broke, outcome is :broke)
    and has_flag(variables, detour.continued, outcome is :continued)
    and has_flag(variables, detour.finished, outcome is :next)
    and match outcome {
      :next | :broke | :continued => true
      :returned(value) => carries(detour, value, variables)
      :failed(:threw(error)) => variables.get(detour.catcher.variable) == Value.error(error)
      :failed(_) | :left(_) => false
    }
}

// What `code` has added since the mark does what the body does. Unless that stops the run, it then
// goes on, with the body's exit recorded in the detour.
pub spec fn gathers(
  body: [Statement],
  detour: Detour,
  site: Site,
  from: Mark,
  code: [Statement],
) -> Bool {
  opaque

  claim if result { from.code.is_prefix_of(code) }

  from.code.is_prefix_of(code)
    and every start: Start { gathers_at(body, detour, site, from, code, start) }
}

spec fn gathers_at(
  body: [Statement],
  detour: Detour,
  site: Site,
  from: Mark,
  code: [Statement],
  start: Start,
) -> Bool {
  wanted = meaning.block(body, start.original, start.setting.before(), start.handling)
  got = run(from.code, code, start.converted, start.setting)
  if start.fits(site, from.used) {
    waits(wanted, got, start.converted.variables, detour, from.used)
  }
}

spec fn waits(wanted: Done, got: Done, variables: Variables, detour: Detour, used: Used) -> Bool {
  match wanted.outcome {
    :failed(:invalid) => true
    :failed(:stopped(_)) => got.outcome == wanted.outcome and got.state.world == wanted.state.world
    else => got.outcome is :next
      and are_alike(wanted.state, got.state)
      and keeps(variables, got.state.variables, used, none)
      and records(detour, wanted.outcome, got.state.variables)
  }
}

spec fn Site.inside(self, detour: Detour) -> Site {
  Site { ..self, catcher: detour.catcher, on_return: detour, on_jump: detour }
}

// Each exit sets its own flag and no other, so if they all start clear, they say which was taken.
proof fn exit_is_recorded(
  wanted: Done,
  got: Done,
  variables: Variables,
  detour: Detour,
  site: Site,
  used: Used,
  later: Used,
) {
  require detour.has_own_names(), is_new_detour(detour, used, later), is_clear(detour, variables)
  require used.is_within(later), used.tries < later.tries
  require ends_alike(wanted, got, variables, site.inside(detour), later)

  spec closed = if got.outcome is :next {
    set_if(got.state, detour.finished, :bool(true)).ends(:next)
  } else {
    got
  }

  claim waits(wanted, leaving(closed, detour.catcher.label), variables, detour, used)
}

pub proof fn protected_body(
  body: [Statement],
  lowered: [Statement],
  closed: [Statement],
  detour: Detour,
  site: Site,
  from: Mark,
  middle: Mark,
) {
  require detour.has_own_names(), is_new_detour(detour, from.used, middle.used)
  require from.used.is_within(middle.used), 0 <= from.used.tries < middle.used.tries
  require declares(detour, from.code, middle.code)
  require lowers_block(body, lowered, site.inside(detour), middle.used)
  require closed == with_flag(lowered, detour.finished), closed.size <= Size.max_items()

  spec last = Action.block(detour.catcher.label, closed)
  spec code = middle.code + line(last)
  claim gathers(body, detour, site, from, code)

  prove every start: Start { gathers_at(body, detour, site, from, code, start) } by {
    if start.fits(site, from.used) {
      declared = run(from.code, middle.code, start.converted, start.setting).state
      inner = start.at(start.original, declared)
      prove declares_at(detour, from.code, middle.code, start)
      prove changes_nothing(start, declared, from.used)
      prove inner.fits(site.inside(detour), middle.used)

      wanted = meaning.block(body, start.original, start.setting.before(), start.handling)
      got = run([], lowered, declared, start.setting)
      use_lowers(body, site.inside(detour), Mark { ..middle, code: [] }, lowered, inner)
      exit_is_recorded(wanted, got, declared.variables, detour, site, from.used, middle.used)
      run_flag([], lowered, detour.finished, declared, start.setting)
      run_one_more(from.code, middle.code, last, start.converted, start.setting)
      unfold meaning.perform(last, declared, start.setting.after(), none)
    }
  }
}

// The body has no way out, so the cleanup is left out.
pub proof fn unused_cleanup(
  body: [Statement],
  cleanup: [Statement],
  detour: Detour,
  site: Site,
  from: Mark,
  code: [Statement],
) {
  require body.size <= Size.max_items(), cleanup.size <= Size.max_items()
  require gathers(body, detour, site, from, code)
  require every exit: possible.Exit {
    not possible.block_exit(body, exit, site.escapes, site.caught)
  }

  spec action = Action.protect(body, cleanup)
  claim lowers_action(action, site, from, code)

  prove every start: Start { lowers_action_at(action, site, from, code, start) } by {
    predicted.block(body, start.original, start.given(site))
  }
}

spec fn way_of(outcome: Outcome) -> Way? {
  match outcome {
    :returned(_) => :returned
    :broke => :broke
    :continued => :continued
    :failed(_) => :failed
    :next | :left(_) => none
  }
}

// The outcome is one of the first `count` ways.
spec fn is_before(outcome: Outcome, count: Int) -> Bool {
  way_of(outcome) is some(way) and Int(way) < count
}

spec fn is_expected(outcome: Outcome, exits: Exits) -> Bool {
  if way_of(outcome) is some(way) { way.is_among(exits) } else { exits.can_finish() }
}

// A start just after a cleanup, and the exit that has waited for it.
spec data Resumption { start: Start, outcome: Outcome }

spec fn Resumption.fits(self, detour: Detour, site: Site, used: Used) -> Bool {
  @start.fits(site, used) and records(detour, @outcome, @start.converted.variables)
}

spec fn Resumption.is_taken(self, site: Site, from: Mark, code: [Statement]) -> Bool {
  got = run(from.code, code, @start.converted, @start.setting)
  got.outcome is not :next
    and ends_alike(@start.original.ends(@outcome), got, @start.converted.variables, site, from.used)
}

spec fn Resumption.passes(self, from: Mark, code: [Statement]) -> Bool {
  identical(run(from.code, code, @start.converted, @start.setting), @start.converted.ends(:next))
}

// The code since the mark takes this exit if it's waiting. If there's a test, later ones pass it.
pub spec fn resumes_one(
  way: Way,
  detour: Detour,
  site: Site,
  from: Mark,
  code: [Statement],
) -> Bool {
  opaque

  claim if result { from.code.is_prefix_of(code) }

  from.code.is_prefix_of(code)
    and every waiting: Resumption { resumes_one_at(way, detour, site, from, code, waiting) }
}

spec fn resumes_one_at(
  way: Way,
  detour: Detour,
  site: Site,
  from: Mark,
  code: [Statement],
  waiting: Resumption,
) -> Bool {
  if not waiting.fits(detour, site, from.used) or is_before(waiting.outcome, Int(way)) {
    return true
  }

  if way_of(waiting.outcome) == way {
    waiting.is_taken(site, from, code)
  } else {
    detour.test(way) is none or waiting.passes(from, code)
  }
}

spec fn is_exit(code: [Statement], way: Way, detour: Detour, site: Site) -> Bool {
  match way {
    :returned =>
      code == with_return([], detour.answer(), site) and can_carry(site.on_return, detour.answer())
    :broke => code == with_jump([], :break_loop, site.on_jump)
    :continued => code == with_jump([], :continue_loop, site.on_jump)
    :failed => code == raising(:variable(detour.catcher.variable), site.catcher)
  }
}

proof fn run_exit(
  exit: [Statement],
  way: Way,
  detour: Detour,
  site: Site,
  used: Used,
  waiting: Resumption,
) {
  require is_exit(exit, way, detour, site),
    waiting.fits(detour, site, used),
    way_of(waiting.outcome) == way
  claim waiting.is_taken(site, Mark { code: [], used }, exit)

  start = waiting.start
  match way {
    :returned => run_return([], detour.answer(), site, used, start)
    :broke => run_jump([], :break_loop, site, used, start)
    :continued => run_jump([], :continue_loop, site, used, start)
    :failed => run_raising(
      [],
      :variable(detour.catcher.variable),
      site.catcher,
      start.converted,
      start.setting,
    )
  }
}

proof fn run_test(way: Way, detour: Detour, outcome: Outcome, state: State, setting: Setting) {
  require records(detour, outcome, state.variables), not is_before(outcome, Int(way))
  claim if detour.test(way) is some(test) {
    meaning.evaluate(test, state, setting.after())
      == state.world.gives(:value(:bool(way_of(outcome) == way)))
  }
}

pub proof fn tested_way(way: Way, detour: Detour, exit: [Statement], site: Site, from: Mark) {
  require is_exit(exit, way, detour, site), exit.size <= Size.max_items()

  spec code = from.code
    + if detour.test(way) is some(test) { line(:branch(test, exit, [])) } else { exit }
  claim resumes_one(way, detour, site, from, code)

  prove every waiting: Resumption { resumes_one_at(way, detour, site, from, code, waiting) } by {
    Start { converted, setting, .. } = waiting.start
    if waiting.fits(detour, site, from.used) and not is_before(waiting.outcome, Int(way)) {
      if way_of(waiting.outcome) == way { run_exit(exit, way, detour, site, from.used, waiting) }
      if detour.test(way) is some(test) {
        run_test(way, detour, waiting.outcome, converted, setting)
        run_one_more(from.code, from.code, :branch(test, exit, []), converted, setting)
      }
    }
  }
}

// The code since the mark takes a waiting exit that's one of the first `count` ways, and any other
// passes through it.
pub spec fn resumes(
  detour: Detour,
  exits: Exits,
  count: Int,
  site: Site,
  from: Mark,
  code: [Statement],
) -> Bool {
  opaque

  claim if result { from.code.is_prefix_of(code) }

  from.code.is_prefix_of(code)
    and every waiting: Resumption { resumes_at(detour, exits, count, site, from, code, waiting) }
}

spec fn resumes_at(
  detour: Detour,
  exits: Exits,
  count: Int,
  site: Site,
  from: Mark,
  code: [Statement],
  waiting: Resumption,
) -> Bool {
  if not waiting.fits(detour, site, from.used) or not is_expected(waiting.outcome, exits) {
    return true
  }

  if is_before(waiting.outcome, count) {
    waiting.is_taken(site, from, code)
  } else {
    waiting.passes(from, code)
  }
}

pub proof fn next_way(
  way: Way,
  detour: Detour,
  exits: Exits,
  site: Site,
  from: Mark,
  before: [Statement],
  code: [Statement],
) {
  require detour.tells_apart(exits), resumes(detour, exits, Int(way), site, from, before)

  spec middle = Mark { ..from, code: before }

  require if way.is_among(exits) {
    resumes_one(way, detour, site, middle, code)
  } else {
    code == before
  }

  claim resumes(detour, exits, Int(way) + 1, site, from, code)

  prove every waiting: Resumption {
    resumes_at(detour, exits, Int(way) + 1, site, from, code, waiting)
  } by {
    if way.is_among(exits) {
      run_in_turn(from.code, before, code, waiting.start.converted, waiting.start.setting)
    }
  }
}

// The body's code ends at `middle`. `lowered` is the cleanup's, and if that can finish, the rest of
// `code` goes on with the body's exit.
pub proof fn whole_cleanup(
  body: [Statement],
  cleanup: [Statement],
  lowered: [Statement],
  detour: Detour,
  exits: Exits,
  site: Site,
  from: Mark,
  middle: Mark,
  later: Used,
  code: [Statement],
) {
  require body.size <= Size.max_items(),
    cleanup.size <= Size.max_items(),
    lowered.size <= Size.max_items()
  require from.used.is_within(middle.used), middle.used.is_within(later)
  require gathers(body, detour, site, from, middle.code), middle.used.has_detour(detour)
  require lowers_block(cleanup, lowered, site, middle.used)
  require every exit: possible.Exit {
    if possible.block_exit(body, exit, site.escapes, site.caught) { exits.has(exit) }
  }

  spec last = Action.block(none, lowered)
  spec cleaned = Mark { code: middle.code + line(last), used: later }

  require if possible.block_exit(cleanup, :jump(:next), site.escapes, site.caught) {
    resumes(detour, exits, Way.all.size, site, cleaned, code)
  } else {
    code == cleaned.code
  }

  spec action = Action.protect(body, cleanup)
  claim lowers_action(action, site, from, code)

  prove every start: Start { lowers_action_at(action, site, from, code, start) } by {
    before = start.setting.before()
    done = meaning.block(body, start.original, before, start.handling)
    ready = run(from.code, middle.code, start.converted, start.setting).state
    prove gathers_at(body, detour, site, from, middle.code, start)
    run_one_more(from.code, middle.code, last, start.converted, start.setting)
    run_in_turn(from.code, cleaned.code, code, start.converted, start.setting)
    unfold meaning.perform(action, start.original, before, start.handling)
    if start.fits(site, from.used) and done.outcome is not :failed(:stopped(_) | :invalid) {
      inner = start.at(done.state, ready)
      wanted = meaning.block(cleanup, done.state, before, start.handling)
      got = run([], lowered, ready, start.setting)
      goes_on(start, done.state, ready, site, from.used, middle.used)
      use_lowers(cleanup, site, Mark { ..middle, code: [] }, lowered, inner)
      prove identical(meaning.perform(last, ready, start.setting.after(), none), got)
      if wanted.outcome is :next {
        waiting = Resumption { start: start.at(wanted.state, got.state), outcome: done.outcome }
        predicted.block(body, start.original, start.given(site))
        predicted.block(cleanup, done.state, start.given(site))
        stays_recorded(detour, done.outcome, ready.variables, got.state.variables, middle.used)
        goes_on(start, wanted.state, got.state, site, from.used, later)
        prove is_expected(done.outcome, exits)
        prove resumes_at(detour, exits, Way.all.size, site, cleaned, code, waiting)
      }
    }
  }
}

// The detour's variables have been made up by now.
pub spec fn Used.has_detour(self, detour: Detour) -> Bool {
  opaque
  every name: Text {
    if detour.owns(name) { is_made_up(name) and @has(name) }
  }
}

// So nothing in the cleanup can change the exit that's waiting.
proof fn stays_recorded(
  detour: Detour,
  outcome: Outcome,
  before: Variables,
  after: Variables,
  used: Used,
) {
  require used.has_detour(detour),
    records(detour, outcome, before),
    keeps(before, after, used, none)
  claim records(detour, outcome, after)
}
