// The lemmas for rewriting a `return`, a `break` or a `continue`, which may have to take a detour.
part of simulation

// Each `with_` function is `code`, followed by the new code for one thing.

pub spec fn with_flag(code: [Statement], flag: Text?) -> [Statement] {
  if flag is some(name) { code + line(:assign(name, :bool(true))) } else { code }
}

spec fn with_detour(code: [Statement], flag: Text?, detour: Detour) -> [Statement] {
  with_flag(code, flag) + line(:leave(detour.catcher.label))
}

pub spec fn with_jump(code: [Statement], action: Action, on_jump: Detour?) -> [Statement] {
  detour = on_jump else return code + line(action)
  with_detour(code, if action is :break_loop { detour.broke } else { detour.continued }, detour)
}

pub spec fn with_return(code: [Statement], value: Expression?, site: Site) -> [Statement] {
  opaque

  claim code.is_prefix_of(result)

  detour = site.on_return else return code + line(plain_return(value, site))
  with_detour(with_answer(code, value, detour), detour.returned, detour)
}

spec fn with_answer(code: [Statement], value: Expression?, detour: Detour) -> [Statement] {
  if detour.value is some(name) and value is some(answer) {
    code + line(:assign(name, answer))
  } else {
    code
  }
}

spec fn plain_return(value: Expression?, site: Site) -> Action {
  :return_value(if site.returns_result { :ok(value) } else { value })
}

// A detour has a variable for the value just if there is one.
pub spec fn can_carry(detour: Detour?, value: Expression?) -> Bool {
  if detour is some(one) { (one.value is none) == (value is none) }
}

spec fn set_if(state: State, variable: Text?, value: Value) -> State {
  if variable is some(name) { state.set(name, value) } else { state }
}

proof fn run_flag(
  first: [Statement],
  code: [Statement],
  flag: Text?,
  state: State,
  setting: Setting,
) {
  require first.is_prefix_of(code)

  spec done = run(first, code, state, setting)
  claim identical(
    run(first, with_flag(code, flag), state, setting),
    if done.outcome is :next { set_if(done.state, flag, :bool(true)).ends(:next) } else { done },
  )

  if flag is some(name) {
    run_one_more(first, code, :assign(name, :bool(true)), state, setting)
  }
}

proof fn run_detour(
  code: [Statement],
  flag: Text?,
  detour: Detour,
  state: State,
  setting: Setting,
) {
  claim identical(
    run(code, with_detour(code, flag, detour), state, setting),
    set_if(state, flag, :bool(true)).ends(:left(meaning.Label { name: detour.catcher.label })),
  )

  run_flag(code, code, flag, state, setting)
}

proof fn run_jump(code: [Statement], action: Action, site: Site, used: Used, start: Start) {
  require action is :break_loop | :continue_loop, start.fits(site, used)
  claim ends_alike(
    start.original.ends(if action is :break_loop { :broke } else { :continued }),
    run(code, with_jump(code, action, site.on_jump), start.converted, start.setting),
    start.converted.variables,
    site,
    used,
  )

  if site.on_jump is some(detour) {
    flag = if action is :break_loop { detour.broke } else { detour.continued }
    run_detour(code, flag, detour, start.converted, start.setting)
  }
}

pub proof fn jump(action: Action, site: Site, from: Mark) {
  require action is :break_loop | :continue_loop

  spec code = with_jump(from.code, action, site.on_jump)
  claim lowers_action(action, site, from, code)

  prove every start: Start { lowers_action_at(action, site, from, code, start) } by {
    run_jump(from.code, action, site, from.used, start)
  }
}

proof fn run_return(code: [Statement], value: Expression?, site: Site, used: Used, start: Start) {
  require can_carry(site.on_return, value), start.fits(site, used)

  spec found = if value is some(answer) {
    meaning.evaluate(answer, start.converted, start.setting.after())
  } else {
    start.converted.world.gives(:value(:unit))
  }

  spec got = run(code, with_return(code, value, site), start.converted, start.setting)
  claim match found.answer {
    :failed(failure) => identical(got, start.converted.in_world(found.world).ends(:failed(failure)))
    :value(answer) => ends_alike(
      start.original.in_world(found.world).ends(:returned(answer)),
      got,
      start.converted.variables,
      site,
      used,
    )
  }

  if site.on_return is some(detour) {
    stored = with_answer(code, value, detour)
    ready = run(code, stored, start.converted, start.setting).state
    if detour.value is some(name) and value is some(answer) {
      run_one_more(code, code, :assign(name, answer), start.converted, start.setting)
    }

    unfold detour.has_own_names()
    run_in_turn(code, stored, with_return(code, value, site), start.converted, start.setting)
    run_detour(stored, detour.returned, detour, ready, start.setting)
  } else {
    run_one_more(code, code, plain_return(value, site), start.converted, start.setting)
  }
}

pub proof fn bare_return(site: Site, from: Mark) {
  require can_carry(site.on_return, none)

  spec action = Action.return_value(none)
  spec code = with_return(from.code, none, site)
  claim lowers_action(action, site, from, code)

  prove every start: Start { lowers_action_at(action, site, from, code, start) } by {
    run_return(from.code, none, site, from.used, start)
  }
}

pub proof fn returned_value(
  value: Expression,
  remainder: Expression,
  site: Site,
  from: Mark,
  middle: Mark,
) {
  require computes(value, remainder, site, from, middle), can_carry(site.on_return, remainder)

  spec action = Action.return_value(value)
  spec code = with_return(middle.code, remainder, site)
  claim lowers_action(action, site, from, code)

  prove every start: Start { lowers_action_at(action, site, from, code, start) } by {
    wanted = meaning.evaluate(value, start.original, start.setting.before())
    ready = run(from.code, middle.code, start.converted, start.setting)
    use_computes(value, remainder, site, from, middle, start)
    run_in_turn(from.code, middle.code, code, start.converted, start.setting)
    if ready.outcome is :next and wanted.answer is not :failed(:invalid) {
      original = start.original.in_world(ready.state.world)
      goes_on(start, original, ready.state, site, from.used, middle.used)
      run_return(middle.code, remainder, site, middle.used, start.at(original, ready.state))
    }
  }
}
