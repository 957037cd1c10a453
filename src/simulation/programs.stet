// Shows that if each function's new body stands in for its old one, the whole programs run alike.
part of simulation

pub spec fn is_conversion(original: Program, converted: Program, escapes: Escapes) -> Bool {
  identical(original.kinds, converted.kinds) and every name: Text {
    match (original.functions.get(name), converted.functions.get(name)) {
      (some(function), some(new)) => new.parameters == function.parameters
        and replaces_body(
          function.body,
          new.body,
          top(original.kinds, escapes, possible.can_fail(escapes, name)),
        )
      (none, none) => not possible.can_fail(escapes, name)
      else => false
    }
  }
}

// This goes by induction on the number of calls that may yet be in progress.
proof fn all_calls_agree(setting: Setting) {
  require inference.is_complete(setting.original, setting.escapes)
  require is_conversion(setting.original, setting.converted, setting.escapes)
  decreases setting.calls_left
  claim setting.calls_agree()

  inside = Setting { ..setting, calls_left: setting.calls_left - 1 }
  if setting.calls_left > 0 { all_calls_agree(inside) }
  prove every name: Text {
    every call: Call { setting.agrees_on(name, call) }
  } by {
    if setting.original.functions.get(name) is some(function)
        and setting.converted.functions.get(name) is some(new) {
      site = top(setting.original.kinds, setting.escapes, possible.can_fail(setting.escapes, name))
      state = State {
        variables: meaning.parameters(function.parameters, call.arguments),
        world: call.world.stepped(),
      }

      prove replaces_body_at(function.body, new.body, site, Start {
        setting: inside,
        original: state,
        converted: state,
        handling: none,
      })
    }
  }
}

pub proof fn whole_program(
  original: Program,
  converted: Program,
  escapes: Escapes,
  max_steps: Int,
) {
  require inference.is_complete(original, escapes), is_conversion(original, converted, escapes)
  claim meaning.runs_alike(original, converted, max_steps)

  setting = Setting { original, converted, escapes, calls_left: meaning.max_calls }
  all_calls_agree(setting)
  calls_alike("main", [], World { output: [], steps_left: max_steps }, setting)
}
