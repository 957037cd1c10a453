// Writes the code by which an error, a `break`, a `continue` or a `return` leaves.
part of lowering

// Sends an error value to where a `throw` in this scope would have gone.
fn Code.raise(edit self, take error: Expression, scope: Scope) {
  claim @statements == old @statements + simulation.raising(error, catcher_of(scope.catcher))

  catcher = scope.catcher else return @add(:return_value(:err(error)))
  @add(:assign(catcher.variable, error))
  @add(:leave(catcher.body_label()))
}

// Adds a `break` or a `continue`, which goes by way of any cleanup inside its loop.
fn Code.jump(edit self, action: Action, scope: Scope) {
  claim @statements == simulation.with_jump(old @statements, action, scope.on_jump)

  detour = scope.on_jump else return @add(action)
  @set_flag(if action is :break_loop { detour.broke } else { detour.continued })
  @add(:leave(detour.catcher.label))
}

// Adds a `return`, which goes by way of any cleanup. Its value can't fail.
fn Lowering.add_return(self, take value: Expression?, scope: Scope, edit code: Code) {
  claim code.statements == simulation.with_return(old code.statements, old value, @site(scope))
  claim simulation.can_carry(scope.on_return, old value)

  detour = scope.on_return
    else return code.add(:return_value(if @returns_result { :ok(value) } else { value }))
  match (detour.value, value) {
    (some(variable), some(answer)) => code.add(:assign(variable, answer))
    (none, none) => {}
    else => panic("the checker found that this `return` fits its function")
  }

  code.set_flag(detour.returned)
  code.add(:leave(detour.catcher.label))
}

fn Code.set_flag(edit self, flag: Text?) {
  claim @statements == simulation.with_flag(old @statements, flag)

  if flag is some(name) { @add(:assign(name, :bool(true))) }
}
