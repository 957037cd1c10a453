// Infers which errors can escape each function.
import graph { Graph }
import ./flow { Escapes }
import ./survey
import ./syntax { Function, Program }

// Every function starts with no errors, and gains one only when its body can throw it. So a cycle
// of calls never makes an error out of nothing.
pub fn infer(program: Program) -> Escapes {
  calls = call_graph(program)
  callers = calls.reversed()
  cycles = calls.strongly_connected_components()

  // Callees come first, and each cycle settles before its callers are looked at. Otherwise a large
  // caller would be looked at again for each step that an error takes around a cycle.
  var escapes = Escapes()
  for cycle in 0..cycles.count {
    var due = Deque<u32>(), is_due = Set.of(cycles.members(cycle))
    for node in is_due { due.push_back(node) }
    while due.pop_front() is some(node) {
      is_due.swap_remove(node)
      if not update(program.functions.value_at(node), edit escapes) { continue }
      for caller in callers.successors(node) {
        if cycles.labels[caller] == cycle and is_due.add(caller) { due.push_back(caller) }
      }
    }
  }

  escapes
}

// Returns whether the function gained an error.
fn update(function: Function, edit escapes: Escapes) -> Bool {
  errors = unlisted_errors(function, escapes)
  escapes.get_or_insert(function.name, Set()).add_all(errors)
  not errors.is_empty()
}

// Returns the errors that can leave a function's body, and that `escapes` doesn't have for it yet.
fn unlisted_errors(function: Function, escapes: Escapes) -> Set<Text> {
  errors = flow.of_block(function.body, escapes, Set()).errors
  if escapes.get(function.name) is some(listed) { errors.difference(listed) } else { errors }
}

// A function's node is its position in the program. The built-in functions are left out.
fn call_graph(program: Program) -> Graph {
  Graph.of_lists(program.functions.map((_, function) => {
    survey.of(function.body).callees.filter_map(callee => program.functions.position(callee))
  }))
}
