// Infers which errors can escape each function.
import graph { Graph }
import ./flow { Escapes }
import ./survey
import ./syntax { Function, Program }

// Every function starts with no errors, and gains one only when its body can throw it. So a cycle
// of calls never makes an error out of nothing.
pub fn infer(program: Program) -> Escapes {
  functions = program.functions
  calls = call_graph(program)
  callers = calls.reversed()
  callees_first = calls.strongly_connected_components().order

  var escapes = Escapes()
  callers.iterate_to_fixed_point(callees_first, List.filled(functions.size, true), index => {
    function = functions.value_at(index)
    errors = unlisted_errors(function, escapes)
    escapes.get_or_insert(function.name, Set()).add_all(errors)
    not errors.is_empty()
  })

  escapes
}

// Returns the errors that can leave a function's body, and that `escapes` doesn't have for it yet.
fn unlisted_errors(function: Function, escapes: Escapes) -> Set<Text> {
  errors = flow.of_block(function.body, escapes, Set()).errors
  if escapes.get(function.name) is some(listed) { errors.difference(listed) } else { errors }
}

// A function's node is its position in the program. The built-in functions are left out.
fn call_graph(program: Program) -> Graph {
  Graph.of_lists(program.functions.map((_, function) => {
    survey.of(function.body).callees.filter_map(callee => program.functions.position(callee))
  }))
}
