// Infers which errors can escape each function.
import graph { Graph }
import ./agenda { Agenda }
import ./flow { Escapes }
import ./plain
import ./possible
import ./remaining
import ./survey
import ./syntax { Program, Statement }

// Every error that can leave a function's body is listed for that function.
pub spec fn is_complete(program: Program, escapes: Escapes) -> Bool {
  every name, function in program.functions {
    every kind: Text {
      if possible.block_exit(function.body, :error(kind), escapes, []) {
        possible.is_listed(escapes, name, kind)
      }
    }
  }
}

// No error is listed that a complete table could do without.
pub spec fn is_minimal(program: Program, escapes: Escapes) -> Bool {
  every other: Escapes {
    if is_complete(program, other) { possible.is_within(escapes, other) }
  }
}

spec fn lists_only_thrown(program: Program, escapes: Escapes) -> Bool {
  remaining.lists_only(escapes, remaining.thrown(program))
}

// Every function starts with no errors, and gains one only when its body can throw it. So a cycle
// of calls never makes an error out of nothing.
pub fn infer(program: Program) -> Escapes {
  claim is_complete(program, result)
  claim is_minimal(program, result)
  claim terminates

  var escapes = Escapes()
  for name, _ in program.functions { escapes[name] = Set() }

  // One call of `spread` is enough. Checking after it means that a slip in the call graph can't
  // lose an error, and gaining one before each call means that it can't keep the loop going either.
  while first_incomplete(program, escapes) is some(name) {
    // It's minimal all along, and complete once the loop ends.
    invariant is_minimal(program, escapes) and lists_only_thrown(program, escapes)
    decreases remaining.count(program, escapes)

    _ = update(program, name, edit escapes)
    spread(program, edit escapes)
  }

  escapes
}

// The function can throw an error that isn't listed for it yet.
spec fn lacks_an_error(program: Program, name: Text, escapes: Escapes) -> Bool {
  program.functions.get(name) is some(function) and any kind: Text {
    possible.block_exit(function.body, :error(kind), escapes, [])
      and not possible.is_listed(escapes, name, kind)
  }
}

fn first_incomplete(program: Program, escapes: Escapes) -> Text? {
  claim if result is some(name) {
    lacks_an_error(program, name, escapes)
  } else {
    is_complete(program, escapes)
  }

  for name, function in program.functions {
    if not unlisted_errors(name, function.body, escapes).is_empty() { return name }
  }

  none
}

// Looks at each function, and again whenever one that it calls has gained an error.
fn spread(program: Program, edit escapes: Escapes) {
  proved require lists_only_thrown(program, escapes)
  claim if is_minimal(program, old escapes) { is_minimal(program, escapes) }
  claim lists_only_thrown(program, escapes)
  claim remaining.count(program, escapes) <= remaining.count(program, old escapes)

  var agenda = agenda_for(program)
  while agenda.next() is some(turn) {
    decreases (remaining.count(program, escapes), agenda.due_count())

    name = program.functions.key_at(turn.function)
    if update(program, name, edit escapes) { agenda.add_callers(turn) }
  }
}

// Returns whether the function gained an error.
fn update(program: Program, name: Text, edit escapes: Escapes) -> Bool {
  proved require lists_only_thrown(program, escapes)
  claim if is_minimal(program, old escapes) { is_minimal(program, escapes) }
  claim lists_only_thrown(program, escapes)
  claim remaining.count(program, escapes) + (if result { 1 } else { 0 })
    <= remaining.count(program, old escapes)
  claim if lacks_an_error(program, name, old escapes) { result }

  body = program.functions[name].body
  prove every other: Escapes {
    if is_complete(program, other) and possible.is_within(escapes, other) {
      every kind: Text {
        if possible.block_exit(body, :error(kind), escapes, []) {
          possible.is_listed(other, name, kind)
        }
      }
    }
  } by {
    possible.block_grows(body, escapes, [], other, [])
  }

  errors = unlisted_errors(name, body, escapes)
  prove every kind in errors { remaining.thrown(program).has(kind) } by {
    remaining.block_lacks(body, kind, escapes, [])
  }

  escapes.get_or_insert(name, Set()).add_all(errors)
  proof remaining.count_falls(program, old escapes, escapes, name)
  not errors.is_empty()
}

fn unlisted_errors(name: Text, body: [Statement], escapes: Escapes) -> Set<Text> {
  claim every kind: Text {
    result.has(kind)
      == (possible.block_exit(body, :error(kind), escapes, [])
        and not possible.is_listed(escapes, name, kind))
  }

  errors = flow.of_block(body, escapes, Set()).errors
  if escapes.get(name) is some(listed) { errors.difference(listed) } else { errors }
}

fn agenda_for(program: Program) -> Agenda {
  var calls = List<List<Int>>(), passing = List<List<Int>>()
  for _, function in program.functions {
    found = survey.of(function.body)
    calls.push(nodes(program, found.all_callees()))
    passing.push(nodes(program, found.passing_callees()))
  }

  Agenda(Graph.of_lists(calls), Graph.of_lists(passing))
}

// A function's node is its position in the program. The built-in functions are left out.
fn nodes(program: Program, functions: [Text]) -> List<Int> {
  functions.filter_map(name => program.functions.position(name))
}

// An error is only listed for one of the program's functions, and not for one whose code is plain.
pub proof fn has_a_source(program: Program, escapes: Escapes, name: Text, kind: Text) {
  require is_complete(program, escapes), is_minimal(program, escapes)
  require possible.is_listed(escapes, name, kind)
  claim program.functions.get(name) is some(function) and not plain.block(function.body, escapes)

  // Otherwise the table would be complete without that function.
  fewer = without(escapes, name)
  if program.functions.get(name) is some(function) and not plain.block(function.body, escapes) {
    return
  }

  prove every other, function in program.functions {
    every thrown: Text {
      if possible.block_exit(function.body, :error(thrown), fewer, []) {
        possible.is_listed(fewer, other, thrown)
      }
    }
  } by {
    possible.block_grows(function.body, fewer, [], escapes, [])
    if other == name { plain.block_never_throws(function.body, escapes, thrown) }
  }
}

spec fn without(escapes: Escapes, name: Text) -> Escapes {
  var fewer = escapes
  _ = fewer.swap_remove(name)
  fewer
}
