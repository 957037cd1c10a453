// Converts a whole script. Only the functions that need it are replaced, and every other byte
// stays.
import ./flow { Escapes }
import ./inference
import ./lowering
import ./meaning
import ./mistake { Mistake }
import ./plain
import ./possible
import ./printer
import ./script { Script }
import ./simulation
import ./survey
import ./syntax { Function, Program }

// The new version of each function that's replaced, by its name.
type Rewritten = Map<Text, Function>

// The new text is loaded as the engine would load it, so what's run is what's printed.
pub fn convert(original: Script) -> Script {
  claim if succeeds { result.text == new_text(original, rewrite(original)) }

  (text, starts) = splice(original, rewrite(original))
  script.load(text, :engine) catch problem {
    if not problem.is_too_deep() { panic("the conversion is invalid: {problem.describe(text)}") }

    (_, at) = starts.last_where(((new_at, _)) => new_at <= problem.at)
      else panic("only a function that was rewritten can have become deeper")
    fail Mistake { at, message: "once it's converted, {problem.message}" }
  }
}

fn rewrite(original: Script) -> Rewritten {
  // A function is left alone just if it has nothing to do with errors.
  claim every name, function in original.program.functions {
    result.has(name) == not plain.block(function.body, original.escapes)
  }

  // Whether or not it's replaced, its type changes just if an error can escape it.
  claim every name, function in original.program.functions {
    has_right_signature(result.get(name) else function, function, original.escapes)
  }

  // The program that has the new functions does what the original does, wherever it's stopped.
  claim every converted: Program {
    every max_steps: Size {
      if is_made_from(converted, original.program, result) {
        meaning.runs_alike(original.program, converted, max_steps)
      }
    }
  }

  var rewritten = Rewritten()
  for name, function in original.program.functions {
    if needs_rewriting(function, original.escapes) {
      rewritten[name] = lowering.lower(function, original.program.kinds, original.escapes)
    } else {
      prove every kind: Text { not possible.is_listed(original.escapes, name, kind) } by {
        inference.has_a_source(original.program, original.escapes, name, kind)
      }

      proof simulation.kept_body(
        function.body,
        simulation.top(original.program.kinds, original.escapes, false),
      )
    }
  }

  proof runs_alike(original, rewritten)
  rewritten
}

// It's the original, with each of the new functions in place of the old one.
spec fn is_made_from(converted: Program, original: Program, rewritten: Rewritten) -> Bool {
  identical(converted.kinds, original.kinds) and every name: Text {
    converted.functions.get(name)
      == if original.functions.get(name) is some(function) {
        some(rewritten.get(name) else function)
      } else {
        none
      }
  }
}

spec fn stands_in(new: Function, function: Function, original: Script) -> Bool {
  can_fail = possible.can_fail(original.escapes, function.name)
  site = simulation.top(original.program.kinds, original.escapes, can_fail)
  new.parameters == function.parameters and simulation.replaces_body(function.body, new.body, site)
}

proof fn runs_alike(original: Script, rewritten: Rewritten) {
  require every name, function in original.program.functions {
    stands_in(rewritten.get(name) else function, function, original)
  }

  claim every converted: Program {
    every max_steps: Size {
      if is_made_from(converted, original.program, rewritten) {
        meaning.runs_alike(original.program, converted, max_steps)
      }
    }
  } by {
    prove every name: Text {
      every kind: Text {
        if possible.is_listed(original.escapes, name, kind) { original.program.functions.has(name) }
      }
    } by {
      inference.has_a_source(original.program, original.escapes, name, kind)
    }

    simulation.whole_program(original.program, converted, original.escapes, max_steps)
  }
}

spec fn has_right_signature(new: Function, function: Function, escapes: Escapes) -> Bool {
  lets_error_escape = any kind: Text { possible.is_listed(escapes, function.name, kind) }
  new.name == function.name
    and new.parameters == function.parameters
    and if lets_error_escape {
      new.returns is :result(inner) and inner == function.returns
    } else {
      new.returns == function.returns
    }
}

fn needs_rewriting(function: Function, escapes: Escapes) -> Bool {
  claim result == not plain.block(function.body, escapes)

  found = survey.of(function.body)
  found.uses_exceptions or found.callees.any(callee => flow.can_fail(callee, escapes))
}

// Returns the new text, and where each function that's replaced starts in that and in the original.
fn splice(original: Script, rewritten: Rewritten) -> (Text, List<(Size, Size)>) {
  claim result.0 == new_text(original, rewritten)

  var text = "", copied = 0, starts = List<(Size, Size)>()
  for index in 0..original.program.functions.size {
    invariant text == text_through(original, rewritten, index) and copied == end_of(original, index)

    function = original.program.functions.value_at(index)
    text.add(original.text[copied..function.at])
    if rewritten.get(function.name) is some(new) {
      starts.push((text.size, function.at))
      text.add(printer.function_text(new))
    } else {
      text.add(original.text[function.at..function.end])
    }

    copied = function.end
  }

  text.add(original.text[copied..])
  (text, starts)
}

// The original text, with each new function printed in place of the old one.
spec fn new_text(original: Script, rewritten: Rewritten) -> [u8] {
  count = original.program.functions.size
  text_through(original, rewritten, count)
    + between(original, end_of(original, count), original.text.size)
}

// The part of that text which ends with the first `count` functions.
spec fn text_through(original: Script, rewritten: Rewritten, count: Int) -> [u8] {
  if not (0 < count <= original.program.functions.size) { return [] }
  function = original.program.functions.value_at(count - 1)
  before = text_through(original, rewritten, count - 1)
    + between(original, end_of(original, count - 1), function.at)
  new = rewritten.get(function.name)
    else return before + between(original, function.at, function.end)
  before + printer.function_text(new)
}

spec fn end_of(original: Script, count: Int) -> Int {
  functions = original.program.functions
  if 0 < count <= functions.size { functions.value_at(count - 1).end } else { 0 }
}

spec fn between(original: Script, start: Int, end: Int) -> [u8] {
  if 0 <= start <= end <= original.text.size { original.text.bytes[start..end] } else { [] }
}
