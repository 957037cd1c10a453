// Converts a whole script. Only the functions that need it are replaced, and every other byte
// stays.
import ./flow { Escapes }
import ./inference
import ./lowering
import ./meaning
import ./mistake { Mistake }
import ./plain
import ./possible
import ./printer { LineEnding }
import ./script { Script }
import ./simulation
import ./survey
import ./syntax { Function, Program }

// The new text is loaded as the engine would load it, so what's run is what's printed.
pub fn convert(original: Script) -> Script {
  // The text is the original's, with each replacement printed in place of its function.
  claim if succeeds { result.text == new_text(original) }

  // The program that has those replacements does what the original does, wherever it's stopped.
  claim keeps_behavior(original)

  (text, starts) = splice(original)
  proof whole_script(original)
  script.load(text, :engine) catch problem {
    if not problem.is_too_deep() { panic("the conversion is invalid: {problem.describe(text)}") }

    (_, at) = starts.last_where(((new_at, _)) => new_at <= problem.at)
      else panic("only a function that was rewritten can have become deeper")
    fail Mistake { at, message: "once it's converted, {problem.message}" }
  }
}

// Returns the new text, and where each function that's replaced starts in that and in the original.
// Each replacement is dropped once it's printed, which is much quicker than keeping them all.
fn splice(original: Script) -> (Text, List<(Size, Size)>) {
  claim result.0 == new_text(original)
  claim every _, function in original.program.functions {
    stands_in(replacement(function, original) else function, function, original)
  }

  line_ending = first_line_ending(original.text)
  var text = "", copied = 0, starts = List<(Size, Size)>()
  for index in 0..original.program.functions.size {
    invariant text == text_through(original, index) and copied == end_of(original, index)

    function = original.program.functions.value_at(index)
    text.add(original.text[copied..function.at])
    if replacement(function, original) is some(new) {
      starts.push((text.size, function.at))
      text.add(printer.function_text(new, line_ending))
    } else {
      text.add(original.text[function.at..function.end])
    }

    copied = function.end
  }

  text.add(original.text[copied..])
  (text, starts)
}

fn first_line_ending(source: Str) -> LineEnding {
  // It's CR LF just if there's an LF, and the first one has a CR right before it.
  claim (result is :crlf) == any at in 1..source.size {
    source[at - 1] == '\r'
      and source[at] == '\n'
      and every earlier in 0..at { source[earlier] != '\n' }
  }

  end = source.bytes.find('\n') else return :lf
  if end > 0 and source[end - 1] == '\r' { :crlf } else { :lf }
}

// Returns the new version of one of the script's functions, or none if it's left alone.
fn replacement(function: Function, original: Script) -> Function? {
  spec is_its_own = original.program.functions.get(function.name) == function

  // A function is left alone just if it has nothing to do with errors.
  claim (result is none) == plain.block(function.body, original.escapes)

  // Whether or not it's replaced, its type changes just if an error can escape it.
  claim if is_its_own {
    has_right_signature(result else function, function, original.escapes)
  }

  claim if is_its_own { stands_in(result else function, function, original) }

  if needs_rewriting(function, original.escapes) {
    return lowering.lower(function, original.program.kinds, original.escapes)
  }

  prove every kind: Text {
    if is_its_own {
      not possible.is_listed(original.escapes, function.name, kind)
    }
  } by {
    inference.has_a_source(original.program, original.escapes, function.name, kind)
  }

  proof simulation.kept_body(
    function.body,
    simulation.top(original.program.kinds, original.escapes, false),
  )
  none
}

fn needs_rewriting(function: Function, escapes: Escapes) -> Bool {
  claim result == not plain.block(function.body, escapes)

  survey.of(function.body).involves_errors(escapes)
}

spec fn has_right_signature(new: Function, function: Function, escapes: Escapes) -> Bool {
  lets_error_escape = any kind: Text { possible.is_listed(escapes, function.name, kind) }
  new.name == function.name
    and new.parameters == function.parameters
    and if lets_error_escape {
      new.returns is :result(inner) and inner == function.returns
    } else {
      new.returns == function.returns
    }
}

spec fn stands_in(new: Function, function: Function, original: Script) -> Bool {
  can_fail = possible.can_fail(original.escapes, function.name)
  site = simulation.top(original.program.kinds, original.escapes, can_fail)
  new.parameters == function.parameters and simulation.replaces_body(function.body, new.body, site)
}

spec fn keeps_behavior(original: Script) -> Bool {
  every converted: Program {
    every max_steps: Size {
      if is_made_from(converted, original) {
        meaning.runs_alike(original.program, converted, max_steps)
      }
    }
  }
}

// It's the original program, with each replacement in place of its function.
spec fn is_made_from(converted: Program, original: Script) -> Bool {
  identical(converted.kinds, original.program.kinds) and every name: Text {
    converted.functions.get(name)
      == if original.program.functions.get(name) is some(function) {
        some(replacement(function, original) else function)
      } else {
        none
      }
  }
}

proof fn whole_script(original: Script) {
  require every _, function in original.program.functions {
    stands_in(replacement(function, original) else function, function, original)
  }

  claim keeps_behavior(original)

  prove every name: Text {
    every kind: Text {
      if possible.is_listed(original.escapes, name, kind) { original.program.functions.has(name) }
    }
  } by {
    inference.has_a_source(original.program, original.escapes, name, kind)
  }

  prove every converted: Program {
    every max_steps: Size {
      if is_made_from(converted, original) {
        meaning.runs_alike(original.program, converted, max_steps)
      }
    }
  } by {
    simulation.whole_program(original.program, converted, original.escapes, max_steps)
  }
}

spec fn new_text(original: Script) -> [u8] {
  count = original.program.functions.size
  text_through(original, count) + between(original, end_of(original, count), original.text.size)
}

// The part of the new text that ends with the first `count` functions.
spec fn text_through(original: Script, count: Int) -> [u8] {
  if not (0 < count <= original.program.functions.size) { return [] }
  function = original.program.functions.value_at(count - 1)
  before =
    text_through(original, count - 1) + between(original, end_of(original, count - 1), function.at)
  new = replacement(function, original)
    else return before + between(original, function.at, function.end)
  before + printer.function_text(new, first_line_ending(original.text))
}

spec fn end_of(original: Script, count: Int) -> Int {
  functions = original.program.functions
  if 0 < count <= functions.size { functions.value_at(count - 1).end } else { 0 }
}

spec fn between(original: Script, start: Int, end: Int) -> [u8] {
  if 0 <= start <= end <= original.text.size { original.text.bytes[start..end] } else { [] }
}
