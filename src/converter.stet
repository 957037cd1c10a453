// Converts a whole script. Only the functions that need it are replaced, and every other byte
// stays.
import ./flow { Escapes }
import ./lowering
import ./mistake { Mistake }
import ./printer
import ./script { Script }
import ./survey
import ./syntax { Function }

// The new text is loaded as the engine would load it, so what's run is what's printed.
pub fn convert(original: Script) -> Script {
  var text = "", copied = 0, starts = List<(Size, Size)>()
  for _, function in original.program.functions {
    if not needs_rewriting(function, original.escapes) { continue }

    text.add(original.text[copied..function.at])
    starts.push((text.size, function.at))
    text.add(
      printer.function_text(lowering.lower(function, original.program.kinds, original.escapes))
    )
    copied = function.end
  }

  text.add(original.text[copied..])
  script.load(text, :engine) catch problem {
    if not problem.is_too_deep() { panic("the conversion is invalid: {problem.describe(text)}") }

    (_, at) = starts.last_where(((new_at, _)) => new_at <= problem.at)
      else panic("only a function that was rewritten can have become deeper")
    fail Mistake { at, message: "once it's converted, {problem.message}" }
  }
}

fn needs_rewriting(function: Function, escapes: Escapes) -> Bool {
  found = survey.of(function.body)
  found.uses_exceptions or found.callees.any(callee => flow.can_fail(callee, escapes))
}
