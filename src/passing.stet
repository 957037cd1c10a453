// Finds the calls whose errors may pass out of a function, which is all but those that a
// `catch { … }` with no `rethrow` shields. This only guides the order of the inference, and never
// its result.
import ./survey
import ./syntax { Statement }

type Found { callees: Set<Text> = Set(), rethrows: Size = 0 }

pub fn callees(body: [Statement]) -> List<Text> {
  var found = Found {}
  found.block(body)
  found.callees.keys()
}

fn Found.block(edit self, statements: [Statement]) {
  for index, statement in statements {
    match statement.action {
      :branch(condition, then, otherwise) => {
        @callees.add_all(survey.of_expression(condition).callees)
        @block(then)
        @block(otherwise)
      }
      :repeat(condition, body) => {
        @callees.add_all(survey.of_expression(condition).callees)
        @block(body)
      }
      :attempt(body, handlers) => {
        var is_shielded = false
        for handler in handlers {
          rethrows = @rethrows
          @block(handler.body)
          if handler.kind is none and @rethrows == rethrows { is_shielded = true }
        }

        if not is_shielded { @block(body) }
      }
      :protect(body, cleanup) => {
        @block(body)
        @block(cleanup)
      }
      :block(_, body) => @block(body)
      :rethrow => @rethrows += 1
      else => @callees.add_all(survey.of(statements[index..index + 1]).callees)
    }
  }
}
