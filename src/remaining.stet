// Shows that inference ends, by counting what it could still find. Every error starts at a `throw`,
// so a function can only gain the kinds that the program's text throws.
import ./flow { Escapes }
import ./possible
import ./syntax { Expression, Handler, Program, Statement }

// The number of ways to give one of the program's functions another of those kinds.
pub spec fn count(program: Program, escapes: Escapes) -> Int {
  opaque

  claim result >= 0

  program.functions.keys().sum(name => unlisted(thrown(program), name, escapes))
}

spec fn unlisted(kinds: [Text], name: Text, escapes: Escapes) -> Int {
  kinds.count(kind => not possible.is_listed(escapes, name, kind))
}

pub spec fn lists_only(escapes: Escapes, kinds: [Text]) -> Bool {
  every name: Text {
    every kind: Text {
      if possible.is_listed(escapes, name, kind) { kinds.has(kind) }
    }
  }
}

pub spec fn thrown(program: Program) -> [Text] {
  opaque

  claim every _, function in program.functions {
    every kind in thrown_in(function.body) { result.has(kind) }
  }

  program.functions.entry_list().flat_map(entry => thrown_in(entry.value.body))
}

pub spec fn thrown_in(statements: [Statement]) -> [Text] {
  statements.flat_map(statement => thrown_by(statement))
}

spec fn thrown_by(statement: Statement) -> [Text] {
  match statement.action {
    :throw(kind, _) => [kind]
    :branch(_, then, otherwise) => thrown_in(then) + thrown_in(otherwise)
    :repeat(_, body) | :block(_, body) => thrown_in(body)
    :attempt(body, handlers) =>
      thrown_in(body) + handlers.flat_map(handler => thrown_in(handler.body))
    :protect(body, cleanup) => thrown_in(body) + thrown_in(cleanup)
    else => []
  }
}

// The count never rises as errors are listed, and it falls when a function gains one.
pub proof fn count_falls(program: Program, before: Escapes, after: Escapes, name: Text) {
  require possible.is_within(before, after), lists_only(after, thrown(program))
  require program.functions.has(name)
  claim count(program, after) <= count(program, before)
  claim every kind: Text {
    if possible.is_listed(after, name, kind) and not possible.is_listed(before, name, kind) {
      count(program, after) < count(program, before)
    }
  }

  kinds = thrown(program)
  prove every each in program.functions.keys() {
    unlisted(kinds, each, after) <= unlisted(kinds, each, before)
  }

  prove every kind: Text {
    if possible.is_listed(after, name, kind) and not possible.is_listed(before, name, kind) {
      unlisted(kinds, name, after) < unlisted(kinds, name, before)
    }
  }
}

// The lemmas below say that code can't throw a kind that's in none of its `throw` statements, that
// isn't listed for any function, and that it isn't handling.

pub proof fn block_lacks(statements: [Statement], kind: Text, escapes: Escapes, caught: [Text]) {
  require is_never_listed(kind, escapes), not caught.has(kind), not thrown_in(statements).has(kind)
  claim not possible.block_exit(statements, :error(kind), escapes, caught)

  prove every index in 0..statements.size {
    not possible.statement_exit(statements[index], :error(kind), escapes, caught)
  } by {
    statement_lacks(statements[index], kind, escapes, caught)
  }
}

proof fn statement_lacks(statement: Statement, kind: Text, escapes: Escapes, caught: [Text]) {
  require is_never_listed(kind, escapes), not caught.has(kind), not thrown_by(statement).has(kind)
  claim not possible.statement_exit(statement, :error(kind), escapes, caught)

  match statement.action {
    :define(_, value) | :assign(_, value) | :evaluate(value) | :return_value(some(value)) =>
      expression_lacks(value, kind, escapes)
    :branch(condition, _, _) | :repeat(condition, _) => expression_lacks(condition, kind, escapes)
    :throw(_, arguments) => prove every index in 0..arguments.size {
      not possible.throws(arguments[index], kind, escapes)
    } by {
      expression_lacks(arguments[index], kind, escapes)
    }
    :protect(body, cleanup) => {
      block_lacks(body, kind, escapes, caught)
      block_lacks(cleanup, kind, escapes, caught)
    }
    :attempt(body, handlers) => {
      block_lacks(body, kind, escapes, caught)
      prove every index in 0..handlers.size {
        every kinds: List<Text> {
          if not kinds.has(kind) {
            not possible.block_exit(handlers[index].body, :error(kind), escapes, kinds)
          }
        }
      }
    }
    else => {}
  }
}

proof fn expression_lacks(expression: Expression, kind: Text, escapes: Escapes) {
  require is_never_listed(kind, escapes)
  claim not possible.throws(expression, kind, escapes)

  match expression {
    :unary(_, inner) | :ok(some(inner)) | :err(inner) => expression_lacks(inner, kind, escapes)
    :binary(_, left, right) => {
      expression_lacks(left, kind, escapes)
      expression_lacks(right, kind, escapes)
    }
    :call(_, arguments) | :new_error(_, arguments) => prove every index in 0..arguments.size {
      not possible.throws(arguments[index], kind, escapes)
    } by {
      expression_lacks(arguments[index], kind, escapes)
    }
    else => {}
  }
}

spec fn is_never_listed(kind: Text, escapes: Escapes) -> Bool {
  every name: Text { not possible.is_listed(escapes, name, kind) }
}
