// Defines, for the proofs, the code that has nothing to do with errors. It has no `throw`, `try` or
// `rethrow`, and calls no function that can fail, even where nothing leads to the call.
import ./flow { Escapes }
import ./possible
import ./syntax { Expression, Statement }

pub spec fn block(statements: [Statement], escapes: Escapes) -> Bool {
  every index in 0..statements.size { statement(statements[index], escapes) }
}

pub spec fn statement(code: Statement, escapes: Escapes) -> Bool {
  match code.action {
    :throw(_, _) | :rethrow | :attempt(_, _) | :protect(_, _) => false
    :comment(_) | :break_loop | :continue_loop | :return_value(none) => true
    :declare_error(_) | :leave(_) => true
    :block(_, body) => block(body, escapes)
    :define(_, value) | :assign(_, value) | :evaluate(value) | :return_value(some(value)) =>
      expression(value, escapes)
    :branch(condition, then, otherwise) =>
      expression(condition, escapes) and block(then, escapes) and block(otherwise, escapes)
    :repeat(condition, body) => expression(condition, escapes) and block(body, escapes)
  }
}

pub spec fn expression(code: Expression, escapes: Escapes) -> Bool {
  every kind: Text { not possible.throws(code, kind, escapes) }
}

pub spec fn expressions(code: [Expression], escapes: Escapes) -> Bool {
  every index in 0..code.size { expression(code[index], escapes) }
}

pub proof fn block_never_throws(statements: [Statement], escapes: Escapes, kind: Text) {
  require block(statements, escapes)
  claim not possible.block_exit(statements, :error(kind), escapes, [])

  prove every index in 0..statements.size {
    not possible.statement_exit(statements[index], :error(kind), escapes, [])
  } by {
    statement_never_throws(statements[index], escapes, kind)
  }
}

proof fn statement_never_throws(code: Statement, escapes: Escapes, kind: Text) {
  require statement(code, escapes)
  claim not possible.statement_exit(code, :error(kind), escapes, [])
}
