# Notes

## Open questions about the spec
There are none.

## Rules that must always hold
1. Both versions do the same. They print the same things in the same order, and end the same way,
   even if that's at the limit on output. Each error reaches the same handler with the same values,
   and only the cleanups on its way run before that handler. A cleanup starts exactly once for each
   time that its `try` is left, at the same point in both versions, unless the run is stopped first.
2. Every error that can escape a function is listed for it, even through recursion.
3. A function that lets no error escape keeps its return type. If it has nothing to do with errors,
   its text doesn't change at all.
4. The new program is valid for an engine that has no `throw`, `try`, `rethrow` or `finally` block.
5. Without `--program-only`, exit code 0 means that both versions ran to the script's own end and
   agreed. It never means that a limit cut them short.
6. No run prints more than the limit on output.
7. The CR LF copy of a script of several lines converts to the CR LF copy of its conversion, with the
   same error lists and the same runs.
8. A cleanup's statements and comments are in the new program once, or not at all if no exit passes
   through it.
9. No two variables that the conversion adds to a function have the same name, whatever the script's
   functions are called. One that stores a call's result starts with `_` and the called function's
   whole name, and ends with its number. No other depends on what the functions are called.

## Other rules
**Errors**
- A statement that nothing leads to, a handler that no error reaches and a cleanup that no exit
  reaches add no errors. They're still checked for mistakes, and are left out of a function that's
  rewritten, along with their comments.
- `rethrow` counts as able to throw any kind that reaches its handler. It throws the error as it was
  caught, even if the handler has assigned to the names of its fields.
- An error thrown in a handler goes to the enclosing `try`, and not to the handlers beside it.
- An error that escapes `main` ends the run. The converted `main` returns it.

**The new program**
- A rewritten function gets a standard layout, and a comment inside a statement that has no block, or
  at the end of its line, moves above it. For comments, an `if` and all of its `else if`s are one
  statement.
- A stored result's number starts again in each function, and shares one count with the `_value`
  variables. The `_` that a clash puts before the number is repeated until the name is free. A
  cleanup's `_error` variable can cause a clash even where it isn't declared.
- A result whose name clashes with nothing gets no extra `_`, with one exception. It can get one if
  its name is that of two clashing variables with underscores before the number. So with functions
  `error1` and `error_`, a clash over `_error11` can make a result `_error__11`, though `_error_11`
  is free.
- The report drops the white space at the end of the converted program, and ends that section with
  its own LF, even for a CR LF script. `--program-only` gives the exact bytes.

**Mistakes**
- A second handler for one kind, or any handler after `catch { … }`, is refused.
- A variable can't hide another. A script's names can't start with `_`, which is kept for the
  conversion, and `is`, `Ok` and `Err` are reserved.
- `finally` only starts a cleanup where it follows a `try`'s body or handler and a `{` comes next.
- A function with a return type is refused if it can reach its end. No path goes on past a cleanup
  that can't reach its own end.
- Only one mistake is reported. One in a token, such as a stray character, comes first, wherever it
  is. Next is the first mistake in syntax, or the first function, error or field that's declared
  twice, whichever is read first. A function counts as read at its `}`, and a field at its list's
  `)`. Any other mistake in names or types comes after those, even if it's earlier in the script, and
  is reported at the start of its statement.

**Runs and limits**
- `/` rounds toward zero. `length` and `slice` count characters from 0, and `slice` leaves out `to`.
- Dividing by zero, overflow and a slice that's out of range aren't exceptions, so no handler sees
  them.
- A run stops at a limit if it joins texts into one of more than 100 million characters, or has more
  than 5,000 calls in progress. The converted program doesn't depend on those numbers.
- Statements, and expressions, can nest 1,000 deep, before and after conversion. Each `else if`, and
  each operator in a chain, is a level. Once it's converted, a `try` takes one level for a cleanup,
  and up to two for its handlers. The interpreter abandons a run that's 50,000 blocks and
  expressions deep, over all of its calls. These limits keep the compiler within its stack.
