# Notes

## Open questions about the spec
There are none.

## Rules that must always hold
1. Each error reaches the same handler as before, with the same values.
2. After a call fails, nothing runs until that handler does, apart from the cleanups on the way.
3. Both versions print the same things in the same order, and end the same way.
4. Every error that can escape a function is listed for it, even through recursion.
5. A function that lets no error escape keeps its return type. If it has nothing to do with errors,
   its text doesn't change at all.
6. The new program is valid for an engine that has no `throw`, `try`, `rethrow` or `finally` block.
7. Without `--program-only`, exit code 0 means that both versions ran to the script's own end and
   agreed. It never means that a limit cut them short.
8. Line endings change nothing else. The CR LF copy of a script of several lines converts to the
   CR LF copy of its conversion, with the same error lists and the same runs.
9. Once a `try` is entered, its cleanup starts exactly once for each time that it's left, at the same
   point in both versions, unless the run is stopped first.
10. A cleanup's statements and comments are in the new program once, or not at all if no exit passes
    through it.
11. Cleanups change nothing in the converted text or the report of a script that has none.
12. Every variable that stores the result of a call that can fail is named after the function that
    was called: it starts with `_` and that function's whole name, and ends with its number.
13. No two variables that the conversion adds to a function have the same name, whatever the script's
    functions are called. What they're called changes no name but those of stored results.
14. No run prints more than the limit on output, and both versions stop at the same `print`.

## Other rules
- The scripts' syntax is the one in README.md. `finally` only starts a cleanup where it follows a
  `try`'s body or handler and a `{` comes next. Anywhere else it's a name.
- The engine has tagged results, and labeled blocks that `break` can leave.
- A `while true` is the only condition that the inference reads, so `if false { throw A; }` counts
  as able to throw. A call is always taken to be able to return.
- A statement that nothing leads to, a handler that no error reaches and a cleanup that no exit
  reaches add no errors. They're still checked for mistakes, and are left out of a function that's
  rewritten, along with their comments.
- `rethrow` counts as able to throw any kind that reaches its handler. It throws the error as it was
  caught, even if the handler has assigned to the names of its fields.
- An error thrown in a handler goes to the enclosing `try`, and not to the handlers beside it. A
  second handler for one kind, or any handler after `catch { … }`, is refused.
- A function is rewritten if it has a `throw` or a `try`, or calls a function that can fail. It then
  gets a standard layout, and a comment at the end of a statement moves above it. README.md says
  when one after a block moves into that block. An `if` and all of its `else if`s are one statement.
- A stored result's number starts again in each function, and shares one count with the `_value`
  variables. If its name would also be that of another variable anywhere in the same function, it
  gets a `_` before its number, or more if that's taken too. No other result gets one. A cleanup's
  `_error` variable counts for this even where it isn't declared.
- The report drops the white space at the end of the converted program, and ends that section with
  its own LF, even for a CR LF script. `--program-only` gives the exact bytes.
- A byte-order mark at the start of a script is dropped, and isn't in the new program.
- An error that escapes `main` ends the run. The converted `main` returns it.
- A variable can't hide another. A script's names can't start with `_`, which is kept for the
  conversion, and `is`, `Ok` and `Err` are reserved.
- A function with a return type is refused if it can reach its end. No path goes on past a cleanup
  that can't reach its own end.
- A mistake in names or types is reported at the start of its statement. Only one mistake is
  reported, and a mistake in syntax comes before any in names or types, even an earlier one.
- `/` rounds toward zero. `length` and `slice` count characters from 0, and `slice` leaves out `to`.
- Dividing by zero, overflow and a slice that's out of range aren't exceptions. They stop either
  version at the same point, and no handler sees them.
- A run stops at a limit if it joins texts into one of more than 100 million characters, or has more
  than 5,000 calls in progress. The converted program doesn't depend on those numbers.
- Statements, and expressions, can nest 1,000 deep, before and after conversion. Each `else if`, and
  each operator in a chain, is a level. Once it's converted, a `try` takes one level for a cleanup,
  and up to two for its handlers. The interpreter abandons a run that's 50,000 blocks and
  expressions deep, over all of its calls. These limits keep the compiler within its stack.
