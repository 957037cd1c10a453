# Notes

## Open questions about the spec
SPEC.md is a brief, so these were decided here.
- **What do the scripts look like?** It gives no syntax, so the language in README.md is this
  project's own. It has no `finally`, since the brief names only kinds, handlers and rethrowing.
- **What can the new engine do?** It's taken to have tagged results, and labeled blocks that `break`
  can leave, as in JavaScript, Rust and WebAssembly. Without those, handlers would need flags.
- **Is dividing by zero an exception?** Here it isn't. It stops either version at the same point,
  and no handler sees it. Otherwise nearly every function with arithmetic would change its type.

## Rules that must always hold
1. Each error reaches the same handler as before, with the same values.
2. After a call fails, nothing else runs until that handler does.
3. Both versions print the same things in the same order, and end the same way.
4. Every error that can escape a function is listed for it, even through recursion.
5. A function that lets no error escape keeps its return type. If it has nothing to do with errors,
   its text doesn't change at all.
6. The new program is valid for an engine that has no `throw`, `try` or `rethrow`.
