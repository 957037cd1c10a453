# unthrow

unthrow converts a script that uses exceptions into one for an engine that has none. It works out
which errors can escape each function, and rewrites `throw`, `try`, `rethrow` and `finally` as tagged
results and explicit tests. Functions that have nothing to do with errors are left untouched. It then
runs both versions, so that you can see that they do the same.

## Converting a script
Save this script as `half.script`, in the project's top folder:

    error Odd(n: Int);

    fn half(n: Int) -> Int {
      if n % 2 != 0 { throw Odd(n); }
      return n / 2;
    }

    fn main() {
      try { print(length("ab") + half(3)); } catch Odd(n) { print(n, " is odd"); }
    }

Then build unthrow, and run it on the script:

    stet release -o out/unthrow
    out/unthrow half.script

The second command prints this report:

    == Converted program ==
    error Odd(n: Int);

    fn half(n: Int) -> Result<Int> {
      if n % 2 != 0 {
        return Err(Odd(n));
      }
      return Ok(n / 2);
    }

    fn main() {
      done1: {
        let _error1: Error;
        try1: {
          let _value1 = length("ab");
          let _half2 = half(3);
          if _half2 is Err {
            _error1 = _half2.error;
            break try1;
          }
          print(_value1 + _half2.value);
          break done1;
        }
        // Only Odd can get here.
        let n = _error1.Odd.n;
        print(n, " is odd");
      }
    }

    == Possible errors ==
    half: Odd
    main: none

    == Original run ==
    | 3 is odd
    finished

    == Converted run ==
    | 3 is odd
    finished

    Both versions printed the same output and ended the same way.

`half` can throw `Odd`, so it now returns a result. `main` handles that error, so it keeps its type.
Each line that a run printed starts with `|`, and the line after those says how the run ended.

To get just the new program, add `--program-only`. examples/invoice.script is a longer script to try.

## What's proved and what's only tested
These things are proved:
- The converted program prints the same things as the original, and ends the same way.
- A function's list has every error that can escape it, and only those that some path through its
  code throws.
- Only a function that can fail changes its type, and the text outside the rewritten functions stays
  as it was.

Those proofs start from the parsed script, and stop before the new program is printed. Parsing, type
checking, printing, arithmetic, the built-in functions, where comments go, the report's text and speed
are only tested. [The proofs in detail](#the-proofs-in-detail) has the exact claims and their limits.

| Files | What they're for |
|-|-|
| meaning.stet, possible.stet, plain.stet, predicted.stet, remaining.stet, simulation.stet and simulation/, in src/ | They're only for the proofs, and never run in unthrow. |
| Every other .stet file in src/ and src/lowering/ | They run, apart from the claims, `spec` definitions and proof steps in them. |
| The .tests files in src/, and test/ | They're the tests. |

To check it all, run `stet prove --thorough` and then `stet test --thorough --scripts`.

The rest of this page gives the finer points, and NOTES.md has the rules that it leaves out.

## Options, limits and exit codes
    out/unthrow examples/invoice.script --program-only     # print just the new program
    out/unthrow examples/invoice.script --skip-program     # print all but the new program
    echo 'fn main() { while true {} }' | out/unthrow - --max-steps 1000

A `-` in place of the file's name reads the script from standard input.

`--skip-program` leaves the "Converted program" section out of the report, and changes nothing else.
It can't be given with `--program-only`.

Each run stops after 1,000,000 steps, unless `--max-steps` sets a higher or a lower limit. A step is
a call of one of the script's functions, or the start of a turn of a loop.

Each run may print 100 million characters in all, counted as `length` counts them, plus one for each
`print`. A `print` that would go past that has its arguments worked out, but prints nothing. The run
stops there, with no handler or cleanup, and ends with `stopped: the output is too long`. No option
changes this limit, and the converted program doesn't depend on it. The limit only covers `print`. The
values of an error that escapes `main` don't count toward it, and are written out whole.

| Exit code | Meaning |
|-|-|
| 0 | It's converted and, unless you pass `--program-only`, both versions ran to the script's own end and agreed. That end may be an error, dividing by zero, overflow or a bad slice |
| 1 | The script has a mistake, which is reported as `FILE:LINE:COLUMN: message` |
| 2 | An option is wrong, or reading or writing failed |
| 3 | The runs differ, which would be a bug in unthrow |
| 4 | Only the start of the runs was compared. Both stopped at the limit on steps, on output, on calls in progress or on a text's length, or one went too deep for the interpreter |

## The language
A script is UTF-8 text. A byte-order mark at its start is dropped.
- **Declarations:** `error Name;`, `error Name(field: Type, …);` and `fn name(a: Type, …) -> Type { … }`,
  where the `-> Type` is optional. A script starts at `fn main()`. An error's name starts with a
  capital, and other names with a small letter. Comments start with `//`.
- **Line endings:** LF and CR LF are supported. If a script's first line ends in CR LF, so do the
  lines of each rewritten function, and otherwise they end in LF. Bytes outside those functions stay
  as they are, even if the endings are mixed. The report's own lines end in LF. A CR alone isn't a
  line ending: it's a mistake in a comment, a character in a text, and white space anywhere else.
- **Types:** `Int` (64 bits), `Bool` and `Text`, whose escapes are `\n`, `\t`, `\"` and `\\`.
- **Statements:** `let a = …;`, `a = …;`, a call, `if`, `else if`, `else`, `while`, `break;`,
  `continue;` and `return`.
- **Exceptions:** `throw Name(values);` and `try { … }` followed by handlers. A handler is
  `catch Name(a, b) { … }`, `catch Name { … }` or, for any error, `catch { … }`. In one, `rethrow;`
  throws the error that it caught. `finally { … }` may come last, and `finally` is still usable as a
  name.
- **Operators,** loosest first: `or`; `and`; `not`; `== != < <= > >=`; `+ -`; `* / %`; `-`. `+` also
  joins texts. Operands go from left to right, and `and` and `or` stop once the answer is known.
- **Built in:** `print(a, b, …)`, `length(text)`, `slice(text, from, to)` and `to_text(number)`.

The engine's language has no exceptions, and has these instead:
- `Result<T>`, made by `Ok(value)` or `Err(error)`, and read by `r is Err`, `r.value` and `r.error`.
  A function that returned nothing returns a `Result<Unit>`, made by `Ok()`.
- `Error` values, made by `Name(values)`, and read by `e is Name` and `e.Name.field`.
- Blocks, as in `label: { … }`, which `break label;` leaves.

## Names and comments in the new program
The result of a call that can fail is stored in a variable that's named after the function, as in
`_half2`. If two variables in one function would have the same name, each that's a result gets a `_`
before its number. So where a cleanup has `_answer1`, the result of `answer()` is `_answer_1`, and
`f1` with the number 1 and `f` with 11 give `_f1_1` and `_f_11`.

A rewritten function keeps the comments of the code that it keeps. Where an `if` or a `try` has
several blocks and takes up more than one line, a comment on the same line after any block's `}`
moves to the top of that block, and is left out if that block is. After a statement that has one
block, or is all on one line, it moves above the statement.

## Cleanups
A `try` may end with one `finally { … }`, after its handlers, and then needs no handler.

    fn cell(text: Text) {
      print("<td>");
      try {
        if text == "" { return; }
        if text == "salary" { throw Locked; }
        print(text);
      } finally {
        print("</td>");
      }
    }

- **When it runs.** It runs after the body and any handler, however they're left: by their end,
  `return`, `break`, `continue` or an error, even one that will escape `main`. Then that exit goes
  on. Nested cleanups run from the inside out. A cleanup costs no step of its own. Dividing by zero,
  overflow, a bad slice and the limits stop a run at once, with no cleanup.
- **Variables.** It sees those from before the `try`, and not those of the body or the handlers. A
  returned value, and an error's values, are worked out first, so its assignments don't change them.
- **Its errors.** One that escapes it replaces the waiting exit, and goes to the enclosing `try`,
  never to the handlers beside it. One that's caught within it leaves the waiting exit as it was.
  `rethrow` throws what the nearest handler around the whole `try` caught, and needs such a handler.
- **Jumps.** A `return` in a cleanup is a mistake, and so is a `break` or a `continue` that would
  leave it. A loop inside it may use its own.
- **Possible errors.** A cleanup adds its errors only if the body or a handler has some way out. If
  it can't reach its own end, the errors that wait on it aren't listed.

The converted function has the cleanup once, in a plain block, or not at all if no exit reaches it.
Each exit notes what it is and breaks out to that block, and the tests after it go on with that exit:

    fn cell(text: Text) -> Result<Unit> {
      print("<td>");
      let _error1: Error;
      let _returned1 = false;
      let _finished1 = false;
      try1: {
        if text == "" {
          _returned1 = true;
          break try1;
        }
        if text == "salary" {
          _error1 = Locked;
          break try1;
        }
        print(text);
        _finished1 = true;
      }
      {
        print("</td>");
      }
      if _returned1 {
        return Ok();
      }
      if not _finished1 {
        return Err(_error1);
      }
      return Ok();
    }

There are also `_broke1`, `_continued1` and, for a returned value, `_answer1`. Only the variables that
are needed are declared.

## The proofs in detail
These hold for any script that's accepted:
- **The conversion keeps a script's behavior.** The converted program prints the same things in the
  same order, and ends the same way, with the same error and values if one escapes. So as far as
  a run can show, each error reaches the same handler, nothing but the cleanups on its way runs
  between a failed call and that handler, and a cleanup starts once each time that its `try` is left.
  It holds under any limit on steps, so it covers scripts that never end, and it holds whatever the
  script's functions are called.
- **No error is missed.** When a function runs, any error that it throws was inferred for it.
- **No error is made up.** An error is only inferred if some path through the code throws it. For
  this, any call may return, and any condition but a `while true` may go either way.
  src/possible.stet defines those paths.
- **Inference ends,** even through recursion. Nothing is proved about how soon.
- **Only a function that can fail changes its type.** Its return type becomes `Result<T>` if an error
  was inferred for it, and stays as it was if none was. Every function keeps its name and parameters.
- **Other code is untouched.** A function is rewritten if it has a `throw`, `try` or `rethrow`, or
  calls a function that can fail, and otherwise it isn't. No byte outside the rewritten functions
  changes, apart from a byte-order mark at the start, which is dropped as the script is read.
  `--program-only` writes this new text.
- **A stored result is named after its function.** The name is `_`, the called function's whole name,
  perhaps some underscores, and a number. No other variable that's added to the same function has
  that name. Which number it gets, when it gets underscores, and that the other added variables keep
  their names, is only tested.
- **CR LF is chosen** for the rewritten functions if the script's first line ends that way, and
  otherwise LF is. That each of their lines then ends so, and that line endings change nothing else,
  is only tested.
- **Each run follows the language's rules,** as src/meaning.stet gives them, unless the interpreter
  abandons it for going too deep.
- **No run prints more than the limit.** A `print` is refused just if it would go past the limit, and
  then prints nothing. Both versions stop at the same one.
- **A difference between the runs is reported.** They only count as the same if they print the same
  things in the same order, and end the same way. Otherwise the exit code is 3, or 2 if the report
  can't be written. The one exception is when a run was abandoned before it printed anything
  different.
- **The exit code is never 0** after a run that stopped at a limit or was abandoned.

**Where the proofs stop:**
- They're about the script once it's parsed, and the new program before it's printed. Reading the
  file, and finding where each function's text starts and ends, are only tested. So is that the
  printed text reads back as the same program.
- They take a program to mean what src/meaning.stet says, so the real engine has to agree with that.
- Arithmetic, the comparison operators and the built-in functions are only tested, and the proofs
  share that code. The joining, slicing and comparing of texts that they call, in src/rope.stet, are
  proved to go by the right characters.
- The proofs about behavior and about runs leave out a script that gets to something ill-formed, such
  as a wrong type or a name of its own that starts with `_`. That all such scripts are refused is
  only tested.
- They don't say that a valid script is accepted, or that unthrow never panics.

**Checked on every run:** the printed program is read back and type-checked as the engine's
language, which has no exceptions, and that's the program that's run. Unless you pass
`--program-only`, the runs are compared, which covers just the path that `main` takes.

To read the main proof, start with the claims on `convert` in src/converter.stet. Each rewrite in
src/lowering/ claims that its new code does what the old did, in the words of src/simulation.stet,
and the lemmas are in src/simulation/.

## The tests in detail
Only the tests check parsing, type checking, printing, where comments go, that a cleanup's text
appears once or not at all, and speed. The same goes for the report's text, with or without
`--skip-program`, which includes copying each run's output into it. test/cycles.py times scripts with
many shapes of cycle among their calls against copies that have none. Memory is only measured by
hand: each run's output takes up to 400 MB, and its longest `print` is copied once more.

Hundreds of random scripts are converted, read back and run both ways, and 100 of them again with
function names that cause clashes. Another 500 are compared with Python's own exceptions, and their
printed programs are also run by test/engine.py, which shares no code with unthrow. Those 500 have
no division, overflow or other fault.

A module's tests are in the .tests file of the same name, and main.tests has the command's options and
exit codes. The tests of comments are in comments.tests, and those of results' names in naming.tests.
cleanups.tests, limits.tests and line_endings.tests each cover a topic that spans several modules.
test/large.sh runs the built program on large and deep scripts.
