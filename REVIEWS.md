# Reviews

## 2027-01-09, of bc341f6
I found no wrong conversion, wrong error list or panic. There are two slow cases and one harmless
slip in a name. The times are for a release build.

### What I tried
- About 16,000 generated scripts, against an interpreter written for this review. They had handlers,
  cleanups, jumps, recursion, division, overflow, bad slices, odd texts, comments between any two
  tokens, and names such as `f1`, `f_`, `answer` and `finally`. Both runs always matched it. So did
  the exit codes, and the CR LF copies. Results had the right names and numbers, and no comment was
  doubled.
- An empty script, one cut short, bad UTF-8, byte-order marks, a lone CR, a link, a pipe, a folder, a
  full disk, wrong options, and converted text fed back in.
- 200,000 calls in one function, 20,000 handlers, 30,000 fields, a chain of 5 million operators,
  nesting on both sides of the limit, deep recursion, and several shapes of cycle among calls.

### Bugs, worst first
1. **Converting takes minutes when many errors pass both ways along a chain of functions.** Here each
   page of a form has its own error, and can go on to the next page or back to the one before:

       python3 -c 'n = 1500
       for i in range(n): print(f"error E{i}; fn p{i}(c: Int) {{ if c == 0 {{ throw E{i}; }}",
         f"if c == 1 {{ p{min(i+1, n-1)}(0); }} if c == 2 {{ p{max(i-1, 0)}(0); }} }}")
       print("fn main() { p0(3); }")' > pages.script
       out/unthrow pages.script --program-only

   This 158 KB script should take seconds. If `c == 2` calls `p0` instead, every function still has
   all 1,500 errors, and it takes 1.6 s. It took **262 s**. With 500 pages it takes 7 s, and with
   1,000 it takes 67 s. 5,000 pages that share 300 errors take 81 s.

2. **Comparing two long texts takes minutes in a loop, even if their first characters differ.**

       fn main() {
         let t = ""; let i = 0;
         while i < 50000 { t = t + "A line of the cafe menu, 40 characters. "; i = i + 1; }
         let u = "x" + slice(t, 1, length(t));
         while i > 0 { if t == u { print("same"); } i = i - 1; }
       }

   A script might do this to see whether a 2 MB document has changed. It should take about as long as
   with `t == u + "y"`, which is 0.1 s, since one character decides. test/large.sh expects as much of
   other uses of a long text. It took **122 s**, for a tenth of the steps that a run is allowed. `<`
   is as slow: with 20,000 in place of 50,000, `u < t` took 20 s.

3. **A result can get an underscore though its name clashes with nothing.** It does no harm, and
   needs unlikely names.

       error A; fn g() { throw A; } fn error1() { throw A; } fn error_() { throw A; }
       fn main() {
         error1();
         try { g(); } catch {} try { g(); } catch {} try { g(); } catch {}
         try { g(); } catch {} try { g(); } catch {} try { g(); } catch {}
         try { g(); } catch {} try { g(); } catch {} try { g(); } catch {}
         try { throw A; } catch {}
         try { error_(); } catch {}
       }

   The last call should be `let _error_11 = error_();`. No other variable has that name, or would
   have it, and NOTES.md says "No other result gets one". It gave `let _error__11 = error_();`.

### For the owner to decide
README.md or NOTES.md names each of these, so they aren't counted as bugs.
- **Should a run's output have a limit?** One forgotten `i = i + 1` can take all of a machine's
  memory, long before the limit on steps:

      fn main() { let t = ""; let i = 0; while i < 10 { t = t + "line\n"; print(t); } }

  With no options it reached 8 GB in 6 s, and I stopped it. `--max-steps 20000` takes 4.5 GB, and
  twice the steps take four times the memory.
- **Should it warn when it drops code?** A handler that no error reaches is left out with its
  comments, and nothing says so. `try { print(6 / 0); } catch { print("failed"); }` becomes
  `{ print(6 / 0); }`. The behavior is the same, but someone who replaces a script with its
  conversion loses a handler that was there in case of later changes.
- **Should a call of a function that always throws count as a way out?** With
  `fn die() { throw A; }`, the function `fn f(n: Int) -> Int { if n > 0 { return n; } die(); }` is
  refused because it "can end without returning a value", so the script has to be edited first.
- **Is the interpreter's depth enough?** A function that recurses 1,000 deep from the end of 50
  `else if`s is abandoned, with exit code 4, so its versions can't be compared to the end.

## 2027-01-09, a second review, of 73e1a68
The code is the same as in the review above, so its bugs and questions still stand. I found no wrong
conversion, wrong error list or panic. There's one more slow case, and one harmless slip in which
mistake is reported. The times are for a release build.

### What I tried
- 60,000 generated scripts, most with a token or a statement changed, added or removed, against a
  parser, checker and inference written for this review. About 46,000 had a mistake, and just those
  were refused, at the right place apart from bug 2. (I didn't compare the place for a duplicate
  declaration, a bad `main` or a token that can't be read.) In the rest, the error lists were right,
  and each comment above a statement that can be reached was in the new program once.
- 60,000 joins and slices of texts of up to 3,000 characters, some outside ASCII, each followed by
  all six comparisons, against Python. Both sides of the limits on calls and on a text's length.
- About 300 deep scripts: deep expressions inside deep statements inside an endless recursion, and a
  chain of 1.5 million operators in a dozen places where an expression can stand.
- Errors named `Error`, `Unit`, `Int` and `None`, variables named `try1` and `done1`, control
  characters in texts, columns after wide characters, and comments in signatures and between handlers.
- Odd file names, closed and non-blocking streams, input that stops in the middle of a character, a
  limit on the output file's size, and a small stack.
- A chain of 200,000 functions in each direction, 300,000 variables, 100,000 parameters, a million
  comments, a 50 MB text, and 1,000 handlers that each throw the next one's error.

### Bugs, worst first
1. **Converting takes minutes when a menu calls every function of a long chain that leads back to
   it.** Unlike bug 1 above, this needs only one error, and the chain goes only one way. The menu can
   open any page, each page can go back one, and the first can cancel or return to the menu:

       python3 -c 'n = 30000
       print("error Cancelled; fn main() { menu(1); } fn menu(c: Int) {")
       for i in range(n): print(f"if c == {i} {{ p{i}(0); }}")
       print("} fn p0(c: Int) { if c == 1 { throw Cancelled; } if c == 2 { menu(0); } }")
       for i in range(1, n): print(f"fn p{i}(c: Int) {{ if c == 1 {{ p{i-1}(0); }} }}")' > menu.script
       out/unthrow menu.script --program-only

   This 2.2 MB script should take about a second. Without `p0`'s call of `menu`, every function has
   the same error, and it takes 0.5 s. test/large.sh has a cycle of as many functions, which `main`
   calls from outside. It took **157 s**. With 5,000 pages it takes 3.5 s, and with 10,000 it takes
   15 s, so only a very large script suffers.

2. **A duplicate declaration is reported ahead of a later mistake in syntax.** It does no harm, since
   both mistakes are real and the exit code is 1.

       fn f() {}
       fn f() {}
       fn main() { print(1) }

   NOTES.md says that "a mistake in syntax comes before any in names or types, even an earlier one",
   so it should report the missing `;` at 3:22. It gave ``2:1: `f` is declared twice``. An error
   that's declared twice, and two fields with one name, do the same.

### For the owner to decide
- **Should a comment after the last block of an `if` or a `try` stay with that block?** NOTES.md
  moves it above the whole statement, where it can say the opposite of what its writer meant:

      if paid { send(); }       // the customer has paid
      else { throw Unpaid; }    // the customer hasn't paid

  This becomes `// the customer hasn't paid` on the line above `if paid {`. A comment after a last
  handler moves above the `try` in the same way, and stays there even if that handler is dropped.
