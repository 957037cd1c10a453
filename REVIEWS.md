# Reviews

## 2027-01-09, of bc341f6
I found no wrong conversion, wrong error list or panic. There are two slow cases and one harmless
slip in a name. The times are for a release build.

### What I tried
- About 16,000 generated scripts, against an interpreter written for this review. They had handlers,
  cleanups, jumps, recursion, division, overflow, bad slices, odd texts, comments between any two
  tokens, and names such as `f1`, `f_`, `answer` and `finally`. Both runs always matched it. So did
  the exit codes, and the CR LF copies. Results had the right names and numbers, and no comment was
  doubled.
- An empty script, one cut short, bad UTF-8, byte-order marks, a lone CR, a link, a pipe, a folder, a
  full disk, wrong options, and converted text fed back in.
- 200,000 calls in one function, 20,000 handlers, 30,000 fields, a chain of 5 million operators,
  nesting on both sides of the limit, deep recursion, and several shapes of cycle among calls.

### Bugs, worst first
1. **Converting takes minutes when many errors pass both ways along a chain of functions.** Here each
   page of a form has its own error, and can go on to the next page or back to the one before:

       python3 -c 'n = 1500
       for i in range(n): print(f"error E{i}; fn p{i}(c: Int) {{ if c == 0 {{ throw E{i}; }}",
         f"if c == 1 {{ p{min(i+1, n-1)}(0); }} if c == 2 {{ p{max(i-1, 0)}(0); }} }}")
       print("fn main() { p0(3); }")' > pages.script
       out/unthrow pages.script --program-only

   This 158 KB script should take seconds. If `c == 2` calls `p0` instead, every function still has
   all 1,500 errors, and it takes 1.6 s. It took **262 s**. With 500 pages it takes 7 s, and with
   1,000 it takes 67 s. 5,000 pages that share 300 errors take 81 s.

2. **Comparing two long texts takes minutes in a loop, even if their first characters differ.**

       fn main() {
         let t = ""; let i = 0;
         while i < 50000 { t = t + "A line of the cafe menu, 40 characters. "; i = i + 1; }
         let u = "x" + slice(t, 1, length(t));
         while i > 0 { if t == u { print("same"); } i = i - 1; }
       }

   A script might do this to see whether a 2 MB document has changed. It should take about as long as
   with `t == u + "y"`, which is 0.1 s, since one character decides. test/large.sh expects as much of
   other uses of a long text. It took **122 s**, for a tenth of the steps that a run is allowed. `<`
   is as slow: with 20,000 in place of 50,000, `u < t` took 20 s.

3. **A result can get an underscore though its name clashes with nothing.** It does no harm, and
   needs unlikely names.

       error A; fn g() { throw A; } fn error1() { throw A; } fn error_() { throw A; }
       fn main() {
         error1();
         try { g(); } catch {} try { g(); } catch {} try { g(); } catch {}
         try { g(); } catch {} try { g(); } catch {} try { g(); } catch {}
         try { g(); } catch {} try { g(); } catch {} try { g(); } catch {}
         try { throw A; } catch {}
         try { error_(); } catch {}
       }

   The last call should be `let _error_11 = error_();`. No other variable has that name, or would
   have it, and NOTES.md says "No other result gets one". It gave `let _error__11 = error_();`.

### For the owner to decide
README.md or NOTES.md names each of these, so they aren't counted as bugs.
- **Should a run's output have a limit?** One forgotten `i = i + 1` can take all of a machine's
  memory, long before the limit on steps:

      fn main() { let t = ""; let i = 0; while i < 10 { t = t + "line\n"; print(t); } }

  With no options it reached 8 GB in 6 s, and I stopped it. `--max-steps 20000` takes 4.5 GB, and
  twice the steps take four times the memory.
- **Should it warn when it drops code?** A handler that no error reaches is left out with its
  comments, and nothing says so. `try { print(6 / 0); } catch { print("failed"); }` becomes
  `{ print(6 / 0); }`. The behavior is the same, but someone who replaces a script with its
  conversion loses a handler that was there in case of later changes.
- **Should a call of a function that always throws count as a way out?** With
  `fn die() { throw A; }`, the function `fn f(n: Int) -> Int { if n > 0 { return n; } die(); }` is
  refused because it "can end without returning a value", so the script has to be edited first.
- **Is the interpreter's depth enough?** A function that recurses 1,000 deep from the end of 50
  `else if`s is abandoned, with exit code 4, so its versions can't be compared to the end.
