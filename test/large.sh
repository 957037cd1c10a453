#!/bin/sh
# Runs the built program on large and deep scripts.
set -eu

# Converts and runs the script on standard input, and checks the exit code and one line of output.
# A third argument is the number of seconds that it may take.
check() {
  code=0
  timeout "${3:-50}" "$PROGRAM" - > out 2>&1 || code=$?
  if [ "$code" != "$1" ] || ! grep -qxF -- "$2" out; then
    echo "expected exit code $1 and '$2', but got $code and: $(tail -n 3 out)"
    exit 1
  fi
}

repeat() {
  awk -v count="$1" -v text="$2" 'BEGIN { for (i = 0; i < count; i++) printf "%s", text }'
}

# Prints the text once for each number below the count, with that number in place of each #.
numbered() {
  awk -v count="$1" -v text="$2" 'BEGIN {
    for (i = 0; i < count; i++) { line = text; gsub(/#/, i, line); print line }
  }'
}

prelude='error A; fn bad(n: Int) -> Int { if n > 0 { throw A; } return n; }'

# An error has to cross a cycle of 30,000 functions from either end, and main calls them all.
for thrower in 1 30000; do
  awk -v thrower=$thrower 'BEGIN {
    print "error A; fn f0(c: Bool) {} fn f30001(c: Bool) {}"
    for (i = 1; i <= 30000; i++)
      printf "fn f%d(c: Bool) { if c { f%d(c); f%d(c); %s } }\n", i, i + 1, i - 1,
        (i == thrower ? "throw A;" : "")
    print "fn main() {"
    for (i = 1; i <= 30000; i++) printf "f%d(false);\n", i
    print "}"
  }' | check 0 "f$((30001 - thrower)): A"
done

# Each page of a form throws one of the errors, and can go on to the next page or back to the last.
form() {
  awk -v pages="$1" -v errors="$2" 'BEGIN {
    for (i = 0; i < errors; i++) printf "error E%d;\n", i
    for (i = 0; i < pages; i++)
      printf "fn p%d(c: Int) { if c == 0 { throw E%d; } if c == 1 { p%d(0); } if c == 2 { p%d(0); } }\n",
        i, i % errors, (i + 1 < pages ? i + 1 : i), (i > 0 ? i - 1 : 0)
    print "fn main() { p0(1); }"
  }'
}

form 1000 1000 | check 0 'failed with E1' 15
form 5000 300 | check 0 'failed with E1' 15

# A menu can open any of 20,000 pages. Each can go back one, and the first can return to the menu.
awk 'BEGIN {
  print "error Cancelled; fn main() { menu(1); } fn menu(c: Int) {"
  for (i = 0; i < 20000; i++) printf "if c == %d { p%d(0); }\n", i, i
  print "} fn p0(c: Int) { if c == 1 { throw Cancelled; } if c == 2 { menu(0); } }"
  for (i = 1; i < 20000; i++) printf "fn p%d(c: Int) { if c == 1 { p%d(0); } }\n", i, i - 1
}' | check 0 'p19999: Cancelled' 15

# Each stage replaces the error of the one before with its own, and a chain in the same cycle
# collects them all.
awk 'BEGIN {
  for (i = 1999; i > 0; i--) {
    printf "fn collect%d() { stage%d(); collect%d(); }\n", i, i, i - 1
    printf "error E%d; fn stage%d() { try { stage%d(); } catch { throw E%d; } }\n", i, i, i - 1, i
  }
  print "error E0; fn stage0() { if false { try { collect1999(); } catch {} } throw E0; }"
  print "fn collect0() {} fn main() { collect1999(); }"
}' | check 0 'failed with E1999' 15

echo "$prelude fn main() { $(repeat 50000 'try { bad(1); } catch A { print(7); }') }" \
  | check 0 '| 7'

echo "$prelude fn main() { $(repeat 50000 'try { bad(1); } catch A {} finally { print(7); }') }" \
  | check 0 '| 7'

# The results of f, f1, f11 and so on keep spelling each other's names, as do `answer` and a cleanup.
clashing=$(for name in f f1 f11 f111 answer; do echo "fn $name() -> Int { return bad(0); }"; done)
echo "$prelude $clashing fn g() -> Int {
  $(repeat 20000 'try { if f111() + f11() + f1() + f() + answer() > 0 { return 1; } } finally {}')
  return 9; } fn main() { print(g()); }" | check 0 '| 9'

# Every kind of exit passes through 900 cleanups. Then 900 cleanups are nested in each other.
exits='if bad(0) > 0 { break; } if bad(0) > 0 { continue; } if bad(0) == 0 { return; }'
echo "$prelude fn main() { while true {
  $(repeat 900 'try {') $exits $(repeat 900 '} finally { print(6); }') } }" | check 0 '| 6' 15
echo "$prelude fn main() { $(repeat 900 'try { bad(1); } finally {') print(5); $(repeat 900 '}') }" \
  | check 0 '| 5' 15

# A dispatcher has 900 commands, each of which has its own error and can call the dispatcher.
echo "$(numbered 900 'error E#; fn f#(c: Int) { if c > 0 { throw E#; } dispatch(c + 1); }')
  fn dispatch(c: Int) { $(numbered 900 'if c == # { f#(c); } else') {} }
  fn main() { dispatch(0); }" | check 0 'failed with E1' 15

# Every kind of chain stays quick when each of its links can throw any of 2,000 errors.
many="$(numbered 2000 'error E#;')
  fn f(n: Int) -> Int { $(numbered 2000 'if n < 0 { throw E#; }') return n; }"
for chain in \
    "$(repeat 900 'if f(0) > 0 { f(1); } else ') {}" \
    "f(0 $(repeat 900 '+ f(0)'));" \
    "if true $(repeat 900 'and f(0) == 0 ') {}" \
    "$(repeat 900 'f(') 0 $(repeat 900 ')');" \
    "print($(repeat 900 'f(0), '));" \
    "$(repeat 900 'try { f(0); } finally { f(0); }')" \
    "try { f(0); } $(numbered 900 'catch E# { f(0); }')"; do
  echo "$many fn main() { $chain print(8); }" | check 0 '| 8' 15
done

# Runs the first statements 100,000 times to make the text `t`, and then the second ones.
document() {
  echo "fn main() { let t = \"\"; let i = 0; while i < 100000 { $1 i = i + 1; } i = 0; $2 }"
}

line='"A line of the café menu, 40 characters. "'
document "t = t + $line;" 'print(length(t));' | check 0 '| 4000000' 15
document 't = t + "café ";' 'let words = 0;
  while i < length(t) { if slice(t, i, i + 1) == " " { words = words + 1; } i = i + 1; }
  print(words);' | check 0 '| 100000' 15

# Whatever a turn of a loop does with a long text, it doesn't go over all of that text.
text=$(repeat 200000 'café ')
for turn in \
    't = "a" + t;' \
    't = slice(t, 1, length(t));' \
    't = slice(t, 0, i) + "a" + slice(t, i, length(t));' \
    't = same(t);' \
    'try { raise(t); } catch T(caught) { t = caught; }' \
    'if t == "" or t < "a" or "z" <= t { break; }' \
    'let u = "x" + slice(t, 1, length(t)); if t == u or u < t { break; }' \
    't = page();'; do
  echo "error T(t: Text); fn raise(t: Text) { throw T(t); } fn same(t: Text) -> Text { return t; }
    fn page() -> Text { return \"$text\"; }
    fn main() { let t = page(); let i = 0; while i < 100000 { $turn i = i + 1; } print(i); }" \
    | check 0 '| 100000' 15
done

# A text that keeps doubling stops the run before it takes all of the machine's memory.
too_long='stopped: a text is too long'
echo "fn main() { let t = \"x\"; $(repeat 28 't = t + t;') }" | check 4 "$too_long"

# So does output that keeps growing. This loop ends, so that a lack of the limit shows before memory
# runs out, and the next one has lost its `i = i + 1`.
too_much='stopped: the output is too long'
for turn in 'i = i + 1;' ''; do
  printf 'fn main() { let t = ""; let i = 0; while i < 7000 { t = t + %s; print(t); %s } }' \
    '"line\n"' "$turn" | check 4 "$too_much"
  # Each run makes 6,323 prints, and each of those ends with an empty line.
  [ "$(grep -cxF '| ' out)" = 12646 ] || { echo "the runs stopped at the wrong print"; exit 1; }
done

# These print all but 10 characters of the limit first. Each character counts once, however many
# bytes it takes, and so does each print.
almost="let t = \"é\"; $(repeat 26 't = t + t;') print(t, slice(t, 0, 32891125));"
echo "fn main() { $almost print(-12, true); print(\"😀\"); }" | check 0 '| 😀'
echo "fn main() { $almost print(-12, true); print(); print(); print(); }" | check 4 "$too_much"
[ "$(grep -cxF '| ' out)" = 4 ] || { echo "the runs stopped at the wrong print"; exit 1; }

# A print that's far too long is refused without being put together.
echo "fn main() { let t = \"x\"; $(repeat 26 't = t + t;') print($(repeat 10000 't, ')); }" \
  | check 4 "$too_much" 15

# However a script goes on for ever, it's stopped with no option given. The first one prints nothing,
# so that a lack of any limit shows before memory runs out.
for endless in \
    'while true {}' \
    'while true { continue; }' \
    'while true { while i < 3 { i = i + 1; } i = 0; }' \
    'while true { try { bad(1); } catch A { continue; } break; }' \
    'while bad(0) == 0 {}' \
    'try { bad(1); } finally { while true { try { continue; } finally {} } }' \
    'fork(100);' \
    'let t = ""; while true { t = t + "line"; }' \
    'while true { print("line ", i); i = i + 1; }'; do
  echo "$prelude fn fork(n: Int) { if n > 0 { fork(n - 1); fork(n - 1); } }
    fn main() { let i = 0; $endless }" | check 4 'stopped: it reached the limit on steps' 15
done

# These are just inside the limit on nesting, and then far past it.
echo "$prelude fn main() { print(1 $(repeat 990 '+ bad(0)')); }" | check 0 '| 1'
echo "$prelude fn main() { $(repeat 990 'if bad(0) > 0 {} else ') { print(2); } }" | check 0 '| 2'
echo "$prelude
fn main() { $(repeat 990 'try {') bad(1); $(repeat 990 '} catch { rethrow; } finally {}') }" \
  | check 1 "-:2:1: once it's converted, this nests more than 1000 levels deep"
echo "fn main() { print(1 $(repeat 1000000 '+ 1')); }" \
  | check 1 '-:1:13: this nests more than 1000 levels deep'

# An endless recursion ends cleanly, however much of the interpreter's stack each call takes.
echo 'fn main() { main(); }' | check 4 'stopped: too many calls are in progress'
abandoned='abandoned: the interpreter ran out of stack'
echo "$prelude fn main() { $(repeat 300 'try { bad(1); } catch {') main(); $(repeat 300 '}') }" \
  | check 4 "$abandoned"
echo "fn main() { $(repeat 300 'try {') main(); $(repeat 300 '} finally {}') }" | check 4 "$abandoned"
echo "$prelude fn main() { $(repeat 300 'try { bad(1); } finally {') main(); $(repeat 300 '}') }" \
  | check 4 "$abandoned"
echo "$prelude fn main() { $(repeat 300 'while true {') main(); $(repeat 300 '}') }" \
  | check 4 "$abandoned"
echo "$prelude fn f() -> Int { return $(repeat 300 'bad(') f() $(repeat 300 ')'); }
  fn main() { f(); }" | check 4 "$abandoned"
