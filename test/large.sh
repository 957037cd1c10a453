#!/bin/sh
# Runs the built program on large and deep scripts. Each topic has a function, and they're all
# called at the end.
set -eu

fail() {
  echo "$topic: $1: $2"
  exit 1
}

# check NAME CODE LINE [SECONDS]
# Converts and runs the script on standard input, and checks the exit code and one line of output.
check() {
  code=0
  timeout "${4:-50}" "$PROGRAM" - > out 2>&1 || code=$?
  if [ "$code" != "$2" ] || ! grep -qxF -- "$3" out; then
    fail "$1" "expected exit code $2 and '$3', but got $code and: $(tail -n 3 out)"
  fi
}

# check_empty_lines NAME COUNT
# Checks how many empty lines the last script printed in its two runs, which shows where they stopped.
check_empty_lines() {
  found=$(grep -cxF '| ' out) || true
  [ "$found" = "$2" ] || fail "$1" "the runs printed $found empty lines, and not $2"
}

repeat() {
  awk -v count="$1" -v text="$2" 'BEGIN { for (i = 0; i < count; i++) printf "%s", text }'
}

# Prints the text once for each number below the count, with that number in place of each #.
numbered() {
  awk -v count="$1" -v text="$2" 'BEGIN {
    for (i = 0; i < count; i++) { line = text; gsub(/#/, i, line); print line }
  }'
}

prelude='error A; fn bad(n: Int) -> Int { if n > 0 { throw A; } return n; }'

# Each page of a form throws one of the errors, and can go on to the next page or back to the last.
form() {
  awk -v pages="$1" -v errors="$2" 'BEGIN {
    for (i = 0; i < errors; i++) printf "error E%d;\n", i
    for (i = 0; i < pages; i++)
      printf "fn p%d(c: Int) { if c == 0 { throw E%d; } if c == 1 { p%d(0); } if c == 2 { p%d(0); } }\n",
        i, i % errors, (i + 1 < pages ? i + 1 : i), (i > 0 ? i - 1 : 0)
    print "fn main() { p0(1); }"
  }'
}

inference() {
  # An error has to cross the cycle from either end, and main calls all of its functions.
  for thrower in 1 30000; do
    awk -v thrower=$thrower 'BEGIN {
      print "error A; fn f0(c: Bool) {} fn f30001(c: Bool) {}"
      for (i = 1; i <= 30000; i++)
        printf "fn f%d(c: Bool) { if c { f%d(c); f%d(c); %s } }\n", i, i + 1, i - 1,
          (i == thrower ? "throw A;" : "")
      print "fn main() {"
      for (i = 1; i <= 30000; i++) printf "f%d(false);\n", i
      print "}"
    }' | check "a cycle of 30,000 functions, in which f$thrower throws" 0 "f$((30001 - thrower)): A"
  done

  form 1000 1000 | check 'a form of 1,000 pages, each with its own error' 0 'failed with E1' 15
  form 5000 300 | check 'a form of 5,000 pages that share 300 errors' 0 'failed with E1' 15

  # The menu can open any page. Each can go back one, and the first can return to the menu.
  awk 'BEGIN {
    print "error Cancelled; fn main() { menu(1); } fn menu(c: Int) {"
    for (i = 0; i < 20000; i++) printf "if c == %d { p%d(0); }\n", i, i
    print "} fn p0(c: Int) { if c == 1 { throw Cancelled; } if c == 2 { menu(0); } }"
    for (i = 1; i < 20000; i++) printf "fn p%d(c: Int) { if c == 1 { p%d(0); } }\n", i, i - 1
  }' | check 'a menu of 20,000 pages' 0 'p19999: Cancelled' 15

  # Each stage replaces the error of the one before with its own, and a chain in the same cycle
  # collects them all.
  awk 'BEGIN {
    for (i = 1999; i > 0; i--) {
      printf "fn collect%d() { stage%d(); collect%d(); }\n", i, i, i - 1
      printf "error E%d; fn stage%d() { try { stage%d(); } catch { throw E%d; } }\n", i, i, i - 1, i
    }
    print "error E0; fn stage0() { if false { try { collect1999(); } catch {} } throw E0; }"
    print "fn collect0() {} fn main() { collect1999(); }"
  }' | check '2,000 stages that replace an error' 0 'failed with E1999' 15

  # Each command has its own error, and can call the dispatcher.
  echo "$(numbered 900 'error E#; fn f#(c: Int) { if c > 0 { throw E#; } dispatch(c + 1); }')
  fn dispatch(c: Int) { $(numbered 900 'if c == # { f#(c); } else') {} }
  fn main() { dispatch(0); }" | check 'a dispatcher of 900 commands' 0 'failed with E1' 15
}

long_functions() {
  echo "$prelude fn main() { $(repeat 50000 'try { bad(1); } catch A { print(7); }') }" \
    | check '50,000 handlers' 0 '| 7'
  echo "$prelude fn main() { $(repeat 50000 'try { bad(1); } catch A {} finally { print(7); }') }" \
    | check '50,000 cleanups' 0 '| 7'

  # The results of f, f1, f11 and so on keep spelling each other's names, as do `answer` and a cleanup.
  clashing=$(for name in f f1 f11 f111 answer; do echo "fn $name() -> Int { return bad(0); }"; done)
  echo "$prelude $clashing fn g() -> Int {
  $(repeat 20000 'try { if f111() + f11() + f1() + f() + answer() > 0 { return 1; } } finally {}')
  return 9; } fn main() { print(g()); }" | check '100,000 results whose names clash' 0 '| 9'
}

# Every kind of chain stays quick when each of its links can throw any of 2,000 errors.
chains_with_many_errors() {
  many="$(numbered 2000 'error E#;')
  fn f(n: Int) -> Int { $(numbered 2000 'if n < 0 { throw E#; }') return n; }"
  chain() { echo "$many fn main() { $2 print(8); }" | check "$1" 0 '| 8' 15; }

  chain 'else if' "$(repeat 900 'if f(0) > 0 { f(1); } else ') {}"
  chain 'a sum' "f(0 $(repeat 900 '+ f(0)'));"
  chain 'and' "if true $(repeat 900 'and f(0) == 0 ') {}"
  chain 'nested calls' "$(repeat 900 'f(') 0 $(repeat 900 ')');"
  chain 'arguments' "print($(repeat 900 'f(0), '));"
  chain 'cleanups' "$(repeat 900 'try { f(0); } finally { f(0); }')"
  chain 'handlers' "try { f(0); } $(numbered 900 'catch E# { f(0); }')"
}

nesting() {
  exits='if bad(0) > 0 { break; } if bad(0) > 0 { continue; } if bad(0) == 0 { return; }'
  echo "$prelude fn main() { while true {
  $(repeat 900 'try {') $exits $(repeat 900 '} finally { print(6); }') } }" \
    | check 'every kind of exit through 900 cleanups' 0 '| 6' 15
  echo "$prelude fn main() { $(repeat 900 'try { bad(1); } finally {') print(5); $(repeat 900 '}') }" \
    | check '900 cleanups inside each other' 0 '| 5' 15

  echo "$prelude fn main() { print(1 $(repeat 990 '+ bad(0)')); }" \
    | check 'a sum just inside the limit' 0 '| 1'
  echo "$prelude fn main() { $(repeat 990 'if bad(0) > 0 {} else ') { print(2); } }" \
    | check 'else if, just inside the limit' 0 '| 2'

  too_deep='this nests more than 1000 levels deep'
  echo "$prelude
fn main() { $(repeat 990 'try {') bad(1); $(repeat 990 '} catch { rethrow; } finally {}') }" \
    | check 'tries that pass the limit once converted' 1 "-:2:1: once it's converted, $too_deep"
  echo "fn main() { print(1 $(repeat 1000000 '+ 1')); }" \
    | check 'a sum far past the limit' 1 "-:1:13: $too_deep"
}

# Runs the first statements 100,000 times to make the text `t`, and then the second ones.
document() {
  echo "fn main() { let t = \"\"; let i = 0; while i < 100000 { $1 i = i + 1; } i = 0; $2 }"
}

long_texts() {
  line='"A line of the café menu, 40 characters. "'
  document "t = t + $line;" 'print(length(t));' | check 'adding a line at a time' 0 '| 4000000' 15
  document 't = t + "café ";' 'let words = 0;
  while i < length(t) { if slice(t, i, i + 1) == " " { words = words + 1; } i = i + 1; }
  print(words);' | check 'reading a character at a time' 0 '| 100000' 15

  # Whatever a turn of a loop does with a long text, it doesn't go over all of that text.
  text=$(repeat 200000 'café ')
  each_turn() {
    echo "error T(t: Text); fn raise(t: Text) { throw T(t); } fn same(t: Text) -> Text { return t; }
    fn page() -> Text { return \"$text\"; }
    fn main() { let t = page(); let i = 0; while i < 100000 { $2 i = i + 1; } print(i); }" \
      | check "$1 on each turn" 0 '| 100000' 15
  }

  each_turn 'adding to the start' 't = "a" + t;'
  each_turn 'cutting from the start' 't = slice(t, 1, length(t));'
  each_turn 'inserting' 't = slice(t, 0, i) + "a" + slice(t, i, length(t));'
  each_turn 'passing and returning' 't = same(t);'
  each_turn 'throwing and catching' 'try { raise(t); } catch T(caught) { t = caught; }'
  each_turn 'comparing with short texts' 'if t == "" or t < "a" or "z" <= t { break; }'
  each_turn 'comparing with a long text' \
    'let u = "x" + slice(t, 1, length(t)); if t == u or u < t { break; }'
  each_turn 'reading a literal' 't = page();'

  # This stops before it takes all of the machine's memory.
  echo "fn main() { let t = \"x\"; $(repeat 28 't = t + t;') }" \
    | check 'a text that keeps doubling' 4 'stopped: a text is too long'
}

limit_on_output() {
  too_much='stopped: the output is too long'

  # Each run makes 6,323 prints, and each of those ends with an empty line.
  growing() {
    printf 'fn main() { let t = ""; let i = 0; while i < 7000 { t = t + %s; print(t); %s } }' \
      '"line\n"' "$2" | check "$1" 4 "$too_much"
    check_empty_lines "$1" 12646
  }

  # The first loop ends, so that a lack of the limit shows before memory runs out.
  growing 'growing output in a loop that ends' 'i = i + 1;'
  growing 'growing output in a loop that has lost its count' ''

  # These print all but 10 characters of the limit first. Each character counts once, however many
  # bytes it takes, and so does each print.
  almost="let t = \"é\"; $(repeat 26 't = t + t;') print(t, slice(t, 0, 32891125));"
  echo "fn main() { $almost print(-12, true); print(\"😀\"); }" | check 'exactly the limit' 0 '| 😀'
  echo "fn main() { $almost print(-12, true); print(); print(); print(); }" \
    | check 'one empty print too many' 4 "$too_much"
  check_empty_lines 'one empty print too many' 4

  # It's refused without being put together.
  echo "fn main() { let t = \"x\"; $(repeat 26 't = t + t;') print($(repeat 10000 't, ')); }" \
    | check 'one print that is far too long' 4 "$too_much" 15
}

# However a script goes on for ever, it's stopped with no option given. The first one prints nothing,
# so that a lack of any limit shows before memory runs out.
limit_on_steps() {
  endless() {
    echo "$prelude fn fork(n: Int) { if n > 0 { fork(n - 1); fork(n - 1); } }
    fn main() { let i = 0; $2 }" | check "$1" 4 'stopped: it reached the limit on steps' 15
  }

  endless 'an empty loop' 'while true {}'
  endless 'continue' 'while true { continue; }'
  endless 'nested loops' 'while true { while i < 3 { i = i + 1; } i = 0; }'
  endless 'retrying in a handler' 'while true { try { bad(1); } catch A { continue; } break; }'
  endless 'a condition that can fail' 'while bad(0) == 0 {}'
  endless 'a loop in a cleanup' \
    'try { bad(1); } finally { while true { try { continue; } finally {} } }'
  endless 'a recursion that forks' 'fork(100);'
  endless 'a text that grows' 'let t = ""; while true { t = t + "line"; }'
  endless 'a loop that prints' 'while true { print("line ", i); i = i + 1; }'
}

# An endless recursion ends cleanly, however much of the interpreter's stack each call takes.
endless_recursion() {
  echo 'fn main() { main(); }' | check 'with no nesting' 4 'stopped: too many calls are in progress'

  abandoned='abandoned: the interpreter ran out of stack'
  echo "$prelude fn main() { $(repeat 300 'try { bad(1); } catch {') main(); $(repeat 300 '}') }" \
    | check 'inside 300 handlers' 4 "$abandoned"
  echo "fn main() { $(repeat 300 'try {') main(); $(repeat 300 '} finally {}') }" \
    | check 'inside 300 tries with cleanups' 4 "$abandoned"
  echo "$prelude fn main() { $(repeat 300 'try { bad(1); } finally {') main(); $(repeat 300 '}') }" \
    | check 'inside 300 cleanups' 4 "$abandoned"
  echo "$prelude fn main() { $(repeat 300 'while true {') main(); $(repeat 300 '}') }" \
    | check 'inside 300 loops' 4 "$abandoned"
  echo "$prelude fn f() -> Int { return $(repeat 300 'bad(') f() $(repeat 300 ')'); }
  fn main() { f(); }" | check 'inside 300 calls' 4 "$abandoned"
}

for topic in inference long_functions chains_with_many_errors nesting long_texts limit_on_output \
    limit_on_steps endless_recursion; do
  "$topic"
done
