const helpers = `error A(n: Int); error B; fn say(n: Int) -> Int { print(n); return n; } `
  + `fn bad(n: Int) -> Int { throw A(n); } fn down(n: Int) { if n > 1 { down(n - 1); } }`

// Runs these statements as main, and lists the output and then the ending.
fn ran(body: Str) -> Text {
  described_run(script.load("{helpers} fn main() \{ {body} }"))
}

fn described_run(loaded: Script) -> Text {
  outcome = run(loaded, max_steps: 100_000)
  ending = match outcome.ending {
    :uncaught(error) => error.describe()
    :stopped(fault) => "{fault}"
    else => outcome.ending.name
  }

  (output.lines(outcome.output) + [ending]).join(" ")
}

test ran {
  `print(7 / -2, " ", -7 % 2, " ", 2 + 3 * 4 - 1);`     => "-3 -1 13 finished"
  `print(1 < 1, 1 <= 1, "b" > "a", 1 >= 2, 1 != 1);`    => "falsetruetruefalsefalse finished"
  `print(slice("héllo", 1, 3) + to_text(length("é")));` => "él1 finished"
  `print(say(1) - say(2), say(3));`                     => "1 2 3 -13 finished"
  `print(false and say(1) > 0, true or say(2) > 0);`    => "falsetrue finished"
  `let i = 0; while true { i = i + 1; if i == 2 { continue; } if i > 3 { break; } say(i); }` => "1 3 finished"
  `print(say(1) + bad(2) + say(3));`                    => "1 A(2)"
  `try { bad(1); say(2); } catch B { say(3); } catch A(n) { say(n); } say(4);` => "1 4 finished"
  `try { bad(1); } catch A { throw B; } catch B { say(2); }` => "B"
  `try { bad(1); } catch A(n) { n = 5; try { bad(2); } catch {} rethrow; }` => "A(1)"
  `try { say(1 / 0); } catch { say(2); }`               => "division_by_zero"
  `say(-9223372036854775808 / -1);`                     => "overflow"
  `say(-9223372036854775808 % -1);`                     => "0 finished"
  `say(-(-9223372036854775808));`                       => "overflow"
  `print(slice("a", 1, 0));`                            => "bad_slice"
  `down(4999);`                                         => "finished"
  `down(5000);`                                         => "too_many_calls"
  `let i = 0; while i < 6000 { i = i + 1; try { bad(i); } catch {} }` => "finished"
  `while true {}`                                       => "out_of_steps"
  `try { bad(1); } catch A { say(2); } finally { say(3); } say(4);` => "2 3 4 finished"
  `try { try { return; } finally { say(1); } } finally { say(2); } say(3);` => "1 2 finished"
  `let n = 1; try { throw A(n); } finally { n = 2; try { bad(n); } catch {} }` => "A(1)"
  `try { return; } catch A { say(1); } finally { bad(2); }` => "A(2)"
  `try { say(1 / 0); } finally { say(2); }`             => "division_by_zero"
  `try { down(5000); } finally { say(2); }`             => "too_many_calls"
  `try { while true {} } finally { print(2); }`         => "out_of_steps"
}

test "long texts compare by their characters, however they were made" {
  half = "é".repeat(50)
  expect ran(
    "let a = \"{half}{half}x\"; let b = \"{half}{half}\" + \"x\"; print(a == b, a != b, a < b);"
  ) == "truefalsefalse finished"
}

test "a text can have 100 million characters, and no more" {
  tenfold = "t = t + t + t + t + t + t + t + t + t + t;"
  expect ran(`let t = "é"; ` + tenfold.repeat(8) + `print(length(t + "")); t = t + "a";`)
    == "100000000 text_too_long"
}

fn ran_on_engine(body: Str) -> Text {
  half =
    `fn half(n: Int) -> Result<Int> { if n % 2 == 1 { return Err(A(0, n)); } return Ok(n / 2); }`
  source = "error A(m: Int, n: Int); error B; {half} fn main() -> Result<Unit> \{ {body} }"
  described_run(script.load(source, :engine))
}

test ran_on_engine {
  `let r = half(4); print(r is Err, r.value); return Ok();`                          => "false2 finished"
  `let r = half(3); let e = r.error; print(e is A, e is B, e.A.n); return Err(e);`   => "truefalse3 A(0, 3)"
  `a: { b: { while true { break a; } print(1); } print(2); } print(3); return Ok();` => "3 finished"
  `while true { a: { break; } print(1); } return Err(B);`                            => "B"
}

test "the interpreter gives up before its own stack runs out" {
  expect ran("{`try {`.repeat(20)} main(); {`} catch B {}`.repeat(20)}") == "out_of_stack"
  expect ran("try \{ bad(0); } catch \{".repeat(20) + "main();" + "}".repeat(20)) == "out_of_stack"
  expect ran("{`try {`.repeat(20)} main(); {`} finally { say(1); }`.repeat(20)}") == "out_of_stack"
  expect ran("{`try { bad(0); } finally {`.repeat(20)} main(); {"}".repeat(20)}") == "out_of_stack"
  expect ran("{`while true {`.repeat(15)} main(); {"}".repeat(15)}") == "out_of_stack"
}
