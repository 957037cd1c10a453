import ./printer
import ./script

const helpers =
  `error A(n: Int); error B; fn main() {} fn say(n: Int) -> Int { print(n); return n; } `
    + `fn a(n: Int) -> Int { throw A(n); } fn ab() -> Bool { a(1); throw B; } `

// Lowers the function `f`, and returns it on one line.
fn lowered(source: Str) -> Text {
  original = script.load(helpers + source)
  function = lower(original.program.functions["f"], original.program.kinds, original.escapes)
  printer.one_line(printer.function_text(function, :lf))
}

test "throws and returns become results" {
  expect lowered(`fn f(c: Bool) { if c { throw A(1); } if not c { return; } }`)
    == `fn f(c: Bool) -> Result<Unit> { if c { return Err(A(1)); } if not c { return Ok(); } `
      + `return Ok(); }`
  expect lowered(`fn f() -> Int { return a(say(1)); print(2); }`)
    == `fn f() -> Result<Int> { return a(say(1)); }`
}

test "what's left of a call that can fail is evaluated before it, and what's right of it after" {
  expect lowered(`fn f(n: Int) { print(n, say(1), 1 / n + a(2), say(3)); }`)
    == `fn f(n: Int) -> Result<Unit> { let _value1 = say(1); let _value2 = 1 / n; `
      + `let _a3 = a(2); if _a3 is Err { return Err(_a3.error); } `
      + `print(n, _value1, _value2 + _a3.value, say(3)); return Ok(); }`
}

test "the right side of an `or` is still skipped" {
  expect lowered(`fn f(c: Bool) -> Bool { return c or ab(); }`)
    == `fn f(c: Bool) -> Result<Bool> { let _value1 = c; if not _value1 { let _ab2 = ab(); `
      + `if _ab2 is Err { return Err(_ab2.error); } _value1 = _ab2.value; } `
      + `return Ok(_value1); }`
}

test "a loop's condition is tested on every turn" {
  expect lowered(`fn f() { while ab() { continue; } }`)
    == `fn f() -> Result<Unit> { while true { let _ab1 = ab(); `
      + `if _ab1 is Err { return Err(_ab1.error); } if not _ab1.value { break; } `
      + `continue; } return Ok(); }`
}

test "an error that no handler catches is passed on" {
  expect lowered(`fn f() { try { ab(); } catch A(m) { print(m); } }`)
    == `fn f() -> Result<Unit> { done1: { let _error1: Error; try1: { let _ab1 = ab(); `
      + `if _ab1 is Err { _error1 = _ab1.error; break try1; } break done1; } `
      + `if _error1 is A { let m = _error1.A.n; print(m); break done1; } return Err(_error1); } `
      + `return Ok(); }`
}

test "a function that handles everything keeps its type, and loses its unused handlers" {
  expect lowered(`fn f() -> Int { try { throw B; } catch B { return 0; } catch { rethrow; } }`)
    == `fn f() -> Int { done1: { let _error1: Error; try1: { _error1 = B; break try1; } `
      + `// Only B can get here. return 0; } }`
  expect lowered(`fn f() { try { say(1); } catch { throw B; } }`) == `fn f() { { say(1); } }`
}

test "every exit meets at one copy of the cleanup, and then goes on" {
  expect lowered(
    `fn f(n: Int) -> Text { while true { try { if n == 0 { return "a"; } if n == 1 { break; } `
      + `if n == 2 { continue; } a(n); } finally { say(9); } } return "b"; }`
  )
    == `fn f(n: Int) -> Result<Text> { while true { let _error1: Error; let _answer1 = ""; `
      + `let _returned1 = false; let _broke1 = false; let _continued1 = false; `
      + `let _finished1 = false; try1: { `
      + `if n == 0 { _answer1 = "a"; _returned1 = true; break try1; } `
      + `if n == 1 { _broke1 = true; break try1; } if n == 2 { _continued1 = true; break try1; } `
      + `let _a1 = a(n); if _a1 is Err { _error1 = _a1.error; break try1; } `
      + `_finished1 = true; } { say(9); } if _returned1 { return Ok(_answer1); } `
      + `if _broke1 { break; } if _continued1 { continue; } `
      + `if not _finished1 { return Err(_error1); } } return Ok("b"); }`
}

test "a cleanup with one way through it needs no flag" {
  expect lowered(`fn f() { try { say(1); } finally { say(2); } }`)
    == `fn f() { try1: { say(1); } { say(2); } }`
  expect lowered(`fn f(c: Bool) -> Bool { try { return c; } finally { c = true; } }`)
    == `fn f(c: Bool) -> Bool { let _answer1 = false; try1: { _answer1 = c; break try1; } `
      + `{ c = true; } return _answer1; }`
}

test "a cleanup that no exit reaches is left out, and so is an exit that never gets past one" {
  expect lowered("fn f() \{ try \{ while true \{} } finally \{ // Never.\n throw B; } }")
    == `fn f() { try1: { while true {} } }`
  expect lowered(`fn f() { try { throw B; } finally { while true {} } }`)
    == `fn f() { let _error1: Error; try1: { _error1 = B; break try1; } { while true {} } }`
}
