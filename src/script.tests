fn is_accepted(body: Str) -> Bool {
  _ = load("error A; fn main() \{} fn f(c: Bool) -> Int \{ {body} }") catch problem {
    expect problem == Mistake { at: 22, message: "`f` can end without returning a value" }
    return false
  }

  true
}

test is_accepted {
  ""                                      => false
  `if c { return 1; }`                    => false
  `if c { return 1; } else { throw A; }`  => true
  `while c { return 1; }`                 => false
  `while true { if c { return 1; } }`     => true
  `while true { if c { break; } }`        => false
  `try { throw A; } catch A {}`           => false
  `try { return 1; } catch A {}`          => true
  `try { return 1; } finally {}`          => true
  `try { if c { return 1; } } finally {}` => false
  `try {} finally { throw A; }`           => true
}
