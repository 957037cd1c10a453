// Squeezes code onto one line, for tests that don't care how it's laid out.
pub fn one_line(code: Str) -> Text { code.words().list().join(" ") }

// The same, for just the statements of the code's only function.
pub fn one_line_body(code: Str) -> Text {
  (_, some(rest)) = code.cut('{') else panic("the code has a function")
  one_line(rest.trim_suffix("}"))
}
