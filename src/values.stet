// The values of a running script, and the operations on them. The checker has seen to their types.
import ./lexer
import ./rope { Rope }
import ./syntax { BinaryOperator, Builtin, UnaryOperator }

pub type Value = unit | int(Int) | bool(Bool) | text(Rope) | error(Error) | ok(Value) | err(Error)

// Without a limit, a few dozen steps that double a text would take all of a machine's memory.
const max_text_length = 100_000_000

// An error, with a value for each of its kind's fields.
pub data Error { kind: Text, fields: List<Value> }

// A fault stops the script. It isn't an exception, so no handler sees it. A limit is unthrow's own,
// so the script might have gone on without it.
pub table Fault    | is_limit: Bool | message: Str {
  division_by_zero | false          | "division by zero"
  overflow         | false          | "a number doesn't fit in 64 bits"
  bad_slice        | false          | "a slice is out of range"
  text_too_long    | true           | "a text is too long"
  output_too_long  | true           | "the output is too long"
  too_many_calls   | true           | "too many calls are in progress"
  out_of_steps     | true           | "it reached the limit on steps"
}

pub fn Value.as_int(self) -> Int {
  :int(number) = self else panic("the checker found an Int here")
  number
}

pub fn Value.as_bool(self) -> Bool {
  :bool(truth) = self else panic("the checker found a Bool here")
  truth
}

pub fn Value.as_text(self) -> read Rope {
  :text(text) = self else panic("the checker found a Text here")
  text
}

pub fn Value.as_error(self) -> read Error {
  :error(error) = self else panic("the checker found an Error here")
  error
}

// Returns what `print` writes for the value.
pub fn Value.printed(self) -> Text {
  match self {
    :int(number) => "{number}"
    :bool(truth) => "{truth}"
    :text(text) => text.text()
    :unit | :error(_) | :ok(_) | :err(_) =>
      panic("the checker found a value that can be printed here")
  }
}

// Returns the error as a script would write it.
pub fn Error.describe(self) -> Text {
  if @fields.is_empty() { return @kind }
  fields = @fields.map(field => if field is :text(text) {
    lexer.quote(text.text())
  } else {
    field.printed()
  })

  "{@kind}({fields.join(", ")})"
}

pub fn unary(operator: UnaryOperator, operand: Value) -> Value {
  match operator {
    :invert => :bool(not operand.as_bool())
    :negate => fitted(-i128(operand.as_int()))
  }
}

pub fn binary(operator: BinaryOperator, left: Value, right: Value) -> Value {
  // No operator makes a text that's over the limit.
  claim if succeeds and result is :text(text) { text.length <= max_text_length }

  match operator {
    :either => :bool(left.as_bool() or right.as_bool())
    :both => :bool(left.as_bool() and right.as_bool())
    :equal => :bool(is_equal(left, right))
    :unequal => :bool(not is_equal(left, right))
    :less => :bool(is_less(left, right))
    :at_most => :bool(not is_less(right, left))
    :greater => :bool(is_less(right, left))
    :at_least => :bool(not is_less(left, right))
    :add if left is :text(text) => joined(text, right.as_text())
    :add => fitted(i128(left.as_int()) + right.as_int())
    :subtract => fitted(i128(left.as_int()) - right.as_int())
    :multiply => fitted(i128(left.as_int()) * right.as_int())
    :divide => fitted(i128(left.as_int()) / divisor(right))
    :remainder => fitted(i128(left.as_int()) % divisor(right))
  }
}

fn joined(left: Rope, right: Rope) -> Value {
  if left.length + right.length > max_text_length { fail Fault.text_too_long }
  :text(rope.join(left, right))
}

fn is_equal(left: Value, right: Value) -> Bool {
  if left is :text(text) { text.equals(right.as_text()) } else { left == right }
}

fn is_less(left: Value, right: Value) -> Bool {
  if left is :text(text) { text.is_before(right.as_text()) } else { left.as_int() < right.as_int() }
}

fn fitted(exact: i128) -> Value { :int(Int.of(exact) else fail Fault.overflow) }

fn divisor(value: Value) -> Int {
  if value.as_int() == 0 { fail Fault.division_by_zero }
  value.as_int()
}

// Returns what a call of `print` writes.
pub fn line(arguments: [Value]) -> Text {
  claim result.char_count() == printed_length(arguments)

  var text = ""
  for argument in arguments { text.add(argument.printed()) }
  text
}

// Counts the characters of `line` without making it, since it may be far too long to hold.
pub fn line_length(arguments: [Value]) -> Int {
  claim if line(arguments) returns text { result == text.char_count() }

  var length = 0
  for index, argument in arguments {
    invariant length == printed_length(arguments[..index])

    length += if argument is :text(text) { text.length } else { argument.printed().char_count() }
  }

  length
}

spec fn printed_length(arguments: [Value]) -> Int {
  arguments.sum(argument => match argument {
    :int(number) => "{number}".char_count()
    :bool(truth) => "{truth}".char_count()
    :text(text) => text.length
    else => 0
  })
}

// Returns the value of a call of a built-in function.
pub fn builtin(function: Builtin, arguments: [Value]) -> Value {
  match function {
    :print => :unit
    :length => :int(arguments[0].as_text().length)
    :slice => :text(slice(arguments[0].as_text(), arguments[1].as_int(), arguments[2].as_int()))
    :to_text => :text(Rope(arguments[0].printed()))
  }
}

// Returns the characters from `start` up to, but not including, `end`.
fn slice(text: Rope, start: Int, end: Int) -> Rope {
  if not (0 <= start <= end <= text.length) { fail Fault.bad_slice }
  text.slice(start, end)
}
