// The syntax tree of a script, before and after conversion.
import ./rope { Rope }

// The original dialect has exceptions. The engine's has results and labeled blocks in their place.
pub type Dialect = original | engine

// The passes over a tree are recursive, so this keeps them within the stack.
pub const max_nesting = 1000

// An operator with a higher precedence binds more tightly.
pub table UnaryOperator | symbol: Str | precedence: Int {
  invert                | "not"       | 3
  negate                | "-"         | 7
}

pub table BinaryOperator | symbol: Str | precedence: Int {
  either                 | "or"        | 1
  both                   | "and"       | 2
  equal                  | "=="        | 4
  unequal                | "!="        | 4
  less                   | "<"         | 4
  at_most                | "<="        | 4
  greater                | ">"         | 4
  at_least               | ">="        | 4
  add                    | "+"         | 5
  subtract               | "-"         | 5
  multiply               | "*"         | 6
  divide                 | "/"         | 6
  remainder              | "%"         | 6
}

// No expression can assign to a variable.
pub type Expression =
  | int(Int)
  | bool(Bool)
  | text(Rope)  // A run shares this, however often it reads the literal.
  | variable(Text)
  | unary(UnaryOperator, Expression)
  | binary(BinaryOperator, Expression, Expression)
  | call(function: Text, arguments: List<Expression>)
  // Only the engine has the rest.
  | new_error(kind: Text, arguments: List<Expression>)
  | ok(Expression?)
  | err(Expression)
  | inspect(variable: Text, Inspection)

// What the engine can ask of a variable that holds a result or an error.
pub type Inspection = is_err | value | error | is_kind(Text) | field(kind: Text, name: Text)

// `:unit` is the type of a call that returns nothing. Only the engine has the last two.
pub type Type = unit | int | bool | text | error | result(Type)

// A function's parameter, or a field of an error.
pub data Parameter { name: Text, type: Type }

// `at` is a byte offset into the script, here and below.
pub data Statement { at: Size, action: Action }

pub type Action =
  | comment(Text)
  | define(variable: Text, value: Expression)
  | assign(variable: Text, value: Expression)
  | evaluate(Expression)
  | branch(condition: Expression, then: List<Statement>, otherwise: List<Statement>)
  | repeat(condition: Expression, body: List<Statement>)
  | break_loop
  | continue_loop
  | return_value(Expression?)
  // Only the original dialect has these four.
  | throw(kind: Text, arguments: List<Expression>)
  | rethrow
  | attempt(body: List<Statement>, handlers: List<Handler>)
  // A `try` with a `finally`. If it has handlers too, `body` is the one `attempt` that has those.
  | protect(body: List<Statement>, cleanup: List<Statement>)
  // Only the engine has the rest.
  | declare_error(variable: Text)
  | block(label: Text?, body: List<Statement>)
  | leave(label: Text)

// A handler with no kind catches every error. `bindings` names all of the kind's fields, or none.
pub data Handler { at: Size, kind: Text?, bindings: List<Text>, body: List<Statement> }

// The function's text is the bytes of the script from `at` to `end`.
pub data Function {
  at: Size,
  end: Size,
  name: Text,
  parameters: List<Parameter>,
  returns: Type,
  body: List<Statement>,
}

// The fields of each kind of error.
pub type Kinds = Map<Text, List<Parameter>>

// `functions` is in the script's order.
pub data Program { kinds: Kinds, functions: Map<Text, Function> }

pub spec fn Program.is_keyed_by_name(self) -> Bool {
  every name, function in @functions { function.name == name }
}

// The functions that every script has. None of them throws.
pub type Builtin = print | length | slice | to_text
