// The syntax tree of a script.

// The passes over a tree are recursive, so this keeps them within the stack.
pub const max_nesting = 1000

// An operator with a higher precedence binds more tightly.
pub table UnaryOperator | symbol: Str | precedence: Int {
  invert                | "not"       | 3
  negate                | "-"         | 7
}

pub table BinaryOperator | symbol: Str | precedence: Int {
  either                 | "or"        | 1
  both                   | "and"       | 2
  equal                  | "=="        | 4
  unequal                | "!="        | 4
  less                   | "<"         | 4
  at_most                | "<="        | 4
  greater                | ">"         | 4
  at_least               | ">="        | 4
  add                    | "+"         | 5
  subtract               | "-"         | 5
  multiply               | "*"         | 6
  divide                 | "/"         | 6
  remainder              | "%"         | 6
}

// No expression can assign to a variable.
pub type Expression =
  | int(Int)
  | bool(Bool)
  | text(Text)
  | variable(Text)
  | unary(UnaryOperator, Expression)
  | binary(BinaryOperator, Expression, Expression)
  | call(function: Text, arguments: List<Expression>)
