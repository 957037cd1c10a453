// Checks a program's names and types. The later passes take it for granted that they're right.
import ./mistake { Mistake }
import ./printer { expression_text, type_text }
import ./syntax {
  BinaryOperator, Builtin, Expression, Function, Handler, Inspection, Parameter, Program, Statement,
  Type, max_nesting,
}

pub fn check(program: Program) {
  main = program.functions.get("main")
    else fail Mistake { at: 0, message: "there's no `fn main()`" }
  if not main.parameters.is_empty() or main.returns is not :unit | :result(:unit) {
    fail Mistake { at: main.at, message: "`main` can't take or return anything" }
  }

  for _, function in program.functions {
    var checker = Checker { program, returns: function.returns, at: function.at }
    checker.function(function) catch TooDeep(_) { fail mistake.too_deep(checker.at) }
  }
}

// Where a statement stands, which decides how it may be left. In a cleanup, only a loop that's
// inside it counts.
data Place { in_loop: Bool = false, in_handler: Bool = false, in_cleanup: Bool = false }

// `variables` and `labels` have those in scope, oldest first. A mistake is reported at `at`.
type Checker {
  program: read Program,
  returns: Type,
  at: Size,
  variables: Map<Text, Type> = Map(),
  labels: List<Text?> = [],
}

fn Checker.mistake(self, message: Str) -> Mistake { Mistake { at: @at, message } }

fn Checker.function(edit self, function: Function) {
  if Builtin.from_name(function.name) is not none {
    fail @mistake("`{function.name}` is a built-in function")
  }

  for parameter in function.parameters { @declare(parameter.name, parameter.type) }
  @block(function.body, Place {})
}

// One variable can't hide another, so a name always means the same thing wherever it's in scope.
fn Checker.declare(edit self, name: Str, type: Type) {
  if @variables.has(name) { fail @mistake("there's already a variable named `{name}`") }
  @variables[name] = type
}

fn Checker.end_scope(edit self, outer_count: Size) {
  while @variables.size > outer_count {
    @variables.swap_remove(copy @variables.key_at(@variables.size - 1))
  }
}

fn Checker.block(edit self, statements: [Statement], place: Place) {
  outer_count = @variables.size
  for statement in statements { @statement(statement, place) }
  @end_scope(outer_count)
}

fn Checker.statement(edit self, statement: Statement, place: Place) {
  @at = statement.at
  match statement.action {
    :comment(_) => {}
    :define(variable, value) => @declare(variable, @value_type(value))
    :assign(variable, value) => @demand(value, @variable_type(variable))
    :evaluate(call) => _ = @type_of(call)
    :branch(condition, then, otherwise) => {
      @demand(condition, :bool)
      @block(then, place)
      @block(otherwise, place)
    }
    :repeat(condition, body) => {
      @demand(condition, :bool)
      @block(body, Place { ..place, in_loop: true })
    }
    :break_loop | :continue_loop if place.in_cleanup and not place.in_loop =>
      fail @mistake("this isn't in a loop inside its `finally` block, which it can't leave")
    :return_value(_) if place.in_cleanup => fail @mistake("`return` can't leave a `finally` block")
    :break_loop | :continue_loop => if not place.in_loop { fail @mistake("this isn't in a loop") }
    :return_value(none) => if @returns is not :unit {
      fail @mistake("this function has to return {type_text(@returns)}")
    }
    :return_value(some(value)) => {
      if @returns is :unit { fail @mistake("this function doesn't return a value") }
      @demand(value, @returns)
    }
    :throw(kind, arguments) => @arguments(kind, arguments, types_of(@fields(kind)))
    :rethrow => if not place.in_handler { fail @mistake("`rethrow` isn't in a handler") }
    :attempt(body, handlers) => {
      @block(body, place)
      @handlers(handlers, Place { ..place, in_handler: true })
    }
    :protect(body, cleanup) => {
      @block(body, place)
      @block(cleanup, Place { ..place, in_loop: false, in_cleanup: true })
    }
    :declare_error(variable) => @declare(variable, :error)
    :block(label, body) => {
      @labels.push(label)
      @block(body, place)
      _ = @labels.pop()
    }
    :leave(label) => if not @labels.has(label) { fail @mistake("this isn't in `{label}`") }
  }
}

fn Checker.handlers(edit self, handlers: [Handler], place: Place) {
  var caught = Set<Text?>()
  for handler in handlers {
    @at = handler.at
    if caught.has(none) or not caught.add(handler.kind) {
      fail @mistake("an earlier handler catches all that this one would")
    }

    outer_count = @variables.size
    if handler.kind is some(kind) { @bind(kind, handler.bindings) }
    @block(handler.body, place)
    @end_scope(outer_count)
  }
}

fn Checker.bind(edit self, kind: Str, bindings: [Text]) {
  types = types_of(@fields(kind))
  if not bindings.is_empty() and bindings.size != types.size {
    fail @mistake("`{kind}` has {types.size.with_noun("field", "fields")}, not {bindings.size}")
  }

  for index, name in bindings { @declare(name, types[index]) }
}

fn Checker.fields(self, kind: Str) -> [Parameter] {
  @program.kinds.get(kind) else fail @mistake("there's no error named `{kind}`")
}

fn types_of(parameters: [Parameter]) -> List<Type> { parameters.map(parameter => parameter.type) }

fn Checker.variable_type(self, name: Str) -> Type {
  @variables.get(name) else fail @mistake("there's no variable named `{name}`")
}

fn Checker.demand(self, expression: Expression, wanted: Type) {
  found = @value_type(expression)
  if found != wanted { fail @wrong_type(expression, found, type_text(wanted)) }
}

fn Checker.wrong_type(self, expression: Expression, found: Type, wanted: Str) -> Mistake {
  @mistake("`{expression_text(expression)}` is {type_text(found)}, but should be {wanted}")
}

fn Checker.value_type(self, expression: Expression) -> Type {
  type = @type_of(expression)
  if type is :unit {
    fail @mistake("`{expression_text(expression)}` doesn't return a value")
  }

  type
}

fn Checker.type_of(self, expression: Expression) -> Type {
  // The parser builds a chain such as `a + b + c` in a loop, so its own limit doesn't cover one.
  max_depth max_nesting

  match expression {
    :int(_) => :int
    :bool(_) => :bool
    :text(_) => :text
    :variable(name) => @variable_type(name)
    :unary(operator, inner) => {
      type: Type = if operator is :invert { :bool } else { :int }
      @demand(inner, type)
      type
    }
    :binary(operator, left, right) => {
      left_type = @value_type(left)
      type = binary_type(operator, left_type)
        else fail @mistake("`{operator.symbol}` doesn't work on {type_text(left_type)}")
      @demand(right, left_type)
      type
    }
    :call(name, arguments) => @call_type(name, arguments)
    :new_error(kind, arguments) => {
      @arguments(kind, arguments, types_of(@fields(kind)))
      :error
    }
    :ok(none) => :result(:unit)
    :ok(some(value)) => :result(@value_type(value))
    :err(error) => {
      // Nothing in an `Err` says what the value would have been, so it takes the function's type.
      @demand(error, :error)
      if @returns is not :result(_) { fail @mistake("this function doesn't return a Result") }
      @returns
    }
    :inspect(variable, inspection) => {
      type = @variable_type(variable)
      @inspected_type(type, inspection)
        else fail @mistake("`{expression_text(expression)}` doesn't work on {type_text(type)}")
    }
  }
}

fn Checker.inspected_type(self, type: Type, inspection: Inspection) -> Type? {
  match (type, inspection) {
    (:result(_), :is_err) => :bool
    (:result(inner), :value) => inner
    (:result(_), :error) => :error
    (:error, :is_kind(kind)) if @program.kinds.has(kind) => :bool
    (:error, :field(kind, name)) => @fields(kind).first_where(field => field.name == name)?.type
    else => none
  }
}

// Both operands have the same type.
fn binary_type(operator: BinaryOperator, operands: Type) -> Type? {
  match operator {
    :either | :both if operands is :bool => :bool
    :equal | :unequal if operands is :int | :bool | :text => :bool
    :less | :at_most | :greater | :at_least if operands is :int | :text => :bool
    :add if operands is :text => :text
    :add | :subtract | :multiply | :divide | :remainder if operands is :int => :int
    else => none
  }
}

fn Checker.call_type(self, name: Str, arguments: [Expression]) -> Type {
  (parameters, returns): (List<Type>, Type) = match Builtin.from_name(name) {
    some(:print) => {
      for argument in arguments {
        type = @value_type(argument)
        if type is :error | :result(_) { fail @wrong_type(argument, type, "Int, Bool or Text") }
      }

      return :unit
    }
    some(:length) => ([:text], :int)
    some(:slice) => ([:text, :int, :int], :text)
    some(:to_text) => ([:int], :text)
    none => {
      function =
        @program.functions.get(name) else fail @mistake("there's no function named `{name}`")
      (types_of(function.parameters), function.returns)
    }
  }

  @arguments(name, arguments, parameters)
  returns
}

fn Checker.arguments(self, name: Str, arguments: [Expression], types: [Type]) {
  if arguments.size != types.size {
    fail @mistake("`{name}` takes {types.size.with_noun("value", "values")}, not {arguments.size}")
  }

  for index, argument in arguments { @demand(argument, types[index]) }
}
