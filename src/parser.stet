// Reads a script into a syntax tree, by recursive descent.
import ./comments { Placer }
import ./lexer { Token }
import ./mistake { Mistake }
import ./rope { Rope }
import ./syntax {
  Action, BinaryOperator, Dialect, Expression, Function, Handler, Inspection, Parameter, Program,
  Statement, Type, UnaryOperator, max_nesting,
}

// Both dialects reserve the same words, so that every original name is still a name for the engine.
const keywords: List<Text> = [
  "and", "break", "catch", "continue", "else", "error", "false", "fn", "if", "is", "let", "not",
  "or", "rethrow", "return", "throw", "true", "try", "while", "Err", "Ok",
]

pub fn parse(source: Str, dialect: Dialect = :original) -> Program {
  claim if succeeds { result.is_keyed_by_name() }

  var parser = Parser(source, dialect)
  parser.program() catch TooDeep(_) { fail mistake.too_deep(parser.peek().at) }
}

type Parser { dialect: Dialect, tokens: List<Token>, comments: Placer, position: Size = 0 }

fn Parser.new(source: Str, dialect: Dialect) -> Parser {
  lexer.Tokens { tokens, comments } = lexer.tokenize(source)
  Parser { dialect, tokens, comments: Placer(comments) }
}

fn Parser.peek(self) -> read Token { @tokens[@position] }

fn Parser.last(self) -> read Token { @tokens[@position - 1] }

fn Parser.is_at(self, spelling: Str) -> Bool {
  @peek().kind is :word | :symbol and @peek().text == spelling
}

fn Parser.eat(edit self, spelling: Str) -> Bool {
  is_next = @is_at(spelling)
  if is_next { @position += 1 }
  is_next
}

// Like `eat`, for something that only one dialect has.
fn Parser.eat_in(edit self, dialect: Dialect, spelling: Str) -> Bool {
  @dialect == dialect and @eat(spelling)
}

fn Parser.demand(edit self, spelling: Str) {
  if not @eat(spelling) { fail @expected("`{spelling}`") }
}

fn Parser.expected(self, wanted: Str) -> Mistake {
  token = @peek()
  found: Text = match token.kind {
    :word | :number | :symbol => "`{token.text}`"
    :text => "a text"
    :end => "the end of the script"
  }

  Mistake { at: token.at, message: "expected {wanted}, but found {found}" }
}

// Reads the name of a function, a variable, a field or a label. An original name can't start with
// an underscore, so those that the conversion makes up never clash with one.
fn Parser.name(edit self, wanted: Str = "a name that starts with a small letter") -> Text {
  initial = @initial_of_name()
  is_name = initial is some('a'..='z') or (initial == '_' and @dialect is :engine)
  if not is_name { fail @expected(wanted) }
  @advance()
}

// Returns none unless the next token is a word that isn't reserved.
fn Parser.initial_of_name(self) -> u8? {
  token = @peek()
  if token.kind is :word and not keywords.has(token.text) { token.text[0] } else { none }
}

fn Parser.is_at_capital(self) -> Bool { @initial_of_name() is some('A'..='Z') }

fn Parser.kind_name(edit self) -> Text {
  if not @is_at_capital() {
    fail @expected("an error's name, which starts with a capital")
  }

  @advance()
}

// Consumes a token, and returns its text.
fn Parser.advance(edit self) -> Text {
  @position += 1
  @last().text
}

// Reads items that are separated by commas, in parentheses.
fn Parser.list<T: Owned>(edit self, item: fn(edit Parser) -> T fails Mistake | TooDeep) -> List<T> {
  @demand("(")
  var items = List<T>()
  while not @eat(")") {
    items.push(item(edit self))
    if not @eat(",") and not @is_at(")") { fail @expected("`,` or `)`") }
  }

  items
}

fn Parser.program(edit self) -> Program {
  claim if succeeds { result.is_keyed_by_name() }

  var program = Program { kinds: Map(), functions: Map() }
  while @peek().kind is not :end {
    at = @peek().at
    if @eat("error") {
      kind = @kind_name()
      if program.kinds.has(kind) { fail Mistake { at, message: "`{kind}` is declared twice" } }
      fields = if @is_at("(") { @parameters() } else { [] }
      if Set.of(fields.map(field => field.name)).size < fields.size {
        fail Mistake { at, message: "two of `{kind}`'s fields have the same name" }
      }

      program.kinds[kind] = fields
      @demand(";")
    } else if @is_at("fn") {
      function = @function()
      name = function.name
      if program.functions.has(name) { fail Mistake { at, message: "`{name}` is declared twice" } }
      program.functions[name] = function
    } else {
      fail @expected("`fn` or `error`")
    }
  }

  program
}

fn Parser.function(edit self) -> Function {
  at = @peek().at
  _ = @comments.before(at)  // These aren't part of the function's text.
  @demand("fn")
  name = @name()
  parameters = @parameters()
  returns = if @eat("->") { @return_type() } else { Type.unit }
  body = @block()
  Function { at, end: @last().at + 1, name, parameters, returns, body }
}

fn Parser.parameters(edit self) -> List<Parameter> {
  @list(parser => {
    name = parser.name()
    parser.demand(":")
    Parameter { name, type: parser.type() }
  })
}

fn Parser.return_type(edit self) -> Type {
  if not @eat_in(:engine, "Result") { return @type() }
  @demand("<")
  inner = if @eat("Unit") { Type.unit } else { @type() }
  @demand(">")
  :result(inner)
}

fn Parser.type(edit self) -> Type {
  if @eat("Int") { return :int }
  if @eat("Bool") { return :bool }
  if @eat("Text") { return :text }
  fail @expected("`Int`, `Bool` or `Text`")
}

// All comments get into the tree here, in the places that comments.stet chooses.
fn Parser.block(edit self) -> List<Statement> {
  @demand("\{")
  var statements = List<Statement>()
  loop {
    statements.append(@comments.before(@peek().at))
    if @eat("}") { break }

    @comments.start_statement(@peek().at)
    statement = @statement()
    statements.append(@comments.end_statement(@last().at, @peek().at))
    statements.push(statement)
  }

  has_next_block = @is_at("else") or @is_at("catch") or @is_at_cleanup()
  if @comments.end_block(@peek().at, has_next_block) is some(top) { statements.insert(0, top) }
  statements
}

fn Parser.statement(edit self) -> Statement {
  max_depth max_nesting

  at = @peek().at
  if @eat("if") { return Statement { at, action: @rest_of_if() } }
  if @eat("while") {
    return Statement { at, action: :repeat(@expression(), @block()) }
  }

  if @eat_in(:original, "try") { return Statement { at, action: @rest_of_try(at) } }

  if @dialect is :engine {
    label = @label()
    if label is not none or @is_at("\{") {
      return Statement { at, action: :block(label, @block()) }
    }
  }

  action = @simple_action()
  @demand(";")
  Statement { at, action }
}

fn Parser.label(edit self) -> Text? {
  if @tokens.get(@position + 1) is not some(Token { kind: :symbol, text: ":", .. }) { return none }
  label = @name()
  @demand(":")
  label
}

fn Parser.rest_of_if(edit self) -> Action {
  condition = @expression()
  then = @block()
  if not @eat("else") { return :branch(condition, then, []) }
  :branch(condition, then, if @is_at("if") { [@statement()] } else { @block() })
}

fn Parser.rest_of_try(edit self, at: Size) -> Action {
  var body = @block()
  if not @is_at_cleanup() {
    action = Action.attempt(body, @handlers())
    if not @is_at_cleanup() { return action }
    body = [Statement { at, action }]
  }

  @demand("finally")
  :protect(body, @block())
}

// `finally` isn't reserved, so without the brace it starts the next statement.
fn Parser.is_at_cleanup(self) -> Bool {
  @is_at("finally") and @tokens.get(@position + 1) is some(Token { kind: :symbol, text: "\{", .. })
}

fn Parser.handlers(edit self) -> List<Handler> {
  var handlers = List<Handler>()
  while handlers.is_empty() or @is_at("catch") {
    at = @peek().at
    @demand("catch")
    kind: Text? = if @is_at("\{") { none } else { @kind_name() }
    bindings = if @is_at("(") { @list(parser => parser.name()) } else { [] }
    handlers.push(Handler { at, kind, bindings, body: @block() })
  }

  handlers
}

// Reads a statement that has no block, up to its semicolon.
fn Parser.simple_action(edit self) -> Action {
  if @eat("break") {
    return if @dialect is :engine and not @is_at(";") { :leave(@name()) } else { :break_loop }
  }

  if @eat("continue") { return :continue_loop }
  if @eat("return") {
    return :return_value(if @is_at(";") { none } else { @expression() })
  }

  if @eat_in(:original, "rethrow") { return :rethrow }
  if @eat_in(:original, "throw") { return :throw(@kind_name(), @error_arguments()) }

  if @eat("let") {
    variable = @name()
    if @eat_in(:engine, ":") {
      @demand("Error")
      return :declare_error(variable)
    }

    @demand("=")
    return :define(variable, @expression())
  }

  name = @name("a statement")
  if @eat("=") { return :assign(name, @expression()) }
  if not @is_at("(") { fail @expected("`=` or `(`") }
  :evaluate(:call(name, @arguments()))
}

// Reads an expression whose operators have at least this precedence.
fn Parser.expression(edit self, min_precedence: Int = 0) -> Expression {
  max_depth max_nesting

  var left = @operand()
  while BinaryOperator.all.first_where(each => @is_at(each.symbol)) is some(operator) {
    if operator.precedence < min_precedence { break }
    @position += 1
    right = @expression(operator.precedence + 1)
    left = :binary(operator, left, right)
  }

  left
}

fn Parser.operand(edit self) -> Expression {
  if @peek().kind is :text { return :text(Rope(@advance())) }
  if @peek().kind is :number { return @number(sign: "") }
  if @eat("true") { return :bool(true) }
  if @eat("false") { return :bool(false) }

  for operator in UnaryOperator.all {
    if not @eat(operator.symbol) { continue }

    // The sign is part of the literal, or the smallest Int couldn't be written.
    if operator is :negate and @peek().kind is :number { return @number(sign: "-") }
    return :unary(operator, @expression(operator.precedence))
  }

  if @eat("(") { return @rest_of_parentheses() }
  if @dialect is :engine and @is_at_capital() { return :new_error(@advance(), @error_arguments()) }
  if @eat_in(:engine, "Ok") {
    @demand("(")
    return :ok(if @eat(")") { none } else { @rest_of_parentheses() })
  }

  if @eat_in(:engine, "Err") {
    @demand("(")
    return :err(@rest_of_parentheses())
  }

  name = @name("an expression")
  if @is_at("(") { return :call(name, @arguments()) }
  if @inspection() is some(inspection) { :inspect(name, inspection) } else { :variable(name) }
}

fn Parser.rest_of_parentheses(edit self) -> Expression {
  inner = @expression()
  @demand(")")
  inner
}

fn Parser.inspection(edit self) -> Inspection? {
  if @eat_in(:engine, "is") {
    return if @eat("Err") { :is_err } else { :is_kind(@kind_name()) }
  }

  if not @eat_in(:engine, ".") { return none }
  if @eat("value") { return :value }
  if @eat("error") { return :error }
  kind = @kind_name()
  @demand(".")
  :field(kind, @name())
}

fn Parser.number(edit self, sign: Str) -> Expression {
  at = @peek().at
  number = "{sign}{@advance()}".to_int()
    else fail Mistake { at, message: "this number doesn't fit in 64 bits" }
  :int(number)
}

fn Parser.arguments(edit self) -> List<Expression> { @list(parser => parser.expression()) }

fn Parser.error_arguments(edit self) -> List<Expression> {
  if @is_at("(") { @arguments() } else { [] }
}
