// Reads a script into a syntax tree, by recursive descent.
import ./lexer { Comment, Token }
import ./mistake { Mistake }
import ./syntax {
  Action, BinaryOperator, Expression, Function, Handler, Parameter, Program, Statement, Type,
  UnaryOperator, max_nesting,
}

const keywords: List<Text> = "and break catch continue else error false fn if let not or rethrow return throw true try while".words()
  .map(word => word)

pub fn parse(source: Str) -> Program {
  var parser = Parser(source)
  parser.program() catch TooDeep(_) { fail mistake.too_deep(parser.peek().at) }
}

type Parser {
  tokens: List<Token>,
  comments: List<Comment>,
  position: Size = 0,
  next_comment: Size = 0,
}

fn Parser.new(source: Str) -> Parser {
  lexer.Tokens { tokens, comments } = lexer.tokenize(source)
  Parser { tokens, comments }
}

fn Parser.peek(self) -> read Token { @tokens[@position] }

fn Parser.is_at(self, spelling: Str) -> Bool {
  @peek().kind is :word | :symbol and @peek().text == spelling
}

fn Parser.eat(edit self, spelling: Str) -> Bool {
  is_next = @is_at(spelling)
  if is_next { @position += 1 }
  is_next
}

fn Parser.demand(edit self, spelling: Str) {
  if not @eat(spelling) { fail @expected("`{spelling}`") }
}

fn Parser.expected(self, wanted: Str) -> Mistake {
  token = @peek()
  found: Text = match token.kind {
    :word | :number | :symbol => "`{token.text}`"
    :text => "a text"
    :end => "the end of the script"
  }

  Mistake { at: token.at, message: "expected {wanted}, but found {found}" }
}

// Reads the name of a function, a variable or a field.
fn Parser.name(edit self, wanted: Str = "a name that starts with a small letter") -> Text {
  token = @peek()
  is_name = token.kind is :word and token.text[0] is 'a'..='z' and not keywords.has(token.text)
  if not is_name { fail @expected(wanted) }
  @advance()
}

fn Parser.is_at_capital(self) -> Bool { @peek().kind is :word and @peek().text[0] is 'A'..='Z' }

fn Parser.kind_name(edit self) -> Text {
  if not @is_at_capital() {
    fail @expected("an error's name, which starts with a capital")
  }

  @advance()
}

// Consumes a token, and returns its text.
fn Parser.advance(edit self) -> Text {
  @position += 1
  @tokens[@position - 1].text
}

// Reads items that are separated by commas, in parentheses.
fn Parser.list<T: Owned>(edit self, item: fn(edit Parser) -> T fails Mistake | TooDeep) -> List<T> {
  @demand("(")
  var items = List<T>()
  while not @eat(")") {
    items.push(item(edit self))
    if not @eat(",") and not @is_at(")") { fail @expected("`,` or `)`") }
  }

  items
}

fn Parser.program(edit self) -> Program {
  var program = Program { kinds: Map(), functions: Map() }
  while @peek().kind is not :end {
    at = @peek().at
    if @eat("error") {
      kind = @kind_name()
      if program.kinds.has(kind) { fail Mistake { at, message: "`{kind}` is declared twice" } }
      program.kinds[kind] = if @is_at("(") { @parameters() } else { [] }
      @demand(";")
    } else if @is_at("fn") {
      function = @function()
      name = function.name
      if program.functions.has(name) { fail Mistake { at, message: "`{name}` is declared twice" } }
      program.functions[name] = function
    } else {
      fail @expected("`fn` or `error`")
    }
  }

  program
}

fn Parser.function(edit self) -> Function {
  at = @peek().at
  _ = @take_comments(before: at)  // These aren't part of the function's text.
  @demand("fn")
  name = @name()
  parameters = @parameters()
  returns = if @eat("->") { @type() } else { Type.unit }
  body = @block()
  Function { at, end: @tokens[@position - 1].at + 1, name, parameters, returns, body }
}

fn Parser.parameters(edit self) -> List<Parameter> {
  @list(parser => {
    name = parser.name()
    parser.demand(":")
    Parameter { name, type: parser.type() }
  })
}

fn Parser.type(edit self) -> Type {
  if @eat("Int") { return :int }
  if @eat("Bool") { return :bool }
  if @eat("Text") { return :text }
  fail @expected("`Int`, `Bool` or `Text`")
}

fn Parser.block(edit self) -> List<Statement> {
  @demand("\{")
  var statements = List<Statement>()
  loop {
    statements.append(@take_comments(before: @peek().at))
    if @eat("}") { return statements }

    // A comment inside a statement or at the end of its line goes above it.
    statement = @statement()
    statements.append(@take_comments(before: @end_of_line()))
    statements.push(statement)
  }
}

// Returns an offset that's past the last token that was read, and past a comment that trails it.
fn Parser.end_of_line(self) -> Size {
  last = @tokens[@position - 1].at
  next = @comments[@next_comment..].first_where(comment => comment.at > last) else return last
  if next.is_trailing and next.at < @peek().at { next.at + 1 } else { last }
}

fn Parser.take_comments(edit self, before: Size) -> List<Statement> {
  var taken = List<Statement>()
  while @comments.get(@next_comment) is some(comment) and comment.at < before {
    taken.push(Statement { at: comment.at, action: :comment(comment.text) })
    @next_comment += 1
  }

  taken
}

fn Parser.statement(edit self) -> Statement {
  max_depth max_nesting

  at = @peek().at
  if @eat("if") { return Statement { at, action: @branch() } }
  if @eat("while") {
    return Statement { at, action: :repeat(@expression(), @block()) }
  }

  if @eat("try") {
    return Statement { at, action: :attempt(@block(), @handlers()) }
  }

  action = @simple_action()
  @demand(";")
  Statement { at, action }
}

fn Parser.branch(edit self) -> Action {
  condition = @expression()
  then = @block()
  if not @eat("else") { return :branch(condition, then, []) }
  :branch(condition, then, if @is_at("if") { [@statement()] } else { @block() })
}

fn Parser.handlers(edit self) -> List<Handler> {
  var handlers = List<Handler>()
  while handlers.is_empty() or @is_at("catch") {
    at = @peek().at
    @demand("catch")
    kind: Text? = if @is_at("\{") { none } else { @kind_name() }
    bindings = if @is_at("(") { @list(parser => parser.name()) } else { [] }
    handlers.push(Handler { at, kind, bindings, body: @block() })
  }

  handlers
}

// Reads a statement that has no block, up to its semicolon.
fn Parser.simple_action(edit self) -> Action {
  if @eat("break") { return :break_loop }
  if @eat("continue") { return :continue_loop }
  if @eat("return") {
    return :return_value(if @is_at(";") { none } else { @expression() })
  }

  if @eat("rethrow") { return :rethrow }
  if @eat("throw") {
    return :throw(@kind_name(), if @is_at("(") { @arguments() } else { [] })
  }

  if @eat("let") {
    variable = @name()
    @demand("=")
    return :define(variable, @expression())
  }

  name = @name("a statement")
  if @eat("=") { return :assign(name, @expression()) }
  if not @is_at("(") { fail @expected("`=` or `(`") }
  :evaluate(:call(name, @arguments()))
}

// Reads an expression whose operators have at least this precedence.
fn Parser.expression(edit self, min_precedence: Int = 0) -> Expression {
  max_depth max_nesting

  var left = @operand()
  while BinaryOperator.all.first_where(each => @is_at(each.symbol)) is some(operator) {
    if operator.precedence < min_precedence { break }
    @position += 1
    right = @expression(operator.precedence + 1)
    left = :binary(operator, left, right)
  }

  left
}

fn Parser.operand(edit self) -> Expression {
  if @peek().kind is :text { return :text(@advance()) }
  if @peek().kind is :number { return @number(sign: "") }
  if @eat("true") { return :bool(true) }
  if @eat("false") { return :bool(false) }

  for operator in UnaryOperator.all {
    if not @eat(operator.symbol) { continue }

    // The sign is part of the literal, or the smallest Int couldn't be written.
    if operator is :negate and @peek().kind is :number { return @number(sign: "-") }
    return :unary(operator, @expression(operator.precedence))
  }

  if @eat("(") {
    inner = @expression()
    @demand(")")
    return inner
  }

  name = @name("an expression")
  if @is_at("(") { :call(name, @arguments()) } else { :variable(name) }
}

fn Parser.number(edit self, sign: Str) -> Expression {
  at = @peek().at
  number = "{sign}{@advance()}".to_int()
    else fail Mistake { at, message: "this number doesn't fit in 64 bits" }
  :int(number)
}

fn Parser.arguments(edit self) -> List<Expression> { @list(parser => parser.expression()) }
