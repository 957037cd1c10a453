// Reads a script into a syntax tree, by recursive descent.
import ./lexer { Comment, Token }
import ./mistake { Mistake }
import ./rope { Rope }
import ./syntax {
  Action, BinaryOperator, Dialect, Expression, Function, Handler, Inspection, Parameter, Program,
  Statement, Type, UnaryOperator, max_nesting,
}

// Both dialects reserve the same words, so that every original name is still a name for the engine.
const keywords: List<Text> = [
  "and", "break", "catch", "continue", "else", "error", "false", "fn", "if", "is", "let", "not",
  "or", "rethrow", "return", "throw", "true", "try", "while", "Err", "Ok",
]

pub fn parse(source: Str, dialect: Dialect = :original) -> Program {
  claim if succeeds { result.is_keyed_by_name() }

  var parser = Parser(source, dialect)
  parser.program() catch TooDeep(_) { fail mistake.too_deep(parser.peek().at) }
}

type Parser {
  dialect: Dialect,
  tokens: List<Token>,
  comments: List<Comment>,
  position: Size = 0,
  next_comment: Size = 0,
}

fn Parser.new(source: Str, dialect: Dialect) -> Parser {
  lexer.Tokens { tokens, comments } = lexer.tokenize(source)
  Parser { dialect, tokens, comments }
}

fn Parser.peek(self) -> read Token { @tokens[@position] }

fn Parser.is_at(self, spelling: Str) -> Bool {
  @peek().kind is :word | :symbol and @peek().text == spelling
}

fn Parser.eat(edit self, spelling: Str) -> Bool {
  is_next = @is_at(spelling)
  if is_next { @position += 1 }
  is_next
}

// Like `eat`, for something that only one dialect has.
fn Parser.eat_in(edit self, dialect: Dialect, spelling: Str) -> Bool {
  @dialect == dialect and @eat(spelling)
}

fn Parser.demand(edit self, spelling: Str) {
  if not @eat(spelling) { fail @expected("`{spelling}`") }
}

fn Parser.expected(self, wanted: Str) -> Mistake {
  token = @peek()
  found: Text = match token.kind {
    :word | :number | :symbol => "`{token.text}`"
    :text => "a text"
    :end => "the end of the script"
  }

  Mistake { at: token.at, message: "expected {wanted}, but found {found}" }
}

// Reads the name of a function, a variable, a field or a label. An original name can't start with
// an underscore, so those that the conversion makes up never clash with one.
fn Parser.name(edit self, wanted: Str = "a name that starts with a small letter") -> Text {
  initial = @initial_of_name()
  is_name = initial is some('a'..='z') or (initial == '_' and @dialect is :engine)
  if not is_name { fail @expected(wanted) }
  @advance()
}

// Returns none unless the next token is a word that isn't reserved.
fn Parser.initial_of_name(self) -> u8? {
  token = @peek()
  if token.kind is :word and not keywords.has(token.text) { token.text[0] } else { none }
}

fn Parser.is_at_capital(self) -> Bool { @initial_of_name() is some('A'..='Z') }

fn Parser.kind_name(edit self) -> Text {
  if not @is_at_capital() {
    fail @expected("an error's name, which starts with a capital")
  }

  @advance()
}

// Consumes a token, and returns its text.
fn Parser.advance(edit self) -> Text {
  @position += 1
  @tokens[@position - 1].text
}

// Reads items that are separated by commas, in parentheses.
fn Parser.list<T: Owned>(edit self, item: fn(edit Parser) -> T fails Mistake | TooDeep) -> List<T> {
  @demand("(")
  var items = List<T>()
  while not @eat(")") {
    items.push(item(edit self))
    if not @eat(",") and not @is_at(")") { fail @expected("`,` or `)`") }
  }

  items
}

fn Parser.program(edit self) -> Program {
  claim if succeeds { result.is_keyed_by_name() }

  var program = Program { kinds: Map(), functions: Map() }
  while @peek().kind is not :end {
    at = @peek().at
    if @eat("error") {
      kind = @kind_name()
      if program.kinds.has(kind) { fail Mistake { at, message: "`{kind}` is declared twice" } }
      fields = if @is_at("(") { @parameters() } else { [] }
      if Set.of(fields.map(field => field.name)).size < fields.size {
        fail Mistake { at, message: "two of `{kind}`'s fields have the same name" }
      }

      program.kinds[kind] = fields
      @demand(";")
    } else if @is_at("fn") {
      function = @function()
      name = function.name
      if program.functions.has(name) { fail Mistake { at, message: "`{name}` is declared twice" } }
      program.functions[name] = function
    } else {
      fail @expected("`fn` or `error`")
    }
  }

  program
}

fn Parser.function(edit self) -> Function {
  at = @peek().at
  _ = @take_comments(before: at)  // These aren't part of the function's text.
  @demand("fn")
  name = @name()
  parameters = @parameters()
  returns = if @eat("->") { @return_type() } else { Type.unit }
  body = @block()
  Function { at, end: @tokens[@position - 1].at + 1, name, parameters, returns, body }
}

fn Parser.parameters(edit self) -> List<Parameter> {
  @list(parser => {
    name = parser.name()
    parser.demand(":")
    Parameter { name, type: parser.type() }
  })
}

fn Parser.return_type(edit self) -> Type {
  if not @eat_in(:engine, "Result") { return @type() }
  @demand("<")
  inner = if @eat("Unit") { Type.unit } else { @type() }
  @demand(">")
  :result(inner)
}

fn Parser.type(edit self) -> Type {
  if @eat("Int") { return :int }
  if @eat("Bool") { return :bool }
  if @eat("Text") { return :text }
  fail @expected("`Int`, `Bool` or `Text`")
}

fn Parser.block(edit self) -> List<Statement> {
  @demand("\{")
  var statements = List<Statement>()
  loop {
    statements.append(@take_comments(before: @peek().at))
    if @eat("}") { return statements }

    // A comment inside a statement or at the end of its line goes above it.
    statement = @statement()
    statements.append(@take_comments(before: @end_of_line()))
    statements.push(statement)
  }
}

// Reads one of the blocks of the `if` or the `try` that's at `start`. A comment at the end of the
// block's line goes in it, unless the statement has no other block or is all on that line. Any
// other comment between two blocks goes in the second.
fn Parser.block_of(
  edit self,
  start: Size,
  is_first: Bool,
  is_followed: fn(Parser) -> Bool,
) -> List<Statement> {
  body = @block()
  comment = @trailing_comment() else return body
  if not is_followed(self) and (is_first or comment.line_start <= start) { return body }
  var statements = @take_comments(before: @end_of_line())
  statements.append(body)
  statements
}

// Returns the comment that comes right after the last token that was read, on the same line.
fn Parser.trailing_comment(self) -> read Comment? {
  last = @tokens[@position - 1].at
  next = try @comments[@next_comment..].first_where(comment => comment.at > last)
  if next.is_trailing and next.at < @peek().at { next } else { none }
}

// Returns an offset that's past the last token that was read, and past a comment that trails it.
fn Parser.end_of_line(self) -> Size {
  if @trailing_comment() is some(comment) { comment.at + 1 } else { @tokens[@position - 1].at }
}

fn Parser.take_comments(edit self, before: Size) -> List<Statement> {
  var taken = List<Statement>()
  while @comments.get(@next_comment) is some(comment) and comment.at < before {
    taken.push(Statement { at: comment.at, action: :comment(comment.text) })
    @next_comment += 1
  }

  taken
}

// After an `else`, `first_if` is where the chain that this `if` belongs to starts.
fn Parser.statement(edit self, first_if: Size? = none) -> Statement {
  max_depth max_nesting

  at = @peek().at
  if @eat("if") {
    return Statement { at, action: @branch(first_if else at, is_first: first_if is none) }
  }

  if @eat("while") {
    return Statement { at, action: :repeat(@expression(), @block()) }
  }

  if @eat_in(:original, "try") { return Statement { at, action: @rest_of_try(at) } }

  if @dialect is :engine {
    label = @label()
    if label is not none or @is_at("\{") {
      return Statement { at, action: :block(label, @block()) }
    }
  }

  action = @simple_action()
  @demand(";")
  Statement { at, action }
}

fn Parser.label(edit self) -> Text? {
  if @tokens.get(@position + 1) is not some(Token { kind: :symbol, text: ":", .. }) { return none }
  label = @name()
  @demand(":")
  label
}

fn Parser.branch(edit self, start: Size, is_first: Bool) -> Action {
  condition = @expression()
  then = @block_of(start, is_first, parser => parser.is_at("else"))
  if not @eat("else") { return :branch(condition, then, []) }
  :branch(condition, then, if @is_at("if") { [@statement(start)] } else { @last_block(start) })
}

fn Parser.rest_of_try(edit self, at: Size) -> Action {
  var body = @block_of_try(at, is_first: true)
  if not @is_at_cleanup() {
    action = Action.attempt(body, @handlers(at))
    if not @is_at_cleanup() { return action }
    body = [Statement { at, action }]
  }

  @demand("finally")
  :protect(body, @last_block(at))
}

fn Parser.last_block(edit self, start: Size) -> List<Statement> {
  @block_of(start, is_first: false, _ => false)
}

fn Parser.block_of_try(edit self, start: Size, is_first: Bool) -> List<Statement> {
  @block_of(start, is_first, parser => parser.is_at("catch") or parser.is_at_cleanup())
}

// `finally` isn't reserved, so without the brace it starts the next statement.
fn Parser.is_at_cleanup(self) -> Bool {
  @is_at("finally") and @tokens.get(@position + 1) is some(Token { kind: :symbol, text: "\{", .. })
}

fn Parser.handlers(edit self, start: Size) -> List<Handler> {
  var handlers = List<Handler>()
  while handlers.is_empty() or @is_at("catch") {
    at = @peek().at
    @demand("catch")
    kind: Text? = if @is_at("\{") { none } else { @kind_name() }
    bindings = if @is_at("(") { @list(parser => parser.name()) } else { [] }
    handlers.push(Handler { at, kind, bindings, body: @block_of_try(start, is_first: false) })
  }

  handlers
}

// Reads a statement that has no block, up to its semicolon.
fn Parser.simple_action(edit self) -> Action {
  if @eat("break") {
    return if @dialect is :engine and not @is_at(";") { :leave(@name()) } else { :break_loop }
  }

  if @eat("continue") { return :continue_loop }
  if @eat("return") {
    return :return_value(if @is_at(";") { none } else { @expression() })
  }

  if @eat_in(:original, "rethrow") { return :rethrow }
  if @eat_in(:original, "throw") { return :throw(@kind_name(), @error_arguments()) }

  if @eat("let") {
    variable = @name()
    if @eat_in(:engine, ":") {
      @demand("Error")
      return :declare_error(variable)
    }

    @demand("=")
    return :define(variable, @expression())
  }

  name = @name("a statement")
  if @eat("=") { return :assign(name, @expression()) }
  if not @is_at("(") { fail @expected("`=` or `(`") }
  :evaluate(:call(name, @arguments()))
}

// Reads an expression whose operators have at least this precedence.
fn Parser.expression(edit self, min_precedence: Int = 0) -> Expression {
  max_depth max_nesting

  var left = @operand()
  while BinaryOperator.all.first_where(each => @is_at(each.symbol)) is some(operator) {
    if operator.precedence < min_precedence { break }
    @position += 1
    right = @expression(operator.precedence + 1)
    left = :binary(operator, left, right)
  }

  left
}

fn Parser.operand(edit self) -> Expression {
  if @peek().kind is :text { return :text(Rope(@advance())) }
  if @peek().kind is :number { return @number(sign: "") }
  if @eat("true") { return :bool(true) }
  if @eat("false") { return :bool(false) }

  for operator in UnaryOperator.all {
    if not @eat(operator.symbol) { continue }

    // The sign is part of the literal, or the smallest Int couldn't be written.
    if operator is :negate and @peek().kind is :number { return @number(sign: "-") }
    return :unary(operator, @expression(operator.precedence))
  }

  if @eat("(") { return @rest_of_parentheses() }
  if @dialect is :engine and @is_at_capital() { return :new_error(@advance(), @error_arguments()) }
  if @eat_in(:engine, "Ok") {
    @demand("(")
    return :ok(if @eat(")") { none } else { @rest_of_parentheses() })
  }

  if @eat_in(:engine, "Err") {
    @demand("(")
    return :err(@rest_of_parentheses())
  }

  name = @name("an expression")
  if @is_at("(") { return :call(name, @arguments()) }
  if @inspection() is some(inspection) { :inspect(name, inspection) } else { :variable(name) }
}

fn Parser.rest_of_parentheses(edit self) -> Expression {
  inner = @expression()
  @demand(")")
  inner
}

fn Parser.inspection(edit self) -> Inspection? {
  if @eat_in(:engine, "is") {
    return if @eat("Err") { :is_err } else { :is_kind(@kind_name()) }
  }

  if not @eat_in(:engine, ".") { return none }
  if @eat("value") { return :value }
  if @eat("error") { return :error }
  kind = @kind_name()
  @demand(".")
  :field(kind, @name())
}

fn Parser.number(edit self, sign: Str) -> Expression {
  at = @peek().at
  number = "{sign}{@advance()}".to_int()
    else fail Mistake { at, message: "this number doesn't fit in 64 bits" }
  :int(number)
}

fn Parser.arguments(edit self) -> List<Expression> { @list(parser => parser.expression()) }

fn Parser.error_arguments(edit self) -> List<Expression> {
  if @is_at("(") { @arguments() } else { [] }
}
