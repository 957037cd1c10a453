// Reads a script into a syntax tree, by recursive descent.
import ./lexer { Token }
import ./mistake { Mistake }
import ./syntax { BinaryOperator, Expression, UnaryOperator, max_nesting }

const keywords: List<Text> = "and break catch continue else error false fn if let not or rethrow return throw true try while".words()
  .map(word => word)

type Parser { tokens: List<Token>, position: Size = 0 }

fn Parser.new(source: Str) -> Parser { Parser { tokens: lexer.tokenize(source).tokens } }

fn Parser.peek(self) -> read Token { @tokens[@position] }

fn Parser.is_at(self, spelling: Str) -> Bool {
  @peek().kind is :word | :symbol and @peek().text == spelling
}

fn Parser.eat(edit self, spelling: Str) -> Bool {
  is_next = @is_at(spelling)
  if is_next { @position += 1 }
  is_next
}

fn Parser.demand(edit self, spelling: Str) {
  if not @eat(spelling) { fail @expected("`{spelling}`") }
}

fn Parser.expected(self, wanted: Str) -> Mistake {
  token = @peek()
  found: Text = match token.kind {
    :word | :number | :symbol => "`{token.text}`"
    :text => "a text"
    :end => "the end of the script"
  }

  Mistake { at: token.at, message: "expected {wanted}, but found {found}" }
}

// Reads the name of a function, a variable or a field.
fn Parser.name(edit self, wanted: Str = "a name that starts with a small letter") -> Text {
  token = @peek()
  is_name = token.kind is :word and token.text[0] is 'a'..='z' and not keywords.has(token.text)
  if not is_name { fail @expected(wanted) }
  @advance()
}

// Consumes a token, and returns its text.
fn Parser.advance(edit self) -> Text {
  @position += 1
  @tokens[@position - 1].text
}

// Reads items that are separated by commas, in parentheses.
fn Parser.list<T: Owned>(edit self, item: fn(edit Parser) -> T fails Mistake | TooDeep) -> List<T> {
  @demand("(")
  var items = List<T>()
  while not @eat(")") {
    items.push(item(edit self))
    if not @eat(",") and not @is_at(")") { fail @expected("`,` or `)`") }
  }

  items
}

// Reads an expression whose operators have at least this precedence.
fn Parser.expression(edit self, min_precedence: Int = 0) -> Expression {
  max_depth max_nesting

  var left = @operand()
  while BinaryOperator.all.first_where(each => @is_at(each.symbol)) is some(operator) {
    if operator.precedence < min_precedence { break }
    @position += 1
    right = @expression(operator.precedence + 1)
    left = :binary(operator, left, right)
  }

  left
}

fn Parser.operand(edit self) -> Expression {
  if @peek().kind is :text { return :text(@advance()) }
  if @peek().kind is :number { return @number(sign: "") }
  if @eat("true") { return :bool(true) }
  if @eat("false") { return :bool(false) }

  for operator in UnaryOperator.all {
    if not @eat(operator.symbol) { continue }

    // The sign is part of the literal, or the smallest Int couldn't be written.
    if operator is :negate and @peek().kind is :number { return @number(sign: "-") }
    return :unary(operator, @expression(operator.precedence))
  }

  if @eat("(") {
    inner = @expression()
    @demand(")")
    return inner
  }

  name = @name("an expression")
  if @is_at("(") { :call(name, @arguments()) } else { :variable(name) }
}

fn Parser.number(edit self, sign: Str) -> Expression {
  at = @peek().at
  number = "{sign}{@advance()}".to_int()
    else fail Mistake { at, message: "this number doesn't fit in 64 bits" }
  :int(number)
}

fn Parser.arguments(edit self) -> List<Expression> { @list(parser => parser.expression()) }
