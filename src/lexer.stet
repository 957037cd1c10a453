// Splits a script into tokens. Comments are kept in a list of their own, so that the parser can
// carry them over into the functions that get rewritten.
import scan
import ./mistake { Mistake }

pub type TokenKind = word | number | text | symbol | end

// For a text literal, `text` is its value, with no quotes or escapes.
pub data Token { kind: TokenKind, text: Text, at: Size }

// `text` includes the slashes. A trailing comment is on the same line as the token before it.
pub data Comment { text: Text, at: Size, line_start: Size, is_trailing: Bool }

// The last token is always an `:end`.
pub data Tokens { tokens: List<Token>, comments: List<Comment> }

const spaces = ascii_set(" \t\r\n")
const cr_or_lf = ascii_set("\r\n")
const digits = ascii_set("0123456789")
const word_bytes = ascii_set_where(c => c is 'a'..='z' | 'A'..='Z' | '0'..='9' | '_')
const special_in_text = ascii_set("\"\\\n")

// A symbol has to come before any other that it starts with.
const symbols: List<Text> = `-> == != <= >= < > = + - * / % ( ) { } , ; : .`.words().map(w => w)

pub fn tokenize(source: Str) -> Tokens {
  var input = scan.new(source), tokens = List<Token>(), comments = List<Comment>()
  loop {
    gap = input.eat_while(spaces)
    at = input.offset()
    if input.is_at_end() {
      tokens.push(Token { kind: :end, text: "", at })
      return Tokens { tokens, comments }
    }

    if input.rest.starts_with("//") {
      is_trailing = not tokens.is_empty() and not gap.has('\n')
      line_start = if source.bytes[..at].find_last('\n') is some(end) { end + 1 } else { 0 }
      comments.push(Comment { text: read_comment(edit input), at, line_start, is_trailing })
    } else {
      tokens.push(read_token(edit input))
    }
  }
}

// An editor may show a lone CR as a line break, so what follows one mustn't pass as comment.
fn read_comment(edit input: scan.Scanner) -> Text {
  text = input.eat_until_one_of(cr_or_lf)
  if input.rest.starts_with("\r") and not input.rest.starts_with("\r\n") {
    fail Mistake {
      at: input.offset(),
      message: "this carriage return doesn't end the comment, so use LF or CR LF",
    }
  }

  text.trim_end()
}

fn read_token(edit input: scan.Scanner) -> Token {
  at = input.offset()
  if input.eat("\"") {
    return Token { kind: :text, text: read_text(edit input, at), at }
  }

  word = input.eat_while(word_bytes)
  if word.bytes.first() is some(first) {
    if not digits.has(first) { return Token { kind: :word, text: word, at } }
    if word.bytes.all(byte => digits.has(byte)) { return Token { kind: :number, text: word, at } }
    fail Mistake { at, message: "`{word}` is neither a number nor a name" }
  }

  for symbol in symbols {
    if input.eat(symbol) { return Token { kind: :symbol, text: symbol, at } }
  }

  fail Mistake { at, message: "this character has no meaning here" }
}

// Reads the rest of the literal whose opening quote is at `start`.
fn read_text(edit input: scan.Scanner, start: Size) -> Text {
  var text = ""
  loop {
    text.add(input.eat_until_one_of(special_in_text))
    at = input.offset()
    if input.eat("\"") { return text }
    if not input.eat("\\") {
      fail Mistake { at: start, message: "this text has no closing quote" }
    }

    escape = Escape.all.first_where(each => input.rest.starts_with(each.letter))
      else fail Mistake { at, message: `the only escapes are \n, \t, \" and \\` }
    _ = input.eat(escape.letter)
    text.add(escape.meaning)
  }
}

// The backslash is first, so that `quote` doesn't double the ones that it adds.
table Escape | letter: Str | meaning: Str {
  backslash  | "\\"        | "\\"
  quote      | "\""        | "\""
  newline    | "n"         | "\n"
  tab        | "t"         | "\t"
}

// Returns the literal that stands for `text`.
pub fn quote(text: Str) -> Text {
  var escaped: Text = text
  for escape in Escape.all {
    escaped = escaped.replace(escape.meaning, "\\{escape.letter}")
  }

  "\"{escaped}\""
}
