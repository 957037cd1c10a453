// Checks that converting keeps each comment with the code that it's about. In these scripts, the
// comment `// 7` is about the statement `print(7);`, so they have to end up in the same block, or
// both be left out.
import random
import ./converter
import ./script
import ./syntax { Statement }

// `comments` has the number of comments about each print. `breaks` is the chance that a line may
// end wherever one could, so if it's low, many statements have one line or two.
type CommentWriter { rng: random.Rng, breaks: F64, comments: List<Int> = [] }

fn CommentWriter.new_mark(edit self) -> Int {
  @comments.push(0)
  @comments.size - 1
}

// Returns a comment that ends the line, or nothing.
fn CommentWriter.comment(edit self, mark: Int) -> Text {
  if @rng.chance(@breaks) { @likely_comment(mark) } else { "" }
}

fn CommentWriter.likely_comment(edit self, mark: Int) -> Text {
  if @rng.chance(0.4) { return "" }
  @comments[mark] += 1
  " // {mark}\n"
}

fn CommentWriter.own_line(edit self, mark: Int) -> Text {
  if @rng.chance(@breaks) { "\n{@likely_comment(mark)}" } else { "" }
}

// The block starts by printing `first`.
fn CommentWriter.block(edit self, first: Int, depth: Int, can_return: Bool = true) -> Text {
  var text = "\{{@comment(first)}{@own_line(first)} print({first});"
  if depth > 0 { text.add(@compound(depth - 1, can_return)) }

  last = @new_mark()
  var endings: List<Text> = ["print();", "risky();", "throw A;", "throw B;", `while true {}`]
  if can_return { endings.push("return;") }
  ending = endings[@rng.below(endings.size)]
  text + "{@own_line(last)} print({last}); {ending}{@comment(last)}{@own_line(last)}}"
}

fn CommentWriter.compound(edit self, depth: Int, can_return: Bool) -> Text {
  shapes: List<Text> = [
    "if false",
    "if false|else",
    "if false|else if false",
    "if false|else if false|else if false",
    "if false|else if false|else",
    "while false",
    "try|catch A",
    "try|catch B|catch A|catch",
    "try|finally",
    "try|catch A|finally",
  ]
  headings = shapes[@rng.below(shapes.size)].split('|').map(heading => copy heading)

  // A comment after a block is about that block, unless the statement has no other, or is all on
  // one line. Then it's about the whole statement.
  whole = @new_mark()
  above = "{@own_line(whole)} print({whole});{@own_line(whole)}"
  var text = ""
  for index, heading in headings {
    first = @new_mark()
    text.add("{if index == 0 { "" } else { @own_line(first) }} {heading} ")
    text.add(@block(first, @rng.below(depth + 1), can_return and heading != "finally"))
    if index < headings.size - 1 {
      text.add(@comment(first))
    } else {
      text.add(@likely_comment(if index > 0 and text.has('\n') { first } else { whole }))
    }
  }

  above + text
}

fn check_block(statements: [Statement], comments: [Int]) {
  var found = List<Int>(), wanted = List<Int>()
  for statement in statements {
    match statement.action {
      :comment(text) => if text.trim_prefix("// ").to_int() is some(mark) { found.push(mark) }
      :evaluate(:call("print", [:int(mark)])) => wanted.grow_by(comments[mark], mark)
      :branch(_, then, otherwise) => {
        check_block(then, comments)
        check_block(otherwise, comments)
      }
      :repeat(_, body) | :block(_, body) => check_block(body, comments)
      else => {}
    }
  }

  expect found.sorted() == wanted.sorted()
}

test "each comment stays in the block of the code that it's about" (seed: u64) {
  var writer = CommentWriter { rng: random.new(seed), breaks: each(1.0, 0.05) }
  first = writer.new_mark()
  source = `error A; error B; fn risky() { throw A; } fn main() ` + writer.block(first, depth: 3)
  check_block(
    converter.convert(script.load(source)).program.functions["main"].body,
    writer.comments,
  )
}
