// Decides where each comment goes among a function's statements. The parser says when a statement
// starts or ends, and when a block ends, and gets the comments that belong there.
//
// A comment goes above the statement that it's inside, or whose line it ends. Otherwise it stays
// before whatever comes next, so one between two blocks goes in the second. The exception is a
// comment after a block's `}`, which `Placer.end_block` may move into that block.
import ./lexer { Comment }
import ./syntax { Statement }

// The first `placed` comments have been handed out. `open` has the statements that are being read,
// with the innermost last.
pub type Placer { comments: List<Comment>, placed: Size = 0, open: List<OpenStatement> = [] }

// An `if` and all of its `else if`s are one statement. `blocks` counts those that have ended.
data OpenStatement { at: Size, blocks: Size = 0 }

pub fn Placer.new(take comments: List<Comment>) -> Placer { Placer { comments } }

// Hands out the comments that come before this offset.
pub fn Placer.before(edit self, offset: Size) -> List<Statement> {
  var found = List<Statement>()
  while @comments.get(@placed) is some(comment) and comment.at < offset { found.push(@next()) }
  found
}

pub fn Placer.start_statement(edit self, at: Size) { @open.push(OpenStatement { at }) }

// Hands out the comments that go above the statement that has just been read.
pub fn Placer.end_statement(edit self, last_token: Size, next_token: Size) -> List<Statement> {
  _ = @open.pop()
  var above = @before(last_token)
  if @trailing(next_token) is not none { above.push(@next()) }
  above
}

// Hands out the comment that goes at the top of the block that has just been read. That's one on
// the same line after its `}`, if its statement has several blocks and takes up more than one line.
pub fn Placer.end_block(edit self, next_token: Size, has_next_block: Bool) -> Statement? {
  edit statement = @open.last() else return none  // A function's body has no statement.
  statement.blocks += 1
  has_several_blocks = has_next_block or statement.blocks > 1
  start = statement.at

  comment = try @trailing(next_token)
  has_several_lines = has_next_block or start < comment.line_start
  if has_several_blocks and has_several_lines { @next() } else { none }
}

// Returns the next comment, if it ends the line of the last token that was read. Those before that
// token have to be placed first.
fn Placer.trailing(self, next_token: Size) -> read Comment? {
  comment = try @comments.get(@placed)
  if comment.is_trailing and comment.at < next_token { comment } else { none }
}

fn Placer.next(edit self) -> Statement {
  @placed += 1
  comment = @comments[@placed - 1]
  Statement { at: comment.at, action: :comment(comment.text) }
}
