// Checks where comments go: as a script is parsed, in the new program, and in generated scripts.
import random
import server/scenarios
import ./converter
import ./main { check_program }
import ./parser
import ./printer
import ./script

test "a function keeps the comments that are inside it" {
  source = "// out\nfn f() \{ // a\n g(1, // b\n 2); // c\n // d\n g(); g(); // e\n // f\n} // out"
  expect parser.reprinted_functions(source)
    == "fn f() \{\n  // a\n  // b\n  // c\n  g(1, 2);\n  // d\n  g();\n  // e\n  g();\n  // f\n}"
}

test "`finally` is a name unless a block follows, and then comments go as they do before `catch`" {
  start = "fn f() \{ try \{} catch \{} // a\n // b\n finally"
  expect printer.one_line(parser.reprinted_functions(start + ` = finally(finally); }`))
    == `fn f() { // a try {} catch {} // b finally = finally(finally); }`
  expect printer.one_line(parser.reprinted_functions(start + ` {} finally(); }`))
    == `fn f() { try {} catch { // a } finally { // b } finally(); }`
}

// Parses these statements, and returns them on one line.
fn laid_out(body: Str) -> Text {
  printer.one_line_body(parser.reprinted_functions("fn f() \{ {body}\n}"))
}

test laid_out {
  "if a \{}\nelse \{} // c"               => `if a {} else { // c }`
  "if\na \{} else if b \{} // c"          => `if a {} else if b { // c }`
  "if a \{}\nelse \{ if b \{} } // c"     => `if a {} else { // c if b {} }`
  "if a \{}\nelse \{ if b \{\n} // c\n}"  => `if a {} else { // c if b {} }`
  "if a \{}\n// b\nelse \{} // c"         => `if a {} else { // c // b }`
  "if a \{}\nelse \{}\n// c"              => `if a {} // c`
  "if a \{}\nelse \{} g(); // c"          => `if a {} // c g();`
  "g(\n); if a \{} else \{} // c"         => `g(); // c if a {}`
  "\nif a \{} else \{} // c"              => `// c if a {}`
  "if a \{}\relse \{} // c"               => `// c if a {}`
  "try \{} catch \{}\r\nfinally \{} // c" => `try {} catch {} finally { // c }`
}

// Converts these statements as main, and returns its body on one line.
fn converted_body(body: Str) -> Text {
  printer.one_line_body(
    converter.convert(script.load("error A; error B; fn main() \{ {body} }")).text
  )
}

test "a comment after the last statement stays, even if that statement leaves" {
  expect converted_body("throw A; // Retry, but\n // only twice.\n")
    == "// Retry, but return Err(A); // only twice."
}

test "a comment at the end of a handler's line stays, even if the next handler goes" {
  expect converted_body("try \{ throw A; }\n catch A \{ print(); } // About A.\n catch B \{}")
    .ends_with("// About A. print(); }")
}

test "a comment after the last block of an `if` moves to the top of that block" with scenarios {
  source = `
    error Unpaid;
    fn ship(paid: Bool) {
      if paid { print("sent"); } // the customer has paid
      else { throw Unpaid; }     // the customer hasn't paid
    }
    fn remind(days: Int) {
      if days > 60 { throw Unpaid; }         // give up
      else if days > 30 { print("notice"); } // a month late
    }
    fn main() { ship(true); }

    `
  expected = `
    error Unpaid;
    fn ship(paid: Bool) -> Result<Unit> {
      if paid {
        // the customer has paid
        print("sent");
      } else {
        // the customer hasn't paid
        return Err(Unpaid);
      }
      return Ok();
    }
    fn remind(days: Int) -> Result<Unit> {
      if days > 60 {
        // give up
        return Err(Unpaid);
      } else if days > 30 {
        // a month late
        print("notice");
      }
      return Ok();
    }
    fn main() -> Result<Unit> {
      let _ship1 = ship(true);
      if _ship1 is Err {
        return Err(_ship1.error);
      }
      return Ok();
    }

    `
  check_program(source, expected)
}

test "a comment after a last handler or a cleanup moves into that block, or is left out with it"
    with scenarios {
  source = `
    error Locked(name: Text);
    fn open(name: Text) { throw Locked(name); }
    fn main() {
      try { open("a"); }               // first try
      catch Locked(name) { print(name); } // say which
      try { open("b"); }               // second try
      catch { print("failed"); }       // any error
      finally { print("closed"); }     // always close
      try { print("safe"); }           // can't fail
      catch { print("never"); }        // just in case
    }

    `
  expected = `
    error Locked(name: Text);
    fn open(name: Text) -> Result<Unit> {
      return Err(Locked(name));
    }
    fn main() {
      done1: {
        let _error1: Error;
        try1: {
          // first try
          let _open1 = open("a");
          if _open1 is Err {
            _error1 = _open1.error;
            break try1;
          }
          break done1;
        }
        // Only Locked can get here.
        let name = _error1.Locked.name;
        // say which
        print(name);
      }
      try2: {
        done3: {
          let _error3: Error;
          try3: {
            // second try
            let _open2 = open("b");
            if _open2 is Err {
              _error3 = _open2.error;
              break try3;
            }
            break done3;
          }
          // Only Locked can get here.
          // any error
          print("failed");
        }
      }
      {
        // always close
        print("closed");
      }
      {
        // can't fail
        print("safe");
      }
    }

    `
  check_program(source, expected)
}

test "a comment after a statement of one block, or of one line, moves above it" with scenarios {
  source = `
    error Empty;
    fn label(n: Int) {
      if n == 0 {
        throw Empty;
      } // nothing to count
      if n == 1 { print("page"); } else { print("pages"); } // pick the plural
      while n > 9 {
        n = n / 10;
      } // keep the first digit
    }
    fn main() {
      try { label(2); } catch { print("none"); } // one line
    }

    `
  expected = `
    error Empty;
    fn label(n: Int) -> Result<Unit> {
      // nothing to count
      if n == 0 {
        return Err(Empty);
      }
      // pick the plural
      if n == 1 {
        print("page");
      } else {
        print("pages");
      }
      // keep the first digit
      while n > 9 {
        n = n / 10;
      }
      return Ok();
    }
    fn main() {
      // one line
      done1: {
        let _error1: Error;
        try1: {
          let _label1 = label(2);
          if _label1 is Err {
            _error1 = _label1.error;
            break try1;
          }
          break done1;
        }
        // Only Empty can get here.
        print("none");
      }
    }

    `
  check_program(source, expected)
}

test "comments between blocks, after an inner `if` and after a chain each find their place"
    with scenarios {
  source = `
    error Late;
    fn remind(days: Int) {
      if days > 60 { throw Late; }
      // between the blocks
      else { } // nothing to do
      if days > 30 { if days > 40 { print(1); }
        else { print(2); } } // the outer one has one block
      if days > 9 { print(3); } else if days > 1 { print(4); } // a chain on one line
    }
    fn main() {}

    `
  expected = `
    error Late;
    fn remind(days: Int) -> Result<Unit> {
      if days > 60 {
        return Err(Late);
      } else {
        // nothing to do
        // between the blocks
      }
      // the outer one has one block
      if days > 30 {
        if days > 40 {
          print(1);
        } else {
          print(2);
        }
      }
      // a chain on one line
      if days > 9 {
        print(3);
      } else if days > 1 {
        print(4);
      }
      return Ok();
    }
    fn main() {}

    `
  check_program(source, expected)
}

test "a comment is left out with the dead code below it, but an untouched function loses nothing"
    with scenarios {
  source = `
    error A;
    fn f() -> Int {
      throw A;
      // This goes with its statement.
      print("dead");
    }
    fn main() { return; print("kept"); }

    `
  expected = `
    error A;
    fn f() -> Result<Int> {
      return Err(A);
    }
    fn main() { return; print("kept"); }

    `
  check_program("\u{feff}{source}", expected)
}

// In these scripts, the comment `// 7` is about the statement `print(7);`, so they have to end up
// in the same block, or both be left out.
//
// `comments` has the number of comments about each print. `breaks` is the chance that a line may
// end wherever one could, so if it's low, many statements have one line or two.
type CommentWriter { rng: random.Rng, breaks: F64, comments: List<Int> = [] }

fn CommentWriter.new_mark(edit self) -> Int {
  @comments.push(0)
  @comments.size - 1
}

// Returns a comment that ends the line, or nothing.
fn CommentWriter.comment(edit self, mark: Int) -> Text {
  if @rng.chance(@breaks) { @likely_comment(mark) } else { "" }
}

fn CommentWriter.likely_comment(edit self, mark: Int) -> Text {
  if @rng.chance(0.4) { return "" }
  @comments[mark] += 1
  " // {mark}\n"
}

fn CommentWriter.own_line(edit self, mark: Int) -> Text {
  if @rng.chance(@breaks) { "\n{@likely_comment(mark)}" } else { "" }
}

// The block starts by printing `first`.
fn CommentWriter.block(edit self, first: Int, depth: Int, can_return: Bool = true) -> Text {
  var text = "\{{@comment(first)}{@own_line(first)} print({first});"
  if depth > 0 { text.add(@compound(depth - 1, can_return)) }

  last = @new_mark()
  var endings: List<Text> = ["print();", "risky();", "throw A;", "throw B;", `while true {}`]
  if can_return { endings.push("return;") }
  ending = endings[@rng.below(endings.size)]
  text + "{@own_line(last)} print({last}); {ending}{@comment(last)}{@own_line(last)}}"
}

fn CommentWriter.compound(edit self, depth: Int, can_return: Bool) -> Text {
  shapes: List<Text> = [
    "if false",
    "if false|else",
    "if false|else if false",
    "if false|else if false|else if false",
    "if false|else if false|else",
    "while false",
    "try|catch A",
    "try|catch B|catch A|catch",
    "try|finally",
    "try|catch A|finally",
  ]
  headings = shapes[@rng.below(shapes.size)].split('|').map(heading => copy heading)

  // A comment after a block is about that block, unless the statement has no other, or is all on
  // one line. Then it's about the whole statement.
  whole = @new_mark()
  above = "{@own_line(whole)} print({whole});{@own_line(whole)}"
  var text = ""
  for index, heading in headings {
    first = @new_mark()
    text.add("{if index == 0 { "" } else { @own_line(first) }} {heading} ")
    text.add(@block(first, @rng.below(depth + 1), can_return and heading != "finally"))
    if index < headings.size - 1 {
      text.add(@comment(first))
    } else {
      text.add(@likely_comment(if index > 0 and text.has('\n') { first } else { whole }))
    }
  }

  above + text
}

fn check_block(statements: [Statement], comments: [Int]) {
  var found = List<Int>(), wanted = List<Int>()
  for statement in statements {
    match statement.action {
      :comment(text) => if text.trim_prefix("// ").to_int() is some(mark) { found.push(mark) }
      :evaluate(:call("print", [:int(mark)])) => wanted.grow_by(comments[mark], mark)
      :branch(_, then, otherwise) => {
        check_block(then, comments)
        check_block(otherwise, comments)
      }
      :repeat(_, body) | :block(_, body) => check_block(body, comments)
      else => {}
    }
  }

  expect found.sorted() == wanted.sorted()
}

test "each comment stays in the block of the code that it's about" (seed: u64) {
  var writer = CommentWriter { rng: random.new(seed), breaks: each(1.0, 0.05) }
  first = writer.new_mark()
  source = `error A; error B; fn risky() { throw A; } fn main() ` + writer.block(first, depth: 3)
  check_block(
    converter.convert(script.load(source)).program.functions["main"].body,
    writer.comments,
  )
}
