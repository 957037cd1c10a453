// Checks the names of stored results: in ordinary scripts, and then in those whose functions are
// named so as to cause clashes.
import random
import server/scenarios
import ./converter
import ./expected_report { Report, Transcript }
import ./lexer
import ./main { check_program, check_report }
import ./random_scripts
import ./script

test "a stored result is named after its function, and shares its count with the values"
    with scenarios {
  source = `
    error Odd(n: Int);

    fn half(n: Int) -> Int {
      if n % 2 != 0 { throw Odd(n); }
      return n / 2;
    }

    fn main() {
      try { print(length("ab") + half(3)); } catch Odd(n) { print(n, " is odd"); }
    }

    `
  program = `
    error Odd(n: Int);

    fn half(n: Int) -> Result<Int> {
      if n % 2 != 0 {
        return Err(Odd(n));
      }
      return Ok(n / 2);
    }

    fn main() {
      done1: {
        let _error1: Error;
        try1: {
          let _value1 = length("ab");
          let _half2 = half(3);
          if _half2 is Err {
            _error1 = _half2.error;
            break try1;
          }
          print(_value1 + _half2.value);
          break done1;
        }
        // Only Odd can get here.
        let n = _error1.Odd.n;
        print(n, " is odd");
      }
    }

    `
  check_report(source, Report {
    program,
    errors: ["half: Odd", "main: none"],
    run: Transcript { printed: ["3 is odd"] },
  })
}

test "results in a call's arguments get their functions' names, and each function counts from 1"
    with scenarios {
  source = `
    error Missing(field: Text);

    fn lookup(field: Text) -> Text {
      if field == "name" { return "Ada"; }
      throw Missing(field);
    }

    fn fit(text: Text) -> Text {
      if length(text) > 12 { throw Missing("room"); }
      return text;
    }

    fn page_count(field: Text) -> Int { return length(lookup(field)); }

    fn main() {
      print(fit(lookup("name")), ", ", lookup("name"), ", p. ", page_count("name"));
    }

    `
  expected = `
    error Missing(field: Text);

    fn lookup(field: Text) -> Result<Text> {
      if field == "name" {
        return Ok("Ada");
      }
      return Err(Missing(field));
    }

    fn fit(text: Text) -> Result<Text> {
      if length(text) > 12 {
        return Err(Missing("room"));
      }
      return Ok(text);
    }

    fn page_count(field: Text) -> Result<Int> {
      let _lookup1 = lookup(field);
      if _lookup1 is Err {
        return Err(_lookup1.error);
      }
      return Ok(length(_lookup1.value));
    }

    fn main() -> Result<Unit> {
      let _lookup1 = lookup("name");
      if _lookup1 is Err {
        return Err(_lookup1.error);
      }
      let _fit2 = fit(_lookup1.value);
      if _fit2 is Err {
        return Err(_fit2.error);
      }
      let _lookup3 = lookup("name");
      if _lookup3 is Err {
        return Err(_lookup3.error);
      }
      let _page_count4 = page_count("name");
      if _page_count4 is Err {
        return Err(_page_count4.error);
      }
      print(_fit2.value, ", ", _lookup3.value, ", p. ", _page_count4.value);
      return Ok();
    }

    `
  check_program(source, expected)
}

test "a result in a condition, or of a call that stands alone, is named after its function"
    with scenarios {
  source = `
    error Jam;

    fn hasMore(page: Int) -> Bool {
      if page > 9 { throw Jam; }
      return page < 3;
    }

    fn feed(page: Int) {
      if page == 7 { throw Jam; }
    }

    fn main() {
      let page = 0;
      while hasMore(page) {
        feed(page);
        if page > 0 and hasMore(page + 1) { print("continued"); }
        page = page + 1;
      }
    }

    `
  expected = `
    error Jam;

    fn hasMore(page: Int) -> Result<Bool> {
      if page > 9 {
        return Err(Jam);
      }
      return Ok(page < 3);
    }

    fn feed(page: Int) -> Result<Unit> {
      if page == 7 {
        return Err(Jam);
      }
      return Ok();
    }

    fn main() -> Result<Unit> {
      let page = 0;
      while true {
        let _hasMore1 = hasMore(page);
        if _hasMore1 is Err {
          return Err(_hasMore1.error);
        }
        if not _hasMore1.value {
          break;
        }
        let _feed2 = feed(page);
        if _feed2 is Err {
          return Err(_feed2.error);
        }
        let _value3 = page > 0;
        if _value3 {
          let _hasMore4 = hasMore(page + 1);
          if _hasMore4 is Err {
            return Err(_hasMore4.error);
          }
          _value3 = _hasMore4.value;
        }
        if _value3 {
          print("continued");
        }
        page = page + 1;
      }
      return Ok();
    }

    `
  check_program(source, expected)
}

test "a result in a handler or a cleanup is named after its function" with scenarios {
  source = `
    error Missing(field: Text);

    fn lookup(field: Text) -> Text {
      if field == "name" { return "Ada"; }
      throw Missing(field);
    }

    fn close_row() { print("</tr>", lookup("name")); }

    fn row(field: Text) -> Text {
      try {
        return lookup(field);
      } catch Missing {
        return lookup("name");
      } finally {
        close_row();
      }
    }

    fn main() { print(row("city")); }

    `
  expected = `
    error Missing(field: Text);

    fn lookup(field: Text) -> Result<Text> {
      if field == "name" {
        return Ok("Ada");
      }
      return Err(Missing(field));
    }

    fn close_row() -> Result<Unit> {
      let _lookup1 = lookup("name");
      if _lookup1 is Err {
        return Err(_lookup1.error);
      }
      print("</tr>", _lookup1.value);
      return Ok();
    }

    fn row(field: Text) -> Result<Text> {
      let _error1: Error;
      let _answer1 = "";
      let _returned1 = false;
      try1: {
        done2: {
          let _error2: Error;
          try2: {
            let _lookup1 = lookup(field);
            if _lookup1 is Err {
              _error2 = _lookup1.error;
              break try2;
            }
            _answer1 = _lookup1.value;
            _returned1 = true;
            break try1;
          }
          // Only Missing can get here.
          let _lookup2 = lookup("name");
          if _lookup2 is Err {
            _error1 = _lookup2.error;
            break try1;
          }
          _answer1 = _lookup2.value;
          _returned1 = true;
          break try1;
        }
      }
      {
        let _close_row3 = close_row();
        if _close_row3 is Err {
          return Err(_close_row3.error);
        }
      }
      if _returned1 {
        return Ok(_answer1);
      }
      return Err(_error1);
    }

    fn main() -> Result<Unit> {
      let _row1 = row("city");
      if _row1 is Err {
        return Err(_row1.error);
      }
      print(_row1.value);
      return Ok();
    }

    `
  check_program(source, expected)
}

test "the result of a recursive call is named after its function" with scenarios {
  source = `
    error Negative;

    fn total(n: Int) -> Int {
      if n < 0 { throw Negative; }
      if n == 0 { return 0; }
      return n + total(n - 1);
    }

    fn main() { print(total(3)); print(total(-1)); }

    `
  program = `
    error Negative;

    fn total(n: Int) -> Result<Int> {
      if n < 0 {
        return Err(Negative);
      }
      if n == 0 {
        return Ok(0);
      }
      let _total1 = total(n - 1);
      if _total1 is Err {
        return Err(_total1.error);
      }
      return Ok(n + _total1.value);
    }

    fn main() -> Result<Unit> {
      let _total1 = total(3);
      if _total1 is Err {
        return Err(_total1.error);
      }
      print(_total1.value);
      let _total2 = total(-1);
      if _total2 is Err {
        return Err(_total2.error);
      }
      print(_total2.value);
      return Ok();
    }

    `
  check_report(source, Report {
    program,
    errors: ["total: Negative", "main: Negative"],
    run: Transcript { printed: ["6"], ending: "failed with Negative" },
  })
}

test "a call that's returned needs no variable, and comments and texts aren't renamed"
    with scenarios {
  source = `
    error Missing(field: Text);

    fn lookup(field: Text) -> Text {
      if field == "name" { return "Ada"; }
      throw Missing(field);
    }

    // This stores no _result1.
    fn name() -> Text { return lookup("name"); }

    fn main() {
      // This was _result1.
      print("_result1 is ", name());
    }

    `
  expected = `
    error Missing(field: Text);

    fn lookup(field: Text) -> Result<Text> {
      if field == "name" {
        return Ok("Ada");
      }
      return Err(Missing(field));
    }

    // This stores no _result1.
    fn name() -> Result<Text> {
      return lookup("name");
    }

    fn main() -> Result<Unit> {
      // This was _result1.
      let _name1 = name();
      if _name1 is Err {
        return Err(_name1.error);
      }
      print("_result1 is ", _name1.value);
      return Ok();
    }

    `
  check_program(source, expected)
}

test "a name that's taken gets underscores before its number, and just its usual spelling is noted" {
  var namer = Namer(Set())
  expect namer.result_of("f1", 1) == "_f11"
  expect namer.result_of("f_1", 1) == "_f_11"
  expect namer.clashes.is_empty()
  expect namer.result_of("f", 11) == "_f__11"
  expect namer.clashes.keys() == ["_f11"]
}

test "only a stored result keeps away from a name that's to be avoided" {
  var namer = Namer(Set.of<Text>(["_answer1"]))
  expect namer.result_of("answer", 1) == "_answer_1"
  expect namer.result_of("answer", 2) == "_answer2"
  expect namer.variable("answer", 1) == "_answer1"
  expect namer.clashes.is_empty()
}

// Converts this as main's body, and lists the variables. Each of the functions can fail.
fn variables(functions: Str, body: Str) -> Text {
  declarations = functions.words()
    .map(name => "fn {name}(n: Int) -> Int \{ if n < 0 \{ throw A; } return n + 1; }")
  source = "error A; {declarations.join(" ")} fn main() \{ {body} }"
  converter.checked(script.load(source)).converted.text
    .lines()
    .filter_map(line => line.trim().strip_prefix("let ")?.words().first()?.trim_suffix(":"))
    .join(" ")
}

test "a result's name has nothing added if no other variable would have it" {
  expect variables(
    "step step2 answer value result f_",
    "step(1); step2(1); answer(1); print(1 + 1, value(1)); result(1); f_(1);",
  ) == "_step1 _step22 _answer3 _value4 _value5 _result6 _f_7"
  expect variables("answer", "try \{ answer(1); } finally \{}") == "_error1 _finished1 _answer1"
}

test "two results that would have the same name both get an underscore" {
  nine = "g(0);".repeat(9)
  between = "_g2 _g3 _g4 _g5 _g6 _g7 _g8 _g9 _g10"
  expect variables("f f1 g", "f1(1); {nine} f(2); f(3);") == "_f1_1 {between} _f_11 _f12"
}

test "a result gives way to a later `_value` or `_error`" {
  expect variables("value1 g", "value1(1); {"g(0);".repeat(9)} print(1 + 1, g(2));")
    == "_value1_1 _g2 _g3 _g4 _g5 _g6 _g7 _g8 _g9 _g10 _value11 _g12"
  expect variables("error1", "error1(1); {`try { throw A; } catch {}`.repeat(11)}")
    == "_error1_1 {List.filled_by(11, index => "_error{index + 1}").join(" ")}"
}

test "a result gives way to a cleanup's variable, before, inside or after its `try`" {
  word: Text = each("answer", "returned", "broke", "continued", "finished")
  call = "print({word}(n));"
  (before, inside, cleanup, after): (Text, Text, Text, Text) =
    each((call, "", "", ""), ("", call, "", ""), ("", "", call, ""), ("", "", "", call))
  source = "error A; fn {word}(n: Int) -> Int \{ if n == 5 \{ throw A; } return n * 10; } "
    + "fn f(n: Int) -> Int \{ while true \{ n = n + 1; {before} try \{ {inside} "
    + `if n == 1 { continue; } if n == 3 { return n; } if n == 4 { break; } if n == 7 { throw A; } `
    + "} finally \{ {cleanup} } {after} } return 0; } fn main() \{ print(f(0), f(3), f(4)); }"
  text = converter.checked(script.load(source)).converted.text
  expect text.contains("let _{word}_1 = {word}(n);") and text.contains("print(_{word}_1.value);")
  for own in "answer returned broke continued finished".words() {
    expect text.count("let _{own}1 = ") == 1
  }
}

test "the result of `answer()` gives way to the value that waits for a cleanup" with scenarios {
  source = `
    error A;
    fn answer() -> Int { throw A; }
    fn f() -> Int { try { return answer(); } finally { print("end"); } }
    fn main() {}

    `
  expected = `
    error A;
    fn answer() -> Result<Int> {
      return Err(A);
    }
    fn f() -> Result<Int> {
      let _error1: Error;
      let _answer1 = 0;
      let _returned1 = false;
      try1: {
        let _answer_1 = answer();
        if _answer_1 is Err {
          _error1 = _answer_1.error;
          break try1;
        }
        _answer1 = _answer_1.value;
        _returned1 = true;
        break try1;
      }
      {
        print("end");
      }
      if _returned1 {
        return Ok(_answer1);
      }
      return Err(_error1);
    }
    fn main() {}

    `
  check_program(source, expected)
}

test "a result can get an underscore because of a clash between two other variables" {
  handled = `try { g(0); } catch {}`.repeat(9)
  body = "error1(0); {handled} " + `try { throw A; } catch {} try { error_(0); } catch {}`
  names = variables("g error1 error_", body)
  expect names.ends_with(" _error11 _error__11") and not names.contains("_error_11")
}

const awkward_names: List<Text> = "f f1 f2 f11 f_ f_1 f1_ value value1 error1 answer returned returned1 broke continued finished".words()
  .map(name => name)

// No number can turn one of these into another, or into a word of the conversion's.
const safe_names: List<Text> = ["qa", "qb", "qc", "qd", "qe", "qf"]

// Converts a random script whose functions have these names, and returns its tokens.
fn tokens_with(seed: u64, names: [Text]) -> List<Text> {
  var source = random_scripts.from_seed(seed)
  for index in 0..safe_names.size { source = source.replace("f{index}(", "#{index}(") }
  for index in 0..safe_names.size { source = source.replace("#{index}(", "{names[index]}(") }
  lexer.tokenize(converter.checked(script.load(source)).converted.text).tokens
    .map(token => token.text)
}

// Compares one function's tokens under both sets of names. Returns how many results gave way.
fn compare_function(safe: [Text], awkward: [Text], names: [Text]) -> Int {
  positions = List.filled_by(safe.size, at => at)
  declarations = positions.filter(at => safe[at].starts_with("_") and safe[at - 1] == "let")
  expect Set.of(declarations.map(at => awkward[at])).size == declarations.size

  // `usual` has each word's new spelling, if there's no clash. Only a result is tested for `Err`.
  var usual = Map<Text, Text>(), results = Map<Text, (Text, Text)>()
  for index, name in safe_names { usual[name] = names[index] }
  tested = positions.filter(at => safe[at..].starts_with(["is", "Err"])).map(at => safe[at - 1])
  for at in declarations.filter(at => tested.has(safe[at])) {
    (name, callee) = (safe[at], safe[at + 2])
    number = name.strip_prefix("_{callee}") else ""
    expect number.parse_digits(10) is not none
    results[name] = ("_{usual[callee]}", number)
    usual[name] = "_{usual[callee]}{number}"
  }

  made_up: List<Text> = declarations.map(at => usual.get(safe[at]) else safe[at])
  var changed = Map<Text, Text>()
  for at, token in safe {
    wanted: Text = usual.get(token) else token
    if results.get(token) is some((stem, number)) and made_up.count(name => name == wanted) > 1 {
      gap = awkward[at].strip_prefix(stem)?.strip_suffix(number) else ""
      expect not gap.is_empty() and gap == "_".repeat(gap.size)
      expect changed.get_or_insert(token, awkward[at]) == awkward[at]
    } else {
      expect awkward[at] == wanted
    }
  }

  changed.size
}

test "renaming a script's functions renames their results, and changes nothing else" {
  set_time_limit(120s)
  var gave_way = 0
  for seed in 0..100 {
    var names = copy awkward_names, rng = random.new(u64(seed))
    rng.shuffle(edit names)
    safe = tokens_with(u64(seed), safe_names)
    awkward = tokens_with(u64(seed), names)
    expect awkward.size == safe.size

    var start = 0
    for end in 1..=safe.size {
      if end < safe.size and safe[end] != "fn" { continue }
      gave_way += compare_function(safe[start..end], awkward[start..end], names)
      start = end
    }
  }

  expect gave_way > 20
}
