// Checks the names of stored results in scripts whose functions are named so as to cause clashes.
import random
import ./converter
import ./lexer
import ./random_scripts
import ./script

// Converts this as main's body, and lists the variables. Each of the functions can fail.
fn variables(functions: Str, body: Str) -> Text {
  declarations = functions.words()
    .map(name => "fn {name}(n: Int) -> Int \{ if n < 0 \{ throw A; } return n + 1; }")
  source = "error A; {declarations.join(" ")} fn main() \{ {body} }"
  converter.checked(script.load(source)).converted.text
    .lines()
    .filter_map(line => line.trim().strip_prefix("let ")?.words().first()?.trim_suffix(":"))
    .join(" ")
}

test "a result's name has nothing added if no other variable would have it" {
  expect variables(
    "step step2 answer value result f_",
    "step(1); step2(1); answer(1); print(1 + 1, value(1)); result(1); f_(1);",
  ) == "_step1 _step22 _answer3 _value4 _value5 _result6 _f_7"
  expect variables("answer", "try \{ answer(1); } finally \{}") == "_error1 _finished1 _answer1"
}

test "two results that would have the same name both get an underscore" {
  nine = "g(0);".repeat(9)
  between = "_g2 _g3 _g4 _g5 _g6 _g7 _g8 _g9 _g10"
  expect variables("f f1 g", "f1(1); {nine} f(2); f(3);") == "_f1_1 {between} _f_11 _f12"
}

test "a result gives way to a later `_value` or `_error`" {
  expect variables("value1 g", "value1(1); {"g(0);".repeat(9)} print(1 + 1, g(2));")
    == "_value1_1 _g2 _g3 _g4 _g5 _g6 _g7 _g8 _g9 _g10 _value11 _g12"
  expect variables("error1", "error1(1); {`try { throw A; } catch {}`.repeat(11)}")
    == "_error1_1 {List.filled_by(11, index => "_error{index + 1}").join(" ")}"
}

test "a result gives way to a cleanup's variable, before, inside or after its `try`" {
  word: Text = each("answer", "returned", "broke", "continued", "finished")
  call = "print({word}(n));"
  (before, inside, cleanup, after): (Text, Text, Text, Text) =
    each((call, "", "", ""), ("", call, "", ""), ("", "", call, ""), ("", "", "", call))
  source = "error A; fn {word}(n: Int) -> Int \{ if n == 5 \{ throw A; } return n * 10; } "
    + "fn f(n: Int) -> Int \{ while true \{ n = n + 1; {before} try \{ {inside} "
    + `if n == 1 { continue; } if n == 3 { return n; } if n == 4 { break; } if n == 7 { throw A; } `
    + "} finally \{ {cleanup} } {after} } return 0; } fn main() \{ print(f(0), f(3), f(4)); }"
  text = converter.checked(script.load(source)).converted.text
  expect text.contains("let _{word}_1 = {word}(n);") and text.contains("print(_{word}_1.value);")
  for own in "answer returned broke continued finished".words() {
    expect text.count("let _{own}1 = ") == 1
  }
}

const awkward_names: List<Text> = "f f1 f2 f11 f_ f_1 f1_ value value1 error1 answer returned returned1 broke continued finished".words()
  .map(name => name)

// No number can turn one of these into another, or into a word of the conversion's.
const safe_names: List<Text> = ["qa", "qb", "qc", "qd", "qe", "qf"]

// Converts a random script whose functions have these names, and returns its tokens.
fn tokens_with(seed: u64, names: [Text]) -> List<Text> {
  var source = random_scripts.from_seed(seed)
  for index in 0..safe_names.size { source = source.replace("f{index}(", "#{index}(") }
  for index in 0..safe_names.size { source = source.replace("#{index}(", "{names[index]}(") }
  lexer.tokenize(converter.checked(script.load(source)).converted.text).tokens
    .map(token => token.text)
}

// Compares one function's tokens under both sets of names. Returns how many results gave way.
fn compare_function(safe: [Text], awkward: [Text], names: [Text]) -> Int {
  positions = List.filled_by(safe.size, at => at)
  declarations = positions.filter(at => safe[at].starts_with("_") and safe[at - 1] == "let")
  expect Set.of(declarations.map(at => awkward[at])).size == declarations.size

  // `usual` has each word's new spelling, if there's no clash. Only a result is tested for `Err`.
  var usual = Map<Text, Text>(), results = Map<Text, (Text, Text)>()
  for index, name in safe_names { usual[name] = names[index] }
  tested = positions.filter(at => safe[at..].starts_with(["is", "Err"])).map(at => safe[at - 1])
  for at in declarations.filter(at => tested.has(safe[at])) {
    (name, callee) = (safe[at], safe[at + 2])
    number = name.strip_prefix("_{callee}") else ""
    expect number.parse_digits(10) is not none
    results[name] = ("_{usual[callee]}", number)
    usual[name] = "_{usual[callee]}{number}"
  }

  made_up: List<Text> = declarations.map(at => usual.get(safe[at]) else safe[at])
  var changed = Map<Text, Text>()
  for at, token in safe {
    wanted: Text = usual.get(token) else token
    if results.get(token) is some((stem, number)) and made_up.count(name => name == wanted) > 1 {
      gap = awkward[at].strip_prefix(stem)?.strip_suffix(number) else ""
      expect not gap.is_empty() and gap == "_".repeat(gap.size)
      expect changed.get_or_insert(token, awkward[at]) == awkward[at]
    } else {
      expect awkward[at] == wanted
    }
  }

  changed.size
}

test "renaming a script's functions renames their results, and changes nothing else" {
  set_time_limit(120s)
  var gave_way = 0
  for seed in 0..100 {
    var names = copy awkward_names, rng = random.new(u64(seed))
    rng.shuffle(edit names)
    safe = tokens_with(u64(seed), safe_names)
    awkward = tokens_with(u64(seed), names)
    expect awkward.size == safe.size

    var start = 0
    for end in 1..=safe.size {
      if end < safe.size and safe[end] != "fn" { continue }
      gave_way += compare_function(safe[start..end], awkward[start..end], names)
      start = end
    }
  }

  expect gave_way > 20
}
