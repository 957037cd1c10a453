import ./interpreter
import ./output
import ./random_scripts
import ./syntax { Expression, Statement }

test "everything but the functions that involve errors stays as it was" {
  before = "// Keep.\r\nerror  A;\nfn   safe( n:Int )->Int\{ return ((n)) ; // é\n print(1); }  "
  after = " // Keep too.\nfn main( )\{quiet( );}"
  expect convert(script.load(before + `fn quiet(){try{safe(1);}catch{}}` + after)).text
    == before + "fn quiet() \{\r\n  \{\r\n    safe(1);\r\n  }\r\n}" + after
}

test "a call that can fail is removed if it can't be reached" {
  source = `error A; fn f() -> Int { throw A; } fn main() { return; print(f() + 1); }`
  expect convert(script.load(source)).text.ends_with("fn main() \{\n  return;\n}")
}

test "a function that would become too deep is named" {
  deep = `try {`.repeat(600) + "throw A;" + `} catch { rethrow; }`.repeat(600)
  expect convert(script.load("error A; fn f() \{ throw A; } fn main() \{ {deep} }")) fails Mistake {
    at: 29,
    message: "once it's converted, this nests more than 1000 levels deep",
  }
}

pub data Conversion { converted: Script, run: interpreter.Run }

// Converts a script, and checks its functions' types and that both versions have the same run.
pub fn checked(original: Script, max_steps: Size = 2000) -> Conversion {
  converted = convert(original)
  for name, function in original.program.functions {
    can_fail = not original.errors_of(name).is_empty()
    expect converted.program.functions[name].returns
      == if can_fail { :result(function.returns) } else { function.returns }
  }

  run = interpreter.run(original, max_steps)
  expect interpreter.run(converted, max_steps) == run
  Conversion { converted, run }
}

test "a random script does the same after conversion, wherever it's stopped" (
  seed: u64,
  steps: u8,
) {
  _ = checked(script.load(random_scripts.from_seed(seed)), max_steps: steps)
}

test "random scripts do the same after conversion, and they reach handlers and every ending" {
  set_time_limit(120s)
  var handled = 0, unnamed = 0, endings = Set<Text>()
  for seed in 0..300 {
    run = checked(script.load(random_scripts.from_seed(u64(seed)))).run
    handled += output.lines(run.output).count(line => line.starts_with("handler"))
    unnamed += output.lines(run.output).count(line => line == "unnamed fields")
    endings.add(if run.ending is :stopped(fault) { fault.name } else { run.ending.name })
  }

  expect handled > 1000
  expect unnamed > 100
  expect endings.has_all(Set.of<Text>(["finished", "uncaught", "division_by_zero", "bad_slice"]))
  expect not endings.has("out_of_stack")
}

test "random scripts give the value of a call that can fail to each built-in function" {
  lines = List
    .filled_by(30, seed => convert(script.load(random_scripts.from_seed(u64(seed)))).text)
    .join("\n")
    .lines()
    .map(line => copy line)
  for builtin in syntax.Builtin.all {
    expect lines.any(
      line => line.cut_text("{builtin.name}(").1 is some(rest) and rest.contains(".value")
    )
  }
}

// Gives a tree the form that it has when its text is read back, apart from its positions. The only
// change is that a minus sign becomes part of the number after it.
fn normalized(statements: [Statement]) -> List<Statement> {
  statements.map(statement => Statement {
    at: 0,
    action: match statement.action {
      :define(variable, value) => :define(variable, signed(value))
      :assign(variable, value) => :assign(variable, signed(value))
      :evaluate(call) => :evaluate(signed(call))
      :branch(condition, then, otherwise) =>
        :branch(signed(condition), normalized(then), normalized(otherwise))
      :repeat(condition, body) => :repeat(signed(condition), normalized(body))
      :return_value(some(value)) => :return_value(signed(value))
      :block(label, body) => :block(label, normalized(body))
      else => statement.action
    },
  })
}

fn signed(expression: Expression) -> Expression {
  match expression {
    :unary(:negate, inner) if signed(inner) is :int(number) and number >= 0 => :int(-number)
    :unary(operator, inner) => :unary(operator, signed(inner))
    :binary(operator, left, right) => :binary(operator, signed(left), signed(right))
    :call(function, arguments) => :call(function, arguments.map(each => signed(each)))
    :new_error(kind, arguments) => :new_error(kind, arguments.map(each => signed(each)))
    :ok(some(value)) => :ok(signed(value))
    :err(error) => :err(signed(error))
    else => expression
  }
}

// The proof is about the trees, and a run only covers one path through their text.
test "the new text reads back as the very program that the proof is about" (seed: u64) {
  original = script.load(random_scripts.from_seed(seed))
  converted = convert(original).program
  expect converted.kinds == original.program.kinds
  expect converted.functions.keys() == original.program.functions.keys()
  for name, function in original.program.functions {
    wanted = replacement(function, original) else function
    found = converted.functions[name]
    expect found.parameters == wanted.parameters and found.returns == wanted.returns
    expect normalized(found.body) == normalized(wanted.body)
  }
}
