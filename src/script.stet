// Takes a script's text through every check, so that the rest of the compiler can rely on it.
import ./checker
import ./flow { Escapes }
import ./inference
import ./mistake { Mistake }
import ./parser
import ./possible
import ./syntax { Dialect, Program }

pub type Script {
  pub readonly text: Text,
  pub readonly dialect: Dialect,
  pub readonly program: Program,
  pub readonly escapes: Escapes,
}
  claim @program.is_keyed_by_name()
  claim inference.is_complete(@program, @escapes)
  claim inference.is_minimal(@program, @escapes)

pub fn load(text: Str, dialect: Dialect = :original) -> Script {
  claim if succeeds { result.text == text and result.dialect == dialect }

  program = parser.parse(text, dialect)
  checker.check(program)
  escapes = inference.infer(program)
  for name, function in program.functions {
    if function.returns is not :unit and flow.of_block(function.body, escapes, Set()).can_finish() {
      fail Mistake { at: function.at, message: "`{name}` can end without returning a value" }
    }
  }

  Script { text, dialect, program, escapes }
}

// Returns the kinds of error that can escape a function, sorted by name.
pub fn Script.errors_of(self, function: Text) -> List<Text> {
  claim every kind: Text {
    result.has(kind) == possible.is_listed(@escapes, function, kind)
  }

  kinds = @escapes.get(function) else return []
  kinds.keys().sorted()
}
