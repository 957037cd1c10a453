import scan
import ./syntax { max_nesting }

// Something that's wrong with a script. `at` is a byte offset into its text.
pub data Mistake { at: Size, message: Text }

pub fn too_deep(at: Size) -> Mistake {
  Mistake { at, message: "this nests more than {max_nesting} levels deep" }
}

pub fn Mistake.is_too_deep(self) -> Bool { self == too_deep(@at) }

// Returns "LINE:COLUMN: message".
pub fn Mistake.describe(self, source: Str) -> Text {
  position = scan.position(source, @at)
  "{position.line}:{position.column}: {@message}"
}
