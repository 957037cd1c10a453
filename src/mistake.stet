// Something that's wrong with a script. `at` is a byte offset into its text.
pub data Mistake { at: Size, message: Text }
