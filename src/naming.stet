// Makes up the variables of one converted function. A word and a number don't always make a new
// name: `f1` and 1 spell the same as `f` and 11, and a script's function may be called `answer`.

// `clashes` has the names that were wanted more than once. No stored result gets one of `avoided`.
pub type Namer {
  avoided: Set<Text>,
  pub readonly taken: Set<Text> = Set(),
  pub readonly clashes: Set<Text> = Set(),
}

pub fn Namer.new(take avoided: Set<Text>) -> Namer { Namer { avoided } }

// Returns a name that's new. If the usual one is taken, underscores go before the number.
pub fn Namer.variable(edit self, word: Str, number: Size) -> Text {
  var stem = "_{word}"
  loop {
    name = "{stem}{number}"
    if @taken.add(name) { return name }
    _ = @clashes.add("_{word}{number}")
    stem.add("_")
  }
}

pub fn Namer.variable_if(edit self, is_needed: Bool, word: Str, number: Size) -> Text? {
  if is_needed { @variable(word, number) } else { none }
}

// Names the variable that stores the result of a call of this function.
pub fn Namer.result_of(edit self, function: Str, number: Size) -> Text {
  if @avoided.has("_{function}{number}") { return @variable("{function}_", number) }
  @variable(function, number)
}
