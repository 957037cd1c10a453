// Makes up the variables of one converted function. A word and a number don't always make a new
// name: `f1` and 1 spell the same as `f` and 11, and a script's function may be called `answer`.

// `clashes` has the names that were wanted more than once. No stored result gets one of `avoided`.
pub type Namer {
  avoided: Set<Text>,
  taken: Set<Text> = Set(),
  pub readonly clashes: Set<Text> = Set(),
}

pub fn Namer.new(take avoided: Set<Text>) -> Namer { Namer { avoided } }

pub spec fn Namer.names(self) -> SpecSet<Text> { SpecSet.of(@taken.keys()) }

// The name is the only one that has been made up since `before`, and it wasn't in use then.
spec fn Namer.has_added(self, name: Text, before: Namer) -> Bool {
  not before.names().has(name) and every other: Text {
    @names().has(other) == (other == name or before.names().has(other))
  }
}

// The name is `_`, the whole word, any number of underscores and then the number.
pub spec fn is_named(name: [u8], word: [u8], number: Int) -> Bool {
  end = name.size - signed_decimal(number).size
  word.size < end
    and name[0] == '_'
    and name[1..word.size + 1] == word
    and (every at in word.size + 1..end { name[at] == '_' })
    and name[end..] == signed_decimal(number)
}

// Returns a name that's new. If the usual one is taken, underscores go before the number.
pub fn Namer.variable(edit self, word: Str, number: Size) -> Text {
  claim @has_added(result, old self) and is_named(result, word, number)

  var stem = "_{word}"
  loop {
    invariant identical(@taken, old @taken)
    invariant word.size < stem.size and stem[0] == '_' and stem.bytes[1..word.size + 1] == word
    invariant every at in word.size + 1..stem.size { stem[at] == '_' }

    name = "{stem}{number}"
    if @taken.add(name) { return name }
    _ = @clashes.add("_{word}{number}")
    stem.add("_")
  }
}

pub fn Namer.variable_if(edit self, is_needed: Bool, word: Str, number: Size) -> Text? {
  if is_needed { @variable(word, number) } else { none }
}

// Names the variable that stores the result of a call of this function.
pub fn Namer.result_of(edit self, function: Str, number: Size) -> Text {
  claim @has_added(result, old self) and is_named(result, function, number)

  if @avoided.has("_{function}{number}") { return @variable("{function}_", number) }
  @variable(function, number)
}
