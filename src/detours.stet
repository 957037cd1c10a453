// The variables and labels by which new code gets to a `try`'s handlers, or through its cleanup.
import ./flow { Exits }
import ./meaning { is_made_up }
import ./syntax { Expression }

// How new code hands an error to the handlers of a `try`: it sets the variable and leaves the
// label.
pub data Catcher { variable: Text, label: Text }

// How new code takes an exit through a cleanup: it notes the exit in these variables, and leaves
// the catcher's label. `value` holds what's returned. The rest are flags, and an error sets none of
// them. A variable is none if it isn't needed.
pub data Detour {
  catcher: Catcher,
  value: Text?,
  returned: Text?,
  broke: Text?,
  continued: Text?,
  finished: Text?,
}

// The exits that go on after a cleanup, in the order that they're tested for.
pub type Way = returned | broke | continued | failed

pub fn Way.is_among(self, exits: Exits) -> Bool {
  match self {
    :returned => exits.jumps.has(:returned)
    :broke => exits.jumps.has(:broke)
    :continued => exits.jumps.has(:continued)
    :failed => not exits.errors.is_empty()
  }
}

// Returns the condition that tells this exit from the later ones, and from the body's end.
pub fn Detour.test(self, way: Way) -> Expression? {
  match way {
    :returned => :variable(try @returned)
    :broke => :variable(try @broke)
    :continued => :variable(try @continued)
    :failed => :unary(:invert, :variable(try @finished))
  }
}

pub fn Detour.answer(self) -> Expression? { :variable(try @value) }

// Its variables are made up, and no two of them have the same name.
pub spec fn Detour.has_own_names(self) -> Bool {
  opaque
  is_made_up(@catcher.variable)
    and is_apart(@value, [@catcher.variable])
    and is_apart(@returned, [@catcher.variable, @value])
    and is_apart(@broke, [@catcher.variable, @value, @returned])
    and is_apart(@continued, [@catcher.variable, @value, @returned, @broke])
    and is_apart(@finished, [@catcher.variable, @value, @returned, @broke, @continued])
}

spec fn is_apart(variable: Text?, earlier: [Text?]) -> Bool {
  if variable is some(name) { is_made_up(name) and not earlier.has(variable) }
}

pub spec fn Detour.owns(self, name: Text) -> Bool {
  @catcher.variable == name
    or @value == name
    or @returned == name
    or @broke == name
    or @continued == name
    or @finished == name
}

// One of the exits only goes without a test if no later one is possible, and nor is the body's end.
pub spec fn Detour.tells_apart(self, exits: Exits) -> Bool {
  opaque
  every way: Way {
    if way.is_among(exits) and @test(way) is none {
      not exits.can_finish() and every other: Way {
        if other.is_among(exits) { Int(other) <= Int(way) }
      }
    }
  }
}
