// Chooses which function the inference looks at next. Any order gives the same errors, but a poor
// one looks at a function again for each step that an error takes around a cycle of calls.
//
// Callees come first, and each cycle settles before its callers are looked at. That takes rounds. A
// round goes through the cycle's groups, which are functions whose errors can pass to each other,
// and then through the whole cycle. A function that's due takes its turn in the next sweep to
// reach it.
import graph { Components, Graph }

// A round makes the first four sweeps of one group before it goes on to the next group. The first
// two are enough, unless handlers stop some errors on the way.
type Sweep =
  | gather             // brings all of the group's errors to one function, its root
  | hand_out           // takes them from there to the others
  | gather_backward    // is `gather` in reverse order
  | hand_out_backward  // is `hand_out` in reverse order
  | whole_cycle        // is for errors that don't pass on, but bring a handler to life

// Turns are taken in the order of these fields. `group` only counts in the sweeps of groups, and
// `sweep` is a position in `Sweep.all`. A function is a node of the graph of calls.
pub data Turn {
  cycle: u32,
  round: Int,
  is_after_groups: Bool,
  group: u32,
  sweep: u8,
  place: u32,
  function: u32,
}

Turn is Ordered

// A function that calls many others costs much to look at, and is due whenever one of them gains an
// error. So for each of this many callees, it sits out a round between those that it's in.
const callees_per_round = 16

// `cycles`, `groups` and `is_due` have an item for each function. So does each sweep's list in
// `places`, which says when that sweep gets to the function.
pub type Agenda {
  calls: Graph,
  callers: Graph,
  cycles: List<u32>,
  groups: List<u32>,
  places: List<List<u32>>,
  is_due: List<Bool>,
  turns: Heap<Turn> = Heap(),
}

// `passing` has the calls that errors can pass through. At first, every function is due.
pub fn Agenda.new(calls: Graph, passing: Graph) -> Agenda {
  count = calls.node_count
  cycles = calls.strongly_connected_components()
  groups = passing.strongly_connected_components()

  // In `groups.order`, each member but the root has a caller that comes later.
  from_roots = order_from_roots(passing, groups)
  places = Sweep.all.map(sweep => match sweep {
    :gather => places_in(groups.order)
    :hand_out => places_in(from_roots)
    :gather_backward => places_in(groups.order.reversed())
    :hand_out_backward => places_in(from_roots.reversed())
    :whole_cycle => places_in(cycles.order)
  })

  var agenda = Agenda {
    calls,
    callers: calls.reversed(),
    cycles: cycles.labels,
    groups: groups.labels,
    places,
    is_due: List.filled(count, false),
  }

  for function in 0..count {
    agenda.add(agenda.turn(u32(function), round: 0, sweep: :gather))
  }

  agenda
}

// Returns an order in which each member of a group, but its root, has a callee that comes earlier.
fn order_from_roots(passing: Graph, groups: Components) -> List<u32> {
  require groups.labels.size == passing.node_count

  roots = List.filled_by(passing.node_count, function => Int(groups.root_of(function)))
  within = passing.filter_edges((from, edge) => groups.labels[from] == groups.labels[edge.target])
  within.reversed().reachable(roots)
}

// Returns each function's position in an order that has them all.
fn places_in(order: [u32]) -> List<u32> {
  var places = List.filled(order.size, u32(0))
  for place, function in order { places[function] = u32(place) }
  places
}

fn Agenda.turn(self, function: u32, round: Int, sweep: Sweep) -> Turn {
  is_after_groups = sweep is :whole_cycle
  Turn {
    cycle: @cycles[function],
    round,
    is_after_groups,
    group: if is_after_groups { 0 } else { @groups[function] },
    sweep: u8(Int(sweep)),
    place: @places[Int(sweep)][function],
    function,
  }
}

fn Agenda.add(edit self, turn: Turn) {
  @is_due[turn.function] = true
  @turns.push(turn, (a, b) => a < b)
}

pub spec fn Agenda.due_count(self) -> Int { @turns.size }

// Returns none once no function is due.
pub fn Agenda.next(edit self) -> Turn? {
  turn = try @turns.pop((a, b) => a < b)
  @is_due[turn.function] = false
  turn
}

// Makes a function's callers due, since it gained an error in this turn.
pub fn Agenda.add_callers(edit self, now: Turn) {
  for caller in copy @callers.successors(now.function) {
    if not @is_due[caller] { @add(@next_turn(caller, now)) }
  }
}

// Returns the function's first turn after this one, in a round that it doesn't sit out.
fn Agenda.next_turn(self, function: u32, now: Turn) -> Turn {
  period = 1 + @calls.successors(function).size / callees_per_round
  round = now.round.round_up(period)
  for sweep in Sweep.all {
    turn = @turn(function, round, sweep)
    if turn > now { return turn }
  }

  @turn(function, round + period, :gather)
}
