// Chooses which function the inference looks at next. Any order gives the same errors, but a poor
// one looks at a function again for each step that an error takes around a cycle of calls.
//
// Callees come first, and each cycle settles before its callers are looked at. That takes rounds,
// in which each function has a few turns, and takes those for which it's due. A round goes through
// the cycle's groups, which are functions whose errors can pass to each other, and sweeps each one:
// - The first sweep gathers the group's errors in one function, and the second hands them out.
// - That's enough unless handlers stop some errors on the way, so both are then made backward.
// An error that doesn't pass on may still bring a handler to life, so the round ends with a sweep
// of the whole cycle.
import graph { Graph }

// Turns are taken in the order of these fields. A function is a node of the graph of calls.
pub data Turn { cycle: u32, round: Int, group: Int, sweep: Int, place: Int, function: u32 }

Turn is Ordered

// A function that calls many others costs much to look at, and is due whenever one of them gains an
// error. So for each of this many callees, it sits out a round between those that it's in.
const callees_per_round = 16

// Each list has an item for each function. `places` has its place in three of the sweeps.
pub type Agenda {
  calls: Graph,
  callers: Graph,
  cycles: List<u32>,
  groups: List<u32>,
  places: List<Places>,
  is_due: List<Bool>,
  turns: Heap<Turn> = Heap(),
}

data Places { gathering: Int = 0, handing_out: Int = 0, whole_cycle: Int = 0 }

// `passing` has the calls that errors can pass through. At first, every function is due.
pub fn Agenda.new(calls: Graph, passing: Graph) -> Agenda {
  count = calls.node_count
  cycles = calls.strongly_connected_components()
  groups = passing.strongly_connected_components()

  // A group's members are in an order in which each, but its root, has a caller that comes later.
  roots = List.filled_by(count, function => Int(groups.root_of(function)))
  within = passing.filter_edges((from, edge) => groups.labels[from] == groups.labels[edge.target])
  var places = List.filled(count, Places {})
  for place, function in groups.order { places[function].gathering = place }
  for place, function in within.reversed().reachable(roots) { places[function].handing_out = place }
  for place, function in cycles.order { places[function].whole_cycle = place }

  var agenda = Agenda {
    calls,
    callers: calls.reversed(),
    cycles: cycles.labels,
    groups: groups.labels,
    places,
    is_due: List.filled(count, false),
  }

  for function in 0..count { agenda.add(agenda.turns_in(0, u32(function))[0]) }
  agenda
}

fn Agenda.turns_in(self, round: Int, function: u32) -> [Turn; 5] {
  Places { gathering, handing_out, whole_cycle } = @places[function]
  first = Turn {
    cycle: @cycles[function],
    round,
    group: @groups[function],
    sweep: 0,
    place: gathering,
    function,
  }

  [
    first,
    Turn { ..first, sweep: 1, place: handing_out },
    Turn { ..first, sweep: 2, place: -gathering },
    Turn { ..first, sweep: 3, place: -handing_out },
    Turn { ..first, group: Int.max_value(), place: whole_cycle },
  ]
}

fn Agenda.add(edit self, turn: Turn) {
  @is_due[turn.function] = true
  @turns.push(turn, (a, b) => a < b)
}

pub spec fn Agenda.due_count(self) -> Int { @turns.size }

// Returns none once no function is due.
pub fn Agenda.next(edit self) -> Turn? {
  turn = try @turns.pop((a, b) => a < b)
  @is_due[turn.function] = false
  turn
}

// Makes a function's callers due, since it gained an error in this turn.
pub fn Agenda.add_callers(edit self, now: Turn) {
  for caller in copy @callers.successors(now.function) {
    if @is_due[caller] { continue }
    period = 1 + @calls.successors(caller).size / callees_per_round
    round = now.round.round_up(period)
    later = @turns_in(round, caller).first_where(turn => turn > now)
    @add(later else @turns_in(round + period, caller)[0])
  }
}
