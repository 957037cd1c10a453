import random

// Each function has its own error, and gets those of the functions in `passing`. Returns how often
// each was looked at, once it has checked that no error was left behind.
fn looks(calls: [List<Int>], passing: [List<Int>]) -> List<Int> {
  var agenda = Agenda(Graph.of_lists(calls), Graph.of_lists(passing))
  var errors = List.filled(calls.size, u64(0)), counts = List.filled(calls.size, 0)
  while agenda.next() is some(turn) {
    counts[turn.function] += 1
    before = errors[turn.function]
    errors[turn.function] |= u64(1) << turn.function
    for callee in passing[turn.function] { errors[turn.function] |= errors[callee] }
    if errors[turn.function] != before { agenda.add_callers(turn) }
  }

  for function, found in errors {
    sources = Graph.of_lists(passing).reachable([function])
    expect found == sources.sum(source => u64(1) << source)
  }

  counts
}

test "where a call passes on all errors or none, no function needs more than four looks" (
  seed: u64,
) {
  var rng = random.new(seed)
  count = rng.between(1, 60)
  reach = rng.between(1, count)
  calls = List.filled_by(count, function => {
    List.filled_by(rng.between(1, 4), _ => (function + rng.between(-reach, reach)).floor_mod(count))
  })

  share = each(1.0, 0.7)
  passing = calls.map(callees => callees.filter(_ => rng.chance(share)))
  expect looks(calls, passing).all(each => 1 <= each <= 4)
}
