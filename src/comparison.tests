import ./interpreter { Ending }
import ./values { Error }
import ./output

fn verdict(first: Str, first_ending: Ending, second: Str, second_ending: Ending) -> Verdict {
  compare(run_of(first, first_ending), run_of(second, second_ending))
}

fn run_of(words: Str, ending: Ending) -> Run {
  Run { output: output.of(words.words().map(word => word)), ending }
}

fn failed_with(number: Int) -> Ending { :uncaught(Error { kind: "A", fields: [:int(number)] }) }

test verdict {
  "a b", :finished, "a b", :finished       => :same
  "a b", :finished, "b a", :finished       => :different
  "a", failed_with(1), "a", failed_with(1) => :same
  "a", failed_with(1), "a", failed_with(2) => :different
  "a b", :finished, "a", :out_of_stack     => :unknown
  "a", :out_of_stack, "a", :out_of_stack   => :unknown
  "a", :finished, "a b", :out_of_stack     => :different
  "a", :out_of_stack, "b", :out_of_stack   => :different
}

test "a limit excuses no difference, and doesn't hide that a run was abandoned" {
  limit = Ending.stopped(:out_of_steps)
  expect verdict("a", limit, "a", limit) == :same_until_limit
  expect verdict("a", limit, "a b", limit) == :different
  expect verdict("a", limit, "a", :finished) == :different
  expect verdict("a", limit, "a", :stopped(:too_many_calls)) == :different
  expect verdict("a", limit, "a", :out_of_stack) == :unknown
}
