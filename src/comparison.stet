// Decides whether the two versions of a script did the same thing.
import ./interpreter { Run }

pub type Verdict =
  | same
  | same_until_limit  // They agree, but a limit stopped both before the script's end.
  | different
  | unknown  // A run was abandoned, and they hadn't differed up to then.

pub fn compare(first: Run, second: Run) -> Verdict {
  // They're only called the same if they printed the same things in order, and ended alike.
  claim (result is :same | :same_until_limit)
    == (first.output == second.output
      and first.ending == second.ending
      and first.ending is not :out_of_stack)

  // Runs that agree are only called incomplete if one of the four limits stopped them.
  claim (result is :same_until_limit)
    == (first == second
      and first.ending
        is :stopped(:out_of_steps | :too_many_calls | :text_too_long | :output_too_long))

  // A difference is only excused if a run was abandoned, and all that it printed was right.
  claim (result is :unknown)
    == ((first.ending is :out_of_stack
        and first.output.prints().is_prefix_of(second.output.prints()))
      or (second.ending is :out_of_stack
        and second.output.prints().is_prefix_of(first.output.prints())))

  if was_cut_short(first, second) or was_cut_short(second, first) { return :unknown }
  if first.output != second.output or first.ending != second.ending { return :different }
  if first.ending is :stopped(fault) and fault.is_limit { :same_until_limit } else { :same }
}

fn was_cut_short(run: Run, other: Run) -> Bool {
  run.ending is :out_of_stack and other.output.starts_with(run.output)
}
