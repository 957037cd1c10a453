// Decides whether the two versions of a script did the same thing.
import ./interpreter { Run }

// `:unknown` means that a run was abandoned, and that they hadn't differed up to then.
pub type Verdict = same | different | unknown

pub fn compare(first: Run, second: Run) -> Verdict {
  // They're only called the same if they printed the same things in order, and ended alike.
  claim (result is :same)
    == (first.output == second.output
      and first.ending == second.ending
      and first.ending is not :out_of_stack)

  // A difference is only excused if a run was abandoned, and all that it printed was right.
  claim (result is :unknown)
    == ((first.ending is :out_of_stack and first.output.is_prefix_of(second.output))
      or (second.ending is :out_of_stack and second.output.is_prefix_of(first.output)))

  if was_cut_short(first, second) or was_cut_short(second, first) { return :unknown }
  if first.output == second.output and first.ending == second.ending { :same } else { :different }
}

fn was_cut_short(run: Run, other: Run) -> Bool {
  run.ending is :out_of_stack and other.output.first_items(run.output.size) == run.output
}
