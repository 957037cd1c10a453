// Decides whether the two versions of a script did the same thing.
import ./interpreter { Run }

// `:unknown` means that a run was abandoned, and that they hadn't differed up to then.
pub type Verdict = same | different | unknown

pub fn compare(first: Run, second: Run) -> Verdict {
  // They're only called the same if they printed the same things in order, and ended alike.
  claim (result is :same)
    == (first.output == second.output
      and first.ending == second.ending
      and first.ending is not :out_of_stack)

  if was_cut_short(first, second) or was_cut_short(second, first) { return :unknown }
  if first.output == second.output and first.ending == second.ending { :same } else { :different }
}

fn was_cut_short(run: Run, other: Run) -> Bool {
  run.ending is :out_of_stack and other.output.first_items(run.output.size) == run.output
}
