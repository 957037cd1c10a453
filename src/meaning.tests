// The proofs say nothing about a run that's `:invalid`, so these tests see that real ones aren't.
import ./converter
import ./random_scripts
import ./script { Script }

fn check_validity(loaded: Script, max_steps: u8) -> Bool {
  tested claim run(loaded.program, loaded.dialect, max_steps).answer is not :failed(:invalid)

  loaded.program.functions.has("main")
}

test "random scripts' runs are valid, before and after conversion" {
  set_time_limit(120s)
  set_max_claim_steps(2_000_000_000)
  for seed in 0..20 {
    original = script.load(random_scripts.from_seed(u64(seed)))
    expect check_validity(original, 60)
    expect check_validity(converter.convert(original), 60)
  }
}
