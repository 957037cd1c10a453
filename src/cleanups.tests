// Checks the rules for cleanups on generated scripts, which print "open N" just before a `try`, and
// "close N" as its cleanup starts.
import random
import ./converter { Conversion }
import ./output
import ./random_scripts
import ./script

// Checks that no cleanup is copied, and that they start in order. Returns how many started.
fn check_cleanups(conversion: Conversion) -> Int {
  Conversion { converted, run } = conversion
  copies = converted.text.lines().filter_map(line => line.trim().strip_prefix(`print("close `))
  expect Set.of(copies).size == copies.size

  var open = List<Text>()
  for line in output.lines(run.output) {
    if line.strip_prefix("open ") is some(number) { open.push(number) }
    if line.strip_prefix("close ") is some(number) { expect open.pop() == number }
  }

  expect open.is_empty() or run.ending is :stopped(_)
  output.lines(run.output).count(line => line.starts_with("close "))
}

test "each `try` that's entered is closed once, from the inside out, and no cleanup is copied" {
  set_time_limit(120s)
  var started = 0
  for seed in 0..100 {
    started += check_cleanups(converter.checked(script.load(random_scripts.from_seed(u64(seed)))))
  }

  expect started > 500
}

// Writes little but exits, so that every mix of them meets a cleanup, and much code is dead.
type ExitWriter { rng: random.Rng, count: Int = 0 }

// `jumps` has those that are allowed here.
fn ExitWriter.block(edit self, jumps: List<Text>, depth: Int) -> Text {
  var text = ""
  for _ in 0..@rng.between(1, 2) { text.add(@statement(jumps, depth)) }
  text
}

fn ExitWriter.statement(edit self, jumps: List<Text>, depth: Int) -> Text {
  if depth == 0 or @rng.chance(0.3) {
    choices = jumps + jumps + ["n = n + 1;", "odd(n);", "throw B;", `while true {}`]
    choice = choices[@rng.below(choices.size)]
    return if @rng.chance(0.3) { choice } else { "if n % 4 == {@rng.below(4)} \{ {choice} }" }
  }

  if @rng.chance(0.3) {
    return "while true \{ n = n + 1; {@block(jumps + ["break;", "continue;"], depth - 1)} }"
  }

  @count += 1
  number = @count
  var text = "print(\"open {number}\"); try \{ {@block(jumps, depth - 1)} }"
  if @rng.chance(0.4) {
    text.add("catch A \{ {@block(jumps + ["rethrow;"], depth - 1)} }")
  }

  cleanup = @statement(jumps.filter(jump => jump == "rethrow;"), @rng.below(depth))
  text + "finally \{ print(\"close {number}\"); {cleanup} }"
}

test "whatever exits meet a cleanup, the conversion is valid and does the same" (seed: u64) {
  var writer = ExitWriter { rng: random.new(seed) }
  start = `error A(n: Int); error B; fn odd(n: Int) { if n % 2 == 1 { throw A(n); } } `
    + `fn run(n: Int) { try { print(f(n)); } catch A(m) { print("A", m); } catch { print("B"); } } `
    + `fn main() { run(0); run(1); run(2); run(3); } fn f(n: Int) -> Int { `
    + writer.block(["return n;"], depth: 4)

  // If `f` needs no `return` at its end, nor may its conversion.
  original = script.load(start + "}") catch problem {
    expect problem.message == "`f` can end without returning a value"
    script.load(start + "return -1; }")
  }

  _ = check_cleanups(converter.checked(original, max_steps: 100))
}
