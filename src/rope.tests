import random
import server/scenarios
import ./expected_report { Report, Transcript }
import ./main { check_report }

fn check_balance(rope: Rope) {
  :pair(left, right) = rope.node.value else return
  expect (left.height - right.height).abs() <= 1
  expect rope.height == max(left.height, right.height) + 1
  check_balance(left)
  check_balance(right)
}

fn text_of(characters: [Char]) -> Text { characters.map(character => "{character}").join("") }

test "joins and slices give what they do for plain texts, and stay balanced" (seed: u64) {
  var rng = random.new(seed)
  var made: List<(Rope, Text)> = [(Rope(""), "")]
  for _ in 0..20 {
    (first, first_text) = made[rng.below(made.size)]
    (second, second_text) = made[rng.below(made.size)]
    expect first.equals(second) == (first_text == second_text)
    expect first.is_before(second) == (first_text < second_text)

    start = rng.between(0, first.length)
    end = rng.between(start, first.length)
    fresh = "aé😀{rng.below(9)}".repeat(rng.below(1 << rng.below(8)))
    (rope, text): (Rope, Text) = match rng.below(4) {
      0 => (Rope(fresh), fresh)
      1 => (first.slice(start, end), text_of(first_text.char_list()[start..end]))
      else => (join(first, second), first_text + second_text)
    }

    expect rope.text() == text and rope.length == text.char_count()
    check_balance(rope)
    made.push((rope, text))
  }
}

test "a text that grows at its ends or in its middle stays balanced" {
  tenths = each(0, 3, 10)
  var rope = Rope("")
  for _ in 0..300 {
    at = rope.length * tenths / 10
    rope = join(join(rope.slice(0, at), Rope("x".repeat(40))), rope.slice(at, rope.length))
    check_balance(rope)
  }
}

test "the same characters are equal, however they were put together" {
  text = "é".repeat(100)
  whole = Rope(text + "a")
  joined = join(Rope(text), Rope("a"))
  expect whole != joined and whole.equals(joined)
  expect not whole.is_before(joined) and not joined.is_before(whole)
  expect Rope(text).is_before(joined) and joined.is_before(Rope(text + "b"))
}

test "long texts that start differently are compared at once" with scenarios {
  source = `
    fn main() {
      let t = ""; let i = 0;
      while i < 20000 { t = t + "A line of the cafe menu, 40 characters. "; i = i + 1; }
      let u = "x" + slice(t, 1, length(t));
      let count = 0;
      while i > 0 { if t == u or u < t { count = count + 1; } i = i - 1; }
      print(count);
    }

    `
  check_report(source, Report { errors: ["main: none"], run: Transcript { printed: ["0"] } })
}
