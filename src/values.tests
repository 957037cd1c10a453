import random

// Doubling shares the halves, so this is made at once, but no test could read all of it.
fn too_long_to_read(text: Str) -> Rope {
  var long = Rope(text)
  for _ in 0..40 { long = rope.join(long, long) }
  long
}

// Puts a text together from pieces of any size.
fn pieced(characters: [Char], edit rng: random.Rng) -> Rope {
  if characters.size < 2 or rng.chance(0.2) {
    return Rope(characters.map(each => "{each}").join(""))
  }

  cut = rng.below(characters.size)
  rope.join(pieced(characters[..cut], edit rng), pieced(characters[cut..], edit rng))
}

test "every comparison of texts goes by their first difference, and reads no further" (seed: u64) {
  var rng = random.new(seed)
  letters = "abé\u{ffff}😀".char_list()
  start = List.filled_by(rng.below(1 << rng.below(10)), _ => letters[rng.below(letters.size)])
  low = rng.below(letters.size - 1)
  high = rng.between(low + 1, letters.size - 1)
  tails: List<Text> = ["a", "z", "az"]
  texts = [low, high].map(letter => {
    head = pieced(start + [letters[letter]], edit rng)
    Value.text(rope.join(head, too_long_to_read(tails[rng.below(tails.size)])))
  })

  answers: List<(BinaryOperator, Bool, Bool)> = [
    (:equal, false, false),
    (:unequal, true, true),
    (:less, true, false),
    (:at_most, true, false),
    (:greater, false, true),
    (:at_least, false, true),
  ]
  for (operator, in_order, swapped) in answers {
    expect binary(operator, texts[0], texts[1]) == :bool(in_order)
    expect binary(operator, texts[1], texts[0]) == :bool(swapped)
  }
}
