// A script's text, as a balanced tree of short pieces that copies share. Scripts build and read
// documents a little at a time, so copying, joining or slicing one mustn't go over all of it.

const max_leaf_length = 64

// `==` compares the trees, so use `equals` to compare the characters.
pub type Rope { pub readonly length: Size, height: Size, node: Frozen<Node> }
  claim @length == @node.value.characters().size

// The heights of a pair's halves differ by at most 1.
type Node = leaf(List<Char>) | pair(Rope, Rope)

pub spec fn Rope.characters(self) -> [Char] { @node.value.characters() }

spec fn Node.characters(self) -> [Char] {
  match self {
    :leaf(characters) => characters
    :pair(left, right) => left.node.value.characters() + right.node.value.characters()
  }
}

pub fn Rope.new(text: Str) -> Rope {
  claim result.characters() == text.char_list()

  of_characters(text.char_list())
}

fn of_characters(characters: [Char]) -> Rope {
  claim result.characters() == characters

  if characters.size <= max_leaf_length { return leaf(characters) }
  half = characters.size / 2
  pair(of_characters(characters[..half]), of_characters(characters[half..]))
}

fn leaf(take characters: List<Char>) -> Rope {
  Rope { length: characters.size, height: 0, node: Frozen.of(Node.leaf(characters)) }
}

fn pair(left: Rope, right: Rope) -> Rope {
  claim result.characters() == left.characters() + right.characters()

  Rope {
    length: left.length + right.length,
    height: max(left.height, right.height) + 1,
    node: Frozen.of(Node.pair(left, right)),
  }
}

pub fn join(left: Rope, right: Rope) -> Rope {
  claim result.characters() == left.characters() + right.characters()

  match (left.node.value, right.node.value) {
    (:leaf(first), :leaf(second)) if first.size + second.size <= max_leaf_length =>
      leaf(copy first + copy second)
    (:pair(outer, inner), _) if left.height > right.height + 1 =>
      balanced(outer, join(inner, right))
    (_, :pair(inner, outer)) if right.height > left.height + 1 => balanced(join(left, inner), outer)
    else => pair(left, right)
  }
}

// Pairs ropes whose heights differ by at most 2, with the rotations of an AVL tree.
fn balanced(left: Rope, right: Rope) -> Rope {
  claim result.characters() == left.characters() + right.characters()

  if left.height > right.height + 1 and left.node.value is :pair(outer, inner) {
    if inner.height > outer.height and inner.node.value is :pair(first, second) {
      return pair(pair(outer, first), pair(second, right))
    }

    return pair(outer, pair(inner, right))
  }

  if right.height > left.height + 1 and right.node.value is :pair(inner, outer) {
    if inner.height > outer.height and inner.node.value is :pair(first, second) {
      return pair(pair(left, first), pair(second, outer))
    }

    return pair(pair(left, inner), outer)
  }

  pair(left, right)
}

// Returns the characters from `start` up to, but not including, `end`.
pub fn Rope.slice(self, start: Int, end: Int) -> Rope {
  require 0 <= start <= end <= @length
  claim result.characters() == @characters()[start..end]

  if end - start == @length { return self }
  match @node.value {
    :leaf(characters) => leaf(characters[start..end])
    :pair(left, _) if end <= left.length => left.slice(start, end)
    :pair(left, right) if start >= left.length =>
      right.slice(start - left.length, end - left.length)
    :pair(left, right) => join(left.slice(start, left.length), right.slice(0, end - left.length))
  }
}

pub fn Rope.text(self) -> Text {
  claim result.char_count() == @length

  var text = ""
  @add_to(edit text)
  text
}

fn Rope.add_to(self, edit text: Text) {
  claim text.char_count() == (old text).char_count() + @length

  match @node.value {
    :leaf(characters) => for index, character in characters {
      invariant text.char_count() == (old text).char_count() + index

      text.push_char(character)
    }
    :pair(left, right) => {
      left.add_to(edit text)
      right.add_to(edit text)
    }
  }
}

pub fn Rope.equals(self, other: Rope) -> Bool {
  claim result == (@characters() == other.characters())

  @length == other.length and matching(self, 0, other, 0) == @length
}

pub fn Rope.is_before(self, other: Rope) -> Bool {
  claim result == (@characters() < other.characters())

  same = matching(self, 0, other, 0)
  same < other.length and (same == @length or @character(same) < other.character(same))
}

fn Rope.character(self, at: Int) -> Char {
  require 0 <= at < @length
  claim result == @characters()[at]

  match @node.value {
    :leaf(characters) => characters[at]
    :pair(left, _) if at < left.length => left.character(at)
    :pair(left, right) => right.character(at - left.length)
  }
}

// Counts the characters from these positions up to the first difference, or the end of either rope,
// and reads no further. Going down the taller tree first means that no piece is looked for twice.
fn matching(first: Rope, first_at: Int, second: Rope, second_at: Int) -> Int {
  require 0 <= first_at <= first.length, 0 <= second_at <= second.length
  claim 0 <= result <= min(first.length - first_at, second.length - second_at)
  claim first.characters()[first_at..first_at + result]
    == second.characters()[second_at..second_at + result]
  claim if first_at + result < first.length and second_at + result < second.length {
    first.characters()[first_at + result] != second.characters()[second_at + result]
  }

  most = min(first.length - first_at, second.length - second_at)
  if most == 0 { return 0 }
  match (first.node.value, second.node.value) {
    (:leaf(ours), :leaf(theirs)) => {
      for count in 0..most {
        if ours[first_at + count] != theirs[second_at + count] { return count }
      }

      most
    }
    (:pair(left, right), _) if first.height >= second.height => {
      if first_at >= left.length {
        return matching(right, first_at - left.length, second, second_at)
      }

      count = matching(left, first_at, second, second_at)
      if first_at + count < left.length { return count }
      count + matching(right, 0, second, second_at + count)
    }
    else => matching(second, second_at, first, first_at)
  }
}
