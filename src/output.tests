import ./rope

pub fn of(lines: [Text]) -> Output {
  var output = Output()
  for line in lines { output.print([:text(rope.Rope(line))]) }
  output
}

pub fn lines(output: Output) -> List<Text> {
  List.filled_by(output.count(), index => output.at(index).utf8_lossy())
}

test "each print is kept as it was written" (printed: List<Text>) {
  expect lines(of(printed)) == printed
}

test "outputs differ if the same characters were split into other prints" {
  other = of(each(["ab"], ["a\nb"], ["a", "", "b"], ["", "ab"]))
  expect of(["a", "b"]) != other
  expect not of(["a", "b"]).starts_with(other) and not other.starts_with(of(["a", "b"]))
}
