// What a run has printed. It's held until the run ends, so there's a limit on it, and each
// character that counts toward the limit takes at most four bytes, however short the prints are.
import ./meaning
import ./values { Fault, Value }

const max_length = 100_000_000

// The prints are end to end in `bytes`. `length` is how much of the limit they've used.
pub type Output { bytes: List<u8>, ends: List<u32>, length: Size }
  claim every index in 0..@ends.size { start(@ends, index) <= @ends[index] <= @bytes.size }
  claim start(@ends, @ends.size) == @bytes.size
  claim @length == meaning.output_length(@prints())

  // No run prints more than the limit.
  claim meaning.output_length(@prints()) <= meaning.max_output_length

pub spec fn Output.prints(self) -> [[u8]] {
  range_list(0, @ends.size).map(index => @bytes[start(@ends, index)..@ends[index]])
}

spec fn start(ends: [u32], index: Int) -> Int {
  if index == 0 { 0 } else { ends[index - 1] }
}

pub fn Output.new() -> Output { Output { bytes: [], ends: [], length: 0 } }

pub fn Output.print(edit self, arguments: [Value]) {
  // It prints the whole line if there's room, and otherwise nothing.
  claim if values.line(arguments) returns text {
    wanted = (old self).prints() + [text.bytes]
    if meaning.output_length(wanted) <= meaning.max_output_length {
      succeeds and @prints() == wanted
    } else {
      fails
    }
  }

  claim if fails Fault(fault) { fault is :output_too_long and identical(self, old self) }

  length = @length + values.line_length(arguments) + 1
  if length > max_length { fail Fault.output_too_long }
  line = values.line(arguments)
  spec before = @prints()
  @bytes.extend(line)
  @ends.push(u32(@bytes.size))
  @length = length

  // The earlier prints stay as they were. Saying so keeps the proof quick.
  prove every index in 0..before.size { @prints()[index] == before[index] }
  prove @prints() == before + [line.bytes]
}

pub fn Output.count(self) -> Size { @ends.size }

// Returns what one call of `print` wrote.
pub fn Output.at(self, index: Size) -> [u8] {
  require index < @count()
  claim result == @prints()[index]

  from = if index == 0 { 0 } else { @ends[index - 1] }
  @bytes[from..@ends[index]]
}

pub fn Output.starts_with(self, other: Output) -> Bool {
  claim result == other.prints().is_prefix_of(@prints())

  if other.count() > @count() { return false }
  for index in 0..other.count() {
    if @at(index) != other.at(index) { return false }
  }

  true
}
