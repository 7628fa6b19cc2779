// The lines that are in the program, from top to bottom. A line keeps its number wherever it's put,
// and even while it's removed.
import ./words { LineNumber }

pub type LineOrder { pub readonly lines: List<LineNumber> = [], positions: List<u32?> = [] }

pub fn LineOrder.new() -> LineOrder { LineOrder {} }

pub fn LineOrder.has(self, line: LineNumber) -> Bool { @positions.get(line) is some(some(_)) }

pub inline fn LineOrder.position(self, line: LineNumber) -> u32 {
  @positions[line] else panic("the line is in the program")
}

pub fn LineOrder.is_above(self, line: LineNumber, other: LineNumber) -> Bool {
  @has(line) and @position(line) < @position(other)
}

// Puts a line just above another, or else at the end.
pub fn LineOrder.insert(edit self, line: LineNumber, above: LineNumber?) {
  require not @has(line)

  position = if above is some(next) { Int(@position(next)) } else { @lines.size }
  @positions.grow_to(Int(line) + 1, none)
  @lines.insert(position, line)
  @renumber(position)
}

pub fn LineOrder.remove(edit self, line: LineNumber) {
  position = @position(line)
  _ = @lines.remove(position)
  @positions[line] = none
  @renumber(position)
}

fn LineOrder.renumber(edit self, start: Int) {
  for position in start..@lines.size { @positions[@lines[position]] = u32(position) }
}
