// The lines that are in the program, from top to bottom. A line keeps its number wherever it's put,
// and even while it's removed.
import ./words { LineNumber }

pub type LineOrder { pub readonly lines: List<LineNumber> = [], positions: List<u32?> = [] }

pub fn LineOrder.new() -> LineOrder {
  claim result.is_consistent()

  LineOrder {}
}

// Whether just the listed lines have positions, and each is where its position says.
spec fn LineOrder.is_consistent(self) -> Bool {
  every position, line in @lines {
    line < @positions.size and @positions[line] == u32.of(position) and @positions[line] is not none
  }
    and every line, position in @positions {
      if position is some(at) { at < @lines.size and @lines[at] == line }
    }
}

pub fn LineOrder.has(self, line: LineNumber) -> Bool { @positions.get(line) is some(some(_)) }

pub inline fn LineOrder.position(self, line: LineNumber) -> u32 {
  @positions[line] else panic("the line is in the program")
}

pub fn LineOrder.is_above(self, line: LineNumber, other: LineNumber) -> Bool {
  @has(line) and @position(line) < @position(other)
}

// Puts a line just above another, or else at the end.
pub fn LineOrder.insert(edit self, line: LineNumber, above: LineNumber?) {
  spec place = if above is some(next) { Int((old self).position(next)) } else { old @lines.size }

  require not @has(line)
  claim if (old self).is_consistent() { @is_consistent() }
  claim @lines == (old @lines)[..place] + [line] + (old @lines)[place..]

  position = if above is some(next) { Int(@position(next)) } else { @lines.size }
  @positions.grow_to(Int(line) + 1, none)
  @lines.insert(position, line)
  @renumber(position)
}

pub fn LineOrder.remove(edit self, line: LineNumber) {
  spec place = (old self).position(line)

  claim if (old self).is_consistent() { @is_consistent() }
  claim @lines == (old @lines)[..place] + (old @lines)[place + 1..]

  position = @position(line)
  _ = @lines.remove(position)
  @positions[line] = none
  @renumber(position)
}

fn LineOrder.renumber(edit self, start: Int) {
  claim @lines == old @lines and @is_renumbered(old self, start, @lines.size)

  for position in start..@lines.size {
    invariant @lines == old @lines and @is_renumbered(old self, start, position)

    @positions[@lines[position]] = u32(position)
  }
}

// Whether the lines from `start` to `end` have their positions, and no other's has changed.
spec fn LineOrder.is_renumbered(self, before: LineOrder, start: Int, end: Int) -> Bool {
  @positions.size == before.positions.size
    and every at in start..end {
      @lines[at] < @positions.size
        and @positions[@lines[at]] is some(found)
        and start <= found < end
        and @lines[found] == @lines[at]
    }
    and every line, position in @positions {
      position == before.positions[line]
        or (position is some(at) and start <= at < end and @lines[at] == line)
    }
}
