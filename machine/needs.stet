// Which lines have had to wait for a value of which others. A line with no work of its own may
// still be about to get its values, if one that it needs is busy.
import ./words { LineNumber }

// A line is settled if it isn't busy and all that it needs are settled. It stays so until the next
// filling, so a search goes on from where the last one stopped.
type Line { needs: List<LineNumber> = [], settled_count: Size = 0, fillings: Int = 0 }

pub type Needs {
  lines: List<Line> = [],
  pairs: Set<(LineNumber, LineNumber)> = Set(),
  fillings: Int = 0,
}

pub fn Needs.new() -> Needs { Needs {} }

pub fn Needs.add_line(edit self) { @lines.push(Line {}) }

pub fn Needs.count_filling(edit self) { @fillings += 1 }

pub inline fn Needs.add(edit self, line: LineNumber, needed: LineNumber) {
  if needed == line or @lines[line].needs.last() == needed { return }
  if @pairs.add((line, needed)) { @lines[line].needs.push(needed) }
}

// Takes a line that's dropped, as are all that need it.
pub fn Needs.forget(edit self, line: LineNumber) {
  for needed in replace(edit @lines[line], Line {}).needs { _ = @pairs.swap_remove((line, needed)) }
}

// These lines, and all that they need, themselves or through others.
pub fn Needs.with_needed(self, lines: [LineNumber]) -> Set<LineNumber> {
  var found = Set<LineNumber>(), left = copy lines
  while left.pop() is some(line) {
    if found.add(line) { left.extend(@lines[line].needs) }
  }

  found
}

// A busy line that this one needs, itself or through others.
pub fn Needs.find_busy(
  edit self,
  start: LineNumber,
  is_busy: fn(LineNumber) -> Bool,
) -> LineNumber? {
  var current = start, path = List<LineNumber>()
  loop {
    edit line = @lines[current]
    if line.fillings != @fillings { (line.settled_count, line.fillings) = (0, @fillings) }

    if line.needs.get(line.settled_count) is some(needed) {
      if is_busy(needed) { return needed }
      path.push(current)
      current = needed
    } else {
      current = try path.pop()
      @lines[current].settled_count += 1
    }
  }
}
