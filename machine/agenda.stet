// Which ready cell runs next. Lines take turns, so that one that never ends doesn't hold up the
// rest.
//
// Within a line, cells run in the program's order, so that what they read is as finished as it
// would be in a run from the start. Any other order gives the same values, but suspends more work.
import ./words { Cell, LineNumber }

type Line {
  // Cells mostly arrive in order, or in two waves that each are. The heap is for the rest.
  in_order: Deque<Cell> = Deque(),
  second_wave: Deque<Cell> = Deque(),
  early: Heap<Cell> = Heap(),
  // The lines that need a value from this one, and take no turns while it's busy. They're all below
  // it, so lines never wait for each other in a circle.
  sleepers: List<LineNumber> = [],
  // A halted line has no ready cells, but is busy, so those that need it sleep.
  is_halted: Bool = false,
}

// Each line that has a ready cell is in `turns`, or asleep. It's the turn of the front one.
pub type Agenda {
  lines: List<Line> = [],
  turns: Deque<LineNumber> = Deque(),
  pub readonly busy_lines: Int = 0,
}

pub fn Agenda.new() -> Agenda { Agenda {} }

pub fn Agenda.is_empty(self) -> Bool { @turns.is_empty() }

pub fn Agenda.is_busy(self, line: LineNumber) -> Bool { @lines[line].is_busy() }

pub fn Agenda.current_line(self) -> LineNumber { @turns[0] }

pub fn Agenda.add_line(edit self) { @lines.push(Line {}) }

pub fn Agenda.add(edit self, line: LineNumber, cell: Cell, before: fn(Cell, Cell) -> Bool) {
  if not @is_busy(line) {
    @turns.push_back(line)
    @busy_lines += 1
  }

  edit own = @lines[line]
  if own.in_order.is_empty() or not before(cell, own.in_order[own.in_order.size - 1]) {
    own.in_order.push_back(cell)
  } else if own.second_wave.last() is some(last) and before(cell, last) {
    own.early.push(cell, before)
  } else {
    own.second_wave.push_back(cell)
  }
}

pub fn Agenda.first(self, before: fn(Cell, Cell) -> Bool) -> Cell {
  line = @lines[@turns[0]]
  var first = line.in_order[0]
  if line.second_wave.first() is some(second) and before(second, first) { first = second }
  if line.early.peek() is some(early) and before(early, first) { early } else { first }
}

pub fn Agenda.remove_first(edit self, first: Cell, before: fn(Cell, Cell) -> Bool) {
  edit line = @lines[@turns[0]]
  if first == line.in_order[0] {
    line.in_order.pop_front()
  } else if first == line.second_wave[0] {
    line.second_wave.pop_front()
  } else {
    line.early.pop(before)
  }

  if line.is_busy() { return }

  @release(@turns.pop_front() else panic("it was this line's turn"))
}

// Wakes those that were waiting for a line that's halted, or has just run its last ready cell.
pub inline fn Agenda.release(edit self, number: LineNumber) {
  edit line = @lines[number]
  line.is_halted = false
  @busy_lines -= 1
  for sleeper in line.sleepers { @turns.push_back(sleeper) }
  line.sleepers.clear()
}

pub fn Agenda.next_turn(edit self) {
  if @turns.pop_front() is some(line) { @turns.push_back(line) }
}

// Discards a line's ready cells, and ends its turns until it's released.
pub fn Agenda.halt(edit self, line: LineNumber) {
  if @is_busy(line) {
    @turns.retain(other => other != line)
    for edit other in @lines { other.sleepers.retain(sleeper => sleeper != line) }
  } else {
    @busy_lines += 1
  }

  edit own = @lines[line]
  own = Line { sleepers: own.sleepers.take(), is_halted: true }
}

// Leaves these lines with nothing to do. Any line that's asleep on one has to be among them.
pub fn Agenda.drop_lines(edit self, lines: [LineNumber]) {
  busy = Set.of(lines.filter(line => @is_busy(line)))
  if busy.is_empty() { return }

  @busy_lines -= busy.size
  @turns.retain(line => not busy.has(line))
  for line in busy { @lines[line] = Line {} }
  for edit other in @lines { other.sleepers.retain(sleeper => not busy.has(sleeper)) }
}

// Ends the current line's turns until another line has no ready cells left.
pub fn Agenda.sleep_on(edit self, busy: LineNumber) {
  require @is_busy(busy)

  @lines[busy].sleepers.push(@turns.pop_front() else panic("it's some line's turn"))
}

// An early cell comes before the last of the second wave, and that before the last one in order.
fn Line.is_busy(self) -> Bool { not @in_order.is_empty() or @is_halted }
