// Which ready cell runs next. Lines take turns, so that one that never ends doesn't hold up the
// rest.
//
// Within a line, cells run in the program's order, so that what they read is as finished as it
// would be in a run from the start. Any other order gives the same values, but suspends more work.
import ./bytecode { LineNumber }
import ./words { CellId }

type Line {
  ready: Heap<CellId> = Heap(),
  // The lines that need a value from this one, and take no turns while it's busy. They're all below
  // it, so the first busy line is always awake.
  sleepers: List<LineNumber> = [],
}

// Each line that has a ready cell is either in `turns` or asleep. It's the turn of the front one.
pub type Agenda { lines: List<Line> = [], turns: Deque<LineNumber> = Deque() }

pub fn Agenda.new() -> Agenda { Agenda {} }

pub fn Agenda.is_empty(self) -> Bool { @turns.is_empty() }

pub fn Agenda.is_busy(self, line: LineNumber) -> Bool { not @lines[line].ready.is_empty() }

pub fn Agenda.add_line(edit self) { @lines.push(Line {}) }

pub fn Agenda.add(edit self, line: LineNumber, cell: CellId, before: fn(CellId, CellId) -> Bool) {
  if not @is_busy(line) { @turns.push_back(line) }
  @lines[line].ready.push(cell, before)
}

pub fn Agenda.first(self) -> CellId {
  @lines[@turns[0]].ready.peek() else panic("a line that takes turns has a ready cell")
}

pub fn Agenda.remove_first(edit self, before: fn(CellId, CellId) -> Bool) {
  edit line = @lines[@turns[0]]
  line.ready.pop(before)
  if not line.ready.is_empty() { return }

  @turns.pop_front()
  for sleeper in line.sleepers { @turns.push_back(sleeper) }
  line.sleepers.clear()
}

pub fn Agenda.next_turn(edit self) {
  if @turns.pop_front() is some(line) { @turns.push_back(line) }
}

// Ends the current line's turns until another line has no ready cells left.
pub fn Agenda.sleep_on(edit self, busy: LineNumber) {
  require @is_busy(busy)

  @lines[busy].sleepers.push(@turns.pop_front() else panic("it's some line's turn"))
}
