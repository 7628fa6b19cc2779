// The suspended work of a run. Each cell is one small expression, whose operands may be other
// cells.
import ./bytecode { Code, LineNumber, RegionId, Register }
import ./operations { Fault, Operator }
import ./program { Piece }
import ./words { CellId, Word, cell_of, pending }

// A unary operator has the same word on both sides.
pub data Calculation { operator: Operator, source: Piece, left: Word, right: Word }

// A region to run, and where its live registers were saved.
pub data Snapshot { region: RegionId, saved_at: u32 }

pub type Work =
  | waiting(Calculation)
  // This never gets a value, so whatever needs it stays suspended.
  | stuck(Calculation, Fault)
  // A visit to a hole, or a branch whose subject isn't known.
  | suspended(Snapshot)
  | ready(Snapshot)
  // The value may be pending on another cell.
  | done(Word)

type Cell { work: Work }

pub type Graph {
  cells: List<Cell> = [],
  saved: List<Word> = [],
  lines: List<CellId> = [],
  agenda: Deque<CellId> = Deque(),
}

pub fn Graph.new() -> Graph { Graph {} }

pub fn Graph.work(self, cell: CellId) -> Work { @cells[Int(cell)].work }

pub fn Graph.line_value(self, line: LineNumber) -> Word { @follow(pending(@lines[line])) }

pub fn Graph.saved_value(self, snapshot: Snapshot, register: Register) -> Word {
  @saved[Int(snapshot.saved_at) + register]
}

// Returns a known value, or else a cell that isn't done.
pub fn Graph.follow(self, word: Word) -> Word {
  var current = word
  while cell_of(current) is some(cell) and @work(cell) is :done(next) { current = next }
  current
}

pub fn Graph.add_line(edit self, region: RegionId) {
  cell = @add_cell(:ready(Snapshot { region, saved_at: 0 }))
  @lines.push(cell)
  @agenda.push_back(cell)
}

// Returns the answer if there is one yet, and otherwise a cell for it.
pub fn Graph.calculate(edit self, calculation: Calculation) -> Word {
  work = @attempt(calculation)
  if work is :done(word) { word } else { pending(@add_cell(work)) }
}

// Sets a region aside, with a copy of the frame's live registers.
pub fn Graph.suspend(edit self, code: Code, region: RegionId, frame: [Word]) -> Word {
  snapshot = Snapshot { region, saved_at: u32(@saved.size) }
  @saved.extend(frame[..code.regions[region].live])
  pending(@add_cell(:suspended(snapshot)))
}

pub fn Graph.take_ready(edit self) -> CellId? { @agenda.pop_front() }

pub fn Graph.finish(edit self, cell: CellId, value: Word) {
  @cells[Int(cell)].work = :done(@follow(value))
}

fn Graph.attempt(self, calculation: Calculation) -> Work {
  left = @follow(calculation.left)
  right = @follow(calculation.right)
  if cell_of(left) is not none or cell_of(right) is not none { return :waiting(calculation) }

  match operations.apply(calculation.operator, left, right) {
    :value(word) => :done(word)
    :fault(fault) => :stuck(calculation, fault)
  }
}

fn Graph.add_cell(edit self, work: Work) -> CellId {
  @cells.push(Cell { work })
  CellId(@cells.size - 1)
}
