// The suspended work of a run. Each cell is one small expression, whose operands may be other
// cells.
import ./agenda { Agenda }
import ./bytecode { Code, LineNumber, RegionId, Register }
import ./operations { Fault, Operator, Outcome }
import ./program { Piece }
import ./store { Store }
import ./words { CellId, Word, cell_of, pending }

// A unary operator has the same word on both sides.
pub data Calculation { operator: Operator, source: Piece, left: Word, right: Word }

// A region to run, and where its live registers were saved.
pub data Snapshot { region: RegionId, saved_at: u32 }

pub type Work =
  | waiting(Calculation)
  // This never gets a value, so whatever needs it stays suspended.
  | stuck(Calculation, Fault)
  // A visit to a hole, or a branch whose subject isn't known.
  | suspended(Snapshot)
  | ready(Snapshot)
  // Its calls went too deep for the memory, so its line goes no further.
  | abandoned
  // The value may be pending on another cell.
  | done(Word)

type Cell {
  work: Work,
  line: LineNumber,
  // The cell whose region was running when this one was made. A line's cell has none.
  parent: CellId?,
  // A cell waits for one other at a time, so the cells that wait for this one form a chain.
  first_waiter: CellId? = none,
  next_waiter: CellId? = none,
}

pub type Graph {
  max_text_length: Size,
  pub store: Store = Store.new(),
  cells: List<Cell> = [],
  saved: List<Word> = [],
  lines: List<CellId> = [],
  // The visits to each hole that's still open.
  visits: Map<Piece, List<CellId>> = Map(),
  stuck: List<CellId> = [],
  // Cells that were waiting for one that's now done, and have to be looked at again.
  woken: List<CellId> = [],
  agenda: Agenda = Agenda.new(),
  // The cell whose region is being run, or was run last.
  running: CellId = CellId(0),
  // Counts instructions, cells that are looked at again, saved words and compared characters.
  pub steps: Int = 0,
}

pub fn Graph.new(max_text_length: Size) -> Graph { Graph { max_text_length } }

// An estimate of the memory that the run's values and suspended work take.
pub fn Graph.bytes(self) -> Int { 64 * @cells.size + 8 * @saved.size + @store.bytes() }

pub fn Graph.work(self, cell: CellId) -> Work { @cells[Int(cell)].work }

pub fn Graph.line_value(self, line: LineNumber) -> Word { @follow(pending(@lines[line])) }

pub fn Graph.saved_value(self, snapshot: Snapshot, register: Register) -> Word {
  @saved[Int(snapshot.saved_at) + register]
}

// Returns a known value, or else a cell that isn't done.
pub fn Graph.follow(self, word: Word) -> Word {
  var current = word
  while cell_of(current) is some(cell) and @work(cell) is :done(next) { current = next }
  current
}

// The visits to an open hole, in the order of a run from the start.
pub fn Graph.visits_to(self, hole: Piece) -> List<CellId> {
  visits = @visits.get(hole) else return []
  @in_program_order(visits)
}

// The cells that are stuck on a fault, in the same order.
pub fn Graph.faults(self) -> List<CellId> { @in_program_order(@stuck) }

pub fn Graph.visit_snapshot(self, visit: CellId) -> Snapshot {
  :suspended(snapshot) = @work(visit) else panic("a visit is suspended until its hole is filled")
  snapshot
}

fn Graph.in_program_order(self, take cells: List<CellId>) -> List<CellId> {
  cells.sort_with((a, b) => comes_first(@cells, a, b))
  cells
}

pub fn Graph.add_line(edit self, region: RegionId) {
  cell = CellId(@cells.size)
  work: Work = :ready(Snapshot { region, saved_at: 0 })
  @cells.push(Cell { work, line: u32(@lines.size), parent: none })
  @lines.push(cell)
  @agenda.add_line()
  @schedule(cell)
}

// Makes the visits to a hole ready, now that it has code.
pub fn Graph.release(edit self, hole: Piece) {
  visits = @visits.swap_remove(hole) else return
  for visit in @in_program_order(visits) {
    @cells[Int(visit)].work = :ready(@visit_snapshot(visit))
    @schedule(visit)
  }
}

// Returns the answer if there is one yet, and otherwise a cell for it.
pub fn Graph.calculate(edit self, calculation: Calculation) -> Word {
  if @awaited_by(calculation) is some(awaited) {
    cell = @add_cell(:waiting(calculation))
    @wait(cell, awaited)
    return pending(cell)
  }

  match @apply(calculation) {
    :value(word) => word
    :fault(fault) => {
      cell = @add_cell(:stuck(calculation, fault))
      @stuck.push(cell)
      pending(cell)
    }
  }
}

// Sets a hole or a branch aside, with a copy of the frame's live registers.
pub fn Graph.suspend(edit self, code: Code, id: RegionId, frame: [Word]) -> Word {
  region = code.regions[id]
  cell = @add_cell(:suspended(Snapshot { region: id, saved_at: u32(@saved.size) }))
  @saved.extend(frame[..region.live])
  @steps += region.live
  if region.subject is some(subject) {
    @wait(cell, cell_of(@follow(frame[subject])) else panic("a known branch isn't suspended"))
  } else {
    @visits.get_or_insert(region.source, []).push(cell)
  }

  pending(cell)
}

pub fn Graph.has_work(self) -> Bool { not @woken.is_empty() or not @agenda.is_empty() }

// Looks again at one cell that was woken. Returns false if there's none.
pub fn Graph.revisit_woken(edit self, code: Code) -> Bool {
  cell = @woken.pop() else return false
  @steps += 1
  match @work(cell) {
    :waiting(calculation) => match @awaited_by(calculation) {
      some(awaited) => @wait(cell, awaited)
      none => match @apply(calculation) {
        :value(word) => @resolve(cell, word)
        :fault(fault) => {
          @cells[Int(cell)].work = :stuck(calculation, fault)
          @stuck.push(cell)
        }
      }
    }
    :suspended(snapshot) => {
      subject = code.regions[snapshot.region].subject else panic("a visit waits for no cell")
      if cell_of(@follow(@saved_value(snapshot, subject))) is some(awaited) {
        @wait(cell, awaited)
      } else {
        @cells[Int(cell)].work = :ready(snapshot)
        @schedule(cell)
      }
    }
    :stuck(_, _) | :ready(_) | :abandoned | :done(_) => panic("only a cell that waits can be woken")
  }

  true
}

// Chooses the first ready cell as the one that's running. It stays on the agenda until `finish`.
pub fn Graph.start_next(edit self) -> CellId {
  @running = @agenda.first((a, b) => comes_first(@cells, a, b))
  @running
}

pub fn Graph.finish(edit self, value: Word) {
  @agenda.remove_first((a, b) => comes_first(@cells, a, b))
  @resolve(@running, @follow(value))
}

pub fn Graph.next_turn(edit self) { @agenda.next_turn() }

pub fn Graph.abandon(edit self, cell: CellId) { @cells[Int(cell)].work = :abandoned }

pub fn Graph.halt_line(edit self) { @agenda.halt() }

// If another line is still at work on this value, puts the running line to sleep and returns
// true. That costs nothing, where suspending all the work that needs the value could fill the
// memory.
pub fn Graph.sleep_for(edit self, word: Word) -> Bool {
  cell = cell_of(@follow(word)) else return false
  line = @line_of(cell)
  if line == @line_of(@running) or not @agenda.is_busy(line) { return false }
  @agenda.sleep_on(line)
  true
}

fn Graph.line_of(self, cell: CellId) -> LineNumber { @cells[Int(cell)].line }

// Whether a run from the start would finish with `a` before `b`. A cell's children are made in that
// order, and are newer than it, so this climbs until the two have the same parent.
fn comes_first(cells: [Cell], a: CellId, b: CellId) -> Bool {
  var left = a, right = b
  loop {
    left_parent = cells[Int(left)].parent.map(cell => Int(cell)) else -1
    right_parent = cells[Int(right)].parent.map(cell => Int(cell)) else -1
    if left_parent == right_parent { return left < right }

    if left_parent > right_parent {
      left = CellId(left_parent)
      if left == b { return true }
    } else {
      right = CellId(right_parent)
      if right == a { return false }
    }
  }
}

fn Graph.schedule(edit self, cell: CellId) {
  @agenda.add(@line_of(cell), cell, (a, b) => comes_first(@cells, a, b))
}

fn Graph.awaited_by(self, calculation: Calculation) -> CellId? {
  cell_of(@follow(calculation.left)) else cell_of(@follow(calculation.right))
}

fn Graph.apply(edit self, calculation: Calculation) -> Outcome {
  left = @follow(calculation.left)
  right = @follow(calculation.right)
  @steps += operations.extra_steps(calculation.operator, left, right, @store)
  operations.apply(calculation.operator, left, right, edit @store, @max_text_length)
}

fn Graph.wait(edit self, cell: CellId, awaited: CellId) {
  @cells[Int(cell)].next_waiter = replace(edit @cells[Int(awaited)].first_waiter, cell)
}

fn Graph.resolve(edit self, cell: CellId, value: Word) {
  @cells[Int(cell)].work = :done(value)
  var next = @cells[Int(cell)].first_waiter.take()
  while next is some(waiter) {
    @woken.push(waiter)
    next = @cells[Int(waiter)].next_waiter
  }
}

fn Graph.add_cell(edit self, work: Work) -> CellId {
  @cells.push(Cell { work, line: @line_of(@running), parent: @running })
  CellId(@cells.size - 1)
}
