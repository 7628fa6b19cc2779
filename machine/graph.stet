// The suspended work of a run. Each cell is one small expression: a node of the tree, with a row of
// saved values. Its operands are the cells of its parts, or else they're in the row.
part blocks, dropping, forwarding, keeping, reading, resuming, survey

import ./agenda { Agenda }
import ./arithmetic { is_number, is_on_numbers }
import ./column { Column }
import ./needs { Needs }
import ./operations { Operator }
import ./rows { Origin, Rows }
import ./store { Store }
import ./tree { Content, HoleId, Node, Tree }
import ./visit_lists { VisitLists }
import ./words { Cell, LineNumber, NodeId, Word, cell_of, is_known, is_note, pending, unset }

// A cell's result is one of these notes until it has a value, which may be pending on another cell.
// While it's `unset`, the cell is a visit or is waiting for an operand.

// A branch is waiting for its part of this number: 1 for yes, and 2 for no.
const chose_yes = unset + 1
const chose_no = unset + 2

// On the agenda, to run all its code, or just what comes after its operands.
const starting = unset + 3
const resuming = unset + 4

// A calculation with a fault never gets a value, so whatever needs it stays suspended.
const stuck = unset + 5

// The root of a line that has been given up.
const given_up = unset + 6

// What's counted against the memory limit. Regular values take far less, but only until a filling
// gives each cell a result of its own, or an editor lists the visits.
const row_bytes = 40
const saved_bytes = 8
const cell_bytes = 24

// Cells whose rows are far apart take more than that, so their columns are measured too. That's
// done once in this many steps for each node.
const steps_per_measure = 16

// The cells of one node, by row.
type Cells {
  results: Column = Column.new(),
  // What's waiting for each one: a cell, or the position of a Waiter. A parent needn't wait, since
  // its parts always tell it.
  waiting: Column = Column.new(),
  awaited_count: u32 = 0,
  // For an unfinished cell, the root of those that are forwarded to it. For a root, its rank.
  forwarded: Column = Column.new(),
  // Whether the cells that are `unset` are about to start.
  is_starting: Bool = false,
}

// Only a cell's second and later waiters need one of these. `earlier` is what was waiting before.
data Waiter { cell: Cell, earlier: Word }

pub type Graph {
  max_text_length: Size,
  pub store: Store = Store {},
  pub readonly rows: Rows = Rows.new(),
  pub readonly visits: VisitLists = VisitLists.new(),
  nodes: List<Cells> = [],
  // The cell of each line's root, or `gone` if it has been dropped.
  lines: List<Cell> = [],
  faulty: List<Cell> = [],
  waiters: List<Waiter> = [],
  // The start of a chain of those that can be used again.
  free_waiter: Word = unset,
  // Cells whose values have just become known, and may have waiters to wake.
  done: List<Cell> = [],
  // Cells that were waiting for one that's now done, and have to be looked at again.
  woken: List<Cell> = [],
  sweeps: Deque<Sweep> = Deque(),
  reaches: Reaches = Reaches {},
  agenda: Agenda = Agenda.new(),
  needs: Needs = Needs.new(),
  survey: Survey = Survey {},
  kept: Kept = Kept {},
  // The cell whose code is being run, or was run last.
  pub readonly running: Origin = Origin { word: unset, line: 0 },
  bytes_in_rows: Int = 0,
  bytes_in_cells: Int = 0,
  measured_at: Int = 0,
  // Counts instructions, cells that are looked at and saved words. Comparing texts adds steps too,
  // at the rates in comparing.stet.
  pub steps: Int = 0,
}

pub fn Graph.new(max_text_length: Size) -> Graph { Graph { max_text_length } }

// A graph for another run of the same program, in which no line has been started. What it keeps of
// the earlier one, which has been surveyed, takes about `room` bytes.
pub fn Graph.after(earlier: Earlier, room: Int) -> Graph {
  last = earlier.graph
  var graph = last.emptied(earlier.tree)
  graph.visits = last.visits.emptied()
  graph.make_room(earlier.tree, [])
  for line in earlier.tree.order.lines { graph.add_line(earlier.tree, line, last.line_node(line)) }
  graph.keep_firsts(earlier, room)
  graph
}

// A graph with no nodes, which keeps only the steps, the program's texts and the lines' results.
pub fn Graph.emptied(self, tree: Tree) -> Graph {
  var graph = Graph {
    max_text_length: @max_text_length,
    store: @store.emptied(),
    measured_at: @steps,
    steps: @steps,
  }

  graph.make_room_for_lines(@lines.size)
  graph.keep_results(self, tree)
  graph
}

// An estimate of the memory that the run's values and suspended work can take.
pub fn Graph.bytes(self) -> Int {
  @bytes_in_rows + @bytes_in_cells + @store.bytes() - @kept.bytes
}

// The most that one cell counts for in that, with its row.
pub fn Graph.most_cell_bytes(self) -> Int { cell_bytes + row_bytes + saved_bytes * @rows.widest }

// Raises the estimate if the cells have outgrown it.
pub fn Graph.measure_cells(edit self) {
  if @steps < @measured_at + steps_per_measure * @nodes.size { return }
  @measured_at = @steps
  taken =
    @nodes.sum(cells => cells.results.bytes() + cells.waiting.bytes() + cells.forwarded.bytes())
  @bytes_in_cells = max(@bytes_in_cells, taken)
}

// Makes room for the nodes and holes that were just added to the tree.
pub fn Graph.make_room(edit self, tree: Tree, new_holes: [NodeId]) {
  @nodes.grow_to(tree.size(), Cells {})
  @rows.make_room(tree)
  @reaches.positions.grow_to(tree.size(), 0)
  for node in new_holes { @visits.add_hole(node) }
}

// Takes a line that's new, or has been dropped. It's shown as running until it's started. Its
// root's cell is the same in every run, and isn't counted against the limit, any more than its
// nodes are.
pub fn Graph.add_line(edit self, tree: Tree, line: LineNumber, root: NodeId) {
  @make_room_for_lines(Int(line) + 1)
  @lines[line] = @rows.add(tree, root, false, Origin { word: unset, line }, [])
  @nodes[root].is_starting = true
}

// Takes a line that has new nodes under its root, and hasn't been started.
pub fn Graph.renew_line(edit self, tree: Tree, line: LineNumber) {
  @rows.share(tree, @line_node(line))
}

fn Graph.make_room_for_lines(edit self, count: Size) {
  while @lines.size < count {
    @lines.push(gone)
    @agenda.add_line()
    @needs.add_line()
  }
}

pub fn Graph.line_node(self, line: LineNumber) -> NodeId { @lines[line].node }

pub fn Graph.line_word(self, line: LineNumber) -> Word { pending(@lines[line]) }

// Returns a known value, or else a cell that isn't done.
pub inline fn Graph.follow(self, word: Word) -> Word {
  var current = word
  while cell_of(current) is some(cell) {
    next = @result(cell)
    if is_note(next) { break }
    current = next
  }

  current
}

pub inline fn Graph.operand(self, tree: Tree, cell: Cell, index: u32) -> Word {
  node = tree.node(cell.node)
  if @rows.is_stalled(cell) {
    variables = if node.content.kind is :unary(_) | :binary(_) { 0 } else { node.slots }
    return @follow(@rows.saved(cell, variables + index))
  }

  @part_value(tree, part_of(cell, node, index))
}

// The cells that are stuck on a fault, in the order of a run from the start.
pub fn Graph.faults(self, tree: Tree) -> List<Cell> {
  var cells = copy @faulty
  cells.sort_with((a, b) => @rows.comes_first(tree, a, b))
  kept = @kept_faults()
  if kept.is_empty() { cells } else { (cells + kept).sorted_by(cell => @position_of(tree, cell)) }
}

pub fn Graph.order_visits(edit self, tree: Tree) { @visits.put_in_order(tree, @rows) }

// Sets aside an inert node that the interpreter has reached, with the variables in its scope.
pub fn Graph.suspend(edit self, tree: Tree, node: NodeId, variables: [Word]) -> Word {
  cell = @add_row(tree, node, false, variables)
  @visit_holes(tree, cell)
  pending(cell)
}

// Suspends one pass of a counted loop whose body is inert, and with it as many of those that are
// left as there are steps for. Returns the last one's value, and how many more there were.
pub fn Graph.suspend_passes(
  edit self,
  tree: Tree,
  body: NodeId,
  variables: [Word],
  left: Int,
  until: Int,
) -> (Word, u32) {
  (steps, in_rows, in_cells) = (@steps, @bytes_in_rows, @bytes_in_cells)
  word = @suspend(tree, body, variables)

  // The last two variables are the loop's value so far and its count. More passes can only be added
  // in bulk if both go up by one each time, and a node's consecutive rows have consecutive words.
  // So the value so far has to be the body's cell in the row just before.
  so_far = variables[variables.size - 2]
  follows_last_row = so_far == word - 1
  if not follows_last_row or not @rows.has_columns(body) { return (word, 0) }

  // Each pass costs what it would have by itself, with its two instructions.
  steps_each = @steps - steps + 2
  count = u32(min(left, max(until - @steps, 0) / steps_each))
  @rows.add_passes(body, count)
  position = @reaches.find(tree, body)
  for hole in @reaches.known[position].holes { @visits.add_more(hole, count) }
  @steps += steps_each * count
  @bytes_in_rows += (@bytes_in_rows - in_rows) * count
  @bytes_in_cells += (@bytes_in_cells - in_cells) * count
  (word + count, count)
}

// Sets aside a branch whose subject isn't known. `saved` is its variables, and then its operands.
pub fn Graph.stall(edit self, tree: Tree, node: NodeId, saved: [Word]) -> Word {
  cell = @add_row(tree, node, true, saved)
  @bytes_in_cells += cell_bytes
  @wait(cell, saved[tree.node(node).slots])
  pending(cell)
}

// Returns the answer if there is one yet, and otherwise a cell for it. The operands have been
// followed, and a unary operator has the same one on both sides. A long comparison of texts is the
// caller's job.
pub fn Graph.calculate(edit self, tree: Tree, node: NodeId, left: Word, right: Word) -> Word {
  claim if tree.node(node).content.kind is :binary(operator) and is_on_numbers(operator) {
    if arithmetic.answer(operator, left, right) is some(answer) {
      result == answer
    } else {
      not is_known(result)
    }
  }

  is_ready = is_known(left) and is_known(right)
  if is_ready and @apply(tree.node(node), left, right) is some(answer) { return answer }

  cell = @add_row(tree, node, true, [left, right])
  @bytes_in_cells += cell_bytes
  if is_ready { @add_fault(cell) } else { @wait(cell, awaited_of(left, right)) }

  pending(cell)
}

pub fn Graph.has_work(self) -> Bool { @has_light_work() or not @agenda.is_empty() }

// Chooses the first ready cell as the one that's running. It stays on the agenda until `finish`.
pub fn Graph.start_next(edit self, tree: Tree) -> Cell {
  cell = @agenda.first((a, b) => @rows.comes_first(tree, a, b))
  @running = Origin { word: pending(cell), line: @agenda.current_line() }
  cell
}

pub fn Graph.has_operands(self, ready: Cell) -> Bool { @result(ready) == resuming }

pub fn Graph.finish(edit self, tree: Tree, running: Cell, value: Word) {
  @agenda.remove_first(running, (a, b) => @rows.comes_first(tree, a, b))
  @set_value(running, @follow(value))
  @tell_parent(tree, running)
}

pub fn Graph.next_turn(edit self) { @agenda.next_turn() }

// Takes a line that has added nothing to the graph.
pub fn Graph.give_up(edit self, line: LineNumber) {
  @set_result(@lines[line], given_up)
  @agenda.halt(line)
}

// Makes a line that was given up ready to be started.
pub fn Graph.take_back(edit self, line: LineNumber) {
  @set_result(@lines[line], unset)
  @nodes[@lines[line].node].is_starting = true
  @agenda.release(line)
}

// Whether a line has code to run, even if it's asleep or has been given up.
pub fn Graph.is_busy(self, line: LineNumber) -> Bool { @agenda.is_busy(line) }

fn Graph.is_given_up(self, line: LineNumber) -> Bool { @result(@lines[line]) == given_up }

// If another line is still at work on this value, which has been followed, or on what it may be
// waiting for, puts the running line to sleep and returns true. That costs nothing, where
// suspending all the work that needs the value could fill the memory.
pub fn Graph.sleep_for(edit self, word: Word) -> Bool {
  if @agenda.busy_lines < 2 { return false }
  line = @rows.line_of(cell_of(word) else return false)
  busy = if line != @running.line and @agenda.is_busy(line) {
    line
  } else {
    @needs.find_busy(line, needed => @agenda.is_busy(needed)) else return false
  }

  @agenda.sleep_on(busy)
  true
}

inline fn Graph.result(self, cell: Cell) -> Word { @nodes[cell.node].results.get(cell.row) }

inline fn Graph.set_result(edit self, cell: Cell, word: Word) {
  @nodes[cell.node].results.set(cell.row, word)
}

// A part's value, as its parent sees it. One that has no result yet is pending on itself.
inline fn Graph.part_value(self, tree: Tree, part: Cell) -> Word {
  word = match tree.node(part.node).content.kind {
    :constant(constant) => return constant
    :local(slot) => @rows.saved(part, slot)
    :line(line) => @line_word(line)
    else => @result(part)
  }

  if is_known(word) { word } else if is_note(word) { pending(part) } else { @follow(word) }
}

fn Graph.add_row(edit self, tree: Tree, node: NodeId, is_stalled: Bool, saved: [Word]) -> Cell {
  @steps += saved.size
  @bytes_in_rows += row_bytes + saved_bytes * saved.size
  @rows.add(tree, node, is_stalled, @running, saved)
}

// Takes known operands, which mustn't make a long comparison of texts. Returns none for a fault.
inline fn Graph.apply(edit self, node: Node, left: Word, right: Word) -> Word? {
  match node.content.kind {
    :unary(operator) => operations.unary(operator, left, edit @store.texts)
    :binary(:same_text) => Int(@store.texts.compare_short(left, right, edit @steps))
    :binary(operator) =>
      operations.binary(operator, left, right, edit @store.texts, @max_text_length)
    else => panic("no other node is a calculation")
  }
}

fn Graph.add_fault(edit self, cell: Cell) {
  @set_result(cell, stuck)
  @faulty.push(cell)
}

fn Graph.wait(edit self, cell: Cell, word: Word) {
  awaited = cell_of(word) else panic("nothing waits for a known value")
  @needs.add(@rows.line_of(cell), @rows.line_of(awaited))

  edit cells = @nodes[awaited.node]
  earlier = cells.waiting.get(awaited.row)
  var entry = pending(cell)
  if earlier == unset {
    cells.awaited_count += 1
  } else if @free_waiter == unset {
    entry = @waiters.size
    @waiters.push(Waiter { cell, earlier })
  } else {
    entry = @free_waiter
    @free_waiter = replace(edit @waiters[entry], Waiter { cell, earlier }).earlier
  }

  cells.waiting.set(awaited.row, entry)
}

// Takes a value that has been followed. The cell's parent still has to be told.
inline fn Graph.set_value(edit self, cell: Cell, value: Word) {
  if not is_known(value) { return @forward(cell, value) }
  @set_result(cell, value)
  @tell_waiters(cell)
}

fn Graph.tell_parent(edit self, tree: Tree, cell: Cell) {
  if @rows.is_inherited(cell) {
    @advance(tree, Cell { ..cell, node: tree.node(cell.node).parent })
  }
}

inline fn Graph.tell_waiters(edit self, cell: Cell) {
  if @nodes[cell.node].awaited_count > 0 { @done.push(cell) }
}

// A cell's value becomes known only once, so its entry needn't be cleared.
inline fn Graph.wake(edit self, done: Cell) {
  edit cells = @nodes[done.node]
  var entry = cells.waiting.get(done.row)
  while entry >= 0 {
    @woken.push(@waiters[entry].cell)
    earlier = replace(edit @waiters[entry].earlier, @free_waiter)
    (@free_waiter, entry) = (entry, earlier)
  }

  @woken.push(cell_of(entry) else return)
  cells.awaited_count -= 1
  if cells.awaited_count == 0 { cells.waiting = Column.new() }
}

// The right operand usually gets its value last, so waiting for that one saves a second wait.
fn awaited_of(left: Word, right: Word) -> Word {
  if is_known(right) { left } else { right }
}

fn part_of(cell: Cell, node: Node, index: u32) -> Cell {
  Cell { ..cell, node: node.content.first_part + index }
}

// The note for a branch whose condition is known. False is 0.
fn choice_for(condition: Word) -> Word {
  if condition == 0 { chose_no } else { chose_yes }
}

// Which of a branch's parts a note has chosen.
fn chosen_part(note: Word) -> u32 { u32(note - unset) }

fn chosen_side(branch: Cell, node: Node, note: Word) -> Cell {
  part_of(branch, node, chosen_part(note))
}
