// Does the work that's ready, a limited number of steps at a time.
part recovery, retrying

import ./budget { Budget, Usage, count_over }
import ./checker { Checker }
import ./compiler { Compiler }
import ./graph { Earlier, Graph, Types }
import ./interpreter { Thread }
import ./ledger { Ledger }
import ./paused_threads { PausedThreads }
import ./settings { Options }
import ./tree { Content, HoleId, Tree }
import ./waitlist { Blame, Start, Waitlist }
import ./words { LineNumber, NodeId, Word }

// A new line or a filling changes no value until the next run takes it up. By then, a later edit
// may have dropped its nodes.
type Edit = line(Start) | filling(HoleId, NodeId, Content)

pub type Progress =
  // All that's left is waiting for a hole or stuck on a fault.
  | finished
  // The steps ran out. Another run carries on from here.
  | paused
  // As :finished, but some line has been given up, since it didn't fit in `max_memory`.
  | out_of_memory

pub type Runner {
  pub readonly graph: Graph,
  compiler: Compiler = Compiler.new(),
  edits: Deque<Edit> = Deque(),
  // Most cells finish without a pause, so they all reuse this thread's memory.
  thread: Thread = Thread.new(),
  paused: PausedThreads = PausedThreads.new(),
  // Whether the memory is over its limit. No other work is done until some has been freed.
  is_full: Bool = false,
  ledger: Ledger = Ledger.new(),
  waitlist: Waitlist = Waitlist.new(),
  // How many times the run has started over. Cells, lists and texts belong to one era.
  pub readonly era: u32 = 0,
  // The first era of this tree. Nodes and holes belong to one tree.
  pub readonly first_era: u32 = 0,
  budget: Budget,
  steps_per_turn: Int,
  turn_ends: Int,
}

pub fn Runner.new(options: Options) -> Runner {
  Runner {
    graph: Graph.new(options.max_text_length),
    budget: Budget.new(options),
    steps_per_turn: options.steps_per_turn,
    turn_ends: options.steps_per_turn,
  }
}

pub fn Runner.add_text(edit self, text: Str) -> Word { @graph.store.texts.add_text(text) }

pub fn Runner.make_room(edit self, tree: Tree, new_holes: [NodeId]) {
  @graph.make_room(tree, new_holes)
}

// Takes a line that's new, or has been dropped, or has changed since it was added with no run
// between.
pub fn Runner.add_line(edit self, tree: Tree, line: LineNumber, root: NodeId) {
  if @ledger.has_line(line) and @graph.line_node(line) == root {
    return @graph.renew_line(tree, line)
  }

  @graph.add_line(tree, line, root)
  @edits.push_back(:line(Start { line, root }))
  @ledger.add_line(line)
  @note_edit()
}

// Every line that uses one of these has to be among them.
pub fn Runner.drop_lines(edit self, tree: Tree, checker: Checker, lines: [LineNumber]) {
  if lines.is_empty() { return }
  @graph.drop_lines(tree, checker, lines)
  @paused.retain(cell => not @graph.rows.is_dropped(cell))
  for line in lines {
    @ledger.drop_line(line)
    @waitlist.remove(line)
  }

  @note_edit()
  @retry_helped(blame => lines.any(line => blame.lines.has(line)))

  // The calls that were dropped may be all that had to go, and a survey would have lost its place.
  if @is_full { @check_memory() }
}

pub fn Runner.fill(edit self, hole: HoleId, node: NodeId, content: Content) {
  @edits.push_back(:filling(hole, node, content))
  @note_edit()
}

pub fn Runner.run(edit self, edit tree: Tree, types: Types, steps: Size) -> Progress {
  until = @graph.steps + steps

  // Removing a line may have ended the work that the last run left.
  @wind_up(tree, types)
  while @has_work() {
    // Filling a hole that nothing has reached takes no steps.
    is_free = @edits.first() is some(:filling(hole, _, _)) and @graph.visits.count(hole) == 0
    if @graph.steps >= until and (@is_full or not is_free) { return :paused }

    if @is_full {
      @recover(tree, types, until)
    } else if @graph.steps >= @turn_ends and not is_free {
      @end_turn()
    } else if @edits.pop_front() is some(next) {
      if not @is_dropped(next, types.checker) { @take_up(edit tree, next) }
    } else if @graph.has_light_work() {
      start = @graph.steps
      @graph.do_light_work(tree, min(until, @turn_ends))
      @ledger.add_resumed_cells(@graph.steps - start)
    } else {
      @run_next(tree, min(until, @turn_ends))
    }

    @wind_up(tree, types)
  }

  @graph.order_visits(tree)
  if @waitlist.is_empty() { :finished } else { :out_of_memory }
}

fn Runner.is_under_way(self) -> Bool { @graph.has_work() or not @edits.is_empty() }

fn Runner.has_work(self) -> Bool { @is_under_way() or @is_full }

// Once there's no work left, the memory may have too much in it, or have room for another line.
inline fn Runner.wind_up(edit self, tree: Tree, types: Types) {
  if not @has_work() { @check_memory() }
  if not @has_work() and not @waitlist.has_unstarted() { @try_again(tree, types) }
  if not @has_work() and @waitlist.take_unstarted() is some(next) { @edits.push_back(:line(next)) }
}

fn Runner.is_dropped(self, next: Edit, checker: Checker) -> Bool {
  match next {
    :line(start) => @graph.line_node(start.line) != start.root
    :filling(hole, _, _) => checker.blanks[hole].is_dropped
  }
}

fn Runner.take_up(edit self, edit tree: Tree, next: Edit) {
  before = @graph.bytes()
  match next {
    :line(Start { line, .. }) => {
      @graph.start_line(tree, line)
      @ledger.charge(line, @graph.bytes() - before)
    }
    :filling(hole, node, content) => {
      tree.fill(node, content)
      if @graph.visits.count(hole) > 0 or not @paused.is_empty() { @ledger.add_resumed_hole(hole) }
      if tree.node(node).status != :inert { @ledger.add_resumed_cells(@graph.visits.count(hole)) }
      @retry_helped(blame => blame.holes.has(hole))

      // Old code is still right, and a paused thread needs it.
      if @paused.is_empty() { @compiler = Compiler.new() }
      room = @budget.peak() + @budget.one_turn - before
      if not @graph.release(tree, hole, node, room) { @check_memory() }
    }
  }
}

fn Runner.run_next(edit self, tree: Tree, until: Int) {
  cell = @graph.start_next(tree)
  before = @graph.bytes()
  if @paused.has(cell) {
    @thread = @paused.remove(cell)
  } else {
    @thread.start(tree, edit @compiler, @graph, cell)
  }

  match @thread.run(tree, edit @compiler, edit @graph, until) {
    :finished(value) => {
      start = @graph.steps
      @graph.finish(tree, cell, value)
      @ledger.add_resumed_cells(1 + @graph.steps - start)
    }
    :paused => @paused.add(cell, replace(edit @thread, Thread.new()))
  }

  @ledger.charge(@graph.running.line, @graph.bytes() - before)
}

fn Runner.end_turn(edit self) {
  @check_memory()
  @graph.next_turn()
  @turn_ends = @graph.steps + @steps_per_turn
}

fn Runner.start_of(self, line: LineNumber) -> Start { Start { line, root: @graph.line_node(line) } }

fn Runner.start_later(edit self, line: LineNumber) { @edits.push_back(:line(@start_of(line))) }
