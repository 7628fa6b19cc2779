// Does the work that's ready, a limited number of steps at a time.
import ./compiler { Compiler }
import ./graph { Graph }
import ./interpreter { Thread }
import ./settings { Options }
import ./tree { Content, HoleId, Tree }
import ./words { Cell, NodeId, Word }

// An edit changes no value until the next run takes it up.
type Edit = line(Cell) | filling(HoleId, NodeId, Content)

// The memory is checked between turns, so a run can go over its limit by about this much for each
// step of one. A filling is allowed the same.
const bytes_per_step = 64

pub type Progress =
  // All that's left is waiting for a hole or stuck on a fault.
  | finished
  // The steps ran out. Another run carries on from here.
  | paused
  // Some work can't be done within `max_memory`. What has been worked out is still right.
  | out_of_memory

pub type Runner {
  pub readonly graph: Graph,
  compiler: Compiler = Compiler.new(),
  edits: Deque<Edit> = Deque(),
  // Most cells finish without a pause, so they all reuse this thread's memory.
  thread: Thread = Thread.new(),
  paused: Map<Cell, Thread> = Map(),
  paused_bytes: Int = 0,
  has_abandoned: Bool = false,
  // Whether values and suspended work have filled the memory, which stops the machine for good.
  is_full: Bool = false,
  options: Options,
  turn_ends: Int,
}

pub fn Runner.new(options: Options) -> Runner {
  Runner { graph: Graph.new(options.max_text_length), options, turn_ends: options.steps_per_turn }
}

pub fn Runner.add_text(edit self, text: Str) -> Word { @graph.store.add_text(text) }

pub fn Runner.make_room(edit self, tree: Tree, new_holes: [NodeId]) {
  @graph.make_room(tree, new_holes)
}

pub fn Runner.add_line(edit self, tree: Tree, root: NodeId) {
  @edits.push_back(:line(@graph.add_line(tree, root)))
}

pub fn Runner.fill(edit self, hole: HoleId, node: NodeId, content: Content) {
  @edits.push_back(:filling(hole, node, content))
}

pub fn Runner.run(edit self, edit tree: Tree, steps: Size) -> Progress {
  until = @graph.steps + steps
  while not @edits.is_empty() or @graph.has_work() {
    // Filling a hole that nothing has reached takes no steps.
    is_free = @edits.first() is some(:filling(hole, _, _)) and @graph.visits.count(hole) == 0
    if @graph.steps >= until and (@is_full or not is_free) { return :paused }
    if @graph.steps >= @turn_ends and not is_free { @end_turn() }
    if @is_full { break }

    if @edits.pop_front() is some(next) {
      @take_up(edit tree, next)
    } else if @graph.has_light_work() {
      @graph.do_light_work(tree, min(until, @turn_ends))
    } else {
      @run_next(tree, min(until, @turn_ends))
    }
  }

  @graph.order_visits(tree)
  if @is_full or @has_abandoned { :out_of_memory } else { :finished }
}

fn Runner.take_up(edit self, edit tree: Tree, next: Edit) {
  match next {
    :line(cell) => @graph.start_line(tree, cell)
    :filling(hole, node, content) => {
      tree.fill(node, content)

      // Old code is still right, and a paused thread needs it.
      if @paused.is_empty() { @compiler = Compiler.new() }
      room = @options.max_memory + bytes_per_step * @options.steps_per_turn - @graph.bytes()
      @is_full = not @graph.release(tree, hole, node, room)
    }
  }
}

fn Runner.run_next(edit self, tree: Tree, until: Int) {
  cell = @graph.start_next(tree)
  if @has_abandoned and @graph.is_abandoned(cell) { return @graph.halt_line() }
  if not @paused.is_empty() and @paused.has(cell) {
    @thread = @unpause(cell)
  } else {
    @thread.start(tree, edit @compiler, @graph, cell)
  }

  match @thread.run(tree, edit @compiler, edit @graph, until) {
    :finished(value) => @graph.finish(tree, cell, value)
    :paused => {
      @paused_bytes += @thread.bytes()
      @paused[cell] = replace(edit @thread, Thread.new())
    }
  }
}

fn Runner.unpause(edit self, cell: Cell) -> Thread {
  thread = @paused.swap_remove(cell) else panic("the cell was paused")
  @paused_bytes -= thread.bytes()
  thread
}

// A recursion with no way out is a common mistake, so the deepest calls are given up to let other
// lines go on. Values can't be freed, so the machine is full once they alone are over the limit.
fn Runner.end_turn(edit self) {
  @graph.measure_cells()
  @is_full = @graph.bytes() > @options.max_memory
  if @is_full { return }

  while @graph.bytes() + @paused_bytes > @options.max_memory {
    decreases @paused.size

    sizes = @paused.map((cell, thread) => (thread.bytes(), cell))
    (_, deepest) = sizes.max_by(((bytes, _)) => bytes) else panic("paused threads take up the rest")
    _ = @unpause(deepest)
    @graph.abandon(deepest)
    @has_abandoned = true
  }

  @graph.next_turn()
  @turn_ends = @graph.steps + @options.steps_per_turn
}
