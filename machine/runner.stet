// Does the work that's ready, a limited number of steps at a time.
import ./bytecode { Code, RegionId }
import ./graph { Graph }
import ./interpreter { Thread }
import ./settings { Options }
import ./program { Piece }
import ./words { CellId, Word }

pub type Progress =
  // All that's left is waiting for a hole or stuck on a fault.
  | finished
  // The steps ran out. Another run carries on from here.
  | paused
  // Some work can't be done within `max_memory`. What has been worked out is still right.
  | out_of_memory

pub type Runner {
  pub readonly graph: Graph,
  // Most regions finish without a pause, so they all reuse this thread's memory.
  thread: Thread = Thread.new(),
  paused: Map<CellId, Thread> = Map(),
  paused_bytes: Int = 0,
  has_abandoned: Bool = false,
  options: Options,
  turn_ends: Int,
}

pub fn Runner.new(options: Options) -> Runner {
  Runner { graph: Graph.new(options.max_text_length), options, turn_ends: options.steps_per_turn }
}

pub fn Runner.add_text(edit self, text: Str) -> Word { @graph.store.add_text(text) }

pub fn Runner.add_line(edit self, region: RegionId) { @graph.add_line(region) }

pub fn Runner.release(edit self, hole: Piece) { @graph.release(hole) }

pub fn Runner.run(edit self, code: Code, steps: Size) -> Progress {
  until = @graph.steps + steps
  while @graph.has_work() {
    if @graph.steps >= until { return :paused }
    if @graph.steps >= @turn_ends {
      if not @make_room() { return :out_of_memory }
      @graph.next_turn()
      @turn_ends = @graph.steps + @options.steps_per_turn
    }

    if not @graph.revisit_woken(code) { @run_next(code, min(until, @turn_ends)) }
  }

  if @has_abandoned { :out_of_memory } else { :finished }
}

fn Runner.run_next(edit self, code: Code, until: Int) {
  cell = @graph.start_next()
  match @graph.work(cell) {
    :ready(snapshot) => match @unpause(cell) {
      some(thread) => @thread = thread
      none => @thread.start(code, @graph, snapshot)
    }
    :abandoned => return @graph.halt_line()
    else => panic("no other cell is on the agenda")
  }

  match @thread.run(code, edit @graph, until) {
    :finished(value) => @graph.finish(value)
    :paused => {
      @paused_bytes += @thread.bytes()
      @paused[cell] = replace(edit @thread, Thread.new())
    }
  }
}

fn Runner.unpause(edit self, cell: CellId) -> Thread? {
  thread = try @paused.swap_remove(cell)
  @paused_bytes -= thread.bytes()
  thread
}

// A recursion with no way out is a common mistake, so the deepest calls are given up to let other
// lines go on. Values can't be freed, so this returns false once they alone are over the limit.
fn Runner.make_room(edit self) -> Bool {
  if @graph.bytes() > @options.max_memory { return false }
  while @graph.bytes() + @paused_bytes > @options.max_memory {
    decreases @paused.size

    sizes = @paused.map((cell, thread) => (thread.bytes(), cell))
    (_, deepest) = sizes.max() else panic("paused threads take up the rest")
    _ = @unpause(deepest)
    @graph.abandon(deepest)
    @has_abandoned = true
  }

  true
}
