// Does the work that's ready, a limited number of steps at a time.
import ./bytecode { Code, RegionId }
import ./graph { Graph }
import ./interpreter { Thread }
import ./settings { Options }
import ./program { Piece }
import ./words { CellId, Word }

pub type Progress =
  // All that's left is waiting for a hole or stuck on a fault.
  | finished
  // The steps ran out. Another run carries on from here.
  | paused

pub type Runner {
  pub readonly graph: Graph,
  // Most regions finish without a pause, so they all reuse this thread's memory.
  thread: Thread = Thread.new(),
  paused: Map<CellId, Thread> = Map(),
  options: Options,
  turn_ends: Int,
}

pub fn Runner.new(options: Options) -> Runner {
  Runner { graph: Graph.new(options.max_text_length), options, turn_ends: options.steps_per_turn }
}

pub fn Runner.add_text(edit self, take text: Text) -> Word { @graph.store.add_text(text) }

pub fn Runner.add_line(edit self, region: RegionId) { @graph.add_line(region) }

pub fn Runner.release(edit self, hole: Piece) { @graph.release(hole) }

pub fn Runner.run(edit self, code: Code, steps: Size) -> Progress {
  until = @graph.steps + steps
  while @graph.has_work() {
    if @graph.steps >= until { return :paused }
    if @graph.steps >= @turn_ends {
      @graph.next_turn()
      @turn_ends = @graph.steps + @options.steps_per_turn
    }

    if not @graph.revisit_woken(code) { @run_next(code, min(until, @turn_ends)) }
  }

  :finished
}

fn Runner.run_next(edit self, code: Code, until: Int) {
  cell = @graph.start_next()
  if @paused.swap_remove(cell) is some(thread) {
    @thread = thread
  } else {
    :ready(snapshot) = @graph.work(cell) else panic("only ready cells are on the agenda")
    @thread.start(code, @graph, snapshot)
  }

  match @thread.run(code, edit @graph, until) {
    :finished(value) => @graph.finish(value)
    :paused => @paused[cell] = replace(edit @thread, Thread.new())
  }
}
