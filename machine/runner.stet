// Does the work that's ready.
import ./bytecode { Code, RegionId }
import ./graph { Graph }
import ./interpreter { Thread }
import ./program { Piece }

pub type Runner { pub readonly graph: Graph = Graph.new(), thread: Thread = Thread.new() }

pub fn Runner.new() -> Runner { Runner {} }

pub fn Runner.add_line(edit self, region: RegionId) { @graph.add_line(region) }

pub fn Runner.release(edit self, hole: Piece) { @graph.release(hole) }

pub fn Runner.run(edit self, code: Code) {
  loop {
    if @graph.revisit_woken(code) { continue }
    cell = @graph.start_next() else return
    :ready(snapshot) = @graph.work(cell) else panic("only ready cells are on the agenda")
    @thread.start(code, @graph, snapshot)
    @graph.finish(@thread.run(code, edit @graph))
  }
}
