// Does the work that's ready.
import ./bytecode { Code, RegionId }
import ./graph { Graph }
import ./interpreter { Thread }

pub type Runner { pub readonly graph: Graph = Graph.new(), thread: Thread = Thread.new() }

pub fn Runner.new() -> Runner { Runner {} }

pub fn Runner.add_line(edit self, region: RegionId) { @graph.add_line(region) }

pub fn Runner.run(edit self, code: Code) {
  while @graph.take_ready() is some(cell) {
    :ready(snapshot) = @graph.work(cell) else panic("only ready cells are on the agenda")
    @thread.start(code, @graph, snapshot)
    @graph.finish(cell, @thread.run(code, edit @graph))
  }
}
