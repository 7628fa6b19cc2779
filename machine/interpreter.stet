// Runs one region of bytecode, and suspends the parts of it that need a value that isn't known.
import ./bytecode { Address, Code, RegionId }
import ./graph { Calculation, Graph, Snapshot }
import ./words { Word, cell_of }

pub type Thread {
  registers: List<Word> = [],
  next: Address = Address(0),
  // The end of the region that the thread was started on.
  last: Address = Address(0),
}

pub fn Thread.new() -> Thread { Thread {} }

pub fn Thread.start(edit self, code: Code, graph: Graph, snapshot: Snapshot) {
  region = code.regions[snapshot.region]
  @registers.grow_to(code.frame_size, 0)
  for register in 0..region.live { @registers[register] = graph.saved_value(snapshot, register) }
  @next = region.start
  @last = region.end
}

pub fn Thread.run(edit self, code: Code, edit graph: Graph) -> Word {
  loop {
    at = @next
    @next = Address(Int(at) + 1)
    match code.instructions[at] {
      :constant(to, word) => @registers[to] = word
      :move(to, from) => @registers[to] = @registers[from]
      :recall(to, line) => @registers[to] = graph.line_value(line)
      :unary(operator, to, from, source) => {
        operand = @registers[from]
        @registers[to] = graph.calculate(Calculation {
          operator: :unary(operator),
          source,
          left: operand,
          right: operand,
        })
      }
      :binary(operator, operands, source) => {
        left = @registers[operands.left]
        right = @registers[operands.right]
        @registers[operands.to] =
          graph.calculate(Calculation { operator: :binary(operator), source, left, right })
      }
      :jump(target) => @next = target
      :branch(subject, otherwise, region) => {
        condition = graph.follow(@registers[subject])
        if cell_of(condition) is not none {
          @skip(code, edit graph, region)
        } else if condition == 0 {
          @next = otherwise
        }
      }
      :hole(region) => @skip(code, edit graph, region)
      :leave(result) => if at == @last { return @registers[result] }
    }
  }
}

// Suspends a region, and goes on from its end with a value that's pending.
fn Thread.skip(edit self, code: Code, edit graph: Graph, id: RegionId) {
  region = code.regions[id]
  @registers[region.to] = graph.suspend(code, id, @registers)
  @next = region.end
}
