// Runs one region of bytecode, and suspends the parts of it that need a value that isn't known.
import ./bytecode { Address, Code, RegionId, Register }
import ./graph { Calculation, Graph, Snapshot }
import ./store { empty_list }
import ./words { Word, cell_of }

pub type Stop = finished(Word) | paused

type Caller { next: Address, base: u32 }

pub type Thread {
  // The frames lie end to end, and the newest one starts at `base`.
  registers: List<Word> = [],
  base: u32 = 0,
  callers: List<Caller> = [],
  next: Address = Address(0),
  // The end of the region that the thread was started on.
  last: Address = Address(0),
}

pub fn Thread.new() -> Thread { Thread {} }

pub fn Thread.start(edit self, code: Code, graph: Graph, snapshot: Snapshot) {
  region = code.regions[snapshot.region]
  @registers.grow_to(code.frame_size, 0)
  for register in 0..region.live { @registers[register] = graph.saved_value(snapshot, register) }
  @next = region.start
  @last = region.end
}

// Runs until the region is finished, its line falls asleep, or the graph's steps reach `until`.
pub fn Thread.run(edit self, code: Code, edit graph: Graph, until: Int) -> Stop {
  // A filling may have made the frames larger since the thread was paused.
  @registers.grow_to(@base + code.frame_size, 0)
  while graph.steps < until {
    graph.steps += 1
    at = @next
    @next = Address(Int(at) + 1)
    match code.instructions[at] {
      :constant(to, word) => @register(to) = word
      :move(to, from) => @register(to) = @register(from)
      :recall(to, line) => @register(to) = graph.line_value(line)
      :unary(operator, to, from, source) => {
        operand = @register(from)
        if graph.sleep_for(operand) { return @pause_at(at) }
        @register(to) = graph.calculate(Calculation {
          operator: :unary(operator),
          source,
          left: operand,
          right: operand,
        })
      }
      :binary(operator, operands, source) => {
        left = @register(operands.left)
        right = @register(operands.right)
        if graph.sleep_for(left) or graph.sleep_for(right) { return @pause_at(at) }
        @register(operands.to) =
          graph.calculate(Calculation { operator: :binary(operator), source, left, right })
      }
      :prepend(operands) => {
        @register(operands.to) =
          graph.store.prepend(@register(operands.left), @register(operands.right))
      }
      :append(list) => {
        is_first = @register(list) == empty_list
        last = if is_first { empty_list } else { @register(list + 1) }
        @register(list + 1) = graph.store.append(last, @register(list + 2))
        if is_first { @register(list) = @register(list + 1) }
      }
      :jump(target) => @next = target
      :branch(subject, otherwise, region) => {
        condition = graph.follow(@register(subject))
        if graph.sleep_for(condition) { return @pause_at(at) }
        if cell_of(condition) is not none {
          @skip(code, edit graph, region)
        } else if condition == 0 {
          @next = otherwise
        }
      }
      :split(halves, otherwise, region) => {
        list = graph.follow(@register(halves.list))
        if graph.sleep_for(list) { return @pause_at(at) }
        if cell_of(list) is not none {
          @skip(code, edit graph, region)
        } else if graph.store.pair(list) is some(pair) {
          @register(halves.first) = pair.first
          @register(halves.rest) = pair.rest
        } else {
          @next = otherwise
        }
      }
      :count(counter, limit, exit, region) => {
        times = graph.follow(@register(limit))
        if graph.sleep_for(times) { return @pause_at(at) }
        if cell_of(times) is not none {
          @skip(code, edit graph, region)
        } else if @register(counter) < times {
          @register(counter) += 1
        } else {
          @next = exit
        }
      }
      :hole(region) => @skip(code, edit graph, region)
      :leave(result) => if at == @last and @callers.is_empty() {
        return :finished(@register(result))
      }
      :call(entry, first) => {
        @callers.push(Caller { next: @next, base: @base })
        @base += first
        @registers.grow_to(@base + code.frame_size, 0)
        @next = entry
      }
      :tail_call(entry, first, count) => {
        for index in 0..count { @register(index) = @register(first + index) }
        @next = entry
      }
      :give_back(result) => {
        caller = @callers.pop() else return :finished(@register(result))
        @register(0) = @register(result)
        @base = caller.base
        @next = caller.next
      }
    }
  }

  :paused
}

fn Thread.pause_at(edit self, at: Address) -> Stop {
  @next = at
  :paused
}

// Suspends a region, and goes on from its end with a value that's pending.
fn Thread.skip(edit self, code: Code, edit graph: Graph, id: RegionId) {
  region = code.regions[id]
  @register(region.to) = graph.suspend(code, id, @registers[@base..])
  @next = region.end
}

fn Thread.register(self, register: Register) -> edit Word { @registers[@base + register] }
