// Runs one region of bytecode, and suspends the parts of it that need a value that isn't known.
import ./bytecode { Address, Code, RegionId, Register, is_among, test_size }
import ./graph { Calculation, Graph, Snapshot }
import ./numbers { Number }
import ./operations { on_numbers }
import ./store { Store, empty_list }
import ./words { Word, cell_of }

pub type Stop = finished(Word) | paused

// Why the hot loop stopped.
type Exit = finished(Word) | out_of_steps | out_of_room | unusual

type Caller { call: Address, base: u32 }

pub type Thread {
  // The frames lie end to end, and the newest one starts at `base`.
  registers: List<Word> = [],
  base: u32 = 0,
  callers: List<Caller> = [],
  next: Address = Address(0),
  // The end of the region that the thread was started on.
  last: Address = Address(0),
}

pub fn Thread.new() -> Thread { Thread {} }

pub fn Thread.bytes(self) -> Int { 8 * (@registers.size + @callers.size) }

pub fn Thread.start(edit self, code: Code, graph: Graph, snapshot: Snapshot) {
  region = code.regions[snapshot.region]
  @registers.grow_to(code.frame_size, 0)
  for register in 0..region.live { @registers[register] = graph.saved_value(snapshot, register) }
  @next = region.start
  @last = region.end
}

// Runs until the region is finished, its line falls asleep, or the graph's steps reach `until`.
pub fn Thread.run(edit self, code: Code, edit graph: Graph, until: Int) -> Stop {
  loop {
    // A call needs room for its frame, and a filling may have made frames larger since a pause.
    @registers.grow_to(@base + code.frame_size, 0)
    (exit, steps_left) = @run_known(code, edit graph.store, until - graph.steps)
    graph.steps = until - steps_left
    match exit {
      :finished(value) => return :finished(value)
      :out_of_steps => return :paused
      :out_of_room => {}
      :unusual => if not @run_unusual(code, edit graph) { return :paused }
    }
  }
}

// The hot loop, which runs instructions whose operands are known and that go as usual. It stops at
// any other, having counted its step. Returns why it stopped, and how many steps are left.
fn Thread.run_known(edit self, code: Code, edit store: Store, steps: Int) -> (Exit, Int) {
  instructions = code.instructions[..]
  edit registers = @registers[..]
  var at = Int(@next), base = Int(@base), steps_left = steps, exit = Exit.unusual
  loop {
    if steps_left <= 0 {
      exit = :out_of_steps
      break
    }

    steps_left -= 1
    match instructions[at] {
      :constant(to, word) => registers[base + to] = word
      :move(to, from) => registers[base + to] = registers[base + from]
      :binary(operator, operands, _) => {
        left = Number.of(registers[base + operands.left]) else break
        right = Number.of(registers[base + operands.right]) else break
        registers[base + operands.to] = on_numbers(operator, left, right) else break
      }
      :binary_constant(operator, to, from, _, right) => {
        left = Number.of(registers[base + from]) else break
        registers[base + to] = on_numbers(operator, left, right) else break
      }
      :prepend(operands) => {
        list = store.prepend(registers[base + operands.left], registers[base + operands.right])
        registers[base + operands.to] = list
      }
      :append(register) => {
        list = base + register
        is_first = registers[list] == empty_list
        last = if is_first { empty_list } else { registers[list + 1] }
        registers[list + 1] = store.append(last, registers[list + 2])
        if is_first { registers[list] = registers[list + 1] }
      }
      :jump(target) => {
        at = Int(target)
        continue
      }
      :branch(subject, otherwise, _) => {
        condition = Number.of(registers[base + subject]) else break
        if condition == 0 {
          at = Int(otherwise)
          continue
        }
      }
      :split(halves, otherwise, _) => {
        list = Number.of(registers[base + halves.list]) else break
        pair = store.pair(list) else {
          at = Int(otherwise)
          continue
        }

        registers[base + halves.first] = pair.first
        registers[base + halves.rest] = pair.rest
      }
      :count(counter, limit, otherwise, _) => {
        times = Number.of(registers[base + limit]) else break
        if registers[base + counter] >= times {
          at = Int(otherwise)
          continue
        }

        registers[base + counter] += 1
      }
      :count_again(counter, limit, body) => if registers[base + counter] < registers[base + limit] {
        registers[base + counter] += 1
        at = Int(body)
        continue
      }
      :test(orderings, first, second, otherwise) => {
        if Number.of(registers[base + first]) is some(left)
            and Number.of(registers[base + second]) is some(right) {
          at = if is_among(orderings, left, right) { at + test_size } else { Int(otherwise) }
          continue
        }
      }
      :test_constant(orderings, first, otherwise, right) => {
        if Number.of(registers[base + first]) is some(left) {
          at = if is_among(orderings, left, right) { at + test_size } else { Int(otherwise) }
          continue
        }
      }
      :leave(result) => if at == Int(@last) and @callers.is_empty() {
        exit = :finished(registers[base + result])
        break
      }
      :call(entry, first) => {
        @callers.push(Caller { call: Address(at), base: u32(base) })
        base += first
        at = Int(entry)
        if base + code.frame_size <= registers.size { continue }
        exit = :out_of_room
        break
      }
      :tail_call(entry, first, count) => {
        for index in base..base + count { registers[index] = registers[index + first] }
        at = Int(entry)
        continue
      }
      :give_back(result) => {
        caller = @callers.pop() else {
          exit = :finished(registers[base + result])
          break
        }

        registers[base] = registers[base + result]
        base = caller.base
        at = Int(caller.call)
      }
      :recall(_, _) | :unary(_, _, _, _) | :hole(_) => break
    }

    at += 1
  }

  @next = Address(at)
  @base = u32(base)
  (exit, steps_left)
}

// Runs the instruction that the hot loop stopped at. Returns false if the line fell asleep instead.
fn Thread.run_unusual(edit self, code: Code, edit graph: Graph) -> Bool {
  match code.instructions[@next] {
    :recall(to, line) => @set(to, graph.line_value(line))
    :unary(operator, to, from, source) => {
      operand = @refresh(edit graph, from) else return false
      calculation = Calculation {
        operator: :unary(operator),
        source,
        left: operand,
        right: operand,
      }

      @set(to, graph.calculate(calculation))
    }
    :binary(operator, operands, source) => {
      left = @refresh(edit graph, operands.left) else return false
      right = @refresh(edit graph, operands.right) else return false
      calculation = Calculation { operator: :binary(operator), source, left, right }
      @set(operands.to, graph.calculate(calculation))
    }
    :binary_constant(operator, to, from, source, right) => {
      left = @refresh(edit graph, from) else return false
      @set(to, graph.calculate(Calculation { operator: :binary(operator), source, left, right }))
    }
    :branch(_, _, region) | :split(_, _, region) | :count(_, _, _, region) => {
      subject = code.regions[region].subject else panic("a branch has a subject")
      word = @refresh(edit graph, subject) else return false

      // If it's known after all, the hot loop tries again.
      if cell_of(word) is not none { @skip(code, edit graph, region) }
    }
    :hole(region) => @skip(code, edit graph, region)
    else => panic("the hot loop runs every other instruction")
  }

  true
}

// A register may refer to a cell that's since been done, so this brings it up to date. Returns its
// value, or none if the line fell asleep to wait for it.
fn Thread.refresh(edit self, edit graph: Graph, register: Register) -> Word? {
  word = graph.follow(@registers[@base + register])
  @registers[@base + register] = word
  if graph.sleep_for(word) { none } else { word }
}

// Ends an instruction by storing its result.
fn Thread.set(edit self, register: Register, word: Word) {
  @registers[@base + register] = word
  @next = Address(Int(@next) + 1)
}

// Suspends a region, and goes on from its end with a value that's pending.
fn Thread.skip(edit self, code: Code, edit graph: Graph, id: RegionId) {
  region = code.regions[id]
  @registers[@base + region.to] = graph.suspend(code, id, @registers[@base..])
  @next = region.end
}
