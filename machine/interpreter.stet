// Runs one cell's bytecode, and suspends the parts of it that need a value that isn't known.
part hot_loop

import ./bytecode { Address, Code, Register, Site, finish_address }
import ./compiler { Compiler, Entry }
import ./graph { Graph }
import ./texts { Comparison }
import ./tree { Tree }
import ./words { Cell, NodeId, Word, is_known }

pub type Stop = finished(Word) | paused

pub type Thread {
  // The frames lie end to end, each after a word that says where it returns to. The newest one
  // starts at `base`.
  registers: List<Word> = [],
  base: u32 = 0,
  next: Address = 0,
  // Where a row is put together.
  row: List<Word> = [],
  // How far the next instruction has got, if it was paused while comparing texts.
  comparison: Comparison? = none,
}

pub fn Thread.new() -> Thread { Thread {} }

pub fn Thread.bytes(self) -> Int {
  @call_bytes() + (@comparison.map(paused => paused.bytes()) else 0)
}

fn Thread.call_bytes(self) -> Int { 8 * @registers.size }

pub fn Thread.start(edit self, tree: Tree, edit compiler: Compiler, graph: Graph, cell: Cell) {
  node = tree.node(cell.node)
  has_operands = graph.has_operands(cell)
  @next = compiler.address_of(tree, Entry { node: cell.node, has_operands })
  @base = 1
  @make_room(compiler.code)
  @registers[0] = return_link(finish_address, 0)

  // A calculation that has its operands needs no variables, and its row may have none.
  needed_slots = if has_operands and node.content.kind is :binary(_) { 0 } else { node.slots }
  for slot in 0..needed_slots {
    @registers[1 + slot] = graph.follow(graph.rows.saved(cell, slot))
  }

  if not has_operands { return }

  for index in 0..node.content.operand_count() {
    @registers[1 + node.slots + index] = graph.operand(tree, cell, index)
  }
}

// Runs until the cell is finished, its line falls asleep, or the graph's steps reach `until`.
pub fn Thread.run(
  edit self,
  tree: Tree,
  edit compiler: Compiler,
  edit graph: Graph,
  until: Int,
) -> Stop {
  // The largest line is given up when memory runs out, so a paused thread's size has to be for the
  // calls that it's in now.
  claim if result is :paused { @call_bytes() <= 32 * (@base + compiler.code.frame_size) }

  loop {
    @make_room(compiler.code)
    (exit, steps_left) = @run_known(compiler.code, edit graph.store.lists, until - graph.steps)
    graph.steps = until - steps_left
    match exit {
      :finished => return :finished(@registers[0])
      :out_of_steps => break
      :out_of_room | :new_frame => {}
      :unusual => if not @run_unusual(tree, edit compiler, edit graph, until) { break }
    }
  }

  @trim(compiler.code)
  :paused
}

// A call needs room for its frame, and new code may have larger ones. The spare room lets a deep
// recursion stay in the hot loop.
inline fn Thread.make_room(edit self, code: Code) {
  needed = @base + code.frame_size
  if needed > @registers.size { @registers.grow_to(needed + min(@base / 16, 1024), 0) }
}

// Frees what's left from deeper calls that have returned, in this cell or an earlier one. That
// copies the rest, so it waits until most can go.
fn Thread.trim(edit self, code: Code) {
  needed = @base + code.frame_size
  if @registers.size <= 4 * needed { return }
  @registers.truncate(needed)
  @registers.shrink_to_fit()
}

// Runs the instruction that the hot loop stopped at, or makes it ready to be tried again. Returns
// false if the line fell asleep instead.
fn Thread.run_unusual(
  edit self,
  tree: Tree,
  edit compiler: Compiler,
  edit graph: Graph,
  until: Int,
) -> Bool {
  match compiler.code.instructions[@next] {
    :recall(to, line) => {
      word = graph.follow(graph.line_word(line))
      if is_known(word) { compiler.patch(@next, :constant(to, word)) }
      @set(to, word, @next + 1)
    }
    :link(body) => compiler.link(tree, @next, body)
    :defer if tree.node(compiler.code.sites[@next].node).status != :inert => {
      compiler.expand(tree, @next)
    }
    :defer => @suspend(tree, compiler.code, edit graph, until)
    else => return @run_site(tree, compiler.code, edit graph, until)
  }

  true
}

// Sets aside the inert node that the run has reached.
fn Thread.suspend(edit self, tree: Tree, code: Code, edit graph: Graph, until: Int) {
  site = code.sites[@next]
  @save_variables(tree, code, site)
  if code.instructions[site.end] is :count_again(counter, limit, _)
      and tree.is_counted_body(site.node) {
    left = @registers[@base + limit] - @registers[@base + counter]
    (word, passes) = graph.suspend_passes(tree, site.node, @row, left, until)
    @registers[@base + counter] += passes
    return @set(site.place.to, word, site.end)
  }

  @set(site.place.to, graph.suspend(tree, site.node, @row), site.end)
}

// Does what a calculation or a test stands for, when an input is pending or there's a fault.
fn Thread.run_site(edit self, tree: Tree, code: Code, edit graph: Graph, until: Int) -> Bool {
  site = code.sites[@next]
  for input in site.inputs {
    // A register may refer to a cell that's since been done. If so, the hot loop tries again.
    stale = @registers[@base + input.register]
    if is_known(stale) { continue }
    word = graph.follow(stale)
    @registers[@base + input.register] = word
    if is_known(word) { return true }
    if graph.sleep_for(word) { return false }

    // A loop doesn't need its value so far.
    if site.inputs[1] == input or tree.node(site.node).content.kind is :repeat | :for_each { break }
  }

  content = tree.node(site.node).content
  if content.kind is :binary(:same_text)
      and graph.store.texts.is_long_comparison(@input(site, 0), @input(site, 1)) {
    @compare_long_texts(edit graph, site, until)
    return true
  }

  if content.kind is :unary(_) | :binary(_) {
    @set(site.place.to, @work_out(tree, edit graph, site, site.node), site.end)
    return true
  }

  @save_variables(tree, code, site)
  for index in 0..content.operand_count() {
    operand = @value_at(tree, edit graph, site, content.first_part + index)
    @row.push(operand)
  }

  @set(site.place.to, graph.stall(tree, site.node, @row), site.end)
  true
}

// Takes a long comparison further, and ends its instruction once there's an answer.
fn Thread.compare_long_texts(edit self, edit graph: Graph, site: Site, until: Int) {
  var comparison =
    @comparison.take() else Comparison.new(@input(site, 0), @input(site, 1), edit graph.steps)
  match comparison.go_on(graph.store.texts, edit graph.steps, until) {
    some(is_same) => @set(site.place.to, Int(is_same), site.end)
    none => @comparison = comparison
  }
}

inline fn Thread.input(self, site: Site, index: Int) -> Word {
  @registers[@base + site.inputs[index].register]
}

// The value of one of the nodes that an instruction stands for.
fn Thread.value_at(self, tree: Tree, edit graph: Graph, site: Site, id: NodeId) -> Word {
  for input in site.inputs {
    if input.node == id { return @registers[@base + input.register] }
  }

  if tree.node(id).content.kind is :constant(word) {
    word
  } else {
    @work_out(tree, edit graph, site, id)
  }
}

// allow(may-not-terminate): an instruction stands for at most two calculations.
fn Thread.work_out(self, tree: Tree, edit graph: Graph, site: Site, id: NodeId) -> Word {
  content = tree.node(id).content
  left = @value_at(tree, edit graph, site, content.first_part)
  if content.kind is :unary(_) { return graph.calculate(tree, id, left, left) }
  right = @value_at(tree, edit graph, site, content.first_part + 1)
  graph.calculate(tree, id, left, right)
}

inline fn Thread.save_variables(edit self, tree: Tree, code: Code, site: Site) {
  @row.clear()
  for slot in 0..tree.node(site.node).slots { @row.push(@registers[@base + slot]) }
  code.each_local(site.place.locals, (slot, register) => {
    @row[slot] = @registers[@base + register]
  })
}

// Ends an instruction by storing its result.
fn Thread.set(edit self, register: Register, word: Word, next: Address) {
  @registers[@base + register] = word
  @next = next
}
