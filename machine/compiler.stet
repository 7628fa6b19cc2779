// Turns nodes into bytecode when a run first needs them. Code is cheap to make again, so it's
// thrown away after an edit, and a program that was built a block at a time runs as fast as any.
part selecting

import ./bytecode { Address, Code, Halves, Input, Instruction, Locals, Place, Register, Site }
import ./lists { empty_list }
import ./peephole
import ./tree { Content, Kind, Tree }
import ./words { NodeId }

// Fillings can nest without limit, so what's deeper than this is deferred until it's reached.
const max_depth = 64

// So is a side or a body after this many instructions, so an edit doesn't pay for code that it
// doesn't run.
const max_batch = 256

// About how many nodes of a call's arguments are searched for a variable.
const max_search = 16

// A node uses at most this many free registers, apart from those of its parts.
const own_registers = 4

// Code that's given a node's variables in its first registers, and perhaps its operands after them.
pub data Entry { node: NodeId, has_operands: Bool = false }

// What's being compiled in one go.
data Batch { start: Address = 0, depth: Int = 0, given: NodeId? = none }

pub type Compiler {
  pub readonly code: Code = Code {},
  entries: Map<Entry, Address> = Map(),
  // A filling mostly starts the same entry for each of its visits.
  last_entry: (Entry, Address)? = none,
  batch: Batch = Batch {},
}

pub fn Compiler.new() -> Compiler { Compiler {} }

pub fn Compiler.address_of(edit self, tree: Tree, entry: Entry) -> Address {
  if @last_entry is some((last, address)) and last == entry { return address }
  address = @entries.get(entry) else @compile_entry(tree, entry)
  @last_entry = (entry, address)
  address
}

// Compiles a deferred node at the end of the code, and turns its instruction into a jump to that.
pub fn Compiler.expand(edit self, tree: Tree, at: Address) {
  site = @code.sites[at]
  @batch = Batch { start: @code.next_address() }
  @code.instructions[at] = :jump(@batch.start)
  @compile(tree, site.node, site.place)
  @code.emit(:jump(site.end))
  peephole.tighten(edit @code, @batch.start)
}

// Turns a link into a call, now that it's been reached.
pub fn Compiler.link(edit self, tree: Tree, at: Address, body: NodeId) {
  entry = @address_of(tree, Entry { node: body })
  @patch(at, call_at(@code.sites[at].place, entry))
}

pub fn Compiler.patch(edit self, at: Address, instruction: Instruction) {
  @code.instructions[at] = instruction
}

fn Compiler.compile_entry(edit self, tree: Tree, entry: Entry) -> Address {
  node = tree.node(entry.node)
  free = node.slots + (if entry.has_operands { node.content.operand_count() } else { 0 })
  given = if entry.has_operands { some(entry.node) } else { none }
  @batch = Batch { start: @code.next_address(), given }
  @entries[entry] = @batch.start
  @compile(tree, entry.node, Place { to: free, free })
  peephole.tighten(edit @code, @batch.start)
  @batch.start
}

// An operand that the entry is given is read as one more variable.
fn Compiler.kind(self, tree: Tree, id: NodeId) -> Kind {
  node = tree.node(id)
  if @batch.given != node.parent or not tree.is_operand(id) { return node.content.kind }
  parent = tree.node(node.parent)
  :local(parent.slots + (id - parent.content.first_part))
}

// Whether the node has to be suspended whole, and not taken apart.
fn Compiler.is_inert(self, tree: Tree, id: NodeId) -> Bool {
  tree.node(id).status == :inert and @kind(tree, id) is not :local(_)
}

// allow(may-not-terminate): each call is one level deeper, up to max_depth.
fn Compiler.compile(edit self, tree: Tree, id: NodeId, place: Place) {
  @code.frame_size =
    max(@code.frame_size, Int(max(place.free, tree.node(id).slots)) + own_registers)
  if @is_inert(tree, id) or @batch.depth == max_depth { return @defer(id, place) }

  @batch.depth += 1
  node = tree.node(id)
  first = node.content.first_part
  match @kind(tree, id) {
    :hole(_) => panic("a hole is inert")
    :constant(word) => @produce(place, :constant(place.to, word))
    :local(slot) => @deliver(place, @code.register_of(place.locals, slot))
    :line(line) => @produce(place, :recall(place.to, line))
    :unary(_) | :binary(_) => @calculation(tree, id, place)
    :call(body) => @call(tree, id, body, place)
    :list => @list(tree, id, place)
    :prepend => {
      [left, right] = @inputs(tree, id, place)
      @produce(place, :prepend(Operands {
        to: place.to,
        left: left.register,
        right: right.register,
      }))
    }
    :let => {
      value = @input(tree, first, place)
      @compile(tree, first + 1, @code.bind(place, node.slots, value.register))
    }
    :branch => @branch(tree, id, place)
    :split => @split(tree, id, place)
    :repeat | :for_each => @cycle(tree, id, place)
  }

  @batch.depth -= 1
}

fn Compiler.call(edit self, tree: Tree, id: NodeId, body: NodeId, place: Place) {
  content = tree.node(id).content
  if place.is_tail {
    @replace_frame(tree, content, Place { ..place, free: max(place.free, content.part_count) })
  } else {
    for index in 0..content.part_count {
      @compile(tree, content.first_part + index, place.keeping(place.free + index).scratch())
    }
  }

  instruction = @entries.get(Entry { node: body }).map(entry => call_at(place, entry))
  @code.emit(instruction else :link(body), Site { node: id, place })
  if not place.is_tail { @deliver(place, place.free) }
}

fn call_at(place: Place, entry: Address) -> Instruction {
  if place.is_tail { :jump(entry) } else { :call(place.free, entry) }
}

// Puts a call's arguments in the frame's first registers. Each goes straight there, unless a later
// one may still need what's there now.
fn Compiler.replace_frame(edit self, tree: Tree, call: Content, place: Place) {
  var free = place.free, moves = List<Instruction>()
  for index in 0..call.part_count {
    argument = call.first_part + index
    if @may_read(tree, argument + 1, call.first_part + call.part_count, place.locals, index) {
      @compile(tree, argument, Place { ..place, free }.scratch())
      moves.push(:move(index, free))
      free += 1
    } else {
      @compile(tree, argument, Place { ..place, to: index, free, is_tail: false })
    }
  }

  for move in moves { @code.emit(move) }
}

// Returns false only if these nodes are a few calculations that don't read the register.
fn Compiler.may_read(
  self,
  tree: Tree,
  first: NodeId,
  end: NodeId,
  locals: Locals,
  register: Register,
) -> Bool {
  if end - first > max_search { return true }
  var nodes = List.filled_by(end - first, index => first + u32(index)), searched = 0
  while nodes.pop() is some(id) {
    searched += 1
    content = tree.node(id).content
    match @kind(tree, id) {
      :constant(_) => {}
      :local(slot) => if @code.register_of(locals, slot) == register { return true }
      :unary(_) | :binary(_) if searched < max_search => {
        for index in 0..content.part_count { nodes.push(content.first_part + index) }
      }
      else => return true
    }
  }

  false
}

fn Compiler.list(edit self, tree: Tree, id: NodeId, place: Place) {
  content = tree.node(id).content
  list = place.free
  @code.emit(:constant(list, empty_list))
  for index in 0..content.part_count {
    @compile(tree, content.first_part + index, place.keeping(list + 1).scratch())
    @code.emit(:append(list))
  }

  @deliver(place, list)
}

fn Compiler.branch(edit self, tree: Tree, id: NodeId, place: Place) {
  first = tree.node(id).content.first_part
  test = @test(tree, first, place)
  start = @code.reserve(Site { node: id, place, inputs: test.inputs })
  (near, far) = if test.is_reversed { (first + 2, first + 1) } else { (first + 1, first + 2) }
  @close(start, test.aimed_at(@sides(tree, near, place, far, place)))
}

fn Compiler.split(edit self, tree: Tree, id: NodeId, place: Place) {
  node = tree.node(id)
  part = node.content.first_part
  list = @input(tree, part, place)
  first = place.keeping(list.register).free
  halves = Halves { list: list.register, first, rest: first + 1 }
  start = @code.reserve(Site { node: id, place, inputs: [list; 2] })
  inside = @code.bind(@code.bind(place, node.slots, first), node.slots + 1, halves.rest)
  @close(start, :split(halves, @sides(tree, part + 1, inside, part + 2, place)))
}

// The test's inputs are what's left to go through and the value so far, so a loop that reaches a
// part of its list that isn't known suspends only the passes that are left.
fn Compiler.cycle(edit self, tree: Tree, id: NodeId, place: Place) {
  node = tree.node(id)
  first = node.content.first_part
  (over, so_far, each) = (place.free, place.free + 1, place.free + 2)
  is_counted = node.content.kind is :repeat
  @compile(tree, first, place.scratch())
  @compile(tree, first + 1, place.keeping(over).scratch())
  @code.emit(:constant(each, 0))

  inputs = [Input { node: first, register: over }, Input { node: first + 1, register: so_far }]
  start = @code.reserve(Site { node: id, place, inputs })
  inside = @code.bind(@code.bind(place, node.slots, so_far), node.slots + 1, each)
  @side(tree, first + 2, Place { ..inside, to: so_far, is_tail: false })
  @code.emit(if is_counted { :count_again(each, over, start + 1) } else { :jump(start) })

  exit = @code.next_address()
  @deliver(place, so_far)
  halves = Halves { list: over, first: each, rest: over }
  @close(start, if is_counted { :count(each, over, exit) } else { :split(halves, exit) })
}

// Compiles the two sides of a branch, and returns where the second starts.
fn Compiler.sides(
  edit self,
  tree: Tree,
  first: NodeId,
  first_place: Place,
  second: NodeId,
  second_place: Place,
) -> Address {
  @side(tree, first, first_place)
  skip = @code.reserve()
  @side(tree, second, second_place)
  @patch(skip, :jump(@code.next_address()))
  skip + 1
}

// Compiles a part that may never run.
fn Compiler.side(edit self, tree: Tree, id: NodeId, place: Place) {
  is_batch_full = @code.next_address() - @batch.start > max_batch
  if is_batch_full { @defer(id, place) } else { @compile(tree, id, place) }
}

// Ends a node that starts with a test. If the test has to wait, the run goes on from here.
fn Compiler.close(edit self, start: Address, test: Instruction) {
  @patch(start, test)
  @code.sites[start].end = @code.next_address()
  place = @code.sites[start].place
  @deliver(place, place.to)
}

fn Compiler.defer(edit self, id: NodeId, place: Place) {
  @produce(place, :defer, Site { node: id, place })
}

// Ends a node with an instruction that sets its place's register.
fn Compiler.produce(edit self, place: Place, instruction: Instruction, site: Site = Site {}) {
  @code.emit(instruction, site)
  @deliver(place, place.to)
}

// Ends a node whose value is in a register.
fn Compiler.deliver(edit self, place: Place, register: Register) {
  if place.is_tail {
    @code.emit(:give_back(register))
  } else if register != place.to {
    @code.emit(:move(place.to, register))
  }
}

// Works out an operand of the node at this place. A variable that's in a register isn't copied.
fn Compiler.input(edit self, tree: Tree, node: NodeId, place: Place) -> Input {
  claim result.node == node

  if @kind(tree, node) is :local(slot) {
    return Input { node, register: @code.register_of(place.locals, slot) }
  }

  @compile(tree, node, place.scratch())
  Input { node, register: place.free }
}

// Works out the operands of a node that has one or two.
fn Compiler.inputs(edit self, tree: Tree, id: NodeId, place: Place) -> [Input; 2] {
  spec parts = tree.node(id).content

  claim result[0].node == parts.first_part
  claim result[1].node == parts.first_part + Int(parts.part_count != 1)

  content = tree.node(id).content
  left = @input(tree, content.first_part, place)
  if content.part_count == 1 { return [left; 2] }
  [left, @input(tree, content.first_part + 1, place.keeping(left.register))]
}
