// The instructions of the machine, which work on the registers of a frame.
//
// An instruction only covers the usual case, where its operands are known and it has an answer. For
// any other, it has a site, which says what it stands for in the tree.
import ./numbers { Number }
import ./program { Binary }
import ./tree { Slot }
import ./words { LineNumber, NodeId, Word }

pub type Register = u32
pub type Address = u32
pub type Bits = u8 where it < 63

pub data Operands { to: Register, left: Register, right: Register }

// A bit for each way that two numbers can compare: 1 for less, 2 for equal and 4 for greater.
pub type Orderings = u8

// Where the two halves of a list go.
pub data Halves { list: Register, first: Register, rest: Register }

// An instruction that sets a register names that one first.
pub type Instruction =
  | constant(Register, Word)
  | move(Register, Register)
  | recall(Register, LineNumber)  // Loads the result of an earlier line.
  | add(Operands)
  | subtract(Operands)
  | multiply(Operands)
  | divide(Operands)
  | remainder(Operands)
  | compare(Orderings, Operands)
  | add_constant(Register, Register, Number)
  | multiply_constant(Register, Register, Number)
  | divide_constant(Register, Register, Number)
  | remainder_constant(Register, Register, Number)
  | multiply_add(Register, Register, i32, Number)
  | shift(Register, Register, Bits)  // Divides by a power of two.
  | calculate                        // Any other calculation, which is left to its site.
  | prepend(Operands)
  // The register and the next two are a list that's being made, its last pair, and an item to add.
  | append(Register)
  | jump(Address)
  // Each test goes on if it holds, and otherwise jumps.
  | if_less(Address, Register, Register)
  | if_equal(Address, Register, Register)
  | if_less_constant(Address, Register, Int)
  | if_equal_constant(Address, Register, Number)
  // These hold if the remainder is the i32.
  | if_remainder(Address, Register, Register, i32)
  | if_remainder_constant(Address, Register, i32, Number)
  | if_low_bits(Address, Register, i32, Int)  // The mask is one less than a power of two.
  | split(Halves, Address)                    // Jumps if the list is empty.
  // Adds 1 to the first register, or jumps if that has reached the second.
  | count(Register, Register, Address)
  // The end of a pass, which counts and jumps back unless the pass was the last.
  | count_again(Register, Register, Address)
  // A node that has no code yet. It's suspended while it's inert, and then becomes a jump.
  | defer
  // The result goes in the register, and the new frame starts after it, with the arguments.
  | call(Register, Address)
  // Becomes a call to this body when it's first run, or a jump if it's its frame's last work.
  | link(NodeId)
  | give_back(Register)
  | finish  // Where a thread's first frame returns to.
  // Each of these does the work of the next instruction too. That one stays, for other ways in.
  | add_and_jump(Register, Register, i32, Address)
  | add_and_call(Register, Register, i32, Register, Address)
  | move_and_call(Register, Register, Register, Address)
  | give_back_sum(Register, Register)
  | give_back_pair(Register, Register)

pub const finish_address: Address = 0

type LocalId = index of Code.locals
type Local { slot: Slot, register: Register, outer: Locals }

// Where the variables in scope are. One that isn't listed is in the register of its slot's number.
pub data Locals { innermost: LocalId? = none }

// Registers below `free` belong to the code around a place. `to` may be a variable that the node
// reads, or `free` itself, so it's only written once the node's value is ready.
pub data Place {
  locals: Locals = Locals {},
  to: Register = 0,
  free: Register = 0,
  // Whether the node's value is the frame's result.
  is_tail: Bool = true,
}

// A node whose value an instruction reads from a register.
pub data Input { node: NodeId = 0, register: Register = 0 }

pub data Site {
  node: NodeId = 0,
  place: Place = Place {},
  // An instruction with one input has it twice.
  inputs: [Input; 2] = [Input {}; 2],
  // Where to go on from, once the node's value is in the place's register.
  end: Address = 0,
}

pub data Code {
  instructions: List<Instruction> = [:finish],
  sites: List<Site> = [Site {}],
  locals: List<Local> = [],
  // No frame has more registers than this.
  frame_size: Size = 0,
}

// The orderings for which a comparison of numbers is true.
pub table orderings_of(operator: Binary) -> Orderings? {
  :less      => 1
  :equal     => 2
  :at_most   => 3
  :greater   => 4
  :not_equal => 5
  :at_least  => 6
  else       => none
}

pub fn is_among(orderings: Orderings, left: Number, right: Number) -> Bool {
  claim result == (orderings & (if left < right { 1 } else if left == right { 2 } else { 4 }) != 0)

  (orderings >> (Int(left >= right) + Int(left > right))) & 1 == 1
}

pub fn Code.next_address(self) -> Address { u32(@instructions.size) }

pub fn Code.emit(edit self, instruction: Instruction, site: Site = Site {}) -> ignorable Address {
  @instructions.push(instruction)
  @sites.push(Site { ..site, end: @next_address() })
  @next_address() - 1
}

// Leaves room for an instruction whose target isn't known yet.
pub fn Code.reserve(edit self, site: Site = Site {}) -> Address { @emit(:finish, site) }

pub fn Code.bind(edit self, place: Place, slot: Slot, register: Register) -> Place {
  @locals.push(Local { slot, register, outer: place.locals })
  Place { ..place.keeping(register), locals: Locals { innermost: LocalId(@locals.size - 1) } }
}

// Passes on each variable that's listed, innermost first.
pub fn Code.each_local(self, locals: Locals, use: fn(Slot, Register)) {
  var next = locals
  while next.innermost is some(id) {
    use(@locals[id].slot, @locals[id].register)
    next = @locals[id].outer
  }
}

pub fn Code.register_of(self, locals: Locals, slot: Slot) -> Register {
  var next = locals
  while next.innermost is some(id) {
    if @locals[id].slot == slot { return @locals[id].register }
    next = @locals[id].outer
  }

  slot
}

// The place for a part whose value goes in the first free register.
pub fn Place.scratch(self) -> Place { Place { ..self, to: @free, is_tail: false } }

// The same place, where a register that was just set must be left alone.
pub fn Place.keeping(self, register: Register) -> Place {
  Place { ..self, free: max(@free, register + 1) }
}
