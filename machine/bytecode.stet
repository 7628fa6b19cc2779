// The instructions of the machine, which work on the registers of a frame.
import ./numbers { Number }
import ./program { Binary, Piece, Unary }
import ./words { Word }

pub type Register = u32
pub type Address = index of Code.instructions
pub type RegionId = index of Code.regions

// The lines of a program are numbered from 0.
pub type LineNumber = u32

pub data Operands { to: Register, left: Register, right: Register }

// A bit for each way that two numbers can compare: 1 for less, 2 for equal and 4 for greater.
pub type Orderings = u8

// A test, with the comparison and the branch that it stands for.
pub const test_size = 3

// Where the two halves of a list go.
pub data Halves { list: Register, first: Register, rest: Register }

pub type Instruction =
  | constant(Register, Word)
  | move(Register, Register)                 // To the first, from the second.
  | recall(Register, LineNumber)             // Loads the result of an earlier line.
  | unary(Unary, Register, Register, Piece)  // To the first, from the second.
  | binary(Binary, Operands, Piece)
  | binary_constant(Binary, Register, Register, Piece, Number)  // To the first, from the second.
  | prepend(Operands)
  // The register and the next two are a list that's being made, its last pair, and an item to add.
  | append(Register)
  | jump(Address)
  | branch(Register, Address, RegionId)  // Jumps if the register is false.
  | split(Halves, Address, RegionId)     // Jumps if the list is empty.
  // Adds 1 to the first register, or jumps if that has reached the second.
  | count(Register, Register, Address, RegionId)
  // A shortcut for the end of a pass, which counts and jumps back unless the pass was the last.
  | count_again(Register, Register, Address)
  // Shortcuts for the comparison and the branch that follow, which run only if an operand is
  // pending.
  | test(Orderings, Register, Register, Address)
  | test_constant(Orderings, Register, Address, Number)
  | hole(RegionId)
  | leave(Register)  // Ends a region, whose result is in the register.
  // The new frame starts at the register, with the arguments, and the result is left there too.
  | call(Address, Register)
  | tail_call(Address, Register, u32)  // The first argument, and how many there are.
  | give_back(Register)  // Ends the frame, and with it any region that is its last work.

// Code that can be skipped now and run later: a hole, a branch, the rest of a loop or a whole line.
// It reads nothing but the first `live` registers, and the only one that it changes for later code
// is `to`.
pub data Region {
  source: Piece,
  start: Address,
  end: Address,
  to: Register,
  live: Register,
  // The register that has to be known before a branch can run.
  subject: Register?,
}

// Code only grows, so an address stays good while the program is being edited.
pub data Code {
  instructions: List<Instruction> = [],
  regions: List<Region> = [],
  // No frame has more registers than this.
  frame_size: Size = 0,
}

// The orderings for which a comparison of numbers is true.
pub table orderings_of(operator: Binary) -> Orderings? {
  :less      => 1
  :equal     => 2
  :at_most   => 3
  :greater   => 4
  :not_equal => 5
  :at_least  => 6
  else       => none
}

pub fn is_among(orderings: Orderings, left: Number, right: Number) -> Bool {
  (orderings >> (Int(left >= right) + Int(left > right))) & 1 == 1
}

pub fn Code.next_address(self) -> Address { Address(@instructions.size) }

pub fn Code.emit(edit self, instruction: Instruction) -> ignorable Address {
  @instructions.push(instruction)
  Address(@instructions.size - 1)
}

// Leaves room for an instruction whose target isn't known yet.
pub fn Code.reserve(edit self) -> Address { @emit(:jump(@next_address())) }

pub fn Code.patch(edit self, at: Address, instruction: Instruction) {
  @instructions[at] = instruction
}

pub fn Code.add_region(edit self, region: Region) -> RegionId {
  @regions.push(region)
  RegionId(@regions.size - 1)
}
