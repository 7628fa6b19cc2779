// Turns pieces into bytecode, and puts a marked hole in place of each one that doesn't fit.
//
// Every place in a program needs a type that follows from the pieces around it, and never from
// what's in it or beside it. So a piece gets the same code and the same marks whether it was there
// from the start or filled a hole later.
import ./bytecode {
  Address, Code, Halves, Instruction, Operands, Region, RegionId, Register, orderings_of,
}
import ./marks { Mark }
import ./program { Binary, Form, Function, Loop, Piece, Program, Split, Type, Variable }
import ./scopes { Scope, Scopes }
import ./store { empty_list }

// Registers below `free` belong to the code around a place. `to` may be a variable that the piece
// reads, or `free` itself, so it's only written once the piece's value is ready.
pub data Place {
  expected: Type,
  scope: Scope,
  to: Register,
  free: Register,
  // Whether the piece's value is the frame's result.
  is_tail: Bool,
}

pub data OpenHole { place: Place, region: RegionId, mark: Mark? }

// What one side of a branch comes to.
type Side = piece(Piece) | boolean(Bool)

pub type Compiler {
  pub readonly code: Code = Code {},
  pub readonly scopes: Scopes = Scopes.new(),
  pub readonly holes: Map<Piece, OpenHole> = Map(),
  // Where each function's code starts.
  entries: List<Address> = [],
}

pub fn Compiler.new() -> Compiler { Compiler {} }

pub fn Compiler.add_line(
  edit self,
  program: Program,
  variable: Variable,
  piece: Piece,
) -> RegionId {
  scope = @scopes.add_line(variable)
  place = Place {
    expected: program.declaration(variable).type,
    scope,
    to: 0,
    free: 0,
    is_tail: true,
  }

  start = @code.next_address()
  @compile(program, piece, place)
  @end_region(piece, place, start, none)
}

pub fn Compiler.add_function(edit self, program: Program, function: Function) {
  require Int(function) == @entries.size

  signature = program.signature(function)
  var scope = Scope.empty()
  for register, parameter in signature.parameters {
    scope = @scopes.bind(scope, parameter, u32(register))
  }

  free = u32(signature.parameters.size)
  place = Place { expected: signature.result, scope, to: free, free, is_tail: true }
  @entries.push(@code.next_address())
  @compile(program, signature.body, place)
}

// Compiles a piece at the end of the code, and turns the hole into a jump to it. So the code is the
// same for a visit that was suspended as for one that's still to come.
pub fn Compiler.fill(edit self, program: Program, hole: Piece, piece: Piece) {
  filled = @holes.swap_remove(hole) else panic("only an open hole is filled")
  region = @code.regions[filled.region]
  @code.patch(region.start, :jump(@code.next_address()))
  @compile(program, piece, filled.place)
  @code.emit(:jump(region.end))
}

// allow(may-not-terminate): a piece's parts are older than it, and at most max_nesting deep.
fn Compiler.compile(edit self, program: Program, piece: Piece, place: Place) {
  @code.frame_size = max(@code.frame_size, place.free + 1)

  form = program.form(piece)
  if @mark(program, form, place) is some(mark) { return @open_hole(piece, place, mark) }

  match form {
    :hole => @open_hole(piece, place, none)
    :number(number) => @produce(place, :constant(place.to, number))
    :boolean(boolean) => @produce(place, :constant(place.to, Int(boolean)))
    :text(word) => @produce(place, :constant(place.to, word))
    :get(variable) => match @scopes.find(place.scope, variable) else panic("it has no mark") {
      :register(register) => @deliver(place, register)
      :line(line) => @produce(place, :recall(place.to, line))
    }
    :unary(operator, operand) => {
      register = @operand(program, operand, place.scratch(operator.takes))
      @produce(place, :unary(operator, place.to, register, piece))
    }
    :binary(operator, first, second) => {
      @produce(place, @binary(program, piece, operator, first, second, place))
    }
    :let(variable, value, body) => {
      register = @operand(program, value, place.scratch(program.declaration(variable).type))
      @compile(program, body, @bind(place, variable, register))
    }
    :if_else(condition, yes, no) =>
      @branch(program, piece, condition, :piece(yes), :piece(no), place)
    :both(left, right) => @branch(program, piece, left, :piece(right), :boolean(false), place)
    :either(left, right) => @branch(program, piece, left, :boolean(true), :piece(right), place)
    :call(function, arguments) => @call(program, function, arguments, place)
    :list(items) => @list(program, items, place)
    :prepend(item, list) => {
      left = @operand(program, item, place.scratch(place.item_type()))
      right = @operand(program, list, place.keeping(left).scratch(place.expected))
      @produce(place, :prepend(Operands { to: place.to, left, right }))
    }
    :split(split) => @split(program, piece, split, place)
    :repeat(cycle) | :for_each(cycle) => @cycle(program, piece, cycle, place)
  }
}

// Compiles the operands, and returns the instruction that's left to emit.
fn Compiler.binary(
  edit self,
  program: Program,
  piece: Piece,
  operator: Binary,
  first: Piece,
  second: Piece,
  place: Place,
) -> Instruction {
  left = @operand(program, first, place.scratch(operator.takes))
  if operator.takes == :number and program.form(second) is :number(number) {
    return :binary_constant(operator, place.to, left, piece, number)
  }

  right = @operand(program, second, place.keeping(left).scratch(operator.takes))
  :binary(operator, Operands { to: place.to, left, right }, piece)
}

fn Compiler.call(
  edit self,
  program: Program,
  function: Function,
  arguments: [Piece],
  place: Place,
) {
  for index, parameter in program.signature(function).parameters {
    free = place.free + u32(index)
    expected = program.declaration(parameter).type
    @compile(program, arguments[index], Place { ..place, free }.scratch(expected))
  }

  // Once the body has been filled, its hole is only a jump.
  hole = @entries[Int(function)]
  entry = if @code.instructions[hole] is :jump(body) { body } else { hole }
  if place.is_tail {
    @code.emit(:tail_call(entry, place.free, u32(arguments.size)))
  } else {
    @code.emit(:call(entry, place.free))
    @deliver(place, place.free)
  }
}

fn Compiler.list(edit self, program: Program, items: [Piece], place: Place) {
  list = place.free
  item_place = place.keeping(list + 1).scratch(place.item_type())
  @code.emit(:constant(list, empty_list))
  for item in items {
    @compile(program, item, item_place)
    @code.emit(:append(list))
  }

  @deliver(place, list)
}

fn Compiler.branch(
  edit self,
  program: Program,
  piece: Piece,
  condition: Piece,
  yes: Side,
  no: Side,
  place: Place,
) {
  (subject, shortcut) = @condition(program, condition, place.scratch(:boolean))
  start = @code.reserve()
  otherwise = @sides(program, yes, place, no, place)
  region = @end_region(piece, place.keeping(subject), start, subject)
  @code.patch(start, :branch(subject, otherwise, region))
  if shortcut is some(at) {
    @code.patch(at, test_for(@code.instructions[Address(Int(at) + 1)], otherwise))
  }
}

// Returns the condition's register and, if it compares numbers, the room for a shortcut.
fn Compiler.condition(
  edit self,
  program: Program,
  piece: Piece,
  place: Place,
) -> (Register, Address?) {
  if program.form(piece) is :binary(operator, first, second)
      and orderings_of(operator) is not none {
    comparison = @binary(program, piece, operator, first, second, place)
    shortcut = @code.reserve()
    @code.emit(comparison)
    return (place.to, shortcut)
  }

  (@operand(program, piece, place), none)
}

fn test_for(comparison: Instruction, otherwise: Address) -> Instruction {
  match comparison {
    :binary(operator, operands, _) if orderings_of(operator) is some(orderings) => {
      :test(orderings, operands.left, operands.right, otherwise)
    }
    :binary_constant(operator, _, left, _, right) if orderings_of(operator) is some(orderings) => {
      :test_constant(orderings, left, otherwise, right)
    }
    else => panic("a shortcut comes before a comparison")
  }
}

fn Compiler.split(edit self, program: Program, piece: Piece, split: Split, place: Place) {
  list = @operand(program, split.list, place.scratch(program.subject_type(piece)))
  first = place.keeping(list).free
  halves = Halves { list, first, rest: first + 1 }
  start = @code.reserve()
  inside = @bind(@bind(place, split.first, halves.first), split.rest, halves.rest)
  otherwise = @sides(program, :piece(split.if_items), inside, :piece(split.if_empty), place)
  region = @end_region(piece, place.keeping(list), start, list)
  @code.patch(start, :split(halves, otherwise, region))
}

// The region starts at the loop's test, so a loop that reaches a part of its list that isn't known
// suspends only the passes that are left.
fn Compiler.cycle(edit self, program: Program, piece: Piece, cycle: Loop, place: Place) {
  over = place.free
  so_far = over + 1
  each = over + 2
  is_counted = program.form(piece) is :repeat(_)
  @compile(program, cycle.over, place.scratch(program.subject_type(piece)))
  @compile(program, cycle.start, place.keeping(over).scratch(place.expected))
  @code.emit(:constant(each, 0))

  start = @code.reserve()
  inside = @bind(@bind(place, cycle.so_far, so_far), cycle.each, each)
  @compile(program, cycle.body, Place { ..inside, to: so_far, is_tail: false })
  @code.emit(
    if is_counted { :count_again(each, over, Address(Int(start) + 1)) } else { :jump(start) }
  )

  exit = @code.next_address()
  @deliver(place, so_far)
  region = @end_region(piece, place.keeping(each), start, over)
  if is_counted {
    @code.patch(start, :count(each, over, exit, region))
  } else {
    @code.patch(start, :split(Halves { list: over, first: each, rest: over }, exit, region))
  }
}

// Compiles the two sides of a branch, and returns where the second starts.
fn Compiler.sides(
  edit self,
  program: Program,
  first: Side,
  first_place: Place,
  second: Side,
  second_place: Place,
) -> Address {
  @side(program, first, first_place)
  skip = @code.reserve()
  start = @code.next_address()
  @side(program, second, second_place)
  @code.patch(skip, :jump(@code.next_address()))
  start
}

fn Compiler.side(edit self, program: Program, side: Side, place: Place) {
  match side {
    :piece(piece) => @compile(program, piece, place)
    :boolean(boolean) => @produce(place, :constant(place.to, Int(boolean)))
  }
}

// Ends a piece with an instruction that sets its place's register.
fn Compiler.produce(edit self, place: Place, instruction: Instruction) {
  @code.emit(instruction)
  @deliver(place, place.to)
}

// Ends a piece whose value is in a register.
fn Compiler.deliver(edit self, place: Place, register: Register) {
  if place.is_tail {
    @code.emit(:give_back(register))
  } else if register != place.to {
    @code.emit(:move(place.to, register))
  }
}

// Returns a register that will hold the piece's value. A variable that's in one isn't copied.
fn Compiler.operand(edit self, program: Program, piece: Piece, place: Place) -> Register {
  form = program.form(piece)
  if form is :get(variable) and @mark(program, form, place) is none {
    if @scopes.find(place.scope, variable) is some(:register(register)) { return register }
  }

  @compile(program, piece, place)
  place.to
}

fn Compiler.mark(self, program: Program, form: Form, place: Place) -> Mark? {
  if form is :get(variable) and @scopes.find(place.scope, variable) is none { return :out_of_scope }
  marks.mismatch(program, form, place.expected)
}

fn Compiler.open_hole(edit self, piece: Piece, place: Place, mark: Mark?) {
  start = @code.reserve()
  region = @end_region(piece, place, start, none)
  @code.patch(start, :hole(region))
  @holes[piece] = OpenHole { place, region, mark }
}

fn Compiler.end_region(
  edit self,
  source: Piece,
  place: Place,
  start: Address,
  subject: Register?,
) -> RegionId {
  end = @code.emit(if place.is_tail { :give_back(place.to) } else { :leave(place.to) })
  @code.add_region(Region { source, start, end, to: place.to, live: place.free, subject })
}

fn Compiler.bind(edit self, place: Place, variable: Variable, register: Register) -> Place {
  Place { ..place.keeping(register), scope: @scopes.bind(place.scope, variable, register) }
}

// The place for a part whose value goes in the first free register.
fn Place.scratch(self, expected: Type) -> Place {
  Place { ..self, expected, to: @free, is_tail: false }
}

// The same place, where a register that was just set must be left alone.
fn Place.keeping(self, register: Register) -> Place {
  Place { ..self, free: max(@free, register + 1) }
}

fn Place.item_type(self) -> Type {
  :list(item) = @expected else panic("a list in any other place is marked")
  item
}
