// Turns pieces into bytecode, and puts a marked hole in place of each one that doesn't fit.
//
// Every place in a program needs a type that follows from the pieces around it, and never from
// what's in it or beside it. So a piece gets the same code and the same marks whether it was there
// from the start or filled a hole later.
import ./bytecode { Address, Code, Operands, Region, RegionId, Register }
import ./program { Form, Piece, Program, Type, Variable }
import ./scopes { Scope, Scopes }

// Why a piece doesn't fit.
pub type Mark =
  | wrong_type(Type)  // The type that it has.
  | out_of_scope

// Registers below `free` belong to the code around a place. `to` may be a variable that the piece
// reads, or `free` itself, so it's only written once the piece's value is ready.
pub data Place { expected: Type, scope: Scope, to: Register, free: Register }

pub data OpenHole { place: Place, region: RegionId, mark: Mark? }

pub type Compiler {
  pub readonly code: Code = Code {},
  pub readonly scopes: Scopes = Scopes.new(),
  pub readonly holes: Map<Piece, OpenHole> = Map(),
}

pub fn Compiler.new() -> Compiler { Compiler {} }

pub fn Compiler.add_line(
  edit self,
  program: Program,
  variable: Variable,
  piece: Piece,
) -> RegionId {
  scope = @scopes.add_line(variable)
  place = Place { expected: program.declaration(variable).type, scope, to: 0, free: 0 }
  start = @code.next_address()
  @compile(program, piece, place)
  @end_region(piece, place, start, none)
}

// Compiles a piece at the end of the code, and turns the hole into a jump to it. So the code is the
// same for a visit that was suspended as for one that's still to come.
pub fn Compiler.fill(edit self, program: Program, hole: Piece, piece: Piece) {
  filled = @holes.swap_remove(hole) else panic("only an open hole is filled")
  region = @code.regions[filled.region]
  @code.patch(region.start, :jump(@code.next_address()))
  @compile(program, piece, filled.place)
  @code.emit(:jump(region.end))
}

// allow(may-not-terminate): a piece's parts are older than it, and at most max_nesting deep.
fn Compiler.compile(edit self, program: Program, piece: Piece, place: Place) {
  @code.frame_size = max(@code.frame_size, place.free + 1)

  form = program.form(piece)
  if @mark(program, form, place) is some(mark) { return @open_hole(piece, place, mark) }

  match form {
    :hole => @open_hole(piece, place, none)
    :number(number) => @code.emit(:constant(place.to, number))
    :boolean(boolean) => @code.emit(:constant(place.to, Int(boolean)))
    :get(variable) => match @scopes.find(place.scope, variable) else panic("it has no mark") {
      :register(register) => @code.emit(:move(place.to, register))
      :line(line) => @code.emit(:recall(place.to, line))
    }
    :unary(operator, operand) => {
      register = @operand(program, operand, place.scratch(operator.takes))
      @code.emit(:unary(operator, place.to, register, piece))
    }
    :binary(operator, first, second) => {
      left = @operand(program, first, place.scratch(operator.takes))
      right = @operand(program, second, place.keeping(left).scratch(operator.takes))
      @code.emit(:binary(operator, Operands { to: place.to, left, right }, piece))
    }
    :let(variable, value, body) => {
      register = @operand(program, value, place.scratch(program.declaration(variable).type))
      @compile(program, body, @bind(place, variable, register))
    }
    :if_else(condition, yes, no) => {
      subject = @operand(program, condition, place.scratch(:boolean))
      start = @code.reserve()
      @compile(program, yes, place)
      skip = @code.reserve()
      otherwise = @code.next_address()
      @compile(program, no, place)
      @code.patch(skip, :jump(@code.next_address()))
      region = @end_region(piece, place.keeping(subject), start, subject)
      @code.patch(start, :branch(subject, otherwise, region))
    }
  }
}

// Returns a register that will hold the piece's value. A variable that's in one isn't copied.
fn Compiler.operand(edit self, program: Program, piece: Piece, place: Place) -> Register {
  form = program.form(piece)
  if form is :get(variable) and @mark(program, form, place) is none {
    if @scopes.find(place.scope, variable) is some(:register(register)) { return register }
  }

  @compile(program, piece, place)
  place.to
}

// A piece that only passes on the value of a part always fits, since the part gets the mark.
fn Compiler.mark(self, program: Program, form: Form, place: Place) -> Mark? {
  found: Type = match form {
    :hole | :let(_, _, _) | :if_else(_, _, _) => return none
    :number(_) => :number
    :boolean(_) => :boolean
    :get(variable) => {
      if @scopes.find(place.scope, variable) is none { return :out_of_scope }
      program.declaration(variable).type
    }
    :unary(operator, _) => operator.gives
    :binary(operator, _, _) => operator.gives
  }

  if found == place.expected { none } else { :wrong_type(found) }
}

fn Compiler.open_hole(edit self, piece: Piece, place: Place, mark: Mark?) {
  start = @code.reserve()
  region = @end_region(piece, place, start, none)
  @code.patch(start, :hole(region))
  @holes[piece] = OpenHole { place, region, mark }
}

fn Compiler.end_region(
  edit self,
  source: Piece,
  place: Place,
  start: Address,
  subject: Register?,
) -> RegionId {
  end = @code.emit(:leave(place.to))
  @code.add_region(Region { source, start, end, to: place.to, live: place.free, subject })
}

fn Compiler.bind(edit self, place: Place, variable: Variable, register: Register) -> Place {
  Place { ..place.keeping(register), scope: @scopes.bind(place.scope, variable, register) }
}

// The place for a part whose value goes in the first free register.
fn Place.scratch(self, expected: Type) -> Place { Place { ..self, expected, to: @free } }

// The same place, where a register that was just set must be left alone.
fn Place.keeping(self, register: Register) -> Place {
  Place { ..self, free: max(@free, register + 1) }
}
