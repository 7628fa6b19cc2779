// The language, and the pieces that an editor has built in it.
import ./numbers { Number }
import ./words { Word }

// How deep a piece can be when it's built or used. Fillings can then make it deeper.
pub const max_nesting = 1000

pub type Type = number | boolean | text | list(Type)

// Without this, another package couldn't print a Type, or a Mark or a Hole that has one.
pub Type is Shown {
  fn text(self) -> Text {
    match self {
      :number => "number"
      :boolean => "boolean"
      :text => "text"
      :list(item) => "list({item})"
    }
  }
}

pub type Piece = index of Program.pieces
pub type Variable = index of Program.variables
pub type Function = index of Program.functions

pub table Unary | symbol: Str  | takes: Type | gives: Type {
  negate        | "-"          | :number     | :number
  is_not        | "not "       | :boolean    | :boolean
  length        | "length of " | :text       | :number
  as_text       | "text of "   | :number     | :text
}

pub table Binary | symbol: Str | takes: Type | gives: Type {
  add            | "+"         | :number     | :number
  subtract       | "-"         | :number     | :number
  multiply       | "*"         | :number     | :number
  divide         | "/"         | :number     | :number
  remainder      | "%"         | :number     | :number
  less           | "<"         | :number     | :boolean
  at_most        | "<="        | :number     | :boolean
  equal          | "=="        | :number     | :boolean
  not_equal      | "!="        | :number     | :boolean
  at_least       | ">="        | :number     | :boolean
  greater        | ">"         | :number     | :boolean
  join           | "++"        | :text       | :text
  same_text      | "=="        | :text       | :boolean
}

// Runs `if_empty` if the list has no items, and otherwise `if_items`, which can see its first item
// and the rest of it.
pub data Split { list: Piece, if_empty: Piece, first: Variable, rest: Variable, if_items: Piece }

// Runs `body` once for each value of `each`. The variable `so_far` is `start` at first, and then
// what the body last came to. Its final value is the loop's.
pub data Loop { each: Variable, over: Piece, so_far: Variable, start: Piece, body: Piece }

// What a piece is made of.
pub type Form =
  | hole
  | number(Number)
  | boolean(Bool)
  | text(Word)  // Where it is in the store.
  | get(Variable)
  | unary(Unary, Piece)
  | binary(Binary, Piece, Piece)
  | let(Variable, Piece, Piece)  // The variable, its value, and the piece that can see it.
  | if_else(Piece, Piece, Piece)
  | both(Piece, Piece)
  | either(Piece, Piece)
  | call(Function, List<Piece>)
  | list(List<Piece>)
  | prepend(Piece, Piece)
  | split(Split)
  | repeat(Loop)
  | for_each(Loop)

// A mistake in the editor's calls. A mistake in the child's program is never refused.
pub type Refusal =
  | unknown_piece(Piece)
  | unknown_variable(Variable)
  | unknown_function(Function)
  | already_used(Piece)
  | not_a_hole(Piece)
  | has_no_place(Piece)
  | inside_itself(Piece)
  | not_a_line(Variable)
  | not_removed(Variable)
  | nested_too_deeply

Refusal is Shown {
  fn text(self) -> Text {
    match self {
      :unknown_piece(piece) => "there's no piece {Int(piece)}"
      :unknown_variable(variable) => "there's no variable {Int(variable)}"
      :unknown_function(function) => "there's no function {Int(function)}"
      :already_used(piece) => "piece {Int(piece)} is already in use, and can only be in one place"
      :not_a_hole(piece) => "piece {Int(piece)} isn't one of the program's holes"
      :has_no_place(piece) => "piece {Int(piece)} isn't in use, so there's no place to put another"
      :inside_itself(piece) => "piece {Int(piece)} can't be put inside itself"
      :not_a_line(variable) => "variable {Int(variable)} isn't one of the program's lines"
      :not_removed(variable) => "variable {Int(variable)} isn't a line that has been removed"
      :nested_too_deeply => "a piece can't be nested more than {max_nesting} deep"
    }
  }
}

// A variable has a `piece` while it's that of a line in the program.
pub data Declaration { name: Text, type: Type, piece: Piece? = none }
pub data Signature { parameters: List<Variable>, result: Type, body: Piece }

// A part is known by its position in `Form.parts`.
pub type Place = part(Piece, u32) | line(Variable) | body(Function)

// A piece has at most one place at a time. Its height is only read while it has none, and is
// forgotten if its parts may have changed.
type Entry { form: Form, height: Int?, place: Place? = none }

pub type Program {
  pieces: List<Entry> = [],
  variables: List<Declaration> = [],
  functions: List<Signature> = [],
}

pub fn Program.new() -> Program { Program {} }

pub fn Program.form(self, piece: Piece) -> read Form { @pieces[piece].form }

pub fn Program.place(self, piece: Piece) -> Place? { @pieces[piece].place }

pub fn Program.declaration(self, variable: Variable) -> read Declaration { @variables[variable] }

pub fn Program.signature(self, function: Function) -> read Signature { @functions[function] }

pub fn Program.all_functions(self) -> List<Function> {
  List.filled_by(@functions.size, index => Function(index))
}

// The function's body starts as a hole.
pub fn Program.add_function(edit self, parameters: [Variable], take result: Type) -> Function
    fails Refusal {
  claim if fails { identical(self, old self) }

  for parameter in parameters { @check_variable(parameter) }
  function = Function(@functions.size)
  @pieces.push(Entry { form: :hole, height: 1, place: :body(function) })
  @functions.push(Signature { parameters, result, body: Piece(@pieces.size - 1) })
  function
}

pub fn Program.declare(edit self, name: Str, take type: Type) -> Variable {
  @variables.push(Declaration { name, type })
  Variable(@variables.size - 1)
}

pub fn Program.build(edit self, take form: Form) -> Piece fails Refusal {
  claim if fails { identical(self, old self) }

  for variable in form.variables() { @check_variable(variable) }
  if form is :call(function, _) { @check_function(function) }

  parts = form.parts()
  var seen = Set<Piece>(), height = 1
  for part in parts {
    @check_unused(part)
    if not seen.add(part) { fail :already_used(part) }
    height = max(height, @height(part) + 1)
  }

  if height > max_nesting { fail :nested_too_deeply }

  piece = Piece(@pieces.size)
  for index, part in parts { @pieces[part].place = :part(piece, u32(index)) }
  @pieces.push(Entry { form, height })
  piece
}

pub fn Program.add_line(edit self, name: Str, take type: Type, piece: Piece) -> Variable
    fails Refusal {
  claim if fails { identical(self, old self) }

  @check_usable(piece)
  variable = @declare(name, type)
  @put(piece, :line(variable))
  variable
}

// Takes the variable of a line that has been removed.
pub fn Program.restore_line(edit self, variable: Variable, piece: Piece) fails Refusal {
  claim if fails { identical(self, old self) }

  @check_usable(piece)
  @put(piece, :line(variable))
}

// Returns the line's piece, which is unused again.
pub fn Program.remove_line(edit self, variable: Variable) -> Piece {
  piece = @variables[variable].piece.take() else panic("the line is in the program")
  _ = @take_out(piece)
  piece
}

// Takes a hole that's in a line or a function, and leaves it unused.
pub fn Program.fill(edit self, hole: Piece, piece: Piece) fails Refusal {
  claim if fails { identical(self, old self) }

  @check_usable(piece)
  @put(piece, @take_out(hole))
}

// As `fill`, for any piece.
pub fn Program.replace(edit self, piece: Piece, replacement: Piece) fails Refusal {
  claim if fails { identical(self, old self) }

  @check_piece(piece)
  if @place(piece) is none { fail :has_no_place(piece) }
  @check_usable(replacement)

  var outermost = piece
  while @place(outermost) is some(:part(whole, _)) { outermost = whole }
  if outermost == replacement { fail :inside_itself(replacement) }

  @pieces[outermost].height = none
  @put(replacement, @take_out(piece))
}

// Returns the place that the piece had, which still refers to it.
fn Program.take_out(edit self, piece: Piece) -> Place {
  @pieces[piece].height = none
  @pieces[piece].place.take() else panic("the piece has a place")
}

fn Program.put(edit self, piece: Piece, place: Place) {
  @pieces[piece].place = place
  match place {
    :part(whole, index) => @pieces[whole].form.set_part(index, piece)
    :line(variable) => @variables[variable].piece = piece
    :body(function) => @functions[function].body = piece
  }
}

fn Program.check_variable(self, variable: Variable) fails Refusal {
  if Int(variable) >= @variables.size { fail :unknown_variable(variable) }
}

pub fn Program.check_function(self, function: Function) fails Refusal {
  if Int(function) >= @functions.size { fail :unknown_function(function) }
}

fn Program.check_piece(self, piece: Piece) fails Refusal {
  if Int(piece) >= @pieces.size { fail :unknown_piece(piece) }
}

fn Program.check_unused(self, piece: Piece) fails Refusal {
  @check_piece(piece)
  if @pieces[piece].place is not none { fail :already_used(piece) }
}

fn Program.check_usable(self, piece: Piece) fails Refusal {
  @check_unused(piece)
  if @height(piece) > max_nesting { fail :nested_too_deeply }
}

// Takes an unused piece.
fn Program.height(self, piece: Piece) -> Int {
  if @pieces[piece].height is some(known) { return known }
  var height = 0, level: List<Piece> = [piece]
  while not level.is_empty() {
    level = level.flat_map(each => @form(each).parts())
    height += 1
  }

  height
}

// The type of the value that a piece needs before it can choose what to run.
pub fn Program.subject_type(self, piece: Piece) -> Type {
  match @form(piece) {
    :if_else(_, _, _) | :both(_, _) | :either(_, _) => :boolean
    :split(split) => :list(@declaration(split.first).type)
    :repeat(_) => :number
    :for_each(cycle) => :list(@declaration(cycle.each).type)
    else => panic("no other piece branches")
  }
}

fn Form.parts(self) -> List<Piece> {
  match self {
    :hole | :number(_) | :boolean(_) | :text(_) | :get(_) => []
    :unary(_, operand) => [operand]
    :binary(_, left, right) | :prepend(left, right) => [left, right]
    :let(_, value, body) => [value, body]
    :if_else(condition, yes, no) => [condition, yes, no]
    :both(left, right) | :either(left, right) => [left, right]
    :call(_, parts) | :list(parts) => parts
    :split(split) => [split.list, split.if_empty, split.if_items]
    :repeat(cycle) | :for_each(cycle) => [cycle.over, cycle.start, cycle.body]
  }
}

fn Form.set_part(edit self, index: u32, piece: Piece) {
  if edit self is :call(_, parts) | :list(parts) {
    parts[index] = piece
    return
  }

  var parts = @parts()
  parts[index] = piece
  self = match self {
    :unary(operator, _) => :unary(operator, parts[0])
    :binary(operator, _, _) => :binary(operator, parts[0], parts[1])
    :prepend(_, _) => :prepend(parts[0], parts[1])
    :let(variable, _, _) => :let(variable, parts[0], parts[1])
    :if_else(_, _, _) => :if_else(parts[0], parts[1], parts[2])
    :both(_, _) => :both(parts[0], parts[1])
    :either(_, _) => :either(parts[0], parts[1])
    :split(split) =>
      :split(Split { ..split, list: parts[0], if_empty: parts[1], if_items: parts[2] })
    :repeat(cycle) => :repeat(Loop { ..cycle, over: parts[0], start: parts[1], body: parts[2] })
    :for_each(cycle) => :for_each(Loop { ..cycle, over: parts[0], start: parts[1], body: parts[2] })
    else => panic("no other piece has parts")
  }
}

fn Form.variables(self) -> List<Variable> {
  match self {
    :get(variable) | :let(variable, _, _) => [variable]
    :split(split) => [split.first, split.rest]
    :repeat(cycle) | :for_each(cycle) => [cycle.each, cycle.so_far]
    :hole | :number(_) | :boolean(_) | :text(_) | :unary(_, _) | :binary(_, _, _) => []
    :if_else(_, _, _) | :both(_, _) | :either(_, _) => []
    :call(_, _) | :list(_) | :prepend(_, _) => []
  }
}
