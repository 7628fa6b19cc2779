// Puts pieces into the tree, with a marked hole in place of each one that doesn't fit.
//
// Every place in a program needs a type that follows from the pieces around it, and never from
// what's in it or beside it. So a piece gets the same nodes and the same marks whether it was there
// from the start or filled a hole later.
import ./marks { Mark }
import ./program { Form, Function, Piece, Program, Type, Variable }
import ./scopes { Scope, Scopes }
import ./store { empty_list }
import ./tree { Content, HoleId, Kind, Tree }
import ./words { NodeId }

pub data Blank {
  piece: Piece,
  node: NodeId,
  expected: Type,
  scope: Scope,
  mark: Mark?,
  is_filled: Bool = false,
}

// A piece in its place. The side of an "and" or an "or" that isn't written has an `answer` instead.
data Part { piece: Piece, expected: Type, scope: Scope, answer: Bool? = none }

pub type Checker {
  pub readonly scopes: Scopes = Scopes.new(),
  // Every hole that there has been, by its id. A visit can be read after its hole is filled.
  pub readonly blanks: List<Blank> = [],
  pub readonly open: Map<Piece, HoleId> = Map(),
  bodies: List<NodeId> = [],
}

pub fn Checker.new() -> Checker { Checker {} }

// Returns the line's root.
pub fn Checker.add_line(
  edit self,
  program: Program,
  edit tree: Tree,
  variable: Variable,
  piece: Piece,
) -> NodeId {
  scope = @scopes.add_line(variable)
  @add_root(program, edit tree, Part { piece, expected: program.declaration(variable).type, scope })
}

pub fn Checker.add_function(edit self, program: Program, edit tree: Tree, function: Function) {
  require Int(function) == @bodies.size

  signature = program.signature(function)
  scope = @seeing(Scope.empty(), signature.parameters)
  body = Part { piece: signature.body, expected: signature.result, scope }
  @bodies.push(@add_root(program, edit tree, body))
}

// Adds the piece's parts to the tree, and returns what's to replace the hole there.
pub fn Checker.fill(
  edit self,
  program: Program,
  edit tree: Tree,
  hole: HoleId,
  piece: Piece,
) -> Content {
  @blanks[hole].is_filled = true
  blank = @blanks[hole]
  _ = @open.swap_remove(blank.piece) else panic("only an open hole is filled")
  @check(program, edit tree, blank.node, Part {
    piece,
    expected: blank.expected,
    scope: blank.scope,
  })
}

fn Checker.add_root(edit self, program: Program, edit tree: Tree, root: Part) -> NodeId {
  node = tree.reserve(root.piece, none, root.scope.slots)
  tree.set(node, @check(program, edit tree, node, root))
  node
}

// Sets the nodes under `top`, and returns its own content. It doesn't recurse, since fillings can
// nest without limit.
fn Checker.check(
  edit self,
  program: Program,
  edit tree: Tree,
  top: NodeId,
  whole: Part,
) -> Content {
  var left = List<(NodeId, Part)>(), checked = List<(NodeId, Content)>()
  own = @check_one(program, edit tree, top, whole, edit left)
  while left.pop() is some((node, part)) {
    checked.push((node, @check_one(program, edit tree, node, part, edit left)))
  }

  for (node, content) in reverse checked { tree.set(node, content) }
  own
}

// Reserves nodes for the piece's parts, and adds those to what's `left` to check.
fn Checker.check_one(
  edit self,
  program: Program,
  edit tree: Tree,
  node: NodeId,
  whole: Part,
  edit left: List<(NodeId, Part)>,
) -> Content {
  piece = whole.piece
  if whole.answer is some(answer) { return Content { piece, kind: :constant(Int(answer)) } }

  form = program.form(piece)
  mark = @mark(program, form, whole)
  if form is :hole or mark is not none {
    hole = u32(@blanks.size)
    @blanks.push(Blank { piece, node, expected: whole.expected, scope: whole.scope, mark })
    @open[piece] = hole
    return Content { piece, kind: :hole(hole) }
  }

  parts = @parts(program, whole)
  first_part = u32(tree.size())
  for part in parts { tree.reserve(part.piece, node, part.scope.slots) }
  for index, part in reverse parts { left.push((first_part + u32(index), part)) }
  Content { piece, kind: @kind(form, whole.scope), first_part, part_count: u32(parts.size) }
}

fn Checker.mark(self, program: Program, form: Form, part: Part) -> Mark? {
  if form is :get(variable) and @scopes.find(part.scope, variable) is none { return :out_of_scope }
  marks.mismatch(program, form, part.expected)
}

fn Checker.kind(self, form: Form, scope: Scope) -> Kind {
  match form {
    :hole => panic("check makes holes itself")
    :number(number) => :constant(number)
    :boolean(boolean) => :constant(Int(boolean))
    :text(word) => :constant(word)
    :get(variable) => match @scopes.find(scope, variable) else panic("it has no mark") {
      :local(slot) => :local(slot)
      :line(line) => :line(line)
    }
    :unary(operator, _) => :unary(operator)
    :binary(operator, _, _) => :binary(operator)
    :let(_, _, _) => :let
    :if_else(_, _, _) | :both(_, _) | :either(_, _) => :branch
    :call(function, _) => :call(@bodies[Int(function)])
    :list(items) => if items.is_empty() { :constant(empty_list) } else { :list }
    :prepend(_, _) => :prepend
    :split(_) => :split
    :repeat(_) => :repeat
    :for_each(_) => :for_each
  }
}

// The parts of a piece that fits, in the tree's order.
fn Checker.parts(edit self, program: Program, whole: Part) -> List<Part> {
  match program.form(whole.piece) {
    :hole | :number(_) | :boolean(_) | :text(_) | :get(_) => []
    :unary(operator, operand) => [whole.operand(operand, operator.takes)]
    :binary(operator, left, right) => [left, right].map(side => whole.operand(side, operator.takes))
    :let(variable, value, body) => [
      whole.operand(value, program.declaration(variable).type),
      @inside(whole, body, [variable]),
    ]
    :if_else(condition, yes, no) => [
      whole.operand(condition, :boolean),
      whole.side(yes),
      whole.side(no),
    ]
    :both(left, right) => [whole.side(left), whole.side(right), Part { ..whole, answer: false }]
    :either(left, right) => [whole.side(left), Part { ..whole, answer: true }, whole.side(right)]
    :call(function, arguments) => List.filled_by(arguments.size, index => {
      parameter = program.signature(function).parameters[index]
      whole.operand(arguments[index], program.declaration(parameter).type)
    })
    :list(items) => items.map(item => whole.item(item))
    :prepend(item, list) => [whole.item(item), whole.side(list)]
    :split(split) => [
      whole.operand(split.list, program.subject_type(whole.piece)),
      @inside(whole, split.if_items, [split.first, split.rest]),
      whole.side(split.if_empty),
    ]
    :repeat(cycle) | :for_each(cycle) => [
      whole.operand(cycle.over, program.subject_type(whole.piece)),
      whole.side(cycle.start),
      @inside(whole, cycle.body, [cycle.so_far, cycle.each]),
    ]
  }
}

fn Checker.inside(edit self, whole: Part, piece: Piece, variables: [Variable]) -> Part {
  Part { ..whole, piece, scope: @seeing(whole.scope, variables) }
}

fn Checker.seeing(edit self, outer: Scope, variables: [Variable]) -> Scope {
  var scope = outer
  for variable in variables { scope = @scopes.bind(scope, variable) }
  scope
}

// A part that has the type of the whole.
fn Part.side(self, piece: Piece) -> Part { Part { ..self, piece } }

fn Part.operand(self, piece: Piece, expected: Type) -> Part {
  Part { piece, expected, scope: @scope }
}

fn Part.item(self, piece: Piece) -> Part {
  :list(item) = @expected else panic("a list in any other place is marked")
  @operand(piece, item)
}
