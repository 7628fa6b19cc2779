// Puts pieces into the tree, with a marked hole in place of each one that doesn't fit.
//
// Every place in a program needs a type that follows from the pieces around it, and never from
// what's in it or beside it. So a piece gets the same nodes and the same marks whether it was there
// from the start or filled a hole later.
//
// Any other edit checks a whole line or function again. If a run may have reached it, that's in new
// nodes, since the old ones' cells can't be freed.

import ./lists { empty_list }
import ./marks { Mark }
import ./program { Form, Function, Piece, Program, Type, Variable }
import ./roots { Root, Roots }
import ./scopes { Scope, Scopes }
import ./tree { Content, HoleId, Kind, Tree }
import ./words { LineNumber, NodeId }

pub data Blank {
  piece: Piece,
  node: NodeId,
  expected: Type,
  scope: Scope,
  mark: Mark?,
  is_filled: Bool = false,
  // Whether an edit has taken its line or function out of the tree.
  is_dropped: Bool = false,
}

fn Blank.is_open(self) -> Bool { not @is_filled and not @is_dropped }

// A piece in its place. The side of an "and" or an "or" that isn't written has an `answer` instead.
data Part { piece: Piece, expected: Type, scope: Scope, answer: Bool? = none }

pub type Checker {
  pub readonly scopes: Scopes = Scopes.new(),
  // Every hole that the tree has had, by its id. A visit can be read after its hole is filled.
  pub readonly blanks: List<Blank> = [],
  pub readonly open: Map<Piece, HoleId> = Map(),
  pub readonly roots: Roots = Roots.new(),
}

pub fn Checker.new() -> Checker { Checker {} }

// Leaves every line and function to be entered in an empty tree.
pub fn Checker.clear(edit self) {
  @scopes.clear()
  (@blanks, @open, @roots) = ([], Map(), @roots.emptied())
}

// The line or function in which a piece is checked. There's none if it's inside a marked or an
// unused piece.
pub fn Checker.root_of(self, program: Program, piece: Piece) -> Root? {
  var inner = piece
  loop {
    match try program.place(inner) {
      :part(whole, _) if @open.has(whole) => return none
      :part(whole, _) => inner = whole
      :line(variable) => return :line(@scopes.line_of(variable) else panic("it's a line"))
      :body(function) => return :function(function)
    }
  }
}

// Takes a tree that a run may have reached all of.
pub fn Checker.settle(edit self, tree: Tree) { @roots.settle(tree.size()) }

// The line still has to be entered.
pub fn Checker.add_line(edit self, variable: Variable) -> LineNumber { @scopes.add_line(variable) }

// Checks lines and functions that aren't in the tree, or have been taken out.
pub fn Checker.enter(edit self, program: Program, edit tree: Tree, entered: [Root]) {
  for root in entered { @roots.make_room(root) }
  wholes = entered.map(root => @whole(program, root))

  // Functions may call each other, so each has its node before any is checked.
  for whole in wholes {
    @roots.enter(whole.scope.root, () => tree.reserve(whole.piece, none, whole.scope.slots))
  }

  for whole in wholes {
    node = @roots.node(whole.scope.root)
    tree.set(node, @check(program, edit tree, node, whole))
  }
}

// Takes these lines and functions out of the tree, with all that use them, and returns them all.
pub fn Checker.take_out(edit self, tree: Tree, changed: [Root]) -> List<Root> {
  touched = @roots.touched_by(changed)
  for hole in touched.flat_map(root => @roots.leave(root, root.is_removed(tree.order))) {
    edit blank = @blanks[hole]
    if blank.is_open() { _ = @open.swap_remove(blank.piece) }
    blank.is_dropped = true
  }

  touched
}

// The roots with a use of a line that needs another mark, now that the line has come or gone.
pub fn Checker.misjudged(edit self, program: Program, tree: Tree, line: LineNumber) -> List<Root> {
  @roots.marked_uses(line).retain(hole => @blanks[hole].is_open())
  remarked = @roots.marked_uses(line).filter_map(hole => {
    Blank { piece, expected, scope, mark, .. } = @blanks[hole]
    now = @mark(program, tree, program.form(piece), Part { piece, expected, scope })
    if now == mark { none } else { some(scope.root) }
  })

  remarked + @roots.take_users(:line(line))
}

// Adds the piece's parts to the tree, and returns what's to replace the hole there.
pub fn Checker.fill(
  edit self,
  program: Program,
  edit tree: Tree,
  hole: HoleId,
  piece: Piece,
) -> Content {
  @blanks[hole].is_filled = true
  blank = @blanks[hole]
  _ = @open.swap_remove(blank.piece) else panic("only an open hole is filled")
  @check(program, edit tree, blank.node, Part {
    piece,
    expected: blank.expected,
    scope: blank.scope,
  })
}

fn Checker.whole(edit self, program: Program, root: Root) -> Part {
  match root {
    :line(line) => {
      declaration = program.declaration(@scopes.line_variables[line])
      piece = declaration.piece else panic("the line is in the program")
      Part { piece, expected: declaration.type, scope: Scope.of(root) }
    }
    :function(function) => {
      signature = program.signature(function)
      scope = @seeing(Scope.of(root), signature.parameters)
      Part { piece: signature.body, expected: signature.result, scope }
    }
  }
}

// Sets the nodes under `top`, and returns its own content. It doesn't recurse, since fillings can
// nest without limit.
fn Checker.check(
  edit self,
  program: Program,
  edit tree: Tree,
  top: NodeId,
  whole: Part,
) -> Content {
  var left = List<(NodeId, Part)>(), checked = List<(NodeId, Content)>()
  own = @check_one(program, edit tree, top, whole, edit left)
  while left.pop() is some((node, part)) {
    checked.push((node, @check_one(program, edit tree, node, part, edit left)))
  }

  for (node, content) in reverse checked { tree.set(node, content) }
  own
}

// Reserves nodes for the piece's parts, and adds those to what's `left` to check.
fn Checker.check_one(
  edit self,
  program: Program,
  edit tree: Tree,
  node: NodeId,
  whole: Part,
  edit left: List<(NodeId, Part)>,
) -> Content {
  piece = whole.piece
  if whole.answer is some(answer) { return Content { piece, kind: :constant(Int(answer)) } }

  form = program.form(piece)
  mark = @mark(program, tree, form, whole)
  if form is :hole or mark is not none {
    hole = u32(@blanks.size)
    @blanks.push(Blank { piece, node, expected: whole.expected, scope: whole.scope, mark })
    @open[piece] = hole
    @roots.add_hole(whole.scope.root, hole)
    if form is :get(variable) and @scopes.line_of(variable) is some(line) {
      @roots.marked_uses(line).push(hole)
    }

    return Content { piece, kind: :hole(hole) }
  }

  kind = @kind(tree, form, whole.scope)
  if kind is :line(line) { @roots.add_use(whole.scope.root, :line(line)) }
  if form is :call(function, _) { @roots.add_use(whole.scope.root, :function(function)) }

  parts = @parts(program, whole)
  first_part = @nodes_for(edit tree, node, whole, parts)
  for index, part in reverse parts { left.push((first_part + u32(index), part)) }
  Content { piece, kind, first_part, part_count: u32(parts.size) }
}

// Returns the first of the parts' nodes. If the piece was here before, it still has them.
fn Checker.nodes_for(
  edit self,
  edit tree: Tree,
  node: NodeId,
  whole: Part,
  parts: [Part],
) -> NodeId {
  before = tree.node(node).content
  if before.piece == whole.piece and before.part_count == parts.size {
    @roots.reuse_nodes(whole.scope.root, parts.size)
    return before.first_part
  }

  first = u32(tree.size())
  @roots.add_nodes(whole.scope.root, parts.size)
  for part in parts { tree.reserve(part.piece, node, part.scope.slots) }
  first
}

fn Checker.mark(self, program: Program, tree: Tree, form: Form, part: Part) -> Mark? {
  if form is :get(variable) and @scopes.find(tree.order, part.scope, variable) is none {
    return :out_of_scope
  }

  marks.mismatch(program, form, part.expected)
}

fn Checker.kind(self, tree: Tree, form: Form, scope: Scope) -> Kind {
  match form {
    :hole => panic("check makes holes itself")
    :number(number) => :constant(number)
    :boolean(boolean) => :constant(Int(boolean))
    :text(word) => :constant(word)
    :get(variable) => match @scopes.find(tree.order, scope, variable) else panic("it has no mark") {
      :local(slot) => :local(slot)
      :line(line) => :line(line)
    }
    :unary(operator, _) => :unary(operator)
    :binary(operator, _, _) => :binary(operator)
    :let(_, _, _) => :let
    :if_else(_, _, _) | :both(_, _) | :either(_, _) => :branch
    :call(function, _) => :call(@roots.node(:function(function)))
    :list(items) => if items.is_empty() { :constant(empty_list) } else { :list }
    :prepend(_, _) => :prepend
    :split(_) => :split
    :repeat(_) => :repeat
    :for_each(_) => :for_each
  }
}

// The parts of a piece that fits, in the tree's order.
fn Checker.parts(edit self, program: Program, whole: Part) -> List<Part> {
  match program.form(whole.piece) {
    :hole | :number(_) | :boolean(_) | :text(_) | :get(_) => []
    :unary(operator, operand) => [whole.operand(operand, operator.takes)]
    :binary(operator, left, right) => [left, right].map(side => whole.operand(side, operator.takes))
    :let(variable, value, body) => [
      whole.operand(value, program.declaration(variable).type),
      @inside(whole, body, [variable]),
    ]
    :if_else(condition, yes, no) => [
      whole.operand(condition, :boolean),
      whole.side(yes),
      whole.side(no),
    ]
    :both(left, right) => [whole.side(left), whole.side(right), Part { ..whole, answer: false }]
    :either(left, right) => [whole.side(left), Part { ..whole, answer: true }, whole.side(right)]
    :call(function, arguments) => List.filled_by(arguments.size, index => {
      parameter = program.signature(function).parameters[index]
      whole.operand(arguments[index], program.declaration(parameter).type)
    })
    :list(items) => items.map(item => whole.item(item))
    :prepend(item, list) => [whole.item(item), whole.side(list)]
    :split(split) => [
      whole.operand(split.list, program.subject_type(whole.piece)),
      @inside(whole, split.if_items, [split.first, split.rest]),
      whole.side(split.if_empty),
    ]
    :repeat(cycle) | :for_each(cycle) => [
      whole.operand(cycle.over, program.subject_type(whole.piece)),
      whole.side(cycle.start),
      @inside(whole, cycle.body, [cycle.so_far, cycle.each]),
    ]
  }
}

fn Checker.inside(edit self, whole: Part, piece: Piece, variables: [Variable]) -> Part {
  Part { ..whole, piece, scope: @seeing(whole.scope, variables) }
}

fn Checker.seeing(edit self, outer: Scope, variables: [Variable]) -> Scope {
  var scope = outer
  @roots.add_locals(outer.root, variables.size)
  for variable in variables { scope = @scopes.bind(scope, variable) }
  scope
}

// A part that has the type of the whole.
fn Part.side(self, piece: Piece) -> Part { Part { ..self, piece } }

fn Part.operand(self, piece: Piece, expected: Type) -> Part {
  Part { piece, expected, scope: @scope }
}

fn Part.item(self, piece: Piece) -> Part {
  :list(item) = @expected else panic("a list in any other place is marked")
  @operand(piece, item)
}
